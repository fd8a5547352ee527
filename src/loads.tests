fn rerouted(traffic: [(Destination, ByteCount)], capacities: [ByteCount]) -> Loads {
  var interval = Interval(Moment.epoch())
  for block, (_, bytes) in traffic { interval.add(Sample { block, bytes }) }
  interval.reroute(traffic.map(((destination, _)) => destination), capacities)
}

test "each byte goes to one place, and what doesn't fit overflows" {
  loads = rerouted(
    [(:sure(:offer(0)), 70), (:sure(:offer(0)), 50), (:sure(:offer(1)), 9), (:sure(:upstream), 4)],
    [100, 9],
  )

  expect loads == Loads {
    carried: [100, 9],
    upstream: 4,
    overflow: 20,
    unsure: 0,
    movable: 0,
    is_overfull: true,
  }

  expect loads.billed() == 24
}

test "unsure traffic is billed, and at best fills an offer's spare room" {
  loads = rerouted([(:sure(:offer(0)), 70), (:unsure([:offer(0), :upstream]), 50)], [100, 100])
  expect loads.carried == [70, 0] and loads.billed() == 50 and loads.billed_at_best() == 20
}

test "unsure traffic that either offer could carry is saved once at best" {
  loads = rerouted([(:unsure([:offer(0), :offer(1)]), 50), (:sure(:upstream), 80)], [100, 100])
  expect loads.billed() == 130 and loads.billed_at_best() == 80
}

test "all of a split block counts against each offer that gets a part, and no other" {
  split = Destination.unsure([:offer(0), :offer(1)])
  expect not rerouted([(:sure(:offer(1)), 20), (split, 50)], [50, 70, 0]).is_overfull
  expect rerouted([(:sure(:offer(1)), 20), (split, 50)], [49, 70, 0]).is_overfull
  expect rerouted([(:sure(:offer(1)), 20), (split, 50)], [50, 69, 0]).is_overfull
}

test "the largest total is exact, and one more byte is refused" {
  most = Int.max_value()
  expect rerouted([(:unsure([:offer(0), :offer(1)]), most)], [most, most]).movable == most
  expect rerouted([(:sure(:upstream), most), (:sure(:upstream), 1)], []) fails TooManyBytes {}
}
