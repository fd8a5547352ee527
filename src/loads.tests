import ./offer_set { OfferSet }
import ./steering { Pool }

fn rerouted(
  traffic: [(Destination, ByteCount)],
  capacities: [ByteCount],
  pools: [Pool?] = [],
) -> Loads {
  var interval = Interval(Moment.epoch())
  for block, (_, bytes) in traffic { interval.add(Sample { block, bytes }) }
  interval.reroute(traffic.map(((destination, _)) => destination), capacities, Pools(pools))
}

test "each byte goes to one place, and what doesn't fit overflows" {
  loads = rerouted(
    [(:sure(:offer(0)), 70), (:sure(:offer(0)), 50), (:sure(:offer(1)), 9), (:sure(:upstream), 4)],
    [100, 9],
  )

  expect loads.carried == [100, 9] and loads.upstream == 4 and loads.overflow == 20
  expect loads.unsure == 0
    and loads.unsure_that_fits == 0
    and loads.steered == 0
    and loads.is_overfull
  expect loads.billed() == 24
}

test "unsure traffic is billed, and at best fills an offer's spare room" {
  loads = rerouted([(:sure(:offer(0)), 70), (:unsure([:offer(0), :upstream]), 50)], [100, 100])
  expect loads.carried == [70, 0] and loads.billed() == 50 and loads.billed_at_best() == 20
}

test "unsure traffic that either offer could carry is saved once at best" {
  loads = rerouted([(:unsure([:offer(0), :offer(1)]), 50), (:sure(:upstream), 80)], [100, 100])
  expect loads.billed() == 130 and loads.billed_at_best() == 80
}

test "all of a split block counts against each offer that gets a part, and no other" {
  split = Destination.unsure([:offer(0), :offer(1)])
  expect not rerouted([(:sure(:offer(1)), 20), (split, 50)], [50, 70, 0]).is_overfull
  expect rerouted([(:sure(:offer(1)), 20), (split, 50)], [49, 70, 0]).is_overfull
  expect rerouted([(:sure(:offer(1)), 20), (split, 50)], [50, 69, 0]).is_overfull
}

test "steering keeps no room for unsure traffic, which can then overfill the receiver" {
  traffic: List<(Destination, ByteCount)> = [
    (:sure(:offer(0)), 30),
    (:unsure([:offer(1), :upstream]), 50),
    (:sure(:offer(0)), 30),
  ]
  pool = Pool { owner: 0, fallbacks: OfferSet().plus(1) }
  pools: List<Pool?> = [pool, none, pool]

  loads = rerouted(traffic, [20, 89], pools)
  expect loads.parts() == [20, 40, 0, 0, 50] and loads.steered == 40
  expect loads.unsure_that_fits == 49 and loads.is_overfull
  expect not rerouted(traffic, [20, 90], pools).is_overfull
  expect rerouted(traffic, [20, 35], pools).parts() == [20, 35, 0, 5, 50]
}

test "the largest total is exact, and one more byte is refused" {
  most = Int.max_value()
  expect rerouted([(:unsure([:offer(0), :offer(1)]), most)], [most, most]).unsure_that_fits == most
  expect rerouted([(:sure(:upstream), most), (:sure(:upstream), 1)], []) fails TooManyBytes {}
}
