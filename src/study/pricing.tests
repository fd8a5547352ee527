import ../billing { FineReais, Percentile }
import ../small_network { Owner, Small, look_up }

test "the offers that I have change no estimate, nor their order" (
  advertised: List<(Owner, Small)>,
  flows: [Flow; 12],
  capacities: [u8; 3],
) {
  study = Study { ..study_of(advertised, flows, capacities), steerable: [0, 2] }
  all = study.estimates()
  for have in study.combinations() {
    expect study.estimates(have) == all.filter(row => have.all(id => row.bought.has(id)))
  }
}

test "two offers of the same block save its traffic once" {
  flows = List.filled_by(4, slot => Flow { slot, block: single(0), bytes: 100 })
  estimates = study_of([(0, single(0)), (1, single(0))], flows, [255; 3]).estimates()
  expect estimates[..3].map(estimate => estimate.bought) == [[0], [1], [0, 1]]
  expect estimates.map(estimate => estimate.cost.units) == [10, 10, 20, 20, 20, 30, 100, 110]
}

test "an offer that empties the busy hours leaves other hours to be billed" {
  flows = [
    Flow { slot: 0, block: single(0), bytes: 100 },
    Flow { slot: 1, block: single(0), bytes: 100 },
    Flow { slot: 2, block: single(1), bytes: 95 },
    Flow { slot: 3, block: single(1), bytes: 95 },
  ]

  estimates = study_of([(0, single(0))], flows, [255; 3]).estimates()
  expect estimates[0].bought.is_empty() and estimates[0].cost == 1
  expect estimates[1].cost == 1.05 and estimates[1].peak_parts == [200, 0, 0, 0, 0, 0]
}

// Returns each estimate with the real cost in centavos, as worked out from the real addresses.
fn with_real_costs(
  advertised: [(Owner, Small)],
  flows: [Flow],
  capacities: [u8; 3],
  contract: Contract = by_the_byte,
  unit: Size = 1,
) -> List<(Estimate, Int)> {
  study_of(advertised, flows, capacities, contract, unit).estimates().map(estimate => {
    var upstream = [0; 4], room = [capacities; 4]
    for flow in flows {
      var left = flow.bytes
      if look_up(flow.block.family, flow.block.host, advertised, estimate.bought) is :offer(id) {
        fitting = min(left, room[flow.slot][id])
        room[flow.slot][id] -= fitting
        left -= fitting
      }

      upstream[flow.slot] += left
    }

    megabit = 125_000 * contract.interval_seconds
    billed =
      max(upstream.sorted()[(contract.percentile - 1) / 25] * unit, contract.commit * megabit)
    charge = (billed * contract.price.units / megabit + 50) / 100
    (estimate, charge + 10 * estimate.bought.size)
  })
}

test "the real cost is between the two estimates" (
  advertised: List<(Owner, Small)>,
  flows: [Flow; 12],
  capacities: [u8; 3],
) {
  for (estimate, real) in with_real_costs(advertised, flows, capacities) {
    expect estimate.cost_at_best.units <= real <= estimate.cost.units
  }
}

test "if single addresses are measured, both estimates are the real cost" (
  advertised: List<(Owner, Small)>,
  flows: [Flow; 12],
  capacities: [u8; 3],
) {
  exact = flows.map(flow => Flow { ..flow, block: Small { ..flow.block, bits: 0 } })
  for (estimate, real) in with_real_costs(advertised, exact, capacities) {
    expect estimate.cost_at_best.units == real and estimate.cost.units == real
  }
}

test "the real saving over any combination is between the two that are shown" (
  advertised: List<(Owner, Small)>,
  flows: [Flow; 12],
  capacities: [u8; 3],
) {
  costs = with_real_costs(advertised, flows, capacities)
  for (today, paid) in costs {
    for (estimate, real) in costs {
      saving = estimate.saving_over(today)
      expect saving.sure.units <= paid - real <= saving.at_most.units
    }
  }
}

test "a block that I may already get from an offer that I have isn't a sure saving" {
  pair = Small { ..single(0), bits: 1 }
  flows = List.filled_by(4, slot => Flow { slot, block: pair, bytes: 100 })
  study = study_of([(1, single(0)), (0, single(0)), (0, single(1))], flows, [255; 3])
  (today, both) = (study.estimate([1], [0]), study.estimate([0, 1], [0]))
  expect today.cost == 1.1 and both.cost == 0.2
  expect both.saving_over(today) == Saving { sure: -0.1, at_most: 0.9 }
  expect today.saving_over(today) == Saving { sure: 0, at_most: 0 }
}

type Commit = Int where 0 <= it <= 50
type Seconds = Int where 1 <= it <= 600

test "the real cost is between the two estimates under any contract" (
  advertised: List<(Owner, Small)>,
  flows: [Flow; 12],
  capacities: [u8; 3],
  price: u16,
  commit: Commit,
  percentile: Percentile,
  interval_seconds: Seconds,
) {
  contract = Contract { price: FineReais.units(price), commit, percentile, interval_seconds }

  // About 0.1 Mbps, so the commit may be above or below the level.
  unit = 12_345 * interval_seconds
  for (estimate, real) in with_real_costs(advertised, flows, capacities, contract, unit) {
    expect estimate.cost_at_best.units <= real <= estimate.cost.units
  }

  exact = flows.map(flow => Flow { ..flow, block: Small { ..flow.block, bits: 0 } })
  for (estimate, real) in with_real_costs(advertised, exact, capacities, contract, unit) {
    expect estimate.cost_at_best.units == real and estimate.cost.units == real
  }
}
