// Prices each combination of offers.
part study/combinations, study/rerouting, study/rerouting_rules, study/unsure_blocks
part proofs/combinations, proofs/rerouting, proofs/study, proofs/unsure_blocks

import cores
import ./billing { Contract, Money, Reais }
import ./coverage { Coverage, Destination }
import ./loads { ByteCount, Interval, Loads, bytes_in, other_parts, possible_bytes, sure_bytes }
import ./own_peaks { own_levels, own_peaks }
import ./pools { Pools }
import ./real_traffic {
  RealMonth, always_fits, cost_is_bounded, costs_between, could_bill_at, traffic_fits,
}
import ./routes { Combination, Link, OfferId, link_for }
import ./steering { Parcel, Pool }
import ./steering_rules {
  fits_room, is_best, pooled, received, shed, less_in_each_group, receipts_add_up,
  received_by_first,
}

// `capacity` is for one interval.
pub data Offer { name: Text, monthly_price: Money, capacity: ByteCount }

pub data Study {
  contract: Contract,
  offers: List<Offer>,
  coverage: Coverage,
  intervals: List<Interval>,
  steered: List<OfferId> = [],  // the offers whose overflow can be moved
} where intervals.size > 0

pub fn Study.is_steering(self) -> Bool { not @steered.is_empty() }

pub fn Study.name_of(self, bought: Combination) -> Text {
  if bought.is_empty() { "none" } else { bought.map(id => @offers[id].name).join("+") }
}

// The positions of the intervals that are at or above the level that's billed with no offers.
pub fn Study.busy_intervals(self) -> List<Size> {
  spec billed = @contract.busy_level(@intervals.map(interval => Int(interval.total)))
  claim result == range_list(0, @intervals.size).filter(at => @intervals[at].total >= billed)

  level = @contract.busy_level(@intervals.map(interval => Int(interval.total)))
  var busy = List<Size>()
  for at, interval in @intervals {
    if interval.total >= level { busy.push(at) }
  }

  busy
}

pub data Estimate {
  bought: Combination,
  fees: Money,
  billed_level: Int,
  cost: Money,  // if the upstream carries all that's unsure
  cost_at_best: Money,
  steering_saving: Money,    // how much more `cost` would be if nothing were steered
  busy_parts: List<i128>,    // each of `Loads.parts`, added up over the busy intervals
  busy_steered: i128,        // the same for `Loads.steered`
  overfull_intervals: Size,  // out of all of them, and not just the busy ones
}

pub data Saving { sure: Reais, at_most: Reais }

// Today's cost is a range too, if the offers that I have split a block. They may already carry it,
// so the sure saving starts from the low end.
pub fn Estimate.saving_over(self, today: Estimate) -> Saving {
  if @bought == today.bought { return Saving { sure: 0, at_most: 0 } }
  Saving { sure: today.cost_at_best - @cost, at_most: today.cost - @cost_at_best }
}

pub spec fn Study.fee_centavos(self, bought: Combination) -> Int {
  bought.sum(id => if @offers.get(id) is some(offer) { offer.monthly_price.units } else { 0 })
}

// The parts add up to the traffic of the busy intervals, and each offer's is what it surely
// carries, with what's steered to it.
pub spec fn Study.is_peak_traffic(
  self,
  parts: [i128],
  busy: [Size],
  bought: Combination,
  month: [Loads],
) -> Bool {
  opaque

  parts.size == @offers.size + other_parts.size
    and (every at in busy { at < @intervals.size and at < month.size })
    and parts.sum() == busy.sum(at => @intervals[at].total)
    and every id, offer in @offers {
      parts[id] == busy.sum(
        at => min(offer.capacity, @bytes_won_by(:offer(id), at, bought))
          + received(month[at].moves, id)
      )
    }
}

// Says what each figure of the estimate has to be, given the loads in each interval.
pub spec fn Study.sums_up(self, estimate: Estimate, month: [Loads], busy: [Size]) -> Bool {
  opaque

  fees = @fee_centavos(estimate.bought)
  estimate.fees.units == fees
    and estimate.overfull_intervals == month.count(loads => loads.is_overfull)
    and @contract.bills_at(estimate.billed_level, month.map(loads => loads.left_over()))
    and estimate.cost.units == fees + @contract.centavos_for(estimate.billed_level)
    and (any level: Int {
      @contract.bills_at(level, month.map(loads => loads.left_over() - loads.movable))
        and estimate.cost_at_best.units == fees + @contract.centavos_for(level)
    })
    and (any level: Int {
      @contract.bills_at(level, month.map(loads => loads.left_over() + loads.steered))
        and estimate.cost.units + estimate.steering_saving.units
          == fees + @contract.centavos_for(level)
    })
    and (every at in busy {
      at < month.size and month[at].exact_parts().size == estimate.busy_parts.size
    })
    and estimate.busy_steered == busy.sum(at => month[at].steered)
    and every part, bytes in estimate.busy_parts {
      bytes == busy.sum(at => month[at].exact_parts()[part])
    }
}

fn Study.estimate(self, bought: Combination, busy: [Size]) -> Estimate {
  claim if succeeds {
    result.bought == bought and @sums_up(result, @reroute(bought), busy)
  }

  claim if succeeds {
    costs_between(result.cost_at_best.units, result.cost.units, self, bought, @reroute(bought))
  }

  claim if succeeds {
    @is_peak_traffic(result.busy_parts, busy, bought, @reroute(bought))
  }

  claim if succeeds and result.overfull_intervals == 0 {
    always_fits(self, bought, @reroute(bought))
  }

  month = @reroute(bought)
  fees = billing.total(bought.map(id => @offers[id].monthly_price))

  // The percentile is taken afresh, since an offer can move the upstream's busy hours.
  billed_level = @contract.busy_level(month.map(loads => loads.billed()))
  best_level = @contract.busy_level(month.map(loads => loads.billed_at_best()))
  prove month.map(loads => loads.billed()) == month.map(loads => loads.left_over())
  proof cost_is_bounded(self, bought, month, best_level, billed_level)
  proof traffic_fits(self, bought, month)
  prove every at, loads in month { @is_steering() or loads.steered == 0 } by {
    nothing_moves_unless_named(self, loads.moves, at, bought)
    if not @is_steering() { sum_bounds(loads.moves, moved => moved.bytes, 0, 0) }
  }

  busy_parts = add_up_parts(month, busy, @offers.size)
  proof parts_are_peak_traffic(self, busy_parts, busy, bought, month)

  Estimate {
    bought,
    fees,
    billed_level,
    cost: billing.total([fees, @contract.charge(billed_level)]),
    cost_at_best: billing.total([fees, @contract.charge(best_level)]),
    steering_saving: @steering_saving(month, billed_level),
    busy_parts,
    busy_steered: busy.sum(at => i128(month[at].steered)),
    overfull_intervals: month.count(loads => loads.is_overfull),
  }
}

// The fees are the same either way, so only the charges are compared.
fn Study.steering_saving(self, month: [Loads], billed_level: Int) -> Money {
  proved require every loads in month { @is_steering() or loads.steered == 0 }
  proved require @contract.bills_at(billed_level, month.map(loads => loads.left_over()))

  spec unsteered = month.map(loads => loads.left_over() + loads.steered)
  claim if succeeds {
    any level: Int {
      @contract.bills_at(level, unsteered)
        and result.units == @contract.centavos_for(level) - @contract.centavos_for(billed_level)
    }
  }

  prove @is_steering() or unsteered == month.map(loads => loads.left_over())
  if not @is_steering() { return 0 }
  unsteered_level = @contract.busy_level(month.map(loads => loads.billed() + loads.steered))
  prove unsteered == month.map(loads => loads.billed() + loads.steered)
  @contract.charge(unsteered_level) - @contract.charge(billed_level)
}

fn add_up_parts(month: [Loads], busy: [Size], offers: Size) -> List<i128> {
  proved require every loads in month { loads.carried.size == offers }
  claim result.size == offers + other_parts.size and every at in busy { at < month.size }
  claim every part, bytes in result { bytes == busy.sum(at => month[at].exact_parts()[part]) }
  claim result.sum() == busy.sum(at => month[at].exact_parts().sum())

  var sums = List.filled(offers + other_parts.size, i128(0))
  for done, at in busy {
    invariant sums.sum() == busy[..done].sum(earlier => month[earlier].exact_parts().sum())

    for part, bytes in month[at].parts() { sums[part] += bytes }
  }

  sums
}

// The cheapest comes first, and a tie goes to the one with fewer offers.
pub fn Study.estimates(self, have: Combination = []) -> List<Estimate> {
  // **Wherever the traffic really is, the month costs no more than is shown,** nor less than at
  // best.
  claim if succeeds {
    every estimate in result {
      costs_between(
        estimate.cost_at_best.units,
        estimate.cost.units,
        self,
        estimate.bought,
        @reroute(estimate.bought),
      )
    }
  }

  // **If no interval is counted as overfull, no offer ever gets more than its capacity,** wherever
  // the traffic really is.
  claim if succeeds {
    every estimate in result {
      if estimate.overfull_intervals == 0 {
        always_fits(self, estimate.bought, @reroute(estimate.bought))
      }
    }
  }

  // **Each figure is exact,** since far too wide a range or too high a count would meet the claims
  // above.
  claim if succeeds {
    every estimate in result {
      @sums_up(estimate, @reroute(estimate.bought), @busy_intervals())
    }
  }

  claim if succeeds {
    every at in 1..result.size { result[at - 1].cost <= result[at].cost }
  }

  claim if succeeds {
    every estimate in result {
      @is_peak_traffic(
        estimate.busy_parts,
        @busy_intervals(),
        estimate.bought,
        @reroute(estimate.bought),
      )
    }
  }

  claim if succeeds {
    result.size == @combinations(have).size and every bought in @combinations(have) {
      any estimate in result { estimate.bought == bought }
    }
  }

  // **Each combination that includes all the offers that I have gets one row, and no other does.**
  claim if succeeds {
    every bought: Combination {
      result.count(estimate => estimate.bought == bought)
        == Int(is_choice(bought, @offers.size, have))
    }
  }

  // **The offers that I have change none of a row's figures.**
  claim if succeeds {
    every estimate in result { estimate == @estimate(estimate.bought, @busy_intervals()) }
  }

  busy = @busy_intervals()
  estimates = cores.map(@combinations(have), bought => @estimate(bought, busy))
  prove every bought: Combination {
    estimates.count(estimate => estimate.bought == bought)
      == @combinations(have).count(listed => listed == bought)
  }

  estimates.sorted_by(estimate => estimate.cost)
}

// Whether the estimate and its loads meet the claims of `estimates` and `reroute`.
pub spec fn Study.arrives_at(self, estimate: Estimate, month: [Loads], busy: [Size]) -> Bool {
  month.size == @intervals.size
    and @sums_up(estimate, month, busy)
    and every at, loads in month { @is_shared_out(loads, at, estimate.bought) }
}

// **Steering never raises a total or an overfull count,** and saves just what's shown.
pub proof fn steering_never_hurts(
  study: Study,
  busy: [Size],
  steered: Estimate,
  steered_month: [Loads],
  plain: Estimate,
  plain_month: [Loads],
) {
  require study.arrives_at(steered, steered_month, busy), plain.bought == steered.bought
  require Study { ..study, steered: [] }.arrives_at(plain, plain_month, busy)
  claim steered.cost <= plain.cost and steered.overfull_intervals <= plain.overfull_intervals
  claim steered.steering_saving.units == plain.cost.units - steered.cost.units

  prove every at, loads in steered_month {
    loads.left_over() + loads.steered == plain_month[at].left_over()
      and (plain_month[at].is_overfull or not loads.is_overfull)
  } by {
    steering_relieves_interval(study, loads, plain_month[at], at, plain.bought)
  }

  prove every size in 0..=plain_month.size {
    steered_month[..size].count(loads => loads.is_overfull)
      <= plain_month[..size].count(loads => loads.is_overfull)
  }

  levels = plain_month.map(loads => loads.left_over())
  prove every level: Int {
    if study.contract.bills_at(level, levels) { level == plain.billed_level }
  }
}

// **Wherever the traffic really is, I'd save no less than the sure saving,** and no more than the
// most.
pub proof fn saving_is_bounded(
  study: Study,
  today: Estimate,
  estimate: Estimate,
  month: RealMonth,
  level_today: Int,
  level: Int,
) {
  spec (planned_today, planned) = (study.reroute(today.bought), study.reroute(estimate.bought))

  require costs_between(
    today.cost_at_best.units, today.cost.units, study, today.bought, planned_today,
  )
  require costs_between(
    estimate.cost_at_best.units, estimate.cost.units, study, estimate.bought, planned,
  )
  require could_bill_at(level_today, month, study, today.bought, planned_today)
  require could_bill_at(level, month, study, estimate.bought, planned)

  spec paid_today = study.fee_centavos(today.bought) + study.contract.centavos_for(level_today)
  spec paid = study.fee_centavos(estimate.bought) + study.contract.centavos_for(level)
  spec shown = estimate.saving_over(today)
  claim shown.sure.units <= paid_today - paid <= shown.at_most.units
}

// **With no offers, both savings are measured from the total,** since nothing is unsure.
pub proof fn savings_start_from_total(
  study: Study,
  busy: [Size],
  today: Estimate,
  month: [Loads],
  estimate: Estimate,
) {
  require today.bought.is_empty(), study.arrives_at(today, month, busy)
  require not estimate.bought.is_empty() or estimate == today
  claim estimate.saving_over(today).sure == today.cost - estimate.cost
  claim estimate.saving_over(today).at_most == today.cost - estimate.cost_at_best

  prove every at, loads in month { loads.movable == 0 } by {
    nothing_is_movable_without_offers(study, loads, at, today.bought)
  }

  levels = month.map(loads => loads.left_over())
  prove every level: Int {
    if study.contract.bills_at(level, levels) { level == today.billed_level }
  }
}
