// Prices a month under each combination. pricing_rules.stet has the claims' terms.
part of study

pub data Estimate {
  bought: Combination,
  fees: Money,
  billed_level: Int,
  cost: Money,  // if the upstream carries all that's unsure
  cost_at_best: Money,
  steering_saving: Money,    // how much more `cost` would be if nothing were steered
  peak_parts: List<i128>,    // each of `Loads.parts`, added up over the busy intervals
  peak_steered: i128,        // the same for `Loads.steered`
  overfull_intervals: Size,  // out of all of them, and not just the busy ones
}

pub data Saving { sure: Reais, at_most: Reais }

// Today's cost is a range too, if the offers that I have split a block. They may already carry it,
// so the sure saving starts from the low end.
pub fn Estimate.saving_over(self, today: Estimate) -> Saving {
  if @bought == today.bought { return Saving { sure: 0, at_most: 0 } }
  Saving { sure: today.cost_at_best - @cost, at_most: today.cost - @cost_at_best }
}

// The cheapest comes first, and a tie goes to the one with fewer offers.
pub fn Study.estimates(self, have: Combination = []) -> List<Estimate> {
  // **Wherever the traffic really is, the month costs no more than is shown,** nor less than at
  // best.
  claim if succeeds {
    every estimate in result {
      costs_between(
        estimate.cost_at_best.units,
        estimate.cost.units,
        self,
        estimate.bought,
        @reroute(estimate.bought),
      )
    }
  }

  // **If no interval is counted as overfull, no offer ever gets more than its capacity,** wherever
  // the traffic really is.
  claim if succeeds {
    every estimate in result {
      if estimate.overfull_intervals == 0 {
        always_fits(self, estimate.bought, @reroute(estimate.bought))
      }
    }
  }

  // **Each figure is exact,** since far too wide a range or too high a count would meet the claims
  // above.
  claim if succeeds {
    every estimate in result {
      @sums_up(estimate, @reroute(estimate.bought), @busy_intervals())
    }
  }

  claim if succeeds {
    every at in 1..result.size { result[at - 1].cost <= result[at].cost }
  }

  claim if succeeds {
    every estimate in result {
      @is_peak_traffic(
        estimate.peak_parts,
        @busy_intervals(),
        estimate.bought,
        @reroute(estimate.bought),
      )
    }
  }

  // **Each combination that includes all the offers that I have gets one row, and no other does.**
  claim if succeeds {
    every bought: Combination {
      result.count(estimate => estimate.bought == bought)
        == Int(is_choice(bought, @offers.size, have))
    }
  }

  // **The offers that I have change none of a row's figures.**
  claim if succeeds {
    every estimate in result { estimate == @estimate(estimate.bought, @busy_intervals()) }
  }

  busy = @busy_intervals()
  estimates = cores.map(@combinations(have), bought => @estimate(bought, busy))
  prove every bought: Combination {
    estimates.count(estimate => estimate.bought == bought)
      == @combinations(have).count(listed => listed == bought)
  }

  estimates.sorted_by(estimate => estimate.cost)
}

fn Study.estimate(self, bought: Combination, busy: [Size]) -> Estimate {
  claim if succeeds {
    result.bought == bought and @sums_up(result, @reroute(bought), busy)
  }

  claim if succeeds {
    costs_between(result.cost_at_best.units, result.cost.units, self, bought, @reroute(bought))
  }

  claim if succeeds {
    @is_peak_traffic(result.peak_parts, busy, bought, @reroute(bought))
  }

  claim if succeeds and result.overfull_intervals == 0 {
    always_fits(self, bought, @reroute(bought))
  }

  month = @reroute(bought)
  fees = billing.total(bought.map(id => @offers[id].monthly_price))

  // The percentile is taken afresh, since an offer can move the upstream's busy hours.
  billed_level = @contract.busy_level(month.map(loads => loads.billed()))
  best_level = @contract.busy_level(month.map(loads => loads.billed_at_best()))
  prove month.map(loads => loads.billed()) == month.map(loads => loads.left_over())
  proof cost_is_bounded(self, bought, month, best_level, billed_level)
  proof traffic_fits(self, bought, month)
  prove every at, loads in month { @is_steering() or loads.steered == 0 } by {
    nothing_moves_unless_named(self, loads.moves, at, bought)
    if not @is_steering() { sum_bounds(loads.moves, moved => moved.bytes, 0, 0) }
  }

  peak_parts = add_up_parts(month, busy, @offers.size)
  proof parts_are_peak_traffic(self, peak_parts, busy, bought, month)

  Estimate {
    bought,
    fees,
    billed_level,
    cost: billing.total([fees, @contract.charge(billed_level)]),
    cost_at_best: billing.total([fees, @contract.charge(best_level)]),
    steering_saving: @steering_saving(month, billed_level),
    peak_parts,
    peak_steered: busy.sum(at => i128(month[at].steered)),
    overfull_intervals: month.count(loads => loads.is_overfull),
  }
}

// The fees are the same either way, so only the charges are compared.
fn Study.steering_saving(self, month: [Loads], billed_level: Int) -> Money {
  proved require every loads in month { @is_steering() or loads.steered == 0 }
  proved require @contract.bills_at(billed_level, month.map(loads => loads.left_over()))

  spec unsteered = month.map(loads => loads.left_over() + loads.steered)
  claim if succeeds {
    any level: Int {
      @contract.bills_at(level, unsteered)
        and result.units == @contract.centavos_for(level) - @contract.centavos_for(billed_level)
    }
  }

  prove @is_steering() or unsteered == month.map(loads => loads.left_over())
  if not @is_steering() { return 0 }
  unsteered_level = @contract.busy_level(month.map(loads => loads.billed() + loads.steered))
  prove unsteered == month.map(loads => loads.billed() + loads.steered)
  @contract.charge(unsteered_level) - @contract.charge(billed_level)
}

fn add_up_parts(month: [Loads], busy: [Size], offers: Size) -> List<i128> {
  proved require every loads in month { loads.carried.size == offers }
  claim result.size == offers + other_part_count and every at in busy { at < month.size }
  claim every part, bytes in result { bytes == busy.sum(at => month[at].exact_parts()[part]) }
  claim result.sum() == busy.sum(at => month[at].exact_parts().sum())

  var sums = List.filled(offers + other_part_count, i128(0))
  for done, at in busy {
    invariant sums.sum() == busy[..done].sum(earlier => month[earlier].exact_parts().sum())

    for part, bytes in month[at].parts() { sums[part] += bytes }
  }

  sums
}
