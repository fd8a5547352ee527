// What an estimate's figures have to be, and what holds between two estimates. None of this runs.
part of study

pub spec fn Study.fee_centavos(self, bought: Combination) -> Int {
  bought.sum(id => if @offers.get(id) is some(offer) { offer.monthly_price.units } else { 0 })
}

// The parts add up to the traffic of the busy intervals, and each offer's is what it surely
// carries, with what's steered to it.
pub spec fn Study.is_peak_traffic(
  self,
  parts: [i128],
  busy: [Size],
  bought: Combination,
  month: [Loads],
) -> Bool {
  opaque

  parts.size == @offers.size + other_part_count
    and (every at in busy { at < @intervals.size and at < month.size })
    and parts.sum() == busy.sum(at => @intervals[at].total)
    and every id, offer in @offers {
      parts[id] == busy.sum(
        at => min(offer.capacity, @bytes_won_by(:offer(id), at, bought))
          + received(month[at].moves, id)
      )
    }
}

// Says what each figure of the estimate has to be, given the loads in each interval.
pub spec fn Study.sums_up(self, estimate: Estimate, month: [Loads], busy: [Size]) -> Bool {
  opaque

  fees = @fee_centavos(estimate.bought)
  estimate.fees.units == fees
    and estimate.overfull_intervals == month.count(loads => loads.is_overfull)
    and @contract.bills_at(estimate.billed_level, month.map(loads => loads.left_over()))
    and estimate.cost.units == fees + @contract.centavos_for(estimate.billed_level)
    and (any level: Int {
      @contract.bills_at(level, month.map(loads => loads.left_over() - loads.unsure_that_fits))
        and estimate.cost_at_best.units == fees + @contract.centavos_for(level)
    })
    and (any level: Int {
      @contract.bills_at(level, month.map(loads => loads.left_over() + loads.steered))
        and estimate.cost.units + estimate.steering_saving.units
          == fees + @contract.centavos_for(level)
    })
    and (every at in busy {
      at < month.size and month[at].exact_parts().size == estimate.peak_parts.size
    })
    and estimate.peak_steered == busy.sum(at => month[at].steered)
    and every part, bytes in estimate.peak_parts {
      bytes == busy.sum(at => month[at].exact_parts()[part])
    }
}

// Whether the estimate and its loads meet the claims of `estimates` and `reroute`.
pub spec fn Study.arrives_at(self, estimate: Estimate, month: [Loads], busy: [Size]) -> Bool {
  month.size == @intervals.size
    and @sums_up(estimate, month, busy)
    and every at, loads in month { @is_shared_out(loads, at, estimate.bought) }
}

// **Steering never raises a total or an overfull count,** and saves just what's shown. `relieved`
// is with steering, and `plain` is without it.
pub proof fn steering_never_hurts(
  study: Study,
  busy: [Size],
  relieved: Estimate,
  relieved_month: [Loads],
  plain: Estimate,
  plain_month: [Loads],
) {
  require study.arrives_at(relieved, relieved_month, busy), plain.bought == relieved.bought
  require Study { ..study, steerable: [] }.arrives_at(plain, plain_month, busy)
  claim relieved.cost <= plain.cost and relieved.overfull_intervals <= plain.overfull_intervals
  claim relieved.steering_saving.units == plain.cost.units - relieved.cost.units

  prove every at, loads in relieved_month {
    loads.left_over() + loads.steered == plain_month[at].left_over()
      and (plain_month[at].is_overfull or not loads.is_overfull)
  } by {
    steering_relieves_interval(study, loads, plain_month[at], at, plain.bought)
  }

  prove every size in 0..=plain_month.size {
    relieved_month[..size].count(loads => loads.is_overfull)
      <= plain_month[..size].count(loads => loads.is_overfull)
  }

  levels = plain_month.map(loads => loads.left_over())
  prove every level: Int {
    if study.contract.bills_at(level, levels) { level == plain.billed_level }
  }
}

// **Wherever the traffic really is, I'd save no less than the sure saving,** and no more than the
// most.
pub proof fn saving_is_bounded(
  study: Study,
  today: Estimate,
  estimate: Estimate,
  month: RealMonth,
  level_today: Int,
  level: Int,
) {
  spec (planned_today, planned) = (study.reroute(today.bought), study.reroute(estimate.bought))

  require costs_between(
    today.cost_at_best.units, today.cost.units, study, today.bought, planned_today,
  )
  require costs_between(
    estimate.cost_at_best.units, estimate.cost.units, study, estimate.bought, planned,
  )
  require could_bill_at(level_today, month, study, today.bought, planned_today)
  require could_bill_at(level, month, study, estimate.bought, planned)

  spec paid_today = study.fee_centavos(today.bought) + study.contract.centavos_for(level_today)
  spec paid = study.fee_centavos(estimate.bought) + study.contract.centavos_for(level)
  spec shown = estimate.saving_over(today)
  claim shown.sure.units <= paid_today - paid <= shown.at_most.units
}

// **With no offers, both savings are measured from the total,** since nothing is unsure.
pub proof fn savings_start_from_total(
  study: Study,
  busy: [Size],
  today: Estimate,
  month: [Loads],
  estimate: Estimate,
) {
  require today.bought.is_empty(), study.arrives_at(today, month, busy)
  require not estimate.bought.is_empty() or estimate == today
  claim estimate.saving_over(today).sure == today.cost - estimate.cost
  claim estimate.saving_over(today).at_most == today.cost - estimate.cost_at_best

  prove every at, loads in month { loads.unsure_that_fits == 0 } by {
    no_unsure_fits_without_offers(study, loads, at, today.bought)
  }

  levels = month.map(loads => loads.left_over())
  prove every level: Int {
    if study.contract.bills_at(level, levels) { level == today.billed_level }
  }
}
