// Why the real traffic and its cost are between the two estimates, and when it fits the offers.
part of real_traffic

// What an offer really gets from the blocks that are split.
spec fn gained(rows: [RealRow], id: Int, coverage: Coverage, bought: Combination) -> Int {
  rows.sum(row => if coverage.is_split(row.sample.block, bought) {
    row.bytes_to(id, coverage, bought)
  } else {
    0
  })
}

spec fn follows_its_block(
  row: RealRow,
  id: OfferId,
  coverage: Coverage,
  bought: Combination,
) -> Bool {
  (block, bytes) = (row.sample.block, row.bytes_to(id, coverage, bought))
  if coverage.is_split(block, bought) {
    not coverage.goes_wholly_to(block, :offer(id), bought)
      and 0
        <= bytes
        <= if coverage.reaches(block, :offer(id), bought) { row.sample.bytes } else { 0 }
  } else {
    bytes == if coverage.goes_wholly_to(block, :offer(id), bought) { row.sample.bytes } else { 0 }
  }
}

proof fn offer_gets_its_blocks(
  rows: [RealRow],
  id: OfferId,
  study: Study,
  at: Int,
  bought: Combination,
) {
  require could_be_interval(rows, study, at)

  spec gain = gained(rows, id, study.coverage, bought)
  claim rows.sum(row => row.bytes_to(id, study.coverage, bought))
    == study.bytes_won_by(:offer(id), at, bought) + gain
  claim 0 <= gain <= study.bytes_shared_by(:offer(id), at, bought)

  coverage = study.coverage
  prove every row in rows { follows_its_block(row, id, coverage, bought) }
}

proof fn no_flow_goes_twice(row: RealRow, offers: Size, coverage: Coverage, bought: Combination) {
  require row.is_possible(coverage)
  claim range_list(0, offers).sum(id => row.bytes_to(id, coverage, bought)) <= row.sample.bytes

  family = coverage.blocks[row.sample.block].family
  prove every count in 0..=offers {
    range_list(0, count).sum(id => row.bytes_to(id, coverage, bought)) == row.flows.sum(flow => {
      link = link_for(coverage.routes, bought, family, flow.address)
      if link is :offer(id) and id < count { flow.bytes } else { 0 }
    })
  }
}

proof fn gains_are_unsure_bytes(
  rows: [RealRow],
  offers: Size,
  coverage: Coverage,
  bought: Combination,
) {
  require every row in rows { row.is_possible(coverage) }
  claim range_list(0, offers).sum(id => gained(rows, id, coverage, bought))
    <= rows.sum(row => if coverage.is_split(row.sample.block, bought) {
      row.sample.bytes
    } else {
      0
    })

  last = rows.last() else return
  gains_are_unsure_bytes(rows[..rows.size - 1], offers, coverage, bought)
  no_flow_goes_twice(last, offers, coverage, bought)
}

proof fn upstream_bytes_are_bounded(
  rows: [RealRow],
  loads: Loads,
  study: Study,
  at: Int,
  bought: Combination,
) {
  require could_be_interval(rows, study, at), study.is_shared_out(loads, at, bought)

  spec billed = loads.left_over()
  claim billed - loads.unsure_that_fits
    <= upstream_bytes(rows, loads.moves, study, bought)
    <= billed

  (ids, coverage) = (range_list(0, study.offers.size), study.coverage)
  prove every id in ids {
    more = extra(rows, loads, id, study, bought)
    really_carried(rows, loads.moves, id, study, bought) == loads.carried[id] + more
      and 0 <= more <= gained(rows, id, coverage, bought)
      and more <= min(
        study.bytes_shared_by(:offer(id), at, bought),
        study.offers[id].capacity - loads.carried[id],
      )
  } by {
    offer_gets_its_blocks(rows, id, study, at, bought)
    moves_fit_room(study, loads.moves, at, id, bought)
  }

  all_extra = ids.sum(id => extra(rows, loads, id, study, bought))
  prove ids.sum(id => really_carried(rows, loads.moves, id, study, bought))
    == loads.carried.sum() + all_extra
  prove rows.sum(row => row.sample.bytes) == study.intervals[at].total
  prove 0 <= all_extra <= ids.sum(id => gained(rows, id, coverage, bought))
  gains_are_unsure_bytes(rows, study.offers.size, coverage, bought)
  prove all_extra <= loads.unsure
}

// What an offer really carries beyond what's sure.
spec fn extra(rows: [RealRow], loads: Loads, id: Int, study: Study, bought: Combination) -> Int {
  opaque

  require 0 <= id < loads.carried.size

  really_carried(rows, loads.moves, id, study, bought) - loads.carried[id]
}

pub proof fn cost_is_bounded(
  study: Study,
  bought: Combination,
  estimated: [Loads],
  low: Int,
  high: Int,
) {
  require estimated.size == study.intervals.size
  require every at, loads in estimated { study.is_shared_out(loads, at, bought) }
  require study.contract.bills_at(
    low,
    estimated.map(loads => loads.left_over() - loads.unsure_that_fits),
  )
  require study.contract.bills_at(high, estimated.map(loads => loads.left_over()))

  spec fees = study.fee_centavos(bought)
  spec contract = study.contract
  claim costs_between(
    fees + contract.centavos_for(low),
    fees + contract.centavos_for(high),
    study,
    bought,
    estimated,
  )

  least = estimated.map(loads => loads.left_over() - loads.unsure_that_fits)
  most = estimated.map(loads => loads.left_over())
  prove every month: RealMonth, level: Int {
    if could_bill_at(level, month, study, bought, estimated) {
      contract.centavos_for(low) <= contract.centavos_for(level) <= contract.centavos_for(high)
    }
  } by {
    real = range_list(0, month.size)
      .map(at => upstream_bytes(month[at], estimated[at].moves, study, bought))
    prove every at in 0..month.size { least[at] <= real[at] <= most[at] } by {
      upstream_bytes_are_bounded(month[at], estimated[at], study, at, bought)
    }

    less_never_costs_more(contract, least, low, real, level)  // the lower bound
    less_never_costs_more(contract, real, level, most, high)  // the upper bound
  }
}

pub proof fn traffic_fits(study: Study, bought: Combination, estimated: [Loads]) {
  require estimated.size == study.intervals.size
  require every at, loads in estimated { study.is_shared_out(loads, at, bought) }
  claim if estimated.count(loads => loads.is_overfull) == 0 {
    always_fits(study, bought, estimated)
  }

  prove every at: Int, rows: List<RealRow> {
    if could_be_interval(rows, study, at) and not estimated[at].is_overfull {
      every id, offer in study.offers {
        really_sent(rows, estimated[at].moves, id, study, bought) <= offer.capacity
      }
    }
  } by {
    unbought_offers_get_nothing(study, at, bought)
    prove every id, offer in study.offers {
      really_sent(rows, estimated[at].moves, id, study, bought) <= offer.capacity
    } by {
      offer_gets_its_blocks(rows, id, study, at, bought)
      moves_fit_room(study, estimated[at].moves, at, id, bought)
    }
  }
}

// `costs_between` and `always_fits` would say nothing if no rows were possible.
pub proof fn first_addresses_are_possible(study: Study, at: Int) {
  require 0 <= at < study.intervals.size
  require every sample in study.intervals[at].samples { sample.block < study.coverage.blocks.size }
  claim could_be_interval(
    study.intervals[at].samples.map(sample => at_first_address(sample, study.coverage)),
    study,
    at,
  )
}

pub spec fn at_first_address(sample: Sample, coverage: Coverage) -> RealRow {
  block = coverage.blocks.get(sample.block) else return RealRow { sample, flows: [] }
  RealRow { sample, flows: [Flow { address: block.span.first, bytes: sample.bytes }] }
}
