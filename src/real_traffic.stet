// What a combination would really carry and cost, if the address of every byte were known. Only
// proofs use this. Steering makes the moves of the `planned` loads, which are all of sure traffic.
part proofs/real_traffic

import ./billing { less_never_costs_more }
import ./blocks { Address }
import ./coverage { Coverage }
import ./loads { ByteCount, Loads, Sample, bytes_in }
import ./routes { Combination, OfferId, link_for }
import ./steering { Parcel }
import ./steering_rules { received, shed }
import ./study { Study, moves_fit_room, unbought_offers_get_nothing }

pub data Flow { address: Address, bytes: ByteCount }

// A measured row, and where its bytes really were.
pub data RealRow { sample: Sample, flows: List<Flow> }

// The rows of each interval.
pub type RealMonth = List<List<RealRow>>

// A row's bytes can be spread in any way over the addresses of its block.
pub spec fn RealRow.is_possible(self, coverage: Coverage) -> Bool {
  block = coverage.blocks.get(@sample.block) else return false
  @flows.sum(flow => flow.bytes) == @sample.bytes
    and every flow in @flows { block.span.has(flow.address) }
}

pub spec fn RealRow.bytes_to(self, offer: Int, coverage: Coverage, bought: Combination) -> Int {
  opaque

  block = coverage.blocks.get(@sample.block) else return 0
  @flows.sum(flow => {
    link = link_for(coverage.routes, bought, block.family, flow.address)
    if link is :offer(id) and id == offer { flow.bytes } else { 0 }
  })
}

pub spec fn could_be_interval(rows: [RealRow], study: Study, at: Int) -> Bool {
  interval = study.intervals.get(at) else return false
  rows.map(row => row.sample) == interval.samples
    and every row in rows { row.is_possible(study.coverage) }
}

// What's routed to an offer, once these moves are made.
pub spec fn really_sent(
  rows: [RealRow],
  moves: [Parcel],
  id: Int,
  study: Study,
  bought: Combination,
) -> Int {
  rows.sum(row => row.bytes_to(id, study.coverage, bought)) - shed(moves, id) + received(moves, id)
}

// Whether each offer has room for all that's sent to it in every interval, wherever the traffic
// is inside its blocks.
pub spec fn always_fits(study: Study, bought: Combination, planned: [Loads]) -> Bool {
  opaque

  planned.size == study.intervals.size and every at: Int, rows: List<RealRow> {
    if could_be_interval(rows, study, at) {
      every id, offer in study.offers {
        really_sent(rows, planned[at].moves, id, study, bought) <= offer.capacity
      }
    }
  }
}

// An offer takes what's sent to it until it's full.
pub spec fn really_carried(
  rows: [RealRow],
  moves: [Parcel],
  id: Int,
  study: Study,
  bought: Combination,
) -> Int {
  opaque

  offer = study.offers.get(id) else return 0
  min(offer.capacity, really_sent(rows, moves, id, study, bought))
}

// The upstream gets the rest.
pub spec fn upstream_bytes(
  rows: [RealRow],
  moves: [Parcel],
  study: Study,
  bought: Combination,
) -> Int {
  opaque

  carried =
    range_list(0, study.offers.size).sum(id => really_carried(rows, moves, id, study, bought))
  rows.sum(row => row.sample.bytes) - carried
}

// Whether the real cost is in this range of centavos, wherever the traffic is inside its blocks.
pub spec fn costs_between(
  low: Int,
  high: Int,
  study: Study,
  bought: Combination,
  planned: [Loads],
) -> Bool {
  opaque

  planned.size == study.intervals.size and every month: RealMonth, level: Int {
    if could_bill_at(level, month, study, bought, planned) {
      low <= study.fee_centavos(bought) + study.contract.centavos_for(level) <= high
    }
  }
}

pub spec fn could_bill_at(
  level: Int,
  month: RealMonth,
  study: Study,
  bought: Combination,
  planned: [Loads],
) -> Bool {
  require planned.size == study.intervals.size

  month.size == study.intervals.size
    and study.contract.bills_at(
      level,
      range_list(0, month.size)
        .map(at => upstream_bytes(month[at], planned[at].moves, study, bought)),
    )
    and every at, rows in month { could_be_interval(rows, study, at) }
}
