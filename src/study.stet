// What's being compared: the offers, their routes, a month's traffic and the upstream's contract.
// Each job is a part in study/, and has its lemmas under the same name in proofs/.
part study/combinations, proofs/combinations
part study/rerouting, study/rerouting_rules, proofs/rerouting
part study/pricing, study/pricing_rules, proofs/pricing
part study/unsure_blocks, proofs/unsure_blocks

import cores
import ./billing { Contract, Money, Reais }
import ./coverage { Coverage, Destination }
import ./loads {
  ByteCount, Interval, Loads, bytes_in, other_part_count, possible_bytes, sure_bytes,
}
import ./own_peaks { own_levels, own_peaks }
import ./pools { Pools }
import ./real_traffic {
  RealMonth, always_fits, cost_is_bounded, costs_between, could_bill_at, traffic_fits,
}
import ./routes { Combination, Link, OfferId, link_for }
import ./steering { Parcel, Pool }
import ./steering_rules {
  fits_room, is_best, pooled, received, shed, less_in_each_group, receipts_add_up,
  received_by_first,
}

// `capacity` is for one interval.
pub data Offer { name: Text, monthly_price: Money, capacity: ByteCount }

pub data Study {
  contract: Contract,
  offers: List<Offer>,
  coverage: Coverage,
  intervals: List<Interval>,
  steerable: List<OfferId> = [],  // the offers that --steer names, whose overflow can be moved
} where intervals.size > 0

pub fn Study.is_steering(self) -> Bool { not @steerable.is_empty() }

// The positions of the intervals that are at or above the level that's billed with no offers. The
// peak traffic is the average over these.
pub fn Study.busy_intervals(self) -> List<Size> {
  spec billed = @contract.busy_level(@intervals.map(interval => Int(interval.total)))
  claim result == range_list(0, @intervals.size).filter(at => @intervals[at].total >= billed)

  level = @contract.busy_level(@intervals.map(interval => Int(interval.total)))
  var busy = List<Size>()
  for at, interval in @intervals {
    if interval.total >= level { busy.push(at) }
  }

  busy
}
