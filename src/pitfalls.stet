// Finds what could make a report mislead, in files that are valid. None of it changes a figure.
part pitfalls/row_overlaps

import ./blocks { Block }
import ./loads { Interval, Sample }
import ./routes { OfferId, Route }

// How many are missing between the first and the last. They have to be in order of time.
pub fn skipped_intervals(intervals: [Interval], interval_seconds: Int) -> Int {
  span = intervals[intervals.size - 1].start - intervals[0].start
  span.seconds() / interval_seconds + 1 - intervals.size
}

// In the file's order.
pub fn offers_without_routes(routes: [Route], offers: Size) -> List<OfferId> {
  // **Just the offers that have no routes at all are named.**
  claim every id: OfferId {
    result.has(id) == (id < offers and every route in routes { route.link != :offer(id) })
  }

  all = List.filled_by<OfferId>(offers, id => id)
  all.filter(id => routes.all(route => route.link != :offer(id)))
}

pub data RowOverlap {
  intervals: Size,  // how many have such rows
  earliest: Size,   // the position of the first that does
  block: Size,      // the first measured block that repeats or contains another there
}

// Rows that repeat or nest in an interval still add up, so their traffic counts twice.
pub fn find_row_overlap(intervals: [Interval], blocks: [Block]) -> RowOverlap? {
  // **Just the intervals whose rows repeat or nest are counted.**
  spec count = intervals.count(interval => has_row_overlap(interval.samples, blocks))
  claim if result is some(overlap) { overlap.intervals == count and count > 0 } else { count == 0 }

  // **The earliest is named,** with the first block that covers another there.
  claim if result is some(overlap) {
    overlap.earliest < intervals.size
      and is_first_covering(overlap.block, intervals[overlap.earliest].samples, blocks)
      and every at in 0..overlap.earliest { not has_row_overlap(intervals[at].samples, blocks) }
  }

  containers = containers_of(blocks)
  var rows = List.filled(blocks.size, 0), found: RowOverlap? = none
  for at, interval in intervals {
    block =
      first_covering(interval.samples, containers, edit rows, proof_only(blocks)) else continue
    if edit found is some(overlap) {
      overlap.intervals += 1
    } else {
      found = RowOverlap { intervals: 1, earliest: at, block }
    }
  }

  found
}

// In the file's order, which is the one that breaks their ties.
pub fn tied_offers(routes: [Route], offers: Size) -> List<OfferId> {
  // **Just the offers that advertise exactly the same block as another offer are named.**
  claim every id: OfferId { result.has(id) == (id < offers and has_tie(id, routes)) }

  var first_offer = Map<Block, OfferId>(), is_tied = List.filled(offers, false)
  for at, route in routes {
    invariant is_tied.size == offers
      and every id, tied in is_tied { tied == has_tie(id, routes[..at]) }
    invariant every block, id in first_offer { routes[..at].has(Route { link: :offer(id), block }) }
    invariant every earlier in routes[..at] {
      earlier.link is :upstream or first_offer.has(earlier.block)
    }

    :offer(id) = route.link else continue
    first = first_offer.get_or_insert(route.block, id)
    if first != id {
      is_tied[first] = true
      is_tied[id] = true
    }
  }

  List.filled_by<OfferId>(offers, id => id).filter(id => is_tied[id])
}

spec fn has_tie(id: Int, routes: [Route]) -> Bool {
  any own in routes {
    own.link is :offer(owner) and owner == id and any rival in routes {
      rival.block == own.block and rival.link is :offer(other) and other != id
    }
  }
}
