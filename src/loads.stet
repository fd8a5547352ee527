// Shares out one interval's traffic among the links.
import ./coverage { Destination }
import ./pools { Pools }
import ./routes { OfferId }
import ./steering { Parcel }
import ./steering_rules { is_best, received, shed }

pub type ByteCount = Int where it >= 0

// `block` is a position in the list of measured blocks.
pub data Sample { block: Size, bytes: ByteCount }

pub type Interval {
  pub readonly start: Moment,
  pub readonly samples: List<Sample> = [],
  pub readonly total: ByteCount = 0,
}
  claim @total == @samples.sum(sample => sample.bytes)

pub fn Interval.new(start: Moment) -> Interval { Interval { start } }

pub data TooManyBytes {}

pub fn Interval.add(edit self, sample: Sample) {
  claim fails == (old @total + sample.bytes > Int.max_value())
  claim if succeeds { @samples == old @samples + [sample] }

  @total = @total.checked_add(sample.bytes) else fail TooManyBytes {}
  @samples.push(sample)
}

// Each byte of an interval is in just one of the first four fields.
pub data Loads {
  carried: List<Int>,     // by each offer
  upstream: Int,          // is routed to the upstream
  overflow: Int,          // is routed to an offer that has no room for it
  unsure: Int,            // is in a block that's split between links
  unsure_that_fits: Int,  // the offers could carry no more of `unsure` than this
  steered: Int,           // of `carried` was moved from a full offer
  is_overfull: Bool,      // some offer may get more than its capacity
  moves: ProofOnly<List<Parcel>>,
}

pub fn Loads.parts(self) -> List<Int> { @carried + [@upstream, @overflow, @unsure] }

// The same for claims, which can't call code that builds a list from inside a sum.
pub spec fn Loads.exact_parts(self) -> [Int] { @carried + [@upstream, @overflow, @unsure] }

// How many parts follow the offers'.
pub const other_part_count = 3

pub spec fn Loads.left_over(self) -> Int { @upstream + @overflow + @unsure }

// Whatever an offer doesn't surely carry is billed by the upstream.
pub fn Loads.billed(self) -> Int {
  claim result == @parts().sum() - @carried.sum()

  @upstream + @overflow + @unsure
}

pub fn Loads.billed_at_best(self) -> Int { @billed() - @unsure_that_fits }

// There's a destination for each measured block, and a capacity for each offer.
pub fn Interval.reroute(
  self,
  destinations: [Destination],
  capacities: [ByteCount],
  pools: Pools,
) -> Loads {
  spec room = range_list(0, capacities.size)
    .map(id => capacities[id] - sure_bytes(@samples, destinations, id))

  // **Nothing is lost or counted twice.**
  claim result.carried.sum() + result.upstream + result.overflow + result.unsure == @total

  // **An offer carries only what's surely its own,** as much of that as fits, and what's steered to
  // it.
  claim result.carried.size == capacities.size
  claim every id, carried in result.carried {
    carried
      == min(capacities[id], sure_bytes(@samples, destinations, id)) + received(result.moves, id)
  }

  claim is_best(result.moves, room, pool => pools.supply(@samples, pool))
  claim result.steered == result.moves.sum(moved => moved.bytes)

  claim result.upstream
    == bytes_in(@samples, block => destinations.get(block) is some(:sure(:upstream)))
  claim result.unsure == bytes_in(@samples, block => destinations.get(block) is some(:unsure(_)))
  claim every sample in @samples { sample.block < destinations.size }

  // At best, each offer fills its spare room with the unsure traffic that it may get.
  claim result.unsure_that_fits == min(result.unsure, range_list(0, capacities.size).sum(id => {
    min(possible_bytes(@samples, destinations, id), capacities[id] - result.carried[id])
  }))

  claim result.is_overfull == any id, capacity in capacities {
    sure_bytes(@samples, destinations, id)
        + possible_bytes(@samples, destinations, id)
        - shed(result.moves, id)
        + received(result.moves, id)
      > capacity
  }

  claim every id, carried in result.carried { 0 <= carried <= capacities[id] }
  claim result.upstream >= 0
    and result.overflow >= 0
    and 0 <= result.unsure_that_fits <= result.unsure

  var routed = @add_up_by_destination(destinations, capacities.size)

  // Each offer is sent its sure traffic, less what it sheds or plus what it receives.
  var sent = take routed.sure
  prove room == range_list(0, sent.size).map(id => capacities[id] - sent[id])
  moves = pools.move_overflow(@samples, edit sent, capacities)
  prove every id, capacity in capacities {
    sent[id] >= 0
      and min(capacity, sent[id])
        == min(capacity, sure_bytes(@samples, destinations, id)) + received(moves, id)
  }

  is_overfull = is_any_overfull(sent, routed.possible, capacities)
  (carried, overflow) = fit(sent, capacities)
  unsure_that_fits = most_that_fits(routed.unsure, routed.possible, carried, capacities)
  Loads {
    carried,
    upstream: routed.upstream,
    overflow,
    unsure: routed.unsure,
    unsure_that_fits,
    steered: moves.sum(moved => Int(moved.bytes)),
    is_overfull,
    moves: proof_only(moves),
  }
}

// Where the routes send an interval's bytes, before any steering and whatever the capacities.
data Routed {
  sure: List<Int>,      // for each offer, in the blocks that are wholly its own
  possible: List<Int>,  // for each offer, in the split blocks that it has a part of
  upstream: Int,
  unsure: Int,
}

fn Interval.add_up_by_destination(self, destinations: [Destination], offers: Size) -> Routed {
  claim result.sure.sum() + result.upstream + result.unsure == @total
  claim result.sure.size == offers and every id, bytes in result.sure {
    bytes >= 0 and bytes == sure_bytes(@samples, destinations, id)
  }

  claim result.possible.size == offers and every id, bytes in result.possible {
    bytes >= 0 and bytes == possible_bytes(@samples, destinations, id)
  }

  claim result.upstream
    == bytes_in(@samples, block => destinations.get(block) is some(:sure(:upstream)))
  claim result.unsure == bytes_in(@samples, block => destinations.get(block) is some(:unsure(_)))
  claim result.upstream >= 0 and result.unsure >= 0
  claim every sample in @samples { sample.block < destinations.size }

  var sure = List.filled(offers, 0), possible = List.filled(offers, 0)
  var upstream = 0, unsure = 0
  for at, sample in @samples {
    invariant sure.sum() + upstream + unsure == @samples[..at].sum(done => done.bytes)
    invariant every id, bytes in sure {
      bytes >= 0 and bytes == sure_bytes(@samples[..at], destinations, id)
    }

    // A split block counts in full for each offer that has a part, so these have no fixed sum.
    invariant every id, bytes in possible {
      bytes >= 0 and bytes == possible_bytes(@samples[..at], destinations, id)
    }

    match destinations[sample.block] {
      :sure(:offer(id)) => sure[id] += sample.bytes
      :sure(:upstream) => upstream += sample.bytes
      :unsure(links) => {
        unsure += sample.bytes
        spec before = possible
        for done, link in links {
          invariant possible.size == before.size and every id, bytes in possible {
            bytes == before[id] + links[..done].count_of(:offer(id)) * sample.bytes
          }

          if link is :offer(id) { possible[id] += sample.bytes }
        }
      }
    }
  }

  Routed { sure, possible, upstream, unsure }
}

// The worst case, in which an offer gets all of the unsure bytes that it may.
fn is_any_overfull(sent: [Int], possible: [Int], capacities: [ByteCount]) -> Bool {
  proved require sent.size == capacities.size and possible.size == capacities.size

  any id, capacity in capacities { sent[id] + possible[id] > capacity }
}

// Returns what each offer carries of the bytes that it's sent, and the overflow of them all. The
// list is reused, since this runs for every interval of every combination.
fn fit(take sent: List<Int>, capacities: [ByteCount]) -> (List<Int>, Int) {
  proved require sent.size == capacities.size
  claim result.0.size == capacities.size
  claim every id, carried in result.0 { carried == min(capacities[id], (old sent)[id]) }
  claim result.1 >= 0 and result.0.sum() + result.1 == (old sent).sum()

  var carried = take sent, overflow = 0
  for id, capacity in capacities {
    fitting = min(capacity, carried[id])
    overflow += carried[id] - fitting
    carried[id] = fitting
  }

  (carried, overflow)
}

// The best case, in which each offer fills its spare room with the unsure bytes that it may get.
fn most_that_fits(unsure: Int, possible: [Int], carried: [Int], capacities: [ByteCount]) -> Int {
  proved require unsure >= 0
    and possible.size == capacities.size
    and carried.size == capacities.size
  proved require every id, capacity in capacities { possible[id] >= 0 and carried[id] <= capacity }
  claim result == min(unsure, range_list(0, capacities.size)
    .sum(id => { min(possible[id], capacities[id] - carried[id]) }))
  claim result >= 0

  var left = unsure
  for id, capacity in capacities {
    usable_room = min(possible[id], capacity - carried[id])
    left -= min(usable_room, left)
  }

  unsure - left
}

// The bytes in the measured blocks that pass the test.
pub spec fn bytes_in(samples: [Sample], passes: fn(Size) -> Bool) -> Int {
  samples.sum(sample => if passes(sample.block) { sample.bytes } else { 0 })
}

pub spec fn sure_bytes(samples: [Sample], destinations: [Destination], offer: Int) -> Int {
  bytes_in(samples, block => destinations.get(block) is some(:sure(:offer(id))) and id == offer)
}

pub spec fn possible_bytes(samples: [Sample], destinations: [Destination], offer: OfferId) -> Int {
  samples.sum(sample => {
    if destinations.get(sample.block) is some(:unsure(links)) {
      links.count_of(:offer(offer)) * sample.bytes
    } else {
      0
    }
  })
}
