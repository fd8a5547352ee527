// Moves as much of one interval's overflow as possible into other offers' spare room. This is a
// maximum flow, found by shortest augmenting paths between the offers. A month has tens of millions
// of them, which is too many to build a general graph for each.
part proofs/steering

import ./loads { ByteCount }
import ./offer_set { OfferSet, max_offers }
import ./routes { OfferId }
import ./steering_rules {
  fits_room, is_allowed, is_best, less_in_each_group, pooled, receipts_add_up, received,
  received_by_first, shed,
}

// Sure blocks that have the same offer and the same fallbacks, and so can be steered as one.
pub data Pool { owner: OfferId, fallbacks: OfferSet }

// Some of a pool's bytes, and the offer that they're sent to.
pub data Parcel { pool: Pool, holder: OfferId, bytes: ByteCount }

pub fn Parcel.has_moved(self) -> Bool { @holder != @pool.owner }

// Given parcels that are with their owners, returns the parts of them that move. `room` has each
// offer's capacity less its sure traffic, so overflow is negative.
pub fn steer(take parcels: List<Parcel>, room: [Int]) -> List<Parcel> {
  proved require every parcel in parcels { not parcel.has_moved() }
  claim is_best(result, room, pool => pooled(old parcels, pool))

  parcels.retain(parcel => parcel.bytes > 0 and room[parcel.pool.owner] < 0)
  var plan = Plan { parcels, room, receivers: offers_with_room(room), first_room: proof_only(room) }
  for id in 0..room.size {
    // No allowed moves give more to the offers so far, and the rest have received nothing yet.
    invariant plan.has_filled(id, old parcels)

    spec before = plan
    plan.fill(id)
    proof one_more_is_filled(plan, before, id, old parcels)
  }

  moves = plan.parcels.filter(parcel => parcel.has_moved())
  proof moves_are_best(moves, plan, old parcels)
  moves
}

fn offers_with_room(room: [Int]) -> OfferSet {
  claim every id: OfferId { result.has(id) == (id < room.size and room[id] > 0) }

  var offers = OfferSet()
  for id, spare in room {
    if spare > 0 { offers = offers.plus(id) }
  }

  offers
}

// A parcel may change hands many times in the planning, but its traffic only goes to the last.
type Plan {
  parcels: List<Parcel>,
  room: List<Int>,
  receivers: OfferSet,               // had room before anything moved
  exhausted: OfferSet = OfferSet(),  // have no chain to any overflow, and never will
  first_room: ProofOnly<List<Int>>,
}
  claim are_placed(@parcels, @first_room, @receivers)
  claim is_accounted(@parcels, @room, @first_room)
  claim is_cut_off(@exhausted, @parcels, @receivers)

// The offers that may hold the pool's bytes. Any other that was full would have to shed its own.
fn Pool.takers(self, receivers: OfferSet) -> OfferSet {
  claim every id: OfferId { result.has(id) == @may_be_with(id, receivers) }

  @fallbacks.intersection(receivers).plus(@owner)
}

// Each offer in a chain can take bytes from the next.
type Chain = List<OfferId>

// Gives the offer as much as it can get, while those before it keep as much as they have.
fn Plan.fill(edit self, id: OfferId) {
  proved require @is_within_limits()
  claim @is_within_limits() and @follows(old self) and @only_adds_to(id, old self)
  claim id < @room.size and (@room[id] <= 0 or @exhausted.has(id))

  while @room[id] > 0 {
    invariant @is_within_limits() and @follows(old self) and @only_adds_to(id, old self)

    chain = @chain_to_overflow(id) else return
    @pull_along(chain)
  }
}

// The search is breadth first, since with longer chains `fill` could take a round for each byte.
fn Plan.chain_to_overflow(edit self, first: OfferId) -> Chain? {
  proved require @is_within_limits() and (@room.get(first) else 0) > 0
  claim @is_within_limits() and @follows(old self)
  claim if result is some(chain) {
    is_chain_from(chain, first, @exhausted) and @room[chain[chain.size - 1]] < 0
  } else {
    @exhausted.has(first)
  }

  takers = @takers_by_holder()
  var chains: List<Chain> = [[first]], reached = @exhausted.plus(first), at = 0
  while at < chains.size {
    invariant @is_searched_up_to(at, chains, first, reached, takers)

    last = chains[at][chains[at].size - 1]
    for giver, room in @room {
      invariant @is_searched_up_to(at, chains, first, reached, takers)
      invariant at < chains.size and chains[at].last() == last
      invariant every done in 0..min(giver, max_offers) {
        reached.has(done) or not takers[done].has(last)
      }

      if reached.has(giver) or not takers[giver].has(last) { continue }
      longer = chains[at] + [giver]
      if room < 0 { return longer }
      chains.push(longer)
      reached = reached.plus(giver)
      prove chains[chains.size - 1].last() == giver
    }

    at += 1
  }

  @exhausted = reached
  none
}

// For each offer, those that may take some of what it holds.
fn Plan.takers_by_holder(self) -> [OfferSet; max_offers] {
  claim has_takers_of(@parcels, result, @receivers)

  var takers = [OfferSet(); max_offers]
  for parcel in @parcels {
    if parcel.bytes > 0 {
      takers[parcel.holder] = takers[parcel.holder].union(parcel.pool.takers(@receivers))
    }
  }

  takers
}

// The first offer gains what the last one sheds, and those between take as much as they give.
fn Plan.pull_along(edit self, chain: Chain) {
  proved require chain.size > 0
    and is_chain_from(chain, chain[0], @exhausted)
    and @is_within_limits()
  proved require (@room.get(chain[0]) else 0) > 0 and (@room.get(chain[chain.size - 1]) else 0) < 0
  claim @is_within_limits() and @follows(old self) and @only_adds_to(chain[0], old self)

  (first, last) = (chain[0], chain[chain.size - 1])
  var bytes = min(@room[first], -@room[last])
  for at in 1..chain.size {
    invariant 0 <= bytes <= min(@room[first], -@room[last])
    invariant every hop in 1..at {
      bytes <= passable_in(@parcels, chain[hop], chain[hop - 1], @receivers)
    }

    bytes = min(bytes, @passable(chain[at], chain[at - 1]))
  }

  for at in 1..chain.size {
    invariant @follows(old self)
    invariant every hop in at..chain.size {
      bytes <= passable_in(@parcels, chain[hop], chain[hop - 1], @receivers)
    }

    invariant every id, spare in @room {
      spare + (if id == first { bytes } else { 0 })
        == (old @room)[id] + (if id == chain[at - 1] { bytes } else { 0 })
    }

    @hand_over(chain[at], chain[at - 1], bytes)
  }
}

fn Parcel.can_pass(self, giver: OfferId, taker: OfferId, receivers: OfferSet) -> Bool {
  @holder == giver and @pool.takers(receivers).has(taker)
}

fn Plan.passable(self, giver: OfferId, taker: OfferId) -> Int {
  claim result == passable_in(@parcels, giver, taker, @receivers)

  @parcels.sum(parcel => if parcel.can_pass(giver, taker, @receivers) { parcel.bytes } else { 0 })
}

fn Plan.hand_over(edit self, giver: OfferId, taker: OfferId, bytes: Int) {
  proved require giver != taker and 0 <= bytes <= passable_in(@parcels, giver, taker, @receivers)
  proved require not @exhausted.has(giver)
  claim @follows(old self)
  claim every id, spare in @room {
    spare + (if id == taker { bytes } else { 0 })
      == (old @room)[id] + (if id == giver { bytes } else { 0 })
  }

  claim keeps_others(@parcels, old @parcels, giver, @receivers)

  @room[giver] += bytes
  @room[taker] -= bytes

  var left = bytes
  for at in 0..@parcels.size {
    invariant @parcels.size == (old @parcels).size and are_placed(@parcels, @first_room, @receivers)
    invariant is_cut_off(@exhausted, @parcels, @receivers)
    invariant every later in at..@parcels.size { @parcels[later] == (old @parcels)[later] }
    invariant 0 <= left
      and left == bytes - passable_in((old @parcels)[..at], giver, taker, @receivers)
    invariant every pool: Pool { pooled(@parcels, pool) == pooled(old @parcels, pool) }
    invariant keeps_others(@parcels, old @parcels, giver, @receivers)
    invariant every id, spare in @room {
      spare + (if id == taker { left } else { 0 })
        == @first_room[id]
          + shed(@parcels, id)
          - received(@parcels, id)
          + (if id == giver { left } else { 0 })
    }

    parcel = @parcels[at]
    if not parcel.can_pass(giver, taker, @receivers) { continue }
    if parcel.bytes >= left {
      @parcels[at].bytes -= left
      @parcels.push(Parcel { pool: parcel.pool, holder: taker, bytes: left })
      return
    }

    @parcels[at].holder = taker
    left -= parcel.bytes
  }
}
