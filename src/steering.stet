// Moves as much of one interval's overflow as possible into other offers' spare room. This is a
// maximum flow, found by shortest augmenting paths between the offers. A month has tens of millions
// of them, which is too many to build a general graph for each.
import ./loads { ByteCount }
import ./offer_set { OfferSet, max_offers }
import ./routes { OfferId }

// Sure blocks that have the same offer and the same fallbacks, and so can be steered as one.
pub data Pool { owner: OfferId, fallbacks: OfferSet }

// Some of a pool's bytes, and the offer that they're sent to.
pub data Parcel { pool: Pool, holder: OfferId, bytes: ByteCount }

// Given parcels that are with their owners, returns the parts of them that move. `room` has each
// offer's capacity less its sure traffic, so overflow is negative.
pub fn steer(take parcels: List<Parcel>, room: [Int]) -> List<Parcel> {
  parcels.retain(parcel => room[parcel.pool.owner] < 0)
  var plan = Plan { parcels, room, receivers: offers_with_room(room) }
  for id in 0..room.size { plan.fill(id) }
  plan.parcels.filter(parcel => parcel.holder != parcel.pool.owner)
}

fn offers_with_room(room: [Int]) -> OfferSet {
  var offers = OfferSet()
  for id, spare in room {
    if spare > 0 { offers = offers.plus(id) }
  }

  offers
}

// A parcel may change hands many times in the planning, but its traffic only goes to the last.
data Plan {
  parcels: List<Parcel>,
  room: List<Int>,
  receivers: OfferSet,  // had room before anything moved
}

// The offers that may hold the pool's bytes. Any other that was full would have to shed its own.
fn Pool.takers(self, receivers: OfferSet) -> OfferSet {
  @fallbacks.intersection(receivers).plus(@owner)
}

// Each offer in a chain can take bytes from the next.
type Chain = List<OfferId>

// Gives the offer as much as it can get, while those before it keep as much as they have.
fn Plan.fill(edit self, id: OfferId) {
  while @room[id] > 0 {
    chain = @chain_to_overflow(id) else return
    @pull_along(chain)
  }
}

// The search is breadth first, since with longer chains `fill` could take a round for each byte.
fn Plan.chain_to_overflow(self, first: OfferId) -> Chain? {
  takers = @takers_by_holder()
  var chains: List<Chain> = [[first]], reached = OfferSet().plus(first), at = 0
  while at < chains.size {
    last = chains[at][chains[at].size - 1]
    for giver, room in @room {
      if reached.has(giver) or not takers[giver].has(last) { continue }
      longer = chains[at] + [giver]
      if room < 0 { return longer }
      chains.push(longer)
      reached = reached.plus(giver)
    }

    at += 1
  }

  none
}

// For each offer, those that may take some of what it holds.
fn Plan.takers_by_holder(self) -> [OfferSet; max_offers] {
  var takers = [OfferSet(); max_offers]
  for parcel in @parcels {
    if parcel.bytes > 0 {
      takers[parcel.holder] = takers[parcel.holder].union(parcel.pool.takers(@receivers))
    }
  }

  takers
}

// The first offer gains what the last one sheds, and those between take as much as they give.
fn Plan.pull_along(edit self, chain: Chain) {
  (first, last) = (chain[0], chain[chain.size - 1])
  var bytes = min(@room[first], -@room[last])
  for at in 1..chain.size { bytes = min(bytes, @passable(chain[at], chain[at - 1])) }
  for at in 1..chain.size { @hand_over(chain[at], chain[at - 1], bytes) }
}

fn Parcel.can_pass(self, giver: OfferId, taker: OfferId, receivers: OfferSet) -> Bool {
  @holder == giver and @pool.takers(receivers).has(taker)
}

fn Plan.passable(self, giver: OfferId, taker: OfferId) -> Int {
  @parcels.sum(parcel => if parcel.can_pass(giver, taker, @receivers) { parcel.bytes } else { 0 })
}

fn Plan.hand_over(edit self, giver: OfferId, taker: OfferId, bytes: Int) {
  @room[giver] += bytes
  @room[taker] -= bytes

  var left = bytes
  for at in 0..@parcels.size {
    parcel = @parcels[at]
    if not parcel.can_pass(giver, taker, @receivers) { continue }
    if parcel.bytes >= left {
      @parcels[at].bytes -= left
      @parcels.push(Parcel { pool: parcel.pool, holder: taker, bytes: left })
      return
    }

    @parcels[at].holder = taker
    left -= parcel.bytes
  }
}
