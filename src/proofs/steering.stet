// Why a plan keeps to the rules of steering.
part of steering

// Whether each parcel is an overflowing offer's, and is with that offer or a fallback that had
// room.
spec fn are_placed(parcels: [Parcel], first_room: [Int], receivers: OfferSet) -> Bool {
  (every id: OfferId {
    receivers.has(id) == (id < first_room.size and first_room[id] > 0)
  })
    and every parcel in parcels {
      parcel.pool.owner < first_room.size
        and first_room[parcel.pool.owner] < 0
        and parcel.pool.may_be_with(parcel.holder, receivers)
    }
}

spec fn is_accounted(parcels: [Parcel], room: [Int], first_room: [Int]) -> Bool {
  room.size == first_room.size and every id, spare in room {
    spare == first_room[id] + shed(parcels, id) - received(parcels, id)
  }
}

// Whether no offer has shed more than its overflow, or received more than its room.
spec fn Plan.is_within_limits(self) -> Bool {
  every id, spare in @room {
    if @receivers.has(id) { spare >= 0 } else { spare <= 0 }
  }
}

spec fn Pool.may_be_with(self, id: OfferId, receivers: OfferSet) -> Bool {
  id == @owner or (@fallbacks.has(id) and receivers.has(id))
}

spec fn passable_in(parcels: [Parcel], giver: OfferId, taker: OfferId, receivers: OfferSet) -> Int {
  parcels.sum(parcel => {
    if parcel.holder == giver and parcel.pool.may_be_with(taker, receivers) {
      parcel.bytes
    } else {
      0
    }
  })
}

spec fn is_chain_from(chain: [OfferId], first: OfferId) -> Bool {
  chain.size > 0 and chain[0] == first and every at, id in chain {
    every earlier in 0..at { chain[earlier] != id }
  }
}

// Whether it has the same traffic as the earlier plan, wherever that's sent.
spec fn Plan.follows(self, earlier: Plan) -> Bool {
  @first_room == earlier.first_room
    and @receivers == earlier.receivers
    and every pool: Pool { pooled(@parcels, pool) == pooled(earlier.parcels, pool) }
}

// Whether each offer but the giver can still pass on all that it could before.
spec fn keeps_others(
  parcels: [Parcel],
  before: [Parcel],
  giver: OfferId,
  receivers: OfferSet,
) -> Bool {
  every other: OfferId, taker: OfferId {
    other == giver
      or passable_in(parcels, other, taker, receivers)
        >= passable_in(before, other, taker, receivers)
  }
}
