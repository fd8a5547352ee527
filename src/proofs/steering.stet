// Why a plan keeps to the rules of steering, and why no other moves more.
part of steering

// Whether each parcel is an overflowing offer's, and is with that offer or a fallback that had
// room.
spec fn are_placed(parcels: [Parcel], first_room: [Int], receivers: OfferSet) -> Bool {
  (every id: OfferId {
    receivers.has(id) == (id < first_room.size and first_room[id] > 0)
  })
    and every parcel in parcels {
      parcel.pool.owner < first_room.size
        and first_room[parcel.pool.owner] < 0
        and parcel.pool.may_be_with(parcel.holder, receivers)
    }
}

spec fn is_accounted(parcels: [Parcel], room: [Int], first_room: [Int]) -> Bool {
  room.size == first_room.size and every id, spare in room {
    spare == first_room[id] + shed(parcels, id) - received(parcels, id)
  }
}

// Whether no offer has shed more than its overflow or received more than its room, and none that's
// exhausted has any overflow left.
spec fn Plan.is_within_limits(self) -> Bool {
  every id, spare in @room {
    (@receivers.has(id) or spare <= 0)
      and if @receivers.has(id) or @exhausted.has(id) { spare >= 0 }
  }
}

spec fn Pool.may_be_with(self, id: OfferId, receivers: OfferSet) -> Bool {
  id == @owner or (@fallbacks.has(id) and receivers.has(id))
}

spec fn passable_in(parcels: [Parcel], giver: OfferId, taker: OfferId, receivers: OfferSet) -> Int {
  parcels.sum(parcel => {
    if parcel.holder == giver and parcel.pool.may_be_with(taker, receivers) {
      parcel.bytes
    } else {
      0
    }
  })
}

spec fn is_chain_from(chain: [OfferId], first: OfferId, exhausted: OfferSet) -> Bool {
  chain.size > 0
    and chain[0] == first
    and (every at in 1..chain.size { not exhausted.has(chain[at]) })
    and every at, id in chain {
      every earlier in 0..at { chain[earlier] != id }
    }
}

// Whether it has the same traffic as the earlier plan, wherever that's sent.
spec fn Plan.follows(self, earlier: Plan) -> Bool {
  @first_room == earlier.first_room
    and @receivers == earlier.receivers
    and (every id: OfferId { @exhausted.has(id) or not earlier.exhausted.has(id) })
    and every pool: Pool { pooled(@parcels, pool) == pooled(earlier.parcels, pool) }
}

// Whether each offer but the giver can still pass on all that it could before.
spec fn keeps_others(
  parcels: [Parcel],
  before: [Parcel],
  giver: OfferId,
  receivers: OfferSet,
) -> Bool {
  every other: OfferId, taker: OfferId {
    other == giver
      or passable_in(parcels, other, taker, receivers)
        >= passable_in(before, other, taker, receivers)
  }
}

spec fn Plan.only_adds_to(self, id: OfferId, earlier: Plan) -> Bool {
  @room.size == earlier.room.size and every other, spare in @room {
    if other != id and @receivers.has(other) { spare == earlier.room[other] }
  }
}

// Whether no other offer holds a byte that one of these may take.
spec fn is_cut_off(offers: OfferSet, parcels: [Parcel], receivers: OfferSet) -> Bool {
  every parcel in parcels {
    parcel.bytes == 0
      or offers.has(parcel.holder)
      or not parcel.pool.may_be_among(offers, receivers)
  }
}

spec fn Pool.may_be_among(self, offers: OfferSet, receivers: OfferSet) -> Bool {
  opaque

  any id: OfferId { offers.has(id) and @may_be_with(id, receivers) }
}

spec fn has_takers_of(
  parcels: [Parcel],
  takers: [OfferSet; max_offers],
  receivers: OfferSet,
) -> Bool {
  every parcel in parcels {
    if parcel.bytes > 0 {
      parcel.holder < max_offers and every id: OfferId {
        if parcel.pool.may_be_with(id, receivers) { takers[parcel.holder].has(id) }
      }
    }
  }
}

// Whether each newly reached offer has had its givers reached too, or is waiting from `at` on.
spec fn Plan.is_searched_up_to(
  self,
  at: Int,
  chains: [Chain],
  first: OfferId,
  reached: OfferSet,
  takers: [OfferSet; max_offers],
) -> Bool {
  at >= 0
    and reached.has(first)
    and (every id: OfferId { reached.has(id) or not @exhausted.has(id) })
    and (every id, spare in @room { spare >= 0 or not reached.has(id) })
    and (every chain in chains {
      is_chain_from(chain, first, @exhausted) and every id in chain { reached.has(id) }
    })
    and every id: OfferId {
      every giver in 0..min(@room.size, max_offers) {
        if reached.has(id)
            and not @exhausted.has(id)
            and takers[giver].has(id)
            and not reached.has(giver) {
          any waiting in at..chains.size { chains[waiting].last() == id }
        }
      }
    }
}

spec fn Plan.has_overflowing_of(self, given: [Parcel]) -> Bool {
  every pool: Pool {
    pooled(@parcels, pool)
      == if (@first_room.get(pool.owner) else 0) < 0 { pooled(given, pool) } else { 0 }
  }
}

// Whether no allowed moves give the first `count` offers more than this between them.
spec fn is_most(bytes: Int, count: Int, given: [Parcel], room: [Int]) -> Bool {
  opaque

  every rival: List<Parcel> {
    if is_allowed(rival, room, pool => pooled(given, pool)) {
      received_by_first(rival, count) <= bytes
    }
  }
}

// Whether the first `count` offers are full or exhausted, and the rest have received nothing.
spec fn Plan.has_served(self, count: Int) -> Bool {
  every id, spare in @room {
    if id < count {
      spare <= 0 or @exhausted.has(id)
    } else {
      not @receivers.has(id) or spare == @first_room[id]
    }
  }
}

spec fn Plan.has_filled(self, count: Int, given: [Parcel]) -> Bool {
  @has_served(count) and every fewer in 1..=count {
    is_most(received_by_first(@parcels, fewer), fewer, given, @first_room)
  }
}

proof fn moves_follow_room(plan: Plan) {
  claim every id, spare in plan.first_room {
    if spare > 0 {
      shed(plan.parcels, id) == 0 and received(plan.parcels, id) == spare - plan.room[id]
    } else {
      received(plan.parcels, id) == 0 and shed(plan.parcels, id) == plan.room[id] - spare
    }
  }
}

proof fn one_more_is_filled(plan: Plan, before: Plan, id: OfferId, given: [Parcel]) {
  require before.has_filled(id, given), before.has_overflowing_of(given)
  require plan.is_within_limits(), plan.follows(before), plan.only_adds_to(id, before)
  require id < plan.room.size, plan.room[id] <= 0 or plan.exhausted.has(id)
  claim plan.has_filled(id + 1, given)

  prove every other in 0..id {
    received(plan.parcels, other) == received(before.parcels, other)
  } by {
    moves_follow_room(plan)
    moves_follow_room(before)
  }

  prove every fewer in 1..=id {
    received_by_first(plan.parcels, fewer) == received_by_first(before.parcels, fewer)
  } by {
    receipts_add_up(plan.parcels, fewer)
    receipts_add_up(before.parcels, fewer)
  }

  prove every rival: List<Parcel> {
    if is_allowed(rival, plan.first_room, pool => pooled(given, pool)) {
      received_by_first(rival, id + 1) <= received_by_first(plan.parcels, id + 1)
    }
  } by {
    exhausted_get_the_most(plan, rival, given)
    served_get_the_most(plan, rival, id + 1)
  }
}

spec fn moved_where(parcels: [Parcel], passes: fn(Parcel) -> Bool) -> Int {
  parcels.sum(parcel => if parcel.has_moved() and passes(parcel) { parcel.bytes } else { 0 })
}

proof fn less_for_each_offer(
  less: [Parcel],
  more: [Parcel],
  count: Size,
  offer: fn(Parcel) -> OfferId,
  is_chosen: fn(OfferId) -> Bool,
) {
  require every id in 0..count {
    if is_chosen(id) {
      moved_where(less, parcel => offer(parcel) == id)
        <= moved_where(more, parcel => offer(parcel) == id)
    }
  }

  claim moved_where(less, parcel => offer(parcel) < count and is_chosen(offer(parcel)))
    <= moved_where(more, parcel => offer(parcel) < count and is_chosen(offer(parcel)))

  if count == 0 { return }
  last = count - 1
  less_for_each_offer(less, more, last, offer, is_chosen)
  with_one_more_offer(less, last, offer, is_chosen)
}

proof fn with_one_more_offer(
  parcels: [Parcel],
  id: OfferId,
  offer: fn(Parcel) -> OfferId,
  is_chosen: fn(OfferId) -> Bool,
) {
  claim moved_where(parcels, parcel => offer(parcel) < id + 1 and is_chosen(offer(parcel)))
    == moved_where(parcels, parcel => offer(parcel) < id and is_chosen(offer(parcel)))
      + if is_chosen(id) { moved_where(parcels, parcel => offer(parcel) == id) } else { 0 }
}

// The exhausted offers have all of their own overflow, and every other byte that they may take.
proof fn exhausted_get_the_most(plan: Plan, rival: [Parcel], given: [Parcel]) {
  require plan.is_within_limits(), plan.has_overflowing_of(given)
  require is_allowed(rival, plan.first_room, pool => pooled(given, pool))
  claim moved_where(rival, parcel => plan.exhausted.has(parcel.holder))
    <= moved_where(plan.parcels, parcel => plan.exhausted.has(parcel.holder))

  (own, inside) = (plan.parcels, plan.exhausted)
  prove every parcel in rival {
    parcel.pool.owner < plan.room.size
      and plan.first_room[parcel.pool.owner] < 0
      and parcel.pool.may_be_with(parcel.holder, plan.receivers)
  }

  prove moved_where(rival, parcel => inside.has(parcel.pool.owner))
      <= moved_where(own, parcel => inside.has(parcel.pool.owner)) by {
    moves_follow_room(plan)
    prove every id in 0..plan.room.size {
      if inside.has(id) { shed(rival, id) <= shed(own, id) }
    }

    less_for_each_offer(
      rival,
      own,
      plan.room.size,
      parcel => parcel.pool.owner,
      id => inside.has(id),
    )
  }

  entering = rival
    .filter(parcel => inside.has(parcel.holder) and not inside.has(parcel.pool.owner))
    .map(parcel => parcel.pool)
  prove every pool in entering {
    pooled(rival, pool) <= pooled(own, pool)
      and not inside.has(pool.owner)
      and pool.may_be_among(inside, plan.receivers)
  }

  less_in_each_group(
    entering,
    rival,
    parcel => parcel.pool,
    own,
    (parcel, pool) => parcel.pool == pool,
    parcel => parcel.bytes,
  )
  prove every parcel in rival {
    if inside.has(parcel.holder) { inside.has(parcel.pool.owner) or entering.has(parcel.pool) }
  }

  prove every parcel in own {
    if parcel.bytes > 0 and (inside.has(parcel.pool.owner) or entering.has(parcel.pool)) {
      inside.has(parcel.holder)
    }
  }

  rival_entering = rival.sum(parcel => if entering.has(parcel.pool) { parcel.bytes } else { 0 })
  own_entering = own.sum(parcel => if entering.has(parcel.pool) { parcel.bytes } else { 0 })
  prove rival_entering <= own_entering
  prove moved_where(rival, parcel => inside.has(parcel.holder))
    <= moved_where(rival, parcel => inside.has(parcel.pool.owner)) + rival_entering
  prove moved_where(own, parcel => inside.has(parcel.holder))
    >= moved_where(own, parcel => inside.has(parcel.pool.owner)) + own_entering
}

// The offers that were served and aren't exhausted are full.
proof fn served_get_the_most(plan: Plan, rival: [Parcel], count: Size) {
  require plan.is_within_limits(),
    plan.has_served(count),
    count <= plan.room.size,
    fits_room(rival, plan.first_room)
  require moved_where(rival, parcel => plan.exhausted.has(parcel.holder))
    <= moved_where(plan.parcels, parcel => plan.exhausted.has(parcel.holder))
  claim received_by_first(rival, count) <= received_by_first(plan.parcels, count)

  (own, inside) = (plan.parcels, plan.exhausted)
  moves_follow_room(plan)
  less_for_each_offer(rival, own, count, parcel => parcel.holder, id => not inside.has(id))
  prove every parcel in own {
    if parcel.has_moved() and parcel.holder >= count { parcel.bytes == 0 }
  } by {
    prove parcel.bytes <= received(own, parcel.holder)
  }

  prove received_by_first(rival, count)
    <= moved_where(rival, parcel => inside.has(parcel.holder))
      + moved_where(rival, parcel => parcel.holder < count and not inside.has(parcel.holder))
}

proof fn moves_are_best(moves: [Parcel], plan: Plan, given: [Parcel]) {
  require plan.is_within_limits(),
    plan.has_overflowing_of(given),
    plan.has_filled(plan.room.size, given)
  require moves == plan.parcels.filter(parcel => parcel.has_moved())
  claim is_best(moves, plan.first_room, pool => pooled(given, pool))

  room = plan.first_room
  prove every id in 0..room.size {
    shed(moves, id) == shed(plan.parcels, id) and received(moves, id) == received(plan.parcels, id)
  }

  prove fits_room(moves, room)
}
