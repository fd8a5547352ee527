// What steering may do in one interval. Only proofs use this. `room` has each offer's capacity less
// its sure traffic, and `supply` gives the bytes in a pool's blocks.
import ./steering { Parcel, Pool }

pub spec fn pooled(parcels: [Parcel], pool: Pool) -> Int {
  parcels.sum(parcel => if parcel.pool == pool { parcel.bytes } else { 0 })
}

pub spec fn shed(parcels: [Parcel], id: Int) -> Int {
  parcels.sum(parcel => if parcel.pool.owner == id and parcel.holder != id {
    parcel.bytes
  } else {
    0
  })
}

pub spec fn received(parcels: [Parcel], id: Int) -> Int {
  parcels.sum(parcel => if parcel.holder == id and parcel.pool.owner != id {
    parcel.bytes
  } else {
    0
  })
}

pub spec fn received_by_first(parcels: [Parcel], count: Int) -> Int {
  parcels.sum(parcel => if parcel.holder < count and parcel.holder != parcel.pool.owner {
    parcel.bytes
  } else {
    0
  })
}

// Whether only overflow moves, and only into the spare room of its fallbacks.
pub spec fn fits_room(moves: [Parcel], room: [Int]) -> Bool {
  opaque

  (every moved in moves {
    moved.pool.owner < room.size
      and moved.holder < room.size
      and room[moved.pool.owner] < 0
      and room[moved.holder] > 0
      and moved.pool.fallbacks.has(moved.holder)
  })
    and every id, spare in room {
      shed(moves, id) <= max(-spare, 0) and received(moves, id) <= max(spare, 0)
    }
}

pub spec fn is_allowed(moves: [Parcel], room: [Int], supply: fn(Pool) -> Int) -> Bool {
  fits_room(moves, room) and every pool: Pool { pooled(moves, pool) <= supply(pool) }
}

// Whether the moves are allowed, and no others give more to the first offer, or to the first two
// between them, and so on up to all the offers.
pub spec fn is_best(moves: [Parcel], room: [Int], supply: fn(Pool) -> Int) -> Bool {
  is_allowed(moves, room, supply) and every rival: List<Parcel> {
    if is_allowed(rival, room, supply) {
      every count in 1..=room.size {
        received_by_first(rival, count) <= received_by_first(moves, count)
      }
    }
  }
}

// If the parcels have no more bytes than the items in each group, nor do they in all the groups
// together.
pub proof fn less_in_each_group<G: Exact + Equal, T: Exact>(
  groups: [G],
  parcels: [Parcel],
  group_of: fn(Parcel) -> G,
  items: [T],
  is_in: fn(T, G) -> Bool,
  bytes: fn(T) -> Int,
) {
  require every item in items {
    bytes(item) >= 0 and every one in groups {
      every other in groups {
        if is_in(item, one) and is_in(item, other) { one == other }
      }
    }
  }

  require every group in groups {
    parcels.sum(parcel => if group_of(parcel) == group { parcel.bytes } else { 0 })
      <= items.sum(item => if is_in(item, group) { bytes(item) } else { 0 })
  }

  claim parcels.sum(parcel => if groups.has(group_of(parcel)) { parcel.bytes } else { 0 })
    <= items.sum(item => if groups.any(group => is_in(item, group)) { bytes(item) } else { 0 })

  last = groups.last() else return
  rest = groups[..groups.size - 1]
  less_in_each_group(rest, parcels, group_of, items, is_in, bytes)
  if not rest.has(last) {
    prove parcels.sum(parcel => if groups.has(group_of(parcel)) { parcel.bytes } else { 0 })
      == parcels.sum(parcel => if rest.has(group_of(parcel)) { parcel.bytes } else { 0 })
        + parcels.sum(parcel => if group_of(parcel) == last { parcel.bytes } else { 0 })
  }
}

pub proof fn receipts_add_up(parcels: [Parcel], count: Size) {
  claim range_list(0, count).sum(id => received(parcels, id)) == received_by_first(parcels, count)
}
