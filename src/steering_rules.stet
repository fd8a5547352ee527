// What steering may do in one interval. Only proofs use this. `room` has each offer's capacity less
// its sure traffic, and `supply` gives the bytes in a pool's blocks.
import ./steering { Parcel, Pool }

pub spec fn pooled(parcels: [Parcel], pool: Pool) -> Int {
  parcels.sum(parcel => if parcel.pool == pool { parcel.bytes } else { 0 })
}

pub spec fn shed(parcels: [Parcel], id: Int) -> Int {
  parcels.sum(parcel => if parcel.has_moved() and parcel.pool.owner == id {
    parcel.bytes
  } else {
    0
  })
}

pub spec fn received(parcels: [Parcel], id: Int) -> Int {
  parcels.sum(parcel => if parcel.has_moved() and parcel.holder == id { parcel.bytes } else { 0 })
}

// Whether only overflow moves, and only into the spare room of its fallbacks.
pub spec fn fits_room(moves: [Parcel], room: [Int]) -> Bool {
  opaque

  (every moved in moves {
    moved.pool.owner < room.size
      and moved.holder < room.size
      and room[moved.pool.owner] < 0
      and room[moved.holder] > 0
      and moved.pool.fallbacks.has(moved.holder)
  })
    and every id, spare in room {
      shed(moves, id) <= max(-spare, 0) and received(moves, id) <= max(spare, 0)
    }
}

pub spec fn is_allowed(moves: [Parcel], room: [Int], supply: fn(Pool) -> Int) -> Bool {
  fits_room(moves, room) and every pool: Pool { pooled(moves, pool) <= supply(pool) }
}
