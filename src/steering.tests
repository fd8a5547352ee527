import graph

fn parcel(owner: OfferId, fallbacks: [OfferId], bytes: ByteCount) -> Parcel {
  var set = OfferSet()
  for id in fallbacks { set = set.plus(id) }
  Parcel { pool: Pool { owner, fallbacks: set }, holder: owner, bytes }
}

fn bytes_where(parcels: [Parcel], passes: fn(Parcel) -> Bool) -> Int {
  parcels.filter(passes).sum(passed => Int(passed.bytes))
}

// What each offer receives.
fn receipts(parcels: [Parcel], room: [Int]) -> List<Int> {
  moves = steer(parcels, room)
  List.filled_by(room.size, id => bytes_where(moves, moved => moved.holder == id))
}

test "no more moves than the overflow, the room or the block's bytes" {
  expect receipts([parcel(0, [1], 50)], [-10, 30]) == [0, 10]
  expect receipts([parcel(0, [1], 50)], [-40, 30]) == [0, 30]
  expect receipts([parcel(0, [1], 20)], [-40, 30]) == [0, 20]
  expect receipts([parcel(0, [1], 20)], [each(0, 5), 30]) == [0, 0]
}

test "the offer that's listed first receives as much as it can" {
  expect receipts([parcel(1, [0, 2, 3], 50)], [30, -50, 30, 30]) == [30, 0, 20, 0]
}

test "an offer with two fallbacks leaves the first to an offer that has no other" {
  expect receipts([parcel(0, [2, 3], 90), parcel(1, [2], 90)], [-50, -50, 50, 50]) == [0, 0, 50, 50]
}

test "an offer sheds another of its blocks, if that leaves room for a rival" {
  parcels = [parcel(0, [2], 90), parcel(0, [3], 90), parcel(1, [2], 90)]
  expect receipts(parcels, [-50, -50, 50, 50]) == [0, 0, 50, 50]
}

test "no offer sheds its own traffic to make room for another's" {
  parcels = [parcel(0, [1], 90), parcel(1, [2], 90)]
  expect receipts(parcels, [-50, 10, 90]) == [0, 10, 0]
  expect receipts(parcels, [-50, 0, 90]) == [0, 0, 0]
  expect receipts(parcels, [-50, -10, 90]) == [0, 0, 10]
}

test "a single byte between the largest flows doesn't make the search slow" {
  half = Int.max_value() / 2
  parcels = [parcel(0, [2, 3], 1), parcel(0, [3], half), parcel(1, [2], half)]
  expect receipts(parcels, [-half - 1, -half, half, Int.max_value()]) == [0, 0, half, half + 1]
}

// The most that the first `count` offers can receive between them, by the library's maximum flow.
fn most_for(count: Int, parcels: [Parcel], room: [Int]) -> Int {
  (source, sink) = (room.size + parcels.size, room.size + parcels.size + 1)
  var limits = Map<(Int, Int), u32>()
  for id, spare in room {
    if spare < 0 { limits[(source, id)] = u32(-spare) }
    if spare > 0 and id < count { limits[(id, sink)] = u32(spare) }
    for at, given in parcels {
      if spare < 0 and given.pool.owner == id { limits[(id, room.size + at)] = u32(given.bytes) }
      if spare > 0 and given.pool.fallbacks.has(id) { limits[(room.size + at, id)] = u32(spare) }
    }
  }

  network = graph.Network.from_edges(sink + 1, limits.keys()) else panic("each node is counted")
  network.max_flow(source, sink, limits.values()).total
}

// These are small, so that amounts often tie.
type Id = Int where 0 <= it < max_offers
type Few = Int where 0 <= it <= 20

test "as much moves as in a maximum flow, to the first offers that can take it" (
  blocks: [(Id, [Id; 3], Few); 30],
  capacities: [Few; max_offers],
) {
  count = each(4, 7, max_offers)
  parcels = blocks.map(((owner, fallbacks, bytes)) => {
    parcel(owner % count, fallbacks.map(id => OfferId(id % count)), bytes)
  })

  room = List.filled_by(count, id => {
    capacities[id] * 30 / count - bytes_where(parcels, given => given.holder == id)
  })

  received = receipts(parcels, room)
  moves = steer(parcels, room)
  for id in 0..count {
    expect received[..id + 1].sum() == most_for(id + 1, parcels, room)
    expect bytes_where(moves, moved => moved.pool.owner == id) <= max(-room[id], 0)
  }

  for moved in moves {
    expect moved.pool.fallbacks.has(moved.holder)
    expect bytes_where(moves, other => other.pool == moved.pool)
      <= bytes_where(parcels, given => given.pool == moved.pool)
  }
}
