// Groups a combination's blocks for steering, so that each interval has only a few things to move.
import ./loads { ByteCount, Sample, bytes_in }
import ./steering { Parcel, Pool, steer }
import ./steering_rules { is_best, pooled, received, received_by_first, shed }

pub type Pools {
  distinct: List<Pool>,
  positions: List<Size?>,  // where each measured block's pool is in `distinct`
}

pub spec fn Pools.has(self, block: Int, pool: Pool) -> Bool {
  opaque

  @positions.get(block) is some(some(at)) and @distinct.get(at) == pool
}

pub spec fn Pools.supply(self, samples: [Sample], pool: Pool) -> Int {
  bytes_in(samples, block => @has(block, pool))
}

// `by_block` has the pool of each measured block that can be steered.
pub fn Pools.new(by_block: [Pool?]) -> Pools {
  claim every block: Size, pool: Pool {
    result.has(block, pool) == (block < by_block.size and by_block[block] == pool)
  }

  var found = Map<Pool, Size>(), positions = List<Size?>()
  for done, entry in by_block {
    invariant every pool, at in found { found.keys().get(at) == pool }
    invariant positions.size == done and every block, position in positions {
      if position is some(at) {
        at < found.size and by_block[block] == found.keys()[at]
      } else {
        by_block[block] is none
      }
    }

    positions.push(if entry is some(pool) { found.get_or_insert(pool, found.size) } else { none })
  }

  Pools { distinct: found.keys(), positions }
}

// `sent` starts as each offer's sure traffic. What can be steered is taken from its owner's, and
// added to its receiver's.
pub fn Pools.move_overflow(
  self,
  samples: [Sample],
  edit sent: List<Int>,
  capacities: [ByteCount],
) -> List<Parcel> {
  proved require sent.size == capacities.size

  claim is_best(
    result,
    range_list(0, sent.size).map(id => capacities[id] - (old sent)[id]),
    pool => @supply(samples, pool),
  )
  claim sent.sum() == (old sent).sum()
  claim every id, bytes in sent {
    bytes == (old sent)[id] - shed(result, id) + received(result, id)
  }

  if @distinct.is_empty() {
    prove every rival: List<Parcel>, count: Int {
      if (every pool: Pool { pooled(rival, pool) <= @supply(samples, pool) }) {
        received_by_first(rival, count) == 0
      }
    } by {
      prove every moved in rival { moved.bytes <= pooled(rival, moved.pool) <= 0 }
    }

    return []
  }

  room = List.filled_by(sent.size, id => capacities[id] - sent[id])
  prove room == range_list(0, sent.size).map(id => capacities[id] - sent[id])
  moves = steer(@parcels(samples), room)
  for done, moved in moves {
    invariant every id, bytes in sent {
      bytes == (old sent)[id] - shed(moves[..done], id) + received(moves[..done], id)
    }

    sent[moved.pool.owner] -= moved.bytes
    sent[moved.holder] += moved.bytes
  }

  moves
}

// Each pool's bytes in these samples, sent to its owner.
fn Pools.parcels(self, samples: [Sample]) -> List<Parcel> {
  claim every parcel in result { not parcel.has_moved() }
  claim every pool: Pool { pooled(result, pool) == @supply(samples, pool) }

  var parcels = @distinct.map(pool => Parcel { pool, holder: pool.owner, bytes: 0 })
  for done, sample in samples {
    invariant every pool: Pool { pooled(parcels, pool) == @supply(samples[..done], pool) }

    if @positions[sample.block] is some(at) { parcels[at].bytes += sample.bytes }
  }

  parcels
}
