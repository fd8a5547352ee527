// Groups a combination's blocks for steering, so that each interval has only a few things to move.
import ./loads { Sample }
import ./steering { Parcel, Pool }

pub type Pools {
  distinct: List<Pool>,
  positions: List<Size?>,  // where each measured block's pool is in `distinct`
}

// `by_block` has the pool of each measured block that can be steered.
pub fn Pools.new(by_block: [Pool?]) -> Pools {
  var found = Map<Pool, Size>(), positions = List<Size?>()
  for entry in by_block {
    positions.push(if entry is some(pool) { found.get_or_insert(pool, found.size) } else { none })
  }

  Pools { distinct: found.keys(), positions }
}

pub fn Pools.is_empty(self) -> Bool { @distinct.is_empty() }

// Each pool's bytes in these samples, sent to its owner.
pub fn Pools.parcels(self, samples: [Sample]) -> List<Parcel> {
  var parcels = @distinct.map(pool => Parcel { pool, holder: pool.owner, bytes: 0 })
  for sample in samples {
    if @positions[sample.block] is some(at) { parcels[at].bytes += sample.bytes }
  }

  parcels
}
