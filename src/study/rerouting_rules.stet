// What each link has to get in an interval, going by where each address is routed. Only claims and
// proofs use this.
part of study

pub spec fn Study.bytes_won_by(self, link: Link, at: Int, bought: Combination) -> Int {
  require 0 <= at < @intervals.size

  bytes_in(@intervals[at].samples, block => @coverage.goes_wholly_to(block, link, bought))
}

// The bytes in the split blocks that the link has a part of.
pub spec fn Study.bytes_shared_by(self, link: Link, at: Int, bought: Combination) -> Int {
  require 0 <= at < @intervals.size

  bytes_in(
    @intervals[at].samples,
    block => @coverage.is_split(block, bought) and @coverage.reaches(block, link, bought),
  )
}

// Each offer's capacity less its sure traffic, before any is steered.
pub spec fn Study.room(self, at: Int, bought: Combination) -> [Int] {
  require 0 <= at < @intervals.size

  range_list(0, @offers.size)
    .map(id => @offers[id].capacity - @bytes_won_by(:offer(id), at, bought))
}

// Whether the block is surely the pool's owner's, which is named, and has just the pool's
// fallbacks.
pub spec fn Study.is_in_pool(self, block: Int, pool: Pool, bought: Combination) -> Bool {
  opaque

  @steerable.has(pool.owner)
    and @coverage.goes_wholly_to(block, :offer(pool.owner), bought)
    and not pool.fallbacks.is_empty()
    and every id: OfferId {
      pool.fallbacks.has(id) == @coverage.is_fallback(block, id, pool.owner, bought)
    }
}

pub spec fn Study.supply(self, pool: Pool, at: Int, bought: Combination) -> Int {
  require 0 <= at < @intervals.size

  bytes_in(@intervals[at].samples, block => @is_in_pool(block, pool, bought))
}

// Whether these moves steer `intervals[at]` by the rules, as much as they allow and to the first
// offers.
pub spec fn Study.is_steered_by(self, moves: [Parcel], at: Int, bought: Combination) -> Bool {
  opaque

  require 0 <= at < @intervals.size

  is_best(moves, @room(at, bought), pool => @supply(pool, at, bought))
}

// Whether a bought offer has no room for its own blocks, and all of those that it has a part of,
// after these moves.
pub spec fn Study.may_overfill(self, at: Int, bought: Combination, moves: [Parcel]) -> Bool {
  opaque

  require 0 <= at < @intervals.size

  any id, offer in @offers {
    bought.has(id)
      and @bytes_won_by(:offer(id), at, bought)
          + @bytes_shared_by(:offer(id), at, bought)
          - shed(moves, id)
          + received(moves, id)
        > offer.capacity
  }
}

// Says what each figure of `intervals[at]` has to be, given where each address is routed.
pub spec fn Study.is_shared_out(self, loads: Loads, at: Int, bought: Combination) -> Bool {
  opaque

  interval = @intervals.get(at) else return false
  if loads.carried.size != @offers.size { return false }
  usable_room = range_list(0, @offers.size).sum(id => {
    min(@bytes_shared_by(:offer(id), at, bought), @offers[id].capacity - loads.carried[id])
  })

  loads.upstream == @bytes_won_by(:upstream, at, bought)
    and loads.unsure == bytes_in(interval.samples, block => @coverage.is_split(block, bought))
    and loads.overflow == interval.total - loads.carried.sum() - loads.upstream - loads.unsure
    and loads.unsure_that_fits == min(loads.unsure, usable_room)
    and @is_steered_by(loads.moves, at, bought)
    and loads.steered == loads.moves.sum(moved => moved.bytes)
    and loads.is_overfull == @may_overfill(at, bought, loads.moves)
    and every id, carried in loads.carried {
      carried
        == min(@offers[id].capacity, @bytes_won_by(:offer(id), at, bought))
          + received(loads.moves, id)
    }
}
