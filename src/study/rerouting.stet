// Shares out a month's traffic under one combination. rerouting_rules.stet has the claims' terms.
part of study

pub fn Study.reroute(self, bought: Combination) -> List<Loads> {
  // **In every interval, the traffic adds up exactly to what was measured.**
  claim result.size == @intervals.size
  claim every at, loads in result {
    loads.parts().sum() == @intervals[at].samples.sum(sample => sample.bytes)
  }

  // **No offer carries more than its capacity,** or anything at all unless it's bought.
  claim every loads in result {
    loads.carried.size == @offers.size and every id, carried in loads.carried {
      0 <= carried <= if bought.has(id) { @offers[id].capacity } else { 0 }
    }
  }

  // **An offer carries the blocks in which it wins every address,** as far as they fit, and what's
  // steered to it.
  claim every at, loads in result { @is_shared_out(loads, at, bought) }

  // **It carries nothing from a block that it only partly covers.**
  claim every at, loads in result {
    every id, carried in loads.carried {
      carried <= bytes_in(@intervals[at].samples, block => @coverage.is_covered_by(block, id))
    }
  }

  // **Only a named offer's overflow is steered,** and only into spare room.
  claim every at, loads in result {
    every id, offer in @offers {
      spare = offer.capacity - @bytes_won_by(:offer(id), at, bought)
      received(loads.moves, id) <= max(spare, 0)
        and shed(loads.moves, id) <= if @steerable.has(id) { max(-spare, 0) } else { 0 }
    }
  } by {
    moves_fit_room(self, loads.moves, at, id, bought)
    nothing_moves_unless_named(self, loads.moves, at, bought)
  }

  destinations = List.filled_by(@coverage.blocks.size, at => @coverage.destination(at, bought))
  capacities = @offers.map(offer => offer.capacity)
  pools = @pools(destinations, bought)
  month = @intervals.map(interval => interval.reroute(destinations, capacities, pools))
  prove every at, loads in month { @is_shared_out(loads, at, bought) } by {
    interval_is_shared_out(self, at, bought, destinations, capacities, pools)
  }

  proof only_covered_is_carried(self, month, bought)
  month
}

fn Study.pools(self, destinations: [Destination], bought: Combination) -> Pools {
  proved require destinations.size == @coverage.blocks.size
  proved require every at, destination in destinations {
    @coverage.goes_to(at, destination, bought)
  }

  claim every block: Size, pool: Pool {
    result.has(block, pool) == @is_in_pool(block, pool, bought)
  }

  if not @is_steering() { return Pools([]) }
  Pools(List.filled_by(destinations.size, at => @pool(at, destinations[at], bought)))
}

// A block can be steered if it's surely a named offer's, and has a fallback.
fn Study.pool(self, block: Size, destination: Destination, bought: Combination) -> Pool? {
  proved require @coverage.goes_to(block, destination, bought)
  claim every pool: Pool { (result == pool) == @is_in_pool(block, pool, bought) }

  :sure(:offer(owner)) = destination else return none
  if not @steerable.has(owner) { return none }
  fallbacks = @coverage.fallbacks(block, owner, bought)
  if fallbacks.is_empty() { none } else { Pool { owner, fallbacks } }
}
