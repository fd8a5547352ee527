// Why the loads that are worked out follow the routes, and the rules of steering.
part of study

// `Interval.reroute` only sees each block's destination and pool, which stand for the routes.
proof fn interval_is_shared_out(
  study: Study,
  at: Int,
  bought: Combination,
  destinations: [Destination],
  capacities: [ByteCount],
  pools: Pools,
) {
  require 0 <= at < study.intervals.size, capacities == study.offers.map(offer => offer.capacity)
  require every block, destination in destinations {
    study.coverage.goes_to(block, destination, bought)
  }

  require every block: Size, pool: Pool {
    pools.has(block, pool) == study.is_in_pool(block, pool, bought)
  }

  require study.intervals[at].reroute(destinations, capacities, pools) returns _

  spec loads = study.intervals[at].reroute(destinations, capacities, pools)
  claim study.is_shared_out(loads, at, bought)

  samples = study.intervals[at].samples
  prove every id in 0..study.offers.size {
    sure_bytes(samples, destinations, id) == study.bytes_won_by(:offer(id), at, bought)
      and possible_bytes(samples, destinations, id) == study.bytes_shared_by(:offer(id), at, bought)
  } by {
    sums_follow_routes(study, destinations, at, id, bought)
  }

  prove study.room(at, bought) == range_list(0, capacities.size)
    .map(id => capacities[id] - sure_bytes(samples, destinations, id))
  prove every pool: Pool {
    pools.supply(samples, pool) == study.supply(pool, at, bought)
  }

  prove study.is_steered_by(loads.moves, at, bought)
  prove loads.is_overfull == study.may_overfill(at, bought, loads.moves) by {
    unbought_offers_get_nothing(study, at, bought)
  }

  sums_follow_routes(study, destinations, at, 0, bought)
  prove loads.steered == loads.moves.sum(moved => moved.bytes)
  prove every id, carried in loads.carried {
    carried
      == min(study.offers[id].capacity, study.bytes_won_by(:offer(id), at, bought))
        + received(loads.moves, id)
  }

  prove loads.unsure_that_fits == min(loads.unsure, range_list(0, study.offers.size).sum(id => {
    min(
      study.bytes_shared_by(:offer(id), at, bought),
      study.offers[id].capacity - loads.carried[id],
    )
  }))
}

proof fn only_covered_is_carried(study: Study, month: [Loads], bought: Combination) {
  require month.size == study.intervals.size
  require every at, loads in month { study.is_shared_out(loads, at, bought) }
  claim every at, loads in month {
    every id, carried in loads.carried {
      covered =
        bytes_in(study.intervals[at].samples, block => study.coverage.is_covered_by(block, id))
      (bought.has(id) or carried == 0) and carried <= covered
    }
  } by {
    won_is_covered(study, at, id, bought)
    received_is_covered(study, loads.moves, at, id, bought)
  }
}

// Adding up by the blocks' destinations is the same as adding up by where their addresses go.
proof fn sums_follow_routes(
  study: Study,
  destinations: [Destination],
  at: Int,
  id: OfferId,
  bought: Combination,
) {
  require 0 <= at < study.intervals.size
  require every sample in study.intervals[at].samples {
    destinations.get(sample.block) is some(destination)
      and study.coverage.goes_to(sample.block, destination, bought)
  }

  spec samples = study.intervals[at].samples
  claim sure_bytes(samples, destinations, id) == study.bytes_won_by(:offer(id), at, bought)
  claim possible_bytes(samples, destinations, id) == study.bytes_shared_by(:offer(id), at, bought)
  claim bytes_in(samples, block => destinations.get(block) is some(:sure(:upstream)))
    == study.bytes_won_by(:upstream, at, bought)
  claim bytes_in(samples, block => destinations.get(block) is some(:unsure(_)))
    == bytes_in(samples, block => study.coverage.is_split(block, bought))
}

proof fn won_is_covered(study: Study, at: Int, id: OfferId, bought: Combination) {
  require 0 <= at < study.intervals.size

  spec won = study.bytes_won_by(:offer(id), at, bought)
  claim 0
    <= won
    <= bytes_in(study.intervals[at].samples, block => study.coverage.is_covered_by(block, id))
  claim bought.has(id) or won == 0

  coverage = study.coverage
  prove every sample in study.intervals[at].samples {
    if coverage.goes_wholly_to(sample.block, :offer(id), bought) {
      bought.has(id) and coverage.is_covered_by(sample.block, id)
    }
  } by {
    block = coverage.blocks[sample.block]
    prove link_for(coverage.routes, bought, block.family, block.span.first) == :offer(id)
  }
}

pub proof fn unbought_offers_get_nothing(study: Study, at: Int, bought: Combination) {
  require 0 <= at < study.intervals.size
  claim every id in 0..study.offers.size {
    bought.has(id)
      or study.bytes_won_by(:offer(id), at, bought) + study.bytes_shared_by(:offer(id), at, bought)
        == 0
  } by {
    won_is_covered(study, at, id, bought)
  }
}

proof fn fallback_covers(
  coverage: Coverage,
  block: Size,
  id: OfferId,
  owner: OfferId,
  bought: Combination,
) {
  require coverage.is_fallback(block, id, owner, bought)
  require coverage.goes_wholly_to(block, :offer(owner), bought)
  claim bought.has(id) and coverage.is_covered_by(block, id)
  claim not coverage.goes_wholly_to(block, :offer(id), bought)

  measured = coverage.blocks[block]
  prove link_for(coverage.routes, bought, measured.family, measured.span.first) == :offer(owner)
}

// Whether the offer is bought, and advertises all of a block that isn't its own.
spec fn could_receive(coverage: Coverage, block: Size, id: OfferId, bought: Combination) -> Bool {
  bought.has(id)
    and coverage.is_covered_by(block, id)
    and not coverage.goes_wholly_to(block, :offer(id), bought)
}

proof fn block_has_one_pool(study: Study, block: Size, bought: Combination) {
  claim every one: Pool, other: Pool {
    if study.is_in_pool(block, one, bought) and study.is_in_pool(block, other, bought) {
      one == other
    }
  } by {
    measured = study.coverage.blocks[block]
    prove link_for(study.coverage.routes, bought, measured.family, measured.span.first)
      == :offer(one.owner)
  }
}

proof fn received_is_covered(
  study: Study,
  moves: [Parcel],
  at: Int,
  id: OfferId,
  bought: Combination,
) {
  require 0 <= at < study.intervals.size, study.is_steered_by(moves, at, bought)

  spec samples = study.intervals[at].samples
  claim bought.has(id) or received(moves, id) == 0
  claim study.bytes_won_by(:offer(id), at, bought) + received(moves, id)
    <= bytes_in(samples, block => study.coverage.is_covered_by(block, id))

  prove every sample in samples {
    every one: Pool, other: Pool {
      if study.is_in_pool(sample.block, one, bought)
          and study.is_in_pool(sample.block, other, bought) {
        one == other
      }
    }
  } by {
    block_has_one_pool(study, sample.block, bought)
  }

  sources = moves.filter(moved => moved.holder == id).map(moved => moved.pool)
  prove every pool in sources { pool.fallbacks.has(id) }
  prove every sample in samples {
    every pool in sources {
      if study.is_in_pool(sample.block, pool, bought) {
        could_receive(study.coverage, sample.block, id, bought)
      }
    }
  } by {
    fallback_covers(study.coverage, sample.block, id, pool.owner, bought)
  }

  less_in_each_group(
    sources,
    moves,
    moved => moved.pool,
    samples,
    (sample, pool) => study.is_in_pool(sample.block, pool, bought),
    sample => sample.bytes,
  )
  prove every moved in moves { moved.holder != id or sources.has(moved.pool) }
  prove received(moves, id)
    <= moves.sum(moved => if sources.has(moved.pool) { moved.bytes } else { 0 })
  prove received(moves, id)
    <= bytes_in(samples, block => could_receive(study.coverage, block, id, bought))
}

pub proof fn moves_fit_room(
  study: Study,
  moves: [Parcel],
  at: Int,
  id: OfferId,
  bought: Combination,
) {
  require 0 <= at < study.intervals.size, id < study.offers.size
  require study.is_steered_by(moves, at, bought)

  spec spare = study.offers[id].capacity - study.bytes_won_by(:offer(id), at, bought)
  claim 0 <= shed(moves, id) <= max(-spare, 0) and 0 <= received(moves, id) <= max(spare, 0)
}

proof fn nothing_moves_unless_named(study: Study, moves: [Parcel], at: Int, bought: Combination) {
  require 0 <= at < study.intervals.size, study.is_steered_by(moves, at, bought)
  claim every moved in moves { study.steerable.has(moved.pool.owner) or moved.bytes == 0 } by {
    prove moved.bytes <= pooled(moves, moved.pool) <= study.supply(moved.pool, at, bought)
  }
}
