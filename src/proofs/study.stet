part of study

// Adding up by the blocks' destinations is the same as adding up by where their addresses go.
proof fn sums_follow_routes(
  study: Study,
  destinations: [Destination],
  at: Int,
  id: OfferId,
  bought: Combination,
) {
  require 0 <= at < study.intervals.size
  require every sample in study.intervals[at].samples {
    destinations.get(sample.block) is some(destination)
      and study.coverage.goes_to(sample.block, destination, bought)
  }

  spec samples = study.intervals[at].samples
  claim sure_bytes(samples, destinations, id) == study.bytes_won_by(:offer(id), at, bought)
  claim possible_bytes(samples, destinations, id) == study.bytes_shared_by(:offer(id), at, bought)
  claim bytes_in(samples, block => destinations.get(block) is some(:sure(:upstream)))
    == study.bytes_won_by(:upstream, at, bought)
  claim bytes_in(samples, block => destinations.get(block) is some(:unsure(_)))
    == bytes_in(samples, block => study.coverage.is_split(block, bought))
}

proof fn won_is_covered(study: Study, at: Int, id: OfferId, bought: Combination) {
  require 0 <= at < study.intervals.size

  spec won = study.bytes_won_by(:offer(id), at, bought)
  claim 0
    <= won
    <= bytes_in(study.intervals[at].samples, block => study.coverage.is_covered_by(block, id))
  claim bought.has(id) or won == 0

  coverage = study.coverage
  prove every sample in study.intervals[at].samples {
    if coverage.goes_wholly_to(sample.block, :offer(id), bought) {
      bought.has(id) and coverage.is_covered_by(sample.block, id)
    }
  } by {
    block = coverage.blocks[sample.block]
    prove link_for(coverage.routes, bought, block.family, block.span.first) == :offer(id)
  }
}
