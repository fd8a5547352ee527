// Finds each measured block's own peak, which is its bytes at the billed percentile, whatever the
// other blocks do.
import ./billing { Contract }
import ./loads { Interval, bytes_in }

// The block's bytes in each interval, which are 0 if it has no rows there.
pub spec fn own_levels(block: Int, intervals: [Interval]) -> [Int] {
  intervals.map(interval => bytes_in(interval.samples, other => other == block))
}

// Has a level for each of the `blocks` measured blocks.
pub fn own_peaks(contract: Contract, intervals: [Interval], blocks: Size) -> List<Int> {
  require intervals.size > 0
  claim result.size == blocks
  claim every block, level in result { contract.bills_at(level, own_levels(block, intervals)) }

  free = intervals.size * (100 - contract.percentile) / 100
  var by_block = List.filled(blocks, RunningPercentile {}), sums = List.filled(blocks, 0)
  for at, interval in intervals {
    // Each interval leaves `sums` clear for the next.
    invariant by_block.size == blocks and sums.size == blocks and every sum in sums { sum == 0 }
    invariant every block, running in by_block {
      running.follows(own_levels(block, intervals[..at]), 0, free)
    }

    for done, sample in interval.samples {
      invariant sums.size == blocks and every block, sum in sums {
        sum >= 0 and sum == bytes_in(interval.samples[..done], other => other == block)
      }

      sums[sample.block] += sample.bytes
    }

    // The block's first row takes the whole sum, and any others find 0.
    for done, sample in interval.samples {
      invariant every block, running in by_block {
        running.follows(own_levels(block, intervals[..at + 1]), sums[block], free)
      }

      invariant every block, sum in sums {
        sum == 0 or any left in interval.samples[done..] { left.block == block }
      }

      by_block[sample.block].add(replace(edit sums[sample.block], 0), free)
    }
  }

  for done, edit running in by_block {
    invariant by_block.size == blocks and every block, other in by_block {
      other.follows(own_levels(block, intervals), 0, free)
        and (block >= done or other.above.size <= free)
    }

    running.raise(free)
  }

  prove every block, running in by_block {
    contract.bills_at(running.floor, own_levels(block, intervals))
  } by {
    floor_is_billed(running, own_levels(block, intervals), contract)
  }

  by_block.map(running => running.floor)
}

// The highest of a block's levels, once the `free` highest are left out, is at least `floor`. So
// only those above it are kept, which saves holding a second copy of the traffic.
type RunningPercentile { floor: Int = 0, above: List<Int> = [] }

// Whether it's right for these levels, of which `pending` has yet to be added.
spec fn RunningPercentile.follows(self, levels: [Int], pending: Int, free: Int) -> Bool {
  opaque

  @floor >= 0
    and (every level in @above { level > @floor })
    and (@floor == 0 or count_over(@floor - 1, levels) > free)
    and every bar: Int {
      if bar >= @floor {
        count_over(bar, @above) + Int(pending > bar) == count_over(bar, levels)
      }
    }
}

spec fn count_over(bar: Int, levels: [Int]) -> Int { levels.count(level => level > bar) }

fn RunningPercentile.add(edit self, level: Int, free: Size) {
  claim every levels: [Int] {
    if (old self).follows(levels, level, free) { @follows(levels, 0, free) }
  }

  if level <= @floor { return }
  @above.push(level)

  // Raising sorts `above`, and leaves up to `free` levels in it. Waiting for twice that many
  // spreads each sort over more than `free` levels, for at most twice the memory.
  if @above.size > 2 * free { @raise(free) }
}

// Makes `floor` exact, for the levels so far.
fn RunningPercentile.raise(edit self, free: Size) {
  claim @above.size <= free
  claim every levels: [Int] {
    if (old self).follows(levels, 0, free) { @follows(levels, 0, free) }
  }

  if @above.size <= free { return }
  @above.sort()
  floor = @above[@above.size - 1 - free]
  prove count_over(floor - 1, @above) > free and count_over(floor, @above) <= free
  @above.retain(level => level > floor)
  @floor = floor
}

proof fn floor_is_billed(running: RunningPercentile, levels: [Int], contract: Contract) {
  spec free = levels.size * (100 - contract.percentile) / 100

  require levels.size > 0, every level in levels { level >= 0 }
  require running.follows(levels, 0, free), running.above.size <= free

  claim contract.bills_at(running.floor, levels)

  prove levels.count(level => level <= running.floor) + count_over(running.floor, levels)
    == levels.size
}
