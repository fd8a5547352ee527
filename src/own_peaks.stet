// Finds each measured block's own bytes at the billed percentile, whatever the other blocks do.
import ./billing { Contract }
import ./loads { Interval }

// Has a level for each of the `blocks` measured blocks.
pub fn own_peaks(contract: Contract, intervals: [Interval], blocks: Size) -> List<Int> {
  require intervals.size > 0

  free = intervals.size * (100 - contract.percentile) / 100
  var peaks = List.filled(blocks, Peak {}), sums = List.filled(blocks, 0)
  for interval in intervals {
    for sample in interval.samples { sums[sample.block] += sample.bytes }

    // The block's first row takes the whole sum, and any others find 0.
    for sample in interval.samples {
      peaks[sample.block].add(replace(edit sums[sample.block], 0), free)
    }
  }

  for edit peak in peaks { peak.raise(free) }
  peaks.map(peak => peak.floor)
}

// The highest of a block's levels, once the `free` highest are left out, is at least `floor`. So
// only those above it are kept, which saves holding a second copy of the traffic.
type Peak { floor: Int = 0, above: List<Int> = [] }

fn Peak.add(edit self, level: Int, free: Size) {
  if level <= @floor { return }
  @above.push(level)
  if @above.size > 2 * free { @raise(free) }
}

// Makes `floor` exact, for the levels so far.
fn Peak.raise(edit self, free: Size) {
  if @above.size <= free { return }
  @above.sort()
  floor = @above[@above.size - 1 - free]
  @above.retain(level => level > floor)
  @floor = floor
}
