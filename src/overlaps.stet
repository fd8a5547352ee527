// Finds traffic rows that measure the same addresses twice. They still add up.
import ./blocks { Block }
import ./loads { Interval, Sample }

pub data Overlap {
  intervals: Size,  // how many have such rows
  earliest: Size,   // the position of the first that does
  block: Size,      // the first measured block that repeats or contains another there
}

pub fn find_overlap(intervals: [Interval], blocks: [Block]) -> Overlap? {
  containers = containers_of(blocks)
  var rows = List.filled(blocks.size, 0), found: Overlap? = none
  for at, interval in intervals {
    block = first_covering(interval.samples, containers, edit rows) else continue
    if edit found is some(overlap) {
      overlap.intervals += 1
    } else {
      found = Overlap { intervals: 1, earliest: at, block }
    }
  }

  found
}

// For each block, those that contain it, in order, including itself. Blocks nest at most 129 deep.
fn containers_of(blocks: [Block]) -> List<List<Size>> {
  rising = List.filled_by<Size>(blocks.size, at => at).sorted_by(at => blocks[at].span.first)
  var containers = List.filled(blocks.size, List<Size>())
  for outer, block in blocks {
    start = rising.partition_point(at => blocks[at].span.first < block.span.first)
    for inner in rising[start..] {
      if blocks[inner].span.first > block.span.last { break }
      if block.contains(blocks[inner]) { containers[inner].push(outer) }
    }
  }

  containers
}

// The first block with a row that covers another row. `rows` is scratch space, with a 0 for each
// block.
fn first_covering(samples: [Sample], containers: [List<Size>], edit rows: [Int]) -> Size? {
  for sample in samples { rows[sample.block] += 1 }
  covering = samples.filter_map(sample => {
    containers[sample.block].first_where(outer => rows[outer] > Int(outer == sample.block))
  })

  for sample in samples { rows[sample.block] = 0 }
  covering.min()
}
