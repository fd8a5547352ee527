// Searches for traffic rows that measure the same addresses twice.
part of pitfalls

// Whether the block has a row, and contains the block of a second row, which may be the same block.
pub spec fn covers_another(block: Int, samples: [Sample], blocks: [Block]) -> Bool {
  opaque

  any at, own in samples {
    own.block == block and any other_at, other in samples {
      other_at != at and is_inside(other.block, block, blocks)
    }
  }
}

spec fn is_inside(inner: Int, outer: Int, blocks: [Block]) -> Bool {
  0 <= inner < blocks.size and 0 <= outer < blocks.size and blocks[outer].contains(blocks[inner])
}

pub spec fn has_row_overlap(samples: [Sample], blocks: [Block]) -> Bool {
  opaque

  any sample in samples { covers_another(sample.block, samples, blocks) }
}

pub spec fn is_first_covering(block: Int, samples: [Sample], blocks: [Block]) -> Bool {
  opaque

  covers_another(block, samples, blocks)
    and every earlier in 0..block { not covers_another(earlier, samples, blocks) }
}

// For each block, those that contain it, in order, including itself. Blocks nest at most 129 deep.
fn containers_of(blocks: [Block]) -> List<List<Size>> {
  claim result.size == blocks.size
  claim every inner, listed in result { lists_containers(listed, inner, blocks, blocks.size) }

  rising = List.filled_by<Size>(blocks.size, at => at).sorted_by(at => blocks[at].span.first)
  prove every inner in 0..blocks.size { rising.has(inner) }
  prove rising.all_distinct(at => at)
  firsts = rising.map(at => blocks[at].span.first)
  var containers = List.filled(blocks.size, List<Size>())
  for outer, block in blocks {
    invariant containers.size == blocks.size
    invariant every inner, listed in containers { lists_containers(listed, inner, blocks, outer) }

    start = firsts.partition_point(first => first < block.span.first)
    end = firsts.partition_point(first => first <= block.span.last)
    prove every inner in 0..blocks.size {
      if is_inside(inner, outer, blocks) { rising[start..end].has(inner) }
    }

    spec before = containers
    for done, inner in rising[start..end] {
      invariant containers.size == blocks.size and every at, listed in containers {
        listed
          == if is_inside(at, outer, blocks) and rising[start..end][..done].has(at) {
            before[at] + [outer]
          } else {
            before[at]
          }
      }

      if block.contains(blocks[inner]) { containers[inner].push(outer) }
    }
  }

  containers
}

// Whether it has just the block's containers among the first `count`, in order.
spec fn lists_containers(listed: [Size], inner: Int, blocks: [Block], count: Int) -> Bool {
  opaque

  (every outer in listed { outer < count and is_inside(inner, outer, blocks) })
    and (every outer in 0..count {
      if is_inside(inner, outer, blocks) { listed.has(outer) }
    })
    and every at, outer in listed {
      every earlier in 0..at { listed[earlier] < outer }
    }
}

// The first block with a row that covers another row. `rows` is scratch space, with a 0 for each
// block.
fn first_covering(
  samples: [Sample],
  containers: [List<Size>],
  edit rows: [Int],
  blocks: ProofOnly<List<Block>>,
) -> Size? {
  proved require containers.size == blocks.size and rows.size == blocks.size
  proved require every inner, listed in containers {
    lists_containers(listed, inner, blocks, blocks.size)
  }

  proved require every tally in rows { tally == 0 }
  claim every tally in rows { tally == 0 }
  claim (result is not none) == has_row_overlap(samples, blocks)
  claim if result is some(block) { is_first_covering(block, samples, blocks) }

  for at, sample in samples {
    invariant every block, tally in rows { tally == rows_for(block, samples[..at]) }
    invariant every done in samples[..at] { done.block < rows.size }

    rows[sample.block] += 1
  }

  covering = samples.filter_map(sample => {
    containers[sample.block].first_where(outer => rows[outer] > Int(outer == sample.block))
  })

  prove every block in covering { covers_another(block, samples, blocks) } by {
    counts_show_cover(block, samples, blocks)
  }

  prove every block in 0..blocks.size {
    if covers_another(block, samples, blocks) {
      any first in covering { first <= block }
    }
  } by {
    counts_show_cover(block, samples, blocks)
  }

  for at, sample in samples {
    invariant every block, tally in rows {
      tally == 0 or any left in samples[at..] { left.block == block }
    }

    rows[sample.block] = 0
  }

  covering.min()
}

spec fn rows_for(block: Int, samples: [Sample]) -> Int {
  samples.count(sample => sample.block == block)
}

// A block covers another row if it contains some row's block, and has a row besides that one.
proof fn counts_show_cover(block: Int, samples: [Sample], blocks: [Block]) {
  claim covers_another(block, samples, blocks) == any other in samples {
    is_inside(other.block, block, blocks) and rows_for(block, samples) > Int(other.block == block)
  }
}
