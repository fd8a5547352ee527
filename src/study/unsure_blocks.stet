// Lists the measured blocks that some combination splits between links.
part of study

// A measured block that some combination splits. `links` has every link that may get a part.
pub data UnsureBlock {
  block: Size,
  links: List<Link>,
  peak_bytes: i128,  // added up over the busy intervals
  own_peak: Int,     // its own bytes in one interval, at the billed percentile
}

// The highest rate comes first, and a tie goes to the block that the file mentions first.
pub fn Study.unsure_blocks(self) -> List<UnsureBlock> {
  // **Just the blocks that some combination splits are listed,** with the links that get a part.
  claim every block in 0..@coverage.blocks.size {
    every link: Link {
      if @may_share(block, link) {
        any entry in result { entry.block == block }
      }
    }
  }

  claim every entry in result {
    entry.links.size > 0
      and every link: Link { entry.links.has(link) == @may_share(entry.block, link) }
  }

  // **A block's own peak is what it would be billed for alone.**
  claim every entry in result {
    @contract.bills_at(entry.own_peak, own_levels(entry.block, @intervals))
  }

  // **The greater of each block's two rates decides the order,** and then the file's.
  spec count = @busy_intervals().size
  claim every at in 1..result.size { result[at - 1].is_listed_before(result[at], count) }

  busy = @busy_intervals()
  var peak_bytes = List.filled(@coverage.blocks.size, i128(0))
  for at in busy {
    for sample in @intervals[at].samples { peak_bytes[sample.block] += sample.bytes }
  }

  own = own_peaks(@contract, @intervals, @coverage.blocks.size)
  blocks = List.filled_by(@coverage.blocks.size, block => {
    links = @links_sharing(block)
    UnsureBlock { block, links, peak_bytes: peak_bytes[block], own_peak: own[block] }
  })

  blocks.filter(entry => not entry.links.is_empty()).sorted_by(entry => -entry.weight(busy.size))
}

// The greater of its two rates, as the bytes in `busy` intervals, so that nothing is rounded.
fn UnsureBlock.weight(self, busy: Size) -> i128 { max(@peak_bytes, i128(@own_peak) * busy) }

// Two links that split a block still do without the other offers, so pairs show every split. An
// offer that's paired with itself is bought alone.
fn Study.links_sharing(self, block: Size) -> List<Link> {
  require block < @coverage.blocks.size
  claim every link: Link { result.has(link) == @may_share(block, link) } by {
    pairs_show_every_split(self, block, link)
  }

  var sharing = List<Link>()
  for first in 0..@offers.size {
    for second in 0..first + 1 {
      invariant every link: Link {
        sharing.has(link)
          == (is_shared_by_pair(self, block, link, first)
            or any other in 0..second { pair_shares(self, block, link, first, other) })
      }

      spec before = sharing
      if @coverage.destination(block, [first, second]) is :unsure(links) {
        for done, found in links {
          invariant every link: Link {
            sharing.has(link) == (before.has(link) or links[..done].has(link))
          }

          sharing.push_unique(found)
        }
      }

      prove every link: Link {
        sharing.has(link) == (before.has(link) or pair_shares(self, block, link, first, second))
      }
    }
  }

  sharing
}

spec fn UnsureBlock.is_listed_before(self, other: UnsureBlock, busy: Int) -> Bool {
  own = max(@peak_bytes, @own_peak * busy)
  others = max(other.peak_bytes, other.own_peak * busy)
  own > others or (own == others and @block < other.block)
}

// Whether some combination of the offers splits the block, and gives the link a part.
pub spec fn Study.may_share(self, block: Int, link: Link) -> Bool {
  opaque

  any bought: Combination {
    (every id in bought { id < @offers.size }) and @is_shared_with(block, link, bought)
  }
}

pub spec fn Study.is_shared_with(self, block: Int, link: Link, bought: Combination) -> Bool {
  @coverage.is_split(block, bought) and @coverage.reaches(block, link, bought)
}
