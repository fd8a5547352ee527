// Why trying each pair of offers finds every split.
part of study

spec fn pair_shares(study: Study, block: Int, link: Link, first: OfferId, second: OfferId) -> Bool {
  opaque

  study.is_shared_with(block, link, [first, second])
}

// Whether a pair of the first `count` offers splits the block, and gives the link a part.
spec fn is_shared_by_pair(study: Study, block: Int, link: Link, count: Size) -> Bool {
  any first in 0..count {
    any second in 0..first + 1 { pair_shares(study, block, link, first, second) }
  }
}

proof fn pairs_show_every_split(study: Study, block: Size, link: Link) {
  require block < study.coverage.blocks.size
  claim study.may_share(block, link) == is_shared_by_pair(study, block, link, study.offers.size)

  prove every bought: Combination, rival: Link {
    if (every id in bought { id < study.offers.size })
        and rival != link
        and study.coverage.reaches(block, link, bought)
        and study.coverage.reaches(block, rival, bought) {
      is_shared_by_pair(study, block, link, study.offers.size)
    }
  } by {
    rivals_are_a_pair(study, block, link, rival, bought)
  }

  prove every bought: Combination {
    if study.coverage.is_split(block, bought) {
      any rival: Link {
        rival != link and study.coverage.reaches(block, rival, bought)
      }
    }
  }
}

proof fn rivals_are_a_pair(
  study: Study,
  block: Size,
  link: Link,
  rival: Link,
  bought: Combination,
) {
  require block < study.coverage.blocks.size, every id in bought { id < study.offers.size }
  require rival != link,
    study.coverage.reaches(block, link, bought),
    study.coverage.reaches(block, rival, bought)
  claim is_shared_by_pair(study, block, link, study.offers.size)

  (first, second) = match (link, rival) {
    (:offer(a), :offer(b)) => (max(a, b), min(a, b))
    (:offer(id), _) | (_, :offer(id)) => (id, id)
    else => (0, 0)
  }

  winner_stays(study.coverage, block, link, bought, [first, second])
  winner_stays(study.coverage, block, rival, bought, [first, second])
  prove pair_shares(study, block, link, first, second)
}

proof fn winner_stays(
  coverage: Coverage,
  block: Size,
  link: Link,
  bought: Combination,
  fewer: Combination,
) {
  require coverage.reaches(block, link, bought), every id in fewer { bought.has(id) }
  require if link is :offer(id) { fewer.has(id) }
  claim coverage.reaches(block, link, fewer)
}
