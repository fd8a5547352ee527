// Lists the combinations of offers to compare.
part of study

// Those with fewer offers come first.
pub fn Study.combinations(self, have: Combination = []) -> List<Combination> {
  // **Each combination that includes all the offers that I have is listed once, and no other is.**
  claim every bought: Combination {
    result.count(listed => listed == bought) == Int(is_choice(bought, @offers.size, have))
  }

  var all: List<Combination> = [[]]
  for id in 0..@offers.size {
    invariant every bought: Combination {
      all.count(listed => listed == bought) == Int(is_choice(bought, id, have))
    }

    extended = all.map(bought => bought + [id])
    prove every bought: Combination {
      extended.count(listed => listed == bought)
          + Int(not have.has(id) and is_choice(bought, id, have))
        == Int(is_choice(bought, id + 1, have))
    } by {
      choices_grow(bought, id, have)
      count_extended(all, bought, id)
    }

    all = if have.has(id) { extended } else { all + extended }
  }

  all.sorted_by(bought => bought.size)
}

// Whether it has only the first `count` offers, in the file's order, and all of those that I have.
pub spec fn is_choice(bought: [OfferId], count: Int, have: [OfferId]) -> Bool {
  opaque

  (every at, id in bought {
    every earlier in 0..at { bought[earlier] < id }
  })
    and (every id in bought { id < count })
    and every id in have { id >= count or bought.has(id) }
}
