// Why each combination is listed once.
part of study

// A choice among one more offer either ends with it, or leaves it out.
proof fn choices_grow(bought: [OfferId], id: OfferId, have: [OfferId]) {
  claim Int(is_choice(bought, id + 1, have))
    == Int(bought.last() == id and is_choice(bought[..bought.size - 1], id, have))
      + Int(not have.has(id) and is_choice(bought, id, have))
}

proof fn count_extended(all: [Combination], bought: Combination, id: OfferId) {
  claim all.map(shorter => shorter + [id]).count(listed => listed == bought)
    == if bought.last() == id {
      all.count(listed => listed == bought[..bought.size - 1])
    } else {
      0
    }
}
