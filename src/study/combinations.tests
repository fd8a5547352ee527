test "every combination is tried once" {
  expect study_of([], [], [0; 3]).combinations()
    == [[], [0], [1], [2], [0, 1], [0, 2], [1, 2], [0, 1, 2]]
}

test "no combination is missed or repeated, with any number of offers" {
  count = each(0..=12)
  offers = List.filled(count, Offer { name: "", monthly_price: 0, capacity: 0 })
  all = Study { ..study_of([], [], [0; 3]), offers }.combinations()
  expect all.all(bought => Set.of(bought).size == bought.size)
  expect all.map(bought => bought.sum(id => 1 << id)).sorted()
    == List.filled_by(1 << count, mask => mask)
}

test "just the combinations with the offers that I have are tried, in the usual order" (
  is_had: [Bool; 12],
) {
  offers = List.filled(12, Offer { name: "", monthly_price: 0, capacity: 0 })
  study = Study { ..study_of([], [], [0; 3]), offers }
  have = List.filled_by<OfferId>(12, id => id).filter(id => is_had[id])
  expect study.combinations(have)
    == study.combinations().filter(bought => have.all(id => bought.has(id)))
}
