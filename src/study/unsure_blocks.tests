import ../small_network { Owner, Small }

test "a block is listed as unsure with just the links that any combination splits it between" (
  advertised: List<(Owner, Small)>,
  flow: Flow,
) {
  study = study_of(advertised, [flow], [0; 3])
  var expected = Set<Link>()
  for bought in study.combinations() {
    if study.coverage.destination(0, bought) is :unsure(links) { expected.extend(links) }
  }

  expect Set.of(study.unsure_blocks().flat_map(entry => entry.links)) == expected
}
