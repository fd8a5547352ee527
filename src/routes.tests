fn offered(id: OfferId, length: PrefixLength) -> Match { Match { link: :offer(id), length } }

test "the most specific route wins, among the links that are up" {
  matches = [offered(0, 16), offered(1, 24), offered(2, 20)]
  expect best_match(matches, [0, 1, 2]).link == :offer(1)
  expect best_match(matches, [0, 2]).link == :offer(2)
  expect best_match(matches, []).link == :upstream
}

test "the upstream's own routes win only if they're more specific" {
  upstream = Match { link: :upstream, length: 24 }
  expect best_match([offered(0, 23), upstream], [0]).link == :upstream
  expect best_match([upstream, offered(0, 24)], [0]).link == :offer(0)
  expect best_match([offered(0, 0)], [0]).link == :offer(0)
}

test "a tie goes to the offer that's listed first, whatever the order of the routes" {
  expect best_match([offered(0, 24), offered(1, 24)], [0, 1]).link == :offer(0)
  expect best_match([offered(1, 24), offered(0, 24)], [0, 1]).link == :offer(0)
}
