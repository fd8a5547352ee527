import tasks
import ./small_network { Owner, Scale, Small, block_starting_with, link_of }

fn route(link: Link, block: Str) -> Route { Route { link, block: Block.parse(block) } }

fn destination_of(block: Str, take routes: List<Route>, bought: Combination) -> Destination {
  Coverage.new(routes, [Block.parse(block)]).destination(0, bought)
}

test "a block inside an offer is sure, and one that's partly inside isn't" {
  routes: List<Route> = [route(:offer(0), "10.0.0.0/16")]
  expect destination_of("10.0.0.0/16", routes, [0]) == :sure(:offer(0))
  expect destination_of("10.0.255.0/24", routes, [0]) == :sure(:offer(0))
  expect destination_of("10.0.0.0/15", routes, [0]) == :unsure([:offer(0), :upstream])
  expect destination_of("10.0.0.0/15", routes, []) == :sure(:upstream)
  expect destination_of("10.1.0.0/16", routes, [0]) == :sure(:upstream)
}

test "an offer's smaller blocks can cover a measured block between them" {
  routes: List<Route> = [route(:offer(0), "10.0.0.0/25"), route(:offer(0), "10.0.0.128/25")]
  expect destination_of("10.0.0.0/24", routes, [0]) == :sure(:offer(0))
}

test "a block that's advertised twice doesn't cover twice as much" {
  routes: List<Route> = [route(:offer(0), "10.0.0.0/25"), route(:offer(0), "10.0.0.0/25")]
  expect destination_of("10.0.0.0/24", routes, [0]) == :unsure([:offer(0), :upstream])
}

test "one address that goes elsewhere makes all of IPv6 unsure" {
  rival = each(Link.offer(1), Link.upstream)
  routes: List<Route> = [route(:offer(0), "::/0"), route(rival, "2001:db8::1/128")]
  expect destination_of("::/0", routes, [0, 1]) == :unsure([:offer(0), rival])
}

test "a route of one family never matches the other" {
  expect destination_of("10.0.0.0/8", [route(:offer(0), "::/0")], [0]) == :sure(:upstream)
  expect destination_of("::/0", [route(:offer(0), "10.0.0.0/8")], [0]) == :sure(:upstream)
}

test "a route doesn't match the block with the same numbers in the other family" {
  digits = "11000000000000000000001000000001"[..each(0..=32)]
  ipv4 = block_starting_with(digits, :ipv4)
  ipv6 = block_starting_with("0".repeat(96) + digits, :ipv6)
  routes: List<Route> = [route(:offer(0), ipv4), route(:offer(1), ipv6)]
  coverage = Coverage.new(routes, [Block.parse(ipv4), Block.parse(ipv6)])
  for id in 0..2 {
    expect coverage.destination(id, [0, 1]) == :sure(:offer(id))
    expect coverage.destination(id, [1 - id]) == :sure(:upstream)
  }
}

test "at every length, half of a block is more specific than the whole" {
  family = each(Family.all)
  digits = "10".repeat(64)[..each(0..family.bits)]
  whole = block_starting_with(digits, family)
  lower = block_starting_with(digits + "0", family)
  upper = block_starting_with(digits + "1", family)
  routes: List<Route> = [route(:offer(0), whole), route(:offer(1), upper)]
  expect destination_of(lower, routes, [0, 1]) == :sure(:offer(0))
  expect destination_of(upper, routes, [0, 1]) == :sure(:offer(1))
  expect destination_of(whole, routes, [0, 1]) == :unsure([:offer(0), :offer(1)])
}

test "it agrees with looking up every address" (
  advertised: List<(Owner, Small)>,
  measured: List<Small>,
  is_bought: [Bool; 3],
  scale: Scale,
) {
  all: Combination = [0, 1, 2]
  bought = all.filter(id => is_bought[id])
  coverage = Coverage.new(
    advertised.map(((owner, block)) => route(link_of(owner), block.written(scale))),
    measured.map(block => Block.parse(block.written(scale))),
  )

  for at, block in measured {
    expected = block.links(advertised, bought)
    match coverage.destination(at, bought) {
      :sure(link) => expect expected == [link]
      :unsure(links) => expect links.size > 1 and expected == links
    }
  }
}

test "a fallback is bought, and covers the whole block without losing any of it to the upstream" {
  routes = [
    route(:offer(0), "10.0.0.0/25"),
    route(:offer(0), "10.0.0.128/25"),
    route(:upstream, "10.0.0.128/25"),
    route(:offer(1), "10.0.0.0/25"),  // covers only half
    route(:offer(2), "10.0.0.0/24"),  // loses half to the upstream
    route(:offer(11), "10.0.0.0/8"),
    route(:offer(11), "10.0.0.128/25"),  // wins the tie with the upstream
  ]

  coverage = Coverage.new(routes, [Block.parse("10.0.0.0/24")])
  expect coverage.fallbacks(0, 0, [0, 1, 2, 11]) == OfferSet().plus(11)
  expect coverage.fallbacks(0, 0, [0, 1, 2]).is_empty()
}

test "fallbacks agree with looking up every address" (
  advertised: List<(Owner, Small)>,
  measured: Small,
  scale: Scale,
) {
  coverage = Coverage.new(
    advertised.map(((owner, block)) => route(link_of(owner), block.written(scale))),
    [Block.parse(measured.written(scale))],
  )

  fallbacks = coverage.fallbacks(0, 1, [0, 1, 2])
  for id in 0..3 {
    expect fallbacks.has(id) == (id != 1 and measured.links(advertised, [id]) == [:offer(id)])
  }
}

// Like `destination_of`, but fails if that takes more memory than ten or so copies of the routes.
fn frugal_destination_of(text: Str, routes: List<Route>, bought: Combination) -> Destination {
  block = Block.parse(text)
  tasks.isolated(limits: tasks.Limits { memory: 1000 * routes.size }, () => {
    Coverage.new(routes, [block]).destination(0, bought)
  })
}

// The offer's routes for all 4,096 equal parts of the block that starts with these binary digits.
fn small_parts(digits: Str, family: Family) -> List<Route> {
  List.filled_by(4096, part => {
    route(:offer(0), block_starting_with(digits + part.to_radix(2, 12), family))
  })
}

test "a route for ::1 doesn't multiply the memory that an IPv4 table takes" {
  routes = small_parts("", :ipv4) + [route(:upstream, "::1/128")]
  expect frugal_destination_of("::/0", routes, [0]) == :sure(:upstream)
}

test "memory doesn't grow with how deep the routes are inside a measured block" (
  family: Family,
  path: [Bool; 116],
  depth: u8,
) {
  steps = path[..Int(depth) % (family.bits - 11)]
  digits = steps.map(is_upper => if is_upper { "1" } else { "0" }).join("")
  everything = block_starting_with("", family)
  expect frugal_destination_of(everything, small_parts(digits, family), []) == :sure(:upstream)
}

test "a route that's listed many times isn't kept many times for each block" {
  routes = List.filled(1000, route(:offer(0), "10.0.0.0/8"))
  blocks = List.filled_by(1000, at => Block.parse("10.{at / 256}.{at % 256}.0/24"))
  destination = tasks.isolated(limits: tasks.Limits { memory: 4 << 20 }, () => {
    Coverage.new(routes, blocks).destination(999, [0])
  })

  expect destination == :sure(:offer(0))
}
