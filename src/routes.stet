// Decides which link carries the traffic of one address.
import ./blocks { Address, Block }
import ./netip { Family, PrefixLength }

// An offer's position in the list of offers.
pub type OfferId = Size

// The offers that are bought.
pub type Combination = List<OfferId>

pub type Link = offer(OfferId) | upstream

// A block that's advertised on a link.
pub data Route { link: Link, block: Block }

// All that matters of a route, once it's known to have the address.
pub data Match { link: Link, length: PrefixLength }

pub fn Route.as_match(self) -> Match { Match { link: @link, length: @block.length } }

pub fn Link.is_up(self, bought: Combination) -> Bool {
  claim result == not (self is :offer(id) and not bought.has(id))

  match self {
    :offer(id) => bought.has(id)
    :upstream => true
  }
}

// Between equally specific routes, the link with the lower rank wins.
pub fn Link.rank(self) -> Int {
  match self {
    :offer(id) => id
    :upstream => Int.max_value()
  }
}

fn Match.beats(self, other: Match) -> Bool {
  @length > other.length or (@length == other.length and @link.rank() < other.link.rank())
}

const default_route = Match { link: :upstream, length: 0 }

pub fn best_match(matches: [Match], bought: Combination) -> Match {
  claim result == default_route or matches.has(result)
  claim result.link.is_up(bought)
  claim every other in matches { not (other.link.is_up(bought) and other.beats(result)) }

  var best = default_route
  for candidate in matches {
    if candidate.link.is_up(bought) and candidate.beats(best) { best = candidate }
  }

  best
}

pub spec fn Route.has(self, family: Family, address: Address) -> Bool {
  @block.family == family and @block.span.first <= address <= @block.span.last
}

// The link that an address's traffic really takes, which the estimates are judged against.
pub spec fn link_for(
  routes: [Route],
  bought: Combination,
  family: Family,
  address: Address,
) -> Link {
  opaque

  claim is_most_specific(result, routes, bought, family, address)

  if route_for(routes, bought, family, address) is some(route) { route.link } else { :upstream }
}

pub spec fn route_for(
  routes: [Route],
  bought: Combination,
  family: Family,
  address: Address,
) -> Route? {
  opaque

  claim if result is some(own) {
    routes.has(own) and own.link.is_up(bought) and own.has(family, address)
  }

  claim every rival in routes {
    if rival.link.is_up(bought) and rival.has(family, address) {
      result is some(own) and not rival.is_preferred_to(own)
    }
  }

  last = try routes.last()
  earlier = route_for(routes[..routes.size - 1], bought, family, address)
  if not (last.link.is_up(bought) and last.has(family, address)) { return earlier }
  if earlier is some(route) and route.is_preferred_to(last) { route } else { last }
}

// A tie goes to the offer that's listed first, and the upstream comes last.
pub spec fn Route.is_preferred_to(self, other: Route) -> Bool {
  if @block.length != other.block.length { return @block.length > other.block.length }
  :offer(id) = @link else return false
  if other.link is :offer(other_id) { id < other_id } else { true }
}

// Whether `link` is up and advertises the address, and no link that's up does so more specifically.
// The upstream reaches every address, as if it advertised a block of length 0.
pub spec fn is_most_specific(
  link: Link,
  routes: [Route],
  bought: Combination,
  family: Family,
  address: Address,
) -> Bool {
  (link is :upstream and is_unbeaten(0, routes, bought, family, address)) or any own in routes {
    own.link == link
      and link.is_up(bought)
      and own.has(family, address)
      and is_unbeaten(own.block.length, routes, bought, family, address)
  }
}

pub spec fn is_unbeaten(
  length: Int,
  routes: [Route],
  bought: Combination,
  family: Family,
  address: Address,
) -> Bool {
  every rival in routes {
    if rival.link.is_up(bought) and rival.has(family, address) { rival.block.length <= length }
  }
}
