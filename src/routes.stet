// Decides which link carries the traffic of one address.
import ./blocks { Address, Block }
import ./netip { Family, PrefixLength }

// An offer's position in the list of offers.
pub type OfferId = Size

// The offers that are bought.
pub type Combination = List<OfferId>

pub type Link = offer(OfferId) | upstream

// A block that's advertised on a link.
pub data Route { link: Link, block: Block }

// All that matters of a route, once it's known to have the address.
pub data Match { link: Link, length: PrefixLength }

pub fn Route.as_match(self) -> Match { Match { link: @link, length: @block.length } }

pub fn Link.is_up(self, bought: Combination) -> Bool {
  match self {
    :offer(id) => bought.has(id)
    :upstream => true
  }
}

// Between equally specific routes, the link with the lower rank wins.
pub fn Link.rank(self) -> Int {
  match self {
    :offer(id) => id
    :upstream => Int.max_value()
  }
}

fn Match.beats(self, other: Match) -> Bool {
  @length > other.length or (@length == other.length and @link.rank() < other.link.rank())
}

const default_route = Match { link: :upstream, length: 0 }

pub fn best_match(matches: [Match], bought: Combination) -> Match {
  claim result == default_route or matches.has(result)
  claim result.link.is_up(bought)
  claim every other in matches { not (other.link.is_up(bought) and other.beats(result)) }

  var best = default_route
  for candidate in matches {
    if candidate.link.is_up(bought) and candidate.beats(best) { best = candidate }
  }

  best
}

pub spec fn Route.has(self, family: Family, address: Address) -> Bool {
  @block.family == family and @block.span.first <= address <= @block.span.last
}

// Whether `link` is up and advertises the address, and no link that's up does so more specifically.
// The upstream reaches every address, as if it advertised a block of length 0.
pub spec fn is_most_specific(
  link: Link,
  routes: [Route],
  bought: Combination,
  family: Family,
  address: Address,
) -> Bool {
  (link is :upstream and is_unbeaten(0, routes, bought, family, address)) or any own in routes {
    own.link == link
      and link.is_up(bought)
      and own.has(family, address)
      and is_unbeaten(own.block.length, routes, bought, family, address)
  }
}

pub spec fn is_unbeaten(
  length: Int,
  routes: [Route],
  bought: Combination,
  family: Family,
  address: Address,
) -> Bool {
  every rival in routes {
    if rival.link.is_up(bought) and rival.has(family, address) { rival.block.length <= length }
  }
}
