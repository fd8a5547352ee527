// Works out which links can carry a measured block's traffic. Routes may cut the block into pieces,
// and nobody knows which piece the traffic was in.
import ./blocks { Address, Block, Span }
import ./netip { Family }
import ./offer_set { OfferSet }
import ./routes { Combination, Link, Match, OfferId, Route, best_match, is_most_specific, link_for }

// For each piece of a block, the routes that match its addresses. Pieces that are alike are kept
// once. This doesn't depend on what's bought, so every combination shares it.
type Pieces = Set<List<Match>>

spec fn matches_at(routes: [Route], family: Family, address: Address) -> [Match] {
  routes.filter(route => route.has(family, address)).map(route => route.as_match())
}

pub type Coverage {
  pub readonly routes: List<Route>,
  pub readonly blocks: List<Block>,
  pieces: List<Pieces>,
}
  claim @pieces.size == @blocks.size
  claim every at, block in @blocks { describes(@pieces[at], @routes, block.family, block.span) }

  // A repeat would be kept in every piece that it matches, and compared for every combination.
  claim every route: Route { @routes.count_of(route) <= 1 }

// No address in the span is left out of the pieces, and no piece is made up.
spec fn describes(pieces: Pieces, routes: [Route], family: Family, span: Span) -> Bool {
  opaque

  is_complete(pieces, routes, family, span)
    and every piece in pieces { occurs(piece, routes, family, span) }
}

spec fn occurs(piece: [Match], routes: [Route], family: Family, span: Span) -> Bool {
  any address: Address {
    span.has(address) and matches_at(routes, family, address) == piece
  }
}

spec fn is_complete(pieces: Pieces, routes: [Route], family: Family, span: Span) -> Bool {
  every address: Address {
    if span.has(address) { pieces.has(matches_at(routes, family, address)) }
  }
}

pub fn Coverage.new(listed: [Route], take blocks: List<Block>) -> Coverage {
  claim every route: Route { result.routes.has(route) == listed.has(route) }
  claim result.blocks == old blocks

  routes = Set.of(listed).keys()
  var found = Map<Block, Pieces>()
  survey(blocks.sorted_by(block => block.span.first), routes, edit found)
  pieces = blocks.map(block => found.get(block) else panic("every block was surveyed"))
  Coverage { routes, blocks, pieces }
}

// `unsure` has each link that some part of the block goes to.
pub type Destination = sure(Link) | unsure(List<Link>)

// Whether some address of `blocks[at]` is routed to the link.
pub spec fn Coverage.reaches(self, at: Int, link: Link, bought: Combination) -> Bool {
  opaque

  block = @blocks.get(at) else return false
  any address: Address {
    block.span.has(address) and link_for(@routes, bought, block.family, address) == link
  }
}

// Whether all of its addresses are.
pub spec fn Coverage.goes_wholly_to(self, at: Int, link: Link, bought: Combination) -> Bool {
  opaque

  block = @blocks.get(at) else return false
  every address: Address {
    if block.span.has(address) { link_for(@routes, bought, block.family, address) == link }
  }
}

// Whether the offer advertises all of its addresses, whoever wins them.
pub spec fn Coverage.is_covered_by(self, at: Int, id: OfferId) -> Bool {
  opaque

  block = @blocks.get(at) else return false
  every address: Address {
    if block.span.has(address) {
      any route in @routes {
        route.link == :offer(id) and route.has(block.family, address)
      }
    }
  }
}

pub spec fn Coverage.is_split(self, at: Int, bought: Combination) -> Bool {
  opaque

  every link: Link { not @goes_wholly_to(at, link, bought) }
}

pub spec fn Coverage.goes_to(self, at: Int, destination: Destination, bought: Combination) -> Bool {
  opaque

  match destination {
    :sure(sole) => not @is_split(at, bought)
      and every link: Link { @goes_wholly_to(at, link, bought) == (link == sole) }
    :unsure(links) => @is_split(at, bought)
      and links.size > 1
      and every link: Link { links.count_of(link) == Int(@reaches(at, link, bought)) }
  }
}

// Says where the traffic of `blocks[at]` goes.
pub fn Coverage.destination(self, at: Size, bought: Combination) -> Destination {
  require at < @blocks.size

  // **The most specific advertised block wins,** at every address of the measured block.
  claim every address: Address {
    if @blocks[at].span.has(address) {
      match result {
        :sure(link) => is_most_specific(link, @routes, bought, @blocks[at].family, address)
        :unsure(links) => any link in links {
          is_most_specific(link, @routes, bought, @blocks[at].family, address)
        }
      }
    }
  }

  // **A block is only unsure if it's really split,** and then between just the links that are
  // named.
  claim @goes_to(at, result, bought)

  // **Partial cover is never sure.** The offer is bought, and advertises every address.
  claim if result is :sure(:offer(id)) { bought.has(id) and @is_covered_by(at, id) }

  links = winners(@pieces[at], bought)
  spec block = @blocks[at]
  prove every address: Address {
    if block.span.has(address) { links.has(link_for(@routes, bought, block.family, address)) }
  } by {
    best_match_is_real(@routes, bought, block.family, address)
  }

  prove every piece in @pieces[at] { @reaches(at, best_match(piece, bought).link, bought) } by {
    prove every address: Address {
      if block.span.has(address) and matches_at(@routes, block.family, address) == piece {
        @reaches(at, best_match(piece, bought).link, bought)
      }
    } by {
      // The address that the piece came from is routed to its winner.
      best_match_is_real(@routes, bought, block.family, address)
    }
  }

  prove every link: Link { links.has(link) == @reaches(at, link, bought) }
  prove links.has(link_for(@routes, bought, block.family, block.span.first))
  prove @reaches(at, links[0], bought)
  prove if links.size > 1 { links[0] != links[1] and @reaches(at, links[1], bought) }
  if links is [link] { :sure(link) } else { :unsure(links) }
}

// Whether it's another bought offer, which would win every address if it were bought alone.
pub spec fn Coverage.is_fallback(
  self,
  at: Int,
  id: OfferId,
  owner: OfferId,
  bought: Combination,
) -> Bool {
  opaque

  id != owner and bought.has(id) and @goes_wholly_to(at, :offer(id), [id])
}

pub fn Coverage.fallbacks(self, at: Size, owner: OfferId, bought: Combination) -> OfferSet {
  require at < @blocks.size
  claim every id: OfferId { result.has(id) == @is_fallback(at, id, owner, bought) }

  var found = OfferSet()
  for id in bought {
    if id != owner and @destination(at, [id]) is :sure(:offer(_)) { found = found.plus(id) }
  }

  found
}

proof fn best_match_is_real(
  routes: [Route],
  bought: Combination,
  family: Family,
  address: Address,
) {
  require routes.size <= 1 << 48, bought.size <= 1 << 48
  claim best_match(matches_at(routes, family, address), bought).link
    == link_for(routes, bought, family, address)

  prove every route in routes {
    if route.has(family, address) { matches_at(routes, family, address).has(route.as_match()) }
  }
}

fn winners(pieces: Pieces, bought: Combination) -> List<Link> {
  claim every piece in pieces { result.has(best_match(piece, bought).link) }
  claim every link in result {
    any piece in pieces { best_match(piece, bought).link == link }
  }

  claim every link: Link { result.count_of(link) <= 1 }

  var links = List<Link>()
  for piece in pieces { links.push_unique(best_match(piece, bought).link) }
  links
}

// Each half of the sorted blocks gets only the routes near it, which saves comparing every block
// with every route.
fn survey(blocks: [Block], routes: [Route], edit found: Map<Block, Pieces>) {
  claim every block in blocks {
    found.get(block) is some(pieces) and describes(pieces, routes, block.family, block.span)
  }

  claim every other: Block {
    blocks.has(other) or identical(found.get(other), (old found).get(other))
  }

  if blocks.is_empty() { return }
  nearby = overlapping(routes, hull(blocks))
  if blocks is [block] {
    var pieces: Pieces = Set()
    add_pieces(edit pieces, nearby, block.family, block.span)
    found[block] = pieces
  } else {
    survey(blocks[..blocks.size / 2], nearby, edit found)
    survey(blocks[blocks.size / 2..], nearby, edit found)
  }
}

fn hull(blocks: [Block]) -> Span {
  require blocks.size > 0
  claim every block in blocks { result.contains(block.span) }

  var span = blocks[0].span
  for block in blocks {
    span = Span { first: min(span.first, block.span.first), last: max(span.last, block.span.last) }
  }

  span
}

fn overlapping(routes: [Route], span: Span) -> List<Route> {
  claim every family: Family, address: Address {
    if span.has(address) {
      matches_at(result, family, address) == matches_at(routes, family, address)
    }
  }

  routes.filter(route => route.block.span.overlaps(span))
}

// Halves the span until no route starts or ends inside it, which takes at most 128 levels.
fn add_pieces(edit pieces: Pieces, take routes: List<Route>, family: Family, span: Span) {
  claim every piece in old pieces { pieces.has(piece) }
  claim is_complete(pieces, old routes, family, span)
  claim every piece in pieces {
    (old pieces).has(piece) or occurs(piece, old routes, family, span)
  }

  if routes.all(route => route.block.family != family or route.block.span.contains(span)) {
    matches = routes.filter(route => route.block.family == family).map(route => route.as_match())
    prove matches == matches_at(routes, family, span.first)
    pieces.add(matches)
    return
  }

  (lower, upper) = span.halves()
  lower_routes = overlapping(routes, lower)
  routes = overlapping(routes, upper)  // This frees the whole list, or each level would keep one.
  add_pieces(edit pieces, lower_routes, family, lower)
  add_pieces(edit pieces, routes, family, upper)
}
