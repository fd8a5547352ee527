// Finds what could make a report mislead, in files that are valid. None of it changes a figure.
import ./blocks { Block }
import ./routes { OfferId, Route }

// In the file's order.
pub fn offers_without_routes(routes: [Route], offers: Size) -> List<OfferId> {
  // **Just the offers that have no routes at all are named.**
  claim every id: OfferId {
    result.has(id) == (id < offers and every route in routes { route.link != :offer(id) })
  }

  all = List.filled_by<OfferId>(offers, id => id)
  all.filter(id => routes.all(route => route.link != :offer(id)))
}

// In the file's order, which is the one that breaks their ties.
pub fn tied_offers(routes: [Route], offers: Size) -> List<OfferId> {
  // **Just the offers that advertise exactly the same block as another offer are named.**
  claim every id: OfferId { result.has(id) == (id < offers and has_tie(id, routes)) }

  var first_offer = Map<Block, OfferId>(), is_tied = List.filled(offers, false)
  for at, route in routes {
    invariant is_tied.size == offers
      and every id, tied in is_tied { tied == has_tie(id, routes[..at]) }
    invariant every block, id in first_offer { routes[..at].has(Route { link: :offer(id), block }) }
    invariant every earlier in routes[..at] {
      earlier.link is :upstream or first_offer.has(earlier.block)
    }

    :offer(id) = route.link else continue
    first = first_offer.get_or_insert(route.block, id)
    if first != id {
      is_tied[first] = true
      is_tied[id] = true
    }
  }

  List.filled_by<OfferId>(offers, id => id).filter(id => is_tied[id])
}

spec fn has_tie(id: Int, routes: [Route]) -> Bool {
  any own in routes {
    own.link is :offer(owner) and owner == id and any rival in routes {
      rival.block == own.block and rival.link is :offer(other) and other != id
    }
  }
}
