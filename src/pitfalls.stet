// Finds what could make a report mislead, in files that are valid. None of it changes a figure.
import ./blocks { Block }
import ./routes { OfferId, Route }

// In the file's order.
pub fn offers_without_routes(routes: [Route], offers: Size) -> List<OfferId> {
  // **Just the offers that have no routes at all are named.**
  claim every id: OfferId {
    result.has(id) == (id < offers and every route in routes { route.link != :offer(id) })
  }

  all = List.filled_by<OfferId>(offers, id => id)
  all.filter(id => routes.all(route => route.link != :offer(id)))
}

// In the file's order, which is the one that breaks their ties.
pub fn tied_offers(routes: [Route], offers: Size) -> List<OfferId> {
  var first_offer = Map<Block, OfferId>(), is_tied = List.filled(offers, false)
  for route in routes {
    :offer(id) = route.link else continue
    first = first_offer.get_or_insert(route.block, id)
    if first != id {
      is_tied[first] = true
      is_tied[id] = true
    }
  }

  List.filled_by<OfferId>(offers, id => id).filter(id => is_tied[id])
}
