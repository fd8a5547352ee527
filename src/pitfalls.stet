// Finds what could make a report mislead, in files that are valid. None of it changes a figure.
import ./routes { OfferId, Route }

// In the file's order.
pub fn offers_without_routes(routes: [Route], offers: Size) -> List<OfferId> {
  // **Just the offers that have no routes at all are named.**
  claim every id: OfferId {
    result.has(id) == (id < offers and every route in routes { route.link != :offer(id) })
  }

  all = List.filled_by<OfferId>(offers, id => id)
  all.filter(id => routes.all(route => route.link != :offer(id)))
}
