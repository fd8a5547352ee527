// A set of offers that needs no memory of its own, since steering works with many in each interval.
import ./routes { OfferId }

// Each offer doubles the number of combinations.
pub const max_offers = 12

pub type OfferSet { bits: u16 }
  claim @bits < 1 << max_offers

pub fn OfferSet.new() -> OfferSet {
  claim every id: OfferId { not result.has(id) }

  OfferSet { bits: 0 }
}

pub fn OfferSet.has(self, id: OfferId) -> Bool { id < max_offers and ((@bits >> id) & 1) == 1 }

pub fn OfferSet.is_empty(self) -> Bool {
  claim every id: OfferId { not (result and @has(id)) }

  @bits == 0
}

pub fn OfferSet.plus(self, id: OfferId) -> OfferSet {
  require id < max_offers
  claim every other: OfferId { result.has(other) == (@has(other) or other == id) }

  OfferSet { bits: @bits | (u16(1) << id) }
}

pub fn OfferSet.union(self, other: OfferSet) -> OfferSet {
  claim every id: OfferId { result.has(id) == (@has(id) or other.has(id)) }

  OfferSet { bits: @bits | other.bits }
}

pub fn OfferSet.intersection(self, other: OfferSet) -> OfferSet {
  claim every id: OfferId { result.has(id) == (@has(id) and other.has(id)) }

  OfferSet { bits: @bits & other.bits }
}
