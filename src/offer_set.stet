// A set of offers that needs no memory of its own, since steering works with many in each interval.
import ./routes { OfferId }

// Each offer doubles the number of combinations.
pub const max_offers = 12

pub type OfferSet { bits: u16 }

pub fn OfferSet.new() -> OfferSet { OfferSet { bits: 0 } }

pub fn OfferSet.has(self, id: OfferId) -> Bool { id < max_offers and ((@bits >> id) & 1) == 1 }

pub fn OfferSet.is_empty(self) -> Bool { @bits == 0 }

pub fn OfferSet.plus(self, id: OfferId) -> OfferSet {
  require id < max_offers

  OfferSet { bits: @bits | (u16(1) << id) }
}

pub fn OfferSet.union(self, other: OfferSet) -> OfferSet { OfferSet { bits: @bits | other.bits } }

pub fn OfferSet.intersection(self, other: OfferSet) -> OfferSet {
  OfferSet { bits: @bits & other.bits }
}
