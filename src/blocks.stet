// Address blocks, as ranges of numbers.
import ./netip { Family, Netip, PrefixLength }

// An address's number less 2^127, so that all of IPv6 fits in a signed number and keeps its order.
pub type Address = i128

// Includes both ends.
pub data Span { first: Address, last: Address } where first <= last

pub fn Span.has(self, address: Address) -> Bool { @first <= address <= @last }

pub fn Span.contains(self, other: Span) -> Bool { @first <= other.first and other.last <= @last }

pub fn Span.overlaps(self, other: Span) -> Bool { @first <= other.last and other.first <= @last }

pub fn Span.halves(self) -> (Span, Span) {
  require @first < @last

  middle = @first.floor_div(2) + @last.floor_div(2)  // The sum of the ends may not fit.
  (Span { first: @first, last: middle }, Span { first: middle + 1, last: @last })
}

pub data Block { family: Family, span: Span, length: PrefixLength }

pub fn Block.parse(text: Str) -> Block {
  prefix = Netip.parse(text)
  first = (i128(prefix.high) - (1 << 63)) * (1 << 64) + i128(prefix.low)
  host_bits = prefix.family.bits - prefix.length

  // Only ::/0 is too wide for the distance between its ends to fit in an i128.
  top = i128.max_value()
  last = if host_bits == 128 { top } else { first + (top >> (127 - host_bits)) }
  Block { family: prefix.family, span: Span { first, last }, length: prefix.length }
}
