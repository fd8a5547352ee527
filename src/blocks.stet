// Address blocks, as ranges of numbers.
import ./netip { Family, Netip, Prefix, PrefixLength }

// An address's number less 2^127, so that all of IPv6 fits in a signed number and keeps its order.
pub type Address = i128

// Includes both ends.
pub data Span { first: Address, last: Address } where first <= last

pub fn Span.has(self, address: Address) -> Bool { @first <= address <= @last }

pub fn Span.contains(self, other: Span) -> Bool { @first <= other.first and other.last <= @last }

pub fn Span.overlaps(self, other: Span) -> Bool { @first <= other.last and other.first <= @last }

pub fn Span.halves(self) -> (Span, Span) {
  require @first < @last

  middle = @first.floor_div(2) + @last.floor_div(2)  // The sum of the ends may not fit.
  (Span { first: @first, last: middle }, Span { first: middle + 1, last: @last })
}

pub type Block {
  pub readonly family: Family,
  pub readonly span: Span,
  pub readonly length: PrefixLength,
}
  // **A block is all the addresses that share its first `length` bits.**
  claim @length <= @family.bits and @span.is_aligned(@family.bits - @length)

pub fn Block.contains(self, other: Block) -> Bool {
  claim result
    == (@family == other.family and every address: Address {
      if other.span.has(address) { @span.has(address) }
    })

  @family == other.family and @span.contains(other.span)
}

pub spec fn Span.size(self) -> Int { @last - @first + 1 }

// Addresses are counted from the lowest, since they're stored less 2^127.
spec fn Span.is_aligned(self, host_bits: PrefixLength) -> Bool {
  opaque

  @size() == 1 << host_bits and (@first - i128.min_value()) % @size() == 0
}

pub fn Block.parse(text: Str) -> Block { Block.from_prefix(Netip.parse(text)) }

fn Block.from_prefix(prefix: Prefix) -> Block {
  claim result.family == prefix.family and result.length == prefix.length
  claim result.span.first - i128.min_value() == prefix.high * (1 << 64) + prefix.low

  first = (i128(prefix.high) - (1 << 63)) * (1 << 64) + i128(prefix.low)
  span = Span.starting_at(first, prefix.family.bits - prefix.length)
  Block { family: prefix.family, span, length: prefix.length }
}

fn Span.starting_at(first: Address, host_bits: PrefixLength) -> Span {
  claim result.first == first and result.is_aligned(host_bits)

  // Only ::/0 is too wide for the distance between its ends to fit in an i128.
  top = i128.max_value()
  if host_bits == 128 and first == i128.min_value() { return Span { first, last: top } }

  masked = (first >> host_bits) << host_bits
  if masked != first { panic("the Go code refuses bits past the length") }

  host_mask = top >> (127 - host_bits)
  prove host_mask + 1 == 1 << host_bits
  Span { first, last: first + host_mask }
}

// **Longer means more specific.** Of two blocks that share an address, it's a part of the other.
pub proof fn longer_is_inside(longer: Block, shorter: Block) {
  require longer.family == shorter.family, longer.span.overlaps(shorter.span)
  require longer.length > shorter.length
  claim longer.span.size() < shorter.span.size()
  claim shorter.span.contains(longer.span)

  (small, large) = (longer.span.size(), shorter.span.size())
  ratio = 1 << (longer.length - shorter.length)
  shift_of_sum(longer.length - shorter.length, longer.family.bits - longer.length)
  prove large == ratio * small

  // Both blocks start and end on multiples of the smaller size.
  inner = (longer.span.first - i128.min_value()) / small
  outer = (shorter.span.first - i128.min_value()) / large * ratio
  prove shorter.span.first - i128.min_value() == outer * small
  scaling_keeps_order(inner, outer, small)
  scaling_keeps_order(inner, outer + ratio, small)
}
