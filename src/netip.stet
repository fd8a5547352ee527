// Parses address blocks with Go's net/netip. netip.go answers the port.

pub table Family | bits: Int {
  ipv4           | 32
  ipv6           | 128
}

pub type PrefixLength = Int where 0 <= it <= 128

// `high` and `low` are the halves of the block's first address. An IPv4 address is all in `low`.
pub data Prefix { family: Family, high: u64, low: u64, length: PrefixLength }

pub type InvalidBlock = malformed | host_bits(masked: Text) | mixed_forms(unmixed: Text?)

pub InvalidBlock is Shown {
  fn text(self) -> Text {
    match self {
      :malformed => "isn't an address block such as 192.0.2.0/24 or 2001:db8::/32"
      :host_bits(masked) => "has bits set past its length (did you mean {masked}?)"
      :mixed_forms(none) => "mixes IPv4 and IPv6 forms"
      :mixed_forms(some(unmixed)) => "mixes IPv4 and IPv6 forms (did you mean {unmixed}?)"
    }
  }
}

pub port Netip {
  parse(text: Str) readonly -> Prefix fails InvalidBlock
}
