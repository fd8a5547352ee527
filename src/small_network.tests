// A network that's small enough to route one host at a time, as a model for the tests.
import ./netip { Family }
import ./routes { Combination, Link }

// Each family has the same 16 hosts, so that blocks often overlap, or differ only in their family.
pub type Host = Int where 0 <= it < 16
pub type HostBits = Int where 0 <= it <= 4
pub type Owner = Int where 0 <= it <= 3  // 3 is the upstream.

// A block, given by one of its hosts.
pub data Small { family: Family, host: Host, bits: HostBits }

pub fn Small.has(self, family: Family, host: Int) -> Bool {
  family == @family and (host >> @bits) == (@host >> @bits)
}

// A host stands for 2^scale addresses, or a sixteenth of its family if that's less.
pub type Scale = Int where 0 <= it <= 124

pub fn Small.written(self, scale: Scale = 0) -> Text {
  digits = @host.to_radix(2, max(@family.bits - scale, 4))
  block_starting_with(digits[..digits.size - @bits], @family)
}

// Writes the block of all the addresses that start with these binary digits.
pub fn block_starting_with(digits: Str, family: Family) -> Text {
  first = digits.pad_end(family.bits, '0')
  address = match family {
    :ipv4 => groups(first, 8).map(group => "{group}").join(".")
    :ipv6 => groups(first, 16).map(group => group.hex(1)).join(":")
  }

  "{address}/{digits.size}"
}

fn groups(digits: Str, size: Int) -> List<Int> {
  digits.bytes.chunks(size).map(group => Int(group.parse_digits(2) else panic("it's binary")))
}

pub fn link_of(owner: Owner) -> Link {
  if owner == 3 { :upstream } else { :offer(owner) }
}

pub fn look_up(
  family: Family,
  host: Int,
  advertised: [(Owner, Small)],
  bought: Combination,
) -> Link {
  matching = advertised.filter(((_, block)) => block.has(family, host))
  for bits in 0..=4 {
    for owner in bought + [3] {
      if matching.any(((by, block)) => by == owner and block.bits == bits) { return link_of(owner) }
    }
  }

  :upstream
}

// The links that get a part of the block, in the order of its hosts.
pub fn Small.links(self, advertised: [(Owner, Small)], bought: Combination) -> List<Link> {
  var links = List<Link>()
  for host in 0..16 {
    if @has(@family, host) {
      links.push_unique(look_up(@family, host, advertised, bought))
    }
  }

  links
}
