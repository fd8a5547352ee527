// These tests call the real Go code.

fn span(text: Str) -> Span { Block.parse(text).span }

test "a block runs from its first address to its last" {
  all_ones = "ffff:ffff:ffff:ffff:ffff:ffff:ffff"
  for (block, first, last) in [
    ("192.0.2.0/24", "192.0.2.0/32", "192.0.2.255/32"),
    ("0.0.0.0/0", "0.0.0.0/32", "255.255.255.255/32"),
    ("2001:db8::/63", "2001:db8::/128", "2001:db8:0:1:ffff:ffff:ffff:ffff/128"),
    ("2001:db8::/65", "2001:db8::/128", "2001:db8::7fff:ffff:ffff:ffff/128"),
  ] {
    expect span(block) == Span { first: span(first).first, last: span(last).first }
  }

  expect span("::/0") == Span { first: i128.min_value(), last: i128.max_value() }
  expect span("::/1").last == span("7fff:{all_ones}/128").first
  expect span("8000::/1") == Span { first: 0, last: span("ffff:{all_ones}/128").first }
}

test "an IPv4 block of any length has the right addresses" (number: u32, host_bits: u8) {
  size = 1 << (Int(host_bits) % 33)
  first = Int(number) / size * size
  dotted = u32(first).be_bytes().map(octet => "{octet}").join(".")
  block = Block.parse("{dotted}/{32 - host_bits % 33}")
  expect block.family == :ipv4 and block.span.first == i128.min_value() + first
  expect block.span.last - block.span.first + 1 == size
}

test "the spelling of an IPv6 block doesn't matter" {
  expect Block.parse("2001:0DB8:0:0::/32") == Block.parse("2001:db8::/32")
}

test "an IPv6 block isn't the IPv4 block with the same numbers" {
  expect Block.parse("::c000:200/120").family == :ipv6
}

test "mixed forms are refused" {
  expect Block.parse("::ffff:192.0.2.0/120") fails :mixed_forms("192.0.2.0/24")
  expect Block.parse("::ffff:c000:200/120") fails :mixed_forms("192.0.2.0/24")
  expect Block.parse("::ffff:0:0/96") fails :mixed_forms("0.0.0.0/0")
  expect Block.parse("64:ff9b::192.0.2.0/120") fails :mixed_forms("64:ff9b::c000:200/120")
}

test "bits past the length are refused" {
  expect Block.parse("192.0.2.1/24") fails :host_bits("192.0.2.0/24")
  expect Block.parse("::ffff:192.0.2.0/24") fails :host_bits("::/24")
}

test "what isn't a block is refused" {
  text = each("", "192.0.2.0", "192.0.2.0/33", "192.0.02.0/24", "fe80::%eth0/64", "::/129", "é\0")
  expect Block.parse(text) fails :malformed
}
