// These tests call the real Go code.
import ./small_network { block_starting_with }

// The binary digits of ::ffff:0:0/96.
const mapped_prefix = "0".repeat(80) + "1".repeat(16)

fn span(text: Str) -> Span { Block.parse(text).span }

test "a block runs from its first address to its last" {
  all_ones = "ffff:ffff:ffff:ffff:ffff:ffff:ffff"
  for (block, first, last) in [
    ("192.0.2.0/24", "192.0.2.0/32", "192.0.2.255/32"),
    ("0.0.0.0/0", "0.0.0.0/32", "255.255.255.255/32"),
    ("2001:db8::/63", "2001:db8::/128", "2001:db8:0:1:ffff:ffff:ffff:ffff/128"),
    ("2001:db8::/65", "2001:db8::/128", "2001:db8::7fff:ffff:ffff:ffff/128"),
  ] {
    expect span(block) == Span { first: span(first).first, last: span(last).first }
  }

  expect span("::/0") == Span { first: i128.min_value(), last: i128.max_value() }
  expect span("::/1").last == span("7fff:{all_ones}/128").first
  expect span("8000::/1") == Span { first: 0, last: span("ffff:{all_ones}/128").first }
}

test "an IPv4 block of any length has the right addresses" (number: u32, host_bits: u8) {
  size = 1 << (Int(host_bits) % 33)
  first = Int(number) / size * size
  dotted = u32(first).be_bytes().map(octet => "{octet}").join(".")
  block = Block.parse("{dotted}/{32 - host_bits % 33}")
  expect block.family == :ipv4 and block.span.first == i128.min_value() + first
  expect block.span.last - block.span.first + 1 == size
  expect block.length == 32 - host_bits % 33
}

test "an IPv6 block of every length has the right addresses" (bits: [Bool; 128]) {
  digits = each("", mapped_prefix) + bits.map(is_set => if is_set { "1" } else { "0" }).join("")
  for length in 0..=128 {
    prefix = digits[..length]
    text = block_starting_with(prefix, :ipv6)
    if prefix.starts_with(mapped_prefix) {
      expect Block.parse(text) fails :mixed_forms(_)
    } else {
      block = Block.parse(text)
      expect block.family == :ipv6 and block.length == length
      expect block.span.first == address_of(prefix.pad_end(128, '0'))
      expect block.span.last == address_of(prefix.pad_end(128, '1'))
    }
  }
}

// Reads 128 binary digits. Taking 1 from the first takes 2^127 from the number.
fn address_of(digits: Str) -> Address {
  var address = i128(digits[0] - '0') - 1
  for digit in digits.bytes[1..] { address = address * 2 + (digit - '0') }
  address
}

test "the spelling of an IPv6 block doesn't matter" {
  expect Block.parse("2001:0DB8:0:0::/32") == Block.parse("2001:db8::/32")
}

test "an IPv6 block isn't the IPv4 block with the same numbers" {
  expect Block.parse("::c000:200/120").family == :ipv6
}

test "mixed forms are refused" {
  expect Block.parse("::ffff:192.0.2.0/120") fails :mixed_forms(some("192.0.2.0/24"))
  expect Block.parse("::ffff:c000:200/120") fails :mixed_forms(some("192.0.2.0/24"))
  expect Block.parse("::ffff:192.0.2.0/24") fails :mixed_forms(some("192.0.2.0/24"))
  expect Block.parse("::ffff:192.0.2.0/64") fails :mixed_forms(none)
  expect Block.parse("::ffff:0:0/96") fails :mixed_forms(some("0.0.0.0/0"))
  expect Block.parse("64:ff9b::192.0.2.0/120") fails :mixed_forms(some("64:ff9b::c000:200/120"))
}

test "an IPv4 block of every length is refused inside IPv6" (number: u32) {
  for length in 0..=32 {
    digits = Int(number).to_radix(2, 32).first_bytes(length)
    ipv4 = block_starting_with(digits, :ipv4)
    dotted = "{ipv4.cut('/').0}/{96 + length}"
    mapped = block_starting_with(mapped_prefix + digits, :ipv6)
    for text in [mapped, "::ffff:{dotted}", "::{dotted}", "64:ff9b::{dotted}"] {
      expect Block.parse(text) fails :mixed_forms(_)
    }
  }
}

// The block that the refusal of this one says to write instead.
fn advice_for(text: Str) -> Text? {
  _ = Block.parse(text) catch e {
    message = "{e}"
    return (try message.cut_text("(did you mean ").1).trim_suffix("?)")
  }

  none
}

test "IPv4 in IPv6 is called mixed at any length, and any advice is that IPv4 block" (number: u32) {
  digits = Int(number).to_radix(2, 32).first_bytes(each(0, 8, 24, 32))
  ipv4 = block_starting_with(digits, :ipv4)
  dotted = ipv4.cut('/').0
  mapped = block_starting_with(mapped_prefix + digits, :ipv6)
  for address in ["{mapped.cut('/').0}", "::ffff:{dotted}", "::{dotted}"] {
    for length in 0..=128 {
      text = "{address}/{length}"
      expect Block.parse(text) fails :mixed_forms(_)

      advice = advice_for(text)
      if length == digits.size or length == 96 + digits.size { expect advice == ipv4 }
      if advice is some(meant) {
        block = Block.parse(meant)
        expect block.family == :ipv4 and block.span.first == span(ipv4).first
      }
    }
  }
}

test "a block that's advised is accepted, and has the address that was written" (octets: [u8; 4]) {
  dotted = octets.map(octet => "{octet}").join(".")
  groups = octets.chunks(2).map(pair => Int(pair[0]).hex(2) + Int(pair[1]).hex(2)).join(":")
  for (address, alone) in [
    ("{dotted}", "{dotted}/32"),
    ("2001:db8::{groups}", "2001:db8::{groups}/128"),
    ("64:ff9b::{dotted}", "64:ff9b::{groups}/128"),
  ] {
    written = Block.parse(alone)
    for length in 0..=128 {
      meant = Block.parse(advice_for("{address}/{length}") else continue)
      expect meant.family == written.family and meant.span.contains(written.span)
    }
  }
}

test "bits past the length are refused" {
  expect Block.parse("192.0.2.1/24") fails :host_bits("192.0.2.0/24")
  expect Block.parse("2001:db8::1/32") fails :host_bits("2001:db8::/32")
}

test "what isn't a block is refused" {
  text = each("", "192.0.2.0", "192.0.2.0/33", "192.0.02.0/24", "fe80::%eth0/64", "::/129", "é\0")
  expect Block.parse(text) fails :malformed
}
