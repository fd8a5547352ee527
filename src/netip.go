// The Go side of netip.stet. Its types are generated, in stet_types.go.
package main

import (
	"encoding/binary"
	"net/netip"
	"strings"
)

// The length of ::ffff:0:0/96, the IPv6 block that IPv4 addresses are mapped into.
const mappedLength = 96

// The older way to write IPv4 inside IPv6, as in ::192.0.2.0.
var compatible = netip.PrefixFrom(netip.IPv6Unspecified(), mappedLength)

// Parse is stricter than netip.ParsePrefix, which accepts host bits and IPv4 inside IPv6. A mapped
// block would never match the same block in its IPv4 form, so its traffic would be misrouted.
func Parse(text string) (Prefix, error) {
	prefix, err := netip.ParsePrefix(text)
	if err != nil {
		return Prefix{}, InvalidBlockMalformed{}
	}

	address, length := prefix.Addr(), prefix.Bits()
	octets := address.AsSlice()
	switch {
	case address.Is4In6() || address.Is6() && strings.Contains(text, "."):
		return Prefix{}, InvalidBlockMixedForms{Unmixed: unmixed(prefix)}
	case prefix != prefix.Masked():
		return Prefix{}, InvalidBlockHostBits{Masked: prefix.Masked().String()}
	case address.Is4():
		low := uint64(binary.BigEndian.Uint32(octets))
		return Prefix{Family: FamilyIpv4, Low: low, Length: length}, nil
	default:
		high, low := binary.BigEndian.Uint64(octets[:8]), binary.BigEndian.Uint64(octets[8:])
		return Prefix{Family: FamilyIpv6, High: high, Low: low, Length: length}, nil
	}
}

// unmixed returns the block that one in mixed forms stands for, or nil if its length doesn't fit.
func unmixed(prefix netip.Prefix) *string {
	if address := prefix.Addr(); address.Is4In6() || compatible.Contains(address) {
		// Some tools count the length from the start of the IPv4 part.
		length := prefix.Bits()
		if length >= mappedLength {
			length -= mappedLength
		}

		ipv4 := [4]byte(address.AsSlice()[mappedLength/8:])
		prefix = netip.PrefixFrom(netip.AddrFrom4(ipv4), length)
	}

	if !prefix.IsValid() || prefix != prefix.Masked() {
		return nil
	}

	text := prefix.String()
	return &text
}
