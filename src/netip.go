// The Go side of netip.stet. Its types are generated, in stet_types.go.
package main

import (
	"encoding/binary"
	"net/netip"
	"strings"
)

// The length of ::ffff:0:0/96, the IPv6 block that IPv4 addresses are mapped into.
const mappedLength = 96

// Parse is stricter than netip.ParsePrefix, which accepts host bits and IPv4 inside IPv6. A mapped
// block would never match the same block in its IPv4 form, so its traffic would be misrouted.
func Parse(text string) (Prefix, error) {
	prefix, err := netip.ParsePrefix(text)
	if err != nil {
		return Prefix{}, InvalidBlockMalformed{}
	}

	address, length := prefix.Addr(), prefix.Bits()
	octets := address.AsSlice()
	switch {
	case prefix != prefix.Masked():
		return Prefix{}, InvalidBlockHostBits{Masked: prefix.Masked().String()}
	case address.Is4():
		low := uint64(binary.BigEndian.Uint32(octets))
		return Prefix{Family: FamilyIpv4, Low: low, Length: length}, nil
	case address.Is4In6():
		unmapped := netip.PrefixFrom(address.Unmap(), length-mappedLength)
		return Prefix{}, InvalidBlockMixedForms{Unmixed: unmapped.String()}
	case strings.Contains(text, "."):
		return Prefix{}, InvalidBlockMixedForms{Unmixed: prefix.String()}
	default:
		high, low := binary.BigEndian.Uint64(octets[:8]), binary.BigEndian.Uint64(octets[8:])
		return Prefix{Family: FamilyIpv6, High: high, Low: low, Length: length}, nil
	}
}
