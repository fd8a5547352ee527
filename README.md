# Which Peering Pays Off

Estimates how much of a small provider's peak traffic each direct connection would carry, and what each combination of up to 12 offers would cost a month, without counting overlapping offers twice.

## Running it
Building needs Go 1.23 or later and a C compiler, since the blocks are parsed by Go's net/netip (src/netip.go). Keep the folder peering.foreign beside the program.

    stet build -o tmp/peering
    tmp/peering sample/offers.csv sample/routes.csv sample/traffic.csv --price 1.50 --interval-seconds 3600

```
24 intervals of 3600 s, starting from 2026-11-03T03:00:00Z to 2026-11-04T02:00:00Z

Monthly cost in R$, cheapest first, with the upstream billed at percentile 95
offers                billed Mbps  upstream     fees    total  sure saving  at most
exchange+video             2208.0   3312.00  2100.00  5412.00      3228.00  3588.00
video                      3264.0   4896.00   900.00  5796.00      2844.00  2844.00
exchange+video+cloud       2208.0   3312.00  2850.00  6162.00      2478.00  3846.00
video+cloud                3264.0   4896.00  1650.00  6546.00      2094.00  3102.00
exchange                   3760.0   5640.00  1200.00  6840.00      1800.00  1800.00
exchange+cloud             3760.0   5640.00  1950.00  7590.00      1050.00  2058.00
none                       5760.0   8640.00     0.00  8640.00         0.00     0.00
cloud                      5760.0   8640.00   750.00  9390.00      -750.00   258.00

Peak traffic in Mbps, averaged over the 2 busiest intervals
offers                exchange   video  cloud  upstream  overflow  unsure   total
exchange+video          1078.0  2548.0    0.0    2009.0       0.0   245.0  5880.0
video                      0.0  2548.0    0.0    3332.0       0.0     0.0  5880.0
exchange+video+cloud    1078.0  2548.0    0.0    1323.0       0.0   931.0  5880.0
video+cloud                0.0  2548.0    0.0    2646.0       0.0   686.0  5880.0
exchange                2000.0     0.0    0.0    2009.0    1626.0   245.0  5880.0
exchange+cloud          2000.0     0.0    0.0    1323.0    1626.0   931.0  5880.0
none                       0.0     0.0    0.0    5880.0       0.0     0.0  5880.0
cloud                      0.0     0.0    0.0    5194.0       0.0   686.0  5880.0

Unsure blocks, which at least one combination splits between links
block            may go to           peak Mbps
203.0.113.0/24   cloud, upstream         686.0
198.18.192.0/18  exchange, upstream      245.0
```

- **Unsure** traffic is in a measured block that the routes split between links. The total and the **sure saving** suppose that the upstream carries all of it. Measuring those blocks in smaller parts settles it.
- **At most** is a ceiling on the saving, if the unsure traffic used the spare room of the offers that may get it.
- **Overflow** is routed to an offer that has no room for it, and is billed as upstream traffic.

| File | Columns | Each row is |
|-|-|-|
| OFFERS | `name,monthly_price,capacity_mbps` | A connection that you could buy. |
| ROUTES | `link,block` | A block that the named offer advertises, or that `upstream` does. The upstream reaches everything anyway, but if your routers take its full table, list that too, since its more specific blocks win. |
| TRAFFIC | `interval,block,bytes` | The bytes for a remote block, in the interval that starts at an RFC 3339 time. |

| Option | Meaning | Default |
|-|-|-|
| `--price REAIS` | The upstream's monthly price for each Mbps | required |
| `--commit MBPS` | The least rate that it bills | 0 |
| `--percentile N` | The percentile of the intervals that it bills | 95 |
| `--interval-seconds N` | The length of each interval | 300 |
| `--unsure N` | How many unsure blocks to list | 20 |
| `--ledger` | Print CSV instead, with the exact bytes on each link for every combination and interval | |

It exits with 1 for wrong data, 2 for a wrong option or a file that can't be read, and 3 if output was lost.

A month of five-minute totals for 2,000 blocks, against a million routes, took 1.1 GB on four cores, and 11 seconds with 5 offers or 97 with 12.

## What's proved
For any routes, traffic and combination, once they've been read:
- In every interval, the offers' bytes and the upstream, overflow and unsure bytes add up exactly to what was measured.
- A block is only assigned to a link if, at every one of its addresses, neither the upstream nor a bought offer has a more specific route of the same family.
- A block is only assigned to an offer that's bought and that advertises every one of its addresses.
- An offer carries the traffic that's assigned to it, up to its capacity, and nothing else. One that isn't bought carries nothing.
- The percentile of a series is the lowest level that that share of its intervals stays within.

## What's only tested
- Against a model that routes one address at a time: that a block is only unsure if it's really split, who wins a tie, and that the real cost is between the two estimates wherever the traffic is inside its blocks.
- By examples and generated input: the Go code and its refusal of mixed forms, turning blocks into ranges, reading the files, listing the combinations, pairing each row with its block's assignment, turning bytes into money, and printing.

NOTES.md has the assumptions behind the estimates.
