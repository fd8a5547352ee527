# Which Peering Pays Off

Estimates how much of a small provider's peak traffic each direct connection would carry, and what each combination of up to 12 offers would cost a month, without counting overlapping offers twice.

## Running it
Building needs Go 1.23 or later and a C compiler, since the blocks are parsed by Go's net/netip (src/netip.go). Keep the folder peering.foreign beside the program.

    stet build -o tmp/peering
    tmp/peering sample/offers.csv sample/routes.csv sample/traffic.csv --price 1.50 --interval-seconds 3600

```
24 intervals of 3600 s, starting from 2026-11-03T03:00:00Z to 2026-11-04T02:00:00Z

Monthly cost in R$, cheapest first, with the upstream billed at percentile 95
offers                billed Mbps  upstream     fees    total  sure saving  at most  overfull
exchange+video             2208.0   3312.00  2100.00  5412.00      3228.00  3588.00         0
video                      3264.0   4896.00   900.00  5796.00      2844.00  2844.00         0
exchange+video+cloud       2208.0   3312.00  2850.00  6162.00      2478.00  3846.00         0
video+cloud                3264.0   4896.00  1650.00  6546.00      2094.00  3102.00         0
exchange                   3760.0   5640.00  1200.00  6840.00      1800.00  1800.00        13
exchange+cloud             3760.0   5640.00  1950.00  7590.00      1050.00  2058.00        13
none                       5760.0   8640.00     0.00  8640.00         0.00     0.00         0
cloud                      5760.0   8640.00   750.00  9390.00      -750.00   258.00         0
Overfull counts the intervals in which an offer may get more than its capacity. Routers drop the excess unless you steer it to the upstream.

Peak traffic in Mbps, averaged over the 2 busiest intervals
offers                exchange   video  cloud  upstream  overflow  unsure   total
exchange+video          1078.0  2548.0    0.0    2009.0       0.0   245.0  5880.0
video                      0.0  2548.0    0.0    3332.0       0.0     0.0  5880.0
exchange+video+cloud    1078.0  2548.0    0.0    1323.0       0.0   931.0  5880.0
video+cloud                0.0  2548.0    0.0    2646.0       0.0   686.0  5880.0
exchange                2000.0     0.0    0.0    2009.0    1626.0   245.0  5880.0
exchange+cloud          2000.0     0.0    0.0    1323.0    1626.0   931.0  5880.0
none                       0.0     0.0    0.0    5880.0       0.0     0.0  5880.0
cloud                      0.0     0.0    0.0    5194.0       0.0   686.0  5880.0

Unsure blocks, which at least one combination splits between links
block            may go to           peak Mbps  own peak Mbps
203.0.113.0/24   cloud, upstream         686.0          672.0
198.18.192.0/18  exchange, upstream      245.0          240.0
```

- **Billed Mbps** is the upstream's rate at the percentile, or the commit if that's more.
- **Unsure** traffic is in a measured block that the routes split between links. The total and the **sure saving** suppose that the upstream carries all of it. Measuring those blocks in smaller parts settles it.
- **Own peak** is an unsure block's own rate at the billed percentile, over all the file's intervals. It can set the bill once an offer has emptied the busiest ones, so the list is ordered by the greater of each block's two rates.
- **At most** is a ceiling on the saving, if the unsure traffic used the spare room of the offers that may get it.
- **Overflow** is routed to an offer that has no room for it, and is billed as upstream traffic.
- **Overfull** counts the intervals, out of all those in the file, in which some offer may get more than its capacity: its sure traffic, plus all the unsure traffic that may go to it. Check it before you buy, since the overflow column only averages the busiest intervals.

| File | Columns | Each row is |
|-|-|-|
| OFFERS | `name,monthly_price,capacity_mbps` | A connection that you could buy. |
| ROUTES | `link,block` | A block that the named offer advertises, or that `upstream` does. The upstream reaches everything anyway, but if your routers take its full table, list that too, since its more specific blocks win. |
| TRAFFIC | `interval,block,bytes` | The bytes for a remote block, in the interval that starts at an RFC 3339 time. |

| Option | Meaning | Default |
|-|-|-|
| `--price REAIS` | The upstream's monthly price for each Mbps | required |
| `--commit MBPS` | The least rate that it bills | 0 |
| `--percentile N` | The percentile of the intervals that it bills | 95 |
| `--interval-seconds N` | The length of each interval | 300 |
| `--unsure N` | How many unsure blocks to list | 20 |
| `--have NAMES` | The offers that you've already bought, joined by `+`, as in `exchange+video` | |
| `--steer NAMES` | The offers whose overflow can be moved to other offers, joined by `+`, as in `video+search` | |
| `--ledger` | Print CSV instead, with the exact bytes on each link for every combination and interval. Any warnings then go to standard error, before the CSV | |

It exits with 1 for wrong data, 2 for a wrong option or a file that can't be read, and 3 if output was lost. A closed pipe ends it with 141.

A month of five-minute totals for 2,000 blocks, against a million routes, took 1.1 GB on four cores, and 11 seconds with 5 offers or 97 with 12.

## When the report could mislead
The summary opens with these warnings, in this order. They change no figure, and the exit code stays 0.
- **The file skips intervals,** which the estimates leave out.
- **No routes are listed for an offer.** It then seems to carry nothing, so another offer may seem to save what it already carries. **Other missing routes go unnoticed, including the upstream's,** and can make a saving look sure in the same way.
- **Traffic rows overlap,** since an interval has two rows for one block, or one block inside another. They're added up, so if you measure a block in parts, remove its old rows. The warning names a block and an interval to look at.

If two offers advertise exactly the same block, the one that's listed first in OFFERS wins it, and that alone can decide a saving. The summary's opening lines then end with those offers, in **the order in which your routers have to prefer them.** If they prefer another, list the offers in that order.

## Starting from what you have
With `--have`, the two tables and the ledger list only the combinations that include those offers, and the savings are measured against what you pay today, with just those offers and after any steering. Every other figure is as it is without `--have`. With `--have exchange`, the sample's costs are:

```
offers                billed Mbps  upstream     fees    total  sure saving  at most  overfull
exchange+video             2208.0   3312.00  2100.00  5412.00      1428.00  1788.00         0
exchange+video+cloud       2208.0   3312.00  2850.00  6162.00       678.00  2046.00         0
exchange                   3760.0   5640.00  1200.00  6840.00         0.00     0.00        13
exchange+cloud             3760.0   5640.00  1950.00  7590.00      -750.00   258.00        13
```

If the offers that you have split a block, they may carry it already, and you may pay less than today's total. The sure saving is then measured from the least that you may pay, so **it can be less than the difference between the two totals,** even for an offer that has nothing to do with that block. A line under the cost table then gives both ends of what you may pay today. Measuring the block in smaller parts settles it.

## Steering
With `--steer`, a named offer's overflow moves into the spare room of its blocks' **fallbacks**, which are the other bought offers that would win every address of the block if bought alone. As much moves as can, and the offers that are listed first receive first. Unsure traffic never moves, and no room is kept for it.

The figures are then all after steering, so an offer's column includes what it receives, and overflow is what's left. There are two more columns:
- **From steering** is the combination's total without `--steer`, less its total with it. It supposes that the networks move their traffic as well as it can be moved.
- **Steered,** in the peak table and the ledger, is the traffic that moved. The offers' columns already count it.

A month of 2,000 blocks with 12 offers, all named and each advertising a random half of them, took 3 minutes and 500 MB on four cores, against 1 minute without `--steer`. Its 6 GB ledger took 3.5 minutes.

## What's proved
These hold for any routes, traffic, contract and combination, from when the files have been read until the figures are handed to the report. They're about the runs that give an answer. That a valid input gets one is only tested.

Where the traffic goes:
- **Nothing is lost or counted twice.** In every interval, the offers' bytes and the upstream, overflow and unsure bytes add up exactly to the traffic rows. Every row counts, so if you list both a block and its parts, their traffic is in there twice.
- **The most specific block wins,** among the routes of the address's own family that the upstream or a bought offer advertises. A tie goes to the offer that's listed first, and the upstream comes last.
- **A measured block is sure exactly when one link wins all of its addresses.** The unsure blocks are just those that some combination splits, each with the links that get a part.
- **An offer carries its sure traffic, up to its capacity, and nothing else but what's steered to it.** It carries nothing from a block that it only partly covers, and nothing at all unless it's bought.
- **The peak traffic is that of the busiest intervals,** which are those at or above the level that's billed with no offers. Each column has just its own bytes from them.

The cost table:
- **Each combination that includes all the offers that you have is listed once, and no other is.** The lowest total comes first. Those offers change none of a row's figures but its two savings.
- **The total is exactly the bought offers' prices plus the upstream's charge** for what no offer surely carries. The **best case,** which "at most" comes from, is the same once each offer has filled its spare room with unsure traffic that it may get.
- **The charge is for the lowest rate that the percentile's share of the intervals stays within,** or for the commit if that's more. It's rounded half up to the centavo.
- **Overfull counts just the intervals in which a bought offer may get more than its capacity,** from its sure traffic after steering plus all of the unsure blocks that it has a part of.

Steering:
- **Only a named offer's overflow moves, and only into the spare room of a fallback,** which is bought and advertises the whole block. Blocks with the same offer and the same fallbacks shed no more than their bytes between them.
- **As much moves as those rules allow,** and the offers that are listed first receive as much as they can. The steered bytes are just those that moved.
- **Steering never raises a total or an overfull count,** and "from steering" is exactly the difference between the two totals. It isn't a sure saving, since unsure traffic may already fill the room that it counts on.

What could mislead:
- **The offers without routes are just those that no route names.**
- **The offers that tie are just those that advertise exactly the same block as another offer.**
- **The intervals whose rows overlap are just those with two rows for one block, or one block inside another of its family.** The earliest is found, and the first measured block that repeats or contains another there.
- **An unsure block's own peak is the percentile of its own rows' bytes in each interval,** counting 0 for an interval without any.
- **The unsure blocks are ordered by the greater of their two rates,** unrounded, and then as they were read. Working out the other rate, `peak Mbps`, is only tested.

Turning those answers into the report's lines is only tested.

What would really happen, however each row's bytes are spread over the addresses of its block:
- **You'd pay no more than the total,** and no less than the best case.
- **You'd save no less than the sure saving, and no more than "at most",** over what you really pay today. If you have no offers, both are measured from the total of `none`.
- **If overfull is 0, no offer gets more than its capacity in any interval.** That's over the interval as a whole, so a shorter burst may still fill it.

Those three suppose that traffic follows the routes, and that steering makes just the moves that were worked out, which are the best possible. The two about money also suppose that the file's intervals stand for the whole month, and that the rest of a full link's overflow reaches the upstream. src/real_traffic.stet defines what would really happen.

## What's checked on every run
That a block from the Go code is no longer than its family's addresses, and has no bits set past its length. The program panics otherwise. The proofs take the Go code's word for a block's family, address and length.

## What's only tested
- **From the files to the output.** Generated files and options go through the whole command, and every line of the ledger and the summary is compared with a slow model's (src/plain_study.tests). These have up to 3 offers, 6 intervals and 16 rows of both families, with and without `--steer` and `--have`. With the examples, that's all that checks reading the files and options, turning capacities into bytes and bytes into rates, finding today's row, the exact savings with `--have`, the unsure blocks' peak Mbps, which block the file mentions first and how it's spelled, the order of equal costs, showing the commit as the billed rate, the warning of skipped intervals, the wording and order of the opening lines and their names, the line with what you may pay today, the line that explains overfull, and printing.
- **The Go code,** on generated blocks of every length in both families, its refusal of mixed forms, and the block that it advises instead.
- That both estimates are the real cost if single addresses are measured. Otherwise they're only bounds, which the real cost can't always reach.
- That `--have` keeps the rows in the same order.
- That wrong rows and options are refused, by examples and damaged files.
- That columns are found in any order and spacing.
- That deeply nested or repeated routes don't multiply the memory that's needed.
- That the ledger's warnings come before its CSV.
- That the search for what to steer ends, and quickly. Its answers are also compared with a library's maximum flow, with up to 12 offers.
- A whole month with 12 offers, through the built program, with `--steer`, with `--have` and with neither.

NOTES.md has the assumptions behind the estimates.
