# Which Peering Pays Off

This command helps a small fiber provider decide which direct connections to other networks are worth buying.

The provider pays an **upstream**, which is a larger network that reaches the whole internet. The upstream measures the traffic in short intervals, ignores the busiest few, and bills the month at the highest rate that's left. That's usually the 95th percentile.

An **offer** is a direct connection that the provider could buy, such as a port at an exchange or a link to a video service. It has a monthly price and a capacity, and only reaches the **blocks** of addresses that the other network advertises on it. Offers often reach the same addresses, so their savings can't just be added up.

The command takes the traffic that you've measured, and routes it again under every combination of the offers. It prints what each combination would cost a month, how much of the peak traffic each connection would carry, and which traffic it can't assign confidently.

## The files to prepare
You need three CSV files, and sample/ has an example of each. A file's first line names its columns, which may be in any order.

| File | Columns | Each row is | Example |
|-|-|-|-|
| OFFERS | `name,monthly_price,capacity_mbps` | An offer, with its price in reais and its capacity in whole Mbps. | `video,900.00,3000` |
| ROUTES | `link,block` | An IPv4 or IPv6 block that the named offer advertises, or that `upstream` does. | `video,198.51.100.0/24` |
| TRAFFIC | `interval,block,bytes` | The bytes that you measured for a remote block, in the interval that starts at an RFC 3339 time. | `2026-11-03T20:05:00-03:00,198.51.100.0/24,3750000000` |

Each address goes to the link that advertises the most specific block for it. The upstream reaches everything without being listed. But if your routers take its full table, list that too, since its more specific blocks win.

## Running it
Building needs Go 1.23 or later and a C compiler, since the blocks are parsed by Go's net/netip (src/netip.go). Keep the folder peering.foreign beside the program. These commands build it, and run it on the sample's day of hourly traffic, with an upstream that charges R$ 1.50 for each Mbps:

    stet build -o tmp/peering
    tmp/peering sample/offers.csv sample/routes.csv sample/traffic.csv --price 1.50 --interval-seconds 3600

```
24 intervals of 3600 s, starting from 2026-11-03T03:00:00Z to 2026-11-04T02:00:00Z

Monthly cost in R$, cheapest first, with the upstream billed at percentile 95
offers                billed Mbps  upstream     fees    total  sure saving  at most  overfull
exchange+video             2208.0   3312.00  2100.00  5412.00      3228.00  3588.00         0
video                      3264.0   4896.00   900.00  5796.00      2844.00  2844.00         0
exchange+video+cloud       2208.0   3312.00  2850.00  6162.00      2478.00  3846.00         0
video+cloud                3264.0   4896.00  1650.00  6546.00      2094.00  3102.00         0
exchange                   3760.0   5640.00  1200.00  6840.00      1800.00  1800.00        13
exchange+cloud             3760.0   5640.00  1950.00  7590.00      1050.00  2058.00        13
none                       5760.0   8640.00     0.00  8640.00         0.00     0.00         0
cloud                      5760.0   8640.00   750.00  9390.00      -750.00   258.00         0
Overfull counts the intervals in which an offer may get more than its capacity. Routers drop the excess unless you steer it to the upstream.

Peak traffic in Mbps, averaged over the 2 busiest intervals
offers                exchange   video  cloud  upstream  overflow  unsure   total
exchange+video          1078.0  2548.0    0.0    2009.0       0.0   245.0  5880.0
video                      0.0  2548.0    0.0    3332.0       0.0     0.0  5880.0
exchange+video+cloud    1078.0  2548.0    0.0    1323.0       0.0   931.0  5880.0
video+cloud                0.0  2548.0    0.0    2646.0       0.0   686.0  5880.0
exchange                2000.0     0.0    0.0    2009.0    1626.0   245.0  5880.0
exchange+cloud          2000.0     0.0    0.0    1323.0    1626.0   931.0  5880.0
none                       0.0     0.0    0.0    5880.0       0.0     0.0  5880.0
cloud                      0.0     0.0    0.0    5194.0       0.0   686.0  5880.0

Unsure blocks, which at least one combination splits between links
block            may go to           peak Mbps  own peak Mbps
203.0.113.0/24   cloud, upstream         686.0          672.0
198.18.192.0/18  exchange, upstream      245.0          240.0
```

Here the cheapest choice is to buy the exchange and the video link, which saves at least R$ 3,228 a month.

| Option | Meaning | Default |
|-|-|-|
| `--price REAIS` | The upstream's monthly price for each Mbps | required |
| `--commit MBPS` | The least rate that it bills | 0 |
| `--percentile N` | The percentile of the intervals that it bills | 95 |
| `--interval-seconds N` | The length of each interval | 300 |
| `--unsure N` | How many unsure blocks to list | 20 |
| `--have NAMES` | The offers that you've already bought, joined by `+`, as in `exchange+video` | |
| `--steer NAMES` | The offers whose overflow can be moved to other offers, joined by `+`, as in `video+search` | |
| `--ledger` | Print CSV instead, with the exact bytes on each link for every combination and interval. Any warnings then go to standard error, before the CSV | |

It exits with 1 for wrong data, 2 for a wrong option or a file that can't be read, and 3 if output was lost. A closed pipe ends it with 141.

## Reading the report
The first table has the cost of each combination, and `none` is the one with no offers.
- **Billed Mbps** is the upstream's rate at the percentile, or the commit if that's more.
- The **total** is the upstream's charge for that rate, plus the offers' fees.
- The total and the **sure saving** suppose that the upstream carries all of the **unsure** traffic. That's the traffic of any measured block that the routes split between links, since nobody knows which part of the block it was in. Measuring those blocks in smaller parts settles it.
- **At most** is a ceiling on the saving, if the unsure traffic used the spare room of the offers that may get it.
- **Overfull** counts the intervals, out of all those in the file, in which some offer may get more than its capacity. An offer may get its sure traffic, plus all the unsure traffic that may go to it. Check this count before you buy, since the second table only averages the busiest intervals.

The second table shows where the **peak traffic** would go. That's the average over the busiest intervals, which are those at or above the level that's billed with no offers. **Overflow** is routed to an offer that has no room for it, and is billed as upstream traffic.

The third table lists the unsure blocks. **Peak Mbps** is a block's average over those same intervals. Its **own peak** is its own rate at the billed percentile, over all the file's intervals. That can set the bill once an offer has emptied the busiest ones, so the list is ordered by the greater of each block's two rates.

### Warnings
The summary's first line gives the period that was measured. These warnings follow it, in this order. They change no figure, and the exit code stays 0.
- **The file skips intervals,** which the estimates leave out.
- **No routes are listed for an offer.** It then seems to carry nothing, so another offer may seem to save what it already carries.
- **Traffic rows overlap,** since an interval has two rows for one block, or one block inside another. They're added up, so if you measure a block in parts, remove its old rows. The warning names a block and an interval to look at.

If two offers advertise exactly the same block, the one that's listed first in OFFERS wins it, and that alone can decide a saving. The summary's opening lines then end with those offers, in **the order in which your routers have to prefer them.** If they prefer another, list the offers in that order.

## Starting from what you have
With `--have`, the two tables of combinations and the ledger list only those that include the named offers. The savings are measured against what you pay today, with just those offers and after any steering. Every other figure is as it is without `--have`. If you add `--have exchange` to the command above, the costs are:

```
offers                billed Mbps  upstream     fees    total  sure saving  at most  overfull
exchange+video             2208.0   3312.00  2100.00  5412.00      1428.00  1788.00         0
exchange+video+cloud       2208.0   3312.00  2850.00  6162.00       678.00  2046.00         0
exchange                   3760.0   5640.00  1200.00  6840.00         0.00     0.00        13
exchange+cloud             3760.0   5640.00  1950.00  7590.00      -750.00   258.00        13
```

If the offers that you have split a block, they may carry it already, and you may pay less than today's total. The sure saving is then measured from the least that you may pay, and "at most" from today's total. A line under the cost table gives both ends.

## Steering
Some networks can send the traffic that doesn't fit on their own link through another of your connections, which is called steering. With `--steer`, a named offer's overflow moves into the spare room of its blocks' **fallbacks**. Those are the other bought offers that would win every address of the block if bought alone. As much moves as can, and the offers that are listed first receive first. Unsure traffic never moves, and no room is kept for it.

The figures are then all after steering, so an offer's column includes what it receives, and overflow is what's left. There are two more columns:
- **From steering** is the combination's total without `--steer`, less its total with it.
- **Steered,** in the peak table and the ledger, is the traffic that moved. The offers' columns already count it.

## Limits
Up to 12 offers are compared, and more are refused.

The program can't tell that you made these mistakes in the files:
- **A file that's cut short goes unnoticed** if what's left is valid, even when the cut is inside its last number. If the start or the end of the month is missing, only the dates in the report's first line show it.
- **Rows are added up whatever an extra column says.** With a column for the direction, inbound and outbound traffic are billed as their sum, so give just the direction that's billed.
- **Missing routes go unnoticed, including the upstream's,** unless an offer has none at all. They can make a saving look sure when it isn't.

The estimates suppose these things:
- Traffic follows the routes.
- The file's intervals stand for the whole month, however many there are.
- A full link's overflow reaches the upstream, unless it's steered to another offer. Routers drop it if you don't arrange that, so the cheapest row can be one that loses traffic.
- Steering makes just the moves that were worked out, which are the best possible.

Some figures say less than they may seem to:
- The total and the best case behind "at most" are only bounds, which the real cost can't always reach.
- With `--have`, the sure saving can be less than the difference between two totals, if the offers that you have split a block. That goes even for a new offer that has nothing to do with the block. Measuring the block in smaller parts settles it.
- "From steering" isn't a sure saving, since unsure traffic may already fill the room that it counts on.
- Overfull looks at each interval as a whole, so a shorter burst may still fill a link.

Each offer doubles the number of combinations. These runs were of a month of five-minute totals for 2,000 blocks, on four cores:

| Routes | Offers and options | Time | Memory |
|-|-|-|-|
| A million | 5 offers | 11 seconds | 1.1 GB |
| A million | 12 offers | 97 seconds | 1.1 GB |
| Each offer has a random half of the blocks | 12 offers | 1 minute | |
| The same | 12 offers, all named by `--steer` | 3 minutes | 500 MB |
| The same | The same with `--ledger`, which printed 6 GB | 3.5 minutes | |

## What's proved
These hold for any routes, traffic, contract and combination, from when the files have been read until the figures are handed to the report. They're about the runs that give an answer. That a valid input gets one is only tested.

Where the traffic goes:
- **Nothing is lost or counted twice.** In every interval, the offers' bytes and the upstream, overflow and unsure bytes add up exactly to the traffic rows. Every row counts, so if you list both a block and its parts, their traffic is in there twice.
- **The most specific block wins,** among the routes of the address's own family that the upstream or a bought offer advertises. A tie goes to the offer that's listed first, and the upstream comes last.
- **A measured block is sure exactly when one link wins all of its addresses.** The unsure blocks are just those that some combination splits, each with the links that get a part.
- **An offer carries its sure traffic, up to its capacity, and nothing else but what's steered to it.** It carries nothing from a block that it only partly covers, and nothing at all unless it's bought.
- **The peak traffic is that of the busiest intervals,** which are those at or above the level that's billed with no offers. Each column has just its own bytes from them.

The cost table:
- **Each combination that includes all the offers that you have is listed once, and no other is.** The lowest total comes first. Those offers change none of a row's figures but its two savings.
- **The total is exactly the bought offers' prices plus the upstream's charge** for what no offer surely carries. The **best case,** which "at most" comes from, is the same once each offer has filled its spare room with unsure traffic that it may get.
- **The charge is for the lowest rate that the percentile's share of the intervals stays within,** or for the commit if that's more. It's rounded half up to the centavo.
- **Overfull counts just the intervals in which a bought offer may get more than its capacity,** from its sure traffic after steering plus all of the unsure blocks that it has a part of.

Steering:
- **Only a named offer's overflow moves, and only into the spare room of a fallback,** which is bought and advertises the whole block. Blocks with the same offer and the same fallbacks shed no more than their bytes between them.
- **As much moves as those rules allow,** and the offers that are listed first receive as much as they can. The steered bytes are just those that moved.
- **Steering never raises a total or an overfull count,** and "from steering" is exactly the difference between the two totals.

What could mislead:
- **The offers without routes are just those that no route names.**
- **The offers that tie are just those that advertise exactly the same block as another offer.**
- **The intervals whose rows overlap are just those with two rows for one block, or one block inside another of its family.** The earliest is found, and the first measured block that repeats or contains another there.
- **An unsure block's own peak is the percentile of its own rows' bytes in each interval,** counting 0 for an interval without any.
- **The unsure blocks are ordered by the greater of their two rates,** unrounded, and then as they were read. Working out the other rate, `peak Mbps`, is only tested.

Counting the skipped intervals, and turning those answers into the report's lines, are only tested.

What would really happen, however each row's bytes are spread over the addresses of its block:
- **You'd pay no more than the total,** and no less than the best case.
- **You'd save no less than the sure saving, and no more than "at most",** over what you really pay today. If you have no offers, both are measured from the total of `none`.
- **If overfull is 0, no offer gets more than its capacity in any interval.** That's over the interval as a whole.

Those three rest on what the estimates suppose, which is listed under [Limits](#limits). src/real_traffic.stet defines what would really happen.

## What's checked on every run
The program checks that a block from the Go code is no longer than its family's addresses, and has no bits set past its length. It panics otherwise. The proofs take the Go code's word for a block's family, address and length.

## What's only tested
Generated files and options go through the whole command, and every line of the ledger and the summary is compared with a slow model's (src/plain_study.tests). These have up to 3 offers, 6 intervals and 16 rows of both families, with and without `--steer` and `--have`. That and the examples in src/command/ are all that checks these jobs:
- **Reading.** The files and options are read, and capacities are turned into bytes. Each block keeps the place and the spelling of its first mention.
- **The cost table.** Today's row is found, and the exact savings with `--have` are worked out. Equal costs are put in order, and the commit is shown as the billed rate if it's more.
- **Rates.** Bytes are turned into Mbps, and each unsure block's peak Mbps is worked out.
- **The lines around the tables.** Skipped intervals are counted. The opening lines have the right words, names and order, and so do the lines about what you may pay today and about overfull.
- **Printing.** Each figure appears under its own heading.

Other tests check these things:
- The Go code reads generated blocks of every length in both families. It refuses mixed forms, and advises the right block instead.
- Both estimates are the real cost if single addresses are measured.
- `--have` keeps the rows in the same order.
- Wrong rows, wrong options and reserved names are refused, and a damaged file gives a report or a refusal.
- Columns are found in any order and spacing.
- Deeply nested or repeated routes don't multiply the memory that's needed.
- The ledger's warnings come before its CSV.
- The search for what to steer ends, and quickly. Its answers are also compared with a library's maximum flow, with up to 12 offers.
- The built program gets through a whole month with 12 offers, with `--steer`, with `--have` and with neither.

## Where the code is
src/main.stet reads the files through src/inputs.stet, and hands a study to src/report.stet. The study's four jobs are in src/study/. The terms of the larger claims are in the files whose names end in `_rules`, and their lemmas are in src/proofs/. The tests of the whole command are in src/command/, with a file for each subject.

NOTES.md has the rules that must always hold, and the finer ones that this page leaves out.
