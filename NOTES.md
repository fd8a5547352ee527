# Notes

## Open questions
None.

## Rules that must always hold
1. In every interval, the traffic across all links adds up exactly to what I measured. Nothing is lost, and overlapping offers never count it twice.
2. The most specific advertised block wins. With `--steer`, it still decides whose traffic it is.
3. A measured block that an offer only partly covers is never counted as a sure saving. That goes for an offer that I already have, too.
4. No connection carries more than its capacity, and one that I don't buy carries nothing.
5. IPv4 and IPv6 are never mistaken for each other, and a block that mixes their forms is refused.
6. Wherever the traffic really is inside its measured blocks, I'd pay no more than the monthly cost that's shown.
7. If a combination shows 0 under `overfull`, none of its offers gets more than its capacity in any interval, wherever the traffic really is inside its measured blocks.
8. Steering moves only a named offer's overflow, and only into the spare room of a bought offer that advertises the whole block.
9. Steering never raises a combination's total or its overfull count.
10. With steering, rules 1, 6 and 7 hold of the traffic once it has moved.
11. Each combination that includes all the offers that I have is listed once, and no other is.
12. Apart from its two savings, a row's figures are the same with `--have` as without it.
13. Each warning or explaining line appears exactly when its rule says so, and changes no figure, order, refusal or exit code.

## Other rules
- The upstream bills a percentile of the intervals, the 95th by default.
- There's one direction, and traffic is taken to follow the advertised routes.
- A block that a combination splits is unsure, even if its offers cover all of it between them. So adding an offer can lower the sure saving by more than its price.
- Repeated and nested traffic rows add up, and get a warning if they're in the same interval and family, whatever their spelling or bytes. It counts those intervals, and names the earliest, in UTC. Of the blocks that repeat or contain another there, it names the one that the whole file mentions first, as first spelled.
- Up to 12 offers are compared, and more are refused. Their names are compared byte for byte, so two may look alike.
- Traffic above an offer's capacity is overflow. What `--steer` doesn't move to another offer is priced as upstream traffic.
- `overfull` counts the intervals, out of all those in the file, in which some bought offer may get more bytes than its capacity. An offer may get its sure traffic, less what it sheds or plus what it receives by steering, plus all the traffic of the blocks that the combination splits and sends partly to it. Exactly full isn't overfull, and an interval counts once. If any count is above 0, a line under the table explains it. It affects no cost, nor the order of the rows.
- "Billed Mbps" is the rate at the percentile or the commit, whichever is more. The commit has no part in the peak table, or in which intervals are the busiest.
- If links advertise the same block, the offer that's listed first wins, and the upstream comes last. The last of the summary's opening lines names, in the file's order, each offer that advertises exactly the same block as another offer, measured or not, whatever I already have. The upstream doesn't count, and the ledger doesn't print that line.
- A measured block is sure if several of one offer's smaller blocks cover it between them.
- A block is refused if it's IPv4 mapped into IPv6, is IPv6 with a dotted part, has bits set past its length, has a zone or has no length.
- Any wrong row stops the run, including a route for an offer that isn't listed. Extra columns, repeats of a route, and spaces around cells and column names are ignored.
- Cells are separated by commas, and prices have a decimal point. An offer's price has at most two decimals, so that 1.500 isn't taken for R$ 1.50. Capacities are whole Mbps.
- An offer's name is unique, has no + or control character, and isn't none, offers, interval, upstream, overflow, unsure or total. With `--steer` it isn't steered either, which is wrong data (exit 1) like the others.
- Traffic rows may be in any order and time zone. Intervals that overlap are refused.
- The intervals in the file stand for one month, however many there are. One with no rows is left out, not taken as zero, and the summary warns of it.
- An offer with no routes at all gets a warning, whether or not I have it. One route is enough, even for a block that isn't measured. One line names them all, in the file's order.
- Each warning is printed once. `--ledger` prints the same lines in the same order, on standard error, before the CSV, and still exits with 0.
- The percentile is by nearest rank, and is taken afresh for each combination. The charge is rounded once, half up, to the centavo.
- Peak traffic is the average over the intervals at or above the level that's billed with no offers. Each rate is rounded by itself, so a row may seem a little off. The ledger is exact.
- An unsure block's own peak is by the same percentile, over all the file's intervals. Its rows in an interval add up, those of blocks inside it don't count, and an interval without any counts as 0. The commit has no part in it.
- Unsure blocks are ordered by the greater of their two rates, before rounding, highest first. A tie goes to the block that the file mentions first, and `--unsure N` keeps the first N.
- Combinations that cost the same are listed with the fewest offers first.

### With `--steer NAMES`
- NAMES are offers' names joined by `+`, in any order, and compared byte for byte. One that's empty, repeated or not an offer's is named on standard error, with nothing on standard output and exit 2. If the option is given twice, the last counts, as with the others.
- Each offer first carries its own sure traffic, up to its capacity. A named offer may shed up to its overflow, from any of its sure blocks, into the spare room of those blocks' fallbacks. A block sheds no more than its bytes, divided in any amounts.
- A block's fallback is any other bought offer, named or not, that would win every address of it if bought alone.
- In each interval of each combination, as many bytes move as these rules allow. Where that leaves a choice, the offer that's listed first receives as much as it can, then the second, and so on, however specific their blocks are.
- Nothing moves twice, and no offer sheds its own traffic to make room for another's. Unsure traffic never moves, and no room is kept for it, so "at most" gives it only the room that's left.
- Billed Mbps, costs, savings and the order of the rows are after steering. `from steering` is the combination's total without `--steer`, less its total with it. Steering has no part in which intervals are the busiest, or which blocks are unsure.
- In the peak table and the ledger, an offer's column includes what it receives, `overflow` is what's left, and `steered`, after `total`, is what moved.
- The new columns, and the summary's line that names the offers in the file's order, appear even if nothing moves. The ledger doesn't print that line.

### With `--have NAMES`
- NAMES are read and refused as for `--steer`, and the last `--have` counts. The offers stay in the files, and count towards the limit of 12.
- The two tables and the ledger keep their order, and a row's name and fees include the offers that I have.
- `sure saving` is the least that I may pay today, with just those offers, less the row's total. `at most` is today's total less the least that the row may cost. Both are after any steering, and both are 0 in today's own row.
- Whenever that least is below today's total, a line gives both, right under the cost table and above any line about overfull, even if today's is the only row.
- `Already connected to NAMES`, in the file's order, comes after the summary's first line and any warning, and before the line about steering. The ledger doesn't print it.
- Only the rows that are listed decide whether the line that explains overfull appears.
- The busiest intervals and the unsure blocks still come from all the combinations, listed or not.
