# Notes

## Rules that must always hold
1. In every interval, with or without steering, the traffic across all links adds up exactly to what I measured. Nothing is lost, and overlapping offers never count it twice.
2. The most specific advertised block wins. With `--steer`, it still decides whose traffic it is.
3. A measured block that an offer only partly covers is never counted as a sure saving. That goes for an offer that I already have, too.
4. No connection carries more than its capacity, and one that I don't buy carries nothing.
5. IPv4 and IPv6 are never mistaken for each other, and a block that mixes their forms is refused.
6. Wherever the traffic really is inside its measured blocks, and after any steering, I'd pay no more than the monthly cost that's shown.
7. If a combination shows 0 under `overfull`, none of its offers gets more than its capacity in any interval, wherever the traffic really is inside its measured blocks, and after any steering.
8. Steering moves only a named offer's overflow, and only into the spare room of a bought offer that advertises the whole block. It never raises a combination's total or its overfull count.
9. Each combination that includes all the offers that I have is listed once, and no other is. Apart from its two savings, a row's figures are the same with `--have` as without it.
10. Each warning or explaining line appears exactly when its rule says so, and changes no figure, order, refusal or exit code.

## Other rules
These add to what SPEC.md and README.md say.

### The files
- Any wrong row stops the run, including a route for an offer that isn't listed. Extra columns, repeats of a route, and spaces around cells and column names are ignored.
- Cells are separated by commas, and prices have a decimal point. An offer's price has at most two decimals, so that 1.500 isn't taken for R$ 1.50.
- An offer's name is unique, has no + or control character, and isn't none, offers, interval, upstream, overflow, unsure or total. With `--steer` it isn't steered either, which is wrong data (exit 1) like the others.
- Names are compared byte for byte, so two may look alike.
- A block is refused if it's IPv4 mapped into IPv6, is IPv6 with a dotted part, has bits set past its length, has a zone or has no length.
- Traffic rows may be in any order and time zone. Intervals that overlap in time are refused.

### The figures
- A block that a combination splits is unsure, even if its offers cover all of it between them. So adding an offer can lower the sure saving by more than its price.
- The percentile is taken afresh for each combination, after any steering.
- The commit has no part in the peak table, in which intervals are the busiest, or in a block's own peak.
- Each rate is rounded by itself, so a row of the peak table may seem a little off.
- Combinations that cost the same are listed with the fewest offers first. The overfull count affects no cost, nor the order.

### The lines around the tables
- The summary opens with the period, any warnings, `Already connected to`, `Steering the overflow of` and the offers that tie, in that order. Each is one line, and names its offers in the file's order. The ledger prints only the warnings.
- An offer with no routes is warned of, and offers that tie are named, whether or not I have them. A route counts for both, even if its block isn't measured.
- Rows that repeat or nest get their warning whatever their spelling or bytes. It counts those intervals, and names the earliest in UTC, with the block as the file first spelled it.
- Right under the cost table, a line gives what I may pay today whenever the least is below today's total, even if today's is the only row. Below that, a line explains overfull if any listed row's count is above 0.

### `--have` and `--steer`
- NAMES may be in any order. One that's empty, repeated or not an offer's is named on standard error, with nothing on standard output and exit 2. If any option is given twice, the last counts.
- Neither option changes which intervals are the busiest, or which blocks are unsure. Those still come from all the combinations, listed or not.
- The offers that I have stay in the files and count towards the limit of 12, and a row's name and fees include them. Both savings are 0 in today's own row.
- A named offer may shed from any of its sure blocks, in any amounts, to fallbacks that are named or not. How specific their blocks are doesn't decide which receives first.
- Nothing moves twice, and no offer sheds its own traffic to make room for another's. "At most" gives unsure traffic only the room that steering leaves.
- The columns and the line for steering appear even if nothing moves. `steered` comes after `total`.
