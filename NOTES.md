# Notes

## Open questions
SPEC.md is silent on these. Each has the answer that the program gives today.

- **What are "busy hours"?** The usual contract: the upstream bills the 95th percentile of the intervals' rates. The percentile is an option.
- **Which direction is the traffic?** The one that's billed, as a single series. Traffic from a block is assumed to arrive on the link that traffic to it would leave by, though the other network decides that.
- **Is a block that's split between two offers a sure saving?** No, even if together they cover all of it, or one does alone. Nobody knows which link's capacity it would use. So adding an offer can lower the sure saving by more than its price.
- **Where does traffic above a link's capacity go?** Back to the upstream, and never to another offer. Real routers don't do that unaided, so it's shown apart, as overflow.
- **Do overlapping traffic rows count the same bytes?** No. Each row is separate traffic, anywhere in its block, so repeated and nested rows add up.
- **How many is "a few" offers?** Up to 12, which is 4,096 combinations. More are refused, since each one doubles the work and the report.
- **Should "billed Mbps" include the commit?** It doesn't. It's the traffic at the percentile, so it can show 85 beside the charge for a commit of 200.
- **Should the ledger warn of skipped intervals?** It doesn't. Only the summary's warning shows that --interval-seconds is too short, which makes every capacity too small.

## Rules that must always hold
1. In every interval, the traffic across all links adds up exactly to what I measured. Nothing is lost, and overlapping offers never count it twice.
2. The most specific advertised block wins.
3. A measured block that an offer only partly covers is never counted as a sure saving.
4. No connection carries more than its capacity, and one that I don't buy carries nothing.
5. IPv4 and IPv6 are never mistaken for each other, and a block that mixes their forms is refused.
6. Wherever the traffic really is inside its measured blocks, I'd pay no more than the monthly cost that's shown.

## Other rules
- If links advertise the same block, the offer that's listed first wins, and the upstream comes last.
- A measured block is sure if several of one offer's smaller blocks cover it between them.
- A block is refused if it's IPv4 mapped into IPv6, is IPv6 with a dotted part, has bits set past its length, has a zone or has no length.
- Any wrong row stops the run, including a route for an offer that isn't listed. Extra columns, repeats of a route, and spaces around cells and column names are ignored.
- Cells are separated by commas, and prices have a decimal point. An offer's price has at most two decimals, so that 1.500 isn't taken for R$ 1.50. Capacities are whole Mbps.
- An offer's name is unique, has no + or control character, and isn't none, offers, interval, upstream, overflow, unsure or total. Names are compared byte for byte, so two may look alike.
- Traffic rows may be in any order and time zone. Intervals that overlap are refused.
- The intervals in the file stand for one month, however many there are. One with no rows is left out, not taken as zero, and the summary warns of it.
- The percentile is by nearest rank, and is taken afresh for each combination. The charge is rounded once, half up, to the centavo.
- Peak traffic is the average over the intervals at or above the level that's billed with no offers. Each rate is rounded by itself, so a row may seem a little off. The ledger is exact.
- Combinations that cost the same are listed with the fewest offers first.
