# Reviews

## 2027-01-08, after `--have` (0f3704c)
**No bug found.**

### What I tried, all through the built program
- 2,000 random cases against a separate model, with up to 6 offers, both families, the ends of the address space, ties, commits and time zones. Every figure of the summary and the ledger matched. Traffic was steered in 420 of them, and today's cost under `--have` was a range in 214.
- About 140 odd inputs: Brazilian numbers, the largest numbers, mixed address forms, odd times and names, quotes, encodings, line endings and wrong options. None panicked.
- Pipes, links, swapped files, the ledger as input, a full disk, and a traffic file that was replaced or emptied while being read. Each gave the right answer or a refusal.
- 12 offers against 1.9 million routes. A month took 27 s and 1.5 GB with 200 blocks and two `/0` rows, and 76 s with 200,000 blocks, 200 in each interval. A day with all 12 steered took 35 s.

### Gaps for the owner to decide
All but the last are as NOTES.md says, but each could mislead a purchase. The worst is first. Each example has one interval and `--price 2`, and each offer costs R$ 50, with room for 1,000 Mbps unless it says otherwise.

1. **With `--have`, an unrelated unsure block can make a certain gain look like a possible loss.** `ix` advertises 10.0.0.0/9 and `video` 20.0.0.0/8. The traffic is 800 Mbps for 10.0.0.0/8 and 400 for 20.0.0.0/8. Wherever it really is, adding `video` saves exactly R$ 750. `--have ix` shows a sure saving of -850.00 and at most 2350.00, and the report doesn't say why. This is NOTES.md's open question.
2. **A block that two offers cover between them is billed as if neither carried it.** `ix` advertises 10.0.0.0/8 and `video` 10.0.0.0/9, and the traffic is 800 Mbps for 10.0.0.0/8. With both, the upstream can get none of it, so the bill is R$ 100. The total shown is 1700.00, and the rows are ordered by that.
3. **"From steering" isn't a sure saving, and has no range.** `video` advertises 20.0.0.0/8, and `ix` 20.0.0.0/7 and 10.0.0.0/9. Each has room for 100 Mbps. The traffic is 200 Mbps for 20.0.0.0/8 and 100 for 10.0.0.0/8. `--steer video` shows 200.00 from steering for the pair. If those 100 Mbps are really in 10.0.0.0/9, `ix` is already full, and steering saves nothing. The row does show 1 under overfull.
4. **Nested or repeated traffic rows add up with no warning.** README.md advises measuring an unsure block in smaller parts. If 10.0.0.0/8 at 800 Mbps is left in beside its two halves at 400 each, `none` is billed for 1,600 Mbps. Rows that are pasted twice double it too.
5. **The cheapest row can be one that drops traffic.** With room for 100 Mbps and 800 routed to it, `ix` comes first, with a sure saving of 150.00 that supposes the other 700 reach the upstream. The overfull count and its line do warn of it.
6. **A file that's cut off in its last number is accepted.** A last row that ends in `3000000`, with no line break, in place of `3000000000` turned a saving of 110.00 into -49.84. That's still valid CSV, so only the missing line break could give it away.

## 2027-01-08, a second look at the same code (0b14a25)
**No bug found.**

### What I tried, all through the built program
- 400 random cases with 7 to 12 offers, against a new model, with up to 101 intervals of a second to a day, many equal costs, and IPv6 routes on both sides of /64. The three tables, their order and the ledger's rows all matched. 99 cases had 12 offers, 144 steered some traffic, and 195 used `--have`.
- About 100 odd files and options: bare CRs, notes that span lines, headings that look alike, joined files, an 80 MB line, names that look like formulas or options, leap seconds and the years 1 and 9999. None panicked.
- The program run through a link, from the PATH, without its Go folder, with no environment, on one core, with closed streams, from a pipe that stalls, and 40 times at once. Each gave an answer or a clear refusal.
- 12 overlapping offers against 2.3 million routes shaped like a full table, in both families. A month with 800,000 different /24s took 134 s and 0.9 GB, or 264 s with all 12 steered. A table of 4.2 million routes ran past my limit of 100 s in four runs of five.

### More gaps for the owner to decide
None breaks a rule in NOTES.md, and the six above still stand. The worst is first. The examples have the same defaults as those above, and the traffic is 800 Mbps for 10.0.0.0/8 unless they say otherwise.

7. **The order of the offers' file can decide a "sure" saving.** `ix`, with room for 100 Mbps, and `video` both advertise 10.0.0.0/8. With `--have ix`, adding `video` surely saves 1350.00 if it's listed first, and -50.00 if it's listed second. The report doesn't say that a tie decided it, or that the routers have to prefer the same link.
8. **Routes that are left out give a sure saving, with no warning.** `video` advertises 10.0.0.0/8. So does `ix`, which is listed first, but its rows are missing from the routes' file. `--have ix` shows that `video` surely saves 1550.00, where it really saves -50.00. An offer with no routes at all could be warned of. Leaving out the upstream's two /9s turns a lone offer's -50.00 into 1550.00 too.
9. **The unsure block that matters can come last, with a peak of 0.0.** `ix` advertises 10.0.0.0/8, and `video` 20.0.0.0/9 and 30.0.0.0/9. One interval has 900 Mbps for 10.0.0.0/8 and 1 for 30.0.0.0/8, and the next has 800 for 20.0.0.0/8. With `--have ix`, the second sets the bill, and its block is why `video` saves anywhere from -50.00 to 1550.00. But the peak is that of `none`, so the list shows that block at 0.0, under the one at 1.0. With 20 such others, it wouldn't be listed.
10. **Part of a month gets no warning, if the start or the end is missing.** Cut to its first 12 hours, the sample puts `exchange` first in place of `exchange+video`. Only the dates in the first line show it. A single day's total without `--interval-seconds` isn't warned of either, and 80 Mbps is billed as 23,040.
11. **An extra column can change what a row means.** With a `direction` column, 800 Mbps `in` and 200 `out` are billed as 1,000. Under `name,monthly_price,capacity_mbps,note`, the row `ix,50,90,1000`, with a decimal comma and no note, is R$ 50 for 90 Mbps. Two routes in a row whose notes are a ditto mark (`"`) are read as one, and the second is lost.
12. **An offer that can carry nothing can raise "at most".** `a` and `b` each advertise half of 10.0.0.0/8, and `c`, with no room, half of 20.0.0.0/8. Each /8 has 400 Mbps. `a+b` saves at most 700.00, and `a+b+c` shows 1450.00, though it can't save more than 650.00.
13. **The order of the routes' rows changes the time a lot.** One interval of 223 /8s, against the 2.3 million routes and 12 offers, took 43 s with the routes grouped by link, 70 s sorted by block, and 111 s shuffled. The output was the same.
