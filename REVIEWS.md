# Reviews

## 2027-01-08, after `--have` (0f3704c)
**No bug found.**

### What I tried, all through the built program
- 2,000 random cases against a separate model, with up to 6 offers, both families, the ends of the address space, ties, commits and time zones. Every figure of the summary and the ledger matched. Traffic was steered in 420 of them, and today's cost under `--have` was a range in 214.
- About 140 odd inputs: Brazilian numbers, the largest numbers, mixed address forms, odd times and names, quotes, encodings, line endings and wrong options. None panicked.
- Pipes, links, swapped files, the ledger as input, a full disk, and a traffic file that was replaced or emptied while being read. Each gave the right answer or a refusal.
- 12 offers against 1.9 million routes. A month took 27 s and 1.5 GB with 200 blocks and two `/0` rows, and 76 s with 200,000 blocks, 200 in each interval. A day with all 12 steered took 35 s.

### Gaps for the owner to decide
All but the last are as NOTES.md says, but each could mislead a purchase. The worst is first. Each example has one interval and `--price 2`, and each offer costs R$ 50, with room for 1,000 Mbps unless it says otherwise.

1. **With `--have`, an unrelated unsure block can make a certain gain look like a possible loss.** `ix` advertises 10.0.0.0/9 and `video` 20.0.0.0/8. The traffic is 800 Mbps for 10.0.0.0/8 and 400 for 20.0.0.0/8. Wherever it really is, adding `video` saves exactly R$ 750. `--have ix` shows a sure saving of -850.00 and at most 2350.00, and the report doesn't say why. This is NOTES.md's open question.
2. **A block that two offers cover between them is billed as if neither carried it.** `ix` advertises 10.0.0.0/8 and `video` 10.0.0.0/9, and the traffic is 800 Mbps for 10.0.0.0/8. With both, the upstream can get none of it, so the bill is R$ 100. The total shown is 1700.00, and the rows are ordered by that.
3. **"From steering" isn't a sure saving, and has no range.** `video` advertises 20.0.0.0/8, and `ix` 20.0.0.0/7 and 10.0.0.0/9. Each has room for 100 Mbps. The traffic is 200 Mbps for 20.0.0.0/8 and 100 for 10.0.0.0/8. `--steer video` shows 200.00 from steering for the pair. If those 100 Mbps are really in 10.0.0.0/9, `ix` is already full, and steering saves nothing. The row does show 1 under overfull.
4. **Nested or repeated traffic rows add up with no warning.** README.md advises measuring an unsure block in smaller parts. If 10.0.0.0/8 at 800 Mbps is left in beside its two halves at 400 each, `none` is billed for 1,600 Mbps. Rows that are pasted twice double it too.
5. **The cheapest row can be one that drops traffic.** With room for 100 Mbps and 800 routed to it, `ix` comes first, with a sure saving of 150.00 that supposes the other 700 reach the upstream. The overfull count and its line do warn of it.
6. **A file that's cut off in its last number is accepted.** A last row that ends in `3000000`, with no line break, in place of `3000000000` turned a saving of 110.00 into -49.84. That's still valid CSV, so only the missing line break could give it away.
