# Reviews

## 2027-01-07, after intersections (00188de)
I found no answer that leaves out the truth, and no wrong verdict. The three bugs below are small.

**What I tried,** from a separate program that imports the package:
- About 26,000 random chains of every builder, operation and dependence, with `with_mean`, `reduced`, `intersection` and `total`, beside exact fractions. They had unequal chances down to 1e-18, ties, missing limits, and values from 5e-324 to the largest float. Every chance, percentile, mean and tail average held the truth. No true description was refused, and each intersection was the same in both orders and within both boxes' percentiles and tail averages.
- About 24,000 more chains that state means at the very ends of a box's range, and intersect unrelated boxes. None panicked.
- The ticket's cases 2 and 7, a box of 100,000 samples, totals of up to 1,000 boxes, huge limits on steps, and the gaps that README.md and NOTES.md name.

### Bugs, worst first
1. **A large limit on steps makes `intersection` take minutes, or ends the program, even when the answer has one step.**
   - Input: `PBox.from_range(0.0, 1.0).intersection(PBox.from_range(0.0, 2.0), steps)`.
   - Right answer: the range 0 to 1, at once. `steps` is only the most that the mean may add, and here it adds none. `plus`, `total` and `reduced` return at once on these boxes with `Int.max_value()` steps, so a caller who passes one huge limit everywhere, to lose nothing, has no warning.
   - What it did: 13 s with 1,000,000 steps, and 125 s with 10,000,000. With `Int.max_value()`, the program stopped with "The program ran out of memory". So did `from_range(0.0, 1.0).with_mean(0.0, 1.0, steps)`.
2. **With a missing limit, the percentile at 1 or 0 ignores the mean.** The answer is true, but too wide.
   - Input: `PBox.from_mean(0.0, F64.infinity(), 5.0).percentile(1)`, or `highest_average(0)`.
   - Right answer: 5 to infinity. NOTES.md says that a percentile's range begins no lower than what's below it can average, and this box's own `lowest_average(1)` is 5 to 5.
   - What it did: 0 to infinity, with 200 steps and with 100,000. Likewise `from_mean(-F64.infinity(), 10.0, 5.0).percentile(0)` ends at 10, and should end at 5.
3. **A percentile that's given at a chance of 0 doesn't come back as the top of its range.** This too is true, but too wide.
   - Input: `PBox.from_percentiles(0.0, 10.0, [Percentile { chance: 0, value: 5.0 }]).percentile(0)`.
   - Right answer: a range that ends at 5. README.md says "A percentile that you gave comes back as the top of its range", and NOTES.md that the one at 0 is the least value that the quantity takes.
   - What it did: 5 to 10.

### For the owner to decide
These follow the written rules, but could hurt a user.
1. **When two sources disagree about a percentile, the more hopeful one decides the verdict, with no warning.** Take two boxes from 80 to 200, one with a 95th percentile of 100 and the other with one of 150. At a limit of 5%, the second leaves the risk of more than 100 undecided, at 5% to 100%. Their intersection isn't refused, and says exactly 5%, which is acceptable. It also gives the 95th percentile as 80 to 100. This is the second open question in NOTES.md. Real sources will seldom agree exactly, and `from_percentiles` refuses the same pair.
2. **A long independent total becomes very wide at the default steps.** Take a cost that's 1 to 100, with 1% for each whole number. For 200 of them, the chance of more than 12,000 is 0% to 27.37%, though it's really about 1 in 700,000. With 1,000 steps the upper bound is 0.035%. For 500 of them, the chance of more than 35,000 is 0% to 65.98%, which is wider than the 0% to 61.75% with no assumption at all. README.md gives the loss for one call, but doesn't say that it piles up in `total`.
3. **A true mean that's written in decimals can be refused.** With even chances of -100.1 and 100.3, `with_mean(0.1, 0.1)` fails with "the mean can't be 0.1 to 0.1, since it's 0.10000000000000142 to 0.10000000000000142". That follows from values being floats, which only NOTES.md says.
4. **README.md's costs for `:independent` are for equal chances.** Two boxes of 2,000 equally likely samples took 4 s and 310 MB. With unequal chances and overlapping ranges, they took 11 s and 1.1 GB. At that rate, the 8 GB in NOTES.md for 10,000 steps would be nearly 30 GB, which I didn't run.
