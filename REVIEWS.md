# Reviews

## 2027-01-07, after intersections (00188de)
I found no answer that leaves out the truth, and no wrong verdict. The three bugs below are small.

**What I tried,** from a separate program that imports the package:
- About 26,000 random chains of every builder, operation and dependence, with `with_mean`, `reduced`, `intersection` and `total`, beside exact fractions. They had unequal chances down to 1e-18, ties, missing limits, and values from 5e-324 to the largest float. Every chance, percentile, mean and tail average held the truth. No true description was refused, and each intersection was the same in both orders and within both boxes' percentiles and tail averages.
- About 24,000 more chains that state means at the very ends of a box's range, and intersect unrelated boxes. None panicked.
- The ticket's cases 2 and 7, a box of 100,000 samples, totals of up to 1,000 boxes, huge limits on steps, and the gaps that README.md and NOTES.md name.

### Bugs, worst first
1. **A large limit on steps makes `intersection` take minutes, or ends the program, even when the answer has one step.**
   - Input: `PBox.from_range(0.0, 1.0).intersection(PBox.from_range(0.0, 2.0), steps)`.
   - Right answer: the range 0 to 1, at once. `steps` is only the most that the mean may add, and here it adds none. `plus`, `total` and `reduced` return at once on these boxes with `Int.max_value()` steps, so a caller who passes one huge limit everywhere, to lose nothing, has no warning.
   - What it did: 13 s with 1,000,000 steps, and 125 s with 10,000,000. With `Int.max_value()`, the program stopped with "The program ran out of memory". So did `from_range(0.0, 1.0).with_mean(0.0, 1.0, steps)`.
2. **With a missing limit, the percentile at 1 or 0 ignores the mean.** The answer is true, but too wide.
   - Input: `PBox.from_mean(0.0, F64.infinity(), 5.0).percentile(1)`, or `highest_average(0)`.
   - Right answer: 5 to infinity. NOTES.md says that a percentile's range begins no lower than what's below it can average, and this box's own `lowest_average(1)` is 5 to 5.
   - What it did: 0 to infinity, with 200 steps and with 100,000. Likewise `from_mean(-F64.infinity(), 10.0, 5.0).percentile(0)` ends at 10, and should end at 5.
3. **A percentile that's given at a chance of 0 doesn't come back as the top of its range.** This too is true, but too wide.
   - Input: `PBox.from_percentiles(0.0, 10.0, [Percentile { chance: 0, value: 5.0 }]).percentile(0)`.
   - Right answer: a range that ends at 5. README.md says "A percentile that you gave comes back as the top of its range", and NOTES.md that the one at 0 is the least value that the quantity takes.
   - What it did: 5 to 10.

### For the owner to decide
These follow the written rules, but could hurt a user.
1. **When two sources disagree about a percentile, the more hopeful one decides the verdict, with no warning.** Take two boxes from 80 to 200, one with a 95th percentile of 100 and the other with one of 150. At a limit of 5%, the second leaves the risk of more than 100 undecided, at 5% to 100%. Their intersection isn't refused, and says exactly 5%, which is acceptable. It also gives the 95th percentile as 80 to 100. This is the second open question in NOTES.md. Real sources will seldom agree exactly, and `from_percentiles` refuses the same pair.
2. **A long independent total becomes very wide at the default steps.** Take a cost that's 1 to 100, with 1% for each whole number. For 200 of them, the chance of more than 12,000 is 0% to 27.37%, though it's really about 1 in 700,000. With 1,000 steps the upper bound is 0.035%. For 500 of them, the chance of more than 35,000 is 0% to 65.98%, which is wider than the 0% to 61.75% with no assumption at all. README.md gives the loss for one call, but doesn't say that it piles up in `total`.
3. **A true mean that's written in decimals can be refused.** With even chances of -100.1 and 100.3, `with_mean(0.1, 0.1)` fails with "the mean can't be 0.1 to 0.1, since it's 0.10000000000000142 to 0.10000000000000142". That follows from values being floats, which only NOTES.md says.
4. **README.md's costs for `:independent` are for equal chances.** Two boxes of 2,000 equally likely samples took 4 s and 310 MB. With unequal chances and overlapping ranges, they took 11 s and 1.1 GB. At that rate, the 8 GB in NOTES.md for 10,000 steps would be nearly 30 GB, which I didn't run.

## 2027-01-07, a second look (3bee9f0)
The review above asked whether the bounds hold the truth, so this one asks whether they're as tight and as fast as promised. I found three more bugs. Each gives a true answer, but too wide or too late. The code hasn't changed, so the findings above are still open.

**What I tried,** from separate programs that import the package:
- About 6,400 random sets of two to five boxes, with unequal chances, missing limits and stated means. I compared answers with each other: percentiles with tail averages, totals with chains of `plus` and with their items' tail averages, 200 steps with no limit, each dependence with `:unknown`, swapped operands, and printed bounds with exact ones. I also checked that `with_mean` and `intersection` only narrow, and `reduced` only widens. Nothing panicked, and nothing was off by more than the 1.5 steps that NOTES.md allows.
- Totals of up to 2,000 boxes with and without a stated mean, totals of up to 100,000 small boxes, 1,000 additions of zero, and huge limits on steps in totals that use a mean.
- Products of mixed signs whose best bounds can be worked out by hand.
- `stet release` of the package, and of a program with README.md's three examples, which print what it shows.

### Bugs, worst first
1. **Stating the items' mean can make a long independent total far wider, and lose its verdict.**
   - Input: a policy is 0 with a chance of 90%, and 900 to 1,000 with 10%. Ask `PBox.total(List.filled(500, box), :independent)` for its chance of more than 70,000, first with `box` as the policy, and then as `policy.with_mean(95.0, 95.0)`.
   - Right answer: no wider with the mean than without it, give or take a step. Without it, the chance is 0.006029% to 0.1775%, which is acceptable at a limit of 1%, and the 99th percentile ends at 66,000. Rule 8 says that stating a mean never widens any answer, and NOTES.md excuses only "about a step", in a chain of calls too. A step at that chance is under 0.1 of a point.
   - What it did: with the mean, 0.006029% to 15.83%, which is undecided. The 99th percentile ends at 233,785, and the most that the highest 5% can average goes from 64,261 to 107,835. The chance is the same from a chain of `plus`, and from `policy.intersection(PBox.from_mean(0.0, 1000.0, 95.0))`. With 300 policies, the 99th percentile's end already goes from 43,000 to 96,768. With 1,000 steps, the upper bound for 500 comes back to 0.2455%.
2. **With no assumption, `total` takes about a millisecond for each box, however little the box says.**
   - Input: `PBox.total(List.filled(100_000, PBox.from_range(1.0, 2.0)), :unknown)`, as for a large list of line items.
   - Right answer: 100,000 to 200,000, in one step and under a second. Calling `plus` on the same boxes in turn gives that in 0.06 s.
   - What it did: the same answer, in 95 s. 10,000 exact values took 10 s, and 20,000 ranges with `steps: 1000` took 100 s.
3. **A product of mixed signs isn't tight under `:independent` or `:perfect`, with any number of steps.** README.md lists tight bounds as tested for each operation, and names no exception.
   - Input: `PBox.from_range(-100.0, 100.0).times(move, :independent).chance_above(10.0)`, where `move` is 0 with a chance of 90%, and -1 and 1 with 5% each.
   - Right answer: 0% to 5%, which is acceptable at a limit of 5%. Whatever the first quantity is, at most one of the two moves makes the product positive.
   - What it did: 0% to 10%, which is undecided.
   - Likewise under `:perfect`, if `move` is -1 or 1 with even chances, `chance_below(-50.0)` is 0% to 100%. It can't be over 50%, since the first quantity can't be above 50 in its lower half and below -50 in its upper half.

### For the owner to decide
1. **An independent total needs more than README.md says, and can otherwise give a wrong verdict.** It defines `:independent` as "Learning one says nothing about the other", but `total` needs each box to be independent of all the earlier ones together. Take two fair coins of 0 or 1, and a third that's 1 when they differ. Every pair meets the definition, and the true chance of a total over 1 is 75%. `total` says exactly 50%.
2. **A total's own tail average isn't kept within the sum of its items'.** In README.md's example, each job's highest 5% averages at most 168, so the total's can't be over 3,360. It prints 3,633, and 3,618 with no limit on steps. Only percentiles are promised that bound, but a reserve that's set by this number is 8% too high.
3. **The loss in a long total piles up under `:perfect` too,** if the boxes step at different chances. I totaled 500 costs of 0 to 100, each with 99 percentiles of an even spread, at random chances. The median came out as 17,579 to 33,074, where 10,000 steps give 24,487 to 25,509.
