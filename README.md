# pbox
Probability boxes, for risk estimates that don't have to assume that costs or loads are independent.

A box describes an uncertain quantity by two curves that bracket its cumulative probability, and a range for its mean. You build boxes from what you really know, combine them, and get bounds on the chance of passing any threshold, on the expected value, and on the average of the worst outcomes.

Add it to your project with `stet add PATH/TO/THIS/FOLDER risk/pbox`, and then:

```stet
import risk/pbox { PBox, Percentile }

fn main() {
  // Parts cost 50 to 200. The median is 80, and the 97th percentile is 120.
  parts = PBox.from_percentiles(50.0, 200.0, [
    Percentile { chance: 0.5, value: 80.0 },
    Percentile { chance: 0.97, value: 120.0 },
  ])

  // Labor costs 20 to 100, and 30 on average.
  labor = PBox.from_mean(20.0, 100.0, 30.0)

  // Nobody knows how the two are related.
  total = parts.plus(labor, :unknown)

  for budget in [200.0, 220.0] {
    risk = total.chance_above(budget)
    Console.print("over {budget}: {risk}, {risk.verdict(0.05).name}")
  }
}
```
```
over 200: 0% to 20.2%, undecided
over 220: 0% to 3%, acceptable
```
demo/main.stet is a longer example, which compares the three kinds of dependence.

## A total of many costs
```stet
// A job costs 80 to 200, and has these percentiles. The books put its mean at 95 to 105.
job = PBox.from_percentiles(80.0, 200.0, [
  Percentile { chance: 0.5, value: 100.0 },
  Percentile { chance: 0.9, value: 130.0 },
  Percentile { chance: 0.99, value: 160.0 },
]).with_mean(95.0, 105.0)

// There are twenty such jobs, and nobody knows how they're related.
total = PBox.total(List.filled(20, job), :unknown)

risk = total.chance_above(3000.0)
Console.print("expected cost: {total.mean()}")
Console.print("the worst 5% average at most {total.highest_average(0.05).high.ceil()}")
Console.print("over 3000: {risk}, {risk.verdict(0.2).name}")
```
```
expected cost: 1900 to 2100
the worst 5% average at most 3633
over 3000: 0% to 17.2%, acceptable
```
`PBox.total(boxes, dependence)` is as tight as calling `plus` on each box in turn, apart from the limit on steps. Under `:unknown` it's often much tighter, since it also keeps each percentile within the sums of the boxes' own tail averages. No boxes total exactly 0.

## Building a box
| Call | What you know |
|-|-|
| `PBox.exactly(value)` | The value. |
| `PBox.from_range(low, high)` | Only its limits. |
| `PBox.from_scenarios(scenarios)` | Some ranges, each with a chance. The chances add up to exactly 1. |
| `PBox.from_percentiles(low, high, percentiles)` | Its limits and some percentiles. |
| `PBox.from_mean(low, high, mean)` | Its limits and its mean. |
| `box.with_mean(low, high)` | What `box` says, and that its mean is in this range. The new mean is the overlap with the box's, and it's refused if there's none. |
| `a.intersection(b)` | What both boxes say, when they describe the same quantity. |

Values are `F64`s. For a limit that you don't know, pass `F64.infinity()` or its negation. A `Chance` is an exact decimal from 0 to 1, with 18 places. Each call fails with a `Problem` if it's given a NaN or a description that contradicts itself. Every quantity is taken to have a finite mean.

## Two descriptions of one quantity
```stet
// A supplier's quote and a study of past jobs are both about the same cost.
quote = PBox.from_percentiles(80.0, 200.0, [
  Percentile { chance: 0.5, value: 100.0 },
  Percentile { chance: 0.9, value: 130.0 },
])
study = PBox.from_percentiles(60.0, 180.0, [
  Percentile { chance: 0.25, value: 90.0 },
  Percentile { chance: 0.75, value: 110.0 },
])

for box in [quote, study, quote.intersection(study)] {
  Console.print("{box.limits()}, over 105: {box.chance_above(105.0)}")
}
```
```
80 to 200, over 105: 10% to 50%
60 to 180, over 105: 25% to 75%
80 to 180, over 105: 25% to 50%
```
Each chance gets the higher of the two lower bounds and the lower of the two upper bounds. The mean is the part that both boxes and the new curves allow, apart from rounding, and it narrows the chances as it would in `with_mean`. The order of the boxes doesn't matter.

**This isn't `min` or `max`.** Those are for two different quantities, such as two bids of which you pay the smaller. They give a third quantity, and need a dependence. Here `quote.min(study, :unknown)` could be as low as 60, though the quote says that the cost is at least 80. `intersection` is for one quantity that's described twice, so it takes no dependence, and its bounds on a chance are never wider than either box's.

It takes both descriptions to be true, and doesn't average or weigh them. If they can't both be, it fails with `:conflicting_chances(threshold)` when their bounds on a chance don't meet, or with `:conflicting_means` when no mean is left. Touching is enough. So medians of 100 and 110 aren't refused, but say that the quantity is never between them.

## Combining boxes
`a.plus(b, dependence)`, `minus`, `times`, `min` and `max` return a new box, and accept any signs and missing limits.

| Dependence | What you're saying |
|-|-|
| `:unknown` | Nothing. The result holds however the two are related. |
| `:independent` | Learning one says nothing about the other. |
| `:perfect` | They rise and fall together, and are always at the same percentile. |

The dependence is between the two operands of that call, and a box doesn't remember where it came from. So if an input goes into both operands, they aren't independent: use `:unknown`.

Means add and subtract under every dependence. They multiply under `:independent`, or if either quantity is known exactly. Any other result has the mean that its curves allow. A mean also narrows the curves, since a percentile is never above the average of what lies above it, nor below the average of what lies below.

## Asking
| Call | What it returns |
|-|-|
| `chance_above(t)`, `chance_at_least(t)`, `chance_below(t)`, `chance_at_most(t)` | `ChanceBounds { lower, upper }`. `chance_at_most` gives the two curves themselves. A NaN threshold panics. |
| `bounds.verdict(limit)` | `:acceptable` if `upper <= limit`, `:unacceptable` if `lower > limit`, and otherwise `:undecided`. |
| `percentile(chance)` | A `Range { low, high }` that holds the least value that the quantity stays at or under with that chance. |
| `limits()` | The least and the most that the quantity can be. |
| `mean()` | A `Range` that holds the mean. If only the curves are known, it's infinite on a side with no limit. |
| `highest_average(share)`, `lowest_average(share)` | A `Range` that holds the average of that share of the outcomes, and is as tight as the curves and the mean allow. A share of 1 gives the mean, and a share of 0 gives the percentile at that end. |

A percentile that you gave comes back as the top of its range. In the example, `parts.percentile(0.5)` is 50 to 80, since the box allows a cost of 50 half of the time, and 80 or more otherwise.

## Steps
Each curve is a staircase, and `step_count()` says how many steps the longer one has. `reduced(steps)` returns a box with at most that many, which it keeps closest together in the tails. It has the same mean.

`from_mean`, `total` and the arithmetic keep 200 steps, unless you pass another number, as in `a.plus(b, :unknown, steps: 1000)`. With 200, each call can widen a bound by about 1 percentage point near the median, and by about 0.1 of a point at a chance of 1%. If a verdict is undecided by little, or the limit is as small as one in a million, try more steps. `with_mean` loses nothing that the box's steps say, and adds up to 200 more, or as many as you pass. `intersection` does the same with the steps of both its boxes.

Time and memory grow with the product of the operands' steps, however few the result keeps. `:independent` is the slowest, and took about 40 ms for two boxes of 200 steps, 3 s and 300 MB for 2,000, and 13 s and 1.2 GB for 4,000. `:unknown` was at least five times faster at that size, and `:perfect` took milliseconds. So if you build a box from thousands of samples, call `reduced` before you combine it. A total of 200 boxes of 200 steps took about 8 s under `:independent`, 2 s under `:unknown`, and less under `:perfect`.

## What's proved and what's tested
The proofs about the truth take it to be some data: a list of equally likely floats, of any length. A box *holds* the data if each of its steps is true of it, which says nothing about its mean. truth.stet and proved.stet state these laws.

**Proved,** for calls that return:
- A risk is called acceptable exactly when its upper bound meets the limit, and undecided exactly when the bounds straddle it.
- A description is refused exactly when it has a range with no finite number in it, a mean or a percentile that isn't finite and within its limits, a higher percentile without a higher chance, or scenarios whose chances don't add up to 1.
- `exactly`, `from_range`, `from_scenarios` and `from_percentiles` hold any data that their description is true of.
- Under `:unknown`, if the operands hold their data, `min` and `max` hold the answers, however that data is paired.
- If a box holds some data, all four `chance_` calls bound its true share, `percentile` holds its true percentile, and `limits` holds all of it. A share above a threshold that's over the limit is never called acceptable.
- `reduced` only widens the bounds at every threshold and the range of every percentile, holds whatever the box did, keeps the limits and the mean, and keeps no more steps than you asked for. It can make a verdict undecided, but can't change one in any other way.
- `from_mean` gives back exactly its mean, and `total` keeps no more steps than you asked for.
- `with_mean` is refused exactly when its range has no finite number or misses the box's mean. The new mean holds the overlap, and is within the old one. The bounds at every threshold and the range of every percentile only narrow, and a verdict that was decided stays as it was.
- `intersection` is refused exactly when the boxes' bounds on some chance don't meet, or when their two means and the mean of the joint curves have nothing in common. Two boxes that hold the same data always meet on every chance. The result's bounds at every threshold and its range for every percentile are within both boxes', and a verdict that either box decided stays as it was.

**Proved, supposing facts that are only tested:** under `:unknown`, one call of `plus`, `minus` or `times` holds the answers as the package rounds them, both up and down, however the data is paired. The proof supposes that this rounding keeps sums and products in order. It doesn't show that the exact answer is between the two. Both are true if the rounding gives the closest float on each side, which is tested. It also supposes that any steps that come from the result's mean are true. Supposing just that last fact, `intersection` holds any data that both its boxes do.

**Checked on every call:** the lower curve never crosses the upper one. Each new box is checked at its steps, and it's proved that the curves then cross at no threshold.

**Only tested:**
- That sums and products round to the closest float on each side. They're compared with exact numbers.
- That `:independent` and `:perfect` hold the truth, and that a chain of calls holds answers that no float can. Chains are run beside exact numbers, with every kind of box as an operand.
- That means and tail averages hold the truth, as do the steps that come from them, in `with_mean`, `intersection`, arithmetic and `total`. They're in the same chains, which also show that two true boxes aren't refused for their means.
- That means and tail averages are tight, which is compared with a brute-force search, and that `with_mean` only narrows a tail average and `reduced` only widens it.
- That an intersection has just the mean and tail averages that both boxes allow, which is compared with the same search, that it adds no more steps than you asked for, and that the order of its boxes doesn't matter.
- That percentiles are within the tail averages, and that a total is as tight as adding its boxes in turn. Those are tried on examples.
- That `from_mean` holds the truth. Its steps are compared exactly with their worst cases.
- That bounds and percentiles are tight. A box that knew nothing would hold any data, so the proofs don't show this. Each operation is compared with two brute-force models of small boxes, one of which has unequal chances and missing limits.
- That building and combining boxes doesn't panic, which `Problem` a refusal gives, that printing rounds outward, and how little a reduction loses.
