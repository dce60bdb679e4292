# pbox
Probability boxes, for risk estimates that don't have to assume that costs or loads are independent.

A box describes an uncertain quantity by two curves that bracket its cumulative probability, and a range for its mean. You build boxes from what you really know, combine them, and get bounds on the chance of passing any threshold, on the expected value, and on the average of the worst outcomes.

Add it to your project with `stet add PATH/TO/THIS/FOLDER risk/pbox`, and then:

```stet
import risk/pbox { PBox, Percentile }

fn main() {
  // Parts cost 50 to 200. The median is 80, and the 97th percentile is 120.
  parts = PBox.from_percentiles(50.0, 200.0, [
    Percentile { chance: 0.5, value: 80.0 },
    Percentile { chance: 0.97, value: 120.0 },
  ])

  // Labor costs 20 to 100, and 30 on average.
  labor = PBox.from_mean(20.0, 100.0, 30.0)

  // Nobody knows how the two are related.
  total = parts.plus(labor, :unknown)

  for budget in [200.0, 220.0] {
    risk = total.chance_above(budget)
    Console.print("over {budget}: {risk}, {risk.verdict(0.05).name}")
  }
}
```
```
over 200: 0% to 20.2%, undecided
over 220: 0% to 3%, acceptable
```
demo/main.stet is a longer example, which compares the three kinds of dependence.

## A total of many costs
```stet
// A job costs 80 to 200, and has these percentiles. The books put its mean at 95 to 105.
job = PBox.from_percentiles(80.0, 200.0, [
  Percentile { chance: 0.5, value: 100.0 },
  Percentile { chance: 0.9, value: 130.0 },
  Percentile { chance: 0.99, value: 160.0 },
]).with_mean(95.0, 105.0)

// There are twenty such jobs, and nobody knows how they're related.
total = PBox.total(List.filled(20, job), :unknown)

risk = total.chance_above(3000.0)
Console.print("expected cost: {total.mean()}")
Console.print("the worst 5% average at most {total.highest_average(0.05).high.ceil()}")
Console.print("over 3000: {risk}, {risk.verdict(0.2).name}")
```
```
expected cost: 1900 to 2100
the worst 5% average at most 3633
over 3000: 0% to 17.2%, acceptable
```
`PBox.total(boxes, dependence)` is as tight as calling `plus` on each box in turn, apart from the limit on steps. It's often much tighter. Under `:independent` and `:perfect` that's because it loses far less to that limit, as [Steps](#steps) shows. Under `:unknown`, it also keeps each percentile within the sums of the boxes' own tail averages. No boxes total exactly 0.

**An `:independent` total needs its quantities to be independent all together:** learning all the others says nothing about any one. Being independent in pairs isn't enough. Take two fair coins of 0 or 1, and a third that's 1 when they differ. No one coin says anything about another, yet their total is over 1 with a chance of 75%, where an independent total says exactly 50%. The boxes can't show this, so if your quantities aren't independent all together, or you aren't sure, pass `:unknown`.

## Building a box
| Call | What you know |
|-|-|
| `PBox.exactly(value)` | The value. |
| `PBox.from_range(low, high)` | Only its limits. |
| `PBox.from_scenarios(scenarios)` | Some ranges, each with a chance. The chances add up to exactly 1. |
| `PBox.from_percentiles(low, high, percentiles)` | Its limits and some percentiles. |
| `PBox.from_mean(low, high, mean)` | Its limits and its mean. |
| `box.with_mean(low, high)` | What `box` says, and that its mean is in this range. The new mean is the overlap with the box's, and it's refused if there's none. |
| `a.intersection(b)` | What both boxes say, when they describe the same quantity. |

Values are `F64`s. For a limit that you don't know, pass `F64.infinity()` or its negation. A `Chance` is an exact decimal from 0 to 1, with 18 places. Each call fails with a `Problem` if it's given a NaN or a description that contradicts itself. Every quantity is taken to have a finite mean.

## Two descriptions of one quantity
```stet
// A supplier's quote and a study of past jobs are both about the same cost.
quote = PBox.from_percentiles(80.0, 200.0, [
  Percentile { chance: 0.5, value: 100.0 },
  Percentile { chance: 0.9, value: 130.0 },
])
study = PBox.from_percentiles(60.0, 180.0, [
  Percentile { chance: 0.25, value: 90.0 },
  Percentile { chance: 0.75, value: 110.0 },
])

for box in [quote, study, quote.intersection(study)] {
  Console.print("{box.limits()}, over 105: {box.chance_above(105.0)}")
}
```
```
80 to 200, over 105: 10% to 50%
60 to 180, over 105: 25% to 75%
80 to 180, over 105: 25% to 50%
```
Each chance gets the higher of the two lower bounds and the lower of the two upper bounds. The mean is the part that both boxes and the new curves allow, apart from rounding, and it narrows the chances as it would in `with_mean`. The order of the boxes doesn't matter.

**This isn't `min` or `max`.** Those are for two different quantities, such as two bids of which you pay the smaller. They give a third quantity, and need a dependence. Here `quote.min(study, :unknown)` could be as low as 60, though the quote says that the cost is at least 80. `intersection` is for one quantity that's described twice, so it takes no dependence, and its bounds on a chance are never wider than either box's.

It takes both descriptions to be true, and doesn't average or weigh them. If they can't both be, it fails with `:conflicting_chances(threshold)` when their bounds on a chance don't meet, or with `:conflicting_means` when no mean is left. Touching is enough. So medians of 100 and 110 aren't refused, but say that the quantity is never between them.

**It isn't for rival estimates, of which only one may be true,** since the more hopeful can then decide a verdict. If one source puts the 95th percentile at 100 and another at 150, their intersection says that the chance of more than 100 is exactly 5%, though it could be far more if only the second is right. Ask each box separately.

## Combining boxes
`a.plus(b, dependence)`, `minus`, `times`, `min` and `max` return a new box, and accept any signs and missing limits.

| Dependence | What you're saying |
|-|-|
| `:unknown` | Nothing. The result holds however the two are related. |
| `:independent` | Learning one says nothing about the other. In a `total`, learning all the others together says nothing about any one. |
| `:perfect` | They rise and fall together, and are always at the same percentile. |

The dependence is between the two operands of that call, and a box doesn't remember where it came from. So if an input goes into both operands, they aren't independent: use `:unknown`.

Means add and subtract under every dependence. They multiply under `:independent`, or if either quantity is known exactly. Any other result has the mean that its curves allow. A mean also narrows the curves, since a percentile is never above the average of what lies above it, nor below the average of what lies below.

## Asking
| Call | What it returns |
|-|-|
| `chance_above(t)`, `chance_at_least(t)`, `chance_below(t)`, `chance_at_most(t)` | `ChanceBounds { lower, upper }`. `chance_at_most` gives the two curves themselves. A NaN threshold panics. |
| `bounds.verdict(limit)` | `:acceptable` if `upper <= limit`, `:unacceptable` if `lower > limit`, and otherwise `:undecided`. |
| `percentile(chance)` | A `Range { low, high }` that holds the least value that the quantity stays at or under with that chance. |
| `limits()` | The least and the most that the quantity can be. |
| `mean()` | A `Range` that holds the mean. If only the curves are known, it's infinite on a side with no limit. |
| `highest_average(share)`, `lowest_average(share)` | A `Range` that holds the average of that share of the outcomes, and for a share over 0 is as tight as the curves and the mean allow. A share of 1 gives the mean, and a share of 0 gives the percentile at that end. |

A percentile that you gave at a chance over 0 comes back as the top of its range. In the first example, `parts.percentile(0.5)` is 50 to 80, since the box allows a cost of 50 half of the time, and 80 or more otherwise.

## Steps
Each curve is a staircase, and `step_count()` says how many steps the longer one has. `reduced(steps)` returns a box with at most that many, which it keeps closest together in the tails. It has the same mean.

`from_mean`, `total` and the arithmetic keep 200 steps, unless you pass another number, as in `a.plus(b, :unknown, steps: 1000)`. With 200, each call can widen a bound by about 1 percentage point near the median, and by about 0.1 of a point at a chance of 1%. If a verdict is undecided by little, or the limit is as small as one in a million, try more steps. `with_mean` loses nothing that the box's steps say, and adds up to 200 more, or as many as you pass. `intersection` does the same with the steps of both its boxes.

**That loss piles up when you add boxes one call at a time,** since each call may lose its step, with or without a mean. Stating the boxes' means can even make such a chain much wider. So pass a long list to `total`. At 200 steps:

| 500 boxes | The truth | `total` | `plus` in turn |
|-|-|-|-|
| Independent, and each evenly 1 to 100: the chance of over 27,000 | 0.3332% | 0.2915% to 0.3784% | 0% to 92.51% |
| The same: the median | 25,250 | 25,224 to 25,276 | 10,489 to 40,011 |
| In perfect agreement, and each 0 to 100, with 99 percentiles at chances of its own: the median | 24,500 to 25,000 | 24,166 to 25,262 | 6,979 to 34,384 |

- A `:perfect` total loses about one step, however many boxes it has.
- An `:independent` total of 500 boxes loses from one to about seven steps, and most when its boxes all have different values. Seven steps are 8 points near the median, or a fifth of a standard deviation. The loss grows with the square root of the number of boxes, and four times the steps about halve it.
- An `:unknown` total's percentiles stay within about a step of the sums of its boxes' tail averages. Where adding in turn says more than those, its loss can still pile up.
- Stating the boxes' means usually leaves a total no wider, give or take about a step. [Known limits](#known-limits) has the exception.

Any limit may be passed, even `Int.max_value()`. A mean never adds more than 4,000 steps in one call, whether that's `from_mean`, `with_mean`, `intersection`, arithmetic or each addition in a `total`. That doesn't limit the steps that come from the boxes themselves.

Arithmetic doesn't reduce its operands, so time and memory grow with the product of their steps, however few the result keeps. `:independent` is the slowest. With equally likely steps, it took about 40 ms for two boxes of 200 steps, 3 s for 2,000, and 13 s for 4,000. `:unknown` was at least five times faster at that size, and `:perfect` took milliseconds. So if you build a box from thousands of samples, call `reduced` before you combine it. A total of 500 boxes of 100 steps took 2 to 3 s under `:independent`, and less otherwise. Ranges and exact values total about as fast as they add in turn, which is under a second for 100,000.

## Known limits
None of these makes a bound wrong, but each can surprise you.
- A product of mixed signs needn't be tight under `:independent` or `:perfect`. Multiply the range -100 to 100 by an independent move that's -1 and 1 with 5% each, and otherwise 0. The chance of more than 10 is given as 0% to 10%, though it can't be over 5%.
- With a missing or very distant limit, the percentile at 0 or 1 can ignore the mean. A box from 0 to infinity with a mean of 5 gives its percentile at 1 as 0 to infinity, though it can't be under 5.
- A percentile that's given at a chance of 0 comes back as the bottom of its range. If a box of 0 to 10 is told that it's 5, it gives 5 to 10.
- A total's tail average can be over the sum of its items'. In the example of twenty jobs, it's 3,633 against 3,360.
- Values are floats, so a true mean that's written in decimals can be refused. Even chances of -100.1 and 100.3 refuse a mean of exactly 0.1. Stating a small range, such as 0.099 to 0.101, avoids that.
- Large boxes take a lot of memory to combine. With unequal chances and overlapping ranges, an independent difference or product of two boxes of 2,000 steps took 1.1 GB. With equally likely samples, it took 300 MB.
- Stated means can widen a long `:unknown` total by more than a step. It was nearly eight steps when many were a billionth from an end of what their boxes allowed, and at most one when they were well inside.

## What's proved and what's tested
The main rule is that the true answer is always within the bounds that you're given, if what you said about the inputs is true. It's proved for some calls, and only tested for others. In particular, nothing proves it of a mean, a tail average or a total.

In the proofs, the truth is some data: a list of equally likely floats, of any length. A box *holds* the data if the data's distribution lies between the box's curves. That says nothing about its mean. The proofs are about calls that don't panic, and most are in truth.stet and proved.stet.

**Proved:**
- A risk is called acceptable exactly when its upper bound meets the limit, and undecided exactly when the bounds straddle it.
- If a box holds some data, then all four `chance_` calls, `percentile` and `limits` give bounds that include the true answer. So if the true chance of passing a threshold is over your limit, that risk is never called acceptable.
- `exactly`, `from_range`, `from_scenarios` and `from_percentiles` hold any data that fits what you told them.
- Those four and `from_mean` refuse just these: a range with no finite number in it, a mean or a percentile that isn't finite and within its limits, a higher percentile without a higher chance, and scenarios whose chances don't add up to 1.
- Under `:unknown`, if two boxes hold their data, then `min` and `max` hold the true results, however the two are related.
- `reduced` holds whatever the box did, and keeps its limits and its mean. It never narrows the bounds on a chance or a percentile, so the only change that it can make to a verdict is to leave it undecided.
- `reduced` and `total` keep no more steps than you asked for, and `from_mean` gives back exactly its mean.
- `with_mean` and `intersection` never widen the bounds on a chance or a percentile of any box that you give them, whatever the limit on steps. A verdict that was decided stays as it was.
- `with_mean` is refused exactly when your range has no finite number or misses the box's mean. The new mean includes the overlap, and is within the old mean.
- `intersection` is refused exactly when the boxes' bounds on some chance don't meet, or when no mean fits both boxes and their combined curves. Two boxes that hold the same data are never refused for their chances. Working out which means fit is only tested.

**Partly proved:** the steps that these calls get from their operands' curves hold the truth. They also add steps that come from the mean, and those are only tested. Such steps are only right for data whose mean is in each operand's `mean()`.
- `intersection`, of two boxes that hold the same data.
- One call of `plus`, `minus` or `times` under `:unknown`, however the two are related. This proof also relies on each sum and product being rounded to the closest float on each side, which is only tested.

**Checked on every call:** the lower curve never crosses the upper one. Each new box is checked at its steps, and the call would panic if that failed. It's proved that a box that passes has no crossing at any threshold.

**Only tested:**
- That the truth stays within the bounds in `with_mean` and `total`, under `:independent` and `:perfect`, and through a chain of calls whose exact answers aren't floats. Random chains of calls, on every kind of box, are compared with exact numbers.
- That the true mean and tail averages are within their ranges, and that two true boxes aren't refused for their means. The same chains test these.
- That a total of hundreds of boxes holds the true chances, mean and tail averages, how much it loses, and that it's hardly wider for means that are well inside what their boxes allow. Random totals of up to 500 boxes are compared with a slow model.
- That `from_mean` holds the truth. Its steps are compared exactly with their worst cases.
- That sums and products round to the closest float on each side. They're compared with exact numbers.
- That the bounds on chances and percentiles are tight, apart from the known limits. A box that knew nothing would hold any data, so the proofs don't show this. Each operation is compared with brute-force models of small boxes.
- That means and tail averages are tight, and that an intersection has just those that both boxes allow. They're compared with a brute-force search.
- That `with_mean` never widens a tail average, and `reduced` never narrows one.
- That the order of an intersection's boxes doesn't matter, that it adds no more steps than you asked for, and that a mean adds no more than 4,000.
- That a percentile is no higher than what's above it can average, nor lower than what's below it can, and that a total is as tight as adding its boxes in turn. These are only tried on examples, and the first leaves out the percentiles at 0 and 1.
- That building and combining boxes doesn't panic, which `Problem` a refusal gives, that printing rounds outward, and how little `reduced` loses.
