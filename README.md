# pbox
This Stet package tells you how likely a cost or a load is to pass a threshold, when you know only a little about its parts. Risk estimates often assume that the parts are independent, although nobody knows that they are. Here you don't have to.

You describe each uncertain quantity by what you really know, such as its range, some percentiles or its mean. That makes a *probability box*: two curves that bracket its cumulative probability, and a range for its mean. You then combine the boxes, and get a lower and an upper bound on the chance of passing any threshold, on the expected value, and on the average of the worst outcomes.

## Will a job stay within its budget?
Start a program and add this package to it. These commands suppose that you're in a folder that holds this package as `pbox`.
```sh
stet new budget tool empty
cd budget
stet add ../pbox risk/pbox
```
Replace src/main.stet with this:
```stet
import risk/pbox { PBox, Percentile }

fn main() {
  // Parts cost 50 to 200. The median is 80, and the 97th percentile is 120.
  parts = PBox.from_percentiles(50.0, 200.0, [
    Percentile { chance: 0.5, value: 80.0 },
    Percentile { chance: 0.97, value: 120.0 },
  ])

  // Labor costs 20 to 100, and 30 on average.
  labor = PBox.from_mean(20.0, 100.0, 30.0)

  // Nobody knows how the two are related.
  total = parts.plus(labor, :unknown)

  for budget in [200.0, 220.0] {
    risk = total.chance_above(budget)
    Console.print("over {budget}: {risk}, {risk.verdict(0.05).name}")
  }
}
```
Then run `stet run`, which prints:
```
over 200: 0% to 20.2%, undecided
over 220: 0% to 3%, acceptable
```
However parts and labor are related, the chance of spending over 220 is at most 3%, which meets the limit of 5%. What you know doesn't settle whether a budget of 200 meets it.

For a longer example that compares the three kinds of dependence, run `stet run demo/main.stet` in this package's folder.

## What's proved and what's only tested
The main rule is that the true answer is always within the bounds that you're given, if what you said about the inputs is true. It's proved for some calls, and only tested for others. In particular, nothing proves it of a mean, a tail average or a total.

The proofs are about calls that don't panic. They take the truth to be some data, which is any list of equally likely floats. A box *holds* the data if the data's distribution lies between the box's curves. That says nothing about its mean.

**These are proved:**
- A risk is called acceptable exactly when its upper bound meets the limit, and undecided exactly when the bounds straddle it.
- If a box holds some data, then its bounds on every chance, on every percentile and on the limits include the true answer. So if the true chance of passing a threshold is over your limit, that risk is never called acceptable.
- A box that's built from a value, a range, scenarios or percentiles holds any data that fits what you told it.
- Those four and `from_mean` refuse just these: a range with no finite number in it, a mean or a percentile that isn't finite and within its limits, a higher percentile without a higher chance, and scenarios whose chances don't add up to 1.
- With no assumption, if two boxes hold their data, then their `min` and `max` hold the true results, however the two are related.
- A box that's `reduced` to fewer [steps](#steps) holds whatever it did before, and keeps its limits and its mean. Its bounds on a chance or a percentile never narrow, so a verdict can only change to undecided.
- `reduced` and `total` keep no more steps than you asked for, and `from_mean` gives back exactly its mean.
- Stating a box's mean (`with_mean`), or putting two descriptions of one quantity together (`intersection`), never widens any of those boxes' bounds on a chance or a percentile, whatever the limit on steps. A verdict that was decided stays as it was.
- `with_mean` is refused exactly when your range has no finite number or misses the box's mean. The new mean includes the overlap, and is within the old mean.
- `intersection` is refused exactly when the boxes' bounds on some chance don't meet, or when no mean fits both boxes and their combined curves. Two boxes that hold the same data are never refused for their chances. Working out which means fit is only tested.

**These are partly proved.** What they work out from their boxes' curves is proved. What they add from a mean is only tested, and is only right for data whose mean is in each box's `mean()`.
- The `intersection` of two boxes that hold the same data holds it too.
- With no assumption, one call of `plus`, `minus` or `times` holds the true results, however the two quantities are related. This proof also relies on each sum and product being rounded to the closest float on each side, which is only tested.

**This is checked on every call:** the lower curve never crosses the upper one. Each new box is checked at its steps, and the call would panic if that failed. It's proved that a box that passes has no crossing at any threshold.

**These are only tested:**
- The truth stays within the bounds in `with_mean` and `total`, under independence and perfect agreement, and through a chain of calls whose exact answers aren't floats. Random chains of calls, on every kind of box, are compared with exact numbers.
- The true mean and tail averages are within their ranges, and two true boxes aren't refused for their means. The same chains test these.
- A total of hundreds of boxes holds the true chances, mean and tail averages. It loses only a few steps under independence or perfect agreement, and it's hardly wider for stated means that are well inside what their boxes allow. Random totals of up to 500 boxes are compared with a slow model.
- `from_mean` holds the truth. Its steps are compared exactly with their worst cases.
- Sums and products round to the closest float on each side. They're compared with exact numbers.
- The bounds on chances and percentiles are tight, apart from the [known limits](#known-limits). A box that knew nothing would hold any data, so the proofs don't show this. Each operation is compared with brute-force models of small boxes.
- A box's mean and tail averages are as tight as its curves and its stated mean allow, and an intersection has just those that both boxes allow. They're compared with a brute-force search.
- `with_mean` never widens a tail average, and `reduced` never narrows one.
- The order of an intersection's boxes doesn't matter, it adds no more steps than you asked for, and a mean adds no more than 4,000.
- To within about a step, a percentile from the 2nd to the 98th is no higher than what's above it can average, nor lower than what's below it can. A total is as tight as adding its boxes in turn. These two are only tried on examples.
- Building and combining boxes doesn't panic, a refusal gives the right `Problem`, printing rounds outward, and `reduced` loses little.

## Two warnings
**An `:independent` total needs its quantities to be independent all together:** learning all the others says nothing about any one. Being independent in pairs isn't enough. Take two fair coins of 0 or 1, and a third that's 1 when they differ. No one coin says anything about another, yet their total is over 1 with a chance of 75%, where an independent total says exactly 50%. The boxes can't show this, so if your quantities aren't independent all together, or you aren't sure, pass `:unknown`.

**`intersection` isn't for rival estimates, of which only one may be true,** since it believes both, and the more hopeful can then decide a verdict. If one source puts the 95th percentile at 100 and another at 150, their intersection says that the chance of more than 100 is exactly 5%, though it could be far more if only the second is right. Ask each box separately.

## Building a box
| Call | What you know |
|-|-|
| `PBox.exactly(value)` | The value. |
| `PBox.from_range(low, high)` | Only its limits. |
| `PBox.from_scenarios(scenarios)` | Some ranges, each with a chance. The chances add up to exactly 1. |
| `PBox.from_percentiles(low, high, percentiles)` | Its limits and some percentiles. |
| `PBox.from_mean(low, high, mean)` | Its limits and its mean. |
| `box.with_mean(low, high)` | What `box` says, and that its mean is in this range. The new mean is the overlap with the box's, and it's refused if there's none. |
| `a.intersection(b)` | What both boxes say, when they describe the same quantity. |

Values are `F64`s, and each is the float that you passed, not the decimal that you wrote. For a limit that you don't know, pass `F64.infinity()` or its negation. A `Chance` is an exact decimal from 0 to 1, with 18 places. Each call fails with a `Problem` if it's given a NaN or a description that contradicts itself, such as two values for one percentile. Every quantity is taken to have a finite mean.

## Combining boxes
`a.plus(b, dependence)`, `minus`, `times`, `min` and `max` return a new box, and accept any signs and missing limits.

| Dependence | What you're saying |
|-|-|
| `:unknown` | Nothing. The result holds however the two are related. |
| `:independent` | Learning one says nothing about the other. In a `total`, learning all the others together says nothing about any one. |
| `:perfect` | They rise and fall together, and are always at the same percentile. |

The dependence is between the two operands of that call, and a box doesn't remember where it came from. So if an input goes into both operands, they aren't independent: use `:unknown`.

Means add and subtract under every dependence. They multiply under `:independent`, or if either quantity is known exactly. Any other result has the mean that its curves allow. A mean also narrows the curves, since a percentile is never above the average of what lies above it, nor below the average of what lies below. A box keeps to that, apart from rounding, the limit on steps and the [known limits](#known-limits).

## Asking
| Call | What it returns |
|-|-|
| `chance_above(t)`, `chance_at_least(t)`, `chance_below(t)`, `chance_at_most(t)` | `ChanceBounds { lower, upper }`. `chance_at_most` gives the two curves themselves. A NaN threshold panics. |
| `bounds.verdict(limit)` | `:acceptable` if `upper <= limit`, `:unacceptable` if `lower > limit`, and otherwise `:undecided`. |
| `percentile(chance)` | A `Range { low, high }` that holds the least value that the quantity stays at or under with that chance. |
| `limits()` | The least and the most that the quantity can be. |
| `mean()` | A `Range` that holds the mean. If only the curves are known, it's infinite on a side with no limit. |
| `highest_average(share)`, `lowest_average(share)` | A `Range` that holds the average of that share of the outcomes, and for a share over 0 is as tight as the curves and the mean allow. A share of 1 gives the mean, and a share of 0 gives the percentile at that end. |

A percentile that you gave at a chance over 0 comes back as the top of its range. In the first example, `parts.percentile(0.5)` is 50 to 80, since the box allows a cost of 50 half of the time, and 80 or more otherwise.

## A total of many costs
To run this example or the next, put it in the first example's `main`.
```stet
// A job costs 80 to 200, and has these percentiles. The books put its mean at 95 to 105.
job = PBox.from_percentiles(80.0, 200.0, [
  Percentile { chance: 0.5, value: 100.0 },
  Percentile { chance: 0.9, value: 130.0 },
  Percentile { chance: 0.99, value: 160.0 },
]).with_mean(95.0, 105.0)

// There are twenty such jobs, and nobody knows how they're related.
total = PBox.total(List.filled(20, job), :unknown)

risk = total.chance_above(3000.0)
Console.print("expected cost: {total.mean()}")
Console.print("the worst 5% average at most {total.highest_average(0.05).high.ceil()}")
Console.print("over 3000: {risk}, {risk.verdict(0.2).name}")
```
```
expected cost: 1900 to 2100
the worst 5% average at most 3633
over 3000: 0% to 17.2%, acceptable
```
`PBox.total(boxes, dependence)` is as tight as calling `plus` on each box in turn, apart from the limit on steps. It's often much tighter. Under `:independent` and `:perfect` that's because it loses far less to that limit, as [Steps](#steps) shows. Under `:unknown`, it also keeps each percentile within the sums of the boxes' own tail averages. No boxes total exactly 0.

## Two descriptions of one quantity
```stet
// A supplier's quote and a study of past jobs are both about the same cost.
quote = PBox.from_percentiles(80.0, 200.0, [
  Percentile { chance: 0.5, value: 100.0 },
  Percentile { chance: 0.9, value: 130.0 },
])
study = PBox.from_percentiles(60.0, 180.0, [
  Percentile { chance: 0.25, value: 90.0 },
  Percentile { chance: 0.75, value: 110.0 },
])

for box in [quote, study, quote.intersection(study)] {
  Console.print("{box.limits()}, over 105: {box.chance_above(105.0)}")
}
```
```
80 to 200, over 105: 10% to 50%
60 to 180, over 105: 25% to 75%
80 to 180, over 105: 25% to 50%
```
Each chance gets the higher of the two lower bounds and the lower of the two upper bounds. The mean is the part that both boxes and the new curves allow, apart from rounding, and it narrows the chances as it would in `with_mean`. The order of the boxes doesn't matter.

**This isn't `min` or `max`.** Those are for two different quantities, such as two bids of which you pay the smaller. They give a third quantity, and need a dependence. Here `quote.min(study, :unknown)` could be as low as 60, though the quote says that the cost is at least 80. `intersection` is for one quantity that's described twice, so it takes no dependence, and its bounds on a chance are never wider than either box's.

It takes both descriptions to be true, and doesn't average or weigh them. If they can't both be, it fails with `:conflicting_chances(threshold)` when their bounds on a chance don't meet, or with `:conflicting_means` when no mean is left. Touching is enough. So medians of 100 and 110 aren't refused, but say that the quantity is never between them.

## Steps
Each curve is a staircase, and `step_count()` says how many steps the longer one has. `reduced(steps)` returns a box with at most that many, which it keeps closest together in the tails. It has the same mean.

`from_mean`, `total` and the arithmetic keep 200 steps, unless you pass another number, as in `a.plus(b, :unknown, steps: 1000)`. With 200, each call can widen a bound by about 1 percentage point near the median, and by about 0.1 of a point at a chance of 1%. If a verdict is undecided by little, or the limit is as small as one in a million, try more steps. `with_mean` loses nothing that the box's steps say, and adds up to 200 more, or as many as you pass. `intersection` does the same with the steps of both its boxes.

**That loss piles up when you add boxes one call at a time,** since each call may lose its step, with or without a mean. Stating the boxes' means can even make such a chain much wider. So pass a long list to `total`. At 200 steps:

| 500 boxes | The truth | `total` | `plus` in turn |
|-|-|-|-|
| Independent, and each evenly 1 to 100: the chance of over 27,000 | 0.3332% | 0.2915% to 0.3784% | 0% to 92.51% |
| The same: the median | 25,250 | 25,224 to 25,276 | 10,489 to 40,011 |
| In perfect agreement, and each 0 to 100, with 99 percentiles at chances of its own: the median | 24,500 to 25,000 | 24,166 to 25,262 | 6,979 to 34,384 |

- A `:perfect` total loses about one step, however many boxes it has.
- An `:independent` total of 500 boxes loses from one to about seven steps, and most when its boxes all have different values. Seven steps are 8 points near the median, or a fifth of a standard deviation. The loss grows with the square root of the number of boxes, and four times the steps about halve it.
- An `:unknown` total's percentiles stay within about a step of the sums of its boxes' tail averages. Where adding in turn says more than those, its loss can still pile up.
- Stating the boxes' means usually leaves a total no wider, give or take about a step. [Known limits](#known-limits) has the exception.

Any limit may be passed, even `Int.max_value()`. A mean never adds more than 4,000 steps in one call, whether that's `from_mean`, `with_mean`, `intersection`, arithmetic or each addition in a `total`. That doesn't limit the steps that come from the boxes themselves.

Arithmetic doesn't reduce its operands, so time and memory grow with the product of their steps, however few the result keeps. `:independent` is the slowest. With equally likely steps, it took about 40 ms for two boxes of 200 steps, 3 s for 2,000, and 13 s for 4,000. `:unknown` was at least five times faster at that size, and `:perfect` took milliseconds. So if you build a box from thousands of samples, call `reduced` before you combine it. A total of 500 boxes of 100 steps took 2 to 3 s under `:independent`, and less otherwise. Ranges and exact values total about as fast as they add in turn, which is under a second for 100,000.

## Known limits
None of these makes a bound wrong, but each can surprise you.
- A product of mixed signs needn't be tight under `:independent` or `:perfect`. Multiply the range -100 to 100 by an independent move that's -1 and 1 with 5% each, and otherwise 0. The chance of more than 10 is given as 0% to 10%, though it can't be over 5%.
- With a missing or very distant limit, the percentile at 0 or 1 can ignore the mean. A box from 0 to infinity with a mean of 5 gives its percentile at 1 as 0 to infinity, though it can't be under 5.
- A percentile that's given at a chance of 0 comes back as the bottom of its range. If a box of 0 to 10 is told that it's 5, it gives 5 to 10.
- A total's tail average can be over the sum of its items'. In the example of twenty jobs, it's 3,633 against 3,360.
- Values are floats, so a true mean that's written in decimals can be refused. Even chances of -100.1 and 100.3 refuse a mean of exactly 0.1. Stating a small range, such as 0.099 to 0.101, avoids that.
- Large boxes take a lot of memory to combine. With unequal chances and overlapping ranges, an independent difference or product of two boxes of 2,000 steps took 1.1 GB. With equally likely samples, it took 300 MB.
- Stated means can widen a long `:unknown` total by more than a step. It was nearly eight steps when many were a billionth from an end of what their boxes allowed, and at most one when they were well inside.

## Working on the package
Check a change with `stet prove --thorough`, and then `stet test --thorough --scripts`. NOTES.md has the rules that it has to keep.

| Where | What's there |
|-|-|
| pbox.stet | The box itself. The other .stet files beside it are parts of the same module, one for each job. |
| core/ | Single curves, chances and rounding, with their own tests and proofs. |
| proofs/ | The proofs that a box holds the truth, and that a call only widens or only narrows it. |
| pbox.tests | Examples of building, asking, reducing and combining two boxes. |
| tests/ | Examples of means, totals and intersections, and comparisons with models and exact numbers. |
| test/ | Scripts, which run optimized, for long totals and their times. |
