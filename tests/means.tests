// Worked examples of means and tail averages.

import pbox { Chance, Dependence, PBox, Percentile, Scenario }
import /test/support/boxes { in_turn, is_about }
import ./helpers { coin, cost, count, item, range, repair }

const infinity = F64.infinity()

test "a mean that was given comes back exactly, even after reducing" {
  expect cost().mean() == range(100.0, 100.0) and cost().reduced(1).mean() == range(100.0, 100.0)
}

test "other descriptions give the least and most mean that their curves allow" {
  expect repair().mean() == range(12.5, 32.5)
  expect is_about(item().mean(), 97.3, 117.4)
  expect PBox.from_range(5.0, infinity).mean() == range(5.0, infinity)
  expect PBox.from_range(-infinity, 5.0).mean() == range(-infinity, 5.0)
  expect "{PBox.exactly(0.0).mean()}" == "0 to 0"
}

test "means add and subtract under every dependence" {
  dependence = each(Dependence.all)
  expect cost().minus(count(), dependence).mean() == range(99.0, 99.0)
  expect cost().plus(repair(), dependence).mean() == range(112.5, 132.5)
  expect cost().minus(repair(), dependence, steps: 1).mean() == range(67.5, 87.5)
}

test "means multiply under independence, or when either quantity is known exactly" {
  expect cost().times(count(), :independent).mean() == range(100.0, 100.0)

  dependence = each(Dependence.all)
  expect cost().times(PBox.exactly(-2.0), dependence).mean() == range(-200.0, -200.0)
  expect PBox.exactly(-2.0).times(cost(), dependence).mean() == range(-200.0, -200.0)
}

test "without independence, a product's mean can be far from the product of the means" {
  unknown = cost().times(count(), :unknown).mean()
  expect unknown.low <= 50.0 and 250.0 <= unknown.high

  // Cost is 300 a fifth of the time, and Count is 4 a quarter of the time.
  expect cost().times(count(), :perfect).mean().high >= 250.0
}

test "a result's mean is no wider than its curves allow" {
  expect repair().min(PBox.exactly(20.0), each(Dependence.all)).mean() == range(7.5, 10.0)
  expect repair().minus(repair(), :perfect).mean() == range(-20.0, 20.0)
}

test "a tail average can split a scenario" {
  expect repair().highest_average(0.5) == range(25.0, 65.0)
  expect repair().highest_average(0.4) == range(28.75, 73.75)
  expect repair().lowest_average(0.8) == range(5.625, 15.625)
}

test "a tail average uses the mean" {
  expect cost().highest_average(0.25) == range(100.0, 250.0)
  expect cost().lowest_average(0.5) == range(50.0, 100.0)
}

test "a share of 1 gives the mean, and a share of 0 gives the percentile at that end" {
  expect repair().highest_average(0) == range(40.0, 100.0)
  for box in [cost(), repair(), item()] {
    expect box.highest_average(1) == box.mean() and box.lowest_average(1) == box.mean()
    expect box.highest_average(0) == box.percentile(1)
    expect box.lowest_average(0) == box.percentile(0)
  }
}

test "a tail average only lacks a limit where neither the curves nor the mean give one" {
  expect PBox.from_mean(0.0, infinity, 1.0).highest_average(0.05) == range(1.0, 20.0)
  expect PBox.from_mean(-infinity, infinity, 1.0).highest_average(0.05) == range(1.0, infinity)
  expect PBox.from_range(-infinity, infinity).lowest_average(0.5) == range(-infinity, infinity)

  median = PBox.from_percentiles(0.0, infinity, [Percentile { chance: 0.5, value: 10.0 }])
  expect median.lowest_average(0.5) == range(0.0, 10.0)
  expect median.lowest_average(0.8) == range(3.75, infinity)
  expect median.highest_average(0.2) == range(10.0, infinity)
}

test "a stated mean narrows the mean, the tail averages and the chances" {
  told = repair().with_mean(0.0, 15.0)
  expect told.mean() == range(12.5, 15.0)
  expect told.highest_average(0.25) == range(40.0, 50.0)
  expect repair().chance_above(60.0).upper == 0.25
  expect 0.125 <= told.chance_above(60.0).upper <= 0.14
  expect 0.125 <= repair().with_mean(0.0, 15.0, steps: 2000).chance_above(60.0).upper <= 0.126
}

test "a stated mean may be one value, lack a limit, or just touch the box's" {
  expect repair().with_mean(20.0, 20.0).mean() == range(20.0, 20.0)
  expect repair().with_mean(20.0, infinity).mean() == range(20.0, 32.5)
  expect repair().with_mean(32.5, 40.0).mean() == range(32.5, 32.5)
  expect repair().with_mean(-infinity, infinity) == repair()
}

test "a mean with nothing to spare puts every outcome on one curve" {
  expect repair().with_mean(-infinity, 12.5).limits() == range(0.0, 40.0)
  expect PBox.from_range(0.0, 10.0).with_mean(10.0, 11.0) == PBox.exactly(10.0)
}

test "a mean that only touches because of rounding still leaves a box that can be used" {
  most = item().mean().high
  told = item().with_mean(most, infinity)
  expect told.mean() == range(most.nextafter(0.0), most)
  expect told.minus(PBox.exactly(most), each(Dependence.all)).mean().low < 0.0
}

test "a stated mean is refused if it's empty, or misses the box's" {
  expect repair().with_mean(33.0, 40.0) fails :conflicting_means(_, _)
  expect repair().with_mean(-infinity, 12.4) fails :conflicting_means(_, _)
  expect repair().with_mean(20.0, 15.0) fails :empty_range(_, _)
  expect repair().with_mean(F64.nan(), 15.0) fails :empty_range(_, _)
  expect repair().with_mean(15.0, F64.nan()) fails :empty_range(_, _)
  expect PBox.from_range(0.0, infinity).with_mean(infinity, infinity) fails :empty_range(_, _)

  _ = repair().with_mean(33.0, 40.0) catch problem {
    expect "{problem}" == "the mean can't be 33 to 40, since it's 12.5 to 32.5"
  }
}

test "a true mean that's written in decimals can be refused, but a small range around it isn't" {
  swing = PBox.from_scenarios([
    Scenario { chance: 0.5, low: -100.1, high: -100.1 },
    Scenario { chance: 0.5, low: 100.3, high: 100.3 },
  ])

  expect swing.with_mean(0.1, 0.1) fails :conflicting_means(_, _)
  expect swing.with_mean(0.099, 0.101).mean() == swing.mean()
}

test "the mean of twenty costs caps their risk" {
  sum = in_turn(List.filled(20, cost()), :unknown)
  expect sum.mean() == range(2000.0, 2000.0) and sum.step_count() <= 200
  expect 0.25 <= sum.chance_above(5000.0).upper <= 0.27
  expect sum.chance_above(5000.0).verdict(0.3) == :acceptable

  // What the mean showed is in the curves, so it outlasts a call that can't carry a mean.
  expect sum.max(PBox.exactly(1500.0), :unknown).chance_above(5000.0).upper <= 0.27
}

// Each percentile may be off by a step, which is about 1.2 points at the median.
test "percentiles are within the tail averages on each side of them" {
  dependence = each(Dependence.all)
  told = repair().with_mean(14.0, 15.0)
  for box in [
    cost(),
    told,
    cost().plus(told, dependence),
    cost().reduced(1).minus(count(), dependence),
    cost().reduced(1).times(PBox.exactly(-2.0), dependence),
    cost().times(told, dependence),
    in_turn([item(), repair(), item(), count(), item()], dependence),
    PBox.total(List.filled(30, told), dependence),
  ] {
    for percent in 2..=98 {
      chance = Chance(0.01) * percent
      expect box.percentile(chance - 0.015).high <= box.highest_average(1 - chance).high
      expect box.percentile(chance + 0.015).low >= box.lowest_average(chance).low
    }
  }
}

test "with no upper limit, the percentile at 1 ignores the mean" {
  expect PBox.from_mean(0.0, infinity, 5.0).percentile(1) == range(0.0, infinity)
}

test "more steps follow the mean more closely, and any number of them can be asked for" {
  steps = each(2000, Int.max_value())
  sum = coin().plus(coin(), :unknown, steps).plus(coin(), :unknown, steps)
  expect 0.75 <= sum.chance_at_least(2.0).upper <= 0.751
}

test "a stated mean limits the averages of a quantity that has no limit" {
  median = PBox.from_percentiles(0.0, infinity, [Percentile { chance: 0.5, value: 10.0 }])
  told = median.with_mean(50.0, 50.0)
  expect told.lowest_average(0.8) == range(3.75, 40.0)
  expect told.highest_average(0.2) == range(90.0, 235.0)

  mirrored = told.times(PBox.exactly(-1.0), :unknown)
  expect mirrored.highest_average(0.8) == range(-40.0, -3.75)
  expect mirrored.lowest_average(0.2) == range(-235.0, -90.0)
}
