// Worked examples of short totals. The scripts in test/ have the long ones.

import pbox { Chance, Dependence, PBox, Percentile, Scenario }
import /test/support/boxes { in_turn, is_about }
import ./helpers { bounds, coin, cost, count, item, range, repair }

test "no boxes total zero, and one box totals itself" {
  dependence = each(Dependence.all)
  nothing = PBox.total([], dependence)
  expect nothing == PBox.exactly(0.0) and nothing.mean() == range(0.0, 0.0)
  expect PBox.total([repair()], dependence) == repair()
}

test "a total of three coins depends on how they're related" {
  coins = List.filled(3, coin())
  independent = PBox.total(coins, :independent)
  perfect = PBox.total(coins, :perfect)
  expect independent.chance_at_least(2.0) == bounds(0.5, 0.5)
  expect perfect.chance_at_least(2.0) == bounds(0.5, 0.5)
  expect independent.chance_at_least(3.0) == bounds(0.125, 0.125)
  expect perfect.chance_at_least(3.0) == bounds(0.5, 0.5)
  expect 0.75 <= PBox.total(coins, :unknown).chance_at_least(2.0).upper <= 0.77
}

fn loss(size: F64, chance: Chance) -> PBox {
  PBox.from_scenarios([
    Scenario { chance, low: size, high: size },
    Scenario { chance: 1 - chance, low: 0.0, high: 0.0 },
  ])
}

test "the verdict on a total of three losses depends on how they're related" {
  dependence = each(Dependence.all)
  total = PBox.total([loss(1.0, 0.1), loss(2.0, 0.2), loss(4.0, 0.3)], dependence)
  expect is_about(total.mean(), 1.7, 1.7)

  risk = total.chance_above(4.0)
  expect (risk, risk.verdict(0.1)) == match dependence {
    :independent => (bounds(0.084, 0.084), :acceptable)
    :perfect => (bounds(0.2, 0.2), :unacceptable)
    :unknown => (bounds(0, 0.3), :undecided)
  }
}

test "a total of costs with no upper limit still has a bounded risk" {
  open_ended = PBox.from_scenarios([
    Scenario { chance: 0.9, low: 0.0, high: 10.0 },
    Scenario { chance: 0.1, low: 10.0, high: F64.infinity() },
  ])

  dependence = each(Dependence.all)
  total = PBox.total(List.filled(3, open_ended), dependence)
  expect 3.0 - 3e-9 <= total.mean().low <= 3.0 and total.mean().high == F64.infinity()
  expect total.chance_above(30.0) == match dependence {
    :independent => bounds(0, 0.271)
    :perfect => bounds(0, 0.1)
    :unknown => bounds(0, 0.3)
  }
}

// The third is 1 when the first two differ, so the true chance is 75%.
test "coins that are only independent in pairs need a total with no assumption" {
  coins = List.filled(3, coin())
  expect PBox.total(coins, :independent).chance_above(1.0).upper == 0.5

  unknown = PBox.total(coins, :unknown).chance_above(1.0)
  expect unknown.lower <= 0.75 <= unknown.upper
}

test "a total is as tight as adding one at a time" {
  dependence = each(Dependence.all)
  boxes = [item(), cost(), repair(), item(), count()][..each(2, 3, 5)]
  total = PBox.total(boxes, dependence)
  sum = in_turn(boxes, dependence)
  expect total.mean() == sum.mean()
  for thousandths in 0..=1000 {
    chance = Chance(0.001) * thousandths
    expect sum.percentile(chance).low <= total.percentile(chance).low
    expect total.percentile(chance).high <= sum.percentile(chance).high
  }
}

test "a total keeps the steps that were asked for" {
  dependence = each(Dependence.all)
  expect PBox.total([cost()], dependence, steps: 7).step_count() <= 7
  expect PBox.total([cost(), cost()], dependence, steps: 7).step_count() <= 7
  expect 150 < PBox.total([cost(), count()], dependence).step_count() <= 200
  expect 200 < PBox.total([cost(), count()], dependence, steps: 300).step_count() <= 300
}

test "a total with no assumption uses its items' tail averages" {
  total = PBox.total(List.filled(20, item()), :unknown)
  expect is_about(total.mean(), 1946.0, 2348.0)
  expect 1840.0 <= total.percentile(0.8).low and total.percentile(0.8).high <= 2980.0
  expect total.chance_above(3000.0).upper <= 0.19
  expect total.chance_at_least(2940.0).upper >= 0.2
}

test "with no assumption, a total's percentiles are within the sums of its items' tail averages" {
  boxes = [item(), cost(), repair().with_mean(14.0, 15.0), item(), count(), repair(), coin()]
  total = PBox.total(boxes, :unknown)
  for percent in 2..=98 {
    chance = Chance(0.01) * percent
    expect total.percentile(chance - 0.015).high
      <= boxes.sum(box => box.highest_average(1 - chance).high)
    expect total.percentile(chance + 0.015).low >= boxes.sum(box => box.lowest_average(chance).low)
  }
}

test "plain ranges among a total's items shift its percentiles by their limits" {
  plain = PBox.total([item(), item(), item()], :unknown)
  total =
    PBox.total([PBox.from_range(-3.0, 5.0), item(), PBox.exactly(10.0), item(), item()], :unknown)

  for percent in 0..=100 {
    chance = Chance(0.01) * percent
    expect total.percentile(chance).low.is_near(plain.percentile(chance).low + 7.0, 1e-9)
    expect total.percentile(chance).high.is_near(plain.percentile(chance).high + 15.0, 1e-9)
  }
}

test "a total uses the mean of an item that has just one step" {
  boxes = List.filled(10, item()) + List.filled(10, cost().reduced(1))
  expect PBox.total(boxes, :unknown).percentile(0.485).high
    <= boxes.sum(box => box.highest_average(0.5).high)
}

test "the README's total of many costs gives what it shows" {
  job = PBox.from_percentiles(80.0, 200.0, [
    Percentile { chance: 0.5, value: 100.0 },
    Percentile { chance: 0.9, value: 130.0 },
    Percentile { chance: 0.99, value: 160.0 },
  ]).with_mean(95.0, 105.0)

  total = PBox.total(List.filled(20, job), :unknown)
  expect "{total.mean()}" == "1900 to 2100" and total.highest_average(0.05).high.ceil() == 3633.0
  expect "{total.chance_above(3000.0)}" == "0% to 17.2%"
}
