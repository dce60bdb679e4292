// Worked examples of totals of hundreds of boxes.

import pbox { Chance, Dependence, PBox, Percentile, Range, Scenario }
import ./support/boxes { evenly_spaced, is_about }
import ./support/checks { check_that, total_within }

fn total_of(boxes: [PBox], dependence: Dependence) -> PBox { total_within(10s, boxes, dependence) }

// The bounds have to include the true chances from `low` to `high`, and to end by `most`.
fn check_risk(total: PBox, threshold: F64, low: Chance, high: Chance, most: Chance) {
  risk = total.chance_above(threshold)
  check_that(risk.lower <= low and high <= risk.upper <= most, "over {threshold}: {risk}")
}

fn check_mean(total: PBox, low: F64, high: F64) {
  check_that(is_about(total.mean(), low, high), "the mean is {total.mean()}")
}

fn check_median(total: PBox, low: F64, high: F64, widest: Range) {
  median = total.percentile(0.5)
  check_that(
    widest.low <= median.low <= low and high <= median.high <= widest.high,
    "the median is {median}",
  )
}

fn policy() -> PBox {
  PBox.from_scenarios([
    Scenario { chance: 0.9, low: 0.0, high: 0.0 },
    Scenario { chance: 0.1, low: 900.0, high: 1000.0 },
  ])
}

fn policies() {
  total = total_of(List.filled(500, policy()), :independent)
  check_risk(total, 70_000.0, 0.0000603, 0.001774, most: 0.002)
  check_mean(total, 45_000.0, 50_000.0)
}

fn policies_with_a_mean(told: PBox) {
  total = total_of(List.filled(500, told), :independent)
  check_risk(total, 70_000.0, 0.0004546, 0.0004548, most: 0.003)
  check_mean(total, 47_500.0, 47_500.0)

  percentile = total.percentile(0.99)
  check_that(percentile.high <= 67_000.0, "the 99th percentile is {percentile}")

  worst = total.highest_average(0.05)
  check_that(worst.high <= 65_000.0, "the highest 5% averages {worst}")
}

fn evens() {
  even = evenly_spaced(100, low: 1, high: 1)
  shorter = total_of(List.filled(200, even), :independent)
  check_risk(shorter, 12_000.0, 0.00000145065, 0.00000145075, most: 0.00002)
  check_mean(shorter, 10_100.0, 10_100.0)

  longer = total_of(List.filled(500, even), :independent)
  check_risk(longer, 27_000.0, 0.00333195, 0.00333205, most: 0.01)
  check_median(longer, 25_250.0, 25_250.0, widest: Range { low: 25_000.0, high: 25_500.0 })
}

// No two of these step at the same chances.
fn cost(k: Int) -> PBox {
  PBox.from_percentiles(0.0, 100.0, List.filled_by(99, i => Percentile {
    chance: Chance(0.01) * (i + 1) + Chance(0.00001) * (377 * k % 1000),
    value: F64(i + 1),
  }))
}

fn agreeing_costs() {
  total = total_of(List.filled_by(500, i => cost(i + 1)), :perfect)
  check_median(total, 24_500.0, 25_000.0, widest: Range { low: 23_500.0, high: 26_000.0 })
}

// Each of 200 costs has 200 values, which are known to within 1. They start at the cost's `least`,
// and average 99.5 to 100.5 more.
fn detailed_costs(dependence: Dependence) {
  costs = List.filled_by(200, least => evenly_spaced(200, low: least, high: least + 1))
  total = total_within(60s, costs, dependence)
  check_that(
    total.mean() == Range { low: 39_800.0, high: 40_000.0 },
    "the {dependence.name} total of 200 detailed costs has a mean of {total.mean()}",
  )

  // The highest 20% average at most 180.5 above each least, and a step adds less than 1.5.
  if dependence == :unknown {
    percentile = total.percentile(0.8)
    check_that(
      56_000.0 <= percentile.high <= 56_300.0,
      "the unknown total of 200 detailed costs has an 80th percentile of {percentile}",
    )
  }
}

fn main() {
  for dependence in Dependence.all { detailed_costs(dependence) }
  agreeing_costs()
  evens()
  policies()
  policies_with_a_mean(policy().with_mean(95.0, 95.0))
  policies_with_a_mean(policy().intersection(PBox.from_mean(0.0, 1000.0, 95.0)))
}
