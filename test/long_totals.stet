// Worked examples of totals of hundreds of boxes.

import pbox { Chance, Dependence, PBox, Scenario }
import ./support/checks { check_that, total_within }

fn total_of(boxes: [PBox], dependence: Dependence) -> PBox { total_within(10s, boxes, dependence) }

// The bounds have to include the true chances from `low` to `high`, and to end by `most`.
fn check_risk(total: PBox, threshold: F64, low: Chance, high: Chance, most: Chance) {
  risk = total.chance_above(threshold)
  check_that(risk.lower <= low and high <= risk.upper <= most, "over {threshold}: {risk}")
}

fn check_mean(total: PBox, low: F64, high: F64) {
  mean = total.mean()
  check_that(
    0.0 <= low - mean.low <= low * 1e-9 and 0.0 <= mean.high - high <= high * 1e-9,
    "the mean is {mean}",
  )
}

fn policy() -> PBox {
  PBox.from_scenarios([
    Scenario { chance: 0.9, low: 0.0, high: 0.0 },
    Scenario { chance: 0.1, low: 900.0, high: 1000.0 },
  ])
}

fn policies() {
  total = total_of(List.filled(500, policy()), :independent)
  check_risk(total, 70_000.0, 0.0000603, 0.001774, most: 0.002)
  check_mean(total, 45_000.0, 50_000.0)
}

fn policies_with_a_mean(told: PBox) {
  total = total_of(List.filled(500, told), :independent)
  check_risk(total, 70_000.0, 0.0004546, 0.0004548, most: 0.003)
  check_mean(total, 47_500.0, 47_500.0)

  percentile = total.percentile(0.99)
  check_that(percentile.high <= 67_000.0, "the 99th percentile is {percentile}")

  worst = total.highest_average(0.05)
  check_that(worst.high <= 65_000.0, "the highest 5% averages {worst}")
}

fn main() {
  policies()
  policies_with_a_mean(policy().with_mean(95.0, 95.0))
  policies_with_a_mean(policy().intersection(PBox.from_mean(0.0, 1000.0, 95.0)))
}
