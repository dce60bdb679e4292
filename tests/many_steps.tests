// A caller may pass any limit on steps, even the largest whole number, so as to lose nothing.

import pbox { Dependence, PBox, Scenario }
import /test/support/boxes { evenly_spaced }

const no_limit = Int.max_value()

fn unit() -> PBox { PBox.from_range(0.0, 1.0) }

test "with no limit on steps, a range that learns nothing stays one step" {
  expect unit().intersection(PBox.from_range(0.0, 2.0), no_limit) == unit()
  expect unit().with_mean(0.0, 1.0, no_limit) == unit()
}

test "with no limit on steps, a mean is followed closely" {
  for box in [PBox.from_mean(0.0, 1.0, 0.5, no_limit), unit().with_mean(0.5, 0.5, no_limit)] {
    expect 0.625 <= box.chance_above(0.8).upper <= 0.626
  }
}

test "a mean takes the steps that it's allowed, up to 4,000" {
  steps = each(3999, 4000, 4001, 1_000_000)
  expect PBox.from_mean(0.0, F64.infinity(), 1.0, steps).step_count() == min(steps, 4000)

  positive = PBox.from_range(0.0, F64.infinity())
  expect positive.with_mean(1.0, 1.0, steps).step_count() == min(steps, 4000)
}

test "a box with more steps than a mean may add keeps them all" {
  fine = evenly_spaced(5000, low: 0, high: 1)

  expect fine.with_mean(0.0, 5000.0, no_limit) == fine
  expect fine.intersection(PBox.from_range(0.0, 5000.0), no_limit) == fine
}

// If they're independent, they have 8,192 sums.
test "with no limit on steps, a total keeps all that its boxes' steps say" {
  bits = List.filled_by(13, i => PBox.from_scenarios([0.0, F64(1 << i)].map(value => Scenario {
    chance: 0.5,
    low: value,
    high: value,
  })))

  total = PBox.total(bits, :independent, no_limit)
  expect total.step_count() == 8192 and total.chance_above(8190.0).upper == 0.0001220703125
  expect PBox.total(bits, each(Dependence.all), no_limit).mean() == total.mean()
}
