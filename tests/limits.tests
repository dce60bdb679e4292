// A caller may pass any limit on steps, even the largest whole number, so as to lose nothing.

import pbox { PBox }

const no_limit = Int.max_value()

fn unit() -> PBox { PBox.from_range(0.0, 1.0) }

test "with no limit on steps, a range that learns nothing stays one step" {
  expect unit().intersection(PBox.from_range(0.0, 2.0), no_limit) == unit()
  expect unit().with_mean(0.0, 1.0, no_limit) == unit()
}

test "with no limit on steps, a mean is followed closely" {
  for box in [PBox.from_mean(0.0, 1.0, 0.5, no_limit), unit().with_mean(0.5, 0.5, no_limit)] {
    expect 0.625 <= box.chance_above(0.8).upper <= 0.626
  }
}
