// What the scripts and the tests both use. It's here because a script can't import a .tests file.

import pbox { Chance, Dependence, PBox, Range, Scenario, StepCount }

// Has `count` equally likely scenarios. The first is from `low` to `high`, and each is 1 above the
// one before.
pub fn evenly_spaced(count: Int, low: Int, high: Int) -> PBox {
  PBox.from_scenarios(List.filled_by(count, i => Scenario {
    chance: Chance(1).div(count, :down),
    low: F64(low + i),
    high: F64(high + i),
  }))
}

// Adds the boxes as a user would without `total`.
pub fn in_turn(boxes: [PBox], dependence: Dependence, steps: StepCount = 200) -> PBox {
  var sum = boxes[0]
  for box in boxes[1..] { sum = sum.plus(box, dependence, steps) }
  sum
}

// Says that a range holds these ends, and is wider by at most one part in a billion.
pub fn is_about(found: Range, low: F64, high: F64) -> Bool {
  0.0 <= low - found.low <= low.abs() * 1e-9 and 0.0 <= found.high - high <= high.abs() * 1e-9
}
