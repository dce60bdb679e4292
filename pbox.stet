// Probability boxes: uncertain quantities, held as bounds on their distributions.
//
// Build a PBox from what you know, combine it with others, and ask for the chance of passing a
// threshold. Every answer is a pair of bounds, and all rounding widens them.

pub module

import ./core/chance
import ./core/curve { Curve, Step }
import ./core/range { is_range }
import ./core/rounding { negate }

// A probability from 0 to 1, as an exact decimal with 18 places. Write 5% as `0.05`.
pub type Chance = chance.Chance

// A Chance without its range. To read one, write `Chance.of(try Fraction.read(text))`.
pub type Fraction = chance.Fraction

pub type ChanceBounds = chance.ChanceBounds
pub type Verdict = chance.Verdict
pub type Range = range.Range

// Why a description of a quantity was refused.
pub type Problem = empty_range(F64, F64)

Problem is Shown {
  fn text(self) -> Text {
    match self {
      :empty_range(low, high) => "there's no finite number from {low} to {high}"
    }
  }
}

// A quantity whose distribution is only known to lie between two curves.
//
// `ceiling` is the lower curve, and limits how large the quantity can be. `floor` is the lower
// curve of the quantity's negation, which is the upper curve upside down. So one piece of code
// serves both sides.
pub type PBox { ceiling: Curve, floor: Curve } where never_cross(ceiling, floor)

// Being below a value and being at least that value can't have chances that add up to more than 1.
fn never_cross(ceiling: Curve, floor: Curve) -> Bool {
  floor.steps.all(step => ceiling.below(-step.value) + step.chance <= 1)
}

// A quantity that's somewhere from `low` to `high`. Pass an infinity for a limit that isn't known.
pub fn PBox.from_range(low: F64, high: F64) -> PBox fails Problem {
  claim fails == not is_range(low, high)

  check_range(low, high)
  PBox {
    ceiling: Curve.of([Step { value: high, chance: 1 }]),
    floor: Curve.of([Step { value: negate(low), chance: 1 }]),
  }
}

// A quantity that's known exactly.
pub fn PBox.exactly(value: F64) -> PBox fails Problem { PBox.from_range(value, value) }

fn check_range(low: F64, high: F64) fails Problem {
  if not is_range(low, high) { fail :empty_range(low, high) }
}

// Bounds the cumulative probability, so it gives the box's two curves at `threshold`.
pub fn PBox.chance_at_most(self, threshold: F64) -> ChanceBounds {
  require not threshold.is_nan()

  ChanceBounds { lower: @ceiling.at_most(threshold), upper: 1 - @floor.below(-threshold) }
}

// Bounds the chance that the quantity is less than `threshold`.
pub fn PBox.chance_below(self, threshold: F64) -> ChanceBounds {
  require not threshold.is_nan()

  ChanceBounds { lower: @ceiling.below(threshold), upper: 1 - @floor.at_most(-threshold) }
}

// Bounds the chance that the quantity is more than `threshold`.
pub fn PBox.chance_above(self, threshold: F64) -> ChanceBounds {
  require not threshold.is_nan()

  @chance_at_most(threshold).complement()
}

// Bounds the chance that the quantity is `threshold` or more.
pub fn PBox.chance_at_least(self, threshold: F64) -> ChanceBounds {
  require not threshold.is_nan()

  @chance_below(threshold).complement()
}

// Returns the least and the most that the quantity can be.
pub fn PBox.limits(self) -> Range {
  Range { low: negate(@floor.value_at(1)), high: @ceiling.value_at(1) }
}
