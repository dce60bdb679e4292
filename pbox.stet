// Probability boxes: uncertain quantities, held as bounds on their distributions.
//
// Build a PBox from what you know, combine it with others, and ask for the chance of passing a
// threshold. Every answer is a pair of bounds, and all rounding widens them.

pub module

part building, intersection, questions, arithmetic, total, facts
part proofs/terms, proofs/holds_the_truth, proofs/wider_or_narrower

import ./core/chance as chances
import ./core/convolution
import ./core/curve { Curve, Step, negated }
import ./core/frechet
import ./core/markov
import ./core/mixture { Case }
import ./core/range { Operation, is_range }
import ./core/rounding { add_down, add_up, multiply_down, multiply_up, negate }
import ./core/scale
import ./core/tails

// A probability from 0 to 1, as an exact decimal with 18 places. Write 5% as `0.05`.
pub type Chance = chances.Chance

// A Chance without its range. To read one, write `Chance.of(try Fraction.read(text))`.
pub type Fraction = chances.Fraction

pub type ChanceBounds = chances.ChanceBounds
pub type Verdict = chances.Verdict
pub type Range = range.Range

// How many steps each of a box's two curves may have. It's at least 1.
pub type StepCount = curve.StepCount

// With this many, one call loses about 1% of chance near the median, and far less in the tails.
pub const default_steps = 200

// Why a description of a quantity was refused.
pub type Problem =
  | empty_range(F64, F64)
  | outside_limits(F64)
  | conflicting_percentiles(Percentile, Percentile)
  | total_is_not_one
  | conflicting_means(Range, Range)
  | conflicting_chances(F64)

Problem is Shown {
  fn text(self) -> Text {
    match self {
      :empty_range(low, high) => "there's no finite number from {low} to {high}"
      :outside_limits(value) => "{value} isn't a finite number within the limits"
      :conflicting_percentiles(a, b) => "the percentiles at {a.value} and {b.value} conflict"
      :total_is_not_one => "the scenarios' chances don't add up to exactly 1"
      :conflicting_means(stated, known) => "the mean can't be {stated}, since it's {known}"
      :conflicting_chances(value) => "the boxes disagree about the chance of more than {value}"
    }
  }
}

// A quantity whose distribution is only known to lie between two curves, and its mean in a range.
//
// `ceiling` is the lower curve, and limits how large the quantity can be. `floor` is the lower
// curve of the quantity's negation, which is the upper curve upside down. So one piece of code
// serves both sides.
//
// Some distribution between the curves always has its mean in `mean_range`.
pub type PBox { ceiling: Curve, floor: Curve, mean_range: Range } where never_cross(ceiling, floor)

// A quantity of which nothing is known but its curves.
fn PBox.of(take ceiling: Curve, take floor: Curve) -> PBox {
  mean_range = Range { low: negate(tails.most_mean(floor)), high: tails.most_mean(ceiling) }
  PBox { ceiling, floor, mean_range }
}

// Being below a value and being at least that value can't have chances that add up to more than 1.
fn never_cross(ceiling: Curve, floor: Curve) -> Bool {
  floor.steps.all(step => ceiling.below(-step.value) + step.chance <= 1)
}

// Returns the number of steps in whichever curve has more.
pub fn PBox.step_count(self) -> Int { max(@ceiling.steps.size, @floor.steps.size) }

// Returns a box with at most this many steps, which holds every distribution that this one does.
// Steps are kept closest together in the tails.
pub fn PBox.reduced(self, steps: StepCount) -> PBox {
  claim result.step_count() <= steps
  claim if @step_count() <= steps { identical(result, self) }
  claim result.limits() == @limits()
  claim identical(result.mean(), @mean())

  PBox { ceiling: @ceiling.reduced(steps), floor: @floor.reduced(steps), mean_range: @mean_range }
}
