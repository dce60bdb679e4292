// Narrows a box by what else is known of its quantity, such as its mean.

part of pbox

// Steps for each of a box's curves, in any order.
type Facts { ceiling: List<Step>, floor: List<Step> }

// Returns what the tail averages say about the percentiles at these rising chances.
fn PBox.tail_facts(self, at: [Chance]) -> Facts {
  Facts {
    ceiling: tails.steps(@ceiling, @floor, @mean_range.high, at),
    floor: tails.steps(@floor, @ceiling, -@mean_range.low, at),
  }
}

// Returns the box with the part of its mean that's in `mean`, or none if that's all of it.
fn PBox.with_narrower_mean(self, mean: Range?) -> PBox? {
  mean_range = @mean_range.overlap(try mean) else panic("both hold the true mean")
  if mean_range == @mean_range { none } else { PBox { ..self, mean_range } }
}

// Returns the chances at which to try a smooth bound. There are several for each step that's kept,
// so that they can be spaced evenly among a curve's own.
fn candidates(steps: StepCount) -> List<Chance> {
  scale.rough_cuts(4 * min(steps, scale.most_parts / 4))
}

fn PBox.improved(self, facts: Facts, steps: StepCount) -> PBox {
  PBox {
    ceiling: @ceiling.improved(facts.ceiling, steps),
    floor: @floor.improved(facts.floor, steps),
    mean_range: @mean_range,
  }
}
