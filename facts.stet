// Narrows a box by what else is known of its quantity, such as its mean.

part of pbox

// What's been learned of a quantity: steps for each curve, in any order, and a range for its mean.
type Facts { ceiling: List<Step>, floor: List<Step>, mean_range: Range }

// Returns what the tail averages say about the percentiles at these rising chances.
fn PBox.tail_facts(self, at: [Chance]) -> Facts {
  Facts {
    ceiling: tails.steps(@ceiling, @floor, @mean_range.high, at),
    floor: tails.steps(@floor, @ceiling, -@mean_range.low, at),
    mean_range: @mean_range,
  }
}

// Returns what follows from the mean being in `mean`, or none if the box knows that already.
fn PBox.facts_from_mean(self, mean: Range?, steps: StepCount) -> Facts? {
  mean_range = @mean_range.overlap(try mean) else panic("both hold the true mean")
  if mean_range == @mean_range { return none }
  PBox { ..self, mean_range }.tail_facts(scale.chances_to_try(steps))
}

// Takes the facts' mean, and as many of their steps as the limit leaves room for.
fn PBox.with_facts(self, facts: Facts, steps: StepCount) -> PBox {
  PBox {
    ceiling: @ceiling.improved(facts.ceiling, steps),
    floor: @floor.improved(facts.floor, steps),
    mean_range: facts.mean_range,
  }
}
