// What it means for a box to hold some data, and the terms that the calls' own claims use.

part of pbox

// Says that every step of the box is true of these equally likely values.
pub spec fn PBox.holds(self, values: [F64]) -> Bool {
  (every step in @ceiling.steps {
    step.chance.units * values.size <= scaled(values.count(x => x <= step.value))
  })
    and every step in @floor.steps {
      step.chance.units * values.size <= scaled(values.count(x => -x <= step.value))
    }
}

// Scales a count so that it can be compared with a chance's units times the number of values.
pub spec fn scaled(count: Int) -> Int { count * Fraction(1).units }

// An older name for `scaled`, which importers' proofs may use. Everywhere else in this package, a
// share is a part of the outcomes.
pub spec fn share(count: Int) -> Int { scaled(count) }

// Says that a higher value always has a higher chance.
pub spec fn are_consistent(percentiles: [Percentile]) -> Bool {
  every a in percentiles {
    every b in percentiles {
      if a.value < b.value { a.chance < b.chance }
    }
  }
}

spec fn is_ceiling_of(percentiles: [Percentile], step: Step) -> Bool {
  any known in percentiles { step.value == known.value and step.chance == known.chance }
}

spec fn is_floor_of(percentiles: [Percentile], step: Step) -> Bool {
  any known in percentiles {
    step.value == -known.value and step.chance == 1 - known.chance
  }
}

// Says that both boxes allow some one chance of being at most `threshold`.
spec fn chances_meet(a: PBox, b: PBox, threshold: F64) -> Bool {
  a.ceiling.at_most(threshold) + b.floor.below(-threshold) <= 1
    and b.ceiling.at_most(threshold) + a.floor.below(-threshold) <= 1
}

// Says that this box's steps say all that the other's do.
pub spec fn PBox.keeps_steps_of(self, other: PBox) -> Bool {
  (every step in other.ceiling.steps { curve.implies(@ceiling.steps, step) })
    and every step in other.floor.steps { curve.implies(@floor.steps, step) }
}
