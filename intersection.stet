// Puts two descriptions of one quantity together.

part of pbox

// What two descriptions of one quantity say together. It's refused if they contradict each other.
// The result keeps all that either box's steps say, and gains at most `steps` more from the mean.
// A mean never adds more than 4,000.
pub fn PBox.intersection(self, other: PBox, steps: StepCount = default_steps) -> PBox
    fails Problem {
  // It's refused exactly when the curves conflict, or leave no mean that both boxes allow.
  claim succeeds
    == (between_both_curves(self, other) returns box
      and max(max(@mean().low, other.mean().low), box.mean().low)
        <= min(min(@mean().high, other.mean().high), box.mean().high))

  claim if succeeds { result.keeps_steps_of(self) and result.keeps_steps_of(other) }

  box = between_both_curves(self, other)
  mean = shared_mean(@mean_range, other.mean_range)
  box.with_mean(mean.low, mean.high, steps)
}

// Returns a box with the steps of both, which knows nothing of their means.
fn between_both_curves(a: PBox, b: PBox) -> PBox fails Problem {
  claim succeeds == every threshold: F64 { threshold.is_nan() or chances_meet(a, b, threshold) }
  claim if succeeds { result.keeps_steps_of(a) and result.keeps_steps_of(b) }
  claim if succeeds { result.ceiling.is_from(a.ceiling, b.ceiling) }
  claim if succeeds { result.floor.is_from(a.floor, b.floor) }

  ceiling = a.ceiling.merged(b.ceiling)
  floor = a.floor.merged(b.floor)
  for step in ceiling.steps {
    if step.chance + floor.below(-step.value) > 1 { fail :conflicting_chances(step.value) }
  }

  PBox.of(ceiling, floor)
}

// A refusal names the lower range first, so that it doesn't depend on the order of the boxes.
fn shared_mean(a: Range, b: Range) -> Range fails Problem {
  a.overlap(b)
    else fail if a.low < b.low { :conflicting_means(a, b) } else { :conflicting_means(b, a) }
}
