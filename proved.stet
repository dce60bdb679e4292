// Laws about several calls. This file is only here for its proofs, and users can't import it.

import ./pbox { Chance, ChanceBounds, PBox, StepCount }

spec fn encloses(wide: ChanceBounds, narrow: ChanceBounds) -> Bool {
  wide.lower <= narrow.lower and narrow.upper <= wide.upper
}

pub proof fn reducing_only_widens(box: PBox, steps: StepCount, threshold: F64) {
  require not threshold.is_nan()

  claim if box.reduced(steps) returns reduced {
    encloses(reduced.chance_at_most(threshold), box.chance_at_most(threshold))
      and encloses(reduced.chance_below(threshold), box.chance_below(threshold))
      and encloses(reduced.chance_above(threshold), box.chance_above(threshold))
      and encloses(reduced.chance_at_least(threshold), box.chance_at_least(threshold))
  }
}

// Saving steps can lose a verdict, but can't gain one or turn one around.
pub proof fn reducing_invents_no_verdict(
  box: PBox,
  steps: StepCount,
  threshold: F64,
  limit: Chance,
) {
  require not threshold.is_nan()

  claim if box.reduced(steps) returns reduced {
    reduced.chance_above(threshold).verdict(limit) == :undecided
      or reduced.chance_above(threshold).verdict(limit)
        == box.chance_above(threshold).verdict(limit)
  }

  reducing_only_widens(box, steps, threshold)
}
