// Proofs that reducing a box only widens its answers, and that a stated mean or an intersection
// only narrows them. None of the three can turn a verdict around.

part of pbox

spec fn encloses(wide: ChanceBounds, narrow: ChanceBounds) -> Bool {
  wide.lower <= narrow.lower and narrow.upper <= wide.upper
}

spec fn encloses_at(wide: PBox, narrow: PBox, threshold: F64) -> Bool {
  require not threshold.is_nan()

  encloses(wide.chance_at_most(threshold), narrow.chance_at_most(threshold))
    and encloses(wide.chance_below(threshold), narrow.chance_below(threshold))
    and encloses(wide.chance_above(threshold), narrow.chance_above(threshold))
    and encloses(wide.chance_at_least(threshold), narrow.chance_at_least(threshold))
}

pub proof fn reducing_only_widens(box: PBox, steps: StepCount, threshold: F64) {
  require not threshold.is_nan()

  claim if box.reduced(steps) returns reduced { encloses_at(reduced, box, threshold) }
}

pub proof fn reducing_only_widens_percentiles(box: PBox, steps: StepCount, chance: Chance) {
  claim if box.reduced(steps) returns reduced {
    reduced.percentile(chance).low <= box.percentile(chance).low
      and box.percentile(chance).high <= reduced.percentile(chance).high
  }
}

// Saving steps can lose a verdict, but can't gain one or turn one around.
pub proof fn reducing_invents_no_verdict(
  box: PBox,
  steps: StepCount,
  threshold: F64,
  limit: Chance,
) {
  require not threshold.is_nan()

  claim if box.reduced(steps) returns reduced {
    reduced.chance_above(threshold).verdict(limit) == :undecided
      or reduced.chance_above(threshold).verdict(limit)
        == box.chance_above(threshold).verdict(limit)
  }

  // Wider bounds can only clear the limit if the narrower ones did.
  reducing_only_widens(box, steps, threshold)
}

pub proof fn stating_a_mean_only_narrows(
  box: PBox,
  low: F64,
  high: F64,
  steps: StepCount,
  threshold: F64,
) {
  require not threshold.is_nan()

  claim if box.with_mean(low, high, steps) returns told { encloses_at(box, told, threshold) }
}

pub proof fn stating_a_mean_only_narrows_percentiles(
  box: PBox,
  low: F64,
  high: F64,
  steps: StepCount,
  chance: Chance,
) {
  claim if box.with_mean(low, high, steps) returns told {
    box.percentile(chance).low <= told.percentile(chance).low
      and told.percentile(chance).high <= box.percentile(chance).high
  }
}

// The harm would be to lose a verdict by saying more, or to have one turn around.
pub proof fn stating_a_mean_keeps_every_verdict(
  box: PBox,
  low: F64,
  high: F64,
  steps: StepCount,
  threshold: F64,
  limit: Chance,
) {
  require not threshold.is_nan(), box.chance_above(threshold).verdict(limit) != :undecided

  claim if box.with_mean(low, high, steps) returns told {
    told.chance_above(threshold).verdict(limit) == box.chance_above(threshold).verdict(limit)
  }

  stating_a_mean_only_narrows(box, low, high, steps, threshold)
}

pub proof fn an_intersection_only_narrows(a: PBox, b: PBox, steps: StepCount, threshold: F64) {
  require not threshold.is_nan()

  claim if a.intersection(b, steps) returns both {
    encloses_at(a, both, threshold) and encloses_at(b, both, threshold)
  }
}

pub proof fn an_intersection_only_narrows_percentiles(
  a: PBox,
  b: PBox,
  steps: StepCount,
  chance: Chance,
) {
  claim if a.intersection(b, steps) returns both {
    max(a.percentile(chance).low, b.percentile(chance).low) <= both.percentile(chance).low
      and both.percentile(chance).high <= min(a.percentile(chance).high, b.percentile(chance).high)
  }
}

// The harm would be for a second source to hide what one of them showed, or to overrule it. So
// boxes that give opposite verdicts on any risk have no intersection.
pub proof fn an_intersection_keeps_every_verdict(
  a: PBox,
  b: PBox,
  steps: StepCount,
  threshold: F64,
  limit: Chance,
) {
  require not threshold.is_nan()

  claim if a.intersection(b, steps) returns both {
    every box in [a, b] {
      box.chance_above(threshold).verdict(limit) == :undecided
        or box.chance_above(threshold).verdict(limit) == both.chance_above(threshold).verdict(limit)
    }
  }

  an_intersection_only_narrows(a, b, steps, threshold)
}
