// Builds a box from what's known of a quantity, or refuses a description that contradicts itself.

part of pbox

// Says that a quantity is at most `value` with at least this chance, and at least `value` with at
// least the remaining chance. The median is `Percentile { chance: 0.5, value }`.
pub data Percentile { chance: Chance, value: F64 }

// One way that things may turn out, in which a quantity is somewhere from `low` to `high`.
pub data Scenario { chance: Chance, low: F64, high: F64 }

// A quantity that's somewhere from `low` to `high`. Pass an infinity for a limit that isn't known.
pub fn PBox.from_range(low: F64, high: F64) -> PBox fails Problem {
  claim fails == not is_range(low, high)
  claim if succeeds {
    every step in result.ceiling.steps { step.value >= high }
  }

  claim if succeeds {
    every step in result.floor.steps { step.value >= -low }
  }

  claim if succeeds { result.step_count() == 1 }

  check_range(low, high)
  PBox.of(
    Curve.of([Step { value: high, chance: 1 }]),
    Curve.of([Step { value: negate(low), chance: 1 }]),
  )
}

// A quantity that's known exactly.
pub fn PBox.exactly(value: F64) -> PBox fails Problem {
  claim succeeds == value.is_finite()

  PBox.from_range(value, value)
}

// A quantity for which exactly one of these scenarios happens. Their ranges may overlap.
pub fn PBox.from_scenarios(scenarios: [Scenario]) -> PBox fails Problem {
  claim succeeds
    == (scenarios.all(one => is_range(one.low, one.high))
      and scenarios.sum(one => one.chance.units) == Fraction(1).units)

  // No step has more chance than the scenarios that are sure to be on its side.
  claim if succeeds { mixture.backs(ceiling_cases(scenarios), result.ceiling) }
  claim if succeeds { mixture.backs(floor_cases(scenarios), result.floor) }

  for scenario in scenarios { check_range(scenario.low, scenario.high) }

  // Ten large chances would overflow a Fraction.
  total = scenarios.sum(scenario => i128(scenario.chance.units))
  if total != Fraction(1).units { fail :total_is_not_one }

  PBox.of(mixture.curve_of(ceiling_cases(scenarios)), mixture.curve_of(floor_cases(scenarios)))
}

fn ceiling_cases(scenarios: [Scenario]) -> List<Case> {
  scenarios.map(one => Case(one.high, one.chance))
}

fn floor_cases(scenarios: [Scenario]) -> List<Case> {
  scenarios.map(one => Case(negate(one.low), one.chance))
}

// A quantity from `low` to `high` that has these percentiles, which can be in any order. Nothing is
// assumed about its shape between them.
pub fn PBox.from_percentiles(low: F64, high: F64, percentiles: [Percentile]) -> PBox fails Problem {
  claim succeeds
    == (is_range(low, high)
      and (every known in percentiles { known.value.is_finite() and low <= known.value <= high })
      and are_consistent(percentiles))

  // Each step is a limit or one of the percentiles.
  claim if succeeds {
    every step in result.ceiling.steps { step.value >= high or is_ceiling_of(percentiles, step) }
  }

  claim if succeeds {
    every step in result.floor.steps { step.value >= -low or is_floor_of(percentiles, step) }
  }

  check_range(low, high)
  for known in percentiles { check_within(low, high, known.value) }

  // Two values for one chance are refused too. Read as facts, they'd say that the quantity is never
  // between them, which is the opposite of what someone who's unsure of a percentile means.
  rising = percentiles.sorted_by(known => (known.value, known.chance))
  for i in 1..rising.size {
    invariant every j in 1..min(i, rising.size) {
      every k in 0..j {
        rising[k].chance <= rising[j].chance
          and (rising[k].value == rising[j].value or rising[k].chance < rising[j].chance)
      }
    }

    if rising[i - 1].value < rising[i].value and rising[i - 1].chance >= rising[i].chance {
      fail :conflicting_percentiles(rising[i - 1], rising[i])
    }
  }

  var ceiling: List<Step> = [Step { value: high, chance: 1 }]
  var floor: List<Step> = [Step { value: negate(low), chance: 1 }]
  for known in percentiles {
    invariant every step in ceiling { step.value >= high or is_ceiling_of(percentiles, step) }
    invariant every step in floor { step.value >= -low or is_floor_of(percentiles, step) }

    ceiling.push(Step { value: known.value, chance: known.chance })
    floor.push(Step { value: negate(known.value), chance: 1 - known.chance })
  }

  PBox.of(Curve.of(ceiling), Curve.of(floor))
}

// A quantity from `low` to `high` whose mean is known. Its true bounds are smooth, so they're
// enclosed by at most `steps` steps, and never more than 4,000.
pub fn PBox.from_mean(low: F64, high: F64, mean: F64, steps: StepCount = default_steps) -> PBox
    fails Problem {
  claim succeeds == (mean.is_finite() and low <= mean <= high)
  claim if succeeds { result.mean().low == mean and result.mean().high == mean }

  check_range(low, high)
  check_within(low, high, mean)
  PBox {
    ceiling: markov.curve_of(low, high, mean, steps),
    floor: markov.curve_of(negate(high), negate(low), negate(mean), steps),
    mean_range: Range { low: mean, high: mean },
  }
}

// The same quantity, now that its mean is known to be from `low` to `high`. The result keeps all
// that this box's steps say, and gains at most `steps` more from the mean.
// A mean never adds more than 4,000.
pub fn PBox.with_mean(self, low: F64, high: F64, steps: StepCount = default_steps) -> PBox
    fails Problem {
  claim succeeds == (is_range(low, high) and low <= @mean().high and @mean().low <= high)

  // The new mean is within the old one, and holds all of the overlap.
  claim if succeeds { @mean().low <= result.mean().low <= max(@mean().low, low) }
  claim if succeeds {
    min(@mean().high, high) <= result.mean().high <= @mean().high
  }

  claim if succeeds {
    every step in @ceiling.steps { curve.implies(result.ceiling.steps, step) }
  }

  claim if succeeds {
    every step in @floor.steps { curve.implies(result.floor.steps, step) }
  }

  check_range(low, high)
  stated = Range { low, high }
  if @mean_range.overlap(stated) is none { fail :conflicting_means(stated, @mean_range) }

  // This box's mean was rounded outward, so the overlap alone could be just out of the curves'
  // reach, and leave no distribution at all.
  mean_range = Range {
    low: max(@mean_range.low, min(low, tails.reachable_mean(@ceiling))),
    high: min(@mean_range.high, max(high, negate(tails.reachable_mean(@floor)))),
  }

  facts = PBox { ..self, mean_range }.tail_facts(scale.chances_to_keep(steps))
  PBox {
    ceiling: Curve.of(@ceiling.steps + facts.ceiling),
    floor: Curve.of(@floor.steps + facts.floor),
    mean_range,
  }
}

fn check_within(low: F64, high: F64, value: F64) fails Problem {
  if not (value.is_finite() and low <= value <= high) { fail :outside_limits(value) }
}

fn check_range(low: F64, high: F64) fails Problem {
  if not is_range(low, high) { fail :empty_range(low, high) }
}
