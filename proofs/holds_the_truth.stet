// Proofs that a box holds the data that it describes. Data is a list of equally likely values.

part of pbox

// A floor is a ceiling for the negated values, so lemmas about one curve serve both.
proof fn holds_by_curves(box: PBox, values: [F64]) {
  claim box.holds(values) == (box.ceiling.holds(values) and box.floor.holds(negated(values)))
}

proof fn count_negated(values: [F64], limit: F64) {
  claim negated(values).count(x => x <= limit) == values.count(x => -x <= limit)
}

// Whatever its chance, a step at or past the limits is true.
proof fn steps_past_limits_hold(low: F64, high: F64, step: Step, values: [F64]) {
  require every x in values { low <= x <= high }

  claim if step.value >= high { step.holds(values) }
  claim if step.value >= -low { step.holds(negated(values)) }

  prove if step.value >= high { values.count(x => x <= step.value) == values.size }
  prove if step.value >= -low { values.count(x => -x <= step.value) == values.size }
}

pub proof fn a_range_holds_its_data(low: F64, high: F64, values: [F64]) {
  require every x in values { low <= x <= high }

  claim if PBox.from_range(low, high) returns box { box.holds(values) }

  if PBox.from_range(low, high) returns box {
    prove every step in box.floor.steps { step.holds(negated(values)) } by {
      steps_past_limits_hold(low, high, step, values)
    }
  }
}

pub proof fn an_exact_value_holds_itself(value: F64, values: [F64]) {
  require every x in values { x == value }

  claim if PBox.exactly(value) returns box { box.holds(values) }

  a_range_holds_its_data(value, value, values)
}

// values[i] is from the scenario happened[i], and each scenario has its share of the values.
pub proof fn scenarios_hold_their_data(scenarios: [Scenario], happened: [Int], values: [F64]) {
  require happened.size == values.size
  require every i, k in happened {
    0 <= k < scenarios.size and scenarios[k].low <= values[i] <= scenarios[k].high
  }

  require every k, scenario in scenarios {
    scenario.chance.units * values.size == scaled(happened.count(h => h == k))
  }

  claim if PBox.from_scenarios(scenarios) returns box { box.holds(values) }

  if PBox.from_scenarios(scenarios) returns box
      and ceiling_cases(scenarios) returns highs
      and floor_cases(scenarios) returns lows {
    mixture.a_mixture_holds(highs, box.ceiling, happened, values)
    mixture.a_mixture_holds(lows, box.floor, happened, negated(values))
    holds_by_curves(box, values)
  }
}

// Says that at least `chance` of the values are at most `high`, and that at least the remaining
// chance of them are at least `low`. So there's a percentile from `low` to `high`.
pub spec fn has_percentile(values: [F64], chance: Chance, low: F64, high: F64) -> Bool {
  chance.units * values.size <= scaled(values.count(x => x <= high))
    and (1 - chance).units * values.size <= scaled(values.count(x => x >= low))
}

proof fn steps_at_a_percentile_hold(known: Percentile, step: Step, values: [F64]) {
  require has_percentile(values, known.chance, known.value, known.value)

  claim if step.value == known.value and step.chance == known.chance { step.holds(values) }
  claim if step.value == -known.value and step.chance == 1 - known.chance {
    step.holds(negated(values))
  }

  prove if step.value == -known.value {
    values.count(x => -x <= step.value) == values.count(x => x >= known.value)
  }
}

pub proof fn percentiles_hold_their_data(
  low: F64,
  high: F64,
  percentiles: [Percentile],
  values: [F64],
) {
  require every x in values { low <= x <= high }
  require every known in percentiles {
    has_percentile(values, known.chance, known.value, known.value)
  }

  claim if PBox.from_percentiles(low, high, percentiles) returns box { box.holds(values) }

  if PBox.from_percentiles(low, high, percentiles) returns box {
    prove every step in box.ceiling.steps { step.holds(values) } by {
      steps_past_limits_hold(low, high, step, values)
      if percentiles.first_where(known => step.value == known.value and step.chance == known.chance)
          is some(known) {
        steps_at_a_percentile_hold(known, step, values)
      }
    }

    prove every step in box.floor.steps { step.holds(negated(values)) } by {
      steps_past_limits_hold(low, high, step, values)
      if percentiles.first_where(
        known => step.value == -known.value and step.chance == 1 - known.chance
      ) is some(known) {
        steps_at_a_percentile_hold(known, step, values)
      }
    }
  }
}

pub proof fn reducing_keeps_the_truth(box: PBox, steps: StepCount, values: [F64]) {
  require box.holds(values)

  claim if box.reduced(steps) returns reduced { reduced.holds(values) }

  if box.reduced(steps) returns reduced {
    holds_by_curves(box, values)
    prove every step in reduced.ceiling.steps { step.holds(values) } by {
      curve.a_kept_step_holds(box.ceiling.steps, step, values)
    }

    prove every step in reduced.floor.steps { step.holds(negated(values)) } by {
      curve.a_kept_step_holds(box.floor.steps, step, negated(values))
    }
  }
}

// If a box holds some data, the share of the data that passes a threshold is within its bounds.
pub proof fn bounds_hold_the_truth(box: PBox, values: [F64], threshold: F64) {
  require not threshold.is_nan(), box.holds(values), every x in values { not x.is_nan() }

  spec passing = scaled(values.count(x => x > threshold))

  claim passing <= box.chance_above(threshold).upper.units * values.size
  claim passing >= box.chance_above(threshold).lower.units * values.size
}

spec fn is_within(bounds: ChanceBounds, count: Int, total: Int) -> Bool {
  bounds.lower.units * total <= scaled(count) <= bounds.upper.units * total
}

// The same goes for the other three ways to ask.
pub proof fn other_bounds_hold_the_truth(box: PBox, values: [F64], threshold: F64) {
  require not threshold.is_nan(), box.holds(values), every x in values { not x.is_nan() }

  claim is_within(box.chance_at_most(threshold), values.count(x => x <= threshold), values.size)
  claim is_within(box.chance_below(threshold), values.count(x => x < threshold), values.size)
  claim is_within(box.chance_at_least(threshold), values.count(x => x >= threshold), values.size)
}

// The harm that a verdict could do is to approve something that really happens too often.
pub proof fn no_excess_risk_is_accepted(box: PBox, values: [F64], threshold: F64, limit: Chance) {
  require not threshold.is_nan(), box.holds(values), every x in values { not x.is_nan() }
  require scaled(values.count(x => x > threshold)) > limit.units * values.size

  claim box.chance_above(threshold).verdict(limit) != :acceptable

  bounds_hold_the_truth(box, values, threshold)
}

pub proof fn a_percentile_holds_the_truth(box: PBox, chance: Chance, values: [F64]) {
  require box.holds(values)

  claim if box.percentile(chance) returns answer {
    has_percentile(values, chance, answer.low, answer.high)
  }

  if box.percentile(chance) returns answer {
    curve.enough_values_are_under(box.ceiling, chance, answer.high, values)
    curve.enough_values_are_under(box.floor, 1 - chance, -answer.low, negated(values))
  }
}

// Says that `value` is the least of the values that has `chance` of them at or under it.
pub spec fn is_percentile(values: [F64], chance: Chance, value: F64) -> Bool {
  values.has(value)
    and chance.units * values.size <= scaled(values.count(x => x <= value))
    and (values.count(x => x < value) == 0
      or scaled(values.count(x => x < value)) < chance.units * values.size)
}

pub proof fn the_true_percentile_is_in_range(box: PBox, chance: Chance, values: [F64], truth: F64) {
  require box.holds(values), is_percentile(values, chance, truth)

  claim if box.percentile(chance) returns answer { answer.low <= truth <= answer.high }

  if box.percentile(chance) returns answer {
    // Every step has some chance, so a chance of 0 gets the same answer as the least there is.
    least = Fraction.units(1)
    wanted = max(chance, least)
    holds_by_curves(box, values)
    curve.enough_values_are_under(box.ceiling, wanted, answer.high, values)
    curve.enough_values_are_under(box.floor, 1 - wanted + least, -answer.low, negated(values))
    count_negated(values, -answer.low)
    prove values.count(x => x <= truth) >= 1
    prove if answer.high < truth {
      values.count(x => x <= answer.high) <= values.count(x => x < truth)
    }

    prove if truth < answer.low {
      values.count(x => x <= truth) + values.count(x => -x <= -answer.low) <= values.size
    }
  }
}

pub proof fn limits_hold_the_truth(box: PBox, values: [F64]) {
  require box.holds(values)

  claim if box.limits() returns limits {
    every x in values { limits.low <= x <= limits.high }
  }

  if box.limits() returns limits {
    holds_by_curves(box, values)
    curve.enough_values_are_under(box.ceiling, 1, limits.high, values)
    curve.enough_values_are_under(box.floor, 1, -limits.low, negated(values))
    count_negated(values, -limits.low)
    prove values.count(x => x <= limits.high) == values.size
    prove values.count(x => -x <= -limits.low) == values.size
  }
}

// Says that two boxes hold two quantities, of which xs[i] and ys[i] happen together. Any values
// can be paired, so this says nothing about how the quantities are related.
pub spec fn hold_together(a: PBox, b: PBox, xs: [F64], ys: [F64]) -> Bool {
  xs.size == ys.size
    and a.holds(xs)
    and b.holds(ys)
    and (every x in xs { x.is_finite() })
    and every y in ys { y.is_finite() }
}

pub proof fn a_minimum_holds_the_truth(
  a: PBox,
  b: PBox,
  steps: StepCount,
  xs: [F64],
  ys: [F64],
  zs: [F64],
) {
  require hold_together(a, b, xs, ys), zs.size == xs.size
  require every i, z in zs { z == min(xs[i], ys[i]) }

  claim if a.min(b, :unknown, steps) returns box { box.holds(zs) }

  if under_no_assumption(:minimum, a, b) returns box {
    frechet.minimum_holds(a.ceiling, b.ceiling, xs, ys, zs)
    frechet.maximum_holds(a.floor, b.floor, negated(xs), negated(ys), negated(zs))
    reducing_keeps_the_truth(box, steps, zs)
  }
}

pub proof fn a_maximum_holds_the_truth(
  a: PBox,
  b: PBox,
  steps: StepCount,
  xs: [F64],
  ys: [F64],
  zs: [F64],
) {
  require hold_together(a, b, xs, ys), zs.size == xs.size
  require every i, z in zs { z == max(xs[i], ys[i]) }

  claim if a.max(b, :unknown, steps) returns box { box.holds(zs) }

  if under_no_assumption(:maximum, a, b) returns box {
    frechet.maximum_holds(a.ceiling, b.ceiling, xs, ys, zs)
    frechet.minimum_holds(a.floor, b.floor, negated(xs), negated(ys), negated(zs))
    reducing_keeps_the_truth(box, steps, zs)
  }
}

spec fn Facts.hold(self, values: [F64]) -> Bool {
  (every fact in @ceiling { fact.holds(values) })
    and every fact in @floor { fact.holds(negated(values)) }
}

// Says that any steps that come from an answer's carried mean are true of these values. The proofs
// suppose this, and it's only tested, since no proof follows an exact sum of floats.
internal spec fn mean_facts_hold(
  operation: Operation,
  a: PBox,
  b: PBox,
  steps: StepCount,
  zs: [F64],
) -> Bool {
  if under_no_assumption(operation, a, b) returns whole
      and whole.reduced(steps) returns box
      and carried_mean(operation, a, b, :unknown) returns mean
      and box.facts_from_mean(mean, steps) returns some(facts) {
    facts.hold(zs)
  }
}

proof fn true_facts_keep_the_truth(box: PBox, facts: Facts, steps: StepCount, values: [F64]) {
  require box.holds(values), facts.hold(values), every x in values { not x.is_nan() }

  claim if box.with_facts(facts, steps) returns improved { improved.holds(values) }

  if box.with_facts(facts, steps) returns improved {
    holds_by_curves(box, values)
    curve.improving_holds(box.ceiling, facts.ceiling, steps, values)

    // The floor is the same, for the negated values.
    curve.improving_holds(box.floor, facts.floor, steps, negated(values))
    holds_by_curves(improved, values)
  }
}

// What's true of the curves' own answer stays true when it's reduced and the mean is used.
proof fn combining_keeps_the_truth(
  operation: Operation,
  a: PBox,
  b: PBox,
  steps: StepCount,
  zs: [F64],
) {
  require if under_no_assumption(operation, a, b) returns whole { whole.holds(zs) }
  require mean_facts_hold(operation, a, b, steps, zs), every z in zs { not z.is_nan() }

  claim if combine(operation, a, b, :unknown, steps) returns answer { answer.holds(zs) }

  if under_no_assumption(operation, a, b) returns whole and whole.reduced(steps) returns box {
    reducing_keeps_the_truth(whole, steps, zs)
    if carried_mean(operation, a, b, :unknown) returns mean
        and box.facts_from_mean(mean, steps) returns some(facts) {
      true_facts_keep_the_truth(box, facts, steps, zs)
    }
  }
}

// An exact answer may not be a float, so each of zs is its answer rounded either way. A box that
// holds both the answers rounded up and the answers rounded down holds the exact ones too.
pub proof fn a_sum_holds_the_truth(
  a: PBox,
  b: PBox,
  steps: StepCount,
  xs: [F64],
  ys: [F64],
  zs: [F64],
) {
  require rounding.sums_stay_in_order()
  require hold_together(a, b, xs, ys), zs.size == xs.size
  require mean_facts_hold(:sum, a, b, steps, zs)
  require every i, z in zs { add_down(xs[i], ys[i]) <= z <= add_up(xs[i], ys[i]) }

  claim if a.plus(b, :unknown, steps) returns box { box.holds(zs) }

  if under_no_assumption(:sum, a, b) returns _ {
    frechet.sum_holds(a.ceiling, b.ceiling, xs, ys, zs)
    frechet.sum_holds(a.floor, b.floor, negated(xs), negated(ys), negated(zs))
    combining_keeps_the_truth(:sum, a, b, steps, zs)
  }
}

pub proof fn a_difference_holds_the_truth(
  a: PBox,
  b: PBox,
  steps: StepCount,
  xs: [F64],
  ys: [F64],
  zs: [F64],
) {
  require rounding.sums_stay_in_order()
  require hold_together(a, b, xs, ys), zs.size == xs.size
  require mean_facts_hold(:difference, a, b, steps, zs)
  require every i, z in zs { add_down(xs[i], -ys[i]) <= z <= add_up(xs[i], -ys[i]) }

  claim if a.minus(b, :unknown, steps) returns box { box.holds(zs) }

  if under_no_assumption(:difference, a, b) returns _ {
    frechet.sum_holds(a.ceiling, b.floor, xs, negated(ys), zs)
    frechet.sum_holds(a.floor, b.ceiling, negated(xs), ys, negated(zs))
    combining_keeps_the_truth(:difference, a, b, steps, zs)
  }
}

pub proof fn a_product_holds_the_truth(
  a: PBox,
  b: PBox,
  steps: StepCount,
  xs: [F64],
  ys: [F64],
  zs: [F64],
) {
  require rounding.products_stay_in_order()
  require hold_together(a, b, xs, ys), zs.size == xs.size
  require mean_facts_hold(:product, a, b, steps, zs)
  require every i, z in zs {
    multiply_down(xs[i], ys[i]) <= z <= multiply_up(xs[i], ys[i])
  }

  claim if a.times(b, :unknown, steps) returns box { box.holds(zs) }

  if under_no_assumption(:product, a, b) returns _ {
    holds_by_curves(a, xs)
    frechet.product_holds(a.ceiling, a.floor, b.ceiling, b.floor, xs, ys, zs)
    frechet.product_holds(a.floor, a.ceiling, b.ceiling, b.floor, negated(xs), ys, negated(zs))
    combining_keeps_the_truth(:product, a, b, steps, zs)
  }
}

// The harm that a refusal could do is to turn away two sources that are both right.
pub proof fn true_boxes_agree_on_every_chance(a: PBox, b: PBox, threshold: F64, values: [F64]) {
  require a.holds(values), b.holds(values), values.size > 0, not threshold.is_nan()

  claim chances_meet(a, b, threshold)
}

proof fn both_curves_hold(a: PBox, b: PBox, values: [F64]) {
  require a.holds(values), b.holds(values)

  claim if between_both_curves(a, b) returns box { box.holds(values) }

  if between_both_curves(a, b) returns box {
    curve.merging_holds(a.ceiling, b.ceiling, box.ceiling, values)
    curve.merging_holds(a.floor, b.floor, box.floor, negated(values))
  }
}

// Says that any steps that come from an intersection's mean are true of these values. Like
// `mean_facts_hold`, it's supposed here and only tested.
internal spec fn shared_mean_facts_hold(a: PBox, b: PBox, steps: StepCount, values: [F64]) -> Bool {
  if between_both_curves(a, b) returns box
      and a.intersection(b, steps) returns both
      and scale.chances_to_keep(steps) returns at
      and PBox { ..box, mean_range: both.mean_range }.tail_facts(at) returns facts {
    facts.hold(values)
  }
}

pub proof fn an_intersection_holds_the_truth(a: PBox, b: PBox, steps: StepCount, values: [F64]) {
  require a.holds(values), b.holds(values), every x in values { not x.is_nan() }
  require shared_mean_facts_hold(a, b, steps, values)

  claim if a.intersection(b, steps) returns both { both.holds(values) }

  if between_both_curves(a, b) returns box
      and a.intersection(b, steps) returns both
      and scale.chances_to_keep(steps) returns at
      and PBox { ..box, mean_range: both.mean_range }.tail_facts(at) returns facts {
    both_curves_hold(a, b, values)
    holds_by_curves(box, values)
    curve.adding_facts_holds(box.ceiling, facts.ceiling, both.ceiling, values)
    curve.adding_facts_holds(box.floor, facts.floor, both.floor, negated(values))

    // A box holds the values if each of its curves does.
    holds_by_curves(both, values)
  }
}
