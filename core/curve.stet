// A staircase that stays at or below a quantity's cumulative probability.
//
// Each step is a fact that's true by itself, so leaving one out loses knowledge but never makes a
// curve wrong.

import ./chance { Chance }
import ./scale { Position }

// Says that the quantity is at most `value`, with at least this chance.
pub data Step { value: F64, chance: Chance } where value > -F64.infinity()

// Says that the step is true of these equally likely values.
pub spec fn Step.holds(self, values: [F64]) -> Bool {
  @chance.units * values.size <= values.count(x => x <= @value) * Chance(1).units
}

pub type StepCount = Int where it >= 1

// The last step is certain. Its value is infinity if the quantity has no known limit.
pub type Curve { pub readonly steps: List<Step> }
  claim @steps.size >= 1 and @steps[@steps.size - 1].chance == 1
  claim is_rising(@steps)

pub spec fn is_rising(steps: [Step]) -> Bool {
  every j in 0..steps.size {
    steps[j].chance > 0 and every i in 0..j {
      steps[i].value < steps[j].value and steps[i].chance < steps[j].chance
    }
  }
}

pub spec fn Curve.holds(self, values: [F64]) -> Bool {
  every step in @steps { step.holds(values) }
}

// Says that one of the steps says at least as much as the fact.
pub spec fn implies(steps: [Step], fact: Step) -> Bool {
  any step in steps { step.value <= fact.value and step.chance >= fact.chance }
}

pub spec fn negated(values: [F64]) -> [F64] {
  claim result.size == values.size and every i, x in values { identical(result[i], -x) }

  values.map(x => -x)
}

// Makes a curve from facts in any order, leaving out those that others imply.
pub fn Curve.of(take facts: List<Step>) -> Curve {
  // Nothing is made up, apart from the certainty of being at most infinity.
  claim every step in result.steps { step.value == F64.infinity() or (old facts).has(step) }

  // Nothing is lost.
  claim every fact in old facts { fact.chance == 0 or implies(result.steps, fact) }

  facts.push(Step { value: F64.infinity(), chance: 1 })
  facts.sort_by(fact => fact.value)

  var steps = List<Step>(), reached: Chance = 0
  for at, fact in facts {
    invariant reached == if steps.size == 0 { 0 } else { steps[steps.size - 1].chance }
    invariant every step in steps { facts[..at].has(step) }
    invariant every done in facts[..at] { done.chance == 0 or implies(steps, done) }

    if fact.chance <= reached { continue }
    if steps.last() is some(last) and last.value == fact.value { _ = steps.pop() }
    steps.push(fact)
    reached = fact.chance
  }

  Curve { steps }
}

// Returns a curve that says all that both of these do.
pub fn Curve.merged(self, other: Curve) -> Curve {
  claim every step in @steps { implies(result.steps, step) }
  claim every step in other.steps { implies(result.steps, step) }
  claim result.is_from(self, other)

  // Adding 0 turns a negative zero into the usual one. Otherwise a tie between the two would go to
  // whichever curve came first.
  Curve.of((@steps + other.steps).map(step => Step { ..step, value: step.value + 0.0 }))
}

// Says that no step says more than one of the two curves does.
pub spec fn Curve.is_from(self, a: Curve, b: Curve) -> Bool {
  every step in @steps { implies(a.steps, step) or implies(b.steps, step) }
}

pub proof fn merging_holds(a: Curve, b: Curve, both: Curve, values: [F64]) {
  require a.holds(values), b.holds(values), both.is_from(a, b)

  claim both.holds(values)
}

// A step can equal a fact and not be identical to it, since the two zeros are equal.
pub proof fn a_kept_step_holds(facts: [Step], step: Step, values: [F64]) {
  require every fact in facts { fact.holds(values) }, facts.has(step)

  claim step.holds(values)
}

pub proof fn true_facts_make_a_true_curve(facts: [Step], curve: Curve, values: [F64]) {
  require every x in values { not x.is_nan() }, every fact in facts { fact.holds(values) }
  require every step in curve.steps { step.value == F64.infinity() or facts.has(step) }

  claim curve.holds(values)
}

pub proof fn adding_facts_holds(curve: Curve, facts: [Step], answer: Curve, values: [F64]) {
  require every x in values { not x.is_nan() }
  require curve.holds(values), every fact in facts { fact.holds(values) }
  require every step in answer.steps {
    step.value == F64.infinity() or (curve.steps + facts).has(step)
  }

  claim answer.holds(values)
}

// Returns the least chance that the quantity is at most `value`.
pub fn Curve.at_most(self, value: F64) -> Chance {
  claim every step in @steps {
    if step.value <= value { step.chance <= result }
  }

  claim result == 0 or any step in @steps { step.value <= value and step.chance == result }

  @chance_after(@steps.partition_point(step => step.value <= value))
}

pub proof fn at_most_holds(curve: Curve, value: F64, values: [F64]) {
  require curve.holds(values), value > -F64.infinity()

  claim Step { value, chance: curve.at_most(value) }.holds(values)
}

// Returns the least chance that the quantity is less than `value`.
pub fn Curve.below(self, value: F64) -> Chance {
  claim every step in @steps {
    if step.value < value { step.chance <= result }
  }

  claim result == 0 or any step in @steps { step.value < value and step.chance == result }

  @chance_after(@steps.partition_point(step => step.value < value))
}

// Returns the first value that the quantity is known to stay at or under with this chance.
pub fn Curve.value_at(self, chance: Chance) -> F64 {
  claim any step in @steps { step.chance >= chance and identical(step.value, result) }
  claim every step in @steps {
    if step.chance >= chance { result <= step.value }
  }

  @steps[@steps.partition_point(step => step.chance < chance)].value
}

pub proof fn enough_values_are_under(curve: Curve, chance: Chance, limit: F64, values: [F64]) {
  require curve.holds(values), curve.value_at(chance) <= limit

  claim chance.units * values.size <= values.count(x => x <= limit) * Chance(1).units
}

// Returns the chance that the step at this index adds to those before it.
pub fn Curve.rise(self, at: Int) -> Chance { @steps[at].chance - @chance_after(at) }

fn Curve.chance_after(self, count: Int) -> Chance {
  if count == 0 { 0 } else { @steps[count - 1].chance }
}

// Keeps at most `count` of the steps, spaced as closely as that allows.
pub fn Curve.reduced(self, count: StepCount) -> Curve {
  claim result.steps.size <= count
  claim every step in result.steps { @steps.has(step) }
  claim result.steps[result.steps.size - 1] == @steps[@steps.size - 1]
  claim if @steps.size <= count { identical(result, self) }

  if @steps.size <= count { return self }
  positions = @steps.map(step => scale.position(step.chance))
  spacing = (scale.top + 1).partition_point(gap => @spaced(positions, gap).steps.size > count)
  @spaced(positions, spacing)
}

// Keeps the last step, and each other one that's at least `gap` past the one kept before it.
// If a chance is `needed` before each step, it also keeps enough steps to reach those.
fn Curve.spaced(self, positions: [Position], gap: Int, needed: [Chance]? = none) -> Curve {
  require positions.size == @steps.size
  require if needed is some(chances) { chances.size == @steps.size }

  claim every step in result.steps { @steps.has(step) }
  claim result.steps[result.steps.size - 1] == @steps[@steps.size - 1]
  claim if gap > scale.top and needed is none { result.steps.size == 1 }

  last = @steps.size - 1
  var steps = List<Step>(), reached: Position = 0, chance: Chance = 0
  for at in 0..last {
    invariant every step in steps { @steps[..at].has(step) }

    if positions[at] - reached >= gap or (needed is some(chances) and chance < chances[at + 1]) {
      steps.push(@steps[at])
      reached = positions[at]
      chance = @steps[at].chance
    }
  }

  steps.push(@steps[last])
  Curve { steps }
}

// Adds these facts, and keeps at most `count` steps.
//
// Just reducing them all could drop a step that decided a verdict. So the result says all that this
// curve does, unless that would leave too few steps for the facts.
pub fn Curve.improved(self, facts: [Step], count: StepCount) -> Curve {
  claim result.steps.size <= count
  claim every step in result.steps { step.value == F64.infinity() or (@steps + facts).has(step) }

  all = Curve.of(@steps + facts)
  if all.steps.size <= count { return all }

  positions = all.steps.map(step => scale.position(step.chance))
  needed = all.steps.map(step => @below(step.value))

  // Keeping this curve's steps pushes the facts' further apart. They may be up to 1.5 times the
  // usual gap, so that the facts lose only half a step more. NOTES.md has this as the owner's rule.
  widest = scale.top / count * 3 / 2
  spacing = widest.partition_point(gap => all.spaced(positions, gap, needed).steps.size > count)
  kept = all.spaced(positions, spacing, needed)
  if kept.steps.size <= count { kept } else { all.reduced(count) }
}

pub proof fn improving_holds(curve: Curve, facts: [Step], count: StepCount, values: [F64]) {
  require every x in values { not x.is_nan() }
  require curve.holds(values), every fact in facts { fact.holds(values) }

  claim if curve.improved(facts, count) returns answer { answer.holds(values) }

  if curve.improved(facts, count) returns answer {
    true_facts_make_a_true_curve(curve.steps + facts, answer, values)
  }
}
