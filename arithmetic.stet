// Sums, differences, products and extremes of two boxes, and totals of many.
//
// An exact answer can have a step for each pair of the inputs' steps, so each result is reduced to
// at most `steps` of them.

part of pbox

// What you know about how two quantities are related.
pub type Dependence =
  // Learning one says nothing about the other. In a total, nor does learning all the others
  // together.
  | independent
  // They rise and fall together, and are always at the same percentile.
  | perfect
  // Nothing is assumed. The result holds however they're related.
  | unknown

// The sum of the two quantities.
pub fn PBox.plus(
  self,
  other: PBox,
  dependence: Dependence,
  steps: StepCount = default_steps,
) -> PBox {
  combine(:sum, self, other, dependence, steps)
}

// This quantity less the other. `dependence` relates it to `other`, and not to its negation.
pub fn PBox.minus(
  self,
  other: PBox,
  dependence: Dependence,
  steps: StepCount = default_steps,
) -> PBox {
  combine(:difference, self, other, dependence, steps)
}

// The product of the two quantities, which may have any signs.
pub fn PBox.times(
  self,
  other: PBox,
  dependence: Dependence,
  steps: StepCount = default_steps,
) -> PBox {
  combine(:product, self, other, dependence, steps)
}

// Whichever of the two quantities turns out smaller.
pub fn PBox.min(
  self,
  other: PBox,
  dependence: Dependence,
  steps: StepCount = default_steps,
) -> PBox {
  combine(:minimum, self, other, dependence, steps)
}

// Whichever of the two quantities turns out larger.
pub fn PBox.max(
  self,
  other: PBox,
  dependence: Dependence,
  steps: StepCount = default_steps,
) -> PBox {
  combine(:maximum, self, other, dependence, steps)
}

// The sum of all these quantities, with one dependence for them all. No boxes total exactly 0.
//
// `:independent` needs them to be independent all together, so that learning all the others says
// nothing about any one. Being independent in pairs isn't enough. If they aren't, pass `:unknown`.
pub fn PBox.total(boxes: [PBox], dependence: Dependence, steps: StepCount = default_steps) -> PBox {
  claim result.step_count() <= steps

  if boxes.is_empty() {
    return PBox.exactly(0.0) catch _ { panic("0 is finite") }
  }

  var sum = boxes[0]
  for box in boxes[1..] { sum = sum.plus(box, dependence, steps) }
  sum = sum.reduced(steps)
  if boxes.all(box => box.is_plain_range()) { return sum }
  if dependence == :unknown { return sum.improved(summed_tail_facts(boxes, steps), steps) }

  // Each call of `plus` may lose a step, and that piles up. So the curves are added again, more
  // finely. The sum in turn is still needed, for what the mean of each partial sum showed.
  if boxes.size <= 2 { return sum }
  finer = if dependence == :perfect {
    in_halves(boxes, agreeing_sum)
  } else {
    in_halves(boxes, (a, b) => convolution.sum(a, b, working_steps(steps)))
  }

  sum.tightened(finer, steps)
}

// Returns how many steps an independent total's partial sums keep, which is 1,000 by default. Time
// grows with the square of this, so it keeps pace with adding in turn.
fn working_steps(steps: StepCount) -> StepCount { (5000 * scale.parts(steps)).isqrt() }

// Adds neighbors, and then their sums, so that no box goes through more than a few additions.
fn in_halves(boxes: [PBox], add: fn(Curve, Curve) -> Curve) -> PBox {
  require boxes.size >= 1
  decreases boxes.size

  if boxes.size == 1 { return boxes[0] }
  a = in_halves(boxes[..boxes.size / 2], add)
  b = in_halves(boxes[boxes.size / 2..], add)
  PBox.of(add(a.ceiling, b.ceiling), add(a.floor, b.floor))
}

// Percentiles add under perfect agreement. This loses nothing, and has no more steps than the two
// curves have between them.
fn agreeing_sum(a: Curve, b: Curve) -> Curve {
  Curve.of((a.steps + b.steps).map(step => Step {
    value: add_up(a.value_at(step.chance), b.value_at(step.chance)),
    chance: step.chance,
  }))
}

// Adds what another box's curves say of the same quantity, both alone and with this box's mean.
fn PBox.tightened(self, finer: PBox, steps: StepCount) -> PBox {
  both = PBox.of(@ceiling.merged(finer.ceiling), @floor.merged(finer.floor))
  var facts = Facts { ceiling: both.ceiling.steps, floor: both.floor.steps }
  var mean_range = both.mean_range
  if both.with_narrower_mean(@mean_range) is some(narrowed) {
    by_mean = narrowed.tail_facts(candidates(steps))
    facts.ceiling += by_mean.ceiling
    facts.floor += by_mean.floor
    mean_range = narrowed.mean_range
  }

  PBox { ..self, mean_range }.improved(facts, steps)
}

// Says that nothing is known but the limits.
fn PBox.is_plain_range(self) -> Bool { @step_count() == 1 and @mean_range == @limits() }

// However they're related, a total's highest share averages no more than the sum of what each
// quantity's own highest share does.
fn summed_tail_facts(boxes: [PBox], steps: StepCount) -> Facts {
  require not boxes.all(box => box.is_plain_range())

  at = candidates(steps)
  detailed = boxes.filter(box => not box.is_plain_range())
  var sums = detailed[0].tail_facts(at)
  for box in detailed[1..] {
    facts = box.tail_facts(at)
    add_values(edit sums.ceiling, facts.ceiling)
    add_values(edit sums.floor, facts.floor)
  }

  // Any share of a plain range can average its limit, so the ranges just shift every sum.
  var shift = Range { low: 0.0, high: 0.0 }
  for box in boxes {
    if box.is_plain_range() { shift = Operation.sum.apply(shift, box.limits()) }
  }

  Facts { ceiling: shifted(sums.ceiling, shift.high), floor: shifted(sums.floor, -shift.low) }
}

fn shifted(facts: [Step], shift: F64) -> List<Step> {
  facts.map(fact => Step { ..fact, value: add_up(fact.value, shift) })
}

// Both lists have the same chances, in the same order.
fn add_values(edit sums: [Step], facts: [Step]) {
  for i, fact in facts {
    sums[i] = Step { ..fact, value: add_up(sums[i].value, fact.value) }
  }
}

fn combine(
  operation: Operation,
  a: PBox,
  b: PBox,
  dependence: Dependence,
  steps: StepCount,
) -> PBox {
  box = by_curves(operation, a, b, dependence).reduced(steps)
  narrowed = box.with_narrower_mean(carried_mean(operation, a, b, dependence)) else return box
  narrowed.improved(narrowed.tail_facts(candidates(steps)), steps)
}

// Returns the box with the part of its mean that's in `mean`, or none if that's all of it.
fn PBox.with_narrower_mean(self, mean: Range?) -> PBox? {
  mean_range = @mean_range.overlap(try mean) else panic("both hold the true mean")
  if mean_range == @mean_range { none } else { PBox { ..self, mean_range } }
}

// Returns the chances at which to try a smooth bound. There are several for each step that's kept,
// so that they can be spaced evenly among a curve's own.
fn candidates(steps: StepCount) -> List<Chance> {
  scale.rough_cuts(4 * min(steps, scale.most_parts / 4))
}

fn PBox.improved(self, facts: Facts, steps: StepCount) -> PBox {
  PBox {
    ceiling: @ceiling.improved(facts.ceiling, steps),
    floor: @floor.improved(facts.floor, steps),
    mean_range: @mean_range,
  }
}

// Returns what the operands' means say about the answer's, if anything.
fn carried_mean(operation: Operation, a: PBox, b: PBox, dependence: Dependence) -> Range? {
  is_carried = match operation {
    :sum | :difference => true
    :product => dependence == :independent or a.is_exact() or b.is_exact()
    :minimum | :maximum => false
  }

  if is_carried { operation.apply(a.mean_range, b.mean_range) } else { none }
}

fn PBox.is_exact(self) -> Bool { @limits().low == @limits().high }

fn by_curves(operation: Operation, a: PBox, b: PBox, dependence: Dependence) -> PBox {
  match dependence {
    :independent => under_independence(operation, a, b)
    :perfect => under_agreement(operation, a, b)
    :unknown => under_no_assumption(operation, a, b)
  }
}

// Each floor is the ceiling of the negated answer. For example, -min(x, y) is max(-x, -y).
fn under_no_assumption(operation: Operation, a: PBox, b: PBox) -> PBox {
  match operation {
    :sum => PBox.of(frechet.sum(a.ceiling, b.ceiling), frechet.sum(a.floor, b.floor))
    :difference => PBox.of(frechet.sum(a.ceiling, b.floor), frechet.sum(a.floor, b.ceiling))
    :product => PBox.of(
      frechet.product(a.ceiling, a.floor, b.ceiling, b.floor),
      frechet.product(a.floor, a.ceiling, b.ceiling, b.floor),
    )
    :minimum => PBox.of(frechet.minimum(a.ceiling, b.ceiling), frechet.maximum(a.floor, b.floor))
    :maximum => PBox.of(frechet.maximum(a.ceiling, b.ceiling), frechet.minimum(a.floor, b.floor))
  }
}

// Each band of one box meets each band of the other.
fn under_independence(operation: Operation, a: PBox, b: PBox) -> PBox {
  // Each curve of a sum needs only its own side's steps, which are fewer than the bands.
  if operation == :sum {
    return PBox.of(independent_sum(a.ceiling, b.ceiling), independent_sum(a.floor, b.floor))
  }

  var highs = List<Case>(), lows = List<Case>()
  b_bands = b.bands(b.levels())
  for x in a.bands(a.levels()) {
    for y in b_bands {
      outcome = operation.apply(x.range, y.range)
      highs.push(Case.of_both(outcome.high, x.chance, y.chance))
      lows.push(Case.of_both(negate(outcome.low), x.chance, y.chance))
    }
  }

  PBox.of(mixture.curve_of(highs), mixture.curve_of(lows))
}

fn independent_sum(a: Curve, b: Curve) -> Curve {
  var cases = List<Case>()
  for i, x in a.steps {
    for j, y in b.steps {
      cases.push(Case.of_both(add_up(x.value, y.value), a.rise(i), b.rise(j)))
    }
  }

  mixture.curve_of(cases)
}

// Each band of one box meets only the band of the other that's at the same level.
fn under_agreement(operation: Operation, a: PBox, b: PBox) -> PBox {
  var highs = List<Case>(), lows = List<Case>()
  levels = a.levels() + b.levels()
  b_bands = b.bands(levels)
  for i, x in a.bands(levels) {
    outcome = operation.apply(x.range, b_bands[i].range)
    highs.push(Case(outcome.high, x.chance))
    lows.push(Case(negate(outcome.low), x.chance))
  }

  PBox.of(mixture.curve_of(highs), mixture.curve_of(lows))
}

// A horizontal strip of a box: the values that the quantity may have between two percentiles.
type Band { chance: Chance, range: Range }

// Returns the cumulative chances at which either curve steps. They include 0 and 1.
fn PBox.levels(self) -> List<Chance> {
  @ceiling.steps.map(step => step.chance) + @floor.steps.map(step => Chance(1 - step.chance))
}

// Cuts the box at these levels, which can be in any order, and returns its bands from the bottom
// up.
fn PBox.bands(self, take levels: List<Chance>) -> List<Band> {
  levels.sort()
  levels.dedup()
  List.filled_by(levels.size - 1, i => Band {
    chance: levels[i + 1] - levels[i],
    range: Range {
      low: negate(@floor.value_at(1 - levels[i])),
      high: @ceiling.value_at(levels[i + 1]),
    },
  })
}
