// Sums, differences, products and extremes of two boxes.
//
// An exact answer can have a step for each pair of the inputs' steps, so each result is reduced to
// at most `steps` of them.

part of pbox

// What you know about how two quantities are related.
pub type Dependence =
  // Learning one says nothing about the other. In a total, nor does learning all the others
  // together.
  | independent
  // They rise and fall together, and are always at the same percentile.
  | perfect
  // Nothing is assumed. The result holds however they're related.
  | unknown

// The sum of the two quantities.
pub fn PBox.plus(
  self,
  other: PBox,
  dependence: Dependence,
  steps: StepCount = default_steps,
) -> PBox {
  combine(:sum, self, other, dependence, steps)
}

// This quantity less the other. `dependence` relates it to `other`, and not to its negation.
pub fn PBox.minus(
  self,
  other: PBox,
  dependence: Dependence,
  steps: StepCount = default_steps,
) -> PBox {
  combine(:difference, self, other, dependence, steps)
}

// The product of the two quantities, which may have any signs.
pub fn PBox.times(
  self,
  other: PBox,
  dependence: Dependence,
  steps: StepCount = default_steps,
) -> PBox {
  combine(:product, self, other, dependence, steps)
}

// Whichever of the two quantities turns out smaller.
pub fn PBox.min(
  self,
  other: PBox,
  dependence: Dependence,
  steps: StepCount = default_steps,
) -> PBox {
  combine(:minimum, self, other, dependence, steps)
}

// Whichever of the two quantities turns out larger.
pub fn PBox.max(
  self,
  other: PBox,
  dependence: Dependence,
  steps: StepCount = default_steps,
) -> PBox {
  combine(:maximum, self, other, dependence, steps)
}

fn combine(
  operation: Operation,
  a: PBox,
  b: PBox,
  dependence: Dependence,
  steps: StepCount,
) -> PBox {
  box = by_curves(operation, a, b, dependence).reduced(steps)
  facts = box.facts_from_mean(carried_mean(operation, a, b, dependence), steps) else return box
  box.with_facts(facts, steps)
}

// Returns what the operands' means say about the answer's, if anything.
fn carried_mean(operation: Operation, a: PBox, b: PBox, dependence: Dependence) -> Range? {
  is_carried = match operation {
    :sum | :difference => true
    :product => dependence == :independent or a.is_exact() or b.is_exact()
    :minimum | :maximum => false
  }

  if is_carried { operation.apply(a.mean_range, b.mean_range) } else { none }
}

fn PBox.is_exact(self) -> Bool { @limits().low == @limits().high }

// Returns all that the operands' curves say of the answer.
//
// Each dependence has one route that can do every operation. A sum can also go curve by curve, with
// no bands, and it does where that's needed for speed:
//
//                  `plus`, and a total in turn   a total in halves
//   :independent   convolution.whole_sum         convolution.limited_sum
//   :perfect       under_agreement               agreeing_sum
//   :unknown       under_no_assumption           (never)
fn by_curves(operation: Operation, a: PBox, b: PBox, dependence: Dependence) -> PBox {
  match (dependence, operation) {
    // A box can have twice as many bands as steps, so this is up to four times as fast.
    (:independent, :sum) => curve_by_curve(a, b, convolution.whole_sum)
    (:independent, _) => under_independence(operation, a, b)
    (:perfect, _) => under_agreement(operation, a, b)
    (:unknown, _) => under_no_assumption(operation, a, b)
  }
}

// Each curve of a sum depends only on the operands' curves on the same side.
fn curve_by_curve(a: PBox, b: PBox, add: fn(Curve, Curve) -> Curve) -> PBox {
  PBox.of(add(a.ceiling, b.ceiling), add(a.floor, b.floor))
}

// Each floor is the ceiling of the negated answer. For example, -min(x, y) is max(-x, -y).
fn under_no_assumption(operation: Operation, a: PBox, b: PBox) -> PBox {
  match operation {
    :sum => PBox.of(frechet.sum(a.ceiling, b.ceiling), frechet.sum(a.floor, b.floor))
    :difference => PBox.of(frechet.sum(a.ceiling, b.floor), frechet.sum(a.floor, b.ceiling))
    :product => PBox.of(
      frechet.product(a.ceiling, a.floor, b.ceiling, b.floor),
      frechet.product(a.floor, a.ceiling, b.ceiling, b.floor),
    )
    :minimum => PBox.of(frechet.minimum(a.ceiling, b.ceiling), frechet.maximum(a.floor, b.floor))
    :maximum => PBox.of(frechet.maximum(a.ceiling, b.ceiling), frechet.minimum(a.floor, b.floor))
  }
}

// Each band of one box meets each band of the other.
fn under_independence(operation: Operation, a: PBox, b: PBox) -> PBox {
  var highs = List<Case>(), lows = List<Case>()
  b_bands = b.bands(b.levels())
  for x in a.bands(a.levels()) {
    for y in b_bands {
      outcome = operation.apply(x.range, y.range)
      highs.push(Case.of_both(outcome.high, x.chance, y.chance))
      lows.push(Case.of_both(negate(outcome.low), x.chance, y.chance))
    }
  }

  PBox.of(mixture.curve_of(highs), mixture.curve_of(lows))
}

// Each band of one box meets only the band of the other that's at the same level.
fn under_agreement(operation: Operation, a: PBox, b: PBox) -> PBox {
  var highs = List<Case>(), lows = List<Case>()
  levels = a.levels() + b.levels()
  b_bands = b.bands(levels)
  for i, x in a.bands(levels) {
    outcome = operation.apply(x.range, b_bands[i].range)
    highs.push(Case(outcome.high, x.chance))
    lows.push(Case(negate(outcome.low), x.chance))
  }

  PBox.of(mixture.curve_of(highs), mixture.curve_of(lows))
}

// Gives one curve of `under_agreement`'s sum, by adding percentiles. It's faster on the halves of a
// long total, which keep every step of all their boxes.
fn agreeing_sum(a: Curve, b: Curve) -> Curve {
  Curve.of((a.steps + b.steps).map(step => Step {
    value: add_up(a.value_at(step.chance), b.value_at(step.chance)),
    chance: step.chance,
  }))
}

// A horizontal strip of a box: the values that the quantity may have between two percentiles.
type Band { chance: Chance, range: Range }

// Returns the cumulative chances at which either curve steps. They include 0 and 1.
fn PBox.levels(self) -> List<Chance> {
  @ceiling.steps.map(step => step.chance) + @floor.steps.map(step => Chance(1 - step.chance))
}

// Cuts the box at these levels, which can be in any order, and returns its bands from the bottom
// up.
fn PBox.bands(self, take levels: List<Chance>) -> List<Band> {
  levels.sort()
  levels.dedup()
  List.filled_by(levels.size - 1, i => Band {
    chance: levels[i + 1] - levels[i],
    range: Range {
      low: negate(@floor.value_at(1 - levels[i])),
      high: @ceiling.value_at(levels[i + 1]),
    },
  })
}
