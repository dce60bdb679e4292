import /tests/inputs { Finite, spread_chance }

// Whole numbers often tie, sevenths nearly always round, and the others may overflow.
type Value = whole(i8) | sevenths(i8) | other(Finite)

fn Value.number(self) -> F64 {
  match self {
    :whole(n) => F64(n)
    :sevenths(n) => F64(n) / 7.0
    :other(x) => x
  }
}

type Drawn { values: [Value; 6], chances: [u64; 6], is_limited: Bool }

fn Drawn.curve(self) -> Curve {
  values = @values.map(value => value.number()).sorted()
  var chances = @chances.map(spread_chance).sorted()
  if @is_limited { chances[5] = 1 }
  Curve.of(List.filled_by(6, i => Step { value: values[i], chance: chances[i] }))
}

// Returns the value and the weight of every pair of steps.
fn pairs(a: Curve, b: Curve) -> List<(F64, i128)> {
  a.steps.flat_map(x => b.steps.map(y => {
    weight = i128((x.chance - a.below(x.value)).units) * (y.chance - b.below(y.value)).units
    (add_up(x.value, y.value), weight)
  }))
}

fn expect_exact_steps(a: Curve, b: Curve) {
  all = pairs(a, b)
  exact = Curve.of(all.map(((value, _)) => {
    weight = all.filter(pair => pair.0 <= value).sum(pair => pair.1)
    Step { value, chance: Chance.units(Int(weight / Chance(1).units)) }
  }))

  expect whole_sum(a, b) == exact
  expect limited_sum(a, b, all.size) == exact and limited_sum(a, b, Int.max_value()) == exact
  for count in 1..all.size {
    found = limited_sum(a, b, count)
    expect found.steps.size <= count
    for step in found.steps { expect step.chance == exact.at_most(step.value) }
  }
}

test "a sum's steps have their exact chances, and all are kept if they fit" (a: Drawn, b: Drawn) {
  expect_exact_steps(a.curve(), b.curve())
}

test "a sum's steps are exact at the edges of what floats and chances can hold" {
  most = F64.max_value()
  chances: List<Chance> = [0.000000000000000001, 0.3, 0.999999999999999999, 1]
  curves = [
    [-most, -1.0, 1e308, most],
    [-5e-324, -0.0, 5e-324, 1.5e-323],
    [1.0, 1.0000000000000002, 1.0000000000000004, 1e16],
    [0.1, 0.2, most, F64.infinity()],
  ].map(values => Curve.of(List.filled_by(4, i => Step { value: values[i], chance: chances[i] })))

  for a in curves + [Curve.of([])] {
    for b in curves { expect_exact_steps(a, b) }
  }
}

// Has 100 equally likely values, in tight clusters of 25 that start at each thousand.
fn clusters() -> Curve {
  Curve.of(List.filled_by(100, i => Step {
    value: F64(i / 25 * 1000) + F64(i % 25).sqrt(),
    chance: Chance(0.01) * (i + 1),
  }))
}

test "no chance is moved across a wide gap" {
  few = limited_sum(clusters(), clusters(), 30)
  exact = limited_sum(clusters(), clusters(), 10_000)
  for thousands in 1..=6 {
    expect few.below(F64(1000 * thousands)) == exact.below(F64(1000 * thousands))
  }
}

test "rare and huge values leave most of the steps to the others" {
  usual =
    List.filled_by(100, i => Step { value: F64(i).sqrt(), chance: Chance(0.00999999) * (i + 1) })
  rare =
    List.filled_by(100, i => Step { value: 1e12 / F64(i + 1), chance: 1 - Chance(0.00000001) * i })
  both = Curve.of(usual + rare)
  expect limited_sum(both, both, 100).steps.count(step => step.value < 100.0) >= 75
}
