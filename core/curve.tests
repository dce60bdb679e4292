// With so few values and chances, generated facts often tie.
type Small = Int where 0 <= it <= 4

test "a curve says just what its strongest facts do" (drawn: List<(Small, Small)>, at: Small) {
  quarter: Chance = 0.25
  facts = drawn.map(((value, quarters)) => Step { value: F64(value), chance: quarter * quarters })
  curve = Curve.of(facts)

  at_most = facts.filter(fact => fact.value <= F64(at)).map(fact => fact.chance).max() else 0
  below = facts.filter(fact => fact.value < F64(at)).map(fact => fact.chance).max() else 0
  expect curve.at_most(F64(at)) == at_most and curve.below(F64(at)) == below
}

test "a curve with no facts has no limit" {
  expect Curve.of([]).steps == [Step { value: F64.infinity(), chance: 1 }]
}

fn ramp(count: Int, first: F64, from: Chance, rise: Chance) -> List<Step> {
  List.filled_by(count, i => Step { value: first + F64(i), chance: from + rise * (i + 1) })
}

test "improving a curve keeps the steps that no fact implies, however close they are" {
  curve = Curve.of(ramp(5, 2000.0, 0.95, 0.000001))
  improved = curve.improved(ramp(950, 0.0, 0, 0.001), 50)
  expect 45 <= improved.steps.size <= 50 and curve.steps.all(step => improved.steps.has(step))
  for i in 0..950 { expect Chance(0.001) * i - improved.at_most(F64(i)) <= 0.05 }
}

test "improving a curve gives up some of its steps if they leave no room for the facts" {
  improved = Curve.of(ramp(49, 2000.0, 0.95, 0.000001)).improved(ramp(950, 0.0, 0, 0.001), 50)
  expect improved.steps.size <= 50
  for i in 0..950 { expect Chance(0.001) * i - improved.at_most(F64(i)) <= 0.05 }
}
