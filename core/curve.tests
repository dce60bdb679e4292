// With so few values and chances, generated facts often tie.
type Small = Int where 0 <= it <= 4

test "a curve says just what its strongest facts do" (drawn: List<(Small, Small)>, at: Small) {
  quarter: Chance = 0.25
  facts = drawn.map(((value, quarters)) => Step { value: F64(value), chance: quarter * quarters })
  curve = Curve.of(facts)

  at_most = facts.filter(fact => fact.value <= F64(at)).map(fact => fact.chance).max() else 0
  below = facts.filter(fact => fact.value < F64(at)).map(fact => fact.chance).max() else 0
  expect curve.at_most(F64(at)) == at_most and curve.below(F64(at)) == below
}

test "a curve with no facts has no limit" {
  expect Curve.of([]).steps == [Step { value: F64.infinity(), chance: 1 }]
}
