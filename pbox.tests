const infinity = F64.infinity()

fn between(lower: Chance, upper: Chance) -> ChanceBounds { ChanceBounds { lower, upper } }

test "a range says nothing about the thresholds inside it" {
  cost = PBox.from_range(10.0, 20.0)
  expect cost.limits() == Range { low: 10.0, high: 20.0 }
  expect cost.chance_above(9.0) == between(1, 1)
  expect cost.chance_above(each(10.0, 15.0, 19.9)) == between(0, 1)
  expect cost.chance_above(20.0) == between(0, 0)
}

test "a value that equals a threshold is neither above it nor below it" {
  fee = PBox.exactly(5.0)
  expect fee.chance_above(5.0) == between(0, 0) and fee.chance_below(5.0) == between(0, 0)
  expect fee.chance_at_least(5.0) == between(1, 1) and fee.chance_at_most(5.0) == between(1, 1)
}

test "a range can have no limits" {
  anything = PBox.from_range(-infinity, infinity)
  expect anything.chance_above(each(-1e308, 0.0, 1e308)) == between(0, 1)
  expect anything.chance_above(infinity) == between(0, 0)
  expect anything.chance_below(-infinity) == between(0, 0)
}

test "a range with no finite number in it is refused" {
  expect PBox.from_range(2.0, 1.0) fails :empty_range(_, _)
  expect PBox.from_range(F64.nan(), 1.0) fails :empty_range(_, _)
  expect PBox.from_range(1.0, F64.nan()) fails :empty_range(_, _)
  expect PBox.exactly(each(infinity, -infinity)) fails :empty_range(_, _)
}
