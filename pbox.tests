const infinity = F64.infinity()

fn between(lower: Chance, upper: Chance) -> ChanceBounds { ChanceBounds { lower, upper } }

test "a range says nothing about the thresholds inside it" {
  cost = PBox.from_range(10.0, 20.0)
  expect cost.limits() == Range { low: 10.0, high: 20.0 }
  expect cost.chance_above(9.0) == between(1, 1)
  expect cost.chance_above(each(10.0, 15.0, 19.9)) == between(0, 1)
  expect cost.chance_above(20.0) == between(0, 0)
}

test "a value that equals a threshold is neither above it nor below it" {
  fee = PBox.exactly(5.0)
  expect fee.chance_above(5.0) == between(0, 0) and fee.chance_below(5.0) == between(0, 0)
  expect fee.chance_at_least(5.0) == between(1, 1) and fee.chance_at_most(5.0) == between(1, 1)
}

test "a range can have no limits" {
  anything = PBox.from_range(-infinity, infinity)
  expect anything.chance_above(each(-1e308, 0.0, 1e308)) == between(0, 1)
  expect anything.chance_above(infinity) == between(0, 0)
  expect anything.chance_below(-infinity) == between(0, 0)
}

test "a range with no finite number in it is refused" {
  expect PBox.from_range(2.0, 1.0) fails :empty_range(_, _)
  expect PBox.from_range(F64.nan(), 1.0) fails :empty_range(_, _)
  expect PBox.from_range(1.0, F64.nan()) fails :empty_range(_, _)
  expect PBox.exactly(each(infinity, -infinity)) fails :empty_range(_, _)
}

fn known(chance: Chance, value: F64) -> Percentile { Percentile { chance, value } }

test "percentiles pin the curves, and leave them free in between" {
  load = PBox.from_percentiles(0.0, infinity, [known(0.95, 120.0), known(0.5, 100.0)])
  expect load.chance_above(50.0) == between(0.5, 1)
  expect load.chance_above(110.0) == between(0.05, 0.5)
  expect load.chance_above(each(120.0, 1e300)) == between(0, 0.05)
  expect load.chance_above(120.0).verdict(0.05) == :acceptable

  expect load.percentile(0) == Range { low: 0.0, high: 100.0 }
  expect load.percentile(0.5) == Range { low: 100.0, high: 100.0 }
  expect load.percentile(0.9) == Range { low: 100.0, high: 120.0 }
  expect load.percentile(1) == Range { low: 120.0, high: infinity }
}

test "percentiles can be repeated, share a value, or be a limit" {
  claims = PBox.from_percentiles(0.0, 9.0, [known(0.7, 2.0), known(0.2, 2.0), known(0.2, 2.0)])
  expect claims.chance_below(2.0) == between(0, 0.2)
  expect claims.chance_above(2.0) == between(0, 0.3)
  expect PBox.from_percentiles(0.0, 9.0, [known(0, 1.0), known(1, 5.0)])
    == PBox.from_range(1.0, 5.0)
  expect PBox.from_percentiles(0.0, 9.0, []) == PBox.from_range(0.0, 9.0)
}

test "percentiles that conflict with each other or with the limits are refused" {
  expect PBox.from_percentiles(0.0, 9.0, [
    known(0.5, 5.0),
    known(each(0.5, 0.9), 4.0),
  ]) fails :conflicting_percentiles(_, _)
  expect PBox.from_percentiles(0.0, infinity, [
    known(0.5, each(-1.0, infinity, F64.nan())),
  ]) fails :outside_limits(_)
  expect PBox.from_percentiles(9.0, 0.0, []) fails :empty_range(_, _)
}

test "any percentiles are refused or kept, and never cause a panic" (
  low: F64,
  high: F64,
  percentiles: List<Percentile>,
) {
  box = PBox.from_percentiles(low, high, percentiles) catch _ { return }
  for given in percentiles {
    expect box.chance_at_most(given.value).lower >= given.chance
    expect box.chance_below(given.value).upper <= given.chance
  }
}
