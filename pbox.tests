import /test/support/boxes { evenly_spaced }
import /tests/helpers { bounds }

const infinity = F64.infinity()

test "a range says nothing about the thresholds inside it" {
  cost = PBox.from_range(10.0, 20.0)
  expect cost.limits() == Range { low: 10.0, high: 20.0 }
  expect cost.chance_above(9.0) == bounds(1, 1)
  expect cost.chance_above(each(10.0, 15.0, 19.9)) == bounds(0, 1)
  expect cost.chance_above(20.0) == bounds(0, 0)
}

test "a value that equals a threshold is neither above it nor below it" {
  fee = PBox.exactly(5.0)
  expect fee.chance_above(5.0) == bounds(0, 0) and fee.chance_below(5.0) == bounds(0, 0)
  expect fee.chance_at_least(5.0) == bounds(1, 1) and fee.chance_at_most(5.0) == bounds(1, 1)
}

test "a range can have no limits" {
  anything = PBox.from_range(-infinity, infinity)
  expect anything.chance_above(each(-1e308, 0.0, 1e308)) == bounds(0, 1)
  expect anything.chance_above(infinity) == bounds(0, 0)
  expect anything.chance_below(-infinity) == bounds(0, 0)
}

test "a range with no finite number in it is refused" {
  expect PBox.from_range(2.0, 1.0) fails :empty_range(_, _)
  expect PBox.from_range(F64.nan(), 1.0) fails :empty_range(_, _)
  expect PBox.from_range(1.0, F64.nan()) fails :empty_range(_, _)
  expect PBox.exactly(each(infinity, -infinity)) fails :empty_range(_, _)
}

fn known(chance: Chance, value: F64) -> Percentile { Percentile { chance, value } }

test "percentiles pin the curves, and leave them free in between" {
  load = PBox.from_percentiles(0.0, infinity, [known(0.95, 120.0), known(0.5, 100.0)])
  expect load.chance_above(50.0) == bounds(0.5, 1)
  expect load.chance_above(110.0) == bounds(0.05, 0.5)
  expect load.chance_above(each(120.0, 1e300)) == bounds(0, 0.05)
  expect load.chance_above(120.0).verdict(0.05) == :acceptable

  expect load.percentile(0) == Range { low: 0.0, high: 100.0 }
  expect load.percentile(0.500000000000000001) == Range { low: 100.0, high: 120.0 }
  expect load.percentile(0.9) == Range { low: 100.0, high: 120.0 }
  expect load.percentile(1) == Range { low: 120.0, high: infinity }

  // The box allows half of the loads to be 0, and the other half 100.
  expect load.percentile(0.5) == Range { low: 0.0, high: 100.0 }
}

test "percentiles can be repeated, share a value, or be a limit" {
  claims = PBox.from_percentiles(0.0, 9.0, [known(0.7, 2.0), known(0.2, 2.0), known(0.2, 2.0)])
  expect claims.chance_below(2.0) == bounds(0, 0.2)
  expect claims.chance_above(2.0) == bounds(0, 0.3)
  expect PBox.from_percentiles(0.0, 9.0, [known(0, 1.0), known(1, 5.0)])
    == PBox.from_range(1.0, 5.0)
  expect PBox.from_percentiles(0.0, 9.0, []) == PBox.from_range(0.0, 9.0)
}

test "a percentile that's given at a chance of 0 comes back as the bottom of its range" {
  box = PBox.from_percentiles(0.0, 10.0, [known(0, 5.0)])
  expect box.percentile(0) == Range { low: 5.0, high: 10.0 }
}

test "percentiles that conflict with each other or with the limits are refused" {
  expect PBox.from_percentiles(0.0, 9.0, [
    known(0.5, 5.0),
    known(each(0.5, 0.9), 4.0),
  ]) fails :conflicting_percentiles(_, _)
  expect PBox.from_percentiles(0.0, infinity, [
    known(0.5, each(-1.0, infinity, F64.nan())),
  ]) fails :outside_limits(_)
  expect PBox.from_percentiles(9.0, 0.0, []) fails :empty_range(_, _)
}

test "any percentiles are refused or kept, and never cause a panic" (
  low: F64,
  high: F64,
  percentiles: List<Percentile>,
) {
  box = PBox.from_percentiles(low, high, percentiles) catch _ { return }
  for given in percentiles {
    expect box.chance_at_most(given.value).lower >= given.chance
    expect box.chance_below(given.value).upper <= given.chance
  }
}

// Makes a box whose percentiles are at 1, 2, 3 and so on, with a chance of `first` at 1.
fn staircase(count: Int, first: Chance, rise: Chance) -> PBox {
  percentiles = List.filled_by(count, i => known(first + rise * i, F64(i + 1)))
  PBox.from_percentiles(0.0, F64(count + 1), percentiles)
}

test "reducing widens a box by little, and by least in the tails" {
  fine = staircase(9999, 0.0001, 0.0001)
  coarse = fine.reduced(200)
  expect 190 <= coarse.step_count() <= 200

  for value in 0..=10_000 {
    before = fine.chance_above(F64(value))
    after = coarse.chance_above(F64(value))
    slack: Chance = if 100 < value < 9900 { 0.012 } else { 0.0013 }
    expect 0 <= before.lower - after.lower <= slack and 0 <= after.upper - before.upper <= slack
  }
}

test "a rare event gets the steps that the rest of the curve doesn't need" {
  rare = staircase(1000, 0.999999, 0.000000001).reduced(100)
  expect rare.chance_above(901.0).verdict(0.00000011) == :acceptable
}

fn have_same_curves(a: PBox, b: PBox) -> Bool { a.ceiling == b.ceiling and a.floor == b.floor }

test "one step leaves just the limits and the mean" {
  coarse = staircase(9, 0.1, 0.1).reduced(1)
  expect have_same_curves(coarse, PBox.from_range(0.0, 10.0))
  expect coarse.mean() == Range { low: 4.5, high: 5.5 }
}

fn scenario(chance: Chance, low: F64, high: F64) -> Scenario { Scenario { chance, low, high } }

test "a scenario counts toward the upper bound if it may pass, and the lower if it must" {
  repair = PBox.from_scenarios([
    scenario(0.1, 40.0, 90.0),
    scenario(0, -5.0, 500.0),
    scenario(0.6, 0.0, 0.0),
    scenario(0.3, 10.0, 50.0),
  ])

  expect repair.limits() == Range { low: 0.0, high: 90.0 }
  expect repair.chance_above(0.0) == bounds(0.4, 0.4)
  expect repair.chance_above(30.0) == bounds(0.1, 0.4)
  expect repair.chance_above(50.0) == bounds(0, 0.1)
  expect repair.percentile(0.6) == Range { low: 0.0, high: 0.0 }
}

test "reducing doesn't narrow a percentile that's just before a gap" {
  loss = PBox.from_scenarios([
    scenario(0.5, 0.0, 5.0),
    scenario(0.45, 0.0, 10.0),
    scenario(0.05, 1000.0, 1000.0),
  ])

  before = loss.percentile(0.95)
  after = loss.reduced(2).percentile(0.95)
  expect after.low <= before.low and before.high <= after.high
}

test "the worst 5% can be anywhere in the scenario that has them" {
  profit = PBox.from_scenarios([scenario(0.05, -1000.0, -100.0), scenario(0.95, -100.0, 500.0)])
  expect profit.percentile(0.05) == Range { low: -1000.0, high: -100.0 }
}

test "scenarios need real ranges, and chances that add up to 1" {
  expect PBox.from_scenarios([scenario(1, 2.0, 1.0)]) fails :empty_range(_, _)
  expect PBox.from_scenarios(
    List.filled(each(0, 1, 3, 100), scenario(0.5, 1.0, 2.0))
  ) fails :total_is_not_one
}

test "a refusal of scenarios says that their chances don't add up" {
  _ = PBox.from_scenarios([scenario(0.5, 0.0, 1.0), scenario(0.4, 1.0, 2.0)]) catch problem {
    expect "{problem}" == "the scenarios' chances don't add up to exactly 1"
    return
  }

  panic("they weren't refused")
}

test "a mean gives Markov's bounds, to within a step" {
  delay = PBox.from_mean(0.0, 100.0, 10.0)
  expect delay.step_count() <= default_steps
  expect delay.limits() == Range { low: 0.0, high: 100.0 }
  expect 0.5 <= delay.chance_above(20.0).upper <= 0.512
  expect 0.125 <= delay.chance_above(80.0).upper <= 0.132
  expect 0.058 <= delay.chance_above(4.0).lower <= 0.0625
  expect delay.chance_above(10.0) == bounds(0, 1)
}

test "a mean with one limit bounds only the other tail" {
  loss = PBox.from_mean(0.0, infinity, 1.0)
  expect 0.0001 <= loss.chance_above(10_000.0).upper <= 0.00015
  expect loss.chance_above(0.5) == bounds(0, 1)

  unlimited = PBox.from_mean(-infinity, infinity, 1.0)
  expect have_same_curves(unlimited, PBox.from_range(-infinity, infinity))
  expect unlimited.mean() == Range { low: 1.0, high: 1.0 }
}

test "a mean at a limit leaves one value, and one beyond it is refused" {
  expect PBox.from_mean(3.0, infinity, 3.0) == PBox.exactly(3.0)
  expect PBox.from_mean(0.0, 3.0, 3.0) == PBox.exactly(3.0)
  expect PBox.from_mean(0.0, infinity, each(-1.0, infinity, F64.nan())) fails :outside_limits(_)
  expect PBox.from_mean(3.0, 0.0, 1.0) fails :empty_range(_, _)
}

// One box is cheap to check, so its tests try more steps than the `FewSteps` of a chain of calls.
type MeanSteps = Int where 1 <= it <= 40

test "a mean's box holds any data with that mean" (drawn: [i8; 8], steps: MeanSteps) {
  // The mean of eight small whole numbers is exact.
  values = drawn.map(value => F64(value)).sorted()
  box = PBox.from_mean(values[0], values[7], values.sum() / 8.0, steps)
  eighth: Chance = 0.125
  for value in values {
    expect box.chance_below(value).lower <= eighth * values.count(other => other < value)
    expect box.chance_at_most(value).upper >= eighth * values.count(other => other <= value)
  }
}

test "any mean is refused or kept, and never causes a panic" (ends: [F64; 3], steps: MeanSteps) {
  rising = ends.sorted()
  box = PBox.from_mean(rising[0], rising[2], rising[1], steps) catch _ { return }
  expect box.chance_at_most(rising[1]).upper == 1 and box.chance_at_least(rising[1]).upper == 1
}

// Returns the message that these percentiles are refused with.
fn refusal(low: F64, high: F64, percentiles: [Percentile]) -> Text {
  _ = PBox.from_percentiles(low, high, percentiles) catch problem { return "{problem}" }
  panic("they weren't refused")
}

test "a refusal names what was wrong" {
  expect refusal(2.0, 1.0, []) == "there's no finite number from 2 to 1"
  expect refusal(0.0, 3.0, [known(0.5, 4.0)]) == "4 isn't a finite number within the limits"
  expect refusal(0.0, 9.0, [known(0.5, 5.0), known(0.1, 1.0), known(0.9, 4.0)])
    == "the percentiles at 4 and 5 conflict"
}

test "a range prints from low to high" {
  expect "{PBox.from_range(0.0, 2.5).limits()}" == "0 to 2.5"
}

// A loss of 100, which happens with this chance.
fn accident(chance: Chance) -> PBox {
  PBox.from_scenarios([scenario(chance, 100.0, 100.0), scenario(1 - chance, 0.0, 0.0)])
}

test "the chance of two accidents depends on how they're related" {
  a = accident(0.1)
  b = accident(0.2)
  expect a.plus(b, :independent).chance_above(150.0) == bounds(0.02, 0.02)
  expect a.plus(b, :perfect).chance_above(150.0) == bounds(0.1, 0.1)
  expect a.plus(b, :unknown).chance_above(150.0) == bounds(0, 0.1)
  expect a.max(b, :unknown).chance_above(0.0) == bounds(0.2, 0.3)
}

test "the README's first example gives what it shows" {
  parts = PBox.from_percentiles(50.0, 200.0, [known(0.5, 80.0), known(0.97, 120.0)])
  total = parts.plus(PBox.from_mean(20.0, 100.0, 30.0), :unknown)
  risks = [200.0, 220.0].map(budget => total.chance_above(budget))
  expect "{risks[0]}" == "0% to 20.2%" and risks[0].verdict(0.05) == :undecided
  expect "{risks[1]}" == "0% to 3%" and risks[1].verdict(0.05) == :acceptable
}

test "a chance too small to hold is rounded outward, and not to zero" {
  rare = accident(0.0000000001)
  expect rare.min(rare, :independent).chance_above(0.0) == bounds(0, 0.000000000000000001)
}

test "rounding and overflow widen a result" {
  dependence = each(Dependence.all)
  sum = PBox.exactly(1e16).plus(PBox.exactly(1.0), dependence)
  expect sum.limits() == Range { low: 1e16, high: 1e16 + 2.0 }

  product = PBox.exactly(-1e200).times(PBox.exactly(1e200), dependence)
  expect product.limits() == Range { low: -infinity, high: -F64.max_value() }
}

test "zero times a quantity with no limits is zero" {
  anything = PBox.from_range(-infinity, infinity)
  expect anything.times(PBox.exactly(0.0), each(Dependence.all)) == PBox.exactly(0.0)
}

// At most one of the two moves can make the product positive, so the true chance is at most 5%.
test "an independent product of mixed signs needn't be tight" {
  move = PBox.from_scenarios([
    scenario(0.9, 0.0, 0.0),
    scenario(0.05, -1.0, -1.0),
    scenario(0.05, 1.0, 1.0),
  ])

  product = PBox.from_range(-100.0, 100.0).times(move, :independent)
  expect product.chance_above(10.0) == bounds(0, 0.1)
}

// The models' boxes are too small to reach the default number of steps.
test "with enough steps, a sum of large boxes loses nothing" {
  face: Chance = 0.004
  throw: Chance = 0.000016
  die = evenly_spaced(250, low: 0, high: 0)
  expect die.step_count() == 250 and staircase(250, 0.001, 0.001).step_count() == 251

  independent = die.plus(die, :independent, steps: 499)
  perfect = die.plus(die, :perfect, steps: 499)
  unknown = die.plus(die, :unknown, steps: 499)
  var ways = 0
  for n in 0..499 {
    ways += min(n + 1, 499 - n)
    expect independent.chance_at_most(F64(n)) == bounds(throw * ways, throw * ways)
    expect perfect.chance_at_most(F64(n)) == bounds(face * (n / 2 + 1), face * (n / 2 + 1))
    expect unknown.chance_at_most(F64(n)) == bounds(face * max(n - 248, 0), face * min(n + 1, 250))
  }
}

test "more steps bring a mean's box closer to Markov's bounds" {
  expect 0.5 <= PBox.from_mean(0.0, 100.0, 10.0, steps: 2000).chance_above(20.0).upper <= 0.5012
}

test "each side of a mean's box has the steps that were asked for" {
  steps = each(1, 7, 500)
  expect PBox.from_mean(0.0, infinity, 1.0, steps).step_count() == steps
  expect PBox.from_mean(-infinity, 0.0, -1.0, steps).step_count() == steps
}

test "arithmetic that changes nothing loses just what reducing does" {
  box = staircase(999, 0.001, 0.001)
  zero = PBox.exactly(0.0)
  one = PBox.exactly(1.0)
  most = PBox.exactly(1000.0)
  dependence = each(Dependence.all)

  for steps in [7, 500] {
    expect box.plus(zero, dependence, steps) == box.reduced(steps)
    expect box.minus(zero, dependence, steps) == box.reduced(steps)
    expect box.times(one, dependence, steps) == box.reduced(steps)
    expect box.min(most, dependence, steps) == box.reduced(steps)
    expect box.max(zero, dependence, steps) == box.reduced(steps)
  }

  expect box.plus(zero, dependence) == box.reduced(200)
  expect box.minus(zero, dependence) == box.reduced(200)
  expect box.times(one, dependence) == box.reduced(200)
  expect box.min(most, dependence) == box.reduced(200)
  expect box.max(zero, dependence) == box.reduced(200)
}
