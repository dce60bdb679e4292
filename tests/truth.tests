// Runs a calculation on boxes, and also without rounding in many equally likely worlds. However
// little the boxes are told, and however few steps they keep, they have to hold the truth.

import pbox { Chance, Dependence, Fraction, PBox, Percentile, Range, Scenario }
import /test/support/boxes { evenly_spaced }
import ./inputs { FewSteps, Finite }
import ./helpers { Operation }
import ./real { Real }

const infinity = F64.infinity()

type Knowledge = everything | limits | quartiles | median_only | mean | mean_and_low
type Told = nothing | mean | most_mean | least_mean

// A quantity has four equally likely values, and its box is built from part of that truth.
type Input { values: [Finite; 4], knowledge: Knowledge, told: Told = :nothing }
type Move { operation: Operation, input: Input, dependence: Dependence, steps: FewSteps }

fn Input.box(self) -> PBox { @told.to(@described(), @worlds()) }

// Tells a box something true about its mean, as closely as floats can.
fn Told.to(self, box: PBox, worlds: [Real]) -> PBox {
  var mean = Real(0.0)
  for world in worlds { mean = mean.plus(world.times(Real(1.0 / F64(worlds.size)))) }
  match self {
    :nothing => box
    :mean => box.with_mean(mean.rounded_down(), mean.rounded_up(), 12)
    :most_mean => box.with_mean(-infinity, mean.rounded_up(), 12)
    :least_mean => box.with_mean(mean.rounded_down(), infinity, 12)
  }
}

fn Input.described(self) -> PBox {
  rising = @values.sorted()
  quarter: Chance = 0.25
  quartiles = List.filled_by(3, i => Percentile { chance: quarter * (i + 1), value: rising[i] })
  match @knowledge {
    :everything =>
      PBox.from_scenarios(rising.map(x => Scenario { chance: quarter, low: x, high: x }))
    :limits => PBox.from_range(rising[0], rising[3])
    :quartiles => PBox.from_percentiles(rising[0], rising[3], quartiles)
    :median_only => PBox.from_percentiles(-infinity, infinity, [quartiles[1]])
    :mean => PBox.from_mean(@least(), @most(), @mean(), 12)
    :mean_and_low => PBox.from_mean(@least(), infinity, @mean(), 12)
  }
}

fn Input.worlds(self) -> List<Real> {
  var worlds = @values.map(x => Real(x))

  // A mean has to be a float, so the last world is moved by the little that makes this one exact.
  if @knowledge is :mean | :mean_and_low {
    worlds[3] = Real(@mean()).times(Real(4.0)).minus(worlds[0]).minus(worlds[1]).minus(worlds[2])
  }

  worlds
}

fn Input.mean(self) -> F64 { @values.sum(x => x / 4.0) }
fn Input.least(self) -> F64 { ranked(@worlds())[0].rounded_down() }
fn Input.most(self) -> F64 { ranked(@worlds())[3].rounded_up() }

fn ranked(take worlds: List<Real>) -> List<Real> {
  worlds.sort_with((a, b) => a.is_below(b))
  worlds
}

fn Move.on_worlds(self, worlds: List<Real>) -> List<Real> {
  values = @input.worlds()
  match @dependence {
    :independent => worlds.flat_map(x => values.map(y => @operation.on_reals(x, y)))
    :perfect => {
      xs = ranked(worlds)
      ys = ranked(values)
      List.filled_by(xs.size, i => @operation.on_reals(xs[i], ys[i * 4 / xs.size]))
    }
    :unknown => List.filled_by(worlds.size, i => @operation.on_reals(worlds[i], values[i % 4]))
  }
}

// A number is at most a float just when it still is after rounding up. So nothing is lost by
// checking the lower curve against worlds that are rounded up, and the upper one the other way.
fn expect_holds(box: PBox, worlds: [Real]) {
  share = Chance(1).div(worlds.size, :down)  // A power of 4 this small divides 1 exactly.
  for before, value in worlds.map(x => x.rounded_up()).sorted() {
    expect box.chance_below(value).lower <= share * before
  }

  for before, value in worlds.map(x => x.rounded_down()).sorted() {
    expect box.chance_at_most(value).upper >= share * (before + 1)
  }
}

// Each world is the percentile at every chance in its own share, of which the ends are hardest.
fn expect_percentiles_hold(box: PBox, worlds: List<Real>) {
  share = Chance(1).div(worlds.size, :down)
  for before, world in ranked(worlds) {
    for chance in [share * before + Fraction.units(min(before, 1)), share * (before + 1)] {
      Range { low, high } = box.percentile(chance)
      expect low <= world.rounded_down() and world.rounded_up() <= high
    }
  }
}

// Says that the range holds total / weight, which is compared without dividing.
fn holds_average(range: Range, total: Real, weight: Real) -> Bool {
  (range.low == -infinity or not total.is_below(Real(range.low).times(weight)))
    and (range.high == infinity or not Real(range.high).times(weight).is_below(total))
}

fn expect_averages_hold(box: PBox, worlds: List<Real>) {
  expect holds_average(box.mean(), share_total(worlds, 1), Real.units_of(1))

  rising = ranked(worlds)
  falling = rising.reversed()
  for share in shares {
    weight = Real.units_of(share)
    expect holds_average(box.lowest_average(share), share_total(rising, share), weight)
    expect holds_average(box.highest_average(share), share_total(falling, share), weight)
  }
}

const shares: List<Chance> = [0.000000000000000001, 0.25, 0.6, 0.999999999999999999]

// Adds up the first worlds, each times as much of its chance as is within the share.
fn share_total(worlds: [Real], share: Chance) -> Real {
  var total = Real(0.0), left = share
  for world in worlds {
    chance = min(Chance(1).div(worlds.size, :down), left)
    total = total.plus(world.times(Real.units_of(chance)))
    left -= chance
  }

  total
}

fn expect_answers_hold(box: PBox, worlds: List<Real>) {
  expect_holds(box, worlds)
  expect_percentiles_hold(box, worlds)
  expect_averages_hold(box, worlds)
}

fn expect_truth_is_kept(start: Input, moves: [Move]) {
  var box = start.box(), worlds = start.worlds()
  expect_answers_hold(box, worlds)

  for move in moves {
    box = move.operation.on_boxes(box, move.input.box(), move.dependence, move.steps)
    expect box.step_count() <= move.steps

    worlds = move.on_worlds(worlds)
    expect_answers_hold(box, worlds)
  }
}

test "a chain of calculations holds the truth" (start: Input, moves: [Move; 4]) {
  expect_truth_is_kept(start, moves)
}

// Generated floats are often whole or far apart. Sevenths are close, and nearly always round.
fn sevenths(x: Finite) -> F64 { x % 100.0 / 7.0 }

fn Input.in_sevenths(self) -> Input {
  var values = @values
  for i in 0..4 { values[i] = sevenths(values[i]) }
  Input { ..self, values }
}

test "a chain holds the truth when nearly every answer is rounded" (
  start: Input,
  moves: [Move; 3],
) {
  expect_truth_is_kept(
    start.in_sevenths(),
    moves.map(move => Move { ..move, input: move.input.in_sevenths() }),
  )
}

const edges: List<[Finite; 4]> = [
  [F64.max_value(), -F64.max_value(), 0.0, -0.0],
  [5e-324, -5e-324, 1e-170, -1e-170],
  [0.1, -0.2, 1e16, 1e-16],
]

test "a chain holds the truth at the edges of what floats can hold" {
  knowledge = each(Knowledge.all)
  told = each(Told.nothing, Told.mean)
  input = Input { values: each(edges), knowledge, told }
  move = Move { operation: each(Operation.all), input, dependence: each(Dependence.all), steps: 12 }
  for values in edges {
    expect_truth_is_kept(Input { values, knowledge, told }, [move, move])
  }
}

fn expect_total_holds(inputs: [Input], dependence: Dependence, steps: FewSteps) {
  var worlds = inputs[0].worlds()
  for input in inputs[1..] {
    worlds = Move { operation: :plus, input, dependence, steps }.on_worlds(worlds)
  }

  // No assumption also covers quantities that agree, whose tails are the worst that there are.
  boxes = inputs.map(input => input.box())
  expect_answers_hold(PBox.total(boxes, dependence, steps), worlds)
  expect_answers_hold(PBox.total(boxes, :unknown, steps), worlds)
}

test "a total holds the truth" (inputs: [Input; 4], dependence: Dependence, steps: FewSteps) {
  expect_total_holds(inputs, dependence, steps)
  expect_total_holds(inputs.map(input => input.in_sevenths()), dependence, steps)
}

test "a total holds the truth at the edges of what floats can hold" {
  knowledge = each(Knowledge.all)
  told = each(Told.nothing, Told.mean)
  inputs = (edges + [each(edges)]).map(values => Input { values, knowledge, told })
  expect_total_holds(inputs, each(Dependence.all), each(1, 12))
}

// Another description of some worlds. It knows each of the first four to within some slack on each
// side, and so on in turn, and may know their mean.
type Source { slack: [(Slack, Slack); 4], told: Told, steps: FewSteps }

table Slack | size: F64 {
  exact     | 0.0
  little    | 0.3
  much      | 20.0
  unlimited | F64.infinity()
}

fn Source.box(self, worlds: [Real]) -> PBox {
  scenarios = List.filled_by(worlds.size, i => Scenario {
    chance: Chance(1).div(worlds.size, :down),
    low: worlds[i].rounded_down() - @slack[i % 4].0.size,
    high: worlds[i].rounded_up() + @slack[i % 4].1.size,
  })

  @told.to(PBox.from_scenarios(scenarios).reduced(@steps), worlds)
}

// Each intersection is an operand of the next move. None may be refused, since all of it is true.
fn expect_intersections_hold(start: Input, first: Source, moves: [(Move, Source)]) {
  var worlds = start.worlds()
  var box = start.box().intersection(first.box(worlds), first.steps)
  expect_answers_hold(box, worlds)

  for (move, source) in moves {
    worlds = move.on_worlds(worlds)
    box = move.operation.on_boxes(box, move.input.box(), move.dependence, move.steps)
    expect_answers_hold(box, worlds)

    box = box.intersection(source.box(worlds), source.steps)
    expect_answers_hold(box, worlds)
  }
}

test "two true descriptions hold the truth together" (
  start: Input,
  first: Source,
  moves: [(Move, Source); 2],
) {
  expect_intersections_hold(start, first, moves)
  expect_intersections_hold(
    start.in_sevenths(),
    first,
    moves.map(((move, source)) => (Move { ..move, input: move.input.in_sevenths() }, source)),
  )
}

// This holds each call to both rules at once: rounding never cuts off the truth, and it never
// gives away more than it has to.
test "two exact values give the floats on each side of the exact answer" {
  operation = each(Operation.all)
  dependence = each(Dependence.all)
  sizes = [0.0, 5e-324, 1e-170, 0.1, 0.3, 0.7, 1.0, 3.0, 1e16, 1e200, F64.max_value()]
  numbers = sizes.flat_map(size => [size, -size])
  for a in numbers {
    for b in numbers {
      answer = operation.on_reals(Real(a), Real(b))
      expect operation.on_boxes(PBox.exactly(a), PBox.exactly(b), dependence).limits()
        == Range { low: answer.rounded_down(), high: answer.rounded_up() }
    }
  }
}

// The worst case for a threshold has just two values: the far limit, and the threshold itself. Its
// chance there is (mean - limit) / (threshold - limit), which is compared without dividing.
fn expect_worst_case_is_held(limit: F64, mean: F64, threshold: F64, upper: Chance) {
  allowed = Real.units_of(upper).times(Real(threshold).minus(Real(limit)))
  expect not allowed.is_below(Real.units_of(1).times(Real(mean).minus(Real(limit))))
}

fn expect_worst_cases_are_held(low: F64, high: F64, mean: F64, steps: Int) {
  box = PBox.from_mean(low, high, mean, steps)

  // A staircase is closest to the true curve at its steps, which percentiles find.
  for percent in 0..=100 {
    Range { low: under, high: over } = box.percentile(Chance(0.01) * percent)
    if over < high {
      expect_worst_case_is_held(low, mean, over, box.chance_above(over).upper)
    }

    if under > low {
      expect_worst_case_is_held(-high, -mean, -under, box.chance_below(under).upper)
    }
  }
}

test "a mean's box holds its worst cases exactly" (ends: [Finite; 3], steps: FewSteps) {
  for numbers in [ends.map(x => F64(x)).sorted(), ends.map(sevenths).sorted()] {
    expect_worst_cases_are_held(numbers[0], numbers[2], numbers[1], steps)
  }
}

test "a mean's box holds its worst cases at the default number of steps, and at any scale" {
  unit = each(5e-323, 1e-170, 0.1, 1.0, 1e16, F64.max_value() / 8.0)
  expect_worst_cases_are_held(-7.0 * unit, 7.0 * unit, each(-6.9, 0.0, 0.3) * unit, 200)
}

test "nine large dice keep their true odds closely, at the default number of steps" {
  die = evenly_spaced(100, low: 0, high: 0)

  // ways[n] counts the throws that add up to n. There are 10^18 in all, one for each unit of
  // chance.
  var total = PBox.exactly(0.0), ways: List<Int> = [1]
  for _ in 0..9 {
    total = total.plus(die, :independent)
    ways = List.filled_by(ways.size + 99, n => ways[max(n - 99, 0)..min(n + 1, ways.size)].sum())
  }

  for n in 0..ways.size {
    truth = Fraction.units(ways[n + 1..].sum())
    bounds = total.chance_above(F64(n))
    expect bounds.lower <= truth <= bounds.upper
    expect bounds.upper - bounds.lower <= 0.06
  }
}
