// Runs a calculation on boxes, and also on real numbers in many equally likely worlds. However
// little the boxes are told, and however few steps they keep, they have to hold the truth.

import pbox { Chance, Dependence, Fraction, PBox, Percentile, Scenario }
import ./helpers { Operation }

const infinity = F64.infinity()

type Finite = F64 where it.is_finite()
type FewSteps = Int where 1 <= it <= 12
type Knowledge = everything | limits | quartiles | median_only

// A quantity has four equally likely values, and its box is built from part of that truth.
type Input { values: [Finite; 4], knowledge: Knowledge }
type Move { operation: Operation, input: Input, dependence: Dependence, steps: FewSteps }

fn Input.box(self) -> PBox {
  rising = @values.sorted()
  quarter: Chance = 0.25
  quartiles = List.filled_by(3, i => Percentile { chance: quarter * (i + 1), value: rising[i] })
  match @knowledge {
    :everything =>
      PBox.from_scenarios(rising.map(x => Scenario { chance: quarter, low: x, high: x }))
    :limits => PBox.from_range(rising[0], rising[3])
    :quartiles => PBox.from_percentiles(rising[0], rising[3], quartiles)
    :median_only => PBox.from_percentiles(-infinity, infinity, [quartiles[1]])
  }
}

fn Move.on_worlds(self, worlds: [F64]) -> List<F64> {
  values = @input.values
  match @dependence {
    :independent => worlds.flat_map(x => values.map(y => @operation.on_numbers(x, y)))
    :perfect => {
      xs = worlds.sorted()
      ys = values.sorted()
      List.filled_by(xs.size, i => @operation.on_numbers(xs[i], ys[i * 4 / xs.size]))
    }
    :unknown => List.filled_by(worlds.size, i => @operation.on_numbers(worlds[i], values[i % 4]))
  }
}

fn expect_holds(box: PBox, worlds: [F64]) {
  share = Chance(1).div(worlds.size, :down)  // A power of 4 this small divides 1 exactly.
  rising = worlds.sorted()
  for value in rising {
    expect box.chance_below(value).lower <= share * rising.partition_point(x => x < value)
    expect box.chance_at_most(value).upper >= share * rising.partition_point(x => x <= value)
  }
}

fn expect_truth_is_kept(start: Input, moves: [Move]) {
  var box = start.box(), worlds = start.values.map(x => F64(x))
  expect_holds(box, worlds)

  var has_overflowed = false
  for move in moves {
    box = move.operation.on_boxes(box, move.input.box(), move.dependence, move.steps)
    expect box.step_count() <= move.steps

    // After an overflow the floats no longer show the truth, but the boxes still mustn't panic.
    worlds = move.on_worlds(worlds)
    has_overflowed = has_overflowed or not worlds.all(x => x.is_finite())
    if not has_overflowed { expect_holds(box, worlds) }
  }
}

test "a chain of calculations holds the truth" (start: Input, moves: [Move; 4]) {
  expect_truth_is_kept(start, moves)
}

test "so does one on numbers at the edges of what floats can hold" {
  edges: [[Finite; 4]; 3] = [
    [F64.max_value(), -F64.max_value(), 0.0, -0.0],
    [5e-324, -5e-324, 1e-170, -1e-170],
    [0.1, -0.2, 1e16, 1e-16],
  ]

  knowledge = each(Knowledge.all)
  input = Input { values: each(edges), knowledge }
  move = Move { operation: each(Operation.all), input, dependence: each(Dependence.all), steps: 12 }
  for values in edges {
    expect_truth_is_kept(Input { values, knowledge }, [move, move])
  }
}

test "nine large dice keep their true odds closely, at the default number of steps" {
  die = PBox.from_scenarios(List.filled_by(100, i => Scenario {
    chance: 0.01,
    low: F64(i),
    high: F64(i),
  }))

  // ways[n] counts the throws that add up to n. There are 10^18 in all, one for each unit of
  // chance.
  var total = PBox.exactly(0.0), ways: List<Int> = [1]
  for _ in 0..9 {
    total = total.plus(die, :independent)
    ways = List.filled_by(ways.size + 99, n => ways[max(n - 99, 0)..min(n + 1, ways.size)].sum())
  }

  for n in 0..ways.size {
    truth = Fraction.units(ways[n + 1..].sum())
    bounds = total.chance_above(F64(n))
    expect bounds.lower <= truth <= bounds.upper
    expect bounds.upper - bounds.lower <= 0.06
  }
}
