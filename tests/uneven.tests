// Compares every question with a second model, whose quantities have ranges with unequal chances
// and missing limits. It knows nothing about curves either.

import pbox { Chance, ChanceBounds, Dependence, PBox, Range, Scenario }
import ./inputs { Tenths, spread_chance }
import ./helpers { Operation }
import ./products { Piece }

const certain = Chance(1).units

// Finite answers are within `reach` of zero. The model writes a missing limit as `far`, which no
// operation brings back within reach, except by multiplying it by zero.
const reach = 17
const far = 1000

type Small = Int where -4 <= it <= 4
type Units = Int where 0 <= it <= 2

// A cumulative chance. Tenths often tie, and the others are where 18 places run out.
type Level = round(Tenths) | ragged(u64) | rare(Units) | nearly_certain(Units)

fn Level.chance(self) -> Chance {
  match self {
    :round(tenths) => Chance(0.1) * tenths
    :ragged(bits) => spread_chance(bits)
    :rare(units) => Chance.units(units)
    :nearly_certain(units) => Chance.units(certain - units)
  }
}

type Drawn { ends: [(Small, Small); 4], levels: [Level; 3] }
type Span { low: Int, high: Int }

// A quantity is within `span` from one cumulative chance to another.
type Layer { from: Chance, to: Chance, span: Span }

fn Layer.chance(self) -> Chance { @to - @from }

// Returns the ranges in rising order, since a box can't remember that one was inside another.
fn Drawn.layers(self) -> List<Layer> {
  lows = @ends.map(((a, b)) => if min(a, b) == -4 { -far } else { Int(min(a, b)) }).sorted()
  highs = @ends.map(((a, b)) => if max(a, b) == 4 { far } else { Int(max(a, b)) }).sorted()
  levels = (@levels.map(level => level.chance()) + [Chance(0), Chance(1)]).sorted()
  List.filled_by(4, i => Layer {
    from: levels[i],
    to: levels[i + 1],
    span: Span { low: lows[i], high: highs[i] },
  })
}

fn Drawn.pieces(self) -> List<Piece> {
  @layers()
    .map(layer => Piece { chance: layer.chance(), low: layer.span.low, high: layer.span.high })
}

fn to_limit(end: Int) -> F64 {
  if end.abs() > reach { F64(end) * F64.infinity() } else { F64(end) }
}

fn Drawn.box(self) -> PBox {
  PBox.from_scenarios(@layers().reversed().map(layer => Scenario {
    chance: layer.chance(),
    low: to_limit(layer.span.low),
    high: to_limit(layer.span.high),
  }))
}

fn Span.numbers(self) -> List<F64> {
  var numbers: List<F64> = [F64(@low), F64(@high)]
  for n in max(@low, -4)..=min(@high, 4) { numbers.push(F64(n)) }
  numbers
}

fn outcome(operation: Operation, a: Span, b: Span) -> Span {
  answers = a.numbers().flat_map(x => b.numbers().map(y => operation.on_numbers(x, y))).sorted()
  whole = answers.map(answer => answer.to_int() else panic("the numbers are whole"))
  Span { low: whole[0], high: whole[whole.size - 1] }
}

// outcomes[i][j] is what the answer can be when a[i] happens with b[j].
type Model { a: List<Layer>, b: List<Layer>, outcomes: List<List<Span>>, dependence: Dependence }

// Returns the most chance that the pairs of layers whose outcomes count can have between them.
fn Model.most(self, counts: fn(Span) -> Bool) -> Chance {
  var pairs = List<(Int, Int)>()
  for i, row in @outcomes {
    for j, span in row {
      if counts(span) { pairs.push((i, j)) }
    }
  }

  match @dependence {
    :independent => {
      exact = pairs.sum(((i, j)) => i128(@a[i].chance().units) * @b[j].chance().units)
      Chance.units(Int((exact + certain - 1) / certain))
    }
    :perfect => pairs.sum(((i, j)) => overlap(@a[i], @b[j]))
    :unknown => @cheapest_cover(pairs)
  }
}

fn overlap(x: Layer, y: Layer) -> Chance { max(min(x.to, y.to) - max(x.from, y.from), 0) }

// The pairs can't have more chance than any layers that cover them all, and some relation gives
// them as much as the cheapest cover has (the max-flow min-cut theorem). So no bound is tighter.
fn Model.cheapest_cover(self, pairs: [(Int, Int)]) -> Chance {
  var least: Chance = 1
  for rows in 0..1 << @a.size {
    var cost = Chance(0).units
    for i, layer in @a {
      if (rows >> i) & 1 == 1 { cost += layer.chance().units }
    }

    for j, layer in @b {
      if pairs.any(((i, column)) => column == j and (rows >> i) & 1 == 0) {
        cost += layer.chance().units
      }
    }

    least = min(least, Chance.units(min(cost, certain)))
  }

  least
}

fn Model.at_most(self, threshold: Int) -> ChanceBounds {
  ChanceBounds {
    lower: 1 - @most(span => span.high > threshold),
    upper: @most(span => span.low <= threshold),
  }
}

fn opposite(bounds: ChanceBounds) -> ChanceBounds {
  ChanceBounds { lower: 1 - bounds.upper, upper: 1 - bounds.lower }
}

// curves[i] bounds the chance of being at most i - reach. Every answer is a whole number, so it
// also bounds the chance of being below the next one.
fn expect_same_chances(box: PBox, curves: [ChanceBounds]) {
  for i, bounds in curves {
    for gap in [0.0, 0.5] {
      expect box.chance_at_most(F64(i - reach) + gap) == bounds
      expect box.chance_above(F64(i - reach) + gap) == opposite(bounds)
      expect box.chance_below(F64(i - reach + 1) - gap) == bounds
      expect box.chance_at_least(F64(i - reach + 1) - gap) == opposite(bounds)
    }
  }
}

// A percentile reaches from where the upper curve gets to its chance to where the lower one does.
// At 0, that's where each curve first moves.
fn percentile(curves: [ChanceBounds], chance: Chance) -> Range {
  earliest = curves.find_where(bounds => bounds.upper >= chance and bounds.upper > 0)
    else panic("the upper curve reaches 1")
  latest = curves.find_where(bounds => bounds.lower >= chance and bounds.lower > 0)
  Range {
    low: to_limit(if earliest == 0 { -far } else { earliest - reach }),
    high: to_limit(latest.map(i => i - reach) else far),
  }
}

fn expect_same_percentiles(box: PBox, curves: [ChanceBounds]) {
  var levels = curves.flat_map(bounds => [bounds.lower.units, bounds.upper.units]).sorted()
  levels.dedup()
  for level in levels + [0, certain] {
    for units in max(level - 1, 0)..=min(level + 1, certain) {
      expect box.percentile(Chance.units(units)) == percentile(curves, Chance.units(units))
    }
  }

  expect box.limits() == Range { low: percentile(curves, 0).low, high: percentile(curves, 1).high }
}

fn expect_model_agrees(a: Drawn, b: Drawn, operation: Operation, dependence: Dependence) {
  outcomes = a.layers().map(x => b.layers().map(y => outcome(operation, x.span, y.span)))
  model = Model { a: a.layers(), b: b.layers(), outcomes, dependence }
  curves = List.filled_by(2 * reach + 1, i => model.at_most(i - reach))

  box = operation.on_boxes(a.box(), b.box(), dependence)
  if operation == :times
      and dependence == :independent
      and products.do_means_say_more(a.pieces(), b.pieces()) {
    for i, bounds in curves {
      products.expect_product(box, a.pieces(), b.pieces(), i - reach, opposite(bounds))
    }
  } else {
    expect_same_chances(box, curves)
    expect_same_percentiles(box, curves)
  }
}

test "independence multiplies the chances" (a: Drawn, b: Drawn, operation: Operation) {
  expect_model_agrees(a, b, operation, :independent)
}

test "perfect agreement pairs layers where they overlap" (
  a: Drawn,
  b: Drawn,
  operation: Operation,
) {
  expect_model_agrees(a, b, operation, :perfect)
}

test "no assumption gives the best and worst of all relations" (
  a: Drawn,
  b: Drawn,
  operation: Operation,
) {
  expect_model_agrees(a, b, operation, :unknown)
}
