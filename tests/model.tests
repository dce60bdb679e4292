// Compares arithmetic with a model that knows nothing about curves. Its quantities have five
// equally likely ranges of whole numbers, and it pairs them up by brute force.

import pbox { Chance, ChanceBounds, PBox, Scenario }
import ./helpers { Operation }
import ./products { Piece }

type Small = Int where -4 <= it <= 4
type Drawn = [(Small, Small); 5]
type Span { low: Int, high: Int }

// Returns the ranges in rising order, since a box can't remember that one was inside another.
fn spans(drawn: Drawn) -> List<Span> {
  lows = drawn.map(((a, b)) => Int(min(a, b))).sorted()
  highs = drawn.map(((a, b)) => Int(max(a, b))).sorted()
  List.filled_by(5, i => Span { low: lows[i], high: highs[i] })
}

fn pieces(drawn: Drawn) -> List<Piece> {
  spans(drawn).map(span => Piece { chance: 0.2, low: span.low, high: span.high })
}

fn box(drawn: Drawn) -> PBox {
  PBox.from_scenarios(drawn.map(((a, b)) => Scenario {
    chance: 0.2,
    low: F64(min(a, b)),
    high: F64(max(a, b)),
  }))
}

fn outcome(operation: Operation, a: Span, b: Span) -> Span {
  var span = Span { low: Int.max_value(), high: Int.min_value() }
  for x in a.low..=a.high {
    for y in b.low..=b.high {
      answer = operation.on_numbers(F64(x), F64(y)).to_int() else panic("the numbers are small")
      span = Span { low: min(span.low, answer), high: max(span.high, answer) }
    }
  }

  span
}

fn chance_above(outcomes: [Span], share: Chance, threshold: Int) -> ChanceBounds {
  ChanceBounds {
    lower: share * outcomes.count(span => span.low > threshold),
    upper: share * outcomes.count(span => span.high > threshold),
  }
}

test "independence pairs every range with every other" (a: Drawn, b: Drawn, operation: Operation) {
  outcomes = spans(a).flat_map(x => spans(b).map(y => outcome(operation, x, y)))
  answer = operation.on_boxes(box(a), box(b), :independent)
  uses_means = operation == :times and products.do_means_say_more(pieces(a), pieces(b))
  for threshold in -17..=17 {
    by_pairs = chance_above(outcomes, 0.04, threshold)
    if uses_means {
      products.expect_product(answer, pieces(a), pieces(b), threshold, by_pairs)
    } else {
      expect answer.chance_above(F64(threshold)) == by_pairs
    }
  }
}

test "perfect agreement pairs ranges of the same rank" (a: Drawn, b: Drawn, operation: Operation) {
  outcomes = List.filled_by(5, i => outcome(operation, spans(a)[i], spans(b)[i]))
  answer = operation.on_boxes(box(a), box(b), :perfect)
  for threshold in -17..=17 {
    expect answer.chance_above(F64(threshold)) == chance_above(outcomes, 0.2, threshold)
  }
}

// Returns every order of the numbers from 0 to count - 1.
fn orders(count: Int) -> List<List<Int>> {
  if count == 0 { return [[]] }
  orders(count - 1).flat_map(order => List.filled_by(count, at => {
    var longer = copy order
    longer.insert(at, count - 1)
    longer
  }))
}

const pairings = orders(5)

// Any relation between the two is a blend of one-to-one pairings (Birkhoff's theorem). So this
// shows that the bounds are valid, and also that none could be tighter.
test "no assumption gives the best and worst of all pairings" (
  a: Drawn,
  b: Drawn,
  operation: Operation,
) {
  grid = spans(a).map(x => spans(b).map(y => outcome(operation, x, y)))
  worlds = pairings.map(order => List.filled_by(5, i => grid[i][order[i]]))
  answer = operation.on_boxes(box(a), box(b), :unknown)
  for threshold in -17..=17 {
    chances = worlds.map(outcomes => chance_above(outcomes, 0.2, threshold))
    bounds = answer.chance_above(F64(threshold))
    expect chances.map(chance => chance.lower).min() == bounds.lower
    expect chances.map(chance => chance.upper).max() == bounds.upper
  }
}
