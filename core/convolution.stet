// The lower curve of a sum of two independent quantities.
//
// There are two ways to find it, and each would be far too slow at the other's job. `whole_sum`
// sorts every pair of steps, while `limited_sum` passes over both curves for each step it keeps.

import ./chance { Chance }
import ./curve { Curve, Step, StepCount }
import ./mixture { Case }
import ./rounding { add_up, is_sum_at_most, next_down }
import ./scale

// Keeps every value that the sum has.
pub fn whole_sum(a: Curve, b: Curve) -> Curve {
  var cases = List<Case>()
  for i, x in a.steps {
    for j, y in b.steps {
      cases.push(Case.of_both(add_up(x.value, y.value), a.rise(i), b.rise(j)))
    }
  }

  mixture.curve_of(cases)
}

// The sums from one cumulative chance to another, which are all from `low` to `high`. It becomes
// one step, as if they were all `high`.
type Span { from: Chance, to: Chance, low: F64, high: F64 }

fn Span.can_be_cut(self) -> Bool { @low < @high }

fn Span.height(self) -> Int { scale.position(@to) - scale.position(@from) }

// Keeps at most `count` steps, and loses nothing if the sum has no more values than that.
//
// The exact chance of staying at or under one value takes just one pass over both curves. So this
// starts with a single span that holds every sum, and keeps cutting the span that loses most. Where
// the cuts fall only affects how tight the curve is, and never whether it's valid.
pub fn limited_sum(a: Curve, b: Curve, count: StepCount) -> Curve {
  low = add_up(a.value_at(0), b.value_at(0))
  high = add_up(a.value_at(1), b.value_at(1))

  // Half of the steps are spaced evenly on the scale, so that no bound on a chance is far off.
  even = refined(a, b, [Span { from: 0, to: 1, low, high }], count / 2, span => F64(span.height()))

  // The rest go where chance would be moved furthest, since that's what piles up in later sums.
  // Thin spans come last, or else a few huge values would take them all.
  thin = scale.top / count / 3
  spans = refined(a, b, even, count, span => {
    if span.height() <= thin { 0.0 } else { F64(span.height()) * (span.high - span.low) }
  })

  Curve.of(spans.map(span => Step { value: span.high, chance: span.to }))
}

type Ranked { span: Span, loss: F64 }

fn is_cut_before(a: Ranked, b: Ranked) -> Bool {
  a.span.can_be_cut() and (not b.span.can_be_cut() or a.loss > b.loss)
}

// Cuts whichever span loses most, until there are `count` of them or each has just one value.
fn refined(a: Curve, b: Curve, spans: [Span], count: Int, loss: fn(Span) -> F64) -> List<Span> {
  var queue = Heap.of(spans.map(span => Ranked { span, loss: loss(span) }), is_cut_before)
  for _ in spans.size..count {
    if not (queue.peek() is some(first) and first.span.can_be_cut()) { break }
    worst = queue.pop(is_cut_before) else panic("it has a first span")
    for span in cut(a, b, worst.span) {
      if span.from < span.to { queue.push(Ranked { span, loss: loss(span) }, is_cut_before) }
    }
  }

  queue.unordered().map(ranked => ranked.span)
}

// Cuts a span in the middle, and shrinks each half to the sums that are really in it.
fn cut(a: Curve, b: Curve, span: Span) -> [Span; 2] {
  require span.can_be_cut()

  // Each half needs one of the ends, even if they're neighbors or `high` is infinite.
  middle = (span.low / 2.0 + span.high / 2.0).clamp(span.low, next_down(span.high))

  // As a's values rise, fewer of b's fit under the middle with them.
  var under = span.low, over = span.high, weight: i128 = 0, fitting = b.steps.size
  for at, x in a.steps {
    while fitting > 0 and not is_sum_at_most(x.value, b.steps[fitting - 1].value, middle) {
      fitting -= 1
      y = b.steps[fitting]
      if is_sum_at_most(x.value, y.value, over) { over = add_up(x.value, y.value) }
    }

    if fitting == 0 { break }
    y = b.steps[fitting - 1]
    if not is_sum_at_most(x.value, y.value, under) { under = add_up(x.value, y.value) }
    weight += i128(a.rise(at).units) * y.chance.units
  }

  chance = Chance.units(Int(weight / Chance(1).units))
  [Span { ..span, to: chance, high: under }, Span { ..span, from: chance, low: over }]
}
