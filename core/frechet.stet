// Lower curves that hold however two quantities are related.
//
// They rest on Fréchet's inequality: if two facts hold with chances p and q, then both hold with a
// chance of at least p + q - 1. Trying every pair of steps gives the best curve that there is.

part proofs/frechet

import ./chance { Chance }
import ./curve { Curve, Step, negated }
import ./rounding { add_up, multiply_up }

fn chance_of_both(p: Chance, q: Chance) -> Chance { max(p + q - 1, 0) }

// Makes a fact of each pair of steps that are sure to hold together some of the time. `limit` gives
// the most that the answer can be when they do.
fn paired(a: [Step], b: [Step], limit: pure fn(F64, F64) -> F64) -> List<Step> {
  claim every fact in result { is_paired(a, b, limit, fact) }

  var facts = List<Step>()
  for x in a {
    invariant every fact in facts { is_paired(a, b, limit, fact) }

    for y in b {
      chance = chance_of_both(x.chance, y.chance)
      if chance > 0 { facts.push(Step { value: limit(x.value, y.value), chance }) }
    }
  }

  facts
}

pub fn sum(a: Curve, b: Curve) -> Curve {
  claim every step in result.steps {
    step.value == F64.infinity() or is_paired(a.steps, b.steps, add_up, step)
  }

  Curve.of(paired(a.steps, b.steps, add_up))
}

// Whatever limits either quantity limits the smaller one.
pub fn minimum(a: Curve, b: Curve) -> Curve { Curve.of(copy a.steps + b.steps) }

// The larger quantity is under a limit when both are.
pub fn maximum(a: Curve, b: Curve) -> Curve {
  claim every step in result.steps {
    step.value == F64.infinity() or step.chance == a.at_most(step.value) + b.at_most(step.value) - 1
  }

  Curve.of((copy a.steps + b.steps).map(step => Step {
    value: step.value,
    chance: chance_of_both(a.at_most(step.value), b.at_most(step.value)),
  }))
}

// A product doesn't always rise with its factors, so it's split by their signs. It can only be over
// zero if their signs agree, and is only sure to be under zero if they're sure to differ. So it
// needs the curves of their negations too.
pub fn product(a: Curve, minus_a: Curve, b: Curve, minus_b: Curve) -> Curve {
  not_negative = maximum(positive_parts(a, b), positive_parts(minus_a, minus_b))
  Curve.of(not_negative.steps + opposed(a, minus_b) + opposed(minus_a, b))
}

// The curve of max(x, 0) * max(y, 0).
fn positive_parts(x: Curve, y: Curve) -> Curve {
  claim every step in result.steps {
    step.value == F64.infinity() or is_paired(x.steps, y.steps, positive_limit, step)
  }

  Curve.of(paired(x.steps, y.steps, positive_limit))
}

fn positive_limit(u: F64, v: F64) -> F64 { multiply_up(max(u, 0.0), max(v, 0.0)) }

// Facts about -(x * y), from the steps that put both x and y below zero.
fn opposed(x: Curve, y: Curve) -> List<Step> {
  claim every fact in result {
    is_paired(negative_steps(x), negative_steps(y), opposed_limit, fact)
  }

  paired(negative_steps(x), negative_steps(y), opposed_limit)
}

fn negative_steps(curve: Curve) -> List<Step> { curve.steps.filter(step => step.value < 0.0) }

fn opposed_limit(u: F64, v: F64) -> F64 { multiply_up(-u, v) }
