// Builds a curve from cases that each have a chance, and of which exactly one happens.

part proofs/mixture

import ./chance { Chance, Fraction }
import ./curve { Curve, Step }

const certain_units: i128 = 1_000_000_000_000_000_000

// In this case, the quantity is at most `value`. The weight has twice a Chance's places, so that it
// holds a product of two exactly.
pub type Case { pub readonly value: F64, pub readonly weight: i128 }
  claim @weight >= 0

pub fn Case.new(value: F64, chance: Chance) -> Case { Case.of_both(value, chance, 1) }

// The case in which two independent events both happen.
pub fn Case.of_both(value: F64, first: Chance, second: Chance) -> Case {
  Case { value, weight: i128(first.units) * second.units }
}

// The cases' chances have to add up to 1.
pub fn curve_of(take cases: List<Case>) -> Curve {
  require cases.sum(case => case.weight) == certain_units * certain_units

  claim backs(old cases, result)

  cases.sort_by(case => case.value)
  var facts = List<Step>(), total: i128 = 0
  for at, case in cases {
    invariant total == cases[..at].sum(done => done.weight)

    // The total stays exact, and only the fact is rounded down, so that errors don't add up.
    total += case.weight
    facts.push(Step { value: case.value, chance: Fraction.units(Int(total / certain_units)) })
    prove is_backed(cases, facts[facts.size - 1]) by { sorted_cases_are_under(cases, at) }
  }

  prove every step: Step {
    if facts.has(step) { is_backed(old cases, step) }
  } by {
    if facts.first_where(fact => fact == step) is some(fact) {
      order_is_ignored(cases, old cases, fact.value, step.value)
    }
  }

  Curve.of(facts)
}
