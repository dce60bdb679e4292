// Proofs that a mixture's curve holds data in which each case happens as often as it says.

part of mixture

// The weight of the cases in which the quantity is sure to be at most `limit`.
spec fn weight_under(cases: [Case], limit: F64) -> Int {
  cases.sum(case => if case.value <= limit { case.weight } else { 0 })
}

spec fn is_backed(cases: [Case], step: Step) -> Bool {
  step.chance.units * certain_units <= weight_under(cases, step.value)
}

// Says that no step claims more chance than the cases under it have.
pub spec fn backs(cases: [Case], answer: Curve) -> Bool {
  every step in answer.steps { step.value == F64.infinity() or is_backed(cases, step) }
}

proof fn sorted_cases_are_under(cases: [Case], at: Int) {
  require 0 <= at < cases.size, every i in 0..=at { cases[i].value <= cases[at].value }

  claim cases[..at + 1].sum(done => done.weight) <= weight_under(cases, cases[at].value)
}

proof fn order_is_ignored(a: [Case], b: [Case], limit: F64, same: F64) {
  require is_permutation(a, b), limit == same

  claim weight_under(a, limit) == weight_under(b, same)
}

// Says that values[i] comes from the case happened[i], and that each case has its share of them.
pub spec fn are_drawn_from(cases: [Case], happened: [Int], values: [F64]) -> Bool {
  happened.size == values.size
    and (every i, k in happened { 0 <= k < cases.size and values[i] <= cases[k].value })
    and every k, case in cases {
      case.weight * values.size == happened.count(h => h == k) * certain_units * certain_units
    }
}

spec fn is_under(cases: [Case], k: Int, limit: F64) -> Bool {
  0 <= k < cases.size and cases[k].value <= limit
}

proof fn weights_are_counts(cases: [Case], happened: [Int], values: [F64], limit: F64, size: Int) {
  require are_drawn_from(cases, happened, values), 0 <= size <= cases.size

  claim weight_under(cases[..size], limit) * values.size
    == happened.count(h => h < size and is_under(cases, h, limit)) * certain_units * certain_units

  if size > 0 {
    last = size - 1
    weights_are_counts(cases, happened, values, limit, last)
    prove happened.count(h => h < size and is_under(cases, h, limit))
      == happened.count(h => h < last and is_under(cases, h, limit))
        + if is_under(cases, last, limit) { happened.count(h => h == last) } else { 0 }
  }
}

proof fn a_backed_step_holds(cases: [Case], happened: [Int], values: [F64], step: Step) {
  require are_drawn_from(cases, happened, values), is_backed(cases, step)

  claim step.holds(values)

  weights_are_counts(cases, happened, values, step.value, cases.size)
  prove happened.count(h => h < cases.size and is_under(cases, h, step.value))
    <= values.count(x => x <= step.value)
}

pub proof fn a_mixture_holds(cases: [Case], answer: Curve, happened: [Int], values: [F64]) {
  require are_drawn_from(cases, happened, values), backs(cases, answer)

  claim answer.holds(values)

  prove every step in answer.steps { step.holds(values) } by {
    if step.value == F64.infinity() {
      prove values.count(x => x <= step.value) == values.size
    } else {
      a_backed_step_holds(cases, happened, values, step)
    }
  }
}
