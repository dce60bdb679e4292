// Proofs that each curve holds the answers, if the operands' curves hold the operands.
//
// xs[i] and ys[i] happen together, and zs[i] is their answer. The lists can be in any order, so
// nothing is assumed about how the quantities are related.

part of frechet

proof fn counts_of_both(u: F64, v: F64, w: F64, xs: [F64], ys: [F64], zs: [F64]) {
  require xs.size == zs.size, ys.size == zs.size
  require every i, z in zs {
    if xs[i] <= u and ys[i] <= v { z <= w }
  }

  claim zs.count(z => z <= w) >= xs.count(x => x <= u) + ys.count(y => y <= v) - zs.size

  last = zs.size - 1
  if last >= 0 { counts_of_both(u, v, w, xs[..last], ys[..last], zs[..last]) }
}

// Says that the fact has the chance that Fréchet's inequality gives these two steps.
spec fn is_pair(x: Step, y: Step, fact: Step) -> Bool { fact.chance == x.chance + y.chance - 1 }

// This is Fréchet's inequality.
proof fn a_pair_holds(x: Step, y: Step, fact: Step, xs: [F64], ys: [F64], zs: [F64]) {
  require xs.size == zs.size, ys.size == zs.size, x.holds(xs), y.holds(ys)
  require fact.chance == 0 or is_pair(x, y, fact)
  require every i, z in zs {
    if xs[i] <= x.value and ys[i] <= y.value { z <= fact.value }
  }

  claim fact.holds(zs)

  counts_of_both(x.value, y.value, fact.value, xs, ys, zs)
}

proof fn smaller_values_hold(step: Step, xs: [F64], zs: [F64]) {
  require xs.size == zs.size, step.holds(xs), every i, z in zs { z <= xs[i] }

  claim step.holds(zs)

  prove zs.count(z => z <= step.value) >= xs.count(x => x <= step.value)
}

pub proof fn minimum_holds(a: Curve, b: Curve, xs: [F64], ys: [F64], zs: [F64]) {
  require xs.size == zs.size, ys.size == zs.size, a.holds(xs), b.holds(ys)
  require every i, z in zs { z <= xs[i] and z <= ys[i] }

  claim if minimum(a, b) returns answer { answer.holds(zs) }

  // Each operand's steps are true of the answers too.
  prove every step in a.steps { step.holds(zs) } by { smaller_values_hold(step, xs, zs) }

  // The second operand's are for the same reason.
  prove every step in b.steps { step.holds(zs) } by { smaller_values_hold(step, ys, zs) }

  if minimum(a, b) returns answer {
    curve.true_facts_make_a_true_curve(a.steps + b.steps, answer, zs)
  }
}

pub proof fn maximum_holds(a: Curve, b: Curve, xs: [F64], ys: [F64], zs: [F64]) {
  require xs.size == zs.size, ys.size == zs.size, a.holds(xs), b.holds(ys)
  require every i, z in zs { z <= xs[i] or z <= ys[i] }

  claim if maximum(a, b) returns answer { answer.holds(zs) }

  if maximum(a, b) returns answer {
    prove every step in answer.steps { step.holds(zs) } by {
      if step.value == F64.infinity() {
        prove zs.count(z => z <= step.value) == zs.size
      } else {
        curve.at_most_holds(a, step.value, xs)
        curve.at_most_holds(b, step.value, ys)
        x = Step { value: step.value, chance: a.at_most(step.value) }
        y = Step { value: step.value, chance: b.at_most(step.value) }
        a_pair_holds(x, y, step, xs, ys, zs)
      }
    }
  }
}

spec fn is_paired(a: [Step], b: [Step], limit: pure fn(F64, F64) -> F64, fact: Step) -> Bool {
  any x in a {
    any y in b {
      is_pair(x, y, fact) and fact.value == limit(x.value, y.value)
    }
  }
}

proof fn a_paired_fact_holds(
  a: [Step],
  b: [Step],
  limit: pure fn(F64, F64) -> F64,
  fact: Step,
  xs: [F64],
  ys: [F64],
  zs: [F64],
) {
  require xs.size == zs.size, ys.size == zs.size, is_paired(a, b, limit, fact)
  require every x in a { x.holds(xs) }, every y in b { y.holds(ys) }
  require every x in a {
    every y in b {
      every i, z in zs {
        if xs[i] <= x.value and ys[i] <= y.value { z <= limit(x.value, y.value) }
      }
    }
  }

  claim fact.holds(zs)

  // Fréchet's inequality applies to whichever pair the fact came from.
  prove every x in a {
    every y in b {
      if is_pair(x, y, fact) and fact.value == limit(x.value, y.value) { fact.holds(zs) }
    }
  } by {
    a_pair_holds(x, y, fact, xs, ys, zs)
  }
}

pub proof fn sum_holds(a: Curve, b: Curve, xs: [F64], ys: [F64], zs: [F64]) {
  require rounding.sums_stay_in_order()
  require xs.size == zs.size, ys.size == zs.size, a.holds(xs), b.holds(ys)
  require every i, z in zs {
    xs[i].is_finite() and ys[i].is_finite() and z <= add_up(xs[i], ys[i])
  }

  claim if sum(a, b) returns answer { answer.holds(zs) }

  if sum(a, b) returns answer {
    prove every x in a.steps {
      every y in b.steps {
        every i, z in zs {
          if xs[i] <= x.value and ys[i] <= y.value { z <= add_up(x.value, y.value) }
        }
      }
    } by {
      prove rounding.are_sums_in_order(xs[i], ys[i], x.value, y.value)
    }

    prove every step in answer.steps { step.holds(zs) } by {
      if step.value == F64.infinity() {
        prove zs.count(z => z <= step.value) == zs.size
      } else {
        a_paired_fact_holds(a.steps, b.steps, add_up, step, xs, ys, zs)
      }
    }
  }
}

// Keeps each answer whose operands are both positive, and puts zero for the others.
spec fn where_positive(xs: [F64], ys: [F64], zs: [F64]) -> [F64] {
  require xs.size == zs.size, ys.size == zs.size

  claim result.size == zs.size
  claim every i, z in zs {
    identical(result[i], if xs[i] > 0.0 and ys[i] > 0.0 { z } else { 0.0 })
  }

  range_list(0, zs.size).map(i => if xs[i] > 0.0 and ys[i] > 0.0 { zs[i] } else { 0.0 })
}

proof fn positive_parts_hold(a: Curve, b: Curve, xs: [F64], ys: [F64], zs: [F64]) {
  require rounding.products_stay_in_order()
  require xs.size == zs.size, ys.size == zs.size, a.holds(xs), b.holds(ys)
  require every i, z in zs { z <= positive_limit(xs[i], ys[i]) }

  claim if positive_parts(a, b) returns answer { answer.holds(zs) }

  if positive_parts(a, b) returns answer {
    prove every x in a.steps {
      every y in b.steps {
        every i, z in zs {
          if xs[i] <= x.value and ys[i] <= y.value { z <= positive_limit(x.value, y.value) }
        }
      }
    } by {
      prove rounding.are_products_in_order(
        max(xs[i], 0.0),
        max(ys[i], 0.0),
        max(x.value, 0.0),
        max(y.value, 0.0),
      )
    }

    prove every step in answer.steps { step.holds(zs) } by {
      if step.value == F64.infinity() {
        prove zs.count(z => z <= step.value) == zs.size
      } else {
        a_paired_fact_holds(a.steps, b.steps, positive_limit, step, xs, ys, zs)
      }
    }
  }
}

proof fn opposed_facts_hold(a: Curve, b: Curve, xs: [F64], ys: [F64], zs: [F64]) {
  require rounding.products_stay_in_order()
  require xs.size == zs.size, ys.size == zs.size, a.holds(xs), b.holds(ys)
  require every i, z in zs {
    if xs[i] < 0.0 and ys[i] < 0.0 { z <= opposed_limit(xs[i], ys[i]) }
  }

  claim if opposed(a, b) returns facts {
    every fact in facts { fact.holds(zs) }
  }

  if opposed(a, b) returns facts {
    prove every x in negative_steps(a) {
      every y in negative_steps(b) {
        every i, z in zs {
          if xs[i] <= x.value and ys[i] <= y.value { z <= opposed_limit(x.value, y.value) }
        }
      }
    } by {
      prove rounding.are_products_in_order(-x.value, y.value, -xs[i], ys[i])
    }

    prove every fact in facts { fact.holds(zs) } by {
      a_paired_fact_holds(negative_steps(a), negative_steps(b), opposed_limit, fact, xs, ys, zs)
    }
  }
}

// Says what limits a product, for each way that its factors' signs can fall.
proof fn product_by_signs(x: F64, y: F64, z: F64) {
  require rounding.products_stay_in_order(), x.is_finite(), y.is_finite(), z <= multiply_up(x, y)

  claim 0.0 <= positive_limit(x, y) and 0.0 <= positive_limit(-x, -y)
  claim if x > 0.0 and y > 0.0 {
    z <= positive_limit(x, y)
  } else if x < 0.0 and y < 0.0 {
    z <= positive_limit(-x, -y)
  } else {
    z <= 0.0
  }

  claim if x < 0.0 and y > 0.0 { z <= opposed_limit(x, -y) }
  claim if x > 0.0 and y < 0.0 { z <= opposed_limit(-x, y) }

  prove rounding.are_products_in_order(0.0, 0.0, x, y)
  prove rounding.are_products_in_order(x, y, -x, -y)
  prove rounding.are_products_in_order(-x, -y, x, y)
}

pub proof fn product_holds(
  a: Curve,
  minus_a: Curve,
  b: Curve,
  minus_b: Curve,
  xs: [F64],
  ys: [F64],
  zs: [F64],
) {
  require rounding.products_stay_in_order(), xs.size == zs.size, ys.size == zs.size
  require a.holds(xs), minus_a.holds(negated(xs)), b.holds(ys), minus_b.holds(negated(ys))
  require every i, z in zs {
    xs[i].is_finite() and ys[i].is_finite() and z <= multiply_up(xs[i], ys[i])
  }

  claim if product(a, minus_a, b, minus_b) returns answer { answer.holds(zs) }

  minus_xs = negated(xs)
  minus_ys = negated(ys)
  above = where_positive(xs, ys, zs)
  below = where_positive(minus_xs, minus_ys, zs)
  prove every i, z in zs {
    above[i] <= positive_limit(xs[i], ys[i])
      and below[i] <= positive_limit(minus_xs[i], minus_ys[i])
      and (z <= above[i] or z <= below[i])
      and (if xs[i] < 0.0 and minus_ys[i] < 0.0 { z <= opposed_limit(xs[i], minus_ys[i]) })
      and (if minus_xs[i] < 0.0 and ys[i] < 0.0 { z <= opposed_limit(minus_xs[i], ys[i]) })
  } by {
    product_by_signs(xs[i], ys[i], z)
  }

  // There's one lemma for each way that the two signs can fall.
  positive_parts_hold(a, b, xs, ys, above)
  positive_parts_hold(minus_a, minus_b, minus_xs, minus_ys, below)
  opposed_facts_hold(a, minus_b, xs, minus_ys, zs)
  opposed_facts_hold(minus_a, b, minus_xs, ys, zs)
  if product(a, minus_a, b, minus_b) returns answer
      and positive_parts(a, b) returns first
      and positive_parts(minus_a, minus_b) returns second
      and maximum(first, second) returns not_negative
      and opposed(a, minus_b) returns left
      and opposed(minus_a, b) returns right {
    maximum_holds(first, second, above, below, zs)
    curve.true_facts_make_a_true_curve(not_negative.steps + left + right, answer, zs)
  }
}
