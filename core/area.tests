import /tests/inputs { Finite, spread_chance }
import /tests/real { Real }
import ./curve { Step }
import ./rounding { next_down, next_up }

fn positive_chance(bits: u64) -> Chance { spread_chance(bits) + Chance.units(1) }

// Says that `bound` is the first float for which bound * share isn't below `total`.
fn is_rounded_up(bound: F64, total: Real, share: Chance) -> Bool {
  under = next_down(bound)
  (bound == F64.infinity() or not Real(bound).times(Real.units_of(share)).is_below(total))
    and (under == -F64.infinity() or Real(under).times(Real.units_of(share)).is_below(total))
}

fn expect_closest_floats(area: Area, total: Real, share: Chance) {
  expect is_rounded_up(average_up(area, share), total, share)
  expect is_rounded_up(-average_down(area, share), total.negated(), share)
}

test "an average of any size rounds to the closest float on each side" {
  value = each(0.0, 5e-324, 1.5e-323, 2.3e-308, 0.1, next_down(1.0), next_up(1.0), F64.max_value())
    * each(1.0, -1.0)
  chances: List<Chance> = [0.000000000000000001, 0.3, 0.999999999999999999, 1]
  for chance in chances {
    for share in chances {
      expect_closest_floats(of(value, chance), Real(value).times(Real.units_of(chance)), share)
    }
  }
}

test "any part of a curve adds up exactly" (drawn: [(Finite, u64); 6], ends: [u64; 3]) {
  facts = drawn.map(((value, bits)) => Step { value, chance: positive_chance(bits) })
  curve = Curve.of(facts + [Step { value: F64.max_value(), chance: 1 }])
  from = min(positive_chance(ends[0]), positive_chance(ends[1]))
  to = max(positive_chance(ends[0]), positive_chance(ends[1]))

  var total = Real(0.0), before: Chance = 0
  for step in curve.steps {
    overlap = max(min(step.chance, to) - max(before, from), 0)
    total = total.plus(Real(step.value).times(Real.units_of(overlap)))
    before = step.chance
  }

  expect_closest_floats(between(curve, from, to), total, positive_chance(ends[2]))
}
