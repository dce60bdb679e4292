import /tests/inputs { spread_chance }
import /tests/real { Real }

test "odds are never rounded down" (drawn: [u64; 20]) {
  for bits in drawn {
    chance = spread_chance(bits)
    expect not Real(odds_up(chance))
      .times(Real.units_of(1 - chance))
      .is_below(Real.units_of(chance))
  }
}

// The odds have a little to spare, which would hide one rounding that went the wrong way.
test "no step leans on the odds' margin" {
  mean = each(-0.3, 0.0, 1e-9, 0.1, 1e16)
  low = mean - each(0.7, 2.1, 1e5 / 3.0, 1e17)
  for step in curve_of(low, F64.infinity(), mean, 200).steps {
    if step.chance == 1 { continue }
    rise = Real(mean).minus(Real(low)).times(Real(odds_up(step.chance)))
    expect not Real(step.value).is_below(Real(mean).plus(rise))
  }
}
