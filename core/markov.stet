// What a mean says about a distribution.

import ./chance { Chance }
import ./curve { Curve, Step, StepCount }
import ./rounding { add_up, multiply_up, next_down, next_up }
import ./scale

// Returns the lower curve of a quantity from `low` to `high` that has this mean.
//
// This is Markov's inequality. The worst case puts a chance p at `low`, and the rest at the one
// value that then gives the right mean, which is mean + (mean - low) * p / (1 - p).
pub fn curve_of(low: F64, high: F64, mean: F64, steps: StepCount) -> Curve {
  require mean.is_finite(), low <= mean <= high

  // With nothing below the mean, there can't be anything above it.
  if mean == low { return Curve.of([Step { value: mean, chance: 1 }]) }

  room_below = add_up(mean, -low)
  var facts: List<Step> = [Step { value: high, chance: 1 }]
  for chance in scale.chances_to_keep(steps) {
    facts.push(Step { value: add_up(mean, multiply_up(room_below, odds_up(chance))), chance })
  }

  Curve.of(facts)
}

// Both conversions and the division may round, so each is moved one float to the safe side.
fn odds_up(chance: Chance) -> F64 {
  require chance < 1

  next_up(next_up(F64(chance.units)) / next_down(F64((1 - chance).units)))
}
