// The most that a quantity's outcomes can average.
//
// For the least, ask about the quantity's negation, by swapping its ceiling and its floor.

import ./area
import ./curve { Curve }

// Returns the largest mean that this ceiling allows.
pub fn most_mean(ceiling: Curve) -> F64 {
  if is_limited(ceiling) { area.average_up(area.between(ceiling, 0, 1), 1) } else { F64.infinity() }
}

fn is_limited(curve: Curve) -> Bool { curve.value_at(1).is_finite() }
