// The operations, sample boxes and shorthands that tests share.

import pbox { Chance, ChanceBounds, Dependence, PBox, Percentile, Range, Scenario }
import ./real { Real }

pub type Operation = plus | minus | times | min | max

pub fn Operation.on_boxes(
  self,
  a: PBox,
  b: PBox,
  dependence: Dependence,
  steps: Int = 200,
) -> PBox {
  match self {
    :plus => a.plus(b, dependence, steps)
    :minus => a.minus(b, dependence, steps)
    :times => a.times(b, dependence, steps)
    :min => a.min(b, dependence, steps)
    :max => a.max(b, dependence, steps)
  }
}

pub fn Operation.on_numbers(self, a: F64, b: F64) -> F64 {
  match self {
    :plus => a + b
    :minus => a - b
    :times => a * b
    :min => min(a, b)
    :max => max(a, b)
  }
}

pub fn Operation.on_reals(self, a: Real, b: Real) -> Real {
  match self {
    :plus => a.plus(b)
    :minus => a.minus(b)
    :times => a.times(b)
    :min => if a.is_below(b) { a } else { b }
    :max => if a.is_below(b) { b } else { a }
  }
}

pub fn repair() -> PBox {
  PBox.from_scenarios([
    Scenario { chance: 0.5, low: 0.0, high: 0.0 },
    Scenario { chance: 0.25, low: 10.0, high: 30.0 },
    Scenario { chance: 0.25, low: 40.0, high: 100.0 },
  ])
}

pub fn cost() -> PBox { PBox.from_mean(50.0, 300.0, 100.0) }

pub fn count() -> PBox { PBox.from_mean(0.0, 4.0, 1.0) }

pub fn item() -> PBox {
  PBox.from_percentiles(80.0, 200.0, [
    Percentile { chance: 0.1, value: 90.0 },
    Percentile { chance: 0.5, value: 100.0 },
    Percentile { chance: 0.9, value: 130.0 },
    Percentile { chance: 0.99, value: 160.0 },
  ])
}

pub fn coin() -> PBox {
  PBox.from_scenarios([0.0, 1.0].map(value => Scenario { chance: 0.5, low: value, high: value }))
}

pub fn range(low: F64, high: F64) -> Range { Range { low, high } }

pub fn bounds(lower: Chance, upper: Chance) -> ChanceBounds { ChanceBounds { lower, upper } }
