import pbox { Dependence, PBox }

pub type Operation = plus | minus | times | min | max

pub fn Operation.on_boxes(
  self,
  a: PBox,
  b: PBox,
  dependence: Dependence,
  steps: Int = 200,
) -> PBox {
  match self {
    :plus => a.plus(b, dependence, steps)
    :minus => a.minus(b, dependence, steps)
    :times => a.times(b, dependence, steps)
    :min => a.min(b, dependence, steps)
    :max => a.max(b, dependence, steps)
  }
}

pub fn Operation.on_numbers(self, a: F64, b: F64) -> F64 {
  match self {
    :plus => a + b
    :minus => a - b
    :times => a * b
    :min => min(a, b)
    :max => max(a, b)
  }
}
