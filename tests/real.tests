// Numbers that never round or overflow, to say what float arithmetic should have given.

import big { Integer }
import pbox { Chance }

// The number digits * 2^exponent. Every finite float is one, and so are their sums and products.
pub type Real { digits: Integer, exponent: Int }

pub fn Real.new(x: F64) -> Real {
  (fraction, exponent) = x.frexp()
  digits = Integer.from_float(fraction.ldexp(53)) else panic("{x} isn't finite")
  Real { digits, exponent: exponent - 53 }
}

// A chance isn't one, so this counts its units. Use it on both sides of a comparison.
pub fn Real.units_of(chance: Chance) -> Real {
  Real { digits: Integer.from_int(chance.units), exponent: 0 }
}

pub fn Real.plus(self, other: Real) -> Real {
  exponent = min(@exponent, other.exponent)
  Real { digits: @digits_at(exponent).add(other.digits_at(exponent)), exponent }
}

fn Real.digits_at(self, exponent: Int) -> Integer { @digits.shl(@exponent - exponent) }

pub fn Real.negated(self) -> Real { Real { digits: @digits.neg(), exponent: @exponent } }

pub fn Real.minus(self, other: Real) -> Real { @plus(other.negated()) }

pub fn Real.times(self, other: Real) -> Real {
  Real { digits: @digits.mul(other.digits), exponent: @exponent + other.exponent }
}

pub fn Real.is_below(self, other: Real) -> Bool { @minus(other).digits.sign() < 0 }

// Returns the first float that isn't below this number, which may be infinity.
pub fn Real.rounded_up(self) -> F64 {
  whole = min(@exponent, 0)
  nearest = @digits_at(whole).divide_to_float(Integer.from_int(1).shl(-whole))
    else F64.max_value() * F64(@digits.sign())
  if Real(nearest).is_below(self) { nearest.nextafter(F64.infinity()) } else { nearest }
}

pub fn Real.rounded_down(self) -> F64 { -@negated().rounded_up() }

test "a number between two floats rounds to each of them" {
  sum = Real(1e16).plus(Real(0.5))
  expect sum.rounded_down() == 1e16 and sum.rounded_up() == 1e16 + 2.0

  tiny = Real(5e-324).times(Real(0.25))
  expect tiny.rounded_down() == 0.0 and tiny.rounded_up() == 5e-324

  huge = Real(1e200).times(Real(1e200))
  expect huge.rounded_down() == F64.max_value() and huge.rounded_up() == F64.infinity()
}
