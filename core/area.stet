// Exact sums of values times their chances, from which averages are made.
//
// An average is rounded just once, at the end. So a wider box never gives a narrower answer, and a
// tiny share doesn't magnify the rounding of the whole.

import big { Integer }
import ./chance { Chance }
import ./curve { Curve }
import ./rounding { negate }

// A float has this many binary digits, and the last of them is never worth less than 2^-places.
const float_digits = 53
const places = 1074 + float_digits

// Counts 2^-places of a value for each unit of a chance.
pub type Area = Integer

pub fn of(value: F64, chance: Chance) -> Area {
  (digits, shift) = split(value)
  Integer.from_i128(i128(digits) * chance.units).shl(shift)
}

// Returns the digits and the shift for which `value` is digits * 2^(shift - places).
fn split(value: F64) -> (Int, Int) {
  (fraction, exponent) = value.frexp()
  digits = fraction.ldexp(float_digits).to_int() else panic("an area's values are finite")
  (digits, exponent - float_digits + places)
}

// Adds up a curve's values from one cumulative chance to another. They have to be finite there.
pub fn between(curve: Curve, from: Chance, to: Chance) -> Area {
  require from <= to

  // Neighbors mostly share a shift, and a run of those is much faster to add in an i128.
  var area = Integer.from_int(0), run: i128 = 0, run_shift = 0, reached = from
  for step in curve.steps[curve.steps.partition_point(step => step.chance <= from)..] {
    if reached == to { break }
    (digits, shift) = split(step.value)
    if shift != run_shift {
      area = area.add(Integer.from_i128(run).shl(run_shift))
      run = 0
      run_shift = shift
    }

    next = min(step.chance, to)
    run += i128(digits) * (next - reached).units
    reached = next
  }

  area.add(Integer.from_i128(run).shl(run_shift))
}

// Returns the first float that isn't below the area's average over this share.
pub fn average_up(area: Area, share: Chance) -> F64 {
  average = divide_up(area, share)

  // Near zero, a float has room for fewer digits.
  dropped = max(average.magnitude.bit_length() - float_digits, places - 1074)
  digits = average.neg().shr(dropped).neg().to_int() else panic("a float's digits fit in an Int")
  max(F64(digits).ldexp(dropped - places), -F64.max_value())
}

pub fn average_down(area: Area, share: Chance) -> F64 { negate(average_up(area.neg(), share)) }

pub fn divide_up(area: Area, share: Chance) -> Integer {
  require share > 0

  area.div_rounded(Integer.from_int(share.units), :ceiling) else panic("the share isn't 0")
}
