import big { Integer }

const infinity = F64.infinity()

// Every finite float, and every product of two, is a whole number of units of 2^-scale.
const scale = 2400

fn exact(x: F64) -> Integer {
  // No sum or product of finite floats is as large as this stand-in for infinity.
  if not x.is_finite() {
    return Integer.from_int(if x > 0.0 { 1 } else { -1 }).shl(2 * scale)
  }

  (fraction, exponent) = x.frexp()
  digits = Integer.from_float(fraction.ldexp(53)) else panic("the fraction is finite")
  digits.shl(scale + exponent - 53)
}

fn expect_closest(down: F64, answer: Integer, up: F64) {
  expect exact(down).compare(answer) <= 0 and exact(next_up(down)).compare(answer) > 0
  expect exact(up).compare(answer) >= 0 and exact(next_down(up)).compare(answer) < 0
}

fn expect_directed(a: F64, b: F64) {
  expect_closest(add_down(a, b), exact(a).add(exact(b)), add_up(a, b))
  expect_closest(multiply_down(a, b), exact(a).mul(exact(b)).shr(scale), multiply_up(a, b))
}

const awkward = [
  0.0,
  5e-324,
  1.5e-323,
  2.3e-308,
  1e-280,
  1.1e-162,
  1e-140,
  0.1,
  0.2,
  1.0,
  3.0,
  1e16,
  1.4e154,
  F64.max_value(),
]

test "awkward numbers round to the closest float on each side" {
  a_sign = each(1.0, -1.0)
  b_sign = each(1.0, -1.0)
  for a in awkward {
    for b in awkward { expect_directed(a * a_sign, b * b_sign) }
  }
}

test "numbers of any size round to the closest float on each side" (a_bits: u64, b_bits: u64) {
  // Multiplying by an odd number spreads the small values that are generated over all the floats.
  a = F64.from_bits(a_bits *% 0x9e37_79b9_7f4a_7c15)
  b = F64.from_bits(b_bits *% 0xbf58_476d_1ce4_e5b9)
  if a.is_finite() and b.is_finite() { expect_directed(a, b) }
}

test "numbers of similar size round to the closest float on each side" (a: i32, b: i32) {
  expect_directed(F64(a) / 7.0, F64(b) / 10.0)
}

test "a missing limit stays missing, unless it's multiplied by zero" {
  expect add_up(infinity, -5.0) == infinity and add_down(5.0, -infinity) == -infinity
  expect multiply_up(infinity, 1e-300) == infinity and multiply_down(infinity, -2.0) == -infinity
  expect multiply_up(infinity, 0.0) == 0.0 and multiply_down(0.0, -infinity) == 0.0
}
