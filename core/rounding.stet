// Float arithmetic that rounds in a chosen direction, so that a bound stays a bound.
//
// Each result is the closest float on that side of the exact answer, so an answer that a float can
// hold is returned unchanged. An infinity stands for a finite number that has no known limit.

// Above this size, a product's rounding error is large enough for a float to hold.
const smallest_safe_product = 1e-280

pub fn next_up(x: F64) -> F64 { x.nextafter(F64.infinity()) }

pub fn next_down(x: F64) -> F64 { x.nextafter(-F64.infinity()) }

// Unlike `-x`, this never gives a negative zero, which would print as "-0".
pub fn negate(x: F64) -> F64 {
  claim if x.is_nan() { result.is_nan() } else { result == -x }

  0.0 - x
}

// The operands mustn't be opposite infinities.
pub fn add_up(a: F64, b: F64) -> F64 {
  sum = a + b

  // This is Dekker's exact rounding error. It's also positive if the sum overflowed downward.
  error = if a.abs() >= b.abs() { b - (sum - a) } else { a - (sum - b) }
  if error > 0.0 { next_up(sum) } else { sum }
}

pub fn add_down(a: F64, b: F64) -> F64 { negate(add_up(-a, -b)) }

// Says whether `add_up(a, b)` is at most `limit`. It's faster, since only a tie has to be rounded.
pub fn is_sum_at_most(a: F64, b: F64, limit: F64) -> Bool {
  a + b < limit or (a + b == limit and add_up(a, b) == limit)
}

pub fn multiply_up(a: F64, b: F64) -> F64 {
  // Zero times a number is zero, even if the number has no known limit.
  if a == 0.0 or b == 0.0 { return 0.0 }

  product = a * b
  if is_below_product(product, a, b) { next_up(product) } else { product }
}

pub fn multiply_down(a: F64, b: F64) -> F64 { negate(multiply_up(-a, b)) }

fn is_below_product(rounded: F64, a: F64, b: F64) -> Bool {
  if rounded.abs() >= smallest_safe_product { return a.mul_add(b, -rounded) > 0.0 }

  // The error could underflow to zero, so it's measured on numbers that are scaled to near 1.
  (a_fraction, a_exponent) = a.frexp()
  (b_fraction, b_exponent) = b.frexp()
  a_fraction.mul_add(b_fraction, -rounded.ldexp(-a_exponent - b_exponent)) > 0.0
}

// The proofs about sums and products suppose that rounding keeps answers in order. That's true of
// the closest float on one side, but it's only tested, since no proof follows an exact error.
pub spec fn sums_stay_in_order() -> Bool {
  every x: F64 {
    every y: F64 {
      every u: F64 {
        every v: F64 { are_sums_in_order(x, y, u, v) }
      }
    }
  }
}

pub fn are_sums_in_order(x: F64, y: F64, u: F64, v: F64) -> Bool {
  not (-F64.infinity() < x <= u and -F64.infinity() < y <= v) or add_up(x, y) <= add_up(u, v)
}

pub spec fn products_stay_in_order() -> Bool {
  every x: F64 {
    every y: F64 {
      every u: F64 {
        every v: F64 { are_products_in_order(x, y, u, v) }
      }
    }
  }
}

// Larger factors give a product that's further out, on the side that their signs decide.
pub fn are_products_in_order(x: F64, y: F64, u: F64, v: F64) -> Bool {
  if not (x.abs() <= u.abs() and y.abs() <= v.abs()) { return true }
  if (u < 0.0) == (v < 0.0) {
    multiply_up(x, y) <= multiply_up(u, v)
  } else {
    multiply_up(u, v) <= multiply_up(x, y)
  }
}
