import /tests/inputs { spread }
import /tests/real { Real }

const infinity = F64.infinity()

fn expect_directed(a: F64, b: F64) {
  sum = Real(a).plus(Real(b))
  expect add_down(a, b) == sum.rounded_down() and add_up(a, b) == sum.rounded_up()

  product = Real(a).times(Real(b))
  expect multiply_down(a, b) == product.rounded_down() and multiply_up(a, b) == product.rounded_up()
}

const awkward = [
  0.0,
  5e-324,
  1.5e-323,
  2.3e-308,
  1e-280,
  1.1e-162,
  1e-140,
  0.1,
  0.2,
  1.0,
  3.0,
  1e16,
  1.4e154,
  F64.max_value(),
]

test "awkward numbers round to the closest float on each side" {
  a_sign = each(1.0, -1.0)
  b_sign = each(1.0, -1.0)
  for a in awkward {
    for b in awkward { expect_directed(a * a_sign, b * b_sign) }
  }
}

test "numbers of any size round to the closest float on each side" (a_bits: u64, b_bits: u64) {
  // The second has a multiplier of its own, so that equal draws still give different floats.
  a = F64.from_bits(spread(a_bits))
  b = F64.from_bits(b_bits *% 0xbf58_476d_1ce4_e5b9)
  if a.is_finite() and b.is_finite() { expect_directed(a, b) }
}

test "numbers of similar size round to the closest float on each side" (a: i32, b: i32) {
  expect_directed(F64(a) / 7.0, F64(b) / 10.0)
}

// These products miss a float by as little as any can, so their error is the first to underflow.
test "a product that's barely inexact is rounded outward at every size" {
  b = each(next_up(1.0), next_down(1.0), next_down(next_down(1.0)))
  for exponent in -1074..=1023 { expect_directed(next_up(1.0).ldexp(exponent), b) }
}

test "a missing limit stays missing, unless it's multiplied by zero" {
  expect add_up(infinity, -5.0) == infinity and add_down(5.0, -infinity) == -infinity
  expect multiply_up(infinity, 1e-300) == infinity and multiply_down(infinity, -2.0) == -infinity
  expect multiply_up(infinity, 0.0) == 0.0 and multiply_down(0.0, -infinity) == 0.0
}

// This and the next test try what the proofs suppose, so they also cover infinities and NaNs.
const awkward_or_worse = (awkward[..] + [infinity, F64.nan()]).flat_map(x => [x, -x])

fn expect_in_order(x: F64, y: F64, u: F64, v: F64) {
  expect are_sums_in_order(x, y, u, v) and are_products_in_order(x, y, u, v)
}

test "rounding keeps awkward numbers' answers in order" {
  x = each(awkward_or_worse)
  for y in awkward_or_worse {
    for u in awkward_or_worse {
      for v in awkward_or_worse { expect_in_order(x, y, u, v) }
    }
  }
}

test "rounding keeps neighbors' answers in order" (x: F64, y: F64) {
  for u in [next_down(x), x, next_up(x), -x] {
    for v in [next_down(y), y, next_up(y), -y] { expect_in_order(x, y, u, v) }
  }
}
