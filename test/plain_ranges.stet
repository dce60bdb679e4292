// Ranges and exact values should total about as fast as they add in turn.

import pbox { PBox }
import ./support/checks { check_that, total_within }

fn a_long_list_of_ranges() {
  items = List.filled_by(100_000, i => PBox.from_range(F64(i + 1), F64(i + 2)))
  total = total_within(1s, items, :unknown)
  check_that(total == PBox.from_range(5_000_050_000.0, 5_000_150_000.0), "{total.limits()}")
}

fn main() { a_long_list_of_ranges() }
