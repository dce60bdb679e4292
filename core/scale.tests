test "rough cuts are rising, and all but the same as the exact ones" {
  count = each(1, 4, 7, 800, 4000)
  exact = cuts(count)
  rough = rough_cuts(count)
  expect rough.size == exact.size and rough.is_sorted() and rough.all(chance => 0 < chance < 1)
  for i, chance in rough {
    expect (position(chance) - position(exact[i])).abs() < top / 100_000_000
  }
}

// Each cut is right at the edge between two positions.
test "a position is the one that the nearest floats give" (drawn: Chance) {
  for chance in cuts(20).flat_map(cut => [cut, Chance(cut - Fraction.units(1))]) + [drawn] {
    expect F64(position(chance)) == unrounded(F64(chance), F64(1 - chance)).floor()
  }
}
