test "rough cuts are rising, and all but the same as the exact ones" {
  count = each(1, 4, 7, 800, 4000)
  exact = cuts(count)
  rough = rough_cuts(count)
  expect rough.size == exact.size and rough.is_sorted() and rough.all(chance => 0 < chance < 1)
  for i, chance in rough {
    expect (position(chance) - position(exact[i])).abs() < top / 100_000_000
  }
}
