// Checks that tail averages are as tight as they can be, and that they move the right way.

import pbox { Chance, ChanceBounds, PBox, Range, Scenario }
import /test/support/boxes { evenly_spaced }
import ./inputs { FewSteps, Tenths }

const infinity = F64.infinity()

type Small = Int where 0 <= it <= 3
type Total = Int where 0 <= it <= 12

// Returns every way to take one number from each range, in rising order.
fn choices(lows: [Int], highs: [Int]) -> List<[Int; 4]> {
  var found = List<[Int; 4]>()
  for a in lows[0]..=highs[0] {
    for b in max(a, lows[1])..=highs[1] {
      for c in max(b, lows[2])..=highs[2] {
        for d in max(c, lows[3])..=highs[3] { found.push([a, b, c, d]) }
      }
    }
  }

  found
}

fn expect_extremes(found: Range, totals: [Int], count: Int) {
  expect found.low.is_near(F64(totals.min() else panic("there are some")) / F64(count), 1e-12)
  expect found.high.is_near(F64(totals.max() else panic("there are some")) / F64(count), 1e-12)
}

fn expect_averages(box: PBox, fits: [[Int; 4]]) {
  for count in 1..=4 {
    share = Chance(0.25) * count
    expect_extremes(box.lowest_average(share), fits.map(values => values[..count].sum()), count)
    expect_extremes(
      box.highest_average(share),
      fits.map(values => values[4 - count..].sum()),
      count,
    )
  }
}

fn quarters(lows: [Int], highs: [Int]) -> PBox {
  PBox.from_scenarios(List.filled_by(4, i => Scenario {
    chance: 0.25,
    low: F64(lows[i]),
    high: F64(highs[i]),
  }))
}

// The ends are multiples of 12, so that any of the four outcomes can share a total evenly.
test "averages are the least and most of all the outcomes that fit" (
  ends: [(Small, Small); 4],
  totals: (Total, Total),
) {
  lows = ends.map(((a, b)) => 12 * Int(min(a, b))).sorted()
  highs = ends.map(((a, b)) => 12 * Int(max(a, b))).sorted()
  least = 12 * Int(min(totals.0, totals.1))
  most = 12 * Int(max(totals.0, totals.1))
  fits = choices(lows, highs).filter(values => least <= values.sum() <= most)

  box = quarters(lows, highs).with_mean(F64(least) / 4.0, F64(most) / 4.0) catch _ {
    expect fits.is_empty()
    return
  }

  expect_averages(box, fits)
}

// Four equally likely outcomes, each in a range, and a range for their total.
type Description { ends: [(Small, Small); 4], totals: (Total, Total), says_mean: Bool }

fn Description.lows(self) -> List<Int> { @ends.map(((a, b)) => 12 * Int(min(a, b))).sorted() }
fn Description.highs(self) -> List<Int> { @ends.map(((a, b)) => 12 * Int(max(a, b))).sorted() }

fn Description.least(self) -> Int {
  if @says_mean { 12 * Int(min(@totals.0, @totals.1)) } else { 0 }
}

fn Description.most(self) -> Int {
  if @says_mean { 12 * Int(max(@totals.0, @totals.1)) } else { 144 }
}

fn Description.allows(self, values: [Int]) -> Bool {
  lows = @lows()
  highs = @highs()
  @least() <= values.sum() <= @most() and [0, 1, 2, 3].all(i => lows[i] <= values[i] <= highs[i])
}

fn Description.box(self) -> PBox {
  quarters(@lows(), @highs()).with_mean(F64(@least()) / 4.0, F64(@most()) / 4.0, steps: 12)
}

test "an intersection allows just the outcomes that fit both boxes" (
  a: Description,
  b: Description,
) {
  (first, second) = (a.box(), b.box()) catch _ { return }  // One contradicts itself.
  fits = choices(a.lows(), a.highs()).filter(values => a.allows(values) and b.allows(values))
  both = first.intersection(second, steps: 12) catch _ {
    expect fits.is_empty()
    return
  }

  expect_averages(both, fits)

  // Its chances are those of the outcomes' shared ranges, when they're told the shared mean.
  lows = List.filled_by(4, i => max(a.lows()[i], b.lows()[i]))
  highs = List.filled_by(4, i => min(a.highs()[i], b.highs()[i]))
  told = quarters(lows, highs).with_mean(both.mean().low, both.mean().high, steps: 12)
  expect both == told
}

const chances: List<Chance> = [
  0, 0.000000000000000001, 0.001, 0.2, 0.25, 0.5, 0.7, 0.95, 0.999999999999999999, 1,
]

fn is_within(narrow: Range, wide: Range) -> Bool {
  wide.low <= narrow.low and narrow.high <= wide.high
}

fn are_within(narrow: ChanceBounds, wide: ChanceBounds) -> Bool {
  wide.lower <= narrow.lower and narrow.upper <= wide.upper
}

fn expect_no_answer_is_wider(narrow: PBox, wide: PBox) {
  expect_no_chance_is_wider(narrow, wide)
  expect is_within(narrow.mean(), wide.mean())
  for chance in chances {
    expect is_within(narrow.highest_average(chance), wide.highest_average(chance))
    expect is_within(narrow.lowest_average(chance), wide.lowest_average(chance))
  }
}

fn expect_no_chance_is_wider(narrow: PBox, wide: PBox) {
  expect is_within(narrow.limits(), wide.limits())
  for chance in chances {
    percentile = wide.percentile(chance)
    expect is_within(narrow.percentile(chance), percentile)
    for threshold in [percentile.low, percentile.high] {
      expect are_within(narrow.chance_above(threshold), wide.chance_above(threshold))
      expect are_within(narrow.chance_below(threshold), wide.chance_below(threshold))
    }
  }
}

// Sevenths nearly always round. The ends of an i8 stand for missing limits.
fn uneven_box(ends: [(i8, i8)]) -> PBox {
  weights: List<Chance> = [0.07, 0.13, 0.3, 0.499999999999999999, 0.000000000000000001]
  PBox.from_scenarios(List.filled_by(5, i => {
    low = min(ends[i].0, ends[i].1)
    high = max(ends[i].0, ends[i].1)
    Scenario {
      chance: weights[i],
      low: if low == -128 { -infinity } else { F64(low) / 7.0 },
      high: if high == 127 { infinity } else { F64(high) / 7.0 },
    }
  }))
}

// Picks a mean that the box allows. The first and last only touch, and may do so only by rounding.
fn some_mean(box: PBox, tenths: Tenths) -> F64 {
  low = max(box.mean().low, -100.0)
  high = min(box.mean().high, 100.0)
  if tenths == 10 { high } else { low + (high - low) * F64(tenths) / 10.0 }
}

test "stating a mean only narrows every answer, and reducing only widens it" (
  ends: [(i8, i8); 5],
  first: Tenths,
  second: Tenths,
  steps: FewSteps,
) {
  plain = uneven_box(ends)
  capped = plain.with_mean(-infinity, some_mean(plain, first), steps)
  pinned = capped.with_mean(some_mean(capped, second), infinity, steps)
  expect_no_answer_is_wider(capped, plain)
  expect_no_answer_is_wider(pinned, capped)

  for box in [plain, capped, pinned] {
    expect box.reduced(steps).mean() == box.mean()
    expect_no_answer_is_wider(box, box.reduced(steps))
  }
}

test "stating a mean widens nothing in a box with far more steps than the default" {
  fine = evenly_spaced(2000, low: 0, high: 50)

  told = fine.with_mean(0.0, 1001.0)
  expect told.step_count() <= 2200 and told.limits() == fine.limits()
  expect_no_answer_is_wider(told, fine)
  for i in 0..2050 {
    expect are_within(told.chance_above(F64(i)), fine.chance_above(F64(i)))
  }
}

// The one exception is for means that only touch by rounding, whose overlap is widened by a float.
fn expect_only_narrower(both: PBox, box: PBox) {
  if is_within(both.mean(), box.mean()) { return expect_no_answer_is_wider(both, box) }

  expect_no_chance_is_wider(both, box)
  Range { low, high } = both.mean()
  expect low.nextafter(infinity) == high and (high == box.mean().low or low == box.mean().high)
}

fn expect_intersections_narrow(plain: PBox, changed: PBox, tenths: (Tenths, Tenths), steps: Int) {
  for a in [plain, plain.with_mean(-infinity, some_mean(plain, tenths.0), steps)] {
    for b in [changed, changed.with_mean(some_mean(changed, tenths.1), infinity, steps)] {
      both = a.intersection(b, steps) catch _ {
        expect b.intersection(a, steps) fails _
        continue
      }

      expect both == b.intersection(a, steps)
      expect both.step_count() <= a.step_count() + b.step_count() + steps
      expect_only_narrower(both, a)
      expect_only_narrower(both, b)

      // This would panic if no distribution were left in the box.
      _ = PBox.total([both, both], :unknown, steps)
    }
  }
}

// The second box shares some of the first's scenarios, so that they often agree or just touch.
test "an intersection is the same in either order, and only narrows each box's answers" (
  ends: [(i8, i8); 5],
  changes: [(i8, i8)?; 5],
  tenths: (Tenths, Tenths),
  steps: FewSteps,
) {
  changed = uneven_box(List.filled_by(5, i => changes[i] else ends[i]))
  expect_intersections_narrow(uneven_box(ends), changed, tenths, steps)
}

test "an intersection only narrows when one mean starts at the float that the other rounded up to" {
  plain = uneven_box([(0, 0), (0, 0), (0, 1), (0, 0), (0, 0)])
  changed = uneven_box([(0, 1), (0, 1), (0, 1), (0, 1), (0, 0)])
  expect some_mean(changed, 3) == plain.mean().high
  expect_intersections_narrow(plain, changed, (0, 3), 1)
}
