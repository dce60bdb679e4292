// Worked examples of putting two descriptions of one quantity together.

import pbox { PBox, Percentile }
import /test/support/boxes { evenly_spaced, is_about }
import ./helpers { bounds, range, repair }

const infinity = F64.infinity()

fn quote() -> PBox {
  PBox.from_percentiles(80.0, 200.0, [
    Percentile { chance: 0.5, value: 100.0 },
    Percentile { chance: 0.9, value: 130.0 },
  ])
}

fn study() -> PBox {
  PBox.from_percentiles(60.0, 180.0, [
    Percentile { chance: 0.25, value: 90.0 },
    Percentile { chance: 0.75, value: 110.0 },
  ])
}

fn only_mean(mean: F64) -> PBox { PBox.from_mean(-infinity, infinity, mean) }

// Puts the boxes together, and checks that their order doesn't matter.
fn together(a: PBox, b: PBox, steps: Int = 200) -> PBox {
  both = a.intersection(b, steps)
  expect both == b.intersection(a, steps)
  both
}

test "a known limit cuts off a quote's tail" {
  both = together(quote(), PBox.from_range(0.0, 150.0))
  expect both.limits() == range(80.0, 150.0) and is_about(both.mean(), 93.0, 117.0)
  expect is_about(both.highest_average(0.1), 130.0, 150.0)
  expect both.chance_above(140.0) == bounds(0, 0.1) and both.chance_above(150.0) == bounds(0, 0)
}

test "a quote and a study say more together than either does alone" {
  expect quote().chance_above(105.0) == bounds(0.1, 0.5)
  expect study().chance_above(105.0) == bounds(0.25, 0.75)

  both = together(quote(), study())
  expect both.limits() == range(80.0, 180.0) and is_about(both.mean(), 97.0, 112.5)
  expect both.chance_above(105.0) == bounds(0.25, 0.5)
  expect both.chance_above(120.0) == bounds(0.1, 0.25)
  expect both.chance_above(120.0).verdict(0.25) == :acceptable
}

test "one box's mean narrows the other's chances, just as a stated mean does" {
  both = together(repair(), only_mean(15.0))
  expect both.mean() == range(15.0, 15.0) and is_about(both.highest_average(0.25), 40.0, 50.0)
  expect 0.125 <= both.chance_above(60.0).upper <= 0.14

  expect repair().intersection(only_mean(15.0)) == repair().with_mean(15.0, 15.0)
  steps = each(1, 7, 2000)
  expect together(repair(), only_mean(15.0), steps) == repair().with_mean(15.0, 15.0, steps)
}

test "each box can give the limit that the other lacks" {
  both = together(PBox.from_range(5.0, infinity), PBox.from_range(-infinity, 9.0))
  expect both.limits() == range(5.0, 9.0) and both.mean() == range(5.0, 9.0)
}

test "a box learns nothing from itself, or from one that says nothing" {
  for other in [quote(), PBox.from_range(-infinity, infinity)] {
    both = together(quote(), other)
    expect both == quote() and is_about(both.mean(), 93.0, 122.0)
  }
}

test "boxes with far more steps than the limit lose none of them" {
  both = together(
    evenly_spaced(1000, low: 0, high: 2),
    evenly_spaced(1000, low: 1, high: 3),
    each(1, 200),
  )
  expect is_about(both.mean(), 500.5, 501.5) and both.chance_above(900.5) == bounds(0.1, 0.101)
  expect both == evenly_spaced(1000, low: 1, high: 2)
}

test "an intersection can be totaled like any other box" {
  both = together(quote(), PBox.from_range(0.0, 150.0))
  total = PBox.total(List.filled(20, both), :unknown)
  expect is_about(total.mean(), 1860.0, 2340.0) and total.chance_above(3000.0) == bounds(0, 0)
}

test "the order of the boxes doesn't decide the sign of a zero" {
  a = PBox.from_mean(each(-1.0, -0.0), -0.0, -0.0)
  b = PBox.from_mean(each(-1.0, 0.0), 0.0, 0.0)
  for both in [a.intersection(b), b.intersection(a)] {
    expect "{both.limits()}, {both.mean()}" == "0 to 0, 0 to 0"
  }

  up_to_zero = PBox.from_range(-1.0, -0.0)
  expect "{up_to_zero.intersection(PBox.from_range(-1.0, 0.0)).limits()}" == "-1 to 0"
  expect "{PBox.from_range(-1.0, 0.0).intersection(up_to_zero).limits()}" == "-1 to 0"
}

// Returns the message that the boxes are refused with, which is the same in either order.
fn refusal(a: PBox, b: PBox) -> Text {
  messages = [(a, b), (b, a)].map(((first, second)) => {
    _ = first.intersection(second) catch problem { return "{problem}" }
    panic("they weren't refused")
  })

  expect messages[0] == messages[1]
  messages[0]
}

test "boxes that disagree about a chance are refused" {
  expect quote().intersection(PBox.from_range(0.0, 79.0)) fails :conflicting_chances(_)

  // Its limits and its mean both overlap the quote's.
  rarely_low = PBox.from_percentiles(0.0, 300.0, [Percentile { chance: 0.4, value: 105.0 }])
  expect refusal(quote(), rarely_low) == "the boxes disagree about the chance of more than 100"
}

test "boxes whose means don't meet are refused" {
  expect refusal(only_mean(130.0), quote()) == "the mean can't be 93 to 122, since it's 130 to 130"
}

test "boxes that allow the same mean are refused if their curves together don't" {
  capped = PBox.from_range(0.0, 150.0).with_mean(120.0, 150.0, steps: 1)
  expect refusal(quote(), capped) == "the mean can't be 120 to 122, since it's 93 to 117"
}

test "boxes that only touch are accepted" {
  expect together(PBox.from_range(0.0, 5.0), PBox.from_range(5.0, 9.0)) == PBox.exactly(5.0)
  expect together(quote(), only_mean(93.0)).limits() == range(80.0, 130.0)
}

test "boxes whose means only touch because of rounding are accepted, as a stated mean is" {
  sevenths = PBox.from_percentiles(0.0, 1.0, [Percentile { chance: 0.3, value: 1.0 / 7.0 }])
  most = sevenths.mean().high
  both = together(sevenths, only_mean(most))
  expect both.mean() == range(most.nextafter(0.0), most) and both == sevenths.with_mean(most, most)
  expect sevenths.intersection(only_mean(most.nextafter(1.0))) fails :conflicting_means(_, _)
}

test "two medians say that the quantity is never between them" {
  other = PBox.from_percentiles(80.0, 200.0, [Percentile { chance: 0.5, value: 110.0 }])
  expect together(quote(), other).chance_above(105.0) == bounds(0.5, 0.5)
}

test "the more hopeful of two rival estimates decides their intersection's verdict" {
  hopeful = PBox.from_percentiles(80.0, 200.0, [Percentile { chance: 0.95, value: 100.0 }])
  cautious = PBox.from_percentiles(80.0, 200.0, [Percentile { chance: 0.95, value: 150.0 }])
  alone = cautious.chance_above(100.0)
  expect alone == bounds(0.05, 1) and alone.verdict(0.05) == :undecided

  both = together(hopeful, cautious).chance_above(100.0)
  expect both == bounds(0.05, 0.05) and both.verdict(0.05) == :acceptable
}

test "the README's two descriptions give what it shows, which isn't their minimum" {
  lines = [quote(), study(), quote().intersection(study())].map(
    box => "{box.limits()}, over 105: {box.chance_above(105.0)}"
  )
  expect lines[0] == "80 to 200, over 105: 10% to 50%"
  expect lines[1] == "60 to 180, over 105: 25% to 75%"
  expect lines[2] == "80 to 180, over 105: 25% to 50%"
  expect quote().min(study(), :unknown).limits().low == 60.0
}
