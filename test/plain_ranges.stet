// Ranges and exact values should total about as fast as they add in turn.

import pbox { Dependence, PBox }
import random { Rng }
import ./support/boxes { in_turn }
import ./support/checks { check_that, total_within }

fn a_long_list_of_ranges() {
  items = List.filled_by(100_000, i => PBox.from_range(F64(i + 1), F64(i + 2)))
  total = total_within(1s, items, :unknown)
  check_that(total == PBox.from_range(5_000_050_000.0, 5_000_150_000.0), "{total.limits()}")
}

// Eighths add up without rounding.
fn drawn_range(edit rng: Rng, widths: [F64]) -> PBox {
  low = F64(rng.between(-1000, 1000)) / 8.0
  PBox.from_range(low, low + widths[rng.below(widths.size)])
}

// Totals the boxes in lists of this size, so that a fixed cost for each total would show too.
fn check_pace(boxes: [PBox], size: Int, dependence: Dependence, steps: Int) {
  start = Clock.monotonic()
  sums = boxes.chunks(size).map(list => in_turn(list, dependence, steps).limits())
  middle = Clock.monotonic()
  totals = boxes.chunks(size).map(list => PBox.total(list, dependence, steps).limits())
  took = Clock.monotonic() - middle

  name = "{dependence.name} totals of {size} at {steps} steps"
  check_that(totals == sums, "{name} have the wrong limits")
  check_that(took < (middle - start) * 4 + 500ms, "{name} took {took}, and not {middle - start}")
}

fn main() {
  var rng = random.new(1)
  widths = [0.0, 0.5, 300.0, F64.infinity()]
  for dependence in Dependence.all {
    for steps in [1, 200, Int.max_value()] {
      for kinds in 1..=widths.size {
        var boxes = List.filled_by(10_000, _ => drawn_range(edit rng, widths[..kinds]))
        for size in [1, 5, boxes.size] { check_pace(boxes, size, dependence, steps) }

        // One box that says more mustn't make the ranges before it slow.
        boxes.push(PBox.from_mean(0.0, 10.0, 1.0))
        check_pace(boxes, boxes.size, dependence, steps)
      }
    }
  }

  a_long_list_of_ranges()
}
