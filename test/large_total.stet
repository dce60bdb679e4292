// Totals 200 boxes of 200 steps, which should take seconds under each dependence.

import pbox { Dependence, PBox }
import ./support/boxes { evenly_spaced }

fn main() -> u8 {
  costs = List.filled_by(200, least => evenly_spaced(200, low: least, high: least + 1))
  for dependence in Dependence.all {
    start = Clock.monotonic()
    total = PBox.total(costs, dependence)
    took = Clock.monotonic() - start
    Console.print("{dependence.name}: {took}, 80th percentile {total.percentile(0.8)}")

    // The highest 20% average at most 180.5 above each least, and a step adds less than 1.5.
    is_right = total.mean().low == 39_800.0
      and total.mean().high == 40_000.0
      and total.step_count() <= 200
      and (dependence != :unknown or 56_000.0 <= total.percentile(0.8).high <= 56_300.0)
    if not is_right or took > 60s { return 1 }
  }

  0
}
