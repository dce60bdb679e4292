// The most that a quantity's outcomes can average.
//
// For the least, ask about the quantity's negation, by swapping its ceiling and its floor. `mean`
// is always the most that the mean can be, and some distribution between the curves has to meet it.

import big { Integer }
import ./area { Area }
import ./chance { Chance }
import ./curve { Curve, Step }
import ./rounding { negate }

// Returns the largest mean that this ceiling allows.
pub fn most_mean(ceiling: Curve) -> F64 {
  if is_limited(ceiling) { area.average_up(area.between(ceiling, 0, 1), 1) } else { F64.infinity() }
}

// Returns the last float that a mean can reach under this ceiling. It's `most_mean` rounded down.
pub fn reachable_mean(ceiling: Curve) -> F64 {
  if not is_limited(ceiling) { return F64.infinity() }
  area.average_down(area.between(ceiling, 0, 1), 1)
}

fn is_limited(curve: Curve) -> Bool { curve.value_at(1).is_finite() }

// Returns the most that each of these highest shares can average. The shares have to be rising.
//
// A share can't rise above the ceiling. Nor can it rise above the floor by more than the mean has
// to spare, when all the other outcomes are on the floor.
pub fn most_of_highest(ceiling: Curve, floor: Curve, mean: F64, shares: [Chance]) -> List<F64> {
  require every share in shares { 0 < share < 1 }

  var by_ceiling: Area? = if is_limited(ceiling) { Integer.from_int(0) } else { none }
  var by_mean = spare(floor, mean), reached: Chance = 0, averages = List<F64>()
  for share in shares {
    by_ceiling = by_ceiling.map(sum => sum.add(area.between(ceiling, 1 - share, 1 - reached)))
    by_mean = by_mean.map(sum => sum.sub(area.between(floor, reached, share)))
    averages.push(min(average_up(by_ceiling, share), average_up(by_mean, share)))
    reached = share
  }

  averages
}

// Returns a step at certainty, and one at each of these rising chances. Each is true because a
// percentile is never above the average of what lies above it.
pub fn steps(ceiling: Curve, floor: Curve, mean: F64, chances: [Chance]) -> List<Step> {
  // If the mean has nothing to spare, every outcome is on the floor.
  is_on_floor = spare(floor, mean) is some(room) and room.is_zero()
  limit = if is_on_floor { negate(floor.value_at(0)) } else { ceiling.value_at(1) }

  var facts: List<Step> = [Step { value: limit, chance: 1 }]
  shares = chances.reversed().map(chance => Chance(1 - chance))
  for i, value in most_of_highest(ceiling, floor, mean, shares) {
    facts.push(Step { value, chance: 1 - shares[i] })
  }

  facts
}

fn average_up(most: Area?, share: Chance) -> F64 {
  most.map(sum => area.average_up(sum, share)) else F64.infinity()
}

// Returns how far `mean` is above the least that the floor allows, or none if that has no limit.
fn spare(floor: Curve, mean: F64) -> Area? {
  if not (mean.is_finite() and is_limited(floor)) { return none }
  area.of(mean, 1).add(area.between(floor, 0, 1))
}

// Returns the most that this lowest share can average.
//
// That's when the outcomes are as even as they can be, so each is as close to one level as the
// curves allow. The level is the highest that keeps to the mean.
pub fn most_of_lowest(ceiling: Curve, floor: Curve, mean: F64, share: Chance) -> F64 {
  require share > 0

  if mean == F64.infinity() {
    if ceiling.value_at(share) == F64.infinity() { return F64.infinity() }
    return area.average_up(area.between(ceiling, 0, share), share)
  }

  // The outcomes from one cumulative chance to another are at the level, and get what's left of the
  // mean. Those below are on the ceiling, and those above are on the floor.
  level = last_step_under_level(ceiling, floor, mean)
  from = min(ceiling.at_most(level), share)
  to = max(1 - floor.below(-level), share)
  below = area.between(ceiling, 0, from)
  if from == share { return area.average_up(below, share) }

  left = area.of(mean, 1).sub(below).add(area.between(floor, 0, 1 - to))
  area.average_up(below.add(area.divide_up(left.mul_int((share - from).units), to - from)), share)
}

// Returns the last value that either curve steps at and the level reaches, or else -infinity.
fn last_step_under_level(ceiling: Curve, floor: Curve, mean: F64) -> F64 {
  values = (ceiling.steps.map(step => step.value) + floor.steps.map(step => -step.value))
    .filter(value => value.is_finite())
    .sorted()
  most = area.of(mean, 1)
  count = values.partition_point(value => leveled(ceiling, floor, value).compare(most) <= 0)
  if count == 0 { -F64.infinity() } else { values[count - 1] }
}

// Adds up all the outcomes, when each is as close to `level` as the curves allow.
fn leveled(ceiling: Curve, floor: Curve, level: F64) -> Area {
  from = ceiling.at_most(level)
  to = 1 - floor.below(-level)
  area.between(ceiling, 0, from).add(area.of(level, to - from)).sub(area.between(floor, 0, 1 - to))
}
