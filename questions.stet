// What a box can be asked: its chances, percentiles, limits, mean and tail averages.

part of pbox

// Bounds the cumulative probability, so it gives the box's two curves at `threshold`.
pub fn PBox.chance_at_most(self, threshold: F64) -> ChanceBounds {
  require not threshold.is_nan()

  // Bounds can't be built the wrong way around, so this says that the curves don't cross here.
  claim never panics

  ChanceBounds { lower: @ceiling.at_most(threshold), upper: 1 - @floor.below(-threshold) }
}

// Bounds the chance that the quantity is less than `threshold`.
pub fn PBox.chance_below(self, threshold: F64) -> ChanceBounds {
  require not threshold.is_nan()

  claim never panics

  ChanceBounds { lower: @ceiling.below(threshold), upper: 1 - @floor.at_most(-threshold) }
}

// Bounds the chance that the quantity is more than `threshold`.
pub fn PBox.chance_above(self, threshold: F64) -> ChanceBounds {
  require not threshold.is_nan()

  @chance_at_most(threshold).complement()
}

// Bounds the chance that the quantity is `threshold` or more.
pub fn PBox.chance_at_least(self, threshold: F64) -> ChanceBounds {
  require not threshold.is_nan()

  @chance_below(threshold).complement()
}

// Returns the least and the most that the quantity can be.
pub fn PBox.limits(self) -> Range {
  Range { low: negate(@floor.value_at(1)), high: @ceiling.value_at(1) }
}

// Bounds the quantity's mean.
pub fn PBox.mean(self) -> Range { @mean_range }

// Bounds the percentile at `chance`, which is the least value that the quantity stays at or under
// with that chance. At 0, it's the least value that the quantity takes.
pub fn PBox.percentile(self, chance: Chance) -> Range {
  claim never panics

  // A value is only sure to be too low if the upper curve is still short of the chance there. It
  // isn't enough that the curve hasn't passed it, since the quantity may have a gap just after.
  short: Chance = if chance == 0 { 0 } else { chance - Fraction.units(1) }
  Range { low: negate(@floor.value_at(1 - short)), high: @ceiling.value_at(chance) }
}

// Bounds the average of the highest outcomes, which have this share of the chance between them. A
// share of 1 gives the mean, and a share of 0 gives the percentile at 1.
pub fn PBox.highest_average(self, share: Chance) -> Range {
  if share == 0 { return @percentile(1) }
  if share == 1 { return @mean() }
  Range {
    low: negate(tails.most_of_lowest(@floor, @ceiling, -@mean_range.low, share)),
    high: tails.most_of_highest(@ceiling, @floor, @mean_range.high, [share])[0],
  }
}

// Bounds the average of the lowest outcomes, which have this share of the chance between them. A
// share of 1 gives the mean, and a share of 0 gives the percentile at 0.
pub fn PBox.lowest_average(self, share: Chance) -> Range {
  if share == 0 { return @percentile(0) }
  if share == 1 { return @mean() }
  Range {
    low: negate(tails.most_of_highest(@floor, @ceiling, -@mean_range.low, [share])[0]),
    high: tails.most_of_lowest(@ceiling, @floor, @mean_range.high, share),
  }
}
