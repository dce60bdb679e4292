// Ranges of numbers, and arithmetic on them.

import ./rounding { add_down, add_up, multiply_down, multiply_up }

// Holds both of its ends. An infinite end means that there's no known limit on that side.
pub data Range { low: F64, high: F64 } where is_range(low, high)

// A range has to hold some finite number. This is false if either end is a NaN.
pub fn is_range(low: F64, high: F64) -> Bool {
  claim result == any x: F64 { x.is_finite() and low <= x <= high }

  low <= high and low < F64.infinity() and high > -F64.infinity()
}

// Returns the finite numbers that are in both ranges, if there are any. Touching is enough.
pub fn Range.overlap(self, other: Range) -> Range? {
  low = max(@low, other.low)
  high = min(@high, other.high)
  if low <= high { Range { low, high } } else { none }
}

Range is Shown {
  fn text(self) -> Text { "{@low} to {@high}" }
}

pub type Operation = sum | difference | product | minimum | maximum

// Returns a range that holds the answer for every number in `a` with every number in `b`.
pub fn Operation.apply(self, a: Range, b: Range) -> Range {
  match self {
    :sum => Range { low: add_down(a.low, b.low), high: add_up(a.high, b.high) }
    :difference => Range { low: add_down(a.low, -b.high), high: add_up(a.high, -b.low) }
    :product => product(a, b)
    :minimum => Range { low: min(a.low, b.low), high: min(a.high, b.high) }
    :maximum => Range { low: max(a.low, b.low), high: max(a.high, b.high) }
  }
}

fn product(a: Range, b: Range) -> Range {
  var low = F64.infinity(), high = -F64.infinity()
  for x in [a.low, a.high] {
    for y in [b.low, b.high] {
      low = min(low, multiply_down(x, y))
      high = max(high, multiply_up(x, y))
    }
  }

  Range { low, high }
}
