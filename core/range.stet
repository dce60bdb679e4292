// Ranges of numbers.

// Holds both of its ends. An infinite end means that there's no known limit on that side.
pub data Range { low: F64, high: F64 } where is_range(low, high)

// A range has to hold some finite number. This is false if either end is a NaN.
pub fn is_range(low: F64, high: F64) -> Bool {
  low <= high and low < F64.infinity() and high > -F64.infinity()
}

Range is Shown {
  fn text(self) -> Text { "{@low} to {@high}" }
}
