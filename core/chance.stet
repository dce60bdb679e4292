// Probabilities, bounds on them, and the verdict on a risk.

// Chances are decimals and not floats, so that 1 - 0.95 is exactly 0.05, and meets a limit of 0.05.
pub type Fraction = Decimal(18)
pub type Chance = Fraction where 0 <= it <= 1

// An event's true chance is at least `lower` and at most `upper`.
pub data ChanceBounds { lower: Chance, upper: Chance } where lower <= upper

pub type Verdict = acceptable | undecided | unacceptable

// Judges a risk against the largest chance that can be tolerated.
pub fn ChanceBounds.verdict(self, limit: Chance) -> Verdict {
  claim (result == :acceptable) == (@upper <= limit)
  claim (result == :undecided) == (@lower <= limit < @upper)

  // Whatever the true chance is, a verdict that takes a side takes the right one.
  claim every truth: Chance {
    if @lower <= truth <= @upper {
      result != if truth > limit { Verdict.acceptable } else { Verdict.unacceptable }
    }
  }

  if @upper <= limit { :acceptable } else if @lower > limit { :unacceptable } else { :undecided }
}

// Returns the bounds on the chance that the event doesn't happen.
pub fn ChanceBounds.complement(self) -> ChanceBounds {
  ChanceBounds { lower: 1 - @upper, upper: 1 - @lower }
}

// Prints as "2.5% to 14.29%". It rounds outward, so what's printed is still true.
ChanceBounds is Shown {
  fn text(self) -> Text { "{percent(@lower, :down)} to {percent(@upper, :up)}" }
}

// Rounds to four significant digits, so that a rare event keeps its size.
fn percent(chance: Chance, rounding: Round) -> Text {
  places = min(Fraction.places, Fraction.places + 4 - "{chance.units}".size)
  rounded = chance.round(places, rounding) else panic("a chance rounds to at most 1")
  "{Percent.units(rounded.units).text().without_trailing_zeros()}%"
}

// Its units are the same size as a Fraction's.
type Percent = Decimal(16)
