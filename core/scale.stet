// Decides where a curve's steps are best spent.
//
// The difference between 50% and 51% seldom matters, but that between 99% and 100% does. So steps
// are spaced evenly on a scale that stretches both tails. This only affects how tight a box is, and
// never whether it's valid.

import ./chance { Chance, Fraction }

// The position of certainty. A chance of 0 is at 0.
pub const top = 1 << 40

pub type Position = Int where 0 <= it <= top

pub fn position(chance: Chance) -> Position {
  certain = F64(Fraction(1).units)
  var place = unrounded(F64(chance.units) / certain, F64((1 - chance).units) / certain)

  // The nearest float to a chance is slow to find, and moves the place by about 0.001 at most. So
  // it only matters beside a whole number.
  if (place - place.round()).abs() < 0.01 { place = unrounded(F64(chance), F64(1 - chance)) }
  place.to_int(0, top) else panic("both roots are from 0 to 1")
}

fn unrounded(chance: F64, rest: F64) -> F64 {
  stretched = chance.sqrt().sqrt() - rest.sqrt().sqrt()
  (stretched + 1.0) / 2.0 * F64(top)
}

// Returns the first chance that reaches a position, but stops just short of certainty.
pub fn chance_at(target: Position) -> Chance {
  claim result < 1

  most = Fraction(1).units - 1
  Fraction.units(most.partition_point(units => position(Fraction.units(units)) < target))
}

// A smooth bound could fill any number of steps, and a caller may ask for billions just so that
// nothing is reduced. Boxes with many more steps than this are too slow to combine.
const most_parts = 4000

pub type PartCount = Int where 1 <= it <= most_parts

// Returns the most parts that a limit on steps allows, with this many for each step.
pub fn parts(steps: Int, per_step: Int = 1) -> PartCount {
  require steps >= 1, per_step >= 1

  Int(min(i128(steps) * per_step, most_parts))
}

// Returns the chances at which a stated mean puts its steps, all of which are kept.
//
// `rough_cuts` would be faster, but its last digits differ. That would move the steps of
// `from_mean`, `with_mean` and `intersection`, and so change answers that callers already have.
pub fn chances_to_keep(steps: Int) -> List<Chance> { cuts(parts(steps)) }

// Returns the chances at which arithmetic and totals try a mean's bound. There are several for each
// step that's kept, so that they can be spaced evenly among a curve's own. Exact cuts would take
// most of a sum's time.
pub fn chances_to_try(steps: Int) -> List<Chance> { rough_cuts(parts(steps, per_step: 4)) }

// Returns the chances that cut the scale into this many equal parts, from the least up.
fn cuts(count: PartCount) -> List<Chance> {
  List.filled_by(count - 1, i => chance_at(Int(i128(top) * (i + 1) / count)))
}

// Returns nearly what `cuts` does, and far faster, by solving for each chance and not searching.
fn rough_cuts(count: PartCount) -> List<Chance> {
  List.filled_by(count - 1, i => {
    // The two fourth roots are `middle` plus and minus half of `stretched`.
    stretched = 2.0 * F64(i + 1) / F64(count) - 1.0
    middle = ((8.0 * stretched.powi(4) + 8.0).sqrt() - 3.0 * stretched.powi(2)).sqrt() / 2.0
    units = (middle - stretched.abs() / 2.0).powi(4) * F64(Fraction(1).units)
    tail = Chance.units(units.to_int() else panic("a root is from 0 to 1"))
    if stretched < 0.0 { tail } else { 1 - tail }
  })
}
