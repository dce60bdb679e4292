// What the two models expect of an independent product.
//
// Its mean is the product of the means. With mixed signs, that can say more than its pairs of
// ranges do, since one number can't be the worst for every range that it meets.

import pbox { Chance, ChanceBounds, PBox }

pub data Piece { chance: Chance, low: Int, high: Int }

// The least that the product is with some chance. Weights have twice a Chance's places.
type Least { value: Int, weight: i128 }

fn negated(pieces: [Piece]) -> List<Piece> {
  pieces.map(piece => Piece { chance: piece.chance, low: -piece.high, high: -piece.low })
}

fn leasts(a: [Piece], b: [Piece]) -> List<Least> {
  pairs = a.flat_map(x => b.map(y => Least {
    value: min(min(x.low * y.low, x.low * y.high), min(x.high * y.low, x.high * y.high)),
    weight: i128(x.chance.units) * y.chance.units,
  }))

  pairs.filter(least => least.weight > 0).sorted_by(least => least.value)
}

fn mean_ends(pieces: [Piece]) -> [i128; 2] {
  [
    pieces.sum(piece => i128(piece.chance.units) * piece.low),
    pieces.sum(piece => i128(piece.chance.units) * piece.high),
  ]
}

fn least_mean(a: [Piece], b: [Piece]) -> i128 {
  mean_ends(a).flat_map(x => mean_ends(b).map(y => x * y)).min() else panic("there are four")
}

// The models' finite ends are from -4 to 4. A mean can't narrow a product that lacks a limit.
pub fn do_means_say_more(a: [Piece], b: [Piece]) -> Bool {
  (a + b).all(piece => piece.chance == 0 or -4 <= piece.low and piece.high <= 4)
    and [copy a, negated(a)].any(
      side => least_mean(side, b) > leasts(side, b).sum(least => least.weight * least.value)
    )
}

// Returns the most that the highest share can add up to, when the rest is as low as it can be.
fn most_of_highest(a: [Piece], b: [Piece], share: F64) -> F64 {
  var most = -F64(least_mean(negated(a), b)) / 1e36, rest = 1.0 - share
  for least in leasts(a, b) {
    chance = min(F64(least.weight) / 1e36, rest)
    most -= chance * F64(least.value)
    rest -= chance
  }

  most
}

// A share of outcomes can only pass a threshold if it can average that much.
fn expect_upper_bound(found: Chance, by_pairs: Chance, a: [Piece], b: [Piece], threshold: F64) {
  share = F64(found)
  expect found == by_pairs
    or found < by_pairs and most_of_highest(a, b, share) <= threshold * share + 1e-12

  less = share - 0.015
  expect less <= 0.0 or most_of_highest(a, b, less) >= threshold * less - 1e-12
}

// Expects the pairs' bounds on passing the threshold, or the mean's to within a step.
pub fn expect_product(box: PBox, a: [Piece], b: [Piece], threshold: Int, by_pairs: ChanceBounds) {
  found = box.chance_above(F64(threshold))
  expect_upper_bound(found.upper, by_pairs.upper, a, b, F64(threshold))
  expect_upper_bound(1 - found.lower, 1 - by_pairs.lower, negated(a), b, F64(-threshold))
}
