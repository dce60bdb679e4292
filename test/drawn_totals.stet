// Draws long lists of boxes, alike and not, and checks what their totals lose.

import pbox { Chance, Dependence, PBox, Scenario }
import random { Rng }
import ./support/checks { Failed, check_that }
import ./support/truth { Truth }

// A Truth is worked out in floats, so it may be off by this share of itself.
const rounding = 1e-9

// How the chance is shared. Every scenario but the first has one to four times this much.
table Shape | unit: Chance {
  spread    | 0.05
  skewed    | 0.01
  rare      | 0.0001
}

// The ends are whole numbers, and the high ones are multiples of `grain`. A coarse grain keeps a
// total to few values, which is where a mean's extra steps can do most harm.
fn drawn_item(edit rng: Rng, shape: Shape, grain: Int) -> List<Scenario> {
  var scenarios: List<Scenario> = [Scenario { chance: 1, low: 0.0, high: 0.0 }]
  for _ in 0..rng.between(1, 4) {
    chance = shape.unit * rng.between(1, 4)
    high = grain * rng.between(1, 200 / grain)
    scenarios.push(Scenario { chance, low: F64(rng.between(high / 2, high)), high: F64(high) })
    scenarios[0].chance -= chance
  }

  scenarios
}

// Measures a chance in steps, of which there are 200 from 0 to 1.
fn in_steps(chance: F64) -> F64 { 100.0 * (chance.pow(0.25) - (1.0 - chance).pow(0.25)) }

fn steps_between(low: Chance, high: Chance) -> F64 { in_steps(F64(high)) - in_steps(F64(low)) }

// States the mean that the box has in a Truth with these tenths, with room for rounding.
fn with_true_mean(box: PBox, tenths: Int) -> PBox {
  mean = box.mean().low + F64(tenths) / 10.0 * (box.mean().high - box.mean().low)
  box.with_mean(mean * (1.0 - rounding), mean * (1.0 + rounding))
}

fn check_no_wider(told: PBox, plain: PBox, most: Int, name: Str) {
  for threshold in 0..=most {
    now = told.chance_above(F64(threshold))
    was = plain.chance_above(F64(threshold))
    if max(steps_between(was.upper, now.upper), steps_between(now.lower, was.lower)) > 2.0 {
      fail Failed { what: "{name}: means took the chance over {threshold} from {was} to {now}" }
    }
  }
}

fn holds(low: F64, high: F64, truth: F64) -> Bool {
  low <= truth * (1.0 + rounding) and truth * (1.0 - rounding) <= high
}

fn check_holds(total: PBox, truth: Truth, name: Str) {
  for threshold, chance in truth.above {
    risk = total.chance_above(F64(threshold))
    if not holds(F64(risk.lower), F64(risk.upper), chance) {
      fail Failed { what: "{name}: the chance over {threshold} is {chance}, and not {risk}" }
    }
  }

  // The last of these is the mean.
  for share in [Chance(0.0001), 0.05, 0.5, 1] {
    highest = total.highest_average(share)
    lowest = total.lowest_average(share)
    check_that(
      holds(highest.low, highest.high, truth.highest_average(F64(share)))
        and holds(lowest.low, lowest.high, truth.lowest_average(F64(share))),
      "{name}: a share of {share} doesn't average {highest} and {lowest}",
    )
  }
}

// No bounds can be closer than the truths in which every scenario is at one end.
fn check_close(total: PBox, least: Truth, most: Truth, steps: F64, name: Str) {
  for threshold, chance in most.above {
    risk = total.chance_above(F64(threshold))
    lost = max(
      in_steps(F64(risk.upper)) - in_steps(chance),
      in_steps(least.above[threshold]) - in_steps(F64(risk.lower)),
    )

    if not (lost <= steps) {
      fail Failed { what: "{name}: {lost} steps are lost at {threshold}" }
    }
  }
}

// A total may lose this many steps, which is about what the worked examples allow.
const independent_loss = 7.0
const perfect_loss = 1.5

fn check_totals(items: [List<Scenario>], tenths: Int, dependence: Dependence) {
  name = "{dependence.name} total of {items.size}"
  boxes = items.map(item => PBox.from_scenarios(item))
  total = PBox.total(boxes, dependence)
  told = PBox.total(boxes.map(box => with_true_mean(box, tenths)), dependence)

  // No assumption covers quantities that agree, whose tails are the worst that there are.
  truths = [0, tenths, 10].map(high => {
    if dependence == :independent { return Truth.independent(items, high) }
    Truth.agreeing(items, high)
  })

  for truth in truths { check_holds(total, truth, name) }
  check_holds(told, truths[1], name)
  match dependence {
    :independent => check_close(total, truths[0], truths[2], independent_loss, name)
    :perfect => check_close(total, truths[0], truths[2], perfect_loss, name)
    :unknown => {}
  }

  check_no_wider(told, total, 200 * items.size, name)
}

fn main() {
  var rng = random.new(1)
  for shape in Shape.all {
    for (kinds, grain) in [(1, 1), (500, 100), (500, 1)] {
      pool = List.filled_by(kinds, _ => drawn_item(edit rng, shape, grain))
      items = List.filled_by(rng.between(100, 500), i => pool[i % kinds])
      tenths = rng.between(1, 9)
      for dependence in Dependence.all { check_totals(items, tenths, dependence) }
    }
  }
}
