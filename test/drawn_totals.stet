// Draws long lists of boxes, alike and not, and checks what their totals lose.

import pbox { Chance, Dependence, PBox, Scenario }
import random { Rng }
import ./support/checks { Failed }

// How the chance is shared. Every scenario but the first has one to four times this much.
table Shape | unit: Chance {
  spread    | 0.05
  skewed    | 0.01
  rare      | 0.0001
}

// The ends are whole numbers, and the high ones are multiples of `grain`. A coarse grain keeps a
// total to few values, which is where a mean's extra steps can do most harm.
fn drawn_item(edit rng: Rng, shape: Shape, grain: Int) -> List<Scenario> {
  var scenarios: List<Scenario> = [Scenario { chance: 1, low: 0.0, high: 0.0 }]
  for _ in 0..rng.between(1, 4) {
    chance = shape.unit * rng.between(1, 4)
    high = grain * rng.between(1, 200 / grain)
    scenarios.push(Scenario { chance, low: F64(rng.between(high / 2, high)), high: F64(high) })
    scenarios[0].chance -= chance
  }

  scenarios
}

// Measures a chance in steps, of which there are 200 from 0 to 1.
fn in_steps(chance: F64) -> F64 { 100.0 * (chance.pow(0.25) - (1.0 - chance).pow(0.25)) }

fn steps_between(low: Chance, high: Chance) -> F64 { in_steps(F64(high)) - in_steps(F64(low)) }

fn with_some_mean(box: PBox, share: F64) -> PBox {
  mean = box.mean().low + share * (box.mean().high - box.mean().low)
  box.with_mean(mean, mean)
}

fn check_no_wider(told: PBox, plain: PBox, most: Int, name: Str) {
  for threshold in 0..=most {
    now = told.chance_above(F64(threshold))
    was = plain.chance_above(F64(threshold))
    if max(steps_between(was.upper, now.upper), steps_between(now.lower, was.lower)) > 2.0 {
      fail Failed { what: "{name}: means took the chance over {threshold} from {was} to {now}" }
    }
  }
}

fn check_totals(items: [List<Scenario>], share: F64) {
  boxes = items.map(item => PBox.from_scenarios(item))
  told = boxes.map(box => with_some_mean(box, share))
  for dependence in Dependence.all {
    name = "{dependence.name} total of {items.size}"
    total = PBox.total(boxes, dependence)
    check_no_wider(PBox.total(told, dependence), total, 200 * items.size, name)
  }
}

fn main() {
  var rng = random.new(1)
  for shape in Shape.all {
    for (kinds, grain) in [(1, 1), (500, 100), (500, 1)] {
      pool = List.filled_by(kinds, _ => drawn_item(edit rng, shape, grain))
      check_totals(List.filled_by(rng.between(100, 500), i => pool[i % kinds]), rng.float())
    }
  }
}
