// A slow model of a long total, which knows nothing of curves and never drops a value.
//
// Each item is some scenarios, whose ends are whole numbers from 0 up. A scenario is at its high
// end some tenths of the time, and otherwise at its low end.

import pbox { Chance, Scenario }

// The chances of being exactly each whole number, and of being more than it.
pub data Truth { exactly: List<F64>, above: List<F64> }

fn Truth.of(take exactly: List<F64>) -> Truth {
  var above = List.filled(exactly.size, 0.0)
  for value in reverse 1..exactly.size { above[value - 1] = above[value] + exactly[value] }

  // Rounding leaves their sum a little more or less than 1.
  sum = above[0] + exactly[0]
  Truth { exactly, above: above.map(chance => chance / sum) }
}

// An item's chances are counted in this many equally likely worlds.
const worlds = 100_000

type Outcome { value: Int, count: Int }

fn outcomes(item: [Scenario], high_tenths: Int) -> List<Outcome> {
  item
    .flat_map(scenario => {
      tenth = scenario.chance.units / (Chance(1).units / worlds) / 10
      [
        Outcome { value: whole(scenario.low), count: tenth * (10 - high_tenths) },
        Outcome { value: whole(scenario.high), count: tenth * high_tenths },
      ]
    })
    .sorted_by(outcome => outcome.value)
}

fn whole(end: F64) -> Int { end.to_int() else panic("the ends are whole numbers") }

pub fn Truth.independent(items: [List<Scenario>], high_tenths: Int) -> Truth {
  var chances: List<F64> = [1.0]
  for item in items {
    var next = List<F64>()
    for outcome in outcomes(item, high_tenths) {
      next.grow_to(chances.size + outcome.value, 0.0)
      share = F64(outcome.count) / F64(worlds)
      for value, chance in chances { next[value + outcome.value] += chance * share }
    }

    chances = next
  }

  Truth.of(chances)
}

pub fn Truth.agreeing(items: [List<Scenario>], high_tenths: Int) -> Truth {
  var totals = List.filled(worlds, 0), most = 0
  for item in items {
    rising = outcomes(item, high_tenths)
    most += rising[rising.size - 1].value

    var reached = 0
    for outcome in rising {
      for edit total in totals[reached..reached + outcome.count] { total += outcome.value }
      reached += outcome.count
    }
  }

  var counts = List.filled(most + 1, 0)
  for total in totals { counts[total] += 1 }
  Truth.of(counts.map(count => F64(count) / F64(worlds)))
}

pub fn Truth.highest_average(self, share: F64) -> F64 {
  @above.sum(chance => min(chance, share)) / share
}

pub fn Truth.lowest_average(self, share: F64) -> F64 {
  var left = share, sum = 0.0
  for value, chance in @exactly {
    sum += F64(value) * min(chance, left)
    left -= min(chance, left)
  }

  sum / share
}
