// A program that uses the package. It asks whether a footbridge will stay within its budget, and
// shows how much the answer owes to assuming that the costs are independent.

import pbox { Chance, Dependence, PBox, Percentile, Scenario }

// Costs are in thousands.
const budgets = [700.0, 800.0, 900.0]
const limit: Chance = 0.05

fn total_cost(dependence: Dependence) -> PBox {
  // The ground survey gave three possibilities.
  foundations = PBox.from_scenarios([
    Scenario { chance: 0.8, low: 100.0, high: 130.0 },
    Scenario { chance: 0.17, low: 130.0, high: 200.0 },
    Scenario { chance: 0.03, low: 250.0, high: 350.0 },
  ])

  // The steel's weight is known roughly, and its price by percentiles of past years.
  tonnes = PBox.from_range(95.0, 100.0)
  price = PBox.from_percentiles(2.0, 4.5, [
    Percentile { chance: 0.5, value: 2.6 },
    Percentile { chance: 0.9, value: 3.0 },
    Percentile { chance: 0.99, value: 3.6 },
  ])

  // All that's known about labor is its limits and its mean.
  labor = PBox.from_mean(180.0, 300.0, 200.0)

  steel = tonnes.times(price, dependence)
  foundations.plus(steel, dependence).plus(labor, dependence)
}

fn main() {
  for budget in budgets {
    Console.print("Chance of spending over {budget}, against a limit of 5%:")
    for dependence in Dependence.all {
      risk = total_cost(dependence).chance_above(budget)
      bounds = risk.text().pad_end(16)
      Console.print("  {dependence.name.pad_end(12)} {bounds} {risk.verdict(limit).name}")
    }
  }
}
