// The sum of a whole list of boxes.
//
// A total starts by adding its boxes in turn, which uses the mean of each partial sum. But each
// addition may lose a step, and that piles up. So it's then narrowed by facts about the whole list.

part of pbox

// The sum of all these quantities, with one dependence for them all. No boxes total exactly 0.
//
// `:independent` needs them to be independent all together, so that learning all the others says
// nothing about any one. Being independent in pairs isn't enough. If they aren't, pass `:unknown`.
pub fn PBox.total(boxes: [PBox], dependence: Dependence, steps: StepCount = default_steps) -> PBox {
  claim result.step_count() <= steps

  sum = in_turn(boxes, dependence, steps)
  if not can_beat_adding_in_turn(boxes, dependence) { return sum }

  facts = match dependence {
    :independent => {
      finer = in_halves(boxes, (a, b) => convolution.limited_sum(a, b, working_steps(steps)))
      finer_facts(sum, finer, steps)
    }
    :perfect => finer_facts(sum, in_halves(boxes, agreeing_sum), steps)
    :unknown => summed_tail_facts(boxes, sum.mean_range, steps)
  }

  sum.with_facts(facts, steps)
}

fn in_turn(boxes: [PBox], dependence: Dependence, steps: StepCount) -> PBox {
  if boxes.is_empty() {
    return PBox.exactly(0.0) catch _ { panic("0 is finite") }
  }

  var sum = boxes[0]
  for box in boxes[1..] { sum = sum.plus(box, dependence, steps) }
  sum.reduced(steps)
}

// Plain ranges have no steps to lose. Two boxes take just one addition, so no loss piles up, and
// adding them in halves would only repeat it. Tail averages can say more than even one addition.
fn can_beat_adding_in_turn(boxes: [PBox], dependence: Dependence) -> Bool {
  boxes.any(box => not box.is_plain_range()) and (boxes.size > 2 or dependence == :unknown)
}

// Says that nothing is known but the limits.
fn PBox.is_plain_range(self) -> Bool { @step_count() == 1 and @mean_range == @limits() }

// Returns how many steps an independent total's partial sums keep, which is 1,000 by default. Time
// grows with the square of this, so it keeps pace with adding in turn.
fn working_steps(steps: StepCount) -> StepCount { (5000 * scale.parts(steps)).isqrt() }

// Adds neighbors, and then their sums, so that no box goes through more than a few additions.
fn in_halves(boxes: [PBox], add: fn(Curve, Curve) -> Curve) -> PBox {
  require boxes.size >= 1
  decreases boxes.size

  if boxes.size == 1 { return boxes[0] }
  a = in_halves(boxes[..boxes.size / 2], add)
  b = in_halves(boxes[boxes.size / 2..], add)
  curve_by_curve(a, b, add)
}

// Returns what the two boxes' curves say together, both alone and with the mean of `sum`.
fn finer_facts(sum: PBox, finer: PBox, steps: StepCount) -> Facts {
  both = PBox.of(sum.ceiling.merged(finer.ceiling), sum.floor.merged(finer.floor))
  by_mean = both.facts_from_mean(sum.mean_range, steps)
    else Facts { ceiling: [], floor: [], mean_range: both.mean_range }
  Facts {
    ceiling: both.ceiling.steps + by_mean.ceiling,
    floor: both.floor.steps + by_mean.floor,
    mean_range: by_mean.mean_range,
  }
}

// However they're related, a total's highest share averages no more than the sum of what each
// quantity's own highest share does.
fn summed_tail_facts(boxes: [PBox], mean_range: Range, steps: StepCount) -> Facts {
  require not boxes.all(box => box.is_plain_range())

  at = scale.chances_to_try(steps)
  detailed = boxes.filter(box => not box.is_plain_range())
  var sums = detailed[0].tail_facts(at)
  for box in detailed[1..] {
    facts = box.tail_facts(at)
    add_values(edit sums.ceiling, facts.ceiling)
    add_values(edit sums.floor, facts.floor)
  }

  // Any share of a plain range can average its limit, so the ranges just shift every sum.
  var shift = Range { low: 0.0, high: 0.0 }
  for box in boxes {
    if box.is_plain_range() { shift = Operation.sum.apply(shift, box.limits()) }
  }

  Facts {
    ceiling: shifted(sums.ceiling, shift.high),
    floor: shifted(sums.floor, -shift.low),
    mean_range,
  }
}

fn shifted(facts: [Step], shift: F64) -> List<Step> {
  facts.map(fact => Step { ..fact, value: add_up(fact.value, shift) })
}

// Both lists have the same chances, in the same order.
fn add_values(edit sums: [Step], facts: [Step]) {
  for i, fact in facts {
    sums[i] = Step { ..fact, value: add_up(sums[i].value, fact.value) }
  }
}
