// What the scripts in test/ share. They run optimized, so they can try long totals and time them.

import pbox { Dependence, PBox }

pub data Failed { what: Text }

pub fn check_that(is_right: Bool, what: Str) {
  if not is_right { fail Failed { what } }
}

pub fn total_within(limit: Duration, boxes: [PBox], dependence: Dependence) -> PBox {
  start = Clock.monotonic()
  total = PBox.total(boxes, dependence)
  took = Clock.monotonic() - start
  name = "the {dependence.name} total of {boxes.size} boxes"
  check_that(took < limit, "{name} took {took}")
  check_that(total.step_count() <= 200, "{name} has {total.step_count()} steps")
  total
}
