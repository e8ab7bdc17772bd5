// How a student goes up between stops.

import ./pressure { Depth, Mix }
import ./tissue { Tissue }

// In millimetres a second, which makes 9 metres a minute.
pub const speed = 150

// Where a climb has got to after one more second. Its first second is cut short at a multiple of
// the speed. So every climb passes through the same depths, and a plan that's made halfway up is
// the rest of the plan that was made at the bottom.
pub fn one_second_up(from: Depth, to: Depth) -> Depth {
  claim if to < from { max(to, from - speed) <= result < from }

  max((from - 1) / speed * speed, to)
}

// Whether a tissue is within its limit after each second of a climb, counting what it absorbs.
pub fn is_safe(start: Tissue, from: Depth, to: Depth, mix: Mix) -> Bool {
  var held = start, depth = from
  while depth > to {
    next = one_second_up(depth, to)
    held = held.after_second(pressure.inhaled(depth, next, mix))
    if not held.tolerates(next) { return false }
    depth = next
  }

  true
}
