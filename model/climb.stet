// How a student goes up between stops.

import ./pressure { Depth, Mix }
import ./tissue { Tissue }

// In millimetres a second, which makes 9 metres a minute.
pub const speed = 150

// Where a climb has got to after one more second. Its first second is cut short at a multiple of
// the speed. So every climb passes through the same depths, and a plan that's made halfway up is
// the rest of the plan that was made at the bottom.
pub fn one_second_up(from: Depth, to: Depth) -> Depth {
  claim if to < from { max(to, from - speed) <= result < from }

  max((from - 1) / speed * speed, to)
}

// A tissue at the top of a climb.
pub spec fn after(held: Tissue, from: Depth, to: Depth, mix: Mix) -> Tissue {
  decreases from
  claim result.is_same_compartment(held)

  if from <= to { return held }
  next = one_second_up(from, to)
  after(held.after_second(pressure.inhaled(from, next, mix)), next, to, mix)
}

// Whether a tissue is within its limit after each second of a climb, counting what it absorbs. It
// has to be ready for each depth a second early too, since a simulator that rounds the climb in its
// own way can get there that much sooner.
pub spec fn keeps_limit(held: Tissue, from: Depth, to: Depth, mix: Mix) -> Bool {
  decreases from

  if from <= to { return true }
  next = one_second_up(from, to)
  later = held.after_second(pressure.inhaled(from, next, mix))
  held.tolerates(next) and later.tolerates(next) and keeps_limit(later, next, to, mix)
}

// A climb that passes a multiple of the speed is the same as two climbs that meet there.
pub proof fn splits(held: Tissue, from: Depth, middle: Depth, to: Depth, mix: Mix) {
  require to <= middle <= from, middle == from or middle % speed == 0
  decreases from

  spec halfway = after(held, from, middle, mix)

  claim after(held, from, to, mix) == after(halfway, middle, to, mix)
  claim keeps_limit(held, from, to, mix)
    == (keeps_limit(held, from, middle, mix) and keeps_limit(halfway, middle, to, mix))

  if middle < from {
    next = one_second_up(from, to)
    splits(held.after_second(pressure.inhaled(from, next, mix)), next, middle, to, mix)
  }
}

// A climb is safe if neither the tissue nor the mix has more nitrogen than is allowed at its top.
pub proof fn is_safe_when_lean(held: Tissue, from: Depth, to: Depth, mix: Mix) {
  require held.tolerates(to), from <= to or pressure.inhaled(from, from, mix) <= held.limit.at(to)
  decreases from
  claim keeps_limit(held, from, to, mix)

  if to < from {
    next = one_second_up(from, to)
    is_safe_when_lean(held.after_second(pressure.inhaled(from, next, mix)), next, to, mix)
  }
}

// A climb that's safe for a tissue is safe with less nitrogen too.
pub proof fn less_is_no_worse(more: Tissue, less: Tissue, from: Depth, to: Depth, mix: Mix) {
  require more.holds_at_least(less)
  decreases from
  claim if keeps_limit(more, from, to, mix) { keeps_limit(less, from, to, mix) }

  if to < from {
    next = one_second_up(from, to)
    inhaled = pressure.inhaled(from, next, mix)

    // The fuller tissue is still the fuller after this second.
    tissue.second_keeps_order(more, less, inhaled)
    less_is_no_worse(more.after_second(inhaled), less.after_second(inhaled), next, to, mix)
  }
}

// If a climb is safe, so is one that ends deeper.
proof fn shorter_is_no_worse(held: Tissue, from: Depth, deeper: Depth, to: Depth, mix: Mix) {
  require to <= deeper, keeps_limit(held, from, to, mix)
  decreases from
  claim keeps_limit(held, from, deeper, mix)

  if deeper < from {
    next = one_second_up(from, to)
    inhaled = pressure.inhaled(from, next, mix)
    if deeper <= next {
      shorter_is_no_worse(held.after_second(inhaled), next, deeper, to, mix)
    } else {
      // Ending this second deeper adds nitrogen, but it adds more to the limit.
      tissue.gains_no_more_than_inhaled(held, pressure.inhaled(from, deeper, mix), inhaled)
    }
  }
}

pub fn is_safe(start: Tissue, from: Depth, to: Depth, mix: Mix) -> Bool {
  claim result == keeps_limit(start, from, to, mix)

  var held = start, depth = from
  while depth > to {
    // The seconds so far were safe, so the answer is that for the rest of the climb.
    invariant keeps_limit(start, from, to, mix) == keeps_limit(held, depth, to, mix)

    next = one_second_up(depth, to)
    if not held.tolerates(next) { return false }
    held = held.after_second(pressure.inhaled(depth, next, mix))
    if not held.tolerates(next) { return false }
    depth = next
  }

  true
}

// Whether a tissue is within its limit at `to` as it is now, and can safely climb straight there.
pub spec fn allows(held: Tissue, from: Depth, to: Depth, mix: Mix) -> Bool {
  held.tolerates(to) and keeps_limit(held, from, to, mix)
}

// The shallowest depth that a tissue allows, counting what it absorbs on the way there.
pub fn ceiling(held: Tissue, from: Depth, mix: Mix) -> Depth {
  claim every to: Depth { (to >= result) == allows(held, from, to, mix) }
  claim terminates

  top = shallowest_safe(held, from, held.shallowest_tolerated(), mix)
  prove every to: Depth { (to >= top) == allows(held, from, to, mix) } by {
    if to >= top {
      shorter_is_no_worse(held, from, to, top, mix)
    } else if allows(held, from, to, mix) {
      // Then a millimetre above the top would be safe too, and the search found that it isn't.
      shorter_is_no_worse(held, from, top - 1, to, mix)
    }
  }

  top
}

// How far a tissue can safely climb toward `goal`.
fn shallowest_safe(held: Tissue, from: Depth, goal: Depth, mix: Mix) -> Depth {
  claim result >= goal and keeps_limit(held, from, result, mix)
  claim result == goal or not keeps_limit(held, from, result - 1, mix)
  claim terminates

  if is_safe(held, from, goal, mix) { return goal }

  var too_shallow = goal, safe = from
  while safe - too_shallow > 1 {
    invariant goal <= too_shallow < safe
    invariant keeps_limit(held, from, safe, mix) and not keeps_limit(held, from, too_shallow, mix)
    decreases safe - too_shallow

    middle = (too_shallow + safe) / 2
    if is_safe(held, from, middle, mix) { safe = middle } else { too_shallow = middle }
  }

  safe
}
