// Works out how long a student may stay at one depth before the stops outgrow an allowance.

import ./climb
import ./planner { Plan, Trap }
import ./pressure { Depth, Mix }
import ./tissue { Tissue }

pub const max_allowance = 24 * 60 * 60

// The most that a plan's stops may add up to, in seconds.
pub type Allowance = Int where 0 <= it <= max_allowance

// How many seconds ahead to look.
const day = 24 * 60 * 60

pub data Countdown {
  // Now and every second up to this one fits, and the next doesn't. 0 means leave now.
  seconds: Int,
  // The row responsible one second later: that of the plan's shallowest stop, or of the trap.
  compartment: Size,
}

// A moment fits if the student has a plan then, whose stops add up to no more than the allowance.
pub type TimeLeft =
  | countdown(Countdown)
  // Every second through 86,400 fits.
  | day_or_more
  // The present plan exceeds the allowance. The number is the row of its shallowest stop.
  | already_over(Size)

pub fn find(start: [Tissue], depth: Depth, mix: Mix, allowance: Allowance) -> TimeLeft fails Trap {
  if not fits(start, depth, mix, allowance) {
    return :already_over(shallowest_row(start, depth, mix))
  }

  // Trying every second would be too slow. Nor can the day be bisected, since the stops may grow
  // and then shrink, as some rows fill and others empty. So this goes in strides, and tries the
  // most that each row holds during one. If that fits, so does every second of the stride.
  inhaled = pressure.inhaled(depth, depth, mix)
  var tissues = copy start, seconds = 0, stride = 1
  while seconds < day {
    later = tissues.map(held => held.after_seconds(inhaled, stride))
    fullest =
      List.filled_by(tissues.size, row => fuller(tissues[row].after_second(inhaled), later[row]))

    if fits(fullest, depth, mix, allowance) {
      tissues = later
      seconds += stride
      stride = min(2 * stride, day - seconds)
    } else if stride > 1 {
      stride /= 2
    } else {
      compartment = shallowest_row(later, depth, mix) catch trap { trap.compartment }
      return :countdown(Countdown { seconds, compartment })
    }
  }

  :day_or_more
}

fn fuller(a: Tissue, b: Tissue) -> Tissue {
  if a.nitrogen >= b.nitrogen { a } else { b }
}

// Whether there's a plan within the allowance. This only rehearses as much of the trip as that
// allows, since a whole plan that's well past it can have days of stops.
fn fits(start: [Tissue], from: Depth, mix: Mix, allowance: Allowance) -> Bool {
  var tissues = copy start, depth = from, awaited: Size? = none
  for _ in 0..from.ceil_div(climb.speed) + allowance {
    if depth == 0 { return true }

    // As in planning, the other rows are only tried once the awaited one is ready.
    level = planner.level_above(depth)
    is_still_held = awaited is some(row) and not climb.is_safe(tissues[row], depth, level, mix)
    if not is_still_held {
      awaited = tissues.find_where(held => not climb.is_safe(held, depth, level, mix))
    }

    next = if awaited is none { climb.one_second_up(depth, 0) } else { depth }
    tissue.pass_second(edit tissues, pressure.inhaled(depth, next, mix))
    depth = next
  }

  depth == 0
}

// The row of the shallowest stop, at a moment that doesn't fit.
fn shallowest_row(tissues: [Tissue], depth: Depth, mix: Mix) -> Size fails Trap {
  plan = planner.plan(tissues, depth, mix)
  shallowest = plan.stops.last() else panic("a plan with no stops fits every allowance")
  shallowest.compartment
}
