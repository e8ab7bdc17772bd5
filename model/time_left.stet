// Works out how long a student may stay at one depth before the stops outgrow an allowance.

import ./climb
import ./fitting
import ./planner
import ./pressure { Depth, Mix }
import ./quickest
import ./route { Trap }
import ./snapshot { Snapshot }
import ./tissue { Tissue }

pub const max_allowance = 24 * 60 * 60

// The most that a plan's stops may add up to, in seconds.
pub type Allowance = Int where 0 <= it <= max_allowance

// How many seconds ahead to look.
const day = 24 * 60 * 60

pub data Countdown {
  // Now and every second up to this one fits, and the next doesn't. 0 means leave now.
  seconds: Int,
  // The row responsible one second later: that of the plan's shallowest stop, or of the trap.
  compartment: Size,
}

// A moment fits if the student has a plan then, whose stops add up to no more than the allowance.
pub type TimeLeft =
  | countdown(Countdown)
  // Every second through 86,400 fits.
  | day_or_more
  // The present plan exceeds the allowance. The number is the row of its shallowest stop.
  | already_over(Size)

// The most items that a list can have in running code. A Snapshot's list has no such bound, so a
// claim has to state it before passing the list to planner.plan. It excludes no real table.
const max_list_size = 1 << 48

// Whether planning names this row, for its shallowest stop or for its trap.
pub spec fn blames(student: Snapshot, row: Int) -> Bool {
  student.tissues.size <= max_list_size
    and ((planner.plan(student.tissues, student.depth, student.mix) returns plan
        and plan.stops.last()?.compartment == row)
      or (planner.plan(student.tissues, student.depth, student.mix) fails trap
        and trap.compartment == row))
}

pub spec fn TimeLeft.is_right(self, student: Snapshot, allowance: Int) -> Bool {
  match self {
    :countdown(left) => 0 <= left.seconds < 86_400
      and fitting.fits_through(student, allowance, left.seconds)
      and not fitting.fits(student.after_stay(left.seconds + 1), allowance)
      and blames(student.after_stay(left.seconds + 1), left.compartment)
    :day_or_more => fitting.fits_through(student, allowance, 86_400)
    :already_over(row) => not fitting.fits(student, allowance) and blames(student, row)
  }
}

pub fn find(start: [Tissue], depth: Depth, mix: Mix, allowance: Allowance) -> TimeLeft fails Trap {
  spec student = Snapshot { tissues: start, depth, mix }

  claim if succeeds { result.is_right(student, allowance) }
  claim if fitting.fits(student, allowance) { succeeds }
  claim if succeeds and result is :already_over(_) { planner.plan(start, depth, mix) succeeds }
  claim if fails trap {
    planner.plan(start, depth, mix) fails given and given == trap
  }

  claim terminates

  prove student.after_stay(0) == student
  if not fits(start, depth, mix, allowance) {
    return :already_over(shallowest_row(start, depth, mix))
  }

  // Trying every second would be too slow. Nor can the day be bisected, since the stops may grow
  // and then shrink, as some rows fill and others empty. So this goes in strides, and tries the
  // most that each row holds during one. If that fits, so does every second of the stride.
  inhaled = pressure.inhaled(depth, depth, mix)
  var tissues = copy start, seconds = 0, stride = 1
  while seconds < day {
    invariant 0 <= seconds <= day and (seconds == day or 1 <= stride <= day - seconds)
    invariant Snapshot { tissues, depth, mix } == student.after_stay(seconds)
    invariant fitting.fits_through(student, allowance, seconds)
    decreases (day - seconds, stride)

    later = tissues.map(held => held.after_seconds(inhaled, stride))
    fullest =
      List.filled_by(tissues.size, row => fuller(tissues[row].after_second(inhaled), later[row]))

    prove Snapshot { tissues: later, depth, mix } == student.after_stay(seconds + stride) by {
      snapshot.stays_add_up(student, seconds, stride)
    }

    if fits(fullest, depth, mix, allowance) {
      proof fits_between(
        student,
        Snapshot { tissues: fullest, depth, mix },
        allowance,
        seconds + 1,
        seconds + stride,
      )
      tissues = later
      seconds += stride
      stride = min(2 * stride, day - seconds)
    } else if stride > 1 {
      stride /= 2
    } else {
      prove fullest == later
      compartment = shallowest_row(later, depth, mix) catch trap { trap.compartment }
      return :countdown(Countdown { seconds, compartment })
    }
  }

  :day_or_more
}

// If something fits that holds as much as both ends of a stride, so does every second in it.
proof fn fits_between(student: Snapshot, fullest: Snapshot, allowance: Int, first: Int, last: Int) {
  require 0 <= first <= last, fullest.depth == student.depth, fitting.fits(fullest, allowance)
  require fullest.holds_at_least(student.after_stay(first))
  require fullest.holds_at_least(student.after_stay(last))

  claim every stayed in first..=last { fitting.fits(student.after_stay(stayed), allowance) } by {
    inhaled = pressure.inhaled(student.depth, student.depth, student.mix)
    prove every row, held in student.tissues {
      fullest.tissues[row].holds_at_least(held.after_stay(inhaled, stayed))
    } by {
      tissue.stay_goes_one_way(held, inhaled, first, stayed)
      tissue.stay_goes_one_way(held, inhaled, stayed, last)
    }

    fitting.less_fits_too(fullest, student.after_stay(stayed), allowance)
  }
}

fn fuller(a: Tissue, b: Tissue) -> Tissue {
  if a.nitrogen >= b.nitrogen { a } else { b }
}

// Whether there's a plan within the allowance. This only rehearses as much of the trip as that
// allows, since a whole plan that's well past it can have days of stops.
fn fits(start: [Tissue], from: Depth, mix: Mix, allowance: Allowance) -> Bool {
  spec student = Snapshot { tissues: start, depth: from, mix }

  claim result == fitting.fits(student, allowance)

  allowed = from.ceil_div(climb.speed) + allowance
  var tissues = copy start, depth = from, awaited: Size? = none
  for elapsed in 0..allowed {
    // Each pass is one second of the quickest trip.
    invariant Snapshot { tissues, depth, mix } == quickest.after(student, elapsed)

    if depth == 0 {
      proof quickest.stays_surfaced(student, elapsed, allowed)
      return true
    }

    // As in planning, the other rows are only tried once the awaited one is ready.
    level = route.level_above(depth)
    is_still_held = awaited is some(row) and not climb.is_safe(tissues[row], depth, level, mix)
    if not is_still_held {
      awaited = tissues.find_where(held => not climb.is_safe(held, depth, level, mix))
    }

    spec before = Snapshot { tissues, depth, mix }
    prove (awaited is not none) == quickest.has_to_wait(before)
    next = if awaited is none { climb.one_second_up(depth, 0) } else { depth }
    tissue.pass_second(edit tissues, pressure.inhaled(depth, next, mix))
    depth = next
  }

  depth == 0
}

// The row of the shallowest stop, at a moment that doesn't fit.
fn shallowest_row(tissues: [Tissue], depth: Depth, mix: Mix) -> Size fails Trap {
  spec student = Snapshot { tissues, depth, mix }

  proved require any allowance: Allowance { not fitting.fits(student, allowance) }

  claim if succeeds { blames(student, result) }

  plan = planner.plan(tissues, depth, mix)

  // This rules out the panic below.
  prove not plan.stops.is_empty() by {
    prove every allowance: Allowance {
      if plan.stops.is_empty() { fitting.fits(student, allowance) }
    } by {
      fitting.trip_decides(student, plan.seconds_to_surface, allowance)
    }
  }

  shallowest = plan.stops.last() else panic("a plan with no stops fits every allowance")
  shallowest.compartment
}
