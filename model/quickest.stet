// The student who decides afresh at every second: go up if the climb to the next level is safe, and
// otherwise wait. The planner's claims say that a plan is this student's trip. None of it is built.

import ./climb
import ./pressure
import ./route { Trap }
import ./snapshot { Snapshot }
import ./tissue { Tissue }

// Whether one of a student's tissues could make the climb to the next level.
pub spec fn is_ready(student: Snapshot, held: Tissue) -> Bool {
  climb.keeps_limit(held, student.depth, route.level_above(student.depth), student.mix)
}

pub spec fn has_to_wait(student: Snapshot) -> Bool {
  any held in student.tissues { not is_ready(student, held) }
}

// Time stops at the surface, since the trip is over.
pub spec fn after_second(student: Snapshot) -> Snapshot {
  if student.depth == 0 { return student }
  to = if has_to_wait(student) { student.depth } else { climb.one_second_up(student.depth, 0) }
  student.after_second(to)
}

pub spec fn after(student: Snapshot, seconds: Int) -> Snapshot {
  if seconds <= 0 { student } else { after_second(after(student, seconds - 1)) }
}

// Whether the student is at `later` after that many seconds, and hasn't surfaced before then.
pub spec fn reaches(student: Snapshot, later: Snapshot, seconds: Int) -> Bool {
  seconds >= 0
    and after(student, seconds) == later
    and (seconds == 0 or after(student, seconds - 1).depth > 0)
}

// Whether the trip to the surface takes exactly this long.
pub spec fn surfaces_in(student: Snapshot, seconds: Int) -> Bool {
  reaches(student, after(student, seconds), seconds) and after(student, seconds).depth == 0
}

// A number of seconds with no upper limit.
pub spec data Seconds { count: Int }

// Whether the student is at the trap's depth, and its row isn't ready to leave.
pub spec fn is_held(student: Snapshot, trap: Trap) -> Bool {
  student.depth == trap.depth_mm
    and student.depth > 0
    and trap.compartment < student.tissues.size
    and not is_ready(student, student.tissues[trap.compartment])
}

// Whether the student is held at every second from some time on.
pub spec fn ends_in(student: Snapshot, trap: Trap) -> Bool {
  any from: Seconds { is_held_from(student, trap, from) }
}

pub spec fn is_held_from(student: Snapshot, trap: Trap, from: Seconds) -> Bool {
  from.count >= 0 and every later: Seconds {
    if later.count >= from.count { is_held(after(student, later.count), trap) }
  }
}

// Whether the student is held by a row that wouldn't be ready even once it had settled.
pub spec fn is_stuck(student: Snapshot, trap: Trap) -> Bool {
  inhaled = pressure.inhaled(student.depth, student.depth, student.mix)
  is_held(student, trap)
    and not is_ready(student, student.tissues[trap.compartment].with_nitrogen(inhaled))
}

// Waiting never takes such a row below both what it has and what it breathes, so it never gets
// ready.
proof fn stays_stuck(student: Snapshot, trap: Trap, at: Int, later: Int) {
  require 0 <= at <= later, is_stuck(after(student, at), trap)
  decreases later
  claim is_stuck(after(student, later), trap)

  if at < later {
    stays_stuck(student, trap, at, later - 1)
    before = after(student, later - 1)
    held = before.tissues[trap.compartment]
    inhaled = pressure.inhaled(before.depth, before.depth, before.mix)
    climb.less_is_no_worse(
      held.after_second(inhaled),
      held.with_nitrogen(min(held.nitrogen, inhaled)),
      before.depth,
      route.level_above(before.depth),
      before.mix,
    )
  }
}

pub proof fn stuck_is_for_good(student: Snapshot, trap: Trap, at: Int) {
  require at >= 0, is_stuck(after(student, at), trap)
  claim ends_in(student, trap)

  prove every later: Seconds {
    if later.count >= at { is_held(after(student, later.count), trap) }
  } by {
    stays_stuck(student, trap, at, later.count)
  }

  prove is_held_from(student, trap, Seconds { count: at })
}

pub proof fn adds_up(student: Snapshot, first: Int, second: Int) {
  require first >= 0, second >= 0
  claim after(after(student, first), second) == after(student, first + second)
}

pub proof fn joins(student: Snapshot, middle: Snapshot, end: Snapshot, first: Int, second: Int) {
  require reaches(student, middle, first), reaches(middle, end, second)
  claim reaches(student, end, first + second)

  adds_up(student, first, second)
}

// Any trap that lies ahead of the student later on lay ahead from the start.
pub proof fn traps_lay_ahead(student: Snapshot, elapsed: Int) {
  require elapsed >= 0

  claim every trap: Trap {
    if ends_in(after(student, elapsed), trap) { ends_in(student, trap) }
  } by {
    ends_the_same(student, elapsed, trap)
  }
}

proof fn ends_the_same(student: Snapshot, elapsed: Int, trap: Trap) {
  spec midway = after(student, elapsed)

  require elapsed >= 0, ends_in(midway, trap)

  claim ends_in(student, trap)

  prove every from: Seconds {
    if is_held_from(midway, trap, from) {
      is_held_from(student, trap, Seconds { count: elapsed + from.count })
    }
  } by {
    prove every later: Seconds {
      if later.count >= elapsed + from.count { is_held(after(student, later.count), trap) }
    } by {
      rest = Seconds { count: later.count - elapsed }
      adds_up(student, elapsed, rest.count)
    }
  }
}

pub proof fn stays_surfaced(student: Snapshot, at: Int, later: Int) {
  require 0 <= at <= later, after(student, at).depth == 0
  claim after(student, later).depth == 0
}

// A trip that surfaces has no other length, and no trap.
pub proof fn has_one_ending(student: Snapshot, seconds: Int) {
  require surfaces_in(student, seconds)

  claim every other: Int {
    if surfaces_in(student, other) { other == seconds }
  } by {
    if other < seconds { stays_surfaced(student, other, seconds - 1) }
    if other > seconds { stays_surfaced(student, seconds, other - 1) }
  }

  claim every trap: Trap { not ends_in(student, trap) } by {
    prove every from: Seconds { not is_held_from(student, trap, from) } by {
      later = Seconds { count: max(from.count, seconds) }
      stays_surfaced(student, seconds, later.count)
    }
  }
}

pub proof fn counts_down(student: Snapshot, seconds: Int) {
  require seconds > 0, surfaces_in(student, seconds)
  claim student.depth > 0 and surfaces_in(after_second(student), seconds - 1)

  adds_up(student, 1, seconds - 1)
}

// A wait can't break a limit, and this student only climbs when that's safe.
pub proof fn keeps_within_limits(student: Snapshot) {
  require student.is_within_limits()
  claim after_second(student).is_within_limits()
}
