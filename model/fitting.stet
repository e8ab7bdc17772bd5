// What it means for a moment to fit an allowance of stops, and why less nitrogen fits too. None of
// it is built.

import ./climb
import ./pressure
import ./quickest { Seconds }
import ./route { Trap }
import ./snapshot { Snapshot }
import ./tissue

// Whether the quickest student surfaces within the time of the climb and the allowance.
pub spec fn fits(student: Snapshot, allowance: Int) -> Bool {
  quickest.after(student, student.depth.ceil_div(150) + allowance).depth == 0
}

// Whether now and every second of a stay fits.
pub spec fn fits_through(student: Snapshot, allowance: Int, seconds: Int) -> Bool {
  every stayed in 0..=seconds { fits(student.after_stay(stayed), allowance) }
}

// A moment with a plan fits exactly when its waits are within the allowance.
pub proof fn trip_decides(student: Snapshot, seconds: Int, allowance: Int) {
  spec allowed = student.depth.ceil_div(150) + allowance

  require quickest.surfaces_in(student, seconds), allowance >= 0

  claim fits(student, allowance) == (seconds <= allowed)

  if seconds <= allowed {
    quickest.stays_surfaced(student, seconds, allowed)
  } else if fits(student, allowance) {
    quickest.stays_surfaced(student, allowed, seconds - 1)
  }
}

pub proof fn trap_never_fits(student: Snapshot, trap: Trap, allowance: Int) {
  require quickest.ends_in(student, trap), allowance >= 0
  claim not fits(student, allowance)

  allowed = student.depth.ceil_div(150) + allowance
  if fits(student, allowance) {
    prove every from: Seconds { not quickest.is_held_from(student, trap, from) } by {
      later = Seconds { count: max(from.count, allowed) }
      quickest.stays_surfaced(student, allowed, later.count)
    }
  }
}

// A student who could climb all the way up never waits.
pub proof fn direct_climb_fits(student: Snapshot) {
  require every held in student.tissues { climb.keeps_limit(held, student.depth, 0, student.mix) }
  decreases student.depth
  claim fits(student, 0)

  if student.depth > 0 {
    prove every held in student.tissues { quickest.is_ready(student, held) } by {
      climb.splits(held, student.depth, route.level_above(student.depth), 0, student.mix)
    }

    direct_climb_fits(quickest.after_second(student))
    quickest.adds_up(student, 1, student.depth.ceil_div(150) - 1)
  }
}

// Whether one student has surfaced, or else is no deeper than the other on the same climb, and has
// no more nitrogen in any row.
spec fn is_ahead(less: Snapshot, more: Snapshot) -> Bool {
  less.depth == 0
    or (more.holds_at_least(less)
      and (less.depth == more.depth or (less.depth < more.depth and less.depth % 150 == 0)))
}

// At one depth, the student with less can go up whenever the other can. One who's shallower can't
// be passed in a second, and breathes less nitrogen.
proof fn keeps_ahead(less: Snapshot, more: Snapshot) {
  require is_ahead(less, more)
  claim is_ahead(quickest.after_second(less), quickest.after_second(more))

  if less.depth > 0 {
    if less.depth == more.depth and not quickest.has_to_wait(more) {
      level = route.level_above(less.depth)
      prove every row, held in less.tissues { quickest.is_ready(less, held) } by {
        climb.less_is_no_worse(more.tissues[row], held, less.depth, level, less.mix)
      }
    }

    richer = pressure.inhaled(more.depth, quickest.after_second(more).depth, more.mix)
    leaner = pressure.inhaled(less.depth, quickest.after_second(less).depth, less.mix)
    prove leaner <= richer
    prove every row, held in more.tissues {
      held.after_second(richer).holds_at_least(less.tissues[row].after_second(leaner))
    } by {
      tissue.second_keeps_order(held, less.tissues[row], richer)
    }
  }
}

proof fn stays_ahead(less: Snapshot, more: Snapshot, seconds: Int) {
  require is_ahead(less, more)
  decreases max(seconds, 0)
  claim is_ahead(quickest.after(less, seconds), quickest.after(more, seconds))

  if seconds > 0 {
    stays_ahead(less, more, seconds - 1)
    keeps_ahead(quickest.after(less, seconds - 1), quickest.after(more, seconds - 1))
  }
}

// Less nitrogen never makes the stops add up to more.
pub proof fn less_fits_too(more: Snapshot, less: Snapshot, allowance: Int) {
  require more.depth == less.depth, more.holds_at_least(less), fits(more, allowance)
  claim fits(less, allowance)

  stays_ahead(less, more, less.depth.ceil_div(150) + allowance)
}
