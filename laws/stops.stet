// Laws about following the stops, from a plan or a slate.

import ../ascent { Diver }
import ../model/pressure { Depth }
import ../model/quickest
import ../model/route { Plan }
import ./guide { rise_together, stay_together }

// The stops that the student is given, from the slate or from the plan, or none if it's refused.
fn stops_given(diver: Diver, is_slate: Bool) -> Plan? {
  if is_slate {
    some(diver.slate()) catch _ { none }
  } else {
    some(diver.plan()) catch _ { none }
  }
}

// A student who follows the stops reaches the surface, and no second on the way ends over a limit.
// Every such second would have changed the record (a_second_over_a_limit_is_told). The simulator
// may take the stops from a plan or a slate, and fast-forward each climb and stop or animate them.
pub fn following_the_stops_is_safe(start: Diver, is_slate: Bool, is_animated: Bool) -> Bool {
  claim succeeds and result
  claim terminates

  plan = stops_given(start, is_slate) else return true
  var diver = copy start
  for at, stop in plan.stops {
    invariant diver.is_within_limits() and diver.breach() == start.breach()
    invariant diver.depth <= start.depth and diver.mix == start.mix and diver.has_same_table(start)
    invariant diver.depth == route.depth_after(start.depth, plan.stops[..at])
    invariant every row, held in start.tissues {
      diver.tissues[row] == route.after_stops(held, start.depth, plan.stops[..at], start.mix)
    }

    prove every held in start.tissues {
      route.keeps_limit(held, start.depth, plan.stops[..at], stop.depth_mm, start.mix)
    } by {
      route.keeps_limit_up_to(held, start.depth, plan.stops, 0, start.mix, at)
    }

    prove route.keeps_limit(
      start.tissues[0],
      start.depth,
      plan.stops[..at],
      stop.depth_mm,
      start.mix,
    )
    prove stop.depth_mm <= diver.depth and diver.can_climb(stop.depth_mm)
    if is_animated {
      animate_ascent(edit diver, stop.depth_mm)
      animate_stay(edit diver, stop.seconds)
    } else {
      diver.ascend_to(stop.depth_mm)
      diver.stay(stop.seconds)
    }
  }

  if is_animated { animate_ascent(edit diver, 0) } else { diver.ascend_to(0) }
  diver.depth == 0 and diver.is_within_limits() and diver.breach() == start.breach()
}

// Animates a safe climb to a stop or to the surface. It lands on that depth, and never passes it.
fn animate_ascent(edit diver: Diver, to: Depth) {
  spec start = old diver

  proved require to == diver.depth or (to < diver.depth and to % 3000 == 0)
  proved require diver.is_within_limits() and diver.can_climb(to)

  claim succeeds and diver.depth == to and diver.is_climbing(start, to)
  claim diver.is_within_limits() and diver.breach() == start.breach()
  claim terminates

  while diver.depth_mm() > to {
    invariant diver.depth >= to and diver.is_climbing(start, to) and diver.can_climb(to)
    invariant diver.is_within_limits() and diver.breach() == start.breach()
    decreases diver.depth

    diver.move_to(diver.next_ascent_depth_mm(), 1)
  }
}

fn animate_stay(edit diver: Diver, seconds: Int) {
  spec start = old diver

  proved require seconds >= 0 and diver.is_within_limits()

  claim succeeds and diver.has_stayed(start, seconds)
  claim diver.is_within_limits() and diver.breach() == start.breach()

  for elapsed in 0..seconds {
    invariant diver.has_stayed(start, elapsed)
    invariant diver.is_within_limits() and diver.breach() == start.breach()

    diver.move_to(diver.depth_mm(), 1)
  }
}

// Following the stops is safe in a simulator that works out its own depths. It may pace each climb
// as it likes, if the student rises 0 to 150 mm in each second, and arrives when a climb at full
// speed would. `wishes` has the depth that it would like, by the stop that's ahead and the seconds
// left.
pub fn any_pace_is_safe(start: Diver, is_slate: Bool, wishes: Map<(Int, Int), Int>) -> Bool {
  claim succeeds and result
  claim terminates

  plan = stops_given(start, is_slate) else return true

  // The guide makes the trip that was planned, and never has less nitrogen than the student.
  var diver = copy start, guide = copy start
  for at, stop in plan.stops {
    invariant diver.is_within_limits() and diver.breach() == start.breach()
    invariant guide.snapshot().holds_at_least_at_same_depth(diver.snapshot())
      and guide.is_within_limits()
    invariant guide.depth == route.depth_after(start.depth, plan.stops[..at])
    invariant every row, held in start.tissues {
      guide.tissues[row] == route.after_stops(held, start.depth, plan.stops[..at], start.mix)
    }

    prove every held in start.tissues {
      route.keeps_limit(held, start.depth, plan.stops[..at], stop.depth_mm, start.mix)
    } by {
      route.keeps_limit_up_to(held, start.depth, plan.stops, 0, start.mix, at)
    }

    climb_at_own_pace(edit diver, edit guide, stop.depth_mm, wishes)
    stay_together(edit diver, edit guide, stop.seconds)
  }

  climb_at_own_pace(edit diver, edit guide, 0, wishes)
  diver.depth == 0 and diver.is_within_limits() and diver.breach() == start.breach()
}

fn climb_at_own_pace(
  edit diver: Diver,
  edit guide: Diver,
  to: Depth,
  wishes: Map<(Int, Int), Int>,
) {
  spec start = old guide

  proved require to == guide.depth or (to < guide.depth and to % 3000 == 0)
  proved require guide.snapshot().holds_at_least_at_same_depth(diver.snapshot())
    and guide.can_climb(to)
  proved require guide.is_within_limits() and diver.is_within_limits()

  claim succeeds and guide.depth == to and guide.is_climbing(start, to)
  claim guide.snapshot().holds_at_least_at_same_depth(diver.snapshot()) and guide.is_within_limits()
  claim diver.is_within_limits() and diver.breach() == (old diver).breach()
  claim terminates

  var left = (diver.depth_mm() - to).ceil_div(150)
  while left > 0 {
    // The student is never behind the guide, and is less than a second ahead.
    invariant left >= 0 and to + 150 * (left - 1) < diver.depth <= guide.depth <= to + 150 * left
    invariant to <= diver.depth and (left == 0 or to % 150 == 0)
    decreases left

    left -= 1
    wish = wishes.get((to, left)) else 0
    depth = wish.clamp(max(diver.depth_mm() - 150, to), min(diver.depth_mm(), to + 150 * left))
    rise_together(edit diver, edit guide, depth, to)
  }
}

// It's safe for a simulator to ask for a plan at every second, and wait if the first stop is at the
// present depth, or else go up. There's a plan every time, its time counts down by one, and the
// student surfaces just when the first plan said.
pub fn asking_every_second_is_safe(start: Diver) -> Bool {
  claim succeeds and result
  claim terminates

  first = start.plan() catch _ { return true }
  var diver = copy start, left = first.seconds_to_surface
  while left > 0 {
    // Each pass is one second of the quickest trip.
    invariant quickest.surfaces_in(diver.snapshot(), left)

    // No second so far has ended over a limit.
    invariant diver.is_within_limits() and diver.breach() == start.breach()

    spec before = diver.snapshot()
    proof quickest.has_one_ending(before, left)
    proof quickest.counts_down(before, left)
    proof quickest.keeps_within_limits(before)

    plan = diver.plan()
    depth = diver.depth_mm()
    if plan.seconds_to_surface != left or depth == 0 { return false }

    is_at_stop = plan.stops.first() is some(stop) and stop.depth_mm == depth
    diver.move_to(if is_at_stop { depth } else { diver.next_ascent_depth_mm() }, 1)
    prove diver.snapshot() == quickest.after_second(before)
    left -= 1
  }

  diver.depth_mm() == 0 and diver.is_within_limits() and diver.breach() == start.breach()
}
