// Laws about several calls. Each is a function that makes the calls that a simulator would, and
// nothing here is built into the library.

import ./ascent { Diver }
import ./model/climb
import ./model/fitting
import ./model/next_dive { NextDive }
import ./model/pressure { Depth, Move, MoveSeconds }
import ./model/quickest
import ./model/route { Plan }
import ./model/snapshot
import ./model/time_left { Allowance }
import ./model/tissue

// The stops that the student is given, from the slate or from the plan, or none if it's refused.
fn stops_given(diver: Diver, is_slate: Bool) -> Plan? {
  if is_slate {
    some(diver.slate()) catch _ { none }
  } else {
    some(diver.plan()) catch _ { none }
  }
}

// A student who follows the stops reaches the surface, and no second on the way ends over a limit.
// Every such second would have changed the record (a_second_over_a_limit_is_told). The simulator
// may take the stops from a plan or a slate, and fast-forward each climb and stop or animate them.
pub fn following_the_stops_is_safe(start: Diver, is_slate: Bool, is_animated: Bool) -> Bool {
  claim succeeds and result
  claim terminates

  plan = stops_given(start, is_slate) else return true
  var diver = copy start
  for at, stop in plan.stops {
    invariant diver.is_within_limits() and diver.breach() == start.breach()
    invariant diver.depth <= start.depth and diver.mix == start.mix and diver.has_same_table(start)
    invariant diver.depth == route.depth_after(start.depth, plan.stops[..at])
    invariant every row, held in start.tissues {
      diver.tissues[row] == route.after_stops(held, start.depth, plan.stops[..at], start.mix)
    }

    prove every held in start.tissues {
      route.keeps_limit(held, start.depth, plan.stops[..at], stop.depth_mm, start.mix)
    } by {
      route.keeps_limit_up_to(held, start.depth, plan.stops, 0, start.mix, at)
    }

    prove route.keeps_limit(
      start.tissues[0],
      start.depth,
      plan.stops[..at],
      stop.depth_mm,
      start.mix,
    )
    prove stop.depth_mm <= diver.depth and diver.can_climb(stop.depth_mm)
    if is_animated {
      animate_ascent(edit diver, stop.depth_mm)
      animate_stay(edit diver, stop.seconds)
    } else {
      diver.ascend_to(stop.depth_mm)
      diver.stay(stop.seconds)
    }
  }

  if is_animated { animate_ascent(edit diver, 0) } else { diver.ascend_to(0) }
  diver.depth == 0 and diver.is_within_limits() and diver.breach() == start.breach()
}

// Animates a safe climb to a stop or to the surface. It lands on that depth, and never passes it.
fn animate_ascent(edit diver: Diver, to: Depth) {
  spec start = old diver

  proved require to == diver.depth or (to < diver.depth and to % 3000 == 0)
  proved require diver.is_within_limits() and diver.can_climb(to)

  claim succeeds and diver.depth == to and diver.is_climbing(start, to)
  claim diver.is_within_limits() and diver.breach() == start.breach()
  claim terminates

  while diver.depth_mm() > to {
    invariant diver.depth >= to and diver.is_climbing(start, to) and diver.can_climb(to)
    invariant diver.is_within_limits() and diver.breach() == start.breach()
    decreases diver.depth

    diver.move_to(diver.next_ascent_depth_mm(), 1)
  }
}

fn animate_stay(edit diver: Diver, seconds: Int) {
  spec start = old diver

  proved require seconds >= 0 and diver.is_within_limits()

  claim succeeds and diver.has_stayed(start, seconds)
  claim diver.is_within_limits() and diver.breach() == start.breach()

  for elapsed in 0..seconds {
    invariant diver.has_stayed(start, elapsed)
    invariant diver.is_within_limits() and diver.breach() == start.breach()

    diver.move_to(diver.depth_mm(), 1)
  }
}

// So it is for a simulator that works out its own depths. It may pace each climb as it likes, if
// the student rises 0 to 150 mm in each second, and arrives when a climb at full speed would.
// `wishes` has the depth that it would like, by the stop that's ahead and the seconds left.
pub fn any_pace_is_safe(start: Diver, is_slate: Bool, wishes: Map<(Int, Int), Int>) -> Bool {
  claim succeeds and result
  claim terminates

  plan = stops_given(start, is_slate) else return true

  // The guide makes the trip that was planned, and never has less nitrogen than the student.
  var diver = copy start, guide = copy start
  for at, stop in plan.stops {
    invariant diver.is_within_limits() and diver.breach() == start.breach()
    invariant carries_more(guide, diver) and guide.is_within_limits()
    invariant guide.depth == route.depth_after(start.depth, plan.stops[..at])
    invariant every row, held in start.tissues {
      guide.tissues[row] == route.after_stops(held, start.depth, plan.stops[..at], start.mix)
    }

    prove every held in start.tissues {
      route.keeps_limit(held, start.depth, plan.stops[..at], stop.depth_mm, start.mix)
    } by {
      route.keeps_limit_up_to(held, start.depth, plan.stops, 0, start.mix, at)
    }

    climb_at_own_pace(edit diver, edit guide, stop.depth_mm, wishes)
    stay_together(edit diver, edit guide, stop.seconds)
  }

  climb_at_own_pace(edit diver, edit guide, 0, wishes)
  diver.depth == 0 and diver.is_within_limits() and diver.breach() == start.breach()
}

fn climb_at_own_pace(
  edit diver: Diver,
  edit guide: Diver,
  to: Depth,
  wishes: Map<(Int, Int), Int>,
) {
  spec start = old guide

  proved require to == guide.depth or (to < guide.depth and to % 3000 == 0)
  proved require carries_more(guide, diver) and guide.can_climb(to)
  proved require guide.is_within_limits() and diver.is_within_limits()

  claim succeeds and guide.depth == to and guide.is_climbing(start, to)
  claim carries_more(guide, diver) and guide.is_within_limits()
  claim diver.is_within_limits() and diver.breach() == (old diver).breach()
  claim terminates

  var left = (diver.depth_mm() - to).ceil_div(150)
  while left > 0 {
    // The student is never behind the guide, and is less than a second ahead.
    invariant left >= 0 and to + 150 * (left - 1) < diver.depth <= guide.depth <= to + 150 * left
    invariant to <= diver.depth and (left == 0 or to % 150 == 0)
    decreases left

    left -= 1
    wish = wishes.get((to, left)) else 0
    depth = wish.clamp(max(diver.depth_mm() - 150, to), min(diver.depth_mm(), to + 150 * left))
    rise_together(edit diver, edit guide, depth, to)
  }
}

// One second of the guide's climb to `to`, in which the student rises to `depth`. That's no deeper
// than the guide gets, and at most a second ahead.
fn rise_together(edit diver: Diver, edit guide: Diver, depth: Depth, to: Depth) {
  spec start = old guide
  spec reached = climb.one_second_up(start.depth, to)

  proved require to < diver.depth <= guide.depth
  proved require climb.one_second_up(reached, to) <= depth <= reached
  proved require holds_more(guide, diver) and guide.can_climb(to)

  claim succeeds and diver.depth == depth and guide.depth == reached
  claim guide.is_climbing(start, to) and guide.can_climb(to) and guide.is_within_limits()
  claim holds_more(guide, diver)
  claim diver.is_within_limits() and diver.breach() == (old diver).breach()
  claim terminates

  next = max(guide.next_ascent_depth_mm(), to)

  spec more = pressure.inhaled(guide.depth, next, guide.mix)
  spec less = pressure.inhaled(diver.depth, depth, diver.mix)
  prove less <= more
  prove every row, held in guide.tissues {
    held.after_second(more).holds_at_least(diver.tissues[row].after_second(less))
  } by {
    // The guide starts with at least as much nitrogen.
    tissue.second_keeps_order(held, diver.tissues[row], more)

    // The guide also breathes at least as much.
    tissue.more_inhaled_is_more_held(diver.tissues[row], more, less)
  }

  guide.move_to(next, 1)

  // The guide is ready for where the student is about to be.
  prove guide.depth == next and guide.can_climb(to) and guide.is_within_limits()
  prove depth >= climb.one_second_up(guide.depth, to)
  prove every held in guide.tissues { held.tolerates(climb.one_second_up(guide.depth, to)) }
  prove every held in guide.tissues { held.tolerates(depth) }

  diver.move_to(depth, 1)
}

fn stay_together(edit diver: Diver, edit guide: Diver, seconds: Int) {
  spec start = old guide

  proved require seconds >= 0 and carries_more(guide, diver)
  proved require guide.is_within_limits() and diver.is_within_limits()

  claim succeeds and guide.has_stayed(start, seconds)
  claim carries_more(guide, diver) and guide.is_within_limits()
  claim diver.is_within_limits() and diver.breach() == (old diver).breach()

  spec inhaled = pressure.inhaled(guide.depth, guide.depth, guide.mix)
  prove every row, held in guide.tissues {
    held.after_stay(inhaled, seconds)
      .holds_at_least(diver.tissues[row].after_stay(inhaled, seconds))
  } by {
    tissue.stay_keeps_order(held, diver.tissues[row], inhaled, seconds)
  }

  diver.stay(seconds)
  guide.stay(seconds)
}

// So it is for a simulator that asks for a plan at every second, and waits if the first stop is at
// the present depth, or else goes up. There's a plan every time, its time counts down by one, and
// the student surfaces just when the first plan said.
pub fn asking_every_second_is_safe(start: Diver) -> Bool {
  claim succeeds and result
  claim terminates

  first = start.plan() catch _ { return true }
  var diver = copy start, left = first.seconds_to_surface
  while left > 0 {
    // Each pass is one second of the quickest trip.
    invariant quickest.surfaces_in(diver.snapshot(), left)

    // No second so far has ended over a limit.
    invariant diver.is_within_limits() and diver.breach() == start.breach()

    spec before = diver.snapshot()
    proof quickest.has_one_ending(before, left)
    proof quickest.counts_down(before, left)
    proof quickest.keeps_within_limits(before)

    plan = diver.plan()
    depth = diver.depth_mm()
    if plan.seconds_to_surface != left or depth == 0 { return false }

    is_at_stop = plan.stops.first() is some(stop) and stop.depth_mm == depth
    diver.move_to(if is_at_stop { depth } else { diver.next_ascent_depth_mm() }, 1)
    prove diver.snapshot() == quickest.after_second(before)
    left -= 1
  }

  diver.depth_mm() == 0 and diver.is_within_limits() and diver.breach() == start.breach()
}

// A student who follows the slate surfaces after just the time that it shows.
pub fn slate_takes_the_time_shown(start: Diver) -> Bool {
  claim succeeds and result
  claim terminates

  slate = start.slate() catch _ { return true }
  var diver = copy start, elapsed = 0
  for at, stop in slate.stops {
    invariant diver.depth == route.depth_after(start.depth, slate.stops[..at])
    invariant elapsed + diver.depth.ceil_div(150)
      == start.depth.ceil_div(150) + slate.stops[..at].sum(made => made.seconds)

    elapsed += timed_ascent(edit diver, stop.depth_mm)
    diver.stay(stop.seconds)
    elapsed += stop.seconds
  }

  elapsed += timed_ascent(edit diver, 0)
  diver.depth_mm() == 0 and elapsed == slate.seconds_to_surface
}

// Climbs a second at a time, as Diver.ascend_to does (ascent_is_exact), and counts the seconds.
fn timed_ascent(edit diver: Diver, to: Depth) -> Int {
  spec from = (old diver).depth

  proved require to == diver.depth or (to < diver.depth and to % 3000 == 0)

  claim succeeds and diver.depth == to and result == from.ceil_div(150) - to.ceil_div(150)
  claim terminates

  var seconds = 0
  while diver.depth_mm() > to {
    decreases diver.depth

    diver.move_to(diver.next_ascent_depth_mm(), 1)
    seconds += 1
  }

  seconds
}

// One move gives exactly the loading and the record of playing it second by second. It may be a
// stay.
pub fn fast_forward_is_exact(start: Diver, to: Depth, seconds: MoveSeconds) -> Bool {
  claim succeeds and result

  var fast = copy start, slow = copy start
  fast.move_to(to, seconds)

  move = Move { from: start.depth, to, seconds }
  for elapsed in 0..seconds {
    invariant slow.watcher()
      == if to == start.depth {
        start.watcher().after_stay(elapsed)
      } else {
        start.watcher().after_move(move, elapsed)
      }

    slow.move_to(move.depth_at(elapsed + 1), 1)
  }

  fast == slow
}

// So does a stay or a surface break of any length.
pub fn long_stay_is_exact(start: Diver, seconds: Int) -> Bool {
  require seconds >= 0
  claim succeeds and result

  var fast = copy start, slow = copy start
  fast.stay(seconds)
  for elapsed in 0..seconds {
    invariant slow.depth == start.depth and slow.watcher() == start.watcher().after_stay(elapsed)

    slow.stay(1)
  }

  fast == slow
}

// So does an ascent to any depth, when it's animated with Diver.next_ascent_depth_mm.
pub fn ascent_is_exact(start: Diver, to: Depth) -> Bool {
  require to <= start.depth
  claim succeeds and result
  claim terminates

  var fast = copy start, slow = copy start
  fast.ascend_to(to)
  while slow.depth_mm() > to {
    invariant slow.watcher().after_climb(to) == fast.watcher()
    decreases slow.depth

    slow.move_to(max(slow.next_ascent_depth_mm(), to), 1)
  }

  fast == slow
}

// Whether the simulator's graph shows some compartment over its limit.
fn shows_too_much(diver: Diver) -> Bool {
  claim result == not diver.is_within_limits()

  for row in 0..diver.tissues.size {
    if diver.loading(row) is some(shown) and shown.nitrogen_microbar > shown.limit_microbar {
      return true
    }
  }

  false
}

fn seconds_recorded(diver: Diver) -> Int { diver.breach()?.seconds else 0 }

// A student is told of a second exactly when the graph shows it over a limit, and the record's
// worst moment is then at least as bad. By the three laws above, that holds in a fast-forward too.
pub fn a_second_over_a_limit_is_told(start: Diver, to: Depth) -> Bool {
  claim succeeds and result

  var diver = copy start
  diver.move_to(to, 1)
  if not shows_too_much(diver) { return diver.breach() == start.breach() }

  told = diver.breach() else return false
  told.seconds == seconds_recorded(start) + 1
    and told.ceiling.depth_mm - told.depth_mm >= diver.ceiling().depth_mm - to
    and diver.ceiling().depth_mm > to
}

// A student is above the ceiling exactly when the graph shows a compartment over its limit.
pub fn above_the_ceiling_is_over_a_limit(diver: Diver) -> Bool {
  claim result

  (diver.depth_mm() < diver.ceiling().depth_mm) == shows_too_much(diver)
}

// A student within the limits can go straight up to the ceiling, or part of the way, and stay
// there. No second ends over a limit, whether or not the climb is animated (ascent_is_exact).
pub fn going_up_to_the_ceiling_is_safe(start: Diver, to: Depth, stayed: Int) -> Bool {
  require start.ceiling().depth_mm <= to <= start.depth, stayed >= 0
  claim succeeds and result

  var diver = copy start
  diver.ascend_to(to)
  diver.stay(stayed)
  diver.depth_mm() == to and diver.is_within_limits() and diver.breach() == start.breach()
}

// So it is for a simulator that works out its own depths, and rises a full 150 mm in each second
// until it gets there.
pub fn full_speed_to_the_ceiling_is_safe(start: Diver, to: Depth) -> Bool {
  require start.ceiling().depth_mm <= to <= start.depth
  claim succeeds and result
  claim terminates

  // The guide climbs as Diver.ascend_to does, and never has less nitrogen than the student.
  var diver = copy start, guide = copy start
  while diver.depth_mm() > to {
    invariant diver.is_within_limits() and diver.breach() == start.breach()

    // The student is never behind the guide, and is less than a second ahead.
    invariant to <= diver.depth <= guide.depth
      and diver.depth.ceil_div(150) == guide.depth.ceil_div(150)
    decreases diver.depth

    depth = max(diver.depth_mm() - 150, to)
    rise_together(edit diver, edit guide, depth, to)
  }

  diver.depth_mm() == to and diver.is_within_limits() and diver.breach() == start.breach()
}

// A surface break gives each compartment that many seconds of air, and does nothing else. Whatever
// is in the tank, it can't take a compartment below what air would leave.
pub fn surface_break_only_breathes_air(start: Diver, seconds: Int) -> Diver {
  require start.depth == 0, seconds >= 0

  spec air = 790 * pressure.picobars_per_millibar

  claim succeeds and result.tissues.size == start.tissues.size
  claim succeeds and every row, held in start.tissues {
    result.tissues[row] == held.after_stay(air, seconds)
      and result.tissues[row].nitrogen >= min(held.nitrogen, air)
  }

  var diver = copy start
  diver.stay(seconds)
  diver
}

// Whether two students have the same table and mix, and the first has at least as much nitrogen in
// every compartment.
pub spec fn holds_more(more: Diver, less: Diver) -> Bool {
  more.mix == less.mix
    and more.tissues.size == less.tissues.size
    and every row, held in more.tissues { held.holds_at_least(less.tissues[row]) }
}

// The same, for two at one depth.
pub spec fn carries_more(more: Diver, less: Diver) -> Bool {
  more.depth == less.depth and holds_more(more, less)
}

// Leftover nitrogen never counts in a student's favor. Through each second of the same dive, the
// one who began with more still has at least as much, and a ceiling that's at least as deep.
pub fn leftover_nitrogen_never_helps(edit repeat: Diver, edit fresh: Diver, to: Depth) {
  proved require carries_more(repeat, fresh)

  claim succeeds and carries_more(repeat, fresh)
  claim repeat.snapshot() == (old repeat).snapshot().after_second(to)
  claim repeat.ceiling().depth_mm >= fresh.ceiling().depth_mm

  spec inhaled = pressure.inhaled(fresh.depth, to, fresh.mix)
  prove every row, held in repeat.tissues {
    held.after_second(inhaled).holds_at_least(fresh.tissues[row].after_second(inhaled))
  }

  repeat.move_to(to, 1)
  fresh.move_to(to, 1)

  // The fuller student's ceiling is allowed for the other too.
  spec ceiling = repeat.ceiling().depth_mm
  prove every row, held in fresh.tissues { climb.allows(held, to, ceiling, fresh.mix) } by {
    climb.less_is_no_worse(repeat.tissues[row], held, to, ceiling, fresh.mix)
  }
}

// Whether the simulator is given a plan whose stops add up to no more than the allowance.
fn has_plan_within(diver: Diver, allowance: Allowance) -> Bool {
  claim result == (diver.is_within_limits() and fitting.fits(diver.snapshot(), allowance))

  plan = diver.plan() catch reason {
    if reason is :trapped(trap) {
      proof fitting.trap_never_fits(diver.snapshot(), trap, allowance)
    }

    return false
  }

  proof fitting.trip_decides(diver.snapshot(), plan.seconds_to_surface, allowance)
  plan.stops.sum(stop => stop.seconds) <= allowance
}

fn after_staying(start: Diver, seconds: Int) -> Diver {
  require seconds >= 0

  claim succeeds and result.snapshot() == start.snapshot().after_stay(seconds)
  claim if start.is_within_limits() { succeeds and result.is_within_limits() }

  var diver = start.copy()
  diver.stay(seconds)
  diver
}

// A student who leaves at any second within the time left has a plan within the allowance. One who
// stays a second more than a number that was shown doesn't, and nor does one who's already over.
pub fn time_left_is_exact(start: Diver, allowance: Allowance, stayed: Int) -> Bool {
  require stayed >= 0
  claim succeeds and result

  shown = start.time_left(allowance) catch _ { return not has_plan_within(start, allowance) }
  fits = has_plan_within(after_staying(start, stayed), allowance)
  match shown {
    :countdown(left) => stayed > left.seconds + 1 or fits == (stayed <= left.seconds)
    :day_or_more => stayed > 86_400 or fits
    :already_over(_) => not has_plan_within(start, allowance)
  }
}

// A number that was shown goes down by just the seconds that the student stays.
pub fn time_left_counts_down(start: Diver, allowance: Allowance, stayed: Int) -> Bool {
  claim succeeds and result

  shown = start.time_left(allowance) catch _ { return true }
  :countdown(first) = shown else return true
  if not 0 <= stayed <= first.seconds { return true }

  diver = after_staying(start, stayed)
  left = first.seconds - stayed
  prove every more in 0..=left { fitting.fits(diver.snapshot().after_stay(more), allowance) } by {
    snapshot.stays_add_up(start.snapshot(), stayed, more)
  }

  prove not fitting.fits(diver.snapshot().after_stay(left + 1), allowance) by {
    snapshot.stays_add_up(start.snapshot(), stayed, left + 1)
  }

  diver.time_left(allowance) is :countdown(later) and later.seconds == left
}

// The time left is refused exactly when there's no plan, and for the same reason.
pub fn time_left_needs_a_plan(start: Diver, allowance: Allowance) -> Bool {
  claim result

  _ = start.time_left(allowance) catch refusal {
    _ = start.plan() catch reason { return refusal == :no_plan(reason) }
    return false
  }

  _ = start.plan() catch reason {
    if reason is :trapped(trap) {
      proof fitting.trap_never_fits(start.snapshot(), trap, allowance)
    }

    prove start.snapshot().after_stay(0) == start.snapshot()
    return false
  }

  true
}

// Whether that's the row of the plan's last stop, which is its shallowest, or of the trap.
fn plan_names(diver: Diver, row: Size) -> Bool {
  claim if diver.is_within_limits() and time_left.blames(diver.snapshot(), row) { result }

  plan = diver.plan() catch reason { return reason is :trapped(trap) and trap.compartment == row }
  plan.stops.last()?.compartment == row
}

// The time left names the row that planning does, at the first moment that doesn't fit.
pub fn time_left_names_the_row(start: Diver, allowance: Allowance) -> Bool {
  claim succeeds and result

  shown = start.time_left(allowance) catch _ { return true }
  match shown {
    :countdown(left) => plan_names(after_staying(start, left.seconds + 1), left.compartment)
    :day_or_more => true
    :already_over(row) => plan_names(start, row)
  }
}

fn has_no_stops(diver: Diver) -> Bool {
  proved require diver.depth > 0
  claim result == diver.can_climb(0)

  prove if diver.can_climb(0) {
    diver.is_within_limits() and fitting.fits(diver.snapshot(), 0)
  } by {
    fitting.direct_climb_fits(diver.snapshot())
  }

  plan = diver.plan() catch reason {
    if reason is :trapped(trap) {
      proof fitting.trap_never_fits(diver.snapshot(), trap, 0)
    }

    return false
  }

  proof fitting.trip_decides(diver.snapshot(), plan.seconds_to_surface, 0)
  plan.stops.is_empty()
}

// Whether a break that ends now is enough. This plays the dive, and plans after every second.
fn is_enough(start: Diver, dive: NextDive) -> Bool {
  proved require start.depth == 0 and dive.depth > 0 and dive.mix == start.mix
  claim succeeds and result == every held in start.tissues { dive.allows(held) }

  if shows_too_much(start) { return false }

  var arrived = start.copy()
  arrived.move_to(dive.depth, dive.descent)
  for stayed in 0..dive.stay + 1 {
    invariant every held in start.tissues {
      every earlier in 0..stayed {
        climb.keeps_limit(dive.at_bottom(held, earlier), dive.depth, 0, dive.mix)
      }
    }

    diver = after_staying(arrived, stayed)
    prove diver.tissues.size == start.tissues.size
      and every row, held in start.tissues { diver.tissues[row] == dive.at_bottom(held, stayed) }
    if not has_no_stops(diver) { return false }
  }

  true
}

// After the break that was told, or any longer one, the dive needs no stops. No shorter break is
// enough.
pub fn break_is_exact(start: Diver, dive: NextDive, waited: Int) -> Bool {
  require start.depth == 0, dive.depth > 0, dive.mix == start.mix, waited >= 0
  claim succeeds and result

  :wait(needed) = start.break_needed(dive.depth, dive.descent, dive.stay) else return true
  is_enough(after_staying(start, waited), dive) == (waited >= needed.seconds)
}

// A student is told a break exactly when a fresh one with the same table could make the dive.
pub fn rested_means_fresh(start: Diver, fresh: Diver, dive: NextDive) -> Bool {
  require start.depth == 0,
    fresh.depth == 0,
    dive.depth > 0,
    dive.mix == start.mix,
    dive.mix == fresh.mix
  proved require fresh.has_same_table(start)
  proved require every held in fresh.tissues { held.nitrogen == 790_000_000_000 }

  claim succeeds and result

  needed = start.break_needed(dive.depth, dive.descent, dive.stay)
  (needed is :wait(_)) == is_enough(fresh, dive)
}
