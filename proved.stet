// Laws about several calls. Each is a function that makes the calls that a simulator would, and
// nothing here is built into the library.

import ./ascent { Diver }
import ./model/planner
import ./model/pressure { Depth, Move, MoveSeconds }
import ./model/tissue

// A student who follows the stops reaches the surface, and no second on the way ends over a limit.
// Every such second would have changed the record (Diver.pass_second).
pub fn following_the_stops_is_safe(start: Diver) -> Bool {
  claim succeeds and result

  plan = start.plan() catch _ { return true }
  var diver = copy start
  for at, stop in plan.stops {
    invariant diver.is_within_limits() and diver.breach() == start.breach()
    invariant diver.depth == planner.depth_after(start.depth, plan.stops[..at])
    invariant every row, held in start.tissues {
      diver.tissues[row] == planner.after_stops(held, start.depth, plan.stops[..at], start.mix)
    }

    prove every held in start.tissues {
      planner.keeps_limit(held, start.depth, plan.stops[..at], stop.depth_mm, start.mix)
    } by {
      planner.keeps_limit_up_to(held, start.depth, plan.stops, 0, start.mix, at)
    }

    prove planner.keeps_limit(
      start.tissues[0],
      start.depth,
      plan.stops[..at],
      stop.depth_mm,
      start.mix,
    )
    prove stop.depth_mm <= diver.depth and diver.can_climb(stop.depth_mm)
    diver.ascend_to(stop.depth_mm)
    diver.stay(stop.seconds)
  }

  diver.ascend_to(0)
  diver.depth == 0 and diver.is_within_limits() and diver.breach() == start.breach()
}

// One move gives exactly the loading of playing it second by second. It may be a stay.
pub fn fast_forward_is_exact(start: Diver, to: Depth, seconds: MoveSeconds) -> Bool {
  claim succeeds and result

  var fast = copy start, slow = copy start
  fast.move_to(to, seconds)

  move = Move { from: start.depth, to, seconds }
  for elapsed in 0..seconds {
    invariant slow.depth == move.depth_at(elapsed)
    invariant if to == start.depth {
      slow.has_stayed(start, elapsed)
    } else {
      slow.has_moved(start, move, elapsed)
    }

    slow.move_to(move.depth_at(elapsed + 1), 1)
  }

  fast.tissues == slow.tissues and fast.depth == slow.depth
}

// So does a stay or a surface break of any length.
pub fn long_stay_is_exact(start: Diver, seconds: Int) -> Bool {
  require seconds >= 0
  claim succeeds and result

  var fast = copy start, slow = copy start
  fast.stay(seconds)
  for elapsed in 0..seconds {
    invariant slow.has_stayed(start, elapsed)

    slow.stay(1)
  }

  fast.tissues == slow.tissues
}

// A surface break gives each compartment that many seconds of air, and does nothing else. Whatever
// is in the tank, it can't take a compartment below what air would leave.
pub fn surface_break_only_breathes_air(start: Diver, seconds: Int) -> Diver {
  require start.depth == 0, seconds >= 0

  spec air = 790 * pressure.picobars_per_millibar

  claim succeeds and result.tissues.size == start.tissues.size
  claim succeeds and every row, held in start.tissues {
    result.tissues[row] == held.after_stay(air, seconds)
      and result.tissues[row].nitrogen >= min(held.nitrogen, air)
  }

  var diver = copy start
  diver.stay(seconds)
  diver
}

// Whether two students have the same table, depth and mix, and the first has at least as much
// nitrogen in every compartment.
pub spec fn carries_more(repeat: Diver, fresh: Diver) -> Bool {
  repeat.depth == fresh.depth
    and repeat.mix == fresh.mix
    and repeat.tissues.size == fresh.tissues.size
    and every row, held in repeat.tissues { held.holds_at_least(fresh.tissues[row]) }
}

// Leftover nitrogen never counts in a student's favor. Through each second of the same dive, the
// one who began with more still has at least as much, and a ceiling that's at least as deep.
pub fn leftover_nitrogen_never_helps(edit repeat: Diver, edit fresh: Diver, to: Depth) {
  proved require carries_more(repeat, fresh)

  claim succeeds and carries_more(repeat, fresh)
  claim repeat.ceiling().depth_mm >= fresh.ceiling().depth_mm

  spec inhaled = pressure.inhaled(fresh.depth, to, fresh.mix)
  prove every row, held in repeat.tissues {
    held.after_second(inhaled).holds_at_least(fresh.tissues[row].after_second(inhaled))
  } by {
    tissue.second_keeps_order(held, fresh.tissues[row], inhaled)
  }

  repeat.move_to(to, 1)
  fresh.move_to(to, 1)
}
