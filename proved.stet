// Laws about several calls. Each is a function that makes the calls that a simulator would, and
// nothing here is built into the library.

import ./ascent { Diver }
import ./model/planner
import ./model/pressure { Depth, Move, MoveSeconds }

// A student who follows the stops reaches the surface, and no second on the way ends over a limit.
// Every such second would have changed the record (Diver.pass_second).
pub fn following_the_stops_is_safe(start: Diver) -> Bool {
  claim succeeds and result

  plan = start.plan() catch _ { return true }
  var diver = copy start
  for at, stop in plan.stops {
    invariant diver.is_within_limits() and diver.breach() == start.breach()
    invariant diver.depth == planner.depth_after(start.depth, plan.stops[..at])
    invariant diver.mix == start.mix and diver.tissues.size == start.tissues.size
    invariant every row, held in start.tissues {
      diver.tissues[row] == planner.after_stops(held, start.depth, plan.stops[..at], start.mix)
    }

    prove every held in start.tissues {
      planner.keeps_limit(held, start.depth, plan.stops[..at], stop.depth_mm, start.mix)
    } by {
      planner.keeps_limit_up_to(held, start.depth, plan.stops, 0, start.mix, at)
    }

    prove planner.keeps_limit(
      start.tissues[0],
      start.depth,
      plan.stops[..at],
      stop.depth_mm,
      start.mix,
    )
    prove stop.depth_mm <= diver.depth and diver.can_climb(stop.depth_mm)
    diver.ascend_to(stop.depth_mm)
    diver.stay(stop.seconds)
  }

  diver.ascend_to(0)
  diver.depth == 0 and diver.is_within_limits() and diver.breach() == start.breach()
}

// One move gives exactly the loading of playing it second by second. It may be a stay.
pub fn fast_forward_is_exact(start: Diver, to: Depth, seconds: MoveSeconds) -> Bool {
  claim succeeds and result

  var fast = copy start, slow = copy start
  fast.move_to(to, seconds)

  move = Move { from: start.depth, to, seconds }
  for elapsed in 0..seconds {
    invariant slow.depth == move.depth_at(elapsed)
    invariant if to == start.depth {
      slow.has_stayed(start, elapsed)
    } else {
      slow.has_moved(start, move, elapsed)
    }

    slow.move_to(move.depth_at(elapsed + 1), 1)
  }

  fast.tissues == slow.tissues and fast.depth == slow.depth
}

// So does a stay or a surface break of any length.
pub fn long_stay_is_exact(start: Diver, seconds: Int) -> Bool {
  require seconds >= 0
  claim succeeds and result

  var fast = copy start, slow = copy start
  fast.stay(seconds)
  for elapsed in 0..seconds {
    invariant slow.has_stayed(start, elapsed)

    slow.stay(1)
  }

  fast.tissues == slow.tissues
}
