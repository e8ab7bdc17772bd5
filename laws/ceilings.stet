// Laws about the ceiling, and going up to it.

import ../ascent { Diver }
import ../model/pressure { Depth }
import ./guide { rise_together }
import ./record { shows_too_much }

// A student is above the ceiling exactly when the graph shows a compartment over its limit.
pub fn above_the_ceiling_is_over_a_limit(diver: Diver) -> Bool {
  claim result

  (diver.depth_mm() < diver.ceiling().depth_mm) == shows_too_much(diver)
}

// A student within the limits can go straight up to the ceiling, or part of the way, and stay
// there. No second ends over a limit, whether or not the climb is animated (ascent_is_exact).
pub fn going_up_to_the_ceiling_is_safe(start: Diver, to: Depth, stayed: Int) -> Bool {
  require start.ceiling().depth_mm <= to <= start.depth, stayed >= 0
  claim succeeds and result

  var diver = copy start
  diver.ascend_to(to)
  diver.stay(stayed)
  diver.depth_mm() == to and diver.is_within_limits() and diver.breach() == start.breach()
}

// Going up to the ceiling is safe in a simulator that works out its own depths, and rises a full
// 150 mm in each second until it gets there.
pub fn full_speed_to_the_ceiling_is_safe(start: Diver, to: Depth) -> Bool {
  require start.ceiling().depth_mm <= to <= start.depth
  claim succeeds and result
  claim terminates

  // The guide climbs as Diver.ascend_to does, and never has less nitrogen than the student.
  var diver = copy start, guide = copy start
  while diver.depth_mm() > to {
    // No second so far has ended over a limit.
    invariant diver.is_within_limits() and diver.breach() == start.breach()

    // The student is never behind the guide, and is less than a second ahead.
    invariant to <= diver.depth <= guide.depth
      and diver.depth.ceil_div(150) == guide.depth.ceil_div(150)
    decreases diver.depth

    depth = max(diver.depth_mm() - 150, to)
    rise_together(edit diver, edit guide, depth, to)
  }

  diver.depth_mm() == to and diver.is_within_limits() and diver.breach() == start.breach()
}
