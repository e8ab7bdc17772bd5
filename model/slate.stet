// Puts a plan's stops in whole minutes. Rounding them up isn't always safe, because a slow tissue
// goes on filling during the extra seconds of a deep stop. So the rounded ascent is rehearsed too.

import ./climb
import ./planner { Plan, Stop, Trap }
import ./pressure { Depth, Mix }
import ./tissue { Tissue }

const minute = 60

pub fn from_plan(planned: [Stop], start: [Tissue], from: Depth, mix: Mix) -> Plan fails Trap {
  var tissues = copy start, depth = from, copied = 0
  var stops = List<Stop>(), seconds_to_surface = from.ceil_div(climb.speed)
  while depth > 0 {
    var rounded: Stop? = none
    if planned.get(copied) is some(stop) and stop.depth_mm == depth {
      rounded = Stop { ..stop, seconds: plus(stop.seconds, (-stop.seconds).floor_mod(minute)) }
      copied += 1
    }

    level = planner.level_above(depth)
    if wait_until_safe(edit tissues, rounded, depth, level, mix) is some(stop) {
      stops.push(stop)
      seconds_to_surface = plus(seconds_to_surface, stop.seconds)
    }

    planner.rehearse_climb(edit tissues, depth, level, mix)
    depth = level
  }

  Plan { stops, seconds_to_surface }
}

// Makes the rounded stop, if there's one here, and then waits a minute at a time until every tissue
// can climb to `level`. It returns all of that as one stop, or none if there was no wait.
fn wait_until_safe(
  edit tissues: List<Tissue>,
  rounded: Stop?,
  depth: Depth,
  level: Depth,
  mix: Mix,
) -> Stop? fails Trap {
  inhaled = pressure.inhaled(depth, depth, mix)
  var stop = rounded
  wait(edit tissues, inhaled, stop?.seconds else 0)
  while planner.row_to_wait_for(tissues, depth, level, mix) is some(compartment) {
    wait(edit tissues, inhaled, minute)
    stop = Stop { depth_mm: depth, seconds: plus(stop?.seconds else 0, minute), compartment }
  }

  stop
}

fn wait(edit tissues: List<Tissue>, inhaled: pressure.Nitrogen, seconds: Int) {
  for _ in 0..seconds { tissue.pass_second(edit tissues, inhaled) }
}

fn plus(seconds: Int, more: Int) -> Int {
  seconds.checked_add(more) else panic("every second is rehearsed, so there can't be 2^63 of them")
}
