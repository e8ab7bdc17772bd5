// Puts a plan's stops in whole minutes. Rounding them up isn't always safe, because a slow tissue
// goes on filling during the extra seconds of a deep stop. So the rounded ascent is rehearsed too.

import ./climb
import ./planner
import ./pressure { Depth, Mix, Nitrogen }
import ./route { Plan, Stop, Trap }
import ./tissue { Tissue }

const minute = 60

spec fn is_rounded_up(shown: Stop, planned: Stop) -> Bool {
  shown.depth_mm == planned.depth_mm
    and shown.compartment == planned.compartment
    and shown.seconds % 60 == 0
    and planned.seconds <= shown.seconds < planned.seconds + 60
}

pub spec fn are_rounded_up(shown: [Stop], planned: [Stop]) -> Bool {
  shown.size == planned.size and every at, stop in planned { is_rounded_up(shown[at], stop) }
}

// Whether each planned stop is shown, and is no shorter.
pub spec fn covers(shown: [Stop], planned: [Stop]) -> Bool {
  every least in planned {
    any stop in shown {
      stop.depth_mm == least.depth_mm and stop.seconds >= least.seconds
    }
  }
}

// Whether each stop is a planned one rounded up, or else names a row that needs its last minute.
pub spec fn are_called_for(
  start: [Tissue],
  from: Depth,
  shown: [Stop],
  planned: [Stop],
  mix: Mix,
) -> Bool {
  decreases shown.size

  stop = shown.last() else return true
  earlier = shown[..shown.size - 1]
  if not are_called_for(start, from, earlier, planned, mix) { return false }
  is_as_planned = any least in planned { is_rounded_up(stop, least) }
  is_as_planned or route.needs_last(60, start, from, shown, mix)
}

// The planned stops rounded up, with a minute more wherever the next climb wouldn't be safe yet.
pub fn from_plan(planned: [Stop], start: [Tissue], from: Depth, mix: Mix) -> Plan fails Trap {
  proved require route.are_in_order(planned, from) and every stop in planned { stop.seconds > 0 }

  claim if succeeds {
    every held in start { route.keeps_limit(held, from, result.stops, 0, mix) }
  }

  claim if succeeds {
    route.are_in_order(result.stops, from)
      and every stop in result.stops { stop.seconds > 0 and stop.seconds % minute == 0 }
  }

  claim if succeeds { covers(result.stops, planned) }
  claim if succeeds { are_called_for(start, from, result.stops, planned, mix) }
  claim every other: List<Stop> {
    if are_rounded_up(other, planned)
        and every held in start { route.keeps_limit(held, from, other, 0, mix) } {
      succeeds and result.stops == other
    }
  }

  claim if succeeds {
    result.seconds_to_surface == from.ceil_div(climb.speed) + result.stops.sum(stop => stop.seconds)
  }

  claim if every held in start { route.rules_out_traps(held.limit, mix) } { succeeds }
  claim terminates

  rounded = rounded_up(planned)
  spec is_rounding_enough = every held in start { route.keeps_limit(held, from, rounded, 0, mix) }
  prove every other: List<Stop> {
    if are_rounded_up(other, planned) { other == rounded }
  }

  var tissues = copy start, depth = from, made = 0
  var stops = List<Stop>(), seconds_to_surface = from.ceil_div(climb.speed)
  while depth > 0 {
    // The stops so far, and then a climb to here, are safe and lead to the rehearsed tissues.
    invariant tissues.size == start.size and every row, held in start {
      route.keeps_limit(held, from, stops, depth, mix)
        and tissues[row] == route.on_arrival(held, from, stops, depth, mix)
    }

    invariant every row, held in start { tissues[row].limit == held.limit }
    invariant depth <= from and (depth % route.stop_spacing == 0 or depth == from)
    invariant route.are_in_order(stops, from)
      and (stops.is_empty() or depth < route.depth_after(from, stops))

    // No planned stop has been passed.
    invariant 0 <= made <= planned.size and covers(stops, planned[..made])
    invariant made == planned.size or planned[made].depth_mm <= depth

    // If just rounding up is safe, nothing has been added.
    invariant if is_rounding_enough { stops == rounded[..made] }
    decreases depth

    var least: Stop? = none
    if rounded.get(made) is some(stop) and stop.depth_mm == depth {
      least = stop
      made += 1
    }

    level = route.level_above(depth)
    prove every row, held in start {
      if is_rounding_enough {
        climb.keeps_limit(after_stop(tissues[row], least, depth, mix), depth, level, mix)
      }
    } by {
      if is_rounding_enough { is_ready_on_the_way(held, from, rounded, made, depth, mix) }
    }

    if wait_until_safe(edit tissues, least, depth, level, mix) is some(stop) {
      stops.push(stop)
      seconds_to_surface = plus(seconds_to_surface, stop.seconds)
    }

    planner.rehearse_climb(edit tissues, depth, level, mix)
    prove every row, held in start {
      route.keeps_limit(held, from, stops, level, mix)
        and tissues[row] == route.on_arrival(held, from, stops, level, mix)
    } by {
      climb.splits(
        route.after_stops(held, from, stops, mix),
        route.depth_after(from, stops),
        depth,
        level,
        mix,
      )
    }

    depth = level
  }

  Plan { stops, seconds_to_surface }
}

fn rounded_up(planned: [Stop]) -> List<Stop> {
  claim are_rounded_up(result, planned)

  planned.map(stop => Stop {
    ..stop,
    seconds: plus(stop.seconds, (minute - stop.seconds.floor_mod(minute)) % minute),
  })
}

// A tissue at the end of a stop at this depth, if there's one.
spec fn after_stop(held: Tissue, stop: Stop?, depth: Depth, mix: Mix) -> Tissue {
  held.after_stay(pressure.inhaled(depth, depth, mix), stop?.seconds else 0)
}

// On a safe route, a tissue that has made the stops up to `depth` is ready for the next level.
proof fn is_ready_on_the_way(
  held: Tissue,
  from: Depth,
  stops: [Stop],
  made: Int,
  depth: Depth,
  mix: Mix,
) {
  spec left = route.after_stops(held, from, stops[..made], mix)
  spec last = route.depth_after(from, stops[..made])
  spec here = climb.after(left, last, depth, mix)

  require route.keeps_limit(held, from, stops, 0, mix), route.are_in_order(stops, from)
  require 0 <= made <= stops.size, made == stops.size or stops[made].depth_mm < depth
  require 0 < depth <= last, depth <= from, depth == last or depth % route.stop_spacing == 0

  claim climb.keeps_limit(here, depth, route.level_above(depth), mix)

  next: Depth = if made < stops.size { stops[made].depth_mm } else { 0 }
  if made < stops.size { route.keeps_limit_up_to(held, from, stops, 0, mix, made) }
  climb.splits(left, last, depth, next, mix)
  climb.splits(here, depth, route.level_above(depth), next, mix)
}

// Makes the `least` stop, if there's one, and then waits a minute at a time until every tissue can
// climb to `level`. It returns all of that as one stop, or none if there was no wait.
fn wait_until_safe(
  edit tissues: List<Tissue>,
  least: Stop?,
  depth: Depth,
  level: Depth,
  mix: Mix,
) -> Stop? fails Trap {
  spec start = old tissues

  proved require depth > 0 and level == route.level_above(depth)
  proved require if least is some(stop) {
    stop.depth_mm == depth and stop.seconds > 0 and stop.seconds % minute == 0
  }

  claim if every held in start { route.rules_out_traps(held.limit, mix) } { succeeds }
  claim terminates
  claim tissues.size == start.size
  claim if succeeds {
    every row, held in start { tissues[row] == after_stop(held, result, depth, mix) }
  }

  claim if succeeds {
    every held in tissues { climb.keeps_limit(held, depth, level, mix) }
  }

  claim if succeeds {
    result == least or is_lengthened(start, result, least, depth, mix)
  }

  claim if every held in start {
    climb.keeps_limit(after_stop(held, least, depth, mix), depth, level, mix)
  } {
    succeeds and result == least
  }

  inhaled = pressure.inhaled(depth, depth, mix)
  var stop = least
  wait(edit tissues, inhaled, stop?.seconds else 0)
  loop {
    invariant tissues.size == start.size
      and every row, held in start { tissues[row] == after_stop(held, stop, depth, mix) }
    invariant stop == least or is_lengthened(start, stop, least, depth, mix)
    decreases unsettled(tissues, inhaled)

    compartment = planner.row_to_wait_for(tissues, depth, level, mix) else return stop

    // That row hasn't settled, or it would be trapped. So the minute brings it closer.
    prove tissues[compartment].nitrogen != inhaled

    waited = stop?.seconds else 0
    wait(edit tissues, inhaled, minute)
    prove every row, held in start {
      tissues[row] == held.after_stay(inhaled, waited + minute)
    } by {
      tissue.stays_add_up(held, inhaled, waited, minute)
    }

    stop = Stop { depth_mm: depth, seconds: plus(waited, minute), compartment }
  }
}

// Whether a stop has whole minutes more than `least`, and its row needs the last of them.
spec fn is_lengthened(
  arrived: [Tissue],
  shown: Stop?,
  least: Stop?,
  depth: Depth,
  mix: Mix,
) -> Bool {
  stop = shown else return false
  held = arrived.get(stop.compartment) else return false
  stop.depth_mm == depth
    and stop.seconds % minute == 0
    and stop.seconds > (least?.seconds else 0)
    and not route.is_ready_after(held, depth, stop.seconds - 60, mix)
}

// How far the tissues are from what they breathe, in all.
spec fn unsettled(tissues: [Tissue], inhaled: Nitrogen) -> Int {
  claim result >= 0

  tissues.sum(held => (held.nitrogen - inhaled).abs())
}

fn wait(edit tissues: List<Tissue>, inhaled: Nitrogen, seconds: Int) {
  claim tissues.size == old tissues.size
  claim every row, held in old tissues { tissues[row] == held.after_stay(inhaled, seconds) }
  claim if seconds > 0 and any held in old tissues { held.nitrogen != inhaled } {
    unsettled(tissues, inhaled) < unsettled(old tissues, inhaled)
  }

  for _ in 0..seconds { tissue.pass_second(edit tissues, inhaled) }
}

fn plus(seconds: Int, more: Int) -> Int {
  seconds.checked_add(more) else panic("every second is rehearsed, so there can't be 2^63 of them")
}
