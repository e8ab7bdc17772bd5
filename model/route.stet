// A route is the stops on the way up, from a plan or a slate. This says what following one does to
// a tissue, for the claims on both.

import ./climb
import ./limit { Limit }
import ./pressure { Depth, Mix }
import ./tissue { Tissue }

// In millimetres. It has to be a multiple of climb.speed.
pub const stop_spacing = 3000

internal fn level_above(depth: Depth) -> Depth {
  claim result % 3000 == 0 and if depth > 0 { depth - 3000 <= result < depth } else { result == 0 }

  (depth - 1) / stop_spacing * stop_spacing
}

pub data Stop {
  // A multiple of stop_spacing_mm, or else the student's present depth.
  depth_mm: Depth,
  // How long to stay, after arriving. In a plan, it's the least that makes the climb to the next
  // level safe, with a second to spare. On a slate, it's a multiple of 60.
  seconds: Int,
  // The row that's the last to be ready for that climb, or the first of several. On a slate it's
  // the plan's row, unless another minute had to be added.
  compartment: Size,
}

pub data Plan {
  // Deepest first. If there are none, the student can go straight up.
  stops: List<Stop>,
  // The whole trip to the surface, with its climbs and its stops.
  seconds_to_surface: Int,
}

// A stop from which the climb to the next level is never safe on this mix, however long the wait.
pub data Trap {
  depth_mm: Depth,
  // A row that would never be ready for that climb.
  compartment: Size,
}

// Whether the stops are under water and go strictly up, each at a level or at the present depth.
pub spec fn are_in_order(stops: [Stop], from: Depth) -> Bool {
  every at, stop in stops {
    0 < stop.depth_mm <= from
      and (stop.depth_mm % stop_spacing == 0 or stop.depth_mm == from)
      and (at == 0 or stop.depth_mm < stops[at - 1].depth_mm)
  }
}

// Where a student is after following some stops.
pub spec fn depth_after(from: Depth, stops: [Stop]) -> Depth {
  if stops.last() is some(stop) { stop.depth_mm } else { from }
}

// A tissue at the end of the last of some stops.
pub spec fn after_stops(held: Tissue, from: Depth, stops: [Stop], mix: Mix) -> Tissue {
  stop = stops.last() else return held
  arrived = on_arrival(held, from, stops[..stops.size - 1], stop.depth_mm, mix)
  arrived.after_stay(pressure.inhaled(stop.depth_mm, stop.depth_mm, mix), stop.seconds)
}

// A tissue that has made some stops, and then climbed to `to`.
pub spec fn on_arrival(held: Tissue, from: Depth, stops: [Stop], to: Depth, mix: Mix) -> Tissue {
  climb.after(after_stops(held, from, stops, mix), depth_after(from, stops), to, mix)
}

// Whether following some stops and then climbing to `to` only ever goes up, and keeps a tissue
// within its limit through every climb. Waiting can't take it over (Diver.stay).
pub spec fn keeps_limit(held: Tissue, from: Depth, stops: [Stop], to: Depth, mix: Mix) -> Bool {
  decreases stops.size

  depth = depth_after(from, stops)
  if to > depth or not climb.keeps_limit(after_stops(held, from, stops, mix), depth, to, mix) {
    return false
  }

  stops.is_empty() or keeps_limit(held, from, stops[..stops.size - 1], depth, mix)
}

// If a whole route keeps a tissue's limit, so does the part that leads to any one stop.
pub proof fn keeps_limit_up_to(
  held: Tissue,
  from: Depth,
  stops: [Stop],
  to: Depth,
  mix: Mix,
  at: Int,
) {
  require keeps_limit(held, from, stops, to, mix), 0 <= at < stops.size
  decreases stops.size
  claim keeps_limit(held, from, stops[..at], stops[at].depth_mm, mix)

  last = stops.size - 1
  if at < last {
    keeps_limit_up_to(held, from, stops[..last], stops[last].depth_mm, mix, at)
  }
}

// Whether a tissue that arrives at a depth can climb to the next level after waiting there.
pub spec fn is_ready_after(arrived: Tissue, depth: Depth, seconds: Int, mix: Mix) -> Bool {
  waited = arrived.after_stay(pressure.inhaled(depth, depth, mix), seconds)
  climb.keeps_limit(waited, depth, level_above(depth), mix)
}

// Whether the last stop names a row of the table that isn't ready that long before the stop's end.
pub spec fn needs_last(
  seconds: Int,
  start: [Tissue],
  from: Depth,
  stops: [Stop],
  mix: Mix,
) -> Bool {
  stop = stops.last() else return false
  held = start.get(stop.compartment) else return false
  arrived = on_arrival(held, from, stops[..stops.size - 1], stop.depth_mm, mix)
  not is_ready_after(arrived, stop.depth_mm, stop.seconds - seconds, mix)
}

// Whether a limit allows, at the surface, what this mix gives at the last stop.
pub spec fn rules_out_traps(limit: Limit, mix: Mix) -> Bool {
  pressure.inhaled(stop_spacing, stop_spacing, mix) <= limit.at(0)
}
