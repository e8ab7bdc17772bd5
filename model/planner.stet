// Works out the stops by rehearsing the ascent on a copy of the tissues, with the same arithmetic
// that will later play it.

import ./climb
import ./pressure { Depth, Mix }
import ./tissue { Tissue }

// In millimetres. It has to be a multiple of climb.speed.
pub const stop_spacing = 3000

pub data Stop {
  // A multiple of stop_spacing_mm, or else the student's present depth.
  depth_mm: Depth,
  // How long to stay, after arriving. It's the least that makes the climb to the next level safe.
  seconds: Int,
  // The row that's the last to be ready for that climb, or the first of several.
  compartment: Size,
}

pub data Plan {
  // Deepest first. If there are none, the student can go straight up.
  stops: List<Stop>,
  // The whole trip to the surface, with its climbs and its stops.
  seconds_to_surface: Int,
}

// A level that can't be left on this mix, however long the student waits there.
pub data Trap {
  depth_mm: Depth,
  // A row that would be over its limit on the way to the next level.
  compartment: Size,
}

pub fn plan(start: [Tissue], from: Depth, mix: Mix) -> Plan fails Trap {
  var tissues = copy start, depth = from
  var stops = List<Stop>(), seconds_to_surface = 0
  while depth > 0 {
    level = level_above(depth)
    if wait_until_safe(edit tissues, depth, level, mix) is some(stop) {
      stops.push(stop)
      seconds_to_surface = seconds_to_surface.checked_add(stop.seconds)
        else panic("every one of these seconds was rehearsed, so there can't be 2^63 of them")
    }

    while depth > level {
      next = climb.one_second_up(depth, level)
      tissue.pass_second(edit tissues, pressure.inhaled(depth, next, mix))
      seconds_to_surface += 1
      depth = next
    }
  }

  Plan { stops, seconds_to_surface }
}

fn level_above(depth: Depth) -> Depth { (depth - 1) / stop_spacing * stop_spacing }

// Waits until every tissue can climb to `level`, and returns that stop, or none if they already
// can.
fn wait_until_safe(edit tissues: List<Tissue>, depth: Depth, level: Depth, mix: Mix) -> Stop?
    fails Trap {
  inhaled = pressure.inhaled(depth, depth, mix)
  var compartment = try first_unsafe(tissues, depth, level, mix)
  var seconds = 0
  loop {
    // Waiting only helps a tissue that's giving off nitrogen.
    if tissues[compartment].nitrogen <= inhaled { fail Trap { depth_mm: depth, compartment } }
    tissue.pass_second(edit tissues, inhaled)
    seconds += 1

    // Trying a climb costs far more than a second's wait, so the others are only tried once this
    // one is ready. They all have to be tried then, since the wait may have loaded a slow one.
    if climb.is_safe(tissues[compartment], depth, level, mix) {
      compartment = first_unsafe(tissues, depth, level, mix) else break
    }
  }

  Stop { depth_mm: depth, seconds, compartment }
}

fn first_unsafe(tissues: [Tissue], from: Depth, to: Depth, mix: Mix) -> Size? {
  tissues.find_where(held => not climb.is_safe(held, from, to, mix))
}
