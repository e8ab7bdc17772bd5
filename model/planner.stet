// Works out the stops by rehearsing the ascent on a copy of the tissues, with the same arithmetic
// that will later play it.

import ./climb
import ./pressure { Depth, Mix }
import ./quickest
import ./route { Plan, Stop, Trap }
import ./snapshot { Snapshot }
import ./tissue { Tissue }

// Whether each stop names a row of the table that needs all of it.
pub spec fn are_needed(start: [Tissue], from: Depth, stops: [Stop], mix: Mix) -> Bool {
  decreases stops.size

  if stops.is_empty() { return true }
  route.needs_last(1, start, from, stops, mix)
    and are_needed(start, from, stops[..stops.size - 1], mix)
}

pub spec fn begins_with_wait(stops: [Stop], from: Depth) -> Bool {
  stops.first() is some(stop) and stop.depth_mm == from
}

pub fn plan(start: [Tissue], from: Depth, mix: Mix) -> Plan fails Trap {
  spec student = Snapshot { tissues: start, depth: from, mix }

  claim if succeeds {
    every held in start { route.keeps_limit(held, from, result.stops, 0, mix) }
  }

  claim if succeeds {
    route.are_in_order(result.stops, from) and every stop in result.stops { stop.seconds > 0 }
  }

  claim if succeeds { are_needed(start, from, result.stops, mix) }
  claim if succeeds {
    result.seconds_to_surface == from.ceil_div(climb.speed) + result.stops.sum(stop => stop.seconds)
  }

  claim if succeeds { quickest.surfaces_in(student, result.seconds_to_surface) }
  claim if succeeds {
    begins_with_wait(result.stops, from) == quickest.has_to_wait(student)
  }

  claim if fails trap { quickest.ends_in(student, trap) }
  claim if every held in start { route.rules_out_traps(held.limit, mix) } { succeeds }
  claim terminates

  var tissues = copy start, depth = from
  var stops = List<Stop>(), seconds_to_surface = from.ceil_div(climb.speed)
  while depth > 0 {
    // The stops so far, and then a climb to here, are safe and lead to the rehearsed tissues.
    invariant tissues.size == start.size and every row, held in start {
      route.keeps_limit(held, from, stops, depth, mix)
        and tissues[row] == route.on_arrival(held, from, stops, depth, mix)
    }

    invariant every row, held in start { tissues[row].limit == held.limit }

    // Only the first stop can be between two levels.
    invariant depth % route.stop_spacing == 0 or depth == from
    invariant route.are_in_order(stops, from)
      and (stops.is_empty() or depth < route.depth_after(from, stops))

    // The total already counts the climbs that are still to come.
    invariant quickest.reaches(
      student,
      Snapshot { tissues, depth, mix },
      seconds_to_surface - depth.ceil_div(climb.speed),
    )

    // The first pass settles whether there's a stop at the present depth.
    invariant if depth == from {
      stops.is_empty() and tissues == start
    } else {
      depth < from and begins_with_wait(stops, from) == quickest.has_to_wait(student)
    }

    spec arrived = Snapshot { tissues, depth, mix }
    spec arrived_at = seconds_to_surface - depth.ceil_div(climb.speed)

    // A trap that's found at this level is where the whole trip ends.
    prove every trap: Trap {
      if quickest.ends_in(arrived, trap) { quickest.ends_in(student, trap) }
    } by {
      quickest.ends_the_same(student, arrived_at, trap)
    }

    level = route.level_above(depth)
    if wait_until_safe(edit tissues, depth, level, mix) is some(stop) {
      stops.push(stop)
      seconds_to_surface = seconds_to_surface.checked_add(stop.seconds)
        else panic("every one of these seconds was rehearsed, so there can't be 2^63 of them")
    }

    spec ready = Snapshot { tissues, depth, mix }
    spec ready_at = seconds_to_surface - depth.ceil_div(climb.speed)
    proof quickest.joins(student, arrived, ready, arrived_at, ready_at - arrived_at)

    rehearse_climb(edit tissues, depth, level, mix)
    prove every row, held in start {
      route.keeps_limit(held, from, stops, level, mix)
        and tissues[row] == route.on_arrival(held, from, stops, level, mix)
    } by {
      climb.splits(
        route.after_stops(held, from, stops, mix),
        route.depth_after(from, stops),
        depth,
        level,
        mix,
      )
    }

    depth = level
  }

  Plan { stops, seconds_to_surface }
}

spec fn climb_seconds(from: Depth, to: Depth) -> Int {
  from.ceil_div(climb.speed) - to.ceil_div(climb.speed)
}

internal fn rehearse_climb(edit tissues: List<Tissue>, from: Depth, to: Depth, mix: Mix) {
  spec student = Snapshot { tissues: old tissues, depth: from, mix }

  proved require to == route.level_above(from)
  proved require every held in tissues { climb.keeps_limit(held, from, to, mix) }

  claim quickest.reaches(student, Snapshot { tissues, depth: to, mix }, climb_seconds(from, to))
  claim tissues.size == old tissues.size
  claim every row, held in old tissues { tissues[row] == climb.after(held, from, to, mix) }

  var depth = from
  while depth > to {
    invariant every row, held in old tissues {
      climb.after(tissues[row], depth, to, mix) == climb.after(held, from, to, mix)
    }

    invariant to <= depth <= from
      and every held in tissues { climb.keeps_limit(held, depth, to, mix) }

    next = climb.one_second_up(depth, to)
    prove route.level_above(depth) == to and next == climb.one_second_up(depth, 0)
    tissue.pass_second(edit tissues, pressure.inhaled(depth, next, mix))
    depth = next
  }
}

// Waits until every tissue can climb to `level`, and returns that stop, or none if they already
// can.
fn wait_until_safe(edit tissues: List<Tissue>, depth: Depth, level: Depth, mix: Mix) -> Stop?
    fails Trap {
  spec student = Snapshot { tissues: old tissues, depth, mix }

  proved require depth > 0 and level == route.level_above(depth)

  claim if every held in old tissues { route.rules_out_traps(held.limit, mix) } { succeeds }
  claim terminates
  claim tissues.size == old tissues.size
  claim if succeeds {
    every held in tissues { climb.keeps_limit(held, depth, level, mix) }
  }

  claim if succeeds and result is none { tissues == old tissues }
  claim if succeeds and result is some(stop) {
    stop.depth_mm == depth and stop.seconds > 0 and every row, held in old tissues {
      tissues[row] == held.after_stay(pressure.inhaled(depth, depth, mix), stop.seconds)
    }
  }

  claim if succeeds and result is some(stop) {
    stop.compartment < tissues.size
      and not route.is_ready_after((old tissues)[stop.compartment], depth, stop.seconds - 1, mix)
  }

  claim if succeeds { (result is not none) == quickest.has_to_wait(student) }
  claim if succeeds {
    quickest.reaches(student, Snapshot { tissues, depth, mix }, result?.seconds else 0)
  }

  claim if fails trap { quickest.ends_in(student, trap) }

  inhaled = pressure.inhaled(depth, depth, mix)
  var compartment = try row_to_wait_for(tissues, depth, level, mix)
  var seconds = 0
  loop {
    invariant every row, held in old tissues { tissues[row] == held.after_stay(inhaled, seconds) }
    invariant not climb.keeps_limit(tissues[compartment], depth, level, mix)
    invariant climb.keeps_limit(tissues[compartment].with_nitrogen(inhaled), depth, level, mix)
    invariant quickest.reaches(student, Snapshot { tissues, depth, mix }, seconds)
    decreases tissues.sum(held => (held.nitrogen - inhaled).abs())

    spec before = Snapshot { tissues, depth, mix }
    tissue.pass_second(edit tissues, inhaled)
    prove Snapshot { tissues, depth, mix } == before.after_second(depth)
    seconds += 1

    // Trying a climb costs far more than a second's wait, so the others are only tried once this
    // one is ready. They all have to be tried then, since the wait may have loaded a slow one.
    if climb.is_safe(tissues[compartment], depth, level, mix) {
      spec waited = Snapshot { tissues, depth, mix }
      prove every trap: Trap {
        if quickest.ends_in(waited, trap) { quickest.ends_in(student, trap) }
      } by {
        quickest.ends_the_same(student, seconds, trap)
      }

      compartment = row_to_wait_for(tissues, depth, level, mix) else break
    }
  }

  Stop { depth_mm: depth, seconds, compartment }
}

// The first row that can't climb to `level` yet, or none if they all can. It fails if no wait would
// get that row ready.
internal fn row_to_wait_for(tissues: [Tissue], depth: Depth, level: Depth, mix: Mix) -> Size?
    fails Trap {
  spec student = Snapshot { tissues, depth, mix }

  proved require depth > 0 and level == route.level_above(depth)

  claim if every held in tissues { route.rules_out_traps(held.limit, mix) } { succeeds }
  claim if fails trap { quickest.ends_in(student, trap) }

  row = try tissues.find_where(held => not climb.is_safe(held, depth, level, mix))

  // Waiting only takes a tissue toward what it breathes, so that's the best that it can do.
  settled = tissues[row].with_nitrogen(pressure.inhaled(depth, depth, mix))
  if not climb.is_safe(settled, depth, level, mix) {
    prove not route.rules_out_traps(settled.limit, mix) by {
      if route.rules_out_traps(settled.limit, mix) {
        climb.is_safe_when_lean(settled, depth, level, mix)
      }
    }

    proof quickest.stuck_is_for_good(student, Trap { depth_mm: depth, compartment: row }, 0)
    fail Trap { depth_mm: depth, compartment: row }
  }

  row
}
