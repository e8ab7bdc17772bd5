// Plays an ascent on a copy of the tissues, with the same arithmetic that will later play it for
// real. The planner and the slate each decide how long to wait at a level, and the rehearsal writes
// down the stops. However they decide, it only makes a climb that's safe.

import ./climb
import ./pressure { Depth, Mix }
import ./quickest
import ./route { Plan, Stop, Trap }
import ./snapshot { Snapshot }
import ./tissue { Tissue }

pub type Rehearsal {
  pub readonly start: ProofOnly<Snapshot>,
  pub readonly tissues: List<Tissue>,
  pub readonly depth: Depth,
  pub readonly mix: Mix,
  // The stops that are finished, and the time of those and of every climb, even one still to come.
  pub readonly stops: List<Stop> = [],
  pub readonly seconds_to_surface: Int,
  // The seconds so far at this depth, and the row that the last of them were for.
  pub readonly waited: Int = 0,
  pub readonly awaited: Size = 0,
}
  claim @mix == @start.mix and @waited >= 0
  // The stops so far, and then a climb to here, are safe. With the wait, they lead to these
  // tissues.
  claim @tissues.size == @start.tissues.size and every row, held in @start.tissues {
    route.keeps_limit(held, @start.depth, @stops, @depth, @mix)
      and @tissues[row].limit == held.limit
      and @tissues[row] == route.on_arrival(held, @start.depth, @stops, @depth, @mix)
        .after_stay(pressure.inhaled(@depth, @depth, @mix), @waited)
  }
  // Only the first stop can be between two levels.
  claim @depth <= @start.depth and (@depth % route.stop_spacing == 0 or @depth == @start.depth)
  claim @stops.is_empty() or @depth < route.depth_after(@start.depth, @stops)
  claim route.are_in_order(@stops, @start.depth) and every stop in @stops { stop.seconds > 0 }
  claim @seconds_to_surface == @start.depth.ceil_div(climb.speed) + @stops.sum(stop => stop.seconds)

pub fn Rehearsal.new(tissues: [Tissue], depth: Depth, mix: Mix) -> Rehearsal {
  Rehearsal {
    start: proof_only(Snapshot { tissues, depth, mix }),
    tissues,
    depth,
    mix,
    seconds_to_surface: depth.ceil_div(climb.speed),
  }
}

pub spec fn Rehearsal.now(self) -> Snapshot {
  Snapshot { tissues: @tissues, depth: @depth, mix: @mix }
}

// The seconds since the start.
pub spec fn Rehearsal.elapsed(self) -> Int {
  @seconds_to_surface - @depth.ceil_div(climb.speed) + @waited
}

// The stops that are finished, and the one at this depth if there's been a wait.
pub spec fn Rehearsal.stops_so_far(self) -> [Stop] {
  if @waited == 0 { return @stops }
  @stops + [Stop { depth_mm: @depth, seconds: @waited, compartment: @awaited }]
}

// Whether there has been nothing but waiting since `earlier`.
pub spec fn Rehearsal.is_at_same_stop(self, earlier: Rehearsal) -> Bool {
  @start == earlier.start and @stops == earlier.stops and @depth == earlier.depth
}

// Whether the row that's named at this stop wasn't ready that many seconds ago.
pub spec fn Rehearsal.needed_last(self, seconds: Int) -> Bool {
  route.needs_last(seconds, @start.tissues, @start.depth, @stops_so_far(), @mix)
}

// Whether a row isn't ready, but would be once it had settled.
pub spec fn Rehearsal.is_worth_waiting_for(self, row: Int) -> Bool {
  held = @tissues.get(row) else return false
  settled = held.with_nitrogen(pressure.inhaled(@depth, @depth, @mix))
  not quickest.is_ready(@now(), held) and quickest.is_ready(@now(), settled)
}

// How far the tissues are from what they breathe, in all. Waiting lowers it, so every wait ends.
pub spec fn Rehearsal.unsettled(self) -> Int {
  tissue.unsettled(@tissues, pressure.inhaled(@depth, @depth, @mix))
}

// Whether a tissue could climb from here to the next level.
pub fn Rehearsal.is_ready(self, held: Tissue) -> Bool {
  climb.is_safe(held, @depth, route.level_above(@depth), @mix)
}

// The first row that isn't ready, or none if they all are. It fails if no wait would get that row
// ready.
pub fn Rehearsal.row_to_wait_for(self) -> Size? fails Trap {
  proved require @depth > 0

  claim if succeeds { (result is not none) == quickest.has_to_wait(@now()) }
  claim if succeeds and result is some(found) { @is_worth_waiting_for(found) }
  claim if every held in @start.tissues { route.rules_out_traps(held.limit, @mix) } { succeeds }
  claim if fails trap { quickest.ends_in(@now(), trap) }

  row = try @tissues.find_where(held => not @is_ready(held))

  // Waiting only takes a tissue toward what it breathes, so that's the best that it can do.
  settled = @tissues[row].with_nitrogen(pressure.inhaled(@depth, @depth, @mix))
  if not @is_ready(settled) {
    prove not route.rules_out_traps(settled.limit, @mix) by {
      if route.rules_out_traps(settled.limit, @mix) {
        climb.is_safe_when_lean(settled, @depth, route.level_above(@depth), @mix)
      }
    }

    proof quickest.stuck_is_for_good(@now(), Trap { depth_mm: @depth, compartment: row }, 0)
    fail Trap { depth_mm: @depth, compartment: row }
  }

  row
}

// Begins or lengthens the stop at this depth, which now names that row.
pub fn Rehearsal.wait_for(edit self, row: Size, seconds: Int) {
  spec before = old self

  proved require seconds > 0

  claim @is_at_same_stop(before) and @now() == before.now().after_stay(seconds)
  claim @waited == before.waited + seconds and @awaited == row
  claim if before.is_worth_waiting_for(row) {
    @needed_last(seconds) and @unsettled() < before.unsettled()
  }

  inhaled = pressure.inhaled(@depth, @depth, @mix)
  prove every at, held in @start.tissues {
    @tissues[at].after_stay(inhaled, seconds)
      == route.on_arrival(held, @start.depth, @stops, @depth, @mix)
        .after_stay(inhaled, @waited + seconds)
  } by {
    arrived = route.on_arrival(held, @start.depth, @stops, @depth, @mix)
    tissue.stays_add_up(arrived, inhaled, @waited, seconds)
  }

  tissue.pass_seconds(edit @tissues, inhaled, seconds)
  @waited = plus(@waited, seconds)
  @awaited = row
}

// Finishes any stop at this depth, and climbs to the next level.
pub fn Rehearsal.go_up(edit self) {
  spec before = old self

  proved require @depth > 0 and not quickest.has_to_wait(@now())

  claim @depth == route.level_above(before.depth) and @waited == 0
  claim @start == before.start and @stops == before.stops_so_far()
  claim quickest.reaches(before.now(), @now(), @elapsed() - before.elapsed())

  if @waited > 0 {
    @stops.push(Stop { depth_mm: @depth, seconds: @waited, compartment: @awaited })
    @seconds_to_surface = plus(@seconds_to_surface, @waited)
    @waited = 0
  }

  level = route.level_above(@depth)
  play_climb(edit @tissues, @depth, level, @mix)

  // If there was no stop here, this climb and the one before it are one climb of the route.
  prove every row, held in @start.tissues {
    route.keeps_limit(held, @start.depth, @stops, level, @mix)
      and @tissues[row] == route.on_arrival(held, @start.depth, @stops, level, @mix)
  } by {
    left = route.after_stops(held, @start.depth, @stops, @mix)
    climb.splits(left, route.depth_after(@start.depth, @stops), @depth, level, @mix)
  }

  @depth = level
}

pub fn Rehearsal.into_plan(take self) -> Plan {
  Plan { stops: @stops, seconds_to_surface: @seconds_to_surface }
}

spec fn climb_seconds(from: Depth, to: Depth) -> Int {
  from.ceil_div(climb.speed) - to.ceil_div(climb.speed)
}

fn play_climb(edit tissues: List<Tissue>, from: Depth, to: Depth, mix: Mix) {
  spec student = Snapshot { tissues: old tissues, depth: from, mix }

  proved require to == route.level_above(from)
  proved require every held in tissues { climb.keeps_limit(held, from, to, mix) }

  claim quickest.reaches(student, Snapshot { tissues, depth: to, mix }, climb_seconds(from, to))
  claim tissues.size == old tissues.size
  claim every row, held in old tissues { tissues[row] == climb.after(held, from, to, mix) }

  var depth = from
  while depth > to {
    invariant every row, held in old tissues {
      climb.after(tissues[row], depth, to, mix) == climb.after(held, from, to, mix)
    }

    invariant to <= depth <= from
      and every held in tissues { climb.keeps_limit(held, depth, to, mix) }

    next = climb.one_second_up(depth, to)
    prove route.level_above(depth) == to and next == climb.one_second_up(depth, 0)
    tissue.pass_second(edit tissues, pressure.inhaled(depth, next, mix))
    depth = next
  }
}

pub fn plus(seconds: Int, more: Int) -> Int {
  seconds.checked_add(more) else panic("every second is rehearsed, so there can't be 2^63 of them")
}
