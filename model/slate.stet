// Puts a plan's stops in whole minutes. Rounding them up isn't always safe, because a slow tissue
// goes on filling during the extra seconds of a deep stop. So the rounded ascent is rehearsed too.

import ./climb
import ./pressure { Depth, Mix }
import ./quickest
import ./rehearsal { Rehearsal }
import ./route { Plan, Stop, Trap }
import ./snapshot { Snapshot }
import ./tissue { Tissue }

const minute = 60

spec fn is_rounded_up(shown: Stop, planned: Stop) -> Bool {
  shown.depth_mm == planned.depth_mm
    and shown.compartment == planned.compartment
    and shown.seconds % 60 == 0
    and planned.seconds <= shown.seconds < planned.seconds + 60
}

pub spec fn are_rounded_up(shown: [Stop], planned: [Stop]) -> Bool {
  shown.size == planned.size and every at, stop in planned { is_rounded_up(shown[at], stop) }
}

// Whether each planned stop is shown, and is no shorter.
pub spec fn covers(shown: [Stop], planned: [Stop]) -> Bool {
  every least in planned {
    any stop in shown {
      stop.depth_mm == least.depth_mm and stop.seconds >= least.seconds
    }
  }
}

// Whether each stop is a planned one rounded up, or else names a row that needs its last minute.
pub spec fn are_called_for(
  start: [Tissue],
  from: Depth,
  shown: [Stop],
  planned: [Stop],
  mix: Mix,
) -> Bool {
  decreases shown.size

  stop = shown.last() else return true
  earlier = shown[..shown.size - 1]
  if not are_called_for(start, from, earlier, planned, mix) { return false }
  is_as_planned = any least in planned { is_rounded_up(stop, least) }
  is_as_planned or route.needs_last(60, start, from, shown, mix)
}

// The planned stops rounded up, with a minute more wherever the next climb wouldn't be safe yet.
pub fn from_plan(planned: [Stop], start: [Tissue], from: Depth, mix: Mix) -> Plan fails Trap {
  proved require route.are_in_order(planned, from) and every stop in planned { stop.seconds > 0 }

  claim if succeeds {
    every held in start { route.keeps_limit(held, from, result.stops, 0, mix) }
  }

  claim if succeeds {
    route.are_in_order(result.stops, from)
      and every stop in result.stops { stop.seconds > 0 and stop.seconds % minute == 0 }
  }

  claim if succeeds { covers(result.stops, planned) }
  claim if succeeds { are_called_for(start, from, result.stops, planned, mix) }
  claim every other: List<Stop> {
    if are_rounded_up(other, planned)
        and every held in start { route.keeps_limit(held, from, other, 0, mix) } {
      succeeds and result.stops == other
    }
  }

  claim if succeeds {
    result.seconds_to_surface == from.ceil_div(climb.speed) + result.stops.sum(stop => stop.seconds)
  }

  claim if every held in start { route.rules_out_traps(held.limit, mix) } { succeeds }
  claim terminates

  rounded = rounded_up(planned)
  spec is_rounding_enough = every held in start { route.keeps_limit(held, from, rounded, 0, mix) }
  prove every other: List<Stop> {
    if are_rounded_up(other, planned) { other == rounded }
  }

  var trip = Rehearsal.new(start, from, mix), made = 0
  while trip.depth > 0 {
    invariant trip.start == Snapshot { tissues: start, depth: from, mix } and trip.waited == 0

    // No planned stop has been passed.
    invariant 0 <= made <= planned.size and covers(trip.stops, planned[..made])
    invariant made == planned.size or planned[made].depth_mm <= trip.depth

    // If just rounding up is safe, nothing has been added.
    invariant if is_rounding_enough { trip.stops == rounded[..made] }
    decreases trip.depth

    if rounded.get(made) is some(stop) and stop.depth_mm == trip.depth {
      trip.wait_for(stop.compartment, stop.seconds)
      made += 1
    }

    prove if is_rounding_enough { trip.stops_so_far() == rounded[..made] }
    prove every row, held in start {
      if is_rounding_enough { quickest.is_ready(trip.now(), trip.tissues[row]) }
    } by {
      if is_rounding_enough {
        is_ready_on_the_way(held, from, rounded, made, trip.depth, mix)
      }
    }

    add_needed_minutes(edit trip)
    trip.go_up()
  }

  trip.into_plan()
}

// Waits a minute at a time, until every row is ready.
fn add_needed_minutes(edit trip: Rehearsal) fails Trap {
  spec before = old trip

  proved require trip.depth > 0 and trip.waited % minute == 0

  claim trip.is_at_same_stop(before) and trip.waited % minute == 0
  claim if succeeds { not quickest.has_to_wait(trip.now()) }
  claim trip == before or (trip.waited > before.waited and trip.needed_last(minute))
  claim if not quickest.has_to_wait(before.now()) { succeeds and trip == before }
  claim if every held in trip.start.tissues { route.rules_out_traps(held.limit, trip.mix) } {
    succeeds
  }

  claim terminates

  while trip.row_to_wait_for() is some(row) {
    // If every row was ready to begin with, no minute has been added.
    invariant if not quickest.has_to_wait(before.now()) { trip == before }
    decreases trip.unsettled()

    trip.wait_for(row, minute)
  }
}

fn rounded_up(planned: [Stop]) -> List<Stop> {
  claim are_rounded_up(result, planned)

  planned.map(stop => Stop {
    ..stop,
    seconds: rehearsal.plus(stop.seconds, (minute - stop.seconds.floor_mod(minute)) % minute),
  })
}

// On a safe route, a tissue that has made the stops up to `depth` is ready for the next level.
proof fn is_ready_on_the_way(
  held: Tissue,
  from: Depth,
  stops: [Stop],
  made: Int,
  depth: Depth,
  mix: Mix,
) {
  spec left = route.after_stops(held, from, stops[..made], mix)
  spec last = route.depth_after(from, stops[..made])
  spec here = climb.after(left, last, depth, mix)

  require route.keeps_limit(held, from, stops, 0, mix), route.are_in_order(stops, from)
  require 0 <= made <= stops.size, made == stops.size or stops[made].depth_mm < depth
  require 0 < depth <= last, depth <= from, depth == last or depth % route.stop_spacing == 0

  claim climb.keeps_limit(here, depth, route.level_above(depth), mix)

  next: Depth = if made < stops.size { stops[made].depth_mm } else { 0 }
  if made < stops.size { route.keeps_limit_up_to(held, from, stops, 0, mix, made) }
  climb.splits(left, last, depth, next, mix)
  climb.splits(here, depth, route.level_above(depth), next, mix)
}
