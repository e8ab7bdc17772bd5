// Works out a plan, which waits at each level for the fewest seconds that make the next climb safe.

import ./climb
import ./pressure { Depth, Mix }
import ./quickest
import ./rehearsal { Rehearsal }
import ./route { Plan, Stop, Trap }
import ./snapshot { Snapshot }
import ./tissue { Tissue }

// Whether each stop names a row of the table that needs all of it.
pub spec fn are_needed(start: [Tissue], from: Depth, stops: [Stop], mix: Mix) -> Bool {
  decreases stops.size

  if stops.is_empty() { return true }
  route.needs_last(1, start, from, stops, mix)
    and are_needed(start, from, stops[..stops.size - 1], mix)
}

pub spec fn begins_with_wait(stops: [Stop], from: Depth) -> Bool {
  stops.first() is some(stop) and stop.depth_mm == from
}

pub fn plan(start: [Tissue], from: Depth, mix: Mix) -> Plan fails Trap {
  spec student = Snapshot { tissues: start, depth: from, mix }

  claim if succeeds {
    every held in start { route.keeps_limit(held, from, result.stops, 0, mix) }
  }

  claim if succeeds {
    route.are_in_order(result.stops, from) and every stop in result.stops { stop.seconds > 0 }
  }

  claim if succeeds { are_needed(start, from, result.stops, mix) }
  claim if succeeds {
    result.seconds_to_surface == from.ceil_div(climb.speed) + result.stops.sum(stop => stop.seconds)
  }

  claim if succeeds { quickest.surfaces_in(student, result.seconds_to_surface) }
  claim if succeeds {
    begins_with_wait(result.stops, from) == quickest.has_to_wait(student)
  }

  claim if fails trap { quickest.ends_in(student, trap) }
  claim if every held in start { route.rules_out_traps(held.limit, mix) } { succeeds }
  claim terminates

  var trip = Rehearsal.new(start, from, mix)
  while trip.depth > 0 {
    // No second so far has been wasted, and each stop names a row that needed all of it.
    invariant is_quickest(trip) and are_needed(start, from, trip.stops, mix)

    // The first pass settles whether there's a stop at the present depth.
    invariant if trip.depth == from {
      trip.stops.is_empty() and trip.now() == student
    } else {
      begins_with_wait(trip.stops, from) == quickest.has_to_wait(student)
    }

    decreases trip.depth

    wait_fewest_seconds(edit trip)

    spec ready = trip
    trip.go_up()
    proof quickest.joins(
      student,
      ready.now(),
      trip.now(),
      ready.elapsed(),
      trip.elapsed() - ready.elapsed(),
    )
  }

  trip.into_plan()
}

// Whether a rehearsal is just where the quickest student would be by now.
spec fn is_quickest(trip: Rehearsal) -> Bool {
  quickest.reaches(trip.start, trip.now(), trip.elapsed())
}

// Waits a second at a time, until every row is ready.
fn wait_fewest_seconds(edit trip: Rehearsal) fails Trap {
  spec arrived = old trip

  proved require trip.depth > 0 and trip.waited == 0 and is_quickest(trip)

  claim trip.is_at_same_stop(arrived)
  claim if succeeds { is_quickest(trip) and not quickest.has_to_wait(trip.now()) }
  claim if succeeds { (trip.waited > 0) == quickest.has_to_wait(arrived.now()) }
  claim if succeeds and trip.waited > 0 { trip.needed_last(1) }
  claim if fails trap { quickest.ends_in(trip.start, trap) }
  claim if every held in trip.start.tissues { route.rules_out_traps(held.limit, trip.mix) } {
    succeeds
  }

  claim terminates

  proof quickest.traps_lay_ahead(trip.start, trip.elapsed())
  var row = trip.row_to_wait_for() else return
  loop {
    invariant trip.is_at_same_stop(arrived) and is_quickest(trip)
    invariant trip.is_worth_waiting_for(row)
    decreases trip.unsettled()

    spec before = trip.now()
    trip.wait_for(row, 1)
    prove trip.now() == before.after_second(trip.depth)

    // Trying a climb costs far more than a second's wait, so the others are only tried once this
    // one is ready. They all have to be tried then, since the wait may have loaded a slow one.
    if trip.is_ready(trip.tissues[row]) {
      proof quickest.traps_lay_ahead(trip.start, trip.elapsed())
      row = trip.row_to_wait_for() else return
    }
  }
}
