// The law about a slate's time. That following a slate is safe is in stops.stet.

import ../ascent { Diver }
import ../model/pressure { Depth }
import ../model/route

// A student who follows the slate surfaces after just the time that it shows.
pub fn slate_takes_the_time_shown(start: Diver) -> Bool {
  claim succeeds and result
  claim terminates

  slate = start.slate() catch _ { return true }
  var diver = copy start, elapsed = 0
  for at, stop in slate.stops {
    invariant diver.depth == route.depth_after(start.depth, slate.stops[..at])
    invariant elapsed + diver.depth.ceil_div(150)
      == start.depth.ceil_div(150) + slate.stops[..at].sum(made => made.seconds)

    elapsed += timed_ascent(edit diver, stop.depth_mm)
    diver.stay(stop.seconds)
    elapsed += stop.seconds
  }

  elapsed += timed_ascent(edit diver, 0)
  diver.depth_mm() == 0 and elapsed == slate.seconds_to_surface
}

// Climbs a second at a time, as Diver.ascend_to does (ascent_is_exact), and counts the seconds.
fn timed_ascent(edit diver: Diver, to: Depth) -> Int {
  spec from = (old diver).depth

  proved require to == diver.depth or (to < diver.depth and to % 3000 == 0)

  claim succeeds and diver.depth == to and result == from.ceil_div(150) - to.ceil_div(150)
  claim terminates

  var seconds = 0
  while diver.depth_mm() > to {
    decreases diver.depth

    diver.move_to(diver.next_ascent_depth_mm(), 1)
    seconds += 1
  }

  seconds
}
