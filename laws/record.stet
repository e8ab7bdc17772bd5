// The law about the record of time spent over a limit.

import ../ascent { Diver }
import ../model/pressure { Depth }

// Whether the simulator's graph shows some compartment over its limit.
internal fn shows_too_much(diver: Diver) -> Bool {
  claim result == not diver.is_within_limits()

  for row in 0..diver.tissues.size {
    if diver.loading(row) is some(shown) and shown.nitrogen_microbar > shown.limit_microbar {
      return true
    }
  }

  false
}

fn seconds_recorded(diver: Diver) -> Int { diver.breach()?.seconds else 0 }

// A student is told of a second exactly when the graph shows it over a limit, and the record's
// worst moment is then at least as bad. By the laws in fast_forward.stet, that holds for each
// second of a longer call too.
pub fn a_second_over_a_limit_is_told(start: Diver, to: Depth) -> Bool {
  claim succeeds and result

  var diver = copy start
  diver.move_to(to, 1)
  if not shows_too_much(diver) { return diver.breach() == start.breach() }

  told = diver.breach() else return false
  told.seconds == seconds_recorded(start) + 1
    and told.ceiling.depth_mm - told.depth_mm >= diver.ceiling().depth_mm - to
    and diver.ceiling().depth_mm > to
}
