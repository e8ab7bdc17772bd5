// What someone would write down who watched every second of a dive. The claims on Diver say that
// its record is exactly this, however the time was passed. None of it is built.

import ./climb
import ./pressure { Depth, Move }
import ./snapshot { Snapshot }
import ./tissue { Tissue }

// A moment above the ceiling, and the row that set the ceiling then.
pub spec data Sighting { depth: Depth, ceiling: Depth, row: Int? }

pub spec fn Sighting.height(self) -> Int { @ceiling - @depth }

pub spec data Watcher { student: Snapshot, seconds_over: Int, worst: Sighting? }

// A second that ends over a limit is counted, and becomes the worst if it's higher above the
// ceiling than any before. Any other second leaves the record alone.
pub spec fn Watcher.after_second(self, to: Depth) -> Watcher {
  student = @student.after_second(to)
  if student.is_within_limits() { return Watcher { ..self, student } }

  seen = sighting(student.tissues, to)
  worst = if @worst is some(earlier) and earlier.height() >= seen.height() { earlier } else { seen }
  Watcher { student, seconds_over: @seconds_over + 1, worst }
}

pub spec fn Watcher.after_stay(self, seconds: Int) -> Watcher {
  if seconds <= 0 { self } else { @after_stay(seconds - 1).after_second(@student.depth) }
}

pub spec fn Watcher.after_move(self, move: Move, elapsed: Int) -> Watcher {
  if not 1 <= elapsed <= move.seconds { return self }
  @after_move(move, elapsed - 1).after_second(move.depth_at(elapsed))
}

pub spec fn Watcher.after_climb(self, to: Depth) -> Watcher {
  decreases @student.depth

  if @student.depth <= to { return self }
  @after_second(climb.one_second_up(@student.depth, to)).after_climb(to)
}

// The ceiling of a student who is over a limit, which counts only the nitrogen held now, and the
// first row that sets it.
pub spec fn sighting(tissues: [Tissue], depth: Depth) -> Sighting {
  last = tissues.last() else return Sighting { depth, ceiling: 0, row: none }
  earlier = sighting(tissues[..tissues.size - 1], depth)
  if last.shallowest_tolerated() <= earlier.ceiling { return earlier }
  Sighting { depth, ceiling: last.shallowest_tolerated(), row: tissues.size - 1 }
}

// Once a second's wait changes nothing, nor does any longer one.
pub proof fn stays_settled(start: Watcher, settled_at: Int, seconds: Int) {
  spec settled = start.after_stay(settled_at)

  require 0 <= settled_at <= seconds, settled.after_second(start.student.depth) == settled

  claim start.after_stay(seconds) == settled
}
