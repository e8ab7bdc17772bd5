// Laws about passing many seconds in one call.

import ../ascent { Diver }
import ../model/pressure { Depth, Move, MoveSeconds }

// One move gives exactly the loading and the record of playing it second by second. It may be a
// stay.
pub fn fast_forward_is_exact(start: Diver, to: Depth, seconds: MoveSeconds) -> Bool {
  claim succeeds and result

  var fast = copy start, slow = copy start
  fast.move_to(to, seconds)

  move = Move { from: start.depth, to, seconds }
  for elapsed in 0..seconds {
    invariant slow.watcher()
      == if to == start.depth {
        start.watcher().after_stay(elapsed)
      } else {
        start.watcher().after_move(move, elapsed)
      }

    slow.move_to(move.depth_at(elapsed + 1), 1)
  }

  fast == slow
}

// A stay or a surface break of any length gives exactly the loading and the record of playing it
// second by second.
pub fn long_stay_is_exact(start: Diver, seconds: Int) -> Bool {
  require seconds >= 0
  claim succeeds and result

  var fast = copy start, slow = copy start
  fast.stay(seconds)
  for elapsed in 0..seconds {
    invariant slow.depth == start.depth and slow.watcher() == start.watcher().after_stay(elapsed)

    slow.stay(1)
  }

  fast == slow
}

// An ascent to any depth gives exactly the loading and the record of animating it with
// Diver.next_ascent_depth_mm.
pub fn ascent_is_exact(start: Diver, to: Depth) -> Bool {
  require to <= start.depth
  claim succeeds and result
  claim terminates

  var fast = copy start, slow = copy start
  fast.ascend_to(to)
  while slow.depth_mm() > to {
    invariant slow.watcher().after_climb(to) == fast.watcher()
    decreases slow.depth

    slow.move_to(max(slow.next_ascent_depth_mm(), to), 1)
  }

  fast == slow
}

// A copy of the student, that many seconds later.
internal fn after_staying(start: Diver, seconds: Int) -> Diver {
  require seconds >= 0

  claim succeeds and result.snapshot() == start.snapshot().after_stay(seconds)
  claim if start.is_within_limits() { succeeds and result.is_within_limits() }

  var diver = start.copy()
  diver.stay(seconds)
  diver
}
