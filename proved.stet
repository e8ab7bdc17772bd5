// Laws about several calls. Each is a function that makes the calls that a simulator would, and
// nothing here is built into the library.

import ./ascent { Diver }
import ./model/pressure { Depth, Move, MoveSeconds }

// One move gives exactly the loading of playing it second by second. It may be a stay.
pub fn fast_forward_is_exact(start: Diver, to: Depth, seconds: MoveSeconds) -> Bool {
  claim succeeds and result

  var fast = copy start, slow = copy start
  fast.move_to(to, seconds)

  move = Move { from: start.depth, to, seconds }
  for elapsed in 0..seconds {
    invariant slow.depth == move.depth_at(elapsed)
    invariant if to == start.depth {
      slow.has_stayed(start, elapsed)
    } else {
      slow.has_moved(start, move, elapsed)
    }

    slow.move_to(move.depth_at(elapsed + 1), 1)
  }

  fast.tissues == slow.tissues and fast.depth == slow.depth
}

// So does a stay or a surface break of any length.
pub fn long_stay_is_exact(start: Diver, seconds: Int) -> Bool {
  require seconds >= 0
  claim succeeds and result

  var fast = copy start, slow = copy start
  fast.stay(seconds)
  for elapsed in 0..seconds {
    invariant slow.has_stayed(start, elapsed)

    slow.stay(1)
  }

  fast.tissues == slow.tissues
}
