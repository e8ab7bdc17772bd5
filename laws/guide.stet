// Steps for the laws about a simulator that works out its own depths. They show that its student is
// safe by sending a guide along, who climbs just as planned and never has less nitrogen.

import ../ascent { Diver }
import ../model/climb
import ../model/pressure { Depth }
import ../model/tissue

// One second of the guide's climb to `to`, in which the student rises to `depth`. That's no deeper
// than the guide gets, and at most a second ahead.
internal fn rise_together(edit diver: Diver, edit guide: Diver, depth: Depth, to: Depth) {
  spec start = old guide
  spec reached = climb.one_second_up(start.depth, to)

  proved require to < diver.depth <= guide.depth
  proved require climb.one_second_up(reached, to) <= depth <= reached
  proved require guide.snapshot().holds_at_least(diver.snapshot()) and guide.can_climb(to)

  claim succeeds and diver.depth == depth and guide.depth == reached
  claim guide.is_climbing(start, to) and guide.can_climb(to) and guide.is_within_limits()
  claim guide.snapshot().holds_at_least(diver.snapshot())
  claim diver.is_within_limits() and diver.breach() == (old diver).breach()
  claim terminates

  next = max(guide.next_ascent_depth_mm(), to)

  spec more = pressure.inhaled(guide.depth, next, guide.mix)
  spec less = pressure.inhaled(diver.depth, depth, diver.mix)
  prove less <= more
  prove every row, held in guide.tissues {
    held.after_second(more).holds_at_least(diver.tissues[row].after_second(less))
  } by {
    // The guide starts with at least as much nitrogen.
    tissue.second_keeps_order(held, diver.tissues[row], more)

    // The guide also breathes at least as much.
    tissue.more_inhaled_is_more_held(diver.tissues[row], more, less)
  }

  guide.move_to(next, 1)

  // The guide is ready for where the student is about to be.
  prove guide.depth == next and guide.can_climb(to) and guide.is_within_limits()
  prove every held in guide.tissues { held.tolerates(depth) }

  diver.move_to(depth, 1)
}

internal fn stay_together(edit diver: Diver, edit guide: Diver, seconds: Int) {
  spec start = old guide

  proved require seconds >= 0 and guide.snapshot().holds_at_least_at_same_depth(diver.snapshot())
  proved require guide.is_within_limits() and diver.is_within_limits()

  claim succeeds and guide.has_stayed(start, seconds)
  claim guide.snapshot().holds_at_least_at_same_depth(diver.snapshot()) and guide.is_within_limits()
  claim diver.is_within_limits() and diver.breach() == (old diver).breach()

  spec inhaled = pressure.inhaled(guide.depth, guide.depth, guide.mix)
  prove every row, held in guide.tissues {
    held.after_stay(inhaled, seconds)
      .holds_at_least(diver.tissues[row].after_stay(inhaled, seconds))
  } by {
    tissue.stay_keeps_order(held, diver.tissues[row], inhaled, seconds)
  }

  diver.stay(seconds)
  guide.stay(seconds)
}
