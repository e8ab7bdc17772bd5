// Laws that compare the break that's needed with waiting and then making the dive.

import ../ascent { Diver }
import ../model/climb
import ../model/fitting
import ../model/next_dive { NextDive }
import ./fast_forward { after_staying }
import ./record { shows_too_much }

fn has_no_stops(diver: Diver) -> Bool {
  proved require diver.depth > 0
  claim result == diver.can_climb(0)

  prove if diver.can_climb(0) {
    diver.is_within_limits() and fitting.fits(diver.snapshot(), 0)
  } by {
    fitting.direct_climb_fits(diver.snapshot())
  }

  plan = diver.plan() catch reason {
    if reason is :trapped(trap) {
      proof fitting.trap_never_fits(diver.snapshot(), trap, 0)
    }

    return false
  }

  proof fitting.trip_decides(diver.snapshot(), plan.seconds_to_surface, 0)
  plan.stops.is_empty()
}

// Whether a break that ends now is enough. This plays the dive, and plans after every second.
fn is_enough(start: Diver, dive: NextDive) -> Bool {
  proved require start.depth == 0 and dive.depth > 0 and dive.mix == start.mix
  claim succeeds and result == every held in start.tissues { dive.allows(held) }

  if shows_too_much(start) { return false }

  var arrived = start.copy()
  arrived.move_to(dive.depth, dive.descent)
  for stayed in 0..dive.stay + 1 {
    invariant every held in start.tissues {
      every earlier in 0..stayed {
        climb.keeps_limit(dive.at_bottom(held, earlier), dive.depth, 0, dive.mix)
      }
    }

    diver = after_staying(arrived, stayed)
    prove diver.tissues.size == start.tissues.size
      and every row, held in start.tissues { diver.tissues[row] == dive.at_bottom(held, stayed) }
    if not has_no_stops(diver) { return false }
  }

  true
}

// After the break that was told, or any longer one, the dive needs no stops. No shorter break is
// enough.
pub fn break_is_exact(start: Diver, dive: NextDive, waited: Int) -> Bool {
  require start.depth == 0, dive.depth > 0, dive.mix == start.mix, waited >= 0
  claim succeeds and result

  :wait(needed) = start.break_needed(dive.depth, dive.descent, dive.stay) else return true
  is_enough(after_staying(start, waited), dive) == (waited >= needed.seconds)
}

// A student is told a break exactly when a fresh one with the same table could make the dive.
pub fn rested_means_fresh(start: Diver, fresh: Diver, dive: NextDive) -> Bool {
  require start.depth == 0,
    fresh.depth == 0,
    dive.depth > 0,
    dive.mix == start.mix,
    dive.mix == fresh.mix
  proved require fresh.has_same_table(start)
  proved require every held in fresh.tissues { held.nitrogen == 790_000_000_000 }

  claim succeeds and result

  needed = start.break_needed(dive.depth, dive.descent, dive.stay)
  (needed is :wait(_)) == is_enough(fresh, dive)
}
