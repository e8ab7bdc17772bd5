// Works out the surface break after which a student's next dive needs no stops.
//
// With no stops, no row waits for another. So each row is tried as if it were alone in the table.

import ./climb
import ./pressure { Depth, Mix, Move, MoveSeconds, Nitrogen }
import ./tissue { Tissue }

pub const max_stay_seconds = 24 * 60 * 60
pub type StaySeconds = Int where 0 <= it <= max_stay_seconds

// A steady descent from the surface, and then a stay at the bottom.
pub data NextDive { depth: Depth, descent: MoveSeconds, stay: StaySeconds, mix: Mix }

pub data Wait {
  // The fewest seconds from now for which this break and every longer one is enough.
  seconds: Int,
  // The first row that would need so long if it were alone. It's none if no break is needed.
  compartment: Size?,
}

// A break is enough if the student ends it within every limit, and then has a plan with no stops on
// arriving at the bottom and after every second of the stay.
pub type BreakNeeded =
  | wait(Wait)
  // A fresh student couldn't make the dive. The number is the first row that rules it out alone.
  | needs_stops_when_rested(Size)

// What's breathed during a break, and so what every row holds after a long enough one.
const rested: Nitrogen = pressure.inhaled(0, 0, pressure.air)

pub fn NextDive.break_needed(self, tissues: [Tissue]) -> BreakNeeded {
  if tissues.find_where(held => not @suits(held.settled_on(rested))) is some(row) {
    return :needs_stops_when_rested(row)
  }

  var longest = Wait { seconds: 0, compartment: none }
  for row, held in tissues {
    seconds = @break_for(held)
    if seconds > longest.seconds { longest = Wait { seconds, compartment: row } }
  }

  :wait(longest)
}

// The break that one row needs, for a dive that suits it when it's rested.
fn NextDive.break_for(self, start: Tissue) -> Int {
  if @suits(start) { return 0 }

  most = @most_nitrogen(start)
  var held = start, seconds = 0
  while held.nitrogen > most {
    held = held.after_second(rested)
    seconds += 1
  }

  seconds
}

// The most that a row may hold as the dive begins, when it holds too much now.
fn NextDive.most_nitrogen(self, held: Tissue) -> Nitrogen {
  // For most rows that are over a limit, it's enough to get back to it. That saves a search.
  capped: Nitrogen = min(held.nitrogen, held.limit.at(0))
  if @suits(held.settled_on(capped)) { return capped }

  var allowed: Nitrogen = rested, too_much: Nitrogen = capped
  while too_much - allowed > 1 {
    middle = (allowed + too_much) / 2
    if @suits(held.settled_on(middle)) { allowed = middle } else { too_much = middle }
  }

  allowed
}

// Whether a row is within its limit at the surface, and could then make the dive with no stops.
fn NextDive.suits(self, start: Tissue) -> Bool {
  if not start.tolerates(0) { return false }

  move = Move { from: 0, to: @depth, seconds: @descent }
  var held = start
  for elapsed in 0..move.seconds {
    inhaled = pressure.inhaled(move.depth_at(elapsed), move.depth_at(elapsed + 1), @mix)
    held = held.after_second(inhaled)
  }

  // A row only fills or only empties during the stay, so it's fullest at one end or the other.
  at_bottom = pressure.inhaled(@depth, @depth, @mix)
  climb.is_safe(held, @depth, 0, @mix)
    and climb.is_safe(held.after_seconds(at_bottom, @stay), @depth, 0, @mix)
}
