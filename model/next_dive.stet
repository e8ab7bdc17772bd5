// Works out the surface break after which a student's next dive needs no stops.
//
// With no stops, no row waits for another. So each row is tried as if it were alone in the table.

import ./climb
import ./pressure { Depth, Mix, Move, MoveSeconds, Nitrogen }
import ./tissue { Tissue }

pub const max_stay_seconds = 24 * 60 * 60
pub type StaySeconds = Int where 0 <= it <= max_stay_seconds

// A steady descent from the surface, and then a stay at the bottom.
pub data NextDive { depth: Depth, descent: MoveSeconds, stay: StaySeconds, mix: Mix }

pub data Wait {
  // The fewest seconds from now for which this break and every longer one is enough.
  seconds: Int,
  // The first row that would need so long if it were alone. It's none if no break is needed.
  compartment: Size?,
}

// A break is enough if the student ends it within every limit, and then has a plan with no stops on
// arriving at the bottom and after every second of the stay.
pub type BreakNeeded =
  | wait(Wait)
  // A fresh student couldn't make the dive. The number is the first row that rules it out alone.
  | needs_stops_when_rested(Size)

// What's breathed during a break, and so what every row holds after a long enough one.
const rested: Nitrogen = pressure.inhaled(0, 0, pressure.air)

// A row that begins the dive as `start`, after the descent and some seconds of the stay.
pub spec fn NextDive.at_bottom(self, start: Tissue, stayed: Int) -> Tissue {
  arrived = start.after_move(Move { from: 0, to: @depth, seconds: @descent }, @mix, @descent)
  arrived.after_stay(pressure.inhaled(@depth, @depth, @mix), stayed)
}

// Whether a row is within its limit at the surface, and could then go straight up on arriving and
// after every second of the stay.
pub spec fn NextDive.allows(self, start: Tissue) -> Bool {
  start.tolerates(0) and every stayed in 0..=@stay {
    climb.keeps_limit(@at_bottom(start, stayed), @depth, 0, @mix)
  }
}

// Whether this break and every longer one is enough for a row, and no shorter one is.
pub spec fn NextDive.takes(self, held: Tissue, seconds: Int) -> Bool {
  seconds >= 0 and every waited: Int {
    if waited >= 0 {
      @allows(held.after_stay(rested, waited)) == (waited >= seconds)
    }
  }
}

// Whether this break and every longer one is enough for a row.
pub spec fn NextDive.takes_at_most(self, held: Tissue, seconds: Int) -> Bool {
  every waited: Int {
    if waited >= seconds { @allows(held.after_stay(rested, waited)) }
  }
}

pub spec fn Wait.is_right(self, dive: NextDive, tissues: [Tissue]) -> Bool {
  if not every held in tissues { dive.takes_at_most(held, @seconds) } { return false }

  row = @compartment else return @seconds == 0
  @seconds > 0
    and row < tissues.size
    and dive.takes(tissues[row], @seconds)
    and every earlier in 0..row { dive.takes_at_most(tissues[earlier], @seconds - 1) }
}

pub spec fn BreakNeeded.is_right(self, dive: NextDive, tissues: [Tissue]) -> Bool {
  match self {
    :wait(needed) => needed.is_right(dive, tissues)
      and every held in tissues { dive.allows(held.with_nitrogen(rested)) }
    :needs_stops_when_rested(row) => row < tissues.size
      and not dive.allows(tissues[row].with_nitrogen(rested))
      and every earlier in 0..row { dive.allows(tissues[earlier].with_nitrogen(rested)) }
  }
}

pub fn NextDive.break_needed(self, tissues: [Tissue]) -> BreakNeeded {
  claim result.is_right(self, tissues)
  claim terminates

  if tissues.find_where(held => not @is_allowed_for(held.with_nitrogen(rested))) is some(row) {
    return :needs_stops_when_rested(row)
  }

  var longest = Wait { seconds: 0, compartment: none }
  for row, held in tissues {
    // This is the answer for a table of the rows so far.
    invariant longest.is_right(self, tissues[..row])

    seconds = @break_for(held)
    if seconds > longest.seconds { longest = Wait { seconds, compartment: row } }
  }

  :wait(longest)
}

// The break that one row needs, for a dive that allows it when it's rested.
fn NextDive.break_for(self, start: Tissue) -> Int {
  proved require @allows(start.with_nitrogen(rested))
  claim @takes(start, result)
  claim terminates

  if @is_allowed_for(start) {
    proof first_is_for_good(self, start, 0)
    return 0
  }

  most = @most_nitrogen(start)
  var held = start, seconds = 0
  while held.nitrogen > most {
    invariant held == start.after_stay(rested, seconds)
    invariant seconds == 0 or not @allows(start.after_stay(rested, seconds - 1))
    decreases held.nitrogen

    proof less_is_allowed(self, held, start.with_nitrogen(most + 1))
    held = held.after_second(rested)
    seconds += 1
  }

  proof less_is_allowed(self, start.with_nitrogen(most), held)
  seconds
}

// The most that a row may hold as the dive begins, when it holds too much now.
fn NextDive.most_nitrogen(self, held: Tissue) -> Nitrogen {
  proved require @allows(held.with_nitrogen(rested)) and not @allows(held)

  claim rested <= result < held.nitrogen
  claim @allows(held.with_nitrogen(result)) and not @allows(held.with_nitrogen(result + 1))
  claim terminates

  prove held.nitrogen > rested by {
    if held.nitrogen <= rested { less_is_allowed(self, held.with_nitrogen(rested), held) }
  }

  // For most rows that are over a limit, it's enough to get back to it. That saves a search.
  capped: Nitrogen = min(held.nitrogen, held.limit.at(0))
  if @is_allowed_for(held.with_nitrogen(capped)) { return capped }

  var allowed: Nitrogen = rested, too_much: Nitrogen = capped
  while too_much - allowed > 1 {
    // The answer is always between the two.
    invariant @allows(held.with_nitrogen(allowed)) and not @allows(held.with_nitrogen(too_much))

    middle = (allowed + too_much) / 2
    if @is_allowed_for(held.with_nitrogen(middle)) { allowed = middle } else { too_much = middle }
  }

  allowed
}

// Works out NextDive.allows, without trying a climb at every second of the stay.
fn NextDive.is_allowed_for(self, start: Tissue) -> Bool {
  claim result == @allows(start)

  proof ends_decide(self, start)
  if not start.tolerates(0) { return false }

  move = Move { from: 0, to: @depth, seconds: @descent }
  var held = start
  for elapsed in 0..move.seconds {
    invariant held == start.after_move(move, @mix, elapsed)

    inhaled = pressure.inhaled(move.depth_at(elapsed), move.depth_at(elapsed + 1), @mix)
    held = held.after_second(inhaled)
  }

  // A row only fills or only empties during the stay, so it's fullest at one end or the other.
  leaving = held.after_seconds(pressure.inhaled(@depth, @depth, @mix), @stay)
  climb.is_safe(held, @depth, 0, @mix) and climb.is_safe(leaving, @depth, 0, @mix)
}

proof fn ends_decide(dive: NextDive, start: Tissue) {
  spec arrived = dive.at_bottom(start, 0)
  spec leaving = dive.at_bottom(start, dive.stay)
  spec are_ends_safe = climb.keeps_limit(arrived, dive.depth, 0, dive.mix)
    and climb.keeps_limit(leaving, dive.depth, 0, dive.mix)

  claim dive.allows(start) == (start.tolerates(0) and are_ends_safe)

  if are_ends_safe {
    inhaled = pressure.inhaled(dive.depth, dive.depth, dive.mix)
    fullest = if arrived.nitrogen <= inhaled { leaving } else { arrived }
    prove every stayed in 0..=dive.stay {
      climb.keeps_limit(dive.at_bottom(start, stayed), dive.depth, 0, dive.mix)
    } by {
      tissue.stay_goes_one_way(arrived, inhaled, 0, stayed)
      tissue.stay_goes_one_way(arrived, inhaled, stayed, dive.stay)
      climb.less_is_no_worse(fullest, dive.at_bottom(start, stayed), dive.depth, 0, dive.mix)
    }
  }
}

proof fn less_is_allowed(dive: NextDive, more: Tissue, less: Tissue) {
  require more.holds_at_least(less)
  claim if dive.allows(more) { dive.allows(less) }

  if dive.allows(more) {
    move = Move { from: 0, to: dive.depth, seconds: dive.descent }
    inhaled = pressure.inhaled(dive.depth, dive.depth, dive.mix)
    tissue.move_keeps_order(more, less, move, dive.mix, dive.descent)
    prove every stayed in 0..=dive.stay {
      climb.keeps_limit(dive.at_bottom(less, stayed), dive.depth, 0, dive.mix)
    } by {
      tissue.stay_keeps_order(dive.at_bottom(more, 0), dive.at_bottom(less, 0), inhaled, stayed)
      fuller = dive.at_bottom(more, stayed)
      climb.less_is_no_worse(fuller, dive.at_bottom(less, stayed), dive.depth, 0, dive.mix)
    }
  }
}

// During a break a row only goes toward being rested, which the dive allows. So once a break is
// enough, every longer one is.
proof fn stays_allowed(dive: NextDive, start: Tissue, earlier: Int, later: Int) {
  spec first = start.after_stay(rested, earlier)
  spec second = start.after_stay(rested, later)

  require 0 <= earlier <= later, dive.allows(start.with_nitrogen(rested))

  claim if dive.allows(first) { dive.allows(second) }

  tissue.stay_goes_one_way(start, rested, earlier, later)
  fuller = if start.nitrogen <= rested { start.with_nitrogen(rested) } else { first }
  less_is_allowed(dive, fuller, second)
}

proof fn first_is_for_good(dive: NextDive, start: Tissue, seconds: Int) {
  require seconds >= 0, dive.allows(start.with_nitrogen(rested))
  require dive.allows(start.after_stay(rested, seconds))
  require seconds == 0 or not dive.allows(start.after_stay(rested, seconds - 1))

  claim dive.takes(start, seconds)

  prove every waited: Int {
    if waited >= 0 {
      dive.allows(start.after_stay(rested, waited)) == (waited >= seconds)
    }
  } by {
    if waited >= seconds { stays_allowed(dive, start, seconds, waited) }
  }
}
