// Tries the break that's needed, using only what the simulator can call.

import ../ascent { Diver }
import ../model/next_dive { BreakNeeded, Wait }
import ./generated { Oxygen, RowUpTo, ShortRows, ShortVisit, ShortVisits, short_dive }
import ./students { Row, at_wreck, day, descended, diver_with, follow, lesson, looser_lesson }

fn wait(seconds: Int, compartment: Size?) -> BreakNeeded { :wait(Wait { seconds, compartment }) }

// A student who has come straight up from a stay at 30 metres.
fn surfaced(rows: [Row], stay: Int) -> Diver {
  var diver = descended(rows, 30_000, 90, stay)
  diver.ascend_to(0)
  diver
}

test "a longer second dive needs a longer break, until none is enough" {
  diver = surfaced(looser_lesson, 600)
  expect diver.break_needed(18_000, 60, 600) == wait(0, none)
  expect diver.break_needed(18_000, 60, 1800) == wait(414, 1)
  expect diver.break_needed(18_000, 60, 3600) == :needs_stops_when_rested(1)
}

test "a leaner mix for the next dive needs a shorter break" {
  var diver = at_wreck(lesson, 1500)
  follow(edit diver, diver.plan().stops)
  expect diver.break_needed(18_000, 120, 1800) == wait(2601, 2)
  diver.set_mix(680)
  expect diver.break_needed(18_000, 120, 1800) == wait(1127, 2)
}

test "a student who is over a limit gets an answer, and asking adds nothing to the record" {
  diver = surfaced(looser_lesson, 1800)
  recorded = diver.breach()
  expect diver.time_left(0) fails :no_plan(:above_ceiling(_))
  expect diver.break_needed(6000, 20, 600) == wait(534, 1)
  expect recorded is not none and diver.breach() == recorded and diver.copy().breach() == recorded
}

test "a dive that only works with less nitrogen than air leaves has no break that's enough" {
  var diver = descended(looser_lesson, 3000, 10, stay: 3600, mix: 0)
  diver.ascend_to(0)
  diver.set_mix(790)
  expect is_enough(diver, 18_000, 60, 3000)
  expect diver.break_needed(18_000, 60, 3000) == :needs_stops_when_rested(1)
}

test "a number out of range is refused first, and then a student who is under water" {
  diver = descended(looser_lesson, each(0, 1), 1)
  before = diver.copy()
  expect diver.break_needed(each(0, 300_001), 60, 600) fails :depth
  expect diver.break_needed(18_000, each(0, day + 1), 600) fails :descent
  expect diver.break_needed(18_000, 60, each(-1, day + 1)) fails :stay
  expect diver.break_needed(-1, 0, -1) fails :depth
  expect diver.break_needed(1, 0, -1) fails :descent
  expect (diver.break_needed(18_000, 60, 600) fails :under_water) == (diver.depth_mm() == 1)
  expect diver == before and ascent.max_next_stay_seconds == day
}

test "the ends of each range are accepted" {
  diver = diver_with(looser_lesson)
  expect diver.break_needed(1, each(1, day), each(0, day)) == wait(0, none)
  expect diver.break_needed(300_000, day, day) == :needs_stops_when_rested(0)
}

test "a break can take many days, and names the first of two equal rows" {
  // Even when they start rested, this dive leaves the slow rows less than a millibar to spare.
  slow = (day, 1000, 100)
  var diver = surfaced([looser_lesson[0], slow, slow], day)
  :wait(needed) = diver.break_needed(5300, 10, day) else panic("a fresh student can make it")
  expect needed.seconds > 9 * day and needed.compartment == 1

  diver.stay(needed.seconds - 1)
  expect not is_enough(diver, 5300, 10, day)
  diver.stay(1)
  expect is_enough(diver, 5300, 10, day)
}

// Whether a break that ends now is enough. This plays the dive, and plans after every second.
fn is_enough(start: Diver, depth: Int, descent: Int, stay: Int) -> Bool {
  if start.ceiling().depth_mm > 0 { return false }

  var diver = start.copy()
  diver.move_to(depth, descent)
  for _ in 0..=stay {
    plan = diver.plan() catch _ { return false }
    if not plan.stops.is_empty() { return false }
    diver.stay(1)
  }

  true
}

type Depth = Int where 1 <= it <= 30_000
type Descent = Int where 1 <= it <= 20
type Stay = Int where 0 <= it <= 20
data Question { depth: Depth, descent: Descent, stay: Stay, oxygen: Oxygen }

// The slow, obvious way: try every break, until the student is as good as fresh. It's none if that
// last one isn't enough.
fn plain_break(start: Diver, next: Question) -> Int? {
  var diver = start.copy(), waited = 0, enough_since: Int? = none
  loop {
    if not is_enough(diver, next.depth, next.descent, next.stay) {
      enough_since = none
    } else if enough_since is none {
      enough_since = waited
    }

    before = diver.copy()
    diver.stay(1)
    if diver == before { return enough_since }
    waited += 1
  }
}

fn between_dives(rows: ShortRows, visits: ShortVisits, next: Question) -> Diver {
  var diver = short_dive(rows, visits)
  diver.move_to(0, 1)
  diver.set_mix(1000 - next.oxygen)
  diver
}

fn plain_answer(rows: ShortRows, visits: ShortVisits, next: Question) -> BreakNeeded {
  whole = plain_break(between_dives(rows, visits, next), next)
  row = rows.find_where(alone => plain_break(between_dives([alone], visits, next), next) == whole)
    else panic("some row is responsible")

  seconds = whole else return :needs_stops_when_rested(row)
  wait(seconds, if seconds == 0 { none } else { row })
}

test "the break is the one that trying every break finds" (
  rows: ShortRows,
  visits: ShortVisits,
  next: Question,
) {
  diver = between_dives(rows, visits, next)
  expect diver.break_needed(next.depth, next.descent, next.stay) == plain_answer(rows, visits, next)
}

// Generated dives are seldom close enough to a limit to set the break, so this closes in on one.
test "the break is the one that trying every break finds, as the dive gets harder" {
  rows: ShortRows = [
    RowUpTo { half_time: 20, at_surface: 1400, slope: 150 },
    RowUpTo { half_time: 60, at_surface: 1450, slope: 100 },
  ]
  visits: ShortVisits = [ShortVisit { depth: 40_000, travel: 5, stay: 20, oxygen: 0 }]

  var breaks = Set<Int>()
  for metres in 1..=17 {
    next = Question { depth: metres * 1000, descent: 2, stay: 10, oxygen: 0 }
    answer = between_dives(rows, visits, next).break_needed(next.depth, next.descent, next.stay)
    expect answer == plain_answer(rows, visits, next)
    breaks.add(if answer is :wait(needed) { needed.seconds } else { -1 })
  }

  expect breaks.size >= 5 and breaks.has(-1)
}
