// Tries the time left, using only what the simulator can call.

import ../ascent { Ceiling, Diver, NoPlan }
import ../model/route { Stop, Trap }
import ../model/time_left { Countdown, TimeLeft }
import ./generated { ShortRows, ShortVisits, short_dive }
import ./students { day, descended, diver_with, lesson, looser_lesson, seconds_of_stops, visit }

fn countdown(seconds: Int, compartment: Size) -> TimeLeft {
  :countdown(Countdown { seconds, compartment })
}

test "the time left at 30 metres depends on the allowance, and counts down" {
  var diver = descended(looser_lesson, 30_000, 90)
  expect diver.time_left(0) == countdown(1039, 1) and diver.time_left(600) == countdown(1708, 1)

  diver.stay(1200)
  expect diver.time_left(0) == :already_over(1) and diver.time_left(600) == countdown(508, 1)
}

test "a leaner mix leaves more time" {
  expect descended(looser_lesson, 30_000, 90, mix: 680).time_left(0) == countdown(1495, 1)
}

test "a repeat dive has less time left than the first had" {
  var diver = descended(lesson, 18_000)
  expect diver.time_left(0) == countdown(2732, 1)

  diver.stay(2732)
  diver.ascend_to(0)
  diver.stay(3600)
  visit(edit diver, 18_000)
  expect diver.time_left(0) == countdown(2561, 1)
}

test "a shallow dive is limited by the slowest row, or not at all" {
  expect descended(looser_lesson, 12_000, 40).time_left(0) == countdown(9628, 2)
  expect descended(looser_lesson, 6000, 20).time_left(0) == :day_or_more
  expect diver_with(looser_lesson).time_left(0) == :day_or_more
}

test "the time left ends a second before a trap" {
  var diver = descended([(60, 1000, 100)], 3000, 10)
  expect diver.time_left(day) == countdown(329, 0)
  diver.stay(329)
  expect diver.time_left(day) == countdown(0, 0)
  diver.stay(1)
  expect diver.time_left(day) fails :no_plan(:trapped(Trap { depth_mm: 3000, compartment: 0 }))
}

test "a student above the ceiling is told so, unless the allowance is out of range" {
  var diver = descended(looser_lesson, 30_000, 90, stay: 1800)
  diver.ascend_to(0)
  before = diver.copy()

  expect diver.time_left(each(0, day)) fails :no_plan(:above_ceiling(ceiling))
    and ceiling == Ceiling { depth_mm: 2863, compartment: 1 }
  expect diver.time_left(each(-1, day + 1, Int.min_value())) fails :allowance
  expect diver == before and ascent.max_allowance_seconds == day
}

test "a copy that lingers takes nothing from the original's time" {
  diver = descended(looser_lesson, 30_000, 90)
  var other = diver.copy()
  other.stay(1200)
  expect other.plan().stops == [Stop { depth_mm: 3000, seconds: 188, compartment: 1 }]
  expect diver.plan().stops.is_empty() and diver.time_left(0) == countdown(1039, 1)
}

test "a day or more turns into a number just when second 86,400 stops fitting" {
  var diver = descended([(day, 1200, 100)], 10_000, 30)
  var scout = diver.copy(), first_with_stops = 0
  while seconds_of_stops(scout.plan()) == 0 {
    scout.stay(1)
    first_with_stops += 1
  }

  diver.stay(first_with_stops - day - 1)
  expect diver.time_left(0) == :day_or_more
  diver.stay(1)
  expect diver.time_left(0) == countdown(day - 1, 0)
}

// The slow, obvious way: stay a second at a time, and plan after each.
fn plain_time_left(start: Diver, allowance: Int) -> TimeLeft fails NoPlan {
  var diver = start.copy()
  for stayed in 0..=day {
    plan = diver.plan() catch reason {
      if stayed > 0 and reason is :trapped(trap) { return countdown(stayed - 1, trap.compartment) }
      fail reason
    }

    if seconds_of_stops(plan) > allowance {
      shallowest = plan.stops.min_by(stop => stop.depth_mm) else panic("there are stops")
      row = shallowest.compartment
      return if stayed == 0 { :already_over(row) } else { countdown(stayed - 1, row) }
    }

    before = diver.copy()
    diver.stay(1) catch _ { panic("a second is in range") }
    if diver == before { break }
  }

  :day_or_more
}

type Margin = Int where -20 <= it <= 300

test "the time left is the one that planning at every second finds" (
  rows: ShortRows,
  visits: ShortVisits,
  margin: Margin,
) {
  diver = short_dive(rows, visits)
  now = seconds_of_stops(diver.plan()) catch reason {
    expect diver.time_left(margin.abs()) fails :no_plan(given) and given == reason
    return
  }

  // An allowance that's near the present stops is the likeliest to be crossed.
  allowance = max(now + margin, 0)
  expect diver.time_left(allowance) == plain_time_left(diver, allowance)
}

test "stops that outgrow the allowance for a while end the time left, though they shrink again" {
  // The lean mix empties the fast row. Back on air, it refills while the slow one still empties.
  var diver = descended([(40, 1100, 100), (90, 1300, 400)], 30_000, 10, stay: 600)
  diver.set_mix(0)
  diver.move_to(15_000, 50)
  diver.set_mix(790)

  for (stay, total) in [(0, 113), (28, 115), (day, 112)] {
    var scout = diver.copy()
    scout.stay(stay)
    expect seconds_of_stops(scout.plan()) == total
  }

  expect diver.time_left(112) is :already_over(_)
  expect diver.time_left(114) is :countdown(Countdown { seconds: 27, .. })
  expect diver.time_left(115) == :day_or_more

  // Each later start puts the strides somewhere else.
  for _ in 0..60 {
    diver.stay(1)
    expect diver.time_left(114) == plain_time_left(diver, 114)
  }
}
