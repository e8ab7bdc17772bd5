// Tries the slate, using only what the simulator can call.

import ../ascent { Ceiling, Diver, NoSlate }
import ../model/pressure { Depth }
import ../model/route { Plan, Stop, Trap }
import ./generated { LongRows, LongVisits, long_dive }
import ./students {
  at_wreck, descended, diver_with, follow, hurt_by_climb, lesson, looser_lesson, next_level,
  seconds_of_stops,
}

// Each stop is a depth, its seconds and its row.
fn trip(stops: [(Depth, Int, Size)], seconds_to_surface: Int) -> Plan {
  Plan {
    stops: stops.map(stop => Stop { depth_mm: stop.0, seconds: stop.1, compartment: stop.2 }),
    seconds_to_surface,
  }
}

test "the slate has no stops until the plan has one" {
  expect diver_with(looser_lesson).slate() == trip([], 0)

  var diver = descended(looser_lesson, 30_000, 90, stay: 1039)
  expect diver.slate() == trip([], 200)
  diver.stay(1)
  expect diver.plan() == trip([(3000, 2, 1)], 202) and diver.slate() == trip([(3000, 60, 1)], 260)
}

test "a stop of whole minutes is kept, and a second more adds a minute" {
  var diver = descended(looser_lesson, 30_000, 90, stay: 1138)
  expect diver.plan() == trip([(3000, 120, 1)], 320) and diver.slate() == diver.plan()
  diver.stay(1)
  expect diver.plan() == trip([(3000, 121, 1)], 321)
  expect diver.slate() == trip([(3000, 180, 1)], 380)
}

test "each stop is rounded up, even where the longer ones before it would let it be shorter" {
  diver = descended(looser_lesson, 45_000, 150, stay: 1500)
  expect diver.slate() == trip([(9000, 240, 1), (6000, 600, 1), (3000, 660, 1)], 1800)
  expect diver.plan() == trip([(9000, 203, 1), (6000, 557, 1), (3000, 658, 1)], 1718)
}

test "a leaner mix has a shorter slate" {
  diver = descended(looser_lesson, 45_000, 150, stay: 1500, mix: 680)
  expect diver.slate() == trip([(6000, 300, 1), (3000, 600, 1)], 1200)
}

test "the plan and the slate use a mix that's set on the way up" {
  var diver = at_wreck(lesson, 1500)
  diver.ascend_to(21_000)
  diver.set_mix(500)
  expect diver.plan() == trip([(6000, 325, 1), (3000, 449, 1)], 914)
  expect diver.slate() == trip([(6000, 360, 1), (3000, 480, 1)], 980)

  follow(edit diver, diver.slate().stops)
  expect diver.breach() is none
}

test "a stop at the present depth starts now" {
  var diver = descended(looser_lesson, 30_000, 90, stay: 1200)
  expect diver.slate() == trip([(3000, 240, 1)], 440)
  diver.ascend_to(3000)
  diver.stay(100)
  expect diver.plan() == trip([(3000, 88, 1)], 108) and diver.slate() == trip([(3000, 120, 1)], 140)
}

test "a stop between two levels is rounded up, and the climb from it isn't" {
  var diver = descended(looser_lesson, 45_000, 150, stay: 1500)
  diver.ascend_to(9000)
  diver.stay(203)
  diver.ascend_to(6000)
  diver.stay(400)
  diver.ascend_to(4100)
  expect diver.slate() == trip([(4100, 180, 1), (3000, 660, 1)], 868)
}

test "a student above the ceiling is told so, and keeps the same record" {
  var diver = descended(looser_lesson, 30_000, 90, stay: 1800)
  diver.ascend_to(0)
  before = diver.copy()

  expect diver.slate() fails :no_plan(:above_ceiling(Ceiling { depth_mm: 2863, compartment: 1 }))
  expect diver == before and diver.breach() is not none
}

test "a student who's trapped is told so" {
  diver = descended([(60, 1000, 100)], 3000, 10, stay: 330)
  expect diver.slate() fails :no_plan(:trapped(Trap { depth_mm: 3000, compartment: 0 }))
}

// The plan's stops, just rounded up.
fn rounded_stops(diver: Diver) -> List<Stop> {
  diver.plan().stops.map(stop => Stop { ..stop, seconds: stop.seconds.ceil_div(60) * 60 })
}

fn goes_over_a_limit(start: Diver, stops: [Stop]) -> Bool {
  var diver = start.copy()
  follow(edit diver, stops)
  diver.breach() != start.breach()
}

test "a minute is added where just rounding up would take the student over a limit" {
  diver = descended(lesson, 60_000, 120, stay: 918)
  expect diver.plan()
    == trip([(12_000, 6, 0), (9000, 325, 1), (6000, 536, 1), (3000, 658, 2)], 1925)
  expect goes_over_a_limit(diver, rounded_stops(diver))

  slate = diver.slate()
  expect slate == trip([(12_000, 60, 0), (9000, 360, 1), (6000, 540, 1), (3000, 720, 2)], 2080)
  expect not goes_over_a_limit(diver, slate.stops)
}

test "a stop with minutes added names the row that needs them" {
  diver = descended([(120, 1300, 100), (1200, 1100, 120)], 18_000, 30, stay: 350)
  expect diver.plan() == trip([(9000, 8, 0), (6000, 85, 0), (3000, 101, 0)], 314)
  expect goes_over_a_limit(diver, rounded_stops(diver))

  slate = diver.slate()
  expect slate == trip([(9000, 60, 0), (6000, 120, 0), (3000, 300, 1)], 600)
  expect not goes_over_a_limit(diver, slate.stops)
}

test "a stop is added where the plan has none, if the climb needs it" {
  var diver = descended([(10, 1200, 120), (120, 1100, 100)], 21_000, 30, stay: 10)
  diver.move_to(7500, 1)
  expect diver.plan() == trip([(7500, 1, 0)], 51)
  expect goes_over_a_limit(diver, rounded_stops(diver))

  slate = diver.slate()
  expect slate == trip([(7500, 60, 0), (3000, 60, 1)], 170)
  expect not goes_over_a_limit(diver, slate.stops)
}

test "there's no slate if whole minutes would trap the student, though the plan is safe" {
  diver = descended([(60, 1100, 110), (1200, 1020, 110)], 15_000, 30, stay: 270)
  expect diver.plan() == trip([(9000, 1, 0), (6000, 64, 0), (3000, 104, 0)], 269)
  expect goes_over_a_limit(diver, rounded_stops(diver))

  expect diver.slate() fails :trapped(Trap { depth_mm: 3000, compartment: 1 })
  expect not goes_over_a_limit(diver, diver.plan().stops)
}

type SlateAnswer = slate(Plan) | no_slate(NoSlate)

fn slate_answer(diver: Diver) -> SlateAnswer {
  SlateAnswer.slate(diver.slate()) catch reason { :no_slate(reason) }
}

// Whether a row would still be hurt by the climb after every tissue has stopped changing.
fn is_never_ready(start: Diver, row: Size, level: Int) -> Bool {
  var diver = copy start
  diver.stay(Int.max_value())
  hurt_by_climb(diver, level).has(row)
}

// The slow, obvious slate. At each level it waits whole minutes until it has waited as long as the
// plan does there, and then until the climb doesn't hurt.
fn plain_slate(start: Diver) -> SlateAnswer {
  plan = start.plan() catch reason { return :no_slate(:no_plan(reason)) }

  var diver = copy start, slate = Plan { stops: [], seconds_to_surface: 0 }
  while diver.depth_mm() > 0 {
    depth_mm = diver.depth_mm()
    level = next_level(depth_mm)
    planned = plan.stops.first_where(stop => stop.depth_mm == depth_mm)
    var stop: Stop? = none, seconds = 0
    loop {
      var compartment: Size = 0
      if planned is some(least) and seconds < least.seconds {
        compartment = least.compartment
      } else {
        compartment = hurt_by_climb(diver, level).first() else break
        if is_never_ready(diver, compartment, level) {
          return :no_slate(:trapped(Trap { depth_mm, compartment }))
        }
      }

      diver.stay(60)
      seconds += 60
      stop = Stop { depth_mm, seconds, compartment }
    }

    if stop is some(made) { slate.stops.push(made) }
    diver.ascend_to(level)
    slate.seconds_to_surface += seconds + (depth_mm - level).ceil_div(150)
  }

  :slate(slate)
}

test "the slate, or the reason for none, is the one that a plain search finds" (
  rows: LongRows,
  visits: LongVisits,
) {
  diver = long_dive(rows, visits)
  expect slate_answer(diver) == plain_slate(diver)
}

// Generated dives seldom need more than rounding up. These do, since a quick row makes deep stops
// while the slow ones are still filling.
test "a plain search agrees where minutes are added, or whole minutes trap the student" {
  quick = (30, 1050, 100)
  var lengthened = 0, trapped = 0
  for at_surface in [1000, 1020, 1100, 1200] {
    slow = (300, at_surface, 200)
    slower = (600, at_surface, 120)
    for rows in [[quick, slow, slower], [slower, slow, quick]] {
      for stay in 0..120 by 10 {
        diver = descended(rows, 14_000, 20, stay)
        found = slate_answer(diver)
        expect found == plain_slate(diver)
        if found is :no_slate(:trapped(_)) { trapped += 1 }
        if found is :slate(slate) {
          rounded = diver.plan().stops.sum(stop => stop.seconds.ceil_div(60) * 60)
          if seconds_of_stops(slate) > rounded { lengthened += 1 }
        }
      }
    }
  }

  expect lengthened > 0 and trapped > 0
}
