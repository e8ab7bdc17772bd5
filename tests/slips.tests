// The slips that README.md warns of. The library can't tell them from what was meant, so it has to
// take the simulator at its word.

import ../ascent { Diver }
import ../model/planner { Plan }
import ./students { descended, lesson }

fn at_wreck(rows: [(Int, Int, Int)], seconds: Int, mix: Int = 790) -> Diver {
  var diver = descended(rows, 40_000, 120, mix)
  diver.stay(seconds)
  diver
}

fn follow(edit diver: Diver, plan: Plan) {
  for stop in plan.stops {
    diver.ascend_to(stop.depth_mm)
    diver.stay(stop.seconds)
  }

  diver.ascend_to(0)
}

fn stop_seconds(diver: Diver) -> Int { diver.plan().stops.sum(stop => stop.seconds) }

test "a slate has no margin for leaving late" {
  var diver = at_wreck(lesson, 1460)
  slate = diver.slate()
  late = each(0, 10)
  diver.stay(late)
  follow(edit diver, slate)
  expect (diver.breach() is none) == (late == 0)
}

test "frames that are reported as 0 seconds load nothing" {
  var diver = at_wreck(lesson, 0)
  for _ in 0..1500 * 60 { diver.stay(0) }
  expect stop_seconds(diver) == 0
  diver.stay(1500)
  expect stop_seconds(diver) == 1124
}

test "a break at 1 mm is breathed from the tank" {
  (depth, seconds) = each((0, 1592), (1, 1292))
  var diver = descended(lesson, 30_000, 90, 680)
  diver.stay(2400)
  follow(edit diver, diver.plan())

  diver.move_to(depth, 1)
  diver.stay(3599)
  diver.move_to(30_000, 90)
  diver.stay(2400)
  expect stop_seconds(diver) == seconds
}

test "a mix is its nitrogen in parts per thousand, and a half-time is in seconds" {
  expect stop_seconds(at_wreck(lesson, 1500, 680)) == 569
  expect stop_seconds(at_wreck(lesson, 1500, each(32, 320))) == 0

  in_minutes = lesson.map(row => (row.0 / 60, row.1, row.2))
  expect stop_seconds(at_wreck(in_minutes, 1500)) == 134
}
