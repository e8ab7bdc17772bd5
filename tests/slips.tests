// The slips that README.md warns of. The library can't tell them from what was meant, so it has to
// take the simulator at its word.

import ./students { at_wreck, descended, follow, lesson, seconds_of_stops, visit }

test "a slate has no margin for leaving late" {
  var diver = at_wreck(lesson, 1460)
  slate = diver.slate()
  late = each(0, 10)
  diver.stay(late)
  follow(edit diver, slate.stops)
  expect (diver.breach() is none) == (late == 0)
}

test "frames that are reported as 0 seconds load nothing" {
  var diver = at_wreck(lesson, 0)
  for _ in 0..1500 * 60 { diver.stay(0) }
  expect seconds_of_stops(diver.plan()) == 0
  diver.stay(1500)
  expect seconds_of_stops(diver.plan()) == 1124
}

test "a break at 1 mm is breathed from the tank" {
  (depth, seconds) = each((0, 1592), (1, 1292))
  var diver = descended(lesson, 30_000, 90, stay: 2400, mix: 680)
  follow(edit diver, diver.plan().stops)

  visit(edit diver, depth, 1, stay: 3599)
  visit(edit diver, 30_000, 90, stay: 2400)
  expect seconds_of_stops(diver.plan()) == seconds
}

test "a mix is its nitrogen in parts per thousand, and a half-time is in seconds" {
  expect seconds_of_stops(at_wreck(lesson, 1500, 680).plan()) == 569
  expect seconds_of_stops(at_wreck(lesson, 1500, each(32, 320)).plan()) == 0

  in_minutes = lesson.map(row => (row.0 / 60, row.1, row.2))
  expect seconds_of_stops(at_wreck(in_minutes, 1500).plan()) == 134
}
