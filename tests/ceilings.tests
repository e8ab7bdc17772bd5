// Tries the ceiling, using only what the simulator can call.

import ../ascent { Breach, Ceiling, Diver, Loading }
import ./generated { Oxygen, ShortRows, ShortVisits, short_dive }
import ./students {
  at_wreck, classroom, depths_and_seconds, descended, diver_with, follow, hour, hurt_by_climb,
  is_too_full, lesson, minute, visit,
}

// A student who has made the lesson's first dive, rested for 10 minutes, and gone down again.
fn on_repeat_dive(depth: Int, stay: Int = 0) -> Diver {
  var diver = at_wreck(lesson, 1500)
  follow(edit diver, diver.plan().stops)
  diver.stay(600)
  visit(edit diver, depth, stay: stay)
  diver
}

fn record_at_ceiling(start: Diver) -> Breach? {
  var diver = start.copy()
  diver.ascend_to(diver.ceiling().depth_mm)
  diver.stay(600)
  diver.breach()
}

test "the ceiling passes from a fast compartment to a slow one as the student lingers" {
  var diver = diver_with(classroom)
  expect diver.ceiling() == Ceiling { depth_mm: 0, compartment: none }

  visit(edit diver, 40_000, stay: 10 * minute)
  expect diver.ceiling().compartment == 0
  diver.stay(30 * minute)
  expect diver.ceiling().compartment == 1

  // Saturated at 5 bars, the slowest holds 3950 mbar, and (3950 - 1600) / 115 is 20.4348.
  diver.stay(1000 * hour)
  expect diver.ceiling() == Ceiling { depth_mm: 20_435, compartment: 2 }
  expect diver.loading(2) == Loading { nitrogen_microbar: 3_950_000, limit_microbar: 6_200_000 }
}

test "the first of two equal compartments is the one responsible" {
  diver = at_wreck([classroom[0], classroom[2], classroom[2]], 10 * hour)
  expect diver.ceiling().compartment == 1
}

test "a student may be exactly at the ceiling, but not a millimetre above it" {
  var diver = at_wreck([(24 * hour, 1600, 115)], 1000 * hour)
  diver.move_to(20_435, 1)
  expect diver.ceiling().depth_mm == 20_435 and diver.breach() is none

  diver.move_to(20_434, 1)
  expect diver.breach() is some(breach) and breach.seconds == 1
}

test "there can be a ceiling and a stop just for the gas that's absorbed on the way up" {
  var diver = diver_with([(5 * minute, 1500, 100)])
  diver.move_to(60_000, 1)
  expect diver.tissues[0].tolerates(0)
  expect diver.ceiling().depth_mm == 6015 and not diver.plan().stops.is_empty()

  var hasty = copy diver
  hasty.ascend_to(0)
  follow(edit diver, diver.plan().stops)
  expect hasty.breach() is not none and diver.breach() is none
}

test "a student on a repeat dive can go up to the ceiling" {
  diver = on_repeat_dive(30_000, stay: 300)
  expect record_at_ceiling(diver) is none
  expect diver.ceiling() == Ceiling { depth_mm: 112, compartment: 2 }
  expect depths_and_seconds(diver.plan()) == [(3000, 199)]
}

// README.md warns of the second.
test "a climb to the ceiling is safe at full speed, but may not be if it's a fraction slower" {
  var diver = on_repeat_dive(30_000, stay: 300)
  var slower = diver.copy()
  to = diver.ceiling().depth_mm

  while diver.depth_mm() > to { diver.move_to(max(diver.depth_mm() - 150, to), 1) }
  slower.move_to(to, (30_000 - to).ceil_div(150))
  expect diver.breach() is none and slower.breach()?.seconds == 1
}

test "a student on a deep first dive can go up to the ceiling" {
  diver = descended(lesson, 60_000, stay: 150)
  expect record_at_ceiling(diver) is none
  expect diver.ceiling() == Ceiling { depth_mm: 954, compartment: 0 }
}

test "a change of mix moves the ceiling at once" {
  var diver = descended(lesson, 60_000, stay: 150)
  expect diver.ceiling() == Ceiling { depth_mm: 954, compartment: 0 }
  for (mix, depth_mm) in [(1000, 4441), (680, 18), (790, 954)] {
    diver.set_mix(mix)
    expect diver.ceiling() == Ceiling { depth_mm, compartment: 0 }
  }
}

test "a row that fills on the way up can set the ceiling, though another needs more depth now" {
  diver = on_repeat_dive(30_000, stay: 420)
  expect diver.ceiling() == Ceiling { depth_mm: 374, compartment: 2 }
}

test "the ceiling leaves the surface in the second that the plan gets a stop" {
  var diver = descended(lesson, 54_000, stay: 171)
  expect diver.ceiling() == Ceiling { depth_mm: 0, compartment: none }
    and diver.plan().stops.is_empty()
  diver.stay(1)
  expect diver.ceiling() == Ceiling { depth_mm: 4, compartment: 0 }
    and depths_and_seconds(diver.plan()) == [(3000, 1)]
  diver.stay(8)
  expect diver.ceiling() == Ceiling { depth_mm: 156, compartment: 0 }
}

test "the ceiling gives no credit for nitrogen that would be breathed out on the way" {
  var diver = descended(lesson, 54_000, stay: 180)
  diver.ascend_to(30_000)
  expect diver.ceiling() == Ceiling { depth_mm: 2792, compartment: 0 }
}

test "the first of two rows that rule out the same climb is the one that's named" {
  diver = descended([lesson[2], lesson[0], lesson[0]], 54_000, stay: 180)
  expect diver.ceiling() == Ceiling { depth_mm: 156, compartment: 1 }
}

test "a student over a limit has one ceiling, on the display, from planning and in the record" {
  var diver = at_wreck(lesson, 1500)
  expect diver.ceiling() == Ceiling { depth_mm: 7899, compartment: 0 }

  diver.ascend_to(0)
  ceiling = Ceiling { depth_mm: 5527, compartment: 1 }
  expect diver.ceiling() == ceiling
  expect diver.plan() fails :above_ceiling(given) and given == ceiling
  expect diver.breach() == Breach { seconds: 39, depth_mm: 0, ceiling }
}

// The first row that holds too much now for a depth, or would be hurt by the climb to it.
fn first_against(diver: Diver, depth: Int) -> Size? {
  var there = diver.copy()
  there.move_to(depth, 1)
  hurt = hurt_by_climb(diver, depth)
  for row in 0..diver.tissues.size {
    if is_too_full(diver, row, there) or hurt.has(row) { return row }
  }

  none
}

// Whether no row is against the ceiling, and it names the first that's against 1 mm shallower.
fn has_right_ceiling(diver: Diver) -> Bool {
  ceiling = diver.ceiling()
  if first_against(diver, ceiling.depth_mm) is not none { return false }
  if ceiling.depth_mm == 0 { return ceiling.compartment is none }

  first_against(diver, ceiling.depth_mm - 1) is some(row) and ceiling.compartment == row
}

type Plunge = Int where 0 <= it <= 60_000

test "the ceiling is the shallowest depth that a student can go up to" (
  rows: ShortRows,
  visits: ShortVisits,
  oxygen: Oxygen,
  plunge: Plunge,
) {
  var diver = short_dive(rows, visits)
  expect has_right_ceiling(diver)

  // After a sudden descent, the rows go on filling on the way back up.
  diver.set_mix(1000 - oxygen)
  diver.move_to(diver.depth_mm() + plunge, 1)
  expect has_right_ceiling(diver)
}

test "the ceiling is right, and safe to go up to, all through the lesson's repeat dives" {
  var diver = on_repeat_dive(each(12_000, 21_437, 30_000, 42_001))
  for _ in 0..60 {
    expect has_right_ceiling(diver) and record_at_ceiling(diver) is none
    diver.stay(15)
  }
}
