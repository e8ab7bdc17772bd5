// Tries the ceiling, using only what the simulator can call.

import ../ascent { Breach, Ceiling, Diver }
import ./generated { Oxygen, ShortRows, ShortVisits, short_dive }
import ./students {
  at_wreck, depths_and_seconds, descended, follow, hurt_by_climb, is_too_full, lesson, visit,
}

// A student who has made the lesson's first dive, rested for 10 minutes, and gone down again.
fn on_repeat_dive(depth: Int, stay: Int = 0) -> Diver {
  var diver = at_wreck(lesson, 1500)
  follow(edit diver, diver.plan().stops)
  diver.stay(600)
  visit(edit diver, depth, stay: stay)
  diver
}

fn record_at_ceiling(start: Diver) -> Breach? {
  var diver = start.copy()
  diver.ascend_to(diver.ceiling().depth_mm)
  diver.stay(600)
  diver.breach()
}

test "a student on a repeat dive can go up to the ceiling" {
  diver = on_repeat_dive(30_000, stay: 300)
  expect record_at_ceiling(diver) is none
  expect diver.ceiling() == Ceiling { depth_mm: 112, compartment: 2 }
  expect depths_and_seconds(diver.plan()) == [(3000, 199)]
}

// README.md warns of the second.
test "a climb to the ceiling is safe at full speed, but may not be if it's a fraction slower" {
  var diver = on_repeat_dive(30_000, stay: 300)
  var slower = diver.copy()
  to = diver.ceiling().depth_mm

  while diver.depth_mm() > to { diver.move_to(max(diver.depth_mm() - 150, to), 1) }
  slower.move_to(to, (30_000 - to).ceil_div(150))
  expect diver.breach() is none and slower.breach()?.seconds == 1
}

test "a student on a deep first dive can go up to the ceiling" {
  diver = descended(lesson, 60_000, stay: 150)
  expect record_at_ceiling(diver) is none
  expect diver.ceiling() == Ceiling { depth_mm: 954, compartment: 0 }
}

test "a row that fills on the way up can set the ceiling, though another needs more depth now" {
  diver = on_repeat_dive(30_000, stay: 420)
  expect diver.ceiling() == Ceiling { depth_mm: 374, compartment: 2 }
}

test "the ceiling leaves the surface in the second that the plan gets a stop" {
  var diver = descended(lesson, 54_000, stay: 171)
  expect diver.ceiling() == Ceiling { depth_mm: 0, compartment: none }
    and diver.plan().stops.is_empty()
  diver.stay(1)
  expect diver.ceiling() == Ceiling { depth_mm: 4, compartment: 0 }
    and depths_and_seconds(diver.plan()) == [(3000, 1)]
  diver.stay(8)
  expect diver.ceiling() == Ceiling { depth_mm: 156, compartment: 0 }
}

test "the ceiling gives no credit for nitrogen that would be breathed out on the way" {
  var diver = descended(lesson, 54_000, stay: 180)
  diver.ascend_to(30_000)
  expect diver.ceiling() == Ceiling { depth_mm: 2792, compartment: 0 }
}

test "the first of two rows that rule out the same climb is the one that's named" {
  diver = descended([lesson[2], lesson[0], lesson[0]], 54_000, stay: 180)
  expect diver.ceiling() == Ceiling { depth_mm: 156, compartment: 1 }
}

test "a student over a limit has one ceiling, on the display, from planning and in the record" {
  var diver = at_wreck(lesson, 1500)
  expect diver.ceiling() == Ceiling { depth_mm: 7899, compartment: 0 }

  diver.ascend_to(0)
  ceiling = Ceiling { depth_mm: 5527, compartment: 1 }
  expect diver.ceiling() == ceiling
  expect diver.plan() fails :above_ceiling(given) and given == ceiling
  expect diver.breach() == Breach { seconds: 39, depth_mm: 0, ceiling }
}

// The first row that holds too much now for a depth, or would be hurt by the climb to it.
fn first_against(diver: Diver, depth: Int) -> Size? {
  var there = diver.copy()
  there.move_to(depth, 1)
  hurt = hurt_by_climb(diver, depth)
  for row in 0..diver.tissues.size {
    if is_too_full(diver, row, there) or hurt.has(row) { return row }
  }

  none
}

// Whether no row is against the ceiling, and it names the first that's against 1 mm shallower.
fn has_right_ceiling(diver: Diver) -> Bool {
  ceiling = diver.ceiling()
  if first_against(diver, ceiling.depth_mm) is not none { return false }
  if ceiling.depth_mm == 0 { return ceiling.compartment is none }

  first_against(diver, ceiling.depth_mm - 1) is some(row) and ceiling.compartment == row
}

type Plunge = Int where 0 <= it <= 60_000

test "the ceiling is the shallowest depth that a student can go up to" (
  rows: ShortRows,
  visits: ShortVisits,
  oxygen: Oxygen,
  plunge: Plunge,
) {
  var diver = short_dive(rows, visits)
  expect has_right_ceiling(diver)

  // After a sudden descent, the rows go on filling on the way back up.
  diver.set_mix(1000 - oxygen)
  diver.move_to(diver.depth_mm() + plunge, 1)
  expect has_right_ceiling(diver)
}

test "so it is all through the lesson's repeat dives" {
  var diver = on_repeat_dive(each(12_000, 21_437, 30_000, 42_001))
  for _ in 0..60 {
    expect has_right_ceiling(diver) and record_at_ceiling(diver) is none
    diver.stay(15)
  }
}
