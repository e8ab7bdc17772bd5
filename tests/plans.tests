// Tries plans and traps, using only what the simulator can call.

import ../ascent { Ceiling, Diver, NoPlan, ascent_mm_per_second }
import ../model/route { Plan, Stop, Trap }
import ./generated { LongRows, LongVisits, long_dive, table_of }
import ./students {
  Row, at_wreck, classroom, depths_and_seconds, descended, diver_with, follow, hour, hurt_by_climb,
  is_over_a_limit, minute, next_level, visit,
}

test "a short dive needs no stops, and the surface needs no trip" {
  expect at_wreck(classroom, minute).plan() == Plan { stops: [], seconds_to_surface: 267 }
  expect diver_with(classroom).plan() == Plan { stops: [], seconds_to_surface: 0 }
}

test "the trip back grows for as long as the student lingers" {
  var diver = at_wreck(classroom, 15 * minute)
  for _ in 0..45 {
    before = diver.plan().seconds_to_surface
    diver.stay(minute)
    expect diver.plan().seconds_to_surface > before
  }
}

test "a second dive has a longer trip back than the same dive had the first time" {
  var diver = at_wreck(classroom, 25 * minute)
  first = diver.plan()
  follow(edit diver, first.stops)
  diver.stay(hour)
  visit(edit diver, 40_000, stay: 25 * minute)
  expect diver.plan().seconds_to_surface > first.seconds_to_surface + 10 * minute
  expect diver.breach() is none
}

test "a leaner mix shortens the trip back" {
  var diver = at_wreck(classroom, 25 * minute)
  on_air = diver.plan()
  diver.set_mix(500)
  expect diver.plan().seconds_to_surface < on_air.seconds_to_surface
}

test "a student between two levels who can't reach the upper one stops where they are" {
  var diver = at_wreck(classroom, 1000 * hour)
  diver.move_to(20_500, 1)
  expect diver.plan().stops.map(stop => stop.depth_mm)
    == [20_500, 18_000, 15_000, 12_000, 9000, 6000, 3000]
}

test "a student who makes every stop, and climbs at just the speed that's exported, is safe" {
  // The climb to 3 metres is a millimetre more than ten seconds' worth.
  var diver = at_wreck(classroom, 25 * minute)
  diver.ascend_to(4501)
  plan = diver.plan()

  for (depth, seconds) in plan.stops.map(stop => (stop.depth_mm, stop.seconds)) + [(0, 0)] {
    while diver.depth_mm() > depth {
      diver.move_to(max(diver.depth_mm() - ascent_mm_per_second, depth), 1)
    }

    diver.stay(seconds)
  }

  expect diver.breach() is none
}

test "after a missed stop there's no plan until the student is back below the ceiling" {
  var diver = at_wreck(classroom, 25 * minute)
  diver.ascend_to(0)
  expect diver.plan() fails :above_ceiling(Ceiling { compartment: some(1), .. })

  diver.move_to(9000, 30)
  recorded = diver.breach()
  follow(edit diver, diver.plan().stops)
  expect recorded is not none and diver.breach() == recorded and diver.depth_mm() == 0
}

test "a mix that can never clear a stop is reported, and a leaner one gets a plan" {
  // Air at 3 metres has 1027 mbar of nitrogen, which this slow compartment can't bring up.
  var diver = descended([classroom[0], (hour, 1010, 100)], 20_000, stay: hour)
  expect diver.plan() fails :trapped(Trap { depth_mm: 3000, compartment: 1 })

  diver.set_mix(700)
  follow(edit diver, diver.plan().stops)
  expect diver.breach() is none
}

test "a slow compartment that fills during another's stop is noticed" {
  // The second row could go up at first, but not after the wait that the first one needs.
  rows = [(10 * minute, 1310, 100), (hour, 1000, 100)]
  var both = descended(rows, 30_000, 1, stay: 3 * minute, mix: 1000)
  var slow = descended(rows[1..], 30_000, 1, stay: 3 * minute, mix: 1000)
  both.move_to(3000, 1)
  slow.move_to(3000, 1)

  expect slow.plan().stops.is_empty()
  expect both.plan() fails :trapped(Trap { depth_mm: 3000, compartment: 1 })
}

test "a trap can be at a deep stop, and name any row" {
  // Pure nitrogen at 9 metres has 1900 mbar. This row allows 1820 at 6 metres, and it's too slow
  // to give off the difference on the way. At 12 metres the 2200 mbar clears the 2210 allowed at 9.
  row = each(0..3)
  var rows = List.filled(3, (5 * minute, 3000, 180))
  rows[row] = (hour, 1040, 130)

  diver = descended(rows, 20_000, stay: 100 * hour, mix: 1000)
  expect diver.plan() fails :trapped(trap) and trap == Trap { depth_mm: 9000, compartment: row }
}

// Each plan should take a few dozen steps. At millions, this runs out of time.
test "a simulator can ask for a plan at every second while a slow compartment traps the student" {
  var diver = descended([(24 * hour, 1000, 100)], 4000, stay: 100 * hour)
  diver.ascend_to(3000)
  for _ in 0..hour {
    expect diver.plan() fails :trapped(Trap { depth_mm: 3000, compartment: 0 })
    diver.stay(1)
  }
}

type SlowHalfTime = Int where hour <= it <= 3 * hour
type TightLimit = Int where 1000 <= it <= 1100
type Level = Int where 1 <= it <= 10
type Offset = Int where 0 <= it <= 1000
type RowIndex = Int where 0 <= it < 3

// A planner that waited to see the row settle would rehearse many hours for each of these plans.
test "a row that can never clear is reported without waiting for it to settle" (
  half_time: SlowHalfTime,
  at_surface: TightLimit,
  level: Level,
  offset: Offset,
  row: RowIndex,
) {
  var rows = List.filled(3, (5 * minute, 100_000, 100))
  rows[row] = (half_time, at_surface, 100)
  depth = level * 3000 - offset

  // The leaner mix leaves the row giving off nitrogen, but never enough.
  var diver = descended(rows, depth, stay: 7 * half_time, mix: 1000)
  diver.set_mix(990)
  for _ in 0..1000 {
    expect diver.plan() fails :trapped(trap) and trap == Trap { depth_mm: depth, compartment: row }
  }
}

test "a trap names the row that never clears, and not an earlier one that fills during the wait" {
  // At 3 metres the first row is ready at once, and only fills while the student waits in vain.
  var diver =
    descended([(24 * hour, 1000, 100), (minute, 1000, 100)], 3000, stay: 10 * minute, mix: 1000)
  expect diver.plan() fails :trapped(Trap { depth_mm: 3000, compartment: 1 })

  // Once neither can clear, they tie.
  diver.stay(100 * hour)
  expect diver.plan() fails :trapped(Trap { depth_mm: 3000, compartment: 0 })
}

type Answer = plan(Plan) | no_plan(NoPlan)

// The slow, obvious planner. At each level it tries the climb, and waits a second if that hurts. It
// gives up when a climb still hurts after the tissues have stopped changing.
fn plain_answer(start: Diver) -> Answer {
  if is_over_a_limit(start) { return :no_plan(:above_ceiling(start.ceiling())) }

  var diver = copy start, plan = Plan { stops: [], seconds_to_surface: 0 }
  while diver.depth_mm() > 0 {
    depth_mm = diver.depth_mm()
    level = next_level(depth_mm)
    var stop: Stop? = none, seconds = 0, awaited: Size? = none
    loop {
      hurt = hurt_by_climb(diver, level)
      compartment = hurt.first() else break

      // A trap names the row that's being waited for, which only changes once that row is ready.
      blamed = if awaited is some(row) and hurt.has(row) { row } else { compartment }
      awaited = blamed

      before = copy diver
      diver.stay(1)
      if diver == before {
        return :no_plan(:trapped(Trap { depth_mm, compartment: blamed }))
      }

      seconds += 1
      stop = Stop { depth_mm, seconds, compartment }
    }

    if stop is some(made) { plan.stops.push(made) }
    diver.ascend_to(level)
    plan.seconds_to_surface += seconds + (depth_mm - level).ceil_div(150)
  }

  :plan(plan)
}

fn answer(diver: Diver) -> Answer {
  Answer.plan(diver.plan()) catch reason { :no_plan(reason) }
}

fn plan_or_none(diver: Diver) -> Plan? {
  some(diver.plan()) catch _ { none }
}

test "the plan, or the reason for none, is the one that a plain search finds" (
  rows: LongRows,
  visits: LongVisits,
) {
  diver = long_dive(rows, visits)
  expect answer(diver) == plain_answer(diver)
}

// Generated tables are seldom tight enough to trap a student, so this tries each table of three of
// these rows. On pure nitrogen the last never traps, and the others do at different depths.
const tight_rows: [Row; 5] = [
  (2, 1000, 100),
  (20, 1000, 100),
  (5, 1000, 130),
  (40, 1050, 110),
  (10, 1310, 100),
]

test "a trap has the depth and the row that a plain search finds, wherever it is" {
  var traps = Set<(Int, Int)>()
  for table in 0..125 {
    rows = [tight_rows[table / 25], tight_rows[table / 5 % 5], tight_rows[table % 5]]
    for (depth, stay) in [(20_000, 5), (20_000, 600), (7400, 30)] {
      diver = descended(rows, depth, 1, stay, mix: 1000)
      found = answer(diver)
      expect found == plain_answer(diver)
      if found is :no_plan(:trapped(trap)) { traps.add((trap.depth_mm, trap.compartment)) }
    }
  }

  // Every row was named at the last stop, at deeper ones, and between two levels.
  for depth in [3000, 6000, 9000, 20_000] {
    for row in 0..3 { expect traps.has((depth, row)) }
  }
}

test "a student who follows the stops is within every limit at every second" (
  rows: LongRows,
  visits: LongVisits,
) {
  var diver = long_dive(rows, visits), seconds = 0
  plan = plan_or_none(diver) else return
  recorded = diver.breach()

  for (depth, stay) in depths_and_seconds(plan) + [(0, 600)] {
    var stayed = 0
    while diver.depth_mm() > depth or stayed < stay {
      if diver.depth_mm() == depth { stayed += 1 }
      diver.move_to(max(diver.next_ascent_depth_mm(), depth), 1)
      seconds += 1
      expect not is_over_a_limit(diver)
    }
  }

  expect diver.breach() == recorded and seconds == plan.seconds_to_surface + 600
}

type Lead = Int where 0 <= it < 150

test "a steady climb is safe whether its seconds are rounded up or down" (
  rows: LongRows,
  lead: Lead,
) {
  // The wreck's depth leaves `lead` over, after a whole number of seconds' climb.
  var diver = descended(table_of(rows), 30_000 + lead, 60, stay: 600)
  plan = plan_or_none(diver) else return

  rounding = each(0, 149)
  for (depth, stay) in depths_and_seconds(plan) + [(0, 600)] {
    height = diver.depth_mm() - depth
    if height > 0 { diver.move_to(depth, max((height + rounding) / 150, 1)) }
    diver.stay(stay)
  }

  expect diver.breach() is none
}

test "asking again on the way up gives the rest of the same plan" (
  rows: LongRows,
  visits: LongVisits,
) {
  var diver = long_dive(rows, visits)
  var rest = plan_or_none(diver) else return
  while rest.seconds_to_surface > 0 {
    if rest.stops.first() is some(stop) and stop.depth_mm == diver.depth_mm() {
      diver.stay(1)
      rest.stops[0].seconds -= 1
      if rest.stops[0].seconds == 0 { rest.stops.remove(0) }
    } else {
      diver.move_to(diver.next_ascent_depth_mm(), 1)
    }

    // Planning at every second of a long ascent would be slow, so this samples them.
    rest.seconds_to_surface -= 1
    if rest.seconds_to_surface % 37 == 0 { expect diver.plan() == rest }
  }

  expect diver.depth_mm() == 0
}
