// Tries plans and slates for generated tables and dives, using only what the simulator can call.

import ../ascent { Diver, NoPlan, NoSlate }
import ../model/planner { Plan, Stop, Trap }
import ./generated { LongRows, LongVisits, long_dive, table_of }
import ./students {
  Row, depths_and_seconds, descended, hurt_by_climb, is_over_a_limit, next_level, seconds_of_stops,
}

type Answer = plan(Plan) | no_plan(NoPlan)

// The slow, obvious planner. At each level it tries the climb, and waits a second if that hurts. It
// gives up when a climb still hurts after the tissues have stopped changing.
fn plain_answer(start: Diver) -> Answer {
  if is_over_a_limit(start) { return :no_plan(:above_ceiling(start.ceiling())) }

  var diver = copy start, plan = Plan { stops: [], seconds_to_surface: 0 }
  while diver.depth_mm() > 0 {
    depth_mm = diver.depth_mm()
    level = next_level(depth_mm)
    var stop: Stop? = none, seconds = 0, awaited: Size? = none
    loop {
      hurt = hurt_by_climb(diver, level)
      compartment = hurt.first() else break

      // A trap names the row that's being waited for, which only changes once that row is ready.
      blamed = if awaited is some(row) and hurt.has(row) { row } else { compartment }
      awaited = blamed

      before = copy diver
      diver.stay(1)
      if diver == before {
        return :no_plan(:trapped(Trap { depth_mm, compartment: blamed }))
      }

      seconds += 1
      stop = Stop { depth_mm, seconds, compartment }
    }

    if stop is some(made) { plan.stops.push(made) }
    diver.ascend_to(level)
    plan.seconds_to_surface += seconds + (depth_mm - level).ceil_div(150)
  }

  :plan(plan)
}

fn answer(diver: Diver) -> Answer {
  Answer.plan(diver.plan()) catch reason { :no_plan(reason) }
}

fn plan_or_none(diver: Diver) -> Plan? {
  some(diver.plan()) catch _ { none }
}

test "the plan, or the reason for none, is the one that a plain search finds" (
  rows: LongRows,
  visits: LongVisits,
) {
  diver = long_dive(rows, visits)
  expect answer(diver) == plain_answer(diver)
}

// Generated tables are seldom tight enough to trap a student, so this tries each table of three of
// these rows. On pure nitrogen the last never traps, and the others do at different depths.
const tight_rows: [Row; 5] = [
  (2, 1000, 100),
  (20, 1000, 100),
  (5, 1000, 130),
  (40, 1050, 110),
  (10, 1310, 100),
]

test "a trap has the depth and the row that a plain search finds, wherever it is" {
  var traps = Set<(Int, Int)>()
  for table in 0..125 {
    rows = [tight_rows[table / 25], tight_rows[table / 5 % 5], tight_rows[table % 5]]
    for (depth, stay) in [(20_000, 5), (20_000, 600), (7400, 30)] {
      diver = descended(rows, depth, 1, stay, mix: 1000)
      found = answer(diver)
      expect found == plain_answer(diver)
      if found is :no_plan(:trapped(trap)) { traps.add((trap.depth_mm, trap.compartment)) }
    }
  }

  // Every row was named at the last stop, at deeper ones, and between two levels.
  for depth in [3000, 6000, 9000, 20_000] {
    for row in 0..3 { expect traps.has((depth, row)) }
  }
}

test "a student who follows the stops is within every limit at every second" (
  rows: LongRows,
  visits: LongVisits,
) {
  var diver = long_dive(rows, visits), seconds = 0
  plan = plan_or_none(diver) else return
  recorded = diver.breach()

  for (depth, stay) in depths_and_seconds(plan) + [(0, 600)] {
    var stayed = 0
    while diver.depth_mm() > depth or stayed < stay {
      if diver.depth_mm() == depth { stayed += 1 }
      diver.move_to(max(diver.next_ascent_depth_mm(), depth), 1)
      seconds += 1
      expect not is_over_a_limit(diver)
    }
  }

  expect diver.breach() == recorded and seconds == plan.seconds_to_surface + 600
}

type Lead = Int where 0 <= it < 150

test "a steady climb is safe whether its seconds are rounded up or down" (
  rows: LongRows,
  lead: Lead,
) {
  // The wreck's depth leaves `lead` over, after a whole number of seconds' climb.
  var diver = descended(table_of(rows), 30_000 + lead, 60, stay: 600)
  plan = plan_or_none(diver) else return

  rounding = each(0, 149)
  for (depth, stay) in depths_and_seconds(plan) + [(0, 600)] {
    height = diver.depth_mm() - depth
    if height > 0 { diver.move_to(depth, max((height + rounding) / 150, 1)) }
    diver.stay(stay)
  }

  expect diver.breach() is none
}

test "asking again on the way up gives the rest of the same plan" (
  rows: LongRows,
  visits: LongVisits,
) {
  var diver = long_dive(rows, visits)
  var rest = plan_or_none(diver) else return
  while rest.seconds_to_surface > 0 {
    if rest.stops.first() is some(stop) and stop.depth_mm == diver.depth_mm() {
      diver.stay(1)
      rest.stops[0].seconds -= 1
      if rest.stops[0].seconds == 0 { rest.stops.remove(0) }
    } else {
      diver.move_to(diver.next_ascent_depth_mm(), 1)
    }

    // Planning at every second of a long ascent would be slow, so this samples them.
    rest.seconds_to_surface -= 1
    if rest.seconds_to_surface % 37 == 0 { expect diver.plan() == rest }
  }

  expect diver.depth_mm() == 0
}

type SlateAnswer = slate(Plan) | no_slate(NoSlate)

fn slate_answer(diver: Diver) -> SlateAnswer {
  SlateAnswer.slate(diver.slate()) catch reason { :no_slate(reason) }
}

// Whether a row would still be hurt by the climb after every tissue has stopped changing.
fn is_never_ready(start: Diver, row: Size, level: Int) -> Bool {
  var diver = copy start
  diver.stay(Int.max_value())
  hurt_by_climb(diver, level).has(row)
}

// The slow, obvious slate. At each level it waits whole minutes until it has waited as long as the
// plan does there, and then until the climb doesn't hurt.
fn plain_slate(start: Diver) -> SlateAnswer {
  plan = start.plan() catch reason { return :no_slate(:no_plan(reason)) }

  var diver = copy start, slate = Plan { stops: [], seconds_to_surface: 0 }
  while diver.depth_mm() > 0 {
    depth_mm = diver.depth_mm()
    level = next_level(depth_mm)
    planned = plan.stops.first_where(stop => stop.depth_mm == depth_mm)
    var stop: Stop? = none, seconds = 0
    loop {
      var compartment: Size = 0
      if planned is some(least) and seconds < least.seconds {
        compartment = least.compartment
      } else {
        compartment = hurt_by_climb(diver, level).first() else break
        if is_never_ready(diver, compartment, level) {
          return :no_slate(:trapped(Trap { depth_mm, compartment }))
        }
      }

      diver.stay(60)
      seconds += 60
      stop = Stop { depth_mm, seconds, compartment }
    }

    if stop is some(made) { slate.stops.push(made) }
    diver.ascend_to(level)
    slate.seconds_to_surface += seconds + (depth_mm - level).ceil_div(150)
  }

  :slate(slate)
}

test "the slate, or the reason for none, is the one that a plain search finds" (
  rows: LongRows,
  visits: LongVisits,
) {
  diver = long_dive(rows, visits)
  expect slate_answer(diver) == plain_slate(diver)
}

// Generated dives seldom need more than rounding up. These do, since a quick row makes deep stops
// while the slow ones are still filling.
test "so it is where minutes are added, or whole minutes trap the student" {
  quick = (30, 1050, 100)
  var lengthened = 0, trapped = 0
  for at_surface in [1000, 1020, 1100, 1200] {
    slow = (300, at_surface, 200)
    slower = (600, at_surface, 120)
    for rows in [[quick, slow, slower], [slower, slow, quick]] {
      for stay in 0..120 by 10 {
        diver = descended(rows, 14_000, 20, stay)
        found = slate_answer(diver)
        expect found == plain_slate(diver)
        if found is :no_slate(:trapped(_)) { trapped += 1 }
        if found is :slate(slate) {
          rounded = diver.plan().stops.sum(stop => stop.seconds.ceil_div(60) * 60)
          if seconds_of_stops(slate) > rounded { lengthened += 1 }
        }
      }
    }
  }

  expect lengthened > 0 and trapped > 0
}
