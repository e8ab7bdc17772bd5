// Tries plans and slates for generated tables and dives, using only what the simulator can call.

import ../ascent { Compartment, Diver, NoPlan, NoSlate }
import ../model/planner { Plan, Stop, Trap }
import ./students { hurt_by_climb, is_over }

// Short half-times keep the stops short. The limits go down to the least that's allowed.
type HalfTime = Int where 1 <= it <= 600
type SurfaceLimit = Int where 1000 <= it <= 3000
type Slope = Int where 100 <= it <= 200
data Row { half_time: HalfTime, at_surface: SurfaceLimit, slope: Slope }
type Rows = List<Row> where 1 <= it.size <= 4

type Depth = Int where 0 <= it <= 50_000
type Seconds = Int where 1 <= it <= 900
type Oxygen = Int where 0 <= it <= 1000
data Visit { depth: Depth, travel: Seconds, stay: Seconds, oxygen: Oxygen }
type Visits = List<Visit> where it.size <= 3

fn new_diver(rows: Rows) -> Diver {
  Diver.new(rows.map(row => Compartment {
    half_time_seconds: row.half_time,
    surface_limit_mbar: row.at_surface,
    limit_mbar_per_metre: row.slope,
  }))
}

// Every dive begins with enough time at depth to need stops, as a rule.
fn dive(rows: Rows, visits: Visits) -> Diver {
  var diver = new_diver(rows)
  diver.move_to(35_000, 60)
  diver.stay(600)
  for visit in visits {
    diver.set_mix(1000 - visit.oxygen)
    diver.move_to(visit.depth, visit.travel)
    diver.stay(visit.stay)
  }

  diver
}

fn first_over(diver: Diver, rows: Rows) -> Size? {
  for row in 0..rows.size {
    if is_over(diver, row) { return row }
  }

  none
}

type Answer = plan(Plan) | no_plan(NoPlan)

// The slow, obvious planner. At each level it tries the climb, and waits a second if that hurts. It
// gives up when a climb still hurts after the tissues have stopped changing.
fn plain_answer(start: Diver, rows: Rows) -> Answer {
  if first_over(start, rows) is not none { return :no_plan(:above_ceiling(start.ceiling())) }

  var diver = copy start, plan = Plan { stops: [], seconds_to_surface: 0 }
  while diver.depth_mm() > 0 {
    depth_mm = diver.depth_mm()
    level = if depth_mm % 3000 == 0 { depth_mm - 3000 } else { depth_mm - depth_mm % 3000 }
    var stop: Stop? = none, seconds = 0, awaited: Size? = none
    loop {
      hurt = hurt_by_climb(diver, level)
      compartment = hurt.first() else break

      // A trap names the row that's being waited for, which only changes once that row is ready.
      blamed = if awaited is some(row) and hurt.has(row) { row } else { compartment }
      awaited = blamed

      before = copy diver
      diver.stay(1)
      if diver == before {
        return :no_plan(:trapped(Trap { depth_mm, compartment: blamed }))
      }

      seconds += 1
      stop = Stop { depth_mm, seconds, compartment }
    }

    if stop is some(made) { plan.stops.push(made) }
    diver.ascend_to(level)
    plan.seconds_to_surface += seconds + (depth_mm - level).ceil_div(150)
  }

  :plan(plan)
}

fn answer(diver: Diver) -> Answer {
  Answer.plan(diver.plan()) catch reason { :no_plan(reason) }
}

fn plan_or_none(diver: Diver) -> Plan? {
  some(diver.plan()) catch _ { none }
}

test "the plan, or the reason for none, is the one that a plain search finds" (
  rows: Rows,
  visits: Visits,
) {
  diver = dive(rows, visits)
  expect answer(diver) == plain_answer(diver, rows)
}

// Generated tables are seldom tight enough to trap a student, so this tries each table of three of
// these rows. On pure nitrogen the last never traps, and the others do at different depths.
const tight_rows: [Row; 5] = [
  Row { half_time: 2, at_surface: 1000, slope: 100 },
  Row { half_time: 20, at_surface: 1000, slope: 100 },
  Row { half_time: 5, at_surface: 1000, slope: 130 },
  Row { half_time: 40, at_surface: 1050, slope: 110 },
  Row { half_time: 10, at_surface: 1310, slope: 100 },
]

test "a trap has the depth and the row that a plain search finds, wherever it is" {
  var traps = Set<(Int, Int)>()
  for table in 0..125 {
    rows: Rows = [tight_rows[table / 25], tight_rows[table / 5 % 5], tight_rows[table % 5]]
    for (depth, stay) in [(20_000, 5), (20_000, 600), (7400, 30)] {
      var diver = new_diver(rows)
      diver.set_mix(1000)
      diver.move_to(depth, 1)
      diver.stay(stay)

      found = answer(diver)
      expect found == plain_answer(diver, rows)
      if found is :no_plan(:trapped(trap)) { traps.add((trap.depth_mm, trap.compartment)) }
    }
  }

  // Every row was named at the last stop, at deeper ones, and between two levels.
  for depth in [3000, 6000, 9000, 20_000] {
    for row in 0..3 { expect traps.has((depth, row)) }
  }
}

test "a student who follows the stops is within every limit at every second" (
  rows: Rows,
  visits: Visits,
) {
  var diver = dive(rows, visits), seconds = 0
  plan = plan_or_none(diver) else return
  recorded = diver.breach()

  for (depth, stay) in plan.stops.map(stop => (stop.depth_mm, stop.seconds)) + [(0, 600)] {
    var stayed = 0
    while diver.depth_mm() > depth or stayed < stay {
      if diver.depth_mm() == depth { stayed += 1 }
      diver.move_to(max(diver.next_ascent_depth_mm(), depth), 1)
      seconds += 1
      expect first_over(diver, rows) is none
    }
  }

  expect diver.breach() == recorded and seconds == plan.seconds_to_surface + 600
}

type Lead = Int where 0 <= it < 150

test "a steady climb is safe whether its seconds are rounded up or down" (rows: Rows, lead: Lead) {
  // The wreck's depth leaves `lead` over, after a whole number of seconds' climb.
  var diver = new_diver(rows)
  diver.move_to(30_000 + lead, 60)
  diver.stay(600)
  plan = plan_or_none(diver) else return

  rounding = each(0, 149)
  for (depth, stay) in plan.stops.map(stop => (stop.depth_mm, stop.seconds)) + [(0, 600)] {
    height = diver.depth_mm() - depth
    if height > 0 { diver.move_to(depth, max((height + rounding) / 150, 1)) }
    diver.stay(stay)
  }

  expect diver.breach() is none
}

test "asking again on the way up gives the rest of the same plan" (rows: Rows, visits: Visits) {
  var diver = dive(rows, visits)
  var rest = plan_or_none(diver) else return
  while rest.seconds_to_surface > 0 {
    if rest.stops.first() is some(stop) and stop.depth_mm == diver.depth_mm() {
      diver.stay(1)
      rest.stops[0].seconds -= 1
      if rest.stops[0].seconds == 0 { rest.stops.remove(0) }
    } else {
      diver.move_to(diver.next_ascent_depth_mm(), 1)
    }

    // Planning at every second of a long ascent would be slow, so this samples them.
    rest.seconds_to_surface -= 1
    if rest.seconds_to_surface % 37 == 0 { expect diver.plan() == rest }
  }

  expect diver.depth_mm() == 0
}

type SlateAnswer = slate(Plan) | no_slate(NoSlate)

fn slate_answer(diver: Diver) -> SlateAnswer {
  SlateAnswer.slate(diver.slate()) catch reason { :no_slate(reason) }
}

// Whether a row would still be hurt by the climb after every tissue has stopped changing.
fn is_never_ready(start: Diver, rows: Rows, row: Size, level: Int) -> Bool {
  var diver = copy start
  diver.stay(Int.max_value())
  hurt_by_climb(diver, level).has(row)
}

// The slow, obvious slate. At each level it waits whole minutes until it has waited as long as the
// plan does there, and then until the climb doesn't hurt.
fn plain_slate(start: Diver, rows: Rows) -> SlateAnswer {
  plan = start.plan() catch reason { return :no_slate(:no_plan(reason)) }

  var diver = copy start, slate = Plan { stops: [], seconds_to_surface: 0 }
  while diver.depth_mm() > 0 {
    depth_mm = diver.depth_mm()
    level = if depth_mm % 3000 == 0 { depth_mm - 3000 } else { depth_mm - depth_mm % 3000 }
    planned = plan.stops.first_where(stop => stop.depth_mm == depth_mm)
    var stop: Stop? = none, seconds = 0
    loop {
      var compartment: Size = 0
      if planned is some(least) and seconds < least.seconds {
        compartment = least.compartment
      } else {
        compartment = hurt_by_climb(diver, level).first() else break
        if is_never_ready(diver, rows, compartment, level) {
          return :no_slate(:trapped(Trap { depth_mm, compartment }))
        }
      }

      diver.stay(60)
      seconds += 60
      stop = Stop { depth_mm, seconds, compartment }
    }

    if stop is some(made) { slate.stops.push(made) }
    diver.ascend_to(level)
    slate.seconds_to_surface += seconds + (depth_mm - level).ceil_div(150)
  }

  :slate(slate)
}

test "the slate, or the reason for none, is the one that a plain search finds" (
  rows: Rows,
  visits: Visits,
) {
  diver = dive(rows, visits)
  expect slate_answer(diver) == plain_slate(diver, rows)
}

// Generated dives seldom need more than rounding up. These do, since a quick row makes deep stops
// while the slow ones are still filling.
test "so it is where minutes are added, or whole minutes trap the student" {
  quick = Row { half_time: 30, at_surface: 1050, slope: 100 }
  var lengthened = 0, trapped = 0
  for at_surface in [1000, 1020, 1100, 1200] {
    slow = Row { half_time: 300, at_surface, slope: 200 }
    slower = Row { half_time: 600, at_surface, slope: 120 }
    tables: [Rows; 2] = [[quick, slow, slower], [slower, slow, quick]]
    for rows in tables {
      for stay in 0..120 by 10 {
        var diver = new_diver(rows)
        diver.move_to(14_000, 20)
        diver.stay(stay)

        found = slate_answer(diver)
        expect found == plain_slate(diver, rows)
        if found is :no_slate(:trapped(_)) { trapped += 1 }
        if found is :slate(slate) {
          rounded = diver.plan().stops.sum(stop => stop.seconds.ceil_div(60) * 60)
          if slate.stops.sum(stop => stop.seconds) > rounded { lengthened += 1 }
        }
      }
    }
  }

  expect lengthened > 0 and trapped > 0
}
