// Tries the table, the passing of time, the record, copies and bad input.

import ./tests/students {
  at_wreck, classroom, descended, diver_with, follow, hour, is_over_a_limit, microbars, minute,
  visit,
}

// One step of a generated dive. It may be a stay, and it may be at the surface.
type Place = surface | same | at(Depth)
type StepSeconds = Int where 1 <= it <= 900
data Step { place: Place, seconds: StepSeconds, mix: Mix }
type Steps = List<Step> where it.size <= 6

fn Step.depth(self, from: Depth) -> Depth {
  match @place {
    :surface => 0
    :same => from
    :at(depth) => depth
  }
}

fn Diver.play(edit self, step: Step) {
  @set_mix(step.mix)
  @move_to(step.depth(@depth), step.seconds)
}

test "a new diver has the nitrogen of air at the surface" {
  diver = diver_with(classroom)
  expect diver.depth_mm() == 0 and microbars(diver, each(0..3)) == 790_000
  expect diver.loading(-1) is none and diver.loading(3) is none
}

test "fast-forwarding is the same as playing second by second" (steps: Steps) {
  var fast = diver_with(classroom), slow = diver_with(classroom)
  for step in steps {
    from = fast.depth_mm()
    to = step.depth(fast.depth)
    fast.play(step)

    slow.set_mix(step.mix)
    for k in 1..=step.seconds { slow.move_to(from + (to - from) * k / step.seconds, 1) }
    expect fast == slow
  }
}

test "an ascent is the same as playing it second by second" (bottom: Depth, mix: Mix) {
  var fast = descended(classroom, bottom, stay: 10 * minute, mix: mix)
  var slow = copy fast, seconds = 0

  fast.ascend_to(0)
  while slow.depth_mm() > 0 {
    slow.move_to(slow.next_ascent_depth_mm(), 1)
    seconds += 1
  }

  expect fast == slow and seconds == bottom.ceil_div(150)
}

// The textbook solution for a steady change of depth (Schreiner's equation), in bars and metres.
fn schreiner(start: F64, half_time: F64, share: F64, from: F64, to: F64, seconds: F64) -> F64 {
  k = (2.0).ln() / half_time
  inhaled = share * (1.0 + from / 10.0)
  rise = share * (to - from) / 10.0 / seconds
  inhaled + rise * (seconds - 1.0 / k) - (inhaled - start - rise / k) * (-k * seconds).exp()
}

test "loading follows the textbook equation to a tenth of a millibar" {
  // Each is a depth in metres, seconds, and nitrogen in parts per thousand.
  moves = [(42, 97, 790), (42, 1500, 790), (21, 133, 790), (6, 700, 500), (6, 300, 0), (0, 7, 0)]
  row = each(0..3)
  half_time = F64(classroom[row].0)

  var diver = diver_with(classroom), bars = 0.79, from = 0.0
  for (metres, seconds, mix) in moves {
    diver.set_mix(mix)
    diver.move_to(metres * 1000, seconds)
    bars = schreiner(bars, half_time, F64(mix) / 1000.0, from, F64(metres), F64(seconds))
    from = F64(metres)
    expect (F64(microbars(diver, row)) / 1e6 - bars).abs() < 1e-4
  }
}

test "a surface break of one half-time leaves half the extra nitrogen, whatever's in the tank" {
  var diver = descended(classroom, 18_000, stay: 40 * minute)
  visit(edit diver, 0)
  extra = microbars(diver, 2) - 790_000

  diver.set_mix(each(0, 790, 1000))
  diver.stay(80 * minute)
  expect extra > 400_000 and (microbars(diver, 2) - 790_000 - extra / 2).abs() <= 1
}

test "a second dive ends with more nitrogen than the same dive did the first time" {
  var diver = descended(classroom, 18_000, stay: 40 * minute)
  first = microbars(diver, 2)

  visit(edit diver, 0, stay: hour)
  visit(edit diver, 18_000, stay: 40 * minute)
  expect microbars(diver, 2) > first + 150_000
}

test "the longest break ends, with the nitrogen of a new diver" {
  var diver = descended(classroom, 18_000, stay: 40 * minute)
  visit(edit diver, 0, stay: Int.max_value())
  expect diver.tissues == diver_with(classroom).tissues
}

test "bad input is refused, and changes nothing" {
  var diver = descended(classroom, 10_000, stay: minute)
  before = copy diver

  expect diver.move_to(each(-1, max_depth_mm + 1, Int.min_value()), 1) fails :depth
  expect diver.move_to(9000, each(-1, 0, max_move_seconds + 1)) fails :seconds
  expect diver.move_to(10_000, -1) fails :seconds
  expect diver.ascend_to(each(-1, 10_001)) fails :depth
  expect diver.stay(-1) fails :seconds
  expect diver.set_mix(each(-1, 1001)) fails :mix
  diver.move_to(10_000, 0)
  diver.ascend_to(10_000)
  expect diver == before

  diver.move_to(max_depth_mm, max_move_seconds)
  expect diver.depth_mm() == max_depth_mm
}

// The claims on what's refused read these constants, so they'd follow a slip in one.
test "the ranges and the speed are those that README.md gives" {
  expect max_depth_mm == 300_000 and stop_spacing_mm == 3000 and air_per_mille == 790
  expect max_move_seconds == 24 * hour and max_half_time_seconds == 24 * hour
  expect ascent_mm_per_second * minute == 9000
}

test "the exported bounds of a table are the last values that are accepted" {
  half_time = max_half_time_seconds
  expect diver_with([(half_time, max_surface_limit_mbar, max_limit_mbar_per_metre)]) succeeds
  expect diver_with([(half_time, max_surface_limit_mbar + 1, max_limit_mbar_per_metre)]) fails _
  expect diver_with([(half_time, max_surface_limit_mbar, max_limit_mbar_per_metre + 1)]) fails _
}

test "a bad table is refused, with its first bad row" {
  bad = (each(0, -1, max_half_time_seconds + 1), 3000, 180)
  expect diver_with([]) fails :empty
  expect diver_with([classroom[0], bad, bad]) fails :half_time(1)
}

test "a limit has to be in range, and never below the pressure of the water" {
  expect diver_with([(1, 1000, 100), (86_400, 100_000, 10_000)]) succeeds
  expect diver_with([classroom[0], (60, each(999, 100_001), 100)]) fails :surface_limit(1)
  expect diver_with([classroom[0], (60, 1000, each(99, 10_001))]) fails :limit_per_metre(1)
}

test "the ceiling passes from a fast compartment to a slow one as the student lingers" {
  var diver = diver_with(classroom)
  expect diver.ceiling() == Ceiling { depth_mm: 0, compartment: none }

  visit(edit diver, 40_000, stay: 10 * minute)
  expect diver.ceiling().compartment == 0
  diver.stay(30 * minute)
  expect diver.ceiling().compartment == 1

  // Saturated at 5 bars, the slowest holds 3950 mbar, and (3950 - 1600) / 115 is 20.4348.
  diver.stay(1000 * hour)
  expect diver.ceiling() == Ceiling { depth_mm: 20_435, compartment: 2 }
  expect diver.loading(2) == Loading { nitrogen_microbar: 3_950_000, limit_microbar: 6_200_000 }
}

test "the first of two equal compartments is the one responsible" {
  diver = at_wreck([classroom[0], classroom[2], classroom[2]], 10 * hour)
  expect diver.ceiling().compartment == 1
}

test "a breach in the middle of a fast-forward is recorded, and outlasts a surface break" {
  var diver = at_wreck(classroom, 25 * minute)
  expect diver.breach() is none

  diver.move_to(0, minute)
  worst = diver.ceiling()
  diver.stay(48 * hour)
  expect diver.ceiling().depth_mm == 0
  expect diver.breach() is some(breach) and breach.depth_mm == 0 and breach.ceiling == worst
}

test "the record matches what someone watching every second would write down" (steps: Steps) {
  var diver = at_wreck(classroom, 25 * minute), seen = List<(Depth, Ceiling)>()
  for step in steps {
    var watched = copy diver
    from = diver.depth
    to = step.depth(from)
    diver.play(step)

    watched.set_mix(step.mix)
    for k in 1..=step.seconds {
      watched.move_to(from + (to - from) * k / step.seconds, 1)
      if is_over_a_limit(watched) { seen.push((watched.depth, watched.ceiling())) }
    }
  }

  worst = seen.max_by(((depth, ceiling)) => ceiling.depth_mm - depth)
  expect diver.breach()
    == worst.map(((depth_mm, ceiling)) => Breach { seconds: seen.size, depth_mm, ceiling })
}

test "a student may be exactly at the ceiling, but not a millimetre above it" {
  var diver = at_wreck([(24 * hour, 1600, 115)], 1000 * hour)
  diver.move_to(20_435, 1)
  expect diver.ceiling().depth_mm == 20_435 and diver.breach() is none

  diver.move_to(20_434, 1)
  expect diver.breach() is some(breach) and breach.seconds == 1
}

test "a short dive needs no stops, and the surface needs no trip" {
  expect at_wreck(classroom, minute).plan() == Plan { stops: [], seconds_to_surface: 267 }
  expect diver_with(classroom).plan() == Plan { stops: [], seconds_to_surface: 0 }
}

test "the trip back grows for as long as the student lingers" {
  var diver = at_wreck(classroom, 15 * minute)
  for _ in 0..45 {
    before = diver.plan().seconds_to_surface
    diver.stay(minute)
    expect diver.plan().seconds_to_surface > before
  }
}

test "a second dive has a longer trip back than the same dive had the first time" {
  var diver = at_wreck(classroom, 25 * minute)
  first = diver.plan()
  follow(edit diver, first.stops)
  diver.stay(hour)
  visit(edit diver, 40_000, stay: 25 * minute)
  expect diver.plan().seconds_to_surface > first.seconds_to_surface + 10 * minute
  expect diver.breach() is none
}

test "a leaner mix shortens the trip back" {
  var diver = at_wreck(classroom, 25 * minute)
  on_air = diver.plan()
  diver.set_mix(500)
  expect diver.plan().seconds_to_surface < on_air.seconds_to_surface
}

test "there can be a ceiling and a stop just for the gas that's absorbed on the way up" {
  var diver = diver_with([(5 * minute, 1500, 100)])
  diver.move_to(60_000, 1)
  expect diver.tissues[0].tolerates(0)
  expect diver.ceiling().depth_mm == 6015 and not diver.plan().stops.is_empty()

  var hasty = copy diver
  hasty.ascend_to(0)
  follow(edit diver, diver.plan().stops)
  expect hasty.breach() is not none and diver.breach() is none
}

test "a student between two levels who can't reach the upper one stops where they are" {
  var diver = at_wreck(classroom, 1000 * hour)
  diver.move_to(20_500, 1)
  expect diver.plan().stops.map(stop => stop.depth_mm)
    == [20_500, 18_000, 15_000, 12_000, 9000, 6000, 3000]
}

test "a student who makes every stop, and climbs at just the speed that's exported, is safe" {
  // The climb to 3 metres is a millimetre more than ten seconds' worth.
  var diver = at_wreck(classroom, 25 * minute)
  diver.ascend_to(4501)
  plan = diver.plan()

  for (depth, seconds) in plan.stops.map(stop => (stop.depth_mm, stop.seconds)) + [(0, 0)] {
    while diver.depth_mm() > depth {
      diver.move_to(max(diver.depth_mm() - ascent_mm_per_second, depth), 1)
    }

    diver.stay(seconds)
  }

  expect diver.breach() is none
}

test "after a missed stop there's no plan until the student is back below the ceiling" {
  var diver = at_wreck(classroom, 25 * minute)
  diver.ascend_to(0)
  expect diver.plan() fails :above_ceiling(Ceiling { compartment: some(1), .. })

  diver.move_to(9000, 30)
  recorded = diver.breach()
  follow(edit diver, diver.plan().stops)
  expect recorded is not none and diver.breach() == recorded and diver.depth_mm() == 0
}

test "a mix that can never clear a stop is reported, and a leaner one gets a plan" {
  // Air at 3 metres has 1027 mbar of nitrogen, which this slow compartment can't bring up.
  var diver = descended([classroom[0], (hour, 1010, 100)], 20_000, stay: hour)
  expect diver.plan() fails :trapped(Trap { depth_mm: 3000, compartment: 1 })

  diver.set_mix(700)
  follow(edit diver, diver.plan().stops)
  expect diver.breach() is none
}

test "a slow compartment that fills during another's stop is noticed" {
  // The second row could go up at first, but not after the wait that the first one needs.
  rows = [(10 * minute, 1310, 100), (hour, 1000, 100)]
  var both = descended(rows, 30_000, 1, stay: 3 * minute, mix: 1000)
  var slow = descended(rows[1..], 30_000, 1, stay: 3 * minute, mix: 1000)
  both.move_to(3000, 1)
  slow.move_to(3000, 1)

  expect slow.plan().stops.is_empty()
  expect both.plan() fails :trapped(Trap { depth_mm: 3000, compartment: 1 })
}

test "a trap can be at a deep stop, and name any row" {
  // Pure nitrogen at 9 metres has 1900 mbar. This row allows 1820 at 6 metres, and it's too slow
  // to give off the difference on the way. At 12 metres the 2200 mbar clears the 2210 allowed at 9.
  row = each(0..3)
  var rows = List.filled(3, (5 * minute, 3000, 180))
  rows[row] = (hour, 1040, 130)

  diver = descended(rows, 20_000, stay: 100 * hour, mix: 1000)
  expect diver.plan() fails :trapped(trap) and trap == Trap { depth_mm: 9000, compartment: row }
}

// Each plan should take a few dozen steps. At millions, this runs out of time.
test "a simulator can ask for a plan at every second while a slow compartment traps the student" {
  var diver = descended([(24 * hour, 1000, 100)], 4000, stay: 100 * hour)
  diver.ascend_to(3000)
  for _ in 0..hour {
    expect diver.plan() fails :trapped(Trap { depth_mm: 3000, compartment: 0 })
    diver.stay(1)
  }
}

type SlowHalfTime = Int where hour <= it <= 3 * hour
type TightLimit = Int where 1000 <= it <= 1100
type Level = Int where 1 <= it <= 10
type Offset = Int where 0 <= it <= 1000
type RowIndex = Int where 0 <= it < 3

// A planner that waited to see the row settle would rehearse many hours for each of these plans.
test "a row that can never clear is reported without waiting for it to settle" (
  half_time: SlowHalfTime,
  at_surface: TightLimit,
  level: Level,
  offset: Offset,
  row: RowIndex,
) {
  var rows = List.filled(3, (5 * minute, 100_000, 100))
  rows[row] = (half_time, at_surface, 100)
  depth = level * 3000 - offset

  // The leaner mix leaves the row giving off nitrogen, but never enough.
  var diver = descended(rows, depth, stay: 7 * half_time, mix: 1000)
  diver.set_mix(990)
  for _ in 0..1000 {
    expect diver.plan() fails :trapped(trap) and trap == Trap { depth_mm: depth, compartment: row }
  }
}

test "a trap names the row that never clears, and not an earlier one that fills during the wait" {
  // At 3 metres the first row is ready at once, and only fills while the student waits in vain.
  var diver =
    descended([(24 * hour, 1000, 100), (minute, 1000, 100)], 3000, stay: 10 * minute, mix: 1000)
  expect diver.plan() fails :trapped(Trap { depth_mm: 3000, compartment: 1 })

  // Once neither can clear, they tie.
  diver.stay(100 * hour)
  expect diver.plan() fails :trapped(Trap { depth_mm: 3000, compartment: 0 })
}

test "a copy has the same table, nitrogen, depth, mix and record, and then goes its own way" {
  var diver = at_wreck(classroom, 25 * minute)
  diver.set_mix(680)
  diver.ascend_to(500)
  recorded = diver.breach()
  held = microbars(diver, 0)

  var other = diver.copy()
  expect other == diver and recorded is not none

  other.ascend_to(0)
  expect other.breach() != recorded and microbars(other, 0) != held
  expect diver.breach() == recorded and microbars(diver, 0) == held and diver.depth_mm() == 500
}
