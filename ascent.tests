// Tries the table, the passing of time, the record, copies and bad input.

import ./tests/students {
  at_wreck, classroom, day, descended, diver_with, hour, is_over_a_limit, lesson, microbars, minute,
  visit,
}

// One step of a generated dive. It may be a stay, and it may be at the surface.
type Place = surface | same | at(Depth)
type StepSeconds = Int where 1 <= it <= 900
data Step { place: Place, seconds: StepSeconds, mix: Mix }
type Steps = List<Step> where it.size <= 6

fn Step.depth(self, from: Depth) -> Depth {
  match @place {
    :surface => 0
    :same => from
    :at(depth) => depth
  }
}

fn Diver.play(edit self, step: Step) {
  @set_mix(step.mix)
  @move_to(step.depth(@depth), step.seconds)
}

test "a new diver has the nitrogen of air at the surface" {
  diver = diver_with(classroom)
  expect diver.depth_mm() == 0 and microbars(diver, each(0..3)) == 790_000
  expect diver.loading(-1) is none and diver.loading(3) is none
}

test "fast-forwarding is the same as playing second by second" (steps: Steps) {
  var fast = diver_with(classroom), slow = diver_with(classroom)
  for step in steps {
    from = fast.depth_mm()
    to = step.depth(fast.depth)
    fast.play(step)

    slow.set_mix(step.mix)
    for k in 1..=step.seconds { slow.move_to(from + (to - from) * k / step.seconds, 1) }
    expect fast == slow
  }
}

test "an ascent is the same as playing it second by second" (bottom: Depth, mix: Mix) {
  var fast = descended(classroom, bottom, stay: 10 * minute, mix: mix)
  var slow = copy fast, seconds = 0

  fast.ascend_to(0)
  while slow.depth_mm() > 0 {
    slow.move_to(slow.next_ascent_depth_mm(), 1)
    seconds += 1
  }

  expect fast == slow and seconds == bottom.ceil_div(150)
}

// The textbook solution for a steady change of depth (Schreiner's equation), in bars and metres.
fn schreiner(start: F64, half_time: F64, share: F64, from: F64, to: F64, seconds: F64) -> F64 {
  k = (2.0).ln() / half_time
  inhaled = share * (1.0 + from / 10.0)
  rise = share * (to - from) / 10.0 / seconds
  inhaled + rise * (seconds - 1.0 / k) - (inhaled - start - rise / k) * (-k * seconds).exp()
}

test "loading follows the textbook equation to a tenth of a millibar" {
  // Each is a depth in metres, seconds, and nitrogen in parts per thousand.
  moves = [(42, 97, 790), (42, 1500, 790), (21, 133, 790), (6, 700, 500), (6, 300, 0), (0, 7, 0)]
  row = each(0..3)
  half_time = F64(classroom[row].0)

  var diver = diver_with(classroom), bars = 0.79, from = 0.0
  for (metres, seconds, mix) in moves {
    diver.set_mix(mix)
    diver.move_to(metres * 1000, seconds)
    bars = schreiner(bars, half_time, F64(mix) / 1000.0, from, F64(metres), F64(seconds))
    from = F64(metres)
    expect (F64(microbars(diver, row)) / 1e6 - bars).abs() < 1e-4
  }
}

test "a surface break of one half-time leaves half the extra nitrogen, whatever's in the tank" {
  var diver = descended(classroom, 18_000, stay: 40 * minute)
  visit(edit diver, 0)
  extra = microbars(diver, 2) - 790_000

  diver.set_mix(each(0, 790, 1000))
  diver.stay(80 * minute)
  expect extra > 400_000 and (microbars(diver, 2) - 790_000 - extra / 2).abs() <= 1
}

test "a second dive ends with more nitrogen than the same dive did the first time" {
  var diver = descended(classroom, 18_000, stay: 40 * minute)
  first = microbars(diver, 2)

  visit(edit diver, 0, stay: hour)
  visit(edit diver, 18_000, stay: 40 * minute)
  expect microbars(diver, 2) > first + 150_000
}

test "the longest break ends, with the nitrogen of a new diver" {
  var diver = descended(classroom, 18_000, stay: 40 * minute)
  visit(edit diver, 0, stay: Int.max_value())
  expect diver.tissues == diver_with(classroom).tissues
}

test "bad input is refused, and changes nothing" {
  var diver = descended(classroom, 10_000, stay: minute)
  before = copy diver

  expect diver.move_to(each(-1, max_depth_mm + 1, Int.min_value()), 1) fails :depth
  expect diver.move_to(9000, each(-1, 0, max_move_seconds + 1)) fails :seconds
  expect diver.move_to(10_000, -1) fails :seconds
  expect diver.ascend_to(each(-1, 10_001)) fails :depth
  expect diver.stay(-1) fails :seconds
  expect diver.set_mix(each(-1, 1001)) fails :mix
  diver.move_to(10_000, 0)
  diver.ascend_to(10_000)
  expect diver == before

  diver.move_to(max_depth_mm, max_move_seconds)
  expect diver.depth_mm() == max_depth_mm
}

test "a move with a bad depth and a bad time is refused for its depth" {
  var diver = diver_with(lesson)
  expect diver.move_to(300_001, 0) fails :depth
  expect diver.move_to(-1, -1) fails :depth
  expect diver.depth_mm() == 0 and microbars(diver, each(0..3)) == 790_000
}

// The claims on what's refused read these constants, so they'd follow a slip in one.
test "the ranges and the speed are those that README.md gives" {
  expect max_depth_mm == 300_000 and stop_spacing_mm == 3000 and air_per_mille == 790
  expect max_move_seconds == 24 * hour and max_half_time_seconds == 24 * hour
  expect ascent_mm_per_second * minute == 9000
}

test "the exported bounds of a table are the last values that are accepted" {
  half_time = max_half_time_seconds
  expect diver_with([(half_time, max_surface_limit_mbar, max_limit_mbar_per_metre)]) succeeds
  expect diver_with([(half_time, max_surface_limit_mbar + 1, max_limit_mbar_per_metre)]) fails _
  expect diver_with([(half_time, max_surface_limit_mbar, max_limit_mbar_per_metre + 1)]) fails _
}

test "a bad table is refused, with its first bad row" {
  bad = (each(0, -1, max_half_time_seconds + 1), 3000, 180)
  expect diver_with([]) fails :empty
  expect diver_with([classroom[0], bad, bad]) fails :half_time(1)
}

test "a table with several faults is refused for the first fault of its first bad row" {
  expect diver_with([(300, 2600, 160), (0, 999, 99)]) fails :half_time(1)
  expect diver_with([(300, 999, 99), (0, 2600, 160)]) fails :surface_limit(0)
}

test "a limit has to be in range, and never below the pressure of the water" {
  expect diver_with([(1, 1000, 100), (86_400, 100_000, 10_000)]) succeeds
  expect diver_with([classroom[0], (60, each(999, 100_001), 100)]) fails :surface_limit(1)
  expect diver_with([classroom[0], (60, 1000, each(99, 10_001))]) fails :limit_per_metre(1)
}

test "a breach in the middle of a fast-forward is recorded, and outlasts a surface break" {
  var diver = at_wreck(classroom, 25 * minute)
  expect diver.breach() is none

  diver.move_to(0, minute)
  worst = diver.ceiling()
  diver.stay(48 * hour)
  expect diver.ceiling().depth_mm == 0
  expect diver.breach() is some(breach) and breach.depth_mm == 0 and breach.ceiling == worst
}

test "a second, milder breach adds its seconds to the record, and leaves the worst moment" {
  ceiling = Ceiling { depth_mm: 5527, compartment: 1 }
  var diver = diver_with(lesson)
  for (stay, seconds) in [(1500, 903), (900, 1289)] {
    visit(edit diver, 40_000, stay: stay)
    diver.ascend_to(0)
    diver.stay(day)
    expect diver.breach() == Breach { seconds, depth_mm: 0, ceiling }
  }
}

test "the record matches what someone watching every second would write down" (steps: Steps) {
  var diver = at_wreck(classroom, 25 * minute), seen = List<(Depth, Ceiling)>()
  for step in steps {
    var watched = copy diver
    from = diver.depth
    to = step.depth(from)
    diver.play(step)

    watched.set_mix(step.mix)
    for k in 1..=step.seconds {
      watched.move_to(from + (to - from) * k / step.seconds, 1)
      if is_over_a_limit(watched) { seen.push((watched.depth, watched.ceiling())) }
    }
  }

  worst = seen.max_by(((depth, ceiling)) => ceiling.depth_mm - depth)
  expect diver.breach()
    == worst.map(((depth_mm, ceiling)) => Breach { seconds: seen.size, depth_mm, ceiling })
}

test "a copy has the same table, nitrogen, depth, mix and record, and then goes its own way" {
  var diver = at_wreck(classroom, 25 * minute)
  diver.set_mix(680)
  diver.ascend_to(500)
  recorded = diver.breach()
  held = microbars(diver, 0)

  var other = diver.copy()
  expect other == diver and recorded is not none

  other.ascend_to(0)
  expect other.breach() != recorded and microbars(other, 0) != held
  expect diver.breach() == recorded and microbars(diver, 0) == held and diver.depth_mm() == 500
}
