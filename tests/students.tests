// The tables, dives and ways to watch a student that the tests share. They go by what a simulator
// is given, and all of the numbers are invented.

import ../ascent { Compartment, Diver, Loading }
import ../model/route { Plan, Stop }

pub const minute = 60
pub const hour = 60 * minute
pub const day = 24 * hour

// A half-time in seconds, a surface limit in mbar, and mbar for each metre.
pub type Row = (Int, Int, Int)

// The table of the sample lesson, hosts/c/wreck.c.
pub const lesson: [Row; 3] = [(300, 2600, 160), (1200, 1900, 130), (4800, 1450, 110)]

// This has the lesson's half-times with higher limits, so its stops are shorter.
pub const looser_lesson: [Row; 3] = [(300, 2900, 180), (1200, 1900, 140), (4800, 1500, 115)]

// The same half-times with higher limits still, for tests that need no table in particular.
pub const classroom: [Row; 3] = [(300, 3000, 180), (1200, 2100, 140), (4800, 1600, 115)]

pub fn diver_with(rows: [Row]) -> Diver {
  Diver.new(rows.map(row => Compartment {
    half_time_seconds: row.0,
    surface_limit_mbar: row.1,
    limit_mbar_per_metre: row.2,
  }))
}

pub fn visit(edit diver: Diver, depth: Int, travel: Int = 2 * minute, stay: Int = 0) {
  diver.move_to(depth, travel)
  diver.stay(stay)
}

// A fresh student at the end of one visit.
pub fn descended(
  rows: [Row],
  depth: Int,
  travel: Int = 2 * minute,
  stay: Int = 0,
  mix: Int = 790,
) -> Diver {
  var diver = diver_with(rows)
  diver.set_mix(mix)
  visit(edit diver, depth, travel, stay)
  diver
}

// The sample lesson's dive to 40 metres.
pub fn at_wreck(rows: [Row], stay: Int, mix: Int = 790) -> Diver {
  descended(rows, 40_000, 2 * minute, stay, mix)
}

// Makes each stop, and then goes up to the surface.
pub fn follow(edit diver: Diver, stops: [Stop]) {
  for stop in stops {
    diver.ascend_to(stop.depth_mm)
    diver.stay(stop.seconds)
  }

  diver.ascend_to(0)
}

// Each stop's depth and seconds.
pub fn depths_and_seconds(plan: Plan) -> List<(Int, Int)> {
  plan.stops.map(stop => (Int(stop.depth_mm), stop.seconds))
}

pub fn seconds_of_stops(plan: Plan) -> Int { plan.stops.sum(stop => stop.seconds) }

fn loading(diver: Diver, row: Int) -> Loading {
  diver.loading(row) else panic("the table has that row")
}

pub fn microbars(diver: Diver, row: Int) -> Int { loading(diver, row).nitrogen_microbar }

// Whether what a row holds now is over its limit at the depth of `there`.
pub fn is_too_full(diver: Diver, row: Int, there: Diver) -> Bool {
  microbars(diver, row) > loading(there, row).limit_microbar
}

pub fn is_over_a_limit(diver: Diver) -> Bool {
  for row in 0..diver.tissues.size {
    if is_too_full(diver, row, diver) { return true }
  }

  false
}

// The rows that would be over their limits at any second of a climb, or if they got to that
// second's depth a second early, in order.
pub fn hurt_by_climb(start: Diver, to: Int) -> List<Size> {
  var diver = copy start, hurt = List<Size>()
  while diver.depth_mm() > to {
    before = copy diver
    diver.move_to(max(diver.next_ascent_depth_mm(), to), 1)
    for row in 0..diver.tissues.size {
      if is_too_full(before, row, diver) or is_too_full(diver, row, diver) { hurt.push_unique(row) }
    }
  }

  hurt.sorted()
}

// For the plain searches, which mustn't share the planner's own arithmetic.
pub fn next_level(depth: Int) -> Int {
  if depth % 3000 == 0 { depth - 3000 } else { depth - depth % 3000 }
}
