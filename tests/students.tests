// Students for the tests in this folder, and ways to watch them. All of the numbers are invented.

import ../ascent { Compartment, Diver, Loading }

pub const day = 86_400

// Each row is a half-time in seconds, a surface limit in mbar, and mbar for each metre.
pub const lookout: [(Int, Int, Int); 3] = [(300, 2900, 180), (1200, 1900, 140), (4800, 1500, 115)]
pub const lesson: [(Int, Int, Int); 3] = [(300, 2600, 160), (1200, 1900, 130), (4800, 1450, 110)]

pub fn diver_with(rows: [(Int, Int, Int)]) -> Diver {
  Diver.new(rows.map(row => Compartment {
    half_time_seconds: row.0,
    surface_limit_mbar: row.1,
    limit_mbar_per_metre: row.2,
  }))
}

pub fn descended(rows: [(Int, Int, Int)], depth: Int, seconds: Int, mix: Int = 790) -> Diver {
  var diver = diver_with(rows)
  diver.set_mix(mix)
  diver.move_to(depth, seconds)
  diver
}

// Short half-times let a plain search go on until every row has settled.
type HalfTime = Int where 1 <= it <= 90
type SurfaceLimit = Int where 1000 <= it <= 2500
type Slope = Int where 100 <= it <= 200
pub data Row { half_time: HalfTime, at_surface: SurfaceLimit, slope: Slope }
pub type Rows = List<Row> where 1 <= it.size <= 4

type Depth = Int where 0 <= it <= 50_000
type Seconds = Int where 1 <= it <= 120
pub type Oxygen = Int where 0 <= it <= 1000
pub data Visit { depth: Depth, travel: Seconds, stay: Seconds, oxygen: Oxygen }
pub type Visits = List<Visit> where it.size <= 3

pub fn dive(rows: Rows, visits: Visits) -> Diver {
  var diver = diver_with(rows.map(row => (Int(row.half_time), Int(row.at_surface), Int(row.slope))))
  for visit in visits {
    diver.set_mix(1000 - visit.oxygen)
    diver.move_to(visit.depth, visit.travel)
    diver.stay(visit.stay)
  }

  diver
}

pub fn loading(diver: Diver, row: Int) -> Loading {
  diver.loading(row) else panic("the table has that row")
}

pub fn is_over(diver: Diver, row: Int) -> Bool {
  held = loading(diver, row)
  held.nitrogen_microbar > held.limit_microbar
}

// The rows that would be over their limits at any second of a climb, or if they got to that
// second's depth a second early, in order.
pub fn hurt_by_climb(start: Diver, to: Int) -> List<Size> {
  var diver = copy start, hurt = List<Size>()
  while diver.depth_mm() > to {
    before = copy diver
    diver.move_to(max(diver.next_ascent_depth_mm(), to), 1)
    for row in 0..diver.tissues.size {
      is_early = loading(before, row).nitrogen_microbar > loading(diver, row).limit_microbar
      if is_early or is_over(diver, row) { hurt.push_unique(row) }
    }
  }

  hurt.sorted()
}
