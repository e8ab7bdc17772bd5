// The tables and dives that are generated for tests. They come in two sizes, and in both the limits
// go down to the least that's allowed.

import ../ascent { Diver }
import ./students { Row, descended, diver_with }

type Slope = Int where 100 <= it <= 200
type Depth = Int where 0 <= it <= 50_000
pub type Oxygen = Int where 0 <= it <= 1000

pub data RowUpTo<max_half_time, max_at_surface> {
  half_time: Int where 1 <= it <= max_half_time,
  at_surface: Int where 1000 <= it <= max_at_surface,
  slope: Slope,
}

pub data VisitUpTo<max_seconds> {
  depth: Depth,
  travel: Int where 1 <= it <= max_seconds,
  stay: Int where 1 <= it <= max_seconds,
  oxygen: Oxygen,
}

// These are short enough for a plain search to plan at every second until every row has settled.
pub type ShortRows = List<RowUpTo<90, 2500>> where 1 <= it.size <= 4
pub type ShortVisit = VisitUpTo<120>
pub type ShortVisits = List<ShortVisit> where it.size <= 3

// These are for plans and slates, whose plain searches only play one ascent.
pub type LongRows = List<RowUpTo<600, 3000>> where 1 <= it.size <= 4
pub type LongVisits = List<VisitUpTo<900>> where it.size <= 3

pub fn table_of<max_half_time, max_at_surface>(
  rows: [RowUpTo<max_half_time, max_at_surface>],
) -> List<Row> {
  rows.map(row => (Int(row.half_time), Int(row.at_surface), Int(row.slope)))
}

fn after_visits<max_seconds>(take diver: Diver, visits: [VisitUpTo<max_seconds>]) -> Diver {
  for visit in visits {
    diver.set_mix(1000 - visit.oxygen)
    students.visit(edit diver, visit.depth, visit.travel, visit.stay)
  }

  diver
}

pub fn short_dive(rows: ShortRows, visits: ShortVisits) -> Diver {
  after_visits(diver_with(table_of(rows)), visits)
}

// It begins with enough time at depth to need stops, as a rule.
pub fn long_dive(rows: LongRows, visits: LongVisits) -> Diver {
  after_visits(descended(table_of(rows), 35_000, 60, stay: 600), visits)
}
