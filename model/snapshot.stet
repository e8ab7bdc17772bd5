// All of a student's compartments at one moment, for claims to speak of. None of it is built.

import ./pressure { Depth, Mix }
import ./tissue { Tissue }

pub spec data Snapshot { tissues: [Tissue], depth: Depth, mix: Mix }

pub spec fn Snapshot.after_second(self, to: Depth) -> Snapshot {
  inhaled = pressure.inhaled(@depth, to, @mix)
  Snapshot { tissues: @tissues.map(held => held.after_second(inhaled)), depth: to, mix: @mix }
}

pub spec fn Snapshot.is_within_limits(self) -> Bool {
  every held in @tissues { held.tolerates(@depth) }
}

pub spec fn Snapshot.after_stay(self, seconds: Int) -> Snapshot {
  inhaled = pressure.inhaled(@depth, @depth, @mix)
  Snapshot { ..self, tissues: @tissues.map(held => held.after_stay(inhaled, seconds)) }
}

// Whether two students have the same table and mix, and this one has at least as much in each row.
pub spec fn Snapshot.holds_at_least(self, other: Snapshot) -> Bool {
  @mix == other.mix
    and @tissues.size == other.tissues.size
    and every row, held in @tissues { held.holds_at_least(other.tissues[row]) }
}

pub spec fn Snapshot.holds_at_least_at_same_depth(self, other: Snapshot) -> Bool {
  @depth == other.depth and @holds_at_least(other)
}

pub proof fn stays_add_up(student: Snapshot, first: Int, second: Int) {
  require first >= 0, second >= 0
  claim student.after_stay(first).after_stay(second) == student.after_stay(first + second)

  inhaled = pressure.inhaled(student.depth, student.depth, student.mix)
  prove every held in student.tissues {
    held.after_stay(inhaled, first).after_stay(inhaled, second)
      == held.after_stay(inhaled, first + second)
  } by {
    tissue.stays_add_up(held, inhaled, first, second)
  }
}
