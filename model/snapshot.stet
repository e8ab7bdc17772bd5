// All of a student's compartments at one moment, for claims to speak of. None of it is built.

import ./pressure { Depth, Mix }
import ./tissue { Tissue }

pub spec data Snapshot { tissues: [Tissue], depth: Depth, mix: Mix }

pub spec fn Snapshot.after_second(self, to: Depth) -> Snapshot {
  inhaled = pressure.inhaled(@depth, to, @mix)
  Snapshot { tissues: @tissues.map(held => held.after_second(inhaled)), depth: to, mix: @mix }
}

pub spec fn Snapshot.is_within_limits(self) -> Bool {
  every held in @tissues { held.tolerates(@depth) }
}
