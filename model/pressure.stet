// The pressure of the water, and of the nitrogen that a student breathes in it.
//
// The model's pressures are whole numbers of picobars. That's fine enough for the slowest
// compartment to change in one second, and it lets a planned ascent and a played one agree exactly.

pub const max_depth = 300_000

// In millimetres below the surface.
pub type Depth = Int where 0 <= it <= max_depth

// The share of a breathing mix that's nitrogen, in parts per thousand.
pub type Mix = Int where 0 <= it <= 1000

pub const air: Mix = 790

pub const picobars_per_microbar = 1_000_000
pub const picobars_per_millibar = 1_000_000_000

// The classroom's sea has 1 bar at the surface, and 1 more for every 10 metres.
pub const surface_millibars = 1000
pub const millibars_per_metre = 100

// A pressure of nitrogen in picobars, up to that of the pure gas at the greatest depth.
pub type Nitrogen = Int where 0 <= it <= 31_000 * picobars_per_millibar

// The whole pressure at a depth, in picobars.
pub fn ambient(depth: Depth) -> Int {
  // A millibar for each metre is a microbar for each millimetre.
  surface_millibars * picobars_per_millibar + depth * millibars_per_metre * picobars_per_microbar
}

// The mean pressure of the nitrogen that's breathed during a second that's spent going from one
// depth to another.
pub fn inhaled(from: Depth, to: Depth, mix: Mix) -> Nitrogen {
  // In microbars, the water presses with 1_000_000 and 100 more for each millimetre.
  claim result
    == if from + to == 0 { 790_000_000_000 } else { (1_000_000 + 50 * (from + to)) * mix * 1000 }

  // Nobody spends a surface break on the tank. Counting a rich mix there would wash out nitrogen
  // that the student still has.
  breathed = if from == 0 and to == 0 { air } else { mix }
  (ambient(from) + ambient(to)) / 2000 * breathed
}

pub const max_move_seconds = 24 * 60 * 60
pub type MoveSeconds = Int where 1 <= it <= max_move_seconds

// A change of depth at a steady speed.
pub data Move { from: Depth, to: Depth, seconds: MoveSeconds }

// Where a move has got to, rounded toward where it began.
pub fn Move.depth_at(self, elapsed: Int) -> Depth {
  require 0 <= elapsed <= @seconds

  // It's on the way, and less than a millimetre behind a perfectly steady move.
  claim min(@from, @to) <= result <= max(@from, @to)
  claim 0 <= (@to - @from).abs() * elapsed - (result - @from).abs() * @seconds < @seconds

  @from + (@to - @from) * elapsed / @seconds
}
