// The most nitrogen that a compartment may hold, which rises in a straight line with depth.

import ./pressure { Depth, Nitrogen, picobars_per_microbar, picobars_per_millibar }

pub const max_surface_limit = 100_000
pub const max_slope = 10_000

// The lower bounds keep a limit from falling below the pressure of the water. If it did, a student
// could break it just by waiting at a stop.
pub type SurfaceLimit = Int where pressure.surface_millibars <= it <= max_surface_limit
pub type Slope = Int where pressure.millibars_per_metre <= it <= max_slope

// In millibars, and millibars for each metre.
pub data Limit { at_surface: SurfaceLimit, slope: Slope }

// In picobars.
pub fn Limit.at(self, depth: Depth) -> Int {
  claim result >= pressure.ambient(depth)

  @at_surface * picobars_per_millibar + @slope * depth * picobars_per_microbar
}

// The shallowest depth at which this much nitrogen is allowed.
pub fn Limit.shallowest_for(self, nitrogen: Nitrogen) -> Depth {
  claim every depth: Depth { (depth >= result) == (nitrogen <= @at(depth)) }

  excess = nitrogen - @at(0)
  if excess <= 0 { 0 } else { excess.ceil_div(@slope * picobars_per_microbar) }
}
