// Tracks nitrogen in model tissues for a classroom dive simulator. It's only for teaching, and
// never for planning real dives.

import ./model/pressure
import ./model/tissue

export const max_depth_mm = pressure.max_depth
export const max_half_time_seconds = tissue.max_half_time
