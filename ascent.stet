// Tracks nitrogen in model tissues for a classroom dive simulator. It's only for teaching, and
// never for planning real dives.
//
// Every export takes plain numbers and tests them itself, because a bad argument of a ranged type
// would abort the simulator.

must only panic explicitly

import ./model/climb
import ./model/fitting
import ./model/limit { Limit, Slope, SurfaceLimit }
import ./model/next_dive { BreakNeeded, NextDive, StaySeconds }
import ./model/planner
import ./model/pressure { Depth, Mix, Move, MoveSeconds }
import ./model/quickest
import ./model/route { Plan, Stop, Trap }
import ./model/slate
import ./model/snapshot { Snapshot }
import ./model/time_left { Allowance, TimeLeft }
import ./model/tissue { HalfTime, Tissue }
import ./model/watcher { Sighting, Watcher }

export const max_depth_mm = pressure.max_depth
export const max_half_time_seconds = tissue.max_half_time
export const max_surface_limit_mbar = limit.max_surface_limit
export const max_limit_mbar_per_metre = limit.max_slope

// The longest that one change of depth can take. A stay can be of any length.
export const max_move_seconds = pressure.max_move_seconds

// The most seconds of stops that Diver.time_left can allow.
export const max_allowance_seconds = time_left.max_allowance

// The longest stay that Diver.break_needed can be asked about.
export const max_next_stay_seconds = next_dive.max_stay_seconds

// How fast a plan's climbs go up. Each takes its height divided by this, rounded up, in seconds.
export const ascent_mm_per_second = climb.speed

// The distance between the levels at which a plan may stop.
export const stop_spacing_mm = route.stop_spacing

// The nitrogen in air, in parts per thousand.
export const air_per_mille: Int = pressure.air

// One row of the instructor's table.
pub data Compartment {
  // From 1 to max_half_time_seconds. It's in seconds, so 5 minutes is 300.
  half_time_seconds: Int,
  // The most nitrogen that it may hold at the surface, from 1000 to max_surface_limit_mbar.
  surface_limit_mbar: Int,
  // How much more it may hold for each metre of depth, from 100 to max_limit_mbar_per_metre.
  limit_mbar_per_metre: Int,
}

// Whether every number in a row is in its range.
pub spec fn Compartment.is_valid(self) -> Bool {
  1 <= @half_time_seconds <= 86_400
    and 1000 <= @surface_limit_mbar <= 100_000
    and 100 <= @limit_mbar_per_metre <= 10_000
}

// Whether a tissue has this row's half-time and limit, and the nitrogen of air at the surface.
pub spec fn Compartment.describes(self, held: Tissue) -> Bool {
  held.has_half_time(@half_time_seconds)
    and held.limit.at_surface == @surface_limit_mbar
    and held.limit.slope == @limit_mbar_per_metre
    and held.nitrogen == 790_000_000_000
}

// Why an instructor's table was refused. A number is the index of the first bad row.
pub type BadTable = empty | half_time(Size) | surface_limit(Size) | limit_per_metre(Size)

// Why a call was refused. The diver is left as it was.
pub type BadInput = depth | seconds | mix

// What one compartment holds.
pub data Loading {
  // Rounded up to a whole microbar.
  nitrogen_microbar: Int,
  // The most that it may hold at the student's present depth.
  limit_microbar: Int,
}

pub data Ceiling {
  // The shallowest allowed depth, as Diver.ceiling describes it. 0 is the surface.
  depth_mm: Depth,
  // The first row that rules out a millimetre shallower. It's none if the surface is allowed.
  compartment: Size?,
}

// The record of a student who has been shallower than the ceiling.
pub data Breach {
  // How many seconds have ended with a compartment over its limit, in all of the student's dives.
  seconds: Int,
  // Where the student was when furthest above the ceiling.
  depth_mm: Depth,
  // Where the ceiling was then, and which compartment set it.
  ceiling: Ceiling,
}

// Why no stops can be promised to keep the student within every limit.
pub type NoPlan =
  // A limit is broken right now. Ask again once the student is at or below the ceiling.
  | above_ceiling(Ceiling)
  // The mix has too much nitrogen for the instructor's limits, with stops this far apart.
  | trapped(Trap)

// Why Diver.slate has no answer.
pub type NoSlate =
  // There's no plan now, for the reason that Diver.plan gives.
  | no_plan(NoPlan)
  // There's a plan, which is still safe to follow, but the nitrogen that's absorbed while waiting
  // out whole minutes would trap the student.
  | trapped(Trap)

// Why Diver.time_left has no answer.
pub type TimeLeftRefusal =
  // It's out of range.
  | allowance
  // There's no plan now, for the reason that Diver.plan gives.
  | no_plan(NoPlan)

// Why Diver.break_needed has no answer: the first of its numbers that's out of range, or else that
// the student isn't at the surface.
pub type BreakRefusal = depth | descent | stay | under_water

// One student. Keep the same Diver from one dive to the next, so that its nitrogen carries over.
pub type Diver {
  pub readonly tissues: List<Tissue>,
  pub readonly depth: Depth = 0,
  pub readonly mix: Mix = pressure.air,
  breach: Breach? = none,
}
  claim not @tissues.is_empty()
  // No call changes a half-time or a limit.
  claim every method { @has_same_table(old self) }
  // No call erases the record, or makes it look better.
  claim every method { @has_kept_record(old self) }

// A student who is at the surface, hasn't dived lately, and has air in the tank.
//
// Give half-times in seconds, so 5 minutes is 300. Minutes are accepted as seconds, and can give
// too few stops.
export fn Diver.new(compartments: [Compartment]) -> Diver fails BadTable {
  claim succeeds == (not compartments.is_empty() and every row in compartments { row.is_valid() })
  claim if succeeds {
    result.depth == 0 and result.mix == 790 and result.breach is none
  }

  claim if succeeds {
    result.tissues.size == compartments.size
      and every index, row in compartments { row.describes(result.tissues[index]) }
  }

  if compartments.is_empty() { fail :empty }

  var tissues = List<Tissue>()
  for index, row in compartments {
    half_time = HalfTime.of(row.half_time_seconds) else fail :half_time(index)
    at_surface = SurfaceLimit.of(row.surface_limit_mbar) else fail :surface_limit(index)
    slope = Slope.of(row.limit_mbar_per_metre) else fail :limit_per_metre(index)
    tissues.push(Tissue.new(half_time, Limit { at_surface, slope }))
  }

  Diver { tissues }
}

// A second student with the same table, nitrogen, depth, mix and record. The two share nothing, and
// each has to be freed, in either order.
export fn Diver.copy(self) -> Diver {
  claim result == self

  self
}

// Sets the nitrogen in the tank, from 0 to 1000 parts per thousand. It's breathed from now on,
// except at the surface, where the student breathes air.
//
// Divers name a mix by its oxygen, so convert it: "nitrox 32" is 680. Both 32 and 320 are accepted,
// and give too few stops. After any change of mix, ask again for the slate, plan or ceiling.
export fn Diver.set_mix(edit self, nitrogen_per_mille: Int) fails BadInput {
  claim succeeds == (0 <= nitrogen_per_mille <= 1000)
  claim self == if fails { old self } else { Diver { ..old self, mix: nitrogen_per_mille } }

  @mix = Mix.of(nitrogen_per_mille) else fail :mix
}

// Moves to a depth at a steady speed. After k of its seconds, the student is at
// `from + (depth_mm - from) * k / seconds`, as C works that out in int64_t. A change of depth takes
// from 1 to max_move_seconds, and a move to the present depth is a stay.
//
// C turns a frame's fraction of a second into 0, and a stay of 0 loads nothing, which gives too few
// stops. Add up the frames, report whole seconds, and keep the remainder.
//
// Only depth 0 is the surface, so report exactly 0 for a floating student. A break at even 1 mm is
// breathed from the tank, which can give the next dive too few stops.
export fn Diver.move_to(edit self, depth_mm: Int, seconds: Int) fails BadInput {
  spec start = old self
  spec is_stay = depth_mm == start.depth

  claim succeeds
    == if is_stay {
      seconds >= 0
    } else {
      0 <= depth_mm <= max_depth_mm and 1 <= seconds <= max_move_seconds
    }

  claim if fails { self == start } else { @depth == depth_mm }
  claim if succeeds and is_stay { @has_stayed(start, seconds) }
  claim if succeeds and not is_stay {
    @has_moved(start, Move { from: start.depth, to: depth_mm, seconds }, seconds)
  }

  // Every second that ends over a limit is recorded, and no other.
  claim if succeeds {
    @watcher()
      == if is_stay {
        start.watcher().after_stay(seconds)
      } else {
        start.watcher().after_move(Move { from: start.depth, to: depth_mm, seconds }, seconds)
      }
  }

  to = Depth.of(depth_mm) else fail :depth
  if to == @depth { return @stay(seconds) }

  move = Move { from: @depth, to, seconds: MoveSeconds.of(seconds) else fail :seconds }
  for elapsed in 0..seconds {
    invariant @has_moved(start, move, elapsed) and @depth == move.depth_at(elapsed)

    // The record is written a second at a time, so nothing in mid-move is missed.
    invariant @watcher() == start.watcher().after_move(move, elapsed)

    @pass_second(move.depth_at(elapsed + 1))
  }
}

// Stays at the present depth for 0 or more seconds. At depth 0, this is a surface break.
//
// C turns a frame's fraction of a second into 0, and a stay of 0 loads nothing, which gives too few
// stops. Add up the frames, report whole seconds, and keep the remainder.
//
// Only depth 0 is the surface, so move a floating student to exactly 0 first. A break at even 1 mm
// is breathed from the tank, which can give the next dive too few stops.
export fn Diver.stay(edit self, seconds: Int) fails BadInput {
  spec start = old self

  claim succeeds == (seconds >= 0)
  claim if fails { self == start } else { @has_stayed(start, seconds) }

  // Waiting never takes a student over a limit.
  claim if start.is_within_limits() { @is_within_limits() and @breach == start.breach }

  // Every second that ends over a limit is recorded, and no other.
  claim if succeeds { @watcher() == start.watcher().after_stay(seconds) }

  if seconds < 0 { fail :seconds }

  inhaled = pressure.inhaled(@depth, @depth, @mix)
  for elapsed in 0..seconds {
    // Each pass is one more second of the stay.
    invariant @has_stayed(start, elapsed)
    invariant @watcher() == start.watcher().after_stay(elapsed) and @has_kept_record(start)
    invariant if start.is_within_limits() { @is_within_limits() and @breach == start.breach }

    // Once every tissue has settled, more time changes nothing.
    if @tissues.all(held => held.nitrogen == inhaled) {
      prove every row, held in start.tissues {
        @tissues[row] == held.after_stay(inhaled, seconds)
      } by {
        tissue.stays_settled(held, inhaled, elapsed, seconds)
      }

      // Settled tissues are within their limits, so the seconds that are skipped add no record.
      prove @snapshot().after_second(@depth) == @snapshot()
      prove @snapshot().is_within_limits()
      proof watcher.stays_settled(start.watcher(), elapsed, seconds)
      return
    }

    @pass_second(@depth)
  }
}

// Goes up to a depth that's no deeper than the present one, at ascent_mm_per_second. Its first
// second is cut short at a multiple of that. It doesn't stop at the ceiling.
export fn Diver.ascend_to(edit self, depth_mm: Int) fails BadInput {
  spec start = old self

  claim succeeds == (0 <= depth_mm <= start.depth)
  claim if fails { self == start } else { @depth == depth_mm and @is_climbing(start, depth_mm) }
  claim if succeeds and start.is_within_limits() and start.can_climb(depth_mm) {
    @is_within_limits() and @breach == start.breach
  }

  // Every second that ends over a limit is recorded, and no other.
  claim if succeeds { @watcher() == start.watcher().after_climb(depth_mm) }
  claim terminates

  to = Depth.of(depth_mm) else fail :depth
  if to > @depth { fail :depth }

  while @depth > to {
    invariant @watcher().after_climb(to) == start.watcher().after_climb(to)
    decreases @depth
    invariant if start.is_within_limits() and start.can_climb(to) {
      @is_within_limits() and @can_climb(to) and @breach == start.breach
    }

    @pass_second(climb.one_second_up(@depth, to))
  }
}

// Where an ascent to the surface or to a stop would be after one more second. To animate one, pass
// this to Diver.move_to with 1 second.
export fn Diver.next_ascent_depth_mm(self) -> Int { climb.one_second_up(@depth, 0) }

// All time passes through here, so fast-forwarding can't differ from playing second by second.
fn Diver.pass_second(edit self, to: Depth) {
  // A second is recorded exactly when it ends with a compartment over its limit.
  claim if @is_within_limits() {
    @breach == old @breach
  } else {
    @breach?.seconds == ((old @breach)?.seconds else 0) + 1
  }

  claim @watcher() == (old self).watcher().after_second(to)

  tissue.pass_second(edit @tissues, pressure.inhaled(@depth, to, @mix))
  @depth = to
  if not @is_within_limits() { @breach = extended(@breach, to, @ceiling()) }
}

// Adds a second that ended above the ceiling to a student's record.
fn extended(breach: Breach?, depth_mm: Depth, ceiling: Ceiling) -> Breach {
  var record = breach else Breach { seconds: 0, depth_mm, ceiling }
  record.seconds += 1
  is_worst = ceiling.depth_mm - depth_mm > record.ceiling.depth_mm - record.depth_mm
  if is_worst { Breach { ..record, depth_mm, ceiling } } else { record }
}

pub spec fn Diver.snapshot(self) -> Snapshot {
  Snapshot { tissues: @tissues, depth: @depth, mix: @mix }
}

// The student and the record, in a watcher's terms.
pub spec fn Diver.watcher(self) -> Watcher {
  student = @snapshot()
  breach = @breach else return Watcher { student, seconds_over: 0, worst: none }
  Watcher {
    student,
    seconds_over: breach.seconds,
    worst: breach.ceiling.seen_from(breach.depth_mm),
  }
}

pub spec fn Ceiling.seen_from(self, depth: Depth) -> Sighting {
  Sighting { depth, ceiling: @depth_mm, row: if @compartment is some(row) { row } else { none } }
}

// Whether the record is as it was at `start`, or has more seconds and a worst moment that's no
// better.
pub spec fn Diver.has_kept_record(self, start: Diver) -> Bool {
  earlier = start.breach else return true
  later = @breach else return false
  later == earlier
    or (later.seconds > earlier.seconds
      and later.ceiling.depth_mm - later.depth_mm >= earlier.ceiling.depth_mm - earlier.depth_mm)
}

pub spec fn Diver.has_same_table(self, start: Diver) -> Bool {
  @tissues.size == start.tissues.size
    and every row, held in start.tissues { @tissues[row].is_same_compartment(held) }
}

pub spec fn Diver.has_stayed(self, start: Diver, seconds: Int) -> Bool {
  inhaled = pressure.inhaled(start.depth, start.depth, start.mix)
  @depth == start.depth
    and @mix == start.mix
    and @tissues.size == start.tissues.size
    and every row, held in start.tissues { @tissues[row] == held.after_stay(inhaled, seconds) }
}

pub spec fn Diver.has_moved(self, start: Diver, move: Move, elapsed: Int) -> Bool {
  @mix == start.mix
    and @tissues.size == start.tissues.size
    and every row, held in start.tissues { @tissues[row] == held.after_move(move, @mix, elapsed) }
}

// Whether this is somewhere on the climb that `start` would make to `to`.
pub spec fn Diver.is_climbing(self, start: Diver, to: Depth) -> Bool {
  @mix == start.mix and @tissues.size == start.tissues.size and every row, held in start.tissues {
    climb.after(@tissues[row], @depth, to, @mix) == climb.after(held, start.depth, to, @mix)
  }
}

pub spec fn Diver.can_climb(self, to: Depth) -> Bool {
  every held in @tissues { climb.keeps_limit(held, @depth, to, @mix) }
}

pub fn Diver.is_within_limits(self) -> Bool {
  // The safety claims all rest on this, so here it's spelled out in the instructor's own numbers.
  claim result == every held in @tissues {
    held.nitrogen <= (held.limit.at_surface * 1000 + held.limit.slope * @depth) * 1_000_000
  }

  @tissues.all(held => held.tolerates(@depth))
}

export fn Diver.depth_mm(self) -> Int { @depth }

// The stops from here to the surface, on the present mix. To follow them, call Diver.ascend_to and
// Diver.stay for each, and then Diver.ascend_to with 0. A climb may be made with Diver.move_to
// instead, if it takes as long, never sinks and is never faster than ascent_mm_per_second. After
// doing anything else, even staying longer, ask again.
export fn Diver.plan(self) -> Plan fails NoPlan {
  claim if succeeds {
    @is_within_limits()
      and every held in @tissues { route.keeps_limit(held, @depth, result.stops, 0, @mix) }
  }

  claim if succeeds {
    route.are_in_order(result.stops, @depth) and every stop in result.stops { stop.seconds > 0 }
  }

  // Each stop names a row of the table, and with a second less that row wouldn't be ready to go on.
  claim if succeeds { planner.are_needed(@tissues, @depth, result.stops, @mix) }

  // The time that's shown is that of the stops that are shown, and of climbing at 9 m a minute.
  claim if succeeds {
    result.seconds_to_surface == @depth.ceil_div(150) + result.stops.sum(stop => stop.seconds)
  }

  // The time is that of a student who waits only when the climb to the next level would be unsafe,
  // and there's a stop at the present depth exactly when that's so now.
  claim if succeeds {
    quickest.surfaces_in(@snapshot(), result.seconds_to_surface)
      and planner.begins_with_wait(result.stops, @depth) == quickest.has_to_wait(@snapshot())
  }

  // A trap is real. That student gets to its depth, and its row then never lets them leave.
  claim if fails :trapped(trap) { quickest.ends_in(@snapshot(), trap) }

  // A student is sent back down exactly when a limit is broken, and to the true ceiling.
  claim (fails :above_ceiling(_)) == not @is_within_limits()
  claim if fails :above_ceiling(ceiling) { ceiling == @ceiling() }

  // A student within the limits always gets a plan, unless a surface limit is below the nitrogen in
  // the mix at 3 metres. That's 1027 mbar for air, and at most 1300.
  claim if @is_within_limits()
      and every held in @tissues { held.limit.at_surface * 10 >= @mix * 13 } {
    succeeds
  }

  claim terminates

  if not @is_within_limits() { fail :above_ceiling(@ceiling()) }
  planner.plan(@tissues, @depth, @mix) catch trap { fail :trapped(trap) }
}

// The plan's stops, rounded up to whole minutes, to be followed just as a plan is. A longer stop
// can load a slow compartment, so wherever that would make a climb unsafe, the slate has the fewest
// more minutes that make it safe, even at a level where the plan doesn't stop. Free it as a plan.
//
// A slate has no margin, so leaving even a few seconds late can break a limit. Hold the simulator's
// clock while the student writes it down, and ask again after any change of mix.
export fn Diver.slate(self) -> Plan fails NoSlate {
  claim if succeeds {
    @is_within_limits()
      and every held in @tissues { route.keeps_limit(held, @depth, result.stops, 0, @mix) }
  }

  claim if succeeds {
    route.are_in_order(result.stops, @depth)
      and every stop in result.stops { stop.seconds > 0 and stop.seconds % 60 == 0 }
  }

  // Every stop of the plan is on the slate, and is no shorter there.
  claim if succeeds {
    @plan() succeeds and slate.covers(result.stops, @plan().stops)
  }

  // Each stop is one of the plan's rounded up, or else with a minute less its row wouldn't be
  // ready.
  claim if succeeds {
    slate.are_called_for(@tissues, @depth, result.stops, @plan().stops, @mix)
  }

  // Whenever it's safe to just round the plan's stops up, that's the slate.
  claim every rounded: List<Stop> {
    if @plan() succeeds
        and slate.are_rounded_up(rounded, @plan().stops)
        and every held in @tissues { route.keeps_limit(held, @depth, rounded, 0, @mix) } {
      succeeds and result.stops == rounded
    }
  }

  claim if succeeds {
    result.seconds_to_surface == @depth.ceil_div(150) + result.stops.sum(stop => stop.seconds)
  }

  claim (fails :no_plan(_)) == not @plan() succeeds
  claim if fails :no_plan(reason) { @plan() fails given and given == reason }

  // As with a plan, a trap takes a surface limit below the nitrogen in the mix at 3 metres.
  claim if @is_within_limits()
      and every held in @tissues { held.limit.at_surface * 10 >= @mix * 13 } {
    succeeds
  }

  claim terminates

  plan = @plan() catch reason { fail :no_plan(reason) }
  slate.from_plan(plan.stops, @tissues, @depth, @mix) catch trap { fail :trapped(trap) }
}

// How long the student may stay at the present depth, breathing as now, and still have a plan whose
// stops add up to no more than the allowance. That's from 0 to max_allowance_seconds. Climbing
// isn't counted, so 0 gives the no-stop time.
export fn Diver.time_left(self, allowance_seconds: Int) -> TimeLeft fails TimeLeftRefusal {
  claim (fails :allowance) == not 0 <= allowance_seconds <= 86_400
  claim if succeeds {
    @is_within_limits() and result.is_right(@snapshot(), allowance_seconds)
  }

  claim if 0 <= allowance_seconds <= 86_400
      and @is_within_limits()
      and fitting.fits(@snapshot(), allowance_seconds) {
    succeeds
  }

  claim if succeeds and result is :already_over(_) { @plan() succeeds }
  claim if fails :no_plan(reason) { @plan() fails given and given == reason }
  claim terminates

  allowance = Allowance.of(allowance_seconds) else fail :allowance
  if not @is_within_limits() { fail :no_plan(:above_ceiling(@ceiling())) }
  time_left.find(@tissues, @depth, @mix, allowance) catch trap { fail :no_plan(:trapped(trap)) }
}

// How long a student at the surface has to wait for the next dive to need no stops. That dive goes
// to a depth from 1 to max_depth_mm, in a steady descent of 1 to max_move_seconds, and stays for 0
// to max_next_stay_seconds. It's on the mix that's now in the tank, and the break is on air.
export fn Diver.break_needed(
  self,
  depth_mm: Int,
  descent_seconds: Int,
  stay_seconds: Int,
) -> BreakNeeded fails BreakRefusal {
  claim if not 1 <= depth_mm <= 300_000 {
    fails :depth
  } else if not 1 <= descent_seconds <= 86_400 {
    fails :descent
  } else if not 0 <= stay_seconds <= 86_400 {
    fails :stay
  } else if @depth > 0 {
    fails :under_water
  } else {
    succeeds
  }

  claim if succeeds {
    spec dive = NextDive {
      depth: depth_mm,
      descent: descent_seconds,
      stay: stay_seconds,
      mix: @mix,
    }

    result.is_right(dive, @tissues)
  }

  claim terminates

  if not 1 <= depth_mm <= max_depth_mm { fail :depth }
  descent = MoveSeconds.of(descent_seconds) else fail :descent
  stay = StaySeconds.of(stay_seconds) else fail :stay
  if @depth > 0 { fail :under_water }

  NextDive { depth: depth_mm, descent, stay, mix: @mix }.break_needed(@tissues)
}

// None if the student has never been over a limit. Nothing clears it, not even a surface break.
export fn Diver.breach(self) -> Breach? { @breach }

// What the compartment in that row of the table holds, or none if there's no such row.
export fn Diver.loading(self, compartment: Int) -> Loading? {
  claim (result is not none) == (0 <= compartment < @tissues.size)
  claim if result is some(shown) {
    spec actual = @tissues[compartment]
    0 <= shown.nitrogen_microbar * 1_000_000 - actual.nitrogen < 1_000_000
      and shown.limit_microbar == actual.limit.at_surface * 1000 + actual.limit.slope * @depth
  }

  // The rounding never hides a broken limit, or shows one that isn't broken.
  claim if result is some(shown) {
    (shown.nitrogen_microbar <= shown.limit_microbar) == @tissues[compartment].tolerates(@depth)
  }

  held = try @tissues.get(compartment)
  Loading {
    nitrogen_microbar: held.nitrogen.ceil_div(pressure.picobars_per_microbar),
    limit_microbar: held.limit.at(@depth) / pressure.picobars_per_microbar,
  }
}

// The shallowest depth that's within every limit for the nitrogen held now, and that the student
// can safely climb straight to, starting now on the present mix. The climb is that of
// Diver.ascend_to, and is judged as a plan's are, with a second to spare. A student who is over a
// limit has no climb to make, and the ceiling is then how deep to go for the nitrogen held now.
//
// To go up to it, start at once, and call Diver.ascend_to or rise a full ascent_mm_per_second in
// each second. A slower climb can break a limit, and a single Diver.move_to with its seconds
// rounded up is slower.
export fn Diver.ceiling(self) -> Ceiling {
  claim every depth: Depth {
    (depth >= result.depth_mm) == every held in @tissues { climb.allows(held, @depth, depth, @mix) }
  }

  // It names the first row that rules out a millimetre shallower.
  claim (result.compartment is none) == (result.depth_mm == 0)
  claim if result.compartment is some(row) {
    spec shallower = result.depth_mm - 1
    row < @tissues.size
      and not climb.allows(@tissues[row], @depth, shallower, @mix)
      and every earlier in 0..row { climb.allows(@tissues[earlier], @depth, shallower, @mix) }
  }

  claim if not @is_within_limits() {
    result.seen_from(@depth) == watcher.sighting(@tissues, @depth)
  }

  claim terminates

  if @is_within_limits() {
    deepest(@tissues, held => climb.ceiling(held, @depth, @mix))
  } else {
    // This branch is only for speed, since the record asks at every second over a limit. The one
    // above would give the same answer: the ceiling is deeper than the student, so there's no climb
    // to it. But it would first try climbs for all of the rows that are within their limits.
    deepest(@tissues, held => held.shallowest_tolerated())
  }
}

// The deepest of the rows' ceilings, and the first row that has it.
fn deepest(tissues: [Tissue], ceiling_of: pure fn(Tissue) -> Depth) -> Ceiling {
  claim every held in tissues { ceiling_of(held) <= result.depth_mm }
  claim (result.compartment is none) == (result.depth_mm == 0)
  claim if result.compartment is some(row) {
    row < tissues.size
      and ceiling_of(tissues[row]) == result.depth_mm
      and every earlier in 0..row { ceiling_of(tissues[earlier]) < result.depth_mm }
  }

  var ceiling = Ceiling { depth_mm: 0, compartment: none }
  for row, held in tissues {
    depth_mm = ceiling_of(held)
    if depth_mm > ceiling.depth_mm { ceiling = Ceiling { depth_mm, compartment: row } }
  }

  ceiling
}
