// One exponential compartment, which moves forward a second at a time.

import ./limit { Limit }
import ./pressure { Depth, Mix, Move, Nitrogen }

pub const max_half_time = 24 * 60 * 60

// In seconds.
pub type HalfTime = Int where 1 <= it <= max_half_time

// A rate is a fraction of `whole`. That's a power of two, so that dividing by it is just a shift.
const rate_bits = 48
const whole = 1 << rate_bits

// The share of the gap between a tissue and the lungs that closes in one second.
type Rate = Int where 1 <= it <= whole

pub type Tissue { rate: Rate, pub readonly limit: Limit, pub readonly nitrogen: Nitrogen }

// The tissue of someone who has breathed air at the surface for a long time.
pub fn Tissue.new(half_time: HalfTime, limit: Limit) -> Tissue {
  Tissue { rate: rate_for(half_time), limit, nitrogen: pressure.inhaled(0, 0, pressure.air) }
}

fn rate_for(half_time: HalfTime) -> Rate {
  share = -((0.5).ln() / F64(half_time)).expm1()
  (share * F64(whole)).round().to_int(1, whole) else panic("every half-time has a rate")
}

pub spec fn Tissue.has_half_time(self, seconds: Int) -> Bool {
  1 <= seconds <= max_half_time and rate_for(seconds) returns _ and @rate == rate_for(seconds)
}

pub spec fn Tissue.is_same_compartment(self, other: Tissue) -> Bool {
  @rate == other.rate and @limit == other.limit
}

pub fn Tissue.tolerates(self, depth: Depth) -> Bool { @nitrogen <= @limit.at(depth) }

// The shallowest depth for the nitrogen that's held now. It may not be safe to go up to, since the
// climb can add more. climb.ceiling counts that too.
pub fn Tissue.shallowest_tolerated(self) -> Depth {
  claim every depth: Depth { (depth >= result) == @tolerates(depth) }

  @limit.shallowest_for(@nitrogen)
}

pub fn Tissue.after_second(self, inhaled: Nitrogen) -> Tissue {
  // Nitrogen moves toward what's inhaled, and never past it.
  claim if @nitrogen < inhaled { @nitrogen < result.nitrogen <= inhaled }
  claim if @nitrogen > inhaled { inhaled <= result.nitrogen < @nitrogen }
  claim if @nitrogen == inhaled { result == self }

  if @nitrogen < inhaled {
    Tissue { ..self, nitrogen: @nitrogen + exchanged(inhaled - @nitrogen, @rate) }
  } else {
    Tissue { ..self, nitrogen: @nitrogen - exchanged(@nitrogen - inhaled, @rate) }
  }
}

// The same compartment, holding any other amount. A long enough stay ends with what's inhaled.
pub fn Tissue.with_nitrogen(self, nitrogen: Nitrogen) -> Tissue { Tissue { ..self, nitrogen } }

pub spec fn Tissue.after_stay(self, inhaled: Nitrogen, seconds: Int) -> Tissue {
  claim result.is_same_compartment(self)
  claim result.nitrogen >= min(@nitrogen, inhaled)

  if seconds <= 0 { self } else { @after_stay(inhaled, seconds - 1).after_second(inhaled) }
}

pub fn Tissue.after_seconds(self, inhaled: Nitrogen, seconds: Int) -> Tissue {
  claim result == @after_stay(inhaled, seconds)

  var held = self
  for _ in 0..seconds { held = held.after_second(inhaled) }
  held
}

pub proof fn stays_add_up(start: Tissue, inhaled: Nitrogen, first: Int, second: Int) {
  require first >= 0, second >= 0
  claim start.after_stay(inhaled, first).after_stay(inhaled, second)
    == start.after_stay(inhaled, first + second)
}

// During a stay, a tissue only fills or only empties.
pub proof fn stay_goes_one_way(start: Tissue, inhaled: Nitrogen, earlier: Int, later: Int) {
  spec first = start.after_stay(inhaled, earlier).nitrogen
  spec second = start.after_stay(inhaled, later).nitrogen

  require 0 <= earlier <= later
  decreases later

  claim if start.nitrogen <= inhaled {
    first <= second <= inhaled
  } else {
    first >= second >= inhaled
  }

  if later > 0 {
    stay_goes_one_way(start, inhaled, min(earlier, later - 1), later - 1)
  }
}

// A settled tissue stays as it is.
pub proof fn stays_settled(start: Tissue, inhaled: Nitrogen, settled_at: Int, seconds: Int) {
  require 0 <= settled_at <= seconds, start.after_stay(inhaled, settled_at).nitrogen == inhaled
  claim start.after_stay(inhaled, seconds) == start.after_stay(inhaled, settled_at)
}

// The tissue after the first `elapsed` seconds of a steady move.
pub spec fn Tissue.after_move(self, move: Move, mix: Mix, elapsed: Int) -> Tissue {
  claim result.is_same_compartment(self)

  if not 1 <= elapsed <= move.seconds { return self }
  inhaled = pressure.inhaled(move.depth_at(elapsed - 1), move.depth_at(elapsed), mix)
  @after_move(move, mix, elapsed - 1).after_second(inhaled)
}

// Whether this is the same compartment as `other`, with at least as much nitrogen.
pub spec fn Tissue.holds_at_least(self, other: Tissue) -> Bool {
  @is_same_compartment(other) and @nitrogen >= other.nitrogen
}

pub proof fn second_keeps_order(more: Tissue, less: Tissue, inhaled: Nitrogen) {
  require more.holds_at_least(less)
  claim more.after_second(inhaled).holds_at_least(less.after_second(inhaled))
}

pub proof fn stay_keeps_order(more: Tissue, less: Tissue, inhaled: Nitrogen, seconds: Int) {
  require more.holds_at_least(less)
  decreases max(seconds, 0)
  claim more.after_stay(inhaled, seconds).holds_at_least(less.after_stay(inhaled, seconds))

  if seconds > 0 {
    stay_keeps_order(more, less, inhaled, seconds - 1)
    second_keeps_order(
      more.after_stay(inhaled, seconds - 1),
      less.after_stay(inhaled, seconds - 1),
      inhaled,
    )
  }
}

pub proof fn move_keeps_order(more: Tissue, less: Tissue, move: Move, mix: Mix, elapsed: Int) {
  require more.holds_at_least(less)
  decreases max(elapsed, 0)
  claim more.after_move(move, mix, elapsed).holds_at_least(less.after_move(move, mix, elapsed))

  if 1 <= elapsed <= move.seconds {
    move_keeps_order(more, less, move, mix, elapsed - 1)
    second_keeps_order(
      more.after_move(move, mix, elapsed - 1),
      less.after_move(move, mix, elapsed - 1),
      pressure.inhaled(move.depth_at(elapsed - 1), move.depth_at(elapsed), mix),
    )
  }
}

pub proof fn more_inhaled_is_more_held(held: Tissue, more: Nitrogen, less: Nitrogen) {
  require more >= less
  claim held.after_second(more).holds_at_least(held.after_second(less))
}

pub proof fn gains_no_more_than_inhaled(held: Tissue, more: Nitrogen, less: Nitrogen) {
  require more >= less
  claim held.after_second(more).nitrogen - held.after_second(less).nitrogen <= more - less
}

pub fn pass_second(edit tissues: List<Tissue>, inhaled: Nitrogen) {
  claim tissues.size == old tissues.size
  claim every row, held in old tissues { tissues[row] == held.after_second(inhaled) }

  for edit tissue in tissues { tissue = tissue.after_second(inhaled) }
}

// How far the tissues are from what they breathe, in all.
pub spec fn unsettled(tissues: [Tissue], inhaled: Nitrogen) -> Int {
  claim result >= 0

  tissues.sum(held => (held.nitrogen - inhaled).abs())
}

pub fn pass_seconds(edit tissues: List<Tissue>, inhaled: Nitrogen, seconds: Int) {
  claim tissues.size == old tissues.size
  claim every row, held in old tissues { tissues[row] == held.after_stay(inhaled, seconds) }
  claim if seconds > 0 and any held in old tissues { held.nitrogen != inhaled } {
    unsettled(tissues, inhaled) < unsettled(old tissues, inhaled)
  }

  for _ in 0..seconds { pass_second(edit tissues, inhaled) }
}

// How much of a gap closes in one second. It's rounded up, so that a tissue settles on exactly what
// it breathes and doesn't stall just short of that.
fn exchanged(gap: Nitrogen, rate: Rate) -> Nitrogen {
  claim min(gap, 1) <= result <= gap
  claim (result - 1) * whole < gap * rate <= result * whole

  Int((i128(gap) * rate + (whole - 1)) >> rate_bits)
}
