// Laws that compare the time left with staying and then asking for a plan.

import ../ascent { Diver }
import ../model/fitting
import ../model/snapshot
import ../model/time_left { Allowance }
import ./fast_forward { after_staying }

// Whether the simulator is given a plan whose stops add up to no more than the allowance.
fn has_plan_within(diver: Diver, allowance: Allowance) -> Bool {
  claim result == (diver.is_within_limits() and fitting.fits(diver.snapshot(), allowance))

  plan = diver.plan() catch reason {
    if reason is :trapped(trap) {
      proof fitting.trap_never_fits(diver.snapshot(), trap, allowance)
    }

    return false
  }

  proof fitting.trip_decides(diver.snapshot(), plan.seconds_to_surface, allowance)
  plan.stops.sum(stop => stop.seconds) <= allowance
}

// A student who leaves at any second within the time left has a plan within the allowance. One who
// stays a second more than a number that was shown doesn't, and nor does one who's already over.
pub fn time_left_is_exact(start: Diver, allowance: Allowance, stayed: Int) -> Bool {
  require stayed >= 0
  claim succeeds and result

  shown = start.time_left(allowance) catch _ { return not has_plan_within(start, allowance) }
  fits = has_plan_within(after_staying(start, stayed), allowance)
  match shown {
    :countdown(left) => stayed > left.seconds + 1 or fits == (stayed <= left.seconds)
    :day_or_more => stayed > 86_400 or fits
    :already_over(_) => not has_plan_within(start, allowance)
  }
}

// A number that was shown goes down by just the seconds that the student stays.
pub fn time_left_counts_down(start: Diver, allowance: Allowance, stayed: Int) -> Bool {
  claim succeeds and result

  shown = start.time_left(allowance) catch _ { return true }
  :countdown(first) = shown else return true
  if not 0 <= stayed <= first.seconds { return true }

  diver = after_staying(start, stayed)
  left = first.seconds - stayed
  prove every more in 0..=left { fitting.fits(diver.snapshot().after_stay(more), allowance) } by {
    snapshot.stays_add_up(start.snapshot(), stayed, more)
  }

  prove not fitting.fits(diver.snapshot().after_stay(left + 1), allowance) by {
    snapshot.stays_add_up(start.snapshot(), stayed, left + 1)
  }

  diver.time_left(allowance) is :countdown(later) and later.seconds == left
}

// The time left is refused exactly when there's no plan, and for the same reason.
pub fn time_left_needs_a_plan(start: Diver, allowance: Allowance) -> Bool {
  claim result

  _ = start.time_left(allowance) catch refusal {
    _ = start.plan() catch reason { return refusal == :no_plan(reason) }
    return false
  }

  _ = start.plan() catch reason {
    if reason is :trapped(trap) {
      proof fitting.trap_never_fits(start.snapshot(), trap, allowance)
    }

    prove start.snapshot().after_stay(0) == start.snapshot()
    return false
  }

  true
}

// Whether that's the row of the plan's last stop, which is its shallowest, or of the trap.
fn plan_names(diver: Diver, row: Size) -> Bool {
  claim if diver.is_within_limits() and time_left.blames(diver.snapshot(), row) { result }

  plan = diver.plan() catch reason { return reason is :trapped(trap) and trap.compartment == row }
  plan.stops.last()?.compartment == row
}

// The time left names the row that planning does, at the first moment that doesn't fit.
pub fn time_left_names_the_row(start: Diver, allowance: Allowance) -> Bool {
  claim succeeds and result

  shown = start.time_left(allowance) catch _ { return true }
  match shown {
    :countdown(left) => plan_names(after_staying(start, left.seconds + 1), left.compartment)
    :day_or_more => true
    :already_over(row) => plan_names(start, row)
  }
}
