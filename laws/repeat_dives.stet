// Laws about the nitrogen that one dive leaves for the next.

import ../ascent { Diver }
import ../model/climb
import ../model/pressure { Depth }

// A surface break gives each compartment that many seconds of air, and does nothing else. Whatever
// is in the tank, it can't take a compartment below what air would leave.
pub fn surface_break_only_breathes_air(start: Diver, seconds: Int) -> Diver {
  require start.depth == 0, seconds >= 0

  spec air = 790 * pressure.picobars_per_millibar

  claim succeeds and result.tissues.size == start.tissues.size
  claim succeeds and every row, held in start.tissues {
    result.tissues[row] == held.after_stay(air, seconds)
      and result.tissues[row].nitrogen >= min(held.nitrogen, air)
  }

  var diver = copy start
  diver.stay(seconds)
  diver
}

// Leftover nitrogen never counts in a student's favor. Through each second of the same dive, the
// one who began with more still has at least as much, and a ceiling that's at least as deep.
pub fn leftover_nitrogen_never_helps(edit repeat: Diver, edit fresh: Diver, to: Depth) {
  proved require repeat.snapshot().holds_at_least_at_same_depth(fresh.snapshot())

  claim succeeds and repeat.snapshot().holds_at_least_at_same_depth(fresh.snapshot())
  claim repeat.snapshot() == (old repeat).snapshot().after_second(to)
  claim repeat.ceiling().depth_mm >= fresh.ceiling().depth_mm

  spec inhaled = pressure.inhaled(fresh.depth, to, fresh.mix)
  prove every row, held in repeat.tissues {
    held.after_second(inhaled).holds_at_least(fresh.tissues[row].after_second(inhaled))
  }

  repeat.move_to(to, 1)
  fresh.move_to(to, 1)

  // The fuller student's ceiling is allowed for the other too.
  spec ceiling = repeat.ceiling().depth_mm
  prove every row, held in fresh.tissues { climb.allows(held, to, ceiling, fresh.mix) } by {
    climb.less_is_no_worse(repeat.tissues[row], held, to, ceiling, fresh.mix)
  }
}
