# Notes

## Open questions
- **What shape is a limit?** SPEC.md doesn't say. Here it's a straight line: the most nitrogen that
  a compartment may hold at the surface, plus a fixed amount for each metre of depth. A limit below
  the pressure of the water is refused, since a student could then break it just by waiting at a stop.
- **Does the simulator need less than a second?** SPEC.md speaks of playing second by second, so
  time is in whole seconds. A simulator with faster frames reports once in each simulated second.
- **Can a mix hold helium?** SPEC.md only tracks nitrogen, so the rest of a mix counts as oxygen.
- **Should a plan stop shallower than 3 m when it has to?** On air, a surface limit from 1000 to 1026
  mbar is accepted, but can give `trapped` at 3 m, though a stop at 1.5 m would get the student out.
  The alternatives are a last stop between levels, or refusing such a table.
- **Is a second to spare wanted?** Every climb has one, so that a simulator's own rounding can't
  break a limit. It adds a few seconds to most trips with stops, and can add minutes or a trap where
  a limit is close to the water's pressure. Without it, only the library's own climbs would be safe.
- **Should planning have a limit?** It has none, and nothing interrupts it. A class's dives take
  milliseconds, but the most extreme one blocks the simulator for about 20 s.

## What must always hold
1. If I follow the stops exactly, I never go over any compartment's limit, even with the gas that I
   absorb on the way up, and however my simulator rounds a climb at 9 m a minute.
2. Fast-forwarding my dive gives the same loading as playing it second by second.
3. The nitrogen left from my last dive is still there in my next, less only what I breathed out.
4. The ceiling that I'm shown is the shallowest depth within every limit, and it names the
   compartment that sets it.
5. If I go over a limit I'm told, even if it happened in the middle of a fast-forward.
6. A bad number from the simulator is refused, and leaves my dive as it was.

## Other rules
- Limits are judged at the end of each second, and being exactly at one is allowed.
- When compartments tie, the first in the table is the one that's named.
- `trapped` names the row that the student would be left waiting for. That's the first row that
  isn't ready on arrival, or if that one clears, the first that isn't ready then, and so on.
- A plan keeps the present mix to the surface. It doesn't look ahead to a change of mix.
