# Notes

## Open questions
None.

## What must always hold
1. If I follow the stops exactly, I never go over any compartment's limit, even with the gas that I
   absorb on the way up, and however my simulator rounds a climb at 9 m a minute.
2. Fast-forwarding my dive gives the same loading as playing it second by second.
3. The nitrogen left from my last dive is still there in my next, less only what I breathed out.
4. The ceiling that I'm shown is the shallowest depth within every limit, and it names the
   compartment that sets it.
5. If I go over a limit I'm told, even if it happened in the middle of a fast-forward.
6. A bad number from the simulator is refused, and leaves my dive as it was.
7. If I leave at any second within the time left that I was shown, I have a plan within my
   allowance. If I was shown a number, it counts down as I stay, and one second more doesn't fit.
8. If I wait at least the break that I was told, the dive that I asked about needs no stops.
9. Asking ahead, or playing a copy, never changes my own dive or my record.

## Other rules
- Time is in whole seconds. A simulator with faster frames reports once in each simulated second.
- There's no helium. Whatever in a mix isn't nitrogen counts as oxygen.
- A limit below the pressure of the water is refused, since a student could then break it just by
  waiting at a stop.
- Limits are judged at the end of each second, and being exactly at one is allowed.
- When compartments tie, the first in the table is the one that's named.
- `trapped` names the row that the student would be left waiting for. That's the first row that
  isn't ready on arrival, or if that one clears, the first that isn't ready then, and so on.
- A plan adds no stop shallower than 3 m, even where one would get a trapped student out.
- A plan keeps the present mix to the surface. It doesn't look ahead to a change of mix.
- Planning has no time limit, and nothing interrupts it. Nor does asking ahead.
- If several of a next dive's numbers are out of range, the reason is the first of its depth, its
  descent and its stay.
