# Notes

## What must always hold
[proved.stet](proved.stet) lists the laws behind these rules, under the same names.

1. **Safe stops.** If I follow the stops exactly, from a plan or a slate, I never go over any
   compartment's limit, even with the gas that I absorb on the way up, and however my simulator rounds
   a climb at 9 m a minute.
2. **The slate.** Every stop on my slate is a whole number of minutes, and none is shorter than my
   plan's stop at that depth. Its time to the surface is just what the trip takes when I follow it.
3. **Fast-forwarding** my dive gives the same loading as playing it second by second.
4. **Repeat dives.** The nitrogen left from my last dive is still there in my next, less only what I
   breathed out.
5. **The ceiling** that I'm shown is the shallowest depth that's within every limit for the nitrogen
   that I hold now, and that I can safely climb straight to, with a plan's second to spare. It names
   the first row that rules out a millimetre shallower. I'm above it exactly when I'm over a limit. If
   I'm within my limits and go straight up to it, at once and at full speed, I never go over one.
6. **The record.** If I go over a limit I'm told, even if it happened in the middle of a fast-forward.
7. **The time left.** If I leave at any second within the time left that I was shown, I have a plan
   within my allowance. If I was shown a number, it counts down as I stay, and one second more doesn't
   fit.
8. **The break.** If I wait at least the break that I was told, the dive that I asked about needs no
   stops.
9. **Bad input.** A bad number from the simulator is refused, and leaves my dive as it was.
10. **Asking** ahead, asking for the slate or playing a copy never changes my own dive or my record.

## Other rules
- A limit below the pressure of the water is refused, since a student could then break it just by
  waiting at a stop.
- Limits are judged at the end of each second, and being exactly at one is allowed.
- When compartments tie, the first in the table is the one that's named.
- A plan's `trapped` names the row that the student would be left waiting for. That's the first row
  that isn't ready on arrival, or if that one clears, the first that isn't ready then, and so on.
- A plan keeps the present mix to the surface. It doesn't look ahead to a change of mix.
- If several of a next dive's numbers are out of range, the reason is the first of its depth, its
  descent and its stay.
- A slate's stop that has minutes added names the first row that isn't ready a minute before its end.
- A slate's `trapped` looks at the rows when the rounded stop ends, and after each added minute. It
  names the first row that isn't ready, as soon as that's one that never will be.
