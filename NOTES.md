# Notes

## Open questions
- **Should the ceiling allow for a climb that's a fraction slower than `ascend_to`?** The ceiling is
  safe at a full 150 mm a second, and is no deeper than that needs. One `move_to` with its seconds
  rounded up is safe between stops, but can fall behind on the way to a ceiling. On the repeat dive in
  tests/ceilings.tests, the ceiling is 112 mm, and `move_to(112, 200)` ends with 1 s over a limit.
  Allowing for it would change the ceilings that the owner gave, so README.md and the header warn of it.

## What must always hold
1. If I follow the stops exactly, from a plan or a slate, I never go over any compartment's limit,
   even with the gas that I absorb on the way up, and however my simulator rounds a climb at 9 m a
   minute.
2. Fast-forwarding my dive gives the same loading as playing it second by second.
3. The nitrogen left from my last dive is still there in my next, less only what I breathed out.
4. The ceiling that I'm shown is the shallowest depth that's within every limit for the nitrogen that
   I hold now, and that I can safely climb straight to, with a plan's second to spare. It names the
   first row that rules out a millimetre shallower.
5. If I go over a limit I'm told, even if it happened in the middle of a fast-forward.
6. A bad number from the simulator is refused, and leaves my dive as it was.
7. If I leave at any second within the time left that I was shown, I have a plan within my
   allowance. If I was shown a number, it counts down as I stay, and one second more doesn't fit.
8. If I wait at least the break that I was told, the dive that I asked about needs no stops.
9. Asking ahead, or playing a copy, never changes my own dive or my record.
10. Every stop on my slate is a whole number of minutes, and none is shorter than my plan's stop at
    that depth.
11. The time to the surface on my slate is just what the trip takes when I follow it.
12. Asking for the slate never changes my dive or my record.
13. If I'm within my limits and go straight up to the ceiling that I'm shown, at once and at the usual
    speed, I never go over a limit.
14. I'm above my ceiling exactly when I'm over a limit.

## Other rules
- There's no helium. Whatever in a mix isn't nitrogen counts as oxygen.
- A limit below the pressure of the water is refused, since a student could then break it just by
  waiting at a stop.
- Limits are judged at the end of each second, and being exactly at one is allowed.
- When compartments tie, the first in the table is the one that's named.
- `trapped` names the row that the student would be left waiting for. That's the first row that
  isn't ready on arrival, or if that one clears, the first that isn't ready then, and so on.
- A plan adds no stop shallower than 3 m, even where one would get a trapped student out.
- A plan keeps the present mix to the surface. It doesn't look ahead to a change of mix.
- Planning has no time limit, and nothing interrupts it. Nor does asking ahead, or for the slate.
- If several of a next dive's numbers are out of range, the reason is the first of its depth, its
  descent and its stay.
- A slate's stop that has minutes added names the first row that isn't ready a minute before its end.
- A slate's `trapped` looks at the rows when the rounded stop ends, and after each added minute. It
  names the first row that isn't ready, as soon as that's one that never will be.
