# Reviews

## 2027-01-06, at 82c596c
**No bug found.** Everything below went through the C interface of a release build.

### What I tried
- About 165,000 random dives, against a floating-point model that I wrote for the review. They had
  tied rows, tight limits, half-times of 1 s to a day, mixes of 0 to 1000, missed stops and repeat
  dives. Loadings, records, plans, slates, traps and their rows agreed, except for one stop of 9,014 s
  where mine had 9,015. That turned on a thousandth of a microbar, which is just rounding.
- Each dive was fast-forwarded and played by the second. Each plan and slate was followed at six
  paces, including climbs rounded down. The loadings matched, and no ascent broke a limit.
- About 12,000 answers of `time_left` and 33,000 of `break_needed`, checked by playing them out.
- Numbers at and past the ends of their ranges, a stay of 2^63 - 1 s, saturation at 300 m, tables of
  0 to 10,000 rows, a caller with sanitizers, and README.md's build of the lesson. Nothing aborted.

### For the owner to decide
The stops keep their promise in all of these, but each could surprise a class. A row is (half-time,
surface limit, mbar per metre). The lesson's table is (300, 2600, 160), (1200, 1900, 130),
(4800, 1450, 110), and the ticket's is (300, 2900, 180), (1200, 1900, 140), (4800, 1500, 115). Each
student starts fresh, on air.

1. **A slate can go stale while it's being copied.** With the ticket's table, descend to 30 m in 90 s,
   stay 1138 s, and take the slate (2 minutes at 3 m). A student who leaves 10 s later and follows it
   spends 8 s over a limit. Of 20,417 dives with the lesson's table (12 to 60 m, for up to an hour),
   leaving 10 s late broke a limit in 14%, and 30 s late in 46%. Climbing at 8 m a minute did in 13%,
   and an extra minute at the first stop in 0.3%. The rule is to ask again, but a student with a
   written slate and a watch can't. Should a slate have a margin, or the simulator pause?
2. **Going up to the ceiling can break a limit.** With the lesson's table, descend to 54 m in 120 s and
   stay 180 s. The ceiling is 0, but `ascend_to(0)` leads to 4 s over a limit, from gas absorbed on the
   way. The plan rightly has 6 s at 3 m. Only the C header warned of this. Should the "shallowest
   allowed depth" count the climb to it?
3. **`time_left` can take seconds,** on a dive whose stops hover just under the allowance. Take the 16
   rows (5400 × (i + 1), 2000 - 50 × i, 130 - 2 × i), for i from 0. Descend to 89 m in 180 s, stay
   8340 s, and go up to 29.2 m. The plan takes 11 ms, and has 58,187 s of stops. `time_left(58187)`
   took 15 s to answer 1082, where README.md's worst was under a second. With 16 ordinary rows, dives
   to 60 m and allowances up to an hour, my worst was 0.15 s, against its 50 ms. With 16 rows I found
   none that took minutes. Is that quick enough for a simulator that asks every second?
4. **A slate may be more than the plan rounded up** (the open question in NOTES.md). I confirmed its
   example: plain rounding leaves the student over a limit for 11 s. With a tight limit the addition
   can be hours, and nothing marks it. With (117, 1158, 134), (7415, 1029, 105), descend to 24 m in 60 s
   and stay 1286 s. The plan has 202 s at 3 m, and the slate has 159 minutes.
5. **`trapped` doesn't mean that there's no way up.** With the one row (60, 1000, 100), descend to 3 m
   in 10 s and stay 330 s. The student is `trapped`, but can go up to 1.5 m, get a plan of 1 s there,
   and surface within the limit. The ticket asks for this answer, and README.md explains it.
