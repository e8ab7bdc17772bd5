# Reviews

## 2027-01-06, at 82c596c
**No bug found.** Everything below went through the C interface of a release build.

### What I tried
- About 165,000 random dives, against a floating-point model that I wrote for the review. They had
  tied rows, tight limits, half-times of 1 s to a day, mixes of 0 to 1000, missed stops and repeat
  dives. Loadings, records, plans, slates, traps and their rows agreed, except for one stop of 9,014 s
  where mine had 9,015. That turned on a thousandth of a microbar, which is just rounding.
- Each dive was fast-forwarded and played by the second. Each plan and slate was followed at six
  paces, including climbs rounded down. The loadings matched, and no ascent broke a limit.
- About 12,000 answers of `time_left` and 33,000 of `break_needed`, checked by playing them out.
- Numbers at and past the ends of their ranges, a stay of 2^63 - 1 s, saturation at 300 m, tables of
  0 to 10,000 rows, a caller with sanitizers, and README.md's build of the lesson. Nothing aborted.

### For the owner to decide
The stops keep their promise in all of these, but each could surprise a class. A row is (half-time,
surface limit, mbar per metre). The lesson's table is (300, 2600, 160), (1200, 1900, 130),
(4800, 1450, 110), and the ticket's is (300, 2900, 180), (1200, 1900, 140), (4800, 1500, 115). Each
student starts fresh, on air.

1. **A slate can go stale while it's being copied.** With the ticket's table, descend to 30 m in 90 s,
   stay 1138 s, and take the slate (2 minutes at 3 m). A student who leaves 10 s later and follows it
   spends 8 s over a limit. Of 20,417 dives with the lesson's table (12 to 60 m, for up to an hour),
   leaving 10 s late broke a limit in 14%, and 30 s late in 46%. Climbing at 8 m a minute did in 13%,
   and an extra minute at the first stop in 0.3%. The rule is to ask again, but a student with a
   written slate and a watch can't. Should a slate have a margin, or the simulator pause?
2. **Going up to the ceiling can break a limit.** With the lesson's table, descend to 54 m in 120 s and
   stay 180 s. The ceiling is 0, but `ascend_to(0)` leads to 4 s over a limit, from gas absorbed on the
   way. The plan rightly has 6 s at 3 m. Only the C header warned of this. Should the "shallowest
   allowed depth" count the climb to it?
3. **`time_left` can take seconds,** on a dive whose stops hover just under the allowance. Take the 16
   rows (5400 × (i + 1), 2000 - 50 × i, 130 - 2 × i), for i from 0. Descend to 89 m in 180 s, stay
   8340 s, and go up to 29.2 m. The plan takes 11 ms, and has 58,187 s of stops. `time_left(58187)`
   took 15 s to answer 1082, where README.md's worst was under a second. With 16 ordinary rows, dives
   to 60 m and allowances up to an hour, my worst was 0.15 s, against its 50 ms. With 16 rows I found
   none that took minutes. Is that quick enough for a simulator that asks every second?
4. **A slate may be more than the plan rounded up** (the open question in NOTES.md). I confirmed its
   example: plain rounding leaves the student over a limit for 11 s. With a tight limit the addition
   can be hours, and nothing marks it. With (117, 1158, 134), (7415, 1029, 105), descend to 24 m in 60 s
   and stay 1286 s. The plan has 202 s at 3 m, and the slate has 159 minutes.
5. **`trapped` doesn't mean that there's no way up.** With the one row (60, 1000, 100), descend to 3 m
   in 10 s and stay 330 s. The student is `trapped`, but can go up to 1.5 m, get a plan of 1 s there,
   and surface within the limit. The ticket asks for this answer, and README.md explains it.

## 2027-01-06, at 4630d87
**No bug found.** This second review looked where the one above didn't, again through the C interface
of a release build. The five questions above are still open.

### What I tried
- **The simulator's side.** Eight threads on 80 KB stacks read and copied one student, while each played
  its own. I also changed the rounding mode, turned on floating-point traps, moved a handle, freed the
  table after `new`, and kept a plan after freeing its student. The caller was built as C99, as C++,
  statically with `-ffast-math`, and with the address, undefined-behavior and thread sanitizers. The
  answers never changed, and nothing leaked, even from a refusal.
- **Asking again.** On 46,000 slates, I asked again partway through every stop. There was always a plan
  and a new slate, and both slates were safe. The new one ended at most 5 minutes later.
- **Recovering from a missed stop.** 24,000 students went down to just the ceiling that they were told.
  None was still above it, and following the new plan added nothing to any record.
- **Comparing dives.** In 81,000 repeats of a dive, the second plan was never shorter than the first.
  Nor did a plan shrink as a student lingered, at any second of an hour at 12 to 60 m, with three tables.
- **A search for slow `time_left` calls,** with 16 rows of 5 to 635 minutes. For dives to 60 m and
  allowances up to an hour, the worst was 0.28 s on a busy machine, against README.md's 0.15 s. With
  longer allowances it was 10 s. I found none that took minutes.

### For the owner to decide
The library does what's documented in all of these. But in 6 to 9 an easy slip gives too few stops,
with no warning. Each uses the lesson's table. *The wreck dive* is a descent to 40 m in 120 s and a
stay of 1500 s, whose plan on air is 507 s at 6 m and 617 s at 3 m.

6. **A break just under the surface is breathed from the tank.** On a mix of 680, descend to 30 m in
   90 s, stay 2400 s, follow the plan, rest an hour and repeat the dive. After a rest at depth 0 the
   stop is 1592 s, but after one at 1 mm it's 1292 s. A simulator whose student bobs at the surface
   would understate the nitrogen that carries over. Should very shallow depths count as the surface?
7. **A frame's time counts as no time.** C turns `stay(1.0 / 60)` into `stay(0)`, which is accepted.
   Play the wreck dive's stay that way, and the plan has no stops. Whole seconds are settled, but only
   NOTES.md says what a faster simulator has to do. Should README.md and the header say it too?
8. **Numbers in a diver's usual units are accepted.** Divers name a mix by its oxygen. For "nitrox 32",
   `set_mix(320)` or `set_mix(32)` gives the wreck dive no stops, where the right 680 gives 569 s.
   Half-times typed in minutes (5, 20, 80) give it 134 s of stops in place of 1124. Should the ranges be
   narrower, or is that for the simulator to check?
9. **Changing the mix spoils stops that were already given.** After the wreck dive, set a mix of 500,
   take the plan (248 s at 6 m, 450 s at 3 m), go back to air and follow it. That's 233 s over a limit.
   The rule is to ask again, and to try a mix on a copy. Is that enough for a written slate?
10. **A slate's minutes can look wrong to a class,** though they're safe. Descend to 51 m in 120 s and
    stay 1383 s. The plan's last stop is 1794 s and the slate's is 31 minutes, yet a student who takes
    30 breaks no limit. That's the second to spare, and it explains 7 of the 55 slates that had minutes
    added, out of 61,217. With other tables, rounding also now and then made a slate a minute or two
    *shorter* after a longer stay, or on a repeat dive. I never saw that with the lesson's table.
