# Practice dive ascent planner
This is a library for a classroom dive simulator that's written in C. The simulator gives it an
instructor's table, whose rows are model tissues called *compartments*, and tells it where a student
goes and for how long. The library tracks the nitrogen in each compartment, from one dive to the next.
It works out the stops that the student needs on the way up, and which row is responsible for each.

**It's only for teaching, and its numbers are invented. Never use it to plan a real dive.**

## A first dive
This program, [first_dive.c](hosts/c/first_dive.c), makes a student, dives and prints the stops. Depths
are in millimetres, times are in whole seconds, and rows are counted from 0.
```c
#include <inttypes.h>
#include <stdio.h>

#include "ascent.h"

int main(void) {
  // Each row is a half-time in seconds, a surface limit in mbar, and more mbar for each metre.
  const ascent_Compartment table[] = {{300, 2600, 160}, {1200, 1900, 130}, {4800, 1450, 110}};
  ascent_DiverOrBadTable made = ascent_Diver_new((ascent_CompartmentSlice){table, 3});
  if (made.kind != ascent_DiverOrBadTable_ok) return 1;
  ascent_Diver student = made.ok;

  // Go down to 40 m in 2 minutes, and stay for 25.
  if (ascent_Diver_move_to(&student, 40000, 120).kind != ascent_NothingOrBadInput_ok) return 1;
  if (ascent_Diver_stay(&student, 1500).kind != ascent_NothingOrBadInput_ok) return 1;

  ascent_PlanOrNoPlan answer = ascent_Diver_plan(&student);
  if (answer.kind != ascent_PlanOrNoPlan_ok) return 1;
  ascent_Plan plan = answer.ok;
  for (size_t i = 0; i < plan.stops.size; i++) {
    ascent_Stop stop = plan.stops.data[i];
    printf("Stop at %g m for %" PRId64 " s, for row %" PRId64 ".\n",
           stop.depth_mm / 1000.0, stop.seconds, stop.compartment);
  }
  printf("The trip to the surface takes %" PRId64 " s.\n", plan.seconds_to_surface);

  ascent_drop_Plan(&plan);
  ascent_drop_Diver(&student);
}
```
Run these commands in the project's folder. The first proves, tests and builds the library, which can
take a minute or two.
```sh
stet release ascent.stet --lib c -o out
cc -O2 -iquote out hosts/c/first_dive.c out/libascent.a -pthread -o out/first_dive
out/first_dive
```
The program prints:
```text
Stop at 6 m for 507 s, for row 1.
Stop at 3 m for 617 s, for row 1.
The trip to the surface takes 1391 s.
```
For a whole lesson of two dives, build [wreck.c](hosts/c/wreck.c) in the same way. It checks every
answer, so start your simulator from there. [wreck.expected](hosts/c/wreck.expected) is what it prints.

## The calls
The header, `out/ascent.h`, describes each call in full.

| `ascent_Diver_…` | What it does |
|-|-|
| `new(table)` | Makes a student from the instructor's half-times and limits. Keep it from dive to dive, and free it with `ascent_drop_Diver`. |
| `set_mix(per_mille)` | Sets the nitrogen in the tank, which starts as air (790). |
| `move_to(depth_mm, seconds)` | Moves at a steady speed, for one second or for many. |
| `stay(seconds)` | Stays at one depth. At depth 0 it's a surface break. |
| `ascend_to(depth_mm)` | Goes up at the speed that plans assume. To animate that, get each second's depth from `next_ascent_depth_mm()`. |
| `plan()` | Gives the stops, each with its row, and the time to the surface. Free it with `ascent_drop_Plan`. |
| `slate()` | Gives the stops in whole minutes, for the student to write down. Free it with `ascent_drop_Plan` too. |
| `ceiling()` | Gives the shallowest depth that it's safe to go straight up to, and the row that sets it. |
| `time_left(allowance_seconds)` | Says how long the student may stay here before the stops add up to more than that. |
| `break_needed(depth_mm, descent_seconds, stay_seconds)` | Says how long a student at the surface has to wait for that dive to need no stops. |
| `breach()` | Gives the student's record, which has the time spent over a limit and the worst moment. |
| `depth_mm()`, `loading(row)` | Give the depth, and one row's nitrogen and limit, for graphs. |
| `copy(&result)` | Makes a second student who starts out the same, record and all, for any what-if. Free both, in either order. |

## Following the stops
There are four ways to follow a plan, and each starts at once. After anything else, even a late start,
a slower climb or a longer stop, ask again.
- Call `ascend_to` and `stay` for each stop, and then `ascend_to(0)`.
- Animate that, with `move_to(next_ascent_depth_mm(), 1)` for each second of a climb. It lands on
  every stop. For any other target, use the deeper of the target and `next_ascent_depth_mm()`.
- Make the same stops, and work out each climb's depths yourself. Never sink, or rise more than
  150 mm in a second, and take the climb's height divided by that, rounded up, in seconds.
- Ask for a plan every second, and it counts down. Wait a second if its first stop is at the present
  depth, and otherwise go up for a second.

A slate can be followed in any of the first three ways.

## Warnings
Four slips give too few stops. The library can't tell them from what was meant, so the simulator has
to avoid them.
- **A slate goes stale while it's copied.** It has no margin, so leaving even a few seconds late can
  break a limit. Hold the clock while the student writes, and ask again after any change of mix.
- **A frame's time counts as none.** Time is in whole seconds, and C turns `stay(1.0 / 60)` into
  `stay(0)`, which loads nothing. Add up the frames, report whole seconds, and keep the remainder.
- **A break at 1 mm is breathed from the tank.** On a mix with less nitrogen than air, that shortens the
  next dive's stops. Only depth 0 is the surface, so report exactly 0 for a floating student.
- **A diver's usual units are accepted,** so convert them first. A mix is its nitrogen in parts per
  thousand, so "nitrox 32" is 680, and not 32 or 320. Half-times are in seconds, so 5 minutes is 300.

Two other mistakes can also take a student over a limit.
- **Don't round a plan yourself,** but ask for the slate. Slow compartments go on filling during the
  extra seconds of a deep stop, so even rounding up isn't always safe.
- **Don't climb to the ceiling slowly.** Start at once, and call `ascend_to`, animate that, or rise a
  full 150 mm in each second until you're there. A slower climb can break a limit. That includes a
  single `move_to` with its seconds rounded up, even though that's safe between stops.

As with any C library, a freed handle or a false size isn't caught, and running out of memory aborts.

## What's proved
Stet's compiler proves what follows for every table and dive, in the model's own steps of one second.
The claims on single calls are in [ascent.stet](ascent.stet), and [proved.stet](proved.stet) lists the
laws about several calls. [The fine print](#the-fine-print) explains terms such as a trap.

The proofs stop at the model's arithmetic. They show that pressure and limits follow the formulas
below, that a move is steady to the millimetre, and that each second takes nitrogen toward what's
breathed and never past it. They don't show that it gets there at the right rate.

### Plans and slates
A plan or a slate is only proved safe for a student who leaves at once, keeps the same mix and follows
it exactly. Whole minutes give no margin, so leaving a few seconds late can break a limit.
- **The stops.** A student who follows a plan in any of the four ways above reaches the surface, and
  is within every limit at the end of every second, counting the gas absorbed on the way. Waiting at
  any depth never takes a student over a limit.
- **The row at a plan's stop** is in the table, and wouldn't be ready to go up a second sooner.
- **The countdown.** A plan's time to the surface is its stops plus the climbing at 9 m a minute. It
  has no waiting except while the climb to the next level is unsafe. A student who follows it by asking
  every second gets a plan each time, with one second less, and surfaces just when the first plan said.
- **No plan.** Planning always ends. It gives `above_ceiling`, with the true ceiling, exactly when a
  limit is broken. It gives `trapped` only if a surface limit is below the mix's nitrogen at 3 m.
  Otherwise there's a plan.
- **A plan's trap.** A student who climbs a level whenever that's safe reaches the trap's depth, and
  is stuck there for good. The row that's named ends up never being ready for the next level.
- **The slate.** A student who follows it in any of the first three ways reaches the surface, is
  within every limit at the end of every second, and takes just the time that it shows.
- **The slate's stops** are whole minutes, deepest first, and every stop of the plan is there and is
  no shorter. If just rounding the plan up leaves every climb safe, that's the slate, rows and all.
  Where it adds more minutes, or a stop, the row that it names wouldn't be ready a minute sooner.
- **No slate.** Asking always ends. It gives `no_plan`, with `plan`'s reason, exactly when there's no
  plan. It gives `trapped` only if just rounding up isn't safe, and a surface limit is below the mix's
  nitrogen at 3 m.

### Nitrogen, the ceiling and the record
- **Fast-forwarding.** One long move, stay or ascent gives exactly the loading and the record of
  playing it second by second.
- **Repeat dives.** A surface break is that many seconds of breathing air, and nothing else. Of two
  students who make the same dive, one who starts with more nitrogen in every compartment never has
  less, or a shallower ceiling.
- **The ceiling** is the shallowest depth that's within every limit for the nitrogen held now, and
  that it's safe to climb straight to. It names the first row that rules out a millimetre shallower.
  A student is above it exactly when over a limit.
- **Going up to the ceiling.** A student within the limits who goes up to it, or part of the way, at
  once and on the same mix, is within every limit at the end of every second. That holds for
  `ascend_to`, for animating it, and for rising a full 150 mm in each second.
- **The record.** `breach` counts every second that ends over a limit, and no other, even in the
  middle of a fast-forward. It keeps the first moment that was furthest above the ceiling, and no
  call erases it or makes it look better.

### Questions and input
- **The time left.** A student who leaves at any second within it has a plan within the allowance,
  though the slate may be longer. A `countdown` goes down by just the seconds stayed, and the second
  after it ends doesn't fit. `already_over` is given exactly when there's a plan now and it doesn't
  fit. The row, and the reason for no plan, are those that `plan` gives.
- **The break.** The one that's told is enough, and so is every longer one, and no shorter one is.
  `needs_stops_when_rested` is given exactly when a fresh student couldn't make the dive. The row is
  the first that needs the whole break, or that rules the dive out.
- **A copy** equals its original. The compiler sees to it that the two share nothing, and that asking
  ahead, or for the slate, only reads the student.
- **The table.** It's accepted exactly when it has rows and they're all in range. Each compartment
  gets its own row's half-time and limit, and no call changes them. `loading` shows the nitrogen and
  the limit that these proofs speak of, and its rounding never hides or invents a broken limit.
- **Bad input.** A depth, time, mix or allowance is refused exactly when it's out of range, and the
  student is then unchanged. `time_left` and `break_needed` give the reasons that are described below.

## What's only tested
Tests check these, and no proof does.
- Each half-time has the textbook exponential's rate. A change of depth is compared with the textbook
  for half-times of 5 to 80 minutes. Each second uses its mean pressure, so a half-time of a few seconds
  can be off by about a millibar on an ordinary dive.
- A slow, plain search agrees on which row a stop names when several are ready in the same second, and
  on which one `trapped` names when several never clear.
- A second plain search agrees that a slate's `trapped` is a real trap, with the right depth and row,
  and on which row a stop with added minutes names when several need them.
- The list of stops counts down as the time does.
- A steady climb between stops is still safe if its seconds are rounded down.
- A trap is reported without a long rehearsal, and asking ahead, or for the ceiling, is quick enough to
  show live.
- The exported speed and ranges are the ones given below.
- A refused table, move, stay or mix gives the right reason, and a table gives the right row.
- `breach` hands over the record's worst depth and row unaltered.
- The calls work from C, and the example above prints what's shown.

Two more things are checked as the library runs. It aborts if a half-time has no rate, or if the seconds
in a plan, a slate, a break or the record reach 2^63. A test tries every half-time, and those seconds
are worked out one at a time, so no run gets that far.

To check all of this yourself, run `stet prove --thorough` and then `stet test --thorough --scripts`.

## The fine print
[NOTES.md](NOTES.md) has a few smaller rules, such as which row is named in a tie.

### The model
- **Water.** The surface is at 1 bar, and every 10 m adds 1 more. There's no water vapor or altitude.
- **Limits.** A compartment may hold `surface_limit_mbar`, plus `limit_mbar_per_metre` for each metre.
- **Gas.** Whatever in a mix isn't nitrogen counts as oxygen, so there's no helium. At depth 0 the
  student breathes air, whatever is in the tank.
- **Stops** are at multiples of 3 m, or where the student is if the next level isn't safe yet. In a
  plan, each lasts the fewest whole seconds that make the next climb safe. Climbs are at 9 m a minute,
  and their first second is cut short at a multiple of 150 mm. A climb counts as safe only if it has a
  second to spare: each of its depths has to be allowed a second before the student gets there, too.
- **Rounding.** Ceilings go to the next deeper millimetre, and loadings up to the next microbar.
- **A missed stop** counts once the student is above the ceiling. `plan` then fails with
  `above_ceiling`, which says how deep to go, and plans again once every limit is met. Nitrogen is
  tracked throughout, and `breach` keeps its record for good.
- **A trap.** If waiting at a stop can never make the next climb safe, `plan` fails with `trapped`.
  That takes a surface limit below the mix's nitrogen at 3 m, which is 1027 mbar for air. A leaner
  mix, or a stop between two levels, may still get the student up, but a plan adds no such stop.
- **Ranges.** Depths go to 300 m, and half-times and single changes of depth to 24 hours. A change of
  depth takes at least a second. A stay can be of any length.

### The ceiling
The ceiling is the shallowest millimetre that's within every limit for the nitrogen held now, and
that the student can safely climb straight to, starting now on the present mix. It names the first row
that rules out a millimetre shallower. For a student who is over a limit, it's how deep to go for the
nitrogen held now, and that's the ceiling in the record and in `above_ceiling`.

### The slate
`slate` gives the plan's stops, each rounded up to whole minutes. Its times are still in seconds, and
its climbs aren't rounded. A stop's time starts on arriving, or now if it's at the present depth.
Asking again rounds what's then left, so a slate doesn't count down.

Only where a climb wouldn't be safe, the slate adds a minute at a time until it is. It does so even at a
level where the plan has no stop, and even if it's just for the second to spare. That stop then names
the row that needs its last minute. With a tight limit, this can add hours.

If there's no plan, `slate` fails with `no_plan`, which holds `plan`'s reason. If there's a plan but
whole minutes would lead to a trap, it fails with `trapped`, which holds the trap's depth and row. The
plan is then still safe to follow.

### Looking ahead
Neither `time_left` nor `break_needed` changes the student. Each first refuses a number that's out of
range, with a reason that says which.

**`time_left`** takes an allowance of 0 to 86,400 seconds of stops, and imagines the student staying
at the present depth. A moment *fits* if there's a plan then whose stops add up to no more than the
allowance, so 0 gives the no-stop time. With no plan now, it fails with `no_plan` and `plan`'s reason.
- `countdown` means that now and that many more seconds fit, and the next doesn't. It names the row of
  the shallowest stop, or of the trap, at that next second.
- `day_or_more` means that every second through 86,400 fits. It names no row.
- `already_over` means that the present plan exceeds the allowance, even if waiting would shorten it.
  It names the row of the shallowest stop.

**`break_needed`** takes a depth of 1 mm to 300 m, a descent of 1 to 86,400 seconds and a stay of 0
to 86,400. The break is on air, and the dive is on the mix that's now in the tank. A break *is enough*
if the student ends it within every limit, and then has a plan with no stops on arriving and after
every second of the stay. It fails with `under_water` unless the student is at the surface.
- `wait` gives the fewest seconds for which this break and every longer one is enough. It names the
  first row that would need so long alone, or none if the wait is 0.
- `needs_stops_when_rested` means that a fresh student couldn't make the dive. It names the first row
  that rules the dive out alone.

### Speed
No call has a time limit, and nothing interrupts one. These times are for a table of 16 rows.
- `plan` takes time in proportion to the length of the stops, or of the waits on the way to a trap.
  That's about 2 ms for four hours of them. Saturation at 300 m took 1 s, and about 20 s with the
  slowest half-times and tight limits.
- `slate` took 1.1 to 1.5 times as long as `plan` on dives with stops, and takes longer if it adds hours.
- `ceiling` took about 0.2 ms at 60 m, and 4 ms at worst at 300 m.
- `time_left` typically took 4 ms, and 0.3 s at worst, for dives to 60 m and allowances up to an hour.
  It's slower where planning is, and where the stops hover just under the allowance. One such dive, with
  16 hours of stops, took 15 s.
- `break_needed` typically took under 1 ms, and up to 80 ms for a dive of a day or more. That rose to
  0.3 s when every half-time was 90 minutes or longer, and stayed under a second at the ends of the
  ranges.
