# Practice dive ascent planner
A library for a classroom dive simulator written in C. It tracks nitrogen in exponential
compartments, and gives the shallowest allowed depth, the stops on the way up and the compartment
that's responsible for each.

**It's only for teaching, and its numbers are invented. Never use it to plan a real dive.**

## Build it and try it
```sh
stet release ascent.stet --lib c -o out
cc -O2 -iquote out hosts/c/wreck.c out/libascent.a -pthread -o out/wreck
out/wreck
```
[wreck.c](hosts/c/wreck.c) is a lesson of two dives, and [wreck.expected](hosts/c/wreck.expected) is
what it prints. It checks every answer, so start from there. `out/ascent.h` describes each call.

| `ascent_Diver_…` | What it does |
|-|-|
| `new(table)` | Makes a student from the instructor's half-times and limits. Keep it from dive to dive, and free it with `ascent_drop_Diver` |
| `set_mix(per_mille)` | Sets the nitrogen in the tank, which starts as air (790) |
| `move_to(depth_mm, seconds)` | Moves at a steady speed, for one second or for many |
| `stay(seconds)` | Stays at one depth. At depth 0 it's a surface break |
| `ceiling()` | The shallowest allowed depth, and the compartment that sets it |
| `plan()` | The stops, each with its compartment, and the time to the surface. Free it with `ascent_drop_Plan` |
| `ascend_to(depth_mm)` | Goes up at the speed that plans assume. `next_ascent_depth_mm()` gives each second's depth, for animation |
| `breach()` | The time spent over a limit, and the worst moment |
| `depth_mm()`, `loading(row)` | The depth, and one compartment's nitrogen and limit, for graphs |

To follow a plan, call `ascend_to` and `stay` for each stop, and then `ascend_to(0)`. Or ask for a
plan every second, and it counts down. After anything else, even a longer stop, ask again.

## The model
- **Water.** The surface is at 1 bar, and every 10 m adds 1 more. There's no water vapor or altitude.
- **Limits.** A compartment may hold `surface_limit_mbar`, plus `limit_mbar_per_metre` for each metre.
- **Surface breaks.** At depth 0 the student breathes air, whatever is in the tank.
- **Stops** are at multiples of 3 m, or where the student is if the next level isn't safe yet. Each
  lasts the fewest whole seconds that make the next climb safe. Climbs are at 9 m a minute, and their
  first second is cut short at a multiple of 150 mm.
- **Rounding.** Ceilings go to the next deeper millimetre, and loadings up to the next microbar.
- **A missed stop** counts once the student is above the ceiling. `plan` then fails with
  `above_ceiling`, which says how deep to go, and gives stops again once every limit is met. Nitrogen
  is tracked throughout, and `breach` keeps its record for good.
- **No way up.** If waiting at a stop can never make the next climb safe, `plan` fails with `trapped`.
  That takes a surface limit below the mix's nitrogen at 3 m, which is 1027 mbar for air.
- **Ranges.** Depths go to 300 m, and half-times and single changes of depth to 24 hours. A change of
  depth takes at least a second. A stay can be of any length.

Planning takes time in proportion to the stops. With 16 compartments, that's about 2 ms for four
hours of them. Saturation at 300 m took 1 s, and 16 s with the slowest half-times and tight limits.

## What's proved
These hold for every table and dive, in the model's own steps of one second.
- A student who follows a plan reaches the surface, and is within every limit at the end of every
  second, counting the gas absorbed on the way. Waiting at any depth never takes a student over a limit.
- Planning always ends. A student within the limits gets a plan, unless a surface limit is below the
  mix's nitrogen at 3 m.
- One long move or stay gives exactly the loading of playing it second by second.
- A surface break is that many seconds of breathing air, and nothing else. Of two students who make
  the same dive, one who starts with more nitrogen in every compartment never has less, or a
  shallower ceiling.
- The ceiling is the shallowest depth within every limit, and the compartment that it names sets it.
- A depth, time or mix is refused exactly when it's out of range, and the student is then unchanged.

## What's only tested
- That the steps match the textbook exponential for each half-time, and the formulas for pressure,
  limits and the depths along a move. The proofs above use those same formulas.
- That stops are as short as they can be, name the right compartment and add up to the time shown,
  that `trapped` is only reported at a stop that never clears, and that a plan counts down. Plans
  are compared with a slow, plain search.
- The record that `breach` gives, the numbers that `loading` gives, and the checks on the table.
- The calls from C. As with any C library, a freed handle or a false size isn't caught, and running
  out of memory aborts.
