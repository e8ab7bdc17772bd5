#include <inttypes.h>
#include <stdio.h>

#include "ascent.h"

int main(void) {
  // Each row is a half-time in seconds, a surface limit in mbar, and more mbar for each metre.
  const ascent_Compartment table[] = {{300, 2600, 160}, {1200, 1900, 130}, {4800, 1450, 110}};
  ascent_DiverOrBadTable made = ascent_Diver_new((ascent_CompartmentSlice){table, 3});
  if (made.kind != ascent_DiverOrBadTable_ok) return 1;
  ascent_Diver student = made.ok;

  // Go down to 40 m in 2 minutes, and stay for 25.
  if (ascent_Diver_move_to(&student, 40000, 120).kind != ascent_NothingOrBadInput_ok) return 1;
  if (ascent_Diver_stay(&student, 1500).kind != ascent_NothingOrBadInput_ok) return 1;

  ascent_PlanOrNoPlan answer = ascent_Diver_plan(&student);
  if (answer.kind != ascent_PlanOrNoPlan_ok) return 1;
  ascent_Plan plan = answer.ok;
  for (size_t i = 0; i < plan.stops.size; i++) {
    ascent_Stop stop = plan.stops.data[i];
    printf("Stop at %g m for %" PRId64 " s, for row %" PRId64 ".\n",
           stop.depth_mm / 1000.0, stop.seconds, stop.compartment);
  }
  printf("The trip to the surface takes %" PRId64 " s.\n", plan.seconds_to_surface);

  ascent_drop_Plan(&plan);
  ascent_drop_Diver(&student);
}
