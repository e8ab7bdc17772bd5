// A lesson at a simulated wreck. The numbers are invented: never use them for a real dive.
#include <inttypes.h>
#include <stdio.h>
#include <stdlib.h>

#include "ascent.h"

enum { MINUTE = 60, WRECK_MM = 40000, DESCENT = 2 * MINUTE };

static const ascent_Compartment table[] = {
  {.half_time_seconds = 5 * MINUTE, .surface_limit_mbar = 2600, .limit_mbar_per_metre = 160},
  {.half_time_seconds = 20 * MINUTE, .surface_limit_mbar = 1900, .limit_mbar_per_metre = 130},
  {.half_time_seconds = 80 * MINUTE, .surface_limit_mbar = 1450, .limit_mbar_per_metre = 110},
};

_Noreturn static void give_up(const char *why) {
  fprintf(stderr, "%s\n", why);
  exit(1);
}

static void must(ascent_NothingOrBadInput answer) {
  if (answer.kind != ascent_NothingOrBadInput_ok) give_up("The library refused a number.");
}

static double metres(int64_t depth_mm) { return depth_mm / 1000.0; }

// Rounded to the deeper side, so that the depth that's shown is itself allowed.
static double ceiling_metres(ascent_Ceiling ceiling) { return (ceiling.depth_mm + 99) / 100 / 10.0; }

static int64_t half_time_minutes(int64_t row) { return table[row].half_time_seconds / MINUTE; }

static void print_time(int64_t seconds) {
  printf("%2" PRId64 ":%02" PRId64, seconds / MINUTE, seconds % MINUTE);
}

// The caller frees the plan with ascent_drop_Plan.
static ascent_Plan plan_for(const ascent_Diver *student) {
  ascent_PlanOrNoPlan answer = ascent_Diver_plan(student);
  if (answer.kind == ascent_PlanOrNoPlan_ok) return answer.ok;

  give_up(answer.failed.kind == ascent_NoPlan_above_ceiling ? "Go back down to the ceiling."
                                                            : "This mix can't clear a stop.");
}

static void show_no_stop_time(const ascent_Diver *student) {
  ascent_TimeLeftOrTimeLeftRefusal answer = ascent_Diver_time_left(student, 0);
  if (answer.kind != ascent_TimeLeftOrTimeLeftRefusal_ok) give_up("There's no plan from here.");

  switch (answer.ok.kind) {
    case ascent_TimeLeft_countdown:
      printf("  On reaching the wreck, the no-stop time is ");
      print_time(answer.ok.countdown.seconds);
      printf(", set by the %" PRId64 "-minute tissue.\n", half_time_minutes(answer.ok.countdown.compartment));
      break;
    case ascent_TimeLeft_day_or_more:
      puts("  On reaching the wreck, the no-stop time is a day or more.");
      break;
    case ascent_TimeLeft_already_over:
      printf("  On reaching the wreck, the %" PRId64 "-minute tissue already needs a stop.\n",
             half_time_minutes(answer.ok.already_over));
      break;
  }
}

static void show_break_needed(const ascent_Diver *student, int minutes) {
  ascent_BreakNeededOrBreakRefusal answer = ascent_Diver_break_needed(student, WRECK_MM, DESCENT, minutes * MINUTE);
  if (answer.kind != ascent_BreakNeededOrBreakRefusal_ok) give_up("The library refused the next dive.");

  printf("  Another %2d min at the wreck ", minutes);
  if (answer.ok.kind == ascent_BreakNeeded_needs_stops_when_rested) {
    printf("needs stops even when rested, for the %" PRId64 "-minute tissue.\n",
           half_time_minutes(answer.ok.needs_stops_when_rested));
  } else if (answer.ok.wait.compartment.is_some) {
    printf("has no stops after a break of ");
    print_time(answer.ok.wait.seconds);
    printf(", for the %" PRId64 "-minute tissue.\n", half_time_minutes(answer.ok.wait.compartment.value));
  } else {
    puts("has no stops, and needs no break.");
  }
}

static void linger_at_wreck(ascent_Diver *student) {
  must(ascent_Diver_move_to(student, WRECK_MM, DESCENT));
  show_no_stop_time(student);
  for (int minutes = 5; minutes <= 25; minutes += 5) {
    must(ascent_Diver_stay(student, 5 * MINUTE));
    ascent_Ceiling ceiling = ascent_Diver_ceiling(student);
    ascent_Plan plan = plan_for(student);

    printf("  After %2d min, the trip back takes ", minutes);
    print_time(plan.seconds_to_surface);
    if (ceiling.compartment.is_some) {
      printf(", and the %" PRId64 "-minute tissue sets a ceiling of %.1f m",
             half_time_minutes(ceiling.compartment.value), ceiling_metres(ceiling));
    }
    puts(".");
    ascent_drop_Plan(&plan);
  }
}

static void show_slate(const ascent_Diver *student) {
  ascent_PlanOrNoSlate answer = ascent_Diver_slate(student);
  if (answer.kind != ascent_PlanOrNoSlate_ok) {
    if (answer.failed.kind == ascent_NoSlate_no_plan) give_up("There's no plan from here.");
    puts("  No slate in whole minutes is safe, so follow the plan to the second.");
    return;
  }

  ascent_Plan slate = answer.ok;
  printf("  On leaving the wreck, the slate has ");
  print_time(slate.seconds_to_surface);
  puts(" to the surface.");
  for (size_t i = 0; i < slate.stops.size; i++) {
    ascent_Stop stop = slate.stops.data[i];
    printf("    %4.1f m for %2" PRId64 " min, for the %" PRId64 "-minute tissue.\n", metres(stop.depth_mm),
           stop.seconds / MINUTE, half_time_minutes(stop.compartment));
  }
  ascent_drop_Plan(&slate);
}

static void follow_the_stops(ascent_Diver *student) {
  ascent_Plan plan = plan_for(student);
  for (size_t i = 0; i < plan.stops.size; i++) {
    ascent_Stop stop = plan.stops.data[i];
    must(ascent_Diver_ascend_to(student, stop.depth_mm));
    must(ascent_Diver_stay(student, stop.seconds));

    printf("  Stop at %4.1f m for ", metres(stop.depth_mm));
    print_time(stop.seconds);
    printf(", for the %" PRId64 "-minute tissue.\n", half_time_minutes(stop.compartment));
  }

  must(ascent_Diver_ascend_to(student, 0));
  ascent_drop_Plan(&plan);
}

static void debrief(const ascent_Diver *student) {
  ascent_BreachOrNone breach = ascent_Diver_breach(student);
  if (!breach.is_some) {
    puts("  Surfaced, and was never over a limit.");
    return;
  }

  printf("  Over a limit for %" PRId64 " s so far. At worst, was at %.1f m with a ceiling of %.1f m.\n",
         breach.value.seconds, metres(breach.value.depth_mm), ceiling_metres(breach.value.ceiling));
}

int main(void) {
  ascent_DiverOrBadTable made =
    ascent_Diver_new((ascent_CompartmentSlice){table, sizeof table / sizeof *table});
  if (made.kind != ascent_DiverOrBadTable_ok) give_up("The instructor's table was refused.");
  ascent_Diver student = made.ok;

  puts("First dive, to a wreck at 40 m, on air:");
  linger_at_wreck(&student);
  show_slate(&student);
  follow_the_stops(&student);
  debrief(&student);

  puts("Between the dives, looking ahead:");
  show_break_needed(&student, 7);
  show_break_needed(&student, 25);

  // It's the same Diver, so the first dive's nitrogen comes along.
  puts("The same dive after an hour at the surface, but skipping the stops:");
  must(ascent_Diver_stay(&student, 60 * MINUTE));
  linger_at_wreck(&student);
  must(ascent_Diver_ascend_to(&student, 0));
  debrief(&student);

  ascent_drop_Diver(&student);
}
