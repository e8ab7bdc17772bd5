// Calls the built library as a simulator would. All of the numbers are invented.
#include <stdio.h>
#include <stdlib.h>
#include <time.h>

#include "ascent.h"

#define CHECK(condition)                                      \
  do {                                                        \
    if (!(condition)) {                                       \
      printf("%s:%d: %s\n", __FILE__, __LINE__, #condition);  \
      exit(1);                                                \
    }                                                         \
  } while (0)

#define MUST(call) CHECK((call).kind == ascent_NothingOrBadInput_ok)

enum { MINUTE = 60, HOUR = 3600, ROWS = 3 };

// ---- Tables and students ----

// These two tables are the same as in tests/students.tests.
static const ascent_Compartment classroom[ROWS] = {
  {.half_time_seconds = 5 * MINUTE, .surface_limit_mbar = 3000, .limit_mbar_per_metre = 180},
  {.half_time_seconds = 20 * MINUTE, .surface_limit_mbar = 2100, .limit_mbar_per_metre = 140},
  {.half_time_seconds = 80 * MINUTE, .surface_limit_mbar = 1600, .limit_mbar_per_metre = 115},
};

static const ascent_Compartment looser_lesson[ROWS] = {
  {.half_time_seconds = 300, .surface_limit_mbar = 2900, .limit_mbar_per_metre = 180},
  {.half_time_seconds = 1200, .surface_limit_mbar = 1900, .limit_mbar_per_metre = 140},
  {.half_time_seconds = 4800, .surface_limit_mbar = 1500, .limit_mbar_per_metre = 115},
};

static ascent_Diver new_diver(const ascent_Compartment *table, size_t rows) {
  ascent_DiverOrBadTable made = ascent_Diver_new((ascent_CompartmentSlice){table, rows});
  CHECK(made.kind == ascent_DiverOrBadTable_ok);
  return made.ok;
}

static ascent_Diver at_30_metres(void) {
  ascent_Diver diver = new_diver(looser_lesson, ROWS);
  MUST(ascent_Diver_move_to(&diver, 30000, 90));
  return diver;
}

// Half-times from 5 minutes to a day. The slowest row barely clears 3 m on air, so a little more
// nitrogen in it adds days of stops.
static ascent_Diver with_sixteen_rows(void) {
  ascent_Compartment table[16];
  int64_t half_time = 5 * MINUTE;
  for (int row = 0; row < 16; row++, half_time = half_time * 1458 / 1000) {
    table[row] = (ascent_Compartment){
      .half_time_seconds = half_time,
      .surface_limit_mbar = 3000 - 131 * row,
      .limit_mbar_per_metre = 175 - 5 * row,
    };
  }
  return new_diver(table, 16);
}

// ---- Helpers ----

static int64_t nitrogen(const ascent_Diver *diver, int64_t row) {
  ascent_LoadingOrNone loading = ascent_Diver_loading(diver, row);
  CHECK(loading.is_some);
  return loading.value.nitrogen_microbar;
}

static bool is_refused(ascent_NothingOrBadInput answer, ascent_BadInput reason) {
  return answer.kind == ascent_NothingOrBadInput_failed && answer.failed == reason;
}

static ascent_Plan plan_for(const ascent_Diver *diver) {
  ascent_PlanOrNoPlan answer = ascent_Diver_plan(diver);
  CHECK(answer.kind == ascent_PlanOrNoPlan_ok);
  return answer.ok;
}

static ascent_Plan slate_for(const ascent_Diver *diver) {
  ascent_PlanOrNoSlate answer = ascent_Diver_slate(diver);
  CHECK(answer.kind == ascent_PlanOrNoSlate_ok);
  return answer.ok;
}

// Follows a plan or a slate to the surface, frees it, and returns how many stops it had.
static size_t follow(ascent_Diver *diver, ascent_Plan plan) {
  size_t count = plan.stops.size;
  for (size_t i = 0; i < count; i++) {
    MUST(ascent_Diver_ascend_to(diver, plan.stops.data[i].depth_mm));
    MUST(ascent_Diver_stay(diver, plan.stops.data[i].seconds));
  }
  MUST(ascent_Diver_ascend_to(diver, 0));
  ascent_drop_Plan(&plan);
  return count;
}

static size_t follow_plan(ascent_Diver *diver) { return follow(diver, plan_for(diver)); }

static void check_one_stop(const ascent_Diver *diver, int64_t seconds, int64_t row) {
  ascent_Plan plan = plan_for(diver);
  CHECK(plan.stops.size == 1);
  ascent_Stop stop = plan.stops.data[0];
  CHECK(stop.depth_mm == 3000 && stop.seconds == seconds && stop.compartment == row);
  ascent_drop_Plan(&plan);
}

static bool is_countdown(ascent_TimeLeftOrTimeLeftRefusal answer, int64_t seconds, int64_t row) {
  return answer.kind == ascent_TimeLeftOrTimeLeftRefusal_ok && answer.ok.kind == ascent_TimeLeft_countdown &&
         answer.ok.countdown.seconds == seconds && answer.ok.countdown.compartment == row;
}

static ascent_BreakNeeded break_for(const ascent_Diver *diver, int64_t depth, int64_t descent, int64_t stay) {
  ascent_BreakNeededOrBreakRefusal answer = ascent_Diver_break_needed(diver, depth, descent, stay);
  CHECK(answer.kind == ascent_BreakNeededOrBreakRefusal_ok);
  return answer.ok;
}

static bool has_no_break(ascent_BreakNeededOrBreakRefusal answer, ascent_BreakRefusal reason) {
  return answer.kind == ascent_BreakNeededOrBreakRefusal_failed && answer.failed == reason;
}

// This goes by the processor's time, so that a busy machine doesn't fail it.
static bool is_live(clock_t began, int questions) { return (clock() - began) / questions < CLOCKS_PER_SEC / 10; }

// ---- Diving, bad input and copies ----

static void test_fast_forward(void) {
  ascent_Diver fast = new_diver(classroom, ROWS), slow = new_diver(classroom, ROWS);
  const int64_t moves[][2] = {{31417, 101}, {31417, 900}, {5003, 211}, {0, 47}, {0, HOUR}};
  for (size_t i = 0; i < sizeof moves / sizeof *moves; i++) {
    int64_t from = ascent_Diver_depth_mm(&fast), to = moves[i][0], seconds = moves[i][1];
    MUST(ascent_Diver_move_to(&fast, to, seconds));
    for (int64_t k = 1; k <= seconds; k++) {
      MUST(ascent_Diver_move_to(&slow, from + (to - from) * k / seconds, 1));
    }
    for (int row = 0; row < ROWS; row++) CHECK(nitrogen(&fast, row) == nitrogen(&slow, row));
  }

  // After an hour at the surface, the textbook equation leaves 0.998538 bar in the slowest.
  CHECK(llabs(nitrogen(&fast, 2) - 998538) < 10);
  ascent_drop_Diver(&fast);
  ascent_drop_Diver(&slow);
}

static void test_bad_input_does_not_abort(void) {
  CHECK(ascent_Diver_new((ascent_CompartmentSlice){NULL, 0}).failed.kind == ascent_BadTable_empty);

  ascent_Compartment table[] = {classroom[0], {0}};
  ascent_DiverOrBadTable made = ascent_Diver_new((ascent_CompartmentSlice){table, 2});
  CHECK(made.kind == ascent_DiverOrBadTable_failed);
  CHECK(made.failed.kind == ascent_BadTable_half_time && made.failed.half_time == 1);

  ascent_Diver diver = new_diver(classroom, ROWS);
  CHECK(is_refused(ascent_Diver_move_to(&diver, INT64_MIN, 1), ascent_BadInput_depth));
  CHECK(is_refused(ascent_Diver_move_to(&diver, 1, INT64_MAX), ascent_BadInput_seconds));
  CHECK(is_refused(ascent_Diver_stay(&diver, INT64_MIN), ascent_BadInput_seconds));
  CHECK(is_refused(ascent_Diver_set_mix(&diver, INT64_MAX), ascent_BadInput_mix));
  CHECK(!ascent_Diver_loading(&diver, ROWS).is_some);
  CHECK(ascent_Diver_depth_mm(&diver) == 0 && nitrogen(&diver, 0) == 790000);
  ascent_drop_Diver(&diver);
}

static void test_copy(void) {
  ascent_Diver original = at_30_metres(), lingerer, spare;
  ascent_Diver_copy(&original, &lingerer);
  MUST(ascent_Diver_stay(&lingerer, 1200));
  check_one_stop(&lingerer, 188, 1);

  // One copy is freed before the original, and one after it.
  ascent_Diver_copy(&original, &spare);
  ascent_drop_Diver(&spare);
  CHECK(follow_plan(&original) == 0);
  ascent_drop_Diver(&original);
  check_one_stop(&lingerer, 188, 1);
  ascent_drop_Diver(&lingerer);
}

// ---- The ceiling ----

static void test_ceiling(void) {
  const ascent_Compartment row = {.half_time_seconds = 300, .surface_limit_mbar = 2600, .limit_mbar_per_metre = 160};
  ascent_Diver diver = new_diver(&row, 1);
  MUST(ascent_Diver_move_to(&diver, 60000, 2 * MINUTE));
  MUST(ascent_Diver_stay(&diver, 150));

  ascent_Ceiling ceiling = ascent_Diver_ceiling(&diver);
  CHECK(ceiling.depth_mm == 954 && ceiling.compartment.is_some && ceiling.compartment.value == 0);
  MUST(ascent_Diver_ascend_to(&diver, ceiling.depth_mm));
  CHECK(!ascent_Diver_breach(&diver).is_some);
  ascent_drop_Diver(&diver);
}

// This is the most work: every row fills on the longest climb, and gets nearly to the top of it.
static void test_ceiling_is_quick(void) {
  ascent_Compartment table[16];
  for (int row = 0; row < 16; row++) {
    table[row] = (ascent_Compartment){
      .half_time_seconds = 6 * HOUR - row * MINUTE,
      .surface_limit_mbar = 1000,
      .limit_mbar_per_metre = 100,
    };
  }

  ascent_Diver diver = new_diver(table, 16);
  MUST(ascent_Diver_move_to(&diver, ascent_max_depth_mm, 1));
  clock_t began = clock();
  for (int second = 0; second < MINUTE; second++) {
    ascent_Ceiling ceiling = ascent_Diver_ceiling(&diver);
    CHECK(ceiling.compartment.is_some && ceiling.compartment.value == 15);
    MUST(ascent_Diver_stay(&diver, 1));
  }
  CHECK(is_live(began, MINUTE));
  ascent_drop_Diver(&diver);
}

// ---- Plans and slates ----

// A simulator that plans again at every second, and does what the first stop says.
static void test_live_countdown(void) {
  ascent_Diver diver = new_diver(classroom, ROWS);
  MUST(ascent_Diver_move_to(&diver, 40000, 2 * MINUTE));
  MUST(ascent_Diver_stay(&diver, 25 * MINUTE));

  // These stops were worked out separately, with the textbook equation in floating point.
  ascent_Plan first = plan_for(&diver);
  const ascent_Stop *stops = first.stops.data;
  CHECK(first.stops.size == 2 && first.seconds_to_surface == 974);
  CHECK(stops[0].depth_mm == 6000 && stops[0].seconds == 157 && stops[0].compartment == 1);
  CHECK(stops[1].depth_mm == 3000 && stops[1].seconds == 550 && stops[1].compartment == 1);

  for (int64_t left = first.seconds_to_surface; left > 0; left--) {
    ascent_Plan plan = plan_for(&diver);
    int64_t depth = ascent_Diver_depth_mm(&diver);
    CHECK(plan.seconds_to_surface == left && ascent_Diver_ceiling(&diver).depth_mm <= depth);

    bool is_at_stop = plan.stops.size > 0 && plan.stops.data[0].depth_mm == depth;
    MUST(ascent_Diver_move_to(&diver, is_at_stop ? depth : ascent_Diver_next_ascent_depth_mm(&diver), 1));
    ascent_drop_Plan(&plan);
  }

  CHECK(ascent_Diver_depth_mm(&diver) == 0 && !ascent_Diver_breach(&diver).is_some);
  ascent_drop_Plan(&first);
  ascent_drop_Diver(&diver);
}

static void test_missed_stop(void) {
  ascent_Diver diver = new_diver(classroom, ROWS);
  MUST(ascent_Diver_move_to(&diver, 40000, 2 * MINUTE));
  MUST(ascent_Diver_stay(&diver, 25 * MINUTE));
  MUST(ascent_Diver_ascend_to(&diver, 0));

  ascent_PlanOrNoPlan answer = ascent_Diver_plan(&diver);
  CHECK(answer.kind == ascent_PlanOrNoPlan_failed && answer.failed.kind == ascent_NoPlan_above_ceiling);
  ascent_Ceiling ceiling = answer.failed.above_ceiling;
  CHECK(ceiling.depth_mm > 0 && ceiling.compartment.is_some && ceiling.compartment.value == 1);

  MUST(ascent_Diver_move_to(&diver, ceiling.depth_mm, 30));
  ascent_BreachOrNone breach = ascent_Diver_breach(&diver);
  CHECK(breach.is_some && breach.value.depth_mm == 0 && breach.value.ceiling.depth_mm == ceiling.depth_mm);

  CHECK(follow_plan(&diver) > 0);
  CHECK(ascent_Diver_breach(&diver).value.seconds == breach.value.seconds);
  ascent_drop_Diver(&diver);
}

// Pure nitrogen at 9 m has 1900 mbar, and the last row allows only 1820 at 6 m.
static void test_trap(void) {
  const ascent_Compartment table[] = {
    classroom[0],
    classroom[1],
    {.half_time_seconds = HOUR, .surface_limit_mbar = 1040, .limit_mbar_per_metre = 130},
  };

  ascent_Diver diver = new_diver(table, 3);
  MUST(ascent_Diver_set_mix(&diver, 1000));
  MUST(ascent_Diver_move_to(&diver, 20000, MINUTE));
  MUST(ascent_Diver_stay(&diver, 100 * HOUR));

  ascent_PlanOrNoPlan answer = ascent_Diver_plan(&diver);
  CHECK(answer.kind == ascent_PlanOrNoPlan_failed && answer.failed.kind == ascent_NoPlan_trapped);
  CHECK(answer.failed.trapped.depth_mm == 9000 && answer.failed.trapped.compartment == 2);

  MUST(ascent_Diver_set_mix(&diver, 700));
  CHECK(follow_plan(&diver) > 0 && !ascent_Diver_breach(&diver).is_some);
  ascent_drop_Diver(&diver);
}

static void test_slate(void) {
  ascent_Diver diver = at_30_metres();
  MUST(ascent_Diver_stay(&diver, 1200));
  ascent_Plan slate = slate_for(&diver);
  CHECK(slate.stops.size == 1 && slate.seconds_to_surface == 440);
  ascent_Stop stop = slate.stops.data[0];
  CHECK(stop.depth_mm == 3000 && stop.seconds == 240 && stop.compartment == 1);
  ascent_drop_Plan(&slate);

  MUST(ascent_Diver_stay(&diver, 600));
  MUST(ascent_Diver_ascend_to(&diver, 0));
  ascent_PlanOrNoSlate answer = ascent_Diver_slate(&diver);
  CHECK(answer.kind == ascent_PlanOrNoSlate_failed && answer.failed.kind == ascent_NoSlate_no_plan);
  ascent_NoPlan reason = answer.failed.no_plan;
  CHECK(reason.kind == ascent_NoPlan_above_ceiling && reason.above_ceiling.depth_mm == 2863);
  ascent_drop_Diver(&diver);
}

// The slow row can't clear 3 m on air once it's over its surface limit, and whole minutes take it there.
static void test_slate_that_would_trap(void) {
  const ascent_Compartment table[] = {
    {.half_time_seconds = MINUTE, .surface_limit_mbar = 1100, .limit_mbar_per_metre = 110},
    {.half_time_seconds = 20 * MINUTE, .surface_limit_mbar = 1020, .limit_mbar_per_metre = 110},
  };

  ascent_Diver diver = new_diver(table, 2);
  MUST(ascent_Diver_move_to(&diver, 15000, 30));
  MUST(ascent_Diver_stay(&diver, 270));

  ascent_PlanOrNoSlate answer = ascent_Diver_slate(&diver);
  CHECK(answer.kind == ascent_PlanOrNoSlate_failed && answer.failed.kind == ascent_NoSlate_trapped);
  CHECK(answer.failed.trapped.depth_mm == 3000 && answer.failed.trapped.compartment == 1);
  CHECK(follow_plan(&diver) == 3 && !ascent_Diver_breach(&diver).is_some);
  ascent_drop_Diver(&diver);
}

// The deepest and longest dive, on pure nitrogen, with half-times up to the longest.
static void test_largest_dive(void) {
  ascent_Compartment table[16];
  for (int row = 0; row < 16; row++) {
    table[row] = (ascent_Compartment){
      .half_time_seconds = ascent_max_half_time_seconds >> (15 - row),
      .surface_limit_mbar = 3000 - 100 * row,
      .limit_mbar_per_metre = 175 - 5 * row,
    };
  }

  ascent_Diver diver = new_diver(table, 16);
  MUST(ascent_Diver_set_mix(&diver, 1000));
  MUST(ascent_Diver_move_to(&diver, ascent_max_depth_mm, ascent_max_move_seconds));
  MUST(ascent_Diver_stay(&diver, INT64_MAX));
  CHECK(nitrogen(&diver, 15) == 31000000 && ascent_Diver_ceiling(&diver).depth_mm == 295000);

  ascent_Diver with_slate;
  ascent_Diver_copy(&diver, &with_slate);
  CHECK(follow(&with_slate, slate_for(&with_slate)) == 99 && !ascent_Diver_breach(&with_slate).is_some);
  ascent_drop_Diver(&with_slate);

  CHECK(follow_plan(&diver) == 99);
  MUST(ascent_Diver_stay(&diver, INT64_MAX));
  CHECK(!ascent_Diver_breach(&diver).is_some && nitrogen(&diver, 15) == 790000);
  ascent_drop_Diver(&diver);
}

// ---- Looking ahead ----

static void test_time_left(void) {
  ascent_Diver diver = at_30_metres();
  CHECK(is_countdown(ascent_Diver_time_left(&diver, 0), 1039, 1));

  MUST(ascent_Diver_stay(&diver, 1200));
  CHECK(is_countdown(ascent_Diver_time_left(&diver, 600), 508, 1));
  ascent_TimeLeftOrTimeLeftRefusal answer = ascent_Diver_time_left(&diver, 0);
  CHECK(answer.kind == ascent_TimeLeftOrTimeLeftRefusal_ok);
  CHECK(answer.ok.kind == ascent_TimeLeft_already_over && answer.ok.already_over == 1);

  MUST(ascent_Diver_stay(&diver, 600));
  MUST(ascent_Diver_ascend_to(&diver, 0));
  answer = ascent_Diver_time_left(&diver, 0);
  CHECK(answer.kind == ascent_TimeLeftOrTimeLeftRefusal_failed && answer.failed.kind == ascent_TimeLeftRefusal_no_plan);
  ascent_NoPlan reason = answer.failed.no_plan;
  CHECK(reason.kind == ascent_NoPlan_above_ceiling && reason.above_ceiling.depth_mm == 2863);

  answer = ascent_Diver_time_left(&diver, INT64_MAX);
  CHECK(answer.kind == ascent_TimeLeftOrTimeLeftRefusal_failed && answer.failed.kind == ascent_TimeLeftRefusal_allowance);
  ascent_drop_Diver(&diver);
}

// At these depths the slowest row sets the time left.
static void test_time_left_is_quick(void) {
  clock_t began = clock();
  for (int metres = 7; metres <= 16; metres++) {
    ascent_Diver diver = with_sixteen_rows();
    MUST(ascent_Diver_move_to(&diver, metres * 1000, MINUTE));
    ascent_TimeLeftOrTimeLeftRefusal answer = ascent_Diver_time_left(&diver, HOUR);
    CHECK(answer.kind == ascent_TimeLeftOrTimeLeftRefusal_ok && answer.ok.kind == ascent_TimeLeft_countdown);
    CHECK(answer.ok.countdown.compartment == 15);
    ascent_drop_Diver(&diver);
  }
  CHECK(is_live(began, 10));
}

static void test_break_needed(void) {
  ascent_Diver diver = at_30_metres();
  CHECK(has_no_break(ascent_Diver_break_needed(&diver, INT64_MIN, 60, 600), ascent_BreakRefusal_depth));
  CHECK(has_no_break(ascent_Diver_break_needed(&diver, 18000, INT64_MAX, 600), ascent_BreakRefusal_descent));
  CHECK(has_no_break(ascent_Diver_break_needed(&diver, 18000, 60, INT64_MAX), ascent_BreakRefusal_stay));
  CHECK(has_no_break(ascent_Diver_break_needed(&diver, 18000, 60, 600), ascent_BreakRefusal_under_water));

  MUST(ascent_Diver_stay(&diver, 600));
  MUST(ascent_Diver_ascend_to(&diver, 0));
  ascent_BreakNeeded needed = break_for(&diver, 18000, 60, 1800);
  CHECK(needed.kind == ascent_BreakNeeded_wait && needed.wait.seconds == 414);
  CHECK(needed.wait.compartment.is_some && needed.wait.compartment.value == 1);

  needed = break_for(&diver, 18000, 60, 3600);
  CHECK(needed.kind == ascent_BreakNeeded_needs_stops_when_rested && needed.needs_stops_when_rested == 1);
  ascent_drop_Diver(&diver);
}

// This student is far over the limits, and needs days at the surface.
static void test_break_needed_is_quick(void) {
  ascent_Diver diver = with_sixteen_rows();
  MUST(ascent_Diver_move_to(&diver, 60000, MINUTE));
  MUST(ascent_Diver_stay(&diver, 24 * HOUR));
  MUST(ascent_Diver_ascend_to(&diver, 0));

  const int64_t dives[][2] = {{60000, 0}, {30000, 10 * MINUTE}, {12000, HOUR}, {3000, 24 * HOUR}};
  clock_t began = clock();
  for (int i = 0; i < 4; i++) {
    ascent_BreakNeeded needed = break_for(&diver, dives[i][0], MINUTE, dives[i][1]);
    CHECK(needed.kind == ascent_BreakNeeded_wait && needed.wait.seconds > 48 * HOUR);
  }
  CHECK(is_live(began, 4));
  ascent_drop_Diver(&diver);
}

int main(void) {
  test_fast_forward();
  test_bad_input_does_not_abort();
  test_copy();
  test_ceiling();
  test_ceiling_is_quick();
  test_live_countdown();
  test_missed_stop();
  test_trap();
  test_slate();
  test_slate_that_would_trap();
  test_largest_dive();
  test_time_left();
  test_time_left_is_quick();
  test_break_needed();
  test_break_needed_is_quick();
  puts("The C tests passed.");
}
