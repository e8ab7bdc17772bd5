// Calls the built library as a simulator would. All of the numbers are invented.
#include <stdio.h>
#include <stdlib.h>

#include "ascent.h"

#define CHECK(condition)                                      \
  do {                                                        \
    if (!(condition)) {                                       \
      printf("%s:%d: %s\n", __FILE__, __LINE__, #condition);  \
      exit(1);                                                \
    }                                                         \
  } while (0)

#define MUST(call) CHECK((call).kind == ascent_NothingOrBadInput_ok)

enum { MINUTE = 60, HOUR = 3600, ROWS = 3 };

static const ascent_Compartment classroom[ROWS] = {
  {.half_time_seconds = 5 * MINUTE, .surface_limit_mbar = 3000, .limit_mbar_per_metre = 180},
  {.half_time_seconds = 20 * MINUTE, .surface_limit_mbar = 2100, .limit_mbar_per_metre = 140},
  {.half_time_seconds = 80 * MINUTE, .surface_limit_mbar = 1600, .limit_mbar_per_metre = 115},
};

static ascent_Diver new_diver(const ascent_Compartment *table, size_t rows) {
  ascent_DiverOrBadTable made = ascent_Diver_new((ascent_CompartmentSlice){table, rows});
  CHECK(made.kind == ascent_DiverOrBadTable_ok);
  return made.ok;
}

static int64_t nitrogen(const ascent_Diver *diver, int64_t row) {
  ascent_LoadingOrNone loading = ascent_Diver_loading(diver, row);
  CHECK(loading.is_some);
  return loading.value.nitrogen_microbar;
}

static bool is_refused(ascent_NothingOrBadInput answer, ascent_BadInput reason) {
  return answer.kind == ascent_NothingOrBadInput_failed && answer.failed == reason;
}

static void test_fast_forward(void) {
  ascent_Diver fast = new_diver(classroom, ROWS), slow = new_diver(classroom, ROWS);
  const int64_t moves[][2] = {{31417, 101}, {31417, 900}, {5003, 211}, {0, 47}, {0, HOUR}};
  for (size_t i = 0; i < sizeof moves / sizeof *moves; i++) {
    int64_t from = ascent_Diver_depth_mm(&fast), to = moves[i][0], seconds = moves[i][1];
    MUST(ascent_Diver_move_to(&fast, to, seconds));
    for (int64_t k = 1; k <= seconds; k++) {
      MUST(ascent_Diver_move_to(&slow, from + (to - from) * k / seconds, 1));
    }
    for (int row = 0; row < ROWS; row++) CHECK(nitrogen(&fast, row) == nitrogen(&slow, row));
  }

  // After an hour at the surface, the textbook equation leaves 0.998538 bar in the slowest.
  CHECK(llabs(nitrogen(&fast, 2) - 998538) < 10);
  ascent_drop_Diver(&fast);
  ascent_drop_Diver(&slow);
}

static void test_bad_input_does_not_abort(void) {
  CHECK(ascent_Diver_new((ascent_CompartmentSlice){NULL, 0}).failed.kind == ascent_BadTable_empty);

  ascent_Compartment table[] = {classroom[0], {0}};
  ascent_DiverOrBadTable made = ascent_Diver_new((ascent_CompartmentSlice){table, 2});
  CHECK(made.kind == ascent_DiverOrBadTable_failed);
  CHECK(made.failed.kind == ascent_BadTable_half_time && made.failed.half_time == 1);

  ascent_Diver diver = new_diver(classroom, ROWS);
  CHECK(is_refused(ascent_Diver_move_to(&diver, INT64_MIN, 1), ascent_BadInput_depth));
  CHECK(is_refused(ascent_Diver_move_to(&diver, 1, INT64_MAX), ascent_BadInput_seconds));
  CHECK(is_refused(ascent_Diver_stay(&diver, INT64_MIN), ascent_BadInput_seconds));
  CHECK(is_refused(ascent_Diver_set_mix(&diver, INT64_MAX), ascent_BadInput_mix));
  CHECK(!ascent_Diver_loading(&diver, ROWS).is_some);
  CHECK(ascent_Diver_depth_mm(&diver) == 0 && nitrogen(&diver, 0) == 790000);
  ascent_drop_Diver(&diver);
}

int main(void) {
  test_fast_forward();
  test_bad_input_does_not_abort();
  puts("The C tests passed.");
}
