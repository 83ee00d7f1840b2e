// Tests the controller and the library together, on the simulated line.
#include <stdlib.h>
#include <string.h>
#include "audit.h"
#include "expect.h"
#include "spy.h"

static const dumplings_BagLimits usual_limits = {.label_mg = 500000, .max_mg = 510000};

enum { CYCLES = 8 * 3600000 / CYCLE_MS };

static void run_cycles(Audit *audit, int count) {
  while (count-- > 0) EXPECT(audit_cycle(audit) == NULL);
}

// Runs the controller again whenever the line stops, and returns how often it did.
static int run_through_stops(Audit *audit, int count) {
  int stops = 0;
  while (count-- > 0) stops += audit_cycle(audit) != NULL;
  return stops;
}

static void test_whole_shifts(dumplings_BagLimits limits) {
  for (uint64_t seed = 1; seed <= 10; seed++) {
    Line line = line_new(seed);
    line_refill(&line, limits.label_mg);
    Audit audit = audit_new(line, limits);
    run_cycles(&audit, CYCLES);
    EXPECT(audit.shift.bags > CYCLES * 95 / 100);
  }
}

// `shift` ends at the first stop, so these check recovery in the hours that it never gets to.
static void test_a_whole_shift_that_keeps_stopping(int label_g, int max_g, uint64_t seed) {
  dumplings_BagLimits limits = {.label_mg = label_g * 1000, .max_mg = max_g * 1000};
  Line line = line_new(seed);
  line_refill(&line, limits.label_mg);
  Audit audit = audit_new(line, limits);
  EXPECT(run_through_stops(&audit, CYCLES) > 0);
  EXPECT(audit.shift.missed_cycles > CYCLES / 2);
}

static void set_load(Line *line, int index, int32_t weight_mg, int64_t waited_ms) {
  line->fed_mg += weight_mg - line->hoppers[index].weight_mg;
  line->hoppers[index].weight_mg = weight_mg;
  line->hoppers[index].filled_at_ms = line->now_ms - waited_ms;
}

static Line line_with_equal_loads(int32_t weight_mg) {
  Line line = line_new(1);
  for (int i = 0; i < HOPPERS; i++) set_load(&line, i, weight_mg, 0);
  return line;
}

static void test_any_hopper_can_make_the_best_bag(void) {
  for (int i = 0; i < HOPPERS; i++) {
    Line line = line_with_equal_loads(500100);
    set_load(&line, i, 500000, 0);
    Audit audit = audit_new(line, usual_limits);
    audit_cycle(&audit);
    EXPECT(spy.opened == UINT64_C(1) << i && audit.shift.packed_mg == 500000);
  }
}

// The waits are long and only a millisecond apart, so rounding or capping them would show.
static void test_the_oldest_load_goes_first_from_any_hopper(void) {
  for (int oldest = 0; oldest < HOPPERS; oldest++) {
    Line line = line_new(1);
    for (int i = 0; i < HOPPERS; i++) set_load(&line, i, 500000, i == oldest ? 119999 : 119998);
    Audit audit = audit_new(line, usual_limits);
    audit_cycle(&audit);
    EXPECT(spy.opened == UINT64_C(1) << oldest && audit.shift.packed_mg == 500000);
  }
}

// Four loads make 480 g and five make 600 g.
static void test_a_top_up_gets_the_line_going(void) {
  dumplings_BagLimits limits = {.label_mg = 490000, .max_mg = 510000};
  Audit audit = audit_new(line_with_equal_loads(120000), limits);
  audit_cycle(&audit);
  EXPECT(audit.shift.bags == 0 && spy.opened == 0);
  audit_cycle(&audit);
  EXPECT(audit.shift.bags == 1 && audit.shift.cleared_mg == 0);
}

static void test_two_misses_top_up_the_lightest_and_the_third_rejects_the_oldest(void) {
  Line line = line_with_equal_loads(700000);
  set_load(&line, 4, 600000, 0);
  set_load(&line, 9, 800000, 5000);
  Audit audit = audit_new(line, usual_limits);
  for (int miss = 1; miss <= 2; miss++) {
    audit_cycle(&audit);
    EXPECT(spy.opened == 0 && spy.topped_up == 1 << 4);
  }
  audit_cycle(&audit);
  EXPECT(spy.opened == 1 << 9 && spy.topped_up == 0 && audit.shift.cleared_mg == 800000);
}

static void test_overfull_hoppers_are_cleared(void) {
  Audit audit = audit_new(line_with_equal_loads(600000), usual_limits);
  run_cycles(&audit, 2);
  EXPECT(audit.shift.cleared_mg == 0);
  run_cycles(&audit, 60);
  EXPECT(audit.shift.cleared_mg > 0 && audit.shift.bags > 0);
}

static void test_a_load_may_wait_two_minutes_and_no_longer(void) {
  Line line = line_with_equal_loads(600000);
  set_load(&line, 2, 505000, 120000);
  set_load(&line, 3, 500000, 120001);
  Audit audit = audit_new(line, usual_limits);
  audit_cycle(&audit);
  EXPECT(audit.shift.packed_mg == 505000 && audit.shift.thawed_mg == 500000);
}

// One more dumpling makes this load a bag, but by then the rest of it has thawed.
static void test_a_top_up_does_not_make_a_load_fresh(void) {
  Line line = line_with_equal_loads(600000);
  set_load(&line, 5, 490000, 120000);
  Audit audit = audit_new(line, (dumplings_BagLimits){.label_mg = 500000, .max_mg = 550000});
  audit_cycle(&audit);
  EXPECT(spy.topped_up == 1 << 5);
  audit_cycle(&audit);
  EXPECT(audit.shift.bags == 0 && audit.shift.thawed_mg > 500000);
}

// Any five loads would make a perfect bag. The jam stops the line twice, which takes no time.
static void test_loads_that_thawed_in_a_jam_are_not_packed(void) {
  enum { JAMMED_CYCLES = THAWED_AFTER_MS / CYCLE_MS + 1 };
  Line line = line_with_equal_loads(100000);
  for (int i = 0; i < HOPPERS; i++) line.hoppers[i].jammed_until_ms = JAMMED_CYCLES * CYCLE_MS;
  Audit audit = audit_new(line, usual_limits);
  EXPECT(run_through_stops(&audit, JAMMED_CYCLES + 2) == 2 && audit.shift.thawed_mg == 0);
  run_cycles(&audit, 1);
  EXPECT(audit.shift.bags == 0 && audit.shift.thawed_mg == HOPPERS * 100000);
}

// The other hoppers keep the line going, and the jammed load would make a perfect bag by itself.
static void test_a_load_thaws_in_a_jam_while_the_line_packs(void) {
  enum { JAMMED_CYCLES = THAWED_AFTER_MS / CYCLE_MS + 1 };
  for (int jammed = 0; jammed < HOPPERS; jammed++) {
    Line line = line_with_equal_loads(100000);
    set_load(&line, jammed, 500000, 0);
    line.hoppers[jammed].jammed_until_ms = JAMMED_CYCLES * CYCLE_MS;
    Audit audit = audit_new(line, usual_limits);
    run_cycles(&audit, JAMMED_CYCLES);
    EXPECT(audit.shift.bags > 0 && audit.shift.thawed_mg == 0);
    audit_cycle(&audit);
    EXPECT((spy.opened & ~spy.bagged) == UINT64_C(1) << jammed && audit.shift.thawed_mg == 500000);
  }
}

static void test_an_empty_hopper_has_nothing_to_thaw(void) {
  Line line = line_with_equal_loads(600000);
  set_load(&line, 6, 0, 120001);
  Audit audit = audit_new(line, usual_limits);
  audit_cycle(&audit);
  EXPECT(spy.opened == 0);
}

static void test_a_thawed_load_stays_out_of_the_bag(void) {
  Line line = line_with_equal_loads(100000);
  set_load(&line, 3, 130000, 120001);
  Audit audit = audit_new(line, usual_limits);
  audit_cycle(&audit);
  EXPECT(audit.shift.bags == 1 && audit.line.bagged_mg == 500000);
}

static void test_nothing_reaches_the_bag_while_nothing_fits(void) {
  Audit audit = audit_new(line_with_equal_loads(600000), usual_limits);
  run_cycles(&audit, 3);
  EXPECT(audit.shift.cleared_mg > 0 && audit.line.bagged_mg == 0);
}

#define ANY_OF(values) values[rand() % (sizeof values / sizeof *values)]

// A real shift seldom has ties, many jams or a long run of misses. So few values make them common.
static void test_odd_rings(void) {
  static const int32_t weights_mg[] = {0, 100000, 100099, 250000, 255000, 400000, 510099, 510100};
  static const int64_t waits_ms[] = {0, 1000, 1001, 119000, 120000, 120001, INT64_C(1) << 32};
  static const int32_t slacks_mg[] = {0, 5000, 10000, 500000};
  for (uint64_t seed = 0; seed < 5000; seed++) {
    Line line = line_new(seed);
    line.now_ms = INT64_C(5) << 30;  // Two months, which doesn't fit in 32 bits.
    for (int i = 0; i < HOPPERS; i++) {
      int32_t weight_mg = ANY_OF(weights_mg);
      set_load(&line, i, weight_mg, ANY_OF(waits_ms));
      bool is_jammed = (uint64_t)rand() % 4 < seed % 5;
      if (is_jammed) line.hoppers[i].jammed_until_ms = line.now_ms + 1 + rand() % 8 * 999;
    }
    Audit audit = audit_new(line, (dumplings_BagLimits){500000, 500000 + ANY_OF(slacks_mg)});
    run_cycles(&audit, 8);
  }
}

// Returns why the line stopped, which it has to do with its gates shut and nothing booked.
static const char *expect_stop(Line line, dumplings_BagLimits limits) {
  Shift shift = {.limits = limits};
  spy = (Spy){0};
  const char *problem = run_cycle(&line, &shift);
  EXPECT(problem != NULL);
  EXPECT(spy.opened == 0 && spy.topped_up == 0 && spy.blocks_held == 0);
  EXPECT(memcmp(&shift, &(Shift){.limits = limits}, sizeof shift) == 0);
  return problem;
}

// Thawed loads are rejected before the pick, so a cycle that stops may already have done that.
static void test_a_cycle_that_stops_keeps_thawed_loads_out_of_the_bag(void) {
  Line line = line_with_equal_loads(100000);
  set_load(&line, 3, 130000, 120001);
  Shift shift = {.limits = {.label_mg = 500000, .max_mg = 499999}};
  spy = (Spy){0};
  EXPECT(run_cycle(&line, &shift) != NULL);
  EXPECT(spy.opened == 1 << 3 && shift.thawed_mg == 130000 && line.bagged_mg == 0);
}

static void test_bad_limits_stop_the_line(void) {
  Line line = line_new(1);
  line_refill(&line, 500000);
  dumplings_BagLimits limits = {.label_mg = 500000, .max_mg = 499999};
  EXPECT(strstr(expect_stop(line, limits), "label weight") != NULL);
}

// That includes every refusal that a later library could add.
static void test_each_refusal_stops_the_line_with_its_own_reason(void) {
  for (int refusal = 0; refusal <= UINT8_MAX; refusal++) {
    if (refusal == dumplings_NoBag_nothing_fits) continue;
    dumplings_BagOrNoBag answer = {.kind = dumplings_BagOrNoBag_failed, .failed = refusal};
    fault = (Fault){.picks_left = 0, .status = dumplings_RETURNED, .leftovers = answer};
    const char *problem = expect_stop(line_with_equal_loads(100000), usual_limits);
    EXPECT((strstr(problem, "label weight") != NULL) == (refusal == dumplings_NoBag_bad_limits));
    EXPECT((strstr(problem, "too many") != NULL) == (refusal == dumplings_NoBag_too_many_hoppers));
  }
  fault.picks_left = INT64_MAX;
}

// Whatever lies in the answer, even a bag that would have been right, it isn't acted on. With no
// `reason`, the library's own is expected, since only that can say what a panic was about.
static void test_a_pick_that_stops_stops_the_line(dumplings_TryStatus status, const char *reason) {
  const dumplings_BagOrNoBag leftovers[] = {
    {.kind = dumplings_BagOrNoBag_ok, .ok = {.gates = 0x1f}},
    {.kind = dumplings_BagOrNoBag_failed, .failed = dumplings_NoBag_nothing_fits},
  };
  Line line = line_with_equal_loads(100000);
  for (int i = 0; i < 2; i++) {
    fault = (Fault){.picks_left = 0, .status = status, .leftovers = leftovers[i]};
    const char *problem = expect_stop(line, usual_limits);
    EXPECT(*problem != '\0' && strcmp(problem, reason ? reason : dumplings_stopped()) == 0);
  }

  // With its memory back, the line can start again.
  fault.picks_left = INT64_MAX;
  Audit audit = audit_new(line, usual_limits);
  audit_cycle(&audit);
  EXPECT(audit.shift.bags == 1);
}

int main(void) {
  test_any_hopper_can_make_the_best_bag();
  test_the_oldest_load_goes_first_from_any_hopper();
  test_a_top_up_gets_the_line_going();
  test_two_misses_top_up_the_lightest_and_the_third_rejects_the_oldest();
  test_overfull_hoppers_are_cleared();
  test_a_load_may_wait_two_minutes_and_no_longer();
  test_a_top_up_does_not_make_a_load_fresh();
  test_loads_that_thawed_in_a_jam_are_not_packed();
  test_a_load_thaws_in_a_jam_while_the_line_packs();
  test_an_empty_hopper_has_nothing_to_thaw();
  test_a_thawed_load_stays_out_of_the_bag();
  test_nothing_reaches_the_bag_while_nothing_fits();
  test_odd_rings();
  test_a_cycle_that_stops_keeps_thawed_loads_out_of_the_bag();
  test_bad_limits_stop_the_line();
  test_each_refusal_stops_the_line_with_its_own_reason();
  test_a_pick_that_stops_stops_the_line(dumplings_OUT_OF_MEMORY, "the picker ran out of memory");
  test_a_pick_that_stops_stops_the_line(dumplings_OUT_OF_STACK, "the picker ran out of stack");
  test_a_pick_that_stops_stops_the_line(dumplings_PANICKED, NULL);
  test_whole_shifts(usual_limits);
  test_whole_shifts((dumplings_BagLimits){.label_mg = 250000, .max_mg = 275000});
  test_whole_shifts((dumplings_BagLimits){.label_mg = 5000000, .max_mg = 5025000});
  test_a_whole_shift_that_keeps_stopping(5000, 5000, 2);
  test_a_whole_shift_that_keeps_stopping(250, 255, 3);
  test_a_whole_shift_that_keeps_stopping(10, 12, 1);
  test_a_whole_shift_that_keeps_stopping(2147483, 2147483, 5);
}
