// Tests the controller and the library together, on the simulated line.
#include <stdlib.h>
#include <string.h>
#include "audit.h"
#include "expect.h"
#include "spy.h"

static const dumplings_BagLimits usual_limits = {.label_mg = 500000, .max_mg = 510000};
static const Portions three_to_six = {.fewest = 3, .most = 6};

enum { CYCLES = 8 * 3600000 / CYCLE_MS };

static void run_cycles(Audit *audit, int count) {
  while (count-- > 0) EXPECT(audit_cycle(audit) == NULL);
}

// Runs the controller again whenever the line stops, and returns how often it did.
static int run_through_stops(Audit *audit, int count) {
  int stops = 0;
  while (count-- > 0) stops += audit_cycle(audit) != NULL;
  return stops;
}

static void test_whole_shifts(dumplings_BagLimits limits, Portions portions) {
  for (uint64_t seed = 1; seed <= 10; seed++) {
    Audit audit = audit_start_shift(seed, portions, limits);
    run_cycles(&audit, CYCLES);
    EXPECT(audit.shift.bags > CYCLES * 95 / 100);
  }
}

// `shift` ends at the first stop, so these check recovery in the hours that it never gets to.
static void test_a_whole_shift_that_keeps_stopping(int label_g, int max_g, uint64_t seed,
                                                   Portions portions) {
  dumplings_BagLimits limits = {.label_mg = label_g * 1000, .max_mg = max_g * 1000};
  Audit audit = audit_start_shift(seed, portions, limits);
  EXPECT(run_through_stops(&audit, CYCLES) > 0);
  EXPECT(audit.shift.missed_cycles > CYCLES / 2);
}

// The most is the label's nearest hundred grams, with halves going up, and at least 2.
static void test_the_default_portions_of_every_label(void) {
  for (int32_t label_g = 1; label_g <= INT32_MAX / 1000; label_g++) {
    Portions portions = default_portions(label_g);
    int32_t over_g = label_g - 100 * portions.most;
    EXPECT(label_g < 150 ? portions.most == 2 : -50 <= over_g && over_g < 50);
    EXPECT(portions.most == 2 * portions.fewest || portions.most == 2 * portions.fewest + 1);
  }
}

// The audit keeps each refill within the portions, and this sees that both ends are drawn. Any load
// makes a bag, so nothing is topped up.
static void test_refills_span_the_portions(Portions portions) {
  Audit audit = audit_start_shift(1, portions, (dumplings_BagLimits){1000, INT32_MAX});
  bool has_fewest = false, has_most = false;
  for (int cycle = 0; cycle < 1000; cycle++) {
    run_cycles(&audit, 1);
    for (int i = 0; i < HOPPERS; i++) {
      has_fewest |= audit.line.hoppers[i].dumplings == portions.fewest;
      has_most |= audit.line.hoppers[i].dumplings == portions.most;
    }
  }
  EXPECT(has_fewest && has_most && audit.shift.missed_cycles == 0);
}

static void set_load(Line *line, int index, int32_t weight_mg, int64_t waited_ms) {
  line->fed_mg += weight_mg - line->hoppers[index].weight_mg;
  line->hoppers[index].weight_mg = weight_mg;
  line->hoppers[index].filled_at_ms = line->now_ms - waited_ms;
}

static Line line_with_equal_loads(int32_t weight_mg) {
  Line line = line_new(1, three_to_six);
  for (int i = 0; i < HOPPERS; i++) set_load(&line, i, weight_mg, 0);
  return line;
}

static void test_any_hopper_can_make_the_best_bag(void) {
  for (int i = 0; i < HOPPERS; i++) {
    Line line = line_with_equal_loads(500100);
    set_load(&line, i, 500000, 0);
    Audit audit = audit_new(line, usual_limits);
    audit_cycle(&audit);
    EXPECT(spy.opened == UINT64_C(1) << i && audit.shift.packed_mg == 500000);
  }
}

// The waits are long and only a millisecond apart, so rounding or capping them would show.
static void test_the_oldest_load_goes_first_from_any_hopper(void) {
  for (int oldest = 0; oldest < HOPPERS; oldest++) {
    Line line = line_new(1, three_to_six);
    for (int i = 0; i < HOPPERS; i++) set_load(&line, i, 500000, i == oldest ? 119999 : 119998);
    Audit audit = audit_new(line, usual_limits);
    audit_cycle(&audit);
    EXPECT(spy.opened == UINT64_C(1) << oldest && audit.shift.packed_mg == 500000);
  }
}

// Four loads make 480 g and five make 600 g.
static void test_a_top_up_gets_the_line_going(void) {
  dumplings_BagLimits limits = {.label_mg = 490000, .max_mg = 510000};
  Audit audit = audit_new(line_with_equal_loads(120000), limits);
  audit_cycle(&audit);
  EXPECT(audit.shift.bags == 0 && spy.opened == 0);
  audit_cycle(&audit);
  EXPECT(audit.shift.bags == 1 && audit.shift.cleared_mg == 0);
}

static void test_two_misses_top_up_the_lightest_and_the_third_rejects_the_oldest(void) {
  Line line = line_with_equal_loads(700000);
  set_load(&line, 4, 600000, 0);
  set_load(&line, 9, 800000, 5000);
  Audit audit = audit_new(line, usual_limits);
  for (int miss = 1; miss <= 2; miss++) {
    audit_cycle(&audit);
    EXPECT(spy.opened == 0 && spy.topped_up == 1 << 4);
  }
  audit_cycle(&audit);
  EXPECT(spy.opened == 1 << 9 && spy.topped_up == 0 && audit.shift.cleared_mg == 800000);
}

static void test_overfull_hoppers_are_cleared(void) {
  Audit audit = audit_new(line_with_equal_loads(600000), usual_limits);
  run_cycles(&audit, 2);
  EXPECT(audit.shift.cleared_mg == 0);
  run_cycles(&audit, 60);
  EXPECT(audit.shift.cleared_mg > 0 && audit.shift.bags > 0);
}

static void test_a_load_may_wait_two_minutes_and_no_longer(void) {
  Line line = line_with_equal_loads(600000);
  set_load(&line, 2, 505000, 120000);
  set_load(&line, 3, 500000, 120001);
  Audit audit = audit_new(line, usual_limits);
  audit_cycle(&audit);
  EXPECT(audit.shift.packed_mg == 505000 && audit.shift.thawed_mg == 500000);
}

// One more dumpling makes this load a bag, but by then the rest of it has thawed.
static void test_a_top_up_does_not_make_a_load_fresh(void) {
  Line line = line_with_equal_loads(600000);
  set_load(&line, 5, 490000, 120000);
  Audit audit = audit_new(line, (dumplings_BagLimits){.label_mg = 500000, .max_mg = 550000});
  audit_cycle(&audit);
  EXPECT(spy.topped_up == 1 << 5);
  audit_cycle(&audit);
  EXPECT(audit.shift.bags == 0 && audit.shift.thawed_mg > 500000);
}

// Any five loads would make a perfect bag. The jam stops the line twice, which takes no time.
static void test_loads_that_thawed_in_a_jam_are_not_packed(void) {
  enum { JAMMED_CYCLES = THAWED_AFTER_MS / CYCLE_MS + 1 };
  Line line = line_with_equal_loads(100000);
  for (int i = 0; i < HOPPERS; i++) line.hoppers[i].jammed_until_ms = JAMMED_CYCLES * CYCLE_MS;
  Audit audit = audit_new(line, usual_limits);
  EXPECT(run_through_stops(&audit, JAMMED_CYCLES + 2) == 2 && audit.shift.thawed_mg == 0);
  run_cycles(&audit, 1);
  EXPECT(audit.shift.bags == 0 && audit.shift.thawed_mg == HOPPERS * 100000);
}

// The other hoppers keep the line going, and the jammed load would make a perfect bag by itself.
static void test_a_load_thaws_in_a_jam_while_the_line_packs(void) {
  enum { JAMMED_CYCLES = THAWED_AFTER_MS / CYCLE_MS + 1 };
  for (int jammed = 0; jammed < HOPPERS; jammed++) {
    Line line = line_with_equal_loads(100000);
    set_load(&line, jammed, 500000, 0);
    line.hoppers[jammed].jammed_until_ms = JAMMED_CYCLES * CYCLE_MS;
    Audit audit = audit_new(line, usual_limits);
    run_cycles(&audit, JAMMED_CYCLES);
    EXPECT(audit.shift.bags > 0 && audit.shift.thawed_mg == 0);
    audit_cycle(&audit);
    EXPECT((spy.opened & ~spy.bagged) == UINT64_C(1) << jammed && audit.shift.thawed_mg == 500000);
  }
}

static void test_an_empty_hopper_has_nothing_to_thaw(void) {
  Line line = line_with_equal_loads(600000);
  set_load(&line, 6, 0, 120001);
  Audit audit = audit_new(line, usual_limits);
  audit_cycle(&audit);
  EXPECT(spy.opened == 0);
}

static void test_a_thawed_load_stays_out_of_the_bag(void) {
  Line line = line_with_equal_loads(100000);
  set_load(&line, 3, 130000, 120001);
  Audit audit = audit_new(line, usual_limits);
  audit_cycle(&audit);
  EXPECT(audit.shift.bags == 1 && audit.line.bagged_mg == 500000);
}

static void test_nothing_reaches_the_bag_while_nothing_fits(void) {
  Audit audit = audit_new(line_with_equal_loads(600000), usual_limits);
  run_cycles(&audit, 3);
  EXPECT(audit.shift.cleared_mg > 0 && audit.line.bagged_mg == 0);
}

// Returns a line of fresh 100 g loads, with the hoppers from `first` on jammed until that time.
static Line line_with_jams(int first, int64_t until_ms) {
  Line line = line_with_equal_loads(100000);
  for (int i = first; i < HOPPERS; i++) line.hoppers[i].jammed_until_ms = until_ms;
  return line;
}

static void expect_next_cycle_to_stop(Audit *audit, const char *ending) {
  const char *problem = audit_cycle(audit);
  EXPECT(problem != NULL && strstr(problem, ending) != NULL);
}

static void test_two_hoppers_recover_59_times_and_then_stop_the_line(void) {
  Audit audit = audit_new(line_with_jams(2, INT64_MAX), usual_limits);
  int top_ups = 0, rejects = 0;
  for (int cycle = 1; cycle <= 59; cycle++) {
    run_cycles(&audit, 1);
    top_ups += __builtin_popcountll(spy.topped_up);
    rejects += __builtin_popcountll(spy.opened);
  }
  EXPECT(top_ups == 40 && rejects == 19);
  expect_next_cycle_to_stop(&audit, "with 2 of 14 hoppers in service");
  EXPECT(spy.opened == 0 && spy.topped_up == 0 && audit.shift.missed_cycles == 60);
}

static void test_a_bag_that_fits_in_the_60th_cycle_is_packed(void) {
  Audit audit = audit_new(line_with_jams(0, 59 * CYCLE_MS), usual_limits);
  run_cycles(&audit, 60);
  EXPECT(audit.shift.bags == 1 && audit.shift.packed_mg == 500000);
  run_cycles(&audit, 60);
}

static void test_cycles_with_no_hopper_in_service_count(void) {
  Audit audit = audit_new(line_with_jams(0, 60 * CYCLE_MS), usual_limits);
  run_cycles(&audit, 59);
  expect_next_cycle_to_stop(&audit, "with 0 of 14 hoppers in service");
  EXPECT(audit.shift.cleared_mg == 0 && audit.shift.thawed_mg == 0);
}

static void test_a_line_that_is_run_again_gets_60_more_cycles(void) {
  Audit audit = audit_new(line_with_jams(0, INT64_MAX), usual_limits);
  for (int run = 1; run <= 2; run++) {
    run_cycles(&audit, 59);
    expect_next_cycle_to_stop(&audit, "with 0 of 14 hoppers in service");
  }
  EXPECT(audit.shift.missed_cycles == 120);
}

// Two hoppers come back just then, one empty and one thawed. Both count, and neither is refilled.
static void test_the_60th_miss_rejects_a_thawed_load_and_refills_nothing(void) {
  Line line = line_with_jams(0, INT64_MAX);
  set_load(&line, 3, 130000, 62000);
  set_load(&line, 8, 0, 0);
  line.hoppers[3].jammed_until_ms = line.hoppers[8].jammed_until_ms = 59 * CYCLE_MS;
  Audit audit = audit_new(line, usual_limits);
  run_cycles(&audit, 59);
  expect_next_cycle_to_stop(&audit, "with 2 of 14 hoppers in service");
  EXPECT(spy.opened == 1 << 3 && audit.shift.thawed_mg == 130000);
  EXPECT(audit.line.fed_mg == line.fed_mg);
}

// A pick that didn't return isn't a miss, and only a filled bag ends the run.
static void test_a_run_of_misses_carries_on_after_another_stop(void) {
  Audit audit = audit_new(line_with_jams(0, INT64_MAX), usual_limits);
  run_cycles(&audit, 59);
  pick_fault = no_memory;
  const char *problem = run_cycle(&audit.line, &audit.shift);
  EXPECT(problem != NULL && strcmp(problem, "the picker ran out of memory") == 0);
  pick_fault = no_fault;
  expect_next_cycle_to_stop(&audit, "nothing fitted in 60 cycles in a row");
}

// All the other hoppers are jammed for good. One more dumpling makes these two a bag.
static Line line_with_two_loads(int64_t first_waited_ms) {
  Line line = line_with_jams(2, INT64_MAX);
  set_load(&line, 0, 250000, first_waited_ms);
  set_load(&line, 1, 232000, 0);
  return line;
}

static void test_a_load_that_will_last_another_cycle_is_topped_up_on_advice(void) {
  Audit audit = audit_new(line_with_two_loads(119000), usual_limits);
  run_cycles(&audit, 1);
  EXPECT(spy.topped_up == 1 << 0 && audit.shift.missed_cycles == 1);
  EXPECT(audit.shift.advised_top_ups == 1 && audit.shift.bags_after_advice == 0);
  run_cycles(&audit, 1);
  EXPECT(spy.bagged == 3 && audit.shift.bags_after_advice == 1);
}

// Hopper 1 is topped up as the lightest, and not for a bag that hopper 0 would have to be in.
static void test_a_load_that_is_about_to_thaw_is_left_out_of_the_advice(int64_t waited_ms) {
  Audit audit = audit_new(line_with_two_loads(waited_ms), usual_limits);
  run_cycles(&audit, 1);
  EXPECT(spy.topped_up == 1 << 1 && audit.shift.advised_top_ups == 0);
}

static void test_a_third_miss_rejects_nothing_if_a_top_up_helps(void) {
  Line line = line_with_two_loads(0);
  line.hoppers[0].jammed_until_ms = line.hoppers[1].jammed_until_ms = 2 * CYCLE_MS;
  Audit audit = audit_new(line, usual_limits);
  run_cycles(&audit, 3);
  EXPECT(spy.topped_up == 1 << 0 && spy.opened == 0 && audit.shift.advised_top_ups == 1);
}

#define ANY_OF(values) values[rand() % (sizeof values / sizeof *values)]

// A real shift seldom has ties, many jams or a long run of misses. So few values make them common.
static void test_odd_rings(void) {
  static const int32_t weights_mg[] = {0, 100000, 100099, 250000, 255000, 400000, 510099, 510100};
  static const int64_t waits_ms[] = {0, 1000, 1001, 119000, 120000, 120001, INT64_C(1) << 32};
  static const int32_t slacks_mg[] = {0, 5000, 10000, 500000};
  for (uint64_t seed = 0; seed < 5000; seed++) {
    Line line = line_new(seed, three_to_six);
    line.now_ms = INT64_C(5) << 30;  // Two months, which doesn't fit in 32 bits.
    for (int i = 0; i < HOPPERS; i++) {
      int32_t weight_mg = ANY_OF(weights_mg);
      set_load(&line, i, weight_mg, ANY_OF(waits_ms));
      bool is_jammed = (uint64_t)rand() % 4 < seed % 5;
      if (is_jammed) line.hoppers[i].jammed_until_ms = line.now_ms + 1 + rand() % 8 * 999;
    }
    Audit audit = audit_new(line, (dumplings_BagLimits){500000, 500000 + ANY_OF(slacks_mg)});
    run_cycles(&audit, 8);
  }
}

// Jams end around the 60th cycle, or never, and loads thaw around then. This counts the cycles
// since food last fell into a bag, and so doesn't rely on anyone's idea of a miss.
static void test_long_runs_without_a_bag(void) {
  static const int32_t weights_mg[] = {0, 100000, 250000, 500000, 600000};
  static const int64_t waits_ms[] = {0, 61000, 62000, 120001};
  static const int jammed_cycles[] = {1, 30, 58, 59, 60, 61, 118, 1000};
  static const dumplings_BagLimits limits[] = {{500000, 510000}, {500000, 500000}, {10000, 12000}};
  uint64_t stopped_with = 0;  // Bit n says that a line stopped with n hoppers in service.
  int last_moment_bags = 0, stops_with_thawing = 0;
  for (uint64_t seed = 0; seed < 600; seed++) {
    Line line = line_new(seed, three_to_six);
    for (int i = 0; i < HOPPERS; i++) {
      int32_t weight_mg = ANY_OF(weights_mg);
      set_load(&line, i, weight_mg, ANY_OF(waits_ms));
      if ((uint64_t)rand() % 14 >= seed % 15) continue;
      line.hoppers[i].jammed_until_ms = (seed % 2 ? ANY_OF(jammed_cycles) : 1000) * CYCLE_MS;
    }

    Audit audit = audit_new(line, ANY_OF(limits));
    for (int cycle = 0, without_a_bag = 0; cycle < 200; cycle++) {
      bool has_stopped = audit_cycle(&audit) != NULL;
      if (spy.bagged != 0 && without_a_bag == 59) last_moment_bags++;
      without_a_bag = spy.bagged != 0 ? 0 : without_a_bag + 1;
      EXPECT(has_stopped == (without_a_bag == 60));
      if (!has_stopped) continue;

      without_a_bag = 0;
      int in_service = 0;
      for (int i = 0; i < HOPPERS; i++) in_service += line_is_in_service(&audit.line, i);
      stopped_with |= UINT64_C(1) << in_service;
      stops_with_thawing += spy.opened != 0;
    }
  }

  // The draws reached the cases that they're for.
  EXPECT(stopped_with == (1 << (HOPPERS + 1)) - 1);
  EXPECT(last_moment_bags > 0 && stops_with_thawing > 0);
}

// Returns why the line stopped, which it has to do with its gates shut and nothing booked.
static const char *expect_stop(Line line, dumplings_BagLimits limits) {
  Shift shift = {.limits = limits};
  spy = (Spy){0};
  const char *problem = run_cycle(&line, &shift);
  EXPECT(problem != NULL);
  EXPECT(spy.opened == 0 && spy.topped_up == 0 && spy.blocks_held == 0);
  EXPECT(memcmp(&shift, &(Shift){.limits = limits}, sizeof shift) == 0);
  return problem;
}

// Thawed loads are rejected before the pick, so a cycle that stops may already have done that.
static void test_a_cycle_that_stops_keeps_thawed_loads_out_of_the_bag(void) {
  Line line = line_with_equal_loads(100000);
  set_load(&line, 3, 130000, 120001);
  Shift shift = {.limits = {.label_mg = 500000, .max_mg = 499999}};
  spy = (Spy){0};
  EXPECT(run_cycle(&line, &shift) != NULL);
  EXPECT(spy.opened == 1 << 3 && shift.thawed_mg == 130000 && line.bagged_mg == 0);
}

static void test_bad_limits_stop_the_line(void) {
  Line line = line_new(1, three_to_six);
  line_refill(&line);
  dumplings_BagLimits limits = {.label_mg = 500000, .max_mg = 499999};
  EXPECT(strstr(expect_stop(line, limits), "label weight") != NULL);
}

// That includes every refusal that a later library could add.
static void test_each_refusal_stops_the_line_with_its_own_reason(void) {
  for (int refusal = 0; refusal <= UINT8_MAX; refusal++) {
    if (refusal == dumplings_NoBag_nothing_fits) continue;
    dumplings_BagOrNoBag answer = {.kind = dumplings_BagOrNoBag_failed, .failed = refusal};
    pick_fault = (Fault){.status = dumplings_RETURNED, .leftovers.pick = answer};
    const char *problem = expect_stop(line_with_equal_loads(100000), usual_limits);
    EXPECT((strstr(problem, "label weight") != NULL) == (refusal == dumplings_NoBag_bad_limits));
    EXPECT((strstr(problem, "too many") != NULL) == (refusal == dumplings_NoBag_too_many_hoppers));
  }
  pick_fault = no_fault;
}

// Whatever lies in the answer, even a bag that would have been right, it isn't acted on. With no
// `reason`, the library's own is expected, since only that can say what a panic was about.
static void test_a_pick_that_stops_stops_the_line(dumplings_TryStatus status, const char *reason) {
  const dumplings_BagOrNoBag leftovers[] = {
    {.kind = dumplings_BagOrNoBag_ok, .ok = {.gates = 0x1f}},
    {.kind = dumplings_BagOrNoBag_failed, .failed = dumplings_NoBag_nothing_fits},
  };
  Line line = line_with_equal_loads(100000);
  for (int i = 0; i < 2; i++) {
    pick_fault = (Fault){.status = status, .leftovers.pick = leftovers[i]};
    const char *problem = expect_stop(line, usual_limits);
    EXPECT(*problem != '\0' && strcmp(problem, reason ? reason : dumplings_stopped()) == 0);
  }

  // With its memory back, the line can start again.
  pick_fault = no_fault;
  Audit audit = audit_new(line, usual_limits);
  audit_cycle(&audit);
  EXPECT(audit.shift.bags == 1);
}

// Returns why the line stopped, when this fault spoiled the advice for that miss in a row. The miss
// has to be booked, and a thawed load rejected. Nothing else may change, though hopper 2 is empty.
static const char *expect_advice_to_stop(Fault fault, int miss) {
  Line line = line_with_two_loads(0);
  set_load(&line, 2, 0, 0);
  set_load(&line, 3, 130000, 120001);
  line.hoppers[2].jammed_until_ms = line.hoppers[3].jammed_until_ms = 0;
  Line before = line;
  Shift shift = {.limits = usual_limits, .missed_cycles = 100, .misses_in_a_row = miss - 1};

  spy = (Spy){0};
  advice_fault = fault;
  const char *problem = run_cycle(&line, &shift);
  advice_fault = no_fault;
  EXPECT(problem != NULL && *problem != '\0');
  EXPECT(spy.opened == 1 << 3 && spy.bagged == 0 && spy.topped_up == 0 && spy.blocks_held == 0);
  EXPECT(line.fed_mg == before.fed_mg && line.now_ms == before.now_ms);
  EXPECT(shift.missed_cycles == 101 && shift.misses_in_a_row == miss);
  EXPECT(shift.thawed_mg == 130000 && shift.cleared_mg == 0 && shift.bags == 0);
  EXPECT(shift.advised_top_ups == 0 && !shift.was_just_advised);
  return problem;
}

// As with a pick, nothing that lies in the answer is acted on.
static void test_advice_that_stops_stops_the_line(dumplings_TryStatus status, const char *reason) {
  const dumplings_TopUpOrNoTopUp leftovers[] = {
    {.kind = dumplings_TopUpOrNoTopUp_ok, .ok = {.hopper = 0, .score = 9}},
    {.kind = dumplings_TopUpOrNoTopUp_failed, .failed = dumplings_NoTopUp_nothing_helps},
  };
  for (int miss = 1; miss <= 59; miss++) {
    for (int i = 0; i < 2; i++) {
      Fault fault = {.status = status, .leftovers.advice = leftovers[i]};
      const char *problem = expect_advice_to_stop(fault, miss);
      EXPECT(strcmp(problem, reason ? reason : dumplings_stopped()) == 0);
    }
  }
}

// That includes every answer that a later library could add.
static void test_any_other_advice_stops_the_line_with_its_own_reason(int miss) {
  for (int why = 0; why <= UINT8_MAX; why++) {
    if (why == dumplings_NoTopUp_nothing_helps) continue;
    dumplings_TopUpOrNoTopUp answer = {.kind = dumplings_TopUpOrNoTopUp_failed, .failed = why};
    Fault fault = {.status = dumplings_RETURNED, .leftovers.advice = answer};
    const char *problem = expect_advice_to_stop(fault, miss);
    EXPECT(strstr(problem, "advice") != NULL);
    EXPECT((strstr(problem, "a bag fits") != NULL) == (why == dumplings_NoTopUp_already_fits));
    EXPECT((strstr(problem, "label weight") != NULL) == (why == dumplings_NoTopUp_bad_limits));
    EXPECT((strstr(problem, "too many") != NULL) == (why == dumplings_NoTopUp_too_many_hoppers));
    EXPECT((strstr(problem, "sample") != NULL) == (why == dumplings_NoTopUp_bad_samples));
  }
}

// The 59th miss stops the line for its advice. The next is still the 60th, which asks for none.
static void test_a_run_of_misses_carries_on_after_the_advice_stops(void) {
  Audit audit = audit_new(line_with_jams(0, INT64_MAX), usual_limits);
  run_cycles(&audit, 58);
  advice_fault = no_memory;
  EXPECT(strstr(run_cycle(&audit.line, &audit.shift), "advice") != NULL);
  EXPECT(strstr(run_cycle(&audit.line, &audit.shift), "nothing fitted in 60 cycles") != NULL);
  EXPECT(audit.shift.missed_cycles == 60);
  advice_fault = no_fault;
}

static void test_a_bag_after_a_stop_did_not_follow_the_advice(void) {
  Audit audit = audit_new(line_with_two_loads(0), usual_limits);
  run_cycles(&audit, 1);
  pick_fault = no_memory;
  EXPECT(run_cycle(&audit.line, &audit.shift) != NULL);
  pick_fault = no_fault;
  EXPECT(run_cycle(&audit.line, &audit.shift) == NULL && audit.shift.bags == 1);
  EXPECT(audit.shift.advised_top_ups == 1 && audit.shift.bags_after_advice == 0);
}

// Earlier hours don't count, whether they were thrifty or wasteful.
static void test_an_hour_may_waste_a_twentieth_and_no_more(int64_t thawed_mg, int64_t cleared_mg) {
  const int64_t much_mg = INT64_C(1) << 50;
  const Shift earlier[] = {
    {.packed_mg = 0}, {.packed_mg = much_mg}, {.thawed_mg = much_mg}, {.cleared_mg = much_mg}};
  for (size_t i = 0; i < sizeof earlier / sizeof *earlier; i++) {
    for (int spare_mg = -21; spare_mg <= 21; spare_mg++) {
      Shift shift = earlier[i];
      shift.thawed_mg += thawed_mg;
      shift.cleared_mg += cleared_mg;
      shift.packed_mg += 20 * (thawed_mg + cleared_mg) + spare_mg;
      EXPECT((check_waste(2, &earlier[i], &shift) != NULL) == (spare_mg < 0));
    }
  }
}

static void test_advice(void) {
  test_a_load_that_will_last_another_cycle_is_topped_up_on_advice();
  test_a_load_that_is_about_to_thaw_is_left_out_of_the_advice(119001);
  test_a_load_that_is_about_to_thaw_is_left_out_of_the_advice(120000);
  test_a_third_miss_rejects_nothing_if_a_top_up_helps();
  test_advice_that_stops_stops_the_line(dumplings_OUT_OF_MEMORY,
                                        "the top-up advice ran out of memory");
  test_advice_that_stops_stops_the_line(dumplings_OUT_OF_STACK,
                                        "the top-up advice ran out of stack");
  test_advice_that_stops_stops_the_line(dumplings_PANICKED, NULL);
  test_any_other_advice_stops_the_line_with_its_own_reason(1);
  test_any_other_advice_stops_the_line_with_its_own_reason(3);
  test_a_run_of_misses_carries_on_after_the_advice_stops();
  test_a_bag_after_a_stop_did_not_follow_the_advice();
}

int main(void) {
  if (!IS_BLIND) test_advice();
  test_any_hopper_can_make_the_best_bag();
  test_the_oldest_load_goes_first_from_any_hopper();
  test_a_top_up_gets_the_line_going();
  test_two_misses_top_up_the_lightest_and_the_third_rejects_the_oldest();
  test_overfull_hoppers_are_cleared();
  test_a_load_may_wait_two_minutes_and_no_longer();
  test_a_top_up_does_not_make_a_load_fresh();
  test_loads_that_thawed_in_a_jam_are_not_packed();
  test_a_load_thaws_in_a_jam_while_the_line_packs();
  test_an_empty_hopper_has_nothing_to_thaw();
  test_a_thawed_load_stays_out_of_the_bag();
  test_nothing_reaches_the_bag_while_nothing_fits();
  test_two_hoppers_recover_59_times_and_then_stop_the_line();
  test_a_bag_that_fits_in_the_60th_cycle_is_packed();
  test_cycles_with_no_hopper_in_service_count();
  test_a_line_that_is_run_again_gets_60_more_cycles();
  test_the_60th_miss_rejects_a_thawed_load_and_refills_nothing();
  test_a_run_of_misses_carries_on_after_another_stop();
  test_odd_rings();
  test_long_runs_without_a_bag();
  test_a_cycle_that_stops_keeps_thawed_loads_out_of_the_bag();
  test_bad_limits_stop_the_line();
  test_each_refusal_stops_the_line_with_its_own_reason();
  test_a_pick_that_stops_stops_the_line(dumplings_OUT_OF_MEMORY, "the picker ran out of memory");
  test_a_pick_that_stops_stops_the_line(dumplings_OUT_OF_STACK, "the picker ran out of stack");
  test_a_pick_that_stops_stops_the_line(dumplings_PANICKED, NULL);
  test_an_hour_may_waste_a_twentieth_and_no_more(1000001, 0);
  test_an_hour_may_waste_a_twentieth_and_no_more(0, 1000001);
  test_an_hour_may_waste_a_twentieth_and_no_more(INT64_C(3) << 31, INT64_C(5) << 31);
  test_the_default_portions_of_every_label();
  test_refills_span_the_portions((Portions){1, 1});
  test_refills_span_the_portions((Portions){2, 5});
  test_refills_span_the_portions((Portions){1, 100});
  test_refills_span_the_portions((Portions){999, 1000});
  test_whole_shifts(usual_limits, three_to_six);
  test_whole_shifts((dumplings_BagLimits){.label_mg = 250000, .max_mg = 275000}, (Portions){2, 4});
  test_whole_shifts((dumplings_BagLimits){.label_mg = 5000000, .max_mg = 5025000},
                    (Portions){26, 52});
  test_a_whole_shift_that_keeps_stopping(5000, 5000, 2, (Portions){26, 52});
  test_a_whole_shift_that_keeps_stopping(250, 255, 3, (Portions){2, 4});
  test_a_whole_shift_that_keeps_stopping(10, 12, 1, (Portions){1, 2});
  test_a_whole_shift_that_keeps_stopping(2147483, 2147483, 5, (Portions){10738, 21476});
}
