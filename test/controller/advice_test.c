// Tests how the controller follows advice, and stops when it gets none that it can use.
#include "helpers.h"

// All the other hoppers are jammed for good. One more dumpling makes these two a bag.
static Line line_with_two_loads(int64_t first_waited_ms) {
  Line line = line_with_jams(2, INT64_MAX);
  set_load(&line, 0, 250000, first_waited_ms);
  set_load(&line, 1, 232000, 0);
  return line;
}

static void test_a_load_that_will_last_another_cycle_is_topped_up_on_advice(void) {
  Audit audit = audit_new(line_with_two_loads(119000), usual_limits);
  run_cycles(&audit, 1);
  EXPECT(spy.topped_up == 1 << 0 && audit.controller.totals.missed_cycles == 1);
  EXPECT(audit.controller.totals.advised_top_ups == 1);
  EXPECT(audit.controller.totals.bags_after_advice == 0);
  run_cycles(&audit, 1);
  EXPECT(spy.bagged == 3 && audit.controller.totals.bags_after_advice == 1);
}

// Hopper 1 is topped up as the lightest, and not for a bag that hopper 0 would have to be in.
static void test_a_load_that_is_about_to_thaw_is_left_out_of_the_advice(int64_t waited_ms) {
  Audit audit = audit_new(line_with_two_loads(waited_ms), usual_limits);
  run_cycles(&audit, 1);
  EXPECT(spy.topped_up == 1 << 1 && audit.controller.totals.advised_top_ups == 0);
}

static void test_a_third_miss_rejects_nothing_if_a_top_up_helps(void) {
  Line line = line_with_two_loads(0);
  line.hoppers[0].jammed_until_ms = line.hoppers[1].jammed_until_ms = 2 * CYCLE_MS;
  Audit audit = audit_new(line, usual_limits);
  run_cycles(&audit, 3);
  EXPECT(spy.topped_up == 1 << 0 && spy.opened == 0);
  EXPECT(audit.controller.totals.advised_top_ups == 1);
}

// Returns why the line stopped, when this fault spoiled the advice for that miss in a row. The miss
// has to be booked, and a thawed load rejected. Nothing else may change, though hopper 2 is empty.
static const char *expect_advice_to_stop(Fault fault, int miss) {
  Line line = line_with_two_loads(0);
  set_load(&line, 2, 0, 0);
  set_load(&line, 3, 130000, 120001);
  line.hoppers[2].jammed_until_ms = line.hoppers[3].jammed_until_ms = 0;
  Line before = line;
  Controller controller = {
    .limits = usual_limits, .totals.missed_cycles = 100, .misses_in_a_row = miss - 1};

  spy = (Spy){0};
  advice_fault = fault;
  const char *problem = run_cycle(&line, &controller);
  advice_fault = no_fault;
  EXPECT(problem != NULL && *problem != '\0');
  EXPECT(spy.opened == 1 << 3 && spy.bagged == 0 && spy.topped_up == 0 && spy.blocks_held == 0);
  EXPECT(line.fed_mg == before.fed_mg && line.now_ms == before.now_ms);
  EXPECT(controller.totals.missed_cycles == 101 && controller.misses_in_a_row == miss);
  EXPECT(controller.totals.rejected_thawed_mg == 130000);
  EXPECT(controller.totals.rejected_in_recovery_mg == 0 && controller.totals.bags == 0);
  EXPECT(controller.totals.advised_top_ups == 0 && !controller.was_just_advised);
  return problem;
}

// As with a pick, nothing that lies in the answer is acted on.
static void test_advice_that_stops_stops_the_line(dumplings_TryStatus status, const char *reason) {
  const dumplings_TopUpOrNoTopUp leftovers[] = {
    {.kind = dumplings_TopUpOrNoTopUp_ok, .ok = {.hopper = 0, .score = 9}},
    {.kind = dumplings_TopUpOrNoTopUp_failed, .failed = dumplings_NoTopUp_nothing_helps},
  };
  for (int miss = 1; miss <= 59; miss++) {
    for (int i = 0; i < 2; i++) {
      Fault fault = {.status = status, .leftovers.advice = leftovers[i]};
      const char *problem = expect_advice_to_stop(fault, miss);
      EXPECT(strcmp(problem, reason ? reason : dumplings_stopped()) == 0);
    }
  }
}

// That includes every answer that a later library could add.
static void test_any_other_advice_stops_the_line_with_its_own_reason(int miss) {
  for (int why = 0; why <= UINT8_MAX; why++) {
    if (why == dumplings_NoTopUp_nothing_helps) continue;
    dumplings_TopUpOrNoTopUp answer = {.kind = dumplings_TopUpOrNoTopUp_failed, .failed = why};
    Fault fault = {.status = dumplings_RETURNED, .leftovers.advice = answer};
    const char *problem = expect_advice_to_stop(fault, miss);
    EXPECT(strstr(problem, "advice") != NULL);
    EXPECT((strstr(problem, "a bag fits") != NULL) == (why == dumplings_NoTopUp_already_fits));
    EXPECT((strstr(problem, "label weight") != NULL) == (why == dumplings_NoTopUp_bad_limits));
    EXPECT((strstr(problem, "too many") != NULL) == (why == dumplings_NoTopUp_too_many_hoppers));
    EXPECT((strstr(problem, "sample") != NULL) == (why == dumplings_NoTopUp_bad_samples));
  }
}

// The 59th miss stops the line for its advice. The next is still the 60th, which asks for none.
static void test_a_run_of_misses_carries_on_after_the_advice_stops(void) {
  Audit audit = audit_new(line_with_jams(0, INT64_MAX), usual_limits);
  run_cycles(&audit, 58);
  advice_fault = no_memory;
  EXPECT(strstr(run_cycle(&audit.line, &audit.controller), "advice") != NULL);
  EXPECT(strstr(run_cycle(&audit.line, &audit.controller), "nothing fitted in 60 cycles") != NULL);
  EXPECT(audit.controller.totals.missed_cycles == 60);
  advice_fault = no_fault;
}

static void test_a_bag_after_a_stop_did_not_follow_the_advice(void) {
  Audit audit = audit_new(line_with_two_loads(0), usual_limits);
  run_cycles(&audit, 1);
  pick_fault = no_memory;
  EXPECT(run_cycle(&audit.line, &audit.controller) != NULL);
  pick_fault = no_fault;
  EXPECT(run_cycle(&audit.line, &audit.controller) == NULL && audit.controller.totals.bags == 1);
  EXPECT(audit.controller.totals.advised_top_ups == 1);
  EXPECT(audit.controller.totals.bags_after_advice == 0);
}

int main(void) {
  test_a_load_that_will_last_another_cycle_is_topped_up_on_advice();
  test_a_load_that_is_about_to_thaw_is_left_out_of_the_advice(119001);
  test_a_load_that_is_about_to_thaw_is_left_out_of_the_advice(120000);
  test_a_third_miss_rejects_nothing_if_a_top_up_helps();
  test_advice_that_stops_stops_the_line(dumplings_OUT_OF_MEMORY,
                                        "the top-up advice ran out of memory");
  test_advice_that_stops_stops_the_line(dumplings_OUT_OF_STACK,
                                        "the top-up advice ran out of stack");
  test_advice_that_stops_stops_the_line(dumplings_PANICKED, NULL);
  test_any_other_advice_stops_the_line_with_its_own_reason(1);
  test_any_other_advice_stops_the_line_with_its_own_reason(3);
  test_a_run_of_misses_carries_on_after_the_advice_stops();
  test_a_bag_after_a_stop_did_not_follow_the_advice();
}
