// Tests that the line stops when a pick is refused, or doesn't return.
#include "helpers.h"

// Returns why the line stopped, which it has to do with its gates shut and nothing booked.
static const char *expect_stop(Line line, dumplings_BagLimits limits) {
  Controller controller = {.limits = limits};
  spy = (Spy){0};
  const char *problem = run_cycle(&line, &controller);
  EXPECT(problem != NULL);
  EXPECT(spy.opened == 0 && spy.topped_up == 0 && spy.blocks_held == 0);
  EXPECT(memcmp(&controller, &(Controller){.limits = limits}, sizeof controller) == 0);
  return problem;
}

static void test_bad_limits_stop_the_line(void) {
  Line line = line_new(1, three_to_six);
  line_refill(&line);
  dumplings_BagLimits limits = {.label_mg = 500000, .max_mg = 499999};
  EXPECT(strstr(expect_stop(line, limits), "label weight") != NULL);
}

// That includes every refusal that a later library could add.
static void test_each_refusal_stops_the_line_with_its_own_reason(void) {
  for (int refusal = 0; refusal <= UINT8_MAX; refusal++) {
    if (refusal == dumplings_NoBag_nothing_fits) continue;
    dumplings_BagOrNoBag answer = {.kind = dumplings_BagOrNoBag_failed, .failed = refusal};
    pick_fault = (Fault){.status = dumplings_RETURNED, .leftovers.pick = answer};
    const char *problem = expect_stop(line_with_equal_loads(100000), usual_limits);
    EXPECT((strstr(problem, "label weight") != NULL) == (refusal == dumplings_NoBag_bad_limits));
    EXPECT((strstr(problem, "too many") != NULL) == (refusal == dumplings_NoBag_too_many_hoppers));
  }
  pick_fault = no_fault;
}

// Whatever lies in the answer, even a bag that would have been right, it isn't acted on. With no
// `reason`, the library's own is expected, since only that can say what a panic was about.
static void test_a_pick_that_stops_stops_the_line(dumplings_TryStatus status, const char *reason) {
  const dumplings_BagOrNoBag leftovers[] = {
    {.kind = dumplings_BagOrNoBag_ok, .ok = {.gates = 0x1f}},
    {.kind = dumplings_BagOrNoBag_failed, .failed = dumplings_NoBag_nothing_fits},
  };
  Line line = line_with_equal_loads(100000);
  for (int i = 0; i < 2; i++) {
    pick_fault = (Fault){.status = status, .leftovers.pick = leftovers[i]};
    const char *problem = expect_stop(line, usual_limits);
    EXPECT(*problem != '\0' && strcmp(problem, reason ? reason : dumplings_stopped()) == 0);
  }

  // With its memory back, the line can start again.
  pick_fault = no_fault;
  Audit audit = audit_new(line, usual_limits);
  audit_cycle(&audit);
  EXPECT(audit.controller.totals.bags == 1);
}

int main(void) {
  test_bad_limits_stop_the_line();
  test_each_refusal_stops_the_line_with_its_own_reason();
  test_a_pick_that_stops_stops_the_line(dumplings_OUT_OF_MEMORY, "the picker ran out of memory");
  test_a_pick_that_stops_stops_the_line(dumplings_OUT_OF_STACK, "the picker ran out of stack");
  test_a_pick_that_stops_stops_the_line(dumplings_PANICKED, NULL);
}
