#include "controller.h"
#include <stdio.h>

// What the next dumpling might weigh.
static const int32_t samples_mg[] = {20000, 20500, 21000, 21500, 22000, 22500, 23000, 23500, 24000};

static int64_t waited_ms(const Line *line, int index) {
  return line->now_ms - line->hoppers[index].filled_at_ms;
}

// Waiting only settles ties, so an awkward load could otherwise sit until it had thawed, and then
// be packed. So could one in a hopper that's been jammed.
static void reject_thawed(Line *line, Totals *totals) {
  for (int i = 0; i < HOPPERS; i++) {
    if (!line_is_in_service(line, i) || line_read_scale(line, i) <= 0) continue;
    if (waited_ms(line, i) > THAWED_AFTER_MS) {
      totals->rejected_thawed_mg += line_open_gate(line, i, INTO_REJECT_CHUTE);
    }
  }
}

static void read_ring(const Line *line, dumplings_Hopper ring[HOPPERS]) {
  for (int i = 0; i < HOPPERS; i++) {
    ring[i] = (dumplings_Hopper){
      .weight_mg = line_read_scale(line, i),
      .waited_ms = (uint32_t)waited_ms(line, i),
      .is_in_service = line_is_in_service(line, i),
    };
  }
}

// The library is called in its `try` form, which reports a lack of memory where the plain one would
// abort the controller. Returns NULL if such a call returned, or else why the line has to stop.
static const char *check_status(dumplings_TryStatus status, const char *if_out_of_memory,
                                const char *if_out_of_stack) {
  switch (status) {
    case dumplings_RETURNED: return NULL;
    case dumplings_OUT_OF_MEMORY: return if_out_of_memory;
    case dumplings_OUT_OF_STACK: return if_out_of_stack;
    default: return dumplings_stopped();
  }
}

// Returns NULL if the answer is a bag or that nothing fits, and otherwise why the line has to stop.
static const char *ask_for_bag(const dumplings_Hopper ring[HOPPERS],
                               const dumplings_BagLimits *limits, dumplings_BagOrNoBag *answer) {
  dumplings_Heap heap = {0};
  dumplings_TryStatus status =
    dumplings_try_pick(&heap, (dumplings_HopperSlice){ring, HOPPERS}, limits, answer);
  dumplings_free_heap(&heap);
  const char *problem =
    check_status(status, "the picker ran out of memory", "the picker ran out of stack");
  if (problem != NULL || answer->kind == dumplings_BagOrNoBag_ok) return problem;

  switch (answer->failed) {
    case dumplings_NoBag_nothing_fits:
      return NULL;
    case dumplings_NoBag_bad_limits:
      return "the label weight has to be above zero, and no more than the maximum";
    case dumplings_NoBag_too_many_hoppers:
      return "the ring has too many hoppers";
    default:
      return "the picker refused, for a reason that this controller doesn't know";
  }
}

// Returns NULL if the answer is a hopper or that no top-up helps, and otherwise why the line has to
// stop.
static const char *ask_for_advice(const dumplings_Hopper ring[HOPPERS],
                                  const dumplings_BagLimits *limits,
                                  dumplings_TopUpOrNoTopUp *answer) {
  dumplings_Heap heap = {0};
  dumplings_I32Slice samples = {samples_mg, sizeof samples_mg / sizeof *samples_mg};
  dumplings_TryStatus status =
    dumplings_try_advise(&heap, (dumplings_HopperSlice){ring, HOPPERS}, limits, samples, answer);
  dumplings_free_heap(&heap);
  const char *problem = check_status(status, "the top-up advice ran out of memory",
                                     "the top-up advice ran out of stack");
  if (problem != NULL || answer->kind == dumplings_TopUpOrNoTopUp_ok) return problem;

  switch (answer->failed) {
    case dumplings_NoTopUp_nothing_helps:
      return NULL;
    case dumplings_NoTopUp_already_fits:
      return "the top-up advice says that a bag fits, but the picker found none";
    case dumplings_NoTopUp_bad_limits:
      return "the top-up advice refused the label weight and the maximum";
    case dumplings_NoTopUp_too_many_hoppers:
      return "the top-up advice refused the ring for having too many hoppers";
    case dumplings_NoTopUp_bad_samples:
      return "the top-up advice refused the sample weights";
    default:
      return "the top-up advice refused, for a reason that this controller doesn't know";
  }
}

static void fill_bag(Line *line, Controller *controller, dumplings_Bag bag) {
  for (int i = 0; i < HOPPERS; i++) {
    if (bag.gates >> i & 1) controller->totals.packed_mg += line_open_gate(line, i, INTO_BAG);
  }
  controller->totals.bags++;
  controller->totals.expected_excess_mg += bag.excess_mg;
  controller->misses_in_a_row = 0;
}

// The same loads would never fit, so something has to change. One more dumpling loses no food, so
// that's tried first, and a load is only rejected once that has failed.
static void recover_blindly(Line *line, Controller *controller,
                            const dumplings_Hopper ring[HOPPERS]) {
  int lightest = -1, oldest = -1;
  for (int i = 0; i < HOPPERS; i++) {
    if (!ring[i].is_in_service || ring[i].weight_mg <= 0) continue;
    if (lightest < 0 || ring[i].weight_mg < ring[lightest].weight_mg) lightest = i;
    if (oldest < 0 || ring[i].waited_ms > ring[oldest].waited_ms) oldest = i;
  }
  if (lightest < 0) return;

  if (controller->misses_in_a_row % MISSES_BEFORE_REJECTING == 0) {
    controller->totals.rejected_in_recovery_mg += line_open_gate(line, oldest, INTO_REJECT_CHUTE);
  } else {
    line_drop_dumpling(line, lightest);
  }
}

// Changes the ring after a miss, so that something may fit. Returns NULL, or why the line has to
// stop.
static const char *recover(Line *line, Controller *controller,
                           const dumplings_Hopper ring[HOPPERS]) {
  // The bag would be filled in the next cycle, so a load that will have thawed by then is no use.
  dumplings_Hopper lasting[HOPPERS];
  for (int i = 0; i < HOPPERS; i++) {
    lasting[i] = ring[i];
    if (ring[i].waited_ms > THAWED_AFTER_MS - CYCLE_MS) lasting[i].is_in_service = false;
  }

  dumplings_TopUpOrNoTopUp advice;
  const char *problem = ask_for_advice(lasting, &controller->limits, &advice);
  if (problem != NULL) return problem;

  if (advice.kind == dumplings_TopUpOrNoTopUp_ok) {
    line_drop_dumpling(line, advice.ok.hopper);
    controller->totals.advised_top_ups++;
    controller->was_just_advised = true;
  } else {
    recover_blindly(line, controller, ring);
  }
  return NULL;
}

// The settings are wrong, the loads are all alike or the machine needs attention, and more recovery
// would only reject more. Returns the reason to stop. If the line is started again, it gets a whole
// new run of misses.
static const char *give_up(Controller *controller, const dumplings_Hopper ring[HOPPERS]) {
  controller->misses_in_a_row = 0;

  int in_service = 0;
  for (int i = 0; i < HOPPERS; i++) in_service += ring[i].is_in_service;
  snprintf(controller->stop_reason, sizeof controller->stop_reason,
           "nothing fitted in %d cycles in a row, with %d of %d hoppers in service",
           MISSES_BEFORE_STOPPING, in_service, HOPPERS);
  return controller->stop_reason;
}

// Books a cycle in which nothing fits, and then recovers or gives up. Returns NULL, or why the line
// has to stop.
static const char *handle_miss(Line *line, Controller *controller,
                               const dumplings_Hopper ring[HOPPERS]) {
  controller->totals.missed_cycles++;
  controller->misses_in_a_row++;
  if (controller->misses_in_a_row >= MISSES_BEFORE_STOPPING) return give_up(controller, ring);
  return recover(line, controller, ring);
}

const char *run_cycle(Line *line, Controller *controller) {
  bool follows_advice = controller->was_just_advised;
  controller->was_just_advised = false;

  reject_thawed(line, &controller->totals);
  dumplings_Hopper ring[HOPPERS];
  read_ring(line, ring);

  dumplings_BagOrNoBag answer;
  const char *problem = ask_for_bag(ring, &controller->limits, &answer);
  if (problem != NULL) return problem;

  if (answer.kind == dumplings_BagOrNoBag_ok) {
    fill_bag(line, controller, answer.ok);
    if (follows_advice) controller->totals.bags_after_advice++;
  } else {
    problem = handle_miss(line, controller, ring);
    if (problem != NULL) return problem;
  }

  line_refill(line);
  line_wait_for_next_cycle(line);
  return NULL;
}

static int64_t all_rejected_mg(const Totals *totals) {
  return totals->rejected_thawed_mg + totals->rejected_in_recovery_mg;
}

const char *check_waste(int hour, const Totals *before, Controller *controller) {
  int64_t rejected_mg = all_rejected_mg(&controller->totals) - all_rejected_mg(before);
  int64_t packed_mg = controller->totals.packed_mg - before->packed_mg;
  if (rejected_mg * PACKED_PER_REJECTED <= packed_mg) return NULL;

  snprintf(controller->stop_reason, sizeof controller->stop_reason,
           "in hour %d it rejected %.1f kg to pack %.1f kg", hour, rejected_mg / 1e6,
           packed_mg / 1e6);
  return controller->stop_reason;
}
