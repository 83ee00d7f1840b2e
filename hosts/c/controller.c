#include "controller.h"
#include <stdio.h>

// What the next dumpling might weigh.
static const int32_t samples_mg[] = {20000, 20500, 21000, 21500, 22000, 22500, 23000, 23500, 24000};

static int64_t waited_ms(const Line *line, int index) {
  return line->now_ms - line->hoppers[index].filled_at_ms;
}

// Waiting only settles ties, so an awkward load could otherwise sit until it had thawed, and then
// be packed. So could one in a hopper that's been jammed.
static void reject_thawed(Line *line, Shift *shift) {
  for (int i = 0; i < HOPPERS; i++) {
    if (!line_is_in_service(line, i) || line_read_scale(line, i) <= 0) continue;
    if (waited_ms(line, i) > THAWED_AFTER_MS) {
      shift->thawed_mg += line_open_gate(line, i, INTO_REJECT_CHUTE);
    }
  }
}

static void read_ring(const Line *line, dumplings_Hopper ring[HOPPERS]) {
  for (int i = 0; i < HOPPERS; i++) {
    ring[i] = (dumplings_Hopper){
      .weight_mg = line_read_scale(line, i),
      .waited_ms = (uint32_t)waited_ms(line, i),
      .is_in_service = line_is_in_service(line, i),
    };
  }
}

static void fill_bag(Line *line, Shift *shift, dumplings_Bag bag) {
  for (int i = 0; i < HOPPERS; i++) {
    if (bag.gates >> i & 1) shift->packed_mg += line_open_gate(line, i, INTO_BAG);
  }
  shift->bags++;
  shift->expected_excess_mg += bag.excess_mg;
  shift->misses_in_a_row = 0;
}

// The same loads would never fit, so something has to change. One more dumpling wastes nothing, so
// that's tried first, and a load is only rejected once that has failed.
static void recover_blindly(Line *line, Shift *shift, const dumplings_Hopper ring[HOPPERS]) {
  int lightest = -1, oldest = -1;
  for (int i = 0; i < HOPPERS; i++) {
    if (!ring[i].is_in_service || ring[i].weight_mg <= 0) continue;
    if (lightest < 0 || ring[i].weight_mg < ring[lightest].weight_mg) lightest = i;
    if (oldest < 0 || ring[i].waited_ms > ring[oldest].waited_ms) oldest = i;
  }
  if (lightest < 0) return;

  if (shift->misses_in_a_row % MISSES_BEFORE_REJECTING == 0) {
    shift->cleared_mg += line_open_gate(line, oldest, INTO_REJECT_CHUTE);
  } else {
    line_drop_dumpling(line, lightest);
  }
}

static dumplings_TryStatus ask_for_advice(const Shift *shift, const dumplings_Hopper ring[HOPPERS],
                                          dumplings_TopUpOrNoTopUp *advice) {
  // The bag would be filled in the next cycle, so a load that will have thawed by then is no use.
  dumplings_Hopper lasting[HOPPERS];
  for (int i = 0; i < HOPPERS; i++) {
    lasting[i] = ring[i];
    if (ring[i].waited_ms > THAWED_AFTER_MS - CYCLE_MS) lasting[i].is_in_service = false;
  }

  dumplings_Heap heap = {0};
  dumplings_I32Slice samples = {samples_mg, sizeof samples_mg / sizeof *samples_mg};
  dumplings_TryStatus status = dumplings_try_advise(
    &heap, (dumplings_HopperSlice){lasting, HOPPERS}, &shift->limits, samples, advice);
  dumplings_free_heap(&heap);
  return status;
}

// Changes the ring after a miss, so that something may fit. Returns NULL, or why the line has to
// stop.
static const char *recover(Line *line, Shift *shift, const dumplings_Hopper ring[HOPPERS]) {
  dumplings_TopUpOrNoTopUp advice;
  dumplings_TryStatus status = ask_for_advice(shift, ring, &advice);
  if (status == dumplings_OUT_OF_MEMORY) return "the top-up advice ran out of memory";
  if (status == dumplings_OUT_OF_STACK) return "the top-up advice ran out of stack";
  if (status != dumplings_RETURNED) return dumplings_stopped();

  if (advice.kind == dumplings_TopUpOrNoTopUp_ok) {
    line_drop_dumpling(line, advice.ok.hopper);
    shift->advised_top_ups++;
    shift->was_just_advised = true;
  } else if (advice.failed == dumplings_NoTopUp_nothing_helps) {
    recover_blindly(line, shift, ring);
  } else if (advice.failed == dumplings_NoTopUp_already_fits) {
    return "the top-up advice says that a bag fits, but the picker found none";
  } else if (advice.failed == dumplings_NoTopUp_bad_limits) {
    return "the top-up advice refused the label weight and the maximum";
  } else if (advice.failed == dumplings_NoTopUp_too_many_hoppers) {
    return "the top-up advice refused the ring for having too many hoppers";
  } else if (advice.failed == dumplings_NoTopUp_bad_samples) {
    return "the top-up advice refused the sample weights";
  } else {
    return "the top-up advice refused, for a reason that this controller doesn't know";
  }
  return NULL;
}

// The settings are wrong, the loads are all alike or the machine needs attention, and more recovery
// would waste food. Returns the reason to stop. If the line is started again, it gets a whole new run
// of misses.
static const char *give_up(Shift *shift, const dumplings_Hopper ring[HOPPERS]) {
  shift->misses_in_a_row = 0;

  int in_service = 0;
  for (int i = 0; i < HOPPERS; i++) in_service += ring[i].is_in_service;
  snprintf(shift->stop_reason, sizeof shift->stop_reason,
           "nothing fitted in %d cycles in a row, with %d of %d hoppers in service",
           MISSES_BEFORE_STOPPING, in_service, HOPPERS);
  return shift->stop_reason;
}

const char *run_cycle(Line *line, Shift *shift) {
  bool follows_advice = shift->was_just_advised;
  shift->was_just_advised = false;

  reject_thawed(line, shift);
  dumplings_Hopper ring[HOPPERS];
  read_ring(line, ring);

  // The `try` form reports a lack of memory, where the plain one would abort the controller.
  dumplings_Heap heap = {0};
  dumplings_BagOrNoBag answer;
  dumplings_TryStatus status =
    dumplings_try_pick(&heap, (dumplings_HopperSlice){ring, HOPPERS}, &shift->limits, &answer);
  dumplings_free_heap(&heap);
  if (status == dumplings_OUT_OF_MEMORY) return "the picker ran out of memory";
  if (status == dumplings_OUT_OF_STACK) return "the picker ran out of stack";
  if (status != dumplings_RETURNED) return dumplings_stopped();

  if (answer.kind == dumplings_BagOrNoBag_ok) {
    fill_bag(line, shift, answer.ok);
    if (follows_advice) shift->bags_after_advice++;
  } else if (answer.failed == dumplings_NoBag_nothing_fits) {
    shift->missed_cycles++;
    shift->misses_in_a_row++;
    if (shift->misses_in_a_row >= MISSES_BEFORE_STOPPING) return give_up(shift, ring);
    const char *problem = recover(line, shift, ring);
    if (problem != NULL) return problem;
  } else if (answer.failed == dumplings_NoBag_bad_limits) {
    return "the label weight has to be above zero, and no more than the maximum";
  } else if (answer.failed == dumplings_NoBag_too_many_hoppers) {
    return "the ring has too many hoppers";
  } else {
    return "the picker refused, for a reason that this controller doesn't know";
  }

  line_refill(line);
  line_wait_for_next_cycle(line);
  return NULL;
}

static int64_t rejected_mg(const Shift *shift) { return shift->thawed_mg + shift->cleared_mg; }

const char *check_waste(int hour, const Shift *before, Shift *shift) {
  int64_t wasted_mg = rejected_mg(shift) - rejected_mg(before);
  int64_t packed_mg = shift->packed_mg - before->packed_mg;
  if (wasted_mg * PACKED_PER_REJECTED <= packed_mg) return NULL;

  snprintf(shift->stop_reason, sizeof shift->stop_reason,
           "in hour %d it rejected %.1f kg to pack %.1f kg", hour, wasted_mg / 1e6,
           packed_mg / 1e6);
  return shift->stop_reason;
}
