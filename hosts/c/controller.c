#include "controller.h"
#include <stdio.h>

static int64_t waited_ms(const Line *line, int index) {
  return line->now_ms - line->hoppers[index].filled_at_ms;
}

// Waiting only settles ties, so an awkward load could otherwise sit until it had thawed, and then
// be packed. So could one in a hopper that's been jammed.
static void reject_thawed(Line *line, Shift *shift) {
  for (int i = 0; i < HOPPERS; i++) {
    if (!line_is_in_service(line, i) || line_read_scale(line, i) <= 0) continue;
    if (waited_ms(line, i) > THAWED_AFTER_MS) {
      shift->thawed_mg += line_open_gate(line, i, INTO_REJECT_CHUTE);
    }
  }
}

static void read_ring(const Line *line, dumplings_Hopper ring[HOPPERS]) {
  for (int i = 0; i < HOPPERS; i++) {
    ring[i] = (dumplings_Hopper){
      .weight_mg = line_read_scale(line, i),
      .waited_ms = (uint32_t)waited_ms(line, i),
      .is_in_service = line_is_in_service(line, i),
    };
  }
}

static void fill_bag(Line *line, Shift *shift, dumplings_Bag bag) {
  for (int i = 0; i < HOPPERS; i++) {
    if (bag.gates >> i & 1) shift->packed_mg += line_open_gate(line, i, INTO_BAG);
  }
  shift->bags++;
  shift->expected_excess_mg += bag.excess_mg;
  shift->misses_in_a_row = 0;
}

// The same loads would never fit, so something has to change. One more dumpling wastes nothing, so
// that's tried first, and a load is only rejected once that has failed.
static void recover(Line *line, Shift *shift, const dumplings_Hopper ring[HOPPERS]) {
  int lightest = -1, oldest = -1;
  for (int i = 0; i < HOPPERS; i++) {
    if (!ring[i].is_in_service || ring[i].weight_mg <= 0) continue;
    if (lightest < 0 || ring[i].weight_mg < ring[lightest].weight_mg) lightest = i;
    if (oldest < 0 || ring[i].waited_ms > ring[oldest].waited_ms) oldest = i;
  }
  if (lightest < 0) return;

  if (shift->misses_in_a_row % MISSES_BEFORE_REJECTING == 0) {
    shift->cleared_mg += line_open_gate(line, oldest, INTO_REJECT_CHUTE);
  } else {
    line_drop_dumpling(line, lightest);
  }
}

// The settings are wrong or the machine needs attention, and more recovery would only waste food.
// Returns the reason to stop. If the line is started again, it gets a whole new run of misses.
static const char *give_up(Shift *shift, const dumplings_Hopper ring[HOPPERS]) {
  shift->misses_in_a_row = 0;

  int in_service = 0;
  for (int i = 0; i < HOPPERS; i++) in_service += ring[i].is_in_service;
  snprintf(shift->stop_reason, sizeof shift->stop_reason,
           "nothing fitted in %d cycles in a row, with %d of %d hoppers in service",
           MISSES_BEFORE_STOPPING, in_service, HOPPERS);
  return shift->stop_reason;
}

const char *run_cycle(Line *line, Shift *shift) {
  reject_thawed(line, shift);
  dumplings_Hopper ring[HOPPERS];
  read_ring(line, ring);

  // The `try` form reports a lack of memory, where the plain one would abort the controller.
  dumplings_Heap heap = {0};
  dumplings_BagOrNoBag answer;
  dumplings_TryStatus status =
    dumplings_try_pick(&heap, (dumplings_HopperSlice){ring, HOPPERS}, &shift->limits, &answer);
  dumplings_free_heap(&heap);
  if (status == dumplings_OUT_OF_MEMORY) return "the picker ran out of memory";
  if (status == dumplings_OUT_OF_STACK) return "the picker ran out of stack";
  if (status != dumplings_RETURNED) return dumplings_stopped();

  if (answer.kind == dumplings_BagOrNoBag_ok) {
    fill_bag(line, shift, answer.ok);
  } else if (answer.failed == dumplings_NoBag_nothing_fits) {
    shift->missed_cycles++;
    shift->misses_in_a_row++;
    if (shift->misses_in_a_row >= MISSES_BEFORE_STOPPING) return give_up(shift, ring);
    recover(line, shift, ring);
  } else if (answer.failed == dumplings_NoBag_bad_limits) {
    return "the label weight has to be above zero, and no more than the maximum";
  } else if (answer.failed == dumplings_NoBag_too_many_hoppers) {
    return "the ring has too many hoppers";
  } else {
    return "the picker refused, for a reason that this controller doesn't know";
  }

  line_refill(line, shift->limits.label_mg);
  line_wait_for_next_cycle(line);
  return NULL;
}
