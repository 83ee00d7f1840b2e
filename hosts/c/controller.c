#include "controller.h"

static void read_ring(const Line *line, dumplings_Hopper ring[HOPPERS]) {
  for (int i = 0; i < HOPPERS; i++) {
    ring[i] = (dumplings_Hopper){
      .weight_mg = line_read_scale(line, i),
      .waited_ms = (uint32_t)(line->now_ms - line->hoppers[i].filled_at_ms),
      .is_in_service = line_is_in_service(line, i),
    };
  }
}

static void fill_bag(Line *line, Shift *shift, dumplings_Bag bag) {
  for (int i = 0; i < HOPPERS; i++) {
    if (bag.gates >> i & 1) shift->packed_mg += line_open_gate(line, i);
  }
  shift->bags++;
  shift->expected_excess_mg += bag.excess_mg;
}

const char *run_cycle(Line *line, Shift *shift) {
  dumplings_Hopper ring[HOPPERS];
  read_ring(line, ring);

  // The `try` form reports a lack of memory, where the plain one would abort the controller.
  dumplings_Heap heap = {0};
  dumplings_BagOrNoBag answer;
  dumplings_TryStatus status =
    dumplings_try_pick(&heap, (dumplings_HopperSlice){ring, HOPPERS}, &shift->limits, &answer);
  dumplings_free_heap(&heap);
  if (status != dumplings_RETURNED) return dumplings_stopped();

  if (answer.kind == dumplings_BagOrNoBag_ok) {
    fill_bag(line, shift, answer.ok);
  } else if (answer.failed == dumplings_NoBag_nothing_fits) {
    shift->missed_cycles++;
  } else if (answer.failed == dumplings_NoBag_bad_limits) {
    return "the label weight has to be above zero, and no more than the maximum";
  } else {
    return "the ring has too many hoppers";
  }

  line_refill(line);
  line_wait_for_next_cycle(line);
  return NULL;
}
