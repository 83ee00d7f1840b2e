#include "spy.h"
#include <stdlib.h>
#include "expect.h"

// A program that knows nothing of the spy can be built to run out of memory after this many picks.
#ifndef GOOD_PICKS
#define GOOD_PICKS INT64_MAX
#endif

Spy spy;
Fault pick_fault = {.good_calls = GOOD_PICKS, .status = dumplings_OUT_OF_MEMORY};
Fault advice_fault = {.good_calls = INT64_MAX};

const char *ignore_waste(int hour, const Totals *before, Controller *controller) {
  (void)hour;
  (void)before;
  (void)controller;
  return NULL;
}

static void record(uint64_t *hoppers, int index) {
  EXPECT(0 <= index && index < HOPPERS);
  if (*hoppers >> index & 1) spy.has_repeated = true;
  *hoppers |= UINT64_C(1) << index;
}

int32_t spy_open_gate(Line *line, int index, Destination destination) {
  record(&spy.opened, index);
  int64_t bagged_before_mg = line->bagged_mg;
  int32_t weight_mg = line_open_gate(line, index, destination);
  if (line->bagged_mg != bagged_before_mg) spy.bagged |= UINT64_C(1) << index;
  return weight_mg;
}

void spy_drop_dumpling(Line *line, int index) {
  record(&spy.topped_up, index);
  line_drop_dumpling(line, index);
}

static void *allocate(void *context, size_t size) {
  (void)context;
  spy.blocks_held++;
  return malloc(size);
}

static void *refuse(void *context, size_t size) {
  (void)context;
  (void)size;
  return NULL;
}

static void release(void *context, void *block) {
  (void)context;
  spy.blocks_held--;
  free(block);
}

// Counts a call against the fault, and gives its heap the spy's allocator. Returns whether the call
// is to be spoiled.
static bool begin_call(Fault *fault, dumplings_Heap *heap) {
  bool is_spoiled = fault->good_calls == 0;
  if (!is_spoiled) fault->good_calls--;
  heap->allocate = is_spoiled ? refuse : allocate;
  heap->release = release;
  return is_spoiled;
}

dumplings_TryStatus spy_try_pick(dumplings_Heap *heap, dumplings_HopperSlice ring,
                                 const dumplings_BagLimits *limits, dumplings_BagOrNoBag *answer) {
  bool is_spoiled = begin_call(&pick_fault, heap);
  dumplings_TryStatus status = dumplings_try_pick(heap, ring, limits, answer);
  if (!is_spoiled) return status;

  EXPECT(status == dumplings_OUT_OF_MEMORY);
  *answer = pick_fault.leftovers.pick;
  return pick_fault.status;
}

dumplings_TryStatus spy_try_advise(dumplings_Heap *heap, dumplings_HopperSlice ring,
                                   const dumplings_BagLimits *limits, dumplings_I32Slice samples_mg,
                                   dumplings_TopUpOrNoTopUp *answer) {
  spy.advice_calls++;
  if (IS_BLIND) {
    answer->kind = dumplings_TopUpOrNoTopUp_failed;
    answer->failed = dumplings_NoTopUp_nothing_helps;
    return dumplings_RETURNED;
  }

  bool is_spoiled = begin_call(&advice_fault, heap);
  dumplings_TryStatus status = dumplings_try_advise(heap, ring, limits, samples_mg, answer);
  if (!is_spoiled) return status;

  EXPECT(status == dumplings_OUT_OF_MEMORY);
  *answer = advice_fault.leftovers.advice;
  return advice_fault.status;
}
