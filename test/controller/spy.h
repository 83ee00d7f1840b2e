// Records what the controller does to the line, and can make its pick or its advice stop. The
// tests' copy of controller.c is built to call these functions, and each passes the call on.
#pragma once
#include "controller.h"

// test/blind.sh sets this, and the controller is then always told that no top-up helps.
#ifndef IS_BLIND
#define IS_BLIND false
#endif

// Shifts that mostly miss soon stop for waste. So that their later hours are checked too, the
// scripts build a copy of shift.c that calls `ignore_waste` in place of `check_waste`, and set this
// for its audit.
#ifndef IGNORES_WASTE
#define IGNORES_WASTE false
#endif

typedef struct {
  uint64_t opened;     // Bit i says that hopper i's gate opened.
  uint64_t bagged;     // Bit i says that hopper i's load fell into the bag.
  uint64_t topped_up;  // Bit i says that hopper i was given one more dumpling.
  bool has_repeated;   // Whether one of those happened twice to the same hopper.
  int blocks_held;     // Those that the library allocated, and that haven't been freed.
  int advice_calls;
} Spy;

// Spoils the pick or the advice, once that many calls have worked. From then on the library is
// refused all memory, so that it really stops.
typedef struct {
  int64_t good_calls;
  dumplings_TryStatus status;  // What the controller is then told.
  union {                      // What it finds in the answer that was never written.
    dumplings_BagOrNoBag pick;
    dumplings_TopUpOrNoTopUp advice;
  } leftovers;
} Fault;

static const Fault no_fault = {.good_calls = INT64_MAX};
static const Fault no_memory = {.good_calls = 0, .status = dumplings_OUT_OF_MEMORY};

extern Spy spy;
extern Fault pick_fault, advice_fault;

const char *ignore_waste(int hour, const Totals *before, Controller *controller);
int32_t spy_open_gate(Line *line, int index, Destination destination);
void spy_drop_dumpling(Line *line, int index);
dumplings_TryStatus spy_try_pick(dumplings_Heap *heap, dumplings_HopperSlice ring,
                                 const dumplings_BagLimits *limits, dumplings_BagOrNoBag *answer);
dumplings_TryStatus spy_try_advise(dumplings_Heap *heap, dumplings_HopperSlice ring,
                                   const dumplings_BagLimits *limits, dumplings_I32Slice samples_mg,
                                   dumplings_TopUpOrNoTopUp *answer);
