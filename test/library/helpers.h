// What the library's tests share, to build rings, read answers and time calls.
#pragma once
#include <time.h>
#include "dumplings.h"

static inline dumplings_Hopper load(int32_t weight_mg, uint32_t waited_ms) {
  return (dumplings_Hopper){.weight_mg = weight_mg, .waited_ms = waited_ms, .is_in_service = true};
}

static inline bool is_bag(dumplings_BagOrNoBag answer, uint64_t gates, int32_t excess_mg) {
  return answer.kind == dumplings_BagOrNoBag_ok && answer.ok.gates == gates &&
         answer.ok.excess_mg == excess_mg;
}

static inline bool is_top_up(dumplings_TopUpOrNoTopUp answer, int hopper, int score) {
  return answer.kind == dumplings_TopUpOrNoTopUp_ok && answer.ok.hopper == hopper &&
         answer.ok.score == score;
}

static inline double seconds_since(clock_t start) {
  return (double)(clock() - start) / CLOCKS_PER_SEC;
}
