// Tests the built library's advice from C.
#include <stdio.h>
#include <stdlib.h>
#include "expect.h"
#include "helpers.h"

static const int32_t usual_samples[] = {20, 22, 24};

static dumplings_TopUpOrNoTopUp advise(const dumplings_Hopper *ring, size_t size, int32_t label_mg,
                                       const int32_t *samples_mg, size_t sample_count) {
  dumplings_BagLimits limits = {.label_mg = label_mg, .max_mg = 510};
  return dumplings_advise((dumplings_HopperSlice){ring, size}, &limits,
                          (dumplings_I32Slice){samples_mg, sample_count});
}

static bool is_refusal(dumplings_TopUpOrNoTopUp answer, dumplings_NoTopUp why) {
  return answer.kind == dumplings_TopUpOrNoTopUp_failed && answer.failed == why;
}

static void test_each_kind_of_answer(void) {
  dumplings_Hopper ring[dumplings_max_hoppers + 1] = {load(300, 9), load(177, 2), load(250, 4),
                                                      load(232, 3)};
  EXPECT(is_top_up(advise(ring, 4, 500, usual_samples, 3), 2, 3));
  EXPECT(is_refusal(advise(ring, 4, 482, usual_samples, 3), dumplings_NoTopUp_already_fits));
  ring[3].is_in_service = false;
  EXPECT(is_top_up(advise(ring, 4, 500, usual_samples, 3), 0, 1));
  ring[1].is_in_service = false;
  EXPECT(is_refusal(advise(ring, 4, 500, usual_samples, 3), dumplings_NoTopUp_nothing_helps));
  EXPECT(is_refusal(advise(NULL, 0, 500, usual_samples, 3), dumplings_NoTopUp_nothing_helps));
  EXPECT(is_refusal(advise(ring, 4, 500, NULL, 0), dumplings_NoTopUp_bad_samples));
  EXPECT(is_refusal(advise(ring, 4, 0, NULL, 0), dumplings_NoTopUp_bad_limits));
  EXPECT(is_refusal(advise(ring, dumplings_max_hoppers + 1, 500, NULL, 0),
                    dumplings_NoTopUp_too_many_hoppers));
}

// Advice has the most to do when every combination in each half has its own weight, none is over
// the maximum, and the bag is about half of the ring. These loads are all even and the bag is odd,
// so only the odd samples can help. With so many combinations they help anywhere, and the oldest
// load is named. Returns how many seconds that took.
static double time_the_hardest_advice(int size) {
  dumplings_Hopper ring[dumplings_max_hoppers];
  int half = size / 2;
  int32_t halves_mg[2] = {0, 0};
  for (int i = 0; i < size; i++) {
    ring[i] = load(2 * ((1 + rand() % 40) << half | 1 << i % half), (uint32_t)i);
    halves_mg[i / half] += ring[i].weight_mg;
  }
  int32_t bag_mg = 1 + (halves_mg[0] > halves_mg[1] ? halves_mg[0] : halves_mg[1]);
  int32_t samples_mg[dumplings_max_samples];
  for (int i = 0; i < dumplings_max_samples; i++) samples_mg[i] = 20000 + 251 * i;

  dumplings_HopperSlice all = {ring, (size_t)size};
  dumplings_BagLimits limits = {bag_mg, bag_mg};
  dumplings_I32Slice samples = {samples_mg, dumplings_max_samples};
  dumplings_TopUpOrNoTopUp answer;

  dumplings_Heap heap = {.limit = 50 << 20};
  clock_t start = clock();
  EXPECT(dumplings_try_advise(&heap, all, &limits, samples, &answer) == dumplings_RETURNED);
  double seconds = seconds_since(start);
  printf("The hardest advice for %d hoppers took %.0f ms.\n", size, 1000 * seconds);
  EXPECT(is_top_up(answer, size - 1, dumplings_max_samples / 2));
  dumplings_free_heap(&heap);

  // A lack of memory is reported as that, and not as a ring that no top-up helps.
  dumplings_Heap small = {.limit = 1 << 20};
  EXPECT(dumplings_try_advise(&small, all, &limits, samples, &answer) == dumplings_OUT_OF_MEMORY);
  dumplings_free_heap(&small);
  return seconds;
}

int main(void) {
  test_each_kind_of_answer();
  EXPECT(time_the_hardest_advice(32) < 1);
  time_the_hardest_advice(dumplings_max_hoppers);
}
