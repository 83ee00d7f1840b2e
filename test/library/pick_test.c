// Tests the built library's two kinds of pick from C.
#include <stdio.h>
#include <stdlib.h>
#include "expect.h"
#include "helpers.h"

static dumplings_BagOrNoBag pick(const dumplings_Hopper *ring, size_t size, int32_t label_mg,
                                 int32_t max_mg) {
  dumplings_BagLimits limits = {.label_mg = label_mg, .max_mg = max_mg};
  return dumplings_pick((dumplings_HopperSlice){ring, size}, &limits);
}

static dumplings_BagOrNoBag pick_emptying(const dumplings_Hopper *ring, size_t size,
                                          int32_t label_mg, int64_t hopper) {
  dumplings_BagLimits limits = {.label_mg = label_mg, .max_mg = 510000};
  return dumplings_pick_emptying((dumplings_HopperSlice){ring, size}, &limits, hopper);
}

static bool is_refusal(dumplings_BagOrNoBag answer, dumplings_NoBag why) {
  return answer.kind == dumplings_BagOrNoBag_failed && answer.failed == why;
}

static int64_t weight_of(const dumplings_Hopper *ring, uint64_t gates) {
  int64_t total = 0;
  for (; gates; gates &= gates - 1) total += ring[__builtin_ctzll(gates)].weight_mg;
  return total;
}

static void test_each_kind_of_answer(void) {
  dumplings_Hopper ring[dumplings_max_hoppers + 1] = {load(250, 0), load(253, 0), load(253, 9)};
  EXPECT(is_bag(pick(ring, 3, 500, 520), 1 << 0 | 1 << 2, 3));
  ring[2].is_in_service = false;
  EXPECT(is_bag(pick(ring, 3, 500, 520), 1 << 0 | 1 << 1, 3));
  EXPECT(is_refusal(pick(ring, 3, 500, 502), dumplings_NoBag_nothing_fits));
  EXPECT(is_refusal(pick(NULL, 0, 500, 520), dumplings_NoBag_nothing_fits));
  EXPECT(is_refusal(pick(ring, 3, 520, 500), dumplings_NoBag_bad_limits));
  EXPECT(is_refusal(pick(ring, dumplings_max_hoppers + 1, 500, 520),
                    dumplings_NoBag_too_many_hoppers));
}

static void test_each_kind_of_answer_when_emptying(void) {
  dumplings_Hopper ring[dumplings_max_hoppers + 1] = {load(250000, 1000), load(250000, 2000),
                                                      load(256000, 3000), load(120000, 4000)};
  EXPECT(is_bag(pick_emptying(ring, 4, 500000, 2), 1 << 1 | 1 << 2, 6000));
  EXPECT(ring[2].is_in_service);  // The search leaves the hopper out of its own copy, not ours.
  EXPECT(is_refusal(pick_emptying(ring, 4, 500000, 3), dumplings_NoBag_nothing_fits));
  ring[2].is_in_service = false;
  EXPECT(is_refusal(pick_emptying(ring, 4, 500000, 2), dumplings_NoBag_out_of_service));

  // None of these may be cut down to a number that's in the ring.
  const int64_t strays[] = {4, 64, 256, INT64_C(1) << 32, -1, INT64_MIN};
  for (size_t i = 0; i < sizeof strays / sizeof *strays; i++) {
    EXPECT(is_refusal(pick_emptying(ring, 4, 500000, strays[i]), dumplings_NoBag_no_such_hopper));
  }
  EXPECT(is_refusal(pick_emptying(NULL, 0, 500000, 0), dumplings_NoBag_no_such_hopper));
  EXPECT(is_refusal(pick_emptying(ring, 4, 0, 4), dumplings_NoBag_bad_limits));
  EXPECT(is_refusal(pick_emptying(ring, 41, 500000, 41), dumplings_NoBag_too_many_hoppers));
}

// A controller may have these numbers in its logs or its tables.
static void test_the_reasons_keep_their_numbers(void) {
  EXPECT(dumplings_NoBag_nothing_fits == 0 && dumplings_NoBag_bad_limits == 1);
  EXPECT(dumplings_NoBag_too_many_hoppers == 2 && dumplings_NoBag_no_such_hopper == 3);
  EXPECT(dumplings_NoBag_out_of_service == 4);
}

// The weights are spread so widely that an exact bag is rare.
static void test_against_every_combination(void) {
  enum { SIZE = 19, LABEL_MG = 50000000 };
  for (int round = 0; round < 20; round++) {
    dumplings_Hopper ring[SIZE];
    for (int i = 0; i < SIZE; i++) ring[i] = load(1 + rand() % 20000000, 0);

    int64_t least = INT64_MAX;
    for (uint64_t gates = 0; gates < 1 << SIZE; gates++) {
      int64_t weight = weight_of(ring, gates);
      if (weight >= LABEL_MG && weight < least) least = weight;
    }

    dumplings_BagOrNoBag answer = pick(ring, SIZE, LABEL_MG, INT32_MAX);
    EXPECT(answer.kind == dumplings_BagOrNoBag_ok && answer.ok.excess_mg == least - LABEL_MG);
    EXPECT(weight_of(ring, answer.ok.gates) == least);
  }
}

enum { PLAIN_PICK = -1 };

// Makes a pick that empties this hopper, or a plain one.
static dumplings_TryStatus try_search(dumplings_Heap *heap, dumplings_HopperSlice ring,
                                      const dumplings_BagLimits *limits, int to_empty,
                                      dumplings_BagOrNoBag *answer) {
  if (to_empty == PLAIN_PICK) return dumplings_try_pick(heap, ring, limits, answer);
  return dumplings_try_pick_emptying(heap, ring, limits, to_empty, answer);
}

// The search has the most to do when every combination in each half has its own weight, and none
// is over the maximum. The hoppers in `exact` make an exact bag, and include any that's emptied.
static void test_the_largest_search(const char *name, int to_empty, uint64_t exact) {
  dumplings_Hopper ring[dumplings_max_hoppers];
  for (int i = 0; i < dumplings_max_hoppers; i++) {
    ring[i] = load((1 + rand() % 80) << 20 | 1 << i % 20, (uint32_t)i);
  }
  dumplings_HopperSlice all = {ring, dumplings_max_hoppers};
  dumplings_BagLimits limits = {(int32_t)weight_of(ring, exact), INT32_MAX};
  dumplings_BagOrNoBag answer;

  dumplings_Heap heap = {.limit = 80 << 20};
  clock_t start = clock();
  EXPECT(try_search(&heap, all, &limits, to_empty, &answer) == dumplings_RETURNED);
  printf("The largest search %s took %.0f ms.\n", name, 1000 * seconds_since(start));
  EXPECT(answer.kind == dumplings_BagOrNoBag_ok && answer.ok.excess_mg == 0);
  EXPECT(weight_of(ring, answer.ok.gates) == limits.label_mg);
  EXPECT(to_empty == PLAIN_PICK || answer.ok.gates >> to_empty & 1);
  dumplings_free_heap(&heap);

  // A lack of memory is reported as that, and not as a ring in which nothing fits.
  dumplings_Heap small = {.limit = 1 << 20};
  EXPECT(try_search(&small, all, &limits, to_empty, &answer) == dumplings_OUT_OF_MEMORY);
  dumplings_free_heap(&small);
}

int main(void) {
  test_each_kind_of_answer();
  test_each_kind_of_answer_when_emptying();
  test_the_reasons_keep_their_numbers();
  test_against_every_combination();
  test_the_largest_search("for a pick", PLAIN_PICK, 0x5555555555);
  test_the_largest_search("that empties the first hopper", 0, 0x5555555555);
  test_the_largest_search("that empties the last hopper", dumplings_max_hoppers - 1, 0xaaaaaaaaaa);
}
