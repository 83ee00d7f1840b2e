// Tests that a caller who keeps one heap can carry on after a lack of memory, by doing as README.md
// says. test/memory.sh copies those lines from there into carry_on.inc.
#include <stdlib.h>
#include "expect.h"
#include "helpers.h"

static const dumplings_BagLimits limits = {.label_mg = 500000, .max_mg = 510000};
static dumplings_Heap heap;

static void carry_on(void) {
#include "carry_on.inc"
}

// Makes the call in one of README.md's examples. If that returns, it must give the answer shown.
typedef dumplings_TryStatus Example(void);

static dumplings_TryStatus try_pick(void) {
  dumplings_Hopper ring[] = {
    {248000, 1000, true}, {253000, 2000, true}, {252000, 8000, false}, {253000, 5000, true}};
  dumplings_BagOrNoBag answer = {0};
  dumplings_TryStatus status =
    dumplings_try_pick(&heap, (dumplings_HopperSlice){ring, 4}, &limits, &answer);
  if (status == dumplings_RETURNED) EXPECT(is_bag(answer, 1 << 0 | 1 << 3, 1000));
  return status;
}

static dumplings_TryStatus try_advice(void) {
  dumplings_Hopper ring[] = {
    {300000, 9000, true}, {177000, 2000, true}, {250000, 4000, true}, {232000, 3000, true}};
  int32_t samples_mg[] = {20000, 22000, 24000};
  dumplings_TopUpOrNoTopUp advice = {0};
  dumplings_TryStatus status = dumplings_try_advise(
    &heap, (dumplings_HopperSlice){ring, 4}, &limits, (dumplings_I32Slice){samples_mg, 3}, &advice);
  if (status == dumplings_RETURNED) EXPECT(is_top_up(advice, 2, 3));
  return status;
}

static dumplings_TryStatus try_emptying(void) {
  dumplings_Hopper ring[] = {
    {250000, 1000, true}, {250000, 2000, true}, {256000, 3000, true}, {120000, 4000, true}};
  dumplings_BagOrNoBag answer = {0};
  dumplings_TryStatus status =
    dumplings_try_pick_emptying(&heap, (dumplings_HopperSlice){ring, 4}, &limits, 2, &answer);
  if (status == dumplings_RETURNED) EXPECT(is_bag(answer, 1 << 1 | 1 << 2, 6000));
  return status;
}

static Example *const examples[] = {try_pick, try_advice, try_emptying};
enum { EXAMPLES = sizeof examples / sizeof *examples };

static void test_carrying_on_after_a_limit_of_one_byte(Example *example) {
  heap = (dumplings_Heap){.limit = 1};
  EXPECT(example() == dumplings_OUT_OF_MEMORY);
  heap.limit = 0;
  EXPECT(example() == dumplings_HEAP_LOST);
  carry_on();
  EXPECT(example() == dumplings_RETURNED);
  dumplings_free_heap(&heap);
}

static int blocks_left, blocks_held;

static void *allocate(void *context, size_t size) {
  (void)context;
  if (blocks_left == 0) return NULL;
  blocks_left--;
  blocks_held++;
  return malloc(size);
}

static void release(void *context, void *block) {
  (void)context;
  blocks_held--;
  free(block);
}

// Memory runs out at each block that the call asks for, in turn. Nothing may leak, and the next
// call has to work, whichever it is.
static void test_carrying_on_wherever_memory_runs_out(Example *starved, Example *next) {
  for (int blocks = 0;; blocks++) {
    blocks_left = blocks;
    heap = (dumplings_Heap){.allocate = allocate, .release = release};
    dumplings_TryStatus status = starved();
    if (status == dumplings_RETURNED) {
      EXPECT(blocks > 0);
      dumplings_free_heap(&heap);
      return;
    }

    EXPECT(status == dumplings_OUT_OF_MEMORY);
    carry_on();
    EXPECT(blocks_held == 0 && next() == dumplings_RETURNED);
    dumplings_free_heap(&heap);
  }
}

int main(void) {
  for (int i = 0; i < EXAMPLES; i++) {
    for (int next = 0; next < EXAMPLES; next++) {
      test_carrying_on_wherever_memory_runs_out(examples[i], examples[next]);
    }
    test_carrying_on_after_a_limit_of_one_byte(examples[i]);
  }
}
