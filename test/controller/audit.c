#include "audit.h"
#include <stdlib.h>
#include <string.h>
#include "expect.h"
#include "spy.h"

// The ring as a cycle found it. In a set of hoppers, bit i stands for hopper i.
typedef struct {
  int64_t true_mg[HOPPERS];
  int64_t reading_mg[HOPPERS];
  int64_t waited_ms[HOPPERS];
  uint64_t jammed;
  uint64_t thawed;   // In service, with a load that has waited over two minutes.
  uint64_t ready;    // In service, with a load that may be packed.
  uint64_t lasting;  // Ready, and still will be in the next cycle.
} Ring;

static bool has(uint64_t hoppers, int index) { return hoppers >> index & 1; }

static int64_t sum(const int64_t values[HOPPERS], uint64_t hoppers) {
  int64_t total = 0;
  for (int i = 0; i < HOPPERS; i++) {
    if (has(hoppers, i)) total += values[i];
  }
  return total;
}

static Ring look_at_ring(const Audit *audit) {
  Ring ring = {0};
  for (int i = 0; i < HOPPERS; i++) {
    Hopper hopper = audit->line.hoppers[i];
    ring.true_mg[i] = hopper.weight_mg;
    ring.reading_mg[i] = hopper.weight_mg - hopper.weight_mg % 100;
    ring.waited_ms[i] = audit->waited_ms[i];

    uint64_t bit = UINT64_C(1) << i;
    if (audit->line.now_ms < hopper.jammed_until_ms) {
      ring.jammed |= bit;
    } else if (ring.reading_mg[i] > 0) {
      if (ring.waited_ms[i] > 2 * 60 * 1000) ring.thawed |= bit;
      else ring.ready |= bit;
      if (ring.waited_ms[i] + 1000 <= 2 * 60 * 1000) ring.lasting |= bit;
    }
  }
  return ring;
}

static int by_longer_wait(const void *a, const void *b) {
  int64_t first = *(const int64_t *)a, second = *(const int64_t *)b;
  return (first < second) - (first > second);
}

// Lists the waits of these loads, oldest first, and then -1 for each of the other hoppers.
static void list_waits(const Ring *ring, uint64_t gates, int64_t waits[HOPPERS]) {
  for (int i = 0; i < HOPPERS; i++) waits[i] = has(gates, i) ? ring->waited_ms[i] : -1;
  qsort(waits, HOPPERS, sizeof *waits, by_longer_wait);
}

static bool has_waited_longer(const Ring *ring, uint64_t a, uint64_t b) {
  int64_t waits_a[HOPPERS], waits_b[HOPPERS];
  list_waits(ring, a, waits_a);
  list_waits(ring, b, waits_b);
  for (int i = 0; i < HOPPERS; i++) {
    if (waits_a[i] != waits_b[i]) return waits_a[i] > waits_b[i];
  }
  return false;
}

// Tries every combination, and returns the gates of the best allowed one, or 0 if nothing fits.
static uint64_t best_gates(const Ring *ring, dumplings_BagLimits limits) {
  static int64_t excess_mg[1 << HOPPERS];
  excess_mg[0] = -limits.label_mg;
  uint64_t best = 0, most_mg = limits.max_mg - limits.label_mg;
  for (int i = 0; i < HOPPERS; i++) {
    for (uint64_t others = 0; others < UINT64_C(1) << i; others++) {
      uint64_t gates = others | UINT64_C(1) << i;
      excess_mg[gates] = excess_mg[others] + ring->reading_mg[i];

      // As an unsigned number, the excess of an underweight bag is over any limit.
      uint64_t excess = (uint64_t)excess_mg[gates];
      if (excess > most_mg || (gates & ~ring->ready) != 0) continue;
      if (excess < most_mg || has_waited_longer(ring, gates, best)) {
        best = gates;
        most_mg = excess;
      }
    }
  }
  return best;
}

// Tries each sample in every combination of the lasting loads, and returns the hopper that the
// advice has to name, or -1 if no top-up helps.
static int best_top_up(const Ring *ring, dumplings_BagLimits limits) {
  enum { SAMPLES = 9 };
  static int64_t reading_mg[1 << HOPPERS];
  uint64_t helps_in[SAMPLES] = {0};
  for (uint64_t gates = 0; (gates = (gates - ring->lasting) & ring->lasting) != 0;) {
    int64_t mg = reading_mg[gates & (gates - 1)] + ring->reading_mg[__builtin_ctzll(gates)];
    reading_mg[gates] = mg;
    if (mg + 24000 < limits.label_mg || mg + 20000 > limits.max_mg) continue;
    for (int sample = 0; sample < SAMPLES; sample++) {
      int64_t bag_mg = mg + 20000 + 500 * sample;
      if (limits.label_mg <= bag_mg && bag_mg <= limits.max_mg) helps_in[sample] |= gates;
    }
  }

  for (int wanted = SAMPLES; wanted > 0; wanted--) {
    int oldest = -1;
    for (int i = HOPPERS - 1; i >= 0; i--) {
      int score = 0;
      for (int sample = 0; sample < SAMPLES; sample++) score += has(helps_in[sample], i);
      if (score != wanted) continue;
      if (oldest < 0 || ring->waited_ms[i] >= ring->waited_ms[oldest]) oldest = i;
    }
    if (oldest >= 0) return oldest;
  }
  return -1;
}

static void check_bag(const Ring *ring, uint64_t gates, Audit *audit) {
  Totals *books = &audit->books;
  int64_t reading_mg = sum(ring->reading_mg, gates), true_mg = sum(ring->true_mg, gates);
  EXPECT(audit->limits.label_mg <= reading_mg && reading_mg <= audit->limits.max_mg);
  EXPECT(reading_mg <= true_mg && true_mg < reading_mg + __builtin_popcountll(gates) * 100);
  EXPECT(spy.bagged == gates && spy.topped_up == 0 && spy.advice_calls == 0);

  books->bags++;
  books->packed_mg += true_mg;
  books->expected_excess_mg += reading_mg - audit->limits.label_mg;
  audit->misses_in_a_row = 0;
}

static int only_one(const Ring *ring, uint64_t hoppers) {
  EXPECT(__builtin_popcountll(hoppers & ring->ready) == 1 && (hoppers & ~ring->ready) == 0);
  return __builtin_ctzll(hoppers);
}

// The gates stay shut, except that every third miss in a row rejects the oldest load if no top-up
// helps. The 60th changes nothing, and has to stop the line. Returns whether this is that one.
static bool check_miss(const Ring *ring, uint64_t gates, Audit *audit) {
  Totals *books = &audit->books;
  EXPECT(spy.bagged == 0);
  books->missed_cycles++;
  audit->misses_in_a_row++;

  if (audit->misses_in_a_row == 60) {
    EXPECT(gates == 0 && spy.topped_up == 0 && spy.advice_calls == 0);
    audit->misses_in_a_row = 0;
    return true;
  }

  EXPECT(spy.advice_calls == 1);
  int advised = IS_BLIND ? -1 : best_top_up(ring, audit->limits);
  if (advised >= 0) {
    EXPECT(gates == 0 && only_one(ring, spy.topped_up) == advised);
    books->advised_top_ups++;
  } else if (ring->ready == 0) {
    EXPECT(gates == 0 && spy.topped_up == 0);
  } else if (audit->misses_in_a_row % 3 == 0) {
    EXPECT(spy.topped_up == 0);
    int oldest = only_one(ring, gates);
    for (int i = 0; i < HOPPERS; i++) {
      if (has(ring->ready, i)) EXPECT(ring->waited_ms[oldest] >= ring->waited_ms[i]);
    }
    books->rejected_in_recovery_mg += ring->true_mg[oldest];
  } else {
    EXPECT(gates == 0);
    int lightest = only_one(ring, spy.topped_up);
    for (int i = 0; i < HOPPERS; i++) {
      if (has(ring->ready, i)) EXPECT(ring->reading_mg[lightest] <= ring->reading_mg[i]);
    }
  }
  return false;
}

// The supervisor is told why, and the ring is left as it was, but for the loads that had thawed.
static void check_stop(const Ring *ring, const Line *line, const char *problem) {
  char reason[100];
  snprintf(reason, sizeof reason,
           "nothing fitted in 60 cycles in a row, with %d of 14 hoppers in service",
           14 - __builtin_popcountll(ring->jammed));
  EXPECT(strcmp(problem, reason) == 0);

  for (int i = 0; i < HOPPERS; i++) {
    EXPECT(line->hoppers[i].weight_mg == (has(ring->thawed, i) ? 0 : ring->true_mg[i]));
    EXPECT(line->now_ms - line->hoppers[i].filled_at_ms == ring->waited_ms[i]);
  }
}

static void check_totals(const Audit *audit) {
  const Controller *controller = &audit->controller;
  EXPECT(controller->limits.label_mg == audit->limits.label_mg);
  EXPECT(controller->limits.max_mg == audit->limits.max_mg);
  EXPECT(controller->misses_in_a_row == audit->misses_in_a_row);

  const Totals *totals = &controller->totals, *books = &audit->books;
  EXPECT(totals->bags == books->bags);
  EXPECT(totals->packed_mg == books->packed_mg);
  EXPECT(totals->expected_excess_mg == books->expected_excess_mg);
  EXPECT(totals->missed_cycles == books->missed_cycles);
  EXPECT(totals->advised_top_ups == books->advised_top_ups);
  EXPECT(totals->bags_after_advice == books->bags_after_advice);
  EXPECT(totals->rejected_thawed_mg == books->rejected_thawed_mg);
  EXPECT(totals->rejected_in_recovery_mg == books->rejected_in_recovery_mg);
  EXPECT(audit->line.bagged_mg == books->packed_mg);

  int64_t in_ring_mg = 0;
  for (int i = 0; i < HOPPERS; i++) in_ring_mg += audit->line.hoppers[i].weight_mg;
  int64_t rejected_mg = books->rejected_thawed_mg + books->rejected_in_recovery_mg;
  EXPECT(audit->line.fed_mg == books->packed_mg + rejected_mg + in_ring_mg);
}

// The count is within the portions, and the weight bears it out, as a dumpling is 16.5 to 27.5 g.
static void check_refill(Hopper hopper, Portions portions) {
  int64_t count = hopper.dumplings;
  EXPECT(portions.fewest <= count && count <= portions.most);
  EXPECT(16500 * count <= hopper.weight_mg && hopper.weight_mg <= 27500 * count);
}

// A load's wait starts when its hopper is refilled, and a top-up doesn't start it again.
static void follow_loads(const Ring *ring, Audit *audit) {
  for (int i = 0; i < HOPPERS; i++) {
    Hopper hopper = audit->line.hoppers[i];
    if (has(spy.opened, i) || (ring->true_mg[i] == 0 && !has(ring->jammed, i))) {
      EXPECT(hopper.weight_mg > 0);
      check_refill(hopper, audit->portions);
      audit->waited_ms[i] = 0;
    } else if (has(spy.topped_up, i)) {
      EXPECT(hopper.weight_mg > ring->true_mg[i]);
    } else {
      EXPECT(hopper.weight_mg == ring->true_mg[i]);
    }

    audit->waited_ms[i] += 1000;
    EXPECT(audit->line.now_ms - hopper.filled_at_ms == audit->waited_ms[i]);
  }
}

Audit audit_new(Line line, dumplings_BagLimits limits) {
  Audit audit = {.line = line, .controller = {.limits = limits}, .limits = limits};
  audit.portions = line.portions;
  for (int i = 0; i < HOPPERS; i++) audit.waited_ms[i] = line.now_ms - line.hoppers[i].filled_at_ms;
  return audit;
}

Audit audit_start_shift(uint64_t seed, Portions portions, dumplings_BagLimits limits) {
  Line line = line_new(seed, portions);
  line_refill(&line);
  EXPECT(line.portions.fewest == portions.fewest && line.portions.most == portions.most);
  for (int i = 0; i < HOPPERS; i++) check_refill(line.hoppers[i], portions);
  return audit_new(line, limits);
}

const char *audit_cycle(Audit *audit) {
  Ring ring = look_at_ring(audit);
  spy = (Spy){0};
  const char *problem = run_cycle(&audit->line, &audit->controller);
  EXPECT(!spy.has_repeated && spy.blocks_held == 0);

  // Each thawed load is rejected, and no gate opens on a hopper that's jammed or empty.
  EXPECT((spy.opened & ~ring.ready) == ring.thawed);
  audit->books.rejected_thawed_mg += sum(ring.true_mg, ring.thawed);

  uint64_t gates = spy.opened & ring.ready;
  uint64_t best = best_gates(&ring, audit->limits);
  int64_t advised_before = audit->books.advised_top_ups;
  bool must_stop = false;
  if (best != 0) {
    EXPECT(sum(ring.reading_mg, gates) == sum(ring.reading_mg, best));
    EXPECT(!has_waited_longer(&ring, best, gates));
    check_bag(&ring, gates, audit);
    audit->books.bags_after_advice += audit->was_just_advised;
  } else {
    must_stop = check_miss(&ring, gates, audit);
  }
  audit->was_just_advised = audit->books.advised_top_ups > advised_before;

  EXPECT((problem != NULL) == must_stop);
  check_totals(audit);
  if (must_stop) check_stop(&ring, &audit->line, problem);
  else follow_loads(&ring, audit);
  return problem;
}
