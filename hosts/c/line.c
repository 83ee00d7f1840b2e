#include "line.h"

enum { CYCLES_PER_BATCH = 900, CYCLES_PER_JAM = 1500 };

// Returns a number from low to high, including both. It doesn't use rand, so that a seed gives the
// same shift with any C library.
static int32_t random_between(Line *line, int32_t low, int32_t high) {
  line->random_state = line->random_state * 6364136223846793005u + 1442695040888963407u;
  return low + (int32_t)((line->random_state >> 33) % (uint32_t)(high - low + 1));
}

// Each batch of dough and filling runs a little light or heavy.
static void start_batch(Line *line) {
  line->typical_dumpling_mg = random_between(line, 21000, 23000);
}

void line_drop_dumpling(Line *line, int index) {
  int32_t weight_mg = line->typical_dumpling_mg;
  for (int i = 0; i < 3; i++) weight_mg += random_between(line, -1500, 1500);  // A bell curve.

  Hopper *hopper = &line->hoppers[index];
  if (hopper->weight_mg == 0) hopper->filled_at_ms = line->now_ms;
  hopper->weight_mg += weight_mg;
  hopper->dumplings++;
  line->fed_mg += weight_mg;
}

Portions default_portions(int32_t label_g) {
  int32_t most = (label_g + 50) / 100;
  if (most < 2) most = 2;
  return (Portions){.fewest = most / 2, .most = most};
}

Line line_new(uint64_t seed, Portions portions) {
  Line line = {.portions = portions, .random_state = seed};
  start_batch(&line);
  return line;
}

bool line_is_in_service(const Line *line, int index) {
  return line->now_ms >= line->hoppers[index].jammed_until_ms;
}

int32_t line_read_scale(const Line *line, int index) {
  return line->hoppers[index].weight_mg / SCALE_STEP_MG * SCALE_STEP_MG;
}

void line_refill(Line *line) {
  for (int i = 0; i < HOPPERS; i++) {
    if (line->hoppers[i].weight_mg > 0 || !line_is_in_service(line, i)) continue;
    int32_t count = random_between(line, line->portions.fewest, line->portions.most);
    while (count-- > 0) line_drop_dumpling(line, i);
  }
}

int32_t line_open_gate(Line *line, int index, Destination destination) {
  int32_t weight_mg = line->hoppers[index].weight_mg;
  line->hoppers[index].weight_mg = 0;
  line->hoppers[index].dumplings = 0;
  if (destination == INTO_BAG) line->bagged_mg += weight_mg;
  return weight_mg;
}

void line_wait_for_next_cycle(Line *line) {
  line->now_ms += CYCLE_MS;
  if (line->now_ms / CYCLE_MS % CYCLES_PER_BATCH == 0) start_batch(line);

  if (random_between(line, 1, CYCLES_PER_JAM) == 1) {
    int index = random_between(line, 0, HOPPERS - 1);
    if (line_is_in_service(line, index)) {
      line->hoppers[index].jammed_until_ms = line->now_ms + 60000 * random_between(line, 1, 15);
    }
  }
}
