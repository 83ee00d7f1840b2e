// The simulated hardware: a feeder, and a ring of hoppers that each have a scale and a gate. A gate
// opens over either the bag or the reject chute.
#pragma once
#include <stdbool.h>
#include <stdint.h>

enum { HOPPERS = 14, CYCLE_MS = 1000, SCALE_STEP_MG = 100 };

typedef struct {
  int32_t weight_mg;  // The true weight, which the controller only sees through the scale.
  int32_t dumplings;  // How many are in it, which the controller can't see at all.
  int64_t filled_at_ms;
  int64_t jammed_until_ms;
} Hopper;

// How many dumplings the feeder drops into an empty hopper, including both ends.
typedef struct {
  int32_t fewest, most;
} Portions;

typedef struct {
  Hopper hoppers[HOPPERS];
  Portions portions;
  int64_t now_ms;
  int64_t fed_mg;     // All the food that has entered the ring.
  int64_t bagged_mg;  // All the food that has fallen into a bag.
  int32_t typical_dumpling_mg;
  uint64_t random_state;
} Line;

typedef enum { INTO_BAG, INTO_REJECT_CHUTE } Destination;

// The portions for this label weight, unless the supervisor sets others.
Portions default_portions(int32_t label_g);

// Returns a line with empty hoppers. The same seed always makes the same dumplings and jams.
Line line_new(uint64_t seed, Portions portions);

bool line_is_in_service(const Line *line, int index);

// A scale rounds down, so a bag never holds less than its readings add up to.
int32_t line_read_scale(const Line *line, int index);

// Drops a portion into each empty hopper that's in service.
void line_refill(Line *line);

void line_drop_dumpling(Line *line, int index);

// Empties a hopper, and returns the true weight that fell.
int32_t line_open_gate(Line *line, int index, Destination destination);

// Lets a cycle's time pass, in which a hopper may jam.
void line_wait_for_next_cycle(Line *line);
