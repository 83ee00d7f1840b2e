// Runs the controller, and checks each cycle against the rules in NOTES.md. It times the loads and
// keeps the books by itself, and takes its numbers from NOTES.md and not from the code it judges.
#pragma once
#include "controller.h"

typedef struct {
  Line line;
  Shift shift;  // The controller's totals.
  Shift books;  // What they should be, going by the gates that opened and the true weights.
  Portions portions;
  int64_t waited_ms[HOPPERS];
} Audit;

Audit audit_new(Line line, dumplings_BagLimits limits);

// Starts a shift on a new line, and checks how its hoppers are first filled.
Audit audit_start_shift(uint64_t seed, Portions portions, dumplings_BagLimits limits);

// Runs a cycle, and ends the test if it broke a rule. The line has to stop on the 60th miss in a
// row, and at no other time. Returns NULL, or why it stopped.
const char *audit_cycle(Audit *audit);
