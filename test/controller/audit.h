// Runs the controller, and checks each cycle against the rules in README.md and NOTES.md. It times
// the loads and keeps the books by itself, and takes its numbers from those rules and not from the
// code it judges.
#pragma once
#include "controller.h"

typedef struct {
  Line line;
  Controller controller;

  // The audit's own copies of the settings, and its own account of all that the controller keeps.
  dumplings_BagLimits limits;
  Portions portions;
  Totals books;  // Going by the gates that opened and the true weights.
  int64_t misses_in_a_row;
  bool was_just_advised;
  int64_t waited_ms[HOPPERS];
} Audit;

Audit audit_new(Line line, dumplings_BagLimits limits);

// Starts a shift on a new line, and checks how its hoppers are first filled.
Audit audit_start_shift(uint64_t seed, Portions portions, dumplings_BagLimits limits);

// Runs a cycle, and ends the test if it broke a rule. The line has to stop on the 60th miss in a
// row, and at no other time. Returns NULL, or why it stopped.
const char *audit_cycle(Audit *audit);
