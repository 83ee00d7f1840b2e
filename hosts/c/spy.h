// Records what the controller does to the line. test/hosts.sh builds the tests' copy of
// controller.c so that it calls these functions, and each passes the call on.
#pragma once
#include "line.h"

typedef struct {
  uint64_t opened;     // Bit i says that hopper i's gate opened.
  uint64_t topped_up;  // Bit i says that hopper i was given one more dumpling.
} Spy;

extern Spy spy;

int32_t spy_open_gate(Line *line, int index);
void spy_drop_dumpling(Line *line, int index);
