#include "spy.h"
#include "expect.h"

Spy spy;

static void record_once(uint64_t *hoppers, int index) {
  EXPECT(0 <= index && index < HOPPERS && !(*hoppers >> index & 1));
  *hoppers |= UINT64_C(1) << index;
}

int32_t spy_open_gate(Line *line, int index) {
  record_once(&spy.opened, index);
  return line_open_gate(line, index);
}

void spy_drop_dumpling(Line *line, int index) {
  record_once(&spy.topped_up, index);
  line_drop_dumpling(line, index);
}
