// Tests the default portions, and the refills that the feeder makes from any portions.
#include "helpers.h"

// The most is the label's nearest hundred grams, with halves going up, and at least 2.
static void test_the_default_portions_of_every_label(void) {
  for (int32_t label_g = 1; label_g <= INT32_MAX / 1000; label_g++) {
    Portions portions = default_portions(label_g);
    int32_t over_g = label_g - 100 * portions.most;
    EXPECT(label_g < 150 ? portions.most == 2 : -50 <= over_g && over_g < 50);
    EXPECT(portions.most == 2 * portions.fewest || portions.most == 2 * portions.fewest + 1);
  }
}

// The audit keeps each refill within the portions, and this sees that both ends are drawn. Any load
// makes a bag, so nothing is topped up.
static void test_refills_span_the_portions(Portions portions) {
  Audit audit = audit_start_shift(1, portions, (dumplings_BagLimits){1000, INT32_MAX});
  bool has_fewest = false, has_most = false;
  for (int cycle = 0; cycle < 1000; cycle++) {
    run_cycles(&audit, 1);
    for (int i = 0; i < HOPPERS; i++) {
      has_fewest |= audit.line.hoppers[i].dumplings == portions.fewest;
      has_most |= audit.line.hoppers[i].dumplings == portions.most;
    }
  }
  EXPECT(has_fewest && has_most && audit.controller.totals.missed_cycles == 0);
}

int main(void) {
  test_the_default_portions_of_every_label();
  test_refills_span_the_portions((Portions){1, 1});
  test_refills_span_the_portions((Portions){2, 5});
  test_refills_span_the_portions((Portions){1, 100});
  test_refills_span_the_portions((Portions){999, 1000});
}
