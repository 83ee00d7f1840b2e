// Prints the report that `shift LABEL_GRAMS MAX_GRAMS SEED [FEWEST MOST]` should, for the scripts
// to compare. Its figures are from the audit's books, with the giveaway added up a bag at a time. A
// sixth argument ends the shift after that many cycles. If the line stops, the reason goes to
// standard error.
#include <stdio.h>
#include <stdlib.h>
#include "audit.h"
#include "expect.h"
#include "spy.h"

typedef struct {
  long long bags, misses, giveaway_mg, packed_mg, rejected_mg;
} Tally;

static double grams(int64_t mg) { return (double)mg / 1000; }
static double kilograms(int64_t mg) { return (double)mg / 1000000; }

static void count_cycle(Tally *tally, int64_t bag_mg, int64_t rejected_mg, int32_t label_mg) {
  tally->packed_mg += bag_mg;
  tally->rejected_mg += rejected_mg;
  if (bag_mg == 0) {
    tally->misses++;
  } else {
    tally->bags++;
    tally->giveaway_mg += bag_mg - label_mg;
  }
}

// Returns NULL, or the reason that the line has to give for stopping after this hour.
static const char *judge_hour(int number, Tally hour) {
  if (20 * hour.rejected_mg <= hour.packed_mg) return NULL;
  static char reason[100];
  snprintf(reason, sizeof reason, "in hour %d it rejected %.1f kg to pack %.1f kg", number,
           kilograms(hour.rejected_mg), kilograms(hour.packed_mg));
  return reason;
}

int main(int argc, char **argv) {
  EXPECT(argc == 4 || argc == 6 || argc == 7);
  int label_g = atoi(argv[1]), cycles = argc == 7 ? atoi(argv[6]) : 8 * 3600;
  dumplings_BagLimits limits = {.label_mg = label_g * 1000, .max_mg = atoi(argv[2]) * 1000};
  Portions portions =
    argc > 4 ? (Portions){atoi(argv[4]), atoi(argv[5])} : default_portions(label_g);
  Audit audit = audit_start_shift(strtoull(argv[3], NULL, 10), portions, limits);
  const Totals *books = &audit.books;

  printf("Portions of %d to %d dumplings.\n", portions.fewest, portions.most);
  puts("Hour   Bags  Missed   Given away");
  Tally hour = {0}, all = {0};
  const char *problem = NULL;
  for (int cycle = 1; cycle <= cycles && problem == NULL; cycle++) {
    Totals before = *books;
    problem = audit_cycle(&audit);
    int64_t bag_mg = books->packed_mg - before.packed_mg;
    int64_t rejected_mg = (books->rejected_thawed_mg - before.rejected_thawed_mg) +
                          (books->rejected_in_recovery_mg - before.rejected_in_recovery_mg);
    count_cycle(&hour, bag_mg, rejected_mg, limits.label_mg);
    count_cycle(&all, bag_mg, rejected_mg, limits.label_mg);
    if (cycle % 3600 == 0 && problem == NULL) {
      printf("%4d %6lld %7lld %10.0f g\n", cycle / 3600, hour.bags, hour.misses,
             grams(hour.giveaway_mg));
      if (!IGNORES_WASTE) problem = judge_hour(cycle / 3600, hour);
      hour = (Tally){0};
    }
  }

  printf("\nPacked %lld bags of %d g, %.1f kg in all.\n", all.bags, label_g,
         kilograms(books->packed_mg));
  if (all.bags > 0) {
    printf("Gave away %.2f kg, which is %.2f g a bag or %.2f%%. The scales expected %.2f kg.\n",
           kilograms(all.giveaway_mg), grams(all.giveaway_mg) / all.bags,
           100.0 * all.giveaway_mg / books->packed_mg, kilograms(books->expected_excess_mg));
  }
  printf("Nothing fitted in %lld cycles.\n", all.misses);
  printf("Topped up %lld times on advice, and a bag followed %lld times.\n",
         (long long)books->advised_top_ups, (long long)books->bags_after_advice);
  printf("Rejected %.2f kg to get going again, and %.2f kg that had thawed.\n",
         kilograms(books->rejected_in_recovery_mg), kilograms(books->rejected_thawed_mg));
  if (problem != NULL) fprintf(stderr, "The line stopped with its gates shut: %s\n", problem);
}
