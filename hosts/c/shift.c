// Runs a shift on the simulated line, and shows the supervisor how much food it gave away.
#include <errno.h>
#include <inttypes.h>
#include <stdio.h>
#include <stdlib.h>
#include "controller.h"

enum { HOURS = 8, CYCLES_PER_HOUR = 3600000 / CYCLE_MS, MAX_SET_PORTION = 1000 };

static bool parse_number(const char *text, long long low, long long high, long long *number) {
  char *end;
  errno = 0;
  *number = strtoll(text, &end, 10);
  return errno == 0 && end != text && *end == '\0' && low <= *number && *number <= high;
}

static int64_t giveaway_mg(const Totals *totals, int32_t label_mg) {
  return totals->packed_mg - totals->bags * label_mg;
}

static void print_hour(int hour, const Totals *before, const Totals *after, int32_t label_mg) {
  printf("%4d %6" PRId64 " %7" PRId64 " %10.0f g\n", hour, after->bags - before->bags,
         after->missed_cycles - before->missed_cycles,
         (giveaway_mg(after, label_mg) - giveaway_mg(before, label_mg)) / 1e3);
}

static void print_totals(const Totals *totals, int32_t label_mg) {
  printf("\nPacked %" PRId64 " bags of %" PRId32 " g, %.1f kg in all.\n", totals->bags,
         label_mg / 1000, totals->packed_mg / 1e6);
  if (totals->bags > 0) {
    int64_t given_mg = giveaway_mg(totals, label_mg);
    printf("Gave away %.2f kg, which is %.2f g a bag or %.2f%%. The scales expected %.2f kg.\n",
           given_mg / 1e6, given_mg / 1e3 / totals->bags, 100.0 * given_mg / totals->packed_mg,
           totals->expected_excess_mg / 1e6);
  }
  printf("Nothing fitted in %" PRId64 " cycles.\n", totals->missed_cycles);
  printf("Topped up %" PRId64 " times on advice, and a bag followed %" PRId64 " times.\n",
         totals->advised_top_ups, totals->bags_after_advice);
  printf("Rejected %.2f kg to get going again, and %.2f kg that had thawed.\n",
         totals->rejected_in_recovery_mg / 1e6, totals->rejected_thawed_mg / 1e6);
}

// Prints the totals, and the problem if one stopped the line. Returns the exit status.
static int end_shift(const Controller *controller, const char *problem) {
  print_totals(&controller->totals, controller->limits.label_mg);
  bool is_written = fflush(stdout) == 0 && !ferror(stdout);
  if (!is_written) fprintf(stderr, "The report couldn't be written.\n");
  if (problem != NULL) fprintf(stderr, "The line stopped with its gates shut: %s\n", problem);
  return is_written && problem == NULL ? 0 : 1;
}

int main(int argc, char **argv) {
  long long label_g = 500, max_g = 510, seed = 1, fewest = 0, most = 0;
  if (argc == 2 || argc == 5 || argc > 6 ||
      (argc > 2 && !parse_number(argv[1], 1, INT32_MAX / 1000, &label_g)) ||
      (argc > 2 && !parse_number(argv[2], label_g, INT32_MAX / 1000, &max_g)) ||
      (argc > 3 && !parse_number(argv[3], 0, INT64_MAX, &seed)) ||
      (argc > 5 && !parse_number(argv[4], 1, MAX_SET_PORTION, &fewest)) ||
      (argc > 5 && !parse_number(argv[5], fewest, MAX_SET_PORTION, &most))) {
    fprintf(stderr, "usage: shift [LABEL_GRAMS MAX_GRAMS [SEED [FEWEST MOST]]]\n");
    fprintf(stderr, "These are whole numbers, with 1 <= LABEL_GRAMS <= MAX_GRAMS <= %d.\n",
            INT32_MAX / 1000);
    fprintf(stderr, "A portion is FEWEST to MOST dumplings, with 1 <= FEWEST <= MOST <= %d.\n",
            MAX_SET_PORTION);
    return 2;
  }

  Portions portions =
    argc > 5 ? (Portions){(int32_t)fewest, (int32_t)most} : default_portions((int32_t)label_g);
  Line line = line_new((uint64_t)seed, portions);
  Controller controller = {
    .limits = {.label_mg = (int32_t)label_g * 1000, .max_mg = (int32_t)max_g * 1000}};
  line_refill(&line);

  printf("Portions of %" PRId32 " to %" PRId32 " dumplings.\n", portions.fewest, portions.most);
  printf("Hour   Bags  Missed   Given away\n");
  for (int hour = 1; hour <= HOURS; hour++) {
    Totals before = controller.totals;
    for (int cycle = 0; cycle < CYCLES_PER_HOUR; cycle++) {
      const char *problem = run_cycle(&line, &controller);
      if (problem != NULL) return end_shift(&controller, problem);
    }
    print_hour(hour, &before, &controller.totals, controller.limits.label_mg);
    const char *problem = check_waste(hour, &before, &controller);
    if (problem != NULL) return end_shift(&controller, problem);
  }
  return end_shift(&controller, NULL);
}
