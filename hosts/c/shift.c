// Runs a shift on the simulated line, and shows the supervisor how much food it gave away.
#include <errno.h>
#include <inttypes.h>
#include <stdio.h>
#include <stdlib.h>
#include "controller.h"

enum { HOURS = 8, CYCLES_PER_HOUR = 3600000 / CYCLE_MS, MAX_SET_PORTION = 1000 };

static bool parse_number(const char *text, long long low, long long high, long long *number) {
  char *end;
  errno = 0;
  *number = strtoll(text, &end, 10);
  return errno == 0 && end != text && *end == '\0' && low <= *number && *number <= high;
}

static int64_t giveaway_mg(const Shift *shift) {
  return shift->packed_mg - shift->bags * shift->limits.label_mg;
}

static void print_hour(int hour, const Shift *before, const Shift *after) {
  printf("%4d %6" PRId64 " %7" PRId64 " %10.0f g\n", hour, after->bags - before->bags,
         after->missed_cycles - before->missed_cycles,
         (giveaway_mg(after) - giveaway_mg(before)) / 1e3);
}

static void print_totals(const Shift *shift) {
  printf("\nPacked %" PRId64 " bags of %" PRId32 " g, %.1f kg in all.\n", shift->bags,
         shift->limits.label_mg / 1000, shift->packed_mg / 1e6);
  if (shift->bags > 0) {
    printf("Gave away %.2f kg, which is %.2f g a bag or %.2f%%. The scales expected %.2f kg.\n",
           giveaway_mg(shift) / 1e6, giveaway_mg(shift) / 1e3 / shift->bags,
           100.0 * giveaway_mg(shift) / shift->packed_mg, shift->expected_excess_mg / 1e6);
  }
  printf("Nothing fitted in %" PRId64 " cycles.\n", shift->missed_cycles);
  printf("Topped up %" PRId64 " times on advice, and a bag followed %" PRId64 " times.\n",
         shift->advised_top_ups, shift->bags_after_advice);
  printf("Rejected %.2f kg to get going again, and %.2f kg that had thawed.\n",
         shift->cleared_mg / 1e6, shift->thawed_mg / 1e6);
}

// Prints the totals, and the problem if one stopped the line. Returns the exit status.
static int end_shift(const Shift *shift, const char *problem) {
  print_totals(shift);
  bool is_written = fflush(stdout) == 0 && !ferror(stdout);
  if (!is_written) fprintf(stderr, "The report couldn't be written.\n");
  if (problem != NULL) fprintf(stderr, "The line stopped with its gates shut: %s\n", problem);
  return is_written && problem == NULL ? 0 : 1;
}

int main(int argc, char **argv) {
  long long label_g = 500, max_g = 510, seed = 1, fewest = 0, most = 0;
  if (argc == 2 || argc == 5 || argc > 6 ||
      (argc > 2 && !parse_number(argv[1], 1, INT32_MAX / 1000, &label_g)) ||
      (argc > 2 && !parse_number(argv[2], label_g, INT32_MAX / 1000, &max_g)) ||
      (argc > 3 && !parse_number(argv[3], 0, INT64_MAX, &seed)) ||
      (argc > 5 && !parse_number(argv[4], 1, MAX_SET_PORTION, &fewest)) ||
      (argc > 5 && !parse_number(argv[5], fewest, MAX_SET_PORTION, &most))) {
    fprintf(stderr, "usage: shift [LABEL_GRAMS MAX_GRAMS [SEED [FEWEST MOST]]]\n");
    fprintf(stderr, "These are whole numbers, with 1 <= LABEL_GRAMS <= MAX_GRAMS <= %d.\n",
            INT32_MAX / 1000);
    fprintf(stderr, "A portion is FEWEST to MOST dumplings, with 1 <= FEWEST <= MOST <= %d.\n",
            MAX_SET_PORTION);
    return 2;
  }

  Portions portions =
    argc > 5 ? (Portions){(int32_t)fewest, (int32_t)most} : default_portions((int32_t)label_g);
  Line line = line_new((uint64_t)seed, portions);
  Shift shift = {.limits = {.label_mg = (int32_t)label_g * 1000, .max_mg = (int32_t)max_g * 1000}};
  line_refill(&line);

  printf("Portions of %" PRId32 " to %" PRId32 " dumplings.\n", portions.fewest, portions.most);
  printf("Hour   Bags  Missed   Given away\n");
  for (int hour = 1; hour <= HOURS; hour++) {
    Shift before = shift;
    for (int cycle = 0; cycle < CYCLES_PER_HOUR; cycle++) {
      const char *problem = run_cycle(&line, &shift);
      if (problem != NULL) return end_shift(&shift, problem);
    }
    print_hour(hour, &before, &shift);
    const char *problem = check_waste(hour, &before, &shift);
    if (problem != NULL) return end_shift(&shift, problem);
  }
  return end_shift(&shift, NULL);
}
