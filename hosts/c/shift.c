// Runs a shift on the simulated line, and shows the supervisor how much food it gave away.
#include <errno.h>
#include <inttypes.h>
#include <stdio.h>
#include <stdlib.h>
#include "controller.h"

enum { HOURS = 8, CYCLES_PER_HOUR = 3600000 / CYCLE_MS };
enum { MAX_GRAMS = INT32_MAX / 1000, MAX_SET_PORTION = 1000 };

typedef struct {
  dumplings_BagLimits limits;
  uint64_t seed;
  Portions portions;
} Settings;

static bool parse_number(const char *text, long long low, long long high, long long *number) {
  char *end;
  errno = 0;
  *number = strtoll(text, &end, 10);
  return errno == 0 && end != text && *end == '\0' && low <= *number && *number <= high;
}

// Returns false if the arguments aren't as `print_usage` says.
static bool parse_settings(int argc, char **argv, Settings *settings) {
  bool has_limits = argc > 1, has_seed = argc > 3, has_portions = argc > 4;
  bool has_half_a_pair = argc == 2 || argc == 5;
  if (has_half_a_pair || argc > 6) return false;

  long long label_g = 500, max_g = 510;
  if (has_limits) {
    if (!parse_number(argv[1], 1, MAX_GRAMS, &label_g)) return false;
    if (!parse_number(argv[2], label_g, MAX_GRAMS, &max_g)) return false;
  }
  settings->limits.label_mg = (int32_t)label_g * 1000;
  settings->limits.max_mg = (int32_t)max_g * 1000;

  long long seed = 1;
  if (has_seed && !parse_number(argv[3], 0, INT64_MAX, &seed)) return false;
  settings->seed = (uint64_t)seed;

  settings->portions = default_portions((int32_t)label_g);
  if (has_portions) {
    long long fewest, most;
    if (!parse_number(argv[4], 1, MAX_SET_PORTION, &fewest)) return false;
    if (!parse_number(argv[5], fewest, MAX_SET_PORTION, &most)) return false;
    settings->portions = (Portions){.fewest = (int32_t)fewest, .most = (int32_t)most};
  }
  return true;
}

static void print_usage(void) {
  fprintf(stderr, "usage: shift [LABEL_GRAMS MAX_GRAMS [SEED [FEWEST MOST]]]\n");
  fprintf(stderr, "These are whole numbers, with 1 <= LABEL_GRAMS <= MAX_GRAMS <= %d.\n",
          MAX_GRAMS);
  fprintf(stderr, "A portion is FEWEST to MOST dumplings, with 1 <= FEWEST <= MOST <= %d.\n",
          MAX_SET_PORTION);
}

static int64_t giveaway_mg(const Totals *totals, int32_t label_mg) {
  return totals->packed_mg - totals->bags * label_mg;
}

static void print_heading(Portions portions) {
  printf("Portions of %" PRId32 " to %" PRId32 " dumplings.\n", portions.fewest, portions.most);
  printf("Hour   Bags  Missed   Given away\n");
}

static void print_hour(int hour, const Totals *before, const Totals *after, int32_t label_mg) {
  printf("%4d %6" PRId64 " %7" PRId64 " %10.0f g\n", hour, after->bags - before->bags,
         after->missed_cycles - before->missed_cycles,
         (giveaway_mg(after, label_mg) - giveaway_mg(before, label_mg)) / 1e3);
}

static void print_totals(const Totals *totals, int32_t label_mg) {
  printf("\nPacked %" PRId64 " bags of %" PRId32 " g, %.1f kg in all.\n", totals->bags,
         label_mg / 1000, totals->packed_mg / 1e6);
  if (totals->bags > 0) {
    int64_t given_mg = giveaway_mg(totals, label_mg);
    printf("Gave away %.2f kg, which is %.2f g a bag or %.2f%%. The scales expected %.2f kg.\n",
           given_mg / 1e6, given_mg / 1e3 / totals->bags, 100.0 * given_mg / totals->packed_mg,
           totals->expected_excess_mg / 1e6);
  }
  printf("Nothing fitted in %" PRId64 " cycles.\n", totals->missed_cycles);
  printf("Topped up %" PRId64 " times on advice, and a bag followed %" PRId64 " times.\n",
         totals->advised_top_ups, totals->bags_after_advice);
  printf("Rejected %.2f kg to get going again, and %.2f kg that had thawed.\n",
         totals->rejected_in_recovery_mg / 1e6, totals->rejected_thawed_mg / 1e6);
}

// Prints the totals, and the problem if one stopped the line. Returns the exit status.
static int end_shift(const Controller *controller, const char *problem) {
  print_totals(&controller->totals, controller->limits.label_mg);
  bool is_written = fflush(stdout) == 0 && !ferror(stdout);
  if (!is_written) fprintf(stderr, "The report couldn't be written.\n");
  if (problem != NULL) fprintf(stderr, "The line stopped with its gates shut: %s\n", problem);
  return is_written && problem == NULL ? 0 : 1;
}

// Runs an hour's cycles, and prints its row if they all ran. Returns NULL, or why the line has to
// stop.
static const char *run_hour(int hour, Line *line, Controller *controller) {
  Totals before = controller->totals;
  for (int cycle = 0; cycle < CYCLES_PER_HOUR; cycle++) {
    const char *problem = run_cycle(line, controller);
    if (problem != NULL) return problem;
  }
  print_hour(hour, &before, &controller->totals, controller->limits.label_mg);
  return check_waste(hour, &before, controller);
}

// Returns the exit status.
static int run_shift(Settings settings) {
  Line line = line_new(settings.seed, settings.portions);
  Controller controller = {.limits = settings.limits};
  line_refill(&line);

  print_heading(settings.portions);
  const char *problem = NULL;
  for (int hour = 1; hour <= HOURS && problem == NULL; hour++) {
    problem = run_hour(hour, &line, &controller);
  }
  return end_shift(&controller, problem);
}

int main(int argc, char **argv) {
  Settings settings;
  if (!parse_settings(argc, argv, &settings)) {
    print_usage();
    return 2;
  }
  return run_shift(settings);
}
