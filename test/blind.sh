#!/bin/sh
# Tests blind recovery. Advice takes over most misses, and so hides blind recovery and the stops.
# Here the controller is always told that no top-up helps, so that they're checked on every miss.
. test/helpers.sh

for name in $tests_with_or_without_advice; do run_controller_test $name -DIS_BLIND=true; done

build_demo blind
build_demo blind_lax

# expect_as_kept STATUS 'ARGUMENTS'
# The files in test/reports/blind have the report, less its line on advice, and then any reason.
expect_as_kept() {
  expect_shift $1 blind "$2"
  cat $out/stdout $out/stderr |
    grep -vx 'Topped up 0 times on advice, and a bag followed 0 times\.' |
    diff "test/reports/blind/$(echo "$2" | tr ' ' -).txt" -
}

expect_as_kept 0 '500 510 1 3 6'
expect_as_kept 0 '1000 1020 7 6 12'
expect_as_kept 0 '400 410 1 3 6'
expect_as_kept 1 '200 204 1 2 4'
expect_as_kept 1 '1000 1020 1 6 12'

# These often miss.
expect_as_audited 0 blind '400 410 1 3 6'
expect_as_audited 0 blind '5000 5001 1 26 52'

# Two of these mostly miss, and one stops in its third hour.
expect_as_audited 1 blind '5000 5000 2 26 52'
expect_as_audited 1 blind '250 255 3 2 4'
expect_as_audited 1 blind '1000 1020 1 6 12'

# These mostly miss, up to 59 times in a row.
expect_as_audited 0 blind_lax '500 500 15 3 6'
expect_as_audited 0 blind_lax '150 155 25 1 2'

# This one stops for misses in the last cycle of its second hour.
expect_as_audited 1 blind_lax '250 255 2364 2 4'
