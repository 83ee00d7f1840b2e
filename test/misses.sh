#!/bin/sh
# Tests shifts that stop because nothing fitted in 60 cycles in a row.
. test/helpers.sh

build_demo plain
build_demo lax

# expect_misses_as_audited KIND 'ARGUMENTS'...
expect_misses_as_audited() {
  kind=$1
  shift
  for arguments in "$@"; do
    expect_as_audited 1 $kind "$arguments"
    expect_stop_for_misses
  done
}

# These always miss.
expect_misses_as_audited plain '5 10 1 1 2' '10 12 1 1 2'

# These mostly miss, and the last stops in the last cycle of its first hour.
expect_misses_as_audited plain '250 255 2364 2 4' '500 500 15 3 6' '500 500 435 3 6'

# This one stops in its eighth hour.
expect_misses_as_audited plain '600 610 24 4 8'

# These are of the largest bag, and pack none and two.
expect_misses_as_audited plain '2147483 2147483 5' '2147483 2147483 1639'

# These mostly miss for over an hour first.
expect_misses_as_audited lax '5000 5000 2 26 52' '250 255 3 2 4' '150 155 25 1 2'

# But for its waste, this shift keeps going until its third hour.
expect_misses_as_audited lax '250 255 19 2 4'
expect_hours 2
expect_line 'Packed 2829 bags of 250 g'
expect_line 'Nothing fitted in 6217 cycles\.$'
expect_line 'Rejected 130\.64 kg to get going again, and 0\.67 kg that had thawed\.$'

# No dumpling is as light as this bag, so the line stops after a minute.
expect_shift 1 plain '10 12'
expect_stop_for_misses 14
diff - $out/stdout <<END
Portions of 1 to 2 dumplings.
Hour   Bags  Missed   Given away

Packed 0 bags of 10 g, 0.0 kg in all.
Nothing fitted in 60 cycles.
Topped up 0 times on advice, and a bag followed 0 times.
Rejected 1.03 kg to get going again, and 0.00 kg that had thawed.
END

# This bag can be made, but not in the first minute, even with advice.
expect_shift 1 plain '200 200 1 2 4'
expect_stop_for_misses 14
expect_line 'Packed 0 bags of 200 g'
expect_line 'Nothing fitted in 60 cycles\.$'
expect_line 'Topped up 5 times on advice, and a bag followed 0 times\.$'
expect_line 'Rejected 1\.60 kg to get going again'
