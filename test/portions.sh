#!/bin/sh
# Tests the portions that the feeder drops into an empty hopper.
. test/helpers.sh

run_controller_test portions
build_demo plain

# expect_portions 'FEWEST to MOST' 'LABELS'
# The report for each of the labels begins with these portions.
expect_portions() {
  for label in $2; do
    first=$($out/plain/shift $label $label 2>&1 | sed -n 1p)
    [ "$first" = "Portions of $1 dumplings." ] || fail "for $label g: $first"
  done
}

expect_portions '1 to 2' '1 200 249'
expect_portions '1 to 3' '250 349'
expect_portions '2 to 4' '350 449'
expect_portions '2 to 5' '450 500'
expect_portions '3 to 6' 600
expect_portions '5 to 10' 1000
expect_portions '10737 to 21475' 2147483

expect_shift 0 plain ''
expect_line 'Portions of 2 to 5 dumplings\.'
expect_line 'Packed 28770 bags'
expect_line 'Gave away 13\.94 kg'
expect_line 'Nothing fitted in 30 cycles'

expect_shift 0 plain '200 210'
expect_line 'Packed 26993 bags'
expect_line 'Rejected 2\.09 kg to get going again, and 1\.34 kg that had thawed'

# These healthy lines finish.
expect_shift 0 plain '600 610 24'
expect_line 'Packed 28771 bags'
expect_shift 0 plain '200 210 6'
expect_line 'Packed 27537 bags'
expect_shift 0 plain '200 210 27'
expect_line 'Packed 26828 bags'

# With other portions, the first one's loads end up all alike.
expect_shift 1 plain '600 610 24 4 8'
expect_line 'Packed 25951 bags'
expect_stop_for_misses

# Bags of any ordinary size, with 10 g to spare, finish their shift and reject under 0.2% of what
# they pack. This tries each side of every 50 g, so that a step in the portions would show.
for step in $(seq 200 50 1000); do
  for label in $((step - 1)) $step; do
    expect_shift 0 plain "$label $((label + 10))"
    awk '/^Packed/ { packed = $7 } /^Rejected/ { rejected = $2 + $9 }
      END { exit !(500 * rejected < packed) }' $out/stdout ||
      fail "bags of $label g reject too much: $(tail -n 1 $out/stdout)"
  done
done

# The audit counts each refill against the portions that it prints. These are the default, and then
# the least, the widest and the greatest that can be set.
for arguments in '500 510 1' '100 125 1 1 1' '50000 60000 1 1 1000' '80000 110000 1 1000 1000'; do
  expect_as_audited 0 plain "$arguments"
done
