#!/bin/sh
# Tests how the demo reads its arguments.
. test/helpers.sh

build_demo plain

# Those that are left out have their defaults.
expect_shift 0 plain ''
expect_line 'Gave away .* g a bag'
mv $out/stdout $out/usual
for arguments in '500 510 1' '500 510 1 2 5'; do
  expect_shift 0 plain "$arguments"
  diff $out/usual $out/stdout
done

# expect_refused 'ARGUMENTS'...
expect_refused() {
  for arguments in "$@"; do
    expect_shift 2 plain "$arguments"
    [ ! -s $out/stdout ] || fail "shift $arguments printed a report"
    grep -q '^usage' $out/stderr || fail "shift $arguments didn't print its usage"
  done
}

# The weights come as a pair, and so do the portions.
expect_refused '500' '500 510 1 1' '500 510 1 3' '500 510 1 3 6 9'

# Weights are whole grams, in order, whose milligrams fit in an int32_t.
expect_refused '0 10' '500 499' '500g 510' '500 9999999' '2147483 2147484'

# A seed is from 0 to the most that fits in an int64_t.
expect_shift 0 plain '500 510 0'
expect_line 'Packed 28776 bags'
expect_shift 0 plain '500 510 9223372036854775807'
expect_line 'Packed 28789 bags'
expect_refused '500 510 -1' '500 510 9223372036854775808'

# Portions are whole numbers, in order, from 1 to 1000.
expect_refused '500 510 1 0 6' '500 510 1 -1 6' '500 510 1 4 3' '500 510 1 3 1001' \
  '500 510 1 3 x' '500 510 1 2.5 6' '500 510 1 3 4294967302'

# That limit is only on portions that are set.
expect_shift 0 plain '100050 100100'
head -n 1 $out/stdout | grep -qx 'Portions of 500 to 1001 dumplings\.'
expect_line 'Packed 28331 bags'
expect_refused '100050 100100 1 500 1001'
