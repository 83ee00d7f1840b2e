#!/bin/sh
# Tests how the demo reads its arguments.
. test/helpers.sh

build_demo plain

# Those that are left out have their defaults.
expect_shift 0 plain ''
expect_line 'Gave away .* g a bag'
mv $out/stdout $out/usual
for arguments in '500 510 1' '500 510 1 2 5'; do
  expect_shift 0 plain "$arguments"
  diff $out/usual $out/stdout
done

for arguments in '500' '0 10' '500 499' '500g 510' '500 9999999' '500 510 -1' '500 510 1 1' \
  '500 510 1 3' '500 510 1 0 6' '500 510 1 4 3' '500 510 1 3 1001' '500 510 1 3 x' \
  '500 510 1 3 6 9' '500 510 1 -1 6' '500 510 1 2.5 6' '500 510 1 3 4294967302'; do
  expect_shift 2 plain "$arguments"
  [ ! -s $out/stdout ] || fail "shift $arguments printed a report"
  grep -q '^usage' $out/stderr || fail "shift $arguments didn't print its usage"
done
