#!/bin/sh
set -eu
# Tests that the default portions suit the bag. It runs in the package's folder, and builds in its
# own, since the other scripts may be running too.

out=dist/portions
stet build --lib c dumplings.stet -o $out
cc -O2 -Wall -Wextra -Werror -iquote $out -o $out/shift hosts/c/shift.c hosts/c/controller.c \
  hosts/c/line.c $out/dumplings_try.c $out/libdumplings.a -pthread

# Runs a shift that has to exit with this status, and leaves both its outputs in printed.txt.
expect_status() {
  status=0
  $out/shift $2 > $out/printed.txt 2>&1 || status=$?
  [ "$status" -eq "$1" ] || { echo "shift $2 exited with $status, and not $1" >&2; exit 1; }
}

expect_line() {
  grep -q "^$1" $out/printed.txt || { echo "no line begins with: $1" >&2; exit 1; }
}

# The report for each of the labels begins with these portions.
expect_portions() {
  for label in $2; do
    first=$($out/shift $label $label 2>&1 | sed -n 1p)
    [ "$first" = "Portions of $1 dumplings." ] || { echo "for $label g: $first" >&2; exit 1; }
  done
}

expect_portions '1 to 2' '1 200 249'
expect_portions '1 to 3' '250 349'
expect_portions '2 to 4' '350 449'
expect_portions '2 to 5' '450 500'
expect_portions '3 to 6' 600
expect_portions '5 to 10' 1000
expect_portions '10737 to 21475' 2147483

expect_status 0 ''
expect_line 'Portions of 2 to 5 dumplings\.'
expect_line 'Packed 28770 bags'
expect_line 'Gave away 13\.94 kg'
expect_line 'Nothing fitted in 30 cycles'

expect_status 0 '200 210'
expect_line 'Packed 26993 bags'
expect_line 'Rejected 2\.09 kg to get going again, and 1\.34 kg that had thawed'

# These healthy lines finish.
expect_status 0 '600 610 24'
expect_line 'Packed 28771 bags'
expect_status 0 '200 210 6'
expect_line 'Packed 27537 bags'
expect_status 0 '200 210 27'
expect_line 'Packed 26828 bags'

# With other portions, the first one's loads end up all alike.
expect_status 1 '600 610 24 4 8'
expect_line 'Packed 25951 bags'
expect_line 'The line stopped with its gates shut: nothing fitted in 60 cycles in a row'

# Bags of any ordinary size, with 10 g to spare, finish their shift and reject under 0.2% of what
# they pack. This tries each side of every 50 g, so that a step in the portions would show.
for step in $(seq 200 50 1000); do
  for label in $((step - 1)) $step; do
    expect_status 0 "$label $((label + 10))"
    awk '/^Packed/ { packed = $7 } /^Rejected/ { rejected = $2 + $9 }
      END { exit !(500 * rejected < packed) }' $out/printed.txt ||
      { echo "bags of $label g waste too much: $(tail -n 1 $out/printed.txt)" >&2; exit 1; }
  done
done
