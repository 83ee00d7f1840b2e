#!/bin/sh
set -eu
# Builds the library for C, and runs the C programs that call it. It runs in the package's folder.

stet build --lib c dumplings.stet -o dist/c

flags='-O2 -Wall -Wextra -Werror -iquote dist/c'

compile() {
  cc $flags "$@" dist/c/dumplings_try.c dist/c/libdumplings.a -pthread
}

stopped_for_misses='The line stopped with its gates shut: nothing fitted in 60 cycles in a row'

# Runs a shift that has to stop, and leaves its outputs in dist/printed.txt and dist/stopped.txt.
expect_misses_to_stop() {
  status=0
  "$@" > dist/printed.txt 2> dist/stopped.txt || status=$?
  [ "$status" -eq 1 ] || { echo "$* exited with $status, and not 1" >&2; exit 1; }
  grep -q "^$stopped_for_misses" dist/stopped.txt
}

compile -o dist/pick_test hosts/c/pick_test.c
dist/pick_test
compile -o dist/advice_test hosts/c/advice_test.c
dist/advice_test

# Prints the block of C that follows these words in README.md.
code_after() {
  sed -n "/$1/,/^\`\`\`\$/p" README.md | sed '1,/^```c$/d; $d'
}

# README.md's examples build as they're shown there, and give the answers that it describes.
run_example() {
  code_after "Save this as dist.$1.c:" > "dist/$1.c"
  cc $flags "dist/$1.c" dist/c/libdumplings.a -pthread -o "dist/$1"
  "dist/$1" > dist/printed.txt
}

run_example example
printf 'Open hopper 0\nOpen hopper 3\nExpect 1000 mg over\n' | diff - dist/printed.txt
run_example advice
echo 'Top up hopper 2, for a bag with 3 of 3 samples' | diff - dist/printed.txt
run_example emptying
printf 'Open hopper 1\nOpen hopper 2\nExpect 6000 mg over\n' | diff - dist/printed.txt

# Its way to carry on after a lack of memory works for each of them.
code_after 'To carry on' > dist/carry_on.inc
compile -iquote dist -o dist/heap_test hosts/c/heap_test.c
dist/heap_test

# The tests' copy of the controller reaches the line and the library through hosts/c/spy.c.
cc $flags -Dline_open_gate=spy_open_gate -Dline_drop_dumpling=spy_drop_dumpling \
  -Ddumplings_try_pick=spy_try_pick -Ddumplings_try_advise=spy_try_advise \
  -c -o dist/spied_controller.o hosts/c/controller.c
audited_line='dist/spied_controller.o hosts/c/spy.c hosts/c/audit.c hosts/c/line.c'

compile -o dist/shift hosts/c/shift.c hosts/c/controller.c hosts/c/line.c
dist/shift > dist/report.txt
grep -q '^Gave away .* g a bag' dist/report.txt
dist/shift 500 510 1 | cmp - dist/report.txt
dist/shift 500 510 1 2 5 | cmp - dist/report.txt

# These shifts run to their end, and print exactly the reports that are kept in test/reports.
for arguments in '500 510 1 3 6' '1000 1020 7 6 12' '1000 1020 1 6 12' '400 410 1 3 6'; do
  dist/shift $arguments > dist/printed.txt
  diff "test/reports/$(echo "$arguments" | tr ' ' -).txt" dist/printed.txt
done

compile -o dist/report_test hosts/c/report_test.c $audited_line

# The pair in dist/lax never stop for waste, and so reach the later hours of a wasteful shift.
mkdir -p dist/lax
compile -o dist/lax/shift -Dcheck_waste=ignore_waste hosts/c/shift.c $audited_line
compile -o dist/lax/report_test -DIGNORES_WASTE=true hosts/c/report_test.c $audited_line

# These take the folder that has the pair of programs, and the shift's arguments.
expect_as_audited() {
  $1/report_test $2 > dist/audited.txt
  $1/shift $2 > dist/printed.txt
  diff dist/audited.txt dist/printed.txt
}

expect_stop_as_audited() {
  expect_misses_to_stop $1/shift $2
  $1/report_test $2 > dist/audited.txt 2> dist/audited_stop.txt ||
    { cat dist/audited_stop.txt >&2; exit 1; }
  diff dist/audited.txt dist/printed.txt
  diff dist/audited_stop.txt dist/stopped.txt
}

# Every figure in the report agrees with an audit of the same shift. After three ordinary shifts come
# two that often miss. The last rejects more milligrams than fit in an int32_t, both as thawed and to
# get going again.
for arguments in '500 510 1 3 6' '1000 1020 7 6 12' '1000 1020 1 6 12' '400 410 1 3 6' \
  '5000 5001 1 26 52' '800000 801000 2'; do
  expect_as_audited dist "$arguments"
done

# Two of these mostly miss (up to 59 times in a row), and one has much giveaway.
for arguments in '250 255 83 2 4' '150 155 432 1 2' '30 100 4 1 2'; do
  expect_as_audited dist/lax "$arguments"
done

# The audit counts each refill against the portions that it prints. These are the default, and then
# the least, the widest and the greatest that can be set.
for arguments in '500 510 1' '100 125 1 1 1' '50000 60000 1 1 1000' '80000 110000 1 1000 1000'; do
  expect_as_audited dist "$arguments"
done

# A shift that misses 60 in a row is audited too, and so is its reason. Two of these always miss, and
# three mostly do, of which one stops in the last cycle of its first hour. The next stops in its
# eighth. The last two are of the largest bag, and pack none and two.
for arguments in '5 10 1 1 2' '10 12 1 1 2' '250 255 2364 2 4' '500 500 15 3 6' '500 500 435 3 6' \
  '600 610 24 4 8' '2147483 2147483 5' '2147483 2147483 1639'; do
  expect_stop_as_audited dist "$arguments"
done

# These mostly miss for over an hour first, and the last stops in its third.
for arguments in '5000 5000 2 26 52' '250 255 3 2 4' '150 155 25 1 2' '250 255 19 2 4'; do
  expect_stop_as_audited dist/lax "$arguments"
done

# README.md shows how the usual report ends.
sed -n '/^    Packed /,/^    Rejected /s/^    //p' README.md > dist/readme.txt
tail -n 5 dist/report.txt | diff dist/readme.txt -

# A shift that runs out of memory in its second hour says so, and reports what it packed until then.
compile -o dist/starved_shift -DPICKS_LEFT=5000 hosts/c/shift.c $audited_line
status=0
dist/starved_shift 500 510 1 3 6 > dist/printed.txt 2> dist/stopped.txt || status=$?
[ "$status" -eq 1 ]
grep -qx 'The line stopped with its gates shut: the picker ran out of memory' dist/stopped.txt
dist/report_test 500 510 1 3 6 5000 > dist/audited.txt
diff dist/audited.txt dist/printed.txt

# A report that can't be written is a failure, however the shift ended. A terminal is written to a
# line at a time, as with stdbuf, so there the failure comes before the final flush.
expect_lost_report() {
  status=0
  "$@" 2> dist/lost.txt || status=$?
  [ "$status" -eq 1 ]
  grep -q "^The report couldn't be written" dist/lost.txt
}

for program in dist/shift dist/starved_shift; do
  expect_lost_report $program > /dev/full
  expect_lost_report stdbuf -oL $program > /dev/full
  expect_lost_report $program >&-
done

# In a log of both outputs, the reason for a stop comes after the report.
dist/starved_shift 2>&1 | tail -n 1 | cmp - dist/stopped.txt
dist/shift 10 12 2>&1 | tail -n 1 | grep -q "^$stopped_for_misses"

# No dumpling is as light as this bag, so the line stops after a minute.
expect_misses_to_stop dist/shift 10 12
diff - dist/printed.txt <<END
Portions of 1 to 2 dumplings.
Hour   Bags  Missed   Given away

Packed 0 bags of 10 g, 0.0 kg in all.
Nothing fitted in 60 cycles.
Topped up 0 times on advice, and a bag followed 0 times.
Rejected 1.03 kg to get going again, and 0.00 kg that had thawed.
END
echo "$stopped_for_misses, with 14 of 14 hoppers in service" | diff - dist/stopped.txt
sed -n '/^    The line stopped .*nothing fitted/s/^    //p' README.md | diff - dist/stopped.txt

# This bag can be made, but not in the first minute, even with advice.
expect_misses_to_stop dist/shift 200 200 1 2 4
grep -q '^Packed 0 bags of 200 g' dist/printed.txt
grep -qx 'Nothing fitted in 60 cycles\.' dist/printed.txt
grep -qx 'Topped up 5 times on advice, and a bag followed 0 times\.' dist/printed.txt
grep -q '^Rejected 1\.60 kg to get going again' dist/printed.txt
echo "$stopped_for_misses, with 14 of 14 hoppers in service" | diff - dist/stopped.txt

# But for its waste, this shift keeps going until its third hour.
expect_misses_to_stop dist/lax/shift 250 255 19 2 4
[ "$(awk '/^ / { printf "%s,", $1 }' dist/printed.txt)" = 1,2, ]
grep -q '^Packed 2829 bags of 250 g' dist/printed.txt
grep -qx 'Nothing fitted in 6217 cycles\.' dist/printed.txt
grep -qx 'Rejected 130\.64 kg to get going again, and 0\.67 kg that had thawed\.' dist/printed.txt

for arguments in '500' '0 10' '500 499' '500g 510' '500 9999999' '500 510 -1' '500 510 1 1' \
  '500 510 1 3' '500 510 1 0 6' '500 510 1 4 3' '500 510 1 3 1001' '500 510 1 3 x' \
  '500 510 1 3 6 9' '500 510 1 -1 6' '500 510 1 2.5 6' '500 510 1 3 4294967302'; do
  status=0
  dist/shift $arguments > dist/printed.txt 2> dist/usage.txt || status=$?
  [ "$status" -eq 2 ]
  [ ! -s dist/printed.txt ]
  grep -q '^usage' dist/usage.txt
done
