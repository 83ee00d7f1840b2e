#!/bin/sh
set -eu
# Tests the stop after an hour that wasted too much. It runs in the package's folder, and builds in
# its own, since the other scripts may be running too.

out=dist/waste
stet build --lib c dumplings.stet -o $out

flags="-O2 -Wall -Wextra -Werror -iquote $out"
cc $flags -o $out/shift hosts/c/shift.c hosts/c/controller.c hosts/c/line.c \
  $out/dumplings_try.c $out/libdumplings.a -pthread

# Runs a shift that has to exit with this status. Its outputs go in printed.txt and stopped.txt.
expect_status() {
  status=0
  $out/shift $2 > $out/printed.txt 2> $out/stopped.txt || status=$?
  [ "$status" -eq "$1" ] || { echo "shift $2 exited with $status, and not $1" >&2; exit 1; }
}

# The arguments are the shift's, the number of hours' rows, and the reason.
expect_stop() {
  expect_status 1 "$1"
  [ "$(grep -c '^ ' $out/printed.txt)" -eq "$2" ]
  echo "The line stopped with its gates shut: $3" | diff - $out/stopped.txt
}

expect_stop '20 30' 1 'in hour 1 it rejected 79.4 kg to pack 15.9 kg'
grep -q '^Packed 718 bags' $out/printed.txt
sed -n '/^    The line stopped .*in hour/s/^    //p' README.md | diff - $out/stopped.txt

# This shift's waste as a whole is under a twentieth.
expect_stop '250 255 83' 4 'in hour 4 it rejected 23.0 kg to pack 390.3 kg'
grep -q '^Packed 7469 bags' $out/printed.txt

expect_stop '250 255 4' 8 'in hour 8 it rejected 29.3 kg to pack 332.9 kg'

# This one never misses, and all its waste had thawed.
expect_stop '30 100 4' 1 'in hour 1 it rejected 9.8 kg to pack 155.8 kg'

# This one's first hour wastes 16%, but its last cycle is the 60th miss, which comes first.
expect_stop '500 500 435 3 6' 0 \
  'nothing fitted in 60 cycles in a row, with 11 of 14 hoppers in service'
grep -q '^Packed 770 bags' $out/printed.txt
grep -q '^Nothing fitted in 2830 cycles' $out/printed.txt

# This one's worst hour wastes 4.9%.
expect_status 0 '250 255 1'
grep -q '^Packed 17435 bags' $out/printed.txt

# Any shift has to stop just where its audit does, with the same report and reason.
cc $flags -Dline_open_gate=spy_open_gate -Dline_drop_dumpling=spy_drop_dumpling \
  -Ddumplings_try_pick=spy_try_pick -Ddumplings_try_advise=spy_try_advise \
  -c -o $out/spied_controller.o hosts/c/controller.c
cc $flags -o $out/report_test hosts/c/report_test.c $out/spied_controller.o hosts/c/spy.c \
  hosts/c/audit.c hosts/c/line.c $out/dumplings_try.c $out/libdumplings.a -pthread

expect_as_audited() {
  $out/report_test $1 > $out/audited.txt 2> $out/audited_stop.txt ||
    { cat $out/audited_stop.txt >&2; exit 1; }
  if [ -s $out/audited_stop.txt ]; then expect_status 1 "$1"; else expect_status 0 "$1"; fi
  diff $out/audited.txt $out/printed.txt
  diff $out/audited_stop.txt $out/stopped.txt
}

# The first two settings waste about a twentieth, so their shifts end in many different hours. The
# others waste far more.
for seed in 1 2 3 4 5 6; do
  for arguments in "250 255 $seed" "150 157 $seed" "20 30 $seed" "5000 5000 $seed 26 52"; do
    expect_as_audited "$arguments"
  done
done
