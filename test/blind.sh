#!/bin/sh
set -eu
# Advice takes over most misses, and so hides blind recovery and the stops. This runs the controller
# with a spy which answers that no top-up helps, so that they're checked on every miss. It runs in
# the package's folder, and builds in its own, since test/hosts.sh may be running too.

out=dist/blind
stet build --lib c dumplings.stet -o $out

flags="-O2 -Wall -Wextra -Werror -iquote $out -DIS_BLIND=true"
cc $flags -Dline_open_gate=spy_open_gate -Dline_drop_dumpling=spy_drop_dumpling \
  -Ddumplings_try_pick=spy_try_pick -Ddumplings_try_advise=spy_try_advise \
  -c -o $out/spied_controller.o hosts/c/controller.c

compile() {
  cc $flags "$@" $out/spied_controller.o hosts/c/spy.c hosts/c/audit.c hosts/c/line.c \
    $out/dumplings_try.c $out/libdumplings.a -pthread
}

for program in controller_test report_test shift; do
  compile -o $out/$program hosts/c/$program.c
done

$out/controller_test

# Runs a shift that has to exit with this status, and leaves both its outputs in printed.txt.
expect_status() {
  status=0
  $out/shift $2 > $out/printed.txt 2>&1 || status=$?
  [ "$status" -eq "$1" ] || { echo "shift $2 exited with $status, and not $1" >&2; exit 1; }
}

# test/reports/blind has the portions, and then what these shifts printed before there was advice.
expect_as_kept() {
  expect_status "$1" "$2"
  kept="test/reports/blind/$(echo "$2" | tr ' ' -).txt"
  grep -vx 'Topped up 0 times on advice, and a bag followed 0 times\.' $out/printed.txt |
    diff "$kept" -
}

expect_as_kept 0 '500 510 1 3 6'
expect_as_kept 0 '1000 1020 7 6 12'
expect_as_kept 0 '400 410 1 3 6'
expect_as_kept 1 '200 204 1 2 4'
expect_as_kept 1 '1000 1020 1 6 12'

expect_as_audited() {
  expect_status "$1" "$2"
  $out/report_test $2 > $out/audited.txt 2> $out/audited_stop.txt ||
    { cat $out/audited_stop.txt >&2; exit 1; }
  cat $out/audited.txt $out/audited_stop.txt | diff - $out/printed.txt
}

# These often miss.
expect_as_audited 0 '400 410 1 3 6'
expect_as_audited 0 '5000 5001 1 26 52'

# Two of these mostly miss, and one stops in its third hour.
for arguments in '5000 5000 2 26 52' '250 255 3 2 4' '1000 1020 1 6 12'; do
  expect_as_audited 1 "$arguments"
done

# The rest would soon stop for waste, so that stop is turned off to reach their later hours.
compile -o $out/shift -Dcheck_waste=ignore_waste hosts/c/shift.c
compile -o $out/report_test -DIGNORES_WASTE=true hosts/c/report_test.c

# These mostly miss, up to 59 times in a row.
expect_as_audited 0 '500 500 15 3 6'
expect_as_audited 0 '150 155 25 1 2'

# This one stops for misses in the last cycle of its second hour.
expect_as_audited 1 '250 255 2364 2 4'
