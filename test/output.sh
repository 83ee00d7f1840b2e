#!/bin/sh
# Tests where the demo's output goes, and what it does when the report can't be written.
. test/helpers.sh

build_demo plain
build_demo starved

# In a log of both outputs, the reason for a stop comes after the whole report.
expect_reason_last() {
  expect_shift 1 $1 "$2"
  cat $out/stdout $out/stderr > $out/in_order
  $out/$1/shift $2 2>&1 | diff $out/in_order -
}

expect_reason_last starved ''
expect_reason 'the picker ran out of memory'
expect_reason_last plain '10 12'
expect_stop_for_misses

to_full_device() { "$@" > /dev/full; }
to_closed_output() { "$@" >&-; }

expect_lost_report() {
  expect_status 1 "$@"
  grep -q "^The report couldn't be written" $out/stderr || fail "$* didn't say what went wrong"
}

# A report that can't be written is a failure, however the shift ended. A terminal is written to a
# line at a time, as with stdbuf, so there the failure comes before the final flush.
for kind in plain starved; do
  expect_lost_report to_full_device $out/$kind/shift
  expect_lost_report to_full_device stdbuf -oL $out/$kind/shift
  expect_lost_report to_closed_output $out/$kind/shift
done

# If the line stops too, both are said.
expect_lost_report to_full_device $out/plain/shift 20 30
diff - $out/stderr <<END
The report couldn't be written.
The line stopped with its gates shut: in hour 1 it rejected 79.4 kg to pack 15.9 kg
END
