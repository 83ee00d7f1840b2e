#!/bin/sh
# Tests what happens when memory runs out.
. test/helpers.sh

# A caller can carry on, with the very lines that README.md gives.
readme_code_after 'To carry on' > $out/carry_on.inc
compile heap_test test/library/heap_test.c
$out/heap_test

# The demo says why it stopped, and reports what it packed until then.
build_demo starved
expect_shift 1 starved '500 510 1 3 6'
expect_reason 'the picker ran out of memory'
$out/starved/report_test 500 510 1 3 6 5000 > $out/audited_stdout
diff $out/audited_stdout $out/stdout
