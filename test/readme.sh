#!/bin/sh
# Tests that README.md's examples print what it says they do.
. test/helpers.sh

# Builds the example from just the files that README.md names, and runs it.
run_example() {
  readme_code_after "Save this as dist.$1.c:" > $out/$1.c
  cc $flags $out/$1.c $out/libdumplings.a -pthread -o $out/$1
  expect_status 0 $out/$1
}

run_example example
printf 'Open hopper 0\nOpen hopper 3\nExpect 1000 mg over\n' | diff - $out/stdout
sed -n '/^It prints:/,/^    Expect /s/^    //p' README.md | diff - $out/stdout
run_example advice
echo 'Top up hopper 2, for a bag with 3 of 3 samples' | diff - $out/stdout
run_example emptying
printf 'Open hopper 1\nOpen hopper 2\nExpect 6000 mg over\n' | diff - $out/stdout

build_demo plain

expect_shift 0 plain ''
sed -n '/^    Packed /,/^    Rejected /s/^    //p' README.md > $out/shown
tail -n 5 $out/stdout | diff $out/shown -

expect_shift 1 plain '10 12'
sed -n '/^    The line stopped .*nothing fitted/s/^    //p' README.md | diff - $out/stderr

expect_shift 1 plain '20 30'
sed -n '/^    The line stopped .*in hour/s/^    //p' README.md | diff - $out/stderr
