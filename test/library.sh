#!/bin/sh
# Tests the library's answers from C, up to the largest ring.
. test/helpers.sh

for name in pick_test advice_test; do
  compile $name hosts/c/$name.c
  $out/$name
done
