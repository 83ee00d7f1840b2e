#!/bin/sh
# Tests the library's answers from C, up to the largest ring.
. test/helpers.sh

for name in pick_test advice_test; do
  compile $name test/library/$name.c
  $out/$name
done
