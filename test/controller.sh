#!/bin/sh
# Tests the controller's cycles, each of which is followed by the audit.
. test/helpers.sh

for name in $tests_with_or_without_advice advice; do run_controller_test $name; done
