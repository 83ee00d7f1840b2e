#!/bin/sh
# Runs the controller's tests, in which an audit follows every cycle.
. test/helpers.sh

compile_spied controller_test test/controller/controller_test.c
$out/controller_test
