#!/bin/sh
# Tests the stop for waste, which follows an hour that rejected over a twentieth of what it packed.
. test/helpers.sh

run_controller_test waste
build_demo plain

expect_shift 1 plain '20 30'
expect_hours 1
expect_reason 'in hour 1 it rejected 79\.4 kg to pack 15\.9 kg'
expect_line 'Packed 718 bags'

# This shift as a whole rejects under a twentieth.
expect_shift 1 plain '250 255 83'
expect_hours 4
expect_reason 'in hour 4 it rejected 23\.0 kg to pack 390\.3 kg'
expect_line 'Packed 7469 bags'

expect_shift 1 plain '250 255 4'
expect_hours 8
expect_reason 'in hour 8 it rejected 29\.3 kg to pack 332\.9 kg'

# This one never misses, and all that it rejects had thawed.
expect_shift 1 plain '30 100 4'
expect_hours 1
expect_reason 'in hour 1 it rejected 9\.8 kg to pack 155\.8 kg'

# This one's first hour rejects 16%, but its last cycle is the 60th miss, which comes first.
expect_shift 1 plain '500 500 435 3 6'
expect_hours 0
expect_stop_for_misses 11
expect_line 'Packed 770 bags'
expect_line 'Nothing fitted in 2830 cycles'

# This one's worst hour rejects 4.9%.
expect_as_audited 0 plain '250 255 1'
expect_line 'Packed 17435 bags'

# These reject about a twentieth, so they end in many different hours.
for seed in 2 3 4 5 6; do expect_as_audited 1 plain "250 255 $seed"; done
for seed in 1 2 3 4 5 6; do expect_as_audited 1 plain "150 157 $seed"; done

# These reject far more.
for seed in 1 2 3 4 5 6; do
  expect_as_audited 1 plain "20 30 $seed"
  expect_as_audited 1 plain "5000 5000 $seed 26 52"
done
