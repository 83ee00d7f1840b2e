#!/bin/sh
# Tests the figures in the report, for shifts that run to their end.
. test/helpers.sh

build_demo plain
build_demo lax

# These print exactly the reports that are kept in test/reports. The last often misses.
for arguments in '500 510 1 3 6' '1000 1020 7 6 12' '1000 1020 1 6 12' '400 410 1 3 6'; do
  expect_as_audited 0 plain "$arguments"
  diff "test/reports/$(echo "$arguments" | tr ' ' -).txt" $out/stdout
done

# This one often misses too.
expect_as_audited 0 plain '5000 5001 1 26 52'

# This one rejects more milligrams than fit in an int32_t, both as thawed and to get going again.
expect_as_audited 0 plain '800000 801000 2'

# These mostly miss, up to 59 times in a row.
expect_as_audited 0 lax '250 255 83 2 4'
expect_as_audited 0 lax '150 155 432 1 2'

# This one has much giveaway.
expect_as_audited 0 lax '30 100 4 1 2'
