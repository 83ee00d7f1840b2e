#!/bin/sh
set -eu
# Builds the library for C, and runs the C programs that call it. It runs in the package's folder.

stet build --lib c dumplings.stet -o dist/c

compile() {
  cc -O2 -Wall -Wextra -Werror -iquote dist/c "$@" \
    dist/c/dumplings_try.c dist/c/libdumplings.a -pthread
}

compile -o dist/pick_test hosts/c/pick_test.c
dist/pick_test

compile -o dist/controller_test hosts/c/controller_test.c hosts/c/controller.c hosts/c/line.c
dist/controller_test
