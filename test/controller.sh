#!/bin/sh
set -eu
# Runs the controller's tests, in which an audit follows every cycle. It runs in the package's
# folder, and builds in its own, since the other scripts may be running too.

out=dist/controller
stet build --lib c dumplings.stet -o $out

flags="-O2 -Wall -Wextra -Werror -iquote $out"
cc $flags -Dline_open_gate=spy_open_gate -Dline_drop_dumpling=spy_drop_dumpling \
  -Ddumplings_try_pick=spy_try_pick -Ddumplings_try_advise=spy_try_advise \
  -c -o $out/spied_controller.o hosts/c/controller.c
cc $flags -o $out/controller_test hosts/c/controller_test.c $out/spied_controller.o hosts/c/spy.c \
  hosts/c/audit.c hosts/c/line.c $out/dumplings_try.c $out/libdumplings.a -pthread

$out/controller_test
