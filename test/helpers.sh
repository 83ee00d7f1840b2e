# The helpers that every script in this folder starts by reading. This file has no #! line, so it
# isn't run as a test itself. The scripts run in the package's folder, and may run side by side, so
# each builds the library in a folder of its own.
set -eu

out=dist/$(basename "$0" .sh)
flags="-O2 -Wall -Wextra -Werror -iquote $out -iquote hosts/c -iquote test"
stet build --lib c dumplings.stet -o $out

# The tests' copy of the controller reaches the line and the library through spy.c.
cc $flags -Dline_open_gate=spy_open_gate -Dline_drop_dumpling=spy_drop_dumpling \
  -Ddumplings_try_pick=spy_try_pick -Ddumplings_try_advise=spy_try_advise \
  -c -o $out/spied_controller.o hosts/c/controller.c

fail() {
  echo "$*" >&2
  exit 1
}

# compile PROGRAM SOURCES_AND_FLAGS...
# Links $out/PROGRAM with the library.
compile() {
  program=$out/$1
  shift
  cc $flags -o $program "$@" $out/dumplings_try.c $out/libdumplings.a -pthread
}

# compile_spied PROGRAM SOURCES_AND_FLAGS...
# Links it with the spied controller, the line and the audit too.
compile_spied() {
  compile "$@" $out/spied_controller.o hosts/c/line.c \
    test/controller/spy.c test/controller/audit.c
}

# The tests in test/controller that have to pass both with advice and blind.
tests_with_or_without_advice='packing thawing recovery misses failed_pick odd_rings whole_shifts'

# run_controller_test NAME [FLAG]
# Builds and runs test/controller/NAME_test.c.
run_controller_test() {
  compile_spied $1_test ${2:-} test/controller/$1_test.c
  $out/$1_test
}

# build_demo KIND
# Builds the demo as $out/KIND/shift, and beside it report_test, which prints what it should.
#   plain      is the demo as it ships.
#   lax        never stops for waste, and so reaches the later hours of a shift that mostly misses.
#   blind      is always told that no top-up helps.
#   blind_lax  is both blind and lax.
#   starved    runs out of memory after 5,000 picks, which is in its second hour.
build_demo() {
  lax='-Dcheck_waste=ignore_waste -DIGNORES_WASTE=true'
  case $1 in
    plain) changes= ;;
    lax) changes=$lax ;;
    blind) changes=-DIS_BLIND=true ;;
    blind_lax) changes="-DIS_BLIND=true $lax" ;;
    starved) changes=-DGOOD_PICKS=5000 ;;
    *) fail "there's no $1 demo" ;;
  esac

  mkdir -p $out/$1
  if [ $1 = plain ]; then
    compile $1/shift hosts/c/shift.c hosts/c/controller.c hosts/c/line.c
  else
    compile_spied $1/shift $changes hosts/c/shift.c
  fi
  compile_spied $1/report_test $changes test/controller/report_test.c
}

# readme_code_after WORDS
# Prints the block of C that follows these words in README.md.
readme_code_after() {
  sed -n "/$1/,/^\`\`\`\$/p" README.md | sed '1,/^```c$/d; $d'
}

# expect_status STATUS COMMAND...
# Runs the command, and leaves its outputs in $out/stdout and $out/stderr.
expect_status() {
  wanted=$1 status=0
  shift
  "$@" > $out/stdout 2> $out/stderr || status=$?
  [ $status -eq $wanted ] || fail "$* exited with $status, and not $wanted: $(cat $out/stderr)"
}

# expect_shift STATUS KIND 'ARGUMENTS'
expect_shift() {
  expect_status $1 $out/$2/shift $3
}

# expect_as_audited STATUS KIND 'ARGUMENTS'
# The shift has to stop just where its audit does, with the same report and the same reason.
expect_as_audited() {
  expect_status 0 $out/$2/report_test $3
  mv $out/stdout $out/audited_stdout
  mv $out/stderr $out/audited_stderr
  expect_shift "$@"
  diff $out/audited_stdout $out/stdout
  diff $out/audited_stderr $out/stderr
}

# The rest look at what the last command printed.

# expect_line PATTERN
expect_line() {
  grep -q "^$1" $out/stdout || fail "no line of the report begins with: $1"
}

# expect_hours COUNT
# The report has a row for each hour from the first to this one, and for no other.
expect_hours() {
  [ "$(awk '/^ / { print $1 }' $out/stdout)" = "$(seq $1)" ] || fail "the hours aren't 1 to $1"
}

# expect_reason PATTERN
# Standard error has just one line, which says that the line stopped for this reason.
expect_reason() {
  [ $(wc -l < $out/stderr) -eq 1 ] &&
    grep -qx "The line stopped with its gates shut: $1" $out/stderr ||
    fail "expected a stop for \"$1\", but got: $(cat $out/stderr)"
}

# expect_stop_for_misses [HOPPERS_IN_SERVICE]
expect_stop_for_misses() {
  expect_reason "nothing fitted in 60 cycles in a row, with ${1:-[0-9]*} of 14 hoppers in service"
}
