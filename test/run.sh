#!/bin/sh
# Tests the output and exit codes of the built program, $PROGRAM. It runs in an empty folder.
set -eu

# Runs a command, saves what it prints in the files out and err, and checks its exit code.
expect_exit() {
  expected_code=$1
  shift
  code=0
  "$@" > out 2> err || code=$?
  if [ "$code" != "$expected_code" ]; then
    echo "$*: expected exit code $expected_code, but got $code: $(cat err)"
    exit 1
  fi
}

expect_text() {
  grep -qF -- "$2" "$1" || { echo "expected '$2' in $1, but got: $(cat "$1")"; exit 1; }
}

# README.md's main example runs as it's shown.
project=$(dirname "$0")/..
grep -A 3 -F 'changes --problems test/day.txt' "$project/README.md" | sed '1d; s/^    //' > expected
expect_exit 0 "$PROGRAM" changes --problems "$project/test/day.txt"
diff expected out

# A transcript needn't be UTF-8.
printf 'ATC: contact Z\374rich one one eight point one\nPILOT: point one\n' > in
printf 'line\tkind\tkhz\tspacing\treadback\n' > expected
printf '1\tinstruction\t118100\t25\t-\n2\treadback\t118100\t25\tmatched\n' >> expected
expect_exit 0 "$PROGRAM" list in
diff expected out

# A large file is read on several cores, and may turn to UTF-16 only at its end.
{ yes 'ATC: good day' | head -n 100000; printf 'A\0T\0C\0:\0\n\0'; } > wide
expect_exit 2 "$PROGRAM" list wide
expect_text err 'NUL byte'

# The change that's open when reading fails gets no row, and no totals are printed.
{ cat in; echo; cat in wide; } > cut
printf 'line\tlast\tkhz\tspacing\tgiven\treadbacks\twrong\toutcome\n' > expected
printf '1\t2\t118100\t25\t1\t1\t-\tconfirmed\n' >> expected
expect_exit 2 "$PROGRAM" changes cut
diff expected out
expect_exit 2 "$PROGRAM" totals in cut
diff /dev/null out

expect_exit 2 "$PROGRAM" list missing
expect_text err 'no such file or folder'

expect_exit 0 "$PROGRAM" --help
expect_text out usage
