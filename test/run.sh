#!/bin/sh
# Tests the output and exit codes of the built program, $PROGRAM. It runs in an empty folder.
set -eu

# Runs the program, saves what it prints in the files out and err, and checks its exit code.
expect_exit() {
  expected_code=$1
  shift
  code=0
  "$PROGRAM" "$@" > out 2> err || code=$?
  if [ "$code" != "$expected_code" ]; then
    echo "$*: expected exit code $expected_code, but got $code: $(cat err)"
    exit 1
  fi
}

expect_text() {
  grep -qF -- "$2" "$1" || { echo "expected '$2' in $1, but got: $(cat "$1")"; exit 1; }
}

expect_exit 0 e -d 10
expect_text out 2.7182818284
grep -Eq '^merge +[0-9.]+ ms +([0-9.]+ MB|unknown) +[0-9.]+ MB ' err ||
  { echo "no time or memory in: $(cat err)"; exit 1; }

expect_exit 1 series --ratio '3/2'
expect_text err 'tends to more than 1'

expect_exit 1 series --ratio '10^90/(10^90 + 10^83 + n)' -d 1000
expect_text err 'would have over 1,000,000,000 digits'

# These are one place beyond the limits that README.md gives.
expect_exit 1 pi -d 382972841
expect_text err 'would have over 1,000,000,000 digits'
expect_exit 1 e -d 999999964
expect_text err 'would have over 1,000,000,000 digits'

expect_exit 3 series --ratio '(n+1)/(2n)'
expect_text err 'within 10^-10099 of 4,'

expect_exit 3 series --ratio '9999(n+1)/(10000n)' -d 30 --max-extra-digits 20
expect_text err 'within 10^-49 of 100000000,'

expect_exit 0 series --ratio '(n-100001)/(2n)' -d 10
expect_text out 0.0000000000

# This one ends too, but has too many terms to sum them all. More extra digits still settle it.
expect_exit 3 series --ratio '(10^9-n)/(10^99n)' -d 5 --max-extra-digits 50
expect_text err 'within 10^-54 of 1,'
expect_exit 0 series --ratio '(10^9-n)/(10^99n)' -d 5
expect_text out 1.00000

expect_exit 0 --help
expect_text out usage
