#!/bin/sh
# Tests the output and exit codes of the built program, $PROGRAM. It runs in an empty folder.
set -eu

# Runs a command, saves what it prints in the files out and err, and checks its exit code.
expect_exit() {
  expected_code=$1
  shift
  code=0
  "$@" > out 2> err || code=$?
  if [ "$code" != "$expected_code" ]; then
    echo "$*: expected exit code $expected_code, but got $code: $(cat err)"
    exit 1
  fi
}

expect_text() {
  grep -qF -- "$2" "$1" || { echo "expected '$2' in $1, but got: $(cat "$1")"; exit 1; }
}

echo 'Tower 1,2500,2027-01-06T08:30:00Z' > in
echo '1,Tower 1,2500,2027-01-06T08:30:00.000Z' > expected
expect_exit 0 "$PROGRAM" append site < in
diff expected out
expect_exit 0 "$PROGRAM" read site
diff expected out

printf 'torn' >> site/lifts.log
expect_exit 0 "$PROGRAM" recover site
expect_text err 'dropped an unfinished tail of 4 bytes'

truncate -s -1 site/lifts.log
expect_exit 3 "$PROGRAM" recover site
expect_text err 'damaged after position 0'

expect_exit 2 "$PROGRAM" read missing
expect_text err 'no such file or folder'

expect_exit 0 "$PROGRAM" --help
expect_text out usage
