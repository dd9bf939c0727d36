#!/bin/sh
# Tests the output and exit codes of the built program, $PROGRAM. It runs in an empty folder.
set -eu

# Runs a command, saves what it prints in the files out and err, and checks its exit code.
expect_exit() {
  expected_code=$1
  shift
  code=0
  "$@" > out 2> err || code=$?
  if [ "$code" != "$expected_code" ]; then
    echo "$*: expected exit code $expected_code, but got $code: $(cat err)"
    exit 1
  fi
}

expect_text() {
  grep -qF -- "$2" "$1" || { echo "expected '$2' in $1, but got: $(cat "$1")"; exit 1; }
}

here=$(dirname "$0")
cp "$here/team.ics" .
expect_exit 0 "$PROGRAM" team.ics --until 2027-04-30 --out new.ics
cmp "$here/team-plain.ics" new.ics
diff "$here/team-report.txt" err

# A plain calendar is already as simple as it can be.
expect_exit 0 "$PROGRAM" new.ics --until 2027-04-30
cmp new.ics out

ln -s team.ics link.ics
expect_exit 2 "$PROGRAM" team.ics --until 2027-04-30 --out link.ics
cmp "$here/team.ics" team.ics

# A report that's lost is a failure, even on standard error.
if [ -c /dev/full ]; then
  expect_exit 2 sh -c '"$0" team.ics --until 2027-04-30 2> /dev/full' "$PROGRAM"
fi

# The report isn't saved over a new calendar that the shell sent to the same file.
expect_exit 2 sh -c '"$0" team.ics --until 2027-04-30 --report x > x' "$PROGRAM"
expect_text err "--report is the new calendar"
cmp "$here/team-plain.ics" x

expect_exit 0 "$PROGRAM" --help
expect_text out usage
