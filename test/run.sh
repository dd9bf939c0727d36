#!/bin/sh
# Tests the output and exit codes of the built program, $PROGRAM. It runs in an empty folder.
set -eu

# Runs a command, saves what it prints in the files out and err, and checks its exit code.
expect_exit() {
  expected_code=$1
  shift
  code=0
  "$@" > out 2> err || code=$?
  if [ "$code" != "$expected_code" ]; then
    echo "$*: expected exit code $expected_code, but got $code: $(cat err)"
    exit 1
  fi
}

expect_text() {
  grep -qF -- "$2" "$1" || { echo "expected '$2' in $1, but got: $(cat "$1")"; exit 1; }
}

here=$(dirname "$0")
cp "$here/team.ics" .
expect_exit 0 "$PROGRAM" team.ics --until 2027-04-30 --out new.ics
cmp "$here/team-plain.ics" new.ics
diff "$here/team-report.txt" err

# A plain calendar is already as simple as it can be.
expect_exit 0 "$PROGRAM" new.ics --until 2027-04-30
cmp new.ics out

ln -s team.ics link.ics
expect_exit 2 "$PROGRAM" team.ics --until 2027-04-30 --out link.ics
cmp "$here/team.ics" team.ics

expect_exit 2 "$PROGRAM" team.ics --until 2027-04-30 --drop ''
expect_text err --drop

# A report that's lost is a failure, even on standard error.
if [ -c /dev/full ]; then
  expect_exit 2 sh -c '"$0" team.ics --until 2027-04-30 2> /dev/full' "$PROGRAM"
fi

# Wherever the shell sends the new calendar, it's still there afterwards. The command is refused
# just when the report would have replaced it, by whatever name.
ln -s x soft
cat team.ics team.ics > long
for redirect in '>' '>>' '1<>'; do
  for earlier in /dev/null team.ics long; do
    for report in x ./x soft hard other missing; do
      rm -f x hard missing
      cat "$earlier" > x
      touch -t 202001010000 x
      ln x hard
      echo earlier > other
      case $report in other | missing) wanted=0 ;; *) wanted=2 ;; esac
      command="\"\$0\" team.ics --until 2027-04-30 --report $report $redirect x"
      expect_exit $wanted sh -c "$command" "$PROGRAM"
      if [ $wanted = 0 ]; then
        cmp "$here/team-report.txt" $report
      else
        expect_text err "--report is the new calendar"
      fi

      end=head
      [ "$redirect" != '>>' ] || end=tail
      $end -c "$(wc -c < "$here/team-plain.ics")" x | cmp "$here/team-plain.ics" -
    done
  done
done

# A device or a pipe may take both.
expect_exit 0 sh -c '"$0" team.ics --until 2027-04-30 --report /dev/null > /dev/null' "$PROGRAM"
"$PROGRAM" team.ics --until 2027-04-30 --report /dev/stdout | cat > both
cat "$here/team-plain.ics" "$here/team-report.txt" | cmp - both

expect_exit 0 "$PROGRAM" --help
expect_text out usage
