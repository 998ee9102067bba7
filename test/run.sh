#!/bin/sh
# Tests the output and exit codes of the built program, $PROGRAM. It runs in an empty folder.
set -eu

# Runs a command, saves what it prints in the files out and err, and checks its exit code.
expect_exit() {
  expected_code=$1
  shift
  code=0
  "$@" > out 2> err || code=$?
  if [ "$code" != "$expected_code" ]; then
    echo "$*: expected exit code $expected_code, but got $code: $(cat err)"
    exit 1
  fi
}

expect_text() {
  grep -qF -- "$2" "$1" || { echo "expected '$2' in $1, but got: $(cat "$1")"; exit 1; }
}

cat > log.csv <<END
time,serial,stage,station,slot,result,failure_code
2027-01-06 08:00:00,A,final,F1,1,fail,NO-SPIN
2027-01-06 09:00:00,A,final,F1,2,pass,
END
expect_exit 0 "$PROGRAM" --stages final log.csv
expect_text out '1 drive: 1 passed, 0 scrapped, 0 in progress'

expect_exit 1 "$PROGRAM" --stages servo log.csv
expect_text err 'log.csv, line 2: stage'

expect_exit 2 "$PROGRAM" --stages final missing
expect_text err 'no such file or folder'

expect_exit 0 "$PROGRAM" --help
expect_text out usage

# Standard output is open only for reading, so the report can't be written.
print_to_unwritable() { "$@" 1< log.csv; }
expect_exit 3 print_to_unwritable "$PROGRAM" --stages final log.csv
expect_text err 'the report is incomplete'
