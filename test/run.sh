#!/bin/sh
# Tests the output and exit codes of the built program, $PROGRAM. It runs in an empty folder.
set -eu

# Runs a command, saves what it prints in the files out and err, and checks its exit code.
expect_exit() {
  expected_code=$1
  shift
  code=0
  "$@" > out 2> err || code=$?
  if [ "$code" != "$expected_code" ]; then
    echo "$*: expected exit code $expected_code, but got $code: $(cat err)"
    exit 1
  fi
}

expect_text() {
  grep -qF -- "$2" "$1" || { echo "expected '$2' in $1, but got: $(cat "$1")"; exit 1; }
}

echo '2027-01-04T09:00:00Z,T-01,70.01,70' > monday.csv
expect_exit 0 "$PROGRAM" pack trays.thl monday.csv
expect_text out 'packed 1 reading, and the log has 1'

echo '2027-01-04T09:05:00Z,T-01,65,70' | expect_exit 0 "$PROGRAM" pack trays.thl
expect_text out 'packed 1 reading, and the log has 2'

expect_exit 0 "$PROGRAM" report trays.thl
expect_text out '2027-01-04T09:00:00Z to 2027-01-04T09:05:00Z  0:05:00  peak 70.0625, limit 70'
expect_text out '1 of 1 segment to derate'

expect_exit 1 "$PROGRAM" pack trays.thl monday.csv
expect_text err "isn't later"

expect_exit 2 "$PROGRAM" pack trays.thl missing
expect_text err 'no such file or folder'

# Output that can't be written is an error like any other. By then pack has saved, and says so.
if [ -c /dev/full ]; then
  to_full_disk() { "$@" > /dev/full; }

  echo '2027-01-04T09:06:00Z,T-01,66,70' > later.csv
  expect_exit 2 to_full_disk "$PROGRAM" pack trays.thl later.csv
  expect_text err 'the run was saved, but its summary was lost: standard output: the disk is full'
  expect_exit 0 "$PROGRAM" dump trays.thl
  expect_text out '2027-01-04T09:06:00Z,T-01,66,70'

  # The warning of a lost row doesn't depend on the summary, and the exit code doesn't depend on it.
  echo '2027-01-04T09:03:00Z,T-01,66,70' > late.csv
  expect_exit 2 to_full_disk "$PROGRAM" pack --skip-old trays.thl late.csv
  expect_text err "trayheat: trays.thl: segment T-01: skipped 1 row that the log doesn't have"
  "$PROGRAM" pack --skip-old trays.thl late.csv > out 2> /dev/full
  expect_text out 'packed 0 readings, skipped 1, and the log has 3'

  expect_exit 2 to_full_disk "$PROGRAM" report trays.thl
  expect_exit 2 to_full_disk "$PROGRAM" survey trays.thl
  expect_exit 2 to_full_disk "$PROGRAM" dump trays.thl
fi

expect_exit 0 "$PROGRAM" --help
expect_text out usage
