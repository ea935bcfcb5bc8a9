#!/bin/sh
# Tests the output and exit codes of the built program, $PROGRAM. It runs in an empty folder.
set -eu

# Runs a command, saves what it prints in the files out and err, and checks its exit code.
expect_exit() {
  expected_code=$1
  shift
  code=0
  "$@" > out 2> err || code=$?
  if [ "$code" != "$expected_code" ]; then
    echo "$*: expected exit code $expected_code, but got $code: $(cat err)"
    exit 1
  fi
}

expect_text() {
  grep -qF -- "$2" "$1" || { echo "expected '$2' in $1, but got: $(cat "$1")"; exit 1; }
}

printf 'source R\njunction A\npipe P1 R A in Mill Road\nvalve V1 on P1 at R\n' > map
echo '2020-01-01T08:00:00Z shut V1 -- flushing' > log
mkdir data

expect_exit 2 "$PROGRAM" map data/ledger log
expect_text err 'add --create'

expect_exit 0 "$PROGRAM" --create map data/ledger log
expect_exit 0 "$PROGRAM" map data/ledger
expect_text out 'V1 on P1 at R: shut'
expect_text out 'days ago -- flushing'

# The job's name isn't taken for a file, wherever it comes.
echo '2020-01-01T09:00:00Z started J1 on P1' > log
expect_exit 0 "$PROGRAM" --back-feed J1 map data/ledger log
expect_text out 'Mill Road: P1'
echo '2020-01-01T10:00:00Z finished J1' > log
expect_exit 2 "$PROGRAM" map data/ledger log --back-feed J1
expect_text err "job J1 isn't active"
expect_exit 0 "$PROGRAM" map data/ledger log

# Output that's lost has its own code, and the reports are recorded all the same.
if [ -c /dev/full ]; then
  echo '2020-01-02T08:00:00Z stuck V1' > log
  expect_exit 3 sh -c '"$PROGRAM" map data/ledger log > /dev/full'
  expect_text err 'the reports are recorded'
  expect_exit 0 "$PROGRAM" map data/ledger
  expect_text out 'V1 on P1 at R: stuck shut'

  # A warning that's lost changes nothing else.
  echo '2019-01-02T08:00:00Z opened V1' > log
  expect_exit 0 sh -c '"$PROGRAM" map data/ledger log 2> /dev/full'
  expect_text out 'V1 on P1 at R: stuck shut'
fi

expect_exit 2 "$PROGRAM" map
expect_exit 0 "$PROGRAM" --help
expect_text out usage
