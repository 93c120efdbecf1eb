#!/bin/sh
# Tests the output and exit codes of the built program, $PROGRAM.
set -eu

# Runs a command, saves what it prints in the files out and err, and checks its exit code.
expect_exit() {
  expected_code=$1
  shift
  code=0
  "$@" > out 2> err || code=$?
  if [ "$code" != "$expected_code" ]; then
    echo "$*: expected exit code $expected_code, but got $code: $(cat err)"
    exit 1
  fi
}

expect_text() {
  grep -qF -- "$2" "$1" || { echo "expected '$2' in $1, but got: $(cat "$1")"; exit 1; }
}

examples=$(cd "$(dirname "$0")/../examples" && pwd)
work=$(mktemp -d)
trap 'rm -rf "$work"' EXIT
cd "$work"

expect_exit 0 "$PROGRAM" plan "$examples/policy.json" --batch 60
expect_text out 'first sample: 32 pieces'

expect_exit 0 "$PROGRAM" inspect "$examples/policy.json" "$examples/batches.json"
expect_text out 'A-104: sample 28 more (tightened'

expect_exit 0 "$PROGRAM" chance "$examples/policy.json" --batch 2000 --major 40 --minor 100
expect_text out 'chance of acceptance: 90.4071%'

expect_exit 2 "$PROGRAM" plan missing --batch 60
expect_text err 'no such file or folder'

# Output that can't be written is reported, and isn't taken for an answer.
if [ -w /dev/full ]; then
  expect_exit 3 sh -c '"$@" > /dev/full' sh "$PROGRAM" plan "$examples/policy.json" --batch 60
  expect_text err 'the output is incomplete'
fi

expect_exit 0 "$PROGRAM" --help
expect_text out usage
