#!/bin/sh
# Tests the output and exit codes of the built program, $PROGRAM. It runs in an empty folder.
set -eu

# Runs a command, saves what it prints in the files out and err, and checks its exit code.
expect_exit() {
  expected_code=$1
  shift
  code=0
  "$@" > out 2> err || code=$?
  if [ "$code" != "$expected_code" ]; then
    echo "$*: expected exit code $expected_code, but got $code: $(cat err)"
    exit 1
  fi
}

expect_text() {
  grep -qF -- "$2" "$1" || { echo "expected '$2' in $1, but got: $(cat "$1")"; exit 1; }
}

samples=$(dirname "$0")/../samples

expect_exit 1 "$PROGRAM" "$samples/ledger.txt"
diff "$samples/ledger.csv" out
expect_text err 'line 38: Total 3000: CREDIT is printed as 977645.10'

expect_exit 0 "$PROGRAM" --roles < "$samples/ledger.txt"
diff "$samples/ledger.roles" out

# README.md's other two examples.
expect_exit 0 "$PROGRAM" "$samples/register.txt" --fill VENDOR --fill NAME
diff "$samples/register.csv" out

expect_exit 1 "$PROGRAM" "$samples/balances.txt" --debit DEBIT --credit CREDIT --balance BALANCE --accounts
diff "$samples/balances.csv" out
expect_text err 'line 8: entry: the balance is printed as 602.00, but comes to 620.00'

expect_exit 2 "$PROGRAM" missing
expect_text err 'no such file or folder'

expect_exit 2 "$PROGRAM" --no-such-option

# Records that were lost mustn't look like a finished run.
if [ -w /dev/full ]; then
  expect_exit 3 sh -c '"$0" "$1" > /dev/full' "$PROGRAM" "$samples/ledger.txt"
  expect_text err 'the output is incomplete'
fi

expect_exit 0 "$PROGRAM" --help
expect_text out usage
