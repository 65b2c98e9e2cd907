#!/bin/sh
# Writes src/main.counts, which tells the compiler what's rare. Run it from the project's top, after
# changing the code.
set -eu

reports=$(mktemp -d)
trap 'rm -r "$reports"' EXIT
python3 slow/ledgers.py 400000 > "$reports/usual"
python3 slow/ledgers.py 100000 crlf subtitle wide unfed > "$reports/unusual"
python3 slow/ledgers.py 30000 unkeyed > "$reports/unkeyed"
python3 slow/ledgers.py 50000 balances > "$reports/balances"

# Each has misprinted totals, so the program exits with 1.
stet build --profile -- sh -c '
  for report in "$0"/u*; do tmp/main "$report" > /dev/null 2>&1 || test $? = 1; done
  tmp/main "$0/balances" --debit DEBIT --credit CREDIT --balance BALANCE > /dev/null 2>&1 || test $? = 1
  tmp/main "$0/balances" --fill DATE --fill VOUCHER > /dev/null 2>&1 || test $? = 1
  tmp/main --roles "$0/unkeyed" > /dev/null' "$reports"
