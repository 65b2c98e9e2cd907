#!/bin/sh
# Runs the built program on a large ledger with balances, whose last account has lost an entry.
set -eu

accounts=${ACCOUNTS:-20000}  # of 20 entries each

awk -v accounts="$accounts" '
function money(cents) { return sprintf("%.2f", cents / 100) }
function row(date, description, debit, credit, balance) {
  printf "%-10s%-40s%16s%16s%16s\n", date, description, debit, credit, balance
}
function heading() {
  row("FJELLVANN", "KRAFT", "", "", "PAGE " ++page)
  row("DATE", "DESCRIPTION", "DEBIT", "CREDIT", "BALANCE")
  lines = 0
}
function make_room() {
  if (++lines <= 55) return
  row("", "Carried forward", "", "", money(balance))
  printf "\f"
  heading()
  row("", "Brought forward", "", "", money(balance))
}
BEGIN {
  heading()
  print "section,opening,debit,credit,closing" > "expected"
  for (account = 1; account <= accounts; account++) {
    make_room()
    print "ACCOUNT: " account
    make_room()
    balance = opening = (account * 104729) % 200000 - 100000
    row("", "Balance brought forward", "", "", money(opening))
    debit = credit = 0
    for (entry = 1; entry <= 20; entry++) {
      cents = (++count * 7919) % 100000
      make_room()
      if (account == accounts && entry == 1) balance += 900
      if (count % 3) { debit += cents; balance += cents } else { credit += cents; balance -= cents }
      row("11/03/94", "Seals", count % 3 ? money(cents) : "", count % 3 ? "" : money(cents), money(balance))
    }
    row("", "Ending balance as of 31 March 1994", "", "", money(balance))
    closing = money(opening + debit - credit)
    print "ACCOUNT: " account "," money(opening) "," money(debit) "," money(credit) "," closing > "expected"
    if (account == accounts - 1) lines = 0  # The last is on one page.
  }
}' > report.txt

code=0
"$PROGRAM" report.txt --debit DEBIT --credit CREDIT --balance BALANCE --accounts > accounts.csv 2> problems ||
  code=$?
test "$code" = 1
cmp expected accounts.csv

# One running balance is reported, and the closing line.
test "$(grep -c '(difference 9.00)$' problems)" = 2
grep -q ' 2 problems$' problems
