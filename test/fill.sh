#!/bin/sh
# Runs the built program on a large register that prints each vendor once, and some with no name.
set -eu

vendors=${VENDORS:-10000}  # of 1 to 97 invoices each

awk -v vendors="$vendors" '
function row(vendor, name, invoice, amount) {
  if (lines++ % 55 == 0) {
    if (page) printf "\f"
    printf "%-60sPAGE %d\n", "FJELLVANN KRAFT", ++page
    printf "%-10s%-36s%-12s%16s\n", "VENDOR", "NAME", "INVOICE", "AMOUNT"
  }
  printf "%-10s%-36s%-12s%16s\n", vendor, name, invoice, amount
}
BEGIN {
  print "VENDOR,NAME,INVOICE,AMOUNT" > "expected"
  for (vendor = 1; vendor <= vendors; vendor++) {
    name = vendor % 7 ? "Berg, Dahl and Sons Turbines " vendor : ""
    size = vendor % 97 + 1
    for (entry = 1; entry <= size; entry++) {
      row(entry == 1 ? vendor : "", entry == 1 ? name : "", "A-" ++count, "1.00")
      print vendor "," (name == "" ? "" : "\"" name "\"") ",A-" count ",1.00" > "expected"
    }
    row("", "Vendor total", "", size ".00")
  }
}' > report.txt

"$PROGRAM" report.txt --fill NAME --fill VENDOR > records.csv 2> problems
cut -d, -f4- records.csv | cmp - expected

# The pages, lines, sections and summary are the same as without it.
"$PROGRAM" report.txt 2> unfilled_problems | cut -d, -f1-3 > places
cut -d, -f1-3 records.csv | cmp - places
cmp problems unfilled_problems
