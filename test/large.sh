#!/bin/sh
# Runs the built program on a report of 132-column pages, with one wrong subtotal near its end.
set -eu

accounts=${ACCOUNTS:-10000}  # of 50 entries each

awk -v accounts="$accounts" '
function money(cents,   whole, text) {
  whole = int(cents / 100)
  text = sprintf(".%02d", cents % 100)
  for (; whole >= 1000; whole = int(whole / 1000)) text = sprintf(",%03d", whole % 1000) text
  return whole text
}
function row(date, voucher, description, kwh, amount) {
  printf "%-10s%-12s%-66s%22s%22s\n", date, voucher, description, kwh, amount
}
function heading() {
  row("FJELLVANN", "KRAFT", "OPERATING LEDGER", "", "PAGE " ++page)
  print "MARCH 1994\n"
  row("DATE", "VOUCHER", "DESCRIPTION", "KWH", "AMOUNT")
  row("--------", "----------", "------------------------------", "-----------", "-----------")
  lines = 0
}
function make_room() {
  if (++lines <= 55) return
  row("", "", "Carried forward", "", money(grand))
  printf "\f"
  heading()
  row("", "", "Brought forward", "", money(grand))
}
BEGIN {
  heading()
  for (account = 1; account <= accounts; account++) {
    make_room()
    print "ACCOUNT: " account " Turbine maintenance"
    sum = kwh = 0
    for (entry = 1; entry <= 50; entry++) {
      cents = (++count * 7919) % 10000000
      make_room()
      row("11/03/94", "V-" count, "Guide vane bearings and seals for unit " entry, entry, money(cents))
      sum += cents; grand += cents; kwh += entry
      if (entry % 5 == 0) { make_room(); print "                      as agreed, with freight" }
    }
    make_room()
    row("", "", "Total account " account, kwh, money(sum + (account == accounts)))
  }
  row("", "", "Grand total", accounts * kwh, money(grand))
  printf "%d %.0f\n", count, grand > "expected"
}' > report.txt

code=0
"$PROGRAM" report.txt > records.csv 2> problems || code=$?
test "$code" = 1
grep -q "Total account $accounts: AMOUNT .*(difference 0.01)" problems
grep -q ' 1 problem$' problems

awk -F, 'NR > 1 { sub(/\./, "", $NF); sum += $NF } END { printf "%d %.0f\n", NR - 1, sum }' records.csv |
  diff expected -

# A large file is read in batches, even as standard input, while a pipe is read whole.
"$PROGRAM" < report.txt 2> /dev/null | cmp - records.csv
cat report.txt | "$PROGRAM" 2> /dev/null | cmp - records.csv

# The file is emptied while the program waits for its output to be read, which it does within about
# 1 MB for each core. The cores that are waiting for their turn have to give up too.
if [ "$(getconf _NPROCESSORS_ONLN)" -le 32 ]; then
  { "$PROGRAM" report.txt 2> problems && echo 0 > code || echo $? > code; } |
    { read -r _; : > report.txt; cat > /dev/null; }
  test "$(cat code)" = 2
  grep -qx 'unprint: "report.txt": it has changed since it was read' problems
fi
