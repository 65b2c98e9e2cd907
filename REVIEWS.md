# Reviews
Bugs 2, 3, 4, 9 and 13 have since been fixed, and `--fill` no longer fills checked amounts, a dash or `N/A`. README.md gives the other findings as limits.

## 2027-01-07, at cb11e57
I tried about 90 small reports by hand: registers with grouped lines, ledgers with balances, names that look like totals, other ways to print amounts, and most of README.md's limits. The bugs below came from those.

Nothing was wrong in:
- 60 generated registers with known answers for `--fill`, many with over 30,000 entries, with quotes, wrapped lines and page breaks;
- 48,000 damaged reports, which I only checked for panics;
- 10 million entries, which took 0.8 s, or 1.9 s with `--fill`;
- a file that's linked, cut short, replaced or emptied during a run, the same report twice, a full output, and the program's CSV piped back in.

### Bugs, worst first
Bugs 1 to 8 exit with 0 and "0 problems". "Rule" means one of NOTES.md's rules that must always hold. Bugs 2, 4, 5, 6 and 7 follow one of its other rules, but break one of those, and README.md's limits don't warn of them.

**1. An account loses its later entries if the one before it has no subtotal.** With `--debit DEBIT --accounts`:

    DATE      DESCRIPTION       DEBIT
    1000 Cash
              Opening balance  100.00
    01/03/94  Fee                5.00
              Closing balance  105.00
    2000 Bank
    01/03/94  Firm power        10.00
              Subtotal          10.00
    01/04/94  Spot sales        20.00
              Subtotal          20.00

- Right: `2000 Bank,0.00,30.00,0.00,30.00` (rule 4). That's what it prints without the four lines of Cash.
- Got: Bank closes at 10.00, and an account with no name has the other 20.00. In the records, with or without `--debit`, such an entry has no section, so `--fill` also stops at the subtotal, against the ticket's rule 2.

**2. A wrong total passes if most amounts in its column can't be read.** With `--decimal-comma`:

    DATE      DESCRIPTION               DEBIT      CREDIT
    01/03/94  Guide bearings        12 450,00
    02/03/94  Shaft seals            1 300,00
    03/03/94  Freight                   80,00
    04/03/94  Returned packing                      20,00
              Total                 99 999,00       20,00

- Right: a problem, since the debits come to 13830.00. Either the total or the unreadable amounts have to be listed (SPEC.md, and rules 2 and 5).
- Got: "1 total checked, 0 problems", and the debits are copied as text, even `"80,00"`. A wrong total of amounts such as `£450.00` passes too, beside a column of hours.

**3. An amount loses its thousands to the description.** With `--decimal-comma`:

    DATE      DESCRIPTION       AMOUNT
    01/03/94  Guide bearing  12 450,00
    02/03/94  Shaft seal, new   300,00
              Total          92 750,00

- Right: 12450.00 and a total that's 80000.00 off, or else two amounts that can't be read (rules 1, 2 and 5).
- Got: the description `Guide bearing  12` with the amount 450.00, and the total passes.

**4. The entry under a subtotal's double rule is lost.** With no options:

    NAME           INVOICE   AMOUNT
    Allis Turbine  A-5521    100.00
    Vendor total             100.00
                             ======
    Nordic Oil     B-7120    100.00
    Vendor total             100.00
                             ======

- Right: two records and two totals (rule 4).
- Got: one record, and "3 totals checked". If the amounts differ, the record is still lost, right totals are listed as wrong, and `--fill` gives Nordic's later invoices to Allis Turbine.

**5. A section goes missing if its name has a carried total's words, and `--fill` crosses into it.** With `--fill DATE`:

    DATE      DESCRIPTION    AMOUNT
    Cash
    01/03/94  Firm power      10.00
              Total           10.00
    Opening Balance Equity
              Transfer        20.00
              Total           20.00

- Right: Transfer is in `Opening Balance Equity`, with no date (rules 4 and 10).
- Got: `1,6,Cash,01/03/94,Transfer,20.00`. `--accounts` adds such an account's entries to Cash.

**6. A wrapped vendor's name becomes the section of all the later records.** With `--fill VENDOR --fill NAME`:

    VENDOR  NAME            INVOICE  DESCRIPTION                AMOUNT
    10010   Allis Turbine   A-5521   Guide vane bearings for    100.00
            Service Ltd              unit two
                            A-5530   Shaft seals and packing    200.00
    10240   Nordic Oil      B-7120   Turbine oil in drums        50.00
            Grand total                                         350.00

- Right: no sections, the description "Guide vane bearings for unit two" (rule 4), and vendor 10010 for A-5530.
- Got: the description ends at "for", A-5530 has no vendor, and it and Nordic's invoice are in the section `Service Ltd unit two`.

**7. An invoice with a dash for its amount is merged into the one above.** With `--fill VENDOR --fill NAME`:

    VENDOR  NAME           INVOICE   AMOUNT
    10010   Allis Turbine  A-5521    100.00
                           A-5530         -
                           A-5544    200.00
            Vendor total             300.00

- Right: three records, the second with an empty amount (rule 4).
- Got: two, the first with the invoice `A-5521 A-5530`. With a column of dates after INVOICE, the two dates are merged too.

**8. A comma before "continued" splits a section at a page break.** With `--fill DATE`:

    DATE      DESCRIPTION    AMOUNT
    4100 Turbines
    01/03/94  Bearings        10.00
    DATE      DESCRIPTION    AMOUNT
    4100 Turbines, continued
              Seals           20.00
              Total           30.00

- Right: both records are in `4100 Turbines`, wherever the page breaks (rule 4), and both have the date.
- Got: Seals is in `"4100 Turbines,"`, and isn't filled. With `--debit`, a "Brought forward" under that name opens a second account, against rule 8.

**9. A register like the ticket's loses every line after a group's first, if its invoice numbers are plain digits.** With `--fill VENDOR --fill NAME`:

    VENDOR  NAME           INVOICE   AMOUNT
    10010   Allis Turbine  5521      100.00
                           5530      200.00
            Vendor total             300.00

- Right: two records and exit code 0, as with `A-5521` and `A-5530`. NOTES.md says that a line with amounts is an entry unless it's a total.
- Got: one record, "can't tell what this line is: 5530 200.00", the right total listed as wrong, and exit code 1. `--unsummed INVOICE` doesn't help. This one warns, but it may be the likeliest to be met.

**10. Capitals matter in a title, if they aren't ASCII.** With `--fill leverandør`:

    LEVERANDØR     INVOICE   AMOUNT
    Allis Turbine  A-5521    100.00
                   A-5530    200.00
    Grand total              300.00

- Right: two filled records. README.md says that capitals in the titles don't matter.
- Got: "no column is titled", and exit code 2.

### For the owner to decide
Each of these follows README.md or NOTES.md, and I saw each happen. They exit with 0 unless I say otherwise.

Filling:
- If a group's first line isn't made a record, `--fill` gives its later lines to the vendor before. That happens to a vendor named "Total Norge AS" with no code, or one with no code and `********` for its amount. Problems are listed, but none names the wrongly filled records.
- A rate printed as `N/A` moves to the description, and `--fill RATE` puts the last record's 1.50 in its place. The ticket says that a printed field is never changed.
- `--fill DEBIT` turns a dash into the last debit, so the records add up to 20.00 under a checked total of 10.00. This is NOTES.md's open question.
- Values are filled from one section into the next if both have the same name, even past "Total Sundry". They're also filled from one station into the next if the names are centered above the titles, where they're lost as part of the heading.

Columns and entries:
- A column of kWh left of the description is text if most are under 1,000, so a wrong total there passes. And a code such as `0410.10` there is an amount, and comes out as `410.10`.
- A line with a date and a voucher but no description or amount becomes the section of the later records. So does a vendor's first line with a dash for its amount.
- "Period activity  10.00  10.00" is an entry. Where its debit equals its credit the closing balance agrees, and `--accounts` doubles both sums.
- "4100  Account total carried forward" is an entry, against rule 3, and so is "10010  Vendor total". Only a later total shows it.
- A report that's cut short after a page total and "Carried forward" passes.

Sections and balances:
- "Total 1994" closes the section "Project 12 Overhaul 1994", so its entries for 1995 have no section.
- A one-page report has no section if its account's name is above the titles.
- "1000 Cash  Opening balance  100.00" on one line names no section, so such accounts merge into one with no name. Balances that then differ are listed.

README.md's limits, most of which the owner has seen, can still hurt:
- Wrong figures pass: "Subtotal 9.00" with one space, "Carried forward 0.00" after a subtotal, a dash for a closing balance of 10.00, and an empty account's closing balance that equals the account's before it.
- Money is counted twice: "Ending balance 30 Sept 1994" is a record, and a total that's brought forward but wasn't carried becomes the next account's opening balance.
- Sections are wrong or missing: the code 10-20-30, "Gates: painting", "Level 2: B", a station with its own subtotal, and "DEPT 200" and "DEPT 300" at the ends of the first two pages.
- A description that begins with `=` reaches a spreadsheet as printed, and may run as a formula (NOTES.md).

## 2027-01-08, at a2a4dbb
The code is as in the last review, so its bugs still stand, and the numbers go on from there. I looked where it hadn't, with about 50 small reports: page headings, footers, titles, rules, signs, other ways to print dates, and totals at several levels.

Nothing was wrong in:
- 1,500 generated reports with known records and a known number of wrong totals. They had underlined titles, up to 70 columns of amounts, descriptions up to 300 wide, amounts of up to 17 digits with four kinds of sign, both notations, tabs, CRLF and Latin-1;
- 1.6 million entries on one page, 400,000 accounts or wrong totals, and a description of 40,000 pages, which each took about 3 s or less;
- a small or large file on standard input that had been partly read.

### Bugs, worst first
The reports shown exit with 0 and "0 problems", except in bugs 15 and 23. They need no options, and `^L` is a form feed. "Rule" again means one of NOTES.md's rules that must always hold. Bugs 13, 15, 16 and 19, and half of 17, follow one of its other rules, but break one of those, and README.md's limits don't warn of them.

**11. A minus at the left of its field changes the sign of the amount before it.**

    ACCOUNT  DESCRIPTION   ACTUAL     VARIANCE
    4100     Turbines      100.00  -     20.00
    4200     Dam           200.00  -     30.00
             Total         300.00  -     50.00

- Right: `100.00,-20.00` and `200.00,-30.00` (rule 1). It reads them so if the titles are underlined, or if VARIANCE comes first.
- Got: `-100.00,20.00` and `-200.00,30.00`. If only some lines have a minus, a right total is listed as wrong. With `$` or `(` there, problems are listed for a report that's right.

**12. Another table's lines become records if its titles have a digit.**

    DATE      DESCRIPTION       AMOUNT
    --------  -----------  -----------
    01/03/94  Seals             100.00
    02/03/94  Oil                50.00
              Total             150.00
    ^L
    ACCOUNT   NAME         BUDGET 1995
    --------  -----------  -----------
    4100      Turbines          900.00
              Total             900.00

- Right: two records, and the budget's figures reported, as they are without "1995". NOTES.md says that nothing under other titles is a record or a section.
- Got: a third record of 900.00 with the date 4100, in the section `ACCOUNT NAME BUDGET 1995`.

**13. A time or a sheet number in the heading takes the account's place.**

    FJELLVANN KRAFT          PAGE 1
    RUN 04/05/94 14:22
    DATE      DESCRIPTION    AMOUNT
    4100 Turbines
    01/03/94  Seals          100.00
    ^L
    FJELLVANN KRAFT          PAGE 2
    RUN 04/05/94 14:23
    DATE      DESCRIPTION    AMOUNT
    02/03/94  Oil             50.00
              Total          150.00

- Right: both records are in `4100 Turbines` (rule 4), as they are if the minute doesn't change.
- Got: `RUN 04/05/94 14:22 > 4100 Turbines` and `RUN 04/05/94 14:23`, which `--accounts` lists as two accounts. "Sheet 1" and "Sheet 2" there do the same. This may be the likeliest to be met.

**14. An entry dated 940302 becomes a section if its amount is on its last line.**

    DATE    VOUCHER  DESCRIPTION         AMOUNT
    4100 Turbines
    940301  V-1      Seals               100.00
    940302  V-2      Guide bearings for
                     unit two             50.00
    940303  V-3      Oil                  10.00
                     Total               160.00

- Right: three whole records in `4100 Turbines` (rule 4), as with `2/3/94`. NOTES.md says that a line with a date and a description is an entry even without amounts.
- Got: the second is `,,unit two,50.00`, and it and Oil are in `940302 V-2 Guide bearings for`. Dates like `Mar 02 1994` do the same.

**15. The total of an account with only one period is taken for its station's.**

    DATE      DESCRIPTION     AMOUNT
    STATION: UPPER DAM
      4100 Turbines
    01/03/94  Seals           100.00
              Period total    100.00
              Account total   100.00
      4200 Gates
    02/03/94  Divers           10.00
              Period total     10.00
              Account total    10.00
              Grand total     110.00

- Right: Divers is in `STATION: UPPER DAM > 4200 Gates` (rule 4), and there are no problems, since every total is right.
- Got: it's in `4200 Gates`, with no station, that account's total is listed as 100.00 off, and the exit code is 1. If 4200 has two periods, the station is still lost, but with no warning.

**16. A section is lost if it has the same words as the report's first line.**

    ACCOUNTS PAYABLE
    DATE      DESCRIPTION    AMOUNT
    1900 ADVANCES
    01/03/94  Seals          100.00
              Subtotal       100.00
    2000 ACCOUNTS PAYABLE
    02/03/94  Oil             50.00
              Subtotal        50.00

- Right: Oil is on page 1, in `2000 ACCOUNTS PAYABLE` (rule 4).
- Got: it's on page 2, in `1900 ADVANCES`. Under the heading "FJELLVANN KRAFT", a description loses a wrapped line that says just that.

**17. No account is named if the first one is above the titles of every page.**

    LEDGER                   PAGE 1
    ACCOUNT 4100
    DATE      DESCRIPTION    AMOUNT
    01/03/94  Seals          100.00
    ^L
    LEDGER                   PAGE 2
    ACCOUNT 4100
    DATE      DESCRIPTION    AMOUNT
    02/03/94  Oil             50.00
              Total          150.00
    ACCOUNT 4200
    DATE      DESCRIPTION    AMOUNT
    03/03/94  Divers          10.00
              Total           10.00

- Right: two records in `ACCOUNT 4100`, and one in `ACCOUNT 4200` (rule 4).
- Got: all three have no section, so `--accounts` lists one account of 160.00.

**18. An entry and the end of a description are lost at a page's top, if each section has its own titles.**

    LEDGER                   PAGE 1
    4100 Turbines
    DATE      DESCRIPTION    AMOUNT
    01/03/94  Seals          100.00
    4200 Dam
    DATE      DESCRIPTION    AMOUNT
    02/03/94  Divers for      50.00
    ^L
    LEDGER                   PAGE 2
              the intake
    03/03/94  Void
    4300 Lines
    DATE      DESCRIPTION    AMOUNT
    04/03/94  Poles           10.00
              Grand total    160.00

- Right: four records, one of them "Divers for the intake" (rule 4), as without the page break.
- Got: three, with "Divers for" and no Void.

**19. Voided checks are lost if they end the first two pages of a double-spaced register.**

    DATE      CHECK  PAYEE          AMOUNT
    01/03/94  1001   Allis Turbine  100.00

    02/03/94  1002   VOID
    ^L
    DATE      CHECK  PAYEE          AMOUNT
    03/03/94  1003   Nordic Oil      50.00

    04/03/94  1004   VOID
    ^L
    DATE      CHECK  PAYEE          AMOUNT
                     Total          150.00

- Right: four records (rule 4), as without the blank lines. README.md warns only of names there, and these are dated entries.
- Got: two.

**20. A second line under the titles becomes a section, and joins a description.**

    DATE      DESCRIPTION    AMOUNT
                              (NOK)
    01/03/94  Seals          100.00
    ^L
    DATE      DESCRIPTION    AMOUNT
                              (NOK)
    02/03/94  Oil             50.00
              Total          150.00

- Right: Seals and Oil, with no section. SPEC.md says that repeated headings are told from wrapped descriptions, and NOTES.md that titles may take two lines.
- Got: `Seals (NOK)`, and both records in the section `(NOK)`. With "NUMBER", "AMOUNT" and "AMOUNT" under three of the titles DATE, VOUCHER, DESCRIPTION, DEBIT and CREDIT, there are no records at all, and the exit code is 1.

**21. A blank page after the first makes the footer a section.**

    DATE      DESCRIPTION    AMOUNT
    4100 Turbines
    01/03/94  Seals          100.00

    Company confidential
    ^L^L
    DATE      DESCRIPTION    AMOUNT
    02/03/94  Oil             50.00
              Total          150.00

    Company confidential

- Right: both records are in `4100 Turbines` (rule 4), as with one form feed. NOTES.md says that blank pages aren't counted.
- Got: Oil is in `Company confidential`.

**22. Rules in line-drawing characters become sections and descriptions.**

    DATE      DESCRIPTION    AMOUNT
    4100 Turbines
    ─────────────
    01/03/94  Seals          100.00
                             ──────
              Total          100.00

- Right: Seals in `4100 Turbines` (rule 4), as with hyphens. Nothing says which characters a rule may have.
- Got: `Seals ──────` in the section `─────────────`.

**23. The heading is taken for the titles if those are years.**

    FJELLVANN KRAFT      EXPENSES      UNAUDITED

    ACCOUNT                  1994           1993
    Turbines               100.00          90.00
    Dam                     50.00          40.00
    Total                  150.00         130.00

- Right: two records under `ACCOUNT,1994,1993`, and exit code 0, as without the first line.
- Got: the columns `FJELLVANN KRAFT,EXPENSES,UNAUDITED`, a record whose amounts are 1994 and 1993, both right totals listed as wrong, and exit code 1.

### For the owner to decide
Each of these follows README.md or NOTES.md, and I saw each happen. They exit with 0 unless I say otherwise.

Figures that pass or go missing:
- If a file begins partway down a page, an entry and a wrong total above that page's first titles are dropped as its heading, against rule 5.
- A wrong total passes if its amounts are the first column, as in "AMOUNT  DESCRIPTION  TAX".
- "Closing balance  600.00  530.00  70.00" passes over debits of 100.00 and credits of 30.00. Those sums are checked if the account has an opening balance of 10.00.
- A summary after the grand total, with no titles of its own, comes out as more records, so the money is there twice.

Sections and fields:
- "ACCOUNT 4100" names no section if it shares a line of the heading with the page number.
- "Continued overleaf" at the foot of the first of two pages takes the account's place. So do "4100 Turbines (continued from page 1)", much as in bug 8, and an address under a vendor's name.
- "Account total" closes an outer section named "Operating account", so the later accounts lose it.
- "CASH" in a column of check numbers right of the description moves to the description.

Right reports that exit with 1:
- "Total debits" and "Total credits" on lines of their own are both listed as wrong.
- A dated entry "C/D interest" is checked as a carried total, and isn't a record.
- "ACCOUNT   541.20" can't be placed, and its entries go to the account before.
- "Total ........ 150.00" can't be read if its dots reach under the rule of the amounts' title.

One slow case, which I don't count as a bug since a real report is unlikely to have it: a list of accounts above the first titles, with no form feed, takes 6 s at 20,000 lines and 106 s at 80,000.
