# Reviews

## 2027-01-07, at cb11e57
I tried about 90 small reports by hand: registers with grouped lines, ledgers with balances, names that look like totals, other ways to print amounts, and most of README.md's limits. The bugs below came from those.

Nothing was wrong in:
- 60 generated registers with known answers for `--fill`, many with over 30,000 entries, with quotes, wrapped lines and page breaks;
- 48,000 damaged reports, which I only checked for panics;
- 10 million entries, which took 0.8 s, or 1.9 s with `--fill`;
- a file that's linked, cut short, replaced or emptied during a run, the same report twice, a full output, and the program's CSV piped back in.

### Bugs, worst first
Bugs 1 to 8 exit with 0 and "0 problems". "Rule" means one of NOTES.md's rules that must always hold. Bugs 2, 4, 5, 6 and 7 follow one of its other rules, but break one of those, and README.md's limits don't warn of them.

**1. An account loses its later entries if the one before it has no subtotal.** With `--debit DEBIT --accounts`:

    DATE      DESCRIPTION       DEBIT
    1000 Cash
              Opening balance  100.00
    01/03/94  Fee                5.00
              Closing balance  105.00
    2000 Bank
    01/03/94  Firm power        10.00
              Subtotal          10.00
    01/04/94  Spot sales        20.00
              Subtotal          20.00

- Right: `2000 Bank,0.00,30.00,0.00,30.00` (rule 4). That's what it prints without the four lines of Cash.
- Got: Bank closes at 10.00, and an account with no name has the other 20.00. In the records, with or without `--debit`, such an entry has no section, so `--fill` also stops at the subtotal, against the ticket's rule 2.

**2. A wrong total passes if most amounts in its column can't be read.** With `--decimal-comma`:

    DATE      DESCRIPTION               DEBIT      CREDIT
    01/03/94  Guide bearings        12 450,00
    02/03/94  Shaft seals            1 300,00
    03/03/94  Freight                   80,00
    04/03/94  Returned packing                      20,00
              Total                 99 999,00       20,00

- Right: a problem, since the debits come to 13830.00. Either the total or the unreadable amounts have to be listed (SPEC.md, and rules 2 and 5).
- Got: "1 total checked, 0 problems", and the debits are copied as text, even `"80,00"`. A wrong total of amounts such as `£450.00` passes too, beside a column of hours.

**3. An amount loses its thousands to the description.** With `--decimal-comma`:

    DATE      DESCRIPTION       AMOUNT
    01/03/94  Guide bearing  12 450,00
    02/03/94  Shaft seal, new   300,00
              Total          92 750,00

- Right: 12450.00 and a total that's 80000.00 off, or else two amounts that can't be read (rules 1, 2 and 5).
- Got: the description `Guide bearing  12` with the amount 450.00, and the total passes.

**4. The entry under a subtotal's double rule is lost.** With no options:

    NAME           INVOICE   AMOUNT
    Allis Turbine  A-5521    100.00
    Vendor total             100.00
                             ======
    Nordic Oil     B-7120    100.00
    Vendor total             100.00
                             ======

- Right: two records and two totals (rule 4).
- Got: one record, and "3 totals checked". If the amounts differ, the record is still lost, right totals are listed as wrong, and `--fill` gives Nordic's later invoices to Allis Turbine.

**5. A section goes missing if its name has a carried total's words, and `--fill` crosses into it.** With `--fill DATE`:

    DATE      DESCRIPTION    AMOUNT
    Cash
    01/03/94  Firm power      10.00
              Total           10.00
    Opening Balance Equity
              Transfer        20.00
              Total           20.00

- Right: Transfer is in `Opening Balance Equity`, with no date (rules 4 and 10).
- Got: `1,6,Cash,01/03/94,Transfer,20.00`. `--accounts` adds such an account's entries to Cash.

**6. A wrapped vendor's name becomes the section of all the later records.** With `--fill VENDOR --fill NAME`:

    VENDOR  NAME            INVOICE  DESCRIPTION                AMOUNT
    10010   Allis Turbine   A-5521   Guide vane bearings for    100.00
            Service Ltd              unit two
                            A-5530   Shaft seals and packing    200.00
    10240   Nordic Oil      B-7120   Turbine oil in drums        50.00
            Grand total                                         350.00

- Right: no sections, the description "Guide vane bearings for unit two" (rule 4), and vendor 10010 for A-5530.
- Got: the description ends at "for", A-5530 has no vendor, and it and Nordic's invoice are in the section `Service Ltd unit two`.

**7. An invoice with a dash for its amount is merged into the one above.** With `--fill VENDOR --fill NAME`:

    VENDOR  NAME           INVOICE   AMOUNT
    10010   Allis Turbine  A-5521    100.00
                           A-5530         -
                           A-5544    200.00
            Vendor total             300.00

- Right: three records, the second with an empty amount (rule 4).
- Got: two, the first with the invoice `A-5521 A-5530`. With a column of dates after INVOICE, the two dates are merged too.

**8. A comma before "continued" splits a section at a page break.** With `--fill DATE`:

    DATE      DESCRIPTION    AMOUNT
    4100 Turbines
    01/03/94  Bearings        10.00
    DATE      DESCRIPTION    AMOUNT
    4100 Turbines, continued
              Seals           20.00
              Total           30.00

- Right: both records are in `4100 Turbines`, wherever the page breaks (rule 4), and both have the date.
- Got: Seals is in `"4100 Turbines,"`, and isn't filled. With `--debit`, a "Brought forward" under that name opens a second account, against rule 8.

**9. A register like the ticket's loses every line after a group's first, if its invoice numbers are plain digits.** With `--fill VENDOR --fill NAME`:

    VENDOR  NAME           INVOICE   AMOUNT
    10010   Allis Turbine  5521      100.00
                           5530      200.00
            Vendor total             300.00

- Right: two records and exit code 0, as with `A-5521` and `A-5530`. NOTES.md says that a line with amounts is an entry unless it's a total.
- Got: one record, "can't tell what this line is: 5530 200.00", the right total listed as wrong, and exit code 1. `--unsummed INVOICE` doesn't help. This one warns, but it may be the likeliest to be met.

**10. Capitals matter in a title, if they aren't ASCII.** With `--fill leverandør`:

    LEVERANDØR     INVOICE   AMOUNT
    Allis Turbine  A-5521    100.00
                   A-5530    200.00
    Grand total              300.00

- Right: two filled records. README.md says that capitals in the titles don't matter.
- Got: "no column is titled", and exit code 2.

### For the owner to decide
Each of these follows README.md or NOTES.md, and I saw each happen. They exit with 0 unless I say otherwise.

Filling:
- If a group's first line isn't made a record, `--fill` gives its later lines to the vendor before. That happens to a vendor named "Total Norge AS" with no code, or one with no code and `********` for its amount. Problems are listed, but none names the wrongly filled records.
- A rate printed as `N/A` moves to the description, and `--fill RATE` puts the last record's 1.50 in its place. The ticket says that a printed field is never changed.
- `--fill DEBIT` turns a dash into the last debit, so the records add up to 20.00 under a checked total of 10.00. This is NOTES.md's open question.
- Values are filled from one section into the next if both have the same name, even past "Total Sundry". They're also filled from one station into the next if the names are centered above the titles, where they're lost as part of the heading.

Columns and entries:
- A column of kWh left of the description is text if most are under 1,000, so a wrong total there passes. And a code such as `0410.10` there is an amount, and comes out as `410.10`.
- A line with a date and a voucher but no description or amount becomes the section of the later records. So does a vendor's first line with a dash for its amount.
- "Period activity  10.00  10.00" is an entry. Where its debit equals its credit the closing balance agrees, and `--accounts` doubles both sums.
- "4100  Account total carried forward" is an entry, against rule 3, and so is "10010  Vendor total". Only a later total shows it.
- A report that's cut short after a page total and "Carried forward" passes.

Sections and balances:
- "Total 1994" closes the section "Project 12 Overhaul 1994", so its entries for 1995 have no section.
- A one-page report has no section if its account's name is above the titles.
- "1000 Cash  Opening balance  100.00" on one line names no section, so such accounts merge into one with no name. Balances that then differ are listed.

README.md's limits, most of which the owner has seen, can still hurt:
- Wrong figures pass: "Subtotal 9.00" with one space, "Carried forward 0.00" after a subtotal, a dash for a closing balance of 10.00, and an empty account's closing balance that equals the account's before it.
- Money is counted twice: "Ending balance 30 Sept 1994" is a record, and a total that's brought forward but wasn't carried becomes the next account's opening balance.
- Sections are wrong or missing: the code 10-20-30, "Gates: painting", "Level 2: B", a station with its own subtotal, and "DEPT 200" and "DEPT 300" at the ends of the first two pages.
- A description that begins with `=` reaches a spreadsheet as printed, and may run as a formula (NOTES.md).
