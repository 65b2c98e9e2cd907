# Limits
These are the known cases in which a report is read wrongly. Many of them list no problem, so the ones that can pass wrong money come first. `--roles` shows how each line of your own report was read.

## Wrong money that can pass in silence

### An amount is changed
- A minus at the far left of its field may go to the amount before it, unless the titles are underlined. So `100.00  -     20.00` comes out as -100.00 and 20.00. The totals agree if they're printed in the same way.
- An amount loses its first groups if they're under another column's title or underline, or one space after its words, as in `Guide bearing 12 450,00`. So may `£12 450.00`, and `12 450` with no decimals. Only a total shows it.
- A separate number one space before an amount joins it, if both are in the amounts' column. So a description that runs that far and ends in "unit 2" makes 2450.00 of 450.00. Only a total shows it.

### Money is counted twice, or comes from another table
- Another table's lines become records if its titles have a digit, as in "BUDGET 1995".
- A summary after the grand total becomes more records if it has no titles of its own.
- A total in words that aren't known is taken for an entry, and only a later total shows it. NOTES.md lists the known ones. It happens to:
  - "Period activity";
  - "4100  Account total carried forward" and "10010  Vendor total", which begin with a code;
  - "Ending balance 30 Sept 1994" and "Ending balance March", since a month has to be in full or in three letters, beside a day or a year;
  - "All vendors  12 invoices", in two columns, under another total's rule.

### An entry is lost
- If a file begins partway down a page, an entry and a total above its first titles are dropped as the heading.
- An entry straight under a total's rule may be checked as another total. That passes if its figures happen to agree with the entries before it. It happens if the entry doesn't begin with a date or a reference, and either:
  - it has text in only one column, as "Nordic Oil  7120  70.00" has, since a code isn't text;
  - or the rule takes two lines, or a page break parts it from its total.
- A report that's cut short after a page total and "Carried forward" passes.

### A wrong total isn't noticed
- Totals aren't checked in the first column, or in one left of the description whose numbers are mostly whole and under 1,000.
- In a column of text, a total's figure isn't reported if it has no point or comma, as in "£999", or is one space after its label.
- Straight under a description, "Subtotal 9.00" with one space joins that description.
- A carried total that names no section may equal any running total, even 0.00 after a subtotal. The exception is one that's first on its page, straight after right ones on the page before.
- A blank in a subtotal isn't checked if no subtotal has an amount in that column, earlier or in the first 100 pages. Only a grand, final or report total isn't counted as a subtotal there.
- A closing line's debit and credit aren't checked if they come to its balance.

The limits under [Balances](#balances) can also pass a wrong balance, or count one twice.

## Finding the table
- A cover or a summary is taken for the table if its titles come first on a page and have more lines of figures in the first 100 pages, or as many and come earlier.
- A cover needs a page of its own, before the table.
- On a page without titles, a total that has only a dash may be taken for another table's titles.
- If the titles are years, as in "ACCOUNT  1994  1993", the heading above them is taken for the titles, and the years for an entry.
- Other titles with a colon before their first gap name a section, and the lines under them are entries.
- Tens of thousands of lines above the first titles take minutes.

## Pages, headings and footers
- A line with the same words as the report's first starts a page, and is lost. So the section "2000 ACCOUNTS PAYABLE" goes missing under the heading "ACCOUNTS PAYABLE".
- Pages with no form feeds aren't found if a banner or a cover's own heading comes first, or once an AM in the heading's first line has turned into PM. The heading's lines may then be read as sections or entries.
- A second line under the titles, such as "(NOK)", names a section or joins a description.
- So does a rule in line-drawing characters, such as `──────`.
- If a blank page follows the first, the footer is taken for a section's name.
- Names that end the first two pages are taken for the footer if they're the same. So are ones that differ only in their numbers, unless a blank line and a footer follow.
- A footer's line above a blank one names a section if its time or the like differs between the first two pages.
- Straight under a description, a page number joins it, unless it's in the footer or is just "Page 2" on the page's last line of text.
- A description loses a wrapped line that says only "page 2", if that's the page's last line of text.

## Entries

### An entry without amounts
- If each section has its own titles, such an entry is lost at the top of a page, and so is wrapped text there.
- Such entries are taken for the footer, and lost, if they end the first two pages after a blank line. Two voided checks in a double-spaced register can do that.
- An invoice such as A-5530 with a dash for its amount is merged into the one above it.
- A vendor's first line with a dash for its amount names a section.
- A line with only a date and a voucher names a section.
- An entry dated 940302 or Mar 02 1994 names a section if its amount is on its last line.
- An undated voucher with no amount on its line names a section, unless it follows an entry, lines up with it, and has a digit in a reference left of the description. One at the top of a page names a section anyway if it ends in "cont.".

### Descriptions and codes
- A name that wraps in a column left of the description, such as a vendor's, names a section with its second line.
- Text at the top of a page joins the last description if it starts no further left, even after a new section's name. That case is reported.
- A line with only a code and an amount is reported, and isn't a record, if an entry in the first 100 pages has any other number in that column. It needs `--unsummed` if those pages have no totals, or one has a figure there.
- Among numbers right of the description, a word such as "CASH" or "N/A" moves to the description.
- A code such as 0410.10 left of the description is an amount, and loses its first zero.

### An entry that's taken for a carried total
- This happens to a dated entry "C/D interest".
- It happens to an entry that says only "Cont. 4411".
- It happens to a wrapped line that says only "prior balance" and has amounts.
- It happens to an entry such as "GJ  01/03/94  V-2  Prior balance" whose description goes on below, if it's both straight under a total's rule and above its page's first titles. The plain version reads that one as an entry.

## Sections

### A name is lost
- A name with a carried total's words and no code, such as "Opening Balance Equity", is lost, and its entries stay in the section before.
- So is a name on the same line as its opening balance.
- "ACCOUNT   541.20" is reported, and its entries go to the account before.
- A name above the titles is lost if it's centered, reaches the amounts, or shares a line with the page number.
- A name above the titles of every page, even of a one-page report, is taken for the heading. Later names that differ from it only in their numbers are then lost too.
- Names above the titles are lost if they differ only in a time of day or a sheet's number.
- A section's code and name are an entry if they're laid out just like an undated voucher, and line up with the entry above.
- A code that could be a date, such as 10-20-30, makes an entry of its section's name.

### A section starts where none should
- "4100 Turbines, continued" starts a new section because of its comma, and so does "(continued from page 1)" after a name.
- A name that reaches the amounts starts a new section if it's repeated only in part, or with "(continued)" in the middle.
- "Continued overleaf" names a section.
- So does an address under a vendor's name.
- So does a short line of the heading whose date changes at midnight.

### A section ends too soon
- If an account has no subtotal, the next account ends at its first one, and its later entries have no section.
- If an account has only one period, "Account total" after "Period total" closes the station around it.
- A total closes any section that has its words, as "Total 1994" does "Overhaul 1994", and "Account total" does "Operating account".
- A subtotal ends its section even if the next name is indented further. So a station with entries and a subtotal of its own is missing from the accounts under it.

### Sections nest wrongly
- An empty section with no total can be taken for an outer one, if the next name at its indent is of another kind.
- Any colon ends a name's kind, so "Gates: painting" is inside "Turbines: repairs" unless a total has closed that.
- At one indent, "Level 2: B" takes the place of a "Level 1: A" that has entries of its own.
- Levels without colons nest only by their indent.

## Totals
- Straight under a description, a "Total" with no amounts joins it, even if it has a figure such as £999.00 in an `--unsummed` column of text.
- "Total debits" and "Total credits" on lines of their own are both listed as wrong.
- "Total ........ 150.00" can't be read if its dots reach the amounts' column.

## Balances
- Credit balances have to be printed as negative, with a minus sign, brackets or `CR`. An account that prints its credits less its debits is reported as wrong.
- "Balance b/d" isn't an opening line.
- An opening or closing line with no figure, or only a dash, is a note, and isn't checked.
- A word such as "prior" or "end" makes an opening or closing line wherever it is in a carried total's label, even in an account's name.
- A balance under a section with no entries and no opening line is compared with the latest account's. So a right "Closing balance 0.00" there may be reported, and a wrong one may pass.
- If a report brings totals forward without carrying them, one that comes before an account's entries is taken for its opening line. Only the way that the page before ended tells the two apart.
- For the same reason, if a report carries totals without bringing them forward, an opening line that's first on its page is checked as a carried total.

## Filling
- `--fill` can't tell a blank that means "the same" from one that means "none".
- If a group's first line isn't made a record, as for a vendor "Total Norge AS" with no code, its later lines are filled from the group before.
- Filling crosses into a section whose name is lost.
- Two sections in a row with the same `section` count as one.
- Capitals matter in a title's letters that aren't ASCII, so `--fill leverandør` doesn't find LEVERANDØR.

## The output
- Text is written as it was printed, so a spreadsheet may take a description that begins with `=` for a formula.
