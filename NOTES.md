# Notes

## Rules that must always hold
1. Every amount comes out exactly as it was printed. It's never rounded or guessed, and spaces between its groups never change its value.
2. Each subtotal either equals the details that were recovered for it, or is reported.
3. A total carried forward is never counted as a new entry.
4. Each entry comes out once, with its whole description and every section that it's in, wherever the page breaks fall.
5. A figure that can't be read or placed is reported, and not dropped in silence.
6. Every line gets the same role that a plain version gives it, and the records and problems are that version's too.
7. With `--debit`, each opening balance counts once, wherever the page breaks fall. Each closing balance equals the opening balances plus the recovered debits less credits, exactly, or is reported.
8. `--fill` changes only fields where nothing was printed, and never takes a value from another section. It never adds, drops or moves a record, or changes what the records add up to in a column whose totals are checked.

## Other rules
These are the ones that README.md doesn't give. LIMITS.md lists the reports that are still read wrongly.

### Text and pages
- Text is UTF-8, and a byte that isn't is Latin-1. Each character takes one position, tabs stop at every eighth, and the other control characters below code 32 are spaces. Overprinting and carriage-control columns aren't interpreted.
- A page begins at a form feed, and wherever the report's first worded line is repeated with other numbers. Blank pages aren't counted, and lines are counted through the whole file.
- What's above a page's titles is its heading, even if it has figures. But a short line on the left that isn't on every page names a section. If the first page repeats its titles, so does the line above its first ones.
- In deciding whether such a line is on every page, times of day and the number after "Sheet" are ignored, in capitals or not. A time is like 9:59 or 14:22:58, up to 23:59:59, with or without AM or PM. A sheet's number may follow "No.", a colon or `#`. Other numbers and dates count, as does a date of six or more characters after "Sheet".
- A page number, "End of report", and a footer are notes. The footer is the last lines that the first two pages share, up to eight, if they have no figures and come after a blank line or a rule. It reaches up past a blank line only to lines that are the same on both pages, numbers included, apart from a page number. That's a number after "Page" or "Sheet", or one or two digits alone on their line. A later page needn't have all of the lines, their numbers or the gap. But a line isn't part of it if the first page's table has another like it at the same indent, as "DEPT 100" is like "DEPT 200".
- A line that says only "Continued on next page" is a note wherever it stands, and a description may go on under it. So is a page's last line of text, if it says only "Page" and a number. Capitals don't matter, nor do asterisks or dashes around either, or brackets and full stops around the first.
- A file of 1 MB or more is read a piece at a time, as far as the size that it had when it was opened, and maybe twice. If it shrinks or can't be read partway through, the exit code is 2, though some records may have been written, and the last of them may be cut short.
- One run reads one table. Figures on the pages before it, or under other titles, are reported wherever they are on their line. Nothing there is a record or a section.

### Columns and amounts
- Titles are two or more spaces apart, or are underlined one by one, and may take two lines. Each page may have its columns in other places. A page without titles uses the first page's. The description may begin as far left of its title as it does on the fullest of the first 100 pages.
- A page's first titles are those over its first figures. But one line of figures is part of the heading if the next figures on its page have more titles over them, without digits.
- Of the titles that come first on a page, the table's are those with the most lines of figures under them in the first 100 pages, and the earlier on a tie. A line counts for the last such titles before it, even on an earlier page.
- A later page's line is always other titles if it has more of them than the last ones, and no digits. Otherwise it mustn't be from their heading, or under them. It also has to have more titles, or be underlined, or else have no digits and as many titles as they do or as its figures' lines need.
- The description is the column with the most letters. A column to its right holds amounts if half of its cells are numbers, and one to its left if most have decimals and it isn't the first. That's decided from the first 100 pages.
- An amount may have a `$`, asterisks, and groups of three digits. A leading or trailing `-`, brackets or `CR` make it negative. It may have 18 digits, of which 9 are places, and a longer one is reported. A lone dash is a blank.
- In an amount with decimals, single spaces may separate all of the groups, even if it begins left of its title. But leading digits in the column before stay there if they're under its title or underline, or one space after its words. Words have a letter and aren't an amount, so a date or a quantity there doesn't hold them back.
- Amounts are written as plain decimals, with the places that were printed. One that can't be read is left empty in its record, and reported. Words under the amounts are added to the description.

### Entries and sections
- A line with words and amounts is an entry unless it's a total. A line with a date and a description is one even without amounts, which may follow on its last wrapped line. The date has to begin the line, or be left of the description under a title that says "date". A year of four digits has to be from 1900 to 2099, so 01-10-4100 is a code.
- A line with no words that isn't a total is the last line of the entry above it, if that has no amounts yet, even if the line has a code. Otherwise it's an entry if it has a code in a column of codes, and an amount that isn't such a code. Any other is reported. A code is a whole number in plain digits.
- A column of codes has no other numbers on its entries that have words. It's also `--unsummed`, or else the report has totals, carried or not, and none has a figure in it. That's judged from the first 100 pages.
- In a table with dates, a line whose date is blank is an entry even without amounts, if it follows an entry as wrapped text would, has a reference, and its description begins just where that entry's does. Its date stays empty. A line that would be a carried total, or could be a total with its figure out of place, isn't one.
- A table has dates if a column of text left of the description has "date" in its title, or else if most cells of one are dates. A reference is in any other column of text left of the description, and has a digit. It's one word, or has two spaces before the description.
- Text is wrapped if it comes straight after an entry, or first on the next page, and starts no further left than that entry's description. Other text names a section, and so does text at the top of a page that ends in "continued" or the like.
- A line with no digits, a gap of two spaces and words under the amounts is other titles, unless it has a colon before its first gap. So "STATION: DAM    REGION: INLAND" names a section, with one space between its words.
- If an entry's amounts, or more of its description, are on the next page after the name of a new section, they stay with that entry and are reported.
- A section is inside those that are indented less, and inside one of another kind, as "Account: 4100" is in "Station: Upper Dam". Kinds that differ only in their numbers, as "Account 4100:" and "Account 4200:" do, are the same if they're equally long or the earlier has entries directly under it. But if they have the word "level", in capitals or not, only such entries make them the same. A section ends at the next name if a subtotal has covered all of its entries. Repeating an open section's name, with or without "(continued)", doesn't start a new one.
- Between two names at the same indent with no colon, the later is inside the earlier, open one if their kinds differ and the earlier has no entries directly under it. Otherwise it takes the earlier one's place. Such a name's kind is its first word, in capitals or not, if that's all letters and the next word begins with a digit, as in "DEPT 100". All other such names are of one kind.

### Filling
These rules need `--fill`.
- A title names every column that has it. One that's unknown or can't be filled is refused even with `--roles` or `--accounts`, with exit code 2 and no output. For a column of amounts, the message has its title and mentions `--unsummed`.
- A filled field is passed on like a printed one. Only the text of `section` counts, so a section that's named again makes no difference.
- What a record prints on any of its lines counts as printed.
- In a column of amounts, a lone dash, a word such as N/A or an amount that can't be read leaves nothing for the next record to take. Text that runs on from the column before with single spaces doesn't count as printed there, unless it ends just where the title or its underline does.

### Totals
- A line is a total if it says "total" or "subtotal", or is under a rule that's only under the amounts. A line that begins with a date or a reference has to say nothing else, or to have both the word and the rule. With no amounts, the word has to come first or last.
- Where a rule is straight under a total, carried or not, a next line with text in two columns, two or more spaces apart, is read as if a blank line came before it. Text here has a letter or a digit, and isn't a figure under the amounts.
- A line is a carried total if it says carried, brought or balance forward, b/f, c/f, opening or closing balance, or the like. On a dated line the description has to begin with those words, so "Leave carried forward" is an entry.
- A line with amounts is also a carried total if its description says one of these and no more, apart from dates, numbers in digits, capitals, and asterisks or a colon around the words:
  - "balance" or "bal", after beginning, beg, starting, ending, end, previous or prior;
  - "from previous page" or "to next page", alone or after total or subtotal;
  - any wording of a carried total with a hyphen or a full stop for a space, or with "forwarded" for "forward".
- A date there may follow "as of", "as at", "at" or "on". It may have an English month, in full or in three letters, with a day or a year beside it. So "Prior balance May" and "Prior balance on 4100" are entries.
- With no amounts, a line in any of those wordings is a note, unless it's wrapped. But one from that list is an entry if it has both a date and a reference. And a line with a name, and a code before those words, names a section, as "2050 Losses carried forward" does, unless an open section has that name and code.
- Without `--debit`, an opening balance is reported if the report doesn't have the entries behind it, and so is a total that includes it.
- A grand, final or report total covers all the entries since the last one, and a page total those on its page.
- A total that names an open section covers and closes it. Another covers the entries since the last total, within its section unless it says only "Total". If there are none, it covers the next section out, or else the entries outside all sections.
- A carried total has to equal the running total of the section that it names. If it names none, that of any open section will do, or that since the last total or grand total.
- If a page ends with carried totals that are all right, the next page's first has to be a running total that one of them equals, unless it names a section. An entry or its amounts, a subtotal or a new section between them lifts that. A page total, wrapped text or a repeated name doesn't. If any of them is wrong, the next page may bring any running total forward.
- A blank in a subtotal is zero if an earlier one had an amount in that column, if any in the first 100 pages but a grand total has, or if the whole line is blank. Otherwise that column isn't checked.
- A total, carried or not, gets one problem for each figure that isn't under the amounts. In a column of text right of the description, that says `COST can't be checked` with the column's title, and isn't listed if the column is `--unsummed`. Anywhere else, only an amount that can be read counts.
- A figure in such a column of text is a word that ends there and has a point or comma between digits. It isn't a date, a percentage, or part of a label that runs on with single spaces. A label says that it's a total, or begins before the end of the description's title or underline.
- A line that begins with a total's label and has nothing under the amounts is only reported if its figure can be read, even after a date or above the titles. It's quoted whole, unless the figure is in such a column. But an undated subtotal with just one space before its figure may be taken for wrapped text, or for part of a page's top.
- If that figure can't be read, and is in such a column that isn't `--unsummed`, the line is that total, even straight under a description.
- An `--unsummed` title that no column has gives exit code 2, except with `--roles`.
- Entries that no total covers are a problem, since the report may have been cut short. So are an entry's amounts that come after the last total.

### Balances
These rules need `--debit`.
- Each title that `--debit`, `--credit` or `--balance` gives has to name just one column of amounts, and no two the same one, even with `--roles`. Otherwise the exit code is 2. `--unsummed` doesn't stop a balance from being checked.
- Entries outside all sections make one account with no name. An account's balance is its opening balance plus its debits less its credits so far. The latest account is that of the last entry or opening line, and with none the balance is zero.
- A name that comes again after its section has ended starts another account. But a name of the latest account, or of a section around it, isn't a new section here if it ends in "continued" or the like, or comes straight after a page that ended with a carried total other than a closing line. The account goes on under it.
- An entry's amounts count for its own account, even if they come after a new section's name.
- A line's printed balance is its figure in the balance column, or else its debit less its credit. If that can't be read it's reported and not compared, and an opening balance is zero.
- An account's opening line is the first carried total before its entries that says opening, beginning, beg, starting, previous, prior, brought, b/f or b/fwd. Or it says just "balance forward" in any spelling, such as "BAL.FWD", apart from dates, numbers and what's left of the description. A page's first carried total isn't one if the page before ended with a carried total, and no entry, subtotal or new section is between them.
- An opening line prints its account's opening balance. It's never a record, and needs no total. Its figures outside the balance column count in every total that would cover an entry in its place, and sections nest as if it were an entry.
- An entry's figure in the balance column has to be its account's balance after it. Blanks aren't checked.
- A subtotal's or grand total's figure in the balance column has to equal the whole balances of the accounts whose entries or opening lines it covers, added up. A blank there, or a page total's figure, isn't checked.
- Any other carried total that says closing, ending or end is a closing line. Its printed balance has to equal the latest account's. After a subtotal or grand total, with no entry, opening line or new section between, it has to equal that total's sum of balances instead. The entries so far of the accounts that it checks need no subtotal.
- On any other carried total, a figure in the balance column has to be the latest account's balance, and the rest are checked as usual. With no figure there, its debit less its credit may be that balance, which is one more running total to carry over a page. A wrong one is compared with the balance only if that's the nearest.
- The remaining figures of a closing line, or of a balance that's carried as a debit or a credit, are checked as a carried total's. That leaves out a debit and a credit that come to the line's balance, and a figure that repeats the subtotal just before it.
- A wrong balance is one problem, with both figures and the difference, printed less recovered. Opening lines and running balances aren't counted among the totals checked.
- `--accounts` lists the accounts in the order of their first entries or opening lines. Debit and credit are the sums of the entries alone. Amounts have two places, or more where needed to be exact.
