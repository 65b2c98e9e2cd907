# Notes

## Open questions
- Do the figures on a page without titles count for the titles before it, when the table is chosen? They do, so that titles which are printed once can win.
- If a page ends with one carried total that's right and one that's wrong, may the next page bring any running total forward? It may. The wrong one is reported either way.

## Rules that must always hold
1. Every amount comes out exactly as it was printed, and is never rounded or guessed.
2. Each subtotal either equals the details that were recovered for it, or is reported.
3. A total carried forward is never counted as a new entry.
4. Each entry comes out once, with its whole description and every section that it's in, wherever the page breaks fall.
5. A figure that can't be read or placed is reported, and not dropped in silence.
6. Every line gets the same role that a plain version gives it, and the records and problems are that version's too.

## Other rules
README.md lists the limits that these leave.

### Text and pages
- Text is UTF-8, and a byte that isn't is Latin-1. Each character takes one position, tabs stop at every eighth, and the other control characters below code 32 are spaces. Overprinting and carriage-control columns aren't interpreted.
- A page begins at a form feed, and wherever the report's first worded line is repeated with other numbers. Blank pages aren't counted, and lines are counted through the whole file.
- What's above a page's titles is its heading, even if it has figures. But a short line on the left that isn't on every page names a section. If the first page repeats its titles, so does the line above its first ones.
- A page number, "End of report", and a footer are notes. The footer is the last lines that the first two pages share, up to eight, if they have no figures and come after a blank line or a rule. It reaches up past a blank line only to lines that are the same on both pages, numbers included, apart from a page number. That's a number after "Page" or "Sheet", or one or two digits alone on their line. A later page needn't have all of the lines, their numbers or the gap. But a line isn't part of it if the first page's table has another like it at the same indent, as "DEPT 100" is like "DEPT 200".
- A line that says only "Continued on next page" is a note wherever it stands, and a description may go on under it. So is a page's last line of text, if it says only "Page" and a number. Capitals don't matter, nor do asterisks or dashes around either, or brackets and full stops around the first.
- A file of 1 MB or more is read a piece at a time, as far as the size that it had when it was opened, and maybe twice. If it shrinks or can't be read partway through, the exit code is 2, though some records may have been written, and the last of them may be cut short.
- One run reads one table. Figures on the pages before it, or under other titles, are reported wherever they are on their line. Nothing there is a record or a section.

### Columns and amounts
- Titles are two or more spaces apart, or are underlined one by one, and may take two lines. Each page may have its columns in other places. A page without titles uses the first page's. The description may begin as far left of its title as it does on the fullest of the first 100 pages.
- A page's first titles are those over its first figures. But one line of figures is part of the heading if the next figures on its page have more titles over them, without digits.
- Of the titles that come first on a page, the table's are those with the most lines of figures under them in the first 100 pages, and the earlier on a tie. A line counts for the last such titles before it, even on an earlier page.
- A later page's line is always other titles if it has more of them than the last ones, and no digits. Otherwise it mustn't be from their heading, or under them. It also has to have more titles, or be underlined, or else have no digits and as many titles as they do or as its figures' lines need.
- The description is the column with the most letters. A column to its right holds amounts if half of its cells are numbers, and one to its left if most have decimals and it isn't the first. That's decided from the first 100 pages.
- An amount may have a `$`, asterisks, and groups of three digits. A leading or trailing `-`, brackets or `CR` make it negative. It may have 18 digits, of which 9 are places, and a longer one is reported. A lone dash is a blank.
- Amounts are written as plain decimals, with the places that were printed. One that can't be read is left empty in its record, and reported. Words under the amounts are added to the description.
- Text is written as it was printed, so a spreadsheet may take a description that begins with `=` for a formula.

### Entries and sections
- A line with amounts is an entry unless it's a total. A line with a date and a description is one even without amounts, which may follow on its last wrapped line. The date has to begin the line, or be left of the description under a title that says "date". A year of four digits has to be from 1900 to 2099, so 01-10-4100 is a code.
- In a table with dates, a line whose date is blank is an entry even without amounts, if it follows an entry as wrapped text would, has a reference, and its description begins just where that entry's does. Its date stays empty. A line that would be a carried total, or could be a total with its figure out of place, isn't one.
- A table has dates if a column of text left of the description has "date" in its title, or else if most cells of one are dates. A reference is in any other column of text left of the description, and has a digit. It's one word, or has two spaces before the description.
- Text is wrapped if it comes straight after an entry, or first on the next page, and starts no further left than that entry's description. Other text names a section, and so does text at the top of a page that ends in "continued" or the like.
- A line with no digits, a gap of two spaces and words under the amounts is other titles, unless it has a colon before its first gap. So "STATION: DAM    REGION: INLAND" names a section, with one space between its words.
- A line that begins with a total's label, carried or not, and has a figure that isn't under the amounts is reported, even after a date or above the titles. But an undated subtotal with just one space before its figure may be taken for wrapped text, or for part of a page's top.
- If an entry's amounts, or more of its description, are on the next page after the name of a new section, they stay with that entry and are reported.
- A section is inside those that are indented less, and inside one of another kind, as "Account: 4100" is in "Station: Upper Dam". Kinds that differ only in their numbers, as "Account 4100:" and "Account 4200:" do, are the same if they're equally long or the earlier has entries directly under it. But if they have the word "level", in capitals or not, only such entries make them the same. A section ends at the next name if a subtotal has covered all of its entries. Repeating an open section's name, with or without "(continued)", doesn't start a new one.
- Between two names at the same indent with no colon, the later is inside the earlier, open one if their kinds differ and the earlier has no entries directly under it. Otherwise it takes the earlier one's place. Such a name's kind is its first word, in capitals or not, if that's all letters and the next word begins with a digit, as in "DEPT 100". All other such names are of one kind.

### Totals
- A line is a total if it says "total" or "subtotal", or is under a rule that's only under the amounts. A line that begins with a date or a reference has to say nothing else, or to have both the word and the rule. With no amounts, the word has to come first or last.
- A line is a carried total if it says carried, brought or balance forward, b/f, c/f, opening or closing balance, or the like. On a dated line the description has to begin with those words, so "Leave carried forward" is an entry.
- A line with amounts is also a carried total if its description says one of these and no more, apart from dates and numbers in digits, capitals, and asterisks or a colon around the words:
  - "balance" or "bal", after beginning, beg, starting, ending, end, previous or prior;
  - "from previous page" or "to next page", alone or after total or subtotal;
  - any wording of a carried total with a hyphen or a full stop for a space, or with "forwarded" for "forward".
- With no amounts, a line in any of those wordings is a note, unless it's wrapped. But one from that list is an entry if it has both a date and a reference. And a line with a name, and a code before those words, names a section, as "2050 Losses carried forward" does, unless an open section has that name and code.
- An opening balance is a carried total like any other. If the report doesn't have the entries behind it, it's reported, and so is a total that includes it.
- A grand, final or report total covers all the entries since the last one, and a page total those on its page.
- A total that names an open section covers and closes it. Another covers the entries since the last total, within its section unless it says only "Total". If there are none, it covers the next section out, or else the entries outside all sections.
- A carried total has to equal the running total of the section that it names. If it names none, that of any open section will do, or that since the last total or grand total.
- If a page ends with carried totals that are all right, the next page's first has to be a running total that one of them equals, unless it names a section. An entry or its amounts, a subtotal or a new section between them lifts that. A page total, wrapped text or a repeated name doesn't.
- A blank in a subtotal is zero if an earlier one had an amount in that column, if any in the first 100 pages but a grand total has, or if the whole line is blank. Otherwise that column isn't checked, and nor is one that's `--unsummed`.
- Entries that no total covers are a problem, since the report may have been cut short. So are an entry's amounts that come after the last total.
