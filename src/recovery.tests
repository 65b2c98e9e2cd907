import csv
import random
import ./amount { Notation }
import ./forms { grand_total, wide_entry, wide_line, wide_titles }
import ./outputs { Recovered, recovered }
import ./plain_roles
import ./printer
import ./sample
import ./survey { NoTable }

test "a wrapped line that ends in cont. doesn't name a section" {
  more = each("service cont.", "work continued")
  found =
    recovered("{wide_titles}{wide_entry}{" ".repeat(15)}{more}\n{wide_entry}{grand_total("2.00")}")
  expect found.records == [
    "1,2,,01/03/94,V-1,Oil and bearings for the intake {more},1.00",
    "1,4,,01/03/94,V-1,Oil and bearings for the intake,1.00",
  ]
}

const telling_words: List<Text> = [
  "gate", "12", "total", "grand", "report", "page", "end", "carried", "forward", "b/f", "balance",
  "opening", "prior", "continued", "(cont'd)", "contd.", "for", "01/03/94", "-",
]

test "any words that are straight under a description are more of it" {
  first = each(telling_words)
  for second in telling_words {
    more = "{first} {second}"
    text = "{wide_titles}{wide_entry}{" ".repeat(15)}{more}\n{wide_entry}{grand_total("2.00")}"
    expect recovered(text) == Recovered {
      records: [
        "1,2,,01/03/94,V-1,Oil and bearings for the intake {more},1.00",
        "1,4,,01/03/94,V-1,Oil and bearings for the intake,1.00",
      ],
      problems: [],
    }

    expect plain_roles.roles(text, '.') == ["heading", "detail", "wrapped", "detail", "total"]
  }
}

test "an account's code isn't taken for a date" {
  found =
    recovered("{wide_titles}01-10-4100  Turbine maintenance\n{wide_entry}{grand_total("1.00")}")
  expect found.records
    == ["1,3,01-10-4100 Turbine maintenance,01/03/94,V-1,Oil and bearings for the intake,1.00"]
}

test "a line without amounts is an entry only if its four digits could be a year" (number: u16) {
  form = each("01-10-#", "#-10-01", "1.3.#", "10/#")
  for (digits, role) in [
    (1900 + Int(number) % 200, "detail"),
    ((2100 + Int(number) % 9800) % 10_000, "section"),
  ] {
    line = "{form.replace("#", digits.zero_pad(4)).pad_end(15)}Turbine maintenance"
    text = "{wide_titles}{line}\n{wide_entry}"
    expect (line, outputs.roles(outputs.open(text))[1]) == (line, role)
    expect plain_roles.roles(text, '.') == ["heading", role, "detail"]
  }
}

test "an entry's date needn't be the first word on its line" {
  (titles, keys, fields) = each(
    ("REF  DATE      ", "V-1  02/03/94  ", "V-1,02/03/94"),
    ("JRNL  DATE     ", "GJ    2/3/94   ", "GJ,2/3/94"),
    ("DATE      REF  ", "2 MAR 94  V-1  ", "2 MAR 94,V-1"),
  )

  found = recovered("""
    {titles}ITEM                   AMOUNT
    {keys}Guide vane bearings
                   for unit two             5.00
    {keys}Void

                   Total                    5.00
    """)

  expect found.records
    == ["1,2,,{fields},Guide vane bearings for unit two,5.00", "1,4,,{fields},Void,"]
}

test "a trial balance, with titles on two lines and starred totals" {
  found = recovered("""
    GL410      03/31/94        NORTHERN HYDRO COMPANY           PAGE     1
                            TRIAL BALANCE BY COST CENTER
                             PERIOD ENDING MARCH 31, 1994

       ACCOUNT                                 CURRENT         YEAR TO
       NUMBER     ACCOUNT NAME                  PERIOD            DATE
     ======================================================================

     COST CENTER 10 - POWERHOUSE

       5010-00    WAGES                      10,200.00       30,100.00
       5020-00    LUBRICANTS AND OTHER          310.25          900.75
                  CONSUMABLES
       5030-00    REBATES                        45.00CR        120.00CR
                                           -----------     -----------
                  COST CENTER TOTAL          10,465.25 *     30,880.75 *

     COST CENTER 20 - SPILLWAY
                       *** NO ACTIVITY ***

     COST CENTER 30 - FISH LADDER
       5010-00    WAGES                         500.00        1,500.00
                                           -----------     -----------
                  COST CENTER TOTAL             500.00 *      1,500.00 *

                  COMPANY TOTAL              10,965.25 **    32,380.75 **
                                           ===========     ===========
    """)

  expect found.problems == []
  expect found.records == [
    "1,11,COST CENTER 10 - POWERHOUSE,5010-00,WAGES,10200.00,30100.00",
    "1,12,COST CENTER 10 - POWERHOUSE,5020-00,LUBRICANTS AND OTHER CONSUMABLES,310.25,900.75",
    "1,14,COST CENTER 10 - POWERHOUSE,5030-00,REBATES,-45.00,-120.00",
    "1,22,COST CENTER 30 - FISH LADDER,5010-00,WAGES,500.00,1500.00",
  ]
}

test "a list of expenses, with no dates and no form feeds" {
  found = recovered("""
    Hydro Ltd - Expenses                     Page 1

    Description                          Amount
    -------------------------------------------
    Operations
      Turbine oil                        120.00
      Replacement of the runner        1,000.00
        blades
      Subtotal                         1,120.00
    Administration
      Postage                             12.50
    Carried forward                    1,132.50

    Hydro Ltd - Expenses                     Page 2

    Description                          Amount
    -------------------------------------------
    Brought forward                    1,132.50
      Paper                               (2.50)
      Subtotal                            10.00
    -------------------------------------------
    Total                              1,130.00
    """)

  expect found.problems == []
  expect found.records == [
    "1,6,Operations,Turbine oil,120.00",
    "1,7,Operations,Replacement of the runner blades,1000.00",
    "1,11,Administration,Postage,12.50",
    "2,19,Administration,Paper,-2.50",
  ]
}

test "a list of invoices, with titles for each vendor, one of whom is called Total" {
  found = recovered("""
    HYDRO AP LISTING                                  PAGE 1
    VENDOR: ACME LTD
    INVOICE   DATE      MEMO                  AMOUNT
    INV-1     1994-01-03 Bolts                 10.00
    INV-2     1994-01-04 Nuts                  12.00
              VENDOR TOTAL                     22.00

    VENDOR: TOTAL OIL LTD
    INVOICE   DATE      MEMO                  AMOUNT
    INV-3     1994-01-03 Diesel                 5.00
              VENDOR TOTAL                      5.00
    REPORT TOTAL                               27.00
    """)

  expect found.problems == []
  expect found.records == [
    "1,4,VENDOR: ACME LTD,INV-1,1994-01-03,Bolts,10.00",
    "1,5,VENDOR: ACME LTD,INV-2,1994-01-04,Nuts,12.00",
    "1,10,VENDOR: TOTAL OIL LTD,INV-3,1994-01-03,Diesel,5.00",
  ]
}

test "a section's name may be the last line of each page" {
  page = "ITEM          AMOUNT\n  Oil           1.00\n  Total         1.00\n\n"
  found = recovered(
    page.replace("  Oil", "DEPT 100\n  Oil") + "DEPT 200\n\u{c}" + page + "DEPT 300\n\u{c}" + page
  )

  expect found.records
    == ["1,3,DEPT 100,Oil,1.00", "2,8,DEPT 200,Oil,1.00", "3,13,DEPT 300,Oil,1.00"]
}

// Each page has one entry of the section Dam, and then a foot.
fn pages_ending_in(feet: [Text]) -> Text {
  feet.map(foot => "{wide_titles}{wide_entry}{foot}\n").join("\u{c}").replace_first("\n", "\nDam\n")
}

test "a footer doesn't name a section, though it has a rule or two lines, or its page is full" {
  feet: List<Text> = each(
    ["\n-------\nPrinted 9:59", "\n-------\nPrinted 9:59", ""],
    ["\nConfidential\n    Page 1", "\nConfidential\n    Page 2", ""],
    ["\nPrinted 9:59", "\nPrinted 9:59", "Printed 9:59", ""],
  )

  expect recovered(pages_ending_in(feet)).records.all(record => record.contains(",Dam,"))
}

test "an amount at the foot of each page isn't a footer" {
  found = recovered(pages_ending_in(["1.00", "9.00"].map(amount => "\n{amount.pad_start(56)}")))
  expect found.problems.count(problem => problem.contains("can't tell what this line is")) == 2
}

// The titles are as wide_titles has them, but ITEM is moved to the right.
fn with_item_moved(distance: Int, pages: [Text]) -> Text {
  titles = wide_titles.replace("ITEM{" ".repeat(distance)}", "{" ".repeat(distance)}ITEM")
  pages.map(page => "{titles}{page}").join("\u{c}")
}

test "a description under a centered title stays in its column on a nearly empty page" {
  (page, ending) = each(
    ("               at unit 2\n", ",V-1,Oil and bearings for the intake at unit 2,1.00"),
    (wide_line(["02/03/94", "V-2", "Gas"], "2.00"), ",V-2,Gas,2.00"),
  )

  expect (try recovered(with_item_moved(13, [wide_entry, page])).records.last()).ends_with(ending)
}

test "where the description's title is over its column makes no difference" (seed: u32) {
  var rng = random.new(seed), pages: List<Text> = [wide_entry.repeat(3)]
  for _ in 0..rng.between(1, 4) {
    var page = ""
    for _ in 0..rng.between(1, 3) {
      words = List.filled_by(rng.between(1, 4), _ => printer.pick(edit rng, ["a", "Oil", "seals"]))
      keys = if rng.chance(0.5) { "02/03/94  V-2" } else { "" }
      amount = if rng.chance(0.5) { "2.00" } else { "" }
      page.add(wide_line([keys, "", words.join(" ")], amount))
    }

    pages.push(page)
  }

  moved = with_item_moved(rng.between(1, 27), pages)
  trace(moved)
  expect recovered(moved) == recovered(with_item_moved(0, pages))
  outputs.expect_same_as_plain(moved, :decimal_point, 1)
}

test "a section's number isn't taken for the year in the heading" {
  expect recovered("LEDGER\n1994\n{wide_titles}4100\n{wide_entry}").records
    == ["1,5,4100,01/03/94,V-1,Oil and bearings for the intake,1.00"]
}

test "what the heading says makes no difference to the lines under the titles" {
  form = each("#", "ACCOUNT #", "Year # to #", "#/#")
  line = "{" ".repeat(each(0, 15))}{form.replace("#", "4100")}\n"
  reports = ["Hydro", form.replace("#", "1994")].map(heading => {
    "LEDGER\n{" ".repeat(20)}{heading}\n{wide_titles}{line}{wide_entry}".repeat(2)
  })

  expect recovered(reports[1]) == recovered(reports[0])
  outputs.expect_same_as_plain(reports[1], :decimal_point, 1)
}

test "a total that's brought forward above the titles is read again on each page" {
  page = """
    LEDGER                 PAGE 1
    Brought forward             #
    ITEM                   AMOUNT
    Oil                      1.00

    """

  found = recovered([0, 1, 9].map(sum => page.replace("#", "{sum}")).join(""))
  expect found.problems[0].starts_with("page 3, line 10: Brought forward: AMOUNT is printed as 9,")
  expect found.problems.size == 2
}

test "a section above the titles is indented from its own page's titles" {
  table = ["NO  ITEM        AMOUNT\n", "12  Oil           1.00\n"]
  pages = [("Dam", ""), ("  Gates", ""), ("  Gates", "  ")].map(((name, margin)) => {
    "LEDGER                 PAGE 1\n{name}\n{margin}{table.join(margin)}"
  })

  expect recovered(pages.join("")).sections() == ["Dam", "Dam > Gates", "Gates"]
}

test "what a column holds is decided from the first 100 pages" {
  page = "ITEM          JOB     AMOUNT\nGuide vanes             1.00\n\u{c}"
  worded = page.replace("vanes      ", "vanes   ABC")
  expect outputs.holds_amounts(outputs.open(page.repeat(99) + worded).layout)
    == [false, false, true]
  expect outputs.holds_amounts(outputs.open(page.repeat(100) + worded, batch_size: 100_000).layout)
    == [false, true, true]
}

test "a random report gives back its entries, and just its misprinted totals" (
  seed: u32,
  notation: Notation,
) {
  printout = printer.print(seed, notation)
  trace(printout.text)
  expect outputs.roles(outputs.open(printout.text, notation)) == printout.roles

  found = recovered(printout.text, [], notation)
  expect found.rows() == printout.records
  expect found.problems.size == printout.wrong_lines.size
  for index, line in printout.wrong_lines {
    expect found.problems[index].contains(", line {line}: ")
  }
}

// Changes one line with amounts in a random report that adds up, and says if that's noticed.
fn is_change_noticed(seed: u32, notation: Notation, roles: [Str], change: fn(Str) -> Text) -> Bool {
  printout = printer.print(seed, notation, chance_of_misprint: 0.0)
  var lines = printout.text.split('\n').map(line => copy line), rng = random.new(seed)
  indexes = printout.lines_with_amounts.map(line => line - 1)
  index = rng.choice(indexes.filter(at => roles.has(printout.roles[at])))
    else panic("a report has entries")
  lines[index] = change(lines[index])
  found = recovered(lines.join("\n"), [], notation) catch NoTable(_) { return true }
  not found.problems.is_empty()
}

test "a wrong digit in any entry or total is noticed" (seed: u32, notation: Notation) {
  expect is_change_noticed(seed, notation, ["detail", "wrapped", "total", "page_total"], line => {
    at = (line.bytes.find_last(notation.point) else panic("it has an amount")) + 1
    "{line[..at]}{if line[at] == '7' { 2 } else { 7 }}{line[at + 1..]}"
  })
}

test "a lost or repeated entry is noticed" (seed: u32, notation: Notation, is_lost: Bool) {
  expect is_change_noticed(seed, notation, ["detail", "wrapped"], line => {
    if is_lost { "" } else { "{line}\n{line}" }
  })
}

test "a damaged report is recovered as well-formed CSV" (seed: u32, notation: Notation) {
  text = printer.damaged(printer.print(seed, notation).text, seed)
  report = outputs.open(text, notation) catch NoTable(_) { return }
  (out, summary) = outputs.csv(report)
  rows = csv.rows(out, ',')
  expect rows.size == summary.record_count + 1
  for row in rows[1..] {
    expect row.size == rows[0].size
    for column, holds_amounts in outputs.holds_amounts(report.layout) {
      field = row[3 + column]
      expect not holds_amounts or field == "" or field.to_float() is not none
    }
  }
}

test "the sample has the plain version's records and problems" {
  notation = each(Notation.all)
  text = printer.in_notation(sample.ledger, notation)
  outputs.expect_same_as_plain(
    text,
    notation,
    each(outputs.batch_sizes),
    unsummed: each(0, 0b1000, 0b10000),
  )
}

test "a random report has the plain version's records and problems" (
  seed: u32,
  notation: Notation,
  unsummed: u8,
) {
  outputs.expect_same_as_plain(
    printer.print(seed, notation).text,
    notation,
    outputs.batch_size_for(seed),
    unsummed,
  )
}

test "a damaged report has the plain version's records and problems" (
  seed: u32,
  notation: Notation,
  is_sample: Bool,
  unsummed: u8,
) {
  text = printer.damaged_report(seed, notation, is_sample)
  outputs.expect_same_as_plain(text, notation, outputs.batch_size_for(seed), unsummed)
}

test "a description is joined across batches of pages" {
  page = "ITEM          AMOUNT\n  bearings\n  Oil and       1.00\n\u{c}"
  found = recovered("ITEM          AMOUNT\n  Oil and       1.00\n\u{c}" + page.repeat(300))
  expect found.records.size == 301 and found.records.last() == "301,902,,Oil and,1.00"
  expect found.records.count(record => record.ends_with(",,Oil and bearings,1.00")) == 300
}

test "the cores may finish their batches in any order" {
  report = outputs.open(printer.print(3, :decimal_point).text, batch_size: 1)
  (expected_csv, expected) = outputs.csv(report)
  simulate(() => {
    (out, summary) = outputs.csv(report)
    expect out == expected_csv and summary.problems == expected.problems
    expect summary.record_count == expected.record_count
    expect summary.total_count == expected.total_count
  })
}

const cover_titles: List<Text> = [
  "PARAMETER            VALUE",
  "OPTION               VALUE  UNIT\n------------------  ------  ----",
  "A  B  C  D  E  F     LIMIT",
]

const cover_figures: List<Text> = [
  "Minimum amount        0.00",
  "Minimum amount        0.00  NOK",
  "01/03/94  Rate of the day  7.25",
  "Total                 9.00",
]

test "a cover's figures are reported, and it makes no other difference" (seed: u32) {
  printout = printer.print(seed, :decimal_point, chance_of_misprint: 0.0)
  var rng = random.new(seed)
  figures = List.filled_by(rng.between(1, 2), _ => printer.pick(edit rng, cover_figures))
  top = "{printout.text.cut('\n').0}\n\n{printer.pick(edit rng, cover_titles)}\n"
  cover = "{top}{figures.join("\n")}\nPeriod               March\n"
  text = "{cover}\u{c}{printout.text}"
  trace(text)

  found = recovered(text)
  expect found.rows().map(row => copy row[2..]) == printout.records.map(row => copy row[2..])
  expect found.problems.size == figures.size
  for index, problem in found.problems {
    expect problem.starts_with("page 1, line {top.count("\n") + index + 1}: ")
  }

  outputs.expect_same_as_plain(text, :decimal_point, outputs.batch_size_for(seed))
}

test "the table's titles have the most lines of figures, or are the earlier" (seed: u32) {
  var rng = random.new(seed), counts = Map<Text, Int>(), title = "", text = ""
  for page in 0..rng.between(1, 6) {
    if page == 0 or rng.chance(0.7) {
      title = printer.pick(edit rng, ["ITEM", "PART", "JOB"])
      text.add("{title.pad_end(14)}AMOUNT\n")
    }

    count = rng.between(1, 3)
    counts.get_or_insert(title, 0) += count
    text.add("{"Oil             1.00\n".repeat(count)}\u{c}")
  }

  trace(text)
  most = try counts.values().max()
  expect outputs.open(text).layout.columns[0].title.name
    == try counts.keys().first_where(name => counts[name] == most)
  outputs.expect_same_as_plain(text, :decimal_point, 1)
}

test "only the first 100 pages that aren't blank have a say in the titles" {
  (count, title) = each((99, "PART"), (100, "ITEM"))
  entry = "Oil             1.00\n"
  text = "ITEM          AMOUNT\n{entry}\u{c}\n\u{c}".repeat(count)
    + "PART          AMOUNT\n{entry.repeat(101)}"
  expect outputs.open(text).layout.columns[0].title.name == title
  outputs.expect_same_as_plain(text, :decimal_point, 100_000)
}

test "titles that are printed once don't lose to a line at the top of a fuller page" {
  heading = "NORTH FORK HYDRO                        OPERATING LEDGER\n"
  top = each(
    "",
    "02/03/94  V-2  Guide vane bearings and seals for\n",
    "VENDOR 12                                   TERMS NET 30\n",
    "               as agreed.  Freight is included\n",
    "{wide_titles}\nDAY       NO   KIND                                COSTS\n",
  )

  text = "{heading}{wide_titles}{wide_entry}\u{c}{heading}{top}{wide_entry.repeat(3)}"
  expect outputs.open(text).layout.columns[0].title.name.ends_with("DATE")
  outputs.expect_same_as_plain(text, :decimal_point, 1)
}

// Returns the role of a report's last line, which the plain version has to agree with.
fn last_role(text: Str) -> Text? {
  roles = outputs.roles(outputs.open(text, batch_size: 1))
  expect plain_roles.roles(text, '.') == roles
  copy roles.last()
}

test "a reference and a description are an entry just where wrapped text could be" {
  between = each("", "\n", "Dam\n", grand_total("1.00"), "{" ".repeat(15)}and seals\n")
  top = each("", "\u{c}{wide_titles}", "\u{c}{wide_titles}Dam\n\n")
  before = "{wide_titles}{wide_entry}{between}{top}".replace("DATE", each("DATE", "DAY "))
  could_wrap = last_role("{before}{" ".repeat(15)}gate") == "wrapped"
  for words in ["Void", "Total station hire", "Leave carried forward", "Oil at  9.00"] {
    expect (words, last_role("{before}          V-2  {words}") == "detail") == (words, could_wrap)
  }
}

test "a line that's only nearly laid out like the entry above it isn't one" {
  (line, role) = each(
    ("          4200  Dam", "section"),
    ("          42  Dam", "section"),
    ("4200           Dam", "section"),
    ("ACCOUNT   420  Dam", "section"),
    ("          No 2 Dam", "section"),
    ("          The  Dam", "section"),
    ("          4200 Total", "total"),
    ("          420  Carried forward", "note"),
    ("          420  Ending balance", "note"),
    ("          420  Dam total  9.00", "unknown"),
  )

  expect last_role("{wide_titles}{wide_entry}{line}") == role
}

test "in a table without dates, a code and a name are a section" {
  expect last_role("""
    CODE  NAME          YEAR TO DATE
    4110  Seals                 1.00
    4200  Dam
    """)
    == "section"
}

test "Continued on next page is a note wherever it's put, and changes no other role" {
  more = "               and seals\n"
  page: List<Text> = ["LEDGER\n", wide_titles, "Dam\n", wide_entry, more, wide_entry, more, more]
  var lines = page + page
  var roles = outputs.roles(outputs.open(lines.join("")))
  at = each(1..17)
  lines.insert(at, "{" ".repeat(each(0, 15, 40))}Continued on next page\n")
  roles.insert(at, "note")
  expect outputs.roles(outputs.open(lines.join(""))) == roles
  outputs.expect_same_as_plain(lines.join(""), :decimal_point, 1)
}

test "a page's number under a description is a note only as the last line of text" {
  (rest, role) = each(
    ("page 3\n\n--------\n", "note"),
    ("page 3\n{wide_entry}", "wrapped"),
    ("page 3 of 5\n", "wrapped"),
    ("see page 3\n", "wrapped"),
    ("page\n", "wrapped"),
  )

  text = "{wide_titles}{wide_entry}{" ".repeat(15)}{rest}"
  expect outputs.roles(outputs.open(text))[2] == role
  outputs.expect_same_as_plain(text, :decimal_point, 1)
}

test "a footer under a blank line makes no difference to the sections above it" {
  form = each("4#00 Insurance", "410# Insurance", "Unit #", "Seepage #", "4#00", "Dept: #\n  Roads")
  footer = each("Confidential", "Printed 9:5#\n    Page #", "-------\nForm 7\n\nSheet #")
  var text = "", expected: List<Text> = ["Dam"]
  for page in 1..=3 {
    name = form.replace("#", "{page}")
    text.add("{wide_titles}{if page == 1 { "Dam\n" } else { "" }}{wide_entry}{grand_total("1.00")}")
    text.add("\n{name}\n\n{footer.replace("#", "{page}")}\n\u{c}")
    if page < 3 { expected.push(name.replace("\n  ", " > ")) }
  }

  expect recovered(text).sections() == expected
  outputs.expect_same_as_plain(text, :decimal_point, 1)
}

test "a footer's upper line may have a page number in it" {
  line = each("Form 7", "Page # of 3  Form 7", "Form 7, PAGE NO. #/3", "Sheet #", "- # -")
  text = pages_ending_in([9, 10, 11].map(page => "\n{line.replace("#", "{page}")}\n\nConfidential"))
  expect recovered(text).records.all(record => record.contains(",Dam,"))
  outputs.expect_same_as_plain(text, :decimal_point, 1)
}
