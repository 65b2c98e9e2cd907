import random
import server/scenarios
import ./forms { wide_entry, wide_titles }
import ./main { finished, unprint }
import ./outputs { recovered }
import ./printer

test "a cover page with titles of its own isn't taken for the table" with scenarios {
  input = """
    FJELLVANN KRAFT         REPORT OPTIONS

    PARAMETER            VALUE
    Minimum amount        0.00
    Period               March
    \u{c}FJELLVANN KRAFT         OPERATING LEDGER                  PAGE   1

    DATE      VOUCHER  DESCRIPTION                           AMOUNT
    --------  -------  ------------------------------  ------------
    4100 Turbines
    01/03/94  V-1      Seals                                 100.00
    02/03/94  V-2      Oil                                    50.00
                       Total 4100                            150.00

    """

  stdout = """
    page,line,section,DATE,VOUCHER,DESCRIPTION,AMOUNT
    2,11,4100 Turbines,01/03/94,V-1,Seals,100.00
    2,12,4100 Turbines,02/03/94,V-2,Oil,50.00

    """

  expect unprint("", input) == finished(stdout, "2 records, 1 total checked, 1 problem", [
    "page 1, line 4: can't tell what this line is: Minimum amount 0.00",
  ])
}

const cover_titles: List<Text> = [
  "PARAMETER            VALUE",
  "OPTION               VALUE  UNIT\n------------------  ------  ----",
  "A  B  C  D  E  F     LIMIT",
]

const cover_figures: List<Text> = [
  "Minimum amount        0.00",
  "Minimum amount        0.00  NOK",
  "01/03/94  Rate of the day  7.25",
  "Total                 9.00",
]

test "a cover's figures are reported, and it makes no other difference" (seed: u32) {
  printout = printer.print(seed, :decimal_point, chance_of_misprint: 0.0)
  var rng = random.new(seed)
  figures = List.filled_by(rng.between(1, 2), _ => printer.pick(edit rng, cover_figures))
  top = "{printout.text.cut('\n').0}\n\n{printer.pick(edit rng, cover_titles)}\n"
  cover = "{top}{figures.join("\n")}\nPeriod               March\n"
  text = "{cover}\u{c}{printout.text}"
  trace(text)

  found = recovered(text)
  expect found.rows().map(row => copy row[2..]) == printout.records.map(row => copy row[2..])
  expect found.problems.size == figures.size
  for index, problem in found.problems {
    expect problem.starts_with("page 1, line {top.count("\n") + index + 1}: ")
  }

  outputs.expect_same_as_plain(text, :decimal_point, outputs.batch_size_for(seed))
}

test "the table's titles have the most lines of figures, or are the earlier" (seed: u32) {
  var rng = random.new(seed), counts = Map<Text, Int>(), title = "", text = ""
  for page in 0..rng.between(1, 6) {
    if page == 0 or rng.chance(0.7) {
      title = printer.pick(edit rng, ["ITEM", "PART", "JOB"])
      text.add("{title.pad_end(14)}AMOUNT\n")
    }

    count = rng.between(1, 3)
    counts.get_or_insert(title, 0) += count
    text.add("{"Oil             1.00\n".repeat(count)}\u{c}")
  }

  trace(text)
  most = try counts.values().max()
  expect outputs.open(text).layout.columns[0].title.name
    == try counts.keys().first_where(name => counts[name] == most)
  outputs.expect_same_as_plain(text, :decimal_point, 1)
}

test "only the first 100 pages that aren't blank have a say in the titles" {
  (count, title) = each((99, "PART"), (100, "ITEM"))
  entry = "Oil             1.00\n"
  text = "ITEM          AMOUNT\n{entry}\u{c}\n\u{c}".repeat(count)
    + "PART          AMOUNT\n{entry.repeat(101)}"
  expect outputs.open(text).layout.columns[0].title.name == title
  outputs.expect_same_as_plain(text, :decimal_point, 100_000)
}

test "titles that are printed once don't lose to a line at the top of a fuller page" {
  heading = "NORTH FORK HYDRO                        OPERATING LEDGER\n"
  top = each(
    "",
    "02/03/94  V-2  Guide vane bearings and seals for\n",
    "VENDOR 12                                   TERMS NET 30\n",
    "               as agreed.  Freight is included\n",
    "{wide_titles}\nDAY       NO   KIND                                COSTS\n",
  )

  text = "{heading}{wide_titles}{wide_entry}\u{c}{heading}{top}{wide_entry.repeat(3)}"
  expect outputs.open(text).layout.columns[0].title.name.ends_with("DATE")
  outputs.expect_same_as_plain(text, :decimal_point, 1)
}
