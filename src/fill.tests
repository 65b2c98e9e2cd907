import csv
import random
import ./amount { Notation }
import ./outputs { Recovered }
import ./printer
import ./survey { NoTable }

// It tries every page in a batch of its own, too.
fn recover_filled(pages: [Text], names: [Text]) -> Recovered {
  titles = "DATE      REF  ITEM                    RATE    AMOUNT  BY\n"
  text = pages.map(page => "{titles}{page}\n").join("\u{c}")
  report = outputs.open(text, batch_size: each(1, 100_000))
  outputs.recovered_from(report, Filler.new(report.layout.named_columns(names)))
}

// Returns each record's section and fields.
fn filled(pages: [Text], names: [Text]) -> List<Text> {
  recover_filled(pages, names).fields_from(2)
}

test "a field is filled over a page break, but not into the next section" {
  pages: List<Text> = [
    "Dam\n01/03/94  V-1  Oil and bearings        1.50      1.00  JS",
    "Dam (continued)\n          V-2  Seals                             2.00",
    "Weir\n          V-3  Gas                               3.00",
    "Dam\n          V-4  Paint                             4.00",
  ]

  expect filled(pages, ["DATE", "RATE"]) == [
    "Dam,01/03/94,V-1,Oil and bearings,1.50,1.00,JS",
    "Dam,01/03/94,V-2,Seals,1.50,2.00,",
    "Weir,,V-3,Gas,,3.00,",
    "Dam,,V-4,Paint,,4.00,",
  ]
}

test "what a record prints on the next page is kept, and passed on" {
  pages: List<Text> = [
    "01/03/94  V-1  Oil and bearings        1.50      1.00  JS\n02/03/94  V-2  Seals",
    "               and",
    "               gaskets                 2.50      2.00",
    "03/03/94  V-3  Gas                               3.00",
  ]

  expect filled(pages, ["RATE", "BY"]) == [
    ",01/03/94,V-1,Oil and bearings,1.50,1.00,JS",
    ",02/03/94,V-2,Seals and gaskets,2.50,2.00,",
    ",03/03/94,V-3,Gas,2.50,3.00,",
  ]
}

test "an amount that can't be read was printed, so it isn't filled and starts a new group" {
  second = "02/03/94  V-2  Seals                   2.5O      2.00"
  pages: List<Text> = each(
    [second, "               and gaskets"],
    ["02/03/94  V-2  Seals", "               and gaskets             2.5O      2.00"],
  )

  first = "01/03/94  V-1  Oil and bearings        1.50      1.00  JS\n"
  third = "03/03/94  V-3  Gas                               3.00"
  expect filled([first + pages[0], pages[1], third], ["RATE", "BY"]) == [
    ",01/03/94,V-1,Oil and bearings,1.50,1.00,JS",
    ",02/03/94,V-2,Seals and gaskets,,2.00,",
    ",03/03/94,V-3,Gas,,3.00,",
  ]

  // It makes no difference in a column that isn't named.
  expect filled([first + second], ["BY"])[1] == ",02/03/94,V-2,Seals,,2.00,JS"
}

test "a lone dash under the amounts was printed, and starts a new group" {
  page = """
    01/03/94  V-1  Oil and bearings        1.50      1.00  JS
    02/03/94  V-2  Seals                      -      2.00
    """

  expect filled([page], ["RATE", "BY"])[1] == ",02/03/94,V-2,Seals,,2.00,"
}

test "a description that runs on under a rate isn't printed in its place" {
  first = "01/03/94  V-1  Oil and bearings        1.50      1.00  JS\n".repeat(2)
  (words, rate) = each(("Seals for the turbine hall", "1.50"), ("Seals for all the valves N/A", ""))
  expect filled(["{first}02/03/94  V-2  {words.pad_end(34)}2.00"], ["RATE"])[2]
    == ",02/03/94,V-2,{words},{rate},2.00,"
}

test "a rate is filled in only where nothing was printed for it" (seed: u32) {
  var rng = random.new(seed), rate = "1.50"
  var pages: List<Text> = ["01/03/94  V-1  Oil and bearings        1.50      1.00  JS\n".repeat(9)]
  var expected = List.filled(9, rate)
  for _ in 0..8 {
    if rng.chance(0.2) { pages.push("") }
    var start = "{printer.pick(edit rng, ["02/03/94  V-2", "          GJ "])}  Seals"
    if start.starts_with("02") and rng.chance(0.3) {
      pages[pages.size - 1].add("{start}\n")
      if rng.chance(0.5) { pages.push("") }
      start = "               and gaskets"
    }

    printed =
      printer.pick(edit rng, ["", "", "", "2.50", "3.125", "-", "--", "N/A", "no fee", "2.5O"])
    pages[pages.size - 1].add("{start.pad_end(33)}{printed.pad_start(10)}      2.00\n")
    if printed != "" {
      rate = if printed is "2.50" | "3.125" { printed } else { "" }
    }

    expected.push(rate)
  }

  expect recover_filled(pages.map(page => copy page.trim_end()), ["RATE"]).field(6) == expected
}

test "a random report is filled in as the plain version's is" (
  seed: u32,
  notation: Notation,
  is_damaged: Bool,
  fill: u8,
) {
  whole = printer.print(seed, notation).text
  text = if is_damaged { printer.damaged(whole, seed) } else { copy whole.bytes }
  outputs.expect_same_filled_as_plain(text, notation, outputs.batch_size_for(seed), fill)
}

test "filling changes only empty fields, to what was printed earlier in their section" (
  seed: u32,
  is_sample: Bool,
  fill: u8,
) {
  text = printer.damaged_report(seed, :decimal_point, is_sample)
  report = outputs.open(text, batch_size: outputs.batch_size_for(seed)) catch NoTable(_) { return }
  is_named = report.layout.named_columns(outputs.titles_by(fill, report))
  (plain_out, plain_summary) = outputs.csv(report)
  (out, summary) = outputs.csv(report, filler: Filler.new(is_named))
  expect summary.problems == plain_summary.problems

  (before, after) = (csv.rows(plain_out, ','), csv.rows(out, ','))
  expect after.map(row => row.size) == before.map(row => row.size)
  for at, row in after {
    for index, field in row {
      if field == before[at][index] { continue }
      expect index >= 3 and is_named[index - 3] and before[at][index] == ""
      source = try before[..at].find_last_where(earlier => earlier[index] != "")
      expect before[source][index] == field
      expect before[source..at].all(earlier => earlier[2] == row[2])
    }
  }
}
