import csv
import random
import server/scenarios { CommandResult }
import ./amount { Notation }
import ./main { finished, refused, unprint }
import ./outputs { Recovered }
import ./printer
import ./sample
import ./survey { NoTable }

// It tries every page in a batch of its own, too.
fn recover_filled(pages: [Text], names: [Text]) -> Recovered {
  titles = "DATE      REF  ITEM                    RATE    AMOUNT  BY\n"
  text = pages.map(page => "{titles}{page}\n").join("\u{c}")
  report = outputs.open(text, batch_size: each(1, 100_000))
  outputs.recovered_from(report, Filler.new(report.layout.named_columns(names)))
}

// Returns each record's section and fields.
fn filled(pages: [Text], names: [Text]) -> List<Text> {
  recover_filled(pages, names).fields_from(2)
}

test "a field is filled over a page break, but not into the next section" {
  pages: List<Text> = [
    "Dam\n01/03/94  V-1  Oil and bearings        1.50      1.00  JS",
    "Dam (continued)\n          V-2  Seals                             2.00",
    "Weir\n          V-3  Gas                               3.00",
    "Dam\n          V-4  Paint                             4.00",
  ]

  expect filled(pages, ["DATE", "RATE"]) == [
    "Dam,01/03/94,V-1,Oil and bearings,1.50,1.00,JS",
    "Dam,01/03/94,V-2,Seals,1.50,2.00,",
    "Weir,,V-3,Gas,,3.00,",
    "Dam,,V-4,Paint,,4.00,",
  ]
}

test "what a record prints on the next page is kept, and passed on" {
  pages: List<Text> = [
    "01/03/94  V-1  Oil and bearings        1.50      1.00  JS\n02/03/94  V-2  Seals",
    "               and",
    "               gaskets                 2.50      2.00",
    "03/03/94  V-3  Gas                               3.00",
  ]

  expect filled(pages, ["RATE", "BY"]) == [
    ",01/03/94,V-1,Oil and bearings,1.50,1.00,JS",
    ",02/03/94,V-2,Seals and gaskets,2.50,2.00,",
    ",03/03/94,V-3,Gas,2.50,3.00,",
  ]
}

test "an amount that can't be read was printed, so it isn't filled and starts a new group" {
  second = "02/03/94  V-2  Seals                   2.5O      2.00"
  pages: List<Text> = each(
    [second, "               and gaskets"],
    ["02/03/94  V-2  Seals", "               and gaskets             2.5O      2.00"],
  )

  first = "01/03/94  V-1  Oil and bearings        1.50      1.00  JS\n"
  third = "03/03/94  V-3  Gas                               3.00"
  expect filled([first + pages[0], pages[1], third], ["RATE", "BY"]) == [
    ",01/03/94,V-1,Oil and bearings,1.50,1.00,JS",
    ",02/03/94,V-2,Seals and gaskets,,2.00,",
    ",03/03/94,V-3,Gas,,3.00,",
  ]

  // It makes no difference in a column that isn't named.
  expect filled([first + second], ["BY"])[1] == ",02/03/94,V-2,Seals,,2.00,JS"
}

test "a lone dash under the amounts was printed, and starts a new group" {
  page = """
    01/03/94  V-1  Oil and bearings        1.50      1.00  JS
    02/03/94  V-2  Seals                      -      2.00
    """

  expect filled([page], ["RATE", "BY"])[1] == ",02/03/94,V-2,Seals,,2.00,"
}

test "a description that runs on under a rate isn't printed in its place" {
  first = "01/03/94  V-1  Oil and bearings        1.50      1.00  JS\n".repeat(2)
  (words, rate) = each(("Seals for the turbine hall", "1.50"), ("Seals for all the valves N/A", ""))
  expect filled(["{first}02/03/94  V-2  {words.pad_end(34)}2.00"], ["RATE"])[2]
    == ",02/03/94,V-2,{words},{rate},2.00,"
}

test "a rate is filled in only where nothing was printed for it" (seed: u32) {
  var rng = random.new(seed), rate = "1.50"
  var pages: List<Text> = ["01/03/94  V-1  Oil and bearings        1.50      1.00  JS\n".repeat(9)]
  var expected = List.filled(9, rate)
  for _ in 0..8 {
    if rng.chance(0.2) { pages.push("") }
    var start = "{printer.pick(edit rng, ["02/03/94  V-2", "          GJ "])}  Seals"
    if start.starts_with("02") and rng.chance(0.3) {
      pages[pages.size - 1].add("{start}\n")
      if rng.chance(0.5) { pages.push("") }
      start = "               and gaskets"
    }

    printed =
      printer.pick(edit rng, ["", "", "", "2.50", "3.125", "-", "--", "N/A", "no fee", "2.5O"])
    pages[pages.size - 1].add("{start.pad_end(33)}{printed.pad_start(10)}      2.00\n")
    if printed != "" {
      rate = if printed is "2.50" | "3.125" { printed } else { "" }
    }

    expected.push(rate)
  }

  expect recover_filled(pages.map(page => copy page.trim_end()), ["RATE"]).field(6) == expected
}

test "a random report is filled in as the plain version's is" (
  seed: u32,
  notation: Notation,
  is_damaged: Bool,
  fill: u8,
) {
  whole = printer.print(seed, notation).text
  text = if is_damaged { printer.damaged(whole, seed) } else { copy whole.bytes }
  outputs.expect_same_filled_as_plain(text, notation, outputs.batch_size_for(seed), fill)
}

test "filling changes only empty fields, to what was printed earlier in their section" (
  seed: u32,
  is_sample: Bool,
  fill: u8,
) {
  text = printer.damaged_report(seed, :decimal_point, is_sample)
  report = outputs.open(text, batch_size: outputs.batch_size_for(seed)) catch NoTable(_) { return }
  is_named = report.layout.named_columns(outputs.titles_by(fill, report))
  (plain_out, plain_summary) = outputs.csv(report)
  (out, summary) = outputs.csv(report, filler: Filler.new(is_named))
  expect summary.problems == plain_summary.problems

  (before, after) = (csv.rows(plain_out, ','), csv.rows(out, ','))
  expect after.map(row => row.size) == before.map(row => row.size)
  for at, row in after {
    for index, field in row {
      if field == before[at][index] { continue }
      expect index >= 3 and is_named[index - 3] and before[at][index] == ""
      source = try before[..at].find_last_where(earlier => earlier[index] != "")
      expect before[source][index] == field
      expect before[source..at].all(earlier => earlier[2] == row[2])
    }
  }
}

const invoice_register = """
  FJELLVANN KRAFT      INVOICE REGISTER              PAGE   1

  VENDOR  NAME                          INVOICE           AMOUNT
  ------  ----------------------------  ----------  ------------
  10010   Allis Turbine Service         A-5521          4,200.00
                                        A-5530            310.00
                                        A-5544          1,000.00
          Vendor total                                  5,510.00

  10240   Nordic Lubricants             B-7120            450.25
                                        B-7188             99.75
          Vendor total                                    550.00

          Grand total                                   6,060.00

  """

test "a vendor's number and name are filled in" with scenarios {
  stdout = """
    page,line,section,VENDOR,NAME,INVOICE,AMOUNT
    1,5,,10010,Allis Turbine Service,A-5521,4200.00
    1,6,,10010,Allis Turbine Service,A-5530,310.00
    1,7,,10010,Allis Turbine Service,A-5544,1000.00
    1,10,,10240,Nordic Lubricants,B-7120,450.25
    1,11,,10240,Nordic Lubricants,B-7188,99.75

    """

  expect unprint("--fill VENDOR --fill NAME", invoice_register)
    == finished(stdout, "5 records, 3 totals checked, 0 problems")
}

test "a subtotal doesn't stop a field from being filled" with scenarios {
  input = """
    FJELLVANN KRAFT         GENERAL LEDGER                    PAGE   1

    DATE      VOUCHER  DESCRIPTION                                  DEBIT        CREDIT
    --------  -------  ----------------------------------    ------------  ------------
    4100 Turbine maintenance
    01/03/94  V-1041   Guide vane bearings                       1,200.00
                       Freight                                      80.00
                       Subtotal                                  1,280.00
              V-1042   Shaft seals                                 300.00
                       Returned packing                                           20.00
                       Subtotal                                    300.00         20.00
    02/03/94  V-1043   Turbine oil                                 450.25
                       Subtotal                                    450.25
                       Total 4100                                2,030.25         20.00

    """

  stdout = """
    page,line,section,DATE,VOUCHER,DESCRIPTION,DEBIT,CREDIT
    1,6,4100 Turbine maintenance,01/03/94,V-1041,Guide vane bearings,1200.00,
    1,7,4100 Turbine maintenance,01/03/94,,Freight,80.00,
    1,9,4100 Turbine maintenance,01/03/94,V-1042,Shaft seals,300.00,
    1,10,4100 Turbine maintenance,01/03/94,,Returned packing,,20.00
    1,12,4100 Turbine maintenance,02/03/94,V-1043,Turbine oil,450.25,

    """

  expect unprint("--fill date", input)
    == finished(stdout, "5 records, 4 totals checked, 0 problems")
}

const ledger_with_few_dates = """
  FJELLVANN KRAFT         GENERAL LEDGER                    PAGE   1

  DATE      VOUCHER  DESCRIPTION                                  DEBIT        CREDIT
  --------  -------  ----------------------------------    ------------  ------------
  4100 Turbine maintenance
  01/03/94  V-1041   Guide vane bearings                       1,200.00
            V-1042   Shaft seals                                 300.00
                     Total 4100                                1,500.00

  4200 Dam and waterways
            V-1043   Divers                                      800.00
            V-1044   Crane hire                                  150.00
  09/03/94  V-1045   Concrete                                     50.00
            V-1046   Returned forms                                             25.00
                     Total 4200                                1,000.00         25.00

  """

test "nothing is filled in from another section" with scenarios {
  stdout = """
    page,line,section,DATE,VOUCHER,DESCRIPTION,DEBIT,CREDIT
    1,6,4100 Turbine maintenance,01/03/94,V-1041,Guide vane bearings,1200.00,
    1,7,4100 Turbine maintenance,01/03/94,V-1042,Shaft seals,300.00,
    1,11,4200 Dam and waterways,,V-1043,Divers,800.00,
    1,12,4200 Dam and waterways,,V-1044,Crane hire,150.00,
    1,13,4200 Dam and waterways,09/03/94,V-1045,Concrete,50.00,
    1,14,4200 Dam and waterways,09/03/94,V-1046,Returned forms,,25.00

    """

  expect unprint("--fill DATE", ledger_with_few_dates)
    == finished(stdout, "6 records, 2 totals checked, 0 problems")
}

test "a field isn't filled if a named one further left is printed" with scenarios {
  input = """
    FJELLVANN KRAFT         GENERAL LEDGER                    PAGE   1

    DATE      VOUCHER  DESCRIPTION                                  DEBIT        CREDIT
    --------  -------  ----------------------------------    ------------  ------------
    4100 Turbine maintenance
    01/03/94  V-1041   Guide vane bearings                       1,200.00
                       Freight                                      80.00
              V-1042   Shaft seals                                 300.00
                       Returned packing                                           20.00
    02/03/94           Bank charge                                   5.00
                       Postage                                       2.50
    03/03/94  V-1043   Turbine oil                                 450.25
                       Total 4100                                2,037.75         20.00

    """

  stdout = """
    page,line,section,DATE,VOUCHER,DESCRIPTION,DEBIT,CREDIT
    1,6,4100 Turbine maintenance,01/03/94,V-1041,Guide vane bearings,1200.00,
    1,7,4100 Turbine maintenance,01/03/94,V-1041,Freight,80.00,
    1,8,4100 Turbine maintenance,01/03/94,V-1042,Shaft seals,300.00,
    1,9,4100 Turbine maintenance,01/03/94,V-1042,Returned packing,,20.00
    1,10,4100 Turbine maintenance,02/03/94,,Bank charge,5.00,
    1,11,4100 Turbine maintenance,02/03/94,,Postage,2.50,
    1,12,4100 Turbine maintenance,03/03/94,V-1043,Turbine oil,450.25,

    """

  expect unprint(each("--fill VOUCHER --fill DATE", "--fill DATE --fill VOUCHER"), input)
    == finished(stdout, "7 records, 1 total checked, 0 problems")
}

test "a rate isn't filled in where a dash or a word was printed" with scenarios {
  input = """
    DATE      DESCRIPTION     RATE    AMOUNT
    --------  ------------  ------  --------
    01/03/94  Firm power      1.50     10.00
    02/03/94  Firm power               10.00
    03/03/94  Meter rent         -     20.00
    04/03/94  Meter rent               20.00
    05/03/94  Spot sales      1.60     30.00
    06/03/94  Spot sales      1.70     30.00
    07/03/94  Connection       N/A     40.00
    08/03/94  Connection               40.00
              Total                   200.00

    """

  stdout = """
    page,line,section,DATE,DESCRIPTION,RATE,AMOUNT
    1,3,,01/03/94,Firm power,1.50,10.00
    1,4,,02/03/94,Firm power,1.50,10.00
    1,5,,03/03/94,Meter rent,,20.00
    1,6,,04/03/94,Meter rent,,20.00
    1,7,,05/03/94,Spot sales,1.60,30.00
    1,8,,06/03/94,Spot sales,1.70,30.00
    1,9,,07/03/94,Connection N/A,,40.00
    1,10,,08/03/94,Connection,,40.00

    """

  expect unprint("--fill RATE --unsummed RATE", input)
    == finished(stdout, "8 records, 1 total checked, 0 problems")
}

test "a filled field is quoted, and the problems stay as they are" with scenarios {
  input = """
    FJELLVANN KRAFT      INVOICE REGISTER              PAGE   1

    VENDOR  NAME                          INVOICE           AMOUNT
    ------  ----------------------------  ----------  ------------
    10310   Berg, Dahl & "Sons"           C-101             100.00
                                          C-102              25.50
            Vendor total                                    125.00

    10320   Tøkke Dykkerservice           D-7               800.00
                                          D-8               200.00
            Vendor total                                  1,000.00

    """

  stdout = "page,line,section,VENDOR,NAME,INVOICE,AMOUNT\n"
    + "1,5,,10310,\"Berg, Dahl & \"\"Sons\"\"\",C-101,100.00\n"
    + "1,6,,10310,\"Berg, Dahl & \"\"Sons\"\"\",C-102,25.50\n"
    + "1,9,,10320,Tøkke Dykkerservice,D-7,800.00\n"
    + "1,10,,10320,Tøkke Dykkerservice,D-8,200.00\n"

  expect unprint("--fill VENDOR --fill NAME", input)
    == finished(stdout, "4 records, 2 totals checked, 1 problem", [
      "page 1, line 7: Vendor total: AMOUNT is printed as 125.00, but the sum of 2 entries from line 5 on is 125.50 (difference -0.50)",
    ])
}

test "filling makes no difference to the accounts" with scenarios {
  stdout = """
    section,opening,debit,credit,closing
    4100 Turbine maintenance,0.00,1500.00,0.00,1500.00
    4200 Dam and waterways,0.00,1000.00,25.00,975.00

    """

  expect unprint("--fill DATE --debit DEBIT --credit CREDIT --accounts", ledger_with_few_dates)
    == finished(stdout, "6 records, 2 totals checked, 0 problems")
}

test "filling makes no difference to the roles" with scenarios {
  expect unprint("ledger.txt --roles --fill DATE") == CommandResult { stdout: sample.roles }
}

test "an unknown title can't be filled, whatever is to be printed" with scenarios {
  others = each("", "--fill NAME", "--roles", "--debit AMOUNT --accounts")
  expect unprint("--fill SUPPLIER {others}", invoice_register)
    == refused("no column is titled SUPPLIER")
}

test "a column of amounts that's checked can't be filled" with scenarios {
  input = """
    DATE      DESCRIPTION         DEBIT    CREDIT
    --------  ---------------  --------  --------
    01/03/94  Refund on seals               40.00
    02/03/94  Bearings           100.00
    03/03/94  Freight              5.00
    04/03/94  Grease               6.00         -
    05/03/94  Oil                  1.00
              Total              112.00     40.00

    """

  others = each(
    "",
    "--roles",
    "--debit DEBIT --accounts",
    "--unsummed DEBIT",
    "--unsummed CREDIT --debit CREDIT",
    "--unsummed CREDIT --debit DEBIT --credit CREDIT",
    "--unsummed CREDIT --debit DEBIT --balance CREDIT",
  )

  expect unprint("--fill {each("CREDIT", "credit")} {others}", input) == refused(
    "CREDIT holds amounts, so it can only be filled if it's --unsummed, and isn't named by --debit, --credit or --balance"
  )
}
