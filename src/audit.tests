import random
import server/scenarios
import ./forms { Form }
import ./main { finished, unprint }
import ./outputs { Recovered, recovered }

test "the first subtotal can't leave out its credits" with scenarios {
  input = """
    FJELLVANN KRAFT         OPERATING LEDGER                  PAGE   1

    DATE      VOUCHER  DESCRIPTION                            DEBIT        CREDIT
    --------  -------  ------------------------------  ------------  ------------
    4100 Turbines
    01/03/94  V-1      Seals                                 100.00
    02/03/94  V-2      Refund                                               50.00
                       Total 4100                            100.00
    4200 Dam
    03/03/94  V-3      Refund                                                5.00
                       Total 4200                                            5.00

    """

  stdout = """
    page,line,section,DATE,VOUCHER,DESCRIPTION,DEBIT,CREDIT
    1,6,4100 Turbines,01/03/94,V-1,Seals,100.00,
    1,7,4100 Turbines,02/03/94,V-2,Refund,,50.00
    1,10,4200 Dam,03/03/94,V-3,Refund,,5.00

    """

  expect unprint("", input) == finished(stdout, "3 records, 2 totals checked, 1 problem", [
    "page 1, line 8: Total 4100: CREDIT is printed as 0, but the sum of 2 entries from line 6 on is 50 (difference -50)",
  ])
}

test "a total that's brought forward is the one that was carried forward" with scenarios {
  input = """
    FJELLVANN KRAFT         OPERATING LEDGER                  PAGE   1

    DATE      VOUCHER  DESCRIPTION                           AMOUNT
    --------  -------  ------------------------------  ------------
    4100 Turbines
    01/03/94  V-1      Seals                                 100.00
    02/03/94  V-2      Oil                                    50.00
                       Total 4100                            150.00
                       Carried forward                       150.00
    \u{c}FJELLVANN KRAFT         OPERATING LEDGER                  PAGE   2

    DATE      VOUCHER  DESCRIPTION                           AMOUNT
    --------  -------  ------------------------------  ------------
                       Brought forward                         0.00
    4200 Dam
    03/03/94  V-3      Crane                                   5.00
                       Total 4200                              5.00
                       Grand total                           155.00

    """

  stdout = """
    page,line,section,DATE,VOUCHER,DESCRIPTION,AMOUNT
    1,6,4100 Turbines,01/03/94,V-1,Seals,100.00
    1,7,4100 Turbines,02/03/94,V-2,Oil,50.00
    2,16,4200 Dam,03/03/94,V-3,Crane,5.00

    """

  expect unprint("", input) == finished(stdout, "3 records, 5 totals checked, 1 problem", [
    "page 2, line 14: Brought forward: AMOUNT is printed as 0.00, but the sum of 2 entries from line 6 on is 150.00 (difference -150.00)",
  ])
}

test "a report may have both an amount that can't be read and no total" with scenarios {
  input = """
    DATE      DESCRIPTION          AMOUNT
    4100 Turbines
    01/03/94  Seals                100.00
    02/03/94  Oil                   5O.00
    03/03/94  Crane                 25.00

    """

  stdout = """
    page,line,section,DATE,DESCRIPTION,AMOUNT
    1,3,4100 Turbines,01/03/94,Seals,100.00
    1,4,4100 Turbines,02/03/94,Oil,
    1,5,4100 Turbines,03/03/94,Crane,25.00

    """

  expect unprint("", input) == finished(stdout, "3 records, 0 totals checked, 2 problems", [
    "page 1, line 4: AMOUNT can't be read as an amount: 5O.00",
    "no total covers 3 entries from line 3 on",
  ])
}

const start = """
  DATE      ITEM             RATE      DEBIT     CREDIT
  03/01/94  Oil             1.125   1,000.00
  04/01/94  Power sold      0.031                 70.00

  """

fn problems_with(lines: Str) -> List<Text> { recovered(start + lines).problems }

test "a total is checked in each column that it prints" {
  expect problems_with("          Total                   1,000.00      70.00") == []
  expect problems_with("          Total                   1,000.00      70.01") == [
    "page 1, line 4: Total: CREDIT is printed as 70.01, but the sum of 2 entries from line 2 on is 70.00 (difference 0.01)",
  ]
}

test "a total that can't be read is reported" {
  expect problems_with("          Total                 **********      70.00")
    == ["page 1, line 4: DEBIT can't be read as an amount: **********"]
  expect problems_with("Total      1,000.00                             70.00")
    == ["page 1, line 4: 1,000.00 isn't under a column of amounts"]
  expect problems_with("Ledger total                      OVERFLOW").size == 3
}

test "an entry whose amount can't be read is kept without it, and reported" {
  found = recovered(
    start + "05/01/94  Gas                         5.O0\nTotal                             1,005.00"
  )
  expect found.records.last() == "1,4,,05/01/94,Gas,,,"
  expect found.problems[0] == "page 1, line 4: DEBIT can't be read as an amount: 5.O0"
  expect found.problems.size == 2
}

test "a report that's cut short is reported" {
  expect problems_with("Carried forward                   1,000.00      70.00")
    == ["no total covers 2 entries from line 2 on"]
}

test "an entry that no total covers is reported, though a form feed puts another on its line" {
  found = recovered(
    "ITEM          AMOUNT\n  Oil           1.00\u{c}  Gas           2.00\n  Page total    2.00"
  )
  expect found.problems == ["no total covers the entry on line 2"]
}

test "a summary under other titles isn't counted a second time" {
  found = recovered(
    start + """
      Total                             1,000.00      70.00

      SUMMARY BY KIND                      COSTS     INCOME
      Supplies                          1,000.00
      """
  )

  expect found.records.size == 2
  expect found.problems == ["page 1, line 7: can't tell what this line is: Supplies 1,000.00"]
}

test "a running balance can be left unsummed, and codes keep their zeros" {
  text = """
    ITEM        JOB      AMOUNT     BALANCE
    Oil         007    1.000,50    1.000,50
    Gas         012        0,50-   1.000,00
    Total              1.000,00    1.000,00
    """

  expect recovered(text, [], :decimal_comma).problems.size == 1
  expect recovered(text, ["Balance"], :decimal_comma) == Recovered {
    records: ["1,2,,Oil,007,1000.50,1000.50", "1,3,,Gas,012,-0.50,1000.00"],
    problems: [],
  }
}

test "a blank total is zero in a column that has had one" {
  lines = """
    Subtotal                          1,000.00      70.00
    05/01/94  Gas                         5.00       2.00
    Subtotal                              5.00
    """

  expect problems_with(lines) == [
    "page 1, line 6: Subtotal: CREDIT is printed as 0, but the sum of the entry on line 5 is 2 (difference -2)",
  ]
}

test "a blank in a page total or a carried total isn't checked" {
  label = each("Page total", "Carried forward").pad_end(34)
  lines = "Subtotal                          1,000.00      70.00\n{label}1,000.00"
  expect problems_with(lines) == []
}

const summed_titles: List<Text> = ["RATE", "DEBIT", "CREDIT"]

const summed = Form { text_widths: [20], amount_width: 10 }

const summed_entry = summed.line(["Oil"], ["1.00", "1.00", "1.00"])

test "each blank is reported in a column that any subtotal has, whatever their order" (seed: u32) {
  var rng = random.new(seed), text = summed.line(["ITEM"], summed_titles)
  subtotals = List.filled_by(rng.between(1, 4), _ => {
    var cells: List<Text> = summed_titles.map(_ => if rng.chance(0.2) { "1.00" } else { "" })
    cells[rng.below(cells.size)] = "1.00"
    cells
  })

  unsummed = summed_titles.filter(_ => rng.chance(0.2))
  var expected = List<Text>()
  for at, cells in subtotals {
    text.add("{summed_entry}{summed.line(["Subtotal"], cells)}")
    if rng.chance(0.5) { text.add("\u{c}") }
    for column, title in summed_titles {
      is_totaled = subtotals.any(other => other[column] != "") and not unsummed.has(title)
      if is_totaled and cells[column] == "" {
        expected.push(", line {2 * at + 3}: Subtotal: {title} is printed as 0,")
      }
    }
  }

  trace(text)
  problems = recovered(text, unsummed).problems
  expect problems.size == expected.size
  for at, problem in problems { expect problem.contains(expected[at]) }
  outputs.expect_same_as_plain(text, :decimal_point, 1)
}

test "only a subtotal in the first 100 pages makes a zero of an earlier blank" {
  (page, label, credit, problem_count) = each(
    (100, "Subtotal", "1.00", 1),
    (101, "Subtotal", "1.00", 0),
    (2, "Grand total", "2.00", 0),
    (2, "Page total", "1.00", 0),
    (2, "Carried forward", "2.00", 0),
  )

  titles = summed.line(["ITEM"], summed_titles)
  text = "{titles}{summed_entry}{summed.line(["Subtotal"], ["", "1.00", ""])}"
    + "\u{c}\n\u{c}{titles}".repeat(page - 1)
    + "{summed_entry}{summed.line([label], ["", "", credit])}"
  expect recovered(text).problems.count(each => each.contains(", line 3: ")) == problem_count
  outputs.expect_same_as_plain(text, :decimal_point, 100_000)
}
