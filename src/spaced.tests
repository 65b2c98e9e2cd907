import csv
import random
import server/scenarios
import ./main { finished, unprint }
import ./outputs
import ./printer

test "an amount keeps the thousands that are left of its title" with scenarios {
  input = """
    DATE      DESCRIPTION       AMOUNT
    01/03/94  Guide bearing  12 450,00
    02/03/94  Shaft seal, new   300,00
              Total          92 750,00

    """

  stdout = """
    page,line,section,DATE,DESCRIPTION,AMOUNT
    1,2,,01/03/94,Guide bearing,12450.00
    1,3,,02/03/94,"Shaft seal, new",300.00

    """

  expect unprint("--decimal-comma", input)
    == finished(stdout, "2 records, 1 total checked, 1 problem", [
      "page 1, line 4: Total: AMOUNT is printed as 92750.00, but the sum of 2 entries from line 2 on is 12750.00 (difference 80000.00)",
    ])
}

test "a quantity under its own title isn't the thousands of a price" with scenarios {
  input = """
    FJELLVANN KRAFT        PURCHASE JOURNAL           PAGE   1

    DATE      DESCRIPTION           QTY  PRICE          AMOUNT
    --------  --------------------  --- ------  --------------
    4100 Turbines
    01/03/94  Guide vane bearings    12 450.00        5 400.00
    02/03/94  Runner for unit 2                   1 250 000.00
    03/03/94  Shaft seals             3 100.00          300.00
    04/03/94  Returned bearings       4 450.00       -1 800.00
              Total 4100                          1 253 900.00

    """

  stdout = """
    page,line,section,DATE,DESCRIPTION,QTY,PRICE,AMOUNT
    1,6,4100 Turbines,01/03/94,Guide vane bearings,12,450.00,5400.00
    1,7,4100 Turbines,02/03/94,Runner for unit 2,,,1250000.00
    1,8,4100 Turbines,03/03/94,Shaft seals,3,100.00,300.00
    1,9,4100 Turbines,04/03/94,Returned bearings,4,450.00,-1800.00

    """

  expect unprint("", input) == finished(stdout, "4 records, 1 total checked, 0 problems")
}

test "spaced groups and a far minus are read under titles on two lines" with scenarios {
  input = """
    FJELLVANN KRAFT      STORES ISSUED

                        ISSUED        RETURNED
    ITEM                 VALUE           VALUE
    Seals for unit 2    450.00
    Vanes for unit 12 3 450.00
    Oil, drum          -  5.00        1 000.00
    Total             3 895.00        1 000.00

    """

  stdout = """
    page,line,section,ITEM,ISSUED VALUE,RETURNED VALUE
    1,5,,Seals for unit 2,450.00,
    1,6,,Vanes for unit 12,3450.00,
    1,7,,"Oil, drum",-5.00,1000.00

    """

  expect unprint("", input) == finished(stdout, "3 records, 1 total checked, 0 problems")
}

// Prints cents with spaces between their groups. negative has a # where the digits go.
fn printed(cents: Int, negative: Str) -> Text {
  digits = "{(cents.abs() / 100).with_commas().replace(",", " ")}.{(cents.abs() % 100).zero_pad(2)}"
  if cents < 0 { negative.replace("#", digits) } else { digits }
}

test "spaces between an amount's groups never change its value" (seed: u32, notation: Notation) {
  var rng = random.new(seed)
  negative = printer.pick(edit rng, ["-#", "#-", "(#)", "$-#"])
  titles = ["DEBIT", "CREDIT", "TAX", "NET SUM"][..rng.between(1, 4)]
  var rows = List.filled_by(rng.between(1, 4), _ => {
    titles.map(_ => rng.between(-30_000, 99_999) * 10.pow(rng.below(7)) + rng.below(100))
  })

  var labels: List<Text> =
    rows.map(_ => copy printer.pick(edit rng, ["Guide bearing", "Seals, unit 2", "Oil, drum 250"]))
  rows.push(List.filled_by(titles.size, column => rows.sum(row => row[column])))
  labels.push("Total")

  // Each column is just wide enough, so its amounts often begin left of its title. The last stands
  // apart, since a table is only found by a figure that does.
  widths = List.filled_by(titles.size, column => {
    widest = rows.map(row => printed(row[column], negative).size).max() else 0
    gutter = if 0 < column < titles.size - 1 { rng.between(1, 2) } else { 2 }
    max(widest + gutter, titles[column].size + 2)
  })

  var text = "DESCRIPTION  ", expected = ""
  for column, title in titles { text.add(title.pad_start(widths[column])) }
  for at, row in rows {
    text.add("\n{labels[at].pad_end(13)}")
    for column, cents in row { text.add(printed(cents, negative).pad_start(widths[column])) }
    if at == rows.size - 1 { break }
    label = if labels[at].has(',') { "\"{labels[at]}\"" } else { labels[at] }
    fields = row.map(cents => amount.sum_text(i128(cents) * 10_000_000, 2))
    expected.add("1,{at + 2},,{label},{fields.join(",")}\n")
  }

  text = printer.in_notation(text, notation)
  trace(text)
  (out, summary) = outputs.csv(outputs.open(text, notation))
  expect outputs.without_header(out) == expected
  expect summary.problems == [] and summary.total_count == 1
  outputs.expect_same_as_plain(text, notation, 2000)
}

test "a random report has the same records and problems with spaces for its group marks" (
  seed: u32,
  notation: Notation,
) {
  text = printer.print(seed, notation).text
  (expected_out, expected) = outputs.csv(outputs.open(text, notation))
  (out, summary) = outputs.csv(outputs.open(printer.with_spaced_groups(text, notation), notation))
  expect summary.problems == expected.problems
  expect csv.rows(out, ',').map(row => copy row.last_items(2))
    == csv.rows(expected_out, ',').map(row => copy row.last_items(2))
}
