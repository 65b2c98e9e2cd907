import csv
import random
import ./outputs
import ./printer
import ./titles { Title }

// Cuts the lines under the titles on the first line. Columns from first_amount on hold amounts.
fn cells_in(first_amount: Int, lines: [Str]) -> List<Text> {
  page = Page.scan(lines.join("\n"))
  grid = Grid.discover(page, page.lines[1..], page.phrases_of(page.lines[0].span()))
  title = Title { name: "", says_date: false }
  all = List.filled_by(grid.edges.size, at => Column {
    title,
    holds_amounts: at >= first_amount,
    is_unsummed: false,
  })

  page.lines[1..].map(line => {
    var cells = List<Cell>()
    cut(page, line, grid, all, :decimal_point, edit cells)
    cells.map(cell => describe(page, cell)).join("|")
  })
}

fn describe(page: Page, cell: Cell) -> Text {
  text = page.text(cell.text)
  match cell.figure {
    :absent => text
    :amount(value) => "{text}<{value.units}>"
    :garbled => "{text}<?{page.text(cell.printed)}>"
  }
}

test "the spaces in a lone description aren't gutters" {
  expect cells_in(2, [
    "DATE      ITEM                 AMOUNT",
    "03/01/94  Oil for unit 2     1,200.00",
  ]) == ["03/01/94|Oil for unit 2|<120000>"]
}

test "a gutter of one space is found by looking down the page" {
  expect cells_in(2, [
    "DATE     ITEM               SUM",
    "03/01/94 Oil for no 2 11,200.00",
    "04/01/94 Bearings, 12      5.00-",
  ]) == ["03/01/94|Oil for no 2|<1120000>", "04/01/94|Bearings, 12|<-500>"]
}

test "amounts may lie to the right of their titles" {
  expect cells_in(1, [
    "ITEM  DEBIT          CREDIT",
    "Oil            5.00",
    "Sale                          7.00",
  ]) == ["Oil|<500>|", "Sale||<700>"]
}

test "a total may be wider than its details, and its label may run on" {
  expect cells_in(1, [
    "ITEM         KWH       AMOUNT",
    "Oil          900       900.00",
    "TOTAL      1,800     1,800.00 **",
    "TOTAL FOR UNIT 12    1,800.00",
    "TOTAL OF THE WEST DAM 1,800.00",
  ])
    == [
      "Oil|<900>|<90000>",
      "TOTAL|<1800>|<180000>",
      "TOTAL FOR|UNIT 12|<180000>",
      "TOTAL OF THE|WEST DAM|<180000>",
    ]
}

test "a sign may stand far from its digits" {
  expect cells_in(1, [
    "ITEM             AMOUNT",
    "Refund  -          5.00",
    "Oil -              5.00",
  ]) == ["Refund|<-500>", "Oil -|<500>"]
}

test "what isn't an amount is text, nothing, or garbled" {
  expect cells_in(1, [
    "ITEM      THE AMOUNT",
    "a               VOID",
    "b                  -",
    "c           1,2O4.00",
    "d           ********",
    "e           5.00 NOK",
  ]) == ["a|VOID", "b|", "c|<?1,2O4.00>", "d|<?********>", "e|<?5.00 NOK>"]
}

// Prints cents with spaces between their groups. negative has a # where the digits go.
fn spaced(cents: Int, negative: Str) -> Text {
  digits = "{(cents.abs() / 100).with_commas().replace(",", " ")}.{(cents.abs() % 100).zero_pad(2)}"
  if cents < 0 { negative.replace("#", digits) } else { digits }
}

test "spaces between an amount's groups never change its value" (seed: u32, notation: Notation) {
  var rng = random.new(seed)
  negative = printer.pick(edit rng, ["-#", "#-", "(#)", "$-#"])
  titles = ["DEBIT", "CREDIT", "TAX", "NET SUM"][..rng.between(1, 4)]
  var rows = List.filled_by(rng.between(1, 4), _ => {
    titles.map(_ => rng.between(-30_000, 99_999) * 10.pow(rng.below(7)) + rng.below(100))
  })

  var labels: List<Text> =
    rows.map(_ => copy printer.pick(edit rng, ["Guide bearing", "Seals, unit 2", "Oil, drum 250"]))
  rows.push(List.filled_by(titles.size, column => rows.sum(row => row[column])))
  labels.push("Total")

  // Each column is just wide enough, so its amounts often begin left of its title. The last stands
  // apart, since a table is only found by a figure that does.
  widths = List.filled_by(titles.size, column => {
    widest = rows.map(row => spaced(row[column], negative).size).max() else 0
    gutter = if 0 < column < titles.size - 1 { rng.between(1, 2) } else { 2 }
    max(widest + gutter, titles[column].size + 2)
  })

  var text = "DESCRIPTION  ", expected = ""
  for column, title in titles { text.add(title.pad_start(widths[column])) }
  for at, row in rows {
    text.add("\n{labels[at].pad_end(13)}")
    for column, cents in row { text.add(spaced(cents, negative).pad_start(widths[column])) }
    if at == rows.size - 1 { break }
    label = if labels[at].has(',') { "\"{labels[at]}\"" } else { labels[at] }
    fields = row.map(cents => amount.sum_text(i128(cents) * 10_000_000, 2))
    expected.add("1,{at + 2},,{label},{fields.join(",")}\n")
  }

  text = printer.in_notation(text, notation)
  trace(text)
  (out, summary) = outputs.csv(outputs.open(text, notation))
  expect outputs.without_header(out) == expected
  expect summary.problems == [] and summary.total_count == 1
  outputs.expect_same_as_plain(text, notation, 2000)
}

test "a random report has the same records and problems with spaces for its group marks" (
  seed: u32,
  notation: Notation,
) {
  text = printer.print(seed, notation).text
  (expected_out, expected) = outputs.csv(outputs.open(text, notation))
  (out, summary) = outputs.csv(outputs.open(printer.with_spaced_groups(text, notation), notation))
  expect summary.problems == expected.problems
  expect csv.rows(out, ',').map(row => copy row.last_items(2))
    == csv.rows(expected_out, ',').map(row => copy row.last_items(2))
}

test "digits stay out of an amount if they end the words before it, or are under another title" {
  expect cells_in(1, [
    "ITEM AND KIND        AMOUNT",
    "Seals of the unit 12 450.00",
    "Seals for unit 2 250 450.00",
    "Oil        1 250 000 450.00",
    "Refund         -   1 450.00",
  ])
    == [
      "Seals of the unit 12|<45000>",
      "Seals for unit 2 250|<45000>",
      "Oil 1|<25000045000>",
      "Refund|<-145000>",
    ]
}
