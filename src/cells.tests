import ./titles { Title }

// Cuts the lines under the titles on the first line. Columns from first_amount on hold amounts.
fn cells_in(first_amount: Int, lines: [Str]) -> List<Text> {
  page = Page.scan(lines.join("\n"))
  grid = Grid.discover(page, page.lines[1..], page.phrases_of(page.lines[0].span()))
  title = Title { name: "", says_date: false }
  all = List.filled_by(grid.edges.size, at => Column {
    title,
    holds_amounts: at >= first_amount,
    is_unsummed: false,
  })

  page.lines[1..].map(line => {
    var cells = List<Cell>()
    cut(page, line, grid, all, :decimal_point, edit cells)
    cells.map(cell => describe(page, cell)).join("|")
  })
}

fn describe(page: Page, cell: Cell) -> Text {
  text = page.text(cell.text)
  match cell.figure {
    :absent => text
    :amount(value) => "{text}<{value.units}>"
    :garbled => "{text}<?{page.text(cell.printed)}>"
  }
}

test "the spaces in a lone description aren't gutters" {
  expect cells_in(2, [
    "DATE      ITEM                 AMOUNT",
    "03/01/94  Oil for unit 2     1,200.00",
  ]) == ["03/01/94|Oil for unit 2|<120000>"]
}

test "a gutter of one space is found by looking down the page" {
  expect cells_in(2, [
    "DATE     ITEM               SUM",
    "03/01/94 Oil for no 2 11,200.00",
    "04/01/94 Bearings, 12      5.00-",
  ]) == ["03/01/94|Oil for no 2|<1120000>", "04/01/94|Bearings, 12|<-500>"]
}

test "amounts may lie to the right of their titles" {
  expect cells_in(1, [
    "ITEM  DEBIT          CREDIT",
    "Oil            5.00",
    "Sale                          7.00",
  ]) == ["Oil|<500>|", "Sale||<700>"]
}

test "a total may be wider than its details, and its label may run on" {
  expect cells_in(1, [
    "ITEM         KWH       AMOUNT",
    "Oil          900       900.00",
    "TOTAL      1,800     1,800.00 **",
    "TOTAL FOR UNIT 12    1,800.00",
    "TOTAL OF THE WEST DAM 1,800.00",
  ])
    == [
      "Oil|<900>|<90000>",
      "TOTAL|<1800>|<180000>",
      "TOTAL FOR|UNIT 12|<180000>",
      "TOTAL OF THE|WEST DAM|<180000>",
    ]
}

test "a sign may stand far from its digits" {
  expect cells_in(1, [
    "ITEM             AMOUNT",
    "Refund  -          5.00",
    "Oil -              5.00",
  ]) == ["Refund|<-500>", "Oil -|<500>"]
}

test "what isn't an amount is text, nothing, or garbled" {
  expect cells_in(1, [
    "ITEM      THE AMOUNT",
    "a               VOID",
    "b                  -",
    "c           1,2O4.00",
    "d           ********",
    "e           5.00 NOK",
  ]) == ["a|VOID", "b|", "c|<?1,2O4.00>", "d|<?********>", "e|<?5.00 NOK>"]
}

test "digits stay out of an amount if they end the words before it, or are under another title" {
  expect cells_in(1, [
    "ITEM AND KIND        AMOUNT",
    "Seals of the unit 12 450.00",
    "Seals for unit 2 250 450.00",
    "Oil        1 250 000 450.00",
    "Refund         -   1 450.00",
  ])
    == [
      "Seals of the unit 12|<45000>",
      "Seals for unit 2 250|<45000>",
      "Oil 1|<25000045000>",
      "Refund|<-145000>",
    ]
}
