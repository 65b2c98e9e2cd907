import ./columns { UnknownTitle }
import ./outputs { layout_of }
import ./page { Page }
import ./survey { NoTable }

test "each column holds text or amounts, even one that the first page leaves empty" {
  titles = "ACCOUNT  REF   ITEM          KWH     DEBIT   CREDIT  BY\n"
  layout = layout_of([
    "A cover page\n",
    titles + "4100.10  1001  Oil           120     12.00        -\n",
    titles + "4100.20  1002  Power sold      9               7.00  JS\n",
  ])

  expect layout.description == 2
  expect outputs.holds_amounts(layout) == [false, false, false, true, true, true, false]
}

test "a report without titles over amounts is refused" {
  expect layout_of([each("", "Dear Sir,\n", "Oil      12.00\nGas      13.00\n")]) fails NoTable {}
}

test "a name picks every column with that title, in capitals or not" {
  layout = layout_of(["REF  ITEM       REF   AMOUNT\nA1   Turbines   B2     12.00\n"])
  expect layout.named_columns(["ref", "Ref"]) == [true, false, true, false]
  expect layout.named_columns(["ITEM", "ITE"]) fails UnknownTitle { .. }
}

const body = "ITEM                 AMOUNT\nOil                   12.00\n"

test "a line above the titles is part of the heading if every page has it" {
  layout = layout_of([
    "LEDGER\nAccount 4100\n          Sheet 1\n" + body,
    "LEDGER\nAccount 4100\n          Sheet 2\n" + body,
    "LEDGER\nAccount 4200\n          Sheet 3\n" + body,
  ])

  expect layout.heading.has("LEDGER") and layout.heading.has("Sheet 10")
  expect not layout.heading.has("Account 4100")
}

test "a line that's missed is noticed however far down the titles are" {
  for blank_lines in [0, 1000, 1010, 1020, 3000] {
    gap = "\n".repeat(blank_lines)
    layout = layout_of(["ÅS\nLEDGER\nGates\n" + body, "  ÅS\n" + gap + "LEDGER\nGales\n" + body])
    expect layout.heading.doubtful == ["ÅS", "LEDGER"]
  }
}

test "titles that are repeated on a page follow the names of sections" {
  layout = layout_of(["LEDGER\nTurbines\n" + body + "Gates\n" + body])
  expect layout.heading.has("LEDGER") and not layout.heading.has("Turbines")
}

test "the heading ends at the first titles, even if no entries follow those" {
  layout = layout_of(["LEDGER\nTurbines\nITEM                 AMOUNT\nGates\nRoads\n" + body])
  expect layout.heading.has("LEDGER")
  expect not layout.heading.has(each("Turbines", "Gates", "Roads"))
}

test "a footer ends two pages in a row" {
  expect layout_of([body + "\nPrinted 9:59\n", body + "\nPrinted 10:00\n"]).footer
      .foot_of(Page.scan("\nPrinted 10:01")).footer
    == 1
  expect layout_of([body + "\nTurbines\n", body + "\nGates\n"]).footer
      .foot_of(Page.scan("\nTurbines")).footer
    is none
}
