import ./outputs { layout_of }

test "what a column holds is decided from the first 100 pages" {
  page = "ITEM          JOB     AMOUNT\nGuide vanes             1.00\n\u{c}"
  worded = page.replace("vanes      ", "vanes   ABC")
  expect outputs.holds_amounts(outputs.open(page.repeat(99) + worded).layout)
    == [false, false, true]
  expect outputs.holds_amounts(outputs.open(page.repeat(100) + worded, batch_size: 100_000).layout)
    == [false, true, true]
}

test "each column holds text or amounts, even one that the first page leaves empty" {
  titles = "ACCOUNT  REF   ITEM          KWH     DEBIT   CREDIT  BY\n"
  layout = layout_of([
    "A cover page\n",
    titles + "4100.10  1001  Oil           120     12.00        -\n",
    titles + "4100.20  1002  Power sold      9               7.00  JS\n",
  ])

  expect layout.description == 2
  expect outputs.holds_amounts(layout) == [false, false, false, true, true, true, false]
}
