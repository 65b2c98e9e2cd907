import ./outputs

// Returns each record's section and fields. It tries every page in a batch of its own, too.
fn filled(pages: [Text], names: [Text]) -> List<Text> {
  titles = "DATE      REF  ITEM                    RATE    AMOUNT  BY\n"
  text = pages.map(page => "{titles}{page}\n").join("\u{c}")
  report = outputs.open(text, batch_size: each(1, 100_000))
  (out, _) = outputs.csv(report, filler: Filler.new(report.layout.named_columns(names)))
  out.lines()[1..].map(line => line.split(',').list()[2..].join(","))
}

test "a field is filled over a page break, but not into the next section" {
  pages: List<Text> = [
    "Dam\n01/03/94  V-1  Oil and bearings        1.50      1.00  JS",
    "Dam (continued)\n          V-2  Seals                             2.00",
    "Weir\n          V-3  Gas                               3.00",
    "Dam\n          V-4  Paint                             4.00",
  ]

  expect filled(pages, ["DATE", "RATE"]) == [
    "Dam,01/03/94,V-1,Oil and bearings,1.50,1.00,JS",
    "Dam,01/03/94,V-2,Seals,1.50,2.00,",
    "Weir,,V-3,Gas,,3.00,",
    "Dam,,V-4,Paint,,4.00,",
  ]
}

test "what a record prints on the next page is kept, and passed on" {
  pages: List<Text> = [
    "01/03/94  V-1  Oil and bearings        1.50      1.00  JS\n02/03/94  V-2  Seals",
    "               and",
    "               gaskets                 2.50      2.00",
    "03/03/94  V-3  Gas                               3.00",
  ]

  expect filled(pages, ["RATE", "BY"]) == [
    ",01/03/94,V-1,Oil and bearings,1.50,1.00,JS",
    ",02/03/94,V-2,Seals and gaskets,2.50,2.00,",
    ",03/03/94,V-3,Gas,2.50,3.00,",
  ]
}

test "an amount that can't be read was printed, so it isn't filled and starts a new group" {
  second = "02/03/94  V-2  Seals                   2.5O      2.00"
  pages: List<Text> = each(
    [second, "               and gaskets"],
    ["02/03/94  V-2  Seals", "               and gaskets             2.5O      2.00"],
  )

  first = "01/03/94  V-1  Oil and bearings        1.50      1.00  JS\n"
  third = "03/03/94  V-3  Gas                               3.00"
  expect filled([first + pages[0], pages[1], third], ["RATE", "BY"]) == [
    ",01/03/94,V-1,Oil and bearings,1.50,1.00,JS",
    ",02/03/94,V-2,Seals and gaskets,,2.00,",
    ",03/03/94,V-3,Gas,,3.00,",
  ]

  // It makes no difference in a column that isn't named.
  expect filled([first + second], ["BY"])[1] == ",02/03/94,V-2,Seals,,2.00,JS"
}

test "a lone dash under the amounts is a blank" {
  page = """
    01/03/94  V-1  Oil and bearings        1.50      1.00  JS
    02/03/94  V-2  Seals                      -      2.00
    """

  expect filled([page], ["RATE"])[1] == ",02/03/94,V-2,Seals,1.50,2.00,"
}
