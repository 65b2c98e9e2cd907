fn names(lines: [Str]) -> List<Text> {
  page = Page.scan(lines.join("\n"))
  read(page, find(page, :decimal_point) else return []).map(title => title.name)
}

test "titles are told from the heading above them and a section below" {
  expect names([
    "FJELLVANN KRAFT      LEDGER      PAGE    1",
    "MAIN OFFICE          UNAUDITED   INTERNAL",
    "------------------------------------------",
    "DATE      ITEM BOUGHT               AMOUNT",
    "VENDOR 12                     TERMS NET 30",
    "03/01/94  Oil                        12.00",
  ]) == ["DATE", "ITEM BOUGHT", "AMOUNT"]
}

test "strokes divide titles that are one space apart" {
  page = Page.scan("  OUR REF ITEM     SUM\n  ------- ---- -------\n  A1      Oil     1.00")
  titles = read(page, try find(page, :decimal_point))
  expect titles.map(title => title.name) == ["OUR REF", "ITEM", "SUM"]
  expect TitleLine.of(page, 0).spans.map(span => (span.start, span.end))
    == [(2, 9), (10, 14), (15, 22)]
}

test "titles may take two lines" {
  expect names([
    "LEDGER",
    "",
    "            DEBIT  CREDIT",
    "ITEM       AMOUNT  AMOUNT",
    "Oil         12.00    1.00",
  ]) == ["ITEM", "DEBIT AMOUNT", "CREDIT AMOUNT"]
}

test "a figure in the heading doesn't make titles of the line above it" {
  expect names([
    "NORTH FORK HYDRO          OPERATING LEDGER",
    "RUN 04/05/94      14.22",
    "",
    "DATE      ITEM                      AMOUNT",
    "03/01/94  Oil                        12.00",
  ]) == ["DATE", "ITEM", "AMOUNT"]
}

test "a cover page has no titles" {
  expect names(["JOB 12     PAGE 1", "FROM: JAN     TO: MAR", "SMALLEST AMOUNT     0.00"]) == []
  expect names(["ITEM     AMOUNT"]) == []
}
