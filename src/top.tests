import ./outputs { recovered }

test "a total that's brought forward above the titles is read again on each page" {
  page = """
    LEDGER                 PAGE 1
    Brought forward             #
    ITEM                   AMOUNT
    Oil                      1.00

    """

  found = recovered([0, 1, 9].map(sum => page.replace("#", "{sum}")).join(""))
  expect found.problems[0].starts_with("page 3, line 10: Brought forward: AMOUNT is printed as 9,")
  expect found.problems.size == 2
}

test "a section above the titles is indented from its own page's titles" {
  table = ["NO  ITEM        AMOUNT\n", "12  Oil           1.00\n"]
  pages = [("Dam", ""), ("  Gates", ""), ("  Gates", "  ")].map(((name, margin)) => {
    "LEDGER                 PAGE 1\n{name}\n{margin}{table.join(margin)}"
  })

  expect recovered(pages.join("")).sections() == ["Dam", "Dam > Gates", "Gates"]
}
