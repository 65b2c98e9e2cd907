import server/scenarios
import ./forms { grand_total, wide_entry, wide_titles }
import ./main { finished, unprint }
import ./outputs { layout_of, recovered }

test "a page's foot isn't part of its last description" with scenarios {
  input = """
    FJELLVANN KRAFT         OPERATING LEDGER                  PAGE   1

    DATE      VOUCHER  DESCRIPTION                           AMOUNT
    --------  -------  ------------------------------  ------------
    4100 Turbines
    01/03/94  V-1      Seals                                 100.00
    02/03/94  V-2      Oil                                    50.00
                          Continued on next page
    \u{c}FJELLVANN KRAFT         OPERATING LEDGER                  PAGE   2

    DATE      VOUCHER  DESCRIPTION                           AMOUNT
    --------  -------  ------------------------------  ------------
    03/03/94  V-3      Crane for the                           5.00
                                 PAGE 2
    \u{c}FJELLVANN KRAFT         OPERATING LEDGER                  PAGE   3

    DATE      VOUCHER  DESCRIPTION                           AMOUNT
    --------  -------  ------------------------------  ------------
                       intake gate
    03/03/94  V-4      Crane                                   5.00
                       Total 4100                            160.00

    """

  stdout = """
    page,line,section,DATE,VOUCHER,DESCRIPTION,AMOUNT
    1,6,4100 Turbines,01/03/94,V-1,Seals,100.00
    1,7,4100 Turbines,02/03/94,V-2,Oil,50.00
    2,13,4100 Turbines,03/03/94,V-3,Crane for the intake gate,5.00
    3,20,4100 Turbines,03/03/94,V-4,Crane,5.00

    """

  expect unprint("", input) == finished(stdout, "4 records, 1 total checked, 0 problems")
}

test "an account's name isn't part of the footer below it" with scenarios {
  input = """
    FJELLVANN KRAFT         OPERATING LEDGER                  PAGE   1

    DATE      VOUCHER  DESCRIPTION                           AMOUNT
    --------  -------  ------------------------------  ------------
    4100 Turbines
    01/03/94  V-1      Seals                                 100.00
    02/03/94  V-2      Oil                                    50.00
                       Subtotal                              150.00

    4200 Insurance

    Company confidential
    \u{c}FJELLVANN KRAFT         OPERATING LEDGER                  PAGE   2

    DATE      VOUCHER  DESCRIPTION                           AMOUNT
    --------  -------  ------------------------------  ------------
    03/03/94  V-3      Crane                                   5.00
                       Subtotal                                5.00

    4300 Insurance

    Company confidential
    \u{c}FJELLVANN KRAFT         OPERATING LEDGER                  PAGE   3

    DATE      VOUCHER  DESCRIPTION                           AMOUNT
    --------  -------  ------------------------------  ------------
    03/03/94  V-4      Crane                                   5.00
                       Subtotal                                5.00

    Company confidential

    """

  stdout = """
    page,line,section,DATE,VOUCHER,DESCRIPTION,AMOUNT
    1,6,4100 Turbines,01/03/94,V-1,Seals,100.00
    1,7,4100 Turbines,02/03/94,V-2,Oil,50.00
    2,17,4200 Insurance,03/03/94,V-3,Crane,5.00
    3,27,4300 Insurance,03/03/94,V-4,Crane,5.00

    """

  expect unprint("", input) == finished(stdout, "4 records, 3 totals checked, 0 problems")
}

test "a section's name may be the last line of each page" {
  page = "ITEM          AMOUNT\n  Oil           1.00\n  Total         1.00\n\n"
  found = recovered(
    page.replace("  Oil", "DEPT 100\n  Oil") + "DEPT 200\n\u{c}" + page + "DEPT 300\n\u{c}" + page
  )

  expect found.records
    == ["1,3,DEPT 100,Oil,1.00", "2,8,DEPT 200,Oil,1.00", "3,13,DEPT 300,Oil,1.00"]
}

// Each page has one entry of the section Dam, and then a foot.
fn pages_ending_in(feet: [Text]) -> Text {
  feet.map(foot => "{wide_titles}{wide_entry}{foot}\n").join("\u{c}").replace_first("\n", "\nDam\n")
}

test "a footer doesn't name a section, though it has a rule or two lines, or its page is full" {
  feet: List<Text> = each(
    ["\n-------\nPrinted 9:59", "\n-------\nPrinted 9:59", ""],
    ["\nConfidential\n    Page 1", "\nConfidential\n    Page 2", ""],
    ["\nPrinted 9:59", "\nPrinted 9:59", "Printed 9:59", ""],
  )

  expect recovered(pages_ending_in(feet)).records.all(record => record.contains(",Dam,"))
}

test "an amount at the foot of each page isn't a footer" {
  found = recovered(pages_ending_in(["1.00", "9.00"].map(amount => "\n{amount.pad_start(56)}")))
  expect found.problems.count(problem => problem.contains("can't tell what this line is")) == 2
}

test "a footer under a blank line makes no difference to the sections above it" {
  form = each("4#00 Insurance", "410# Insurance", "Unit #", "Seepage #", "4#00", "Dept: #\n  Roads")
  footer = each("Confidential", "Printed 9:5#\n    Page #", "-------\nForm 7\n\nSheet #")
  var text = "", expected: List<Text> = ["Dam"]
  for page in 1..=3 {
    name = form.replace("#", "{page}")
    text.add("{wide_titles}{if page == 1 { "Dam\n" } else { "" }}{wide_entry}{grand_total("1.00")}")
    text.add("\n{name}\n\n{footer.replace("#", "{page}")}\n\u{c}")
    if page < 3 { expected.push(name.replace("\n  ", " > ")) }
  }

  expect recovered(text).sections() == expected
  outputs.expect_same_as_plain(text, :decimal_point, 1)
}

test "a footer's upper line may have a page number in it" {
  line = each("Form 7", "Page # of 3  Form 7", "Form 7, PAGE NO. #/3", "Sheet #", "- # -")
  text = pages_ending_in([9, 10, 11].map(page => "\n{line.replace("#", "{page}")}\n\nConfidential"))
  expect recovered(text).records.all(record => record.contains(",Dam,"))
  outputs.expect_same_as_plain(text, :decimal_point, 1)
}

test "Continued on next page is a note wherever it's put, and changes no other role" {
  more = "               and seals\n"
  page: List<Text> = ["LEDGER\n", wide_titles, "Dam\n", wide_entry, more, wide_entry, more, more]
  var lines = page + page
  var roles = outputs.roles(outputs.open(lines.join("")))
  at = each(1..17)
  lines.insert(at, "{" ".repeat(each(0, 15, 40))}Continued on next page\n")
  roles.insert(at, "note")
  expect outputs.roles(outputs.open(lines.join(""))) == roles
  outputs.expect_same_as_plain(lines.join(""), :decimal_point, 1)
}

test "a page's number under a description is a note only as the last line of text" {
  (rest, role) = each(
    ("page 3\n\n--------\n", "note"),
    ("page 3\n{wide_entry}", "wrapped"),
    ("page 3 of 5\n", "wrapped"),
    ("see page 3\n", "wrapped"),
    ("page\n", "wrapped"),
  )

  text = "{wide_titles}{wide_entry}{" ".repeat(15)}{rest}"
  expect outputs.roles(outputs.open(text))[2] == role
  outputs.expect_same_as_plain(text, :decimal_point, 1)
}

test "a footer ends two pages in a row" {
  body = "ITEM                 AMOUNT\nOil                   12.00\n"
  expect layout_of([body + "\nPrinted 9:59\n", body + "\nPrinted 10:00\n"]).footer
      .foot_of(Page.scan("\nPrinted 10:01")).footer
    == 1
  expect layout_of([body + "\nTurbines\n", body + "\nGates\n"]).footer
      .foot_of(Page.scan("\nTurbines")).footer
    is none
}
