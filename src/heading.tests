import ./forms { wide_entry, wide_titles }
import ./outputs { layout_of, recovered }

test "a section's number isn't taken for the year in the heading" {
  expect recovered("LEDGER\n1994\n{wide_titles}4100\n{wide_entry}").records
    == ["1,5,4100,01/03/94,V-1,Oil and bearings for the intake,1.00"]
}

test "what the heading says makes no difference to the lines under the titles" {
  form = each("#", "ACCOUNT #", "Year # to #", "#/#")
  line = "{" ".repeat(each(0, 15))}{form.replace("#", "4100")}\n"
  reports = ["Hydro", form.replace("#", "1994")].map(heading => {
    "LEDGER\n{" ".repeat(20)}{heading}\n{wide_titles}{line}{wide_entry}".repeat(2)
  })

  expect recovered(reports[1]) == recovered(reports[0])
  outputs.expect_same_as_plain(reports[1], :decimal_point, 1)
}

const body = "ITEM                 AMOUNT\nOil                   12.00\n"

test "a line above the titles is part of the heading if every page has it" {
  layout = layout_of([
    "LEDGER\nAccount 4100\n          Sheet 1\n" + body,
    "LEDGER\nAccount 4100\n          Sheet 2\n" + body,
    "LEDGER\nAccount 4200\n          Sheet 3\n" + body,
  ])

  expect layout.heading.has("LEDGER") and layout.heading.has("Sheet 10")
  expect not layout.heading.has("Account 4100")
}

test "a line that's missed is noticed however far down the titles are" {
  for blank_lines in [0, 1000, 1010, 1020, 3000] {
    gap = "\n".repeat(blank_lines)
    layout = layout_of(["ÅS\nLEDGER\nGates\n" + body, "  ÅS\n" + gap + "LEDGER\nGales\n" + body])
    expect layout.heading.doubtful == ["ÅS", "LEDGER"]
  }
}

test "titles that are repeated on a page follow the names of sections" {
  layout = layout_of(["LEDGER\nTurbines\n" + body + "Gates\n" + body])
  expect layout.heading.has("LEDGER") and not layout.heading.has("Turbines")
}

test "the heading ends at the first titles, even if no entries follow those" {
  layout = layout_of(["LEDGER\nTurbines\nITEM                 AMOUNT\nGates\nRoads\n" + body])
  expect layout.heading.has("LEDGER")
  expect not layout.heading.has(each("Turbines", "Gates", "Roads"))
}
