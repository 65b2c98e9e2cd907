import random
import server/scenarios
import ./forms { Form }
import ./main { finished, unprint }
import ./outputs
import ./printer { pick }

const register = Form { text_widths: [20, 9], amount_width: 10 }

const top = register.line(["NAME", "INVOICE"], ["AMOUNT"])

test "a register gives back every invoice, however it's numbered" (seed: u32) {
  var rng = random.new(seed), text = copy top, expected = List<Text>()
  form = pick(edit rng, ["#", "00#", "A-#"])
  has_counts = rng.chance(0.3)
  for _ in 0..rng.between(1, 4) {
    count = rng.between(1, 4)
    for at in 0..count {
      if expected.size > 0 and rng.chance(0.3) { text.add("\u{c}{top}") }
      name = if at == 0 { "Allis Turbine" } else { "" }
      invoice = form.replace("#", "{rng.below(10_000)}")
      text.add(register.line([name, invoice], ["10.00"]))
      expected.push("{name},{invoice},10.00")
    }

    text.add(
      register.line(["Vendor total", if has_counts { "{count}" } else { "" }], ["{count}0.00"])
    )
  }

  trace(text)
  found = outputs.recovered(text, if has_counts { ["invoice"] } else { [] })
  expect found.fields_from(3) == expected
  expect found.problems == []
  outputs.expect_same_as_plain(text, :decimal_point, 1, 0b10)
  outputs.expect_same_as_plain(printer.damaged(text, seed), :decimal_point, 1, u8.wrap(seed))
}

const first = register.line(["Allis Turbine", "5521"], ["100.00"])
const bare = register.line(["", "5530"], ["200.00"])
const total = register.line(["Total"], ["300.00"])

// Returns the role of a line, which the plain version has to agree with.
fn role_of(line: Str, before: Str = first, after: Str = total, is_unsummed: Bool = false) -> Text {
  text = "{top}{before}{line}{after}"
  outputs.expect_same_as_plain(text, :decimal_point, 2000, 0b10)
  report = outputs.open(text, unsummed: if is_unsummed { ["INVOICE"] } else { [] })
  outputs.roles(report)[1 + before.count("\n")]
}

test "a line of bare figures needs a code and an amount" {
  expect role_of(bare) == "detail"
  (invoice, amount) = each(
    ("", "200.00"),
    ("5530", ""),
    ("5530", "2O0.00"),
    ("5,530", "200.00"),
    ("-5530", "200.00"),
    ("55.30", "200.00"),
  )

  expect role_of(register.line(["", invoice], [amount])) == "unknown"
}

test "a column of codes has no other numbers on its entries" {
  before = first + register.line(["Nordic Oil", each("1.50", "1,000", "-7")], ["1.00"])
  expect role_of(bare, before, is_unsummed: each(false, true)) == "unknown"
  expect role_of(bare, first + register.line(["Nordic Oil", each("CASH", "A-1")], ["1.00"]))
    == "detail"
}

test "a column of codes is unsummed, or is left blank by the totals" {
  after = each(
    "",
    register.line(["Total", "2"], ["300.00"]),
    total + register.line(["Carried forward", "2"], ["300.00"]),
  )
  expect role_of(bare, after: after) == "unknown"
  expect role_of(bare, after: after, is_unsummed: true) == "detail"
}

test "only the first 100 pages say which columns have codes" {
  (page, role) = each((100, "unknown"), (101, "detail"))
  after = total + "\u{c}{top}".repeat(page - 1) + register.line(["Nordic Oil", "1.50"], ["1.00"])
  expect role_of(bare, after: after) == role
}

test "a code doesn't make an entry of a total, or of the last line of another entry" {
  expect role_of(bare, first + register.line([], ["------"]), is_unsummed: true) == "total"
  text = """
    DATE      ITEM           QTY    AMOUNT
    01/03/94  Shaft seals      3    100.00
    02/03/94  Guide bearings
                              12    200.00
              Total                 300.00
    """

  expect outputs.roles(outputs.open(text))[3] == "wrapped"
}

test "a vendor's later invoices may have plain numbers" with scenarios {
  input = """
    VENDOR  NAME           INVOICE      AMOUNT
    ------  -------------  -------  ----------
    10010   Allis Turbine  5521         100.00
                           5530         200.00
            Vendor total                300.00
    10240   Nordic Oil     007120        10.00
                           007188        20.00
            Vendor total                 30.00
            Grand total                 330.00

    """

  stdout = """
    page,line,section,VENDOR,NAME,INVOICE,AMOUNT
    1,3,,10010,Allis Turbine,5521,100.00
    1,4,,10010,Allis Turbine,5530,200.00
    1,6,,10240,Nordic Oil,007120,10.00
    1,7,,10240,Nordic Oil,007188,20.00

    """

  expect unprint("--fill VENDOR --fill NAME", input)
    == finished(stdout, "4 records, 3 totals checked, 0 problems")
}

test "a line with a code and an amount completes the entry above it, or else is one"
    with scenarios {
  input = """
    DATE      DESCRIPTION          JOB    AMOUNT
    01/03/94  Shaft seals          310    100.00
    02/03/94  Guide bearings
                                   412    200.00
                                   007     50.00
              Total                       350.00

    """

  stdout = """
    page,line,section,DATE,DESCRIPTION,JOB,AMOUNT
    1,2,,01/03/94,Shaft seals,310,100.00
    1,3,,02/03/94,Guide bearings,412,200.00
    1,5,,,,007,50.00

    """

  expect unprint("", input) == finished(stdout, "3 records, 1 total checked, 0 problems")
}
