import random
import server/scenarios
import ./main { finished, unprint }
import ./outputs
import ./printer { pick }

test "a repeated heading may differ in its numbers and spacing" {
  expect same_ignoring_digits("LEDGER    PAGE  9", " LEDGER   PAGE 10 ")
  expect not same_ignoring_digits("LEDGER 1", "LEDGERS 1")
  expect same_words("DATE  1994", "DATE     1994")
  expect not same_words("DATE  1994", "DATE  1995")
  expect not same_words("DATE  1994", "DATE1994") and not same_words("DATE", "DATE  1994")
}

test is_renumbered_copy {
  "PAGE 19 OF 30", "PAGE 19 OF 30" => true
  "PAGE 19 OF 30", "PAGE 20 OF 30" => true
  "PAGE 19 OF 30", "PAGE 20 OF 31" => false
  "PAGE  9", "PAGE 10"             => false
  "PAGE 1 ", "PAGE 10"             => false
  "SUM 1,000", "SUM 0,000"         => false
}

// Returns each record's section, in pages that each have one of these lines above their titles.
fn sections_under(lines: [Text]) -> List<Text> {
  var text = ""
  for at, line in lines {
    text.add("{"FJELLVANN KRAFT".pad_end(50)}PAGE {at + 1}\n{line}\n")
    text.add("{"DATE      DESCRIPTION".pad_end(50)}AMOUNT\n{if at == 0 { "  Dam\n" } else { "" }}")
    text.add("{"01/03/94  Seals".pad_end(50)}100.00\n\u{c}")
  }

  outputs.expect_same_as_plain(text, :decimal_point, 1)
  outputs.recovered(text).sections()
}

// Each @ is a time, and each # a sheet's number.
const forms: List<Text> = [
  "RUN 04/05/94 @",
  "@",
  "TIME:@ BY JS",
  "Kjørt (@)",
  "Sheet #",
  "SHEET NO. # OF 120",
  "sheet: #  @",
  "Sheet #/12  March 1994",
]

fn time_of_day(second: Int, style: Str) -> Text {
  hour = second / 3600 % 24
  style
    .replace("H", hour.zero_pad(2))
    .replace("h", "{(hour + 11) % 12 + 1}".pad_start(2))
    .replace("N", (second / 60 % 60).zero_pad(2))
    .replace("S", (second % 60).zero_pad(2))
    .replace("X", if hour < 12 { "A" } else { "P" })
    .replace("x", if hour < 12 { "a" } else { "p" })
}

test "when a report was printed makes no difference to its sections" (seed: u32) {
  var rng = random.new(seed)
  form = pick(edit rng, forms)
  style = pick(edit rng, ["H:N", "h:N", "H:N:S", "h:N XM", "h:N:Sxm", "h:N x.m."])
  first_sheet = rng.between(1, 100)
  lines = List.filled_by(rng.between(2, 4), page => {
    form.replace("@", time_of_day(rng.below(86_400), style)).replace("#", "{first_sheet + page}")
  })

  trace(lines)
  expect sections_under(lines) == List.filled(lines.size, "Dam")
}

test "any other number or date that changes above the titles names a section" {
  form = each(
    "ACCOUNT 4#00",
    "RUN 0#/05/94 14:22",
    "Sheet 1 ACCOUNT #",
    "Timesheet #",
    "BALANCE SHEET 0#/05/94",
    "ACCOUNT 41:0#",
    "ACCOUNT 10:7#",
    "ACCOUNT 110:2#",
    "ACCOUNT 10:20#",
    "ACCOUNT 10:20:30:4#",
  )

  lines = ["1", "2"].map(digit => form.replace("#", digit))
  expect sections_under(lines)[1].ends_with(lines[1])
}

test "the time may first change after the pages that are surveyed" {
  lines = List.filled(130, "RUN 11:59 AM") + ["RUN 12:00 PM"]
  expect sections_under(lines.map(line => copy line)).all(section => section == "Dam")
}

test "a time in the heading doesn't hide a section that's only a number" {
  expect sections_under(["14:22\n4100", "14:23\n4200"]) == ["4100 > Dam", "4200"]
}

test "a time or a sheet's number in the heading names no section" with scenarios {
  input = """
    FJELLVANN KRAFT     GENERAL LEDGER          PAGE 1
    RUN 04/05/94 14:22
    Sheet 1
    STATION: UPPER DAM
    DATE      DESCRIPTION                       AMOUNT
    --------  ----------------------------  ----------
    4100 Turbines
    01/03/94  Seals                             100.00
    \u{c}FJELLVANN KRAFT     GENERAL LEDGER          PAGE 2
    RUN 04/05/94 14:23
    Sheet 2
    STATION: UPPER DAM
    DATE      DESCRIPTION                       AMOUNT
    --------  ----------------------------  ----------
    02/03/94  Oil                                50.00
              Total 4100                        150.00
    \u{c}FJELLVANN KRAFT     GENERAL LEDGER          PAGE 3
    RUN 04/05/94 14:23
    Sheet 3
    STATION: LOWER DAM
    DATE      DESCRIPTION                       AMOUNT
    --------  ----------------------------  ----------
    4200 Gates
    03/03/94  Divers                             10.00
              Total 4200                         10.00
              Grand total                       160.00

    """

  stdout = """
    page,line,section,DATE,DESCRIPTION,AMOUNT
    1,8,STATION: UPPER DAM > 4100 Turbines,01/03/94,Seals,100.00
    2,15,STATION: UPPER DAM > 4100 Turbines,02/03/94,Oil,50.00
    3,24,STATION: LOWER DAM > 4200 Gates,03/03/94,Divers,10.00

    """

  expect unprint("", input) == finished(stdout, "3 records, 3 totals checked, 0 problems")
}
