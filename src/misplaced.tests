// Totals whose figures are in a column that counts as text, since most of it can't be read.

import random
import server/scenarios
import ./amount { Notation }
import ./forms { Form, grand_total, wide_entry, wide_titles }
import ./main { finished, unprint }
import ./outputs { recovered }
import ./printer

const currencies: List<Text> = ["£#", "#€", "NOK #", "#kr", "# kr", "(£#)", "#/h"]

const total_labels: List<Text> = [
  "Total", "Dam total", "Page total", "Carried forward", "Ending bal.",
]

const not_figures: List<Text> = [
  "", "£999", "100.0%", "12.5 %", "31.03.94", "(1994.03.31)", "Mar 31,1994", "1.3.94-2.3.94",
]

const costs = Form { text_widths: [10, 24], amount_width: 16 }

test "each figure that a total has in a column of text is one problem" (
  seed: u32,
  notation: Notation,
) {
  var rng = random.new(seed), titles: List<Text> = ["COST", "TAX"]
  titles.insert(rng.below(3), "HOURS")
  currency = printer.pick(edit rng, currencies)
  entry = titles.map(title => if title == "HOURS" { "4.50" } else { currency.replace("#", "5.00") })

  var text = costs.line(["DATE", "DESCRIPTION"], titles), expected = List<Text>()
  text.add(costs.line(["--------", "-".repeat(24)], titles.map(_ => "-".repeat(14))))
  for _ in 0..rng.between(1, 4) {
    text.add(costs.line(["01/03/94", "Guide vane bearings"], entry).repeat(2))
    var cells = List<Text>()
    for title in titles {
      if title == "HOURS" {
        cells.push(if rng.chance(0.7) { "9" } else { "" })
      } else if rng.chance(0.5) {
        cells.push(printer.pick(edit rng, not_figures))
      } else {
        form = if rng.chance(0.2) { "#" } else { currency }
        cells.push(form.replace("#", printer.pick(edit rng, ["99.00", "1,999.00", "1 999.00"])))
        expected.push("page 1, line {text.count("\n") + 1}: {title} can't be checked")
      }
    }

    // With both a date and a name, it would be an entry.
    label = printer.pick(edit rng, total_labels)
    text.add(
      costs.line(
        [if label != "Dam total" and rng.chance(0.5) { "31/03/94" } else { "" }, label],
        cells,
      )
    )
  }

  if notation is :decimal_comma { text = text.replace("4.50", "4,50") }
  trace(text)
  problems = outputs.csv(outputs.open(text, notation)).1.problems
  found = problems.filter(problem => problem.contains("isn't under"))
  expect found.map(problem => copy problem.cut_last(':').0) == expected
  outputs.expect_same_as_plain(text, notation, 2000, u8.wrap(seed))
}

// Returns the figures that can't be checked, in some lines under the entries.
fn unchecked_in(lines: Str) -> List<Text> {
  text = "DATE      ITEM              COST  HOURS BY\n"
    + "--------  ------------   -------  ----- -------\n"
    + "01/03/94  Guide vanes    £450.00   4.50  JS\n".repeat(2)
    + lines
  outputs.expect_same_as_plain(text, :decimal_point, 2000, 0b100)
  outputs.csv(outputs.open(text)).1.problems.filter_map(problem => {
    copy (try problem.cut_text("can't be checked: ").1).cut(' ').0
  })
}

test unchecked_in {
  "          Total       £12,999.00   9.00"       => ["£12,999.00"]
  "          Total       NOK 999.00   9.00"       => ["999.00"]
  "          Total          1.0 2.0   9.00"       => ["1.0", "2.0"]
  "          Total of the gate 12.5   9.00"       => []
  "31/03/94  Carried forward at 1.5   9.00"       => []
  "                       Total 4.2   9.00"       => []
  "          Total of the spill gates 9.00 £9.00" => ["£9.00"]
  "                         -------\n                         £999.00   9.00" => ["£999.00"]
  "          and seals, at    £9.00"              => []
}

test "a total in a column that can't be read is reported" with scenarios {
  input = """
    DATE      DESCRIPTION            HOURS    SHARE        COST
    --------  -------------------  -------  -------  ----------
    01/03/94  Guide vane bearings     4.50    60.0%     £450.00
    02/03/94  Shaft seals             3.00    40.0%     £300.00
              Total                   7.50   100.0%     £999.00

    """

  stdout = """
    page,line,section,DATE,DESCRIPTION,HOURS,SHARE,COST
    1,3,,01/03/94,Guide vane bearings,4.50,60.0%,£450.00
    1,4,,02/03/94,Shaft seals,3.00,40.0%,£300.00

    """

  expect unprint("", input) == finished(stdout, "2 records, 1 total checked, 1 problem", [
    "page 1, line 5: COST can't be checked: £999.00 isn't under a column of amounts",
  ])

  expect unprint("--unsummed cost", input)
    == finished(stdout, "2 records, 1 total checked, 0 problems")
}

test "a total's figure gets one message, by where it is and what else the line has" with scenarios {
  input = """
    DATE      DESCRIPTION                      HOURS        COST
    --------  -----------------------------  -------  ----------
    01/03/94  Guide vane bearings and seals     4.50     £450.00
              Subtotal  4.50
    02/03/94  Shaft seals and packing           3.00     £300.00
              Subtotal  3.00                    7.50
    03/03/94  Turbine oil in drums              1.00     £100.00
              Subtotal                          1.00     £100.00

    """

  stdout = """
    page,line,section,DATE,DESCRIPTION,HOURS,COST
    1,3,,01/03/94,Guide vane bearings and seals,4.50,£450.00
    1,5,,02/03/94,Shaft seals and packing,3.00,£300.00
    1,7,,03/03/94,Turbine oil in drums,1.00,£100.00

    """

  expect unprint("", input) == finished(stdout, "3 records, 2 totals checked, 3 problems", [
    "page 1, line 4: can't tell what this line is: Subtotal 4.50",
    "page 1, line 6: 3.00 isn't under a column of amounts",
    "page 1, line 8: COST can't be checked: £100.00 isn't under a column of amounts",
  ])
}

test "a total whose figure is among the descriptions isn't taken for part of one" {
  entry = "{each("01/03/94  V-1", "").pad_end(15)}Oil and bearings for the intake      1.00\n"
  top = "DATE      REF  ITEM                               AMOUNT\n{entry}{" ".repeat(15)}"
  end = "\n{entry}{grand_total("2.00").trim_end()}"
  for label in ["Subtotal", "Account total:", "Carried forward", "Ending balance", "BAL.FWD"] {
    found = recovered("{top}{label}  9.00{end}")
    expect found.problems == ["page 1, line 3: can't tell what this line is: {label} 9.00"]
    expect found.records[0].ends_with(",Oil and bearings for the intake,1.00")
  }

  found = recovered("{top}gate, at  9.00{end}")
  expect found.problems == [] and found.records[0].contains("intake gate, at  9.00")
}

test "a total whose figure isn't under the amounts is reported, whatever is around it" {
  (line, after) = each(
    ("31/03/94       Carried forward  9.00", ""),
    ("31/03/94       Total  9.00", ""),
    ("               Subtotal  9.00  (1 item)", ""),
    ("               Subtotal  (9 000.00)", ""),
    ("Carried forward 9.00", ""),
    ("ACCOUNT TOTAL: 9.00", ""),
    ("\u{c}Brought forward  9.00", wide_titles),
  )

  found = recovered("{wide_titles}{wide_entry}{line}\n{after}{wide_entry}{grand_total("2.00")}")
  expect found.records.size == 2 and found.problems.size == 1
  expect found.problems[0].contains(", line 3: can't tell what this line is: ")
}

// Its figure is wrong for any random report, and may or may not reach the amounts.
fn misplaced_total(seed: u32) -> Text {
  var rng = random.stream(seed, 2)
  label = printer.pick(edit rng, ["Subtotal", "TOTAL:", "Carried forward", "b/f", "Ending bal."])
  (indent, gap) = (" ".repeat(rng.below(16)), " ".repeat(rng.between(1, 4)))
  figure = "9.001{printer.pick(edit rng, ["", " CR", " *", "  (3 items)"])}"
  if rng.chance(0.5) { return "31/03/94 {indent}{label}{gap}{figure}" }

  // With one space, a subtotal could be wrapped text that ends in an amount, as NOTES.md says.
  "{indent}{label}{gap}{if label is "Subtotal" | "TOTAL:" { " " } else { "" }}{figure}"
}

test "a wrong total is reported, wherever it's put and however it's laid out" (
  seed: u32,
  notation: Notation,
) {
  printout = printer.print(seed, notation, chance_of_misprint: 0.0)
  var lines = printout.text.split('\n').map(line => copy line), rng = random.new(seed)
  at = rng.between((try printout.roles.find("detail")) + 1, printout.roles.size)
  lines.insert(at, printer.in_notation(misplaced_total(seed), notation))
  trace(lines.join("\n"))
  found = recovered(lines.join("\n"), [], notation)
  expect found.problems.any(problem => problem.contains(", line {at + 1}: "))
}
