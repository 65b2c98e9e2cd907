import random
import server/scenarios
import ./forms { Form }
import ./main { finished, unprint }
import ./outputs
import ./printer { pick }
import ./reader { Reader }

const first_page = """
  FJELLVANN KRAFT                          PAGE    1

  DATE      REF    DESCRIPTION                AMOUNT
  --------  -----  --------------------  -----------
  03/01/94  V-101  Guide vane bearings     12,450.00

  """

fn shapes_with(layout: Layout, page: Str) -> List<Shape> {
  var reader = Reader.new()
  reader.start_page(page, layout)
  List.filled_by(reader.sheet.page.lines.size, _ => reader.next_line(layout).row.shape)
}

fn shapes_of(page: Str) -> List<Shape> { shapes_with(outputs.layout_of([first_page]), page) }

// Returns the shape of the last of some lines at the end of the first page.
fn shape_of(lines: Str) -> Shape? { shapes_of(first_page + lines).last() }

test shape_of {
  "04/01/94  V-102  Total station hire         100.00" => :entry
  "04/01/94  V-102  Leave carried forward      100.00" => :entry
  "04/01/94  V-102  Oil                        1O0.00" => :entry
  "                 Oil                        100.00" => :unkeyed_entry
  "04-JAN-94 V-102  Oil"                               => :dated_text
  "4 Jan 94  V-102  Oil"                               => :dated_text
  "20 DAM 12 OVERHAUL AND REPAIR"                      => :text
  "01 10 20  Turbine maintenance"                      => :text
  "01-4100-00       Turbines"                          => :text
  "                                            100.00" => :bare_amounts
  "                 Oil                     *********" => :garbled
  "31/03/94         Balance c/f                100.00" => :carried
  "31/03/94  B/F    Turbines                   100.00" => :carried
  "4100 TURBINE HALL CARRIED FORWARD           100.00" => :carried
  "31/03/94  V-102  Ending balance             100.00" => :carried
  "          GJ     Ending balance             100.00" => :carried
  "31/03/94  Ending balance                 100.00 CR" => :carried
  "                 Ending balance          *********" => :carried
  "                 To next page                  100" => :carried
  "31/03/94  V-102  Total from previous page   100.00" => :carried
  "31/03/94  V-102  Ending balance"                    => :dated_text
  "31/03/94  V-102  Forwarded                  100.00" => :entry
  "31/03/94  V-102  Prior balance            fee 1.00" => :entry
  "Write-off of the prior balance              100.00" => :entry
  "4100 TURBINE HALL TOTAL                     100.00" => :total
  "4100             Total                      100.00" => :total
  "                 Page total                 100.00" => :page_total
  "                                         PAGE    2" => :page_foot
  "                                     PAGE NO.    2" => :note
  "4100 Turbines (continued)"                          => :continuation
  "          *** END OF REPORT ***"                    => :remark
  "TOTAL TURBINES"                                     => :total_label
  "ACCOUNT                 THIS YEAR        LAST YEAR" => :other_titles
  "Turbines         100.00"                            => :stray_amount
  "                 Subtotal  100.00"                  => :stray_total
}

test "a rule under the amounts makes a total of the next line" {
  rule = "                                       -----------\n"
  expect shape_of(rule + "                                            100.00") == :total
  expect shape_of(rule + "                 Net change                 100.00") == :total
  expect shape_of(rule + "4100             Total turbines             100.00") == :total
  expect shape_of(rule + "04/01/94  V-102  Oil                        100.00") == :entry
}

test "an entry's description may say more on its next line" {
  more = "                 written off"
  entry = "04/01/94  V-102  Prior balance              100.00\n"
  expect shapes_of(first_page + entry + more).last_items(2) == [:entry, :text]
  expect shapes_of(first_page + entry + "4200 Gates").last_items(2) == [:carried, :text]

  balance = "04/01/94         Prior balance              100.00\n"
  expect shapes_of(first_page + balance + more).last_items(2) == [:carried, :text]
}

test "a balance isn't taken for a heading or a footer, though each page has one" {
  page = """
    FJELLVANN KRAFT                          PAGE    1
                     Previous balance              100
    DATE      REF    DESCRIPTION                AMOUNT
    03/01/94  V-101  Guide vane bearings        12,450

                     Ending balance                100
    """

  layout = outputs.layout_of([page, page])
  expect shapes_with(layout, page) == [:heading, :carried, :titles, :entry, :blank, :carried]
}

test "a later page's heading may name a section, and bring a total forward" {
  page = """
    FJELLVANN KRAFT                          PAGE    2
    4200 Gates
                     Brought forward            100.00
    DATE      REF    DESCRIPTION                AMOUNT
    """

  expect shapes_of(page) == [:heading, :section, :carried, :titles]
}

test "entries above a page's first titles aren't taken for its heading" {
  page = """
    FJELLVANN KRAFT                          PAGE    2
    04/01/94  V-102  Oil                        100.00
    DATE      REF    DESCRIPTION                AMOUNT
    """

  expect shapes_of(page) == [:heading, :entry, :titles]
}

test "a rule that ends every page is a rule, and not a footer" {
  page = first_page + "\n==========\n"
  layout = outputs.layout_of([page, page])
  expect shapes_with(layout, page).last() == :rule
}

const register = Form { text_widths: [15, 9], amount_width: 10 }

test "the rules around a register's totals cost it no entry" (seed: u32) {
  var rng = random.new(seed)
  titles = register.line(["NAME", "INVOICE"], ["AMOUNT"])
  rule = pick(edit rng, [
    register.line([], ["======"]),
    register.line([], ["---"]),
    "=".repeat(34) + "\n",
  ])
  var lines: List<(Text, Text)> = [("heading", titles)]
  for _ in 0..rng.between(2, 5) {
    // So some lines are above their page's first titles.
    if lines.size > 1 and rng.chance(0.2) { lines.push(("blank", "\u{c}\n")) }
    name = pick(edit rng, ["Nordic Oil", "Berg and Sons"])
    lines.push(("detail", register.line([name, pick(edit rng, ["B-7120", "CASH"])], ["70.00"])))
    if rng.chance(0.5) {
      lines.push(("detail", register.line(["", "B-7121"], ["10.00"])))
    }

    (role, label, amount) = pick(edit rng, [
      ("total", "Vendor total", "80.00"),
      ("total", "Vendor total", "-"),
      ("total", "Owed", "80.00"),
      ("total", "Owed           2 items", "80.00"),
      ("total", "", "80.00"),
      ("page_total", "Page total", "80.00"),
      ("carried", "Carried fwd", "80.00"),
      ("carried", "Ending bal.", "80.00"),
    ])

    if role == "total" or rng.chance(0.5) { lines.push(("rule", register.line([], ["------"]))) }

    // On a page without titles, a total with only a dash may be taken for some.
    is_first_page = not lines.any(line => line.0 == "blank")
    lines.push((role, register.line([label], [if is_first_page { amount } else { "80.00" }])))
    if rng.chance(0.3) {
      outer = pick(edit rng, ["All vendors", "All vendors of the dam", "All vendors     **", ""])
      lines.push(("rule", register.line([], ["======"])))
      lines.push(("total", register.line([outer], ["230.00"])))
    }

    if rng.chance(0.8) { lines.push(("rule", rule)) }
    if rng.chance(0.2) { lines.push(("heading", titles)) }
  }

  text = "REGISTER{" ".repeat(20)}PAGE 1\n{lines.map(line => line.1).join("").trim_suffix("\n")}"
  trace(text)
  expect outputs.roles(outputs.open(text))[1..] == lines.map(line => line.0)
  outputs.expect_same_as_plain(text, :decimal_point, 1)
  outputs.expect_same_as_plain(printer.damaged(text, seed), :decimal_point, 1)
}

test "the entry under a subtotal's double rule is a record" with scenarios {
  input = """
    NAME           INVOICE      AMOUNT
    -------------  -------  ----------
    Allis Turbine  A-5521       100.00
                   A-5522        50.00
                            ----------
    Vendor total                150.00
                            ==========
    Nordic Oil     B-7120        70.00
                   B-7121        10.00
                            ----------
    Vendor total                 80.00
                            ==========
    All vendors                 230.00

    """

  stdout = """
    page,line,section,NAME,INVOICE,AMOUNT
    1,3,,Allis Turbine,A-5521,100.00
    1,4,,Allis Turbine,A-5522,50.00
    1,8,,Nordic Oil,B-7120,70.00
    1,9,,Nordic Oil,B-7121,10.00

    """

  expect unprint("--fill NAME", input)
    == finished(stdout, "4 records, 3 totals checked, 0 problems")
}
