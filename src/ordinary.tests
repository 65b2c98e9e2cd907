import random { Rng }
import ./journal { Desk, Handover }
import ./outputs
import ./printer { pick }
import ./roles { Context, Role }
import ./survey { NoTable }

// The first of a column's cells is the usual one.
data Kind { title: Text, width: Int, is_flush_right: Bool = false, cells: List<Text> }

const keys: List<Kind> = [
  Kind {
    title: "DATE",
    width: 9,
    cells: ["01/03/94", "31-MAR-94", "2 MAR 94", "2 DAM 94", "4100", "Total", "1.50", ""],
  },
  Kind { title: "REF", width: 7, cells: ["V-1041", "12A", "A,1", "Ø7", "B/F", "Bal", "9 -", ""] },
  Kind { title: "JRNL", width: 7, cells: ["GJ", "CR", "c/f", "Opening", "A B", "Prior", ""] },
  Kind { title: "NO", width: 70, is_flush_right: true, cells: ["7", "007", "x", ""] },
]

const figures: List<Text> = [
  "1,204.50",
  "0.05",
  "12345.67",
  "987,654,321,000.00",
  "5.00-",
  "(5.00)",
  "5.00 CR",
  "007",
  "1.125",
  "-",
  "1,2O4.00",
  "VOID",
  "fee 1.00",
  "***",
  "-      5.00",
  "1 204.50",
  "12 345 678 901 000.00",
]

const amounts = Kind { title: "SUM", width: 19, is_flush_right: true, cells: figures }
const remarks = Kind { title: "BY", width: 4, cells: ["JS", "a,b", "\"", "Å", "X -", ""] }

const first_words: List<Text> = [
  "Oil",
  "Ærlig",
  "2",
  "To",
  "Total",
  "Balance",
  "forward",
  "Prior bal",
  "Carried forward",
  "BAL.FWD",
  "---",
  "(cont'd)",
  "Page 2",
  "Continued on next page",
  "DATE",
  "",
]

const later_words: List<Text> = [
  " bearings", " and", "  seals", ", vanes", " 3\"", " Blåsjø", " €5", " 12.5", " -", "  (", " $",
  " continued", "\t", "  9.00",
]

fn usually_first(edit rng: Rng, items: [Text]) -> Text {
  if rng.chance(0.8) { items[0] } else { pick(edit rng, items) }
}

fn description(edit rng: Rng, width: Int) -> Text {
  var text = usually_first(edit rng, first_words)
  while text.char_count() < width - 9 and rng.chance(1.0 - 10.0 / F64(width)) {
    text.add(usually_first(edit rng, later_words))
  }

  text
}

fn line(columns: [Kind], gutter: Int, cell: fn(Kind) -> Text) -> Text {
  cells = columns.map(column => {
    text = cell(column)
    if column.is_flush_right { text.pad_start(column.width) } else { text.pad_end(column.width) }
  })

  cells.join(" ".repeat(gutter)).trim_end() + "\n"
}

// Prints a table with any columns, whose lines are mostly ordinary, and otherwise nearly so.
fn random_table(seed: u32, notation: Notation) -> Text {
  var rng = random.new(seed), columns = List<Kind>(), text = ""
  for _ in 0..rng.between(1, 4) {
    columns.push(keys[rng.below(if rng.chance(0.2) { 4 } else { 3 })])
  }

  if rng.chance(0.2) { columns.push(amounts) }
  columns.push(Kind { title: "ITEM", width: pick(edit rng, [20, 40, 63, 70, 135]), cells: [] })
  for _ in 0..rng.between(1, 4) {
    columns.push(if rng.chance(0.2) { remarks } else { amounts })
  }

  gutter = rng.between(1, 3)
  titles = line(columns, gutter, column => column.title)
    + line(columns, gutter, column => "-".repeat(column.width))
  is_titled_once = rng.chance(0.2)
  for page in 0..rng.between(1, 4) {
    if page == 0 or not is_titled_once { text.add("LEDGER{" ".repeat(250)}PAGE {page}\n{titles}") }
    for _ in 0..rng.between(1, 20) {
      if rng.chance(0.02) { text.add(titles) }
      is_wrapped = rng.chance(0.3)
      text.add(line(columns, gutter, column => match column.title {
        "ITEM" => " ".repeat(Int(rng.chance(0.1))) + description(edit rng, column.width)
        "SUM" if rng.chance(0.3) => ""
        else => if is_wrapped and rng.chance(0.95) {
          ""
        } else {
          usually_first(edit rng, column.cells)
        }
      }))
    }

    text.add(if rng.chance(0.3) { "\n01/01/94  Printed     2\n\u{c}" } else { "\u{c}" })
  }

  printer.in_notation(text, notation)
}

test "a table with any columns has the plain version's records and problems" (
  seed: u32,
  notation: Notation,
  unsummed: u8,
) {
  text = random_table(seed, notation)
  trace(text)
  outputs.expect_same_as_plain(text, notation, 1 + 1000 * (seed % 5), unsummed)
}

test "a damaged table has the plain version's records and problems" (
  seed: u32,
  notation: Notation,
  unsummed: u8,
) {
  text = printer.damaged(random_table(seed, notation), seed)
  trace(text.utf8_lossy())
  outputs.expect_same_as_plain(text, notation, 1 + 1000 * (seed % 5), unsummed)
}

test "a table with any columns is filled in as the plain version's is" (
  seed: u32,
  notation: Notation,
  is_damaged: Bool,
  fill: u8,
) {
  whole = random_table(seed, notation)
  text = if is_damaged { printer.damaged(whole, seed) } else { copy whole.bytes }
  trace(text.utf8_lossy())
  outputs.expect_same_filled_as_plain(text, notation, 1 + 1000 * (seed % 5), fill)
}

test "a table with any columns has the plain version's balances" (
  seed: u32,
  notation: Notation,
  choice: u8,
) {
  text = random_table(seed, notation)
  trace(text)
  outputs.expect_same_balances_as_plain(text, notation, 1 + 1000 * (seed % 5), choice)
}

// The claims about roles are on Context.next_role, which doesn't see the lines that are copied.
// So this gives it every line, and expects the roles and the context that the journal has.
fn expect_same_without_shortcut(text: [u8], notation: Notation) {
  pages = text.split(12).list()
  report = outputs.open(text, notation) catch NoTable(_) { return }
  layout = report.layout
  var desk = Desk.new(layout), handover = Handover.first()
  var reader = Reader.new(), context = Context.new()
  for page in pages {
    reader.start_page(page, layout)
    context.start_page(reader.top.is_heading)
    var roles = List<Role>()
    while reader.has_lines() { roles.push(context.next_role(reader.next_line(layout).row)) }

    expect desk.read([page], layout, edit handover).roles == roles
    expect handover.context == context
  }
}

test "the shortcut gives each line the role that the proved code would" (
  seed: u32,
  notation: Notation,
) {
  for text in [random_table(seed, notation), printer.print(seed, notation).text] {
    expect_same_without_shortcut(text, notation)
    expect_same_without_shortcut(printer.damaged(text, seed), notation)
  }
}

test "a carried total that's laid out like the entries around it isn't a record" {
  (date, reference) = each(("31/03/94", "V-9"), ("31/03/94", ""), ("", "4100"), ("31/03/94", "GJ"))
  amount = each("1,000.00", "1000.00-")
  entry = "01/03/94  V-1    Oil                         {amount}\n"
  for wording in printer.carried_wordings {
    text = "DATE      REF    ITEM                          AMOUNT\n{entry}"
      + "{date.pad_end(10)}{reference.pad_end(7)}{wording.pad_end(28)}{amount}\n{entry}"
    report = outputs.open(text)
    expect (wording, outputs.roles(report)) == (wording, ["heading", "detail", "carried", "detail"])

    (_, summary) = outputs.csv(report)
    expect summary.record_count == 2 and summary.total_count == 1
    expect summary.problems == ["no total covers 2 entries from line 2 on"]
  }
}

test "ordinary entries are copied as far as the first line that isn't" {
  page = """
    DATE      REF  ITEM            DEBIT    CREDIT
    01/03/94  V-1  Seals        1,200.00
                   and oil, ø
    02/03/94  GJ   To site                   5.00-
                   Total        1,200.00     5.00-
    """

  layout = outputs.layout_of([page])
  var reader = Reader.new(), copier = Copier.new(:decimal_point), copies = Records.new(none, 0)
  reader.start_page(page, layout)
  copier.start_page(reader.sheet.grid, layout)
  expect reader.next_line(layout).row.shape is :titles
  expect copier.copy_entries(edit reader, layout, 0, edit copies) == 2
  expect reader.next == 4
  expect copies.csv([], 0).utf8_lossy()
    == ",01/03/94,V-1,\"Seals and oil, ø\",1200.00,\n,02/03/94,GJ,To site,,-5.00\n"
}

// The first entry fills its columns, so the later lines can't move their edges.
const full_top = """
  LEDGER                                   PAGE 1
  REF   ITEM                      SUM BY             NET
  ----- ----                     ---- --            ----
  12345 Guide vane bearings      1.00 JS/KL         1.00

  """

// Each is nearly an ordinary entry or a wrapped line, but for one thing.
const near_misses: List<Text> = [
  "12    Refund            -      5.00",
  "      Subtotal  (1 000.00)",
  "12    Refund                        JS  -         5.00",
  "12345 Turbine total            1.00",
  "                               ----\n12    Turbine total            1.00",
  "12    Oil                      1.00               1.O0",
  "      =======",
  "      and seals         -",
  "      Pumps (continued)",
  "      Subtotal  1.00",
  "      Subtotal  1.00  (2)",
  "      c/f 1.00",
  "LEDGER                                   PAGE 1\nREF   ITEM                      SUM BY             NET",
]

test "the shortcut leaves a line that's only nearly ordinary to the general code" {
  entry = "12    Oil                      1.00\n"
  text = "{full_top}{entry}{each(near_misses)}\n{entry}      Total                    9.00"
  expect outputs.holds_amounts(outputs.open(text).layout) == [false, false, true, false, true]
  outputs.expect_same_as_plain(text, :decimal_point, 2000)
  expect_same_without_shortcut(text, :decimal_point)
}

test "a footer that's laid out like an entry isn't a record" {
  page = "{full_top}\n94    Printed by op               7\n\u{c}"
  report = outputs.open(page.repeat(2))
  expect outputs.roles(report).last() == "note" and outputs.csv(report).1.record_count == 2
}

test "a page may have more entries, or an entry more lines, than the shortcut has room for" {
  (entries, lines) = each((3000, 0), (1, 5000))
  entry = "12    Guide vane bearings      1.00\n" + "      and seals for unit\n".repeat(lines)
  (out, summary) = outputs.csv(outputs.open(full_top + entry.repeat(entries)))
  expect summary.record_count == entries + 1
  expect out.count(",12,Guide vane bearings{" and seals for unit".repeat(lines)},1.00,,\n")
    == entries
}

test "a table may have more columns than the shortcut has room for" {
  count = each(61, 62, 70)
  text = "NO ITEM{" A".repeat(count)}  SUM\n-- ----{" -".repeat(count)} ----\n"
    + "12 Oil {" 7".repeat(count - 1)}    1.0\n".repeat(2)
  expect outputs.csv(outputs.open(text)).1.record_count == 2
  outputs.expect_same_as_plain(text, :decimal_point, 2000)
}

test "the shortcut leaves an amount that begins in the column before to the general code" {
  text = """
    DATE      DESCRIPTION          DEBIT    CREDIT
    01/03/94  Guide vane bearings 450.00-   300.00
    02/03/94  Shaft seals       1 450.00 12 300.00
    03/03/94  Oil                      - 12 300.00
    """

  expect outputs.csv(outputs.open(text)).0.lines()[2..]
    == ["1,3,,02/03/94,Shaft seals,1450.00,12300.00", "1,4,,03/03/94,Oil,,12300.00"]
  outputs.expect_same_as_plain(text, :decimal_point, 2000)
}
