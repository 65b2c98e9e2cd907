// Prints random reports as an old system might, and remembers what each line really is.

import random { Rng }
import ./amount { Notation }
import ./sample

pub data Printout {
  text: Text = "",
  roles: List<Text> = [],
  records: List<List<Text>> = [],
  lines_with_amounts: List<Int> = [],
  wrong_lines: List<Int> = [],  // one for each figure of a total that was misprinted on purpose
}

type Underline = none_at_all | solid | strokes
type Negative = leading | trailing | credit | brackets
type Carry = nothing | section | report | dated
type Label = named | name_first | kind | bare

data Style {
  gutter: Int,
  description_width: Int,
  page_length: Int,
  underline: Underline,
  negative: Negative,
  carry: Carry,
  label: Label,
  outline: List<Text>,
  aside: Text,  // is printed under the amounts, beside each station's name
  has_inner_totals: Bool,
  has_form_feeds: Bool,
  has_page_totals: Bool,
  has_balances: Bool,
  heading_figure: Text,
  footer: List<Text>,
  has_loose_feet: Bool,  // a page without a footer may end in a line of its own, at any indent
  strands_names: Bool = false,  // a page's last line is a section's name, whenever it stands apart
  repeated_sections: Int,  // how many of the innermost are named again on each page
  has_amounts_last: Bool,
  has_date_first: Bool,
  prints_dates_once: Bool,
  line_ending: Text,
}

// Debits and credits, in cents.
type Sums = [Int; 2]

type Printer {
  rng: Rng,
  style: Style,
  notation: Notation,
  chance_of_misprint: F64,
  out: Printout = Printout {},
  page: Int = 0,
  body_lines: Int = 0,
  margin: Int = 0,
  sections: List<Text> = [],  // the lines that named the open ones
  account_sums: Sums = [0, 0],
  page_sums: Sums = [0, 0],
  report_sums: Sums = [0, 0],
}

const amount_width = 17

// The line that names a section at each level, with # for its number and @ for a place.
const outlines: List<List<Text>> = [
  ["Station: @", "  4#00 Upkeep"],
  ["Station: @", "Account: 4#00"],
  ["Station: @", "Acct 4#00: Upkeep"],
  ["#0: @", "4#00: Upkeep"],
  ["Level 1: @", "Level 2: #00", "Level 3: 4#00"],
  ["STATION @", "ACCOUNT 4#00 Upkeep"],
  ["DEPT #00", "Works no. #"],
  ["OMRÅDE # @", "DEPT #00", "ACCOUNT 4#00 Dept"],
  ["Station: @", "DEPT #00", "Works no. #"],
  ["STATION @", "DEPT #00", "  4#00 Upkeep"],
]

const footers: List<List<Text>> = [
  ["", "Printed by operator #"],
  ["--------------------", "Printed by operator #"],
  ["", "Confidential", "                              Page #"],
  ["", "====================", "Form 7", "", "Continued on next page"],
]

const loose_feet: List<Text> = [
  "Continued on next page",
  "** CONTINUED ON NEXT PAGE **",
  "(continued on next page)",
  "Page #",
  "PAGE   #",
  "- page # -",
]

const endings: List<Text> = ["", " (cont'd)"]
const places: List<Text> = ["Upper Dam", "Tømmerås", "Weir"]

const first_words: List<Text> = [
  "Oil",
  "Seals",
  "Ærlig AS",
  "Prior balance written off",
  "Carry-over leave",
  "Bal.forwarded to agency",
]

// Each has a list of choices for each of its words.
const carry_wordings: List<List<Text>> = [
  ["|Total|Balance", "carried|brought", "forward|forwarded|fwd|over"],
  ["Balance|Bal", "forward|forwarded|fwd|b/f|c/d"],
  ["Opening|Closing|Beginning|Beg|Starting|Ending|End|Previous|Prior", "balance|bal"],
  ["|Total|Subtotal", "from previous page|to next page"],
]

const around_labels: List<Text> = [
  "@",
  "@:",
  "** @ **",
  "*@*",
  "@ 31/03/94",
  "@ 31-MAR-94",
  "@ 1994",
  "@ as of 31 March 1994",
  "@ at Mar 31",
]

// Some whole labels, for tests that try each.
pub const carried_wordings: List<Text> = [
  "Carried forward",
  "BROUGHT FORWARD",
  "Balance forward",
  "b/f",
  "C/FWD",
  "Opening balance",
  "** Closing bal **",
  "Beg. bal.",
  "Ending balance 31/03/94",
  "Prior balance:",
  "End bal. as of 31 May 1994",
  "March 1994 ending balance",
  "As at 1/3/94 BAL.FWD",
  "BAL.FWD",
  "Carried-forward",
  "Balance forwarded",
  "From previous page",
  "Subtotal to next page",
  "1994 brought forward",
  "Total forward",
]

// No random report has a sum as low as this, so it can't be another running total.
const impossible_sum = -7_000_000_000

// Many of these look like something else.
const words: List<Text> = [
  "Oil",
  "vane",
  "bearings,",
  "unit 2",
  "Total station",
  "leave carried forward",
  "page 3",
  "12.5 mm",
  "Blåsjø",
  "3\" pipe",
  "overhaul",
  "at 1,200.00",
  "balance",
  "-",
]

pub fn print(seed: u32, notation: Notation, chance_of_misprint: F64 = 0.15) -> Printout {
  var rng = random.new(seed)
  underline = pick(edit rng, Underline.all)
  var style = Style {
    gutter: if underline is :strokes { rng.between(1, 3) } else { rng.between(2, 4) },
    description_width: pick(edit rng, [30, 45, 110]),
    page_length: pick(edit rng, [2, 3, 7, 20]),
    underline,
    negative: pick(edit rng, Negative.all),
    carry: pick(edit rng, Carry.all),
    label: pick(edit rng, Label.all),
    outline: pick(edit rng, outlines),
    aside: pick(edit rng, ["", "", "REGION: INLAND", "Unaudited"]),
    has_inner_totals: rng.chance(0.7),
    has_form_feeds: rng.chance(0.7),
    has_page_totals: rng.chance(0.3),
    has_balances: rng.chance(0.4),
    heading_figure: pick(edit rng, ["", "", "", "Run at  14.22", "Limit        1,000.00  in NOK"]),
    footer: if rng.chance(0.4) { pick(edit rng, footers) } else { [] },
    has_loose_feet: rng.chance(0.5),
    repeated_sections: pick(edit rng, [0, 0, 1, 3]),
    has_amounts_last: rng.chance(0.2),
    has_date_first: rng.chance(0.7),
    prints_dates_once: rng.chance(0.4),
    line_ending: if rng.chance(0.3) { "\r\n" } else { "\n" },
  }

  if rng.chance(0.15) {
    style = Style {
      ..style,
      strands_names: true,
      page_length: 60,
      carry: :nothing,
      has_page_totals: false,
      footer: [],
    }
  }

  var printer = Printer { rng, style, notation, chance_of_misprint }
  printer.print_report()
  printer.out
}

pub fn pick<T: Copy>(edit rng: Rng, items: [T]) -> T { items[rng.below(items.size)] }

fn plus(a: Sums, b: Sums) -> Sums { [a[0] + b[0], a[1] + b[1]] }

fn Printer.print_report(edit self) {
  @start_page()
  _ = @print_sections()
  @body_line("total", @row("", "", "GRAND TOTAL", @amounts(@report_sums)))
  if @page > 1 { @end_page() }  // A footer is known by being repeated.
}

// Prints the sections that are inside the open ones.
fn Printer.print_sections(edit self) -> Sums {
  depth = @sections.size
  is_account = depth == @style.outline.size - 1
  var all: Sums = [0, 0]
  for number in 1..=@rng.between(1, if is_account { 3 } else { 2 }) {
    name = @style.outline[depth].replace("#", "{number}").replace("@", places[number - 1])
    aside = @row("", "", "", ["", if name.starts_with("Station:") { @style.aside } else { "" }])
    line = "{name}{aside[name.char_count()..].trim_end()}"
    @body_line("section", line)
    @sections.push(line)
    sums = if is_account { @print_account() } else { @print_sections() }

    // A bare "TOTAL" is only known by its place among the others.
    if depth == 0 or @style.has_inner_totals or @style.label is :bare {
      @print_total(name.trim(), sums)
    }

    _ = @sections.pop()
    if is_account and @rng.chance(0.5) { @body_line("blank", "") }
    all = plus(all, sums)
  }

  all
}

fn Printer.print_account(edit self) -> Sums {
  @account_sums = [0, 0]
  path = @sections.map(line => line.words().list().join(" ")).join(" > ")
  @print_balance()
  for at in 0..@rng.between(1, 5) {
    @print_entry(path, is_dated: at == 0 or not @style.prints_dates_once or @rng.chance(0.3))
  }

  @print_balance()
  if @style.has_inner_totals and @rng.chance(0.5) {
    @body_line("rule", @row("", "", "", ["-".repeat(12), "-".repeat(12)]))
  }

  @account_sums
}

fn Printer.print_entry(edit self, section: Str, is_dated: Bool) {
  date = if is_dated { "{@rng.between(1, 28).zero_pad(2)}/03/94" } else { "" }
  voucher = "V{@rng.below(100_000)}"
  var lines = List<Text>()
  for _ in 0..pick(edit @rng, [1, 1, 2, 3]) { lines.push(@description_line()) }

  column = @rng.below(2)
  var sums: Sums = [0, 0], printed: List<Text> = ["", ""], plain: List<Text> = ["", ""]
  sums[column] = @rng.between(-100, 900) * 10.pow(@rng.below(7)) + @rng.below(100)
  if sums[column] == 0 { sums[column] = 1 }  // Nobody could miss an entry of nothing.
  printed[column] = @amount(sums[column])
  plain[column] =
    decimal(sums[column], "{sums[column].abs() / 100}", if sums[column] < 0 { "-" } else { "" })

  for index, line in lines {
    has_amounts = index == if @style.has_amounts_last { lines.size - 1 } else { 0 }
    amounts = if has_amounts { printed } else { ["", ""] }
    if index == 0 {
      @body_line("detail", @row(date, voucher, line, amounts))
      place = ["{@page}", "{@out.roles.size}", copy section]
      @out.records.push(place + @keys(date, voucher) + [lines.join(" ")] + plain)
    } else {
      @body_line("wrapped", @row("", "", line, amounts))
    }

    if has_amounts {
      @out.lines_with_amounts.push(@out.roles.size)
      @account_sums = plus(@account_sums, sums)
      @page_sums = plus(@page_sums, sums)
      @report_sums = plus(@report_sums, sums)
    }
  }
}

// A line with amounts and no date can't be told from a total if it's worded like one.
fn Printer.description_line(edit self) -> Text {
  choices = words.filter(word => {
    not @style.has_amounts_last or not (word.contains("Total") or word.contains("forward"))
  })

  var line = pick(edit @rng, first_words)
  loop {
    longer = "{line} {pick(edit @rng, choices)}"
    if longer.char_count() > @style.description_width or @rng.chance(0.15) { return line }
    line = longer
  }
}

fn Printer.print_total(edit self, section: Str, sums: Sums) {
  name = section.trim_prefix("Station: ")
  is_wrong = @rng.chance(@chance_of_misprint)
  var printed = sums
  if is_wrong {
    printed[@rng.below(2)] += pick(edit @rng, [-1, 1, 900, 100_000])
  }

  label = match @style.label {
    :named => "Total {name}"
    :name_first => "** {name} totals:"
    :kind if section.starts_with("Level") => "{section.cut(':').0} TOTAL"
    :kind => "{section.cut(' ').0.trim_suffix(":")} TOTAL"
    :bare => "TOTAL"
  }

  @body_line("total", @row("", "", label, @amounts(printed)))
  if is_wrong { @out.wrong_lines.push(@out.roles.size) }
}

fn decimal(cents: Int, whole: Str, sign: Str = "") -> Text {
  "{sign}{whole}.{(cents.abs() % 100).zero_pad(2)}"
}

// Takes text whose amounts have decimal points.
pub fn in_notation(text: Str, notation: Notation) -> Text {
  if notation is :decimal_point { return text }
  swapped = List.filled_by(text.size, at => {
    is_before_digit = text.get(at + 1) is some(next) and next.is_digit()
    match text[at] {
      '.' if is_before_digit => ','
      ',' if is_before_digit => '.'
      else => text[at]
    }
  })

  swapped.utf8_lossy()
}

// Puts a space for each group mark that's between digits.
pub fn with_spaced_groups(text: Str, notation: Notation) -> Text {
  var bytes = copy text.bytes
  for at in 1..bytes.size - 1 {
    is_in_number = bytes[at - 1].is_digit() and bytes[at + 1].is_digit()
    if is_in_number and bytes[at] == notation.group_mark { bytes[at] = ' ' }
  }

  bytes.utf8_lossy()
}

fn Printer.amount(self, cents: Int) -> Text {
  digits = in_notation(decimal(cents, (cents.abs() / 100).with_commas()), @notation)
  match (@style.negative, cents < 0) {
    (:leading, true) => "-{digits}"
    (:leading, false) => digits
    (:trailing, true) => "{digits}-"
    (:brackets, true) => "({digits})"
    (:trailing | :brackets, false) => "{digits} "
    (:credit, true) => "{digits} CR"
    (:credit, false) => "{digits}   "
  }
}

fn Printer.amounts(self, sums: Sums) -> List<Text> { sums.map(cents => @amount(cents)) }

fn Printer.keys(self, date: Str, voucher: Str) -> List<Text> {
  if @style.has_date_first { [date, voucher] } else { [voucher, date] }
}

fn Printer.row(self, date: Str, voucher: Str, description: Str, amounts: [Text]) -> Text {
  cells =
    @keys(date.pad_end(8), voucher.pad_end(7)) + [description.pad_end(@style.description_width)]
  (cells + amounts.map(text => text.pad_start(amount_width))).join(" ".repeat(@style.gutter))
}

// A page may break before any line, even inside an entry.
fn Printer.body_line(edit self, role: Str, text: Str) {
  @make_room()
  @line(role, text)
}

fn Printer.make_room(edit self) {
  has_printed_amounts = @report_sums != [0, 0]
  is_stranded = @style.strands_names and @out.roles.last_items(2) == ["blank", "section"]
  if (@body_lines >= @style.page_length or is_stranded) and has_printed_amounts { @break_page() }
  @body_lines += 1
}

fn Printer.break_page(edit self) {
  if @style.has_page_totals {
    @line("page_total", @row("", "", "Page total", @amounts(@page_sums)))
  }

  @print_carry(@style.carry)
  @end_page()
  if @style.has_form_feeds { @out.text.add("\u{c}") }
  @start_page()
  ending = pick(edit @rng, endings)
  for line in copy @sections.last_items(@style.repeated_sections) {
    @line("section", "{line}{ending}")
  }

  @print_carry(@style.carry)
}

fn Printer.print_balance(edit self) {
  if not @style.has_balances { return }
  @make_room()
  @print_carry(:section)
}

fn Printer.print_carry(edit self, carry: Carry) {
  is_in_account = @sections.size == @style.outline.size
  if carry is :nothing or (carry is :section and not is_in_account) { return }
  label = @carry_label()
  is_wrong = @rng.chance(@chance_of_misprint)
  sums = if carry is :section { @account_sums } else { @report_sums }
  amounts = @amounts(if is_wrong { [impossible_sum; 2] } else { sums })
  @line("carried", match carry {
    :report => @row("", "", "", amounts).replace_first(" ".repeat(label.size), label)
    :dated => @row("31/03/94", "", label, amounts)
    else => @row("", "", label, amounts)
  })

  if is_wrong { @out.wrong_lines.grow_by(amounts.size, @out.roles.size) }
}

fn Printer.carry_label(edit self) -> Text {
  var label = ""
  for choices in pick(edit @rng, carry_wordings) {
    for word in pick(edit @rng, choices.split('|').list()).words() {
      if label != "" { label.add(pick(edit @rng, [" ", " ", "-", ".", ". "])) }
      label.add(word)
    }
  }

  if @rng.chance(0.5) { label = label.upper_ascii() }
  decorated = pick(edit @rng, around_labels).replace("@", label)
  if decorated.size <= @style.description_width { decorated } else { label }
}

fn Printer.start_page(edit self) {
  (@page, @body_lines, @page_sums, @margin) = (@page + 1, 0, [0, 0], @rng.below(4))
  @line("heading", @row("31.03.94", "", "FJELLVANN KRAFT", ["", "PAGE {"{@page}".pad_start(4)}"]))
  if @style.heading_figure != "" {
    @line("heading", "North region      All stations")
    @line("heading", in_notation(@style.heading_figure, @notation))
  }

  @line("heading", "OPERATING LEDGER")
  @line("blank", "")
  titles = @row("DATE", "OUR REF", "DESCRIPTION", ["DEBIT", "CREDIT"])
  @line("heading", titles)
  stroke = "-".repeat(amount_width)
  match @style.underline {
    :none_at_all => {}
    :solid => @line("rule", "=".repeat(titles.size))
    :strokes => @line("rule", @row("--------", "-------", "-".repeat(@style.description_width), [
      stroke,
      stroke,
    ]))
  }
}

fn Printer.end_page(edit self) {
  // Once the footer has been seen, a full page may leave no blank line above it.
  is_full = @page > 2 and @rng.chance(0.3)
  for text in copy @style.footer {
    if text == "" and is_full { continue }
    role = if text == "" { "blank" } else if text[0] is '-' | '=' { "rule" } else { "note" }
    @line(role, text.replace("#", "{@rng.below(100)}"))
  }

  if @style.has_loose_feet and @style.footer.is_empty() and @rng.chance(0.7) {
    @line("note", " ".repeat(@rng.below(80)) + pick(edit @rng, loose_feet).replace("#", "{@page}"))
  }
}

fn Printer.line(edit self, role: Str, text: Str) {
  @out.text.add("{" ".repeat(@margin)}{text.trim_end()}{@style.line_ending}")
  @out.roles.push(role)
  if role is "total" | "page_total" { @out.lines_with_amounts.push(@out.roles.size) }
}

const scraps: List<Text> = [
  " ",
  "   ",
  "                ",
  "\n",
  "\n\n",
  "\u{c}",
  "\t",
  "\r",
  "é",
  "-",
  "  -  ",
  "*",
  ":",
  "7",
  "1.50",
  "1,50",
  "  2,000.00",
  "  2.000,00",
  "  12 450.00",
  " 250 ",
  "x",
  "Total ",
  "c/f ",
  "Prior bal ",
  "BAL.FWD",
  " on 1 May ",
  "to next page",
  "Page 2",
  "\n                         Continued on next page\n",
  " (continued)",
  "\n-----\n",
  "End",
  "01/02/94  ",
]

// Damages the sample, or else a random report.
pub fn damaged_report(seed: u32, notation: Notation, is_sample: Bool) -> List<u8> {
  damaged(
    if is_sample { in_notation(sample.ledger, notation) } else { print(seed, notation).text },
    seed,
  )
}

// Overwrites, inserts and deletes text, and moves lines around.
pub fn damaged(text: [u8], seed: u32) -> List<u8> {
  var rng = random.stream(seed, 1), bytes = copy text
  for _ in 0..rng.between(1, 25) {
    at = rng.below(bytes.size)
    scrap = scraps[rng.below(scraps.size)].bytes
    var lines = bytes.split_inclusive('\n').map(line => copy line)
    line = rng.below(lines.size)
    other = rng.below(lines.size)
    match rng.below(7) {
      0 => bytes = concat([bytes[..at], scrap, bytes[at..]])
      1 => bytes = concat([bytes[..at], scrap, bytes[min(at + scrap.size, bytes.size)..]])
      2 => bytes = concat([bytes[..at], bytes[min(at + rng.below(20), bytes.size - 1)..]])
      3 => for blanked in at..min(at + rng.below(40), bytes.size) {
        if bytes[blanked] > ' ' { bytes[blanked] = ' ' }
      }
      4 => bytes[at] = u8(rng.below(256))
      5 => bytes = concat([lines[..line].join([]), lines[other], lines[line..].join([])])
      else => {
        lines.swap(line, other)
        bytes = lines.join([])
      }
    }
  }

  bytes
}
