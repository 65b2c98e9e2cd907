// The plain version of the records and the problems, which goes through the lines one at a time.

import ./plain_accounts { Options }
import ./plain_books { Account, Books, Carried, Posting, Subtotal }
import ./plain_layout { Columns, Table, is_nothing }
import ./plain_roles
import ./plain_text { Line, Run, figures, has_digit, has_point, indent, is_amount, single_spaced }
import ./plain_text as plain

// Neither the records nor the accounts have a header.
pub data Recovered { csv: Text, accounts: Text, total_count: Int, problems: List<Text> }

// Either part may be empty, and the figure may not be an amount. is_printed says whether there's
// anything in an amount's place.
data Cell { text: Run, figure: Run, is_printed: Bool = false }

data Balance { value: i128, places: Int, recovered: i128 }

data Clerk {
  table: Table,
  titles: List<Text>,
  options: Options?,
  is_totaled: List<Bool>,
  books: Books = Books {},
  page: Int = 0,
  // the last line of an entry with figures, unless a total came after it
  last_amounts: Int? = none,
  records: List<List<Text>> = [],
  left_out: List<(Int, Int)> = [],          // the index of a record, and a column
  differences: List<(Account, i128)> = [],  // of each running balance
  total_count: Int = 0,
  problems: List<Text> = [],
}

// Takes the columns' names, to word the problems with.
pub fn recover(
  report: [u8],
  point: u8,
  titles: [Text],
  unsummed: [Text],
  options: Options?,
  fill: [Text],
) -> Recovered? {
  pages = plain.pages(report)
  is_unsummed = titles.map(title => unsummed.any(name => name.lower_ascii() == title.lower_ascii()))
  table = Table { ..(try plain_layout.find_table(pages, point)).table, is_unsummed }
  var roles = (try plain_roles.fine_roles(report, point, is_unsummed)).reversed()
  var clerk = Clerk { table, titles, options, is_totaled: titles.map(_ => false) }

  clerk.look_ahead(pages, roles.reversed())
  for page in pages {
    if page.any(line => line.text != "") { clerk.page += 1 }
    clerk.books.page_top = clerk.books.postings.size
    columns = table.columns(page)
    var is_under_entry = false
    for at, line in page {
      role = try roles.pop()
      clerk.read(line, role, columns, is_under_entry)
      if not plain.is_page_foot(page, at) { is_under_entry = role is "detail" | "wrapped" }
    }
  }

  unchecked = clerk.books.postings.filter(each => each.is_first and not each.is_checked)
  if unchecked.size > 0 {
    clerk.problems.push("no total covers {entries(unchecked.map(each => each.line))}")
  } else if clerk.last_amounts is some(line) {
    clerk.problems.push("no total covers the amounts on line {line}")
  }

  clerk.fill(fill.map(name => name.lower_ascii()))
  Recovered {
    csv: csv_of(clerk.records),
    accounts: csv_of(clerk.account_rows()),
    total_count: clerk.total_count,
    problems: clerk.problems,
  }
}

// Takes titles in lower case.
fn Clerk.fill(edit self, names: [Text]) {
  printed = copy @records
  named = List<Size>
    .filled_by(@titles.size, column => column)
    .filter(column => names.has(@titles[column].lower_ascii()))
  for at in 1..printed.size {
    if printed[at][2] != printed[at - 1][2] { continue }
    for column in named {
      is_blank_so_far = named.all(other => {
        other > column or (printed[at][3 + other] == "" and not @left_out.has((at, other)))
      })

      if is_blank_so_far { @records[at][3 + column] = @records[at - 1][3 + column] }
    }
  }
}

fn csv_of(rows: [List<Text>]) -> Text {
  rows.map(row => row.map(field => quoted(field)).join(",") + "\n").join("")
}

fn Clerk.account_rows(self) -> List<List<Text>> {
  options = @options else return []
  plain_accounts.accounts_of(@books.postings).map(account => {
    [account.name] + options.sums(@books.postings, account).map(sum => decimal(sum, 2))
  })
}

// Notes the columns in which the first 100 pages have subtotals.
fn Clerk.look_ahead(edit self, pages: [List<Line>], roles: [Text]) {
  var number = 0, done = 0
  for page in pages {
    if page.any(line => line.text != "") { number += 1 }
    if number > 100 { return }
    columns = @table.columns(page)
    for at, line in page {
      if roles[done + at] != "total" { continue }
      cells = @cells(line, columns)
      if plain.is_grand_total(label_of(line, cells)) { continue }
      for column, cell in cells {
        if cell.figure.text != "" { @is_totaled[column] = true }
      }
    }

    done += page.size
  }
}

fn Clerk.cells(self, line: Line, columns: Columns) -> List<Cell> {
  runs = columns.cells(line.text, @table.holds_amounts)
  var cells = List.filled_by(runs.size, column => split(runs[column], @table.holds_amounts[column]))
  for column in 1..cells.size {
    (before, own) = (copy cells[column - 1].text, runs[column])
    is_run_on = before.text != ""
      and before.start + before.text.size + 1 == own.start
      and not own.text.contains("  ")
      and own.start + own.text.size != columns.titles[column].end
    if own.text != "" and not is_run_on { cells[column].is_printed = true }
  }

  cells
}

fn label_of(line: Line, cells: [Cell]) -> Text {
  single_spaced(cells.map(cell => line.real_text(cell.text)).join(" "))
}

fn quoted(field: Str) -> Text {
  if field.has(',') or field.has('"') { "\"{field.replace("\"", "\"\"")}\"" } else { field }
}

fn Clerk.read(edit self, line: Line, role: Str, columns: Columns, is_under_entry: Bool) {
  cells = @cells(line, columns)
  is_only_text = cells.all(cell => cell.figure.text == "")
  if role == "wrapped" and is_only_text and not is_under_entry and @books.has_new_section() {
    @report(line, "this text was added to the last entry, which is in another section")
  }

  match role {
    "detail" | "wrapped" => @add_to_record(line, cells, role == "detail")
    "section" =>
      @books.open(line.real, indent(line.text) - columns.titles[0].start, line.number, @page)
    "total" | "page_total" | "carried" => @check(line, cells, role, columns)
    "stray_total" => if @report_unchecked(line, cells, columns) == 0 {
      @read(line, "unknown", columns, is_under_entry)
    }
    "unknown" => @report(line, "can't tell what this line is: {line.real}")
    else => {}
  }
}

fn part(run: Run, start: Int, end: Int) -> Run {
  text = run.text[start..end]
  Run { start: run.start + start + indent(text), end: run.start + end, text: text.trim() }
}

fn split(run: Run, holds_amounts: Bool) -> Cell {
  last_word = plain.words(run.text).last_where(word => {
    plain.letters(word.text) > 0
      and not has_digit(word.text)
      and not ["CR", "DR"].has(word.text.upper_ascii())
  })

  var end = last_word?.end else 0
  if has_point(run.text[..end]) { end = 0 }
  rest = run.text[end..]
  if not holds_amounts or (indent(rest) == 1 and not has_point(rest)) { end = run.text.size }
  figure = part(run, end, run.text.size)
  Cell {
    text: part(run, 0, end),
    figure: if is_nothing(figure.text) { part(run, 0, 0) } else { figure },
    is_printed: figure.text != "",
  }
}

fn Clerk.add_to_record(edit self, line: Line, cells: [Cell], is_first: Bool) {
  if is_first {
    @records.push(["{@page}", "{line.number}", @books.path()] + cells.map(_ => ""))
  }

  var record = @records.pop() else panic("a wrapped line has an entry")
  edit fields = record[3..]
  for column, cell in cells {
    if cell.text.text != "" {
      edit field = fields[if @table.holds_amounts[column] { @table.description } else { column }]
      field = "{field} {line.real_text(cell.text)}".trim_start()
    }

    figure = cell.figure.text
    if @is_amount(figure) {
      is_code = figure.bytes.all(byte => byte.is_digit())
      fields[column].add(if is_code { figure } else { decimal(@value(figure), @places(figure)) })
    } else if cell.is_printed {
      @left_out.push((@records.size, column))
    }
  }

  @records.push(record)
  has_figures = cells.any(cell => cell.figure.text != "")
  if has_figures { @last_amounts = line.number }
  if is_first or has_figures { @books.forget_totals() }
  if not is_first and has_figures and @books.has_new_section() {
    @report(line, "these amounts were added to the last entry, which is in another section")
  }

  own = @books.postings.last_where(each => each.is_first and not is_first)
  account = own?.account else @books.account_here()
  @books.post(Posting { line: line.number, is_first, amounts: @amounts(cells), account })
  @check_running(line, cells.map(cell => cell.figure.text), account)
  @report_garbled(line, cells)
}

fn Clerk.check_running(edit self, line: Line, printed: [Text], account: Account) {
  options = @options else return
  column = options.balance else return
  if not @is_amount(printed[column]) { return }
  recovered = options.sums(@books.postings, account)[3]
  difference = @value(printed[column]) - recovered
  if @differences.last_where(each => each.0 == account)?.1 != difference {
    @check_balance(line, "entry", @balance([column], printed, recovered))
  }

  @differences.push((account, difference))
}

fn Clerk.amounts(self, cells: [Cell]) -> List<i128> {
  cells.map(cell => if @is_amount(cell.figure.text) { @value(cell.figure.text) } else { 0 })
}

fn Clerk.is_opening(self, line: Line, cells: [Cell]) -> Bool {
  description = cells[@table.description].text
  is_run_on = description.text != ""
    and line.text[..description.start].words().last() is some(before)
    and plain.is_ink(line.text, description.start - 2)
    and not has_digit(before)
  is_brought = @books.last_carried?.0 == @page - 1
  plain_accounts.says_opening(label_of(line, cells), if is_run_on { "" } else { description.text })
    and not @books.postings.any(each => each.account == @books.account_here())
    and not is_brought
}

// Takes the columns that it's printed in.
fn Clerk.balance(self, columns: [Size], printed: [Text], recovered: i128) -> Balance? {
  figures = columns.map(column => printed[column])
  if figures.any(figure => figure != "" and not @is_amount(figure)) { return none }
  value = @value(figures[0]) - figures[1..].sum(figure => @value(figure))
  Balance { value, places: try figures.map(figure => @places(figure)).max(), recovered }
}

fn Clerk.report_unchecked(edit self, line: Line, cells: [Cell], columns: Columns) -> Int {
  amounts = cells
    .map(cell => Run { ..cell.figure, end: cell.figure.start + cell.figure.text.size })
    .filter(figure => @is_amount(figure.text))
  found = @table.text_figures(line.text, columns, amounts)
  for (column, word) in found {
    @report(
      line,
      "{@titles[column]} can't be checked: {line.real_text(word)} isn't under a column of amounts",
    )
  }

  found.size
}

fn Clerk.report_misplaced(edit self, line: Line, cells: [Cell], columns: Columns) {
  for figure in figures(line.text, @table.point) {
    is_on_right = plain.words(line.text[..figure.end]).any(word => {
      word.start >= figure.start
        and has_point(word.text)
        and @table.text_column(word, columns) is not none
    })

    is_misplaced = any column in 0..cells.size {
      text = cells[column].text
      not @table.holds_amounts[column] and text.start <= figure.start < text.start + text.text.size
    }

    is_two_numbers = cells.any(cell => {
      has_point(cell.figure.text)
        and cell.figure.start + cell.figure.text.size == figure.end
        and has_digit(figure.text.strip_suffix(cell.figure.text) else "")
    })

    if is_misplaced and not is_two_numbers and not is_on_right {
      @report(line, "{figure.text} isn't under a column of amounts")
    }
  }
}

fn Clerk.check(edit self, line: Line, cells: [Cell], role: Str, columns: Columns) {
  @report_misplaced(line, cells, columns)
  _ = @report_unchecked(line, cells, columns)
  @report_garbled(line, cells)
  printed = cells.map(cell => cell.figure.text)
  if role == "carried" and @options is some(options) and @is_opening(line, cells) {
    opening = @balance(options.balance_columns(printed), printed, 0)?.value else 0
    (amounts, account) = (@amounts(cells), @books.account_here())
    @books.post(Posting { line: line.number, is_first: false, amounts, account, opening })
    @books.forget_totals()
    return
  }

  @total_count += 1
  label = label_of(line, cells)
  match role {
    "total" => @check_subtotal(line, label, printed)
    "page_total" => @settle(line, label, printed, @books.page_top)
    else => @check_carried(line, label, printed)
  }
}

fn Clerk.check_subtotal(edit self, line: Line, label: Str, printed: [Text]) {
  figures_or_zeros = @with_zeros(printed)
  start = @books.close(label)
  @books.forget_totals()
  @books.subtotal = Subtotal { start, printed }
  @settle(line, label, figures_or_zeros, start)
  if @options is some(options) and options.balance is some(column) and printed[column] != "" {
    recovered = options.balance_from(@books.postings, start)
    @check_balance(line, label, @balance([column], printed, recovered))
  }
}

// Notes which columns a subtotal prints, and returns its figures with the blanks that are zeros.
fn Clerk.with_zeros(edit self, printed: [Text]) -> List<Text> {
  is_all_blank = printed.all(figure => figure == "")
  var filled = copy printed
  for column, edit figure in filled {
    if figure != "" {
      @is_totaled[column] = true
    } else if @table.holds_amounts[column]
        and @options?.balance != column
        and (is_all_blank or @is_totaled[column]) {
      figure = "0"
    }
  }

  filled
}

// Checks a total that accounts for the postings from start on.
fn Clerk.settle(edit self, line: Line, label: Str, printed: [Text], start: Int) {
  @last_amounts = none
  for edit posting in @books.postings[start..] { posting.is_checked = true }
  @report_differences(line, label, printed, @checked_columns(printed), start)
}

fn Clerk.check_carried(edit self, line: Line, label: Str, printed: [Text]) {
  is_closing = plain_accounts.says_closing(label)
  var checked = @checked_columns(printed), balance: Balance? = none
  if @options is some(options) {
    balance = if is_closing {
      @closing_balance(options, printed, edit checked)
    } else {
      @carried_balance(options, label, printed, edit checked)
    }
  }

  start = @nearest(label, printed, checked).0
  amounts = checked.map(column => (Int(column), @value(printed[column])))
  is_right =
    @books.adds_up_to(start, amounts) and (balance is not some(own) or own.value == own.recovered)
  @books.carried.push(Carried { page: @page, amounts, is_right, is_balance: balance is not none })
  @books.last_carried = (@page, is_closing)
  @report_differences(line, label, printed, checked, start)
  @check_balance(line, label, balance)
}

fn Clerk.checked_columns(self, printed: [Text]) -> List<Size> {
  List<Size>.filled_by(printed.size, column => column).filter(column => {
    @is_amount(printed[column]) and not @table.is_unsummed[column] and @options?.balance != column
  })
}

fn Clerk.report_differences(
  edit self,
  line: Line,
  label: Str,
  printed: [Text],
  checked: [Size],
  start: Int,
) {
  for column in checked {
    if @difference(printed[column], start, column) is some(problem) {
      @report(line, "{if label == "" { "total" } else { label }}: {@titles[column]} {problem}")
    }
  }
}

// Returns the balance that a carried total is taken to have, and leaves the other columns checked.
fn Clerk.carried_balance(
  self,
  options: Options,
  label: Str,
  printed: [Text],
  edit checked: List<Size>,
) -> Balance? {
  columns = options.balance_columns(printed)
  recovered = options.balance_from(@books.postings, plain_accounts.latest(@books.postings))
  balance = try @balance(columns, printed, recovered)
  if columns != options.sides() { return balance }
  if columns.all(column => printed[column] == "") { return none }

  rest = checked.filter(column => not columns.has(column) and not @is_repeated(printed, column))
  before = if @books.named_by_carried(label) is none { @carried_before() } else { [] }
  may_be_balance = before.is_empty() or before.any(each => each.is_balance)
  must_be_balance = before.size > 0 and before.all(each => each.is_balance and each.amounts == [])
  is_nearer = (balance.value - recovered).abs() + @nearest(label, printed, rest).1
    < @nearest(label, printed, checked).1
  if must_be_balance or (may_be_balance and is_nearer) {
    checked = rest
    return balance
  }

  if balance.value == recovered { balance } else { none }
}

// The same for a closing line.
fn Clerk.closing_balance(
  edit self,
  options: Options,
  printed: [Text],
  edit checked: List<Size>,
) -> Balance? {
  start = @books.subtotal?.start else plain_accounts.latest(@books.postings)
  accounts = plain_accounts.accounts_from(@books.postings, start)
  for edit posting in @books.postings {
    if accounts.has(posting.account) { posting.is_checked = true }
  }

  @last_amounts = none
  recovered = options.balance_from(@books.postings, start)
  balance = @balance(options.balance_columns(printed), printed, recovered)
  net = @balance(options.sides(), printed, recovered)
  if net?.value == recovered or net?.value == balance?.value {
    checked.retain(column => not options.sides().has(column))
  }

  checked.retain(column => not @is_repeated(printed, column))
  balance
}

fn Clerk.is_repeated(self, printed: [Text], column: Size) -> Bool {
  (own, earlier) = (printed[column], (@books.subtotal else return false).printed[column])
  @is_amount(earlier) and (@value(own), @places(own)) == (@value(earlier), @places(earlier))
}

// Returns where the nearest running total starts, and how far a carried total is from it.
fn Clerk.nearest(self, label: Str, printed: [Text], checked: [Size]) -> (Int, i128) {
  before = @carried_before().filter(each => not each.is_balance or each.amounts != [])
  starts = @books.running_totals(label, start => {
    before.is_empty() or before.any(each => @books.adds_up_to(start, each.amounts))
  })

  distances = starts.map(start => {
    (start, checked.sum(column => (@value(printed[column]) - @books.sum(start, column)).abs()))
  })

  distances.min_by(each => each.1) else panic("there are running totals")
}

// Returns the carried totals that the next has to go on from, if there are any.
fn Clerk.carried_before(self) -> List<Carried> {
  before = @books.carried.filter(each => each.page == @page - 1)
  is_first = not @books.carried.any(each => each.page == @page)
  if is_first and before.all(each => each.is_right) { before } else { [] }
}

fn Clerk.check_balance(edit self, line: Line, label: Str, balance: Balance?) {
  Balance { value, places, recovered } = balance else return
  if value == recovered { return }
  @report(
    line,
    "{if label == "" { "total" } else { label }}: the balance is printed as {decimal(value, places)},"
      + " but comes to {decimal(recovered, places)} (difference {decimal(value - recovered, places)})",
  )
}

fn Clerk.difference(self, figure: Str, start: Int, column: Int) -> Text? {
  (total, sum, lines) = (@value(figure), @books.sum(start, column), @books.entry_lines(start))
  if total == sum { return none }
  printed = "is printed as {decimal(total, @places(figure))}"
  openings = @books.postings[start..].count(each => each.opening is not none)
  opening_lines = "{openings} opening line{if openings == 1 { "" } else { "s" }}"
  covered = match (openings, lines.size) {
    (0, 0) => return "{printed}, but has no entries"
    (0, _) => entries(lines)
    (_, 0) => opening_lines
    else => "{opening_lines} and {entries(lines)}"
  }

  "{printed}, but the sum of {covered} is {decimal(sum, @places(figure))}"
    + " (difference {decimal(total - sum, @places(figure))})"
}

fn entries(lines: [Int]) -> Text {
  if lines.size == 1 { return "the entry on line {lines[0]}" }
  "{lines.size} entries from line {lines[0]} on"
}

fn Clerk.report_garbled(edit self, line: Line, cells: [Cell]) {
  for column, cell in cells {
    if cell.figure.text == "" or @is_amount(cell.figure.text) { continue }
    figure = single_spaced(line.real_text(cell.figure))
    @report(line, "{@titles[column]} can't be read as an amount: {figure}")
  }
}

fn Clerk.report(edit self, line: Line, problem: Str) {
  @problems.push("page {@page}, line {line.number}: {problem}")
}

fn Clerk.is_amount(self, cell: Str) -> Bool { is_amount(cell, @table.point) }

fn Clerk.places(self, amount: Str) -> Int {
  (amount.bytes.cut(@table.point).1 else []).count(byte => byte.is_digit())
}

// In billionths.
fn Clerk.value(self, amount: Str) -> i128 {
  var units: i128 = 0
  for byte in amount.bytes {
    if byte.is_digit() { units = 10 * units + Int(byte - '0') }
  }

  is_negative = amount.bytes.any(byte => "-(Cc".has(byte))
  units * 10.pow(9 - @places(amount)) * if is_negative { -1 } else { 1 }
}

fn decimal(billionths: i128, min_places: Int) -> Text {
  digits = "{billionths.abs()}".pad_start(10, '0')
  var fraction = digits.last_bytes(9)
  while fraction.size > min_places and fraction.ends_with("0") {
    fraction = fraction[..fraction.size - 1]
  }

  "{if billionths < 0 { "-" } else { "" }}{digits[..digits.size - 9]}.{fraction}".trim_suffix(".")
}
