// Checks a report's totals as its lines go by, and words each problem for the reader.

import ./amount { Amount }
import ./books { Books, Check, Total }
import ./columns { Cell }
import ./layout { Layout }
import ./page { Line, Page }
import ./report { Place }
import ./scope { Disagreement }
import ./titles

// A line of the report's table.
pub data Printed { page: read Page, line: Line, cells: [Cell], place: Place }

pub type Audit {
  layout: read Layout,
  is_summed: List<Bool>,
  has_had_total: List<Bool>,  // whether a subtotal has printed an amount in each column
  pub readonly books: Books,
  pub readonly total_count: Int = 0,
  pub readonly problems: List<Text> = [],
}

// No column has this title.
pub data UnknownTitle { title: Text }

// Totals aren't checked in the unsummed columns.
pub fn Audit.new(layout: Layout, unsummed: [Text]) -> Audit {
  var is_summed = copy layout.holds_amounts
  for name in unsummed {
    if not layout.titles.any(title => title.name.equals_no_case_ascii(name)) {
      fail UnknownTitle { title: name }
    }

    for column, title in layout.titles {
      if title.name.equals_no_case_ascii(name) { is_summed[column] = false }
    }
  }

  count = layout.titles.size
  Audit { layout, is_summed, has_had_total: List.filled(count, false), books: Books.new(count) }
}

pub fn Audit.start_page(edit self) { @books.start_page() }

pub fn Audit.start_section(edit self, line: Str, indent: Int) { @books.start_section(line, indent) }

// Takes in one line of an entry.
pub fn Audit.add_line(edit self, printed: Printed, is_first: Bool) {
  if is_first { @books.start_entry(printed.place.line) }
  for column, cell in printed.cells {
    match cell.figure {
      :amount(amount) => @books.add(column, amount)
      :garbled => @report_garbled(printed, column)
      :absent => {}
    }
  }
}

pub fn Audit.check_total(edit self, printed: Printed) {
  var total = @read_total(printed)

  // Zeros are often left blank. But a column that never has a total, such as a rate, has no sum.
  is_all_blank = printed.cells.all(cell => cell.figure is :absent)
  for column, cell in printed.cells {
    if cell.figure is not :absent { @has_had_total[column] = true }
    if cell.figure is :absent and @is_summed[column] and (is_all_blank or @has_had_total[column]) {
      total.amounts[column] = Amount { units: 0, places: 0 }
    }
  }

  check = @books.check_total(total)
  @report_check(printed.place, total.label, check)
}

pub fn Audit.check_page_total(edit self, printed: Printed) {
  total = @read_total(printed)
  check = @books.check_page_total(total)
  @report_check(printed.place, total.label, check)
}

pub fn Audit.check_carried(edit self, printed: Printed) {
  total = @read_total(printed)
  @report_check(printed.place, total.label, @books.check_carried(total))
}

pub fn Audit.report_unknown(edit self, page: Page, line: Line, place: Place) {
  @report(place, "can't tell what this line is: {page.text(line.span())}")
}

// A report that was cut short ends with entries that have no total.
pub fn Audit.finish(edit self) {
  first = @books.unchecked_lines.first() else return
  count = @books.unchecked_lines.size
  @problems.push("no total covers {entries(count, first)}")
}

// Reports the figures that can't be checked.
fn Audit.read_total(edit self, printed: Printed) -> Total {
  page = printed.page
  for figure in titles.figures(page, printed.line, @layout.notation) {
    is_misplaced = any column in 0..printed.cells.size {
      text = printed.cells[column].text
      @is_text(column) and text.start <= figure.start < text.end
    }

    if is_misplaced {
      @report(printed.place, "{page.text(figure)} isn't under a column of amounts")
    }
  }

  var amounts = List<Amount?>(), words = List<Text>()
  for column, cell in printed.cells {
    if not cell.text.is_empty() { words.push(page.text(cell.text)) }
    if cell.figure is :garbled { @report_garbled(printed, column) }
    amounts.push(if @is_summed[column] and cell.figure is :amount(amount) { amount } else { none })
  }

  Total { label: words.join(" "), amounts }
}

fn Audit.is_text(self, column: Size) -> Bool { not @layout.holds_amounts[column] }

fn Audit.report_check(edit self, place: Place, label: Str, check: Check) {
  @total_count += 1
  for each in check.disagreements {
    name = if label.is_empty() { "total" } else { label }
    @report(place, "{name}: {@layout.titles[each.column].name} {explain(each, check)}")
  }
}

fn explain(disagreement: Disagreement, check: Check) -> Text {
  places = disagreement.printed.places
  printed = amount.sum_text(disagreement.printed.billionths(), places)
  first_line = check.first_line else return "is printed as {printed}, but has no entries"
  recovered = amount.sum_text(disagreement.recovered, places)
  difference = amount.sum_text(disagreement.difference(), places)
  "is printed as {printed}, but the sum of {entries(check.entry_count, first_line)} is {recovered}"
    + " (difference {difference})"
}

fn entries(count: Int, first_line: Int) -> Text {
  if count == 1 {
    "the entry on line {first_line}"
  } else {
    "{count} entries from line {first_line} on"
  }
}

fn Audit.report_garbled(edit self, printed: Printed, column: Size) {
  text = printed.page.text(printed.cells[column].printed)
  @report(printed.place, "{@layout.titles[column].name} can't be read as an amount: {text}")
}

fn Audit.report(edit self, place: Place, problem: Str) {
  @problems.push("page {place.page}, line {place.line}: {problem}")
}
