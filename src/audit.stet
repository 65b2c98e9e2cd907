// Checks a report's totals as its batches go by, and words each problem for the reader.

import ./amount { Amount }
import ./books { Books, Check, Total }
import ./journal { Journal, Printed }
import ./layout { Layout }
import ./records { Group }
import ./scope { Disagreement }

pub type Audit {
  titles: List<Text>,
  is_summed: List<Bool>,
  has_had_total: List<Bool>,         // whether a subtotal has printed an amount in each column
  page: Int = 0,                     // counted from 1, without the blank ones
  pub readonly first_line: Int = 1,  // of the next batch, as an editor counts them
  pub readonly books: Books,
  pub readonly total_count: Int = 0,
  pub readonly problems: List<Text> = [],
}

// No column has this title.
pub data UnknownTitle { title: Text }

// Totals aren't checked in the unsummed columns.
pub fn Audit.new(layout: Layout, unsummed: [Text]) -> Audit {
  var is_summed = copy layout.holds_amounts
  for name in unsummed {
    if not layout.titles.any(title => title.name.equals_no_case_ascii(name)) {
      fail UnknownTitle { title: name }
    }

    for column, title in layout.titles {
      if title.name.equals_no_case_ascii(name) { is_summed[column] = false }
    }
  }

  titles = layout.titles.map(title => title.name)
  Audit { titles, is_summed, has_had_total: titles.map(_ => false), books: Books.new(titles.size) }
}

// Takes in the next batch, and returns the pages and sections of its records.
pub fn Audit.follow(edit self, journal: Journal) -> List<Group> {
  var groups = List<Group>(), amounts = List<Amount?>()
  groups.reserve(journal.events.size / 2)
  for event in journal.events {
    match event {
      :page => {
        @page += 1
        @books.start_page()
      }
      :entries(entries) => {
        @books.add_entries(entries, @first_line)
        groups.push(Group {
          count: entries.entry_count,
          page: @page,
          section: @books.section_path(),
        })
      }
      :section(line, indent) => @books.start_section(line, indent)
      :total(printed) => @check(printed, edit amounts)
      :problem(line, problem) => @report(line, problem)
    }
  }

  @first_line += journal.line_count
  groups
}

// A report that was cut short ends with entries that have no total.
pub fn Audit.finish(edit self) {
  first = @books.unchecked.first() else return
  count = @books.unchecked.sum(run => run.count)
  @problems.push("no total covers {entries(count, first.first_line)}")
}

// amounts is only there to be used again.
fn Audit.check(edit self, printed: Printed, edit amounts: List<Amount?>) {
  amounts.clear()
  for column, figure in printed.figures {
    amounts.push(if @is_summed[column] and figure is :amount(amount) { amount } else { none })
  }

  if printed.role is :total { @fill_in_zeros(printed, edit amounts) }
  total = Total { label: printed.label, amounts }
  check = match printed.role {
    :carried => @books.check_carried(total)
    :page_total => @books.check_page_total(total)
    else => @books.check_total(total)
  }

  @total_count += 1
  for each in check.disagreements {
    name = if printed.label.is_empty() { "total" } else { printed.label }
    @report(printed.line, "{name}: {@titles[each.column]} {explain(each, check)}")
  }
}

// Zeros are often left blank. But a column that never has a total, such as a rate, has no sum.
fn Audit.fill_in_zeros(edit self, subtotal: Printed, edit amounts: [Amount?]) {
  is_all_blank = subtotal.figures.all(figure => figure is :absent)
  for column, figure in subtotal.figures {
    if figure is not :absent { @has_had_total[column] = true }
    if figure is :absent and @is_summed[column] and (is_all_blank or @has_had_total[column]) {
      amounts[column] = Amount { units: 0, places: 0 }
    }
  }
}

fn explain(disagreement: Disagreement, check: Check) -> Text {
  places = disagreement.printed.places
  printed = amount.sum_text(disagreement.printed.billionths(), places)
  first_line = check.first_line else return "is printed as {printed}, but has no entries"
  recovered = amount.sum_text(disagreement.recovered, places)
  difference = amount.sum_text(disagreement.difference(), places)
  "is printed as {printed}, but the sum of {entries(check.entry_count, first_line)} is {recovered}"
    + " (difference {difference})"
}

fn entries(count: Int, first_line: Int) -> Text {
  if count == 1 {
    "the entry on line {first_line}"
  } else {
    "{count} entries from line {first_line} on"
  }
}

fn Audit.report(edit self, line: Int, problem: Str) {
  @problems.push("page {@page}, line {@first_line + line}: {problem}")
}
