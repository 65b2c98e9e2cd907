// Collects what the program writes for a report.

import csv as csv_format
import ./accounts
import ./amount { Notation }
import ./audit { Summary }
import ./balances { BalanceColumns }
import ./fill { Filler }
import ./layout { Layout }
import ./listing
import ./plain_accounts { Options }
import ./plain_records
import ./plain_roles
import ./recovery
import ./report { Report }
import ./survey { NoTable }

locked type Pieces { bytes: List<u8> = [] }
locked port Output = Pieces { add, all }

fn Pieces.add(edit self, piece: [u8]) { @bytes.extend(piece) }
fn Pieces.all(self) -> Text { copy @bytes.utf8() else panic("the output is UTF-8") }

pub const batch_sizes = [1, 700, 3000, 100_000]

pub fn batch_size_for(seed: u32) -> Size { batch_sizes[seed % 4] }

// The batches are small, so that a small report has several.
pub fn open(
  text: [u8],
  notation: Notation = :decimal_point,
  batch_size: Size = 2000,
  unsummed: [Text] = [],
) -> Report {
  Report.open(:memory(copy text), notation, unsummed, batch_size)
}

pub fn csv(
  report: Report,
  balance_columns: BalanceColumns? = none,
  filler: Filler? = none,
) -> (Text, Summary) {
  with Output = Pieces {} {
    summary = recovery.recover(report, balance_columns, filler, piece => Output.add(piece))
    (Output.all(), summary)
  }
}

// The CSV's lines, without its header.
pub data Recovered { records: List<Text>, problems: List<Text> }

pub fn recovered(
  text: Str,
  unsummed: [Text] = [],
  notation: Notation = :decimal_point,
) -> Recovered {
  recovered_from(open(text, notation, unsummed: unsummed))
}

pub fn recovered_from(report: Report, filler: Filler? = none) -> Recovered {
  (out, summary) = csv(report, filler: filler)
  Recovered { records: out.lines()[1..].map(line => copy line), problems: summary.problems }
}

pub fn Recovered.rows(self) -> List<List<Text>> { csv_format.rows(@records.join("\n"), ',') }

// Returns one field of each record. The report's own columns begin at 3.
pub fn Recovered.field(self, index: Size) -> List<Text> { @rows().map(row => copy row[index]) }

pub fn Recovered.sections(self) -> List<Text> { @field(2) }

// Returns each record from one of its fields on, without quotes.
pub fn Recovered.fields_from(self, index: Size) -> List<Text> {
  @rows().map(row => row[index..].join(","))
}

// Returns the label of the line that a problem is about, or else the whole problem.
pub fn label_of(problem: Str) -> Text { (problem.split(':').get(1) else problem).trim() }

pub fn roles(report: Report) -> List<Text> {
  with Output = Pieces {} {
    listing.write_roles(report, piece => Output.add(piece))
    Output.all().lines().map(line => copy line.cut(' ').0)
  }
}

// Compares them with every column summed, and then without those that the bits of unsummed choose.
pub fn expect_same_as_plain(text: [u8], notation: Notation, batch_size: Size, unsummed: u8 = 0) {
  report = open(text, notation, batch_size) catch NoTable(_) {
    expect plain_roles.roles(text, notation.point) is none
    return
  }

  compare(text, report, [], none)
  if unsummed != 0 {
    names = titles_by(unsummed, report)
    compare(text, open(text, notation, batch_size, names), names, none)
  }
}

// Returns the layout of some pages that have form feeds between them.
pub fn layout_of(pages: [Text]) -> Layout { open(pages.join("\u{c}")).layout }

pub fn titles_of(report: Report) -> List<Text> {
  report.layout.columns.map(column => column.title.name)
}

pub fn holds_amounts(layout: Layout) -> List<Bool> {
  layout.columns.map(column => column.holds_amounts)
}

// Returns the titles that the bits choose, in lower case.
pub fn titles_by(bits: u8, report: Report) -> List<Text> {
  var names = List<Text>()
  for column, title in titles_of(report) {
    if (bits >> (column % 8)) & 1 == 1 { names.push(title.lower_ascii()) }
  }

  names
}

// The same with the columns filled in that the bits of fill choose.
pub fn expect_same_filled_as_plain(text: [u8], notation: Notation, batch_size: Size, fill: u8) {
  report = open(text, notation, batch_size) catch NoTable(_) { return }
  compare(text, report, [], none, titles_by(fill, report).reversed())
}

// The same with balances checked, in the columns of amounts that choice picks.
pub fn expect_same_balances_as_plain(
  text: [u8],
  notation: Notation,
  batch_size: Size,
  choice: u8 = 0,
) {
  report = open(text, notation, batch_size) catch NoTable(_) { return }
  all = List<Size>.filled_by(report.layout.columns.size, column => column)
  [debit, ..] = all.filter(column => report.layout.columns[column].holds_amounts) else return
  rest = all.filter(column => column > debit and report.layout.columns[column].holds_amounts)
  credit = if choice & 1 == 0 { rest.first() } else { none }
  balance = if choice & 2 == 0 { rest.first_where(column => column != credit) } else { none }
  unsummed = if choice >= 224 { [report.layout.columns[debit].title.name] } else { List<Text>() }
  compare(text, open(text, notation, batch_size, unsummed), unsummed, Options {
    debit,
    credit,
    balance,
  })
}

fn compare(text: [u8], report: Report, unsummed: [Text], options: Options?, fill: [Text] = []) {
  balance_columns = options.map(each => BalanceColumns {
    debit: each.debit,
    credit: each.credit,
    balance: each.balance,
  })

  filler = if fill.is_empty() { none } else { Filler.new(report.layout.named_columns(fill)) }
  (out, summary) = csv(report, balance_columns, filler)
  titles = titles_of(report)
  expect plain_records.recover(text, report.layout.notation.point, titles, unsummed, options, fill)
    == plain_records.Recovered {
      csv: without_header(out),
      accounts: without_header(accounts.csv(summary.accounts).utf8_lossy()),
      total_count: summary.total_count,
      problems: summary.problems,
    }
}

pub fn without_header(out: Str) -> Str { out.cut('\n').1 else panic("it has a header") }
