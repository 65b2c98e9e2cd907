import cli
import cores
import io
import ./accounts
import ./amount { Notation }
import ./audit { Summary, wrong_balance_count, wrong_count }
import ./balances { BadTitle, BalanceColumns, BalanceTitles }
import ./columns { UnknownTitle }
import ./fill { CheckedColumn, Filler }
import ./listing
import ./recovery
import ./report { Report, usual_batch_size }
import ./source { Unreadable }
import ./survey { NoTable }

// Turns a printed accounting report into CSV records, and lists the totals that don't agree with
// them on standard error.
data Options {
  file: cli.FileOrDash?,
  decimal_comma: Bool,   // amounts are printed like 1.234,50
  unsummed: List<Text>,  // don't check totals in this column, such as a rate
  fill: List<Text>,      // fill this column's blanks from the record before, within a section
  debit: Text?,          // check each account's balances, with its debits in this column
  credit: Text?,         // the column of its credits
  balance: Text?,        // the column of its running balance
  accounts: Bool,        // print each account's balances in place of the records
  roles: Bool,           // only print each line with its role
}
  where debit is not none or (credit is none and balance is none and not accounts),
    "--credit, --balance and --accounts need --debit",
    not (accounts and roles), "--accounts can't be used with --roles"

Options is cli.Cli {
  file as "REPORT",
  unsummed as "--unsummed TITLE",
  fill as "--fill TITLE",
  debit as "--debit TITLE",
  credit as "--credit TITLE",
  balance as "--balance TITLE"
}

const found_problems: u8 = 1
const cannot_start: u8 = 2
const lost_output: u8 = 3
const closed_pipe: u8 = 141

fn main() -> u8 {
  claim every run(_) returned code { result == code }
  claim not (run failed Unreadable) or result == cannot_start
  claim if run failed _ { result >= cannot_start }

  options = cli.read<Options>("unprint") catch e { return cli.report(e) }
  run(options) catch e {
    match e {
      Unreadable(input) => io.report(cannot_start, "unprint: {input.reason}")
      NoTable(_) => io.report(
        cannot_start,
        "unprint: found no column titles with amounts under them; does --decimal-comma apply?",
      )
      UnknownTitle(unknown) =>
        io.report(cannot_start, "unprint: no column is titled {unknown.title}")
      BadTitle(bad) => io.report(cannot_start, "unprint: {bad.fault.message} {bad.title}")
      CheckedColumn(column) => io.report(
        cannot_start,
        "unprint: {column.title} holds amounts, so it can only be filled if it's --unsummed, and isn't named by --debit, --credit or --balance",
      )
      io.Error { reason: :closed, .. } => closed_pipe
      io.Error(reason) => io.report(lost_output, "unprint: the output is incomplete: {reason}")
    }
  }
}

fn run(options: Options) -> u8 {
  // It exits with 0 only if each total that was compared is the sum of its details, and each
  // balance was right.
  claim if succeeds and not options.roles {
    any recovery.recover(_, _, _, _) returned found {
      print_summary(found) called
        and (result == 0) == found.problems.is_empty()
        and (result == found_problems
          or wrong_count(found.compared) + wrong_balance_count(found.balances) == 0)
    }
  }

  // Filling can't change what a checked column adds up to.
  claim before recovery.recover(opened, named, given, _) {
    if given is some(own) { own.spares_money(opened.layout, named) }
  }

  notation: Notation = if options.decimal_comma { :decimal_comma } else { :decimal_point }
  input = source.open(options.file?.path())

  // One batch can't be shared, and starting the other cores would take longer than reading it.
  if input.size() <= usual_batch_size { cores.at_most(1) }
  report = Report.open(input, notation, options.unsummed)
  balance_columns = options.debit.map(debit => {
    titles = BalanceTitles { debit, credit: options.credit, balance: options.balance }
    BalanceColumns.find(titles, report.layout)
  })

  filler = Filler.for_titles(options.fill, report.layout, balance_columns)
  if options.roles {
    listing.write_roles(report, text => io.write_stdout(text))
    return 0
  }

  if report.unknown_unsummed is some(unknown) { fail unknown }
  summary = recovery.recover(report, balance_columns, filler, csv => {
    if not options.accounts { io.write_stdout(csv) }
  })

  if options.accounts { io.write_stdout(accounts.csv(summary.accounts)) }
  print_summary(summary)
}

// Returns the exit code.
fn print_summary(summary: Summary) -> u8 {
  claim every problem in summary.problems { io.print_error(problem) called }
  claim result == if summary.problems.is_empty() { 0 } else { found_problems }

  for problem in summary.problems { io.print_error(problem) }
  records = summary.record_count.with_noun("record", "records")
  totals = summary.total_count.with_noun("total", "totals")
  problems = summary.problems.size.with_noun("problem", "problems")
  io.print_error("{records}, {totals} checked, {problems}")
  if summary.problems.is_empty() { 0 } else { found_problems }
}
