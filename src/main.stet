import cli
import io
import ./amount { Notation }
import ./layout { NoTable }
import ./recovery
import ./report { Report }

// Turns a printed accounting report into CSV records.
data Options {
  file: cli.FileOrDash?,
  decimal_comma: Bool,  // amounts are printed like 1.234,50
  roles: Bool,          // print each line with its role instead
}

Options is cli.Cli { file as "REPORT" }

const cannot_read: u8 = 2
const cannot_write: u8 = 3

fn main() -> u8 {
  options = cli.read<Options>("unprint") catch e { return cli.report(e) }
  text = io.reader_or_stdin(options.file?.path()).read_all() catch e {
    return io.report(cannot_read, "unprint: {e}")
  }

  notation: Notation = if options.decimal_comma { :decimal_comma } else { :decimal_point }
  report = Report.open(text, notation) catch NoTable(_) {
    return io.report(
      cannot_read,
      "unprint: found no column titles with amounts under them; does --decimal-comma apply?",
    )
  }

  io.with_stdout(write => {
    if options.roles { report.write_roles(write) } else { recovery.recover(report, write) }
  }) catch e {
    return io.report(cannot_write, "unprint: the output is incomplete: {e}")
  }

  0
}
