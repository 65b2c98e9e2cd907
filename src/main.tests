// Runs the real main on a simulated machine. The tests here are of its files, options and exit
// codes, and other modules' tests use its helpers to try whole reports.

import sim
import server/scenarios { CommandResult, main_host, run_command, start_command, write_file }
import ./sample

fn with_tool(scene: fn()) {
  scenarios.run(main, autostart: false, files: [("ledger.txt", sample.ledger)], scene)
}

// Runs the command once, with the sample in ledger.txt.
pub fn unprint(arguments: Str, input: Str = "") -> CommandResult {
  var ended = CommandResult {}
  with_tool(() => { ended = run_command(arguments, input: input) })
  ended
}

// How a run ends if it reads the whole report.
pub fn finished(stdout: Str, summary: Str, problems: [Str] = []) -> CommandResult {
  CommandResult {
    exit_code: if problems.is_empty() { 0 } else { 1 },
    stdout,
    stderr: problems.map(problem => "{problem}\n").join("") + "{summary}\n",
  }
}

pub fn refused(message: Str) -> CommandResult {
  CommandResult { exit_code: 2, stderr: "unprint: {message}\n" }
}

test "each line of the sample gets its role" with scenarios {
  expected = CommandResult { stdout: sample.roles }
  expect unprint("ledger.txt --roles") == expected
  expect unprint("- --roles", sample.ledger) == expected
}

test "the sample's records are recovered, and its wrong subtotal is reported" with scenarios {
  expect unprint("ledger.txt")
    == finished(sample.records, "8 records, 8 totals checked, 1 problem", [
      "page 2, line 38: Total 3000: CREDIT is printed as 977645.10, but the sum of 2 entries from line 35 on is 977654.10 (difference -9.00)",
    ])
}

test "a report that adds up exits with 0" with scenarios {
  expect unprint("", sample.ledger.replace("977,645.10", "977,654.10"))
    == finished(sample.records, "8 records, 8 totals checked, 0 problems")
}

test "a report may have decimal commas, and several columns that aren't summed" with scenarios {
  input = """
    ITEM         RATE      AMOUNT     BALANCE
    Oil          1,50    1.000,50    1.000,50
    Gas          1,50        0,50-   1.000,00
    Total        1,50    1.000,01    1.000,00
    """

  expect unprint("--decimal-comma --unsummed rate --unsummed BALANCE", input)
    == finished(
      "page,line,section,ITEM,RATE,AMOUNT,BALANCE\n1,2,,Oil,1.50,1000.50,1000.50\n1,3,,Gas,1.50,-0.50,1000.00\n",
      "2 records, 1 total checked, 1 problem",
      [
        "page 1, line 4: Total: AMOUNT is printed as 1000.01, but the sum of 2 entries from line 2 on is 1000.00 (difference 0.01)",
      ],
    )
}

test "input that can't be used is refused" with scenarios {
  expect unprint("x") == refused("\"x\": no such file or folder")
  expect unprint("ledger.txt --unsummed RATE") == refused("no column is titled RATE")

  ended = unprint(each("", "ledger.txt --decimal-comma"), "")
  expect ended.exit_code == 2 and ended.stdout == ""
  expect ended.stderr.contains("found no column titles")
}

test "an unknown title can't be unsummed, though --roles allows it" with scenarios {
  input = """
    NAME           INVOICE   AMOUNT
    Allis Turbine  5521      100.00
                   5530      200.00

    """

  stdout = """
    heading    |NAME           INVOICE   AMOUNT
    detail     |Allis Turbine  5521      100.00
    unknown    |               5530      200.00

    """

  expect unprint("--unsummed RATE", input) == refused("no column is titled RATE")
  expect unprint("--roles --unsummed RATE", input) == CommandResult { stdout }
}

test "the roles allow for an unsummed column, and for an unknown one" with scenarios {
  input = """
    NAME           INVOICE   AMOUNT
    Allis Turbine  5521      100.00
                   5530      200.00
    """

  (title, role) = each(("INVOICE", "detail "), ("RATE", "unknown "))
  expect unprint("--roles --unsummed {title}", input).stdout.lines()[2].starts_with(role)
}

test "a reader that goes away ends the tool with 141" with scenarios {
  with_tool(() => {
    process = start_command("ledger.txt")
    process.close_output()
    expect process.wait_for_exit(1m) == 141
  })
}

// It's just over 1 MB. The line under its heading could name a section, so it's read twice.
fn large_report() -> List<u8> {
  top = "LEDGER{"PAGE 1".pad_start(112)}\nMARCH\nDATE      {"ITEM".pad_end(100)}  AMOUNT\n"
  entries = "01/03/94  {"Oil".pad_end(100)}    1.00\n".repeat(30)
  concat(["{top}{entries}\u{c}".repeat(280), "Total{"8400.00".pad_start(113)}\n"])
}

// A file's size is known after this many of a run's file operations.
const operations_to_open = 4

// Changes the large report before each later operation of a run in turn, and checks each result.
fn change_while_reading(
  options: Str,
  change: concurrent fn(edit List<u8>),
  check: fn(CommandResult),
) {
  var operation = operations_to_open + 1
  loop {
    write_file("large.txt", large_report())
    (ended, changed) = sim.pause_at_file_operation(
      operation,
      1m,
      () => run_command("large.txt {options}"),
      _ => main_host().edit_disk(disk => change(edit disk.files["large.txt"])),
    )

    if changed is none { break }
    check(ended)
    operation += 1
  }

  expect operation > 20
}

fn run_on_large_report(options: Str) -> CommandResult {
  write_file("large.txt", large_report())
  whole = run_command("large.txt {options}")
  expect whole.exit_code == 0
  whole
}

// What was written is the start of the whole output, and no summary makes it look finished.
fn expect_given_up(ended: CommandResult, whole: CommandResult, reason: Str) {
  expect ended.exit_code == 2 and ended.stderr == "unprint: \"large.txt\": {reason}\n"
  expect whole.stdout.starts_with(ended.stdout) and ended.stdout != whole.stdout
}

test "a large file that shrinks while it's read gives exit code 2" with scenarios {
  set_time_limit(120s)
  options = each("", "--roles")
  with_tool(() => {
    whole = run_on_large_report(options)
    change_while_reading(
      options,
      (edit bytes) => bytes.truncate(bytes.size - 1),
      ended => expect_given_up(ended, whole, "it has changed since it was read"),
    )
  })
}

test "a large file that grows while it's read is read as far as it went" with scenarios {
  set_time_limit(120s)
  with_tool(() => {
    whole = run_on_large_report("")
    change_while_reading(
      "",
      (edit bytes) => bytes.extend("02/03/94  Gas                    2.00\n"),
      ended => { expect ended == whole },
    )
  })
}

test "a large file that fails at any call gives exit code 2" with scenarios {
  set_time_limit(120s)
  options = each("", "--roles")
  with_tool(() => {
    whole = run_on_large_report(options)
    var call = 0
    loop {
      main_host().edit_disk(disk => { disk.failing_calls = [call] })
      ended = run_command("large.txt {options}")
      if main_host().edit_disk(disk => disk.failing_calls.size) > 0 { break }
      expect_given_up(ended, whole, "the system reported an error")
      call += 1
    }

    expect call > 20
  })
}
