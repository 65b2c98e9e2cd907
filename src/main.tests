// These tests run the real main on a simulated machine.
import server/scenarios { CommandResult, run_command, start_command }

const ledger: [u8] = embed "../samples/ledger.txt"
const ledger_csv: [u8] = embed "../samples/ledger.csv"
const ledger_roles: [u8] = embed "../samples/ledger.roles"

fn with_tool(scene: fn()) {
  scenarios.run(main, autostart: false, files: [("ledger.txt", ledger.utf8_lossy())], scene)
}

test "each line of the sample gets its role" with scenarios {
  with_tool(() => {
    expected = CommandResult { stdout: ledger_roles.utf8_lossy() }
    expect run_command("ledger.txt --roles") == expected
    expect run_command("- --roles", input: ledger.utf8_lossy()) == expected
  })
}

test "the sample's records are recovered, and its wrong subtotal is reported" with scenarios {
  with_tool(() => {
    expect run_command("ledger.txt") == CommandResult {
      exit_code: 1,
      stdout: ledger_csv.utf8_lossy(),
      stderr: "page 2, line 38: Total 3000: CREDIT is printed as 977645.10, but the sum of 2 entries from line 35 on is 977654.10 (difference -9.00)\n"
        + "8 records, 8 totals checked, 1 problem\n",
    }
  })
}

test "a report that adds up exits with 0" with scenarios {
  with_tool(() => {
    expect run_command("", input: ledger.utf8_lossy().replace("977,645.10", "977,654.10"))
      == CommandResult {
        stdout: ledger_csv.utf8_lossy(),
        stderr: "8 records, 8 totals checked, 0 problems\n",
      }
  })
}

test "input that can't be used is refused" with scenarios {
  with_tool(() => {
    expect run_command("x")
      == CommandResult { exit_code: 2, stderr: "unprint: \"x\": no such file or folder\n" }
    expect run_command("ledger.txt --unsummed RATE")
      == CommandResult { exit_code: 2, stderr: "unprint: no column is titled RATE\n" }

    refused = run_command(each("", "ledger.txt --decimal-comma"), input: "")
    expect refused.exit_code == 2 and refused.stdout == ""
    expect refused.stderr.contains("found no column titles")
  })
}

test "a reader that goes away ends the tool with 141" with scenarios {
  with_tool(() => {
    process = start_command("ledger.txt")
    process.close_output()
    expect process.wait_for_exit(1m) == 141
  })
}
