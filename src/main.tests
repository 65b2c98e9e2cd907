// These tests run the real main on a simulated machine.
import server/scenarios { CommandResult, run_command, start_command }

const ledger: [u8] = embed "../samples/ledger.txt"
const ledger_csv: [u8] = embed "../samples/ledger.csv"
const ledger_roles: [u8] = embed "../samples/ledger.roles"

fn with_tool(scene: fn()) {
  scenarios.run(main, autostart: false, files: [("ledger.txt", ledger.utf8_lossy())], scene)
}

test "each line of the sample gets its role" with scenarios {
  with_tool(() => {
    expected = CommandResult { stdout: ledger_roles.utf8_lossy() }
    expect run_command("ledger.txt --roles") == expected
    expect run_command("- --roles", input: ledger.utf8_lossy()) == expected
  })
}

test "the sample's records are recovered" with scenarios {
  with_tool(() => {
    expect run_command("ledger.txt") == CommandResult { stdout: ledger_csv.utf8_lossy() }
  })
}

test "input that can't be used is refused" with scenarios {
  with_tool(() => {
    expect run_command("x")
      == CommandResult { exit_code: 2, stderr: "unprint: \"x\": no such file or folder\n" }

    refused = run_command(each("", "ledger.txt --decimal-comma"), input: "")
    expect refused.exit_code == 2 and refused.stdout == ""
    expect refused.stderr.contains("found no column titles")
  })
}

test "a reader that goes away ends the tool with 141" with scenarios {
  with_tool(() => {
    process = start_command("ledger.txt")
    process.close_output()
    expect process.wait_for_exit(1m) == 141
  })
}
