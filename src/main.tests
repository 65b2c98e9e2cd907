// These tests run the real main on a simulated machine.
import sim
import server/scenarios { CommandResult, main_host, run_command, start_command, write_file }
import ./sample

fn with_tool(scene: fn()) {
  scenarios.run(main, autostart: false, files: [("ledger.txt", sample.ledger)], scene)
}

// Runs the command once, with the sample in ledger.txt.
pub fn unprint(arguments: Str, input: Str = "") -> CommandResult {
  var ended = CommandResult {}
  with_tool(() => { ended = run_command(arguments, input: input) })
  ended
}

// How a run ends if it reads the whole report.
pub fn finished(stdout: Str, summary: Str, problems: [Str] = []) -> CommandResult {
  CommandResult {
    exit_code: if problems.is_empty() { 0 } else { 1 },
    stdout,
    stderr: problems.map(problem => "{problem}\n").join("") + "{summary}\n",
  }
}

pub fn refused(message: Str) -> CommandResult {
  CommandResult { exit_code: 2, stderr: "unprint: {message}\n" }
}

test "each line of the sample gets its role" with scenarios {
  expected = CommandResult { stdout: sample.roles }
  expect unprint("ledger.txt --roles") == expected
  expect unprint("- --roles", sample.ledger) == expected
}

test "the sample's records are recovered, and its wrong subtotal is reported" with scenarios {
  expect unprint("ledger.txt")
    == finished(sample.records, "8 records, 8 totals checked, 1 problem", [
      "page 2, line 38: Total 3000: CREDIT is printed as 977645.10, but the sum of 2 entries from line 35 on is 977654.10 (difference -9.00)",
    ])
}

test "a report that adds up exits with 0" with scenarios {
  expect unprint("", sample.ledger.replace("977,645.10", "977,654.10"))
    == finished(sample.records, "8 records, 8 totals checked, 0 problems")
}

test "a report may have decimal commas, and several columns that aren't summed" with scenarios {
  input = """
    ITEM         RATE      AMOUNT     BALANCE
    Oil          1,50    1.000,50    1.000,50
    Gas          1,50        0,50-   1.000,00
    Total        1,50    1.000,01    1.000,00
    """

  expect unprint("--decimal-comma --unsummed rate --unsummed BALANCE", input)
    == finished(
      "page,line,section,ITEM,RATE,AMOUNT,BALANCE\n1,2,,Oil,1.50,1000.50,1000.50\n1,3,,Gas,1.50,-0.50,1000.00\n",
      "2 records, 1 total checked, 1 problem",
      [
        "page 1, line 4: Total: AMOUNT is printed as 1000.01, but the sum of 2 entries from line 2 on is 1000.00 (difference 0.01)",
      ],
    )
}

test "input that can't be used is refused" with scenarios {
  expect unprint("x") == refused("\"x\": no such file or folder")
  expect unprint("ledger.txt --unsummed RATE") == refused("no column is titled RATE")

  ended = unprint(each("", "ledger.txt --decimal-comma"), "")
  expect ended.exit_code == 2 and ended.stdout == ""
  expect ended.stderr.contains("found no column titles")
}

test "a reader that goes away ends the tool with 141" with scenarios {
  with_tool(() => {
    process = start_command("ledger.txt")
    process.close_output()
    expect process.wait_for_exit(1m) == 141
  })
}

// It's just over 1 MB. The line under its heading could name a section, so it's read twice.
fn large_report() -> List<u8> {
  top = "LEDGER{"PAGE 1".pad_start(112)}\nMARCH\nDATE      {"ITEM".pad_end(100)}  AMOUNT\n"
  entries = "01/03/94  {"Oil".pad_end(100)}    1.00\n".repeat(30)
  concat(["{top}{entries}\u{c}".repeat(280), "Total{"8400.00".pad_start(113)}\n"])
}

// A file's size is known after this many of a run's file operations.
const operations_to_open = 4

// Changes the large report before each later operation of a run in turn, and checks each result.
fn change_while_reading(
  options: Str,
  change: concurrent fn(edit List<u8>),
  check: fn(CommandResult),
) {
  var operation = operations_to_open + 1
  loop {
    write_file("large.txt", large_report())
    (ended, changed) = sim.pause_at_file_operation(
      operation,
      1m,
      () => run_command("large.txt {options}"),
      _ => main_host().edit_disk(disk => change(edit disk.files["large.txt"])),
    )

    if changed is none { break }
    check(ended)
    operation += 1
  }

  expect operation > 20
}

fn run_on_large_report(options: Str) -> CommandResult {
  write_file("large.txt", large_report())
  whole = run_command("large.txt {options}")
  expect whole.exit_code == 0
  whole
}

// What was written is the start of the whole output, and no summary makes it look finished.
fn expect_given_up(ended: CommandResult, whole: CommandResult, reason: Str) {
  expect ended.exit_code == 2 and ended.stderr == "unprint: \"large.txt\": {reason}\n"
  expect whole.stdout.starts_with(ended.stdout) and ended.stdout != whole.stdout
}

test "a large file that shrinks while it's read gives exit code 2" with scenarios {
  set_time_limit(120s)
  options = each("", "--roles")
  with_tool(() => {
    whole = run_on_large_report(options)
    change_while_reading(
      options,
      (edit bytes) => bytes.truncate(bytes.size - 1),
      ended => expect_given_up(ended, whole, "it has changed since it was read"),
    )
  })
}

test "a large file that grows while it's read is read as far as it went" with scenarios {
  set_time_limit(120s)
  with_tool(() => {
    whole = run_on_large_report("")
    change_while_reading(
      "",
      (edit bytes) => bytes.extend("02/03/94  Gas                    2.00\n"),
      ended => { expect ended == whole },
    )
  })
}

test "a large file that fails at any call gives exit code 2" with scenarios {
  set_time_limit(120s)
  options = each("", "--roles")
  with_tool(() => {
    whole = run_on_large_report(options)
    var call = 0
    loop {
      main_host().edit_disk(disk => { disk.failing_calls = [call] })
      ended = run_command("large.txt {options}")
      if main_host().edit_disk(disk => disk.failing_calls.size) > 0 { break }
      expect_given_up(ended, whole, "the system reported an error")
      call += 1
    }

    expect call > 20
  })
}

test "beginning and ending balances aren't records" with scenarios {
  input = """
    GL410                        NORTH FORK HYDRO POWER CO.                         PAGE    1
    RUN 04/05/94 14:22            GENERAL LEDGER DETAIL
                               PERIOD 03/01/94 THRU 03/31/94

    DATE      JRNL  REF      DESCRIPTION                      DEBIT        CREDIT         BALANCE
    --------  ----  -------  -------------------------  -----------  ------------  --------------
    ACCOUNT 131-000  CASH IN BANK
                             BEGINNING BALANCE                                          50,000.00
    03/02/94  CR    R-1001   POWER SALES FEBRUARY         20,000.00                     70,000.00
    03/09/94  CD    C-2210   PAYROLL                                     8,000.00       62,000.00
    03/15/94  CD    C-2211   TURBINE OIL                                   450.25       61,549.75
                                                        -----------  ------------
                             ACCOUNT TOTAL                20,000.00      8,450.25
                             ENDING BALANCE                                             61,549.75

    ACCOUNT 541-000  MAINTENANCE OF STRUCTURES
                             BEGINNING BALANCE                                           1,200.00
    03/15/94  CD    C-2211   TURBINE OIL                     450.25                      1,650.25
                                                        -----------  ------------
                             ACCOUNT TOTAL                   450.25          0.00
                             ENDING BALANCE                                              1,650.25

                             REPORT TOTAL                 20,450.25      8,450.25

    """

  stdout = """
    page,line,section,DATE,JRNL,REF,DESCRIPTION,DEBIT,CREDIT,BALANCE
    1,9,ACCOUNT 131-000 CASH IN BANK,03/02/94,CR,R-1001,POWER SALES FEBRUARY,20000.00,,70000.00
    1,10,ACCOUNT 131-000 CASH IN BANK,03/09/94,CD,C-2210,PAYROLL,,8000.00,62000.00
    1,11,ACCOUNT 131-000 CASH IN BANK,03/15/94,CD,C-2211,TURBINE OIL,,450.25,61549.75
    1,18,ACCOUNT 541-000 MAINTENANCE OF STRUCTURES,03/15/94,CD,C-2211,TURBINE OIL,450.25,,1650.25

    """

  expect unprint("--unsummed BALANCE", input)
    == finished(stdout, "4 records, 7 totals checked, 0 problems")
}

test "a total from the previous page is a carried total" with scenarios {
  input = """
    FJELLVANN KRAFT         OPERATING LEDGER                  PAGE   1

    DATE      VOUCHER  DESCRIPTION                         AMOUNT
    --------  -------  ---------------------------  -------------
    4100 Turbines
    01/03/94  V-1      Seals                               100.00
    02/03/94  V-2      Oil                                  50.00
                       Total to next page                  150.00
    \u{c}FJELLVANN KRAFT         OPERATING LEDGER                  PAGE   2

    DATE      VOUCHER  DESCRIPTION                         AMOUNT
    --------  -------  ---------------------------  -------------
                       Total from previous page            150.00
    03/03/94  V-3      Crane                                25.00
                       Total 4100                          175.00

    """

  stdout = """
    page,line,section,DATE,VOUCHER,DESCRIPTION,AMOUNT
    1,6,4100 Turbines,01/03/94,V-1,Seals,100.00
    1,7,4100 Turbines,02/03/94,V-2,Oil,50.00
    2,14,4100 Turbines,03/03/94,V-3,Crane,25.00

    """

  expect unprint("", input) == finished(stdout, "3 records, 3 totals checked, 0 problems")
}

test "a wrong carried total is reported, however it's spelled" with scenarios {
  input = """
    FJELLVANN KRAFT         OPERATING LEDGER                  PAGE   1

    DATE      VOUCHER  DESCRIPTION                         AMOUNT
    --------  -------  ---------------------------  -------------
    4100 Turbines
    01/03/94  V-1      Seals                               100.00
    02/03/94  V-2      Oil                                  50.00
                       Balance forwarded                   150.00
    \u{c}FJELLVANN KRAFT         OPERATING LEDGER                  PAGE   2

    DATE      VOUCHER  DESCRIPTION                         AMOUNT
    --------  -------  ---------------------------  -------------
                       BAL.FWD                             105.00
    03/03/94  V-3      Crane                                25.00
                       Total 4100                          175.00

    """

  stdout = """
    page,line,section,DATE,VOUCHER,DESCRIPTION,AMOUNT
    1,6,4100 Turbines,01/03/94,V-1,Seals,100.00
    1,7,4100 Turbines,02/03/94,V-2,Oil,50.00
    2,14,4100 Turbines,03/03/94,V-3,Crane,25.00

    """

  expect unprint("", input) == finished(stdout, "3 records, 3 totals checked, 1 problem", [
    "page 2, line 13: BAL.FWD: AMOUNT is printed as 105.00, but the sum of 2 entries from line 6 on is 150.00 (difference -45.00)",
  ])
}

test "a balance is carried unless its description says more" with scenarios {
  input = """
    FJELLVANN KRAFT         OPERATING LEDGER                  PAGE   1

    DATE      VOUCHER  DESCRIPTION                         AMOUNT
    --------  -------  ---------------------------  -------------
    4100 Turbines
    01/03/94           ** Beg. bal. **                       0.00
    02/03/94  V-1      Seals                               100.00
                       Carried-forward                     100.00
    \u{c}FJELLVANN KRAFT         OPERATING LEDGER                  PAGE   2

    DATE      VOUCHER  DESCRIPTION                         AMOUNT
    --------  -------  ---------------------------  -------------
                       Previous balance:                   100.00
    03/03/94  V-2      Prior balance written off            25.00
                       Ending balance 31/03/94             125.00
                       Total 4100                          125.00

    """

  stdout = """
    heading    |FJELLVANN KRAFT         OPERATING LEDGER                  PAGE   1
    blank      |
    heading    |DATE      VOUCHER  DESCRIPTION                         AMOUNT
    rule       |--------  -------  ---------------------------  -------------
    section    |4100 Turbines
    carried    |01/03/94           ** Beg. bal. **                       0.00
    detail     |02/03/94  V-1      Seals                               100.00
    carried    |                   Carried-forward                     100.00
    heading    |FJELLVANN KRAFT         OPERATING LEDGER                  PAGE   2
    blank      |
    heading    |DATE      VOUCHER  DESCRIPTION                         AMOUNT
    rule       |--------  -------  ---------------------------  -------------
    carried    |                   Previous balance:                   100.00
    detail     |03/03/94  V-2      Prior balance written off            25.00
    carried    |                   Ending balance 31/03/94             125.00
    total      |                   Total 4100                          125.00

    """

  expect unprint("--roles", input) == CommandResult { stdout }
}

test "an account is inside the station above it, at the same indent" with scenarios {
  input = """
    FJELLVANN KRAFT         OPERATING LEDGER                  PAGE   1

    DATE      VOUCHER  DESCRIPTION                         AMOUNT
    --------  -------  ---------------------------  -------------
    STATION UPPER DAM
    ACCOUNT 4100 TURBINES
    01/03/94  V-1      Seals                               100.00
                       ACCOUNT TOTAL                       100.00
    ACCOUNT 4200 DAM
    02/03/94  V-2      Divers                               10.00
                       ACCOUNT TOTAL                        10.00
                       STATION TOTAL                       110.00
    STATION LOWER FALLS
    ACCOUNT 4100 TURBINES
    03/03/94  V-3      Oil                                   1.00
                       ACCOUNT TOTAL                         1.00
                       STATION TOTAL                         1.00
                       GRAND TOTAL                         111.00

    """

  stdout = """
    page,line,section,DATE,VOUCHER,DESCRIPTION,AMOUNT
    1,7,STATION UPPER DAM > ACCOUNT 4100 TURBINES,01/03/94,V-1,Seals,100.00
    1,10,STATION UPPER DAM > ACCOUNT 4200 DAM,02/03/94,V-2,Divers,10.00
    1,15,STATION LOWER FALLS > ACCOUNT 4100 TURBINES,03/03/94,V-3,Oil,1.00

    """

  expect unprint("", input) == finished(stdout, "3 records, 6 totals checked, 0 problems")
}

test "three kinds of section nest over a page break" with scenarios {
  input = """
    FJELLVANN KRAFT         OPERATING LEDGER                  PAGE   1

    DATE      VOUCHER  DESCRIPTION                         AMOUNT
    --------  -------  ---------------------------  -------------
    DIVISION 01 GENERATION
    DEPT 100 UPPER DAM
    ACCOUNT 4100
    01/03/94  V-1      Seals                               100.00
    \u{c}FJELLVANN KRAFT         OPERATING LEDGER                  PAGE   2

    DATE      VOUCHER  DESCRIPTION                         AMOUNT
    --------  -------  ---------------------------  -------------
    DIVISION 01 GENERATION (continued)
    DEPT 100 UPPER DAM (continued)
    ACCOUNT 4200
    02/03/94  V-2      Divers                               10.00
                       DEPT TOTAL                          110.00
    DEPT 200 LOWER FALLS
    ACCOUNT 4100
    03/03/94  V-3      Oil                                   1.00
                       DEPT TOTAL                            1.00
                       DIVISION TOTAL                      112.00

    """

  stdout = """
    page,line,section,DATE,VOUCHER,DESCRIPTION,AMOUNT
    1,8,DIVISION 01 GENERATION > DEPT 100 UPPER DAM > ACCOUNT 4100,01/03/94,V-1,Seals,100.00
    2,16,DIVISION 01 GENERATION > DEPT 100 UPPER DAM > ACCOUNT 4200,02/03/94,V-2,Divers,10.00
    2,20,DIVISION 01 GENERATION > DEPT 200 LOWER FALLS > ACCOUNT 4100,03/03/94,V-3,Oil,1.00

    """

  expect unprint("", input) == finished(stdout, "3 records, 3 totals checked, 1 problem", [
    "page 2, line 22: DIVISION TOTAL: AMOUNT is printed as 112.00, but the sum of 3 entries from line 8 on is 111.00 (difference 1.00)",
  ])
}

test "a section with entries of its own is replaced by one of another kind" with scenarios {
  input = """
    FJELLVANN KRAFT         OPERATING LEDGER                  PAGE   1

    DATE      VOUCHER  DESCRIPTION                         AMOUNT
    --------  -------  ---------------------------  -------------
    Unit 1
    01/03/94  V-1      Seals                               100.00
    Common plant
    02/03/94  V-2      Prior balance written off            10.00
    Unit 2
    03/03/94  V-3      Oil                                   1.00
                       Grand total                         111.00

    """

  stdout = """
    page,line,section,DATE,VOUCHER,DESCRIPTION,AMOUNT
    1,6,Unit 1,01/03/94,V-1,Seals,100.00
    1,8,Common plant,02/03/94,V-2,Prior balance written off,10.00
    1,10,Unit 2,03/03/94,V-3,Oil,1.00

    """

  expect unprint("", input) == finished(stdout, "3 records, 1 total checked, 0 problems")
}

test "a cover page with titles of its own isn't taken for the table" with scenarios {
  input = """
    FJELLVANN KRAFT         REPORT OPTIONS

    PARAMETER            VALUE
    Minimum amount        0.00
    Period               March
    \u{c}FJELLVANN KRAFT         OPERATING LEDGER                  PAGE   1

    DATE      VOUCHER  DESCRIPTION                           AMOUNT
    --------  -------  ------------------------------  ------------
    4100 Turbines
    01/03/94  V-1      Seals                                 100.00
    02/03/94  V-2      Oil                                    50.00
                       Total 4100                            150.00

    """

  stdout = """
    page,line,section,DATE,VOUCHER,DESCRIPTION,AMOUNT
    2,11,4100 Turbines,01/03/94,V-1,Seals,100.00
    2,12,4100 Turbines,02/03/94,V-2,Oil,50.00

    """

  expect unprint("", input) == finished(stdout, "2 records, 1 total checked, 1 problem", [
    "page 1, line 4: can't tell what this line is: Minimum amount 0.00",
  ])
}

test "a section's name may have more words under the amounts" with scenarios {
  input = """
    FJELLVANN KRAFT         OPERATING LEDGER                  PAGE   1

    DATE      VOUCHER  DESCRIPTION                           AMOUNT
    --------  -------  ------------------------------  ------------
    STATION: DAM                                     REGION: INLAND
    01/03/94  V-1      Seals                                 100.00
                       Station total                         100.00

    STATION: FALLS                                   REGION: INLAND
    03/03/94  V-2      Crane                                   5.00
                       Station total                           5.00
                       Grand total                           105.00

    """

  stdout = """
    page,line,section,DATE,VOUCHER,DESCRIPTION,AMOUNT
    1,6,STATION: DAM REGION: INLAND,01/03/94,V-1,Seals,100.00
    1,10,STATION: FALLS REGION: INLAND,03/03/94,V-2,Crane,5.00

    """

  expect unprint("", input) == finished(stdout, "2 records, 3 totals checked, 0 problems")
}

test "an entry needn't repeat the day's date, even if its amount comes later" with scenarios {
  input = """
    FJELLVANN KRAFT         OPERATING LEDGER                  PAGE   1

    DATE      VOUCHER  DESCRIPTION                           AMOUNT
    --------  -------  ------------------------------  ------------
    4100 Turbines
    01/03/94  V-1      Seals                                 100.00
    02/03/94  V-2      Oil                                    50.00
              V-3      Bearings for
                       unit 2                                 25.00
    \u{c}FJELLVANN KRAFT         OPERATING LEDGER                  PAGE   2

    DATE      VOUCHER  DESCRIPTION                           AMOUNT
    --------  -------  ------------------------------  ------------
              V-4      Void
              V-5      Crane                                   5.00
                       Total 4100                            180.00

    """

  stdout = """
    page,line,section,DATE,VOUCHER,DESCRIPTION,AMOUNT
    1,6,4100 Turbines,01/03/94,V-1,Seals,100.00
    1,7,4100 Turbines,02/03/94,V-2,Oil,50.00
    1,8,4100 Turbines,,V-3,Bearings for unit 2,25.00
    2,14,4100 Turbines,,V-4,Void,
    2,15,4100 Turbines,,V-5,Crane,5.00

    """

  expect unprint("", input) == finished(stdout, "5 records, 1 total checked, 0 problems")
}

test "the first subtotal can't leave out its credits" with scenarios {
  input = """
    FJELLVANN KRAFT         OPERATING LEDGER                  PAGE   1

    DATE      VOUCHER  DESCRIPTION                            DEBIT        CREDIT
    --------  -------  ------------------------------  ------------  ------------
    4100 Turbines
    01/03/94  V-1      Seals                                 100.00
    02/03/94  V-2      Refund                                               50.00
                       Total 4100                            100.00
    4200 Dam
    03/03/94  V-3      Refund                                                5.00
                       Total 4200                                            5.00

    """

  stdout = """
    page,line,section,DATE,VOUCHER,DESCRIPTION,DEBIT,CREDIT
    1,6,4100 Turbines,01/03/94,V-1,Seals,100.00,
    1,7,4100 Turbines,02/03/94,V-2,Refund,,50.00
    1,10,4200 Dam,03/03/94,V-3,Refund,,5.00

    """

  expect unprint("", input) == finished(stdout, "3 records, 2 totals checked, 1 problem", [
    "page 1, line 8: Total 4100: CREDIT is printed as 0, but the sum of 2 entries from line 6 on is 50 (difference -50)",
  ])
}

test "a total that's brought forward is the one that was carried forward" with scenarios {
  input = """
    FJELLVANN KRAFT         OPERATING LEDGER                  PAGE   1

    DATE      VOUCHER  DESCRIPTION                           AMOUNT
    --------  -------  ------------------------------  ------------
    4100 Turbines
    01/03/94  V-1      Seals                                 100.00
    02/03/94  V-2      Oil                                    50.00
                       Total 4100                            150.00
                       Carried forward                       150.00
    \u{c}FJELLVANN KRAFT         OPERATING LEDGER                  PAGE   2

    DATE      VOUCHER  DESCRIPTION                           AMOUNT
    --------  -------  ------------------------------  ------------
                       Brought forward                         0.00
    4200 Dam
    03/03/94  V-3      Crane                                   5.00
                       Total 4200                              5.00
                       Grand total                           155.00

    """

  stdout = """
    page,line,section,DATE,VOUCHER,DESCRIPTION,AMOUNT
    1,6,4100 Turbines,01/03/94,V-1,Seals,100.00
    1,7,4100 Turbines,02/03/94,V-2,Oil,50.00
    2,16,4200 Dam,03/03/94,V-3,Crane,5.00

    """

  expect unprint("", input) == finished(stdout, "3 records, 5 totals checked, 1 problem", [
    "page 2, line 14: Brought forward: AMOUNT is printed as 0.00, but the sum of 2 entries from line 6 on is 150.00 (difference -150.00)",
  ])
}

test "a page's foot isn't part of its last description" with scenarios {
  input = """
    FJELLVANN KRAFT         OPERATING LEDGER                  PAGE   1

    DATE      VOUCHER  DESCRIPTION                           AMOUNT
    --------  -------  ------------------------------  ------------
    4100 Turbines
    01/03/94  V-1      Seals                                 100.00
    02/03/94  V-2      Oil                                    50.00
                          Continued on next page
    \u{c}FJELLVANN KRAFT         OPERATING LEDGER                  PAGE   2

    DATE      VOUCHER  DESCRIPTION                           AMOUNT
    --------  -------  ------------------------------  ------------
    03/03/94  V-3      Crane for the                           5.00
                                 PAGE 2
    \u{c}FJELLVANN KRAFT         OPERATING LEDGER                  PAGE   3

    DATE      VOUCHER  DESCRIPTION                           AMOUNT
    --------  -------  ------------------------------  ------------
                       intake gate
    03/03/94  V-4      Crane                                   5.00
                       Total 4100                            160.00

    """

  stdout = """
    page,line,section,DATE,VOUCHER,DESCRIPTION,AMOUNT
    1,6,4100 Turbines,01/03/94,V-1,Seals,100.00
    1,7,4100 Turbines,02/03/94,V-2,Oil,50.00
    2,13,4100 Turbines,03/03/94,V-3,Crane for the intake gate,5.00
    3,20,4100 Turbines,03/03/94,V-4,Crane,5.00

    """

  expect unprint("", input) == finished(stdout, "4 records, 1 total checked, 0 problems")
}

test "an account's name isn't part of the footer below it" with scenarios {
  input = """
    FJELLVANN KRAFT         OPERATING LEDGER                  PAGE   1

    DATE      VOUCHER  DESCRIPTION                           AMOUNT
    --------  -------  ------------------------------  ------------
    4100 Turbines
    01/03/94  V-1      Seals                                 100.00
    02/03/94  V-2      Oil                                    50.00
                       Subtotal                              150.00

    4200 Insurance

    Company confidential
    \u{c}FJELLVANN KRAFT         OPERATING LEDGER                  PAGE   2

    DATE      VOUCHER  DESCRIPTION                           AMOUNT
    --------  -------  ------------------------------  ------------
    03/03/94  V-3      Crane                                   5.00
                       Subtotal                                5.00

    4300 Insurance

    Company confidential
    \u{c}FJELLVANN KRAFT         OPERATING LEDGER                  PAGE   3

    DATE      VOUCHER  DESCRIPTION                           AMOUNT
    --------  -------  ------------------------------  ------------
    03/03/94  V-4      Crane                                   5.00
                       Subtotal                                5.00

    Company confidential

    """

  stdout = """
    page,line,section,DATE,VOUCHER,DESCRIPTION,AMOUNT
    1,6,4100 Turbines,01/03/94,V-1,Seals,100.00
    1,7,4100 Turbines,02/03/94,V-2,Oil,50.00
    2,17,4200 Insurance,03/03/94,V-3,Crane,5.00
    3,27,4300 Insurance,03/03/94,V-4,Crane,5.00

    """

  expect unprint("", input) == finished(stdout, "4 records, 3 totals checked, 0 problems")
}

test "numbered levels nest at one indent" with scenarios {
  input = """
    FJELLVANN KRAFT         OPERATING LEDGER                  PAGE   1

    DATE      VOUCHER  DESCRIPTION                           AMOUNT
    --------  -------  ------------------------------  ------------
    Level 1: A
    Level 2: B
    03/03/94  V-1      Crane                                   5.00
                       Subtotal                                5.00
    Level 2: C
    03/03/94  V-2      Crane                                   5.00
                       Subtotal                                5.00
    Level 1: D
    Level 2: B
    03/03/94  V-3      Crane                                   5.00
                       Subtotal                                5.00
                       Grand total                            15.00

    """

  stdout = """
    page,line,section,DATE,VOUCHER,DESCRIPTION,AMOUNT
    1,7,Level 1: A > Level 2: B,03/03/94,V-1,Crane,5.00
    1,10,Level 1: A > Level 2: C,03/03/94,V-2,Crane,5.00
    1,14,Level 1: D > Level 2: B,03/03/94,V-3,Crane,5.00

    """

  expect unprint("", input) == finished(stdout, "3 records, 4 totals checked, 0 problems")
}

test "a balance's date may be spelled out" with scenarios {
  input = """
    FJELLVANN KRAFT         GENERAL LEDGER                    PAGE   1

    DATE      VOUCHER  DESCRIPTION                                 AMOUNT
    --------  -------  ------------------------------------  ------------
    4100 Turbines
                       Beg. balance as at March 1, 1994              0.00
    02/03/94  V-1      Seals                                       100.00
    03/03/94  V-2      Prior balance on May invoice                 25.00
                       Ending balance 31 March 1994                125.00
                       Total 4100                                  125.00

    """

  stdout = """
    page,line,section,DATE,VOUCHER,DESCRIPTION,AMOUNT
    1,7,4100 Turbines,02/03/94,V-1,Seals,100.00
    1,8,4100 Turbines,03/03/94,V-2,Prior balance on May invoice,25.00

    """

  expect unprint("", input) == finished(stdout, "2 records, 3 totals checked, 0 problems")
}

test "the accounts may be printed in place of the records" with scenarios {
  expect unprint("ledger.txt --debit debit --credit CREDIT --accounts") == CommandResult {
    ..unprint("ledger.txt"),
    stdout: """
      section,opening,debit,credit,closing
      STATION: BLÅSJØ > 4100 Turbine maintenance,0.00,12140.50,0.00,12140.50
      STATION: BLÅSJØ > 4200 Dam and waterways,0.00,21375.25,5000.00,16375.25
      STATION: LOWER FALLS > 3000 Power sales,0.00,0.00,977654.10,-977654.10

      """,
  }
}

test "the options for balances have to name different columns of amounts" with scenarios {
  (options, message) = each(
    ("--debit RATE", "no column of amounts is titled RATE"),
    ("--debit RATE --roles", "no column of amounts is titled RATE"),
    ("--debit DEBIT --credit VOUCHER", "no column of amounts is titled VOUCHER"),
    ("--debit DEBIT --balance VOUCHER", "no column of amounts is titled VOUCHER"),
    ("--debit DEBIT --credit CREDIT --balance CREDIT", "more than one option names the column"),
    ("--debit DEBIT --credit debit", "more than one option names the column debit"),
    ("--credit CREDIT", "need --debit"),
    ("--balance CREDIT", "need --debit"),
    ("--accounts", "need --debit"),
    ("--debit DEBIT --accounts --roles", "--accounts can't be used with --roles"),
  )

  ended = unprint("ledger.txt {options}")
  expect ended.exit_code == 2 and ended.stdout == "" and ended.stderr.contains(message)
}

test "a title that two columns of amounts have is refused" with scenarios {
  expect unprint("--debit NOK", "ITEM     NOK     NOK\nOil     1.00    2.00\n")
    == refused("more than one column of amounts is titled NOK")
}

test "a total that's brought forward under a new name isn't its opening balance" with scenarios {
  input = """
    FJELLVANN KRAFT         GENERAL LEDGER                    PAGE   1

    DATE      VOUCHER  DESCRIPTION                                  DEBIT        CREDIT
    --------  -------  ------------------------------------  ------------  ------------
    1920 Bank
                       Opening balance                             500.00
    02/03/94  R-1      Power sales                                 200.00
    09/03/94  C-2      Payroll                                                    80.00
                       Total 1920                                  700.00         80.00
    1930 Savings
                       Carried forward                             700.00         80.00
    \u{c}FJELLVANN KRAFT         GENERAL LEDGER                    PAGE   2

    DATE      VOUCHER  DESCRIPTION                                  DEBIT        CREDIT
    --------  -------  ------------------------------------  ------------  ------------
                       Brought forward                             700.00         80.00
                       Opening balance                              40.00
    10/03/94  R-3      Interest                                      2.00
                       Total 1930                                   42.00          0.00
                       Grand total                                 742.00         80.00

    """

  stdout = """
    section,opening,debit,credit,closing
    1920 Bank,500.00,200.00,80.00,620.00
    1930 Savings,40.00,2.00,0.00,42.00

    """

  expect unprint("--debit DEBIT --credit CREDIT --accounts", input)
    == finished(stdout, "3 records, 5 totals checked, 0 problems")
}

test "a right ledger's balances are checked over a page break" with scenarios {
  input = """
    FJELLVANN KRAFT         GENERAL LEDGER                    PAGE   1

    DATE      VOUCHER  DESCRIPTION                                  DEBIT        CREDIT       BALANCE
    --------  -------  ------------------------------------  ------------  ------------  ------------
    1920 Bank
                       Beginning balance 1 March 1994                                          500.00
    02/03/94  R-1      Power sales                                 200.00                      700.00
    09/03/94  C-2      Payroll                                                    80.00        620.00
                       Carried forward                             200.00         80.00        620.00
    \u{c}FJELLVANN KRAFT         GENERAL LEDGER                    PAGE   2

    DATE      VOUCHER  DESCRIPTION                                  DEBIT        CREDIT       BALANCE
    --------  -------  ------------------------------------  ------------  ------------  ------------
                       Brought forward                             200.00         80.00        620.00
    15/03/94  C-3      Turbine oil                                                20.00
    15/03/94  C-4      Crane hire                                                650.00       50.00CR
                       Total 1920                                  200.00        750.00
                       Ending balance as of 31 Mar 1994                                       50.00CR

    """

  stdout = """
    page,line,section,DATE,VOUCHER,DESCRIPTION,DEBIT,CREDIT,BALANCE
    1,7,1920 Bank,02/03/94,R-1,Power sales,200.00,,700.00
    1,8,1920 Bank,09/03/94,C-2,Payroll,,80.00,620.00
    2,15,1920 Bank,15/03/94,C-3,Turbine oil,,20.00,
    2,16,1920 Bank,15/03/94,C-4,Crane hire,,650.00,-50.00

    """

  expect unprint("--debit DEBIT --credit CREDIT --balance BALANCE", input)
    == finished(stdout, "4 records, 4 totals checked, 0 problems")
}

test "balances may be printed as debits and credits" with scenarios {
  input = """
    FJELLVANN KRAFT         GENERAL LEDGER                    PAGE   1

    DATE      VOUCHER  DESCRIPTION                                  DEBIT        CREDIT
    --------  -------  ------------------------------------  ------------  ------------
    1920 Bank
    01/03/94           Opening balance                             500.00
    02/03/94  R-1      Power sales                                 200.00
    09/03/94  C-2      Payroll                                                    80.00
                       Balance carried forward                     620.00
    \u{c}FJELLVANN KRAFT         GENERAL LEDGER                    PAGE   2

    DATE      VOUCHER  DESCRIPTION                                  DEBIT        CREDIT
    --------  -------  ------------------------------------  ------------  ------------
                       Balance brought forward                     620.00
    15/03/94  C-3      Turbine oil                                                20.00
                       Total 1920                                  700.00        100.00
                       Closing balance                             600.00

    2400 Suppliers
                       Balance brought forward                                    30.00
    16/03/94  C-4      Seals                                                       4.25
                       Total 2400                                                 34.25
                       Closing balance                                            34.25

                       Grand total                                 700.00        134.25

    """

  stdout = """
    section,opening,debit,credit,closing
    1920 Bank,500.00,200.00,100.00,600.00
    2400 Suppliers,-30.00,0.00,4.25,-34.25

    """

  expect unprint("--debit DEBIT --credit CREDIT --accounts", input)
    == finished(stdout, "4 records, 7 totals checked, 0 problems")
}

test "a lost entry doesn't flag every later running balance" with scenarios {
  input = """
    FJELLVANN KRAFT         GENERAL LEDGER                    PAGE   1

    DATE      VOUCHER  DESCRIPTION                                  DEBIT        CREDIT       BALANCE
    --------  -------  ------------------------------------  ------------  ------------  ------------
    1920 Bank
                       Opening balance                                                         500.00
    02/03/94  R-1      Power sales                                 200.00                      700.00
    15/03/94  C-3      Turbine oil                                                20.00        600.00
    16/03/94  C-4      Seals                                                       5.00
    16/03/94  R-5      Grid refund                                  10.00                      605.00
                       Closing balance                                                         605.00

    """

  stdout = """
    section,opening,debit,credit,closing
    1920 Bank,500.00,210.00,25.00,685.00

    """

  expect unprint("--debit DEBIT --credit CREDIT --balance BALANCE --accounts", input)
    == finished(stdout, "4 records, 1 total checked, 2 problems", [
      "page 1, line 8: entry: the balance is printed as 600.00, but comes to 680.00 (difference -80.00)",
      "page 1, line 11: Closing balance: the balance is printed as 605.00, but comes to 685.00 (difference -80.00)",
    ])
}

test "entries outside all sections are one account" with scenarios {
  input = """
    FJELLVANN KRAFT         GENERAL LEDGER                    PAGE   1

    DATE      VOUCHER  DESCRIPTION                                 AMOUNT       BALANCE
    --------  -------  ------------------------------------  ------------  ------------
                       Previous balance                                          100.00
    02/03/94  R-1      Power sales                                  20.00        120.00
    09/03/94  C-2      Payroll                                      -8.00        121.00
    15/03/94  C-3      Turbine oil                                  -2.00        110.00
                       Ending balance                                            110.00

    """

  stdout = """
    page,line,section,DATE,VOUCHER,DESCRIPTION,AMOUNT,BALANCE
    1,6,,02/03/94,R-1,Power sales,20.00,120.00
    1,7,,09/03/94,C-2,Payroll,-8.00,121.00
    1,8,,15/03/94,C-3,Turbine oil,-2.00,110.00

    """

  expect unprint("--debit AMOUNT --balance BALANCE", input)
    == finished(stdout, "3 records, 1 total checked, 1 problem", [
      "page 1, line 7: entry: the balance is printed as 121.00, but comes to 112.00 (difference 9.00)",
    ])
}

test "a total's balance has those of all its accounts" with scenarios {
  input = """
    FJELLVANN KRAFT         GENERAL LEDGER                    PAGE   1

    DATE      VOUCHER  DESCRIPTION                                  DEBIT        CREDIT       BALANCE
    --------  -------  ------------------------------------  ------------  ------------  ------------
    STATION: DAM
      4100 Turbines
                       Opening balance                                                         100.00
    02/03/94  V-1      Seals                                        10.00                      110.00
                       Total 4100                                   10.00          0.00        110.00
      4200 Gates
                       Opening balance                                                          40.00
                       Closing balance                                                          40.00
      4300 Roads
    03/03/94  V-2      Refund                                                      5.00         -5.00
                       Total 4300                                    0.00          5.00         -5.00
                       Station total                                10.00          5.00
                       Closing balance                                                         145.00
    STATION: FALLS
      4100 Turbines
                       Opening balance                                                           7.00
    04/03/94  V-3      Oil                                           1.00                        8.00
                       Total 4100                                    1.00          0.00          8.00
                       Station total                                 1.00          0.00          8.00
                       Grand total                                  11.00          5.00        113.00

    """

  stdout = """
    section,opening,debit,credit,closing
    STATION: DAM > 4100 Turbines,100.00,10.00,0.00,110.00
    STATION: DAM > 4200 Gates,40.00,0.00,0.00,40.00
    STATION: DAM > 4300 Roads,0.00,0.00,5.00,-5.00
    STATION: FALLS > 4100 Turbines,7.00,1.00,0.00,8.00

    """

  expect unprint("--debit DEBIT --credit CREDIT --balance BALANCE --accounts", input)
    == finished(stdout, "3 records, 8 totals checked, 1 problem", [
      "page 1, line 24: Grand total: the balance is printed as 113.00, but comes to 153.00 (difference -40.00)",
    ])
}

const invoice_register = """
  FJELLVANN KRAFT      INVOICE REGISTER              PAGE   1

  VENDOR  NAME                          INVOICE           AMOUNT
  ------  ----------------------------  ----------  ------------
  10010   Allis Turbine Service         A-5521          4,200.00
                                        A-5530            310.00
                                        A-5544          1,000.00
          Vendor total                                  5,510.00

  10240   Nordic Lubricants             B-7120            450.25
                                        B-7188             99.75
          Vendor total                                    550.00

          Grand total                                   6,060.00

  """

test "a vendor's number and name are filled in" with scenarios {
  stdout = """
    page,line,section,VENDOR,NAME,INVOICE,AMOUNT
    1,5,,10010,Allis Turbine Service,A-5521,4200.00
    1,6,,10010,Allis Turbine Service,A-5530,310.00
    1,7,,10010,Allis Turbine Service,A-5544,1000.00
    1,10,,10240,Nordic Lubricants,B-7120,450.25
    1,11,,10240,Nordic Lubricants,B-7188,99.75

    """

  expect unprint("--fill VENDOR --fill NAME", invoice_register)
    == finished(stdout, "5 records, 3 totals checked, 0 problems")
}

test "a subtotal doesn't stop a field from being filled" with scenarios {
  input = """
    FJELLVANN KRAFT         GENERAL LEDGER                    PAGE   1

    DATE      VOUCHER  DESCRIPTION                                  DEBIT        CREDIT
    --------  -------  ----------------------------------    ------------  ------------
    4100 Turbine maintenance
    01/03/94  V-1041   Guide vane bearings                       1,200.00
                       Freight                                      80.00
                       Subtotal                                  1,280.00
              V-1042   Shaft seals                                 300.00
                       Returned packing                                           20.00
                       Subtotal                                    300.00         20.00
    02/03/94  V-1043   Turbine oil                                 450.25
                       Subtotal                                    450.25
                       Total 4100                                2,030.25         20.00

    """

  stdout = """
    page,line,section,DATE,VOUCHER,DESCRIPTION,DEBIT,CREDIT
    1,6,4100 Turbine maintenance,01/03/94,V-1041,Guide vane bearings,1200.00,
    1,7,4100 Turbine maintenance,01/03/94,,Freight,80.00,
    1,9,4100 Turbine maintenance,01/03/94,V-1042,Shaft seals,300.00,
    1,10,4100 Turbine maintenance,01/03/94,,Returned packing,,20.00
    1,12,4100 Turbine maintenance,02/03/94,V-1043,Turbine oil,450.25,

    """

  expect unprint("--fill date", input)
    == finished(stdout, "5 records, 4 totals checked, 0 problems")
}

const ledger_with_few_dates = """
  FJELLVANN KRAFT         GENERAL LEDGER                    PAGE   1

  DATE      VOUCHER  DESCRIPTION                                  DEBIT        CREDIT
  --------  -------  ----------------------------------    ------------  ------------
  4100 Turbine maintenance
  01/03/94  V-1041   Guide vane bearings                       1,200.00
            V-1042   Shaft seals                                 300.00
                     Total 4100                                1,500.00

  4200 Dam and waterways
            V-1043   Divers                                      800.00
            V-1044   Crane hire                                  150.00
  09/03/94  V-1045   Concrete                                     50.00
            V-1046   Returned forms                                             25.00
                     Total 4200                                1,000.00         25.00

  """

test "nothing is filled in from another section" with scenarios {
  stdout = """
    page,line,section,DATE,VOUCHER,DESCRIPTION,DEBIT,CREDIT
    1,6,4100 Turbine maintenance,01/03/94,V-1041,Guide vane bearings,1200.00,
    1,7,4100 Turbine maintenance,01/03/94,V-1042,Shaft seals,300.00,
    1,11,4200 Dam and waterways,,V-1043,Divers,800.00,
    1,12,4200 Dam and waterways,,V-1044,Crane hire,150.00,
    1,13,4200 Dam and waterways,09/03/94,V-1045,Concrete,50.00,
    1,14,4200 Dam and waterways,09/03/94,V-1046,Returned forms,,25.00

    """

  expect unprint("--fill DATE", ledger_with_few_dates)
    == finished(stdout, "6 records, 2 totals checked, 0 problems")
}

test "a field isn't filled if a named one further left is printed" with scenarios {
  input = """
    FJELLVANN KRAFT         GENERAL LEDGER                    PAGE   1

    DATE      VOUCHER  DESCRIPTION                                  DEBIT        CREDIT
    --------  -------  ----------------------------------    ------------  ------------
    4100 Turbine maintenance
    01/03/94  V-1041   Guide vane bearings                       1,200.00
                       Freight                                      80.00
              V-1042   Shaft seals                                 300.00
                       Returned packing                                           20.00
    02/03/94           Bank charge                                   5.00
                       Postage                                       2.50
    03/03/94  V-1043   Turbine oil                                 450.25
                       Total 4100                                2,037.75         20.00

    """

  stdout = """
    page,line,section,DATE,VOUCHER,DESCRIPTION,DEBIT,CREDIT
    1,6,4100 Turbine maintenance,01/03/94,V-1041,Guide vane bearings,1200.00,
    1,7,4100 Turbine maintenance,01/03/94,V-1041,Freight,80.00,
    1,8,4100 Turbine maintenance,01/03/94,V-1042,Shaft seals,300.00,
    1,9,4100 Turbine maintenance,01/03/94,V-1042,Returned packing,,20.00
    1,10,4100 Turbine maintenance,02/03/94,,Bank charge,5.00,
    1,11,4100 Turbine maintenance,02/03/94,,Postage,2.50,
    1,12,4100 Turbine maintenance,03/03/94,V-1043,Turbine oil,450.25,

    """

  expect unprint(each("--fill VOUCHER --fill DATE", "--fill DATE --fill VOUCHER"), input)
    == finished(stdout, "7 records, 1 total checked, 0 problems")
}

test "a filled field is quoted, and the problems stay as they are" with scenarios {
  input = """
    FJELLVANN KRAFT      INVOICE REGISTER              PAGE   1

    VENDOR  NAME                          INVOICE           AMOUNT
    ------  ----------------------------  ----------  ------------
    10310   Berg, Dahl & "Sons"           C-101             100.00
                                          C-102              25.50
            Vendor total                                    125.00

    10320   Tøkke Dykkerservice           D-7               800.00
                                          D-8               200.00
            Vendor total                                  1,000.00

    """

  stdout = "page,line,section,VENDOR,NAME,INVOICE,AMOUNT\n"
    + "1,5,,10310,\"Berg, Dahl & \"\"Sons\"\"\",C-101,100.00\n"
    + "1,6,,10310,\"Berg, Dahl & \"\"Sons\"\"\",C-102,25.50\n"
    + "1,9,,10320,Tøkke Dykkerservice,D-7,800.00\n"
    + "1,10,,10320,Tøkke Dykkerservice,D-8,200.00\n"

  expect unprint("--fill VENDOR --fill NAME", input)
    == finished(stdout, "4 records, 2 totals checked, 1 problem", [
      "page 1, line 7: Vendor total: AMOUNT is printed as 125.00, but the sum of 2 entries from line 5 on is 125.50 (difference -0.50)",
    ])
}

test "filling makes no difference to the accounts" with scenarios {
  stdout = """
    section,opening,debit,credit,closing
    4100 Turbine maintenance,0.00,1500.00,0.00,1500.00
    4200 Dam and waterways,0.00,1000.00,25.00,975.00

    """

  expect unprint("--fill DATE --debit DEBIT --credit CREDIT --accounts", ledger_with_few_dates)
    == finished(stdout, "6 records, 2 totals checked, 0 problems")
}

test "an unknown title can't be filled, whatever is to be printed" with scenarios {
  others = each("", "--fill NAME", "--roles", "--debit AMOUNT --accounts")
  expect unprint("--fill SUPPLIER {others}", invoice_register)
    == refused("no column is titled SUPPLIER")
}

test "filling makes no difference to the roles" with scenarios {
  expect unprint("ledger.txt --roles --fill DATE") == CommandResult { stdout: sample.roles }
}

test "an amount keeps the thousands that are left of its title" with scenarios {
  input = """
    DATE      DESCRIPTION       AMOUNT
    01/03/94  Guide bearing  12 450,00
    02/03/94  Shaft seal, new   300,00
              Total          92 750,00

    """

  stdout = """
    page,line,section,DATE,DESCRIPTION,AMOUNT
    1,2,,01/03/94,Guide bearing,12450.00
    1,3,,02/03/94,"Shaft seal, new",300.00

    """

  expect unprint("--decimal-comma", input)
    == finished(stdout, "2 records, 1 total checked, 1 problem", [
      "page 1, line 4: Total: AMOUNT is printed as 92750.00, but the sum of 2 entries from line 2 on is 12750.00 (difference 80000.00)",
    ])
}

test "a quantity under its own title isn't the thousands of a price" with scenarios {
  input = """
    FJELLVANN KRAFT        PURCHASE JOURNAL           PAGE   1

    DATE      DESCRIPTION           QTY  PRICE          AMOUNT
    --------  --------------------  --- ------  --------------
    4100 Turbines
    01/03/94  Guide vane bearings    12 450.00        5 400.00
    02/03/94  Runner for unit 2                   1 250 000.00
    03/03/94  Shaft seals             3 100.00          300.00
    04/03/94  Returned bearings       4 450.00       -1 800.00
              Total 4100                          1 253 900.00

    """

  stdout = """
    page,line,section,DATE,DESCRIPTION,QTY,PRICE,AMOUNT
    1,6,4100 Turbines,01/03/94,Guide vane bearings,12,450.00,5400.00
    1,7,4100 Turbines,02/03/94,Runner for unit 2,,,1250000.00
    1,8,4100 Turbines,03/03/94,Shaft seals,3,100.00,300.00
    1,9,4100 Turbines,04/03/94,Returned bearings,4,450.00,-1800.00

    """

  expect unprint("", input) == finished(stdout, "4 records, 1 total checked, 0 problems")
}

test "a total in a column that can't be read is reported" with scenarios {
  input = """
    DATE      DESCRIPTION            HOURS    SHARE        COST
    --------  -------------------  -------  -------  ----------
    01/03/94  Guide vane bearings     4.50    60.0%     £450.00
    02/03/94  Shaft seals             3.00    40.0%     £300.00
              Total                   7.50   100.0%     £999.00

    """

  stdout = """
    page,line,section,DATE,DESCRIPTION,HOURS,SHARE,COST
    1,3,,01/03/94,Guide vane bearings,4.50,60.0%,£450.00
    1,4,,02/03/94,Shaft seals,3.00,40.0%,£300.00

    """

  expect unprint("", input) == finished(stdout, "2 records, 1 total checked, 1 problem", [
    "page 1, line 5: COST can't be checked: £999.00 isn't under a column of amounts",
  ])

  expect unprint("--unsummed cost", input)
    == finished(stdout, "2 records, 1 total checked, 0 problems")
}

test "the entry under a subtotal's double rule is a record" with scenarios {
  input = """
    NAME           INVOICE      AMOUNT
    -------------  -------  ----------
    Allis Turbine  A-5521       100.00
                   A-5522        50.00
                            ----------
    Vendor total                150.00
                            ==========
    Nordic Oil     B-7120        70.00
                   B-7121        10.00
                            ----------
    Vendor total                 80.00
                            ==========
    All vendors                 230.00

    """

  stdout = """
    page,line,section,NAME,INVOICE,AMOUNT
    1,3,,Allis Turbine,A-5521,100.00
    1,4,,Allis Turbine,A-5522,50.00
    1,8,,Nordic Oil,B-7120,70.00
    1,9,,Nordic Oil,B-7121,10.00

    """

  expect unprint("--fill NAME", input)
    == finished(stdout, "4 records, 3 totals checked, 0 problems")
}

test "a time or a sheet's number in the heading names no section" with scenarios {
  input = """
    FJELLVANN KRAFT     GENERAL LEDGER          PAGE 1
    RUN 04/05/94 14:22
    Sheet 1
    STATION: UPPER DAM
    DATE      DESCRIPTION                       AMOUNT
    --------  ----------------------------  ----------
    4100 Turbines
    01/03/94  Seals                             100.00
    \u{c}FJELLVANN KRAFT     GENERAL LEDGER          PAGE 2
    RUN 04/05/94 14:23
    Sheet 2
    STATION: UPPER DAM
    DATE      DESCRIPTION                       AMOUNT
    --------  ----------------------------  ----------
    02/03/94  Oil                                50.00
              Total 4100                        150.00
    \u{c}FJELLVANN KRAFT     GENERAL LEDGER          PAGE 3
    RUN 04/05/94 14:23
    Sheet 3
    STATION: LOWER DAM
    DATE      DESCRIPTION                       AMOUNT
    --------  ----------------------------  ----------
    4200 Gates
    03/03/94  Divers                             10.00
              Total 4200                         10.00
              Grand total                       160.00

    """

  stdout = """
    page,line,section,DATE,DESCRIPTION,AMOUNT
    1,8,STATION: UPPER DAM > 4100 Turbines,01/03/94,Seals,100.00
    2,15,STATION: UPPER DAM > 4100 Turbines,02/03/94,Oil,50.00
    3,24,STATION: LOWER DAM > 4200 Gates,03/03/94,Divers,10.00

    """

  expect unprint("", input) == finished(stdout, "3 records, 3 totals checked, 0 problems")
}

test "a vendor's later invoices may have plain numbers" with scenarios {
  input = """
    VENDOR  NAME           INVOICE      AMOUNT
    ------  -------------  -------  ----------
    10010   Allis Turbine  5521         100.00
                           5530         200.00
            Vendor total                300.00
    10240   Nordic Oil     007120        10.00
                           007188        20.00
            Vendor total                 30.00
            Grand total                 330.00

    """

  stdout = """
    page,line,section,VENDOR,NAME,INVOICE,AMOUNT
    1,3,,10010,Allis Turbine,5521,100.00
    1,4,,10010,Allis Turbine,5530,200.00
    1,6,,10240,Nordic Oil,007120,10.00
    1,7,,10240,Nordic Oil,007188,20.00

    """

  expect unprint("--fill VENDOR --fill NAME", input)
    == finished(stdout, "4 records, 3 totals checked, 0 problems")
}

test "the roles allow for an unsummed column, and for an unknown one" with scenarios {
  input = """
    NAME           INVOICE   AMOUNT
    Allis Turbine  5521      100.00
                   5530      200.00
    """

  (title, role) = each(("INVOICE", "detail "), ("RATE", "unknown "))
  expect unprint("--roles --unsummed {title}", input).stdout.lines()[2].starts_with(role)
}

test "a column of amounts that's checked can't be filled" with scenarios {
  input = """
    DATE      DESCRIPTION         DEBIT    CREDIT
    --------  ---------------  --------  --------
    01/03/94  Refund on seals               40.00
    02/03/94  Bearings           100.00
    03/03/94  Freight              5.00
    04/03/94  Grease               6.00         -
    05/03/94  Oil                  1.00
              Total              112.00     40.00

    """

  others = each(
    "",
    "--roles",
    "--debit DEBIT --accounts",
    "--unsummed DEBIT",
    "--unsummed CREDIT --debit CREDIT",
    "--unsummed CREDIT --debit DEBIT --credit CREDIT",
    "--unsummed CREDIT --debit DEBIT --balance CREDIT",
  )

  expect unprint("--fill {each("CREDIT", "credit")} {others}", input) == refused(
    "CREDIT holds amounts, so it can only be filled if it's --unsummed, and isn't named by --debit, --credit or --balance"
  )
}

test "a rate isn't filled in where a dash or a word was printed" with scenarios {
  input = """
    DATE      DESCRIPTION     RATE    AMOUNT
    --------  ------------  ------  --------
    01/03/94  Firm power      1.50     10.00
    02/03/94  Firm power               10.00
    03/03/94  Meter rent         -     20.00
    04/03/94  Meter rent               20.00
    05/03/94  Spot sales      1.60     30.00
    06/03/94  Spot sales      1.70     30.00
    07/03/94  Connection       N/A     40.00
    08/03/94  Connection               40.00
              Total                   200.00

    """

  stdout = """
    page,line,section,DATE,DESCRIPTION,RATE,AMOUNT
    1,3,,01/03/94,Firm power,1.50,10.00
    1,4,,02/03/94,Firm power,1.50,10.00
    1,5,,03/03/94,Meter rent,,20.00
    1,6,,04/03/94,Meter rent,,20.00
    1,7,,05/03/94,Spot sales,1.60,30.00
    1,8,,06/03/94,Spot sales,1.70,30.00
    1,9,,07/03/94,Connection N/A,,40.00
    1,10,,08/03/94,Connection,,40.00

    """

  expect unprint("--fill RATE --unsummed RATE", input)
    == finished(stdout, "8 records, 1 total checked, 0 problems")
}

test "a cash book, with CR LF, page totals and several kinds of sign" with scenarios {
  input = """
    FJELLVANN KRAFT      CASH BOOK           PAGE 1
    DATE      DESCRIPTION                    AMOUNT
    --------  ------------------------  -----------
    01/03/94  Power sales               $1,200.00
    02/03/94  Refund on seals              (50.00)
              Page total                 1,150.00
    FJELLVANN KRAFT      CASH BOOK           PAGE 2
    DATE      DESCRIPTION                    AMOUNT
    --------  ------------------------  -----------
    03/03/94  Bank charge                    5.25-
    04/03/94  Grid credit                   10.00CR
              Page total                   -15.25
              Grand total                1,134.75

    """

  stdout = """
    page,line,section,DATE,DESCRIPTION,AMOUNT
    1,4,,01/03/94,Power sales,1200.00
    1,5,,02/03/94,Refund on seals,-50.00
    2,10,,03/03/94,Bank charge,-5.25
    2,11,,04/03/94,Grid credit,-10.00

    """

  expect unprint("", input.replace("\n", "\r\n"))
    == finished(stdout, "4 records, 3 totals checked, 0 problems")
}

test "a report may have both an amount that can't be read and no total" with scenarios {
  input = """
    DATE      DESCRIPTION          AMOUNT
    4100 Turbines
    01/03/94  Seals                100.00
    02/03/94  Oil                   5O.00
    03/03/94  Crane                 25.00

    """

  stdout = """
    page,line,section,DATE,DESCRIPTION,AMOUNT
    1,3,4100 Turbines,01/03/94,Seals,100.00
    1,4,4100 Turbines,02/03/94,Oil,
    1,5,4100 Turbines,03/03/94,Crane,25.00

    """

  expect unprint("", input) == finished(stdout, "3 records, 0 totals checked, 2 problems", [
    "page 1, line 4: AMOUNT can't be read as an amount: 5O.00",
    "no total covers 3 entries from line 3 on",
  ])
}

test "a total's figure gets one message, by where it is and what else the line has" with scenarios {
  input = """
    DATE      DESCRIPTION                      HOURS        COST
    --------  -----------------------------  -------  ----------
    01/03/94  Guide vane bearings and seals     4.50     £450.00
              Subtotal  4.50
    02/03/94  Shaft seals and packing           3.00     £300.00
              Subtotal  3.00                    7.50
    03/03/94  Turbine oil in drums              1.00     £100.00
              Subtotal                          1.00     £100.00

    """

  stdout = """
    page,line,section,DATE,DESCRIPTION,HOURS,COST
    1,3,,01/03/94,Guide vane bearings and seals,4.50,£450.00
    1,5,,02/03/94,Shaft seals and packing,3.00,£300.00
    1,7,,03/03/94,Turbine oil in drums,1.00,£100.00

    """

  expect unprint("", input) == finished(stdout, "3 records, 2 totals checked, 3 problems", [
    "page 1, line 4: can't tell what this line is: Subtotal 4.50",
    "page 1, line 6: 3.00 isn't under a column of amounts",
    "page 1, line 8: COST can't be checked: £100.00 isn't under a column of amounts",
  ])
}

test "an amount that comes after the next section's name is reported, and stays with its entry"
    with scenarios {
  input = """
    DATE      DESCRIPTION          AMOUNT
    4100 Turbines
    01/03/94  Oil                    1.00
    02/03/94  Seals and
    \u{c}DATE      DESCRIPTION          AMOUNT
    4200 Gates
              bearings               5.00
    03/03/94  Divers                10.00
              Grand total           16.00

    """

  stdout = """
    page,line,section,DATE,DESCRIPTION,AMOUNT
    1,3,4100 Turbines,01/03/94,Oil,1.00
    1,4,4100 Turbines,02/03/94,Seals and bearings,5.00
    2,8,4200 Gates,03/03/94,Divers,10.00

    """

  expect unprint("", input) == finished(stdout, "3 records, 1 total checked, 1 problem", [
    "page 2, line 7: these amounts were added to the last entry, which is in another section",
  ])
}

test "an unknown title can't be unsummed, though --roles allows it" with scenarios {
  input = """
    NAME           INVOICE   AMOUNT
    Allis Turbine  5521      100.00
                   5530      200.00

    """

  stdout = """
    heading    |NAME           INVOICE   AMOUNT
    detail     |Allis Turbine  5521      100.00
    unknown    |               5530      200.00

    """

  expect unprint("--unsummed RATE", input) == refused("no column is titled RATE")
  expect unprint("--roles --unsummed RATE", input) == CommandResult { stdout }
}

test "a line with a code and an amount completes the entry above it, or else is one"
    with scenarios {
  input = """
    DATE      DESCRIPTION          JOB    AMOUNT
    01/03/94  Shaft seals          310    100.00
    02/03/94  Guide bearings
                                   412    200.00
                                   007     50.00
              Total                       350.00

    """

  stdout = """
    page,line,section,DATE,DESCRIPTION,JOB,AMOUNT
    1,2,,01/03/94,Shaft seals,310,100.00
    1,3,,02/03/94,Guide bearings,412,200.00
    1,5,,,,007,50.00

    """

  expect unprint("", input) == finished(stdout, "3 records, 1 total checked, 0 problems")
}

test "spaced groups and a far minus are read under titles on two lines" with scenarios {
  input = """
    FJELLVANN KRAFT      STORES ISSUED

                        ISSUED        RETURNED
    ITEM                 VALUE           VALUE
    Seals for unit 2    450.00
    Vanes for unit 12 3 450.00
    Oil, drum          -  5.00        1 000.00
    Total             3 895.00        1 000.00

    """

  stdout = """
    page,line,section,ITEM,ISSUED VALUE,RETURNED VALUE
    1,5,,Seals for unit 2,450.00,
    1,6,,Vanes for unit 12,3450.00,
    1,7,,"Oil, drum",-5.00,1000.00

    """

  expect unprint("", input) == finished(stdout, "3 records, 1 total checked, 0 problems")
}
