// These tests run the real main on a simulated machine.
import sim
import server/scenarios { CommandResult, main_host, run_command, start_command, write_file }
import ./sample

fn with_tool(scene: fn()) {
  scenarios.run(main, autostart: false, files: [("ledger.txt", sample.ledger)], scene)
}

// Runs the command once, with the sample in ledger.txt.
pub fn unprint(arguments: Str, input: Str = "") -> CommandResult {
  var ended = CommandResult {}
  with_tool(() => { ended = run_command(arguments, input: input) })
  ended
}

// How a run ends if it reads the whole report.
pub fn finished(stdout: Str, summary: Str, problems: [Str] = []) -> CommandResult {
  CommandResult {
    exit_code: if problems.is_empty() { 0 } else { 1 },
    stdout,
    stderr: problems.map(problem => "{problem}\n").join("") + "{summary}\n",
  }
}

pub fn refused(message: Str) -> CommandResult {
  CommandResult { exit_code: 2, stderr: "unprint: {message}\n" }
}

test "each line of the sample gets its role" with scenarios {
  expected = CommandResult { stdout: sample.roles }
  expect unprint("ledger.txt --roles") == expected
  expect unprint("- --roles", sample.ledger) == expected
}

test "the sample's records are recovered, and its wrong subtotal is reported" with scenarios {
  expect unprint("ledger.txt")
    == finished(sample.records, "8 records, 8 totals checked, 1 problem", [
      "page 2, line 38: Total 3000: CREDIT is printed as 977645.10, but the sum of 2 entries from line 35 on is 977654.10 (difference -9.00)",
    ])
}

test "a report that adds up exits with 0" with scenarios {
  expect unprint("", sample.ledger.replace("977,645.10", "977,654.10"))
    == finished(sample.records, "8 records, 8 totals checked, 0 problems")
}

test "a report may have decimal commas, and several columns that aren't summed" with scenarios {
  input = """
    ITEM         RATE      AMOUNT     BALANCE
    Oil          1,50    1.000,50    1.000,50
    Gas          1,50        0,50-   1.000,00
    Total        1,50    1.000,01    1.000,00
    """

  expect unprint("--decimal-comma --unsummed rate --unsummed BALANCE", input)
    == finished(
      "page,line,section,ITEM,RATE,AMOUNT,BALANCE\n1,2,,Oil,1.50,1000.50,1000.50\n1,3,,Gas,1.50,-0.50,1000.00\n",
      "2 records, 1 total checked, 1 problem",
      [
        "page 1, line 4: Total: AMOUNT is printed as 1000.01, but the sum of 2 entries from line 2 on is 1000.00 (difference 0.01)",
      ],
    )
}

test "input that can't be used is refused" with scenarios {
  expect unprint("x") == refused("\"x\": no such file or folder")
  expect unprint("ledger.txt --unsummed RATE") == refused("no column is titled RATE")

  ended = unprint(each("", "ledger.txt --decimal-comma"), "")
  expect ended.exit_code == 2 and ended.stdout == ""
  expect ended.stderr.contains("found no column titles")
}

test "a reader that goes away ends the tool with 141" with scenarios {
  with_tool(() => {
    process = start_command("ledger.txt")
    process.close_output()
    expect process.wait_for_exit(1m) == 141
  })
}

// It's just over 1 MB. The line under its heading could name a section, so it's read twice.
fn large_report() -> List<u8> {
  top = "LEDGER{"PAGE 1".pad_start(112)}\nMARCH\nDATE      {"ITEM".pad_end(100)}  AMOUNT\n"
  entries = "01/03/94  {"Oil".pad_end(100)}    1.00\n".repeat(30)
  concat(["{top}{entries}\u{c}".repeat(280), "Total{"8400.00".pad_start(113)}\n"])
}

// A file's size is known after this many of a run's file operations.
const operations_to_open = 4

// Changes the large report before each later operation of a run in turn, and checks each result.
fn change_while_reading(
  options: Str,
  change: concurrent fn(edit List<u8>),
  check: fn(CommandResult),
) {
  var operation = operations_to_open + 1
  loop {
    write_file("large.txt", large_report())
    (ended, changed) = sim.pause_at_file_operation(
      operation,
      1m,
      () => run_command("large.txt {options}"),
      _ => main_host().edit_disk(disk => change(edit disk.files["large.txt"])),
    )

    if changed is none { break }
    check(ended)
    operation += 1
  }

  expect operation > 20
}

fn run_on_large_report(options: Str) -> CommandResult {
  write_file("large.txt", large_report())
  whole = run_command("large.txt {options}")
  expect whole.exit_code == 0
  whole
}

// What was written is the start of the whole output, and no summary makes it look finished.
fn expect_given_up(ended: CommandResult, whole: CommandResult, reason: Str) {
  expect ended.exit_code == 2 and ended.stderr == "unprint: \"large.txt\": {reason}\n"
  expect whole.stdout.starts_with(ended.stdout) and ended.stdout != whole.stdout
}

test "a large file that shrinks while it's read gives exit code 2" with scenarios {
  set_time_limit(120s)
  options = each("", "--roles")
  with_tool(() => {
    whole = run_on_large_report(options)
    change_while_reading(
      options,
      (edit bytes) => bytes.truncate(bytes.size - 1),
      ended => expect_given_up(ended, whole, "it has changed since it was read"),
    )
  })
}

test "a large file that grows while it's read is read as far as it went" with scenarios {
  set_time_limit(120s)
  with_tool(() => {
    whole = run_on_large_report("")
    change_while_reading(
      "",
      (edit bytes) => bytes.extend("02/03/94  Gas                    2.00\n"),
      ended => { expect ended == whole },
    )
  })
}

test "a large file that fails at any call gives exit code 2" with scenarios {
  set_time_limit(120s)
  options = each("", "--roles")
  with_tool(() => {
    whole = run_on_large_report(options)
    var call = 0
    loop {
      main_host().edit_disk(disk => { disk.failing_calls = [call] })
      ended = run_command("large.txt {options}")
      if main_host().edit_disk(disk => disk.failing_calls.size) > 0 { break }
      expect_given_up(ended, whole, "the system reported an error")
      call += 1
    }

    expect call > 20
  })
}

test "the accounts may be printed in place of the records" with scenarios {
  expect unprint("ledger.txt --debit debit --credit CREDIT --accounts") == CommandResult {
    ..unprint("ledger.txt"),
    stdout: """
      section,opening,debit,credit,closing
      STATION: BLÅSJØ > 4100 Turbine maintenance,0.00,12140.50,0.00,12140.50
      STATION: BLÅSJØ > 4200 Dam and waterways,0.00,21375.25,5000.00,16375.25
      STATION: LOWER FALLS > 3000 Power sales,0.00,0.00,977654.10,-977654.10

      """,
  }
}

test "the options for balances have to name different columns of amounts" with scenarios {
  (options, message) = each(
    ("--debit RATE", "no column of amounts is titled RATE"),
    ("--debit RATE --roles", "no column of amounts is titled RATE"),
    ("--debit DEBIT --credit VOUCHER", "no column of amounts is titled VOUCHER"),
    ("--debit DEBIT --balance VOUCHER", "no column of amounts is titled VOUCHER"),
    ("--debit DEBIT --credit CREDIT --balance CREDIT", "more than one option names the column"),
    ("--debit DEBIT --credit debit", "more than one option names the column debit"),
    ("--credit CREDIT", "need --debit"),
    ("--balance CREDIT", "need --debit"),
    ("--accounts", "need --debit"),
    ("--debit DEBIT --accounts --roles", "--accounts can't be used with --roles"),
  )

  ended = unprint("ledger.txt {options}")
  expect ended.exit_code == 2 and ended.stdout == "" and ended.stderr.contains(message)
}

test "a title that two columns of amounts have is refused" with scenarios {
  expect unprint("--debit NOK", "ITEM     NOK     NOK\nOil     1.00    2.00\n")
    == refused("more than one column of amounts is titled NOK")
}

test "a total that's brought forward under a new name isn't its opening balance" with scenarios {
  input = """
    FJELLVANN KRAFT         GENERAL LEDGER                    PAGE   1

    DATE      VOUCHER  DESCRIPTION                                  DEBIT        CREDIT
    --------  -------  ------------------------------------  ------------  ------------
    1920 Bank
                       Opening balance                             500.00
    02/03/94  R-1      Power sales                                 200.00
    09/03/94  C-2      Payroll                                                    80.00
                       Total 1920                                  700.00         80.00
    1930 Savings
                       Carried forward                             700.00         80.00
    \u{c}FJELLVANN KRAFT         GENERAL LEDGER                    PAGE   2

    DATE      VOUCHER  DESCRIPTION                                  DEBIT        CREDIT
    --------  -------  ------------------------------------  ------------  ------------
                       Brought forward                             700.00         80.00
                       Opening balance                              40.00
    10/03/94  R-3      Interest                                      2.00
                       Total 1930                                   42.00          0.00
                       Grand total                                 742.00         80.00

    """

  stdout = """
    section,opening,debit,credit,closing
    1920 Bank,500.00,200.00,80.00,620.00
    1930 Savings,40.00,2.00,0.00,42.00

    """

  expect unprint("--debit DEBIT --credit CREDIT --accounts", input)
    == finished(stdout, "3 records, 5 totals checked, 0 problems")
}

test "a right ledger's balances are checked over a page break" with scenarios {
  input = """
    FJELLVANN KRAFT         GENERAL LEDGER                    PAGE   1

    DATE      VOUCHER  DESCRIPTION                                  DEBIT        CREDIT       BALANCE
    --------  -------  ------------------------------------  ------------  ------------  ------------
    1920 Bank
                       Beginning balance 1 March 1994                                          500.00
    02/03/94  R-1      Power sales                                 200.00                      700.00
    09/03/94  C-2      Payroll                                                    80.00        620.00
                       Carried forward                             200.00         80.00        620.00
    \u{c}FJELLVANN KRAFT         GENERAL LEDGER                    PAGE   2

    DATE      VOUCHER  DESCRIPTION                                  DEBIT        CREDIT       BALANCE
    --------  -------  ------------------------------------  ------------  ------------  ------------
                       Brought forward                             200.00         80.00        620.00
    15/03/94  C-3      Turbine oil                                                20.00
    15/03/94  C-4      Crane hire                                                650.00       50.00CR
                       Total 1920                                  200.00        750.00
                       Ending balance as of 31 Mar 1994                                       50.00CR

    """

  stdout = """
    page,line,section,DATE,VOUCHER,DESCRIPTION,DEBIT,CREDIT,BALANCE
    1,7,1920 Bank,02/03/94,R-1,Power sales,200.00,,700.00
    1,8,1920 Bank,09/03/94,C-2,Payroll,,80.00,620.00
    2,15,1920 Bank,15/03/94,C-3,Turbine oil,,20.00,
    2,16,1920 Bank,15/03/94,C-4,Crane hire,,650.00,-50.00

    """

  expect unprint("--debit DEBIT --credit CREDIT --balance BALANCE", input)
    == finished(stdout, "4 records, 4 totals checked, 0 problems")
}

test "balances may be printed as debits and credits" with scenarios {
  input = """
    FJELLVANN KRAFT         GENERAL LEDGER                    PAGE   1

    DATE      VOUCHER  DESCRIPTION                                  DEBIT        CREDIT
    --------  -------  ------------------------------------  ------------  ------------
    1920 Bank
    01/03/94           Opening balance                             500.00
    02/03/94  R-1      Power sales                                 200.00
    09/03/94  C-2      Payroll                                                    80.00
                       Balance carried forward                     620.00
    \u{c}FJELLVANN KRAFT         GENERAL LEDGER                    PAGE   2

    DATE      VOUCHER  DESCRIPTION                                  DEBIT        CREDIT
    --------  -------  ------------------------------------  ------------  ------------
                       Balance brought forward                     620.00
    15/03/94  C-3      Turbine oil                                                20.00
                       Total 1920                                  700.00        100.00
                       Closing balance                             600.00

    2400 Suppliers
                       Balance brought forward                                    30.00
    16/03/94  C-4      Seals                                                       4.25
                       Total 2400                                                 34.25
                       Closing balance                                            34.25

                       Grand total                                 700.00        134.25

    """

  stdout = """
    section,opening,debit,credit,closing
    1920 Bank,500.00,200.00,100.00,600.00
    2400 Suppliers,-30.00,0.00,4.25,-34.25

    """

  expect unprint("--debit DEBIT --credit CREDIT --accounts", input)
    == finished(stdout, "4 records, 7 totals checked, 0 problems")
}

test "a lost entry doesn't flag every later running balance" with scenarios {
  input = """
    FJELLVANN KRAFT         GENERAL LEDGER                    PAGE   1

    DATE      VOUCHER  DESCRIPTION                                  DEBIT        CREDIT       BALANCE
    --------  -------  ------------------------------------  ------------  ------------  ------------
    1920 Bank
                       Opening balance                                                         500.00
    02/03/94  R-1      Power sales                                 200.00                      700.00
    15/03/94  C-3      Turbine oil                                                20.00        600.00
    16/03/94  C-4      Seals                                                       5.00
    16/03/94  R-5      Grid refund                                  10.00                      605.00
                       Closing balance                                                         605.00

    """

  stdout = """
    section,opening,debit,credit,closing
    1920 Bank,500.00,210.00,25.00,685.00

    """

  expect unprint("--debit DEBIT --credit CREDIT --balance BALANCE --accounts", input)
    == finished(stdout, "4 records, 1 total checked, 2 problems", [
      "page 1, line 8: entry: the balance is printed as 600.00, but comes to 680.00 (difference -80.00)",
      "page 1, line 11: Closing balance: the balance is printed as 605.00, but comes to 685.00 (difference -80.00)",
    ])
}

test "entries outside all sections are one account" with scenarios {
  input = """
    FJELLVANN KRAFT         GENERAL LEDGER                    PAGE   1

    DATE      VOUCHER  DESCRIPTION                                 AMOUNT       BALANCE
    --------  -------  ------------------------------------  ------------  ------------
                       Previous balance                                          100.00
    02/03/94  R-1      Power sales                                  20.00        120.00
    09/03/94  C-2      Payroll                                      -8.00        121.00
    15/03/94  C-3      Turbine oil                                  -2.00        110.00
                       Ending balance                                            110.00

    """

  stdout = """
    page,line,section,DATE,VOUCHER,DESCRIPTION,AMOUNT,BALANCE
    1,6,,02/03/94,R-1,Power sales,20.00,120.00
    1,7,,09/03/94,C-2,Payroll,-8.00,121.00
    1,8,,15/03/94,C-3,Turbine oil,-2.00,110.00

    """

  expect unprint("--debit AMOUNT --balance BALANCE", input)
    == finished(stdout, "3 records, 1 total checked, 1 problem", [
      "page 1, line 7: entry: the balance is printed as 121.00, but comes to 112.00 (difference 9.00)",
    ])
}

test "a total's balance has those of all its accounts" with scenarios {
  input = """
    FJELLVANN KRAFT         GENERAL LEDGER                    PAGE   1

    DATE      VOUCHER  DESCRIPTION                                  DEBIT        CREDIT       BALANCE
    --------  -------  ------------------------------------  ------------  ------------  ------------
    STATION: DAM
      4100 Turbines
                       Opening balance                                                         100.00
    02/03/94  V-1      Seals                                        10.00                      110.00
                       Total 4100                                   10.00          0.00        110.00
      4200 Gates
                       Opening balance                                                          40.00
                       Closing balance                                                          40.00
      4300 Roads
    03/03/94  V-2      Refund                                                      5.00         -5.00
                       Total 4300                                    0.00          5.00         -5.00
                       Station total                                10.00          5.00
                       Closing balance                                                         145.00
    STATION: FALLS
      4100 Turbines
                       Opening balance                                                           7.00
    04/03/94  V-3      Oil                                           1.00                        8.00
                       Total 4100                                    1.00          0.00          8.00
                       Station total                                 1.00          0.00          8.00
                       Grand total                                  11.00          5.00        113.00

    """

  stdout = """
    section,opening,debit,credit,closing
    STATION: DAM > 4100 Turbines,100.00,10.00,0.00,110.00
    STATION: DAM > 4200 Gates,40.00,0.00,0.00,40.00
    STATION: DAM > 4300 Roads,0.00,0.00,5.00,-5.00
    STATION: FALLS > 4100 Turbines,7.00,1.00,0.00,8.00

    """

  expect unprint("--debit DEBIT --credit CREDIT --balance BALANCE --accounts", input)
    == finished(stdout, "3 records, 8 totals checked, 1 problem", [
      "page 1, line 24: Grand total: the balance is printed as 113.00, but comes to 153.00 (difference -40.00)",
    ])
}

const invoice_register = """
  FJELLVANN KRAFT      INVOICE REGISTER              PAGE   1

  VENDOR  NAME                          INVOICE           AMOUNT
  ------  ----------------------------  ----------  ------------
  10010   Allis Turbine Service         A-5521          4,200.00
                                        A-5530            310.00
                                        A-5544          1,000.00
          Vendor total                                  5,510.00

  10240   Nordic Lubricants             B-7120            450.25
                                        B-7188             99.75
          Vendor total                                    550.00

          Grand total                                   6,060.00

  """

test "a vendor's number and name are filled in" with scenarios {
  stdout = """
    page,line,section,VENDOR,NAME,INVOICE,AMOUNT
    1,5,,10010,Allis Turbine Service,A-5521,4200.00
    1,6,,10010,Allis Turbine Service,A-5530,310.00
    1,7,,10010,Allis Turbine Service,A-5544,1000.00
    1,10,,10240,Nordic Lubricants,B-7120,450.25
    1,11,,10240,Nordic Lubricants,B-7188,99.75

    """

  expect unprint("--fill VENDOR --fill NAME", invoice_register)
    == finished(stdout, "5 records, 3 totals checked, 0 problems")
}

test "a subtotal doesn't stop a field from being filled" with scenarios {
  input = """
    FJELLVANN KRAFT         GENERAL LEDGER                    PAGE   1

    DATE      VOUCHER  DESCRIPTION                                  DEBIT        CREDIT
    --------  -------  ----------------------------------    ------------  ------------
    4100 Turbine maintenance
    01/03/94  V-1041   Guide vane bearings                       1,200.00
                       Freight                                      80.00
                       Subtotal                                  1,280.00
              V-1042   Shaft seals                                 300.00
                       Returned packing                                           20.00
                       Subtotal                                    300.00         20.00
    02/03/94  V-1043   Turbine oil                                 450.25
                       Subtotal                                    450.25
                       Total 4100                                2,030.25         20.00

    """

  stdout = """
    page,line,section,DATE,VOUCHER,DESCRIPTION,DEBIT,CREDIT
    1,6,4100 Turbine maintenance,01/03/94,V-1041,Guide vane bearings,1200.00,
    1,7,4100 Turbine maintenance,01/03/94,,Freight,80.00,
    1,9,4100 Turbine maintenance,01/03/94,V-1042,Shaft seals,300.00,
    1,10,4100 Turbine maintenance,01/03/94,,Returned packing,,20.00
    1,12,4100 Turbine maintenance,02/03/94,V-1043,Turbine oil,450.25,

    """

  expect unprint("--fill date", input)
    == finished(stdout, "5 records, 4 totals checked, 0 problems")
}

const ledger_with_few_dates = """
  FJELLVANN KRAFT         GENERAL LEDGER                    PAGE   1

  DATE      VOUCHER  DESCRIPTION                                  DEBIT        CREDIT
  --------  -------  ----------------------------------    ------------  ------------
  4100 Turbine maintenance
  01/03/94  V-1041   Guide vane bearings                       1,200.00
            V-1042   Shaft seals                                 300.00
                     Total 4100                                1,500.00

  4200 Dam and waterways
            V-1043   Divers                                      800.00
            V-1044   Crane hire                                  150.00
  09/03/94  V-1045   Concrete                                     50.00
            V-1046   Returned forms                                             25.00
                     Total 4200                                1,000.00         25.00

  """

test "nothing is filled in from another section" with scenarios {
  stdout = """
    page,line,section,DATE,VOUCHER,DESCRIPTION,DEBIT,CREDIT
    1,6,4100 Turbine maintenance,01/03/94,V-1041,Guide vane bearings,1200.00,
    1,7,4100 Turbine maintenance,01/03/94,V-1042,Shaft seals,300.00,
    1,11,4200 Dam and waterways,,V-1043,Divers,800.00,
    1,12,4200 Dam and waterways,,V-1044,Crane hire,150.00,
    1,13,4200 Dam and waterways,09/03/94,V-1045,Concrete,50.00,
    1,14,4200 Dam and waterways,09/03/94,V-1046,Returned forms,,25.00

    """

  expect unprint("--fill DATE", ledger_with_few_dates)
    == finished(stdout, "6 records, 2 totals checked, 0 problems")
}

test "a field isn't filled if a named one further left is printed" with scenarios {
  input = """
    FJELLVANN KRAFT         GENERAL LEDGER                    PAGE   1

    DATE      VOUCHER  DESCRIPTION                                  DEBIT        CREDIT
    --------  -------  ----------------------------------    ------------  ------------
    4100 Turbine maintenance
    01/03/94  V-1041   Guide vane bearings                       1,200.00
                       Freight                                      80.00
              V-1042   Shaft seals                                 300.00
                       Returned packing                                           20.00
    02/03/94           Bank charge                                   5.00
                       Postage                                       2.50
    03/03/94  V-1043   Turbine oil                                 450.25
                       Total 4100                                2,037.75         20.00

    """

  stdout = """
    page,line,section,DATE,VOUCHER,DESCRIPTION,DEBIT,CREDIT
    1,6,4100 Turbine maintenance,01/03/94,V-1041,Guide vane bearings,1200.00,
    1,7,4100 Turbine maintenance,01/03/94,V-1041,Freight,80.00,
    1,8,4100 Turbine maintenance,01/03/94,V-1042,Shaft seals,300.00,
    1,9,4100 Turbine maintenance,01/03/94,V-1042,Returned packing,,20.00
    1,10,4100 Turbine maintenance,02/03/94,,Bank charge,5.00,
    1,11,4100 Turbine maintenance,02/03/94,,Postage,2.50,
    1,12,4100 Turbine maintenance,03/03/94,V-1043,Turbine oil,450.25,

    """

  expect unprint(each("--fill VOUCHER --fill DATE", "--fill DATE --fill VOUCHER"), input)
    == finished(stdout, "7 records, 1 total checked, 0 problems")
}

test "a filled field is quoted, and the problems stay as they are" with scenarios {
  input = """
    FJELLVANN KRAFT      INVOICE REGISTER              PAGE   1

    VENDOR  NAME                          INVOICE           AMOUNT
    ------  ----------------------------  ----------  ------------
    10310   Berg, Dahl & "Sons"           C-101             100.00
                                          C-102              25.50
            Vendor total                                    125.00

    10320   Tøkke Dykkerservice           D-7               800.00
                                          D-8               200.00
            Vendor total                                  1,000.00

    """

  stdout = "page,line,section,VENDOR,NAME,INVOICE,AMOUNT\n"
    + "1,5,,10310,\"Berg, Dahl & \"\"Sons\"\"\",C-101,100.00\n"
    + "1,6,,10310,\"Berg, Dahl & \"\"Sons\"\"\",C-102,25.50\n"
    + "1,9,,10320,Tøkke Dykkerservice,D-7,800.00\n"
    + "1,10,,10320,Tøkke Dykkerservice,D-8,200.00\n"

  expect unprint("--fill VENDOR --fill NAME", input)
    == finished(stdout, "4 records, 2 totals checked, 1 problem", [
      "page 1, line 7: Vendor total: AMOUNT is printed as 125.00, but the sum of 2 entries from line 5 on is 125.50 (difference -0.50)",
    ])
}

test "filling makes no difference to the accounts" with scenarios {
  stdout = """
    section,opening,debit,credit,closing
    4100 Turbine maintenance,0.00,1500.00,0.00,1500.00
    4200 Dam and waterways,0.00,1000.00,25.00,975.00

    """

  expect unprint("--fill DATE --debit DEBIT --credit CREDIT --accounts", ledger_with_few_dates)
    == finished(stdout, "6 records, 2 totals checked, 0 problems")
}

test "an unknown title can't be filled, whatever is to be printed" with scenarios {
  others = each("", "--fill NAME", "--roles", "--debit AMOUNT --accounts")
  expect unprint("--fill SUPPLIER {others}", invoice_register)
    == refused("no column is titled SUPPLIER")
}

test "filling makes no difference to the roles" with scenarios {
  expect unprint("ledger.txt --roles --fill DATE") == CommandResult { stdout: sample.roles }
}

test "the roles allow for an unsummed column, and for an unknown one" with scenarios {
  input = """
    NAME           INVOICE   AMOUNT
    Allis Turbine  5521      100.00
                   5530      200.00
    """

  (title, role) = each(("INVOICE", "detail "), ("RATE", "unknown "))
  expect unprint("--roles --unsummed {title}", input).stdout.lines()[2].starts_with(role)
}

test "a column of amounts that's checked can't be filled" with scenarios {
  input = """
    DATE      DESCRIPTION         DEBIT    CREDIT
    --------  ---------------  --------  --------
    01/03/94  Refund on seals               40.00
    02/03/94  Bearings           100.00
    03/03/94  Freight              5.00
    04/03/94  Grease               6.00         -
    05/03/94  Oil                  1.00
              Total              112.00     40.00

    """

  others = each(
    "",
    "--roles",
    "--debit DEBIT --accounts",
    "--unsummed DEBIT",
    "--unsummed CREDIT --debit CREDIT",
    "--unsummed CREDIT --debit DEBIT --credit CREDIT",
    "--unsummed CREDIT --debit DEBIT --balance CREDIT",
  )

  expect unprint("--fill {each("CREDIT", "credit")} {others}", input) == refused(
    "CREDIT holds amounts, so it can only be filled if it's --unsummed, and isn't named by --debit, --credit or --balance"
  )
}

test "a rate isn't filled in where a dash or a word was printed" with scenarios {
  input = """
    DATE      DESCRIPTION     RATE    AMOUNT
    --------  ------------  ------  --------
    01/03/94  Firm power      1.50     10.00
    02/03/94  Firm power               10.00
    03/03/94  Meter rent         -     20.00
    04/03/94  Meter rent               20.00
    05/03/94  Spot sales      1.60     30.00
    06/03/94  Spot sales      1.70     30.00
    07/03/94  Connection       N/A     40.00
    08/03/94  Connection               40.00
              Total                   200.00

    """

  stdout = """
    page,line,section,DATE,DESCRIPTION,RATE,AMOUNT
    1,3,,01/03/94,Firm power,1.50,10.00
    1,4,,02/03/94,Firm power,1.50,10.00
    1,5,,03/03/94,Meter rent,,20.00
    1,6,,04/03/94,Meter rent,,20.00
    1,7,,05/03/94,Spot sales,1.60,30.00
    1,8,,06/03/94,Spot sales,1.70,30.00
    1,9,,07/03/94,Connection N/A,,40.00
    1,10,,08/03/94,Connection,,40.00

    """

  expect unprint("--fill RATE --unsummed RATE", input)
    == finished(stdout, "8 records, 1 total checked, 0 problems")
}

test "an unknown title can't be unsummed, though --roles allows it" with scenarios {
  input = """
    NAME           INVOICE   AMOUNT
    Allis Turbine  5521      100.00
                   5530      200.00

    """

  stdout = """
    heading    |NAME           INVOICE   AMOUNT
    detail     |Allis Turbine  5521      100.00
    unknown    |               5530      200.00

    """

  expect unprint("--unsummed RATE", input) == refused("no column is titled RATE")
  expect unprint("--roles --unsummed RATE", input) == CommandResult { stdout }
}
