import server/scenarios { CommandResult }
import ./main { finished, refused, unprint }

test "the options for balances have to name different columns of amounts" with scenarios {
  (options, message) = each(
    ("--debit RATE", "no column of amounts is titled RATE"),
    ("--debit RATE --roles", "no column of amounts is titled RATE"),
    ("--debit DEBIT --credit VOUCHER", "no column of amounts is titled VOUCHER"),
    ("--debit DEBIT --balance VOUCHER", "no column of amounts is titled VOUCHER"),
    ("--debit DEBIT --credit CREDIT --balance CREDIT", "more than one option names the column"),
    ("--debit DEBIT --credit debit", "more than one option names the column debit"),
    ("--credit CREDIT", "need --debit"),
    ("--balance CREDIT", "need --debit"),
    ("--accounts", "need --debit"),
    ("--debit DEBIT --accounts --roles", "--accounts can't be used with --roles"),
  )

  ended = unprint("ledger.txt {options}")
  expect ended.exit_code == 2 and ended.stdout == "" and ended.stderr.contains(message)
}

test "a title that two columns of amounts have is refused" with scenarios {
  expect unprint("--debit NOK", "ITEM     NOK     NOK\nOil     1.00    2.00\n")
    == refused("more than one column of amounts is titled NOK")
}

test "the accounts may be printed in place of the records" with scenarios {
  expect unprint("ledger.txt --debit debit --credit CREDIT --accounts") == CommandResult {
    ..unprint("ledger.txt"),
    stdout: """
      section,opening,debit,credit,closing
      STATION: BLÅSJØ > 4100 Turbine maintenance,0.00,12140.50,0.00,12140.50
      STATION: BLÅSJØ > 4200 Dam and waterways,0.00,21375.25,5000.00,16375.25
      STATION: LOWER FALLS > 3000 Power sales,0.00,0.00,977654.10,-977654.10

      """,
  }
}

test "a right ledger's balances are checked over a page break" with scenarios {
  input = """
    FJELLVANN KRAFT         GENERAL LEDGER                    PAGE   1

    DATE      VOUCHER  DESCRIPTION                                  DEBIT        CREDIT       BALANCE
    --------  -------  ------------------------------------  ------------  ------------  ------------
    1920 Bank
                       Beginning balance 1 March 1994                                          500.00
    02/03/94  R-1      Power sales                                 200.00                      700.00
    09/03/94  C-2      Payroll                                                    80.00        620.00
                       Carried forward                             200.00         80.00        620.00
    \u{c}FJELLVANN KRAFT         GENERAL LEDGER                    PAGE   2

    DATE      VOUCHER  DESCRIPTION                                  DEBIT        CREDIT       BALANCE
    --------  -------  ------------------------------------  ------------  ------------  ------------
                       Brought forward                             200.00         80.00        620.00
    15/03/94  C-3      Turbine oil                                                20.00
    15/03/94  C-4      Crane hire                                                650.00       50.00CR
                       Total 1920                                  200.00        750.00
                       Ending balance as of 31 Mar 1994                                       50.00CR

    """

  stdout = """
    page,line,section,DATE,VOUCHER,DESCRIPTION,DEBIT,CREDIT,BALANCE
    1,7,1920 Bank,02/03/94,R-1,Power sales,200.00,,700.00
    1,8,1920 Bank,09/03/94,C-2,Payroll,,80.00,620.00
    2,15,1920 Bank,15/03/94,C-3,Turbine oil,,20.00,
    2,16,1920 Bank,15/03/94,C-4,Crane hire,,650.00,-50.00

    """

  expect unprint("--debit DEBIT --credit CREDIT --balance BALANCE", input)
    == finished(stdout, "4 records, 4 totals checked, 0 problems")
}

test "balances may be printed as debits and credits" with scenarios {
  input = """
    FJELLVANN KRAFT         GENERAL LEDGER                    PAGE   1

    DATE      VOUCHER  DESCRIPTION                                  DEBIT        CREDIT
    --------  -------  ------------------------------------  ------------  ------------
    1920 Bank
    01/03/94           Opening balance                             500.00
    02/03/94  R-1      Power sales                                 200.00
    09/03/94  C-2      Payroll                                                    80.00
                       Balance carried forward                     620.00
    \u{c}FJELLVANN KRAFT         GENERAL LEDGER                    PAGE   2

    DATE      VOUCHER  DESCRIPTION                                  DEBIT        CREDIT
    --------  -------  ------------------------------------  ------------  ------------
                       Balance brought forward                     620.00
    15/03/94  C-3      Turbine oil                                                20.00
                       Total 1920                                  700.00        100.00
                       Closing balance                             600.00

    2400 Suppliers
                       Balance brought forward                                    30.00
    16/03/94  C-4      Seals                                                       4.25
                       Total 2400                                                 34.25
                       Closing balance                                            34.25

                       Grand total                                 700.00        134.25

    """

  stdout = """
    section,opening,debit,credit,closing
    1920 Bank,500.00,200.00,100.00,600.00
    2400 Suppliers,-30.00,0.00,4.25,-34.25

    """

  expect unprint("--debit DEBIT --credit CREDIT --accounts", input)
    == finished(stdout, "4 records, 7 totals checked, 0 problems")
}

test "a total that's brought forward under a new name isn't its opening balance" with scenarios {
  input = """
    FJELLVANN KRAFT         GENERAL LEDGER                    PAGE   1

    DATE      VOUCHER  DESCRIPTION                                  DEBIT        CREDIT
    --------  -------  ------------------------------------  ------------  ------------
    1920 Bank
                       Opening balance                             500.00
    02/03/94  R-1      Power sales                                 200.00
    09/03/94  C-2      Payroll                                                    80.00
                       Total 1920                                  700.00         80.00
    1930 Savings
                       Carried forward                             700.00         80.00
    \u{c}FJELLVANN KRAFT         GENERAL LEDGER                    PAGE   2

    DATE      VOUCHER  DESCRIPTION                                  DEBIT        CREDIT
    --------  -------  ------------------------------------  ------------  ------------
                       Brought forward                             700.00         80.00
                       Opening balance                              40.00
    10/03/94  R-3      Interest                                      2.00
                       Total 1930                                   42.00          0.00
                       Grand total                                 742.00         80.00

    """

  stdout = """
    section,opening,debit,credit,closing
    1920 Bank,500.00,200.00,80.00,620.00
    1930 Savings,40.00,2.00,0.00,42.00

    """

  expect unprint("--debit DEBIT --credit CREDIT --accounts", input)
    == finished(stdout, "3 records, 5 totals checked, 0 problems")
}

test "a lost entry doesn't flag every later running balance" with scenarios {
  input = """
    FJELLVANN KRAFT         GENERAL LEDGER                    PAGE   1

    DATE      VOUCHER  DESCRIPTION                                  DEBIT        CREDIT       BALANCE
    --------  -------  ------------------------------------  ------------  ------------  ------------
    1920 Bank
                       Opening balance                                                         500.00
    02/03/94  R-1      Power sales                                 200.00                      700.00
    15/03/94  C-3      Turbine oil                                                20.00        600.00
    16/03/94  C-4      Seals                                                       5.00
    16/03/94  R-5      Grid refund                                  10.00                      605.00
                       Closing balance                                                         605.00

    """

  stdout = """
    section,opening,debit,credit,closing
    1920 Bank,500.00,210.00,25.00,685.00

    """

  expect unprint("--debit DEBIT --credit CREDIT --balance BALANCE --accounts", input)
    == finished(stdout, "4 records, 1 total checked, 2 problems", [
      "page 1, line 8: entry: the balance is printed as 600.00, but comes to 680.00 (difference -80.00)",
      "page 1, line 11: Closing balance: the balance is printed as 605.00, but comes to 685.00 (difference -80.00)",
    ])
}

test "entries outside all sections are one account" with scenarios {
  input = """
    FJELLVANN KRAFT         GENERAL LEDGER                    PAGE   1

    DATE      VOUCHER  DESCRIPTION                                 AMOUNT       BALANCE
    --------  -------  ------------------------------------  ------------  ------------
                       Previous balance                                          100.00
    02/03/94  R-1      Power sales                                  20.00        120.00
    09/03/94  C-2      Payroll                                      -8.00        121.00
    15/03/94  C-3      Turbine oil                                  -2.00        110.00
                       Ending balance                                            110.00

    """

  stdout = """
    page,line,section,DATE,VOUCHER,DESCRIPTION,AMOUNT,BALANCE
    1,6,,02/03/94,R-1,Power sales,20.00,120.00
    1,7,,09/03/94,C-2,Payroll,-8.00,121.00
    1,8,,15/03/94,C-3,Turbine oil,-2.00,110.00

    """

  expect unprint("--debit AMOUNT --balance BALANCE", input)
    == finished(stdout, "3 records, 1 total checked, 1 problem", [
      "page 1, line 7: entry: the balance is printed as 121.00, but comes to 112.00 (difference 9.00)",
    ])
}

test "a total's balance has those of all its accounts" with scenarios {
  input = """
    FJELLVANN KRAFT         GENERAL LEDGER                    PAGE   1

    DATE      VOUCHER  DESCRIPTION                                  DEBIT        CREDIT       BALANCE
    --------  -------  ------------------------------------  ------------  ------------  ------------
    STATION: DAM
      4100 Turbines
                       Opening balance                                                         100.00
    02/03/94  V-1      Seals                                        10.00                      110.00
                       Total 4100                                   10.00          0.00        110.00
      4200 Gates
                       Opening balance                                                          40.00
                       Closing balance                                                          40.00
      4300 Roads
    03/03/94  V-2      Refund                                                      5.00         -5.00
                       Total 4300                                    0.00          5.00         -5.00
                       Station total                                10.00          5.00
                       Closing balance                                                         145.00
    STATION: FALLS
      4100 Turbines
                       Opening balance                                                           7.00
    04/03/94  V-3      Oil                                           1.00                        8.00
                       Total 4100                                    1.00          0.00          8.00
                       Station total                                 1.00          0.00          8.00
                       Grand total                                  11.00          5.00        113.00

    """

  stdout = """
    section,opening,debit,credit,closing
    STATION: DAM > 4100 Turbines,100.00,10.00,0.00,110.00
    STATION: DAM > 4200 Gates,40.00,0.00,0.00,40.00
    STATION: DAM > 4300 Roads,0.00,0.00,5.00,-5.00
    STATION: FALLS > 4100 Turbines,7.00,1.00,0.00,8.00

    """

  expect unprint("--debit DEBIT --credit CREDIT --balance BALANCE --accounts", input)
    == finished(stdout, "3 records, 8 totals checked, 1 problem", [
      "page 1, line 24: Grand total: the balance is printed as 113.00, but comes to 153.00 (difference -40.00)",
    ])
}
