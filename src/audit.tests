import server/scenarios
import ./main { finished, unprint }

test "the first subtotal can't leave out its credits" with scenarios {
  input = """
    FJELLVANN KRAFT         OPERATING LEDGER                  PAGE   1

    DATE      VOUCHER  DESCRIPTION                            DEBIT        CREDIT
    --------  -------  ------------------------------  ------------  ------------
    4100 Turbines
    01/03/94  V-1      Seals                                 100.00
    02/03/94  V-2      Refund                                               50.00
                       Total 4100                            100.00
    4200 Dam
    03/03/94  V-3      Refund                                                5.00
                       Total 4200                                            5.00

    """

  stdout = """
    page,line,section,DATE,VOUCHER,DESCRIPTION,DEBIT,CREDIT
    1,6,4100 Turbines,01/03/94,V-1,Seals,100.00,
    1,7,4100 Turbines,02/03/94,V-2,Refund,,50.00
    1,10,4200 Dam,03/03/94,V-3,Refund,,5.00

    """

  expect unprint("", input) == finished(stdout, "3 records, 2 totals checked, 1 problem", [
    "page 1, line 8: Total 4100: CREDIT is printed as 0, but the sum of 2 entries from line 6 on is 50 (difference -50)",
  ])
}

test "a total that's brought forward is the one that was carried forward" with scenarios {
  input = """
    FJELLVANN KRAFT         OPERATING LEDGER                  PAGE   1

    DATE      VOUCHER  DESCRIPTION                           AMOUNT
    --------  -------  ------------------------------  ------------
    4100 Turbines
    01/03/94  V-1      Seals                                 100.00
    02/03/94  V-2      Oil                                    50.00
                       Total 4100                            150.00
                       Carried forward                       150.00
    \u{c}FJELLVANN KRAFT         OPERATING LEDGER                  PAGE   2

    DATE      VOUCHER  DESCRIPTION                           AMOUNT
    --------  -------  ------------------------------  ------------
                       Brought forward                         0.00
    4200 Dam
    03/03/94  V-3      Crane                                   5.00
                       Total 4200                              5.00
                       Grand total                           155.00

    """

  stdout = """
    page,line,section,DATE,VOUCHER,DESCRIPTION,AMOUNT
    1,6,4100 Turbines,01/03/94,V-1,Seals,100.00
    1,7,4100 Turbines,02/03/94,V-2,Oil,50.00
    2,16,4200 Dam,03/03/94,V-3,Crane,5.00

    """

  expect unprint("", input) == finished(stdout, "3 records, 5 totals checked, 1 problem", [
    "page 2, line 14: Brought forward: AMOUNT is printed as 0.00, but the sum of 2 entries from line 6 on is 150.00 (difference -150.00)",
  ])
}

test "a report may have both an amount that can't be read and no total" with scenarios {
  input = """
    DATE      DESCRIPTION          AMOUNT
    4100 Turbines
    01/03/94  Seals                100.00
    02/03/94  Oil                   5O.00
    03/03/94  Crane                 25.00

    """

  stdout = """
    page,line,section,DATE,DESCRIPTION,AMOUNT
    1,3,4100 Turbines,01/03/94,Seals,100.00
    1,4,4100 Turbines,02/03/94,Oil,
    1,5,4100 Turbines,03/03/94,Crane,25.00

    """

  expect unprint("", input) == finished(stdout, "3 records, 0 totals checked, 2 problems", [
    "page 1, line 4: AMOUNT can't be read as an amount: 5O.00",
    "no total covers 3 entries from line 3 on",
  ])
}
