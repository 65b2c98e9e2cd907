import server/scenarios
import ./main { finished, unprint }

test "a cover page with titles of its own isn't taken for the table" with scenarios {
  input = """
    FJELLVANN KRAFT         REPORT OPTIONS

    PARAMETER            VALUE
    Minimum amount        0.00
    Period               March
    \u{c}FJELLVANN KRAFT         OPERATING LEDGER                  PAGE   1

    DATE      VOUCHER  DESCRIPTION                           AMOUNT
    --------  -------  ------------------------------  ------------
    4100 Turbines
    01/03/94  V-1      Seals                                 100.00
    02/03/94  V-2      Oil                                    50.00
                       Total 4100                            150.00

    """

  stdout = """
    page,line,section,DATE,VOUCHER,DESCRIPTION,AMOUNT
    2,11,4100 Turbines,01/03/94,V-1,Seals,100.00
    2,12,4100 Turbines,02/03/94,V-2,Oil,50.00

    """

  expect unprint("", input) == finished(stdout, "2 records, 1 total checked, 1 problem", [
    "page 1, line 4: can't tell what this line is: Minimum amount 0.00",
  ])
}
