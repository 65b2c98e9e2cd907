import server/scenarios
import ./main { finished, unprint }

test "a page's foot isn't part of its last description" with scenarios {
  input = """
    FJELLVANN KRAFT         OPERATING LEDGER                  PAGE   1

    DATE      VOUCHER  DESCRIPTION                           AMOUNT
    --------  -------  ------------------------------  ------------
    4100 Turbines
    01/03/94  V-1      Seals                                 100.00
    02/03/94  V-2      Oil                                    50.00
                          Continued on next page
    \u{c}FJELLVANN KRAFT         OPERATING LEDGER                  PAGE   2

    DATE      VOUCHER  DESCRIPTION                           AMOUNT
    --------  -------  ------------------------------  ------------
    03/03/94  V-3      Crane for the                           5.00
                                 PAGE 2
    \u{c}FJELLVANN KRAFT         OPERATING LEDGER                  PAGE   3

    DATE      VOUCHER  DESCRIPTION                           AMOUNT
    --------  -------  ------------------------------  ------------
                       intake gate
    03/03/94  V-4      Crane                                   5.00
                       Total 4100                            160.00

    """

  stdout = """
    page,line,section,DATE,VOUCHER,DESCRIPTION,AMOUNT
    1,6,4100 Turbines,01/03/94,V-1,Seals,100.00
    1,7,4100 Turbines,02/03/94,V-2,Oil,50.00
    2,13,4100 Turbines,03/03/94,V-3,Crane for the intake gate,5.00
    3,20,4100 Turbines,03/03/94,V-4,Crane,5.00

    """

  expect unprint("", input) == finished(stdout, "4 records, 1 total checked, 0 problems")
}

test "an account's name isn't part of the footer below it" with scenarios {
  input = """
    FJELLVANN KRAFT         OPERATING LEDGER                  PAGE   1

    DATE      VOUCHER  DESCRIPTION                           AMOUNT
    --------  -------  ------------------------------  ------------
    4100 Turbines
    01/03/94  V-1      Seals                                 100.00
    02/03/94  V-2      Oil                                    50.00
                       Subtotal                              150.00

    4200 Insurance

    Company confidential
    \u{c}FJELLVANN KRAFT         OPERATING LEDGER                  PAGE   2

    DATE      VOUCHER  DESCRIPTION                           AMOUNT
    --------  -------  ------------------------------  ------------
    03/03/94  V-3      Crane                                   5.00
                       Subtotal                                5.00

    4300 Insurance

    Company confidential
    \u{c}FJELLVANN KRAFT         OPERATING LEDGER                  PAGE   3

    DATE      VOUCHER  DESCRIPTION                           AMOUNT
    --------  -------  ------------------------------  ------------
    03/03/94  V-4      Crane                                   5.00
                       Subtotal                                5.00

    Company confidential

    """

  stdout = """
    page,line,section,DATE,VOUCHER,DESCRIPTION,AMOUNT
    1,6,4100 Turbines,01/03/94,V-1,Seals,100.00
    1,7,4100 Turbines,02/03/94,V-2,Oil,50.00
    2,17,4200 Insurance,03/03/94,V-3,Crane,5.00
    3,27,4300 Insurance,03/03/94,V-4,Crane,5.00

    """

  expect unprint("", input) == finished(stdout, "4 records, 3 totals checked, 0 problems")
}
