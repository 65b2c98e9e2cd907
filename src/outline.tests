import server/scenarios
import ./main { finished, unprint }

test "an account is inside the station above it, at the same indent" with scenarios {
  input = """
    FJELLVANN KRAFT         OPERATING LEDGER                  PAGE   1

    DATE      VOUCHER  DESCRIPTION                         AMOUNT
    --------  -------  ---------------------------  -------------
    STATION UPPER DAM
    ACCOUNT 4100 TURBINES
    01/03/94  V-1      Seals                               100.00
                       ACCOUNT TOTAL                       100.00
    ACCOUNT 4200 DAM
    02/03/94  V-2      Divers                               10.00
                       ACCOUNT TOTAL                        10.00
                       STATION TOTAL                       110.00
    STATION LOWER FALLS
    ACCOUNT 4100 TURBINES
    03/03/94  V-3      Oil                                   1.00
                       ACCOUNT TOTAL                         1.00
                       STATION TOTAL                         1.00
                       GRAND TOTAL                         111.00

    """

  stdout = """
    page,line,section,DATE,VOUCHER,DESCRIPTION,AMOUNT
    1,7,STATION UPPER DAM > ACCOUNT 4100 TURBINES,01/03/94,V-1,Seals,100.00
    1,10,STATION UPPER DAM > ACCOUNT 4200 DAM,02/03/94,V-2,Divers,10.00
    1,15,STATION LOWER FALLS > ACCOUNT 4100 TURBINES,03/03/94,V-3,Oil,1.00

    """

  expect unprint("", input) == finished(stdout, "3 records, 6 totals checked, 0 problems")
}

test "three kinds of section nest over a page break" with scenarios {
  input = """
    FJELLVANN KRAFT         OPERATING LEDGER                  PAGE   1

    DATE      VOUCHER  DESCRIPTION                         AMOUNT
    --------  -------  ---------------------------  -------------
    DIVISION 01 GENERATION
    DEPT 100 UPPER DAM
    ACCOUNT 4100
    01/03/94  V-1      Seals                               100.00
    \u{c}FJELLVANN KRAFT         OPERATING LEDGER                  PAGE   2

    DATE      VOUCHER  DESCRIPTION                         AMOUNT
    --------  -------  ---------------------------  -------------
    DIVISION 01 GENERATION (continued)
    DEPT 100 UPPER DAM (continued)
    ACCOUNT 4200
    02/03/94  V-2      Divers                               10.00
                       DEPT TOTAL                          110.00
    DEPT 200 LOWER FALLS
    ACCOUNT 4100
    03/03/94  V-3      Oil                                   1.00
                       DEPT TOTAL                            1.00
                       DIVISION TOTAL                      112.00

    """

  stdout = """
    page,line,section,DATE,VOUCHER,DESCRIPTION,AMOUNT
    1,8,DIVISION 01 GENERATION > DEPT 100 UPPER DAM > ACCOUNT 4100,01/03/94,V-1,Seals,100.00
    2,16,DIVISION 01 GENERATION > DEPT 100 UPPER DAM > ACCOUNT 4200,02/03/94,V-2,Divers,10.00
    2,20,DIVISION 01 GENERATION > DEPT 200 LOWER FALLS > ACCOUNT 4100,03/03/94,V-3,Oil,1.00

    """

  expect unprint("", input) == finished(stdout, "3 records, 3 totals checked, 1 problem", [
    "page 2, line 22: DIVISION TOTAL: AMOUNT is printed as 112.00, but the sum of 3 entries from line 8 on is 111.00 (difference 1.00)",
  ])
}

test "a section with entries of its own is replaced by one of another kind" with scenarios {
  input = """
    FJELLVANN KRAFT         OPERATING LEDGER                  PAGE   1

    DATE      VOUCHER  DESCRIPTION                         AMOUNT
    --------  -------  ---------------------------  -------------
    Unit 1
    01/03/94  V-1      Seals                               100.00
    Common plant
    02/03/94  V-2      Prior balance written off            10.00
    Unit 2
    03/03/94  V-3      Oil                                   1.00
                       Grand total                         111.00

    """

  stdout = """
    page,line,section,DATE,VOUCHER,DESCRIPTION,AMOUNT
    1,6,Unit 1,01/03/94,V-1,Seals,100.00
    1,8,Common plant,02/03/94,V-2,Prior balance written off,10.00
    1,10,Unit 2,03/03/94,V-3,Oil,1.00

    """

  expect unprint("", input) == finished(stdout, "3 records, 1 total checked, 0 problems")
}

test "a section's name may have more words under the amounts" with scenarios {
  input = """
    FJELLVANN KRAFT         OPERATING LEDGER                  PAGE   1

    DATE      VOUCHER  DESCRIPTION                           AMOUNT
    --------  -------  ------------------------------  ------------
    STATION: DAM                                     REGION: INLAND
    01/03/94  V-1      Seals                                 100.00
                       Station total                         100.00

    STATION: FALLS                                   REGION: INLAND
    03/03/94  V-2      Crane                                   5.00
                       Station total                           5.00
                       Grand total                           105.00

    """

  stdout = """
    page,line,section,DATE,VOUCHER,DESCRIPTION,AMOUNT
    1,6,STATION: DAM REGION: INLAND,01/03/94,V-1,Seals,100.00
    1,10,STATION: FALLS REGION: INLAND,03/03/94,V-2,Crane,5.00

    """

  expect unprint("", input) == finished(stdout, "2 records, 3 totals checked, 0 problems")
}

test "numbered levels nest at one indent" with scenarios {
  input = """
    FJELLVANN KRAFT         OPERATING LEDGER                  PAGE   1

    DATE      VOUCHER  DESCRIPTION                           AMOUNT
    --------  -------  ------------------------------  ------------
    Level 1: A
    Level 2: B
    03/03/94  V-1      Crane                                   5.00
                       Subtotal                                5.00
    Level 2: C
    03/03/94  V-2      Crane                                   5.00
                       Subtotal                                5.00
    Level 1: D
    Level 2: B
    03/03/94  V-3      Crane                                   5.00
                       Subtotal                                5.00
                       Grand total                            15.00

    """

  stdout = """
    page,line,section,DATE,VOUCHER,DESCRIPTION,AMOUNT
    1,7,Level 1: A > Level 2: B,03/03/94,V-1,Crane,5.00
    1,10,Level 1: A > Level 2: C,03/03/94,V-2,Crane,5.00
    1,14,Level 1: D > Level 2: B,03/03/94,V-3,Crane,5.00

    """

  expect unprint("", input) == finished(stdout, "3 records, 4 totals checked, 0 problems")
}
