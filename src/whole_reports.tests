// Whole reports of several kinds, as old systems printed them.

import server/scenarios
import ./main { finished, unprint }
import ./outputs { recovered }

test "a cash book, with CR LF, page totals and several kinds of sign" with scenarios {
  input = """
    FJELLVANN KRAFT      CASH BOOK           PAGE 1
    DATE      DESCRIPTION                    AMOUNT
    --------  ------------------------  -----------
    01/03/94  Power sales               $1,200.00
    02/03/94  Refund on seals              (50.00)
              Page total                 1,150.00
    FJELLVANN KRAFT      CASH BOOK           PAGE 2
    DATE      DESCRIPTION                    AMOUNT
    --------  ------------------------  -----------
    03/03/94  Bank charge                    5.25-
    04/03/94  Grid credit                   10.00CR
              Page total                   -15.25
              Grand total                1,134.75

    """

  stdout = """
    page,line,section,DATE,DESCRIPTION,AMOUNT
    1,4,,01/03/94,Power sales,1200.00
    1,5,,02/03/94,Refund on seals,-50.00
    2,10,,03/03/94,Bank charge,-5.25
    2,11,,04/03/94,Grid credit,-10.00

    """

  expect unprint("", input.replace("\n", "\r\n"))
    == finished(stdout, "4 records, 3 totals checked, 0 problems")
}

test "a trial balance, with titles on two lines and starred totals" {
  found = recovered("""
    GL410      03/31/94        NORTHERN HYDRO COMPANY           PAGE     1
                            TRIAL BALANCE BY COST CENTER
                             PERIOD ENDING MARCH 31, 1994

       ACCOUNT                                 CURRENT         YEAR TO
       NUMBER     ACCOUNT NAME                  PERIOD            DATE
     ======================================================================

     COST CENTER 10 - POWERHOUSE

       5010-00    WAGES                      10,200.00       30,100.00
       5020-00    LUBRICANTS AND OTHER          310.25          900.75
                  CONSUMABLES
       5030-00    REBATES                        45.00CR        120.00CR
                                           -----------     -----------
                  COST CENTER TOTAL          10,465.25 *     30,880.75 *

     COST CENTER 20 - SPILLWAY
                       *** NO ACTIVITY ***

     COST CENTER 30 - FISH LADDER
       5010-00    WAGES                         500.00        1,500.00
                                           -----------     -----------
                  COST CENTER TOTAL             500.00 *      1,500.00 *

                  COMPANY TOTAL              10,965.25 **    32,380.75 **
                                           ===========     ===========
    """)

  expect found.problems == []
  expect found.records == [
    "1,11,COST CENTER 10 - POWERHOUSE,5010-00,WAGES,10200.00,30100.00",
    "1,12,COST CENTER 10 - POWERHOUSE,5020-00,LUBRICANTS AND OTHER CONSUMABLES,310.25,900.75",
    "1,14,COST CENTER 10 - POWERHOUSE,5030-00,REBATES,-45.00,-120.00",
    "1,22,COST CENTER 30 - FISH LADDER,5010-00,WAGES,500.00,1500.00",
  ]
}

test "a list of expenses, with no dates and no form feeds" {
  found = recovered("""
    Hydro Ltd - Expenses                     Page 1

    Description                          Amount
    -------------------------------------------
    Operations
      Turbine oil                        120.00
      Replacement of the runner        1,000.00
        blades
      Subtotal                         1,120.00
    Administration
      Postage                             12.50
    Carried forward                    1,132.50

    Hydro Ltd - Expenses                     Page 2

    Description                          Amount
    -------------------------------------------
    Brought forward                    1,132.50
      Paper                               (2.50)
      Subtotal                            10.00
    -------------------------------------------
    Total                              1,130.00
    """)

  expect found.problems == []
  expect found.records == [
    "1,6,Operations,Turbine oil,120.00",
    "1,7,Operations,Replacement of the runner blades,1000.00",
    "1,11,Administration,Postage,12.50",
    "2,19,Administration,Paper,-2.50",
  ]
}

test "a list of invoices, with titles for each vendor, one of whom is called Total" {
  found = recovered("""
    HYDRO AP LISTING                                  PAGE 1
    VENDOR: ACME LTD
    INVOICE   DATE      MEMO                  AMOUNT
    INV-1     1994-01-03 Bolts                 10.00
    INV-2     1994-01-04 Nuts                  12.00
              VENDOR TOTAL                     22.00

    VENDOR: TOTAL OIL LTD
    INVOICE   DATE      MEMO                  AMOUNT
    INV-3     1994-01-03 Diesel                 5.00
              VENDOR TOTAL                      5.00
    REPORT TOTAL                               27.00
    """)

  expect found.problems == []
  expect found.records == [
    "1,4,VENDOR: ACME LTD,INV-1,1994-01-03,Bolts,10.00",
    "1,5,VENDOR: ACME LTD,INV-2,1994-01-04,Nuts,12.00",
    "1,10,VENDOR: TOTAL OIL LTD,INV-3,1994-01-03,Diesel,5.00",
  ]
}
