import server/scenarios
import ./main { finished, unprint }

test "an amount keeps the thousands that are left of its title" with scenarios {
  input = """
    DATE      DESCRIPTION       AMOUNT
    01/03/94  Guide bearing  12 450,00
    02/03/94  Shaft seal, new   300,00
              Total          92 750,00

    """

  stdout = """
    page,line,section,DATE,DESCRIPTION,AMOUNT
    1,2,,01/03/94,Guide bearing,12450.00
    1,3,,02/03/94,"Shaft seal, new",300.00

    """

  expect unprint("--decimal-comma", input)
    == finished(stdout, "2 records, 1 total checked, 1 problem", [
      "page 1, line 4: Total: AMOUNT is printed as 92750.00, but the sum of 2 entries from line 2 on is 12750.00 (difference 80000.00)",
    ])
}

test "a quantity under its own title isn't the thousands of a price" with scenarios {
  input = """
    FJELLVANN KRAFT        PURCHASE JOURNAL           PAGE   1

    DATE      DESCRIPTION           QTY  PRICE          AMOUNT
    --------  --------------------  --- ------  --------------
    4100 Turbines
    01/03/94  Guide vane bearings    12 450.00        5 400.00
    02/03/94  Runner for unit 2                   1 250 000.00
    03/03/94  Shaft seals             3 100.00          300.00
    04/03/94  Returned bearings       4 450.00       -1 800.00
              Total 4100                          1 253 900.00

    """

  stdout = """
    page,line,section,DATE,DESCRIPTION,QTY,PRICE,AMOUNT
    1,6,4100 Turbines,01/03/94,Guide vane bearings,12,450.00,5400.00
    1,7,4100 Turbines,02/03/94,Runner for unit 2,,,1250000.00
    1,8,4100 Turbines,03/03/94,Shaft seals,3,100.00,300.00
    1,9,4100 Turbines,04/03/94,Returned bearings,4,450.00,-1800.00

    """

  expect unprint("", input) == finished(stdout, "4 records, 1 total checked, 0 problems")
}

test "spaced groups and a far minus are read under titles on two lines" with scenarios {
  input = """
    FJELLVANN KRAFT      STORES ISSUED

                        ISSUED        RETURNED
    ITEM                 VALUE           VALUE
    Seals for unit 2    450.00
    Vanes for unit 12 3 450.00
    Oil, drum          -  5.00        1 000.00
    Total             3 895.00        1 000.00

    """

  stdout = """
    page,line,section,ITEM,ISSUED VALUE,RETURNED VALUE
    1,5,,Seals for unit 2,450.00,
    1,6,,Vanes for unit 12,3450.00,
    1,7,,"Oil, drum",-5.00,1000.00

    """

  expect unprint("", input) == finished(stdout, "3 records, 1 total checked, 0 problems")
}
