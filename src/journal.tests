import server/scenarios
import ./main { finished, unprint }

test "an amount that comes after the next section's name is reported, and stays with its entry"
    with scenarios {
  input = """
    DATE      DESCRIPTION          AMOUNT
    4100 Turbines
    01/03/94  Oil                    1.00
    02/03/94  Seals and
    \u{c}DATE      DESCRIPTION          AMOUNT
    4200 Gates
              bearings               5.00
    03/03/94  Divers                10.00
              Grand total           16.00

    """

  stdout = """
    page,line,section,DATE,DESCRIPTION,AMOUNT
    1,3,4100 Turbines,01/03/94,Oil,1.00
    1,4,4100 Turbines,02/03/94,Seals and bearings,5.00
    2,8,4200 Gates,03/03/94,Divers,10.00

    """

  expect unprint("", input) == finished(stdout, "3 records, 1 total checked, 1 problem", [
    "page 2, line 7: these amounts were added to the last entry, which is in another section",
  ])
}
