import server/scenarios
import ./main { finished, unprint }

test "a cash book, with CR LF, page totals and several kinds of sign" with scenarios {
  input = """
    FJELLVANN KRAFT      CASH BOOK           PAGE 1
    DATE      DESCRIPTION                    AMOUNT
    --------  ------------------------  -----------
    01/03/94  Power sales               $1,200.00
    02/03/94  Refund on seals              (50.00)
              Page total                 1,150.00
    FJELLVANN KRAFT      CASH BOOK           PAGE 2
    DATE      DESCRIPTION                    AMOUNT
    --------  ------------------------  -----------
    03/03/94  Bank charge                    5.25-
    04/03/94  Grid credit                   10.00CR
              Page total                   -15.25
              Grand total                1,134.75

    """

  stdout = """
    page,line,section,DATE,DESCRIPTION,AMOUNT
    1,4,,01/03/94,Power sales,1200.00
    1,5,,02/03/94,Refund on seals,-50.00
    2,10,,03/03/94,Bank charge,-5.25
    2,11,,04/03/94,Grid credit,-10.00

    """

  expect unprint("", input.replace("\n", "\r\n"))
    == finished(stdout, "4 records, 3 totals checked, 0 problems")
}
