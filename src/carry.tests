import server/scenarios { CommandResult }
import ./forms { wide_entry, wide_titles }
import ./main { finished, unprint }
import ./outputs { recovered }
import ./plain_roles
import ./plain_text
import ./printer

test is_whole_line {
  "BEGINNING BALANCE   50,000.00"      => true
  "01/03/94  ** Beg. bal. **   (5.00)" => true
  "End-balance: 31-MAR-94   5.00 CR"   => true
  "Prior bal.31.03.94   5.00CR"        => true
  "From previous page   5.00"          => true
  "Sub-total to next page   5.00"      => true
  "Total.from.previous.page   5.00"    => true
  "Balance brought-forward   5.00"     => true
  "Opening-balance   5.00"             => true
  "Amount forwarded   5.00"            => true
  "Balance   5.00"                     => false
  "Balance prior   5.00"               => false
  "Prior balance written off   5.00"   => false
  "Prior balance 3M   5.00"            => false
  "Balance forwarded to agency   5.00" => false
  "Carry-over leave   5.00"            => false
  "Grand total to next page   5.00"    => false
  "Sub-total   5.00"                   => false
  "Cont. on page 4"                    => false
  ""                                   => false
}

const telling_words: List<Text> = [
  "Total", "sub", "Prior", "end", "BAL", "brought", "Forwarded", "b/f", "to next page", "cont",
  "**", "3", "3M", "5.00CR", "CR", "(", "Oil", "",
]

test "the plain version reads any three words in the same way" {
  joint = each(" ", "-", ".", ". ")
  for first in telling_words {
    for second in telling_words {
      for third in telling_words {
        line = "{first}{joint}{second} {third}"
        expect (line, is_whole_line(line))
          == (line, plain_text.says_only_carried(line, plain_text.says))
        expect (line, is_whole_description(line))
          == (line, plain_text.says_only_carried(line, plain_text.description_says))
      }
    }
  }
}

test "a balance may have a date with words in it" {
  lead = each("", "as of ", "AS AT ", "at ", "on ", "as of: ")
  for date in [
    "31 March 1994", "31 MAR 94", "March 1, 1994", "Mar. 31,1994", "September 1994", "1st May",
    "3rd of June 1994", "1994 Dec 31", "31-Mar", "Mar/94", "March-31-1994", "31/03/94",
  ] {
    for line in ["Ending balance {lead}{date}   5.00", "({lead}{date}) BAL.FWD   5.00 CR"] {
      expect (line, is_whole_line(line), has_other_words(line)) == (line, true, false)
      expect plain_text.says_only_carried(line, plain_text.says)
    }
  }
}

test "words that only look like a date's don't make a carried total" {
  words = each(
    "Prior balance on May invoice",
    "Prior balance on 5 May invoice",
    "Prior balance May",
    "Prior balance at",
    "Prior balance as of",
    "Prior balance on 4100",
    "Prior balance 4100 May",
    "Prior balance 2nd",
    "Prior balance as 31 March 1994",
    "Prior balance 31 Marc 1994",
    "Forward March 1995",
    "Balance as of 31 March 1994",
  )

  expect not is_whole_line("{words}   25.00")
}

const date_words: List<Text> = [
  "as of", "as", "at", "on", "of", "May", "MARCH,", "31", "1st", "1994", "4100", "1,1994", "5.00",
  "1-may", "may-june", "1/3/94", "CR", "",
]

test "the plain version reads any date of three words in the same way" {
  first = each(date_words)
  for second in date_words {
    for third in date_words {
      line = "Prior balance {first} {second} {third}"
      expect (line, is_whole_line(line))
        == (line, plain_text.says_only_carried(line, plain_text.says))

      // A column's edge may cut a label anywhere.
      expect not is_whole_line(line) or not has_other_words("{second} {third}")
    }
  }
}

test "beginning and ending balances aren't records" with scenarios {
  input = """
    GL410                        NORTH FORK HYDRO POWER CO.                         PAGE    1
    RUN 04/05/94 14:22            GENERAL LEDGER DETAIL
                               PERIOD 03/01/94 THRU 03/31/94

    DATE      JRNL  REF      DESCRIPTION                      DEBIT        CREDIT         BALANCE
    --------  ----  -------  -------------------------  -----------  ------------  --------------
    ACCOUNT 131-000  CASH IN BANK
                             BEGINNING BALANCE                                          50,000.00
    03/02/94  CR    R-1001   POWER SALES FEBRUARY         20,000.00                     70,000.00
    03/09/94  CD    C-2210   PAYROLL                                     8,000.00       62,000.00
    03/15/94  CD    C-2211   TURBINE OIL                                   450.25       61,549.75
                                                        -----------  ------------
                             ACCOUNT TOTAL                20,000.00      8,450.25
                             ENDING BALANCE                                             61,549.75

    ACCOUNT 541-000  MAINTENANCE OF STRUCTURES
                             BEGINNING BALANCE                                           1,200.00
    03/15/94  CD    C-2211   TURBINE OIL                     450.25                      1,650.25
                                                        -----------  ------------
                             ACCOUNT TOTAL                   450.25          0.00
                             ENDING BALANCE                                              1,650.25

                             REPORT TOTAL                 20,450.25      8,450.25

    """

  stdout = """
    page,line,section,DATE,JRNL,REF,DESCRIPTION,DEBIT,CREDIT,BALANCE
    1,9,ACCOUNT 131-000 CASH IN BANK,03/02/94,CR,R-1001,POWER SALES FEBRUARY,20000.00,,70000.00
    1,10,ACCOUNT 131-000 CASH IN BANK,03/09/94,CD,C-2210,PAYROLL,,8000.00,62000.00
    1,11,ACCOUNT 131-000 CASH IN BANK,03/15/94,CD,C-2211,TURBINE OIL,,450.25,61549.75
    1,18,ACCOUNT 541-000 MAINTENANCE OF STRUCTURES,03/15/94,CD,C-2211,TURBINE OIL,450.25,,1650.25

    """

  expect unprint("--unsummed BALANCE", input)
    == finished(stdout, "4 records, 7 totals checked, 0 problems")
}

test "a total from the previous page is a carried total" with scenarios {
  input = """
    FJELLVANN KRAFT         OPERATING LEDGER                  PAGE   1

    DATE      VOUCHER  DESCRIPTION                         AMOUNT
    --------  -------  ---------------------------  -------------
    4100 Turbines
    01/03/94  V-1      Seals                               100.00
    02/03/94  V-2      Oil                                  50.00
                       Total to next page                  150.00
    \u{c}FJELLVANN KRAFT         OPERATING LEDGER                  PAGE   2

    DATE      VOUCHER  DESCRIPTION                         AMOUNT
    --------  -------  ---------------------------  -------------
                       Total from previous page            150.00
    03/03/94  V-3      Crane                                25.00
                       Total 4100                          175.00

    """

  stdout = """
    page,line,section,DATE,VOUCHER,DESCRIPTION,AMOUNT
    1,6,4100 Turbines,01/03/94,V-1,Seals,100.00
    1,7,4100 Turbines,02/03/94,V-2,Oil,50.00
    2,14,4100 Turbines,03/03/94,V-3,Crane,25.00

    """

  expect unprint("", input) == finished(stdout, "3 records, 3 totals checked, 0 problems")
}

test "a wrong carried total is reported, however it's spelled" with scenarios {
  input = """
    FJELLVANN KRAFT         OPERATING LEDGER                  PAGE   1

    DATE      VOUCHER  DESCRIPTION                         AMOUNT
    --------  -------  ---------------------------  -------------
    4100 Turbines
    01/03/94  V-1      Seals                               100.00
    02/03/94  V-2      Oil                                  50.00
                       Balance forwarded                   150.00
    \u{c}FJELLVANN KRAFT         OPERATING LEDGER                  PAGE   2

    DATE      VOUCHER  DESCRIPTION                         AMOUNT
    --------  -------  ---------------------------  -------------
                       BAL.FWD                             105.00
    03/03/94  V-3      Crane                                25.00
                       Total 4100                          175.00

    """

  stdout = """
    page,line,section,DATE,VOUCHER,DESCRIPTION,AMOUNT
    1,6,4100 Turbines,01/03/94,V-1,Seals,100.00
    1,7,4100 Turbines,02/03/94,V-2,Oil,50.00
    2,14,4100 Turbines,03/03/94,V-3,Crane,25.00

    """

  expect unprint("", input) == finished(stdout, "3 records, 3 totals checked, 1 problem", [
    "page 2, line 13: BAL.FWD: AMOUNT is printed as 105.00, but the sum of 2 entries from line 6 on is 150.00 (difference -45.00)",
  ])
}

test "a balance is carried unless its description says more" with scenarios {
  input = """
    FJELLVANN KRAFT         OPERATING LEDGER                  PAGE   1

    DATE      VOUCHER  DESCRIPTION                         AMOUNT
    --------  -------  ---------------------------  -------------
    4100 Turbines
    01/03/94           ** Beg. bal. **                       0.00
    02/03/94  V-1      Seals                               100.00
                       Carried-forward                     100.00
    \u{c}FJELLVANN KRAFT         OPERATING LEDGER                  PAGE   2

    DATE      VOUCHER  DESCRIPTION                         AMOUNT
    --------  -------  ---------------------------  -------------
                       Previous balance:                   100.00
    03/03/94  V-2      Prior balance written off            25.00
                       Ending balance 31/03/94             125.00
                       Total 4100                          125.00

    """

  stdout = """
    heading    |FJELLVANN KRAFT         OPERATING LEDGER                  PAGE   1
    blank      |
    heading    |DATE      VOUCHER  DESCRIPTION                         AMOUNT
    rule       |--------  -------  ---------------------------  -------------
    section    |4100 Turbines
    carried    |01/03/94           ** Beg. bal. **                       0.00
    detail     |02/03/94  V-1      Seals                               100.00
    carried    |                   Carried-forward                     100.00
    heading    |FJELLVANN KRAFT         OPERATING LEDGER                  PAGE   2
    blank      |
    heading    |DATE      VOUCHER  DESCRIPTION                         AMOUNT
    rule       |--------  -------  ---------------------------  -------------
    carried    |                   Previous balance:                   100.00
    detail     |03/03/94  V-2      Prior balance written off            25.00
    carried    |                   Ending balance 31/03/94             125.00
    total      |                   Total 4100                          125.00

    """

  expect unprint("--roles", input) == CommandResult { stdout }
}

test "a balance's date may be spelled out" with scenarios {
  input = """
    FJELLVANN KRAFT         GENERAL LEDGER                    PAGE   1

    DATE      VOUCHER  DESCRIPTION                                 AMOUNT
    --------  -------  ------------------------------------  ------------
    4100 Turbines
                       Beg. balance as at March 1, 1994              0.00
    02/03/94  V-1      Seals                                       100.00
    03/03/94  V-2      Prior balance on May invoice                 25.00
                       Ending balance 31 March 1994                125.00
                       Total 4100                                  125.00

    """

  stdout = """
    page,line,section,DATE,VOUCHER,DESCRIPTION,AMOUNT
    1,7,4100 Turbines,02/03/94,V-1,Seals,100.00
    1,8,4100 Turbines,03/03/94,V-2,Prior balance on May invoice,25.00

    """

  expect unprint("", input) == finished(stdout, "2 records, 3 totals checked, 0 problems")
}

test "a beginning balance whose zero is left blank is neither a section nor a record" {
  line = "{each("", "01/03/94").pad_end(15)}Beginning balance"
  expect recovered("{wide_titles}Dam\n{line}\n{wide_entry}").records
    == ["1,4,Dam,01/03/94,V-1,Oil and bearings for the intake,1.00"]
}

test "a carried total with no amounts is a note, in any wording and at any indent" {
  before = each("", "    ", " ".repeat(15), "31/03/94       ")
  for wording in printer.carried_wordings {
    text = "{wide_titles}Dam\n{before}{wording}\n{wide_entry}"
    expected: List<Text> = ["heading", "section", "note", "detail"]
    expect (wording, outputs.roles(outputs.open(text))) == (wording, expected)
    expect plain_roles.roles(text, '.') == expected
  }
}

test "an account's name may have a carried total's words in it" {
  name = each("2050 Losses carried forward", "ACCOUNT 3900 OPENING BALANCE EQUITY")
  expect recovered("{wide_titles}Dam\n{wide_entry}{name}\n{wide_entry}").records[1]
    == "1,5,{name},01/03/94,V-1,Oil and bearings for the intake,1.00"
}

test "a code and a name start a section whatever words follow, unless it's open" {
  (name, is_new) = each(("2050 Losses", true), ("Account 2050", true), ("Account 4100", false))
  for wording in ["carried forward", "b/f", "OPENING BALANCE", "bal fwd", "brought down"] {
    line = "{name} {wording}"
    text = "{wide_titles}Account 4100 Dam\n{wide_entry}{line}\n{wide_entry}"
    expect (line, recovered(text).records[1].contains(",{line},")) == (line, is_new)
    outputs.expect_same_as_plain(text, :decimal_point, 2000)
  }
}

test "a total brought from a missing page is reported, and isn't an entry" {
  found = recovered("""
    DATE      ITEM                   AMOUNT
    01/01/94  Balance b/f            500.00
    03/01/94  Oil                     10.00
              Total                  510.00
    """)

  expect found.records == ["1,3,,03/01/94,Oil,10.00"]
  expect found.problems == [
    "page 1, line 2: 01/01/94 Balance b/f: AMOUNT is printed as 500.00, but has no entries",
    "page 1, line 4: Total: AMOUNT is printed as 510.00, but the sum of the entry on line 3 is 10.00 (difference 500.00)",
  ]
}
