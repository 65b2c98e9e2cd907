import ./plain_text

test is_whole_line {
  "BEGINNING BALANCE   50,000.00"      => true
  "01/03/94  ** Beg. bal. **   (5.00)" => true
  "End-balance: 31-MAR-94   5.00 CR"   => true
  "Prior bal.31.03.94   5.00CR"        => true
  "From previous page   5.00"          => true
  "Sub-total to next page   5.00"      => true
  "Total.from.previous.page   5.00"    => true
  "Balance brought-forward   5.00"     => true
  "Opening-balance   5.00"             => true
  "Amount forwarded   5.00"            => true
  "Balance   5.00"                     => false
  "Balance prior   5.00"               => false
  "Prior balance written off   5.00"   => false
  "Prior balance 3M   5.00"            => false
  "Balance forwarded to agency   5.00" => false
  "Carry-over leave   5.00"            => false
  "Grand total to next page   5.00"    => false
  "Sub-total   5.00"                   => false
  "Cont. on page 4"                    => false
  ""                                   => false
}

const telling_words: List<Text> = [
  "Total", "sub", "Prior", "end", "BAL", "brought", "Forwarded", "b/f", "to next page", "cont",
  "**", "3", "3M", "5.00CR", "CR", "(", "Oil", "",
]

test "the plain version reads any three words in the same way" {
  joint = each(" ", "-", ".", ". ")
  for first in telling_words {
    for second in telling_words {
      for third in telling_words {
        line = "{first}{joint}{second} {third}"
        expect (line, is_whole_line(line))
          == (line, plain_text.says_only_carried(line, plain_text.says))
        expect (line, is_whole_description(line))
          == (line, plain_text.says_only_carried(line, plain_text.description_says))
      }
    }
  }
}

test "a balance may have a date with words in it" {
  lead = each("", "as of ", "AS AT ", "at ", "on ", "as of: ")
  for date in [
    "31 March 1994", "31 MAR 94", "March 1, 1994", "Mar. 31,1994", "September 1994", "1st May",
    "3rd of June 1994", "1994 Dec 31", "31-Mar", "Mar/94", "March-31-1994", "31/03/94",
  ] {
    for line in ["Ending balance {lead}{date}   5.00", "({lead}{date}) BAL.FWD   5.00 CR"] {
      expect (line, is_whole_line(line), has_other_words(line)) == (line, true, false)
      expect plain_text.says_only_carried(line, plain_text.says)
    }
  }
}

test "words that only look like a date's don't make a carried total" {
  words = each(
    "Prior balance on May invoice",
    "Prior balance on 5 May invoice",
    "Prior balance May",
    "Prior balance at",
    "Prior balance as of",
    "Prior balance on 4100",
    "Prior balance 4100 May",
    "Prior balance 2nd",
    "Prior balance as 31 March 1994",
    "Prior balance 31 Marc 1994",
    "Forward March 1995",
    "Balance as of 31 March 1994",
  )

  expect not is_whole_line("{words}   25.00")
}

const date_words: List<Text> = [
  "as of", "as", "at", "on", "of", "May", "MARCH,", "31", "1st", "1994", "4100", "1,1994", "5.00",
  "1-may", "may-june", "1/3/94", "CR", "",
]

test "the plain version reads any date of three words in the same way" {
  first = each(date_words)
  for second in date_words {
    for third in date_words {
      line = "Prior balance {first} {second} {third}"
      expect (line, is_whole_line(line))
        == (line, plain_text.says_only_carried(line, plain_text.says))

      // A column's edge may cut a label anywhere.
      expect not is_whole_line(line) or not has_other_words("{second} {third}")
    }
  }
}
