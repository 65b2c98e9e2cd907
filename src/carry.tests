import ./plain_text

test is_whole_line {
  "BEGINNING BALANCE   50,000.00"      => true
  "01/03/94  ** Beg. bal. **   (5.00)" => true
  "End-balance: 31-MAR-94   5.00 CR"   => true
  "Prior bal.31.03.94   5.00CR"        => true
  "From previous page   5.00"          => true
  "Sub-total to next page   5.00"      => true
  "Total.from.previous.page   5.00"    => true
  "Balance brought-forward   5.00"     => true
  "Opening-balance   5.00"             => true
  "Amount forwarded   5.00"            => true
  "Balance   5.00"                     => false
  "Balance prior   5.00"               => false
  "Prior balance written off   5.00"   => false
  "Prior balance 3M   5.00"            => false
  "Balance forwarded to agency   5.00" => false
  "Carry-over leave   5.00"            => false
  "Grand total to next page   5.00"    => false
  "Sub-total   5.00"                   => false
  "Cont. on page 4"                    => false
  ""                                   => false
}

const telling_words: List<Text> = [
  "Total", "sub", "Prior", "end", "BAL", "brought", "Forwarded", "b/f", "to next page", "cont",
  "**", "3", "3M", "5.00CR", "CR", "(", "Oil", "",
]

test "the plain version reads any three words in the same way" {
  joint = each(" ", "-", ".", ". ")
  for first in telling_words {
    for second in telling_words {
      for third in telling_words {
        line = "{first}{joint}{second} {third}"
        expect (line, is_whole_line(line))
          == (line, plain_text.says_only_carried(line, plain_text.says))
        expect (line, is_whole_description(line))
          == (line, plain_text.says_only_carried(line, plain_text.description_says))
      }
    }
  }
}
