import ./plain_text { Says }

test of_line {
  "Guide vane bearings   1,200.00"          => :ordinary
  "Totalizer repair   5.00"                 => :ordinary
  "Forward contracts   5.00"                => :ordinary
  "Printing per page   500"                 => :ordinary
  "End plates"                              => :ordinary
  "CARRIED FORWARD   1,200.00"              => :carried
  "Turbines total brought fwd.   5.00"      => :carried
  "Balance b/f   5.00 CR"                   => :carried
  "Opening balance, Upper Dam   5.00"       => :carried
  "TOTAL FORWARD   5.00"                    => :carried
  "Continued on page 4   1,200.00"          => :carried
  "Total carried to next page   500"        => :carried
  "** Sub-total:   5.00"                    => :total
  "4100 TURBINES TOTAL   5.00"              => :total
  "TOTAL FORWARD CONTRACTS   5.00"          => :total
  "TOTAL GRAND RAPIDS   5.00"               => :total
  "TOTAL ANNUAL REPORT   5.00"              => :total
  "TOTAL FOR THIS PAGE   500"               => :page_total
  "Page 3 total   5.00"                     => :page_total
  "GRAND TOTAL, ALL STATIONS   5.00"        => :grand_total
  "Report totals   5.00"                    => :grand_total
  "Page 3 of 12"                            => :page_number
  "FJELLVANN KRAFT          PAGE NO.    12" => :page_number
  "Continued on page 4"                     => :page_number
  "*** END OF REPORT ***"                   => :the_end
}

test of_description {
  "Leave carried forward"         => :ordinary
  "Total station hire"            => :ordinary
  "Forward"                       => :ordinary
  "Brought forward from February" => :carried
  "Total forward"                 => :carried
  "Balance c/f"                   => :carried
  "Subtotal"                      => :total
}

test section_name {
  "4100 Turbines"                => "4100 Turbines"
  "*** UPPER DAM (CONT'D) ***"   => "UPPER DAM"
  "Account: 4100 - continued..." => "Account: 4100"
}

expect names("** Total for ACCOUNT: 4100 carried forward") == ["account", "4100"]

const telling_words: List<Text> = [
  "Total", "sub-total:", "GRAND", "report", "Page", " Page", "end", "carried", "fwd.", "over",
  "b/f", "Balance", "opening", "(cont'd)", "of", "**", "3", "5.00", "Oil",
]

fn as_plain(wording: Wording) -> Says {
  match wording {
    :ordinary => :nothing
    :carried => :carried
    :total | :grand_total => :total
    :page_total => :page_total
    :page_number => :page_number
    :the_end => :the_end
  }
}

test "the plain version reads any three words in the same way" {
  for first in telling_words {
    for second in telling_words {
      for third in telling_words {
        line = "{first} {second} {third}".trim()
        expect (line, as_plain(of_line(line))) == (line, plain_text.says(line))
        expect (line, as_plain(of_description(line))) == (line, plain_text.description_says(line))
        expect is_continuation(line) == plain_text.is_continuation(line)
      }
    }
  }
}
