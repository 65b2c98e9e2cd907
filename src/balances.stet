// The columns that an account's balance is worked out from and printed in.

import ./layout { Layout }

// The columns as the options name them.
pub data BalanceTitles { debit: Text, credit: Text? = none }

pub data BalanceColumns { debit: Size, credit: Size? = none }

pub table TitleFault | message: LogLine {
  unknown            | "no column of amounts is titled"
  ambiguous          | "more than one column of amounts is titled"
  repeated           | "more than one option names the column"
}

pub data BadTitle { title: Text, fault: TitleFault }

pub fn BalanceColumns.find(titles: BalanceTitles, layout: Layout) -> BalanceColumns {
  var taken = List<Size>()
  debit = take_column(titles.debit, layout, edit taken)
  credit = titles.credit.map(title => take_column(title, layout, edit taken))
  BalanceColumns { debit, credit }
}

fn take_column(title: Str, layout: Layout, edit taken: List<Size>) -> Size {
  found = List<Size>.filled_by(layout.titles.size, column => column).filter(column => {
    layout.holds_amounts[column] and layout.titles[column].name.equals_no_case_ascii(title)
  })

  column = found.first() else fail BadTitle { title, fault: :unknown }
  if found.size > 1 { fail BadTitle { title, fault: :ambiguous } }
  if taken.has(column) { fail BadTitle { title, fault: :repeated } }
  taken.push(column)
  column
}
