// The columns that an account's balance is worked out from and printed in.

import ./amount { Amount, Places }
import ./cells { Figure }
import ./layout { Layout }
import ./scope { Posting, Scope }

// The columns as the options name them.
pub data BalanceTitles { debit: Text, credit: Text?, balance: Text? }

pub data BalanceColumns { debit: Size, credit: Size? = none, balance: Size? = none }

pub table TitleFault | message: LogLine {
  unknown            | "no column of amounts is titled"
  ambiguous          | "more than one column of amounts is titled"
  repeated           | "more than one option names the column"
}

pub data BadTitle { title: Text, fault: TitleFault }

pub fn BalanceColumns.find(titles: BalanceTitles, layout: Layout) -> BalanceColumns {
  var taken = List<Size>()
  debit = take_column(titles.debit, layout, edit taken)
  credit = titles.credit.map(title => take_column(title, layout, edit taken))
  balance = titles.balance.map(title => take_column(title, layout, edit taken))
  BalanceColumns { debit, credit, balance }
}

pub fn BalanceColumns.has(self, column: Size) -> Bool {
  column == @debit or column == @credit or column == @balance
}

fn take_column(title: Str, layout: Layout, edit taken: List<Size>) -> Size {
  found = List<Size>.filled_by(layout.columns.size, column => column).filter(column => {
    layout.columns[column].holds_amounts
      and layout.columns[column].title.name.equals_no_case_ascii(title)
  })

  column = found.first() else fail BadTitle { title, fault: :unknown }
  if found.size > 1 { fail BadTitle { title, fault: :ambiguous } }
  if taken.has(column) { fail BadTitle { title, fault: :repeated } }
  taken.push(column)
  column
}

// A balance as a line prints it. Its value is in billionths.
pub data Balance { value: i128, places: Places }

pub fn Balance.of(amount: Amount) -> Balance {
  Balance { value: amount.billionths(), places: amount.places }
}

// An entry's figure in the balance column. change is the debits less the credits so far in its run
// of entries, which can be told without knowing the account.
pub data Running { line: Int, printed: Amount, change: i128 }

// Returns some entries' debits less their credits.
pub fn BalanceColumns.change_in(self, entries: Scope) -> i128 {
  entries.sum(@debit) - if @credit is some(column) { entries.sum(column) } else { 0 }
}

pub fn BalanceColumns.change_by(self, posting: Posting) -> i128 {
  (Int(posting.column == @debit) - Int(posting.column == @credit)) * posting.amount.billionths()
}

// A printed balance, and what it has to be.
pub data BalanceCheck { printed: Balance, recovered: i128 }

pub fn BalanceCheck.difference(self) -> i128 { @printed.value - @recovered }
pub fn BalanceCheck.is_right(self) -> Bool { @printed.value == @recovered }

// A line's balance is its figure in the balance column, or else its debit less its credit.
pub spec fn BalanceColumns.balance_in(self, figures: [Figure]) -> Int {
  if @balance is some(column) and figures.get(column) is some(:amount(own)) {
    return amount.value(own)
  }

  value_in(figures, @debit) - if @credit is some(column) { value_in(figures, column) } else { 0 }
}

spec fn value_in(figures: [Figure], column: Int) -> Int {
  if figures.get(column) is some(:amount(found)) { amount.value(found) } else { 0 }
}

// Returns none if it can't be read.
pub fn BalanceColumns.printed_balance(self, figures: [Figure]) -> Balance? {
  claim if result is some(found) { found.value == @balance_in(figures) }
  claim result is not none or figures.has(:garbled)

  if @has_balance(figures) { balance_of(figure_in(figures, @balance)) } else { @net(figures) }
}

// Whether a line has a figure in the balance column.
pub fn BalanceColumns.has_balance(self, figures: [Figure]) -> Bool {
  figure_in(figures, @balance) is not :absent
}

pub fn BalanceColumns.has_debit_or_credit(self, figures: [Figure]) -> Bool {
  figures[@debit] is not :absent or figure_in(figures, @credit) is not :absent
}

pub fn BalanceColumns.leave_out_debit_and_credit(self, edit amounts: [Amount?]) {
  amounts[@debit] = none
  if @credit is some(column) { amounts[column] = none }
}

// Returns a line's debit less its credit, unless one can't be read.
pub fn BalanceColumns.net(self, figures: [Figure]) -> Balance? {
  debit = try balance_of(figures[@debit])
  credit = try balance_of(figure_in(figures, @credit))
  Balance { value: debit.value - credit.value, places: max(debit.places, credit.places) }
}

fn figure_in(figures: [Figure], column: Size?) -> Figure { figures[column else return :absent] }

fn balance_of(figure: Figure) -> Balance? {
  match figure {
    :amount(amount) => Balance.of(amount)
    :absent => Balance { value: 0, places: 0 }
    :garbled => none
  }
}
