// The plain version of the accounts. It adds up an account's lines again for each balance.

import ./plain_books { Account, Posting }
import ./plain_text as plain

// The column that each option names.
pub data Options { debit: Size, credit: Size?, balance: Size? }

pub fn accounts_of(postings: [Posting]) -> List<Account> {
  var found = List<Account>()
  for posting in postings { found.push_unique(posting.account) }
  found
}

// Returns an account's opening balance, debits, credits and balance.
pub fn Options.sums(self, postings: [Posting], account: Account) -> List<i128> {
  own = postings.filter(each => each.account == account)
  opening = own.sum(each => each.opening else 0)
  entries = own.filter(each => each.opening is none)
  debit = entries.sum(each => each.amounts[@debit])
  credit = entries.sum(each => if @credit is some(column) { each.amounts[column] } else { 0 })
  [opening, debit, credit, opening + debit - credit]
}

// Adds up the balances of the accounts that have an entry or an opening line from start on.
pub fn Options.balance_from(self, postings: [Posting], start: Int) -> i128 {
  accounts_from(postings, start).sum(account => @sums(postings, account)[3])
}

// Returns where the last entry or opening line is.
pub fn latest(postings: [Posting]) -> Int {
  postings.find_last_where(each => each.is_item()) else 0
}

pub fn accounts_from(postings: [Posting], start: Int) -> List<Account> {
  accounts_of(postings[start..].filter(each => each.is_item()))
}

// Returns the columns that a line's balance is printed in. Any second one is taken off the first.
pub fn Options.balance_columns(self, printed: [Text]) -> List<Size> {
  if @balance is some(column) and printed[column] != "" { return [column] }
  @sides()
}

pub fn Options.sides(self) -> List<Size> {
  if @credit is some(column) { [@debit, column] } else { [@debit] }
}

pub fn says_opening(label: Str, description: Str) -> Bool {
  says_any(label, "opening beginning beg starting previous prior brought b/f b/fwd")
    or [label, description].any(text => {
      ["balance", "bal"].any(first => ["forward", "forwarded", "fwd"].any(second => {
        plain.without_dates(text).0 == [copy first, copy second]
      }))
    })
}

pub fn says_closing(label: Str) -> Bool { says_any(label, "closing ending end") }

fn says_any(label: Str, words: Str) -> Bool {
  plain.pieces_of(label).any(piece => words.words().has(piece))
}
