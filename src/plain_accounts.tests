// The plain version of the accounts. It adds up an account's lines again for each balance.

import ./plain_books { Account, Posting }

// The column that each option names.
pub data Options { debit: Size, credit: Size? }

pub fn accounts_of(postings: [Posting]) -> List<Account> {
  var found = List<Account>()
  for posting in postings { found.push_unique(posting.account) }
  found
}

// Returns an account's opening balance, debits, credits and balance.
pub fn Options.sums(self, postings: [Posting], account: Account) -> List<i128> {
  own = postings.filter(each => each.account == account)
  debit = own.sum(each => each.amounts[@debit])
  credit = own.sum(each => if @credit is some(column) { each.amounts[column] } else { 0 })
  [0, debit, credit, debit - credit]
}
