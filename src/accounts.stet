// Follows each account's balance through a report.

import ./amount
import ./balances { BalanceColumns }
import ./books { Books }
import ./records
import ./scope { Scope }

// Its amounts are in billionths.
pub type Account { name: Text, opening: i128 = 0, debit: i128 = 0, credit: i128 = 0 }

fn Account.balance(self) -> i128 { @opening + @debit - @credit }

fn Account.add(edit self, entries: Scope, columns: BalanceColumns) {
  @debit += entries.sum(columns.debit)
  if columns.credit is some(column) { @credit += entries.sum(column) }
}

pub type Accounts {
  pub readonly columns: BalanceColumns,
  pub readonly all: List<Account> = [],  // in the report's order

  // These are indexes of all.
  open: List<Size?> = [none],  // for what's outside all sections, and then for each open one
  of_last_entry: Size? = none,
}

pub fn Accounts.new(columns: BalanceColumns) -> Accounts { Accounts { columns } }

// Follows a section that the books have just started.
pub fn Accounts.start_section(edit self, books: Books) {
  @open.truncate(books.depth())
  @open.push(none)
}

// Takes entries that the books have just added, or else only the late amounts of the last one.
pub fn Accounts.add_entries(edit self, entries: Scope, books: Books) {
  if entries.entry_count > 0 { @of_last_entry = @enter(books) }
  @all[@of_last_entry else panic("late amounts have an entry")].add(entries, @columns)
}

// Returns the innermost section's account, which may be a new one.
fn Accounts.enter(edit self, books: Books) -> Size {
  if @open[books.depth()] is some(index) { return index }
  @open[books.depth()] = @all.size
  @all.push(Account { name: books.section_path() })
  @all.size - 1
}

pub fn csv(accounts: [Account]) -> List<u8> {
  var out = concat(["section,opening,debit,credit,closing\n"])
  for account in accounts {
    records.write_field(account.name, edit out)
    for sum in [account.opening, account.debit, account.credit, account.balance()] {
      out.push(',')
      out.extend(amount.sum_text(sum, 2))
    }

    out.push('\n')
  }

  out
}
