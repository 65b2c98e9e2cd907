// Follows each account's balance through a report.

import ./amount
import ./balances { Balance, BalanceCheck, BalanceColumns, Running }
import ./books { Books }
import ./columns { Figure }
import ./records
import ./scope { Scope }

// Its amounts are in billionths.
pub type Account {
  name: Text,
  opening: i128 = 0,
  debit: i128 = 0,
  credit: i128 = 0,
  last_item: Int = 0,         // its last entry or opening line, counted from 1 among all of those
  last_difference: i128 = 0,  // how far off its last running balance was
}

fn Account.balance(self) -> i128 { @opening + @debit - @credit }

fn Account.add(edit self, entries: Scope, columns: BalanceColumns) {
  @debit += entries.sum(columns.debit)
  if columns.credit is some(column) { @credit += entries.sum(column) }
}

// Takes those of the entries that are to be added next. One lost entry makes all the later ones
// wrong by the same amount, so only the first of those is returned.
fn Account.wrong_among(edit self, running: [Running]) -> List<(Int, BalanceCheck)> {
  before = @balance()
  var wrong = List<(Int, BalanceCheck)>()
  for each in running {
    check = BalanceCheck { printed: Balance.of(each.printed), recovered: before + each.change }
    if not check.is_right() and check.difference() != @last_difference {
      wrong.push((each.line, check))
    }

    @last_difference = check.difference()
  }

  wrong
}

pub type Accounts {
  pub readonly columns: BalanceColumns,
  pub readonly all: List<Account> = [],  // in the report's order
  item_count: Int = 0,                   // of entries and opening lines

  // These are indexes of all.
  open: List<Size?> = [none],  // for what's outside all sections, and then for each open one
  recent: List<Size> = [],     // each once, in the order of their last items
  of_last_entry: Size? = none,

  // No entry, subtotal or new section has come since the carried totals that these are about.
  ends_with_carried: Bool = false,  // this page has had one
  is_after_carry: Bool = false,     // the page before had one, and this one hasn't yet
}

pub fn Accounts.new(columns: BalanceColumns) -> Accounts { Accounts { columns } }

pub fn Accounts.start_page(edit self) {
  (@is_after_carry, @ends_with_carried) = (@ends_with_carried, false)
}

// Follows a carried total that isn't an opening line.
pub fn Accounts.note_carried(edit self) { (@is_after_carry, @ends_with_carried) = (false, true) }

// Takes a subtotal or a grand total, and how many of the latest items it covers.
pub fn Accounts.check_total(edit self, figures: [Figure], item_count: Int) -> BalanceCheck? {
  @end_carry()
  first = @recent.partition_point(index => @all[index].last_item <= @item_count - item_count)
  recovered = @recent[first..].sum(index => @all[index].balance())
  if not @columns.has_balance(figures) { return none }
  BalanceCheck { printed: try @columns.printed_balance(figures), recovered }
}

fn Accounts.end_carry(edit self) { (@is_after_carry, @ends_with_carried) = (false, false) }

// Whether the next carried total is an opening line, if it's worded as one.
pub fn Accounts.can_open(self, books: Books) -> Bool {
  @open[books.depth()] is none and not @is_after_carry
}

// Takes the balance of an opening line that the books have just added.
pub fn Accounts.add_opening(edit self, balance: i128, books: Books) {
  index = @enter(books, 1)
  @all[index].opening = balance
  @end_carry()
}

// Follows a section that the books have just started.
pub fn Accounts.start_section(edit self, books: Books) {
  @open.truncate(books.depth())
  @open.push(none)
  @end_carry()
}

// Takes entries that the books have just added, or else only the late amounts of the last one.
// Returns the running balances that are to be reported, with their lines.
pub fn Accounts.add_entries(
  edit self,
  entries: Scope,
  running: [Running],
  books: Books,
) -> List<(Int, BalanceCheck)> {
  if entries.entry_count > 0 { @of_last_entry = @enter(books, entries.entry_count) }
  @end_carry()
  edit account = @all[@of_last_entry else panic("late amounts have an entry")]
  wrong = account.wrong_among(running)
  account.add(entries, @columns)
  wrong
}

// Counts some items for the innermost section's account, which may be a new one, and returns it.
fn Accounts.enter(edit self, books: Books, item_count: Int) -> Size {
  index = @open[books.depth()] else @all.size
  if index == @all.size {
    @open[books.depth()] = index
    @all.push(Account { name: books.section_path() })
  } else {
    _ = @recent.remove(@recent.find_last(index) else panic("each account is in recent"))
  }

  @recent.push(index)
  @item_count += item_count
  @all[index].last_item = @item_count
  index
}

pub fn csv(accounts: [Account]) -> List<u8> {
  var out = concat(["section,opening,debit,credit,closing\n"])
  for account in accounts {
    records.write_field(account.name, edit out)
    for sum in [account.opening, account.debit, account.credit, account.balance()] {
      out.push(',')
      out.extend(amount.sum_text(sum, 2))
    }

    out.push('\n')
  }

  out
}
