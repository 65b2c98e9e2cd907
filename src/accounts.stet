// Follows each account's balance through a report.

import ./amount { Amount }
import ./balances { Balance, BalanceCheck, BalanceColumns, Running }
import ./books { Books, Run, Total }
import ./cells { Figure }
import ./journal { Printed }
import ./outline
import ./records
import ./scope { Posting, Scope, sum_of }
import ./wording

// Its amounts are in billionths.
pub type Account {
  name: Text,
  pub readonly opening: i128 = 0,
  debit: i128 = 0,
  credit: i128 = 0,
  last_item: Int = 0,  // its last entry or opening line, counted from 1 among all of those
  last_difference: i128 = 0,  // how far off its last running balance was
  closed_at: Int = 0,  // how many entries the report had had when a closing line last checked it
  postings: ProofOnly<List<Posting>> = proof_only([]),  // of its entries
}

fn Account.balance(self) -> i128 { @opening + @debit - @credit }

// An account's opening balance, plus its entries' debits less their credits.
spec fn exact_balance(account: Account, balance_columns: BalanceColumns) -> Int {
  account.opening
    + sum_of(account.postings, balance_columns.debit)
    - credits_in(account.postings, balance_columns)
}

spec fn credits_in(postings: [Posting], balance_columns: BalanceColumns) -> Int {
  if balance_columns.credit is some(column) { sum_of(postings, column) } else { 0 }
}

fn Account.add(edit self, entries: Scope, balance_columns: BalanceColumns) {
  @debit += entries.sum(balance_columns.debit)
  if balance_columns.credit is some(column) { @credit += entries.sum(column) }
  @postings = proof_only(@postings + entries.postings)
}

// Takes those of the entries that are to be added next. One lost entry makes all the later ones
// wrong by the same amount, so only the first of those is returned.
fn Account.wrong_among(edit self, running: [Running]) -> List<(Int, BalanceCheck)> {
  before = @balance()
  var wrong = List<(Int, BalanceCheck)>()
  for each in running {
    check = BalanceCheck { printed: Balance.of(each.printed), recovered: before + each.change }
    if not check.is_right() and check.difference() != @last_difference {
      wrong.push((each.line, check))
    }

    @last_difference = check.difference()
  }

  wrong
}

// A subtotal or a grand total, which covers the recent accounts from first on.
data Subtotal {
  figures: List<Figure>,
  first: Size,
  balance: i128,
  is_closed: Bool = false,  // a closing line has checked those accounts since
}

// Where the last carried total was, unless that's before the page before. It only tells whether a
// page goes on with an account, or opens one. What that total was equal to is in the books'
// CarriedSums, which says what the next page may bring forward.
//
// The same lines make both forget, but for one. A name that only continues the latest account may
// start a section in the books, and changes nothing here.
type LastCarried = nowhere | on_this_page(is_closing: Bool) | on_page_before(is_closing: Bool)

pub type Accounts {
  pub readonly balance_columns: BalanceColumns,
  pub readonly all: List<Account> = [],  // in the report's order
  item_count: Int = 0,                   // of entries and opening lines

  // These are indexes of all.
  open: List<Size?> = [none],  // for what's outside all sections, and then for each open one
  recent: List<Size> = [],     // each once, in the order of their last items
  pub readonly of_last_entry: Size? = none,

  // No entry, opening line, subtotal or new section has come since the totals that these are about.
  subtotal: Subtotal? = none,
  last_carried: LastCarried = :nowhere,
}
  // An account's sums are those of its entries alone, with nothing rounded.
  claim every account in @all {
    account.debit == sum_of(account.postings, @balance_columns.debit)
      and account.credit == credits_in(account.postings, @balance_columns)
  }
  claim if @subtotal is some(subtotal) {
    subtotal.balance == exact_sum(@all, @recent, subtotal.first, @balance_columns)
  }
  // No balance is added up twice, or is missing from the recent ones.
  claim every index: Int {
    @recent.count(each => each == index) == Int(0 <= index < @all.size)
  }
  // No later line changes an account's opening balance, and only entries change its sums.
  claim every method {
    @balance_columns == old @balance_columns
      and old @all.size <= @all.size
      and every index, account in old @all { @all[index].opening == account.opening }
  }
  claim every method except [add_entries] {
    every index, account in old @all { @all.get(index)?.postings == account.postings }
  }

// The balances of the recent accounts from first on.
spec fn exact_sum(
  all: [Account],
  recent: [Size],
  first: Int,
  balance_columns: BalanceColumns,
) -> Int {
  recent[first.clamp(0, recent.size)..].sum(index => {
    if all.get(index) is some(account) { exact_balance(account, balance_columns) } else { 0 }
  })
}

// What a closing line has to print: the balance of the accounts that a subtotal has just covered,
// or else of the latest.
pub spec fn Accounts.closing_balance(self) -> Int {
  exact_sum(
    @all,
    @recent,
    if @subtotal is some(subtotal) { subtotal.first } else { @recent.size - 1 },
    @balance_columns,
  )
}

pub fn Accounts.new(balance_columns: BalanceColumns) -> Accounts { Accounts { balance_columns } }

pub fn Accounts.start_page(edit self) {
  @last_carried = match @last_carried {
    :on_this_page(is_closing) => :on_page_before(is_closing)
    :on_page_before(_) | :nowhere => :nowhere
  }
}

// Follows a section that the books have just started. A page that breaks between an account's total
// and its closing line may name it again, and what that brings forward mustn't open it a second
// time.
pub fn Accounts.start_section(edit self, line: Str, books: Books) {
  @open.truncate(books.depth())
  @open.push(none)
  goes_on = wording.is_continuation(line) or @last_carried is :on_page_before(false)
  if goes_on
      and @recent.last() is some(latest)
      and outline.is_within(@all[latest].name, books.section_path()) {
    if @all[latest].name == books.section_path() { @open[books.depth()] = latest }
  } else {
    @move_on()
  }
}

// Whether the next carried total is an opening line, if it's worded as one.
pub fn Accounts.can_open(self, books: Books) -> Bool {
  @open[books.depth()] is none and @last_carried is not :on_page_before(_)
}

// Takes the balance of an opening line, which starts the innermost section's account.
pub fn Accounts.add_opening(edit self, balance: i128, books: Books) {
  require @can_open(books)
  claim @all.size == old @all.size + 1
  claim @all.last() is some(new) and new.opening == balance and new.postings.size == 0

  _ = @enter(books, 1, balance)
}

// Whether each of the entries' amounts has been added once, to one account.
pub spec fn Accounts.has_added(self, earlier: Accounts, entries: Scope) -> Bool {
  @of_last_entry is some(own) and own < @all.size and every index, account in @all {
    account.postings
      == (if earlier.all.get(index) is some(before) { before.postings } else { [] })
        + if index == own { entries.postings } else { [] }
  }
}

// Takes entries for the innermost section, or else only the late amounts of the last one.
// Returns the running balances that are to be reported, with their lines.
pub fn Accounts.add_entries(
  edit self,
  entries: Scope,
  running: [Running],
  books: Books,
) -> List<(Int, BalanceCheck)> {
  claim @has_added(old self, entries)

  @move_on()
  if entries.entry_count > 0 { @of_last_entry = @enter(books, entries.entry_count, 0) }
  edit account = @all[@of_last_entry else panic("late amounts have an entry")]
  wrong = account.wrong_among(running)
  account.add(entries, @balance_columns)
  wrong
}

// Counts some items for the innermost section's account, and returns it. A new one starts with
// this opening balance.
fn Accounts.enter(edit self, books: Books, item_count: Int, opening: i128) -> Size {
  @move_on()
  index = @open[books.depth()] else @all.size
  if index == @all.size {
    @open[books.depth()] = index
    @all.push(Account { name: books.section_path(), opening })
  } else {
    _ = @recent.remove(@recent.find_last(index) else panic("each account is in recent"))
  }

  @recent.push(index)
  @item_count += item_count
  @all[index].last_item = @item_count
  index
}

// Forgets the totals that came just before an entry, an opening line, a subtotal or a new section.
fn Accounts.move_on(edit self) { (@subtotal, @last_carried) = (none, :nowhere) }

// Takes a subtotal or a grand total, and how many of the latest items it covers.
pub fn Accounts.check_total(edit self, figures: [Figure], item_count: Int) -> BalanceCheck? {
  claim if result is some(check) { check.recovered == @closing_balance() }

  @move_on()
  first = @recent.partition_point(index => @all[index].last_item <= @item_count - item_count)
  recovered = @recent[first..].sum(index => @all[index].balance())
  @subtotal = Subtotal { figures, first, balance: recovered }
  if not @balance_columns.has_balance(figures) { return none }
  BalanceCheck { printed: try @balance_columns.printed_balance(figures), recovered }
}

// Takes a carried total that isn't an opening line, and compares any balance that it prints. Leaves
// the amounts that are still to be compared with a running total.
pub fn Accounts.check_carried(
  edit self,
  printed: Printed,
  edit amounts: [Amount?],
  books: Books,
) -> BalanceCheck? {
  claim if printed.says_closing and not printed.figures.has(:garbled) {
    result is some(check)
      and check.printed.value == @balance_columns.balance_in(printed.figures)
      and check.recovered == (old self).closing_balance()
  }

  @last_carried = :on_this_page(printed.says_closing)
  figures = printed.figures
  if printed.says_closing { return @check_closing(figures, edit amounts, books) }

  check = BalanceCheck {
    printed: try @balance_columns.printed_balance(figures),
    recovered: @latest_balance(),
  }

  if @balance_columns.has_balance(figures) { return check }
  if not @balance_columns.has_debit_or_credit(figures) { return none }

  var rest = copy amounts
  @balance_columns.leave_out_debit_and_credit(edit rest)
  @leave_out_repeats(figures, edit rest)
  total = Total { label: printed.label, amounts }
  if books.carries_balance(total, Total { ..total, amounts: rest }, check.difference().abs()) {
    amounts.copy_from(rest)
    return check
  }

  if check.is_right() { check } else { none }
}

fn Accounts.check_closing(
  edit self,
  figures: [Figure],
  edit amounts: [Amount?],
  books: Books,
) -> BalanceCheck? {
  recovered = @subtotal?.balance else @latest_balance()
  printed = @balance_columns.printed_balance(figures)

  // Beside a balance, the debit and the credit may be totals instead.
  net = @balance_columns.net(figures)?.value
  if net == printed?.value or net == recovered {
    @balance_columns.leave_out_debit_and_credit(edit amounts)
  }

  @leave_out_repeats(figures, edit amounts)
  @close(books.entry_count)
  BalanceCheck { printed: try printed, recovered }
}

// Notes that a closing line has checked its accounts' entries.
fn Accounts.close(edit self, entry_count: Int) {
  var first = max(@recent.size - 1, 0)
  if edit @subtotal is some(subtotal) {
    if subtotal.is_closed { return }  // A long list of closing lines may follow a grand total.
    (first, subtotal.is_closed) = (subtotal.first, true)
  }

  for index in @recent[first..] { @all[index].closed_at = entry_count }
}

// Whether a closing line has checked some entries' account since they were added.
pub fn Accounts.has_closed(self, run: Run) -> Bool {
  run.account is some(index) and run.earlier < @all[index].closed_at
}

fn Accounts.latest_balance(self) -> i128 { @all[@recent.last() else return 0].balance() }

// A subtotal's figures have been checked, and are no longer running totals if it ended a section.
fn Accounts.leave_out_repeats(self, figures: [Figure], edit amounts: [Amount?]) {
  subtotal = @subtotal else return
  for column, figure in figures {
    if figure == subtotal.figures[column] { amounts[column] = none }
  }
}

pub fn csv(accounts: [Account]) -> List<u8> {
  var out = concat(["section,opening,debit,credit,closing\n"])
  for account in accounts {
    records.write_field(account.name, edit out)
    for sum in [account.opening, account.debit, account.credit, account.balance()] {
      out.push(',')
      out.extend(amount.sum_text(sum, 2))
    }

    out.push('\n')
  }

  out
}
