// Checks a report's totals as its batches go by, and words each problem for the reader.

import ./accounts { Account, Accounts }
import ./amount { Amount }
import ./balances { BalanceCheck, BalanceColumns, Running }
import ./books { Books, Check, Run, Total, are_latest }
import ./journal { Event, Journal, Printed, late_count, postings_in, problem_count, totals_in }
import ./layout { Layout }
import ./records { Group }
import ./scope { Disagreement, Posting, Scope, wrong_columns }

pub type Audit {
  titles: List<Text>,
  is_summed: List<Bool>,
  is_totaled: List<Bool>,  // whether a subtotal is known to print an amount in each column
  page: Int = 0,  // counted from 1, without the blank ones
  late_line: Int? = none,  // has late amounts, which no total has followed yet
  pub readonly first_line: Int = 1,  // of the next batch, as an editor counts them
  pub readonly books: Books,
  accounts: Accounts?,  // if balances are checked
  pub readonly total_count: Int = 0,
  pub readonly problems: List<Text> = [],
  pub readonly compared: ProofOnly<List<Comparison>> = proof_only([]),
  pub readonly balances: ProofOnly<List<BalanceCheck>> = proof_only([]),
  added: ProofOnly<List<Addition>> = proof_only([]),
}
  claim @total_count == checked_count(@compared)
  claim @problems.size >= wrong_count(@compared) + wrong_balance_count(@balances)
  // Only a carried total may be an opening line or a balance instead, and only if those are
  // checked.
  claim every each in @compared {
    (has_printed_amounts(each.amounts, each.printed, @is_summed) and not each.is_opening)
      or (each.printed.role is :carried and @accounts is not none)
  }
  // The books have the amounts of entries and of opening lines, and each of those just once.
  claim @books.postings == @added.flat_map(each => each.postings)
  claim @added.count(each => each.is_opening) == @compared.count(each => each.is_opening)
  claim every method except [finish] {
    @is_summed == old @is_summed and (@accounts is none) == (old @accounts is none)
  }

// A total, the amounts that it was taken to have, and the postings that it was compared with. An
// opening line has none of either.
pub spec data Comparison {
  printed: Printed,
  amounts: List<Amount?>,
  postings: List<Posting>,
  is_opening: Bool = false,
}

// The amounts of some entries, or of an opening line.
spec data Addition { postings: List<Posting>, is_opening: Bool = false }

spec fn Audit.entry_postings(self) -> [Posting] {
  @added.flat_map(each => if each.is_opening { [] } else { each.postings })
}

spec fn checked_count(compared: [Comparison]) -> Int { compared.count(each => not each.is_opening) }

pub spec fn wrong_balance_count(balances: [BalanceCheck]) -> Int {
  balances.count(each => each.printed.value != each.recovered)
}

pub spec fn wrong_count(compared: [Comparison]) -> Int {
  compared.sum(each => wrong_columns(each.amounts, each.postings).size)
}

// How many problems there are besides one for each wrong amount or balance.
spec fn Audit.other_problems(self) -> Int {
  @problems.size - wrong_count(@compared) - wrong_balance_count(@balances)
}

// Whether each amount that a total prints in a summed column was compared.
spec fn has_printed_amounts(amounts: [Amount?], printed: Printed, is_summed: [Bool]) -> Bool {
  amounts.size == printed.figures.size and every column, figure in printed.figures {
    if is_summed.get(column) == true and figure is :amount(amount) { amounts[column] == amount }
  }
}

// What an audit found in the whole report. Nothing else can make one.
pub type Summary {
  pub readonly record_count: Int,
  pub readonly total_count: Int,
  pub readonly problems: List<Text>,
  pub readonly accounts: List<Account>,
  pub readonly compared: ProofOnly<List<Comparison>>,
  pub readonly balances: ProofOnly<List<BalanceCheck>>,
}
  claim @total_count == checked_count(@compared)
  // There's a problem for each amount of a total that isn't the sum of its details, and for each
  // wrong balance.
  claim @problems.size >= wrong_count(@compared) + wrong_balance_count(@balances)

// Totals aren't summed in the unsummed columns, or in that of the balances.
pub fn Audit.new(
  layout: Layout,
  balance_columns: BalanceColumns?,
  take is_totaled: List<Bool>,
) -> Audit {
  // Every other column of amounts is checked.
  claim every at, column in layout.columns {
    if column.holds_amounts and not column.is_unsummed and balance_columns?.balance != at {
      result.is_summed.get(at) == true
    }
  }

  claim result.problems.is_empty() and result.compared.size == 0
  claim (result.accounts is none) == (balance_columns is none)

  is_summed = List.filled_by(layout.columns.size, at => {
    column = layout.columns[at]
    column.holds_amounts and not column.is_unsummed and balance_columns?.balance != at
  })

  titles = layout.columns.map(column => column.title.name)
  accounts = balance_columns.map(found => Accounts.new(found))
  Audit { titles, is_summed, is_totaled, books: Books.new(titles.size), accounts }
}

// Takes in the next batch, and returns the pages and sections of its records.
pub fn Audit.follow(edit self, journal: Journal) -> List<Group> {
  // The books get each amount of the batch's entries once, and nothing else but opening lines.
  claim @entry_postings() == (old self).entry_postings() + postings_in(journal.events)
  claim if @accounts is none {
    @books.postings == old @books.postings + postings_in(journal.events)
  }

  // Each of its totals is compared once, or is an opening line.
  claim (old @compared).is_prefix_of(@compared)
  claim @compared[old @compared.size..].map(each => each.printed) == totals_in(journal.events)

  // Each wrong amount in those is listed, as is each of its own problems. Only an entry's late
  // lines may be listed besides.
  claim (old @problems).is_prefix_of(@problems)
  claim 0
    <= @other_problems() - (old self).other_problems() - problem_count(journal.events)
    <= late_count(journal.events)

  var groups = List<Group>(), amounts = List<Amount?>()
  groups.reserve(journal.events.size / 2)
  for at, event in journal.events {
    invariant @entry_postings() == (old self).entry_postings() + postings_in(journal.events[..at])
    invariant if @accounts is none {
      @books.postings == old @books.postings + postings_in(journal.events[..at])
    }

    invariant @compared[old @compared.size..].map(each => each.printed)
      == totals_in(journal.events[..at])
    invariant 0
      <= @other_problems() - (old self).other_problems() - problem_count(journal.events[..at])
      <= late_count(journal.events[..at])

    match event {
      :page => {
        @page += 1
        @books.start_page()
        if edit @accounts is some(accounts) { accounts.start_page() }
      }
      :entries(entries, running) => {
        @add_entries(entries, running)
        groups.push(Group {
          count: entries.entry_count,
          page: @page,
          section: @books.section_path(),
        })
      }
      :late_amounts(line) => @note_late_amounts(line)
      :late_text(line) => @note_late_text(line)
      :section(line, indent) => @start_section(line, indent)
      :total(printed) if @is_opening(printed) => @add_opening(printed)
      :total(printed) => @check(printed, edit amounts)
      :problem(line, problem) => @report(line, problem)
    }
  }

  @first_line += journal.line_count
  groups
}

fn Audit.add_entries(edit self, entries: Scope, running: [Running]) {
  claim @books.postings == old @books.postings + entries.postings
  claim @entry_postings() == (old self).entry_postings() + entries.postings
  claim @compared == old @compared
  claim (old @problems).is_prefix_of(@problems) and @other_problems() == (old self).other_problems()
  claim if @accounts is some(now) and (old self).accounts is some(before) {
    now.has_added(before, entries)
  }

  wrong = if edit @accounts is some(accounts) {
    accounts.add_entries(entries, running, @books)
  } else {
    []
  }

  @books.add_entries(entries, @first_line, @accounts?.of_last_entry)
  @added = proof_only(@added + [Addition { postings: entries.postings }])
  for (line, check) in wrong { @report_balance(line, "entry", check) }
}

fn Audit.start_section(edit self, line: Str, indent: Int) {
  is_new = @books.start_section(line, indent)
  if is_new and edit @accounts is some(accounts) { accounts.start_section(line, @books) }
}

fn Audit.is_opening(self, printed: Printed) -> Bool {
  printed.role is :carried
    and printed.says_opening
    and @accounts is some(accounts)
    and accounts.can_open(@books)
}

fn Audit.add_opening(edit self, printed: Printed) {
  proved require printed.role is :carried

  // It's no entry, and it starts one account with the balance that it prints.
  claim @entry_postings() == (old self).entry_postings()
    and @books.entry_count == old @books.entry_count
  claim @accounts is some(now)
    and (old self).accounts is some(before)
    and now.all.size == before.all.size + 1
    and (printed.figures.has(:garbled)
      or now.all[before.all.size].opening == now.balance_columns.balance_in(printed.figures))
  claim @compared
    == old @compared + [Comparison { printed, amounts: [], postings: [], is_opening: true }]
  claim @problems == old @problems and @other_problems() == (old self).other_problems()

  edit accounts = @accounts else panic("an opening line has an account")
  var opening = Scope.new(@titles.size)
  opening.count_opening()
  for column, figure in printed.figures {
    if figure is :amount(amount) { opening.add(Posting { column, amount }) }
  }

  // A figure that can't be read has been reported, and adds nothing, as an entry's doesn't.
  @books.add_entries(opening, @first_line)
  accounts.add_opening(
    accounts.balance_columns.printed_balance(printed.figures)?.value else 0,
    @books,
  )
  @added = proof_only(@added + [Addition { postings: opening.postings, is_opening: true }])
  @compared =
    proof_only(@compared + [Comparison { printed, amounts: [], postings: [], is_opening: true }])
}

fn Audit.note_late_amounts(edit self, line: Int) {
  @late_line = @first_line + line

  // They're summed in the new section, so its total could agree with records that aren't in it.
  if @books.has_new_section {
    @report(line, "these amounts were added to the last entry, which is in another section")
  }
}

// It may really name a section inside the new one.
fn Audit.note_late_text(edit self, line: Int) {
  if @books.has_new_section {
    @report(line, "this text was added to the last entry, which is in another section")
  }
}

// A report that was cut short ends with entries that have no total.
pub fn Audit.finish(take self) -> Summary {
  claim result.compared == old @compared and result.record_count == old @books.entry_count
  claim result.balances == old @balances and (old @problems).is_prefix_of(result.problems)
  claim result.problems.size
    == old @problems.size + Int(
      any run in old @books.unchecked { not (old self).is_closed(run) }
        or old @late_line is not none
    )

  unchecked = @books.unchecked.filter(run => not @is_closed(run))
  var problems = take @problems
  if unchecked.first() is some(first) {
    count = unchecked.sum(run => run.count)
    problems.push("no total covers {entries(count, first.first_line)}")
  } else if @late_line is some(line) {
    problems.push("no total covers the amounts on line {line}")
  }

  Summary {
    record_count: @books.entry_count,
    total_count: @total_count,
    problems,
    accounts: if take @accounts is some(accounts) { accounts.all } else { [] },
    compared: @compared,
    balances: @balances,
  }
}

fn Audit.is_closed(self, run: Run) -> Bool {
  @accounts is some(accounts) and accounts.has_closed(run)
}

// amounts is only there to be used again.
fn Audit.check(edit self, printed: Printed, edit amounts: List<Amount?>) {
  claim @books.postings == old @books.postings and @added == old @added
  claim @compared.size == old @compared.size + 1 and (old @compared).is_prefix_of(@compared)
  claim @compared.last() is some(new)
    and new.printed == printed
    and are_latest(new.postings, @books.postings)
  claim (old @problems).is_prefix_of(@problems)
  claim @other_problems() == (old self).other_problems()

  // A closing line's balance is right, or is one more problem. The journal reports one that can't
  // be read.
  claim if printed.role is :carried
      and printed.says_closing
      and not printed.figures.has(:garbled)
      and (old self).accounts is some(before) {
    wrong_balance_count(@balances) - wrong_balance_count(old @balances)
      == Int(before.balance_columns.balance_in(printed.figures) != before.closing_balance())
  }

  amounts.clear()
  for column, figure in printed.figures {
    invariant amounts.size == column and every done in 0..column {
      if @is_summed.get(done) == true and printed.figures[done] is :amount(amount) {
        amounts[done] == amount
      }
    }

    amounts.push(if @is_summed[column] and figure is :amount(amount) { amount } else { none })
  }

  if printed.role is :total { @fill_in_zeros(printed, edit amounts) }
  if printed.role is not :carried or printed.says_closing { @late_line = none }
  var balance: BalanceCheck? = none
  if printed.role is :carried and edit @accounts is some(accounts) {
    balance = accounts.check_carried(printed, edit amounts, @books)
  }

  total = Total { label: printed.label, amounts }
  check = match printed.role {
    :carried => @books.check_carried(total, balance?.is_right())
    :page_total => @books.check_page_total(total)
    else => @books.check_total(total)
  }

  spec before = self
  for at, each in check.disagreements {
    invariant before.problems.is_prefix_of(@problems)
      and @problems.size == before.problems.size + at

    @report(printed.line, "{name_of(printed)}: {@titles[each.column]} {explain(each, check)}")
  }

  if printed.role is :total and edit @accounts is some(accounts) {
    balance = accounts.check_total(printed.figures, check.item_count())
  }

  if balance is some(found) { @report_balance(printed.line, name_of(printed), found) }
  @total_count += 1
  @compared = proof_only(@compared + [Comparison { printed, amounts, postings: check.postings }])
}

fn name_of(printed: Printed) -> Str {
  if printed.label.is_empty() { "total" } else { printed.label }
}

// Lists a balance if it's wrong.
fn Audit.report_balance(edit self, line: Int, name: Str, check: BalanceCheck) {
  claim @balances == old @balances + [check]
  claim (old @problems).is_prefix_of(@problems) and @other_problems() == (old self).other_problems()

  if not check.is_right() { @report(line, "{name}: {explain_balance(check)}") }
  @balances = proof_only(@balances + [check])
}

fn explain_balance(check: BalanceCheck) -> Text {
  places = check.printed.places
  printed = amount.sum_text(check.printed.value, places)
  recovered = amount.sum_text(check.recovered, places)
  difference = amount.sum_text(check.difference(), places)
  "the balance is printed as {printed}, but comes to {recovered} (difference {difference})"
}

// Zeros are often left blank. But a column that never has a total, such as a rate, has no sum.
fn Audit.fill_in_zeros(edit self, subtotal: Printed, edit amounts: [Amount?]) {
  claim every column, figure in subtotal.figures {
    figure is :absent or amounts.get(column) == (old amounts).get(column)
  }

  is_all_blank = subtotal.figures.all(figure => figure is :absent)
  for column, figure in subtotal.figures {
    if figure is not :absent { @is_totaled[column] = true }
    if figure is :absent and @is_summed[column] and (is_all_blank or @is_totaled[column]) {
      amounts[column] = Amount { units: 0, places: 0 }
    }
  }
}

fn explain(disagreement: Disagreement, check: Check) -> Text {
  places = disagreement.printed.places
  printed = amount.sum_text(disagreement.printed.billionths(), places)
  if check.item_count() == 0 { return "is printed as {printed}, but has no entries" }
  recovered = amount.sum_text(disagreement.recovered, places)
  difference = amount.sum_text(disagreement.difference(), places)
  "is printed as {printed}, but the sum of {covered(check)} is {recovered} (difference {difference})"
}

fn covered(check: Check) -> Text {
  var parts = List<Text>()
  if check.opening_count > 0 {
    parts.push(check.opening_count.with_noun("opening line", "opening lines"))
  }

  if check.first_line is some(line) { parts.push(entries(check.entry_count, line)) }
  parts.join(" and ")
}

fn entries(count: Int, first_line: Int) -> Text {
  if count == 1 {
    "the entry on line {first_line}"
  } else {
    "{count} entries from line {first_line} on"
  }
}

fn Audit.report(edit self, line: Int, problem: Str) {
  claim @problems.size == old @problems.size + 1 and (old @problems).is_prefix_of(@problems)

  @problems.push("page {@page}, line {@first_line + line}: {problem}")
}
