// What a batch of pages has in it, in the order that it was printed. It's all that can be told
// without the books, so each batch can be read on a core of its own.

import ./balances { BalanceColumns, Running }
import ./carry
import ./cells { Cell, Figure }
import ./cut_line { CutLine }
import ./layout { Layout }
import ./ordinary { Copier }
import ./problems { garbled_count }
import ./reader { Reader, Reading }
import ./records { Record, Records, Start }
import ./roles { Context, Role, has_figures }
import ./scope { Posting, Scope }

// Each line is counted from 0 at the start of the batch.
pub type Event =
  | page                           // one that isn't blank
  | entries(Scope, List<Running>)  // with no other event between them
  // the next entries are only the amounts of one that was on an earlier page
  | late_amounts(line: Int)
  | late_text(line: Int)  // a page's first words go on with an entry from an earlier page
  | section(line: Text, indent: Int)
  | total(Printed)
  | problem(line: Int, Text)

// A total of any kind, with a figure for each column.
pub data Printed {
  line: Int,
  role: Role,
  label: Text,
  figures: List<Figure>,

  // These are only set if it's carried, and balances are checked.
  says_opening: Bool = false,
  says_closing: Bool = false,
}

// The amounts of the entries among some events, and the totals among them.
pub spec fn postings_in(events: [Event]) -> [Posting] {
  events.flat_map(event => if event is :entries(scope, _) { scope.postings } else { [] })
}

pub spec fn totals_in(events: [Event]) -> [Printed] {
  events.flat_map(event => if event is :total(printed) { [printed] } else { [] })
}

pub spec fn problem_count(events: [Event]) -> Int { events.count(event => event is :problem(_, _)) }

pub spec fn late_count(events: [Event]) -> Int {
  events.count(event => event is :late_amounts(_) | :late_text(_))
}

// All that a page passes on to the next. Its last record may go on there.
pub data Handover { context: Context, record: Record? = none }

pub fn Handover.first() -> Handover { Handover { context: Context.new() } }

pub type Journal {
  pub readonly events: List<Event> = [],
  pub readonly records: Records,
  pub readonly roles: List<Role> = [],  // one for each line
  pub readonly line_count: Int = 0,
  balance_columns: BalanceColumns?,
  entries: Scope? = none,       // since the last event
  running: List<Running> = [],  // of those entries
}
  // An event is never taken back.
  claim every method { (old @events).is_prefix_of(@events) }

spec fn Journal.postings(self) -> [Posting] {
  postings_in(@events) + if @entries is some(latest) { latest.postings } else { [] }
}

spec fn Journal.entry_count(self) -> Int {
  @events.sum(event => if event is :entries(scope, _) { scope.entry_count } else { 0 })
    + if @entries is some(latest) { latest.entry_count } else { 0 }
}

// Whether it has one record and one entry for each detail line, a total for each line with that
// role, and a problem for each line that couldn't be placed.
spec fn Journal.follows_roles(self) -> Bool {
  @records.count() == @roles.count_of(:detail)
    and @entry_count() == @roles.count_of(:detail)
    and totals_in(@events).map(total => total.role) == totals_among(@roles)
    and problem_count(@events) >= @roles.count_of(:unknown)
}

spec fn totals_among(roles: [Role]) -> [Role] {
  roles.filter(role => role is :total | :page_total | :carried)
}

// Whether it has the same entries and totals as before, and so many more problems at least.
spec fn Journal.has_only_reported(self, before: Journal, count: Int) -> Bool {
  @postings() == before.postings()
    and @entry_count() == before.entry_count()
    and totals_in(@events) == totals_in(before.events)
    and problem_count(@events) >= problem_count(before.events) + count
}

// Whether it has gained just one line of an entry, and reported each figure there that can't be
// read.
spec fn Journal.has_added_line(self, before: Journal, cells: [Cell], new_entries: Int) -> Bool {
  @postings() == before.postings() + postings_of(cells)
    and @entry_count() == before.entry_count() + new_entries
    and @records.count() == before.records.count() + new_entries
    and totals_in(@events) == totals_in(before.events)
    and problem_count(@events) >= problem_count(before.events) + garbled_count(cells)
}

// The amounts in a line's cells, from left to right.
spec fn postings_of(cells: [Cell]) -> [Posting] {
  last = cells.last() else return []
  column = cells.size - 1
  postings_of(cells[..column])
    + if last.figure is :amount(amount) and Size.of(column) is some(at) {
      [Posting { column: at, amount }]
    } else {
      []
    }
}

// The memory that pages are read in, which is used again for each.
pub type Desk { reader: Reader, copier: Copier, balance_columns: BalanceColumns? }

pub fn Desk.new(layout: Layout, balance_columns: BalanceColumns? = none) -> Desk {
  Desk { reader: Reader.new(), copier: Copier.new(layout.notation), balance_columns }
}

// What the earlier batches will hand over can nearly always be told from their last page.
pub fn Desk.guess_handover(edit self, batch: Size, lead_in: [[u8]], layout: Layout) -> Handover {
  var handover = if batch == 0 {
    Handover.first()
  } else {
    Handover { context: Context.in_table() }
  }

  _ = @read(lead_in, layout, edit handover)
  handover
}

pub fn Desk.read(edit self, pages: [[u8]], layout: Layout, edit handover: Handover) -> Journal {
  // All that was read is in the events, which is where the audit looks.
  claim result.follows_roles() and result.entries is none

  records = Records.new(handover.record.take(), pages.sum(page => page.size))
  var journal = Journal { records, balance_columns: @balance_columns }
  journal.events.reserve(8 * pages.size)
  journal.roles.reserve(64 * pages.size)
  @reader.resume(handover.context)
  for page in pages {
    @reader.start_page(page, layout)
    journal.add_page(edit @reader, edit @copier, layout)
  }

  journal.end_entries()
  handover.context = @reader.context
  journal.end_records(edit handover)
  journal
}

fn Journal.end_records(edit self, edit handover: Handover) {
  if handover.context.has_open_entry() {
    handover.record = @records.take_last()
  } else {
    @records.finish()
  }
}

fn Journal.add_page(edit self, edit reader: Reader, edit copier: Copier, layout: Layout) {
  proved require @follows_roles()
  claim @follows_roles()

  // No amount is lost again, and no line is passed over.
  claim (old self).postings().is_prefix_of(@postings())
  claim not reader.has_lines()
  claim Journal.add_line.calls.size == Reader.next_line.calls.size

  if reader.sheet.page.lines.any(line => not line.is_blank()) { @push(:page) }
  copier.start_page(reader.sheet.grid, layout)
  while reader.has_lines() {
    if reader.context.is_in_table { @add_ordinary_entries(edit reader, edit copier, layout) }
    if not reader.has_lines() { break }

    reading = reader.next_line(layout)
    @add_line(reader, reading, layout)
  }

  @line_count += reader.sheet.page.line_feeds
}

fn Journal.add_ordinary_entries(
  edit self,
  edit reader: Reader,
  edit copier: Copier,
  layout: Layout,
) {
  proved require @follows_roles()
  claim @follows_roles()

  // Each amount that was copied is posted once.
  claim @postings()
    == (old self).postings()
      + if @records.count() > (old self).records.count() { copier.postings } else { [] }

  first = reader.next
  count = copier.copy_entries(edit reader, layout, @line_count, edit @records) else return

  add_roles_of_run(edit @roles, copier.starts, first, reader.next)
  edit entries = latest(edit @entries, layout)
  entries.count_entries(@line_count + first, count)
  if @balance_columns is some(balance_columns) and balance_columns.balance is not none {
    add_running_of_run(
      edit @running,
      copier,
      balance_columns,
      balance_columns.change_in(entries),
      @line_count,
    )
  }

  spec before = entries
  for at, posting in copier.postings {
    invariant entries.postings == before.postings + copier.postings[..at]
      and entries.entry_count == before.entry_count

    entries.add(posting)
  }
}

// Takes the change in the balance before the entries that were copied.
fn add_running_of_run(
  edit running: List<Running>,
  copier: Copier,
  balance_columns: BalanceColumns,
  earlier: i128,
  first_line: Int,
) {
  var change = earlier, done: Size = 0
  running.reserve(copier.starts.size)
  for at, end in copier.posting_ends {
    postings = copier.postings[done..end]
    done = end
    change += postings.sum(posting => balance_columns.change_by(posting))
    if postings.first_where(posting => posting.column == balance_columns.balance) is some(own) {
      running.push(Running {
        line: first_line + copier.starts[at].line,
        printed: own.amount,
        change,
      })
    }
  }
}

// Takes the entries that were copied from the lines in first..end of a page.
fn add_roles_of_run(edit roles: List<Role>, starts: [Start], first: Size, end: Size) {
  claim roles.count_of(:detail) == (old roles).count_of(:detail) + starts.size
  claim roles.count_of(:unknown) == (old roles).count_of(:unknown)
  claim totals_among(roles) == totals_among(old roles)

  page_top = roles.size - first
  for at, start in starts {
    invariant roles.count_of(:detail) == (old roles).count_of(:detail) + at
    invariant roles.count_of(:unknown) == (old roles).count_of(:unknown)
    invariant totals_among(roles) == totals_among(old roles)

    roles.grow_to(page_top + start.line, :wrapped)
    roles.push(:detail)
  }

  roles.grow_to(page_top + end, :wrapped)
}

fn Journal.add_line(edit self, reader: Reader, reading: Reading, layout: Layout) {
  proved require @follows_roles() and reading.is_sound()
  claim @follows_roles() and @roles.size == old @roles.size + 1

  // A total, carried or not, adds nothing to the records or the sums.
  claim if reading.row.shape is :carried | :total | :page_total {
    identical(@records, old @records) and @postings() == (old self).postings()
  }

  // An entry's amounts are each posted once, and a total keeps the figures that it was printed
  // with.
  claim @postings()
    == (old self).postings()
      + if @roles.last() is some(:detail | :wrapped) { postings_of(reader.cells) } else { [] }

  claim if @roles.last() is some(:total | :page_total | :carried) {
    totals_in(@events).last() is some(total)
      and total.figures == reader.cells.map(cell => cell.figure)
  }

  // A line with figures is one of those or is reported, as is each figure that can't be read.
  claim if has_figures(reading.row.shape) {
    problem_count(@events) - problem_count(old @events)
      >= if @roles.last() is some(:detail | :wrapped | :total | :page_total | :carried) {
        garbled_count(reader.cells)
      } else {
        1
      }
  }

  Reading { index, row, role, .. } = reading
  number = @line_count + index
  @roles.push(role)
  prove @roles.count_of(:detail) == (old @roles).count_of(:detail) + Int(role is :detail)
  prove @roles.count_of(:unknown) == (old @roles).count_of(:unknown) + Int(role is :unknown)
  match role {
    :detail => @start_entry(reader.cut_line(layout), number)
    :wrapped => @continue_entry(reader.cut_line(layout), number, reading)
    :total | :page_total | :carried => @add_total(reader.cut_line(layout), number, role)
    :section => @push(:section(reader.cut_line(layout).words(), row.indent))
    :unknown => {
      cut = reader.cut_line(layout)
      @report(number, problems.of_unknown(cut, row.shape, reader.context.is_in_table))
    }
    :blank | :rule | :heading | :note => {}
  }
}

fn Journal.start_entry(edit self, cut: CutLine, number: Int) {
  claim @has_added_line(old self, cut.cells, new_entries: 1)

  @records.start(number, cut.layout)
  latest(edit @entries, cut.layout).count_entries(number, 1)
  @add_to_entry(cut, number)
}

// Adds a wrapped line. It's late if something has come between it and the rest of its entry, such
// as a page break. The audit is told, since a new section may have started there.
fn Journal.continue_entry(edit self, cut: CutLine, number: Int, reading: Reading) {
  claim @has_added_line(old self, cut.cells, new_entries: 0)

  has_amounts = reading.row.shape is :unkeyed_entry | :bare_amounts
  has_late_amounts = has_amounts and @entries is none
  if has_late_amounts { @push(:late_amounts(number)) }
  if not has_amounts and not reading.follows_entry { @push(:late_text(number)) }
  @add_to_entry(cut, number)
  if has_late_amounts { @end_entries() }  // The next entry may be in another account.
}

fn Journal.add_to_entry(edit self, cut: CutLine, number: Int) {
  claim @has_added_line(old self, cut.cells, new_entries: 0)

  CutLine { page, layout, cells, .. } = cut
  @records.add_line(page, cells, layout)
  for column, cell in cells {
    // The cells to the left have been posted.
    invariant @postings() == (old self).postings() + postings_of(cells[..column])

    if cell.figure is :amount(amount) {
      latest(edit @entries, layout).add(Posting { column, amount })
    }
  }

  if @balance_columns is some(balance_columns)
      and balance_columns.balance is some(column)
      and cells[column].figure is :amount(printed) {
    change = balance_columns.change_in(@entries else panic("that amount was just added"))
    @running.push(Running { line: number, printed, change })
  }

  @report(number, problems.of_entry(cut))
}

fn Journal.add_total(edit self, cut: CutLine, number: Int, role: Role) {
  claim @postings() == (old self).postings() and @entry_count() == (old self).entry_count()
  claim totals_in(@events).last() is some(total)
    and totals_in(@events) == totals_in(old @events) + [total]
    and total.role == role
    and total.figures == cut.cells.map(cell => cell.figure)
  claim problem_count(@events) >= problem_count(old @events) + garbled_count(cut.cells)

  @report(number, problems.of_total(cut))
  figures = cut.cells.map(cell => cell.figure)
  var printed = Printed { line: number, role, label: cut.label(), figures }
  if role is :carried and @balance_columns is not none {
    printed.says_opening = carry.says_opening(printed.label, cut.own_description())
    printed.says_closing = carry.says_closing(printed.label)
  }

  @push(:total(printed))
}

fn Journal.report(edit self, number: Int, take messages: List<Text>) {
  claim @has_only_reported(old self, old messages.size)

  for message in take messages { @push(:problem(number, message)) }
}

fn latest(edit entries: Scope?, layout: Layout) -> edit Scope {
  if entries is none { entries = Scope.new(layout.columns.size) }
  entries else panic("it was just set")
}

fn Journal.end_entries(edit self) {
  claim @has_only_reported(old self, 0) and @entries is none
  claim problem_count(@events) == problem_count(old @events)

  if @entries.take() is some(entries) {
    @events.push(:entries(entries, replace(edit @running, [])))
  }
}

fn Journal.push(edit self, take event: Event) {
  proved require event is not :entries(_, _)
  claim @postings() == (old self).postings() and @entry_count() == (old self).entry_count()
  claim totals_in(@events)
    == totals_in(old @events) + if old event is :total(total) { [total] } else { [] }
  claim problem_count(@events) == problem_count(old @events) + Int(old event is :problem(_, _))

  @end_entries()
  @events.push(event)
}
