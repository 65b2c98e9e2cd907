// Follows a report's sections and entries, and decides which entries each total covers.

import ./amount { Amount }
import ./carry
import ./outline { Section }
import ./scope { Disagreement, Posting, Scope, lists_all_wrong }
import ./wording

// A total's label, and its amount for each column that's to be checked.
pub data Total { label: Str, amounts: [Amount?] }

// How a total compared with its entries.
pub data Check {
  entry_count: Int,
  opening_count: Int,
  first_line: Int?,
  disagreements: List<Disagreement>,
  postings: ProofOnly<List<Posting>>,
}

pub fn Check.item_count(self) -> Int { @entry_count + @opening_count }

// Whether a check says just how a total differs from the latest of these postings.
pub spec fn Check.is_true(self, total: Total, postings: [Posting]) -> Bool {
  lists_all_wrong(@disagreements, total.amounts, @postings) and are_latest(@postings, postings)
}

// Whether some postings are all of those since some point, each once.
pub spec fn are_latest(part: [Posting], all: [Posting]) -> Bool {
  part.size <= all.size and part == all[all.size - part.size..]
}

// Each scope has the entries since the last line of some kind.
type Since =
  | any_total
  | outer_total  // one that followed another total, outside all sections
  | grand_total
  | page_top

const carried_since: [Since; 3] = [:any_total, :outer_total, :grand_total]

type Cover = section(Size) | since(Since)

// Which sums the carried totals since the last entry, subtotal or new section were equal to, and so
// which the next page may bring forward. Whether a line there is brought forward at all, or opens
// an account, is told by LastCarried in accounts.stet.
data CarriedSums {
  on_page: List<Cover> = [],   // the running totals that those on this page equal
  has_wrong: Bool = false,     // on this page
  expected: List<Cover> = [],  // what the page before passed on, until this one has a carried total

  // The same for the latest account's balance, which is one more running total.
  has_balance: Bool = false,
  expects_balance: Bool = false,
}

fn CarriedSums.clear(edit self) {
  @on_page.clear()
  @expected.clear()
  (@has_wrong, @has_balance, @expects_balance) = (false, false, false)
}

fn CarriedSums.turn_page(edit self) {
  @expected.clear()
  if not @has_wrong { @expected.extend(@on_page) }
  @expects_balance = @has_balance and not @has_wrong
  @on_page.clear()
  (@has_wrong, @has_balance) = (false, false)
}

// Entries that were added together, and how many came before them. They have an account if balances
// are checked.
pub data Run { earlier: Int, count: Int, first_line: Int, account: Size? }

pub type Books {
  column_count: Size,
  scopes: List<Scope>,  // one for each Since
  sections: List<Section> = [],
  carried: CarriedSums = CarriedSums {},
  pub readonly entry_count: Int = 0,
  pub readonly unchecked: List<Run> = [],      // the entries that no total has covered yet
  pub readonly has_new_section: Bool = false,  // since the last entry began
  pub readonly postings: ProofOnly<List<Posting>> = proof_only([]),
}
  claim @scopes.size == Since.all.size
  // No scope skips an amount or has one twice, so each is a running total.
  claim every scope in @scopes { are_latest(scope.postings, @postings) }
  claim every section in @sections { are_latest(section.scope.postings, @postings) }
  claim every later in 0..@unchecked.size {
    @unchecked[later].earlier <= @entry_count
      and every at in 0..later { @unchecked[at].earlier <= @unchecked[later].earlier }
  }
  // Only a subtotal or a page total can account for entries.
  claim every method except [check_total, check_page_total, settle] {
    (old @unchecked).is_prefix_of(@unchecked)
  }
  // Only add_entries adds anything, so checking a total doesn't, carried or not.
  claim every method except [add_entries] {
    @postings == old @postings and @entry_count == old @entry_count
  }

spec fn Books.since(self, since: Since) -> [Posting] { @scopes[Int(since)].postings }

// Whether the runs that are left unchecked are just those before the entries of a check.
spec fn Books.has_settled(self, before: Books, check: Check) -> Bool {
  @unchecked.is_prefix_of(before.unchecked) and every at, run in before.unchecked {
    (at < @unchecked.size) == (run.earlier < @entry_count - check.entry_count)
  }
}

// Whether the outermost sections are ones that were open before, with the same postings.
spec fn Books.keeps_sections(self, before: Books, count: Int) -> Bool {
  count <= min(@sections.size, before.sections.size) and every depth in 0..count {
    @sections[depth].name == before.sections[depth].name
      and @sections[depth].scope.postings == before.sections[depth].scope.postings
  }
}

pub fn Books.new(column_count: Size) -> Books {
  claim result.postings.size == 0 and result.entry_count == 0

  Books { column_count, scopes: List.filled(Since.all.size, Scope.new(column_count)) }
}

pub fn Books.section_path(self) -> Text { outline.path(@sections) }

// How many sections are open.
pub fn Books.depth(self) -> Size { @sections.size }

pub fn Books.start_page(edit self) {
  // A page break starts the page's total, and changes no other.
  claim every since: Since {
    @since(since) == if since is :page_top { [] } else { (old self).since(since) }
  }

  claim identical(@sections, old @sections)

  @restart(:page_top)
  @carried.turn_page()
}

// Returns false if the line only repeats an open section's name.
pub fn Books.start_section(edit self, line: Str, indent: Int) -> Bool {
  // A new section starts with nothing, and changes no total that stays open.
  claim identical(@scopes, old @scopes)
  claim identical(@sections, old @sections)
    or (@sections.last() is some(new)
      and new.scope.postings.size == 0
      and @keeps_sections(old self, @sections.size - 1))

  name = wording.section_name(line)
  if outline.is_open(@sections, line, name, indent) { return false }
  @sections.truncate(outline.depth_of_new(@sections, name, indent))
  @sections.push(Section { name, indent, scope: Scope.new(@column_count) })
  @has_new_section = true
  @carried.clear()
  true
}

// Takes entries whose lines are counted from first_line. There may be only the amounts of the last
// entry's later lines, or only an opening line.
pub fn Books.add_entries(edit self, entries: Scope, first_line: Int, account: Size? = none) {
  // Each amount is added once to every running total and every open section.
  claim @postings == old @postings + entries.postings
  claim every since: Since { @since(since) == (old self).since(since) + entries.postings }
  claim @sections.size == old @sections.size and every depth in 0..@sections.size {
    @sections[depth].scope.postings == (old @sections)[depth].scope.postings + entries.postings
  }

  // The entries are remembered until a total covers them.
  claim @entry_count == old @entry_count + entries.entry_count
  claim if entries.entry_count > 0 {
    @unchecked.size == old @unchecked.size + 1
      and @unchecked.last() is some(run)
      and run.earlier == old @entry_count
      and run.count == entries.entry_count
  }

  @postings = proof_only(@postings + entries.postings)
  for edit scope in @scopes { scope.add_entries(entries, first_line) }
  for edit section in @sections { section.scope.add_entries(entries, first_line) }
  @carried.clear()
  if entries.item_count() > 0 and edit @sections.last() is some(innermost) {
    innermost.has_own_entries = true
    innermost.is_totaled = false
  }

  line = entries.first_line else return
  count = entries.entry_count
  @unchecked.push(Run { earlier: @entry_count, count, first_line: first_line + line, account })
  @entry_count += count
  @has_new_section = false
}

// Checks a subtotal or a grand total, and closes what it covers.
pub fn Books.check_total(edit self, total: Total) -> Check {
  claim result.is_true(total, @postings) and @has_settled(old self, result)

  // Its amounts have no say in what it's compared with.
  claim result.postings == (old self).scope((old self).cover_of(total.label)).postings

  // The totals that stay open aren't changed, and only what it covered starts again.
  claim @keeps_sections(old self, @sections.size)
  claim @since(:any_total).size == 0 and @since(:page_top) == (old self).since(:page_top)
  claim @since(:grand_total) == (old self).since(:grand_total)
    or (@since(:grand_total).size == 0 and result.postings == (old self).since(:grand_total))

  cover = @cover_of(total.label)
  check = @settle(cover, total)
  match cover {
    :section(depth) => @sections.truncate(depth)
    :since(:any_total) => if edit @sections.last() is some(innermost) {
      innermost.is_totaled = innermost.scope.item_count() <= check.item_count()
    }
    :since(since) => {
      @sections.clear()
      @restart(:outer_total)
      @restart(since)
    }
  }

  @restart(:any_total)
  @carried.clear()
  check
}

// The choice depends on labels and order alone. If it went by which sum fits, a wrong subtotal
// could pass as some other one.
fn Books.cover_of(self, label: Str) -> Cover {
  claim result is not :since(:page_top)

  if wording.of_line(label) is :grand_total { return :since(:grand_total) }
  if outline.find_named(@sections, wording.names(label)) is some(depth) { return :section(depth) }

  new_items = @scope(:since(:any_total)).item_count()
  if new_items > 0 {
    // Only a bare "Total" reaches back past the start of its section.
    is_cut_short = @sections.last() is some(innermost) and innermost.scope.item_count() < new_items
    if is_cut_short and not wording.is_bare_total(label) { return :section(@sections.size - 1) }
    return :since(:any_total)
  }

  // It follows another total, so it's one level further out.
  if @sections.find_last_where(section => not section.is_totaled) is some(depth) {
    return :section(depth)
  }

  :since(if @scope(:since(:outer_total)).item_count() > 0 { :outer_total } else { :grand_total })
}

pub fn Books.check_page_total(edit self, total: Total) -> Check {
  claim result.is_true(total, @postings) and result.postings == (old self).since(:page_top)
  claim identical(@scopes, old @scopes) and identical(@sections, old @sections)
  claim @has_settled(old self, result)

  @settle(:since(:page_top), total)
}

// A report may carry any running total, but has to bring forward one that it carried. Unless the
// label says which, the nearest is taken. It's told about any balance that the line prints too.
pub fn Books.check_carried(edit self, total: Total, is_balance_right: Bool? = none) -> Check {
  claim result.is_true(total, @postings)

  // Nothing carried is added to the books.
  claim identical(self, Books { ..old self, carried: @carried })

  var covers = @running_totals()
  is_only_balance = is_balance_right is not none and total.amounts.all(amount => amount is none)
  for cover in covers {
    if not is_only_balance and @scope(cover).agrees(total.amounts) {
      @carried.on_page.push_unique(cover)
    }
  }

  @keep_allowed(edit covers, @named_by(total))
  @carried.expected.clear()
  @carried.expects_balance = false

  check = @compare(@nearest(covers, total), total)
  if is_balance_right == true { @carried.has_balance = true }
  if is_balance_right == false or not check.disagreements.is_empty() { @carried.has_wrong = true }
  check
}

// Whether a carried total's debit less its credit is to be taken for the balance, from which it's
// so far off. rest is the same total without those two.
pub fn Books.carries_balance(self, total: Total, rest: Total, distance: i128) -> Bool {
  named = @named_by(total)
  if named is none {
    // The page before may have carried only the balance, or only other running totals.
    if @carried.expects_balance and @carried.expected.is_empty() { return true }
    if not @carried.expects_balance and not @carried.expected.is_empty() { return false }
  }

  var covers = @running_totals()
  @keep_allowed(edit covers, named)
  distance + @distance(@nearest(covers, rest), rest) < @distance(@nearest(covers, total), total)
}

fn Books.named_by(self, carried: Total) -> Size? {
  outline.find_named(@sections, carry.names(carried.label))
}

// Keeps the running totals that the next carried total may be.
fn Books.keep_allowed(self, edit covers: List<Cover>, named: Size?) {
  if named is some(depth) {
    covers.retain(cover => cover == :section(depth))
  } else if not @carried.expected.is_empty() {
    covers.retain(cover => @carried.expected.has(cover))
  }
}

// From the innermost section out, and then the report's own.
fn Books.running_totals(self) -> List<Cover> {
  count = @sections.size
  List.filled_by(count + carried_since.size, at => {
    if at < count { Cover.section(count - 1 - at) } else { Cover.since(carried_since[at - count]) }
  })
}

fn Books.nearest(self, covers: [Cover], total: Total) -> Cover {
  // Most agree with one of them, and nothing can be nearer than that.
  covers.first_where(cover => @scope(cover).agrees(total.amounts))
    else covers.min_by(cover => @distance(cover, total))
    else panic("there are scopes to compare with")
}

fn Books.distance(self, cover: Cover, total: Total) -> i128 {
  @scope(cover).disagreements(total.amounts).sum(each => each.difference().abs())
}

fn Books.settle(edit self, cover: Cover, total: Total) -> Check {
  claim @has_settled(old self, result)

  check = @compare(cover, total)

  // Every scope has the latest entries, and all or none of each run.
  earlier = @entry_count - check.entry_count
  @unchecked.truncate(@unchecked.partition_point(run => run.earlier < earlier))
  check
}

fn Books.compare(self, cover: Cover, total: Total) -> Check {
  claim result.is_true(total, @postings) and result.postings == @scope(cover).postings
  claim result.entry_count == @scope(cover).entry_count

  scope = @scope(cover)
  Check {
    entry_count: scope.entry_count,
    opening_count: scope.opening_count,
    first_line: scope.first_line,
    disagreements: scope.disagreements(total.amounts),
    postings: scope.postings,
  }
}

fn Books.scope(self, cover: Cover) -> read Scope {
  match cover {
    :section(depth) => @sections[depth].scope
    :since(since) => @scopes[Int(since)]
  }
}

fn Books.restart(edit self, since: Since) { @scopes[Int(since)].clear() }
