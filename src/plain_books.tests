// The plain version of the books. It keeps every amount, and adds them up again for each total.

import unicode
import ./plain_text { bare_words, is_name }
import ./plain_text as plain

// The amounts on one line of an entry or on an opening line, in billionths.
pub data Posting {
  line: Int,
  is_first: Bool,
  amounts: List<i128>,
  account: Account,
  opening: i128? = none,  // the balance that an opening line prints
  is_checked: Bool = false,
}

pub fn Posting.is_item(self) -> Bool { @is_first or @opening is not none }

// line is that of the section's name, or 0 outside all sections.
pub data Account { line: Int, name: Text }

// start is how many postings came before it.
data Section {
  name: Text,
  indent: Int,
  start: Int,
  account_line: Int,
  has_own_entries: Bool = false,
  is_totaled: Bool = false,
}

// A carried total's amount in each column that's checked, and whether it has the balance too.
pub data Carried { page: Int, amounts: List<(Int, i128)>, is_right: Bool, is_balance: Bool }

// Where a subtotal's postings start, and what it has in each column.
pub data Subtotal { start: Int, printed: List<Text> }

// Each Int is how many postings came before the last line of that kind.
pub data Books {
  postings: List<Posting> = [],
  sections: List<Section> = [],
  any_total: Int = 0,
  outer_total: Int = 0,
  grand_total: Int = 0,
  page_top: Int = 0,
  carried: List<Carried> = [],        // since the last entry, subtotal or new section
  subtotal: Subtotal? = none,         // since the last entry or new section
  last_carried: (Int, Bool)? = none,  // the same, with its page and whether it was a closing line
}

pub fn Books.forget_totals(edit self) { (@carried, @subtotal, @last_carried) = ([], none, none) }

pub fn Books.path(self) -> Text { @sections.map(section => section.name).join(" > ") }

pub fn Books.account_here(self) -> Account {
  Account { line: @sections.last()?.account_line else 0, name: @path() }
}

pub fn Books.post(edit self, take posting: Posting) {
  if posting.is_item() and edit @sections.last() is some(innermost) {
    (innermost.has_own_entries, innermost.is_totaled) = (true, false)
  }

  @postings.push(posting)
}

// Whether an open section began after the last entry did.
pub fn Books.has_new_section(self) -> Bool {
  @sections.any(section => @entry_lines(section.start).is_empty())
}

pub fn Books.entry_lines(self, start: Int) -> List<Int> {
  @postings[start..].filter(each => each.is_first).map(each => each.line)
}

// Entries and opening lines count alike.
fn Books.item_count(self, start: Int) -> Int { @postings[start..].count(each => each.is_item()) }

pub fn Books.sum(self, start: Int, column: Int) -> i128 {
  @postings[start..].sum(each => each.amounts[column])
}

pub fn Books.adds_up_to(self, start: Int, amounts: [(Int, i128)]) -> Bool {
  amounts.all(((column, amount)) => @sum(start, column) == amount)
}

const decoration = ascii_set(" *=-")

pub fn Books.open(edit self, line: Str, indent: Int, number: Int, page: Int) {
  is_continued = plain.is_continuation(line)
  bare = line.trim_chars(decoration)
  name = if is_continued { bare.cut_last(' ').0.trim_chars(decoration) } else { bare }
  if @sections.any(open => open.name == name and (open.indent == indent or is_continued)) { return }
  if plain.label_says(line) is :carried and @named(names(line)) is not none { return }

  closed = @sections.find_where(open => {
    is_same_kind = if open.name.has(':') and name.has(':') {
      (earlier, later) = (before_colon(open.name), before_colon(name))
      is_other_level =
        says_level(later) and earlier.split(' ').list().join("") != later.split(' ').list().join("")
      plain.without_numbers(earlier) == plain.without_numbers(later)
        and (open.has_own_entries or (earlier.size == later.size and not is_other_level))
    } else if open.name.has(':') or name.has(':') {
      before_colon(open.name) == before_colon(name)
    } else {
      open.has_own_entries
        or unicode.lower(before_number(open.name)) == unicode.lower(before_number(name))
    }

    open.is_totaled or open.indent > indent or (open.indent == indent and is_same_kind)
  })

  @carried = []
  @sections.truncate(closed else @sections.size)
  @sections.push(Section { name, indent, start: @postings.size, account_line: number })

  // A name that only goes on from the page before isn't a new one for the balances.
  latest = @postings.last_where(each => each.is_item())?.account else return @forget_totals()
  goes_on = is_continued or @last_carried == (page - 1, false)
  if goes_on and latest.name == @path() { @sections[@sections.size - 1].account_line = latest.line }
  if not goes_on or not "{latest.name} > ".starts_with("{@path()} > ") { @forget_totals() }
}

fn before_colon(name: Str) -> Str { name[..name.find(':') else 0] }

fn says_level(kind: Str) -> Bool {
  padded = " {kind.lower_ascii()} "
  any at in 1..padded.size - 5 {
    padded.bytes[at..].starts_with("level")
      and [padded[at - 1], padded[at + 5]].all(byte => byte < 128 and not byte.is_letter())
  }
}

fn before_number(name: Str) -> Str {
  [first, second, ..] = name.split(' ').list() else return ""
  if second[0].is_digit() and first.chars.all(unicode.is_letter) { first } else { "" }
}

fn names(text: Str) -> List<Text> {
  bare_words(text).filter(word => is_name(word) or word.bytes is ['0'..='9', ..])
}

fn Books.named(self, wanted: [Text]) -> Int? {
  List
    .filled_by(@sections.size, depth => depth)
    .filter(depth => wanted.size > 0 and wanted.all(name => names(@sections[depth].name).has(name)))
    .max_by(depth => {
      own = @sections[depth]
      has_inner = @sections.get(depth + 1) is some(inner)
        and inner.indent == own.indent
        and not inner.name.has(':')
      is_numbered = has_inner and not own.name.has(':')
      kind = if is_numbered { before_number(own.name) } else { before_colon(own.name) }
      (names(own.name) == wanted, names(kind) == wanted, depth)
    })
}

// Closes what a total covers, and returns where that starts.
pub fn Books.close(edit self, label: Str) -> Int {
  end = @postings.size
  new_entries = @item_count(@any_total)
  covers_innermost = @sections.last() is some(innermost)
    and @item_count(innermost.start) < new_entries
    and not plain.is_bare_total(label)
  depth = @named(names(label))
    else if new_entries == 0 {
      @sections.find_last_where(section => not section.is_totaled)
    } else if covers_innermost {
      @sections.size - 1
    } else {
      none
    }

  var start = replace(edit @any_total, end)
  is_grand = plain.is_grand_total(label)
  if is_grand or (depth is none and new_entries == 0) {
    is_outer = not is_grand and @item_count(@outer_total) > 0
    start = if is_outer { @outer_total } else { replace(edit @grand_total, end) }
    (@sections, @outer_total) = ([], end)
  } else if depth is some(closed) {
    start = @sections[closed].start
    @sections.truncate(closed)
  } else if @sections.size > 0 {
    last = @sections.size - 1
    @sections[last].is_totaled = @item_count(@sections[last].start) <= new_entries
  }

  start
}

// Returns where each running total starts that a carried total may be. A section that it names is
// always allowed.
pub fn Books.running_totals(self, label: Str, is_allowed: fn(Int) -> Bool) -> List<Int> {
  if @named_by_carried(label) is some(depth) { return [@sections[depth].start] }
  all = @sections.reversed().map(section => section.start)
    + [@any_total, @outer_total, @grand_total]
  all.filter(is_allowed)
}

pub fn Books.named_by_carried(self, label: Str) -> Int? {
  @named(names(label).filter(name => {
    plain.label_says(label) is :carried or plain.is_digits(name) or plain.has_other_words(name)
  }))
}
