// Copies ordinary entries straight from a page's masks to their records.
//
// An ordinary entry has a date or a reference, a description and an amount, and keeps out of the
// gutters. That's most of any ledger. This takes only lines to which shapes.stet and roles.stet
// would give the same cells and roles, and stops at the first that it isn't sure of.
//
// The loop in copy_lines is the program's busiest. Whatever is rare is kept in calls out of it.

import masks
import ./amount { Notation }
import ./bitmap { LineMask, Span, line_room, low_bits }
import ./cells { is_far_sign }
import ./grid { Grid }
import ./layout { Layout }
import ./misplaced
import ./money { Marks }
import ./page { Line, Page, stand_in }
import ./reader { Reader }
import ./records { Omission, Records, Start }
import ./scope { Posting }
import ./shapes
import ./sheet { Sheet }
import ./spaced
import ./vocabulary { is_surely_name }
import ./wording

const max_columns = 64

// An entry's later lines are left to the general code after this many.
const max_lines = 6

// A position may take four bytes of UTF-8, and each field a few more.
const max_record_size = max_lines * 4 * line_room + 8 * max_columns
const text_size = 4 * max_record_size

type Position = Int where 0 <= it < line_room
type Column = Int where 0 <= it < max_columns

// Where a column's cell may lie.
data Slot {
  start: Position = 0,
  end: Position = 0,
  holds_amounts: Bool = false,
  is_before_amounts: Bool = false,
}

pub type Copier {
  notation: Notation,
  marks: Marks,
  description: Column = 0,
  last_column: Column = 0,

  // These are for the page's columns, whose edges may not suit it.
  edges: List<Int> = [],
  is_usable: Bool = false,
  slots: [Slot; max_columns] = [Slot {}; max_columns],
  column_at: [u8; line_room] = [0; line_room],
  blank: LineMask = LineMask {},                     // where an ordinary entry has no ink
  mostly_blank: LineMask = LineMask {},              // and the position before each amount's gutter
  key_masks: [u64; max_columns] = [0; max_columns],  // of the line's first block
  all_keys: u64 = 0,
  middle: Slot = Slot {},             // the description's
  middle_masks: (u64, u64) = (0, 0),  // of the two blocks from its start

  // These are of the entries that were copied last.
  text: [u8; text_size] = [0; text_size],
  pub readonly starts: List<Start> = [],  // with the index of each one's first line
  pub readonly postings: List<Posting> = [],
  pub readonly posting_ends: List<Size> = [],  // where each one's postings end
  omissions: List<Omission> = [],
}

pub fn Copier.new(notation: Notation) -> Copier { Copier { notation, marks: Marks.of(notation) } }

// Sets it up for a page's columns.
pub fn Copier.start_page(edit self, grid: Grid, layout: Layout) {
  if grid.edges == @edges { return }
  @edges.clear()
  @edges.extend(grid.edges)
  @is_usable = suits(@edges, layout)
  if not @is_usable { return }

  (@description, @last_column) = (layout.description, @edges.size - 1)
  var used = LineMask {}
  for column, start in @edges {
    // The last position before an edge has to be blank, or a word could run across it.
    room = if column == @description { 128 } else { 64 }
    end = min((@edges.get(column + 1) else line_room) - 1, start + room)
    used = used.with_span(start, end)
    @column_at[start..end].fill(u8(column))
    @key_masks[column] = low_bits(end) & ~low_bits(start)
    @slots[column] = Slot {
      start,
      end,
      holds_amounts: layout.columns[column].holds_amounts,
      is_before_amounts: layout.columns.get(column + 1)?.holds_amounts == true,
    }
  }

  (@blank, @middle) = (used.inverted(), @slots[@description])
  @mostly_blank = @blank
  for slot in @slots[..@edges.size] {
    if slot.holds_amounts {
      @mostly_blank = @mostly_blank.with_span(slot.start - 2, slot.start)
    }
  }

  @all_keys = low_bits(@middle.start)
  @middle_masks =
    (low_bits(@middle.end - @middle.start), low_bits(@middle.end - @middle.start - 64))
}

// There have to be keys, which are text and lie in a line's first block.
fn suits(edges: [Int], layout: Layout) -> Bool {
  layout.description > 0
    and edges[layout.description] <= 64
    and not layout.columns[..layout.description].any(column => column.holds_amounts)
    and edges.size <= max_columns
    and every column in 1..edges.size { edges[column - 1] < edges[column] < line_room }
}

// Copies the entries that the reader has next, if any are ordinary, and returns how many. It sets
// postings to their amounts. The page's first line has the number first_line.
pub inline fn Copier.copy_entries(
  edit self,
  edit reader: Reader,
  layout: Layout,
  first_line: Int,
  edit records: Records,
) -> Size? {
  claim records.count() == (old records).count() + (result else 0)
  claim if result is some(count) { count == @starts.size }

  line = reader.sheet.page.lines[reader.next]
  has_key = @is_usable and reader.sheet.page.has_digit(Span {
    start: line.start,
    end: min(line.end, line.origin + @middle.start),
  })

  if not has_key or line.end - line.origin <= @middle.end { return none }

  end = reader.end_of_plain_lines(layout)
  sheet = reader.sheet
  (size, next) = @copy_lines(sheet, sheet.page.lines[..end], reader.next, layout)
  last = sheet.page.lines[(try @starts.last()).line]
  records.add_whole(@text[..size], @starts, @omissions, first_line)

  start = sheet.page.ink.first_set(last.origin + @middle.start, last.end)
  text_offset = start - last.origin - sheet.grid.titles[@description].start
  reader.skip_entries(next, text_offset)
  @starts.size
}

// Returns the size of the text, and the index of the first line that wasn't copied.
simd fn Copier.copy_lines(
  edit self,
  sheet: Sheet,
  lines: [Line],
  first: Size,
  layout: Layout,
) -> (Size, Size) {
  @starts.clear()
  @postings.clear()
  @posting_ends.clear()
  @omissions.clear()
  var size: Size = 0, index = first
  while index < lines.size and size < text_size - max_record_size {
    posted = @postings.size
    (end, next) = @copy_entry(sheet, lines, index, layout, size) else {
      @postings.truncate(posted)
      @omissions.retain(each => each.record <= @starts.size)
      break
    }

    @starts.push(Start { at: size, line: index })
    @posting_ends.push(@postings.size)
    (size, index) = (end, next)
  }

  (size, index)
}

// Writes an entry's fields from start on. Returns their end, and the index of the line after it.
inline fn Copier.copy_entry(
  edit self,
  sheet: Sheet,
  lines: [Line],
  index: Size,
  layout: Layout,
  start: Size,
) -> (Size, Size)? {
  page = sheet.page
  line = lines[index]
  width = try Position.of(line.end - line.origin)
  ink = page.ink.line(line.origin)
  if width <= @middle.end { return none }
  if ink.overlaps(@mostly_blank) and (ink.overlaps(@blank) or @may_cut_amount(sheet, line)) {
    return none
  }

  row = page.row(line)
  (first, last) = try @find_description(row)
  if is_far_sign(row[last - 1]) and @middle.is_before_amounts { return none }

  keys = ink.left & @all_keys
  description = Span { start: line.origin + first, end: line.origin + last }
  if not (has_digit_in_each(row, keys) and row[first - 2] == ' ') {
    if not shapes.is_worded_as_entry(sheet, line, description, layout) { return none }
  } else if not is_surely_name(row.load_le64(first)) {
    if not has_entry_description(sheet, line, description, layout) { return none }
  }

  var at = start
  for column in 0..@description {
    key = keys & @key_masks[column]
    @text[at] = ','
    from = key.trailing_zeros()
    at = @copy_block(row, from, max(key.bit_width() - from, 0), at + 1)
  }

  if awkward_in(row, 0) & keys != 0 { at = @rewrite_keys(page, line.origin, keys, start) }

  @text[at] = ','
  (description_end, next) = @copy_description(page, lines, index, first, last, at + 1)
  at = description_end

  // Whether an entry is a debit or a credit can't be foreseen, so there's no branch on it.
  posted = @postings.size
  var done: Column = @description, searched: Position = @middle.end
  while searched < width {
    ahead = ink_in(row, searched)
    if ahead == 0 {
      searched += 64
      continue
    }

    from: Position = searched + ahead.trailing_zeros()
    column: Column = @column_at[from]
    searched = @slots[column].end
    end = if width <= searched { width } else { end_of_text(row, from, searched) }
    at = @add_commas(column - done, at)
    done = column
    if @slots[column].holds_amounts
        and money.read(page.bytes, line.origin + from, line.origin + end, @marks) is some(usual) {
      at = usual.write(edit @text, at)
      @postings.push(Posting { column, amount: usual.amount() })
    } else {
      cell = Span { start: line.origin + from, end: line.origin + end }
      at = try @copy_other_cell(page, cell, column, at)
    }
  }

  at = @add_commas(@last_column - done, at)
  @text[at] = '\n'
  if @postings.size > posted { (at + 1, next) } else { none }
}

// Whether an amount's first groups may be in the column before its own.
fn Copier.may_cut_amount(self, sheet: Sheet, line: Line) -> Bool {
  text = sheet.page.from_left_edge(line)
  any column in @description + 1..=@last_column {
    (start, limit) = (@slots[column].start, sheet.grid.titles[column - 1].end)
    start < text.size and spaced.amount_start(text, start, limit, @notation) < start
  }
}

inline fn ink_in(row: [u8], start: Size) -> u64 {
  block = block_of(row, start)
  masks.bitmask_x64(k => block[k] != ' ')
}

// Marks what can't just be copied to a field.
inline fn awkward_in(row: [u8], start: Size) -> u64 {
  block = block_of(row, start)
  masks.bitmask_x64(k => (block[k] == ',') | (block[k] == '"') | (block[k] == stand_in))
}

// The same for some text, which also can't just be copied if it's longer than a block.
inline fn awkward_part(row: [u8], start: Size, size: Size) -> u64 {
  if size >= 64 { 1 } else { awkward_in(row, start) & ((u64(1) << size) - 1) }
}

inline fn block_of(row: [u8], start: Size) -> [u8; 64] {
  var block = [u8(0); 64]
  block.copy_from(row[start..start + 64])
  block
}

// Returns where it begins and ends, if it begins within 64 positions of its column's edge.
inline fn Copier.find_description(self, row: [u8]) -> (Position, Position)? {
  start = @middle.start
  ink = ink_in(row, start) & @middle_masks.0
  if ink == 0 { return none }

  var size = ink.bit_width()
  if @middle_masks.1 != 0 {
    more = ink_in(row, start + 64) & @middle_masks.1
    size = if more != 0 { 64 + more.bit_width() } else { size }
  }

  (start + ink.trailing_zeros(), start + size)
}

inline fn end_of_text(row: [u8], start: Position, limit: Position) -> Position {
  start + (ink_in(row, start) & low_bits(limit - start)).bit_width()
}

// Whether there are words in the line's first block, and each has a digit.
inline fn has_digit_in_each(row: [u8], words: u64) -> Bool {
  // Working on a whole block as a row is what gets copy_lines its version for AVX-512.
  var values = block_of(row, 0)
  for k in 0..64 { values[k] -%= '0' }
  others = words & ~masks.bitmask_x64(k => values[k] < 10)

  // Adding a bit at the start of a word carries it past the end, unless the word has a digit.
  words != 0 and (others +% (words & ~(words <<% 1))) & ~words == 0
}

// Takes a line whose keys all have digits, and stand apart from its description.
fn has_entry_description(sheet: Sheet, line: Line, description: Span, layout: Layout) -> Bool {
  wording.is_surely_ordinary(sheet.page.at(description))
    or shapes.is_worded_as_entry(sheet, line, description, layout)
}

// Copies up to 64 bytes to the text, and returns where they end there.
inline fn Copier.copy_block(edit self, row: [u8], start: Size, size: Size, at: Size) -> Size {
  @text[at..at + 64].copy_from(block_of(row, start))
  at + size
}

inline fn Copier.add_commas(edit self, count: Int, at: Size) -> Size {
  for k in 0..max_columns { @text[at..at + max_columns][k] = ',' }
  at + count
}

// Writes a description, with the lines that plainly go on with it. Returns its end, and the index
// of the line after those.
inline fn Copier.copy_description(
  edit self,
  page: Page,
  lines: [Line],
  index: Size,
  first: Position,
  last: Position,
  start: Size,
) -> (Size, Size) {
  row = page.row(lines[index])
  var at = @copy_block(row, first, last - first, start), next = index + 1
  var awkward = awkward_part(row, first, last - first)
  while next < lines.size and lines[next].start - lines[next].origin >= first {
    line = lines[next]
    if next - index == max_lines or not @is_wrapped(page, line) { break }

    size = line.end - line.start
    @text[at] = ' '
    at = @copy_block(page.bytes, line.start, size, at + 1)
    awkward |= awkward_part(page.bytes, line.start, size)
    next += 1
  }

  if awkward != 0 {
    origin = lines[index].origin
    text = Span { start: origin + first, end: origin + last }
    at = @write_field(page, text, lines[index + 1..next], start)
  }

  (at, next)
}

// Takes a line that's under an entry, and starts no further left than its description.
inline fn Copier.is_wrapped(self, page: Page, line: Line) -> Bool {
  if line.end - line.origin > @middle.end { return false }
  if wording.is_page_turn(page.at(line.span())) { return false }
  if page.has_point(line.span()) and misplaced.is_stray_total(page, line, @notation) {
    return false
  }

  not (@middle.is_before_amounts and is_far_sign(page.bytes[line.end - 1]))
    and not page.is_rule(line)
}

fn Copier.rewrite_keys(edit self, page: Page, origin: Size, keys: u64, start: Size) -> Size {
  var at = start
  for column in 0..@description {
    key = keys & @key_masks[column]
    text = Span { start: origin + key.trailing_zeros(), end: origin + key.bit_width() }
    @text[at] = ','
    at = if key == 0 { at + 1 } else { @write_field(page, text, [], at + 1) }
  }

  at
}

// Writes a field after the description that isn't money, or returns none if it isn't ordinary.
fn Copier.copy_other_cell(edit self, page: Page, cell: Span, column: Column, at: Size) -> Size? {
  slot = @slots[column]
  if not slot.holds_amounts {
    if slot.is_before_amounts and is_far_sign(page.bytes[cell.end - 1]) { return none }
    return @write_field(page, cell, [], at)
  }

  match cells.figure_at(page, cell, @notation) {
    :amount(amount) => {
      var field = List<u8>()
      records.write_amount(amount, page.at(cell), edit field)
      @text[at..at + field.size].copy_from(field)
      @postings.push(Posting { column, amount })
      at + field.size
    }
    :absent => {
      @omissions.push(Omission { record: @starts.size + 1, column })
      at
    }
    :garbled => none
  }
}

// Writes any text as a field, with some later lines of it, as records.write_field would.
simd fn Copier.write_field(edit self, page: Page, text: Span, more: [Line], start: Size) -> Size {
  is_quoted = needs_quotes(page, text) or more.any(line => needs_quotes(page, line.span()))
  @text[start] = '"'
  var at = @write_text(page, text, start + Int(is_quoted))
  for line in more {
    @text[at] = ' '
    at = @write_text(page, line.span(), at + 1)
  }

  @text[at] = '"'
  at + Int(is_quoted)
}

inline fn needs_quotes(page: Page, text: Span) -> Bool {
  page.has_any(text, byte => (byte == ',') | (byte == '"'))
}

inline fn Copier.write_text(edit self, page: Page, text: Span, start: Size) -> Size {
  var from = text.start, at = start
  while from < text.end {
    limit = min(text.end - from, 64)
    others = page.mask_at(from, byte => (byte == '"') | (byte == stand_in))
    size = min(others.trailing_zeros(), limit)
    at = @copy_block(page.bytes, from, size, at)
    from += size
    if size == limit { continue }

    (bytes, count) = if page.bytes[from] == '"' { (u32(0x2222), 2) } else { page.utf8_at(from) }
    @text.store_le32(at, bytes)
    (from, at) = (from + 1, at + count)
  }

  at
}
