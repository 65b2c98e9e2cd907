// Copies ordinary entries straight from a page's masks to their records.
//
// An ordinary entry has a date or a reference, a description and an amount, and keeps out of the
// gutters. That's most of any ledger. This takes only lines to which sheet.stet and roles.stet
// would give the same cells and roles, and stops at the first that it isn't sure of.

import hint
import masks
import ./amount { Amount }
import ./bitmap { LineMask, Span, line_room, low_bits }
import ./columns { Grid, signs }
import ./layout { Layout }
import ./money
import ./page { Line, Page, stand_in }
import ./records { Records }
import ./sheet { Row, Sheet, is_date }
import ./vocabulary
import ./wording

type Position = Int where 0 <= it <= line_room

// Where a column's cell is looked for. The mask has the first 64 of its positions.
data Slot {
  start: Position,
  end: Position,
  mask: u64,
  holds_amounts: Bool,
  is_before_amounts: Bool,
}

// An amount that has been copied, and is still to be added up.
pub data Posting { column: Size, amount: Amount }

pub type Copier {
  slots: List<Slot> = [],         // none if the page's columns don't suit
  blank: LineMask = LineMask {},  // where an ordinary entry has no ink
  pub readonly postings: List<Posting> = [],
}

// The entries that were copied, and the row of the last of them.
pub data Copied { count: Size, last: Row }

pub fn Copier.new() -> Copier { Copier {} }

// Sets it up for a page's columns.
pub fn Copier.start_page(edit self, grid: Grid, layout: Layout) {
  @slots.clear()
  edges = grid.edges
  is_in_order = every column in 1..edges.size { edges[column - 1] < edges[column] < line_room }
  if layout.description == 0 or edges.size > 64 or not is_in_order { return }

  var used = LineMask {}
  for column, start in edges {
    // The last position before an edge has to be blank, or a word could run across it.
    room = if column == layout.description { 128 } else { 64 }
    end = min((edges.get(column + 1) else line_room) - 1, start + room)
    used = used.with_span(start, end)
    @slots.push(Slot {
      start,
      end,
      mask: low_bits(end - start),
      holds_amounts: layout.holds_amounts[column],
      is_before_amounts: layout.holds_amounts.get(column + 1) == true,
    })
  }

  @blank = LineMask { left: ~used.left, middle: ~used.middle, right: ~used.right }
}

// Copies the entries that come next on the sheet, if any are ordinary, and sets postings to their
// amounts. The page's first line has the number first_line.
pub inline fn Copier.copy_entries(
  edit self,
  edit sheet: Sheet,
  layout: Layout,
  first_line: Int,
  edit records: Records,
) -> Copied? {
  if @slots.is_empty() or not sheet.starts_in_keys(sheet.page.lines[sheet.next], layout) {
    return none
  }

  end = sheet.end_of_plain_lines(layout)
  (count, last, next) = @copy_lines(sheet, end, layout, first_line, edit records)
  if count == 0 { return none }

  sheet.skip_to(next)
  origin = sheet.page.lines[last].origin
  description = @slots[layout.description].text(sheet.page, origin)
  text_offset = description.start - origin - sheet.grid.titles[layout.description].start
  Copied { count, last: Row { shape: :entry, text_offset } }
}

// Returns how many entries there were, and the indexes of the last and of the line after it ends.
simd fn Copier.copy_lines(
  edit self,
  sheet: Sheet,
  end: Size,
  layout: Layout,
  first_line: Int,
  edit records: Records,
) -> (Size, Size, Size) {
  @postings.clear()
  lines = sheet.page.lines[..end]
  var count: Size = 0, last: Size = 0, index = sheet.next
  while index < end {
    posted = @postings.size
    next = records.add_whole(first_line + index, (edit out) => {
      @copy_entry(sheet, lines, index, layout, edit out)
    }) else {
      @postings.truncate(posted)
      break
    }

    (count, last, index) = (count + 1, index, next)
  }

  (count, last, index)
}

// Writes an entry's fields, and returns the index of the line after its last.
inline fn Copier.copy_entry(
  edit self,
  sheet: Sheet,
  lines: [Line],
  index: Size,
  layout: Layout,
  edit out: List<u8>,
) -> Size? {
  page = sheet.page
  line = lines[index]
  if line.end - line.origin >= line_room or page.ink.line(line.origin).overlaps(@blank) {
    return none
  }

  // Whether an entry is a debit or a credit can't be foreseen, so there's no branch on it.
  var filled: u64 = 0
  for column in layout.description + 1..@slots.size {
    filled |= u64(Int(@slots[column].ink(page, line.origin) != 0)) << column
  }

  slot = @slots[layout.description]
  description = slot.text(page, line.origin)
  if filled == 0 or description.is_empty() or slot.may_end_in_sign(page, description) {
    return none
  }

  if not is_surely_entry(page, line, slot, description)
      and not sheet.is_worded_as_entry(line, description, layout) {
    return none
  }

  posted = @postings.size
  for column in 0..layout.description {
    out.push(',')
    if not @copy_cell(page, line.origin, column, layout, edit out) { return none }
  }

  out.push(',')
  next = copy_description(page, lines, index, slot, description, edit out)

  var done = layout.description
  while filled != 0 {
    column = masks.first_set_bit(filled)
    add_commas(column - done, edit out)
    if not @copy_cell(page, line.origin, column, layout, edit out) { return none }
    (done, filled) = (column, masks.clear_first_set_bit(filled))
  }

  add_commas(@slots.size - 1 - done, edit out)
  out.push('\n')
  if @postings.size > posted { next } else { none }
}

inline fn add_commas(count: Size, edit out: List<u8>) {
  end = out.size + count
  out.extend([u8(','); 64])
  out.truncate(end)
}

inline fn Slot.ink(self, page: Page, origin: Size) -> u64 {
  page.mask_at(origin + @start, byte => byte != ' ') & @mask
}

inline fn Slot.text(self, page: Page, origin: Size) -> Span {
  at = origin + @start
  ink = @ink(page, origin)
  var size = ink.bit_width()
  if @end - @start > 64 {
    more = page.mask_at(at + 64, byte => byte != ' ') & low_bits(@end - @start - 64)
    size = if more != 0 { 64 + more.bit_width() } else { size }
  }

  // A description that begins further on than that is passed off as empty.
  Span { start: at + ink.trailing_zeros(), end: at + if ink != 0 { size } else { 0 } }
}

// A sign at the end of some text may belong to the amount after it.
inline fn Slot.may_end_in_sign(self, page: Page, text: Span) -> Bool {
  @is_before_amounts and signs.has(page.bytes[text.end - 1])
}

// Whether a line plainly has a date or a reference, and no word before its description's first, or
// that one, is in the vocabulary.
inline fn is_surely_entry(page: Page, line: Line, slot: Slot, description: Span) -> Bool {
  if slot.start > 64 or not vocabulary.is_surely_name(page.bytes.load_le64(description.start)) {
    return false
  }

  // Adding a bit at the start of a word carries it past the end, unless the word has a digit.
  keys = page.ink.line(line.origin).left & low_bits(slot.start)
  var ends = ((keys & ~page.digits_at(line.origin)) +% (keys & ~(keys <<% 1))) & ~keys
  while ends != 0 {
    start = line.origin + (~keys & low_bits(masks.first_set_bit(ends))).bit_width()
    if start == line.start or not vocabulary.is_surely_name(page.bytes.load_le64(start)) {
      return false
    }

    ends = masks.clear_first_set_bit(ends)
  }

  keys != 0
    and (page.bytes[description.start - 2] == ' ' or is_date(page.at(page.first_word(line))))
}

// Writes any field but the description. Returns false if it isn't ordinary.
inline fn Copier.copy_cell(
  edit self,
  page: Page,
  origin: Size,
  column: Size,
  layout: Layout,
  edit out: List<u8>,
) -> Bool {
  slot = @slots[column]
  ink = slot.ink(page, origin)
  if ink == 0 { return true }

  at = origin + slot.start
  cell = Span { start: at + ink.trailing_zeros(), end: at + ink.bit_width() }
  if not slot.holds_amounts {
    start = out.size
    if copy_text(page, cell, edit out) { records.quote_from(start, edit out) }
    return not slot.may_end_in_sign(page, cell)
  }

  if money.read(page.bytes, cell.start, cell.end, layout.notation) is some(usual) {
    usual.write(edit out)
    @postings.push(Posting { column, amount: usual.amount() })
    return true
  }

  match columns.figure_at(page, cell, layout.notation) {
    :amount(amount) => {
      records.write_amount(amount, page.at(cell), edit out)
      @postings.push(Posting { column, amount })
      true
    }
    :absent => true
    :garbled => false
  }
}

// Writes a description with the lines that plainly go on with it, and returns the index of the line
// after those.
inline fn copy_description(
  page: Page,
  lines: [Line],
  index: Size,
  slot: Slot,
  description: Span,
  edit out: List<u8>,
) -> Size {
  start = out.size
  indent = description.start - lines[index].origin
  var may_need_quotes = copy_text(page, description, edit out), next = index + 1
  while lines.get(next) is some(line)
      and line.start - line.origin >= indent
      and line.end - line.origin <= slot.end
      and not slot.may_end_in_sign(page, line.span())
      and not page.is_rule(line)
      and not wording.is_continuation(page.at(line.span())) {
    out.push(' ')
    if copy_text(page, line.span(), edit out) { may_need_quotes = true }
    next += 1
  }

  if may_need_quotes { records.quote_from(start, edit out) }
  next
}

// Returns false if the text surely needs no quotes.
inline fn copy_text(page: Page, text: Span, edit out: List<u8>) -> Bool {
  awkward = page.mask_at(text.start, byte => (byte == ',') | (byte == '"') | (byte == stand_in))
  if text.size() > 64 or awkward & low_bits(text.size()) != 0 {
    hint.cold_path()
    page.write(text, edit out)
    return true
  }

  end = out.size + text.size()
  out.extend(page.bytes[text.start..text.start + 64])
  out.truncate(end)
  false
}
