// Finds the edges of a page's columns by laying its entries' masks over each other, and cuts lines
// into cells at those edges.

import ./amount { Amount, Notation, spells }
import ./bitmap { Bitmap, LineMask, Span, line_room }
import ./carry
import ./money { Marks }
import ./page { Line, Page, is_letter }
import ./spaced
import ./wording

// Where one page has its columns, counted from the left edge. The first edge is 0.
pub data Grid { titles: List<Span>, edges: List<Int> }

// How far left of its title one column is known to begin, as it does if that's centered.
pub data Overhang { column: Size = 0, size: Int = 0 }

pub fn Grid.discover(
  page: Page,
  lines: [Line],
  take titles: List<Span>,
  overhang: Overhang = Overhang {},
) -> Grid {
  ink = combined_ink(page, lines, titles)
  var edges = List.filled_by(titles.size, column => {
    if column == 0 { return 0 }
    edge(ink, titles[column - 1].end, titles[column].start, span => lines.any(line => {
      has_point_in(page, line, span) and shows_columns(page, line, titles[0])
    }))
  })

  // A page with little in that column has a wider gutter after it than before.
  known = titles[overhang.column].start - overhang.size
  if overhang.size > 0 and known > titles[overhang.column - 1].end and not ink.has(known - 1) {
    edges[overhang.column] = min(edges[overhang.column], known)
  }

  Grid { titles, edges }
}

// Lays the masks of the lines that show the columns over each other, at least between the titles.
simd fn combined_ink(page: Page, lines: [Line], titles: [Span]) -> Bitmap {
  width = titles[titles.size - 1].start
  var ink = Bitmap.new(max(width, line_room))
  if width > line_room {
    for line in lines {
      if not shows_columns(page, line, titles[0]) { continue }
      ink.overlay(page.ink, Span { start: line.origin, end: min(line.end, line.origin + width) })
    }

    return ink
  }

  var clear = LineMask {}
  for column in 1..titles.size {
    (start, end) = (titles[column - 1].end, titles[column].start)
    if start < end <= width { clear = clear.with_span(start, end) }
  }

  // Most lines have no ink where all the others are clear, so it doesn't matter what they are.
  for line in lines {
    own = page.ink.line(line.origin)
    if own.overlaps(clear) and shows_columns(page, line, titles[0]) { clear = clear.without(own) }
  }

  ink.set_line(0, clear.inverted())
  ink
}

// Whether a line looks like an entry. Totals and section names run across the columns.
pub fn shows_columns(page: Page, line: Line, first_title: Span) -> Bool {
  text = page.at(line.span())
  has_point_in(page, line, Span { start: first_title.end, end: line.end - line.origin })
    and (page.has_digit(page.first_word(line))
      or (wording.of_line(text) is :ordinary and not carry.is_whole_line(text)))
}

// Whether a line has a point between digits, in a span that's counted from its left edge.
fn has_point_in(page: Page, line: Line, span: Span) -> Bool {
  start = max(line.start, line.origin + span.start - 1)
  page.has_point(Span { start, end: min(line.end, line.origin + span.end + 1) })
}

// Returns the end of the widest gutter between two titles, or of the last of the widest. Amounts
// are set flush right, so one that ends before the next title isn't in that title's column.
fn edge(ink: Bitmap, start: Size, end: Size, has_amount: fn(Span) -> Bool) -> Int {
  var widest = Span { start: end, end }, searched = start
  loop {
    gutter_start = ink.first_clear(searched, end)
    if gutter_start == end { return widest.end }

    gutter = Span { start: gutter_start, end: ink.first_set(gutter_start, end) }
    if gutter.size() >= widest.size() or has_amount(Span { start: searched, end: gutter_start }) {
      widest = gutter
    }

    searched = gutter.end
  }
}

pub type Figure = absent | amount(Amount) | garbled

// A column of amounts may have text too, where a label or a description runs into it. printed is
// what's in the amount's place, even if that's only a dash or a word such as N/A.
pub data Cell { text: Span, figure: Figure = :absent, printed: Span = Span { start: 0, end: 0 } }

// Whether its figure is a whole number in plain digits.
pub fn Cell.is_code(self, page: Page) -> Bool {
  @figure is not :absent and page.at(@printed).all(byte => byte.is_digit())
}

// Appends one cell for each column. No word is cut in two. If no column is yet known to hold
// amounts, any of them may have one whose groups are spaced.
pub fn Grid.cut(
  self,
  page: Page,
  line: Line,
  holds_amounts: [Bool],
  notation: Notation,
  edit cells: List<Cell>,
) {
  var start = line.start
  for column, is_amount in holds_amounts {
    is_last = column + 1 == holds_amounts.size
    edge = if is_last { line.end } else { line.origin + @edges[column + 1] }
    if edge <= start or start == line.end {
      cells.push(Cell { text: Span { start, end: start } })
      continue
    }

    is_amount_next = not is_last and holds_amounts[column + 1]
    var end = word_boundary(page, start, edge, line.end, is_amount_next)
    var span = page.trimmed(start, end)
    if span.end + 1 >= end
        and ends_between_digits(page, line, span)
        and (is_amount_next or not holds_amounts.has(true)) {
      end = before_groups(page, line, span, @titles[column], notation) else end
      span = page.trimmed(start, end)
    }

    if is_amount_next
        and not is_amount
        and not span.is_empty()
        and is_sign(page.bytes[span.end - 1]) {
      end = before_sign(page, max(start, line.origin + @titles[column].end), end)
      span = page.trimmed(start, end)
    }

    cells.push(if is_amount { amount_cell(page, span, notation) } else { Cell { text: span } })
    if is_amount and not cells[cells.size - 1].text.is_empty() {
      mark_words(page, span, line.origin + @titles[column].end, edit cells)
    }

    start = end
  }
}

// The last cell's words are printed in place of its amount, if it has none. That isn't so if they
// run on from the text before them with single spaces, unless they're flush right as amounts are.
fn mark_words(page: Page, words: Span, title_end: Int, edit cells: [Cell]) {
  before = cells[cells.size - 2].text
  runs_on = not before.is_empty() and page.ink.run_end(before.end - 1, words.end, 2) == words.end
  edit cell = cells[cells.size - 1]
  if cell.figure is :absent and (words.end == title_end or not runs_on) { cell.printed = words }
}

// Moves an edge out of a word. A column of amounts gets the word, since a total may be wider than
// the amounts that it adds up.
inline fn word_boundary(
  page: Page,
  start: Size,
  edge: Size,
  end: Size,
  is_amount_next: Bool,
) -> Size {
  if edge >= end { return end }
  if not page.ink.has(edge - 1) or not page.ink.has(edge) { return edge }

  if not is_amount_next { return page.ink.first_clear(edge, end) }
  start + (page.bytes[start..edge].find_last(' ') else -1) + 1
}

inline fn ends_between_digits(page: Page, line: Line, cell: Span) -> Bool {
  not cell.is_empty() and page.bytes[cell.end - 1..line.end] is ['0'..='9', ' ', '0'..='9', ..]
}

// Returns where the next column's amount begins, if its first groups are in this cell. Digits stay
// here if they're under this column's title, or end its words, as in "Seals for unit 2 450.00".
fn before_groups(page: Page, line: Line, cell: Span, title: Span, notation: Notation) -> Size? {
  text = page.from_left_edge(line)
  start = line.origin + spaced.amount_start(text, cell.end + 1 - line.origin, title.end, notation)
  if not (cell.start <= start < cell.end) { return none }
  if start == line.start or page.ink.is_after_gap(start) { return start }

  before = page.at(try page.phrases_of(Span { start: cell.start, end: start }).last())
  if before.any(is_letter) and amount.read(before, notation) is none { none } else { start }
}

const signs = ascii_set_where(is_sign)

pub inline fn is_sign(byte: u8) -> Bool { byte is '-' | '(' | '$' }

// Some systems print a sign at the far left of its field, nearer to the text than to the digits.
fn before_sign(page: Page, start: Size, end: Size) -> Size {
  if start >= end { return end }
  text = page.bytes[start..page.ink.after_last_set(start, end)]
  unsigned = text.trim_end_chars(signs)
  if unsigned.size < text.size and unsigned.ends_with("  ") { start + unsigned.size } else { end }
}

inline fn amount_cell(page: Page, span: Span, notation: Notation) -> Cell {
  whole = figure_at(page, span, notation)
  if whole is :garbled { return mixed_cell(page, span, notation) }
  Cell { text: Span { start: span.start, end: span.start }, figure: whole, printed: span }
}

// Takes a cell that's more than an amount.
fn mixed_cell(page: Page, span: Span, notation: Notation) -> Cell {
  text = leading_text(page, span)
  if page.has_point(text) {
    return Cell {
      text: Span { start: span.start, end: span.start },
      figure: :garbled,
      printed: span,
    }
  }

  rest = page.trimmed(text.end, span.end)
  is_part_of_text = not text.is_empty() and rest.start == text.end + 1 and not page.has_point(rest)
  if is_part_of_text { return Cell { text: span } }
  Cell { text, figure: figure_at(page, rest, notation), printed: rest }
}

// Returns the start of a cell, as far as its last word that can't be part of an amount.
fn leading_text(page: Page, cell: Span) -> Span {
  var end = cell.start
  page.ink.each_run(cell.start, cell.end, 1, word => {
    is_text = page.at(word).any(is_letter)
      and not page.has_digit(word)
      and not ["CR", "DR"].any(sign => page.at(word).equals_no_case_ascii(sign))
    if is_text { end = word.end }
  })

  Span { start: cell.start, end }
}

pub fn figure_at(page: Page, span: Span, notation: Notation) -> Figure {
  claim if result is :amount(found) { spells(page.at(span), notation.point, found) }

  // Only a blank, or a few dashes or the like, is passed over.
  claim if result is :absent {
    span.is_empty() or page.at(span).all(byte => byte is '-' | '*' | '$')
  }

  if span.is_empty() { return :absent }
  if money.read(page.bytes, span.start, span.end, Marks.of(notation)) is some(usual) {
    return :amount(usual.amount())
  }

  printed = page.at(span)
  if stands_for_nothing(printed) { return :absent }
  :amount(amount.read(printed, notation) else return :garbled)
}

// A dash stands for nothing, and a few asterisks mark a total. More of them mean an overflow.
pub fn stands_for_nothing(printed: [u8]) -> Bool {
  printed.size <= 3 and printed.all(byte => byte is '-' | '*' | '$')
}
