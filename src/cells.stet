// Cuts a line into cells at its page's edges, and reads the ones that are under the amounts.

import ./amount { Amount, Notation, spells }
import ./bitmap { Span }
import ./columns { Column }
import ./grid { Grid }
import ./money { Marks }
import ./page { Line, Page, is_letter }
import ./spaced

pub type Figure = absent | amount(Amount) | garbled

// A column of amounts may have text too, where a label or a description runs into it. printed is
// what's in the amount's place, even if that's only a dash or a word such as N/A.
pub data Cell { text: Span, figure: Figure = :absent, printed: Span = Span { start: 0, end: 0 } }

// Whether its figure is a whole number in plain digits.
pub fn Cell.is_code(self, page: Page) -> Bool {
  @figure is not :absent and page.at(@printed).all(byte => byte.is_digit())
}

// An amount may begin left of its column's edge. So this says what a cell gives to the next one: a
// word that lies across the edge, the first groups of 12 450.00, or a sign that stands apart.
table Border      | gives_word: Bool | gives_groups: Bool | gives_sign: Bool {
  before_text     | false            | false              | false
  between_amounts | true             | true               | false
  text_to_amounts | true             | true               | true
  not_yet_known   | false            | true               | false
}

// Takes whether the columns on its two sides hold amounts.
table border_between(left: Bool, right: Bool) -> Border {
  _     | false => :before_text
  true  | true  => :between_amounts
  false | true  => :text_to_amounts
}

// Appends one cell for each column.
pub fn cut(
  page: Page,
  line: Line,
  grid: Grid,
  columns: [Column],
  notation: Notation,
  edit cells: List<Cell>,
) {
  var start = line.start, text_before = Span { start: 0, end: 0 }
  for column in 0..columns.size {
    is_amount = columns[column].holds_amounts
    border = border_between(is_amount, columns.get(column + 1) is some(next) and next.holds_amounts)
    (span, end) = next_span(page, line, grid, column, start, border, notation)
    cell = if is_amount and not span.is_empty() {
      amount_cell(page, span, text_before, line.origin + grid.titles[column].end, notation)
    } else {
      Cell { text: span }
    }

    cells.push(cell)
    (start, text_before) = (end, cell.text)
  }
}

// Appends what a line has in each column, before it's known which ones hold amounts.
pub fn cut_unclassified(
  page: Page,
  line: Line,
  grid: Grid,
  notation: Notation,
  edit spans: List<Span>,
) {
  var start = line.start
  for column in 0..grid.edges.size {
    (span, end) = next_span(page, line, grid, column, start, :not_yet_known, notation)
    spans.push(span)
    start = end
  }
}

// Returns the ink that a column has from start on, and where the next column begins on this line.
inline fn next_span(
  page: Page,
  line: Line,
  grid: Grid,
  column: Size,
  start: Size,
  border: Border,
  notation: Notation,
) -> (Span, Size) {
  edge = if grid.edges.get(column + 1) is some(next) { line.origin + next } else { line.end }
  if edge <= start or start == line.end { return (Span { start, end: start }, start) }

  var end = word_boundary(page, start, edge, line.end, border)
  var span = page.trimmed(start, end)
  if border.gives_groups and span.end + 1 >= end and ends_between_digits(page, line, span) {
    end = before_groups(page, line, span, grid.titles[column], notation) else end
    span = page.trimmed(start, end)
  }

  if border.gives_sign and not span.is_empty() and is_far_sign(page.bytes[span.end - 1]) {
    end = before_sign(page, max(start, line.origin + grid.titles[column].end), end)
    span = page.trimmed(start, end)
  }

  (span, end)
}

// Moves an edge out of a word. A column of amounts gets the word, since a total may be wider than
// the amounts that it adds up.
inline fn word_boundary(page: Page, start: Size, edge: Size, end: Size, border: Border) -> Size {
  if edge >= end { return end }
  if not page.ink.has(edge - 1) or not page.ink.has(edge) { return edge }

  if not border.gives_word { return page.ink.first_clear(edge, end) }
  start + (page.bytes[start..edge].find_last(' ') else -1) + 1
}

inline fn ends_between_digits(page: Page, line: Line, cell: Span) -> Bool {
  not cell.is_empty() and page.bytes[cell.end - 1..line.end] is ['0'..='9', ' ', '0'..='9', ..]
}

// Returns where the next column's amount begins, if its first groups are in this cell. Digits stay
// here if they're under this column's title, or end its words, as in "Seals for unit 2 450.00".
fn before_groups(page: Page, line: Line, cell: Span, title: Span, notation: Notation) -> Size? {
  text = page.from_left_edge(line)
  start = line.origin + spaced.amount_start(text, cell.end + 1 - line.origin, title.end, notation)
  if not (cell.start <= start < cell.end) { return none }
  if start == line.start or page.ink.is_after_gap(start) { return start }

  before = page.at(try page.phrases_of(Span { start: cell.start, end: start }).last())
  if before.any(is_letter) and amount.read(before, notation) is none { none } else { start }
}

// Some systems print these at the far left of their field, nearer to the text than to the digits.
pub inline fn is_far_sign(byte: u8) -> Bool { byte is '-' | '(' | '$' }

const far_signs = ascii_set_where(is_far_sign)

fn before_sign(page: Page, start: Size, end: Size) -> Size {
  if start >= end { return end }
  text = page.bytes[start..page.ink.after_last_set(start, end)]
  unsigned = text.trim_end_chars(far_signs)
  if unsigned.size < text.size and unsigned.ends_with("  ") { start + unsigned.size } else { end }
}

// Takes the text of the cell before it too, and where its own title ends.
inline fn amount_cell(
  page: Page,
  span: Span,
  text_before: Span,
  title_end: Int,
  notation: Notation,
) -> Cell {
  whole = figure_at(page, span, notation)
  if whole is :garbled {
    return mixed_cell(page, span, text_before, title_end, notation)
  }

  Cell { text: emptied(span), figure: whole, printed: span }
}

fn emptied(span: Span) -> Span { Span { start: span.start, end: span.start } }

// Whether only single spaces part some words from the text before them.
fn runs_on(page: Page, before: Span, words: Span) -> Bool {
  not before.is_empty() and page.ink.run_end(before.end - 1, words.end, 2) == words.end
}

// Takes a cell that's more than an amount.
fn mixed_cell(
  page: Page,
  span: Span,
  text_before: Span,
  title_end: Int,
  notation: Notation,
) -> Cell {
  words = leading_text(page, span)
  if page.has_point(words) {
    return Cell { text: emptied(span), figure: :garbled, printed: span }
  }

  after = page.trimmed(words.end, span.end)
  is_all_text = not words.is_empty() and after.start == words.end + 1 and not page.has_point(after)
  (text, rest) = if is_all_text { (span, emptied(span)) } else { (words, after) }
  figure = figure_at(page, rest, notation)

  // Words such as N/A stand in place of an amount. That isn't so if they run on from the text
  // before them, unless they're flush right as amounts are.
  stands_in = figure is :absent and (span.end == title_end or not runs_on(page, text_before, span))
  Cell { text, figure, printed: if stands_in { span } else { rest } }
}

// Returns the start of a cell, as far as its last word that can't be part of an amount.
fn leading_text(page: Page, cell: Span) -> Span {
  var end = cell.start
  page.ink.each_run(cell.start, cell.end, 1, word => {
    is_text = page.at(word).any(is_letter)
      and not page.has_digit(word)
      and not ["CR", "DR"].any(sign => page.at(word).equals_no_case_ascii(sign))
    if is_text { end = word.end }
  })

  Span { start: cell.start, end }
}

pub fn figure_at(page: Page, span: Span, notation: Notation) -> Figure {
  claim if result is :amount(found) { spells(page.at(span), notation.point, found) }

  // Only a blank, or a few dashes or the like, is passed over.
  claim if result is :absent {
    span.is_empty() or page.at(span).all(byte => byte is '-' | '*' | '$')
  }

  if span.is_empty() { return :absent }
  if money.read(page.bytes, span.start, span.end, Marks.of(notation)) is some(usual) {
    return :amount(usual.amount())
  }

  printed = page.at(span)
  if stands_for_nothing(printed) { return :absent }
  :amount(amount.read(printed, notation) else return :garbled)
}

// A dash stands for nothing, and a few asterisks mark a total. More of them mean an overflow.
pub fn stands_for_nothing(printed: [u8]) -> Bool {
  printed.size <= 3 and printed.all(byte => byte is '-' | '*' | '$')
}
