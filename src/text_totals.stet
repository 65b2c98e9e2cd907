// Finds the figures that a total prints in a column of text right of the description. They can't be
// checked, and that's where amounts such as £450.00 end up, since they can't be read.

import ./bitmap { Span }
import ./columns { Cell, Grid }
import ./dates
import ./labels
import ./layout { Layout }
import ./page { Line, Page }

pub data TextFigure { column: Size, word: Span }

// Takes a line that may be a total. The unsummed columns are left out.
pub fn figures(
  page: Page,
  line: Line,
  cells: [Cell],
  grid: Grid,
  layout: Layout,
) -> List<TextFigure> {
  var found = List<TextFigure>()
  if not layout.holds_amounts[layout.description + 1..].has(false) { return found }

  for phrase in page.phrases_of(line.span()) {
    if not page.has_point(phrase) { continue }
    for word in page.words_of(phrase) {
      column = column_of(word, line, grid, layout) else continue
      if layout.is_unsummed[column] or not is_figure(page, phrase, word) { continue }

      // A label ends at an amount, even if only single spaces follow.
      before = Span { start: phrase.start, end: word.start }
      is_in_label = is_label(page.at(before), before.start - line.origin, grid, layout)
        and not cells.any(cell => has_amount_in(cell, before))
      if not is_in_label and not cells.any(cell => has_amount_in(cell, word)) {
        found.push(TextFigure { column, word })
      }
    }
  }

  found
}

// Returns the column in which a word ends, if that's one of text right of the description. A total
// may be wider than its entries, and so begin in the column before.
pub fn column_of(word: Span, line: Line, grid: Grid, layout: Layout) -> Size? {
  column = try grid.edges.find_last_where(edge => line.origin + edge < word.end)
  if column > layout.description and not layout.holds_amounts[column] { column } else { none }
}

fn is_figure(page: Page, phrase: Span, word: Span) -> Bool {
  (before, after) = (page.bytes[phrase.start..word.start], page.bytes[word.end..phrase.end])
  page.has_point(word)
    and not (page.at(word).has('%') or after.starts_with(" %"))
    and not dates.is_date_with_point(page.at(word), before)
}

// Takes the start of a phrase, and how far that is from the left edge.
fn is_label(text: [u8], indent: Int, grid: Grid, layout: Layout) -> Bool {
  text.any(byte => byte.is_letter())
    and (indent < grid.titles[layout.description].end or labels.of_line(text) is not :ordinary)
}

fn has_amount_in(cell: Cell, span: Span) -> Bool {
  cell.figure is :amount(_) and cell.printed.start < span.end and span.start < cell.printed.end
}
