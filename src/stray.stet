// Tells a total whose figure isn't under the amounts. It can't be checked, so it has to be
// reported. Each function takes a line that has nothing under the amounts.

import ./amount { Notation }
import ./bitmap { Span }
import ./carry
import ./page { Line, Page }
import ./spaced
import ./titles
import ./wording

// Whether a line begins with the label of a total, carried or not, and has a figure. A subtotal's
// has to stand apart, since a wrapped description may end in "total 12.50".
pub fn is_total(page: Page, line: Line, notation: Notation) -> Bool {
  before = before_figure(page, line, notation) else return false
  if wording.is_date(page.at(page.first_word(line))) and says_only_total(page.at(before)) {
    return true
  }

  label = page.at(Span { start: line.start, end: min(before.end, page.first_phrase(line).end) })
  wording.of_description(label) is :carried
    or carry.is_whole_description(label)
    or (wording.is_total_label(label) and titles.has_figures(page, line, notation))
}

// The same for a description that has a date or a reference to the left of it.
pub fn is_total_description(page: Page, line: Line, description: Span, notation: Notation) -> Bool {
  before = before_figure(page, line, notation) else return false
  description.start < before.end
    and says_only_total(page.at(Span { start: description.start, end: before.end }))
}

fn says_only_total(label: [u8]) -> Bool {
  wording.of_description(label) is not :ordinary or carry.is_whole_description(label)
}

// Whether a line would be a total, carried or not, if its figure were under the amounts.
pub fn could_be_total(page: Page, line: Line, notation: Notation) -> Bool {
  label = page.at(before_figure(page, line, notation) else return false)
  wording.of_line(label) is :carried | :total | :page_total | :grand_total
    or carry.is_whole_line(label)
}

// Returns the words before a line's first figure. That's an amount with a point or a comma, which
// ends a phrase and doesn't begin the line.
fn before_figure(page: Page, line: Line, notation: Notation) -> Span? {
  if not page.has_point(line.span()) { return none }
  figure = try page.words_of(line.span())[1..].first_where(word => {
    if not page.has_point(word) { return false }

    // The bracket of "(12 450.00)" opens in an earlier word.
    text = page.bytes[line.start..page.ink.run_end(word.start, line.end, 2)]
    at = word.start - line.start
    [at, spaced.amount_start(text, at, 0, notation)].any(start => {
      amount.read(text[start..], notation) is not none
    })
  })

  page.trimmed(line.start, figure.start)
}
