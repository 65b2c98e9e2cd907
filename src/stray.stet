// Tells a total whose figure isn't under the amounts. It can't be checked, so it has to be
// reported. Each function takes a line that has nothing under the amounts.

import ./amount { Notation }
import ./bitmap { Span }
import ./labels
import ./loose
import ./page { Line, Page }
import ./wording

// Whether a line begins with the label of a total, carried or not, and has a figure. A subtotal's
// has to stand apart, since a wrapped description may end in "total 12.50".
pub fn is_total(page: Page, line: Line, notation: Notation) -> Bool {
  before = loose.words_before_amount(page, line, notation) else return false
  if wording.is_date(page.at(page.first_word(line))) and says_only_total(page.at(before)) {
    return true
  }

  label = page.at(Span { start: line.start, end: min(before.end, page.first_phrase(line).end) })
  labels.of_description(label) is :carried
    or (wording.is_total_label(label) and loose.has_amounts(page, line, notation))
}

// The same for a description that has a date or a reference to the left of it.
pub fn is_total_description(page: Page, line: Line, description: Span, notation: Notation) -> Bool {
  before = loose.words_before_amount(page, line, notation) else return false
  description.start < before.end
    and says_only_total(page.at(Span { start: description.start, end: before.end }))
}

fn says_only_total(label: [u8]) -> Bool { labels.of_description(label) is not :ordinary }

// Whether a line would be a total, carried or not, if its figure were under the amounts.
pub fn could_be_total(page: Page, line: Line, notation: Notation) -> Bool {
  label = page.at(loose.words_before_amount(page, line, notation) else return false)
  labels.of_line(label) is :carried | :total | :page_total | :grand_total
}
