// What can be seen of a line's amounts without knowing its columns. A loose amount has a point or a
// comma, since a whole number could be a code or a page number.

import ./amount { Notation }
import ./bitmap { Span }
import ./carry
import ./page { Line, Page }
import ./spaced
import ./wording

pub fn is_amount(page: Page, phrase: Span, notation: Notation) -> Bool {
  page.has_point(phrase) and amount.read(page.at(phrase), notation) is not none
}

// Returns those that stand apart, as whole phrases after the line's first.
pub fn amounts(page: Page, line: Line, notation: Notation) -> List<Span> {
  if not page.has_point(line.span()) { return [] }
  page.phrases_of(line.span())[1..].filter(phrase => is_amount(page, phrase, notation))
}

pub fn has_amounts(page: Page, line: Line, notation: Notation) -> Bool {
  not amounts(page, line, notation).is_empty()
}

// Returns the words before a line's first amount. That has to end a phrase, but needn't stand
// apart from those words.
pub fn words_before_amount(page: Page, line: Line, notation: Notation) -> Span? {
  if not page.has_point(line.span()) { return none }
  first = try page.words_of(line.span())[1..].first_where(word => {
    if not page.has_point(word) { return false }

    // The bracket of "(12 450.00)" opens in an earlier word.
    text = page.bytes[line.start..page.ink.run_end(word.start, line.end, 2)]
    at = word.start - line.start
    [at, spaced.amount_start(text, at, 0, notation)].any(start => {
      amount.read(text[start..], notation) is not none
    })
  })

  page.trimmed(line.start, first.start)
}

// Whether a line is a carried total, as far as can be told without its columns.
pub fn is_carried_total(page: Page, line: Line, notation: Notation) -> Bool {
  text = page.at(line.span())
  last = page.phrases_of(line.span()).last() else return false
  has_amount = amount.read(page.at(last), notation) is not none
  if wording.of_line(text) is :carried { return has_amount or not wording.names_account(text) }
  carry.is_whole_line(text) and has_amount
}
