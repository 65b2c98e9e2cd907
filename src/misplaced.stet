// Totals, carried or not, that have a figure which isn't under the amounts. It can't be checked, so
// it has to be reported. problems.stet has the messages.
//
// Such a figure is in one of two places:
// - A column of text right of the description. That's where amounts such as £450.00 end up, since
//   they can't be read.
// - Anywhere else, which is usually beside its label. Only an amount that can be read counts there.
//
// A line that has other figures under the amounts is a total like any other. One that has none
// gets its shape here.

import ./amount { Notation }
import ./bitmap { Span }
import ./carry
import ./cells { Cell }
import ./cut_line { CutLine }
import ./dates
import ./labels
import ./loose
import ./page { Line, Page }
import ./shapes { Shape }
import ./wording

// Takes a line with nothing under the amounts. If it begins with a total's label and its figure can
// be read, it's a stray total, which is only reported. With a figure such as £9.00, it's that
// total.
pub fn shape_of(cut: CutLine) -> Shape? {
  if not cut.page.has_point(cut.line.span()) { return none }
  if is_stray_total(cut.page, cut.line, cut.layout.notation)
      or (cut.is_dated() and is_described_as_total(cut)) {
    return :stray_total
  }

  first = try in_text_columns(cut).first()
  is_keyed = cut.is_keyed()
  start = if is_keyed { cut.description() } else { cut.page.first_phrase(cut.line) }
  label = cut.page.bytes[min(start.start, first.word.start)..min(start.end, first.word.start)]
  words = labels.of_description(label)
  has_name = words is :ordinary and not is_keyed and wording.is_total_label(label)
  match if has_name { wording.of_line(label) } else { words } {
    :carried => :carried
    :page_total => :page_total
    :total | :grand_total => :total
    :page_number | :the_end | :ordinary => none
  }
}

// Whether a line begins with a total's label, and has an amount after it. A subtotal's has to stand
// apart, since a wrapped description may end in "total 12.50".
pub fn is_stray_total(page: Page, line: Line, notation: Notation) -> Bool {
  before = loose.words_before_amount(page, line, notation) else return false
  is_dated = wording.is_date(page.at(page.first_word(line)))
  if is_dated and labels.of_description(page.at(before)) is not :ordinary { return true }

  label = page.at(Span { start: line.start, end: min(before.end, page.first_phrase(line).end) })
  labels.of_description(label) is :carried
    or (wording.is_total_label(label) and loose.has_amounts(page, line, notation))
}

// The same for a description that has a key to the left of it.
fn is_described_as_total(cut: CutLine) -> Bool {
  before = loose.words_before_amount(cut.page, cut.line, cut.layout.notation) else return false
  label = Span { start: cut.description().start, end: before.end }
  not label.is_empty() and labels.of_description(cut.page.at(label)) is not :ordinary
}

// Whether a total's words come anywhere before a line's first amount. That's too little to make a
// stray total of it, since it may be wrapped text.
pub fn has_total_words(cut: CutLine) -> Bool {
  before = loose.words_before_amount(cut.page, cut.line, cut.layout.notation) else return false
  labels.of_line(cut.page.at(before)) is :carried | :total | :page_total | :grand_total
}

// Whether a line with a reference, and nothing under the amounts, could be a total whose figure is
// left out or is out of place.
pub fn could_be_total(cut: CutLine) -> Bool {
  cut.keyed_wording() is :carried
    or carry.is_whole_line(cut.text())
    or has_total_words(cut)
    or is_described_as_total(cut)
}

pub data InTextColumn { column: Size, word: Span }

// Returns a total's figures in the columns of text right of the description, unless those are
// unsummed.
pub fn in_text_columns(cut: CutLine) -> List<InTextColumn> {
  CutLine { page, layout, line, cells, .. } = cut
  var found = List<InTextColumn>()
  if layout.columns[layout.description + 1..].all(column => column.holds_amounts) { return found }

  for phrase in page.phrases_of(line.span()) {
    if not page.has_point(phrase) { continue }
    for word in page.words_of(phrase) {
      column = text_column_of(word, cut) else continue
      if layout.columns[column].is_unsummed or not could_be_money(page, phrase, word) { continue }

      // A label ends at an amount, even if only single spaces follow.
      before = Span { start: phrase.start, end: word.start }
      is_in_label = is_label(before, cut) and not cells.any(cell => has_amount_in(cell, before))
      if not is_in_label and not cells.any(cell => has_amount_in(cell, word)) {
        found.push(InTextColumn { column, word })
      }
    }
  }

  found
}

// Returns a total's amounts that are in the other columns of text, so none is in both lists.
pub fn beside_label(cut: CutLine) -> List<Span> {
  CutLine { page, layout, line, cells, .. } = cut

  // A line's first phrase isn't an amount, and its label is usually no more than that.
  label_end = page.first_phrase(line).end
  if cells.all(cell => cell.text.is_empty() or cell.text.end <= label_end) { return [] }

  loose.amounts(page, line, layout.notation).filter(phrase => {
    word = page.words_of(phrase).first_where(each => page.has_point(each))
      else panic("a loose amount has a point")
    starts_in_text = any column in 0..cells.size {
      text = cells[column].text
      not layout.columns[column].holds_amounts and text.start <= phrase.start < text.end
    }

    starts_in_text and text_column_of(word, cut) is none and not is_two_numbers(phrase, cut)
  })
}

// If the 12 of "12 450.00" was left in a column of text, it's no part of the amount.
fn is_two_numbers(phrase: Span, cut: CutLine) -> Bool {
  cut.cells.any(cell => {
    phrase.start < cell.printed.start
      and cell.printed.end == phrase.end
      and cut.page.has_point(cell.printed)
      and cut.page.has_digit(Span { start: phrase.start, end: cell.printed.start })
  })
}

// Returns the column in which a word ends, if that's one of text right of the description. A total
// may be wider than its entries, and so begin in the column before.
fn text_column_of(word: Span, cut: CutLine) -> Size? {
  column = try cut.grid.edges.find_last_where(edge => cut.line.origin + edge < word.end)
  is_text = not cut.layout.columns[column].holds_amounts
  if column > cut.layout.description and is_text { column } else { none }
}

fn could_be_money(page: Page, phrase: Span, word: Span) -> Bool {
  (before, after) = (page.bytes[phrase.start..word.start], page.bytes[word.end..phrase.end])
  page.has_point(word)
    and not (page.at(word).has('%') or after.starts_with(" %"))
    and not dates.is_date_with_point(page.at(word), before)
}

// Takes the start of a phrase.
fn is_label(words: Span, cut: CutLine) -> Bool {
  text = cut.page.at(words)
  starts_early = words.start - cut.line.origin < cut.grid.titles[cut.layout.description].end
  text.any(byte => byte.is_letter()) and (starts_early or labels.of_line(text) is not :ordinary)
}

fn has_amount_in(cell: Cell, span: Span) -> Bool {
  cell.figure is :amount(_) and cell.printed.start < span.end and span.start < cell.printed.end
}
