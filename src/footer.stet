// The lines that a report repeats at the bottom of its pages, and where one page has them.

import ./amount { Notation }
import ./loose
import ./page { Line, Page, is_letter }
import ./repeats
import ./titles { TitleLine }
import ./wording

// Each is compared with the whole of the first page, which may be long.
const max_footer_lines = 8

// Its lines are from the bottom up, without the blank ones and the rules.
pub type Footer { lines: List<List<u8>>, notation: Notation }

// The indexes of a page's lines that are below its table.
pub data Foot {
  footer: Size? = none,       // its first line
  page_number: Size? = none,  // the last line of text, if that's all that it says
}

// Finds the last lines that the table's first page shares with the next, if they stand apart on
// both.
pub fn Footer.find(page: Page, later: [[u8]], title_line: TitleLine, notation: Notation) -> Footer {
  next = Page.scan(later.first() else return Footer { lines: [], notation })
  (own, others) = (last_lines(page, notation), last_lines(next, notation))
  var count: Size = 0
  for at in 0..min(own.size, others.size) {
    (line, other) = (page.lines[own[at]], next.lines[others[at]])
    (text, other_text) = (page.at(line.span()), next.at(other.span()))
    if not repeats.same_ignoring_digits(text, other_text) { break }

    // Above a blank line, "4200 Insurance" and "4300 Insurance" are the table's last lines.
    is_past_blank = page.lines[own[at]..own[0]].any(below => below.is_blank())
      or next.lines[others[at]..others[0]].any(below => below.is_blank())
    if is_past_blank and not repeats.same_ignoring_page_number(text, other_text) { break }
    if is_like_line_in_table(page, own[at], title_line) { break }
    if stands_apart(page, own[at]) and stands_apart(next, others[at]) { count = at + 1 }
  }

  Footer { lines: own[..count].map(index => copy page.at(page.lines[index].span())), notation }
}

// A page may end in "DEPT 200", as the next does in "DEPT 300". That's a section's name if the
// table has had a "DEPT 100" at the same indent.
fn is_like_line_in_table(page: Page, index: Size, title_line: TitleLine) -> Bool {
  last = page.lines[index]
  titles_at = title_line.find_on(page) else panic("the titles were found on this page")
  any earlier in titles_at + 1..index {
    line = page.lines[earlier]
    not line.is_blank()
      and line.start - line.origin == last.start - last.origin
      and repeats.same_ignoring_digits(page.at(line.span()), page.at(last.span()))
  }
}

// Returns the indexes of the last lines that could be a page's footer, from the bottom up.
fn last_lines(page: Page, notation: Notation) -> List<Size> {
  var indexes = List<Size>()
  for index, line in reverse page.lines {
    if line.is_blank() or page.is_rule(line) { continue }
    if indexes.size == max_footer_lines or not could_be_footer(page, line, notation) { break }
    indexes.push(index)
  }

  indexes
}

// A footer has no figures, even in its first phrase, and isn't a total.
fn could_be_footer(page: Page, line: Line, notation: Notation) -> Bool {
  has_figure = page.phrases_of(line.span()).any(phrase => loose.is_amount(page, phrase, notation))

  not has_figure and match wording.of_line(page.at(line.span())) {
    :ordinary => not loose.is_carried_total(page, line, notation)
    :page_number => true
    :carried => not page.has_digit(line.span())
    :total | :page_total | :grand_total | :the_end => false
  }
}

// A bare number under a rule is a total.
fn stands_apart(page: Page, index: Size) -> Bool {
  above = page.lines.get(index - 1) else return false
  above.is_blank() or (page.is_rule(above) and page.at(page.lines[index].span()).any(is_letter))
}

pub fn Footer.foot_of(self, page: Page) -> Foot {
  Foot { footer: @first_line_on(page), page_number: find_page_number(page) }
}

// A page may leave out some of its lines.
fn Footer.first_line_on(self, page: Page) -> Size? {
  var first: Size? = none, matched: Size = 0
  for index, line in reverse page.lines {
    if matched == @lines.size { break }
    if line.is_blank() or page.is_rule(line) { continue }
    text = page.at(line.span())
    skipped =
      @lines[matched..].find_where(own => repeats.same_ignoring_digits(text, own)) else break
    if not could_be_footer(page, line, @notation) { break }
    (first, matched) = (index, matched + skipped + 1)
  }

  first
}

fn find_page_number(page: Page) -> Size? {
  last = try page.lines.find_last_where(line => not line.is_blank() and not page.is_rule(line))
  if wording.is_only_page_number(page.at(page.lines[last].span())) { last } else { none }
}
