// Tells the table's titles from those of a cover page.

import ./amount { Notation }
import ./loose
import ./page { Line, Page }
import ./repeats
import ./titles

// Titles that come first on a page, and the lines above them there.
data Candidate {
  page: Size,
  line: List<u8>,
  title_count: Size,
  heading: List<List<u8>>,
  figure_lines: Int = 0,
}

// Returns how many pages come before the table, whose titles have the most lines of figures under
// them. The earlier win a tie.
pub fn page_count(pages: [[u8]], notation: Notation) -> Size {
  if pages.size == 1 { return 0 }  // It may be a whole report, which needn't be scanned for this.
  var candidates = find_candidates(pages, notation)
  if candidates.size > 1 { count_figure_lines(pages, notation, edit candidates) }
  candidates.max_by(candidate => candidate.figure_lines)?.page else pages.size
}

fn find_candidates(pages: [[u8]], notation: Notation) -> List<Candidate> {
  var found = List<Candidate>(), page = Page.scan("")
  for number, source in pages {
    page.load(source)
    index = titles.find(page, notation) else continue
    line = page.lines[index]
    if found.any(candidate => candidate.is_on(page, line)) { continue }
    if found.last() is some(earlier) and earlier.accounts_for(page, index, notation) { continue }
    found.push(Candidate {
      page: number,
      line: page.at(line.span()),
      title_count: titles.count_on(page, index),
      heading: page.lines[..index].map(above => copy page.at(above.span())),
    })
  }

  found
}

fn Candidate.is_on(self, page: Page, line: Line) -> Bool {
  repeats.same_words(page.at(line.span()), @line)
}

// Whether a line on a later page only looks like titles. Where these aren't repeated, the nearest
// thing to them may be the page's heading, a section's name or the start of an entry.
fn Candidate.accounts_for(self, page: Page, index: Size, notation: Notation) -> Bool {
  span = page.lines[index].span()
  count = titles.count_on(page, index)
  if count > @title_count and not page.has_digit(span) { return false }
  if @heading.any(above => repeats.same_ignoring_digits(page.at(span), above)) { return true }
  if page.lines[..index].any(above => @is_on(page, above)) { return true }
  if count > @title_count or titles.is_underlined(page, index) { return false }

  page.has_digit(span)
    or (count < @title_count and page.lines[index..].any(below => {
      page.phrases_of(below.span()).size > count and loose.has_amounts(page, below, notation)
    }))
}

// A page without titles goes on under the last ones.
fn count_figure_lines(pages: [[u8]], notation: Notation, edit candidates: [Candidate]) {
  var page = Page.scan(""), latest: Size? = none
  for source in pages {
    page.load(source)
    for line in page.lines {
      if not loose.has_amounts(page, line, notation) {
        latest = candidates.find_where(candidate => candidate.is_on(page, line)) else latest
      } else if latest is some(at) {
        candidates[at].figure_lines += 1
      }
    }
  }
}
