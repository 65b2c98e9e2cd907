// The lines that a report repeats above its titles.

import ./amount { Notation }
import ./bitmap { Span }
import ./loose
import ./page { Line, Page }
import ./pagination
import ./repeats
import ./titles { TitleLine }
import ./wording

// Most pages have had their titles by this many bytes.
const usual_top_size = 1024

pub type Heading {
  lines: List<HeadingLine>,
  pub readonly doubtful: List<Text>,  // the lines that name sections if any page lacks them
}

// A line as it's laid out on its page, with one space between its words, and without its times and
// sheet numbers.
data HeadingLine { printed: List<u8>, text: Text, unstamped: List<u8> }

// Takes the table's first page, and the index of the description's column.
pub fn Heading.find(
  page: Page,
  title_line: TitleLine,
  description: Size,
  notation: Notation,
) -> Heading {
  index = title_line.find_on(page) else panic("the titles were found on this page")
  var above = page.lines[..index].filter(line => {
    not line.is_blank()
      and not page.is_rule(line)
      and not loose.is_carried_total(page, line, notation)
  })

  // Titles that are printed again for each section come after that section's name.
  is_titled_again = page.lines[index + 1..].any(line => title_line.matches(page, line))
  if is_titled_again
      and above.last() is some(line)
      and could_name_section(page, line, title_line.spans, description) {
    _ = above.pop()
  }

  lines = above.map(line => {
    printed = page.at(line.span())
    HeadingLine {
      printed,
      text: page.text(line.span()),
      unstamped: repeats.without_stamps(printed),
    }
  })

  doubtful = above
    .filter(line => could_name_section(page, line, title_line.spans, description))
    .map(line => page.text(line.span()))
  Heading { lines, doubtful }
}

// Whether a line above the titles is short, and set to the left, as a section's name is.
pub fn could_name_section(page: Page, line: Line, title_spans: [Span], description: Size) -> Bool {
  line.start - line.origin <= title_spans[description].start
    and line.end - line.origin <= title_spans[title_spans.size - 1].start
    and wording.of_line(page.at(line.span())) is not :page_number
}

pub fn Heading.has(self, text: [u8]) -> Bool {
  if @lines.any(line => repeats.same_ignoring_digits(text, line.printed)) { return true }

  // A time's AM may have turned into PM. Looking for a colon first is only for speed.
  if not text.has(':') and not @lines.any(line => line.printed.has(':')) { return false }
  unstamped = repeats.without_stamps(text)
  @lines.any(line => line.unstamped == unstamped)
}

// Returns the doubtful lines that are above the titles of each of these pages that has titles.
pub fn Heading.doubtful_on_all(self, pages: [[u8]], title_line: TitleLine) -> List<Text> {
  var kept = copy @doubtful, page = Page.scan("")
  for source in pages {
    if kept.is_empty() { break }
    index = load_to_titles(source, title_line, edit page) else continue
    above = page.lines[..index]

    // This is only for speed.
    if kept.all(text => above.any(line => page.says(line, text))) { continue }

    unstamped = above
      .filter(line => not line.is_blank())
      .map(line => repeats.without_stamps(page.text(line.span())))
    kept.retain(text => unstamped.has(repeats.without_stamps(text)))
  }

  kept
}

// Returns the index of a page's titles, and may leave out the lines below them.
fn load_to_titles(source: [u8], title_line: TitleLine, edit page: Page) -> Size? {
  page.load(pagination.whole_lines(source.first_items(usual_top_size)))
  if title_line.find_on(page) is some(index) { return index }
  page.load(source)
  title_line.find_on(page)
}

// Takes the other doubtful lines out of the heading.
pub fn Heading.keep_doubtful(edit self, take kept: List<Text>) {
  @lines.retain(line => kept.has(line.text) or not @doubtful.has(line.text))
  @doubtful = kept
}
