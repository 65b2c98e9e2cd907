// The line of column titles, which gives the columns their number and their names.

import ./amount { Notation }
import ./bitmap { Span }
import ./loose
import ./page { Line, Page, is_letter }
import ./repeats
import ./wording

// How far left of a figure its title may end, as a centered one does.
const title_slack = 8

// says_date leaves out the upper half, if it has one.
pub data Title { name: Text, says_date: Bool }

// Returns the index of the line that looks most like titles for the page's first figures. But those
// are part of the heading if they're on one line, and the next have more titles, without digits.
pub fn find(page: Page, notation: Notation) -> Size? {
  var candidates = List<Size>(), first: Size? = none
  for index, line in page.lines {
    if loose.amounts(page, line, notation).last() is some(figure) {
      reach = figure.start - line.origin - title_slack
      field_count = page.phrases_of(line.span()).size
      best = candidates
        .filter(above => page.lines[above].end - page.lines[above].origin >= reach)
        .max_by(above => likeness(page, above, field_count))
      if first is some(earlier) {
        return if best is some(later) and outranks(page, later, earlier) { later } else { earlier }
      }

      first = best
      candidates.clear()
    } else if could_be_titles(page, index) {
      candidates.push(index)
    }
  }

  first
}

fn outranks(page: Page, later: Size, earlier: Size) -> Bool {
  count_on(page, later) > count_on(page, earlier) and not page.has_digit(page.lines[later].span())
}

pub fn count_on(page: Page, index: Size) -> Size { word_counts(page, index).size }

pub fn is_underlined(page: Page, index: Size) -> Bool { not strokes_under(page, index).is_empty() }

fn could_be_titles(page: Page, index: Size) -> Bool {
  text = page.at(page.lines[index].span())
  text.any(is_letter)
    and not text.has(':')
    and wording.of_line(text) is not :page_number
    and word_counts(page, index).size >= 2
}

// Titles match the fields of the line with figures, and are often underlined one by one. They
// seldom have digits, and are nearer to the figures than the rest of the heading is.
fn likeness(page: Page, index: Size, field_count: Int) -> (Int, Bool, Bool, Int) {
  (
    min(word_counts(page, index).size, field_count),
    underlined_word_counts(page, index) is not none,
    not page.has_digit(page.lines[index].span()),
    index,
  )
}

// Returns how many words each title on a line has.
fn word_counts(page: Page, index: Size) -> List<Int> {
  underlined_word_counts(page, index)
    else page.phrases_of(page.lines[index].span()).map(phrase => page.words_of(phrase).size)
}

// Returns none unless each word is over a stroke of the rule below, and each stroke has a word.
fn underlined_word_counts(page: Page, index: Size) -> List<Int>? {
  strokes = strokes_under(page, index)
  if strokes.size < 2 { return none }

  var counts = List.filled(strokes.size, 0)
  for word in from_left_edge(page.words_of(page.lines[index].span()), page.lines[index]) {
    counts[try first_overlap(strokes, word)] += 1
  }

  if counts.has(0) { none } else { counts }
}

fn first_overlap(ordered: [Span], span: Span) -> Size? {
  index = ordered.partition_point(each => each.end <= span.start)
  if (try ordered.get(index)).start < span.end { index } else { none }
}

fn strokes_under(page: Page, index: Size) -> List<Span> {
  below = page.lines.get(index + 1) else return []
  if page.is_rule(below) { from_left_edge(page.words_of(below.span()), below) } else { [] }
}

fn from_left_edge(spans: [Span], line: Line) -> List<Span> {
  spans.map(span => Span { start: span.start - line.origin, end: span.end - line.origin })
}

// Reads the titles on a line, with the upper halves that the line above it has for them.
pub fn read(page: Page, index: Size) -> List<Title> {
  spans = grouped_words(page, index, word_counts(page, index))
  var titles = List.filled_by(spans.size, column => {
    name = page.text(spans[column])
    Title { name, says_date: name.lower_ascii().contains("date") }
  })

  for column, half in upper_halves(page, index, spans) {
    titles[column].name = "{half} {titles[column].name}"
  }

  titles
}

// The line above counts if it stands apart from the rest of the heading, and has two or more
// phrases without digits, each over a title of its own.
fn upper_halves(page: Page, index: Size, titles: [Span]) -> Map<Int, Text> {
  above = page.lines.get(index - 1) else return Map()
  is_apart = page.lines.get(index - 2) is not some(line) or line.is_blank() or page.is_rule(line)
  phrases = page.phrases_of(above.span())
  if not is_apart or phrases.size < 2 or page.is_rule(above) or page.has_digit(above.span()) {
    return Map()
  }

  var halves = Map<Int, Text>()
  columns = from_left_edge(titles, page.lines[index])
  for at, phrase in from_left_edge(phrases, above) {
    column = first_overlap(columns, phrase) else return Map()
    if halves.has(column) { return Map() }
    halves[column] = page.text(phrases[at])
  }

  halves
}

fn grouped_words(page: Page, index: Size, counts: [Int]) -> List<Span> {
  words = page.words_of(page.lines[index].span())
  var spans = List<Span>(), first = 0
  for count in counts {
    spans.push(Span { start: words[first].start, end: words[first + count - 1].end })
    first += count
  }

  spans
}

// The titles' line as the table's first page has it, by which they're known on the others.
pub type TitleLine {
  text: List<u8>,
  counts: List<Int>,               // of each title's words
  pub readonly spans: List<Span>,  // where each lies from that page's left edge
}

pub fn TitleLine.of(page: Page, index: Size) -> TitleLine {
  counts = word_counts(page, index)
  TitleLine {
    text: page.at(page.lines[index].span()),
    counts,
    spans: spans_of(page, index, counts),
  }
}

pub inline fn TitleLine.matches(self, page: Page, line: Line) -> Bool {
  page.bytes[line.start] == @text[0] and @has_words(page.at(line.span()))
}

fn TitleLine.has_words(self, text: [u8]) -> Bool {
  text == @text or repeats.same_words(text, @text)
}

// Returns the index of a page's first titles.
pub fn TitleLine.find_on(self, page: Page) -> Size? {
  page.lines.find_where(line => @matches(page, line))
}

// Returns where each title lies from the left edge, on a line that matches.
pub fn TitleLine.locate(self, page: Page, index: Size) -> List<Span> {
  spans_of(page, index, @counts)
}

// A title that has a stroke of its own under it is as wide as that.
fn spans_of(page: Page, index: Size, counts: [Int]) -> List<Span> {
  var spans = from_left_edge(grouped_words(page, index, counts), page.lines[index])
  if underlined_word_counts(page, index) == counts {
    for column, stroke in strokes_under(page, index) {
      edit span = spans[column]
      span = Span { start: min(span.start, stroke.start), end: max(span.end, stroke.end) }
    }
  }

  spans
}
