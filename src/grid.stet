// Finds the edges of a page's columns by laying its entries' masks over each other.

import ./bitmap { Bitmap, LineMask, Span, line_room }
import ./carry
import ./page { Line, Page }
import ./titles { TitleLine }
import ./wording

// Where one page has its columns, counted from the left edge. The first edge is 0.
pub data Grid { titles: List<Span>, edges: List<Int> }

// How far left of its title one column is known to begin, as it does if that's centered.
pub data Overhang { column: Size = 0, size: Int = 0 }

// Where the titles were on some page, and the lines that that was worked out from.
pub type TitlePlaces { line: List<u8> = [], rule: List<u8> = [], spans: List<Span> = [] }

pub fn TitlePlaces.new() -> TitlePlaces { TitlePlaces {} }

// A page without titles has them where the table's first page did. Most others have them where the
// last one did.
pub fn Grid.of_page(
  page: Page,
  title_line: TitleLine,
  titles_at: Size?,
  overhang: Overhang,
  edit last: TitlePlaces,
) -> Grid {
  index = titles_at else return Grid.discover(page, page.lines, title_line.spans, overhang)
  line = page.from_left_edge(page.lines[index])
  rule = if page.lines.get(index + 1) is some(below) and page.is_rule(below) {
    page.from_left_edge(below)
  } else {
    line[..0]
  }

  if line != last.line or rule != last.rule {
    last = TitlePlaces { line, rule, spans: title_line.locate(page, index) }
  }

  Grid.discover(page, page.lines[index + 1..], last.spans, overhang)
}

pub fn Grid.discover(
  page: Page,
  lines: [Line],
  take titles: List<Span>,
  overhang: Overhang = Overhang {},
) -> Grid {
  ink = combined_ink(page, lines, titles)
  var edges = List.filled_by(titles.size, column => {
    if column == 0 { return 0 }
    edge(ink, titles[column - 1].end, titles[column].start, span => lines.any(line => {
      has_point_in(page, line, span) and shows_columns(page, line, titles[0])
    }))
  })

  // A page with little in that column has a wider gutter after it than before.
  known = titles[overhang.column].start - overhang.size
  if overhang.size > 0 and known > titles[overhang.column - 1].end and not ink.has(known - 1) {
    edges[overhang.column] = min(edges[overhang.column], known)
  }

  Grid { titles, edges }
}

// Lays the masks of the lines that show the columns over each other, at least between the titles.
simd fn combined_ink(page: Page, lines: [Line], titles: [Span]) -> Bitmap {
  width = titles[titles.size - 1].start
  var ink = Bitmap.new(max(width, line_room))
  if width > line_room {
    for line in lines {
      if not shows_columns(page, line, titles[0]) { continue }
      ink.overlay(page.ink, Span { start: line.origin, end: min(line.end, line.origin + width) })
    }

    return ink
  }

  var clear = LineMask {}
  for column in 1..titles.size {
    (start, end) = (titles[column - 1].end, titles[column].start)
    if start < end <= width { clear = clear.with_span(start, end) }
  }

  // Most lines have no ink where all the others are clear, so it doesn't matter what they are.
  for line in lines {
    own = page.ink.line(line.origin)
    if own.overlaps(clear) and shows_columns(page, line, titles[0]) { clear = clear.without(own) }
  }

  ink.set_line(0, clear.inverted())
  ink
}

// Whether a line looks like an entry. Totals and section names run across the columns.
pub fn shows_columns(page: Page, line: Line, first_title: Span) -> Bool {
  text = page.at(line.span())
  has_point_in(page, line, Span { start: first_title.end, end: line.end - line.origin })
    and (page.has_digit(page.first_word(line))
      or (wording.of_line(text) is :ordinary and not carry.is_whole_line(text)))
}

// Whether a line has a point between digits, in a span that's counted from its left edge.
fn has_point_in(page: Page, line: Line, span: Span) -> Bool {
  start = max(line.start, line.origin + span.start - 1)
  page.has_point(Span { start, end: min(line.end, line.origin + span.end + 1) })
}

// Returns the end of the widest gutter between two titles, or of the last of the widest. Amounts
// are set flush right, so one that ends before the next title isn't in that title's column.
fn edge(ink: Bitmap, start: Size, end: Size, has_amount: fn(Span) -> Bool) -> Int {
  var widest = Span { start: end, end }, searched = start
  loop {
    gutter_start = ink.first_clear(searched, end)
    if gutter_start == end { return widest.end }

    gutter = Span { start: gutter_start, end: ink.first_set(gutter_start, end) }
    if gutter.size() >= widest.size() or has_amount(Span { start: searched, end: gutter_start }) {
      widest = gutter
    }

    searched = gutter.end
  }
}
