// What all of a report's pages have in common: their columns, heading and footer.

import ./amount { Notation }
import ./bitmap { Span }
import ./carry
import ./columns { Cell, Grid, Overhang }
import ./loose
import ./page { Line, Page, is_letter }
import ./pagination
import ./stamps
import ./titles { Title }
import ./wording

// How many pages are looked at to see what each column holds.
pub const pages_to_survey = 100

// Most pages have had their titles by this many bytes.
const usual_top_size = 1024

// Each is compared with the whole of the first page, which may be long.
const max_footer_lines = 8

pub type Layout {
  pub readonly notation: Notation,
  pub readonly titles: List<Title>,
  pub readonly holds_amounts: List<Bool> = [],
  pub readonly is_unsummed: List<Bool>,
  pub readonly holds_codes: List<Bool>,  // Each of these holds amounts too.
  pub readonly description: Size = 0,    // the column that has the most text
  pub readonly date_column: Size? = none,
  title_line: List<u8>,
  first_spans: List<Span>,           // for a page without titles
  overhang: Overhang = Overhang {},  // the description's
  headings: List<Heading> = [],
  pub readonly doubtful: List<Text> = [],  // the headings that name sections if any page lacks them
  footer: List<List<u8>> = [],             // from the bottom up, without its blank lines and rules
}

// A line of the heading, as it's laid out on its page, with one space between its words, and
// without its times and sheet numbers.
data Heading { printed: List<u8>, text: Text, unstamped: List<u8> }

// The report has no titles with amounts under them.
pub data NoTable {}

pub fn Layout.survey(pages: [[u8]], notation: Notation) -> Layout {
  for first, source in pages {
    page = Page.scan(source)
    index = titles.find(page, notation) else continue
    found = titles.read(page, index)
    var layout = Layout {
      notation,
      titles: found,
      is_unsummed: found.map(_ => false),
      holds_codes: found.map(_ => false),
      title_line: page.at(page.lines[index].span()),
      first_spans: titles.locate(page, index, found),
    }

    surveyed = pages[first..].first_items(pages_to_survey)
    layout.find_overhang(surveyed)
    layout.classify_columns(surveyed)
    layout.find_headings(page)
    layout.keep_doubtful(layout.doubtful_on_all(pages[first + 1..]))
    layout.footer = layout.repeated_footer(page, pages[first + 1..])
    return layout
  }

  fail NoTable {}
}

// No column has this title.
pub data UnknownTitle { title: Text }

// Whether each column has one of the titles that an option gives.
pub fn Layout.named_columns(self, names: [Text]) -> List<Bool> {
  for name in names {
    if not @titles.any(title => title.name.equals_no_case_ascii(name)) {
      fail UnknownTitle { title: name }
    }
  }

  @columns_titled(names)
}

fn Layout.columns_titled(self, names: [Text]) -> List<Bool> {
  @titles.map(title => names.any(name => title.name.equals_no_case_ascii(name)))
}

// An unknown title is left for the audit to refuse, since --roles allows one.
pub fn Layout.mark_unsummed(edit self, names: [Text]) { @is_unsummed = @columns_titled(names) }

pub fn Layout.mark_codes(edit self, take holds_codes: List<Bool>) { @holds_codes = holds_codes }

pub inline fn Layout.is_titles(self, page: Page, line: Line) -> Bool {
  page.bytes[line.start] == @title_line[0] and @has_title_words(page.at(line.span()))
}

fn Layout.has_title_words(self, text: [u8]) -> Bool {
  text == @title_line or wording.same_words(text, @title_line)
}

pub fn Layout.find_titles(self, page: Page) -> Size? {
  page.lines.find_where(line => @is_titles(page, line))
}

// Where the titles were on some page, and the lines that that was worked out from.
pub type TitlePlaces { line: List<u8> = [], rule: List<u8> = [], spans: List<Span> = [] }

pub fn TitlePlaces.new() -> TitlePlaces { TitlePlaces {} }

// Most pages have their titles where the last one did.
pub fn Layout.grid(self, page: Page, titles_at: Size?, edit last: TitlePlaces) -> Grid {
  index = titles_at else return Grid.discover(page, page.lines, @first_spans, @overhang)
  line = page.from_left_edge(page.lines[index])
  rule = if page.lines.get(index + 1) is some(below) and page.is_rule(below) {
    page.from_left_edge(below)
  } else {
    line[..0]
  }

  if line != last.line or rule != last.rule {
    last = TitlePlaces { line, rule, spans: titles.locate(page, index, @titles) }
  }

  Grid.discover(page, page.lines[index + 1..], last.spans, @overhang)
}

pub fn Layout.is_heading(self, text: [u8]) -> Bool {
  if @headings.any(heading => wording.same_but_for_numbers(text, heading.printed)) { return true }

  // A time's AM may have turned into PM. Looking for a colon first is only for speed.
  if not text.has(':') and not @headings.any(heading => heading.printed.has(':')) { return false }
  unstamped = stamps.left_out_of(text)
  @headings.any(heading => heading.unstamped == unstamped)
}

// Returns the index of the footer's first line. A page may leave out some of its lines.
pub fn Layout.find_footer(self, page: Page) -> Size? {
  var first: Size? = none, matched: Size = 0
  for index, line in reverse page.lines {
    if matched == @footer.size { break }
    if line.is_blank() or page.is_rule(line) { continue }
    text = page.at(line.span())
    skipped =
      @footer[matched..].find_where(own => wording.same_but_for_numbers(text, own)) else break
    if not could_be_footer(page, line, @notation) { break }
    (first, matched) = (index, matched + skipped + 1)
  }

  first
}

// Whether a line above the titles is short, and set to the left, as a section's name is.
pub fn Layout.could_name_section(self, page: Page, line: Line, title_spans: [Span]) -> Bool {
  line.start - line.origin <= title_spans[@description].start
    and line.end - line.origin <= title_spans[title_spans.size - 1].start
    and wording.of_line(page.at(line.span())) is not :page_number
}

// What a column's cells hold.
data Census {
  filled: Int = 0,
  numbers: Int = 0,
  with_points: Int = 0,
  letters: Int = 0,
  dates: Int = 0,
}

// Goes by the first of the pages with the most entries, since one with few may have its gutters
// inside the descriptions.
fn Layout.find_overhang(edit self, pages: [[u8]]) {
  var page = Page.scan(""), places = TitlePlaces.new(), fullest = pages[0], most = 0
  for source in pages {
    page.load(source)
    (_, entries) = @entries_on(page, edit places) else continue
    if entries.size > most { (fullest, most) = (source, entries.size) }
  }

  (grid, _) = @entries_on(Page.scan(fullest), edit places) else panic("that page has titles")
  column = wordiest(@census([fullest]))
  if column > 0 {
    @overhang = Overhang { column, size: grid.titles[column].start - grid.edges[column] }
  }
}

fn Layout.classify_columns(edit self, pages: [[u8]]) {
  census = @census(pages)
  @description = wordiest(census)
  @holds_amounts = List.filled_by(census.size, index => {
    column = census[index]

    // Whole numbers to the left of the description are references, and so is the first column.
    if index > @description { return 2 * column.numbers >= column.filled }
    0 < index < @description and 2 * column.with_points > column.filled
  })

  if not @holds_amounts.has(true) { fail NoTable {} }
  @date_column = @find_date_column(census)
}

// "YEAR TO DATE" is a title for amounts.
fn Layout.find_date_column(self, census: [Census]) -> Size? {
  of_text = List
    .filled_by(census.size, index => index)
    .filter(index => index != @description and not @holds_amounts[index])
  of_text.first_where(index => index < @description and @titles[index].says_date)
    else of_text.first_where(index => 2 * census[index].dates > census[index].filled)
}

fn wordiest(census: [Census]) -> Size {
  census.find_max_by(column => column.letters) else panic("there are titles")
}

// Returns a page's columns and the lines that show them, if it has titles.
fn Layout.entries_on(self, page: Page, edit places: TitlePlaces) -> (Grid, List<Line>)? {
  index = try @find_titles(page)
  grid = @grid(page, index, edit places)
  entries =
    page.lines[index + 1..].filter(line => columns.shows_columns(page, line, grid.titles[0]))
  (grid, entries)
}

fn Layout.census(self, pages: [[u8]]) -> List<Census> {
  var census = List.filled(@titles.size, Census {})
  var page = Page.scan(""), places = TitlePlaces.new()
  for source in pages {
    page.load(source)
    @count_cells(page, edit places, edit census)
  }

  census
}

fn Layout.count_cells(self, page: Page, edit places: TitlePlaces, edit census: [Census]) {
  (grid, entries) = @entries_on(page, edit places) else return
  all_text = List.filled(@titles.size, false)
  var cells = List<Cell>()
  for line in entries {
    cells.clear()
    grid.cut(page, line, all_text, @notation, edit cells)
    for column, cell in cells {
      edit counts = census[column]
      text = page.at(cell.text)
      if amount.read(text, @notation) is not none {
        counts.filled += 1
        counts.numbers += 1
        counts.with_points += Int(page.has_point(cell.text))
      } else if not columns.stands_for_nothing(text) {
        counts.filled += 1
        counts.letters += text.count(is_letter)
        counts.dates += Int(wording.is_date_cell(text))
      }
    }
  }
}

// Finds the heading's lines, among those above the first titles.
fn Layout.find_headings(edit self, page: Page) {
  index = @find_titles(page) else panic("the titles were found on this page")
  var above = page.lines[..index].filter(line => {
    not line.is_blank() and not page.is_rule(line) and not is_carried(page, line, @notation)
  })

  // Titles that are printed again for each section come after that section's name.
  is_titled_again = page.lines[index + 1..].any(line => @is_titles(page, line))
  if is_titled_again
      and above.last() is some(line)
      and @could_name_section(page, line, @first_spans) {
    _ = above.pop()
  }

  @headings = above.map(line => {
    printed = page.at(line.span())
    Heading { printed, text: page.text(line.span()), unstamped: stamps.left_out_of(printed) }
  })

  @doubtful = above
    .filter(line => @could_name_section(page, line, @first_spans))
    .map(line => page.text(line.span()))
}

// Returns the doubtful headings that are above the titles of each of these pages that has titles.
pub fn Layout.doubtful_on_all(self, pages: [[u8]]) -> List<Text> {
  var kept = copy @doubtful, page = Page.scan("")
  for source in pages {
    if kept.is_empty() { break }
    index = @load_to_titles(source, edit page) else continue
    above = page.lines[..index]

    // This is only for speed.
    if kept.all(text => above.any(line => page.says(line, text))) { continue }

    unstamped = above
      .filter(line => not line.is_blank())
      .map(line => stamps.left_out_of(page.text(line.span())))
    kept.retain(text => unstamped.has(stamps.left_out_of(text)))
  }

  kept
}

// Returns the index of a page's titles, and may leave out the lines below them.
fn Layout.load_to_titles(self, source: [u8], edit page: Page) -> Size? {
  page.load(pagination.whole_lines(source.first_items(usual_top_size)))
  if @find_titles(page) is some(index) { return index }
  page.load(source)
  @find_titles(page)
}

// Takes the other doubtful lines out of the heading.
pub fn Layout.keep_doubtful(edit self, take kept: List<Text>) {
  @headings.retain(heading => kept.has(heading.text) or not @doubtful.has(heading.text))
  @doubtful = kept
}

// Returns the last lines that the first page shares with the next, if they stand apart on both.
fn Layout.repeated_footer(self, page: Page, later: [[u8]]) -> List<List<u8>> {
  next = Page.scan(later.first() else return [])
  (own, others) = (foot_of(page, @notation), foot_of(next, @notation))
  var count: Size = 0
  for at in 0..min(own.size, others.size) {
    (line, other) = (page.lines[own[at]], next.lines[others[at]])
    (text, other_text) = (page.at(line.span()), next.at(other.span()))
    if not wording.same_but_for_numbers(text, other_text) { break }

    // Above a blank line, "4200 Insurance" and "4300 Insurance" are the table's last lines.
    is_past_blank = page.lines[own[at]..own[0]].any(below => below.is_blank())
      or next.lines[others[at]..others[0]].any(below => below.is_blank())
    if is_past_blank and not wording.same_but_for_page_number(text, other_text) { break }
    if @is_like_line_in_table(page, own[at]) { break }
    if stands_apart(page, own[at]) and stands_apart(next, others[at]) { count = at + 1 }
  }

  own[..count].map(index => copy page.at(page.lines[index].span()))
}

// A page may end in "DEPT 200", as the next does in "DEPT 300". That's a section's name if the
// table has had a "DEPT 100" at the same indent.
fn Layout.is_like_line_in_table(self, page: Page, index: Size) -> Bool {
  last = page.lines[index]
  titles_at = @find_titles(page) else panic("the titles were found on this page")
  any earlier in titles_at + 1..index {
    line = page.lines[earlier]
    not line.is_blank()
      and line.start - line.origin == last.start - last.origin
      and wording.same_but_for_numbers(page.at(line.span()), page.at(last.span()))
  }
}

// Whether a line is a carried total, as far as can be told without its columns.
fn is_carried(page: Page, line: Line, notation: Notation) -> Bool {
  text = page.at(line.span())
  last = page.phrases_of(line.span()).last() else return false
  has_amount = amount.read(page.at(last), notation) is not none
  if wording.of_line(text) is :carried { return has_amount or not wording.names_account(text) }
  carry.is_whole_line(text) and has_amount
}

// Returns the indexes of the last lines that could be a page's footer, from the bottom up.
fn foot_of(page: Page, notation: Notation) -> List<Size> {
  var indexes = List<Size>()
  for index, line in reverse page.lines {
    if line.is_blank() or page.is_rule(line) { continue }
    if indexes.size == max_footer_lines or not could_be_footer(page, line, notation) { break }
    indexes.push(index)
  }

  indexes
}

// A footer has no figures, even in its first phrase, and isn't a total.
fn could_be_footer(page: Page, line: Line, notation: Notation) -> Bool {
  has_figure = page.phrases_of(line.span()).any(phrase => loose.is_amount(page, phrase, notation))

  not has_figure and match wording.of_line(page.at(line.span())) {
    :ordinary => not is_carried(page, line, notation)
    :page_number => true
    :carried => not page.has_digit(line.span())
    :total | :page_total | :grand_total | :the_end => false
  }
}

// A bare number under a rule is a total.
fn stands_apart(page: Page, index: Size) -> Bool {
  above = page.lines.get(index - 1) else return false
  above.is_blank() or (page.is_rule(above) and page.at(page.lines[index].span()).any(is_letter))
}
