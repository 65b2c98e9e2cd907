// What all of a report's pages have in common: their columns, heading and footer.

import ./amount { Notation }
import ./bitmap { Span }
import ./cells
import ./footer { Footer }
import ./grid { Grid, Overhang, TitlePlaces, shows_columns }
import ./heading { Heading }
import ./page { Line, Page, is_letter }
import ./titles { Title, TitleLine }
import ./wording

// How many pages are looked at to see what each column holds.
pub const pages_to_survey = 100

pub type Layout {
  pub readonly notation: Notation,
  pub readonly titles: List<Title>,
  pub readonly holds_amounts: List<Bool> = [],
  pub readonly is_unsummed: List<Bool>,
  pub readonly holds_codes: List<Bool>,  // Each of these holds amounts too.
  pub readonly description: Size = 0,    // the column that has the most text
  pub readonly date_column: Size? = none,
  pub readonly title_line: TitleLine,
  overhang: Overhang = Overhang {},  // the description's
  pub readonly heading: Heading = Heading.empty(),
  pub readonly footer: Footer,
}

// The report has no titles with amounts under them.
pub data NoTable {}

pub fn Layout.survey(pages: [[u8]], notation: Notation) -> Layout {
  for first, source in pages {
    page = Page.scan(source)
    index = titles.find(page, notation) else continue
    found = titles.read(page, index)
    title_line = TitleLine.of(page, index)
    var layout = Layout {
      notation,
      titles: found,
      is_unsummed: found.map(_ => false),
      holds_codes: found.map(_ => false),
      title_line,
      footer: Footer.find(page, pages[first + 1..], title_line, notation),
    }

    surveyed = pages[first..].first_items(pages_to_survey)
    layout.find_overhang(surveyed)
    layout.classify_columns(surveyed)
    layout.heading = Heading.find(page, title_line, layout.description, notation)
    layout.keep_doubtful(layout.heading.doubtful_on_all(pages[first + 1..], title_line))
    return layout
  }

  fail NoTable {}
}

// No column has this title.
pub data UnknownTitle { title: Text }

// Whether each column has one of the titles that an option gives.
pub fn Layout.named_columns(self, names: [Text]) -> List<Bool> {
  for name in names {
    if not @titles.any(title => title.name.equals_no_case_ascii(name)) {
      fail UnknownTitle { title: name }
    }
  }

  @columns_titled(names)
}

fn Layout.columns_titled(self, names: [Text]) -> List<Bool> {
  @titles.map(title => names.any(name => title.name.equals_no_case_ascii(name)))
}

// An unknown title is left for the audit to refuse, since --roles allows one.
pub fn Layout.mark_unsummed(edit self, names: [Text]) { @is_unsummed = @columns_titled(names) }

pub fn Layout.keep_doubtful(edit self, take kept: List<Text>) { @heading.keep_doubtful(kept) }

pub fn Layout.mark_codes(edit self, take holds_codes: List<Bool>) { @holds_codes = holds_codes }

pub fn Layout.grid(self, page: Page, titles_at: Size?, edit last: TitlePlaces) -> Grid {
  Grid.of_page(page, @title_line, titles_at, @overhang, edit last)
}

// What a column's cells hold.
data Census {
  filled: Int = 0,
  numbers: Int = 0,
  with_points: Int = 0,
  letters: Int = 0,
  dates: Int = 0,
}

// Goes by the first of the pages with the most entries, since one with few may have its gutters
// inside the descriptions.
fn Layout.find_overhang(edit self, pages: [[u8]]) {
  var page = Page.scan(""), places = TitlePlaces.new(), fullest = pages[0], most = 0
  for source in pages {
    page.load(source)
    (_, entries) = @entries_on(page, edit places) else continue
    if entries.size > most { (fullest, most) = (source, entries.size) }
  }

  (grid, _) = @entries_on(Page.scan(fullest), edit places) else panic("that page has titles")
  column = wordiest(@census([fullest]))
  if column > 0 {
    @overhang = Overhang { column, size: grid.titles[column].start - grid.edges[column] }
  }
}

fn Layout.classify_columns(edit self, pages: [[u8]]) {
  census = @census(pages)
  @description = wordiest(census)
  @holds_amounts = List.filled_by(census.size, index => {
    column = census[index]

    // Whole numbers to the left of the description are references, and so is the first column.
    if index > @description { return 2 * column.numbers >= column.filled }
    0 < index < @description and 2 * column.with_points > column.filled
  })

  if not @holds_amounts.has(true) { fail NoTable {} }
  @date_column = @find_date_column(census)
}

// "YEAR TO DATE" is a title for amounts.
fn Layout.find_date_column(self, census: [Census]) -> Size? {
  of_text = List
    .filled_by(census.size, index => index)
    .filter(index => index != @description and not @holds_amounts[index])
  of_text.first_where(index => index < @description and @titles[index].says_date)
    else of_text.first_where(index => 2 * census[index].dates > census[index].filled)
}

fn wordiest(census: [Census]) -> Size {
  census.find_max_by(column => column.letters) else panic("there are titles")
}

// Returns a page's columns and the lines that show them, if it has titles.
fn Layout.entries_on(self, page: Page, edit places: TitlePlaces) -> (Grid, List<Line>)? {
  index = try @title_line.find_on(page)
  grid = @grid(page, index, edit places)
  entries = page.lines[index + 1..].filter(line => shows_columns(page, line, grid.titles[0]))
  (grid, entries)
}

fn Layout.census(self, pages: [[u8]]) -> List<Census> {
  var census = List.filled(@titles.size, Census {})
  var page = Page.scan(""), places = TitlePlaces.new()
  for source in pages {
    page.load(source)
    @count_cells(page, edit places, edit census)
  }

  census
}

fn Layout.count_cells(self, page: Page, edit places: TitlePlaces, edit census: [Census]) {
  (grid, entries) = @entries_on(page, edit places) else return
  var spans = List<Span>()
  for line in entries {
    spans.clear()
    cells.cut_unclassified(page, line, grid, @notation, edit spans)
    for column, span in spans {
      edit counts = census[column]
      text = page.at(span)
      if amount.read(text, @notation) is not none {
        counts.filled += 1
        counts.numbers += 1
        counts.with_points += Int(page.has_point(span))
      } else if not cells.stands_for_nothing(text) {
        counts.filled += 1
        counts.letters += text.count(is_letter)
        counts.dates += Int(wording.is_date_cell(text))
      }
    }
  }
}
