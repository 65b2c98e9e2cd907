// Counts what's in the cells of a table's entries, to tell what each column holds.

import ./amount { Notation }
import ./bitmap { Span }
import ./cells
import ./grid { Grid, Overhang, TitlePlaces, shows_columns }
import ./page { Line, Page, is_letter }
import ./titles { Title, TitleLine }
import ./wording

pub type Census {
  pub readonly overhang: Overhang,  // the description's
  pub readonly description: Size,
  tallies: List<Tally>,  // one for each column
}

data Tally {
  filled: Int = 0,
  numbers: Int = 0,
  with_points: Int = 0,
  letters: Int = 0,
  dates: Int = 0,
}

// Takes pages of the table, of which the first has its titles.
pub fn Census.new(pages: [[u8]], title_line: TitleLine, notation: Notation) -> Census {
  overhang = find_overhang(pages, title_line, notation)
  tallies = count(pages, title_line, overhang, notation)
  Census { overhang, description: wordiest(tallies), tallies }
}

pub fn Census.holds_amounts(self, column: Size) -> Bool {
  tally = @tallies[column]

  // Whole numbers to the left of the description are references, and so is the first column.
  if column > @description { return 2 * tally.numbers >= tally.filled }
  0 < column < @description and 2 * tally.with_points > tally.filled
}

// "YEAR TO DATE" is a title for amounts.
pub fn Census.date_column(self, titles: [Title]) -> Size? {
  of_text = List<Size>
    .filled_by(titles.size, column => column)
    .filter(column => column != @description and not @holds_amounts(column))
  of_text.first_where(column => column < @description and titles[column].says_date)
    else of_text.first_where(column => 2 * @tallies[column].dates > @tallies[column].filled)
}

// Goes by the first of the pages with the most entries, since one with few may have its gutters
// inside the descriptions.
fn find_overhang(pages: [[u8]], title_line: TitleLine, notation: Notation) -> Overhang {
  var page = Page.scan(""), places = TitlePlaces.new(), fullest = pages[0], most = 0
  for source in pages {
    page.load(source)
    (_, entries) = entries_on(page, title_line, Overhang {}, edit places) else continue
    if entries.size > most { (fullest, most) = (source, entries.size) }
  }

  (grid, _) = entries_on(Page.scan(fullest), title_line, Overhang {}, edit places)
    else panic("that page has titles")
  column = wordiest(count([fullest], title_line, Overhang {}, notation))
  if column == 0 { return Overhang {} }
  Overhang { column, size: grid.titles[column].start - grid.edges[column] }
}

fn wordiest(tallies: [Tally]) -> Size {
  tallies.find_max_by(tally => tally.letters) else panic("there are titles")
}

// Returns a page's columns and the lines that show them, if it has titles.
fn entries_on(
  page: Page,
  title_line: TitleLine,
  overhang: Overhang,
  edit places: TitlePlaces,
) -> (Grid, List<Line>)? {
  index = try title_line.find_on(page)
  grid = Grid.of_page(page, title_line, index, overhang, edit places)
  entries = page.lines[index + 1..].filter(line => shows_columns(page, line, grid.titles[0]))
  (grid, entries)
}

fn count(
  pages: [[u8]],
  title_line: TitleLine,
  overhang: Overhang,
  notation: Notation,
) -> List<Tally> {
  var tallies = List.filled(title_line.spans.size, Tally {})
  var page = Page.scan(""), places = TitlePlaces.new(), spans = List<Span>()
  for source in pages {
    page.load(source)
    (grid, entries) = entries_on(page, title_line, overhang, edit places) else continue
    for line in entries {
      spans.clear()
      cells.cut_unclassified(page, line, grid, notation, edit spans)
      for column, span in spans { tallies[column].add(page, span, notation) }
    }
  }

  tallies
}

fn Tally.add(edit self, page: Page, cell: Span, notation: Notation) {
  text = page.at(cell)
  if amount.read(text, notation) is not none {
    @filled += 1
    @numbers += 1
    @with_points += Int(page.has_point(cell))
  } else if not cells.stands_for_nothing(text) {
    @filled += 1
    @letters += text.count(is_letter)
    @dates += Int(wording.is_date_cell(text))
  }
}
