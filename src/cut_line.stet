// A line in the body of the table, with its cells, and what those show of its keys and description.
// A key is a date or a reference to the left of the description.

import ./bitmap { Span }
import ./cells { Cell }
import ./grid { Grid }
import ./layout { Layout }
import ./page { Line, Page }
import ./wording { Wording }

pub data CutLine {
  page: read Page,
  grid: read Grid,
  layout: read Layout,
  line: Line,
  cells: [Cell],  // one for each column
}

pub fn CutLine.text(self) -> [u8] { @page.at(@line.span()) }

// Returns its words, with one space between them.
pub fn CutLine.words(self) -> Text { @page.text(@line.span()) }

pub fn CutLine.description(self) -> Span { @cells[@layout.description].text }

pub fn CutLine.has_figures(self) -> Bool { @cells.any(cell => cell.figure is not :absent) }

// Returns all of its words that aren't figures.
pub fn CutLine.label(self) -> Text {
  first = @cells.find_where(cell => not cell.text.is_empty()) else return ""
  if @cells[first + 1..].all(cell => cell.text.is_empty()) { return @page.text(@cells[first].text) }
  @page.joined_text(@cells.map(cell => cell.text))
}

// Returns nothing if the description is only the end of a longer label.
pub fn CutLine.own_description(self) -> Text {
  if @ends_longer_label(@description()) { "" } else { @page.text(@description()) }
}

// Whether a description is just the part of a label that reaches its column.
pub fn CutLine.ends_longer_label(self, description: Span) -> Bool {
  before = @words_before(description).last() else return false
  before.end + 1 == description.start and not @page.has_digit(before)
}

fn CutLine.words_before(self, description: Span) -> List<Span> {
  @page.words_of(Span { start: @line.start, end: description.start })
}

pub fn CutLine.starts_in_keys(self) -> Bool {
  @line.start - @line.origin < @grid.edges[@layout.description]
}

// Whether it has a description, with a key to the left of it.
pub fn CutLine.is_keyed(self) -> Bool {
  if not @starts_in_keys() { return false }
  begins_with_key(@page, @line, @description())
    or (@page.has_digit(@page.first_word(@line)) and @is_dated())
}

// The same, as far as can be told without cells, for a line that starts left of the description.
pub inline fn begins_with_key(page: Page, line: Line, description: Span) -> Bool {
  key = page.first_word(line)
  not description.is_empty()
    and page.has_digit(key)
    and (page.ink.is_after_gap(description.start) or wording.is_date(page.at(key)))
}

// What a line says, if it has a key.
pub fn keyed_wording(page: Page, line: Line, description: Span) -> Wording {
  if wording.of_description(page.at(line.span())) is :carried { return :carried }
  wording.of_description(page.at(description))
}

pub fn CutLine.keyed_wording(self) -> Wording { keyed_wording(@page, @line, @description()) }

// Whether it has a description, and begins with a date or has one under a title for it.
pub fn CutLine.is_dated(self) -> Bool {
  if @description().is_empty() or not @starts_in_keys() { return false }
  wording.is_date(@page.at(@page.first_word(@line))) or any column in 0..@layout.description {
    @layout.columns[column].title.says_date and wording.is_date_cell(@page.at(@cells[column].text))
  }
}

pub fn CutLine.has_date_and_reference(self) -> Bool {
  @words_before(@description()).count(key => @page.has_digit(key)) >= 2
}

// Whether it has a reference and a description, and leaves the table's date blank.
pub fn CutLine.has_only_reference(self) -> Bool {
  date = @cells[@layout.date_column else return false].text
  description = @description()
  date.is_empty() and not description.is_empty() and any column in 0..@layout.description {
    key = @cells[column].text

    // A section's name may run through both columns.
    not @layout.columns[column].holds_amounts
      and @page.has_digit(key)
      and (@page.ink.is_after_gap(description.start) or not @page.at(key).has(' '))
  }
}
