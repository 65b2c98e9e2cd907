// Gives each line of a page a shape, which is all that can be told about it from that page alone.

import ./bitmap { Span }
import ./carry
import ./columns { Cell, Grid }
import ./layout { Layout, footer_index }
import ./page { Line, Page, is_letter }
import ./titles
import ./wording { Wording }

pub type Shape =
  | blank
  | rule
  | heading
  | titles
  | note           // a footer or a page number
  | section        // above the titles, or marked as continued
  | entry          // with something to the left of its description
  | unkeyed_entry  // with nothing there
  | dated_text     // an entry whose amounts are missing, or are on a later line
  | bare_amounts
  | carried
  | total
  | page_total
  | garbled  // something under the amounts that can't be read, and nothing that can
  // The rest have nothing under the amounts, so each could be part of a wrapped description.
  | text
  | remark  // such as "End of report"
  | total_label
  | other_titles
  | stray_amount

pub data Row {
  shape: Shape,
  indent: Int = 0,       // of the line, from the first title
  text_offset: Int = 0,  // of its description, or else of the line, from the description's title
  first_cell: Size = 0,
}

// A page with a row for each line. Lines in the body of the table have cells too.
pub type Sheet {
  pub readonly page: Page,
  pub readonly rows: List<Row> = [],
  pub readonly has_titles_on_top: Bool = false,
  grid: Grid,
  cells: List<Cell> = [],
}

pub fn Sheet.read(source: [u8], layout: Layout) -> Sheet {
  page = Page.scan(source)
  titles_at = layout.find_titles(page)
  grid = layout.grid(page, titles_at)
  var sheet = Sheet { page, grid }
  sheet.rows.reserve(sheet.page.lines.size)
  sheet.cells.reserve(sheet.page.lines.size * layout.titles.size)
  for index in 0..sheet.page.lines.size { sheet.add_row(index, layout) }
  sheet.mark_carried_totals(layout)

  if titles_at is some(index) and sheet.has_only_heading_above(index, layout) {
    sheet.mark_lines_above_titles(index, layout)
  }

  sheet.mark_repeated_lines(layout)
  sheet
}

pub fn Sheet.cells_of(self, row: Row) -> [Cell] {
  @cells[row.first_cell..row.first_cell + @grid.edges.size]
}

fn Sheet.text_at(self, index: Size) -> [u8] { @page.at(@page.lines[index].span()) }

fn Sheet.add_row(edit self, index: Size, layout: Layout) {
  line = @page.lines[index]
  if line.is_blank() { return @rows.push(Row { shape: :blank }) }
  if @page.is_rule(line) { return @rows.push(Row { shape: :rule }) }
  if layout.is_titles(@page, line) { return @rows.push(Row { shape: :titles }) }

  first_cell = @cells.size
  @grid.cut(@page, line, layout.holds_amounts, layout.notation, edit @cells)
  cells = @cells[first_cell..]
  shape = if cells.all(cell => cell.figure is :absent) {
    @shape_without_figures(line, cells, layout)
  } else {
    @shape_with_figures(index, cells, layout)
  }

  title_start = line.origin + @grid.titles[layout.description].start
  description = cells[layout.description].text
  text_start = if shape is not :entry | :dated_text {
    line.start
  } else if description.is_empty() {
    title_start
  } else {
    description.start
  }

  indent = line.start - line.origin - @grid.titles[0].start
  @rows.push(Row { shape, indent, text_offset: text_start - title_start, first_cell })
}

fn Sheet.shape_with_figures(self, index: Size, cells: [Cell], layout: Layout) -> Shape {
  line = @page.lines[index]
  rule = @rule_above(index)
  is_under_sum_rule =
    rule is some(above) and above.start - above.origin >= @grid.titles[layout.description].end
  description = cells[layout.description].text
  is_keyed = @is_keyed(line, description, layout)
  words = if is_keyed {
    @keyed_wording(line, description)
  } else {
    wording.of_line(@text_at(index))
  }

  match words {
    :carried => return :carried
    :page_total => return :page_total
    :total | :grand_total => return :total
    :page_number if titles.figures(@page, line, layout.notation).is_empty() => return :note
    :page_number | :the_end | :ordinary => {}
  }

  if is_keyed {
    return if is_under_sum_rule and wording.of_line(@text_at(index)).is_total() {
      :total
    } else {
      :entry
    }
  }

  is_bare = cells.all(cell => cell.text.is_empty())
  if is_under_sum_rule or (is_bare and rule is not none) { return :total }
  if not cells.any(cell => cell.figure is :amount(_)) { return :garbled }
  if is_bare { return :bare_amounts }
  if @starts_in_keys(line, layout) { :entry } else { :unkeyed_entry }
}

fn Sheet.shape_without_figures(self, line: Line, cells: [Cell], layout: Layout) -> Shape {
  description = cells[layout.description].text
  if @is_keyed(line, description, layout) and is_date(@page.at(@page.first_word(line))) {
    return if @keyed_wording(line, description) is :carried { :note } else { :dated_text }
  }

  text = @page.at(line.span())
  if titles.figures(@page, line, layout.notation).any(figure => figure.end == line.end) {
    return :stray_amount
  }

  words = wording.of_line(text)
  has_digit = @page.has_digit(line.span())
  if words is :carried | :page_number | :the_end or not (has_digit or text.any(is_letter)) {
    return :remark
  }

  if wording.is_continuation(text) { return :section }
  if wording.is_total_label(text.cut_bytes("  ").0) { return :total_label }

  has_text_under_amounts = any column in 0..cells.size {
    layout.holds_amounts[column] and not cells[column].text.is_empty()
  }

  if has_text_under_amounts and not has_digit and text.contains("  ") {
    :other_titles
  } else {
    :text
  }
}

// Returns the line above, if it's a rule that doesn't underline the titles.
fn Sheet.rule_above(self, index: Size) -> Line? {
  if index == 0 or @rows[index - 1].shape is not :rule { return none }
  if index >= 2 and @rows[index - 2].shape is :titles { none } else { @page.lines[index - 1] }
}

fn Sheet.starts_in_keys(self, line: Line, layout: Layout) -> Bool {
  line.start - line.origin < @grid.edges[layout.description]
}

// Whether a line has a description, with a date or a reference to the left of it.
fn Sheet.is_keyed(self, line: Line, description: Span, layout: Layout) -> Bool {
  if description.is_empty() or not @starts_in_keys(line, layout) { return false }
  key = @page.first_word(line)
  @page.has_digit(key) and (@page.ink.is_after_gap(description.start) or is_date(@page.at(key)))
}

fn Sheet.keyed_wording(self, line: Line, description: Span) -> Wording {
  if wording.of_description(@page.at(line.span())) is :carried { return :carried }
  wording.of_description(@page.at(description))
}

// Whether a word's digits are grouped as in 3.1.94, 1994-01-03, 03JAN94 or 03/01.
pub fn is_date(word: [u8]) -> Bool {
  var groups = [0; 3], count = 0, follows_digit = false
  for byte in word {
    if byte.is_digit() {
      if not follows_digit { count += 1 }
      if count > groups.size { return false }
      groups[count - 1] += 1
    }

    if count == 0 { return false }
    follows_digit = byte.is_digit()
  }

  match groups {
    [1 | 2, 1 | 2, 2 | 4] | [4, 2, 2] => true
    [1 | 2, 2 | 4, 0] => word.any(byte => byte == '/' or is_letter(byte))
    else => false
  }
}

// Marks the lines with figures whose whole description says that they're carried totals.
fn Sheet.mark_carried_totals(edit self, layout: Layout) {
  for index in 0..@rows.size {
    if @says_only_carried(index, layout) and not @is_wrapped_entry(index, layout) {
      @rows[index].shape = :carried
    }
  }
}

fn Sheet.says_only_carried(self, index: Size, layout: Layout) -> Bool {
  if @rows[index].shape is :blank | :rule | :titles { return false }
  cells = @cells_of(@rows[index])
  if cells.all(cell => cell.figure is :absent) { return false }

  // This is only for speed. It rules out most entries by one word.
  own_cell = cells[layout.description].text
  if carry.has_other_words(@page.at(own_cell)) { return false }

  // A label may lie anywhere on its line.
  if carry.is_whole_line(@text_at(index)) { return true }

  // Words under the amounts are part of the description.
  var end = own_cell.end
  for column in layout.description + 1..cells.size {
    text = cells[column].text
    if layout.holds_amounts[column] and not text.is_empty() { end = text.end }
  }

  description = @page.trimmed(own_cell.start, end)
  carry.is_whole_description(@page.at(description))
    and (@is_keyed(@page.lines[index], own_cell, layout)
      or not @ends_longer_label(@page.lines[index], description))
}

// Whether a description is just the part of a label that reaches its column.
fn Sheet.ends_longer_label(self, line: Line, description: Span) -> Bool {
  before = @words_before(line, description).last() else return false
  before.end + 1 == description.start and not @page.has_digit(before)
}

// Whether a line has both a date and a reference, and more of its description is under it. Text
// under any other carried total could be a section's name, or belong to the page before.
fn Sheet.is_wrapped_entry(self, index: Size, layout: Layout) -> Bool {
  row = @rows[index]
  next = @rows.get(index + 1) else return false
  keys = @words_before(@page.lines[index], @cells_of(row)[layout.description].text)
  row.shape is :entry
    and keys.count(key => @page.has_digit(key)) >= 2
    and next.shape is :text
    and next.text_offset >= row.text_offset
}

fn Sheet.words_before(self, line: Line, description: Span) -> List<Span> {
  @page.words_of(Span { start: line.start, end: description.start })
}

// False if the page's first titles come after some entries, as when each section has its own.
fn Sheet.has_only_heading_above(self, titles_at: Size, layout: Layout) -> Bool {
  every index in 0..titles_at {
    @rows[index].shape is not :entry | :unkeyed_entry | :bare_amounts | :total | :page_total
      or layout.is_heading(@text_at(index))
      or wording.of_line(@text_at(index)) is :page_number
  }
}

fn Sheet.mark_lines_above_titles(edit self, titles_at: Size, layout: Layout) {
  @has_titles_on_top = true
  for index in 0..titles_at {
    if @rows[index].shape is :blank | :rule | :carried { continue }
    names_section = @rows[index].shape is :text | :section | :total_label
      and not layout.is_heading(@text_at(index))
      and layout.could_name_section(@page, @page.lines[index], @grid.titles)
    @rows[index].shape = if names_section { :section } else { :heading }
  }
}

// Marks the heading's lines that start the page or come just before titles, and the footer.
fn Sheet.mark_repeated_lines(edit self, layout: Layout) {
  var is_at_top = true
  for index in 0..@rows.size {
    if @rows[index].shape is :blank | :rule | :titles | :heading { continue }
    is_before_titles = @rows.get(index + 1)?.shape == :titles
    if (is_at_top or is_before_titles) and layout.is_heading(@text_at(index)) {
      @rows[index].shape = :heading
    } else {
      is_at_top = false
    }
  }

  if footer_index(@page, layout.notation) is some(index)
      and layout.is_footer(@text_at(index))
      and @rows[index].shape is not :rule | :titles | :heading {
    @rows[index].shape = :note
  }
}
