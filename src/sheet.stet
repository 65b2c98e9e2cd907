// Gives each line of a page a shape, which is all that can be told about it from that page alone.

import ./bitmap { Span }
import ./carry
import ./columns { Cell, Grid }
import ./cut_line { CutLine, begins_with_key, keyed_wording }
import ./layout { Layout, TitlePlaces }
import ./loose
import ./misplaced
import ./page { Line, Page, is_letter }
import ./wording { Wording }

pub type Shape =
  | blank
  | rule
  | heading
  | titles
  | note           // a footer or a page number
  | page_foot      // a note even under a description or above the titles, and ends no entry
  | section        // above the titles
  | entry          // with something to the left of its description
  | unkeyed_entry  // with nothing there
  | dated_text     // an entry whose amounts are missing, or are on a later line
  | bare_amounts
  | carried
  | total
  | page_total
  | garbled      // something under the amounts that can't be read, and nothing that can
  | stray_total  // a total whose figure isn't under the amounts
  // The rest have nothing under the amounts, so each could be part of a wrapped description.
  | text
  | remark        // such as "End of report"
  | continuation  // ends in "continued" or the like
  | total_label
  | other_titles
  | stray_amount

pub data Row {
  shape: Shape,
  indent: Int = 0,       // of the line, from the first title
  text_offset: Int = 0,  // of its description, or else of the line, from the description's title
  first_cell: Size = 0,
  has_loose_figure: Bool = false,  // and nothing under the amounts
  entry_offset: Int? = none,  // of its description, if it's text that could be an undated entry
}

// A page whose rows are read one at a time. Lines in the body of the table have cells too.
pub type Sheet {
  pub readonly page: Page = Page.scan(""),
  pub readonly grid: Grid = Grid { titles: [], edges: [] },
  pub readonly has_titles_on_top: Bool = false,
  pub readonly next: Size = 0,  // the line whose row comes next
  top: List<Row> = [],          // of the lines above the titles, which depend on each other
  title_places: TitlePlaces = TitlePlaces.new(),
  top_lines: List<List<u8>>? = none,  // those lines, unless their cells are needed
  top_cell_count: Size = 0,
  cells: List<Cell> = [],     // of those rows, and then of the latest
  is_at_top: Bool = true,     // there has been nothing so far but the heading above the titles
  footer: Size? = none,       // its first line
  page_number: Size? = none,  // the last line of text, if that's all that it says
  later_titles: Size = 0,     // the next line that repeats the titles, if that's after next
}

pub fn Sheet.new() -> Sheet { Sheet {} }

// Starts on another page, and uses the last one's memory again.
pub fn Sheet.load(edit self, source: [u8], layout: Layout) {
  @page.load(source)
  titles_at = layout.find_titles(@page)
  last_grid = replace(edit @grid, layout.grid(@page, titles_at, edit @title_places))
  @footer = layout.find_footer(@page)
  @page_number = find_page_number(@page)
  (@next, @is_at_top, @later_titles) = (0, true, 0)
  if titles_at != @top.size or @grid != last_grid or not @repeats_top() {
    @read_top(titles_at, layout)
  }
}

fn find_page_number(page: Page) -> Size? {
  last = try page.lines.find_last_where(line => not line.is_blank() and not page.is_rule(line))
  if wording.is_only_page_number(page.at(page.lines[last].span())) { last } else { none }
}

fn Sheet.read_top(edit self, titles_at: Size?, layout: Layout) {
  @top.clear()
  @cells.clear()
  for index in 0..(titles_at else 0) {
    row = @read_row(index, layout)
    @top.push(row)
  }

  @top_cell_count = @cells.size
  @has_titles_on_top = titles_at is not none and @has_only_heading_above(layout)
  if @has_titles_on_top { @mark_lines_above_titles(layout) }

  @top_lines = if @has_titles_on_top and @top.all(row => row.shape is not :carried) {
    @page.lines[..@top.size].map(line => copy @page.from_left_edge(line))
  } else {
    none
  }
}

// Whether the lines above the titles are the last page's, so that they have the same rows.
fn Sheet.repeats_top(self) -> Bool {
  lines = @top_lines else return false
  every index in 0..lines.size {
    wording.same_but_for_a_number(@page.from_left_edge(@page.lines[index]), lines[index])
  }
}

pub fn Sheet.has_rows(self) -> Bool { @next < @page.lines.size }

// Takes whether the line above is a rule that's straight under a total.
pub fn Sheet.next_row(edit self, layout: Layout, follows_total_rule: Bool) -> Row {
  require @has_rows()

  index = @next
  @next += 1
  @cells.truncate(@top_cell_count)

  // The rows above the titles were read without knowing which rules are under totals.
  is_read = index < @top.size and not (follows_total_rule and @top[index].shape is :total)
  var row = if is_read { @top[index] } else { @read_row(index, layout, follows_total_rule) }
  if row.shape is :titles { @is_at_top = false }
  if row.shape is :blank | :rule | :titles | :heading | :page_foot { return row }

  // The heading's lines may also start the page, or come just before titles.
  if (@is_at_top or @is_titles(index + 1, layout)) and layout.is_heading(@text_at(index)) {
    row.shape = :heading
  } else {
    @is_at_top = false
    if @footer is some(first) and index >= first { row.shape = :note }
  }

  row
}

// Returns where the lines from the next on stop being ones whose rows don't depend on their place
// on the page, provided that none is a rule.
pub fn Sheet.end_of_plain_lines(edit self, layout: Layout) -> Size {
  if @next < @top.size or (@is_at_top and layout.is_heading(@text_at(@next))) { return @next }
  if @rule_above(@next, layout) is not none { return @next }

  lines = @page.lines[@next..]
  if @later_titles <= @next {
    @later_titles =
      @next + (lines.find_where(line => layout.is_titles(@page, line)) else lines.size)
  }

  before_titles = @later_titles - Int(@later_titles < @page.lines.size)
  max(@next, min(before_titles, @footer else @page_number else before_titles))
}

// Passes over some entries.
pub fn Sheet.skip_to(edit self, index: Size) { (@next, @is_at_top) = (index, false) }

// Takes the latest row.
pub fn Sheet.cells_of(self, row: Row) -> [Cell] {
  @cells[row.first_cell..row.first_cell + @grid.edges.size]
}

// Takes the latest row too.
pub fn Sheet.cut_line(self, index: Size, row: Row, layout: Layout) -> CutLine {
  CutLine { page: @page, grid: @grid, layout, line: @page.lines[index], cells: @cells_of(row) }
}

fn Sheet.text_at(self, index: Size) -> [u8] { @page.at(@page.lines[index].span()) }

fn Sheet.is_titles(self, index: Int, layout: Layout) -> Bool {
  @page.lines.get(index) is some(line) and layout.is_titles(@page, line)
}

fn Sheet.read_row(edit self, index: Size, layout: Layout, follows_total_rule: Bool = false) -> Row {
  var row = @cut_row(index, layout, follows_total_rule)
  if row.shape is :blank | :rule | :titles | :page_foot | :carried { return row }
  cut = @cut_line(index, row, layout)
  if cut.has_figures() and says_only_carried(cut) and not @is_wrapped_entry(index, row, layout) {
    row.shape = :carried
  }

  row
}

// Adds a line's cells, and returns its row. That doesn't yet allow for the wordings in carry.stet.
fn Sheet.cut_row(edit self, index: Size, layout: Layout, follows_total_rule: Bool = false) -> Row {
  line = @page.lines[index]
  if line.is_blank() { return Row { shape: :blank } }
  if @page.is_rule(line) { return Row { shape: :rule } }
  if layout.is_titles(@page, line) { return Row { shape: :titles } }
  if index == @page_number or wording.is_page_turn(@text_at(index)) {
    return Row { shape: :page_foot }
  }

  first_cell = @cells.size
  @grid.cut(@page, line, layout.holds_amounts, layout.notation, edit @cells)
  cut = CutLine { page: @page, grid: @grid, layout, line, cells: @cells[first_cell..] }
  is_all_text = not cut.has_figures()
  shape = if is_all_text {
    shape_without_figures(cut)
  } else {
    // A rule that closes one total doesn't make another of the next entry.
    ignores_rule = follows_total_rule and has_two_texts(cut)
    shape_with_figures(cut, if ignores_rule { none } else { @rule_above(index, layout) })
  }

  title_start = line.origin + @grid.titles[layout.description].start
  description = cut.description()
  text_start = if shape is not :entry | :dated_text {
    line.start
  } else if description.is_empty() {
    title_start
  } else {
    description.start
  }

  indent = line.start - line.origin - @grid.titles[0].start
  has_loose_figure = is_all_text and loose.has_amounts(@page, line, layout.notation)
  could_be_entry = shape is :text | :remark | :continuation | :stray_amount
    and cut.has_only_reference()
    and not misplaced.could_be_total(cut)
  Row {
    shape,
    indent,
    text_offset: text_start - title_start,
    first_cell,
    has_loose_figure,
    entry_offset: if could_be_entry { description.start - title_start } else { none },
  }
}

// Whether a line has text in two columns, two or more spaces apart. A total's asterisks aren't
// text.
fn has_two_texts(cut: CutLine) -> Bool {
  texts = cut.cells
    .map(cell => cell.text)
    .filter(text => cut.page.has_digit(text) or cut.page.at(text).any(is_letter))
  any at in 1..texts.size { texts[at].start - texts[at - 1].end >= 2 }
}

fn shape_with_figures(cut: CutLine, rule: Line?) -> Shape {
  is_keyed = cut.is_keyed()
  match if is_keyed { cut.keyed_wording() } else { wording.of_line(cut.text()) } {
    :carried => return :carried
    :page_total => return :page_total
    :total | :grand_total => return :total
    :page_number if not loose.has_amounts(cut.page, cut.line, cut.layout.notation) => return :note
    :page_number | :the_end | :ordinary => {}
  }

  is_under_sum_rule = rule is some(above)
    and above.start - above.origin >= cut.grid.titles[cut.layout.description].end
  if is_keyed {
    return if is_under_sum_rule and wording.of_line(cut.text()).is_total() {
      :total
    } else {
      :entry
    }
  }

  is_bare = cut.cells.all(cell => cell.text.is_empty())
  if is_under_sum_rule or (is_bare and rule is not none) { return :total }
  if not cut.cells.any(cell => cell.figure is :amount(_)) { return :garbled }
  if is_bare {
    return if has_code_and_amount(cut) { :unkeyed_entry } else { :bare_amounts }
  }

  if cut.starts_in_keys() { :entry } else { :unkeyed_entry }
}

fn has_code_and_amount(cut: CutLine) -> Bool {
  var has_code = false, has_amount = false
  for column, cell in cut.cells {
    if cut.layout.holds_codes[column] and cell.is_code(cut.page) {
      has_code = true
    } else if cell.figure is :amount(_) {
      has_amount = true
    }
  }

  has_code and has_amount
}

fn shape_without_figures(cut: CutLine) -> Shape {
  CutLine { page, layout, line, cells, .. } = cut
  if misplaced.shape_of(cut) is some(shape) { return shape }
  if cut.is_dated() {
    return if is_blank_carried(cut) { :note } else { :dated_text }
  }

  first_phrase = page.at(page.first_phrase(line))
  is_total_label = wording.is_total_label(first_phrase)
  if loose.amounts(page, line, layout.notation).any(phrase => phrase.end == line.end)
      or (not is_total_label and misplaced.has_total_words(cut)) {
    return :stray_amount
  }

  text = cut.text()
  words = wording.of_line(text)
  has_digit = page.has_digit(line.span())
  if (words is :carried and not wording.names_account(text))
      or words is :page_number | :the_end
      or carry.is_whole_line(text)
      or not (has_digit or text.any(is_letter)) {
    return :remark
  }

  if wording.is_continuation(text) { return :continuation }
  if is_total_label { return :total_label }

  has_text_under_amounts = any column in 0..cells.size {
    layout.holds_amounts[column] and not cells[column].text.is_empty()
  }

  if has_text_under_amounts
      and not has_digit
      and text.contains("  ")
      and not first_phrase.has(':') {
    :other_titles
  } else {
    :text
  }
}

// Takes a dated line with no amounts. If it has a reference too, "Prior balance" may only be the
// start of its description.
fn is_blank_carried(cut: CutLine) -> Bool {
  cut.keyed_wording() is :carried
    or (carry.is_whole_description(cut.page.at(cut.description()))
      and not cut.has_date_and_reference())
}

// Returns the line above, if it's a rule that doesn't underline the titles.
fn Sheet.rule_above(self, index: Size, layout: Layout) -> Line? {
  above = try @page.lines.get(index - 1)
  if @page.is_rule(above) and not @is_titles(index - 2, layout) { above } else { none }
}

// Whether a line is an entry if it has figures, and there's no rule above it.
pub fn Sheet.is_worded_as_entry(self, line: Line, description: Span, layout: Layout) -> Bool {
  line.start - line.origin < @grid.edges[layout.description]
    and begins_with_key(@page, line, description)
    and keyed_wording(@page, line, description) is :ordinary
    and carry.has_other_words(@page.at(description))
}

// Whether a line's whole description says that it's a carried total.
fn says_only_carried(cut: CutLine) -> Bool {
  // This is only for speed. It rules out most entries by one word.
  own_cell = cut.description()
  if carry.has_other_words(cut.page.at(own_cell)) { return false }

  // A label may lie anywhere on its line.
  if carry.is_whole_line(cut.text()) { return true }

  // Words under the amounts are part of the description.
  var end = own_cell.end
  for column in cut.layout.description + 1..cut.cells.size {
    text = cut.cells[column].text
    if cut.layout.holds_amounts[column] and not text.is_empty() { end = text.end }
  }

  description = cut.page.trimmed(own_cell.start, end)
  carry.is_whole_description(cut.page.at(description))
    and (cut.is_keyed() or not cut.ends_longer_label(description))
}

// Whether a line has both a date and a reference, and more of its description is under it. Text
// under any other carried total could be a section's name, or belong to the page before.
fn Sheet.is_wrapped_entry(edit self, index: Size, row: Row, layout: Layout) -> Bool {
  if row.shape is not :entry or index + 1 == @page.lines.size { return false }
  next = @cut_row(index + 1, layout)
  @cut_line(index, row, layout).has_date_and_reference()
    and next.shape is :text | :continuation
    and next.text_offset >= row.text_offset
}

// False if the page's first titles come after some entries, as when each section has its own.
fn Sheet.has_only_heading_above(self, layout: Layout) -> Bool {
  every index in 0..@top.size {
    @top[index].shape is not :entry | :unkeyed_entry | :bare_amounts | :total | :page_total
      or layout.is_heading(@text_at(index))
      or wording.of_line(@text_at(index)) is :page_number
  }
}

fn Sheet.mark_lines_above_titles(edit self, layout: Layout) {
  for index in 0..@top.size {
    if @top[index].shape is :blank | :rule | :page_foot | :carried { continue }
    is_heading = layout.is_heading(@text_at(index))
    if @top[index].shape is :stray_total and not is_heading { continue }
    names_section = @top[index].shape is :text | :continuation | :total_label
      and not is_heading
      and layout.could_name_section(@page, @page.lines[index], @grid.titles)
    @top[index].shape = if names_section { :section } else { :heading }
  }
}
