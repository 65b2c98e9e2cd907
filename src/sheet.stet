// Gives each line of a page a shape, which is all that can be told about it from that page alone.

import ./columns { Cell, Grid }
import ./cut_line { CutLine }
import ./layout { Layout, TitlePlaces }
import ./page { Line, Page }
import ./shapes { Row }
import ./wording

// A page whose rows are read one at a time. Lines in the body of the table have cells too.
pub type Sheet {
  pub readonly page: Page = Page.scan(""),
  pub readonly grid: Grid = Grid { titles: [], edges: [] },
  pub readonly has_titles_on_top: Bool = false,
  pub readonly next: Size = 0,  // the line whose row comes next
  top: List<Row> = [],          // of the lines above the titles, which depend on each other
  title_places: TitlePlaces = TitlePlaces.new(),
  top_lines: List<List<u8>>? = none,  // those lines, unless their cells are needed
  top_cell_count: Size = 0,
  cells: List<Cell> = [],  // of those rows, and then of the latest
  is_at_top: Bool = true,  // there has been nothing so far but the heading above the titles
  footer: Size? = none,  // its first line
  pub readonly page_number: Size? = none,  // the last line of text, if that's all that it says
  later_titles: Size = 0,  // the next line that repeats the titles, if that's after next
}

pub fn Sheet.new() -> Sheet { Sheet {} }

// Starts on another page, and uses the last one's memory again.
pub fn Sheet.load(edit self, source: [u8], layout: Layout) {
  @page.load(source)
  titles_at = layout.find_titles(@page)
  last_grid = replace(edit @grid, layout.grid(@page, titles_at, edit @title_places))
  @footer = layout.find_footer(@page)
  @page_number = find_page_number(@page)
  (@next, @is_at_top, @later_titles) = (0, true, 0)
  if titles_at != @top.size or @grid != last_grid or not @repeats_top() {
    @read_top(titles_at, layout)
  }
}

fn find_page_number(page: Page) -> Size? {
  last = try page.lines.find_last_where(line => not line.is_blank() and not page.is_rule(line))
  if wording.is_only_page_number(page.at(page.lines[last].span())) { last } else { none }
}

fn Sheet.read_top(edit self, titles_at: Size?, layout: Layout) {
  @top.clear()
  @cells.clear()
  for index in 0..(titles_at else 0) {
    row = @read_row(index, layout)
    @top.push(row)
  }

  @top_cell_count = @cells.size
  @has_titles_on_top = titles_at is not none and @has_only_heading_above(layout)
  if @has_titles_on_top { @mark_lines_above_titles(layout) }

  @top_lines = if @has_titles_on_top and @top.all(row => row.shape is not :carried) {
    @page.lines[..@top.size].map(line => copy @page.from_left_edge(line))
  } else {
    none
  }
}

// Whether the lines above the titles are the last page's, so that they have the same rows.
fn Sheet.repeats_top(self) -> Bool {
  lines = @top_lines else return false
  every index in 0..lines.size {
    wording.same_but_for_a_number(@page.from_left_edge(@page.lines[index]), lines[index])
  }
}

pub fn Sheet.has_rows(self) -> Bool { @next < @page.lines.size }

// Takes whether the line above is a rule that's straight under a total.
pub fn Sheet.next_row(edit self, layout: Layout, follows_total_rule: Bool) -> Row {
  require @has_rows()

  index = @next
  @next += 1
  @cells.truncate(@top_cell_count)

  // The rows above the titles were read without knowing which rules are under totals.
  is_read = index < @top.size and not (follows_total_rule and @top[index].shape is :total)
  var row = if is_read { @top[index] } else { @read_row(index, layout, follows_total_rule) }
  if row.shape is :titles { @is_at_top = false }
  if row.shape is :blank | :rule | :titles | :heading | :page_foot { return row }

  // The heading's lines may also start the page, or come just before titles.
  if (@is_at_top or @is_titles(index + 1, layout)) and layout.is_heading(@text_at(index)) {
    row.shape = :heading
  } else {
    @is_at_top = false
    if @footer is some(first) and index >= first { row.shape = :note }
  }

  row
}

// Returns where the lines from the next on stop being ones whose rows don't depend on their place
// on the page, provided that none is a rule.
pub fn Sheet.end_of_plain_lines(edit self, layout: Layout) -> Size {
  if @next < @top.size or (@is_at_top and layout.is_heading(@text_at(@next))) { return @next }
  if @rule_above(@next, layout) is not none { return @next }

  lines = @page.lines[@next..]
  if @later_titles <= @next {
    @later_titles =
      @next + (lines.find_where(line => layout.is_titles(@page, line)) else lines.size)
  }

  before_titles = @later_titles - Int(@later_titles < @page.lines.size)
  max(@next, min(before_titles, @footer else @page_number else before_titles))
}

// Passes over some entries.
pub fn Sheet.skip_to(edit self, index: Size) { (@next, @is_at_top) = (index, false) }

// Takes the latest row.
pub fn Sheet.cells_of(self, row: Row) -> [Cell] {
  @cells[row.first_cell..row.first_cell + @grid.edges.size]
}

// Takes the latest row too.
pub fn Sheet.cut_line(self, index: Size, row: Row, layout: Layout) -> CutLine {
  @with_cells(index, @cells_of(row), layout)
}

// Appends one cell for each column.
pub fn Sheet.cut(self, index: Size, layout: Layout, edit cells: List<Cell>) {
  @grid.cut(@page, @page.lines[index], layout.holds_amounts, layout.notation, edit cells)
}

pub fn Sheet.with_cells(self, index: Size, cells: [Cell], layout: Layout) -> CutLine {
  CutLine { page: @page, grid: @grid, layout, line: @page.lines[index], cells }
}

fn Sheet.read_row(edit self, index: Size, layout: Layout, follows_total_rule: Bool = false) -> Row {
  var cells = replace(edit @cells, [])
  row = shapes.read_row(self, index, layout, follows_total_rule, edit cells)
  @cells = cells
  row
}

pub fn Sheet.text_at(self, index: Size) -> [u8] { @page.at(@page.lines[index].span()) }

fn Sheet.is_titles(self, index: Int, layout: Layout) -> Bool {
  @page.lines.get(index) is some(line) and layout.is_titles(@page, line)
}

// Returns the line above, if it's a rule that doesn't underline the titles.
pub fn Sheet.rule_above(self, index: Size, layout: Layout) -> Line? {
  above = try @page.lines.get(index - 1)
  if @page.is_rule(above) and not @is_titles(index - 2, layout) { above } else { none }
}

// False if the page's first titles come after some entries, as when each section has its own.
fn Sheet.has_only_heading_above(self, layout: Layout) -> Bool {
  every index in 0..@top.size {
    @top[index].shape is not :entry | :unkeyed_entry | :bare_amounts | :total | :page_total
      or layout.is_heading(@text_at(index))
      or wording.of_line(@text_at(index)) is :page_number
  }
}

fn Sheet.mark_lines_above_titles(edit self, layout: Layout) {
  for index in 0..@top.size {
    if @top[index].shape is :blank | :rule | :page_foot | :carried { continue }
    is_heading = layout.is_heading(@text_at(index))
    if @top[index].shape is :stray_total and not is_heading { continue }
    names_section = @top[index].shape is :text | :continuation | :total_label
      and not is_heading
      and layout.could_name_section(@page, @page.lines[index], @grid.titles)
    @top[index].shape = if names_section { :section } else { :heading }
  }
}
