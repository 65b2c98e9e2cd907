// One page, with the places of its columns, its titles and its foot.

import ./cells { Cell }
import ./cut_line { CutLine }
import ./footer { Foot }
import ./grid { Grid, TitlePlaces }
import ./layout { Layout }
import ./page { Line, Page }

pub type Sheet {
  pub readonly page: Page = Page.scan(""),
  pub readonly grid: Grid = Grid { titles: [], edges: [] },
  pub readonly titles_at: Size? = none,  // the first line that has them
  pub readonly foot: Foot = Foot {},
  title_places: TitlePlaces = TitlePlaces.new(),
}

pub fn Sheet.new() -> Sheet { Sheet {} }

// Makes this another page, and uses its memory again.
pub fn Sheet.load(edit self, source: [u8], layout: Layout) {
  @page.load(source)
  @titles_at = layout.title_line.find_on(@page)
  @grid = Grid.of_page(@page, layout.title_line, @titles_at, layout.overhang, edit @title_places)
  @foot = layout.footer.foot_of(@page)
}

// Appends one cell for each column.
pub fn Sheet.cut(self, index: Size, layout: Layout, edit found: List<Cell>) {
  cells.cut(@page, @page.lines[index], @grid, layout.columns, layout.notation, edit found)
}

pub fn Sheet.with_cells(self, index: Size, cells: [Cell], layout: Layout) -> CutLine {
  CutLine { page: @page, grid: @grid, layout, line: @page.lines[index], cells }
}

pub fn Sheet.text_at(self, index: Size) -> [u8] { @page.at(@page.lines[index].span()) }

pub fn Sheet.is_titles(self, index: Int, layout: Layout) -> Bool {
  @page.lines.get(index) is some(line) and layout.title_line.matches(@page, line)
}

// Returns the first line from start on that has the titles, or else the page's end.
pub fn Sheet.next_titles(self, start: Size, layout: Layout) -> Size {
  lines = @page.lines[start..]
  start + (lines.find_where(line => layout.title_line.matches(@page, line)) else lines.size)
}

// Returns the line above, if it's a rule that doesn't underline the titles.
pub fn Sheet.rule_above(self, index: Size, layout: Layout) -> Line? {
  above = try @page.lines.get(index - 1)
  if @page.is_rule(above) and not @is_titles(index - 2, layout) { above } else { none }
}
