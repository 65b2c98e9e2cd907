// The lines above a page's first titles. They're read together, since they're the page's heading
// only if none of them is an entry or a total.

import ./cells { Cell }
import ./grid { Grid }
import ./heading
import ./layout { Layout }
import ./repeats
import ./shapes { Row }
import ./sheet { Sheet }
import ./wording

pub type Top {
  pub readonly rows: List<Row> = [],
  pub readonly is_heading: Bool = false,  // false too if the page has no titles
  cells: List<Cell> = [],
  cell_starts: List<Size> = [],  // for each row, and then the end
  original: Original? = none,    // unless it has figures that have to be read on each page
}

// What the rows were read from.
data Original { lines: List<List<u8>>, grid: Grid }

pub fn Top.new() -> Top { Top {} }

// Most pages have the last one's top, which needn't be read again.
pub fn Top.load(edit self, sheet: Sheet, layout: Layout) {
  if @is_repeated_on(sheet) { return }

  @read_rows(sheet, layout)
  @is_heading = sheet.titles_at is not none and @has_only_heading(sheet, layout)
  if @is_heading { @mark_heading(sheet, layout) }

  @original = if @is_heading and @rows.all(row => row.shape is not :carried) {
    lines = sheet.page.lines[..@rows.size].map(line => copy sheet.page.from_left_edge(line))
    Original { lines, grid: sheet.grid }
  } else {
    none
  }
}

pub fn Top.cells_of(self, index: Size) -> [Cell] {
  @cells[@cell_starts[index]..@cell_starts[index + 1]]
}

fn Top.is_repeated_on(self, sheet: Sheet) -> Bool {
  Original { lines, grid } = @original else return false
  sheet.titles_at == lines.size and sheet.grid == grid and every index, line in lines {
    repeats.is_renumbered_copy(sheet.page.from_left_edge(sheet.page.lines[index]), line)
  }
}

fn Top.read_rows(edit self, sheet: Sheet, layout: Layout) {
  @rows.clear()
  @cells.clear()
  @cell_starts.clear()
  @cell_starts.push(0)
  for index in 0..(sheet.titles_at else 0) {
    row = if shapes.of_frame(sheet, index, layout) is some(shape) {
      Row { shape }
    } else {
      shapes.read_row(sheet, index, layout, edit @cells)
    }

    @rows.push(row)
    @cell_starts.push(@cells.size)
  }
}

// False if the titles come after some entries, as when each section has its own.
fn Top.has_only_heading(self, sheet: Sheet, layout: Layout) -> Bool {
  every index, row in @rows {
    row.shape is not :entry | :unkeyed_entry | :bare_amounts | :total | :page_total
      or layout.heading.has(sheet.text_at(index))
      or wording.of_line(sheet.text_at(index)) is :page_number
  }
}

// A heading may also name a section, or bring a total forward.
fn Top.mark_heading(edit self, sheet: Sheet, layout: Layout) {
  for index, edit row in @rows {
    if row.shape is :blank | :rule | :page_foot | :carried { continue }
    is_on_every_page = layout.heading.has(sheet.text_at(index))
    if row.shape is :stray_total and not is_on_every_page { continue }
    line = sheet.page.lines[index]
    names_section = row.shape is :text | :continuation | :total_label
      and not is_on_every_page
      and heading.could_name_section(sheet.page, line, sheet.grid.titles, layout.description)
    row.shape = if names_section { :section } else { :heading }
  }
}
