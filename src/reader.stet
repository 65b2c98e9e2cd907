// Walks through a report's pages a line at a time, and gives each line its row and its role.

import ./cells { Cell }
import ./cut_line { CutLine }
import ./layout { Layout }
import ./roles { Context, Role, has_figures }
import ./shapes { Row, Shape }
import ./sheet { Sheet }
import ./top { Top }

pub type Reader {
  pub readonly sheet: Sheet = Sheet.new(),
  pub readonly top: Top = Top.new(),
  pub readonly context: Context = Context.new(),
  pub readonly next: Size = 0,  // the index of the line that comes next
  pub readonly cells: List<Cell> = [],  // of the latest line, if it's in the body of the table
  is_at_top: Bool = true,  // there has been nothing so far but the heading above the titles
  later_titles: Size = 0,  // the next line that repeats the titles, if that's after next
}

// How a line was read. follows_entry says whether it's straight under a line of an entry.
pub data Reading { index: Size, row: Row, role: Role, follows_entry: Bool }

// Whether no total was made an entry, and no line with figures was passed over.
pub spec fn Reading.is_sound(self) -> Bool {
  not (@row.shape is :carried | :total | :page_total and @role is :detail | :wrapped)
    and not (has_figures(@row.shape) and @role is :blank | :rule | :heading | :note | :section)
}

pub fn Reader.new() -> Reader { Reader {} }

// Takes what the pages before the next one have left.
pub fn Reader.resume(edit self, context: Context) { @context = context }

// Starts on another page, and uses the last one's memory again.
pub fn Reader.start_page(edit self, source: [u8], layout: Layout) {
  @sheet.load(source, layout)
  @top.load(@sheet, layout)
  @context.start_page(@top.is_heading)
  (@next, @is_at_top, @later_titles) = (0, true, 0)
}

pub fn Reader.has_lines(self) -> Bool { @next < @sheet.page.lines.size }

pub fn Reader.next_line(edit self, layout: Layout) -> Reading {
  require @has_lines()
  claim result.is_sound()

  index = @next
  @next += 1
  @cells.clear()
  row = if @shape_by_place(index, layout) is some(shape) {
    Row { shape }
  } else {
    @read_row(index, layout)
  }

  if row.shape is not :blank | :rule | :heading | :page_foot { @is_at_top = false }
  follows_entry = @context.follows_entry
  Reading { index, row, role: @context.next_role(row), follows_entry }
}

// Returns the latest line, which has to be in the body of the table.
pub fn Reader.cut_line(self, layout: Layout) -> CutLine {
  claim result.cells == @cells

  @sheet.with_cells(@next - 1, @cells, layout)
}

// Returns none for a line in the body of the table.
fn Reader.shape_by_place(self, index: Size, layout: Layout) -> Shape? {
  if @top.rows.get(index) is some(row) {
    if row.shape is :blank | :rule | :heading | :page_foot { return row.shape }
  } else if shapes.of_frame(@sheet, index, layout) is some(shape) {
    return shape
  }

  // The heading's lines may also start the page, or come just before later titles.
  may_be_heading = @is_at_top or @sheet.is_titles(index + 1, layout)
  if may_be_heading and layout.heading.has(@sheet.text_at(index)) { return :heading }
  if @sheet.foot.footer is some(first) and index >= first { :note } else { none }
}

fn Reader.read_row(edit self, index: Size, layout: Layout) -> Row {
  // The top was read without knowing which rules are under totals, so a total there may not be one.
  follows_total_rule = @context.follows_total_rule
  if @top.rows.get(index) is some(row) and not (follows_total_rule and row.shape is :total) {
    @cells.extend(@top.cells_of(index))
    return row
  }

  shapes.read_row(@sheet, index, layout, edit @cells, follows_total_rule)
}

// Returns where the lines from the next on stop being ones whose rows don't depend on their place
// on the page, provided that none is a rule.
pub fn Reader.end_of_plain_lines(edit self, layout: Layout) -> Size {
  if @next < @top.rows.size or (@is_at_top and layout.heading.has(@sheet.text_at(@next))) {
    return @next
  }

  if @sheet.rule_above(@next, layout) is not none { return @next }
  if @later_titles <= @next { @later_titles = @sheet.next_titles(@next, layout) }
  before_titles = @later_titles - Int(@later_titles < @sheet.page.lines.size)
  max(@next, min(before_titles, @sheet.foot.footer else @sheet.foot.page_number else before_titles))
}

// Passes over some entries that end before a line. It takes the text_offset of the last one's row,
// and the claims of next_role say why the other rows aren't needed.
pub fn Reader.skip_entries(edit self, end: Size, text_offset: Int) {
  (@next, @is_at_top) = (end, false)
  _ = @context.next_role(Row { shape: :entry, text_offset })
}
