// Gives a line its shape, which is all that can be told from it and the lines next to it.

import ./bitmap { Span }
import ./carry
import ./cells { Cell }
import ./cut_line { CutLine, begins_with_key, keyed_wording }
import ./layout { Layout }
import ./loose
import ./misplaced
import ./page { Line, is_letter }
import ./sheet { Sheet }
import ./wording

pub type Shape =
  | blank
  | rule
  | heading
  | titles
  | note           // a footer or a page number
  | page_foot      // a note even under a description or above the titles, and ends no entry
  | section        // above the titles
  | entry          // with something to the left of its description
  | unkeyed_entry  // with nothing there
  | dated_text     // an entry whose amounts are missing, or are on a later line
  | bare_amounts
  | carried
  | total
  | page_total
  | garbled      // something under the amounts that can't be read, and nothing that can
  | stray_total  // a total whose figure isn't under the amounts
  // The rest have nothing under the amounts, so each could be part of a wrapped description.
  | text
  | remark        // such as "End of report"
  | continuation  // ends in "continued" or the like
  | total_label
  | other_titles
  | stray_amount

pub data Row {
  shape: Shape,
  indent: Int = 0,  // of the line, from the first title
  text_offset: Int = 0,  // of its description, or else of the line, from the description's title
  has_loose_amount: Bool = false,  // and nothing under the amounts
  entry_offset: Int? = none,  // of its description, if it's text that could be an undated entry
}

// Returns none for a line in the body of the table, whose shape depends on its cells.
pub fn of_frame(sheet: Sheet, index: Size, layout: Layout) -> Shape? {
  line = sheet.page.lines[index]
  if line.is_blank() { return :blank }
  if sheet.page.is_rule(line) { return :rule }
  if layout.title_line.matches(sheet.page, line) { return :titles }
  if index == sheet.foot.page_number or wording.is_page_turn(sheet.text_at(index)) {
    return :page_foot
  }

  none
}

// Appends the cells of a line in the body, and returns its row. follows_total_rule says that the
// line above is a rule that's straight under a total.
pub fn read_row(
  sheet: Sheet,
  index: Size,
  layout: Layout,
  edit cells: List<Cell>,
  follows_total_rule: Bool = false,
) -> Row {
  first_cell = cells.size
  sheet.cut(index, layout, edit cells)
  cut = sheet.with_cells(index, cells[first_cell..], layout)
  if not cut.has_figures() { return text_row(cut) }

  // A rule that closes one total doesn't make another of the next entry.
  rule = if follows_total_rule and has_two_texts(cut) {
    none
  } else {
    sheet.rule_above(index, layout)
  }

  usual = shape_with_figures(cut, rule)
  is_carried = usual is not :carried
    and says_only_carried(cut)
    and not (usual is :entry and is_wrapped_entry(cut, sheet, index))
  placed_row(if is_carried { :carried } else { usual }, cut)
}

// Returns a row that has just a shape and a place.
inline fn placed_row(shape: Shape, cut: CutLine) -> Row {
  left_edge = cut.line.origin
  Row {
    shape,
    indent: cut.line.start - left_edge - cut.grid.titles[0].start,
    text_offset: if shape is :entry | :dated_text {
      description_offset(cut)
    } else {
      cut.line.start - left_edge - cut.grid.titles[cut.layout.description].start
    },
  }
}

fn description_offset(cut: CutLine) -> Int {
  if cut.description().is_empty() { return 0 }
  cut.description().start - cut.line.origin - cut.grid.titles[cut.layout.description].start
}

// Takes a line with nothing under the amounts.
fn text_row(cut: CutLine) -> Row {
  shape = shape_without_figures(cut)
  could_be_entry = shape is :text | :remark | :continuation | :stray_amount
    and cut.has_only_reference()
    and not misplaced.could_be_total(cut)
  Row {
    ..placed_row(shape, cut),
    has_loose_amount: loose.has_amounts(cut.page, cut.line, cut.layout.notation),
    entry_offset: if could_be_entry { description_offset(cut) } else { none },
  }
}

// Whether a line has text in two columns, two or more spaces apart. A total's asterisks aren't
// text.
fn has_two_texts(cut: CutLine) -> Bool {
  texts = cut.cells
    .map(cell => cell.text)
    .filter(text => cut.page.has_digit(text) or cut.page.at(text).any(is_letter))
  any at in 1..texts.size { texts[at].start - texts[at - 1].end >= 2 }
}

// Goes by its keys, its usual words and any rule above it.
fn shape_with_figures(cut: CutLine, rule: Line?) -> Shape {
  is_keyed = cut.is_keyed()
  match if is_keyed { cut.keyed_wording() } else { wording.of_line(cut.text()) } {
    :carried => return :carried
    :page_total => return :page_total
    :total | :grand_total => return :total
    :page_number if not loose.has_amounts(cut.page, cut.line, cut.layout.notation) => return :note
    :page_number | :the_end | :ordinary => {}
  }

  is_under_sum_rule = rule is some(above)
    and above.start - above.origin >= cut.grid.titles[cut.layout.description].end
  if is_keyed {
    return if is_under_sum_rule and wording.of_line(cut.text()).is_total() {
      :total
    } else {
      :entry
    }
  }

  is_bare = cut.cells.all(cell => cell.text.is_empty())
  if is_under_sum_rule or (is_bare and rule is not none) { return :total }
  if not cut.cells.any(cell => cell.figure is :amount(_)) { return :garbled }
  if is_bare {
    return if has_code_and_amount(cut) { :unkeyed_entry } else { :bare_amounts }
  }

  if cut.starts_in_keys() { :entry } else { :unkeyed_entry }
}

fn has_code_and_amount(cut: CutLine) -> Bool {
  var has_code = false, has_amount = false
  for column, cell in cut.cells {
    if cut.layout.columns[column].holds_codes and cell.is_code(cut.page) {
      has_code = true
    } else if cell.figure is :amount(_) {
      has_amount = true
    }
  }

  has_code and has_amount
}

// Whether a line's whole description is one of the wordings in carry.stet.
fn says_only_carried(cut: CutLine) -> Bool {
  // This is only for speed. It rules out most entries by one word.
  own_cell = cut.description()
  if carry.has_other_words(cut.page.at(own_cell)) { return false }

  // A label may lie anywhere on its line.
  if carry.is_whole_line(cut.text()) { return true }

  // Words under the amounts are part of the description.
  var end = own_cell.end
  for column in cut.layout.description + 1..cut.cells.size {
    text = cut.cells[column].text
    if cut.layout.columns[column].holds_amounts and not text.is_empty() { end = text.end }
  }

  description = cut.page.trimmed(own_cell.start, end)
  carry.is_whole_description(cut.page.at(description))
    and (cut.is_keyed() or not cut.ends_longer_label(description))
}

// Whether a line has both a date and a reference, and more of its description is under it. Text
// under any other carried total could be a section's name, or belong to the page before.
fn is_wrapped_entry(cut: CutLine, sheet: Sheet, index: Size) -> Bool {
  below = index + 1
  if below == sheet.page.lines.size or not cut.has_date_and_reference() { return false }
  if of_frame(sheet, below, cut.layout) is not none { return false }

  var cells = List<Cell>()
  sheet.cut(below, cut.layout, edit cells)
  next = sheet.with_cells(below, cells, cut.layout)
  if next.has_figures() { return false }
  row = text_row(next)
  row.shape is :text | :continuation and row.text_offset >= description_offset(cut)
}

fn shape_without_figures(cut: CutLine) -> Shape {
  CutLine { page, layout, line, cells, .. } = cut
  if misplaced.shape_of(cut) is some(shape) { return shape }
  if cut.is_dated() {
    return if is_blank_carried(cut) { :note } else { :dated_text }
  }

  first_phrase = page.at(page.first_phrase(line))
  is_total_label = wording.is_total_label(first_phrase)
  if loose.amounts(page, line, layout.notation).any(phrase => phrase.end == line.end)
      or (not is_total_label and misplaced.has_total_words(cut)) {
    return :stray_amount
  }

  text = cut.text()
  words = wording.of_line(text)
  has_digit = page.has_digit(line.span())
  if (words is :carried and not wording.names_account(text))
      or words is :page_number | :the_end
      or carry.is_whole_line(text)
      or not (has_digit or text.any(is_letter)) {
    return :remark
  }

  if wording.is_continuation(text) { return :continuation }
  if is_total_label { return :total_label }

  has_text_under_amounts = any column in 0..cells.size {
    layout.columns[column].holds_amounts and not cells[column].text.is_empty()
  }

  if has_text_under_amounts
      and not has_digit
      and text.contains("  ")
      and not first_phrase.has(':') {
    :other_titles
  } else {
    :text
  }
}

// Takes a dated line with no amounts. If it has a reference too, "Prior balance" may only be the
// start of its description.
fn is_blank_carried(cut: CutLine) -> Bool {
  cut.keyed_wording() is :carried
    or (carry.is_whole_description(cut.page.at(cut.description()))
      and not cut.has_date_and_reference())
}

// Whether a line is an entry if it has figures, and there's no rule above it. The shortcut in
// ordinary.stet asks this, since it has no cells.
pub fn is_worded_as_entry(sheet: Sheet, line: Line, description: Span, layout: Layout) -> Bool {
  line.start - line.origin < sheet.grid.edges[layout.description]
    and begins_with_key(sheet.page, line, description)
    and keyed_wording(sheet.page, line, description) is :ordinary
    and carry.has_other_words(sheet.page.at(description))
}
