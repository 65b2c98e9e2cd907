// The messages for what's wrong with a line by itself, whatever the books say. A line's role
// chooses one function here, and each figure gets at most one message.

import ./cells { Cell }
import ./cut_line { CutLine }
import ./misplaced
import ./shapes { Shape }

pub spec fn garbled_count(cells: [Cell]) -> Int { cells.count(cell => cell.figure is :garbled) }

// Takes any line of an entry.
pub fn of_entry(cut: CutLine) -> List<Text> {
  claim result.size >= garbled_count(cut.cells)

  var found = List<Text>()
  add_garbled(cut, edit found)
  found
}

// Takes a total, carried or not. Its other figures are still checked.
pub fn of_total(cut: CutLine) -> List<Text> {
  claim result.size >= garbled_count(cut.cells)

  var found = List<Text>()
  for phrase in misplaced.beside_label(cut) {
    found.push("{cut.page.text(phrase)} isn't under a column of amounts")
  }

  add_unchecked(cut, edit found)
  add_garbled(cut, edit found)
  found
}

// Takes a line that couldn't be placed. It's quoted whole, unless it's a stray total whose figures
// can be named by their columns, which says more. Outside the table, the columns mean nothing.
pub fn of_unknown(cut: CutLine, shape: Shape, is_in_table: Bool) -> List<Text> {
  claim result.size >= 1

  var found = List<Text>()
  if shape is :stray_total and is_in_table { add_unchecked(cut, edit found) }
  if found.is_empty() { found.push("can't tell what this line is: {cut.words()}") }

  found
}

fn add_unchecked(cut: CutLine, edit found: List<Text>) {
  for each in misplaced.in_text_columns(cut) {
    (title, text) = (cut.layout.columns[each.column].title.name, cut.page.text(each.word))
    found.push("{title} can't be checked: {text} isn't under a column of amounts")
  }
}

fn add_garbled(cut: CutLine, edit found: List<Text>) {
  claim found.size == old found.size + garbled_count(cut.cells)

  for column, cell in cut.cells {
    if cell.figure is not :garbled { continue }
    title = cut.layout.columns[column].title.name
    found.push("{title} can't be read as an amount: {cut.page.text(cell.printed)}")
  }
}
