// Fills in the fields that a report prints only on a group's first line.
//
// Fields are taken as they're written in the CSV, so a filled one is already quoted.

pub type Filler {
  is_named: List<Bool>,
  section: Text = "",
  // the section's latest record, filled in, or else empty fields
  pub readonly last: List<List<u8>>,
  garbled: List<Size> = [],  // columns of the next record
}

pub fn Filler.new(take is_named: List<Bool>) -> Filler {
  Filler { last: List.filled(is_named.size, List<u8>()), is_named }
}

// Takes the section of the next record.
pub fn Filler.enter(edit self, section: Str) {
  if section == @section { return }
  @section = section
  for edit field in @last { field.clear() }
}

// Takes a column where the next record prints an amount that can't be read.
pub fn Filler.note_garbled(edit self, column: Size) { @garbled.push(column) }

// Fills in the next record, which becomes the last.
pub fn Filler.add(edit self, fields: [[u8]]) {
  require fields.size == @last.size

  var is_new_group = false
  for column, field in fields {
    if @is_named[column] and (not field.is_empty() or @garbled.has(column)) { is_new_group = true }
    if is_new_group or not @is_named[column] {
      @last[column].clear()
      @last[column].extend(field)
    }
  }

  @garbled.clear()
}
