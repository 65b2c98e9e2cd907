// Gathers each entry's lines into one record, and writes the records as CSV.

import ./columns { Cell }
import ./layout { Layout }
import ./page { Page }
import ./report { Place }

pub type Records {
  section: List<u8> = [],  // as a CSV field
  fields: List<List<u8>>,  // of the last record, which later lines may add to
  is_open: Bool = false,
  pub readonly count: Int = 0,
}

pub fn Records.new(layout: Layout) -> Records {
  Records { fields: List.filled(layout.titles.size, List<u8>()) }
}

pub fn header(layout: Layout) -> List<u8> {
  var out = concat(["page,line,section"])
  for title in layout.titles {
    out.push(',')
    write_field(title.name, edit out)
  }

  out.push('\n')
  out
}

// Sets the section of the records that are started from now on.
pub fn Records.set_section(edit self, path: Str) {
  @section.clear()
  write_field(path, edit @section)
}

pub fn Records.start(edit self, place: Place, edit out: List<u8>) {
  @finish(edit out)
  out.extend_number(place.page, 10)
  out.push(',')
  out.extend_number(place.line, 10)
  out.push(',')
  out.extend(@section)
  @is_open = true
  @count += 1
}

// Adds a line to the last record. Text that lies under the amounts goes to the description.
pub fn Records.add_line(edit self, page: Page, cells: [Cell], layout: Layout) {
  for column, cell in cells {
    if not cell.text.is_empty() {
      edit field = @fields[if layout.holds_amounts[column] { layout.description } else { column }]
      if not field.is_empty() { field.push(' ') }
      page.write(cell.text, edit field)
    }

    if cell.figure is :amount(amount) {
      // Plain digits may be a code, which has to keep its leading zeros.
      if page.digits.first_clear(cell.printed.start, cell.printed.end) == cell.printed.end {
        page.write(cell.printed, edit @fields[column])
      } else {
        amount.write(edit @fields[column])
      }
    }
  }
}

// Ends the last record.
pub fn Records.finish(edit self, edit out: List<u8>) {
  if not @is_open { return }
  for edit field in @fields {
    out.push(',')
    write_field(field, edit out)
    field.clear()
  }

  out.push('\n')
  @is_open = false
}

// A page has no control characters, so a field can't have a line break.
const needs_quotes = ascii_set(",\"")

fn write_field(field: [u8], edit out: List<u8>) {
  if field.find_in(needs_quotes) is none { return out.extend(field) }
  out.push('"')
  for byte in field {
    if byte == '"' { out.push('"') }
    out.push(byte)
  }

  out.push('"')
}
