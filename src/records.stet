// Gathers each entry's lines into one record, and writes the records as CSV.

import ./columns { Cell }
import ./layout { Layout }
import ./page { Page }

// A field for each column.
pub type Record = List<List<u8>>

// Where a record's page, line and section belong in the text.
data Start { at: Size, line: Int }

// A batch's records. Their pages, lines and sections aren't known until the earlier batches have
// been followed, so those are left out for now.
pub type Records {
  text: List<u8> = [],
  starts: List<Start> = [],
  last: Record?,  // if it isn't in the text yet, since later lines may add to it
}

// Some records in a row that have the same page and section. The section is a CSV field.
pub data Group { count: Size, page: Int, section: List<u8> }

// Takes the record that the batch before left unfinished.
pub fn Records.new(take last: Record?) -> Records { Records { last } }

pub fn header(layout: Layout) -> List<u8> {
  var out = concat(["page,line,section"])
  for title in layout.titles {
    out.push(',')
    write_field(title.name, edit out)
  }

  out.push('\n')
  out
}

pub fn Records.start(edit self, line: Int, layout: Layout) {
  @finish()
  @starts.push(Start { at: @text.size, line })
  @last = List.filled(layout.titles.size, List<u8>())
}

// Adds a line to the last record. Text that lies under the amounts goes to the description.
pub fn Records.add_line(edit self, page: Page, cells: [Cell], layout: Layout) {
  edit fields = @last else panic("a wrapped line has an entry above it")
  for column, cell in cells {
    if not cell.text.is_empty() {
      edit field = fields[if layout.holds_amounts[column] { layout.description } else { column }]
      if not field.is_empty() { field.push(' ') }
      page.write(cell.text, edit field)
    }

    if cell.figure is :amount(amount) {
      // Plain digits may be a code, which has to keep its leading zeros.
      if page.at(cell.printed).all(byte => byte.is_digit()) {
        page.write(cell.printed, edit fields[column])
      } else {
        amount.write(edit fields[column])
      }
    }
  }
}

// Ends the last record.
pub fn Records.finish(edit self) {
  if @last.take() is some(record) { write_record(record, edit @text) }
}

// Returns the last record if it's unfinished, for the next batch to go on with.
pub fn Records.take_last(edit self) -> Record? { @last.take() }

// Returns the CSV, given the groups that the records are in and the number of the batch's first
// line.
pub fn Records.csv(self, groups: [Group], first_line: Int) -> List<u8> {
  var out = List<u8>(), copied = 0, index = 0
  for group in groups {
    for start in @starts[index..index + group.count] {
      out.extend(@text[copied..start.at])
      out.extend("{group.page},{first_line + start.line},")
      out.extend(group.section)
      copied = start.at
    }

    index += group.count
  }

  out.extend(@text[copied..])
  out
}

// Appends what follows a record's section.
pub fn write_record(record: Record, edit out: List<u8>) {
  for field in record {
    out.push(',')
    write_field(field, edit out)
  }

  out.push('\n')
}

// A page has no control characters, so a field can't have a line break.
const needs_quotes = ascii_set(",\"")

pub fn write_field(field: [u8], edit out: List<u8>) {
  if field.find_in(needs_quotes) is none { return out.extend(field) }
  out.push('"')
  for byte in field {
    if byte == '"' { out.push('"') }
    out.push(byte)
  }

  out.push('"')
}
