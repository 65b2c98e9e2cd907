// Gathers each entry's lines into one record, and writes the records as CSV.

import ./amount { Amount }
import ./columns { Cell }
import ./layout { Layout }
import ./page { Page }

// A field for each column.
pub type Record = List<List<u8>>

// Where a record's page, line and section belong in the text.
data Start { at: Size, line: Int }

// A batch's records. Their pages, lines and sections aren't known until the earlier batches have
// been followed, so those are left out for now.
pub type Records {
  text: List<u8> = [],
  starts: List<Start> = [],
  last: Record?,      // if it isn't in the text, so that later lines may add to it
  last_at: Size = 0,  // where it begins if it is
}

// Some records in a row that have the same page and section. The section is a CSV field.
pub data Group { count: Size, page: Int, section: List<u8> }

// Takes the record that the batch before left unfinished.
pub fn Records.new(take last: Record?) -> Records { Records { last } }

pub fn header(layout: Layout) -> List<u8> {
  var out = concat(["page,line,section"])
  for title in layout.titles {
    out.push(',')
    write_field(title.name, edit out)
  }

  out.push('\n')
  out
}

pub fn Records.start(edit self, line: Int, layout: Layout) {
  @finish()
  @starts.push(Start { at: @text.size, line })
  @last = List.filled(layout.titles.size, List<u8>())
}

// Adds a line to the last record. Text that lies under the amounts goes to the description.
pub fn Records.add_line(edit self, page: Page, cells: [Cell], layout: Layout) {
  @reopen()
  edit fields = @last else panic("it was just reopened")
  for column, cell in cells {
    if not cell.text.is_empty() {
      edit field = fields[if layout.holds_amounts[column] { layout.description } else { column }]
      if not field.is_empty() { field.push(' ') }
      page.write(cell.text, edit field)
    }

    if cell.figure is :amount(amount) {
      write_amount(amount, page.at(cell.printed), edit fields[column])
    }
  }
}

// Plain digits may be a code, which has to keep its leading zeros.
pub fn write_amount(amount: Amount, printed: [u8], edit out: List<u8>) {
  if printed.all(byte => byte.is_digit()) { out.extend(printed) } else { amount.write(edit out) }
}

// Adds a record that's written all at once, as write_record would write it. If write returns none,
// nothing is added.
pub inline fn Records.add_whole(edit self, line: Int, write: fn(edit List<u8>) -> Size?) -> Size? {
  var at = @text.size
  result = write(edit @text)
  if result is none {
    @text.truncate(at)
    return none
  }

  if @last is not none { at = @finish_before(at) }
  @starts.push(Start { at, line })
  @last_at = at
  result
}

// Ends the last record, and puts it before the text from at on. Returns where that text now begins.
fn Records.finish_before(edit self, at: Size) -> Size {
  later = @text.split_off(at)
  @finish()
  @text.extend(later)
  @text.size - later.size
}

// Ends the last record.
pub fn Records.finish(edit self) {
  if @last.take() is some(record) { write_record(record, edit @text) }
}

// Takes the last record back out of the text, if it was written whole.
fn Records.reopen(edit self) {
  if @last is not none { return }
  @last = read_record(@text[@last_at..])
  @text.truncate(@last_at)
}

// Returns the last record, for the next batch to go on with.
pub fn Records.take_last(edit self) -> Record? {
  @reopen()
  @last.take()
}

// Returns the CSV, given the groups that the records are in and the number of the batch's first
// line.
pub fn Records.csv(self, groups: [Group], first_line: Int) -> List<u8> {
  var out = List<u8>(), copied = 0, index = 0
  for group in groups {
    for start in @starts[index..index + group.count] {
      out.extend(@text[copied..start.at])
      out.extend("{group.page},{first_line + start.line},")
      out.extend(group.section)
      copied = start.at
    }

    index += group.count
  }

  out.extend(@text[copied..])
  out
}

// Appends what follows a record's section.
pub fn write_record(record: Record, edit out: List<u8>) {
  for field in record {
    out.push(',')
    write_field(field, edit out)
  }

  out.push('\n')
}

// Undoes write_record.
fn read_record(text: [u8]) -> Record {
  var record = List<List<u8>>(), is_quoted = false, previous: u8 = 0
  for byte in text[..text.size - 1] {
    if byte == '"' { is_quoted = not is_quoted }
    if byte == ',' and not is_quoted {
      record.push([])
    } else if byte != '"' or (is_quoted and previous == '"') {
      record[record.size - 1].push(byte)
    }

    previous = byte
  }

  record
}

// A page has no control characters, so a field can't have a line break.
const needs_quotes = ascii_set(",\"")

pub fn write_field(field: [u8], edit out: List<u8>) {
  if field.find_in(needs_quotes) is none { return out.extend(field) }
  out.push('"')
  for byte in field {
    if byte == '"' { out.push('"') }
    out.push(byte)
  }

  out.push('"')
}

// Makes a field of the text from start on.
pub fn quote_from(start: Size, edit out: List<u8>) {
  if out[start..].find_in(needs_quotes) is none { return }
  field = out.split_off(start)
  write_field(field, edit out)
}
