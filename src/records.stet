// Gathers each entry's lines into one record, and writes the records as CSV.

import ./amount { Amount, is_plain, spells }
import ./cells { Cell }
import ./fill { Filler }
import ./layout { Layout }
import ./page { Page }

// A field for each column.
pub type Record = List<List<u8>>

// Where a record's page, line and section belong in the text.
pub data Start { at: Size, line: Int }

// A record prints something in a column of amounts that its field leaves out: a dash, a word, or an
// amount that can't be read. Records are counted from 1, and 0 is one that the batch before left
// unfinished.
pub data Omission { record: Size, column: Size }

// A batch's records. Their pages, lines and sections aren't known until the earlier batches have
// been followed, so those are left out for now.
pub type Records {
  text: List<u8> = [],
  starts: List<Start> = [],
  last: Record?,                   // if it isn't in the text, so that later lines may add to it
  last_at: Size = 0,               // where it begins if it is
  omissions: List<Omission> = [],  // in the records' order
}

pub spec fn Records.count(self) -> Int { @starts.size }

// Some records in a row that have the same page and section.
pub data Group { count: Size, page: Int, section: Text }

// Takes the record that the batch before left unfinished, and the size of this batch's pages.
pub fn Records.new(take last: Record?, printed_size: Size) -> Records {
  var records = Records { last }
  records.text.reserve(printed_size * 3 / 4)
  records.starts.reserve(printed_size / 100)
  records
}

pub fn header(layout: Layout) -> List<u8> {
  var out = concat(["page,line,section"])
  for column in layout.columns {
    out.push(',')
    write_field(column.title.name, edit out)
  }

  out.push('\n')
  out
}

pub fn Records.start(edit self, line: Int, layout: Layout) {
  @finish()
  @starts.push(Start { at: @text.size, line })
  @last = List.filled(layout.columns.size, List<u8>())
}

// Adds a line to the last record. Text that lies under the amounts goes to the description.
pub fn Records.add_line(edit self, page: Page, cells: [Cell], layout: Layout) {
  @reopen()
  edit fields = @last else panic("it was just reopened")
  for column, cell in cells {
    if not cell.text.is_empty() {
      edit field =
        fields[if layout.columns[column].holds_amounts { layout.description } else { column }]
      if not field.is_empty() { field.push(' ') }
      page.write(cell.text, edit field)
    }

    if cell.figure is :amount(amount) {
      write_amount(amount, page.at(cell.printed), edit fields[column])
    } else if not cell.printed.is_empty() {
      @omissions.push(Omission { record: @starts.size, column })
    }
  }
}

// Plain digits may be a code, which has to keep its leading zeros.
pub fn write_amount(amount: Amount, printed: [u8], edit out: List<u8>) {
  claim (old out).is_prefix_of(out) and is_plain(out[old out.size..])
  claim if spells(printed, '.', amount) or spells(printed, ',', amount) {
    spells(out[old out.size..], '.', amount)
  }

  if printed.all(byte => byte.is_digit()) { out.extend(printed) } else { amount.write(edit out) }
}

// Adds records that have been written as write_record would. Their starts are counted from the
// beginning of that text, and from first_line. Their omissions count the first of them as 1.
pub fn Records.add_whole(
  edit self,
  text: [u8],
  starts: [Start],
  omissions: [Omission],
  first_line: Int,
) {
  claim @count() == (old self).count() + starts.size

  @finish()
  for own in omissions {
    @omissions.push(Omission { ..own, record: @starts.size + own.record })
  }

  offset = @text.size
  @text.extend(text)
  for start in starts {
    @starts.push(Start { at: offset + start.at, line: first_line + start.line })
  }

  @last_at = offset + starts[starts.size - 1].at
}

// Ends the last record.
pub fn Records.finish(edit self) {
  if @last.take() is some(record) { write_record(record, edit @text) }
}

// Takes the last record back out of the text, if it was written whole.
fn Records.reopen(edit self) {
  if @last is not none { return }
  @last = read_record(@text[@last_at..])
  @text.truncate(@last_at)
}

// Returns the last record, for the next batch to go on with.
pub fn Records.take_last(edit self) -> Record? {
  @reopen()
  @last.take()
}

// Returns the same records with their fields filled in. One that a batch leaves unfinished is
// filled by the batch that ends it, since its later lines may print any field.
pub fn Records.filled(self, groups: [Group], edit filler: Filler) -> Records {
  // The records that the groups count are all there, with the same lines in the same order.
  claim result.starts.size == groups.sum(group => group.count)
  claim result.starts.size <= @starts.size
    and every at, start in result.starts { start.line == @starts[at].line }

  var filled = Records { last: none }, fields = List<[u8]>(), number: Size = 0
  filled.text.reserve(2 * @text.size)
  @write_filled(number, edit filler, edit fields, edit filled.text)
  for group in groups {
    for start in @starts[number..number + group.count] {
      number += 1
      filled.starts.push(Start { ..start, at: filled.text.size })
      filler.enter(group.section)
      @write_filled(number, edit filler, edit fields, edit filled.text)
    }
  }

  filled
}

// Writes nothing for a record that isn't finished here. fields is only there to be used again.
fn Records.write_filled(
  self,
  number: Size,
  edit filler: Filler,
  edit fields: List<[u8]>,
  edit out: List<u8>,
) {
  from self

  for omission in @omissions[@omissions.partition_point(each => each.record < number)..] {
    if omission.record > number { break }
    filler.note_omitted(omission.column)
  }

  start = if number == 0 { 0 } else { @starts[number - 1].at }
  text = @text[start..@starts.get(number)?.at else @text.size]
  if text.is_empty() { return }
  split_record(text, edit fields)
  filler.add(fields)
  for field in filler.last {
    out.push(',')
    out.extend(field)
  }

  out.push('\n')
}

// Returns the CSV, given the groups that the records are in and the number of the batch's first
// line.
pub simd fn Records.csv(self, groups: [Group], first_line: Int) -> List<u8> {
  var out = List<u8>(), prefix = List<u8>(), copied: Size = 0, index: Size = 0
  out.reserve(@text.size + groups.sum(group => group.count * (group.section.size + 24)) + 256)
  for group in groups {
    // Records with the same hundreds in their lines have the same prefix, but for two digits.
    var hundred = 0, units_at: Size = 0, size: Size = 0
    for start in @starts[index..index + group.count] {
      copy_blocks(@text[copied..], start.at - copied, edit out)
      copied = start.at

      line = first_line + start.line
      if line >= hundred + 100 or hundred == 0 {
        (units_at, size) = set_prefix(group, line, edit prefix)
        hundred = line - line % 100
      }

      at = out.size
      copy_blocks(prefix, size, edit out)
      if hundred > 0 { out.store_le16(at + units_at, digit_pairs[line - hundred]) }
    }

    index += group.count
  }

  out.extend(@text[copied..])
  out
}

const digit_pairs = make_digit_pairs()

fn make_digit_pairs() -> [u16; 100] {
  var made = [u16(0); 100]
  for n in 0..100 { made[n] = u16(0x3030 + n / 10 + 0x100 * (n % 10)) }
  made
}

// Returns where the line's last two digits are, and the size without the padding.
fn set_prefix(group: Group, line: Int, edit prefix: List<u8>) -> (Size, Size) {
  prefix.clear()
  prefix.extend_number(group.page, 10)
  prefix.push(',')
  prefix.extend_number(line, 10)
  units_at = prefix.size - 2
  prefix.push(',')
  write_field(group.section, edit prefix)
  size = prefix.size
  prefix.extend([u8(0); copy_size])
  (units_at, size)
}

const copy_size = 128

// Appends the start of some text. Copying more and dropping the rest needs no branch on its size.
inline fn copy_blocks(text: [u8], size: Size, edit out: List<u8>) {
  if size > copy_size or text.size < copy_size { return out.extend(text[..size]) }
  end = out.size + size
  out.extend(text[..copy_size])
  out.truncate(end)
}

// Appends what follows a record's section.
pub fn write_record(record: Record, edit out: List<u8>) {
  for field in record {
    out.push(',')
    write_field(field, edit out)
  }

  out.push('\n')
}

// Undoes write_record.
fn read_record(text: [u8]) -> Record {
  var fields = List<[u8]>()
  split_record(text, edit fields)
  fields.map(field => read_field(field))
}

// Finds the fields that write_record wrote, with their quotes.
fn split_record(text: [u8], edit fields: List<[u8]>) {
  from text

  fields.clear()
  var start: Size = 1, is_quoted = false
  for at in 1..text.size {
    if text[at] == '"' { is_quoted = not is_quoted }
    if text[at] is ',' | '\n' and not is_quoted {
      fields.push(text[start..at])
      start = at + 1
    }
  }
}

// A page has no control characters, so a field can't have a line break.
const needs_quotes = ascii_set(",\"")

pub fn write_field(field: [u8], edit out: List<u8>) {
  if field.find_in(needs_quotes) is none { return out.extend(field) }
  out.push('"')
  for byte in field {
    if byte == '"' { out.push('"') }
    out.push(byte)
  }

  out.push('"')
}

// Undoes write_field.
fn read_field(written: [u8]) -> List<u8> {
  if written is not ['"', .., '"'] { return copy written }
  written[1..written.size - 1].replace("\"\"", "\"")
}
