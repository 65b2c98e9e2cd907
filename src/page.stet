// A page as the printer set it, with one byte for each print position, and masks of what's there.

import masks
import ./bitmap { Bitmap, Span }

const tab_width = 8

// Holds the place of a character that isn't ASCII.
const stand_in: u8 = 0x80

const takes_one_position = ascii_set_where(c => c != '\t')

data Replaced { at: Size, character: Char }

// Every position here and in a Span of a page is an index of bytes.
pub type Page {
  pub readonly bytes: List<u8>,  // with a space for each control character
  pub readonly lines: List<Line>,
  pub readonly line_feeds: Int,
  pub readonly ink: Bitmap,      // all but spaces
  pub readonly phrases: Bitmap,  // ink, and the single spaces between words
  pub readonly digits: Bitmap,
  pub readonly points: Bitmap,  // a point or a comma between two digits
  pub readonly ruling: Bitmap,  // the characters that lines are ruled with
  replaced: List<Replaced>,
}

// A line's ink lies in start..end, and its left edge is at origin.
pub data Line { origin: Int, start: Int, end: Int }

pub fn Line.is_blank(self) -> Bool { @start == @end }
pub fn Line.span(self) -> Span { Span { start: @start, end: @end } }

pub simd fn Page.scan(source: [u8]) -> Page {
  var replaced = List<Replaced>()
  var bytes = lay_out(source, edit replaced)
  size = bytes.size
  bytes.grow_to(size.round_up(64), ' ')

  var ink = Bitmap.new(size), digits = Bitmap.new(size), punctuation = Bitmap.new(size)
  var ruling = Bitmap.new(size), line_ends = List<Size>()
  for block in 0..bytes.size / 64 {
    var row = [u8(0); 64]
    row.copy_from(bytes[64 * block..64 * block + 64])
    ink.add_block(block, masks.bitmask_x64(k => row[k] > ' '))
    digits.add_block(block, masks.bitmask_x64(k => row[k] -% '0' < 10))
    punctuation.add_block(block, masks.bitmask_x64(k => (row[k] == '.') | (row[k] == ',')))
    ruling.add_block(block, masks.bitmask_x64(k => is_ruling(row[k])))

    var feeds = masks.bitmask_x64(k => row[k] == '\n')
    while feeds != 0 {
      line_ends.push(64 * block + masks.first_set_bit(feeds))
      feeds = masks.clear_first_set_bit(feeds)
    }

    for k in 0..64 { row[k] = max(row[k], ' ') }
    bytes[64 * block..64 * block + 64].copy_from(row)
  }

  line_feeds = line_ends.size
  if size > (line_ends.last() else -1) + 1 { line_ends.push(size) }
  lines = trimmed_lines(line_ends, ink)
  phrases = ink.bridged()
  points = punctuation.between(digits)
  Page { bytes, lines, line_feeds, ink, phrases, digits, points, ruling, replaced }
}

inline fn is_ruling(byte: u8) -> Bool {
  (byte == '-') | (byte == '=') | (byte == '_') | (byte == '*')
}

fn trimmed_lines(line_ends: [Size], ink: Bitmap) -> List<Line> {
  var lines = List<Line>(), origin = 0
  lines.reserve(line_ends.size)
  for line_end in line_ends {
    end = ink.after_last_set(origin, line_end)
    lines.push(Line { origin, start: ink.first_set(origin, end), end })
    origin = line_end + 1
  }

  lines
}

// Expands tabs, and puts a stand-in for each character that isn't ASCII. A byte that isn't part of
// a UTF-8 character is read as Latin-1.
fn lay_out(source: [u8], edit replaced: List<Replaced>) -> List<u8> {
  var bytes = List<u8>(), at = 0, origin = 0
  bytes.reserve(source.size + 64)
  loop {
    run = source[at..source.skip(at, takes_one_position)]
    if run.find_last('\n') is some(feed) { origin = bytes.size + feed + 1 }
    bytes.extend(run)
    at += run.size
    if at == source.size { return bytes }

    (character, size) = source.decode_char(at) else (Char(source[at]), 1)
    at += size
    match character {
      '\t' => bytes.grow_by(tab_width - (bytes.size - origin) % tab_width, ' ')
      '\u{a0}' => bytes.push(' ')
      '\u{feff}' => {}
      else => {
        replaced.push(Replaced { at: bytes.size, character })
        bytes.push(stand_in)
      }
    }
  }
}

pub fn is_letter(byte: u8) -> Bool { byte.is_letter() or byte == stand_in }

pub fn Page.at(self, span: Span) -> [u8] { @bytes[span.start..span.end] }

// Narrows start..end to its ink.
pub fn Page.trimmed(self, start: Int, end: Int) -> Span {
  first = @ink.first_set(start, end)
  Span { start: first, end: @ink.after_last_set(first, end) }
}

pub fn Page.has_digit(self, span: Span) -> Bool {
  @digits.first_set(span.start, span.end) < span.end
}

pub fn Page.has_point(self, span: Span) -> Bool {
  @points.first_set(span.start, span.end) < span.end
}

pub fn Page.words_of(self, span: Span) -> List<Span> { @ink.runs(span.start, span.end) }
pub fn Page.phrases_of(self, span: Span) -> List<Span> { @phrases.runs(span.start, span.end) }

pub fn Page.first_word(self, line: Line) -> Span {
  Span { start: line.start, end: @ink.first_clear(line.start, line.end) }
}

// Whether a line has three or more ruling characters, and nothing else.
pub fn Page.is_rule(self, line: Line) -> Bool {
  if line.is_blank() or not @ruling.has(line.start) { return false }
  ruled = @ruling.count(line.start, line.end)
  ruled >= 3 and ruled == @ink.count(line.start, line.end)
}

// Appends a span's characters as UTF-8.
pub fn Page.write(self, span: Span, edit out: List<u8>) {
  var at = span.start
  for replaced in @replaced[@replaced.partition_point(each => each.at < span.start)..] {
    if replaced.at >= span.end { break }
    out.extend(@bytes[at..replaced.at])
    out.extend("{replaced.character}")
    at = replaced.at + 1
  }

  out.extend(@bytes[at..span.end])
}

// Returns a span's words, with one space between them.
pub fn Page.text(self, span: Span) -> Text {
  var out = List<u8>()
  for word in @words_of(span) {
    if not out.is_empty() { out.push(' ') }
    @write(word, edit out)
  }

  out.into_text() else panic("a page's bytes are ASCII, apart from its stand-ins")
}
