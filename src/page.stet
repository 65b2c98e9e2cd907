// A page as the printer set it, with one byte for each print position, and masks of what's there.

import masks
import ./bitmap { Bitmap, LineMask, Span, line_room, low_bits }

const tab_width = 8

// Holds the place of a character that isn't ASCII.
pub const stand_in: u8 = 0x80

// The character's UTF-8 is in the low bytes.
data Replaced { at: Size, utf8: u32, size: Int where 2 <= it <= 4 }

// Every position here and in a Span of a page is an index of bytes. Each line begins a block, so
// that its mask can be laid over another's. The bytes between the lines mean nothing.
pub type Page {
  pub readonly bytes: List<u8> = [],  // with a space for each control character
  pub readonly lines: List<Line> = [],
  pub readonly line_feeds: Int = 0,
  pub readonly ink: Bitmap = Bitmap.new(0),  // all but spaces
  replaced: List<Replaced> = [],
}

// A line's ink lies in start..end, and its left edge is at origin.
pub data Line { origin: Size, start: Size, end: Size }

pub fn Line.is_blank(self) -> Bool { @start == @end }
pub fn Line.span(self) -> Span { Span { start: @start, end: @end } }

pub fn Page.scan(source: [u8]) -> Page {
  var page = Page {}
  page.load(source)
  page
}

// Makes this another page, and uses its memory again.
pub simd fn Page.load(edit self, printed: [u8]) {
  source = without_last_marks(printed)
  @lines.clear()
  @replaced.clear()
  var at: Size = 0, origin: Size = 0
  while at < source.size {
    @make_room(origin)
    if @add_simple_line(source, at, origin) is some(next) {
      (at, origin) = (next, origin + line_room)
    } else {
      (at, origin) = @add_line(source, at, origin)
    }
  }

  @line_feeds = @lines.size - Int(source.size > 0 and source[source.size - 1] != '\n')
}

// Most pages needn't be scanned to tell.
pub fn is_blank(source: [u8]) -> Bool {
  not source.any(byte => byte is '!'..='~') and Page.scan(source).lines.all(line => line.is_blank())
}

// Byte-order marks take no room, so they don't make a last line by themselves.
fn without_last_marks(text: [u8]) -> [u8] {
  var rest = text
  while rest.strip_suffix("\u{feff}") is some(shorter) { rest = shorter }
  rest
}

// Makes room for a line from a position on, and for blocks to be read from anywhere in that line.
inline fn Page.make_room(edit self, at: Size) {
  if @bytes.size < at + 2 * line_room {
    @bytes.grow_to(at + 16 * line_room, ' ')
    @ink.grow_to(@bytes.size)
  }
}

// A control character, or a byte that isn't ASCII.
inline fn is_special(byte: u8) -> Bool { i8.wrap(byte) < 32 }

// Adds a line if it's short and has only ASCII's printing characters, and returns where the next
// begins in the source.
inline fn Page.add_simple_line(edit self, source: [u8], at: Size, origin: Size) -> Size? {
  if at + line_room > source.size { return none }
  text = source[at..at + line_room]
  size = LineMask.of(text, is_special).first_set()
  if size >= line_room - 1 { return none }

  var next = at + size + 1
  if text[size] != '\n' {
    if text[size] != '\r' or text[size + 1] != '\n' { return none }
    next += 1
  }

  @bytes[origin..origin + line_room].copy_from(text)
  ink = LineMask.of(text, byte => byte != ' ').before(size)
  @ink.set_line(origin, ink)
  @push_line(origin, ink)
  next
}

inline fn Page.push_line(edit self, origin: Size, ink: LineMask) {
  end = ink.after_last_set()
  @lines.push(Line { origin, start: origin + min(ink.first_set(), end), end: origin + end })
}

// Adds any line, with its tabs expanded. Returns where the next begins, in the source and here.
simd fn Page.add_line(edit self, source: [u8], start: Size, origin: Size) -> (Size, Size) {
  var at = start, end = origin
  while at < source.size {
    @make_room(end)
    row = block_at(source, at)
    @bytes[end..end + 64].copy_from(row)
    run = masks.first_set_bit(masks.bitmask_x64(k => is_special(row[k])))
    (at, end) = (at + run, end + run)
    if run == 64 or at == source.size { continue }
    if source[at] == '\n' { break }
    (at, end) = @add_special(source, at, origin, end)
  }

  @make_room(end)
  limit = max(end.round_up(64), origin + line_room)
  for block in origin..limit by 64 {
    @ink.set_block(block / 64, @mask_at(block, byte => byte != ' ') & low_bits(end - block))
  }

  if end - origin <= line_room {
    @push_line(origin, @ink.line(origin))
  } else {
    last = @ink.after_last_set(origin, end)
    @lines.push(Line { origin, start: @ink.first_set(origin, last), end: last })
  }

  (at + 1, limit)
}

// Returns the 64 bytes from a position on, with zeros for any that are past the end.
pub inline fn block_at(text: [u8], at: Size) -> [u8; 64] {
  var row = [u8(0); 64]
  if at + 64 <= text.size { row.copy_from(text[at..at + 64]) } else { row = padded(text[at..]) }

  row
}

fn padded(end: [u8]) -> [u8; 64] {
  var row = [u8(0); 64]
  row[..end.size].copy_from(end)
  row
}

// Adds one character at end, and returns the positions after it in the source and here. A byte
// that isn't part of a UTF-8 character is read as Latin-1.
fn Page.add_special(edit self, source: [u8], at: Size, origin: Size, end: Size) -> (Size, Size) {
  (character, size) = source.decode_char(at) else (Char(source[at]), 1)
  @bytes[end..end + tab_width].fill(' ')
  width = match character {
    '\t' => tab_width - (end - origin) % tab_width
    '\u{feff}' => 0
    '\u{0}'..='\u{1f}' | '\u{a0}' => 1
    else => {
      @bytes[end] = stand_in
      @replaced.push(Replaced { at: end, utf8: utf8_of(character), size: character.utf8_size() })
      1
    }
  }

  (at + size, end + width)
}

// Takes a character that isn't ASCII.
fn utf8_of(character: Char) -> u32 {
  var rest = u32(Int(character)), bytes: u32 = 0
  size = character.utf8_size()
  for _ in 1..size {
    bytes = (bytes | 0x80 | (rest & 0x3f)) << 8
    rest >>= 6
  }

  bytes | rest | ((0xf00 >> size) & 0xff)
}

// Returns a mask of the 64 positions from at on, which may go past the end of their line.
pub inline fn Page.mask_at(self, at: Size, is_set: fn(u8) -> Bool) -> u64 {
  row = @bytes[at..at + 64]
  masks.bitmask_x64(k => is_set(row[k]))
}

inline fn is_digit(byte: u8) -> Bool { byte -% '0' < 10 }

inline fn is_ruling(byte: u8) -> Bool {
  (byte == '-') | (byte == '=') | (byte == '_') | (byte == '*')
}

pub fn is_letter(byte: u8) -> Bool { byte.is_letter() or byte == stand_in }

// Returns a line's first positions, and enough after them to read a block or two from any.
pub inline fn Page.row(self, line: Line) -> [u8] {
  @bytes[line.origin..line.origin + 2 * line_room]
}

pub fn Page.from_left_edge(self, line: Line) -> [u8] { @bytes[line.origin..line.end] }

pub fn Page.at(self, span: Span) -> [u8] { @bytes[span.start..span.end] }

// Narrows start..end to its ink.
pub inline fn Page.trimmed(self, start: Int, end: Int) -> Span { @ink.trimmed(start, end) }

inline fn Page.digits_at(self, at: Size) -> u64 { @mask_at(at, is_digit) }

pub inline fn Page.has_any(self, span: Span, is_wanted: fn(u8) -> Bool) -> Bool {
  var at = span.start
  while at < span.end {
    if @mask_at(at, is_wanted) & low_bits(span.end - at) != 0 { return true }
    at += 64
  }

  false
}

pub fn Page.has_digit(self, span: Span) -> Bool { @has_any(span, is_digit) }

// Whether a span has a point or a comma between two of its digits.
pub fn Page.has_point(self, span: Span) -> Bool {
  // Amounts are mostly on the right, so this goes backward.
  var end = span.end
  while end - span.start > 64 {
    if @has_point_in_block(end - 64, end) { return true }
    end -= 62
  }

  end > span.start and @has_point_in_block(span.start, end)
}

// The same, for at most 64 positions.
inline fn Page.has_point_in_block(self, start: Size, end: Size) -> Bool {
  digits = @digits_at(start) & low_bits(end - start)
  marks = @mask_at(start, byte => byte | 2 == '.')  // or a comma
  marks & (digits <<% 1) & (digits >> 1) != 0
}

pub fn Page.words_of(self, span: Span) -> List<Span> { @ink.runs(span.start, span.end, 1) }

// A phrase's words have single spaces between them.
pub fn Page.phrases_of(self, span: Span) -> List<Span> { @ink.runs(span.start, span.end, 2) }

pub fn Page.first_word(self, line: Line) -> Span {
  Span { start: line.start, end: @ink.first_clear(line.start, line.end) }
}

pub fn Page.first_phrase(self, line: Line) -> Span {
  Span { start: line.start, end: @ink.run_end(line.start, line.end, 2) }
}

// Whether a line has three or more ruling characters, and nothing else.
pub inline fn Page.is_rule(self, line: Line) -> Bool {
  is_ruling(@bytes[line.start]) and @is_all_ruling(line)
}

simd fn Page.is_all_ruling(self, line: Line) -> Bool {
  var ruled = 0
  for at in line.start..line.end by 64 {
    ink = @ink.window(at, line.end)
    if ink & ~@mask_at(at, is_ruling) != 0 { return false }
    ruled += ink.count_ones()
  }

  ruled >= 3
}

// Returns the character that a stand-in holds the place of, as UTF-8 in the low bytes, and its
// size.
pub inline fn Page.utf8_at(self, at: Size) -> (u32, Int) {
  replaced = @replaced[@replaced.partition_point(each => each.at < at)]
  (replaced.utf8, replaced.size)
}

// Appends a span's characters as UTF-8.
pub fn Page.write(self, span: Span, edit out: List<u8>) {
  if not @has_any(span, byte => byte == stand_in) { return out.extend(@at(span)) }

  var at = span.start
  for replaced in @replaced[@replaced.partition_point(each => each.at < span.start)..] {
    if replaced.at >= span.end { break }
    out.extend(@bytes[at..replaced.at])
    out.extend(replaced.utf8.le_bytes()[..replaced.size])
    at = replaced.at + 1
  }

  out.extend(@bytes[at..span.end])
}

// Returns a span's words, with one space between them.
pub fn Page.text(self, span: Span) -> Text { @joined_text([span]) }

// Whether that is a line's text. Most others can be told by their first letter.
pub fn Page.says(self, line: Line, text: Str) -> Bool {
  if line.is_blank() { return text.is_empty() }
  first = @bytes[line.start]
  (first == stand_in or text.bytes.first() == first) and @text(line.span()) == text
}

pub fn Page.joined_text(self, spans: [Span]) -> Text {
  var out = List<u8>()
  out.reserve(spans.sum(span => span.size() + 1))
  for span in spans {
    @ink.each_run(span.start, span.end, 2, phrase => {
      if not out.is_empty() { out.push(' ') }
      @write(phrase, edit out)
    })
  }

  out.into_text() else panic("a page's bytes are ASCII, apart from its stand-ins")
}
