// Where a report's pages begin: after a form feed, and wherever the first line of the report's
// heading is repeated.

import masks
import ./page { block_at }
import ./repeats

const form_feed: u8 = 12
const line_breaks = ascii_set("\n\u{c}")

// A report with no letters has no heading.
pub data Pagination { heading: List<u8>? }

// Returns the first line that has a letter.
pub fn find_heading(lines: [u8]) -> [u8]? {
  letter = try lines.find_where(byte => byte.is_letter())
  line_at(lines, whole_lines(lines[..letter]).size)
}

// Leaves out a last line that may go on after the text.
pub fn whole_lines(text: [u8]) -> [u8] {
  text[..(text.find_last_where(byte => line_breaks.has(byte)) else -1) + 1]
}

fn line_at(text: [u8], start: Size) -> [u8] { text[start..].cut_in(line_breaks).0 }

// Takes text that begins where a page does. A form feed at its end doesn't add a page.
pub fn Pagination.split(self, text: [u8]) -> List<[u8]> {
  from text

  var pages = List<[u8]>(), rest = text
  while not rest.is_empty() {
    size = @next_page(rest) else rest.size
    pages.push(rest[..size - Int(rest[size - 1] == form_feed)])
    rest = rest[size..]
  }

  pages
}

// Takes text that may begin anywhere, even inside a line, and returns a place in it where a page
// begins. That may not be the first, since it can't see what came before.
pub fn Pagination.some_page(self, text: [u8]) -> Size? {
  start = try text.find_in(line_breaks) + 1
  if text[start - 1] == form_feed { start } else { start + try @next_page(text[start..]) }
}

// Returns where the next page begins, in text that begins with a line. What's above the first
// heading stays with it, unless it has words.
simd fn Pagination.next_page(self, text: [u8]) -> Size? {
  heading = @heading else return try text.find(form_feed) + 1
  first = heading[heading.skip(0, repeats.spaces_and_digits)]
  var carry: u64 = 0
  for at in 0..text.size by 64 {
    row = block_at(text, at)

    // Adding a bit at the start of a line carries it past that line's spaces and digits.
    feeds = masks.bitmask_x64(k => row[k] == '\n')
    skipped = masks.bitmask_x64(k => (row[k] == ' ') | (row[k] -% '0' < 10))
    sum = skipped +% ((feeds <<% 1) | carry)
    carry = (feeds >> 63) | u64(Int(sum < skipped))

    var found = sum & masks.bitmask_x64(k => row[k] == first)
    found |= masks.bitmask_x64(k => row[k] == form_feed)
    while found != 0 {
      if page_at(text, at + masks.first_set_bit(found), heading) is some(start) { return start }
      found = masks.clear_first_set_bit(found)
    }
  }

  none
}

// Takes the place of a form feed, or of a line's first byte that isn't a space or a digit.
fn page_at(text: [u8], at: Size, heading: [u8]) -> Size? {
  if (try text.get(at)) == form_feed { return at + 1 }
  if not repeats.same_ignoring_digits(line_at(text, at), heading) { return none }
  start = whole_lines(text[..at]).size
  if text[..start].any(byte => byte.is_letter()) { start } else { none }
}
