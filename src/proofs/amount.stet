// Why the signs and padding around a number don't change it.

part of amount

// Whether a part of a text has all of its number, and the rest is only signs and padding.
spec fn has_same_number(text: [u8], part: [u8]) -> Bool {
  with_digits(0, text) == with_digits(0, part)
    and places_in(text, '.') == places_in(part, '.')
    and places_in(text, ',') == places_in(part, ',')
    and every byte in text { is_around_number(byte) or part.has(byte) }
}

proof fn is_cut_from(text: [u8], start: Int, end: Int) {
  require 0 <= start <= end <= text.size
  require every at in 0..text.size { start <= at < end or is_around_number(text[at]) }
  claim has_same_number(text, text[start..end])

  skips_end(0, text[start..], end - start, '.')
  skips_end(0, text[start..], end - start, ',')
}

proof fn skips_end(number: Int, text: [u8], end: Int, point: u8) {
  require 0 <= end <= text.size
  require every at in end..text.size { not is_digit(text[at]) }
  claim with_digits(number, text) == with_digits(number, text[..end])
  claim places_in(text, point) == places_in(text[..end], point)

  if text.size > 0 {
    next = if is_digit(text[0]) { 10 * number + text[0] - '0' } else { number }
    skips_end(next, text[1..], max(end - 1, 0), point)
  }
}
