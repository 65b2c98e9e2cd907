// Finds where an amount begins if it has spaces between its groups, as 1 250 000.00 has.

import ./amount { Notation }

// What may come straight before the digits of an amount's first group.
const prefixes = ascii_set("-+($*")

// Whether a text begins with groups of three digits that lead up to an amount's places.
fn has_later_groups(text: [u8], notation: Notation) -> Bool {
  var rest = text
  while rest is ['0'..='9', '0'..='9', '0'..='9', mark, '0'..='9', ..] {
    if mark != ' ' { return mark == notation.point }
    rest = rest[4..]
  }

  false
}

// Takes the start of a word, and moves it back over the amount's earlier groups, if there are any.
// A group with a digit before limit is left out.
pub fn amount_start(text: [u8], word_start: Size, limit: Size, notation: Notation) -> Size {
  if not has_later_groups(text[word_start..], notation) { return word_start }

  var start = word_start, at = word_start
  while text[..at] is [.., '0'..='9', ' '] {
    end = at - 1
    at = (text[..end].find_last(' ') else -1) + 1
    digits = text[at..end].trim_start_chars(prefixes)
    if digits.size > 3 or end - digits.size < limit { break }

    // An amount doesn't begin with a group of zeros, and only its first may be short or signed.
    if (digits.parse_digits(10) else break) > 0 { start = at }
    if digits.size < 3 or digits.size < end - at { break }
  }

  start
}
