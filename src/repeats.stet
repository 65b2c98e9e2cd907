// Whether a line repeats another, as a heading or a footer does from page to page. Each test allows
// for different things that change as a report is printed.

import ./page { stand_in }
import ./vocabulary { punctuation }
import ./wording { decoration, last_word }

// Only the spacing may differ.
pub fn same_words(a: [u8], b: [u8]) -> Bool {
  var others = b.words()
  a.words().all(word => others.next() == word) and others.next() is none
}

pub const spaces_and_digits = ascii_set(" 0123456789")

// Any digits may differ, as in a page number, a date or a time, and so may the spacing.
pub fn same_ignoring_digits(a: [u8], b: [u8]) -> Bool {
  same = a.common_prefix(b).size
  var i = a.skip(same, spaces_and_digits), j = b.skip(same, spaces_and_digits)
  while i < a.size and j < b.size and a[i] == b[j] {
    i = a.skip(i + 1, spaces_and_digits)
    j = b.skip(j + 1, spaces_and_digits)
  }

  i == a.size and j == b.size
}

// Only the digits of one short whole number may differ, and nothing may move. No rule can then tell
// the lines apart, except that for the titles.
pub fn is_renumbered_copy(a: [u8], b: [u8]) -> Bool {
  if a.size != b.size { return false }
  at = a.common_prefix(b).size
  if at == a.size { return true }

  start = at - last_word(a[..at]).size
  end = at + a[at..].find_or_end(' ')
  is_short_number(a[start..end]) and is_short_number(b[start..end]) and a[end..] == b[end..]
}

fn is_short_number(word: [u8]) -> Bool { 1 <= word.size <= 9 and word.all(byte => byte.is_digit()) }

// Only a page's number and the spacing may differ.
pub fn same_ignoring_page_number(a: [u8], b: [u8]) -> Bool {
  same_words(without_page_number(a), without_page_number(b))
}

// A page's number comes after "Page" or the like, or is alone and too short for an account's code.
fn without_page_number(line: [u8]) -> List<u8> {
  if line.trim_chars(decoration) is ['0'..='9'] | ['0'..='9', '0'..='9'] { return [] }

  var kept = List<u8>(), rest = line
  while rest.find_where(byte => byte.is_digit()) is some(start) {
    end = start + (rest[start..].find_where(byte => not byte.is_digit()) else rest.size - start)
    word = numbered_word(rest[..start])
    kept.extend(rest[..if word == "page" or word == "sheet" { start } else { end }])
    rest = rest[end..]
  }

  concat([kept, rest])
}

const before_number = ascii_set(" .:#")

// Takes the text before a number, and returns what it's the number of, in lower case. That's "page"
// after "Form 7, PAGE NO. ".
fn numbered_word(before: [u8]) -> List<u8> {
  label = before.trim_chars(before_number).lower_ascii()
  last_word(label.strip_suffix(" no") else label).trim_chars(punctuation)
}

const digits = ascii_set("0123456789")
const digits_and_colons = ascii_set("0123456789:")

// Returns a line's words without its times of day and sheet numbers, with one space between them.
pub fn without_stamps(line: [u8]) -> List<u8> {
  var text = copy line, at: Size = 0
  while line[at..].find_in(digits) is some(distance) {
    start = at + distance
    number = line[start..line.skip(start, digits_and_colons)].trim_end_chars(":")
    before = line[max(at - 1, 0)..start]  // from the end of the last number
    at = start + number.size
    if is_time(number) {
      at += half_day_size(line[at..])
      text[start..at].fill(' ')
    } else if numbered_word(before) == "sheet" and not is_long_date(line[start..]) {
      text[start..line.skip(start, digits)].fill(' ')
    }
  }

  text.words().list().join(" ")
}

fn is_time(number: [u8]) -> Bool {
  (hour, some(rest)) = number.cut(':') else return false
  hour is [_] | ['0' | '1', _] | ['2', '0'..='3']
    and rest is ['0'..='5', '0'..='9'] | ['0'..='5', '0'..='9', ':', '0'..='5', '0'..='9']
}

const half_days: List<Text> = ["am", "pm", "a.m", "p.m"]

// Returns how much of the text after a time is its AM or PM, which may be none.
fn half_day_size(text: [u8]) -> Size {
  start = text.skip(0, " ")
  half = half_days.first_where(
    each => text[start..].first_items(each.size).equals_no_case_ascii(each)
  ) else return 0
  end = start + half.size
  if text.get(end) is some(next) and (next.is_letter() or next >= stand_in) { 0 } else { end }
}

// A balance sheet may be dated, but the 2/12 of "Sheet 2/12" isn't a date.
fn is_long_date(text: [u8]) -> Bool {
  word = text.cut(' ').0
  word.size > 5 and wording.is_date(word)
}
