// The times of day and sheet numbers in a heading, which change as a report is printed.

import ./page { stand_in }
import ./wording

const digits = ascii_set("0123456789")
const digits_and_colons = ascii_set("0123456789:")

// Returns a line's other words, with one space between them.
pub fn left_out_of(line: [u8]) -> List<u8> {
  var text = copy line, at: Size = 0
  while line[at..].find_in(digits) is some(distance) {
    start = at + distance
    number = line[start..line.skip(start, digits_and_colons)].trim_end_chars(":")
    before = line[max(at - 1, 0)..start]  // from the end of the last number
    at = start + number.size
    if is_time(number) {
      at += half_day_size(line[at..])
      text[start..at].fill(' ')
    } else if wording.numbered_word(before) == "sheet" and not is_long_date(line[start..]) {
      text[start..line.skip(start, digits)].fill(' ')
    }
  }

  text.words().list().join(" ")
}

fn is_time(number: [u8]) -> Bool {
  (hour, some(rest)) = number.cut(':') else return false
  hour is [_] | ['0' | '1', _] | ['2', '0'..='3']
    and rest is ['0'..='5', '0'..='9'] | ['0'..='5', '0'..='9', ':', '0'..='5', '0'..='9']
}

const half_days: List<Text> = ["am", "pm", "a.m", "p.m"]

// Returns how much of the text after a time is its AM or PM, which may be none.
fn half_day_size(text: [u8]) -> Size {
  start = text.skip(0, " ")
  half = half_days.first_where(
    each => text[start..].first_items(each.size).equals_no_case_ascii(each)
  ) else return 0
  end = start + half.size
  if text.get(end) is some(next) and (next.is_letter() or next >= stand_in) { 0 } else { end }
}

// A balance sheet may be dated, but the 2/12 of "Sheet 2/12" isn't a date.
fn is_long_date(text: [u8]) -> Bool {
  word = text.cut(' ').0
  word.size > 5 and wording.is_date(word)
}
