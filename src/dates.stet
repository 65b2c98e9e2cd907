// The dates in a total's label, which may have words in them, as "as of 31 March 1994" does.

import ./vocabulary { date_leads, months, punctuation }
import ./wording

// Returns a text's words, with a plain number in place of each that's part of such a date.
pub fn words_in_digits(text: [u8]) -> List<[u8]> {
  var words = text.words().list()
  if not words.any(word => is_date_word(word)) { return words }

  bare = words.map(word => word.trim_chars(punctuation).utf8_lossy().lower_ascii())
  var at = 0
  while at < bare.size {
    size = date_size(bare[at..])
    for index in at..at + size { words[index] = "0".bytes }
    at += max(size, 1)
  }

  words
}

// Whether a word could be in such a date, and isn't a plain number.
pub fn is_date_word(word: [u8]) -> Bool {
  bare = word.trim_chars(punctuation)
  date_leads.any(lead => bare.equals_no_case_ascii(lead))
    or is_ordinal(bare.cut(',').0)
    or is_month(bare)
    or is_joined_date(bare)
}

// Whether a word's points or commas are a date's, as in 31.03.94, 1.3.94-2.3.94 or "March 31,1994".
// It takes the text before the word too.
pub fn is_date_with_point(word: [u8], before: [u8]) -> Bool {
  bare = word.trim_chars(punctuation)
  follows_month = before.words().last() is some(last) and is_month(last.trim_chars(punctuation))
  (follows_month and is_day_or_year(bare))
    or bare.split('-').all(part => part.count(byte => byte == '.') == 2 and wording.is_date(part))
}

// Returns how many of the first words make a date, which may be none.
fn date_size(words: [Text]) -> Size {
  lead = match words {
    ["as", "of" | "at", ..] => 2
    ["at" | "on", ..] => 1
    else => 0
  }

  match words[lead..] {
    [day, "of", month, ..] if is_day(day) and is_month(month) => lead + 3
    [number, month, ..] if is_day_or_year(number) and is_month(month) => lead + 2
    [month, number, ..] if is_month(month) and is_day_or_year(number) => lead + 2
    [date, ..] if is_joined_date(date) or (lead > 0 and wording.is_date(date)) => lead + 1
    else => 0
  }
}

fn is_month(word: [u8]) -> Bool {
  months.any(name => word.equals_no_case_ascii(name) or word.equals_no_case_ascii(name[..3]))
}

// This takes the "31,1994" of "March 31,1994", but no amount.
fn is_day_or_year(word: [u8]) -> Bool {
  (first, some(second)) = word.cut(',') else return is_day(word) or is_year(word)
  is_day(first) and is_year(second)
}

fn is_day(word: [u8]) -> Bool { is_one_or_two_digits(word) or is_ordinal(word) }

fn is_ordinal(word: [u8]) -> Bool {
  ["st", "nd", "rd", "th"].any(ending => word.last_items(2).equals_no_case_ascii(ending))
    and is_one_or_two_digits(word[..word.size - 2])
}

fn is_one_or_two_digits(word: [u8]) -> Bool { word is ['0'..='9'] | ['0'..='9', '0'..='9'] }

fn is_year(word: [u8]) -> Bool {
  word is ['1', '9', '0'..='9', '0'..='9'] | ['2', '0', '0'..='9', '0'..='9']
}

const separators = ascii_set("-/.")

// Such as 31-Mar, Mar/94 or March-31-1994.
fn is_joined_date(word: [u8]) -> Bool {
  if word.find_in(separators) is none { return false }
  parts = word.split_where(byte => separators.has(byte))
  parts.count(part => is_month(part)) == 1
    and parts.all(part => is_month(part) or is_day_or_year(part))
}
