// The wordings of a carried total that only count on their own, since an entry's description may
// have them too, as "Prior balance written off" and "Carry-over leave" do.

import ./dates
import ./vocabulary { balance_times, forwarded, is_surely_name, punctuation }
import ./wording { Wording }

// Whether a whole line says that it's a carried total and no more, apart from dates and numbers.
pub fn is_whole_line(line: [u8]) -> Bool { says_only_carried(line, wording.of_line) }

// The same, for a description that has a reference or the like beside it.
pub fn is_whole_description(description: [u8]) -> Bool {
  says_only_carried(description, wording.of_description)
}

// Whether text has a word that no carried total has. It may be only a part of a label, and so have
// only a part of a date.
pub fn has_other_words(text: [u8]) -> Bool {
  has_sure_name(text) or respell(text.words().filter(word => not dates.is_date_word(word))) is none
}

// This is only for speed.
fn has_sure_name(text: [u8]) -> Bool {
  vocabulary.words(text).any(word => is_surely_name(word.first_bytes))
}

fn says_only_carried(text: [u8], usual_reading: fn([u8]) -> Wording) -> Bool {
  if has_sure_name(text) { return false }
  spelling = respell(dates.words_in_digits(text)) else return false
  is_balance(spelling.words)
    or is_page_carry(spelling.words)
    or (spelling.is_unusual and usual_reading(spelling.words.join(" ")) is :carried)
}

fn is_balance(words: [Text]) -> Bool {
  words is [time, "balance" | "bal"] and is_balance_time(time)
}

fn is_balance_time(word: [u8]) -> Bool {
  balance_times.any(time => word.equals_no_case_ascii(time))
}

fn is_page_carry(words: [Text]) -> Bool {
  words is [.., "from", "previous", "page"] | [.., "to", "next", "page"]
    and words[..words.size - 3].join("") is "" | "total" | "totals" | "subtotal" | "subtotals"
}

// The words in lower case. Their spelling was unusual if any were joined, or were "forwarded".
data Spelling { words: List<Text> = [], is_unusual: Bool = false }

const joints = ascii_set("-.:*")

// Leaves out dates and numbers. Returns none if there's a word that no carried total has.
fn respell(words: [[u8]]) -> Spelling? {
  var spelling = Spelling {}, follows_number = false
  for printed in words {
    word = printed.trim_chars(punctuation)
    is_sign = follows_number and is_sign_word(word)
    follows_number = is_number(word)
    if follows_number or is_sign { continue }

    var rest = word
    while not rest.is_empty() {
      end = rest.find_in(joints) else rest.size
      part = rest[..end].trim_chars(punctuation)
      if not is_number(part) { spelling.words.push(try usual_word(part)) }
      if end < rest.size or part.equals_no_case_ascii(forwarded) { spelling.is_unusual = true }
      rest = rest[end..].trim_start_chars(punctuation)
    }
  }

  spelling
}

fn usual_word(part: [u8]) -> Text? {
  if part.equals_no_case_ascii(forwarded) { return "forward" }
  if part is ['0'..='9', ..] or (wording.is_name(part) and not is_balance_time(part)) {
    return none
  }

  (try part.utf8()).lower_ascii()
}

fn is_sign_word(word: [u8]) -> Bool { word is ['C' | 'c' | 'D' | 'd', 'R' | 'r'] }

// Whether a word is a number or a date, such as 1994, 31-MAR-94 or 5.00CR.
fn is_number(word: [u8]) -> Bool {
  digits = if is_sign_word(word.last_items(2)) { word[..word.size - 2] } else { word }
  digits is ['0'..='9', ..] and digits is [.., '0'..='9']
}

// Returns the words by which a carried total's label names a section. The "Prior" of "Prior
// balance" isn't one of them, though that of "Prior year carried forward" is.
pub fn names(label: Str) -> List<Text> {
  all = wording.names(label)
  if all.is_empty() or wording.of_line(label) is :carried { return all }
  all.filter(name => is_number(name) or respell([name.bytes]) is none)
}

// Whether a carried total is worded as an opening line. It takes the description too, without
// any reference that the label has to the left of it.
pub fn says_opening(label: Str, description: Str) -> Bool {
  parts_of(label).any(part => {
    part is "opening" | "beginning" | "beg" | "starting" | "previous" | "prior" | "brought" | "b/f"
      | "b/fwd"
  })
    or is_balance_forward(label)
    or is_balance_forward(description)
}

// Whether a carried total is worded as a closing line.
pub fn says_closing(label: Str) -> Bool {
  parts_of(label).any(part => part is "closing" | "ending" | "end")
}

fn is_balance_forward(text: Str) -> Bool {
  spelling = respell(dates.words_in_digits(text)) else return false
  spelling.words is ["balance" | "bal", "forward" | "fwd"]
}

const spaces_and_joints = ascii_set_where(byte => byte == ' ' or joints.has(byte))

fn parts_of(label: Str) -> List<Text> {
  label.split_in(spaces_and_joints).map(part => part.trim_chars(punctuation).lower_ascii())
}
