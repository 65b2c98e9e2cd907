// What the words on a line say that it is.

import ./page { is_letter }
import ./repeats
import ./vocabulary { Kind, kind_of, months, punctuation, words }

pub type Wording =
  | ordinary
  | carried  // a total that's carried or brought forward
  | total
  | page_total
  | grand_total
  | page_number
  | the_end

pub fn Wording.is_total(self) -> Bool { self is :total | :page_total | :grand_total }

pub fn is_name(word: [u8]) -> Bool { kind_of(word) is :name }

inline fn is_carry_phrase(first: Kind, second: Kind) -> Bool {
  (first, second) is (_, :carry_mark)
    | (:carried, :forward | :over)
    | (:balance, :forward)
    | (:opening, :balance)
}

data Kinds { bits: u16 = 0 }

inline fn Kinds.add(edit self, kind: Kind) { @bits |= u16(1) << Int(kind) }
inline fn Kinds.has(self, kind: Kind) -> Bool { (@bits >> Int(kind)) & 1 == 1 }

// Reads a line that has no date or reference to mark it as an entry.
pub simd fn of_line(line: [u8]) -> Wording {
  var seen = Kinds {}, previous = Kind.filler, is_grand = false
  for word in words(line) {
    kind = word.kind()
    if is_carry_phrase(previous, kind) { return :carried }
    if previous is :grand and kind is :total { is_grand = true }
    seen.add(kind)
    previous = kind
  }

  is_nameless = not seen.has(:name)
  if is_nameless and (seen.has(:carried) or seen.has(:forward)) { return :carried }
  is_continued = is_nameless and seen.has(:continued)
  if seen.has(:total) and not is_continued {
    if is_grand or (is_nameless and seen.has(:report)) { return :grand_total }
    return if is_nameless and seen.has(:page) { :page_total } else { :total }
  }

  if seen.has(:page) and ends_with_page_number(line, is_nameless) { return :page_number }
  if is_continued { return :carried }
  if is_nameless and seen.has(:end) { :the_end } else { :ordinary }
}

// Whether a line ends in "Page 3" or "Page 3 of 9", as a phrase of its own if there are names too.
fn ends_with_page_number(line: [u8], is_nameless: Bool) -> Bool {
  var rest = line.trim_end(), has_number = false
  loop {
    word = last_word(rest)
    rest = rest[..rest.size - word.size]
    kind = kind_of(word)
    if kind is :page { return has_number and (is_nameless or rest.ends_with("  ")) }

    is_whole_number = word.parse_digits(10) is not none
    if rest.is_empty() or not (is_whole_number or kind is :filler) { return false }
    if is_whole_number { has_number = true }
    rest = rest.trim_end()
  }
}

pub fn last_word(text: [u8]) -> [u8] { text[(text.find_last(' ') else -1) + 1..] }

// Reads an entry's description, of which only the words before the first name count. So "Leave
// carried forward" and "Total station hire" are ordinary.
pub simd fn of_description(description: [u8]) -> Wording {
  var previous = Kind.filler
  for word in words(description) {
    kind = word.kind()
    if kind is :name { return :ordinary }
    if is_carry_phrase(previous, kind) { return :carried }
    previous = kind
  }

  // "Total forward" is carried, but "Forward 1995" is a contract.
  wording = of_line(description)
  is_carried = wording is :carried and first_kind(description) is not :forward
  if wording.is_total() or is_carried { wording } else { :ordinary }
}

// True means that a description has a name, with nothing before it but numbers and words like
// "for". So it's ordinary, and isn't one of carry.stet's wordings either. False says nothing.
pub simd fn is_surely_ordinary(description: [u8]) -> Bool {
  for word in words(description) {
    if vocabulary.is_surely_name(word.first_bytes) { return true }
    if word.kind() is not :name | :number | :filler { return false }
  }

  false
}

// Whether a line with no amounts names an account, though it has a carried total's words. It has a
// code before those, and a name, as "2050 Losses carried forward" does.
pub fn names_account(line: [u8]) -> Bool {
  kinds = words(line).map(word => word.kind())
  end = kinds.find_where(kind => kind is :carried | :carry_mark | :balance | :opening)
  kinds[..end else 0].has(:number) and kinds.has(:name)
}

// Whether a label is just "Total", and not "Subtotal" or "Account total".
pub fn is_bare_total(label: Str) -> Bool {
  label.trim_chars(punctuation).trim().lower_ascii() is "total" | "totals"
}

// Whether a phrase with no amounts is a total's label. "Vendor: Total Oil Ltd" names a section.
pub fn is_total_label(phrase: [u8]) -> Bool {
  bare = phrase.trim_chars(decoration)
  (first_kind(bare) is :total or kind_of(last_word(bare)) is :total) and of_line(bare).is_total()
}

fn first_kind(text: [u8]) -> Kind { (words(text).first() else return :filler).kind() }

// Returns the words by which a section or a total's label names something, in lower case.
pub fn names(label: Str) -> List<Text> {
  var found = List<Text>()
  for word in words(label) {
    if word.kind() is not :name | :number { continue }
    bare = word.text.trim_chars(punctuation).utf8() else panic("it was cut at ASCII")
    found.push(bare.lower_ascii())
  }

  found
}

// Takes one of the words that names returns.
pub fn has_name(text: Str, name: Str) -> Bool {
  words(text).any(word => {
    word.text.size >= name.size and word.text.trim_chars(punctuation).equals_no_case_ascii(name)
  })
}

pub const decoration = ascii_set(" *=-")

// Whether a line says "Continued on next page" and no more. Most are told by their first byte.
pub inline fn is_page_turn(line: [u8]) -> Bool {
  line is [first, ..] and (first | 0x20 == 'c' or punctuation.has(first)) and says_page_turn(line)
}

const around_words = ascii_set_where(byte => byte == ' ' or punctuation.has(byte))

fn says_page_turn(line: [u8]) -> Bool {
  bare = line.trim_chars(around_words)
  bare.last_items(4).equals_no_case_ascii("page")
    and repeats.same_words(bare.lower_ascii(), "continued on next page")
}

// Whether a line says "Page" and a number, and no more.
pub fn is_only_page_number(line: [u8]) -> Bool {
  (word, some(number)) = line.trim_chars(decoration).cut(' ') else return false
  word.equals_no_case_ascii("page") and number.trim_start().all(byte => byte.is_digit())
}

// Whether a line ends in "(continued)" or the like, after something else.
pub fn is_continuation(line: [u8]) -> Bool {
  if line.size >= 4 and ends_plainly(line.load_le32(line.size - 4)) { return false }
  bare = line.trim_chars(decoration)
  bare.has(' ') and kind_of(last_word(bare)) is :continued
}

// Takes the last four bytes of a line. True means that it ends in a letter or a digit, and isn't a
// continuation. False says nothing.
inline fn ends_plainly(last_bytes: u32) -> Bool {
  last = u8(last_bytes >> 24)
  is_plain = (last -% '0' < 10) | ((last | 0x20) -% 'a' < 26)
  is_plain and not vocabulary.may_end_continued(last_bytes)
}

// Returns a section's name, without decoration or "(continued)".
pub fn section_name(line: Str) -> Str {
  bare = line.trim_chars(decoration)
  if is_continuation(bare) { bare.cut_last(' ').0.trim_chars(decoration) } else { bare }
}

// Whether a word's digits are grouped as in 3.1.94, 1994-01-03, 03JAN94 or 03/01. Four digits
// have to be a year, since an account's code may be grouped in the same way.
pub fn is_date(word: [u8]) -> Bool {
  var groups = [0; 3], count = 0, follows_digit = false
  for at, byte in word {
    if byte.is_digit() {
      if not follows_digit { count += 1 }
      if count > groups.size { return false }
      groups[count - 1] += 1
      if groups[count - 1] == 4 and word[at - 3..] is not ['1', '9', ..] | ['2', '0', ..] {
        return false
      }
    }

    if count == 0 { return false }
    follows_digit = byte.is_digit()
  }

  match groups {
    [1 | 2, 1 | 2, 2 | 4] | [4, 2, 2] => true
    [1 | 2, 2 | 4, 0] => word.any(byte => byte == '/' or is_letter(byte))
    else => false
  }
}

// The same for a cell, which may also be spaced as in 3 JAN 94. "20 DAM 12" begins a section's
// name.
pub fn is_date_cell(cell: [u8]) -> Bool {
  is_date(cell) and match cell.words().list() {
    [_] => true
    [_, month, _] => months.any(name => month.equals_no_case_ascii(name[..3]))
    else => false
  }
}
