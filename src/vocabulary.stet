// The words that tell what a line is, and quick ways to look one up.

pub type Kind =
  | name  // any word that's not in the vocabulary
  | number
  | filler
  | total
  | grand
  | report
  | page
  | end
  | carried
  | forward
  | over
  | carry_mark
  | balance
  | opening
  | continued

table words_of(kind: Kind) -> Str {
  :name or :number => ""
  :filler          => "for of on to from this next previous no sub amount cr dr"
  :total           => "total totals subtotal subtotals sub-total sub-totals"
  :grand           => "grand"
  :report          => "report final"
  :page            => "page"
  :end             => "end"
  :carried         => "carried brought carry"
  :forward         => "forward fwd"
  :over            => "over down"
  :carry_mark      => "b/f c/f b/fwd c/fwd b/d c/d"
  :balance         => "balance bal"
  :opening         => "opening closing"
  :continued       => "continued cont cont'd contd"
}

// These only count in the wordings of carry.stet, and are names anywhere else.
pub const balance_times: List<Text> = [
  "beginning", "beg", "starting", "ending", "end", "previous", "prior",
]

pub const forwarded = "forwarded"

// So do these, in a date.
pub const date_leads: List<Text> = ["as", "at", "on"]

pub const months: List<Text> = [
  "january", "february", "march", "april", "may", "june", "july", "august", "september", "october",
  "november", "december",
]

pub const punctuation = ascii_set("*=-_:.,()$+")

pub fn kind_of(printed: [u8]) -> Kind {
  word = printed.trim_chars(punctuation)
  if word.is_empty() { return :filler }
  if word[0].is_digit() { return :number }
  if word.size > longest_word { return :name }
  slots[find_slot(slots, Key.of(word))].kind
}

// Goes through a text's words, eight bytes at a time.
pub type Words { text: [u8], at: Size = 0 }

// first_bytes has the eight bytes from its start on.
pub data Word { text: [u8], first_bytes: u64 }

pub inline fn words(text: [u8]) -> Words { Words { text } }

pub Words is Iterator {
  inline fn next(edit self) -> Word? {
    start = skip(@text, @at, bytes => bytes ^ spaces)
    if start == @text.size { return none }
    @at = skip(@text, start, first_space)
    Word { text: @text[start..@at], first_bytes: @text[start..].load_le64_padded() }
  }
}

const spaces: u64 = 0x2020_2020_2020_2020

// Returns the first place from start on at which stops sets a bit, or else the end.
inline fn skip(text: [u8], start: Size, stops: fn(u64) -> u64) -> Size {
  var at = start
  while at + 8 <= text.size {
    found = stops(text.load_le64(at))
    if found != 0 { return at + found.trailing_zeros() / 8 }
    at += 8
  }

  min(at + stops(text[at..].load_le64_padded()).trailing_zeros() / 8, text.size)
}

// The lowest bit that this sets is in the first space.
inline fn first_space(bytes: u64) -> u64 {
  ((bytes ^ spaces) -% each_byte) & ~(bytes ^ spaces) & (0x80 * each_byte)
}

// The same as kind_of, but most words take only their first bytes.
pub inline fn Word.kind(self) -> Kind {
  if u8.wrap(@first_bytes).is_digit() { return :number }
  stem = stem_of(@first_bytes)
  if not is_known(stem) { return :name }
  if stem.bit_width().ceil_div(8) < @text.size { return kind_of(@text) }
  slots[find_slot(slots, Key { low: stem, high: u64(@text.size) << 56 })].kind
}

const longest_word = 15

// A word's bytes in lower case, and its size in the last byte.
data Key { low: u64 = 0, high: u64 = 0 }

inline fn Key.of(word: [u8]) -> Key {
  high = if word.size > 8 { lower_case(word[8..].load_le64_padded()) } else { 0 }
  Key { low: lower_case(word.load_le64_padded()), high: high | (u64(word.size) << 56) }
}

const each_byte: u64 = 0x0101_0101_0101_0101

// Sets the top bit of each byte that's in first..=last, which are ASCII.
inline fn bytes_in(bytes: u64, first: u8, last: u8) -> u64 {
  ascii = bytes & (0x7f * each_byte)
  from_first = ascii + u64(0x80 - first) * each_byte
  past_last = ascii + u64(0x7f - last) * each_byte
  from_first & ~past_last & ~bytes & (0x80 * each_byte)
}

inline fn lower_case(bytes: u64) -> u64 { bytes | (bytes_in(bytes, 'A', 'Z') >> 2) }

inline fn hash(bytes: u64) -> u64 { bytes *% 0x9e37_79b9_7f4a_7c15 }

// A hash table, which is mostly empty.
data Slot { key: Key = Key {}, kind: Kind = :name }

const slots: [Slot; 256] = filled_slots()

fn filled_slots() -> [Slot; 256] {
  var filled = [Slot {}; 256]
  for kind in Kind.all {
    for word in words_of(kind).words() {
      at = find_slot(filled, Key.of(word))
      filled[at] = Slot { key: Key.of(word), kind }
    }
  }

  filled
}

// Returns the slot that has the key, or the empty one where it would be.
inline fn find_slot(table: [Slot; 256], key: Key) -> u8 {
  var at = u8(hash(key.low) >> 56)
  while table[at].kind is not :name and table[at].key != key { at +%= 1 }
  at
}

// Takes the first eight bytes of a word, and of whatever follows it. True means that no word here
// begins with the same letters, so it's a name however it's split or respelled. False says nothing.
pub inline fn is_surely_name(first_bytes: u64) -> Bool { not is_known(stem_of(first_bytes)) }

// Returns the letters that come before anything else, in lower case.
inline fn stem_of(bytes: u64) -> u64 {
  lower = bytes | (0x20 * each_byte)
  others = (bytes_in(lower, 'a', 'z') >> 7) ^ each_byte
  lower & (others -% 1) & ~others
}

// A few other stems have the same bit as a known one.
inline fn is_known(stem: u64) -> Bool {
  at = bit_of(stem)
  (stems[at / 64] >> (at % 64)) & 1 == 1
}

inline fn bit_of(stem: u64) -> Int { Int(hash(stem) >> 50) }

const stems: [u64; 256] = known_stems()

fn known_words() -> List<Text> {
  in_dates = date_leads + months + months.map(name => copy name[..3])
  Kind.all.map(kind => copy words_of(kind)) + balance_times + [forwarded] + in_dates
}

fn known_stems() -> [u64; 256] {
  var bits = [u64(0); 256]

  // Some are empty, which is the stem of a number.
  for word in known_words().join(" ").split(' ') {
    at = bit_of(stem_of(word.bytes.load_le64_padded()))
    bits[at / 64] |= u64(1) << (at % 64)
  }

  bits
}

// Takes the last four bytes of a word, or of a text that ends with it.
pub inline fn may_end_continued(last_bytes: u32) -> Bool {
  (lower, known) = (last_bytes | 0x2020_2020, continued_endings)
  lower == known[0] or lower == known[1] or lower == known[2] or lower == known[3]
}

const continued_endings = make_continued_endings()

fn make_continued_endings() -> [u32; 4] {
  var made = [u32(0); 4]
  made.copy_from(words_of(:continued).words().map(word => word.last_bytes(4).bytes.load_le32(0)))
  made
}
