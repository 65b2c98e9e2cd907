// Reads and writes the usual kind of amount eight bytes at a time: one with two places and no sign,
// such as 1,234.50 or 1234.50. amount.stet gives the same answers, and takes any other.

part proofs/money

import ./amount { Amount, Notation, has_minus, is_digit, is_plain, places_in, spells, with_digits }

const max_size = 16

// high and low hold the plain decimal, each with its last byte at the top.
pub type Money { cents: u64, high: u64, low: u64, high_size: Part, low_size: Part }
  // The digits that are written are those of the cents that are summed.
  claim is_decimal(top(@high, @high_size) + top(@low, @low_size), @cents)

spec fn is_decimal(text: [u8], cents: Int) -> Bool {
  is_plain(text) and has_cents(text, '.', cents)
}

spec fn has_cents(text: [u8], point: u8, cents: Int) -> Bool {
  not has_minus(text) and with_digits(0, text) == cents and places_in(text, point) == 2
}

type Part = Int where 0 <= it <= 8

pub inline fn Money.amount(self) -> Amount { Amount { units: Int(@cents), places: 2 } }

// Writes it from at on, and returns where it ends. Up to eight bytes after that are overwritten.
pub inline fn Money.write(self, edit out: [u8], at: Size) -> Size {
  claim spells(out[at..result], '.', @amount()) and is_plain(out[at..result])
  claim out[..at] == (old out)[..at]

  edit room = out[at..at + 16]
  proof rotated(@high, @high_size)
  proof rotated(@low, @low_size)
  room.store_le64(0, @high.rotate_left(8 * @high_size))
  proof loaded_word_has_bytes(room, 0)
  prove room[..@high_size] == top(@high, @high_size)
  room.store_le64(@high_size, @low.rotate_left(8 * @low_size))
  proof loaded_word_has_bytes(room, @high_size)
  prove room[..@high_size] == top(@high, @high_size)
  prove room[@high_size..@high_size + @low_size] == top(@low, @low_size)
  prove room[..@high_size + @low_size] == top(@high, @high_size) + top(@low, @low_size)
  at + @high_size + @low_size
}

// For an amount of some size: which bytes of each half it has, and how many are left without its
// group marks.
data Form { high: u64, low: u64, high_size: Part, low_size: Part }

const forms = make_forms()

fn make_forms() -> [Form; max_size + 1] {
  var made = [form_of(0); max_size + 1]
  for size, edit form in made { form = form_of(size) }
  made
}

fn form_of(size: Size) -> Form {
  (high, low) = (max(size - 8, 0), min(size, 8))
  Form {
    high: top_bytes(high),
    low: top_bytes(low),
    high_size: high - Int(high >= 3) - Int(high >= 7),
    low_size: low - Int(low >= 7),
  }
}

fn top_bytes(count: Part) -> u64 {
  if count == 0 { 0 } else { u64.max_value() <<% (64 - 8 * count) }
}

const zeros: u64 = 0x3030_3030_3030_3030

// The two halves of 0,000,000,000.00 in some notation, and the low half of 0000000000000.00.
pub type Marks { high: u64, low: u64, ungrouped: u64 }
  // Each 2c is a comma, and each 2e a full stop.
  claim (@high, @low, @ungrouped) == (0x3030_2c30_3030_2c30, 0x3030_2e30_3030_2c30, with_point)
    or (@high, @low, @ungrouped)
      == (0x3030_2e30_3030_2e30, 0x3030_2c30_3030_2e30, 0x3030_2c30_3030_3030)

pub spec fn Marks.point(self) -> u8 { byte_of(@low, 5) }

pub inline fn Marks.of(notation: Notation) -> Marks {
  claim result.point() == notation.point

  (point, mark) = (u64(notation.point ^ '0'), u64(notation.group_mark ^ '0'))
  ungrouped = zeros ^ (point << 40)
  Marks { high: zeros ^ (mark << 8) ^ (mark << 40), low: ungrouped ^ (mark << 8), ungrouped }
}

// Reads text[start..end]. The 16 bytes before end are loaded, so it returns none if there are
// fewer.
pub inline fn read(text: [u8], start: Size, end: Size, marks: Marks) -> Money? {
  claim if result is some(money) { spells(text[start..end], marks.point(), money.amount()) }

  size = end - start
  if size < 4 or size > max_size or end < max_size { return none }

  // Only an amount that's less than 1 may begin with 0.
  if text[start] -% '1' >= 9 and size > 4 { return none }

  // Taking away the marks leaves a digit's value in each of its places, and 0 in the others.
  last = text[end - max_size..end]
  (high, low, form) = (last.load_le64(0), last.load_le64(8), forms[size])
  (high_digits, low_digits) = ((high ^ marks.high) & form.high, (low ^ marks.low) & form.low)
  proof are_halves_of(last, size)
  if (faults(high_digits, two_marks) | faults(low_digits, two_marks)) != 0 {
    (high_alone, low_alone) = ((high ^ zeros) & form.high, (low ^ marks.ungrouped) & form.low)
    proof is_read_ungrouped(last, size, marks, high_alone, low_alone)
    return read_ungrouped(high_alone, low_alone, size)
  }

  proof is_read_grouped(last, size, marks, high_digits, low_digits)
  proof groups_are_closed(high_digits, low_digits, size)
  high_first = close_gap(high_digits, 1)
  Money {
    cents: grouped_value(high_digits) * 1_000_000 + grouped_value(low_digits),
    high: close_gap(high_first, 5) | zeros,
    low: close_gap(low_digits, 1) ^ with_point,
    high_size: form.high_size,
    low_size: form.low_size,
  }
}

inline fn read_ungrouped(high: u64, low: u64, size: Int) -> Money? {
  proved require 4 <= size <= max_size
  proved require high & top_mask(max(size - 8, 0)) == high and low & top_mask(min(size, 8)) == low

  if (faults(high, all_digits) | faults(low, one_mark)) != 0 { return none }
  proof is_written(high, low, max(size - 8, 0), min(size, 8))
  Money {
    cents: value(high) * 10_000_000 + value(close_gap(low, 5)),
    high: high | zeros,
    low: low ^ with_point,
    high_size: max(size - 8, 0),
    low_size: min(size, 8),
  }
}

const with_point: u64 = 0x3030_2e30_3030_3030  // 00000.00

// Each byte is 0x7f less the most that it may hold.
const all_digits: u64 = 0x7676_7676_7676_7676
const one_mark: u64 = 0x7676_7f76_7676_7676
const two_marks: u64 = 0x7676_7f76_7676_7f76

inline fn faults(digits: u64, limits: u64) -> u64 {
  ((digits +% limits) | digits) & 0x8080_8080_8080_8080
}

// Moves the bytes that are below an empty one up into it.
inline fn close_gap(bytes: u64, gap: Part) -> u64 {
  below = (u64(1) << (8 * gap)) - 1
  (bytes & ~below) | ((bytes & below) << 8)
}

// These join digits into pairs, and those into fours. The first digit is in the lowest byte.
inline fn value(digits: u64) -> u64 {
  claim if faults(digits, all_digits) == 0 {
    result
      == 10_000_000 * byte_of(digits, 0)
        + 1_000_000 * byte_of(digits, 1)
        + 100_000 * byte_of(digits, 2)
        + 10_000 * byte_of(digits, 3)
        + 1000 * byte_of(digits, 4)
        + 100 * byte_of(digits, 5)
        + 10 * byte_of(digits, 6)
        + byte_of(digits, 7)
  }

  join(digits, 100, 10_000)
}

// The second and sixth bytes are empty, and don't count.
inline fn grouped_value(digits: u64) -> u64 {
  claim if faults(digits, two_marks) == 0 {
    result
      == 100_000 * byte_of(digits, 0)
        + 10_000 * byte_of(digits, 2)
        + 1000 * byte_of(digits, 3)
        + 100 * byte_of(digits, 4)
        + 10 * byte_of(digits, 6)
        + byte_of(digits, 7)
  }

  join(digits, 10, 1000)
}

inline fn join(digits: u64, pair_weight: u64, four_weight: u64) -> u64 {
  pairs = ((digits *% (10 * 0x100 + 1)) >> 8) & 0x00ff_00ff_00ff_00ff
  fours = ((pairs *% (pair_weight * 0x1_0000 + 1)) >> 16) & 0x0000_ffff_0000_ffff
  (fours *% (four_weight * 0x1_0000_0000 + 1)) >> 32
}
