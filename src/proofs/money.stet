// Why the arithmetic on whole words in money.stet gives what their bytes spell.

part of money

// A word's last bytes.
spec fn top(word: u64, count: Int) -> [u8] {
  require 0 <= count <= 8

  [
    byte_of(word, 0),
    byte_of(word, 1),
    byte_of(word, 2),
    byte_of(word, 3),
    byte_of(word, 4),
    byte_of(word, 5),
    byte_of(word, 6),
    byte_of(word, 7),
  ][8 - count..]
}

proof fn rotated(word: u64, count: Part) {
  claim every k in 0..count {
    byte_of(word.rotate_left(8 * count), k) == top(word, count)[k]
  } by {
    cases count
  }
}

proof fn joined(number: Int, first: [u8], second: [u8]) {
  claim with_digits(number, first + second) == with_digits(with_digits(number, first), second)

  if first.size > 0 { joined(with_digit(number, first[0]), first[1..], second) }
}

spec fn with_digit(number: Int, byte: u8) -> Int {
  if is_digit(byte) { 10 * number + byte - '0' } else { number }
}

spec fn top_mask(count: Part) -> u64 {
  if count == 0 { 0 } else { u64.max_value() <<% (64 - 8 * count) }
}

// The last count bytes of a word, which should be digits but where the pattern has a mark.
spec data Half { word: u64, count: Part, pattern: u64, limits: u64 }

spec fn digits_of(half: Half) -> u64 { (half.word ^ half.pattern) & top_mask(half.count) }
spec fn text_of(half: Half) -> [u8] { top(half.word, half.count) }

spec fn is_mark(limits: u64, k: Int) -> Bool {
  (k == 5 and limits != all_digits) or (k == 1 and limits == two_marks)
}

spec fn is_sound(half: Half) -> Bool {
  [all_digits, one_mark, two_marks].has(half.limits)
    and faults(digits_of(half), half.limits) == 0
    and every k in 0..8 {
      byte = byte_of(half.pattern, k)
      if is_mark(half.limits, k) { byte is '.' | ',' } else { byte == '0' }
    }
}

proof fn half_has_bytes(half: Half) {
  require is_sound(half)
  claim every k in 0..8 {
    (byte, digit) = (byte_of(half.word, k), byte_of(digits_of(half), k))
    if k < 8 - half.count {
      digit == 0
    } else if is_mark(half.limits, k) {
      digit == 0 and byte == byte_of(half.pattern, k)
    } else {
      is_digit(byte) and Int(digit) + '0' == byte
    }
  } by bits
}

spec fn step(number: Int, half: Half, k: Int) -> Int {
  require 0 <= k < 8

  is_skipped = k < 8 - half.count or is_mark(half.limits, k)
  if is_skipped { number } else { 10 * number + byte_of(digits_of(half), k) }
}

// A number, with the digits of a half written after it.
spec fn with_half(number: Int, half: Half) -> Int {
  first_four = step(step(step(step(number, half, 0), half, 1), half, 2), half, 3)
  step(step(step(step(first_four, half, 4), half, 5), half, 6), half, 7)
}

proof fn half_is_read(number: Int, half: Half) {
  require is_sound(half)
  claim with_digits(number, text_of(half)) == with_half(number, half) by {
    half_has_bytes(half)
    cases half.count
    unfold with_digits(number, text_of(half)) 9
  }
}

proof fn places_follow(text: [u8], at: Int, point: u8) {
  require 0 <= at < text.size, text[at] == point, every k in 0..at { text[k] != point }
  claim places_in(text, point) == text[at + 1..].count(byte => is_digit(byte))

  if at > 0 { places_follow(text[1..], at - 1, point) }
}

proof fn halves_are_read(high: Half, low: Half, point: u8) {
  require is_sound(high), is_sound(low), low.count >= 3, low.limits != all_digits
  require every k in 0..8 {
    byte_of(high.pattern, k) != point and (byte_of(low.pattern, k) == point) == (k == 5)
  }

  claim has_cents(text_of(high) + text_of(low), point, with_half(with_half(0, high), low))
  claim if high.limits == all_digits and low.limits == one_mark and point == '.' {
    is_plain(text_of(high) + text_of(low))
  }

  text = text_of(high) + text_of(low)
  half_has_bytes(high)
  half_has_bytes(low)
  prove every k in 0..high.count { text[k] == byte_of(high.word, 8 - high.count + k) }
  prove every k in high.count..text.size { text[k] == byte_of(low.word, 8 - text.size + k) }
  joined(0, text_of(high), text_of(low))
  half_is_read(0, high)
  half_is_read(with_half(0, high), low)
  places_follow(text, text.size - 3, point)
  prove text[text.size - 2..] == [byte_of(low.word, 6), byte_of(low.word, 7)]
}

proof fn grouped_has_value(high: Half, low: Half) {
  require is_sound(high), is_sound(low), high.limits == two_marks, low.limits == two_marks
  require high.count == 0 or low.count == 8
  claim with_half(with_half(0, high), low)
    == grouped_value(digits_of(high)) * 1_000_000 + grouped_value(digits_of(low))

  half_has_bytes(high)
  half_has_bytes(low)
  prove with_half(0, high) == grouped_value(digits_of(high))
}

proof fn gap_is_closed(bytes: u64, gap: Int) {
  require gap == 1 or gap == 5, byte_of(bytes, gap) == 0
  claim byte_of(close_gap(bytes, gap), 0) == 0
  claim every k in 1..8 {
    byte_of(close_gap(bytes, gap), k)
      == if k <= gap { byte_of(bytes, k - 1) } else { byte_of(bytes, k) }
  } by bits
}

proof fn ungrouped_has_value(high: Half, low: Half) {
  require is_sound(high), is_sound(low), high.limits == all_digits, low.limits == one_mark
  require high.count == 0 or low.count >= 7
  claim with_half(with_half(0, high), low)
    == value(digits_of(high)) * (if low.count == 7 { 1_000_000 } else { 10_000_000 })
      + value(close_gap(digits_of(low), 5))

  half_has_bytes(high)
  half_has_bytes(low)
  gap_is_closed(digits_of(low), 5)
  prove faults(close_gap(digits_of(low), 5), all_digits) == 0 by bits
  prove with_half(0, high) == value(digits_of(high))
}

// Takes the digits of a plain decimal's halves, with nothing before the counts.
proof fn is_written(high: u64, low: u64, high_count: Part, low_count: Part) {
  require faults(high, all_digits) == 0, faults(low, one_mark) == 0
  require high & top_mask(high_count) == high, low & top_mask(low_count) == low
  require low_count >= 3, high_count == 0 or low_count >= 7
  claim is_decimal(
    top(high | zeros, high_count) + top(low ^ with_point, low_count),
    value(high) * (if low_count == 7 { 1_000_000 } else { 10_000_000 }) + value(close_gap(low, 5)),
  )

  first = Half { word: high | zeros, count: high_count, pattern: zeros, limits: all_digits }
  second = Half { word: low ^ with_point, count: low_count, pattern: with_point, limits: one_mark }
  prove digits_of(first) == high and digits_of(second) == low by bits
  halves_are_read(first, second, '.')
  ungrouped_has_value(first, second)
}

// Taking out the group marks leaves a plain decimal's digits, with the same value.
proof fn groups_are_closed(high: u64, low: u64, size: Int) {
  require 4 <= size <= max_size, faults(high, two_marks) == 0, faults(low, two_marks) == 0
  require high & top_mask(max(size - 8, 0)) == high, low & top_mask(min(size, 8)) == low
  claim is_decimal(
    top(close_gap(close_gap(high, 1), 5) | zeros, forms[size].high_size)
      + top(close_gap(low, 1) ^ with_point, forms[size].low_size),
    grouped_value(high) * 1_000_000 + grouped_value(low),
  )

  (first, second, form) = (close_gap(close_gap(high, 1), 5), close_gap(low, 1), forms[size])
  prove first & top_mask(form.high_size) == first and second & top_mask(form.low_size) == second

  prove form.low_size >= 3 and (form.low_size == 7 or (form.high_size == 0 and high == 0))

  is_written(first, second, form.high_size, form.low_size)

  prove byte_of(low, 1) == 0
    and byte_of(second, 5) == 0
    and faults(close_gap(second, 5), all_digits) == 0 by bits
  gap_is_closed(high, 1)
  gap_is_closed(close_gap(high, 1), 5)
  gap_is_closed(low, 1)
  gap_is_closed(second, 5)
  prove value(first) == grouped_value(high)
  prove value(close_gap(second, 5)) == grouped_value(low)
}

// Takes the 16 bytes that end with an amount, and what's left of them without the marks.
proof fn is_read_grouped(last: [u8], size: Int, marks: Marks, high: u64, low: u64) {
  require last.size == max_size, 4 <= size <= max_size
  require high == (last.load_le64(0) ^ marks.high) & top_mask(max(size - 8, 0))
  require low == (last.load_le64(8) ^ marks.low) & top_mask(min(size, 8))
  require faults(high, two_marks) == 0, faults(low, two_marks) == 0
  claim has_cents(
    last[max_size - size..],
    marks.point(),
    grouped_value(high) * 1_000_000 + grouped_value(low),
  )

  first = Half {
    word: last.load_le64(0),
    count: max(size - 8, 0),
    pattern: marks.high,
    limits: two_marks,
  }

  second = Half {
    word: last.load_le64(8),
    count: min(size, 8),
    pattern: marks.low,
    limits: two_marks,
  }

  are_halves_of(last, size)
  halves_are_read(first, second, marks.point())
  grouped_has_value(first, second)
}

proof fn is_read_ungrouped(last: [u8], size: Int, marks: Marks, high: u64, low: u64) {
  require last.size == max_size, 4 <= size <= max_size
  require high == (last.load_le64(0) ^ zeros) & top_mask(max(size - 8, 0))
  require low == (last.load_le64(8) ^ marks.ungrouped) & top_mask(min(size, 8))
  claim if faults(high, all_digits) == 0 and faults(low, one_mark) == 0 {
    has_cents(
      last[max_size - size..],
      marks.point(),
      value(high) * 10_000_000 + value(close_gap(low, 5)),
    )
  }

  if faults(high, all_digits) == 0 and faults(low, one_mark) == 0 {
    first = Half {
      word: last.load_le64(0),
      count: max(size - 8, 0),
      pattern: zeros,
      limits: all_digits,
    }

    second = Half {
      word: last.load_le64(8),
      count: min(size, 8),
      pattern: marks.ungrouped,
      limits: one_mark,
    }

    prove digits_of(first) == high and digits_of(second) == low
    are_halves_of(last, size)
    halves_are_read(first, second, marks.point())
    ungrouped_has_value(first, second)
    prove with_half(with_half(0, first), second)
        == value(high) * 10_000_000 + value(close_gap(low, 5)) by {
      cases size == 7
    }
  }
}

proof fn are_halves_of(last: [u8], size: Int) {
  require last.size == max_size, 4 <= size <= max_size
  claim last[max_size - size..]
    == top(last.load_le64(0), max(size - 8, 0)) + top(last.load_le64(8), min(size, 8))
  claim forms[size].high == top_mask(max(size - 8, 0)) and forms[size].low == top_mask(min(size, 8))
}
