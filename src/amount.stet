// Amounts as accounting reports print them, held exactly.

part proofs/amount

const max_places = 9
const max_units = 999_999_999_999_999_999

pub type Units = Int where -max_units <= it <= max_units
pub type Places = Int where 0 <= it <= max_places

// 12.50 is 1250 units with 2 places. Reports mix money with rates and meter readings, so the number
// of places isn't fixed.
pub data Amount { units: Units, places: Places }

pub table Notation | point: u8 | group_mark: u8 {
  decimal_point    | '.'       | ','
  decimal_comma    | ','       | '.'
}

const powers_of_ten: [u32; max_places + 1] = [
  1, 10, 100, 1_000, 10_000, 100_000, 1_000_000, 10_000_000, 100_000_000, 1_000_000_000,
]

// What an amount is worth in billionths: each place that it lacks is one more zero.
pub spec fn value(amount: Amount) -> Int { amount.units * 10.power(9 - amount.places) }

// Returns the value in the unit that sums are kept in.
pub fn Amount.billionths(self) -> i128 {
  claim result == value(self)

  i128(@units) * powers_of_ten[max_places - @places]
}

// Whether a text says just this amount, going by its digits, its point and its sign.
pub spec fn spells(text: [u8], point: u8, amount: Amount) -> Bool {
  amount.units == (if has_minus(text) { -with_digits(0, text) } else { with_digits(0, text) })
    and amount.places == places_in(text, point)
}

// A number, with all of a text's digits written after it.
pub spec fn with_digits(number: Int, text: [u8]) -> Int {
  first = text.first() else return number
  with_digits(if is_digit(first) { 10 * number + first - '0' } else { number }, text[1..])
}

// How many digits come after the point.
pub spec fn places_in(text: [u8], point: u8) -> Int {
  first = text.first() else return 0
  if first == point { text[1..].count(byte => is_digit(byte)) } else { places_in(text[1..], point) }
}

pub spec fn is_digit(byte: u8) -> Bool { '0' <= byte <= '9' }

// The C is that of CR.
pub spec fn has_minus(text: [u8]) -> Bool {
  any byte in text { byte is '-' | '(' | 'C' | 'c' }
}

// Whether a text has only digits and full stops, after a minus sign if there's one.
pub spec fn is_plain(text: [u8]) -> Bool {
  every at, byte in text { is_digit(byte) or byte == '.' or (at == 0 and byte == '-') }
}

spec fn is_in_number(byte: u8) -> Bool { is_digit(byte) or byte is '.' | ',' }

spec fn is_around_number(byte: u8) -> Bool {
  byte.is_space() or byte is '*' | '$' | '-' | '+' | '(' | ')' | 'C' | 'c' | 'D' | 'd' | 'R' | 'r'
}

// Asterisks fill a protected amount, or mark the level of a total.
const padding = ascii_set(" *")
const leading_padding = ascii_set(" *$")

// Reads an amount such as 1,234.50, 1 234.50, $.75, -5, 5.00-, (5.00) or 5.00 CR. The last four are
// negative. Returns none for anything else, and for a number that's too long to hold.
pub fn read(printed: [u8], notation: Notation) -> Amount? {
  // No digit is lost or rounded, and neither is the sign.
  claim if result is some(amount) { spells(printed, notation.point, amount) }

  // Nothing is read past a smudge, such as the O of 1,2O4.00.
  claim if result is not none {
    every byte in printed { is_in_number(byte) or is_around_number(byte) }
  }

  signed = printed.trim_start_chars(leading_padding).trim_end_chars(padding)
  (number, is_negative) = split_sign(signed)
  digits = number.trim_start_chars(leading_padding)
  size = try read_unsigned(digits, notation)

  spec trimmed = printed.trim_start_chars(leading_padding)
  proof is_cut_from(printed, printed.size - trimmed.size, printed.size)
  proof is_cut_from(trimmed, 0, signed.size)
  proof is_cut_from(number, number.size - digits.size, number.size)
  Amount { units: if is_negative { -size.units } else { size.units }, places: size.places }
}

// Takes off one sign, so a second one is left to spoil the number.
fn split_sign(text: [u8]) -> ([u8], Bool) {
  claim has_same_number(text, result.0)
  claim has_minus(text) == (result.1 or has_minus(result.0))

  (number, is_negative) = match text {
    ['-', ..] => (text[1..], true)
    ['+', ..] => (text[1..], false)
    [.., '0'..='9'] => (text, false)
    ['(', .., ')'] => (text[1..text.size - 1], true)
    [.., '-'] => (without_suffix(text, 1), true)
    [.., '+'] => (without_suffix(text, 1), false)
    [.., 'C' | 'c', 'R' | 'r'] => (without_suffix(text, 2), true)
    [.., 'D' | 'd', 'R' | 'r'] => (without_suffix(text, 2), false)
    else => (text, false)
  }

  spec start = Int(text is ['-' | '+', ..] | ['(', .., ')'])
  proof is_cut_from(text, start, start + number.size)
  (number, is_negative)
}

fn without_suffix(text: [u8], size: Size) -> [u8] { text[..text.size - size].trim_end() }

// Groups have to be of three digits, so that 12,50 isn't taken for 1250. Spaces may separate them
// only if there are places too, since 12 450 could be two numbers.
fn read_unsigned(text: [u8], notation: Notation) -> Amount? {
  claim if result is some(amount) {
    amount.units == with_digits(0, text) and amount.places == places_in(text, notation.point)
  }

  claim if result is not none {
    every byte in text { is_in_number(byte) or byte == ' ' }
  }

  var units: Units = 0, run = 0, mark: u8? = none, has_point = false
  for at, byte in text {
    invariant with_digits(units, text[at..]) == with_digits(0, text)
    invariant places_in(text, notation.point)
      == if has_point {
        run + text[at..].count(each => is_digit(each))
      } else {
        places_in(text[at..], notation.point)
      }

    if byte is '0'..='9' {
      if units > max_units / 10 { return none }
      units = units * 10 + Int(byte - '0')
      run += 1
      continue
    }

    if has_point or (mark is not none and run != 3) { return none }
    if byte == notation.point {
      has_point = true
    } else if (byte == notation.group_mark or byte == ' ') and 1 <= run <= 3 and units > 0 {
      if mark is some(earlier) and earlier != byte { return none }
      mark = byte
    } else {
      return none
    }

    run = 0
  }

  if run == 0 or (mark is not none and not has_point and (run != 3 or mark == ' ')) { return none }
  Amount { units, places: if has_point { try Places.of(run) } else { 0 } }
}

// Appends the amount as a plain decimal, such as -1234.50.
pub fn Amount.write(self, edit out: List<u8>) {
  claim (old out).is_prefix_of(out)
  claim spells(out[old out.size..], '.', self) and is_plain(out[old out.size..])

  var digits = [u8(0); 24], at = digits.size, rest = @units.abs(), written = 0
  while rest > 0 or written <= @places {
    invariant rest >= 0 and with_digits(rest, digits[at..]) == @units.abs()
    invariant written == digits[at..].count(byte => is_digit(byte))
    invariant places_in(digits[at..], '.') == if written > @places { @places } else { 0 }
    invariant every byte in digits[at..] { is_digit(byte) or byte == '.' }

    if written == @places and written > 0 {
      at -= 1
      digits[at] = '.'
    }

    at -= 1
    digits[at] = '0' + u8(rest % 10)
    rest /= 10
    written += 1
  }

  if @units < 0 { out.push('-') }
  out.extend(digits[at..])
}

// Writes a sum as a plain decimal, with more than min_places only where it needs them.
pub fn sum_text(billionths: i128, min_places: Places) -> Text {
  sign = if billionths < 0 { "-" } else { "" }
  whole = billionths.abs() / 1_000_000_000
  digits = Int(billionths.abs() % 1_000_000_000).zero_pad(max_places)
  fraction = digits[..max(digits.trim_end_chars("0").size, min_places)]
  if fraction.is_empty() { "{sign}{whole}" } else { "{sign}{whole}.{fraction}" }
}
