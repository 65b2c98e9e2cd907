// Amounts as accounting reports print them, held exactly.

const max_places = 9
const max_units = 999_999_999_999_999_999

pub type Units = Int where -max_units <= it <= max_units
pub type Places = Int where 0 <= it <= max_places

// 12.50 is 1250 units with 2 places. Reports mix money with rates and meter readings, so the number
// of places isn't fixed.
pub data Amount { units: Units, places: Places }

pub table Notation | point: u8 | group_mark: u8 {
  decimal_point    | '.'       | ','
  decimal_comma    | ','       | '.'
}

const powers_of_ten: [u32; max_places + 1] = [
  1, 10, 100, 1_000, 10_000, 100_000, 1_000_000, 10_000_000, 100_000_000, 1_000_000_000,
]

// What an amount is worth in billionths: each place that it lacks is one more zero.
pub spec fn value(amount: Amount) -> Int { amount.units * 10.pow(9 - amount.places) }

// Returns the value in the unit that sums are kept in.
pub fn Amount.billionths(self) -> i128 {
  claim result == value(self)

  i128(@units) * powers_of_ten[max_places - @places]
}

// Asterisks fill a protected amount, or mark the level of a total.
const padding = ascii_set(" *")
const leading_padding = ascii_set(" *$")

// Reads an amount such as 1,234.50, $.75, -5, 5.00-, (5.00) or 5.00 CR. The last four are negative.
// Returns none for anything else, and for a number that's too long to hold.
pub fn read(printed: [u8], notation: Notation) -> Amount? {
  (number, is_negative) =
    split_sign(printed.trim_start_chars(leading_padding).trim_end_chars(padding))
  size = try read_unsigned(number.trim_start_chars(leading_padding), notation)
  Amount { units: if is_negative { -size.units } else { size.units }, places: size.places }
}

// Takes off one sign, so a second one is left to spoil the number.
fn split_sign(text: [u8]) -> ([u8], Bool) {
  match text {
    ['-', ..] => (text[1..], true)
    ['+', ..] => (text[1..], false)
    [.., '0'..='9'] => (text, false)
    ['(', .., ')'] => (text[1..text.size - 1], true)
    [.., '-'] => (without_suffix(text, 1), true)
    [.., '+'] => (without_suffix(text, 1), false)
    [.., 'C' | 'c', 'R' | 'r'] => (without_suffix(text, 2), true)
    [.., 'D' | 'd', 'R' | 'r'] => (without_suffix(text, 2), false)
    else => (text, false)
  }
}

fn without_suffix(text: [u8], size: Size) -> [u8] { text[..text.size - size].trim_end() }

// Groups have to be of three digits, so that 12,50 isn't taken for 1250.
fn read_unsigned(text: [u8], notation: Notation) -> Amount? {
  var units: Units = 0, run = 0, is_grouped = false, has_point = false
  for byte in text {
    if byte is '0'..='9' {
      if units > max_units / 10 { return none }
      units = units * 10 + Int(byte - '0')
      run += 1
      continue
    }

    if has_point or (is_grouped and run != 3) { return none }
    if byte == notation.point {
      has_point = true
    } else if byte == notation.group_mark and 1 <= run <= 3 and units > 0 {
      is_grouped = true
    } else {
      return none
    }

    run = 0
  }

  if run == 0 or (is_grouped and not has_point and run != 3) { return none }
  Amount { units, places: if has_point { try Places.of(run) } else { 0 } }
}

// Appends the amount as a plain decimal, such as -1234.50.
pub fn Amount.write(self, edit out: List<u8>) {
  var digits = [u8(0); 24], at = digits.size, rest = @units.abs(), written = 0
  while rest > 0 or written <= @places {
    if written == @places and written > 0 {
      at -= 1
      digits[at] = '.'
    }

    at -= 1
    digits[at] = '0' + u8(rest % 10)
    rest /= 10
    written += 1
  }

  if @units < 0 { out.push('-') }
  out.extend(digits[at..])
}

// Writes a sum as a plain decimal, with more than min_places only where it needs them.
pub fn sum_text(billionths: i128, min_places: Places) -> Text {
  sign = if billionths < 0 { "-" } else { "" }
  whole = billionths.abs() / 1_000_000_000
  digits = Int(billionths.abs() % 1_000_000_000).zero_pad(max_places)
  fraction = digits[..max(digits.trim_end_chars("0").size, min_places)]
  if fraction.is_empty() { "{sign}{whole}" } else { "{sign}{whole}.{fraction}" }
}
