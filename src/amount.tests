import ./plain_text

fn written(amount: Amount) -> Text {
  var out = List<u8>()
  amount.write(edit out)
  out.utf8_lossy()
}

fn cleaned(printed: Str) -> Text {
  written(read(printed, :decimal_point) else return "unreadable")
}

test cleaned {
  "0"                        => "0"
  "1,234,567.80"             => "1234567.80"
  "1234567.800"              => "1234567.800"
  "1 234 567.80"             => "1234567.80"
  "(1 234.56)"               => "-1234.56"
  ".05"                      => "0.05"
  "$***1,200.00"             => "1200.00"
  "1,200.00 **"              => "1200.00"
  "-   5.00"                 => "-5.00"
  "-$5.00"                   => "-5.00"
  "$-5.00"                   => "-5.00"
  "5.00-"                    => "-5.00"
  "5.00+"                    => "5.00"
  "+5.00"                    => "5.00"
  "($5.00)"                  => "-5.00"
  "5.00CR"                   => "-5.00"
  "5.00 Cr *"                => "-5.00"
  "5.00 DR"                  => "5.00"
  "9,999,999,999,999,999.99" => "9999999999999999.99"
  "0.000000001"              => "0.000000001"
}

test "what isn't plainly one amount is refused" {
  printed = each(
    "",
    "-",
    ".",
    "()",
    "CR",
    "*******",
    "5.",
    "12,50",
    "1,23,456",
    "1234,567",
    "0,123",
    ",123",
    "1,234,",
    "1,23.00",
    "1.234,56",
    "03.01.94",
    "1 234",
    "1  234.56",
    "1 23.45",
    "1234 567.00",
    "0 123.45",
    "1 234,567.00",
    "1,234 567.00",
    "1.234 567",
    "1,2O4.00",
    "-5.00-",
    "(5.00)CR",
    "(5.00",
    "1E5",
    "10,000,000,000,000,000.00",
    "0.0000000001",
  )

  expect read(printed, :decimal_point) is none
}

test "a decimal comma swaps the two marks" {
  expect read("1.234,50-", :decimal_comma) == Amount { units: -123_450, places: 2 }
  expect read("1,234.50", :decimal_comma) is none
}

test "an amount reads back as it was written" (amount: Amount) {
  expect read(written(amount), :decimal_point) == amount
}

test "an amount's value is the one that's written" (amount: Amount) {
  expect sum_text(amount.billionths(), amount.places) == written(amount)
}

test "grouped whole numbers keep their value" (units: Units) {
  expect read(units.with_commas(), :decimal_point) == Amount { units, places: 0 }
}

test "a sum is never rounded to fit the places asked for" {
  expect sum_text(-1_005_000_000, 2) == "-1.005"
  expect sum_text(i128(10_000_000_000) * 1_000_000_000_000_000_000, 0) == "10000000000000000000"
}

table Piece | text: Str {
  zero      | "0"
  one       | "1"
  group     | "234"
  point     | "."
  comma     | ","
  space     | " "
  star      | "*"
  dollar    | "$"
  minus     | "-"
  plus      | "+"
  open      | "("
  close     | ")"
  credit    | "CR"
}

test "the plain version reads the same texts as amounts" {
  notation = each(Notation.all)
  for first in Piece.all {
    for second in Piece.all {
      for third in Piece.all {
        for middle in ["", "1", "1,234.5", "1.234,5", "1 234.5", "234,5", " 234"] {
          text = "{first.text}{second.text}{middle}{third.text}"
          expect (text, read(text, notation) is not none)
            == (text, plain_text.is_amount(text, notation.point))
        }
      }
    }
  }
}
