// Reads an amount that comes after some digits, which mustn't be taken for part of it.
fn read_alone(printed: [u8], notation: Notation) -> Money? {
  read(concat(["1,234,567,890.12", printed]), 16, 16 + printed.size, Marks.of(notation))
}

fn expect_same_as_general(printed: [u8], notation: Notation) {
  money = read_alone(printed, notation) else return
  general = amount.read(printed, notation)
  expect (printed, general) == (printed, money.amount())

  var quick = [u8(0); 32], slow = List<u8>()
  end = money.write(edit quick, 3)
  money.amount().write(edit slow)
  expect quick[3..end] == slow
}

fn printed(cents: Int, is_grouped: Bool, notation: Notation) -> List<u8> {
  whole = if is_grouped { (cents / 100).with_commas() } else { "{cents / 100}" }
  marked = whole.bytes.replace(",", [notation.group_mark])
  concat([marked, [notation.point], (cents % 100).zero_pad(2)])
}

test "any amount that fits is read" (seed: u64, is_grouped: Bool, notation: Notation) {
  for digits in 0..=12 {
    cents = Int((seed *% 0x9e37_79b9_7f4a_7c15) % u64(10.pow(digits)))
    text = printed(cents, is_grouped, notation)
    expect read_alone(text, notation)?.amount() == Amount { units: cents, places: 2 }
    expect_same_as_general(text, notation)
  }
}

test "an amount with any byte changed is read as the general code reads it, or left to that" {
  notation = each(Notation.all)
  whole = printed(each(908_070_605_040_302, 100_000_000_000_000), each(true, false), notation)
  for start in 0..whole.size {
    for at in start..whole.size {
      var text = copy whole
      for byte in 0..256 {
        text[at] = u8(byte)
        expect_same_as_general(text[start..], notation)
      }
    }
  }
}
