// Runs of alternating bits, which are often long enough to cross a word.
type Lengths = List<Length> where it.size <= 12
type Length = Int where 0 <= it <= 140

fn bits_of(lengths: Lengths) -> List<Bool> {
  var bits = List<Bool>()
  for index, length in lengths { bits.grow_by(length, index % 2 == 1) }
  bits
}

fn bitmap_of(bits: [Bool]) -> Bitmap {
  var bitmap = Bitmap.new(bits.size)
  for at, bit in bits { bitmap.add_block(at / 64, u64(Int(bit)) << (at % 64)) }
  bitmap
}

test "searches agree with a list of bits" (lengths: Lengths, a: u16, b: u16) {
  bits = bits_of(lengths)
  bitmap = bitmap_of(bits)
  start = Int(a) % (bits.size + 1)
  end = bits.size - Int(b) % (bits.size - start + 1)
  part = bits[start..end]
  expect bitmap.first_set(start, end) == start + (part.find(true) else part.size)
  expect bitmap.first_clear(start, end) == start + (part.find(false) else part.size)
  expect bitmap.after_last_set(start, end) == start + (part.find_last_where(bit => bit) else -1) + 1
  expect bitmap.count(start, end) == part.count(bit => bit)

  var from_runs = List.filled(part.size, false), last_end = -1
  for run in bitmap.runs(start, end) {
    expect last_end < run.start < run.end
    from_runs[run.start - start..run.end - start].fill(true)
    last_end = run.end
  }

  expect from_runs == part

  var overlaid = Bitmap.new(part.size)
  overlaid.overlay(bitmap, Span { start, end })
  expect overlaid == bitmap_of(part)
}

test "neighbors are seen across the edge of a word" {
  gap = each(1, 62, 63, 64, 65, 127, 128)
  sides = bitmap_of(List.filled_by(130, at => (at - gap).abs() == 1))
  expect sides.bridged().runs(0, 130) == [Span { start: gap - 1, end: gap + 2 }]

  everywhere = bitmap_of(List.filled(130, true))
  expect everywhere.between(sides).runs(0, 130) == [Span { start: gap, end: gap + 1 }]
}
