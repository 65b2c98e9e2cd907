// Runs of alternating bits, which are often long enough to cross a word.
type Lengths = List<Length> where it.size <= 12
type Length = Int where 0 <= it <= 140

fn bits_of(lengths: Lengths) -> List<Bool> {
  var bits = List<Bool>()
  for index, length in lengths { bits.grow_by(length, index % 2 == 1) }
  bits
}

fn bitmap_of(bits: [Bool]) -> Bitmap {
  var bitmap = Bitmap.new(bits.size)
  for at, bit in bits { bitmap.words[at / 64] |= u64(Int(bit)) << (at % 64) }
  bitmap
}

test "searches agree with a list of bits" (lengths: Lengths, a: u16, b: u16) {
  bits = bits_of(lengths)
  bitmap = bitmap_of(bits)
  start = Int(a) % (bits.size + 1)
  end = bits.size - Int(b) % (bits.size - start + 1)
  part = bits[start..end]
  expect bitmap.first_set(start, end) == start + (part.find(true) else part.size)
  expect bitmap.first_clear(start, end) == start + (part.find(false) else part.size)
  expect bitmap.after_last_set(start, end) == start + (part.find_last_where(bit => bit) else -1) + 1
  first = bitmap.first_set(start, end)
  expect bitmap.trimmed(start, end) == Span { start: first, end: bitmap.after_last_set(first, end) }

  var from_runs = List.filled(part.size, false), last_end = -1
  for run in bitmap.runs(start, end, 1) {
    expect last_end < run.start < run.end
    from_runs[run.start - start..run.end - start].fill(true)
    last_end = run.end
  }

  expect from_runs == part

  bridged = bitmap_of(List.filled_by(part.size, at => {
    part[at] or (part.get(at - 1) == true and part.get(at + 1) == true)
  }))

  expect bitmap_of(part).runs(0, part.size, 2) == bridged.runs(0, part.size, 1)

  var overlaid = Bitmap.new(part.size)
  overlaid.overlay(bitmap, Span { start, end })
  expect overlaid == bitmap_of(part)
}

test "a line's mask is searched as a bitmap is" (lengths: Lengths, size: u8) {
  var bits = bits_of(lengths)
  bits.grow_to(line_room, false)
  end = min(Int(size), line_room)
  mask = bitmap_of(bits).line(0).before(end)
  expect mask.first_set() == (bits[..end].find(true) else line_room)
  expect mask.after_last_set() == (bits[..end].find_last(true) else -1) + 1
}

test "neighbors are seen across the edge of a word" {
  gap = each(1, 61, 62, 63, 64, 65, 127, 128)
  sides = bitmap_of(List.filled_by(130, at => (at - gap).abs() == 1))
  expect sides.runs(0, 130, 2) == [Span { start: gap - 1, end: gap + 2 }]

  end = each(129, 130)
  around = bitmap_of(List.filled_by(130, at => at != gap))
  expect around.runs(0, end, 2) == [Span { start: 0, end: if gap == end - 1 { gap } else { end } }]
}
