// One bit for each position of a page or a line, searched 64 positions at a time.

import masks

// The positions from start up to end, which is left out.
pub data Span { start: Int, end: Int }

pub fn Span.size(self) -> Int { @end - @start }
pub fn Span.is_empty(self) -> Bool { @end <= @start }

// Returns a mask of that many positions, or of as many as a block has.
pub inline fn low_bits(count: Int) -> u64 { low_bit_masks[count.clamp(0, 64)] }

const low_bit_masks = make_low_bit_masks()

fn make_low_bit_masks() -> [u64; 65] {
  var made = [u64.max_value(); 65]
  for count in 0..64 { made[count] = (u64(1) << count) - 1 }
  made
}

// Every line of a page has room for this many positions, which is more than a printer had.
pub const line_room = 192

// A mask of a line's first positions, which is searched without a branch.
pub data LineMask { left: u64 = 0, middle: u64 = 0, right: u64 = 0 }

pub inline fn LineMask.of(text: [u8], is_set: fn(u8) -> Bool) -> LineMask {
  require text.size == line_room

  LineMask {
    left: masks.bitmask_x64(k => is_set(text[k])),
    middle: masks.bitmask_x64(k => is_set(text[64 + k])),
    right: masks.bitmask_x64(k => is_set(text[128 + k])),
  }
}

const line_starts = make_line_starts()

fn make_line_starts() -> [LineMask; line_room + 1] {
  var made = [LineMask {}; line_room + 1]
  for size, edit mask in made {
    mask = LineMask {
      left: low_bits(size),
      middle: low_bits(size - 64),
      right: low_bits(size - 128),
    }
  }

  made
}

// Clears the positions from end on.
pub inline fn LineMask.before(self, end: Size) -> LineMask {
  kept = line_starts[end]
  LineMask { left: @left & kept.left, middle: @middle & kept.middle, right: @right & kept.right }
}

// Sets the positions in start..end.
pub inline fn LineMask.with_span(self, start: Size, end: Size) -> LineMask {
  (before, upto) = (line_starts[start], line_starts[end])
  LineMask {
    left: @left | (upto.left & ~before.left),
    middle: @middle | (upto.middle & ~before.middle),
    right: @right | (upto.right & ~before.right),
  }
}

pub inline fn LineMask.inverted(self) -> LineMask {
  LineMask { left: ~@left, middle: ~@middle, right: ~@right }
}

pub inline fn LineMask.without(self, other: LineMask) -> LineMask {
  LineMask {
    left: @left & ~other.left,
    middle: @middle & ~other.middle,
    right: @right & ~other.right,
  }
}

pub inline fn LineMask.overlaps(self, other: LineMask) -> Bool {
  (@left & other.left) | (@middle & other.middle) | (@right & other.right) != 0
}

// Returns line_room if none is set.
pub inline fn LineMask.first_set(self) -> Size {
  (left, middle, right) =
    (@left.trailing_zeros(), 64 + @middle.trailing_zeros(), 128 + @right.trailing_zeros())
  later = if @middle != 0 { middle } else { right }
  if @left != 0 { left } else { later }
}

// Returns 0 if none is set.
pub inline fn LineMask.after_last_set(self) -> Size {
  (left, middle, right) = (@left.bit_width(), 64 + @middle.bit_width(), 128 + @right.bit_width())
  earlier = if @middle != 0 { middle } else { left }
  if @right != 0 { right } else { earlier }
}

// The last word is a spare, so that a window can start at any position.
pub type Bitmap { words: List<u64> }

// Makes a clear bitmap with room for the positions from 0 to size.
pub fn Bitmap.new(size: Size) -> Bitmap { Bitmap { words: List.filled(size / 64 + 2, u64(0)) } }

pub fn Bitmap.grow_to(edit self, size: Size) { @words.grow_to(size / 64 + 2, 0) }

// Replaces the positions from 64 * block on.
pub inline fn Bitmap.set_block(edit self, block: Size, bits: u64) { @words[block] = bits }

// Each line's origin begins a block.
pub inline fn Bitmap.set_line(edit self, origin: Size, mask: LineMask) {
  edit words = @words[origin / 64..origin / 64 + 3]
  (words[0], words[1], words[2]) = (mask.left, mask.middle, mask.right)
}

pub inline fn Bitmap.line(self, origin: Size) -> LineMask {
  words = @words[origin / 64..origin / 64 + 3]
  LineMask { left: words[0], middle: words[1], right: words[2] }
}

// Sets each position that's set in a span of another bitmap, counting from the span's start.
pub fn Bitmap.overlay(edit self, other: Bitmap, span: Span) {
  for block in 0..span.size().ceil_div(64) {
    @words[block] |= other.window(span.start + 64 * block, span.end)
  }
}

// Returns the 64 bits from a position on, without those from end on.
pub inline fn Bitmap.window(self, at: Size, end: Int) -> u64 {
  words = @words[at / 64..at / 64 + 2]
  shift = at % 64
  ((words[0] >> shift) | ((words[1] <<% 1) <<% (63 - shift))) & low_bits(end - at)
}

pub inline fn Bitmap.has(self, at: Size) -> Bool { (@words[at / 64] >> (at % 64)) & 1 == 1 }

// Whether the two positions before this one are clear.
pub fn Bitmap.is_after_gap(self, at: Size) -> Bool { @window(at - 2, at) == 0 }

// Returns the first set position in start..end, or else end.
pub fn Bitmap.first_set(self, start: Size, end: Size) -> Size {
  var at = start
  while at < end {
    bits = @window(at, end)
    if bits != 0 { return at + bits.trailing_zeros() }
    at += 64
  }

  end
}

// Returns the first clear position in start..end, or else end.
pub fn Bitmap.first_clear(self, start: Size, end: Size) -> Size {
  var at = start
  while at < end {
    bits = ~@window(at, end)
    if bits != 0 { return at + bits.trailing_zeros() }
    at += 64
  }

  end
}

// Returns the position after the last set one in start..end, or else start.
pub fn Bitmap.after_last_set(self, start: Size, end: Size) -> Size {
  var limit = end
  while limit > start {
    at = max(limit - 64, start)
    bits = @window(at, limit)
    if bits != 0 { return at + bits.bit_width() }
    limit = at
  }

  start
}

// Narrows start..end to its set positions, or to nothing at its end.
pub inline fn Bitmap.trimmed(self, start: Size, end: Size) -> Span {
  if end - start > 64 {
    first = @first_set(start, end)
    return Span { start: first, end: @after_last_set(first, end) }
  }

  bits = @window(start, end)
  if bits == 0 { return Span { start: end, end } }
  Span { start: start + bits.trailing_zeros(), end: start + bits.bit_width() }
}

// Returns the end of the run of set positions at start. A gap that's narrower than min_gap, which
// is 1 or 2, doesn't end a run.
pub inline fn Bitmap.run_end(self, start: Size, end: Size, min_gap: Int) -> Size {
  var at = start
  while at < end {
    clear = ~@window(at, end)
    gaps = clear & (clear >> (min_gap - 1))
    if gaps != 0 { return at + gaps.trailing_zeros() }
    at += 62
  }

  end
}

// Calls visit with each run of set positions in start..end.
pub inline fn Bitmap.each_run(self, start: Size, end: Size, min_gap: Int, visit: fn(Span)) {
  var at = @first_set(start, end)
  while at < end {
    run = Span { start: at, end: @run_end(at, end, min_gap) }
    visit(run)
    at = @first_set(run.end, end)
  }
}

pub fn Bitmap.runs(self, start: Size, end: Size, min_gap: Int) -> List<Span> {
  var runs = List<Span>()
  @each_run(start, end, min_gap, run => runs.push(run))
  runs
}
