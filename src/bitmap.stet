// One bit for each position of a page or a line, searched 64 positions at a time.

// The positions from start up to end, which is left out.
pub data Span { start: Int, end: Int }

pub fn Span.size(self) -> Int { @end - @start }
pub fn Span.is_empty(self) -> Bool { @end <= @start }

// The last word is a spare, so that a window can start at any position.
pub type Bitmap { words: List<u64> }

// Makes a clear bitmap with room for the positions from 0 to size.
pub fn Bitmap.new(size: Size) -> Bitmap { Bitmap { words: List.filled(size / 64 + 2, u64(0)) } }

// Sets the positions from 64 * block on that are set in bits.
pub inline fn Bitmap.add_block(edit self, block: Size, bits: u64) { @words[block] |= bits }

// Sets each position that's set in a span of another bitmap, counting from the span's start.
pub fn Bitmap.overlay(edit self, other: Bitmap, span: Span) {
  for block in 0..span.size().ceil_div(64) {
    @words[block] |= other.window(span.start + 64 * block, span.end)
  }
}

// Returns the positions of self that lie between two set positions of neighbors.
pub fn Bitmap.between(self, neighbors: Bitmap) -> Bitmap {
  Bitmap { words: List.filled_by(@words.size, block => @words[block] & neighbors.flanked(block)) }
}

// Returns a copy with each gap of one position filled in.
pub fn Bitmap.bridged(self) -> Bitmap {
  Bitmap { words: List.filled_by(@words.size, block => @words[block] | @flanked(block)) }
}

inline fn Bitmap.flanked(self, block: Size) -> u64 {
  before = if block > 0 { @words[block - 1] } else { 0 }
  after = if block + 1 < @words.size { @words[block + 1] } else { 0 }
  ((@words[block] <<% 1) | (before >> 63)) & ((@words[block] >> 1) | (after <<% 63))
}

// Returns the 64 bits from a position on, without those from end on.
inline fn Bitmap.window(self, at: Size, end: Int) -> u64 {
  require at < end

  shift = at % 64
  bits = (@words[at / 64] >> shift) | ((@words[at / 64 + 1] <<% 1) <<% (63 - shift))
  if end - at < 64 { bits & ((u64(1) << (end - at)) - 1) } else { bits }
}

pub fn Bitmap.has(self, at: Size) -> Bool { (@words[at / 64] >> (at % 64)) & 1 == 1 }

// Returns the first set position in start..end, or else end.
pub fn Bitmap.first_set(self, start: Size, end: Size) -> Size {
  var at = start
  while at < end {
    bits = @window(at, end)
    if bits != 0 { return at + bits.trailing_zeros() }
    at += 64
  }

  end
}

// Returns the first clear position in start..end, or else end.
pub fn Bitmap.first_clear(self, start: Size, end: Size) -> Size {
  var at = start
  while at < end {
    bits = ~@window(at, end)
    if bits != 0 { return at + bits.trailing_zeros() }
    at += 64
  }

  end
}

// Returns the position after the last set one in start..end, or else start.
pub fn Bitmap.after_last_set(self, start: Size, end: Size) -> Size {
  var limit = end
  while limit > start {
    at = max(limit - 64, start)
    bits = @window(at, limit)
    if bits != 0 { return at + bits.bit_width() }
    limit = at
  }

  start
}

pub fn Bitmap.count(self, start: Size, end: Size) -> Int {
  var count = 0
  for at in start..end by 64 { count += @window(at, end).count_ones() }
  count
}

// Returns the runs of set positions in start..end.
pub fn Bitmap.runs(self, start: Size, end: Size) -> List<Span> {
  var runs = List<Span>(), at = @first_set(start, end)
  while at < end {
    run_end = @first_clear(at, end)
    runs.push(Span { start: at, end: run_end })
    at = @first_set(run_end, end)
  }

  runs
}
