// A whole report, which is read in batches of pages.

import ./amount { Notation }
import ./columns { UnknownTitle }
import ./layout { Layout }
import ./pagination { Pagination }
import ./source { Source }
import ./survey { Findings }

// A batch and its CSV stay in a core's cache.
pub const usual_batch_size = 256 * 1024

const byte_order_mark = "\u{feff}"

pub type Report {
  pub readonly pages: Pages,
  pub readonly layout: Layout,
  pub readonly unknown_unsummed: UnknownTitle?,  // which only --roles allows
}

pub type Pages { source: Source, start: Size, pagination: Pagination, batch_size: Size }

// The pages in start..end of the source. The lead-in is the last page or so before them.
pub data Batch { number: Size, lead_in: Size, start: Size, end: Size }

// The batches that haven't been read yet.
pub type Batches { pub readonly number: Size = 0, lead_in: Size, start: Size }

pub fn Report.open(
  take source: Source,
  notation: Notation,
  unsummed: [Text],
  batch_size: Size = usual_batch_size,
) -> Report {
  // No column goes unchecked unless it was named.
  claim if succeeds { survey.obeys(result.layout, unsummed) }

  pages = Pages.new(source, batch_size)
  Findings { layout, unknown_unsummed } = survey.find_layout(pages, notation, unsummed)
  Report { pages, layout, unknown_unsummed }
}

fn Pages.new(take source: Source, batch_size: Size) -> Pages {
  start = if source.read(0, byte_order_mark.size) == byte_order_mark.bytes {
    byte_order_mark.size
  } else {
    0
  }

  var heading: List<u8>? = none, at = start
  while heading is none and at < source.size() {
    lines = read_lines(source, at, batch_size)
    heading = pagination.find_heading(lines).map(line => copy line)
    at += lines.size
  }

  Pages { source, start, pagination: Pagination { heading }, batch_size }
}

// Reads as far as the end of a line, which is usually a little short of size.
fn read_lines(source: Source, at: Size, size: Size) -> List<u8> {
  var asked = size
  loop {
    var text = source.read(at, asked)
    if at + text.size == source.size() { return text }
    text.truncate(pagination.whole_lines(text).size)
    if not text.is_empty() { return text }
    asked *= 2
  }
}

pub fn Pages.batches(self) -> Batches { Batches { lead_in: @start, start: @start } }

// Reads only enough to find where the batch ends.
pub fn Pages.next_batch(self, edit rest: Batches) -> Batch? {
  if rest.start == @source.size() { return none }

  // The lead-in is made long enough to be more than a blank page.
  next_lead_in = @page_after(rest.start + @batch_size)
  end = @page_after(next_lead_in + @batch_size / 256)
  batch = Batch { number: rest.number, lead_in: rest.lead_in, start: rest.start, end }
  rest = Batches { number: rest.number + 1, lead_in: next_lead_in, start: end }
  batch
}

// Returns a place after at where a page begins, or else the end.
fn Pages.page_after(self, at: Size) -> Size {
  var size = @batch_size.ceil_div(32)
  while at < @source.size() {
    lines = read_lines(@source, at, size)
    if @pagination.some_page(lines) is some(start) { return at + start }
    if at + lines.size == @source.size() { break }
    size = 2 * max(size, lines.size)
  }

  @source.size()
}

// Calls use with the pages of a batch's lead-in, and then its own.
pub fn Pages.read<T: Owned, E>(self, batch: Batch, use: fn([[u8]], [[u8]]) -> T fails E) -> T {
  text = @source.read(batch.lead_in, batch.end - batch.lead_in)
  start = batch.start - batch.lead_in
  use(@pagination.split(text[..start]), @pagination.split(text[start..]))
}

// Copies the pages that are wanted, from the start and a whole batch at a time, until it has at
// least count of them. Returns the batches that are left too.
pub fn Pages.gather(self, count: Size, is_wanted: fn([u8]) -> Bool) -> (List<List<u8>>, Batches) {
  var rest = @batches(), found = List<List<u8>>()
  while found.size < count and @next_batch(edit rest) is some(batch) {
    @read(
      batch,
      (_, pages) => for page in pages {
        if is_wanted(page) { found.push(copy page) }
      },
    )
  }

  (found, rest)
}
