// A whole report, in batches of pages.

import ./amount { Notation }
import ./bitmap { Span }
import ./layout { Layout }
import ./pagination
import ./roles { Context, Role }
import ./sheet { Sheet }

// Few enough pages to stay in a core's cache.
const usual_batch_size = 40

pub type Report { pages: List<[u8]>, batch_size: Size, pub readonly layout: Layout }

pub fn Report.open(text: [u8], notation: Notation, batch_size: Size = usual_batch_size) -> Report {
  pages = pagination.split(text)
  layout = Layout.survey(pages, notation)
  Report { pages, batch_size, layout }
}

// The lead-in is the page before.
pub data Batch { number: Size, lead_in: [[u8]], pages: [[u8]] }

pub fn Report.batches(self) -> List<Batch> {
  List.filled_by(@pages.size.ceil_div(@batch_size), number => {
    start = number * @batch_size
    Batch {
      number,
      lead_in: @pages[..start].last_items(1),
      pages: @pages[start..].first_items(@batch_size),
    }
  })
}

// Writes the report with each line's role in front of it.
pub fn Report.write_roles<E>(self, write: fn([u8]) fails E) {
  var context = Context.new(), out = List<u8>()
  for source in @pages {
    sheet = Sheet.read(source, @layout)
    context.start_page(sheet.has_titles_on_top)
    for index, line in sheet.page.lines {
      out.extend(context.next_role(sheet.rows[index]).name.pad_end(10))
      out.extend(" |")
      sheet.page.write(Span { start: line.origin, end: line.end }, edit out)
      out.push('\n')
    }

    write(out)
    out.clear()
  }
}
