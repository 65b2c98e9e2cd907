// A whole report, read line by line.

import parallel
import ./amount { Notation }
import ./bitmap { Span }
import ./layout { Layout }
import ./pagination
import ./roles { Context, Role }
import ./sheet { Sheet }

// Enough pages to keep the cores busy, and few enough to stay in their caches.
const batch_size = 128

pub type Report { pages: List<[u8]>, pub readonly layout: Layout }

// Pages are counted from 1, without the blank ones, and lines as an editor counts them.
pub data Place { page: Int, line: Int }

pub fn Report.open(text: [u8], notation: Notation) -> Report {
  pages = pagination.split(text)
  layout = Layout.survey(pages, notation)
  Report { pages, layout }
}

// Calls visit with each line's page, its index there, its role and its place. What visit appends to
// its first argument is passed to write after each batch of pages.
pub fn Report.each_line<E>(
  self,
  visit: nonblocking fn(edit List<u8>, Sheet, Size, Role, Place),
  write: fn([u8]) fails E,
) {
  var cursor = Cursor { context: Context.new() }, sheets = @read_batch(0), out = List<u8>()

  // While one core follows a batch in order, the others read the next batch.
  for start in 0..@pages.size by batch_size {
    (_, next) = parallel.both_complete(
      () => for sheet in sheets {
        cursor.follow(sheet, (index, role, place) => visit(edit out, sheet, index, role, place))
      },
      () => @read_batch(start + batch_size),
    )

    sheets = next
    write(out)
    out.clear()
  }
}

fn Report.read_batch(self, start: Size) -> List<Sheet> {
  batch = @pages[min(start, @pages.size)..].first_items(batch_size)
  parallel.map(batch, source => Sheet.read(source, @layout))
}

type Cursor { context: Context, page: Int = 0, first_line: Int = 1 }

fn Cursor.follow(edit self, sheet: Sheet, visit: fn(Size, Role, Place)) {
  if sheet.rows.any(row => row.shape is not :blank) { @page += 1 }
  @context.start_page(sheet.has_titles_on_top)
  for index, row in sheet.rows {
    visit(index, @context.next_role(row), Place { page: @page, line: @first_line + index })
  }

  @first_line += sheet.page.line_feeds
}

// Writes the report with each line's role in front of it.
pub fn Report.write_roles<E>(self, write: fn([u8]) fails E) {
  @each_line((edit out, sheet, index, role, _) => {
    line = sheet.page.lines[index]
    out.extend("{role.name.pad_end(10)} |")
    sheet.page.write(Span { start: line.origin, end: line.end }, edit out)
    out.push('\n')
  }, write)
}
