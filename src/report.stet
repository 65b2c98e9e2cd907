// A whole report, read line by line.

import ./amount { Notation }
import ./bitmap { Span }
import ./layout { Layout }
import ./pagination
import ./roles { Context, Role }
import ./sheet { Sheet }

pub type Report { pages: List<[u8]>, pub readonly layout: Layout }

// Pages are counted from 1, without the blank ones, and lines as an editor counts them.
pub data Place { page: Int, line: Int }

pub fn Report.open(text: [u8], notation: Notation) -> Report {
  pages = pagination.split(text)
  layout = Layout.survey(pages, notation)
  Report { pages, layout }
}

// Calls visit with each line's page, its index there, its role and its place.
pub fn Report.each_line<E>(self, visit: fn(Sheet, Size, Role, Place) fails E) {
  var context = Context.new(), page = 0, first_line = 1
  for source in @pages {
    sheet = Sheet.read(source, @layout)
    if sheet.rows.any(row => row.shape is not :blank) { page += 1 }
    context.start_page(sheet.has_titles_on_top)
    for index, row in sheet.rows {
      visit(sheet, index, context.next_role(row), Place { page, line: first_line + index })
    }

    first_line += sheet.page.line_feeds
  }
}

// Writes the report with each line's role in front of it.
pub fn Report.write_roles<E>(self, write: fn([u8]) fails E) {
  var out = List<u8>()
  @each_line((sheet, index, role, _) => {
    line = sheet.page.lines[index]
    out.clear()
    out.extend("{role.name.pad_end(10)} |")
    sheet.page.write(Span { start: line.origin, end: line.end }, edit out)
    out.push('\n')
    write(out)
  })
}
