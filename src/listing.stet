// Lists a report with each line's role in front of it.
//
// Each core reads a batch's rows and lists its lines. Their roles are filled in afterward, in
// order.

import cores
import ./bitmap { Span }
import ./layout { Layout }
import ./report { Report }
import ./roles { Context }
import ./sheet { Row, Sheet }

const margin = "           |"

data Draft { text: List<u8> = [], steps: List<Step> = [] }

type Step = page(has_titles_on_top: Bool) | line(Row, margin_at: Size)

// Passes the listing to write, a piece at a time, and on any core.
pub fn write_roles<E: Copy>(report: Report, write: concurrent fn([u8]) fails E) {
  _ = cores.fold_stream(
    report.pages.batches(),
    (edit batches) => report.pages.next_batch(edit batches),
    :in_order,
    Context.new(),
    batch => report.pages.read(batch, (_, pages) => Draft.of(pages, report.layout)),
    (edit context, take draft) => write(draft.with_roles(edit context)),
  )
}

fn Draft.of(pages: [[u8]], layout: Layout) -> Draft {
  var draft = Draft {}, sheet = Sheet.new()
  for page in pages {
    sheet.load(page, layout)
    draft.steps.push(:page(sheet.has_titles_on_top))
    while sheet.has_rows() {
      line = sheet.page.lines[sheet.next]
      draft.steps.push(:line(sheet.next_row(layout), draft.text.size))
      draft.text.extend(margin)
      sheet.page.write(Span { start: line.origin, end: line.end }, edit draft.text)
      draft.text.push('\n')
    }
  }

  draft
}

fn Draft.with_roles(take self, edit context: Context) -> List<u8> {
  var text = @text
  for step in @steps {
    match step {
      :page(has_titles_on_top) => context.start_page(has_titles_on_top)
      :line(row, at) => {
        name = context.next_role(row).name
        text[at..at + name.size].copy_from(name)
      }
    }
  }

  text
}
