// Lists a report with each line's role in front of it.
//
// The roles come from the same journals that the records do. The books aren't needed, so the cores
// don't wait for turns. A batch that was read from a wrong guess is read again as it's written.

import cores
import ./bitmap { Span }
import ./journal { Desk, Handover }
import ./page { Page }
import ./report { Batch, Report }
import ./roles { Role }

const margin = "           |"

// A batch's listing, if it's handed what was guessed.
data Draft { batch: Batch, guess: Handover, handover: Handover, text: List<u8> }

// Passes the listing to write, a piece at a time, and on any core.
pub fn write_roles<E: Copy>(report: Report, write: concurrent fn([u8]) fails E) {
  _ = cores.fold_stream(
    report.pages.batches(),
    (edit batches) => report.pages.next_batch(edit batches),
    :in_order,
    Handover.first(),
    batch => Draft.read(report, batch, none),
    (edit handover, take draft) => {
      right = if draft.guess == handover {
        draft
      } else {
        Draft.read(report, draft.batch, handover)
      }

      write(right.text)
      handover = right.handover
    },
  )
}

fn Draft.read(report: Report, batch: Batch, known: Handover?) -> Draft {
  report.pages.read(batch, (lead_in, pages) => {
    var desk = Desk.new(report.layout)
    guess = known else desk.guess_handover(batch.number, lead_in, report.layout)
    var handover = copy guess
    journal = desk.read(pages, report.layout, edit handover)
    Draft { batch, guess, handover, text: listed(pages, journal.roles) }
  })
}

// Takes a role for each line of the pages.
fn listed(pages: [[u8]], roles: [Role]) -> List<u8> {
  var text = List<u8>(), page = Page.scan(""), done: Size = 0
  text.reserve(pages.sum(source => source.size) + roles.size * margin.size)
  for source in pages {
    page.load(source)
    for line in page.lines {
      (at, name) = (text.size, roles[done].name)
      text.extend(margin)
      text[at..at + name.size].copy_from(name)
      page.write(Span { start: line.origin, end: line.end }, edit text)
      text.push('\n')
      done += 1
    }
  }

  text
}
