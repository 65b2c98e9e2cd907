// Turns a report's lines into records, and checks them against its totals.
//
// Each core reads a batch of pages into a journal, waits for its turn with the books, and then
// finishes the batch's CSV. Whichever core is free writes that out in order.

import cores
import tasks
import ./audit { Audit, Summary }
import ./balances { BalanceColumns }
import ./fill { Filler }
import ./journal { Desk, Handover }
import ./layout { Layout }
import ./records { Records }
import ./report { Report }
import ./survey

// What the batches have to use one at a time, and in order.
data Baton { audit: Audit, handover: Handover, filler: Filler? }

locked type Turns { next: Size = 0, baton: Baton? }
locked port Relay = Turns { take_baton, pass_baton }

const baton_passed = tasks.Notify.new()

// Returns none unless it's this batch's turn.
fn Turns.take_baton(edit self, batch: Size) -> Baton? {
  if batch == @next { @baton.take() } else { none }
}

fn Turns.pass_baton(edit self, take baton: Baton) {
  (@next, @baton) = (@next + 1, baton)
  baton_passed.wake_all()
}

// Passes the CSV to write, a piece at a time, and on any core. Balances are checked if it's given
// their columns, and fields are filled in if it's given a filler.
pub fn recover<E: Copy>(
  report: Report,
  balance_columns: BalanceColumns?,
  take filler: Filler?,
  write: concurrent fn([u8]) fails E,
) -> Summary {
  // The summary is the audit's.
  claim if succeeds {
    any Audit.finish(_) returned summary { identical(summary, result) }
  }

  layout = report.layout
  is_totaled = survey.totaled_columns(report.pages, layout)
  first = Baton {
    audit: Audit.new(layout, balance_columns, is_totaled),
    handover: Handover.first(),
    filler,
  }

  write(records.header(layout))
  var last = with Relay = Turns { baton: first } {
    (_, rest) = cores.fold_stream(
      report.pages.batches(),
      (edit batches) => report.pages.next_batch(edit batches),
      :in_order,
      (),
      batch => report.pages.read(
        batch,
        (lead_in, pages) => recover_batch(batch.number, lead_in, pages, layout, balance_columns),
      ),
      (edit _, take csv) => write(csv),
    )

    Relay.take_baton(rest.number) else panic("every batch has had its turn")
  }

  if last.handover.record is some(record) {
    var rest = Records.new(record, 0)
    rest.finish()
    if edit last.filler is some(own) { rest = rest.filled([], edit own) }
    write(rest.csv([], last.audit.first_line))
  }

  (take last.audit).finish()
}

// Returns the batch's CSV.
fn recover_batch(
  number: Size,
  lead_in: [[u8]],
  pages: [[u8]],
  layout: Layout,
  balance_columns: BalanceColumns?,
) -> List<u8> {
  // In its turn the audit takes in the batch's own pages once, even if they were read twice.
  claim before Relay.pass_baton(_) { Audit.follow.calls.size == 1 }
  claim before Audit.follow(_, followed) {
    last Desk.read(_, read, _, _) returned journal
      and read == pages
      and identical(journal, followed)
  }

  var desk = Desk.new(layout, balance_columns)
  guess = desk.guess_handover(number, lead_in, layout)
  var handover = copy guess
  var journal = desk.read(pages, layout, edit handover)

  // The wait is only canceled once the run has failed, and then nothing more is written.
  :ok(taken) = baton_passed.wait_for_item(() => Relay.take_baton(number)) else return []
  var baton = taken
  if baton.handover == guess {
    baton.handover = handover
  } else {
    journal = desk.read(pages, layout, edit baton.handover)
  }

  first_line = baton.audit.first_line
  groups = baton.audit.follow(journal)
  var filled: Records? = none
  if edit baton.filler is some(filler) { filled = journal.records.filled(groups, edit filler) }
  Relay.pass_baton(baton)
  (filled else journal.records).csv(groups, first_line)
}
