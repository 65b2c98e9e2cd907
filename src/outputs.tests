// Collects what the program writes for a report.

import ./amount { Notation }
import ./recovery { Summary }
import ./report { Report }

locked type Pieces { bytes: List<u8> = [] }
locked port Output = Pieces { add, all }

fn Pieces.add(edit self, piece: [u8]) { @bytes.extend(piece) }
fn Pieces.all(self) -> Text { copy @bytes.utf8() else panic("the output is UTF-8") }

// The batches are small, so that a small report has several.
pub fn open(text: [u8], notation: Notation = :decimal_point, batch_size: Size = 2000) -> Report {
  Report.open(:memory(copy text), notation, batch_size)
}

pub fn csv(report: Report, unsummed: [Text] = []) -> (Text, Summary) {
  with Output = Pieces {} {
    summary = recovery.recover(report, unsummed, piece => Output.add(piece))
    (Output.all(), summary)
  }
}

pub fn roles(report: Report) -> List<Text> {
  var out = List<u8>()
  report.write_roles(piece => out.extend(piece))
  out.utf8_lossy().lines().map(line => copy line.cut(' ').0)
}
