// Collects what the program writes for a report.

import ./amount { Notation }
import ./audit { Summary }
import ./layout { NoTable }
import ./listing
import ./plain_records
import ./plain_roles
import ./recovery
import ./report { Report }

locked type Pieces { bytes: List<u8> = [] }
locked port Output = Pieces { add, all }

fn Pieces.add(edit self, piece: [u8]) { @bytes.extend(piece) }
fn Pieces.all(self) -> Text { copy @bytes.utf8() else panic("the output is UTF-8") }

// The batches are small, so that a small report has several.
pub fn open(text: [u8], notation: Notation = :decimal_point, batch_size: Size = 2000) -> Report {
  Report.open(:memory(copy text), notation, batch_size)
}

pub fn csv(report: Report, unsummed: [Text] = []) -> (Text, Summary) {
  with Output = Pieces {} {
    summary = recovery.recover(report, unsummed, piece => Output.add(piece))
    (Output.all(), summary)
  }
}

pub fn roles(report: Report) -> List<Text> {
  with Output = Pieces {} {
    listing.write_roles(report, piece => Output.add(piece))
    Output.all().lines().map(line => copy line.cut(' ').0)
  }
}

// Compares them with every column summed, and then without those that the bits of unsummed choose.
pub fn expect_same_as_plain(text: [u8], notation: Notation, batch_size: Size, unsummed: u8 = 0) {
  report = open(text, notation, batch_size) catch NoTable(_) {
    expect plain_roles.roles(text, notation.point) is none
    return
  }

  titles = report.layout.titles.map(title => title.name)
  var names = List<Text>()
  for column, title in titles {
    if (unsummed >> (column % 8)) & 1 == 1 { names.push(title.lower_ascii()) }
  }

  for chosen in [List<Text>(), names] {
    (out, summary) = csv(report, chosen)
    rows = out.cut('\n').1 else panic("it has a header")
    expect plain_records.recover(text, notation.point, titles, chosen) == plain_records.Recovered {
      csv: rows,
      total_count: summary.total_count,
      problems: summary.problems,
    }
  }
}
