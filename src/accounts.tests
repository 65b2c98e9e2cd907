import ./amount { Notation }
import ./outputs
import ./printer

data Followed { rows: List<Text>, problems: List<Text> }

fn row(label: Str, cells: [Str]) -> Text {
  "{label.pad_end(44)}{cells.map(cell => cell.pad_start(10)).join("")}\n"
}

// Takes lines with semicolons between them, in which "/" is a page break and "=" comes before a
// debit and a credit, with a comma between them. "Oil" and "Gas" are entries.
fn ledger(script: Str) -> Text {
  titles = "DATE      REF  {row("ITEM", ["DEBIT", "CREDIT"])}"
  lines = script.split(';').map(line => {
    if line == "/" { return "\u{c}{titles}" }
    (label, figures) = line.cut('=')
    is_entry = label is "Oil" | "Gas"
    if figures is none and not is_entry { return "{line}\n" }
    cells = (figures else "").split(',').map(cell => {
      if cell == "" or cell.has('.') { copy cell } else { "{cell}.00" }
    })

    (if is_entry { "01/03/94  V-1  " } else { " ".repeat(15) })
      + row(label, cells.map(cell => cell[..]))
  })

  titles + lines.join("")
}

// The plain version has to agree.
fn follow(script: Str) -> Followed {
  text = ledger(script)
  outputs.expect_same_balances_as_plain(text, :decimal_point, 1)
  (_, summary) = outputs.csv(outputs.open(text), [], BalanceColumns { debit: 3, credit: 4 })
  rows = csv(summary.accounts).utf8_lossy().lines()[1..].map(line => line.replace(".00", ""))
  Followed { rows, problems: summary.problems }
}

fn rows_of(script: Str) -> List<Text> { follow(script).rows }

test rows_of {
  "A;Oil=5;Gas=,2;B;Oil=-1"          => ["A,0,5,2,3", "B,0,-1,0,-1"]
  "A; B;Oil=1; C; D;Oil=2"           => ["A > B,0,1,0,1", "A > D,0,2,0,2"]
  "A;Oil=1;/;A;Oil=2"                => ["A,0,3,0,3"]
  "A;Oil=1;B;Oil=2;A;Oil=4"          => ["A,0,1,0,1", "B,0,2,0,2", "A,0,4,0,4"]
  "Oil=1;A;Oil=2;Total A=2;Oil=4"    => [",0,5,0,5", "A,0,2,0,2"]
  "A;Oil=1; B;Oil=2;Total B=2;Oil=4" => ["A,0,5,0,5", "A > B,0,2,0,2"]
  "Dam, upper;Oil=0.125;Gas=,0.5"    => ["\"Dam, upper\",0,0.125,0.50,-0.375"]
}

test "an entry's late amounts count for its own account" {
  expect rows_of("A;Oil=1;Gas;/;B;seals=2;Oil=4") == ["A,0,3,0,3", "B,0,4,0,4"]
}

const batch_sizes = [1, 700, 3000, 100_000]

test "a random report has the plain version's balances" (
  seed: u32,
  notation: Notation,
  choice: u8,
) {
  text = printer.print(seed, notation).text
  for each in [copy text.bytes, printer.damaged(text, seed)] {
    outputs.expect_same_balances_as_plain(each, notation, batch_sizes[seed % 4], choice)
  }
}
