import random
import ./layout { NoTable }
import ./plain_roles
import ./printer

const ledger: [u8] = embed "../samples/ledger.txt"

fn roles_in(text: [u8]) -> List<Text>? {
  report = Report.open(text, :decimal_point) catch NoTable(_) { return none }
  var roles = List<Text>()
  report.each_line((_, _, role, _) => roles.push(role.name))
  roles
}

test "the sample's lines get the plain version's roles" {
  expect roles_in(ledger) is not none and roles_in(ledger) == plain_roles.roles(ledger)
}

test "the plain version gives a random report the roles that it was printed with" (seed: u32) {
  printout = printer.print(seed)
  expect plain_roles.roles(printout.text) == printout.roles
}

const scraps: List<Text> = [
  " ",
  "   ",
  "                ",
  "\n",
  "\n\n",
  "\u{c}",
  "\t",
  "\r",
  "é",
  "-",
  "  -  ",
  "*",
  ":",
  "7",
  "1.50",
  "  2,000.00",
  "x",
  "Total ",
  "c/f ",
  "Page 2",
  " (continued)",
  "\n-----\n",
  "End",
  "01/02/94  ",
]

// Overwrites, inserts and deletes text, and moves lines around.
fn damaged(text: [u8], seed: u32) -> List<u8> {
  var rng = random.stream(seed, 1), bytes = copy text
  for _ in 0..rng.between(1, 25) {
    at = rng.below(bytes.size)
    scrap = scraps[rng.below(scraps.size)].bytes
    var lines = bytes.split_inclusive('\n').map(line => copy line)
    line = rng.below(lines.size)
    other = rng.below(lines.size)
    match rng.below(7) {
      0 => bytes = concat([bytes[..at], scrap, bytes[at..]])
      1 => bytes = concat([bytes[..at], scrap, bytes[min(at + scrap.size, bytes.size)..]])
      2 => bytes = concat([bytes[..at], bytes[min(at + rng.below(20), bytes.size - 1)..]])
      3 => for blanked in at..min(at + rng.below(40), bytes.size) {
        if bytes[blanked] > ' ' { bytes[blanked] = ' ' }
      }
      4 => bytes[at] = u8(rng.below(256))
      5 => bytes = concat([lines[..line].join([]), lines[other], lines[line..].join([])])
      else => {
        lines.swap(line, other)
        bytes = lines.join([])
      }
    }
  }

  bytes
}

test "a damaged report's lines get the plain version's roles" (seed: u32, is_sample: Bool) {
  text = damaged(if is_sample { copy ledger } else { printer.print(seed).text.into_bytes() }, seed)
  expect roles_in(text) == plain_roles.roles(text)
}
