import ./layout { NoTable }
import ./outputs
import ./plain_roles
import ./printer

const ledger: [u8] = embed "../samples/ledger.txt"

fn roles_in(text: [u8]) -> List<Text>? {
  outputs.roles(outputs.open(text) catch NoTable(_) { return none })
}

test "the sample's lines get the plain version's roles" {
  expect roles_in(ledger) is not none and roles_in(ledger) == plain_roles.roles(ledger)
}

test "the plain version gives a random report the roles that it was printed with" (seed: u32) {
  printout = printer.print(seed)
  expect plain_roles.roles(printout.text) == printout.roles
}

test "a damaged report's lines get the plain version's roles" (seed: u32, is_sample: Bool) {
  text = printer.damaged(
    if is_sample { copy ledger } else { printer.print(seed).text.into_bytes() },
    seed,
  )
  expect roles_in(text) == plain_roles.roles(text)
}

fn pages_of(report: Str, batch_size: Size) -> List<Text> {
  pages = Pages.new(:memory(copy report.bytes), batch_size)
  var rest = pages.batches(), found = List<Text>()
  while pages.next_batch(edit rest) is some(batch) {
    found.append(pages.read(batch, (_, own) => own.map(page => page.utf8_lossy())))
  }

  found
}

test "a byte-order mark doesn't hide the heading" {
  expect pages_of("\u{feff}A\nA\n", each(1, 100)) == ["A\n", "A\n"]
}

test "the pages are the same in batches of any size" (seed: u32, size: u8) {
  text = printer.damaged(printer.print(seed).text, seed).utf8_lossy()
  expect pages_of(text, 1 + 10 * Int(size)) == pages_of(text, text.size)
}

test "a short line of the heading names a section if a page far on lacks it" {
  page = "LEDGER                PAGE 1\nTurbines\nITEM          AMOUNT\nOil             1.00\n"
  expect (try roles_in(page.repeat(150)))[1] == "heading"
  expect (try roles_in(page.repeat(150) + page.replace("Turbines", "Gates")))[1] == "section"
}
