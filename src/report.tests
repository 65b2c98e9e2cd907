import ./outputs
import ./plain_roles
import ./printer
import ./sample
import ./survey { NoTable }

fn roles_in(text: [u8], notation: Notation = :decimal_point) -> List<Text>? {
  outputs.roles(outputs.open(text, notation) catch NoTable(_) { return none })
}

test "the sample's lines get the plain version's roles" {
  expect roles_in(sample.ledger) is not none
    and roles_in(sample.ledger) == plain_roles.roles(sample.ledger, '.')
}

test "the plain version gives a random report the roles that it was printed with" (
  seed: u32,
  notation: Notation,
) {
  printout = printer.print(seed, notation)
  expect plain_roles.roles(printout.text, notation.point) == printout.roles
}

test "a damaged report's lines get the plain version's roles" (
  seed: u32,
  notation: Notation,
  is_sample: Bool,
) {
  text = printer.damaged_report(seed, notation, is_sample)
  expect roles_in(text, notation) == plain_roles.roles(text, notation.point)
}

fn pages_of(report: Str, batch_size: Size) -> List<Text> {
  pages = Pages.new(:memory(copy report.bytes), batch_size)
  var rest = pages.batches(), found = List<Text>()
  while pages.next_batch(edit rest) is some(batch) {
    found.append(pages.read(batch, (_, own) => own.map(page => page.utf8_lossy())))
  }

  found
}

test "the roles are the same in batches of any size" (seed: u32, size: u8) {
  text = printer.damaged_report(seed, :decimal_point, is_sample: false)
  report = outputs.open(text, batch_size: 1 + 10 * Int(size)) catch NoTable(_) { return }
  expect outputs.roles(report) == outputs.roles(outputs.open(text, batch_size: text.size))
}

test "a description goes on after pages that are too empty to guess from" {
  titles = "ITEM          AMOUNT\n"
  text = "{titles}  Oil and       1.00\n" + "\u{c}{titles}".repeat(4) + "  bearings\n"
  report = outputs.open(text, batch_size: 1)
  expect outputs.roles(report).last() == "wrapped"
  expect outputs.csv(report).0.ends_with("\n1,2,,Oil and bearings,1.00\n")
}

test "a byte-order mark doesn't hide the heading" {
  expect pages_of("\u{feff}A\nA\n", each(1, 100)) == ["A\n", "A\n"]
}

test "the pages are the same in batches of any size" (seed: u32, size: u8) {
  text = printer.damaged(printer.print(seed, :decimal_point).text, seed).utf8_lossy()
  expect pages_of(text, 1 + 10 * Int(size)) == pages_of(text, text.size)
}

test "a short line of the heading names a section if a page far on lacks it" {
  page = "LEDGER                PAGE 1\nTurbines\nITEM          AMOUNT\nOil             1.00\n"
  expect (try roles_in(page.repeat(150)))[1] == "heading"
  expect (try roles_in(page.repeat(150) + page.replace("Turbines", "Gates")))[1] == "section"
}
