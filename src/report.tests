import ./layout { NoTable }
import ./outputs
import ./plain_roles
import ./printer

const ledger: [u8] = embed "../samples/ledger.txt"

fn roles_in(text: [u8]) -> List<Text>? {
  outputs.roles(Report.open(text, :decimal_point) catch NoTable(_) { return none })
}

test "the sample's lines get the plain version's roles" {
  expect roles_in(ledger) is not none and roles_in(ledger) == plain_roles.roles(ledger)
}

test "the plain version gives a random report the roles that it was printed with" (seed: u32) {
  printout = printer.print(seed)
  expect plain_roles.roles(printout.text) == printout.roles
}

test "a damaged report's lines get the plain version's roles" (seed: u32, is_sample: Bool) {
  text = printer.damaged(
    if is_sample { copy ledger } else { printer.print(seed).text.into_bytes() },
    seed,
  )
  expect roles_in(text) == plain_roles.roles(text)
}
