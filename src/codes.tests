import random
import ./outputs
import ./printer { pick }

fn row(name: Str, invoice: Str, amount: Str) -> Text {
  "{name.pad_end(20)}{invoice.pad_end(9)}{amount.pad_start(10)}\n"
}

const top = row("NAME", "INVOICE", "AMOUNT")

test "a register gives back every invoice, however it's numbered" (seed: u32) {
  var rng = random.new(seed), text = copy top, expected = List<Text>()
  form = pick(edit rng, ["#", "00#", "A-#"])
  has_counts = rng.chance(0.3)
  for _ in 0..rng.between(1, 4) {
    count = rng.between(1, 4)
    for at in 0..count {
      if expected.size > 0 and rng.chance(0.3) { text.add("\u{c}{top}") }
      name = if at == 0 { "Allis Turbine" } else { "" }
      invoice = form.replace("#", "{rng.below(10_000)}")
      text.add(row(name, invoice, "10.00"))
      expected.push("{name},{invoice},10.00")
    }

    text.add(row("Vendor total", if has_counts { "{count}" } else { "" }, "{count}0.00"))
  }

  trace(text)
  (out, summary) =
    outputs.csv(outputs.open(text, unsummed: if has_counts { ["invoice"] } else { [] }))
  expect out.lines()[1..].map(line => line.split(',').list()[3..].join(",")) == expected
  expect summary.problems == []
  outputs.expect_same_as_plain(text, :decimal_point, 1, 0b10)
  outputs.expect_same_as_plain(printer.damaged(text, seed), :decimal_point, 1, u8.wrap(seed))
}
