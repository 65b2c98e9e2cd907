import csv
import random
import ./amount { Notation }
import ./outputs { recovered }
import ./printer
import ./sample
import ./survey { NoTable }

test "a random report gives back its entries, and just its misprinted totals" (
  seed: u32,
  notation: Notation,
) {
  printout = printer.print(seed, notation)
  trace(printout.text)
  expect outputs.roles(outputs.open(printout.text, notation)) == printout.roles

  found = recovered(printout.text, [], notation)
  expect found.rows() == printout.records
  expect found.problems.size == printout.wrong_lines.size
  for index, line in printout.wrong_lines {
    expect found.problems[index].contains(", line {line}: ")
  }
}

// Changes one line with amounts in a random report that adds up, and says if that's noticed.
fn is_change_noticed(seed: u32, notation: Notation, roles: [Str], change: fn(Str) -> Text) -> Bool {
  printout = printer.print(seed, notation, chance_of_misprint: 0.0)
  var lines = printout.text.split('\n').map(line => copy line), rng = random.new(seed)
  indexes = printout.lines_with_amounts.map(line => line - 1)
  index = rng.choice(indexes.filter(at => roles.has(printout.roles[at])))
    else panic("a report has entries")
  lines[index] = change(lines[index])
  found = recovered(lines.join("\n"), [], notation) catch NoTable(_) { return true }
  not found.problems.is_empty()
}

test "a wrong digit in any entry or total is noticed" (seed: u32, notation: Notation) {
  expect is_change_noticed(seed, notation, ["detail", "wrapped", "total", "page_total"], line => {
    at = (line.bytes.find_last(notation.point) else panic("it has an amount")) + 1
    "{line[..at]}{if line[at] == '7' { 2 } else { 7 }}{line[at + 1..]}"
  })
}

test "a lost or repeated entry is noticed" (seed: u32, notation: Notation, is_lost: Bool) {
  expect is_change_noticed(seed, notation, ["detail", "wrapped"], line => {
    if is_lost { "" } else { "{line}\n{line}" }
  })
}

test "a damaged report is recovered as well-formed CSV" (seed: u32, notation: Notation) {
  text = printer.damaged(printer.print(seed, notation).text, seed)
  report = outputs.open(text, notation) catch NoTable(_) { return }
  (out, summary) = outputs.csv(report)
  rows = csv.rows(out, ',')
  expect rows.size == summary.record_count + 1
  for row in rows[1..] {
    expect row.size == rows[0].size
    for column, holds_amounts in outputs.holds_amounts(report.layout) {
      field = row[3 + column]
      expect not holds_amounts or field == "" or field.to_float() is not none
    }
  }
}

test "the sample has the plain version's records and problems" {
  notation = each(Notation.all)
  text = printer.in_notation(sample.ledger, notation)
  outputs.expect_same_as_plain(
    text,
    notation,
    each(outputs.batch_sizes),
    unsummed: each(0, 0b1000, 0b10000),
  )
}

test "a random report has the plain version's records and problems" (
  seed: u32,
  notation: Notation,
  unsummed: u8,
) {
  outputs.expect_same_as_plain(
    printer.print(seed, notation).text,
    notation,
    outputs.batch_size_for(seed),
    unsummed,
  )
}

test "a damaged report has the plain version's records and problems" (
  seed: u32,
  notation: Notation,
  is_sample: Bool,
  unsummed: u8,
) {
  text = printer.damaged_report(seed, notation, is_sample)
  outputs.expect_same_as_plain(text, notation, outputs.batch_size_for(seed), unsummed)
}

test "a description is joined across batches of pages" {
  page = "ITEM          AMOUNT\n  bearings\n  Oil and       1.00\n\u{c}"
  found = recovered("ITEM          AMOUNT\n  Oil and       1.00\n\u{c}" + page.repeat(300))
  expect found.records.size == 301 and found.records.last() == "301,902,,Oil and,1.00"
  expect found.records.count(record => record.ends_with(",,Oil and bearings,1.00")) == 300
}

test "the cores may finish their batches in any order" {
  report = outputs.open(printer.print(3, :decimal_point).text, batch_size: 1)
  (expected_csv, expected) = outputs.csv(report)
  simulate(() => {
    (out, summary) = outputs.csv(report)
    expect out == expected_csv and summary.problems == expected.problems
    expect summary.record_count == expected.record_count
    expect summary.total_count == expected.total_count
  })
}
