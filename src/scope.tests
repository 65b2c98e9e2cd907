import ./amount { Units }

fn cents(units: Units) -> Amount { Amount { units, places: 2 } }

test "tenths add up exactly, and a billionth is a difference" {
  var scope = Scope.new(2)
  for _ in 0..3 { scope.add(Posting { column: 1, amount: cents(10) }) }
  expect scope.disagreements([none, Amount { units: 3, places: 1 }]) == []

  printed = Amount { units: 300_000_001, places: 9 }
  found = scope.disagreements([cents(0), printed])
  expect found == [Disagreement { column: 1, printed, recovered: 300_000_000 }]
  expect found[0].difference() == 1
}

test "a sum may be larger than any amount" {
  largest = Amount { units: 999_999_999_999_999_999, places: 0 }
  var scope = Scope.new(1)
  for _ in 0..1000 { scope.add(Posting { column: 0, amount: largest }) }
  expect scope.disagreements([largest])[0].recovered == 1000 * largest.billionths()
}

test "a batch's entries are added to those before, until the scope is cleared" {
  var scope = Scope.new(1), later = Scope.new(1)
  later.count_entries(7, 2)
  later.add(Posting { column: 0, amount: cents(25) })
  for first_line in [100, 200] { scope.add_entries(later, first_line) }
  expect scope.entry_count == 4 and scope.first_line == 107
  expect scope.agrees([cents(50)]) and not scope.agrees([cents(25)])

  scope.clear()
  expect scope.entry_count == 0 and scope.first_line is none and scope.agrees([cents(0)])
}
