// The entries that a total may cover, and the comparison of that total with them.

import ./amount { Amount }

pub type Sum { billionths: i128 = 0, amounts: ProofOnly<List<Amount>> = proof_only([]) }
  // Nothing is rounded or left out, however many amounts there are and whatever their places.
  claim @billionths == value_of_all(@amounts)

spec fn value_of_all(amounts: [Amount]) -> Int { amounts.sum(each => amount.value(each)) }

fn Sum.add(edit self, amount: Amount) {
  claim @amounts == old @amounts + [amount]

  @billionths += amount.billionths()
  @amounts = proof_only(@amounts + [amount])
}

fn Sum.add_sum(edit self, later: Sum) {
  claim @amounts == old @amounts + later.amounts

  @billionths += later.billionths
  @amounts = proof_only(@amounts + later.amounts)
}

pub type Scope {
  sums: List<Sum>,  // one for each column
  pub readonly entry_count: Int = 0,
  pub readonly first_line: Int? = none,
}

pub fn Scope.new(column_count: Size) -> Scope {
  claim result.sums.size == column_count
  claim every sum in result.sums { sum.amounts.size == 0 }

  Scope { sums: List.filled(column_count, Sum {}) }
}

pub fn Scope.clear(edit self) {
  claim @sums.size == old @sums.size
  claim every sum in @sums { sum.amounts.size == 0 }

  @sums.fill(Sum {})
  (@entry_count, @first_line) = (0, none)
}

// Takes the line of the first of them.
pub fn Scope.count_entries(edit self, line: Int, count: Size) {
  claim identical(@sums, old @sums)

  if @first_line is none { @first_line = line }
  @entry_count += count
}

pub fn Scope.add(edit self, column: Size, amount: Amount) {
  require column < @sums.size
  claim @sums.size == old @sums.size
  claim @sums[column].amounts == (old @sums)[column].amounts + [amount]
  claim every other in 0..@sums.size {
    other == column or identical(@sums[other], (old @sums)[other])
  }

  @sums[column].add(amount)
}

// Takes in some later entries, whose lines are counted from first_line.
pub fn Scope.add_entries(edit self, later: Scope, first_line: Int) {
  require later.sums.size == @sums.size
  claim @sums.size == old @sums.size
  claim every column in 0..@sums.size {
    @sums[column].amounts == (old @sums)[column].amounts + later.sums[column].amounts
  }

  if later.first_line is some(line) { @count_entries(first_line + line, later.entry_count) }
  for column, edit sum in @sums { sum.add_sum(later.sums[column]) }
}

// recovered is in billionths.
pub data Disagreement { column: Size, printed: Amount, recovered: i128 }

pub fn Disagreement.difference(self) -> i128 { @printed.billionths() - @recovered }

// Whether there would be no disagreements.
pub inline fn Scope.agrees(self, total: [Amount?]) -> Bool {
  require total.size == @sums.size
  claim result == every column in 0..total.size {
    if total[column] is some(printed) {
      amount.value(printed) == value_of_all(@sums[column].amounts)
    }
  }

  every column in 0..total.size {
    total[column] is not some(printed) or printed.billionths() == @sums[column].billionths
  }
}

// Compares a total with the entries, in each column for which it has an amount.
pub fn Scope.disagreements(self, total: [Amount?]) -> List<Disagreement> {
  require total.size == @sums.size

  // Each amount either equals its details, or is reported.
  claim every column in 0..total.size {
    if total[column] is some(printed) {
      amount.value(printed) == value_of_all(@sums[column].amounts)
        or result.any(found => found.column == column)
    }
  }

  // Nobody is sent looking for a difference that isn't there, or with the wrong figures.
  claim every found in result {
    found.column < total.size
      and total[found.column] == found.printed
      and found.recovered == value_of_all(@sums[found.column].amounts)
      and found.recovered != amount.value(found.printed)
  }

  var found = List<Disagreement>()
  for column, sum in @sums {
    if total[column] is some(printed) and printed.billionths() != sum.billionths {
      found.push(Disagreement { column, printed, recovered: sum.billionths })
    }
  }

  found
}
