// The entries that a total may cover, and the comparison of that total with them.

import ./amount { Amount }

// One amount of an entry.
pub data Posting { column: Size, amount: Amount }

// In billionths.
pub spec fn sum_of(postings: [Posting], column: Int) -> Int {
  postings.sum(each => if each.column == column { amount.value(each.amount) } else { 0 })
}

pub type Scope {
  sums: List<i128>,  // in billionths, one for each column
  pub readonly entry_count: Size = 0,
  pub readonly opening_count: Size = 0,  // of opening lines, whose amounts count as an entry's do
  pub readonly first_line: Int? = none,
  pub readonly postings: ProofOnly<List<Posting>> = proof_only([]),
}
  // Nothing is rounded or left out, however many amounts there are and whatever their places.
  claim every column in 0..@sums.size { @sums[column] == sum_of(@postings, column) }
  claim @entry_count == 0 or @first_line is not none

pub fn Scope.new(column_count: Size) -> Scope {
  claim result.sums.size == column_count
  claim result.postings.size == 0 and result.entry_count == 0

  Scope { sums: List.filled(column_count, i128(0)) }
}

pub fn Scope.clear(edit self) {
  claim @sums.size == old @sums.size
  claim @postings.size == 0 and @entry_count == 0

  @sums.fill(0)
  (@entry_count, @opening_count, @first_line) = (0, 0, none)
  @postings = proof_only([])
}

// In billionths.
pub fn Scope.sum(self, column: Size) -> i128 {
  claim result == sum_of(@postings, column)

  @sums[column]
}

// Takes the line of the first of them.
pub fn Scope.count_entries(edit self, line: Int, count: Size) {
  claim @sums == old @sums and @postings == old @postings
  claim @entry_count == old @entry_count + count

  if @first_line is none { @first_line = line }
  @entry_count += count
}

pub fn Scope.count_opening(edit self) { @opening_count += 1 }

// How many entries and opening lines it has.
pub fn Scope.item_count(self) -> Int { @entry_count + @opening_count }

pub fn Scope.add(edit self, posting: Posting) {
  require posting.column < @sums.size
  claim @sums.size == old @sums.size and @entry_count == old @entry_count
  claim @postings == old @postings + [posting]

  @sums[posting.column] += posting.amount.billionths()
  @postings = proof_only(@postings + [posting])
}

// Takes in some later entries, whose lines are counted from first_line.
pub fn Scope.add_entries(edit self, later: Scope, first_line: Int) {
  require later.sums.size == @sums.size
  claim @sums.size == old @sums.size
  claim @postings == old @postings + later.postings
  claim @entry_count == old @entry_count + later.entry_count

  if later.first_line is some(line) { @count_entries(first_line + line, later.entry_count) }
  @opening_count += later.opening_count
  for column, edit sum in @sums { sum += later.sums[column] }
  @postings = proof_only(@postings + later.postings)
}

// recovered is in billionths.
pub data Disagreement { column: Size, printed: Amount, recovered: i128 }

pub fn Disagreement.difference(self) -> i128 { @printed.billionths() - @recovered }

// Whether a total has an amount in a column, which isn't the sum of the postings there.
pub spec fn is_wrong(total: [Amount?], postings: [Posting], column: Int) -> Bool {
  total.get(column) is some(some(printed)) and amount.value(printed) != sum_of(postings, column)
}

pub spec fn wrong_columns(total: [Amount?], postings: [Posting]) -> [Int] {
  range_list(0, total.size).filter(column => is_wrong(total, postings, column))
}

// Each amount either equals its details, or is listed once. Nobody is sent looking for a difference
// that isn't there, or with the wrong figures.
pub spec fn lists_all_wrong(found: [Disagreement], total: [Amount?], postings: [Posting]) -> Bool {
  found.map(each => Int(each.column)) == wrong_columns(total, postings) and every each in found {
    each.column < total.size
      and total[each.column] == each.printed
      and each.recovered == sum_of(postings, each.column)
  }
}

// Whether there would be no disagreements.
pub inline fn Scope.agrees(self, total: [Amount?]) -> Bool {
  require total.size == @sums.size
  claim result == every column in 0..total.size { not is_wrong(total, @postings, column) }

  every column in 0..total.size {
    total[column] is not some(printed) or printed.billionths() == @sums[column]
  }
}

// Compares a total with the entries, in each column for which it has an amount.
pub fn Scope.disagreements(self, total: [Amount?]) -> List<Disagreement> {
  require total.size == @sums.size
  claim lists_all_wrong(result, total, @postings)

  var found = List<Disagreement>()
  for column, sum in @sums {
    if total[column] is some(printed) and printed.billionths() != sum {
      found.push(Disagreement { column, printed, recovered: sum })
    }
  }

  found
}
