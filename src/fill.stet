// Fills in the fields that a report prints only on a group's first line.
//
// Fields are taken as they're written in the CSV, so a filled one is already quoted.

import ./balances { BalanceColumns }
import ./layout { Layout }

pub type Filler {
  is_named: List<Bool>,
  section: Text = "",
  // the section's latest record, filled in, or else empty fields
  pub readonly last: List<List<u8>>,
  omitted: List<Size> = [],  // columns of the next record
}
  claim @last.size == @is_named.size
  claim every method { @is_named == old @is_named }
  // Only enter changes the section, and only a new record or section changes what's passed on.
  claim every method except [enter] { @section == old @section }
  claim every method except [enter, add] { @last == old @last }

pub fn Filler.new(take is_named: List<Bool>) -> Filler {
  claim every field in result.last { field.is_empty() }

  Filler { last: List.filled(is_named.size, List<u8>()), is_named }
}

// Whether it leaves alone each column whose amounts count in a total or a balance.
pub spec fn Filler.spares_money(self, layout: Layout, balance_columns: BalanceColumns?) -> Bool {
  every column, is_named in @is_named {
    is_checked = layout.columns.get(column)?.is_unsummed != true
      or balance_columns?.debit == column
      or balance_columns?.credit == column
      or balance_columns?.balance == column
    not (is_named and layout.columns.get(column)?.holds_amounts == true and is_checked)
  }
}

// Filling this column would invent money.
pub data CheckedColumn { title: Text }

// Returns none if no column is named.
pub fn Filler.for_titles(
  names: [Text],
  layout: Layout,
  balance_columns: BalanceColumns?,
) -> Filler? {
  claim if succeeds and result is some(filler) { filler.spares_money(layout, balance_columns) }

  is_named = layout.named_columns(names)
  for at, column in layout.columns {
    is_checked = not column.is_unsummed or (balance_columns is some(own) and own.has(at))
    if is_named[at] and column.holds_amounts and is_checked {
      fail CheckedColumn { title: column.title.name }
    }
  }

  if is_named.has(true) { Filler.new(is_named) } else { none }
}

// Takes the section of the next record.
pub fn Filler.enter(edit self, section: Str) {
  // Nothing is passed on to another section, and nothing is lost within one.
  claim @section == section
  claim if section == old @section {
    @last == old @last
  } else {
    every field in @last { field.is_empty() }
  }

  if section == @section { return }
  @section = section
  for edit field in @last { field.clear() }
}

// Takes a column where the next record prints something that its field leaves out.
pub fn Filler.note_omitted(edit self, column: Size) { @omitted.push(column) }

spec fn Filler.is_printed(self, fields: [[u8]], column: Int) -> Bool {
  fields[column].size > 0 or any each in @omitted { each == column }
}

// Whether a named column to the left of this one has something printed.
spec fn Filler.starts_group(self, fields: [[u8]], column: Int) -> Bool {
  any left in 0..column { @is_named[left] and @is_printed(fields, left) }
}

// Fills in the next record, which becomes the last.
pub fn Filler.add(edit self, fields: [[u8]]) {
  require fields.size == @last.size

  // What was printed is never changed, and nor is a column that isn't named.
  claim every column in 0..fields.size {
    if (old self).is_printed(fields, column) or not @is_named[column] {
      @last[column] == fields[column]
    }
  }

  // Any other field is the last record's, unless it's in a new group.
  claim every column in 0..fields.size {
    if @is_named[column] and not (old self).is_printed(fields, column) {
      @last[column]
        == if (old self).starts_group(fields, column) {
          fields[column]
        } else {
          (old @last)[column]
        }
    }
  }

  claim @omitted.is_empty()

  var is_new_group = false
  for column, field in fields {
    invariant is_new_group == (old self).starts_group(fields, column)

    if @is_named[column] and (not field.is_empty() or @omitted.has(column)) { is_new_group = true }
    if is_new_group or not @is_named[column] {
      @last[column].clear()
      @last[column].extend(field)
    }
  }

  @omitted.clear()
}
