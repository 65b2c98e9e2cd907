// Tells which columns of amounts only hold codes, such as invoice numbers.

import ./layout { Layout }
import ./reader { Reader }

// Takes a report's first pages. A column of codes has no other numbers on its entries, and either
// is unsummed, or there are totals and none has a figure in it.
pub fn find_columns(pages: [[u8]], layout: Layout) -> List<Bool> {
  var is_possible = layout.columns.map(column => column.holds_amounts), has_totals = false
  var reader = Reader.new()
  for page in pages {
    reader.start_page(page, layout)
    while reader.has_lines() {
      match reader.next_line(layout).role {
        :detail | :wrapped => for column, cell in reader.cells {
          if cell.figure is :amount(_) and not cell.is_code(reader.sheet.page) {
            is_possible[column] = false
          }
        }
        :total | :page_total | :carried => {
          has_totals = true
          for column, cell in reader.cells {
            if cell.figure is not :absent and not layout.columns[column].is_unsummed {
              is_possible[column] = false
            }
          }
        }
        else => {}
      }

      if not is_possible.has(true) { return is_possible }
    }
  }

  List.filled_by(is_possible.size, column => {
    is_possible[column] and (has_totals or layout.columns[column].is_unsummed)
  })
}
