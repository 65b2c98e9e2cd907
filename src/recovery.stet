// Turns a report's lines into records.

import ./books { Books, Total }
import ./columns { Cell }
import ./page { Page }
import ./records { Records }
import ./report { Place, Report }

const write_size = 1 << 16

pub fn recover<E>(report: Report, write: fn([u8]) fails E) {
  layout = report.layout
  var books = Books.new(layout.titles.size), records = Records.new(layout)
  report.each_line((sheet, index, role, place) => {
    row = sheet.rows[index]
    match role {
      :detail | :wrapped => {
        if role is :detail {
          records.start(place)
          books.start_entry(place.line)
        }

        records.add_line(sheet.page, sheet.cells_of(row), layout)
        records.drain(write_size, write)
      }
      :section => {
        books.start_section(sheet.page.text(sheet.page.lines[index].span()), row.indent)
        records.set_section(books.section_path())
      }
      :total => {
        cells = sheet.cells_of(row)
        _ = books.check_total(Total {
          label: label(sheet.page, cells),
          amounts: cells.map(_ => none),
        })

        records.set_section(books.section_path())
      }
      :carried | :page_total | :unknown | :blank | :rule | :heading | :note => {}
    }
  })

  records.finish()
  records.drain(0, write)
}

fn label(page: Page, cells: [Cell]) -> Text {
  cells.filter(cell => not cell.text.is_empty()).map(cell => page.text(cell.text)).join(" ")
}
