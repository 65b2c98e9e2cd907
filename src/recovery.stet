// Turns a report's lines into records, and checks them against its totals.

import ./audit { Audit, Printed }
import ./records { Records, header }
import ./report { Report }

pub data Summary { record_count: Int = 0, total_count: Int = 0, problems: List<Text> = [] }

// Passes the CSV to write, a piece at a time.
pub fn recover<E>(report: Report, unsummed: [Text], write: fn([u8]) fails E) -> Summary {
  layout = report.layout
  var audit = Audit.new(layout, unsummed), records = Records.new(layout)
  write(header(layout))
  report.each_line((edit out, sheet, index, role, place) => {
    if index == 0 { audit.start_page() }
    if role is :blank | :rule | :heading | :note { return }

    row = sheet.rows[index]
    line = sheet.page.lines[index]
    printed = Printed { page: sheet.page, line, cells: sheet.cells_of(row), place }
    match role {
      :detail | :wrapped => {
        if role is :detail { records.start(place, edit out) }
        records.add_line(sheet.page, printed.cells, layout)
        audit.add_line(printed, is_first: role is :detail)
      }
      :section => audit.start_section(sheet.page.text(line.span()), row.indent)
      :total => audit.check_total(printed)
      :page_total => audit.check_page_total(printed)
      :carried => audit.check_carried(printed)
      :unknown => audit.report_unknown(sheet.page, line, place)
      :blank | :rule | :heading | :note => {}
    }

    if role is :section | :total { records.set_section(audit.books.section_path()) }
  }, write)

  var last = List<u8>()
  records.finish(edit last)
  write(last)
  audit.finish()
  Summary { record_count: records.count, total_count: audit.total_count, problems: audit.problems }
}
