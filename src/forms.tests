// Lays out the lines of small reports.

// The widths of a table's columns. Those of text come first, and are set flush left.
pub data Form { text_widths: List<Int>, amount_width: Int }

// A text may run on into the next column.
pub fn Form.line(self, texts: [Str], amounts: [Text]) -> Text {
  var line = "", edge = 0
  for at, width in @text_widths {
    edge += width
    line = "{line}{texts.get(at) else ""}".pad_end(edge)
  }

  "{line}{amounts.map(amount => amount.pad_start(@amount_width)).join("")}\n"
}

// Most tests that need only one kind of entry use this table.
const wide = Form { text_widths: [10, 5, 31], amount_width: 10 }

pub const wide_titles = "DATE      REF  ITEM                               AMOUNT\n"
pub const wide_entry = "01/03/94  V-1  Oil and bearings for the intake      1.00\n"

pub fn wide_line(texts: [Str], amount: Str) -> Text { wide.line(texts, [copy amount]) }

pub fn grand_total(amount: Str) -> Text { wide_line(["Grand total"], amount) }
