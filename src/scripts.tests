// A short notation for a report's lines, such as "Dam; Gates;Oil=5;Gas=,2;/;Total Dam=5,2".
//
// Semicolons part the lines, and "/" is a page break. "=" comes before a debit, a credit, a balance
// and a quantity, with commas between them. "Oil" and "Gas" are entries, with figures or without.
// Any other line without figures is a name, at the indent that it's written with.

import ./forms { Form }

pub type ScriptLine =
  | page_break
  | name(Text)
  | entry(Text, figures: List<Text>)
  | labeled(Text, figures: List<Text>)

pub fn parse(script: Str) -> List<ScriptLine> {
  script.split(';').map(line => {
    if line == "/" { return ScriptLine.page_break }
    (label, printed) = line.cut('=')
    figures = (printed else "").split(',').map(figure => copy figure)
    if label is "Oil" | "Gas" { return ScriptLine.entry(label, figures) }
    if printed is none { ScriptLine.name(label) } else { ScriptLine.labeled(label, figures) }
  })
}

pub const form = Form { text_widths: [15, 44], amount_width: 10 }

// Prints a script, with two places for each figure that has none.
pub fn ledger(script: Str) -> Text {
  titles = form.line(["DATE      REF", "ITEM"], ["DEBIT", "CREDIT", "BALANCE", "KWH"])
  lines = parse(script).map(line => match line {
    :page_break => "\u{c}{titles}"
    :name(name) => "{name}\n"
    :entry(label, figures) => form.line(["01/03/94  V-1", label], with_places(figures))
    :labeled(label, figures) => form.line(["", label], with_places(figures))
  })

  titles + lines.join("")
}

fn with_places(figures: [Text]) -> List<Text> {
  figures.map(figure => if figure == "" or figure.has('.') { copy figure } else { "{figure}.00" })
}
