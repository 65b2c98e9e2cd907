// What all of a report's pages have in common. survey.stet finds it.

import ./amount { Notation }
import ./columns { Column }
import ./footer { Footer }
import ./grid { Overhang }
import ./heading { Heading }
import ./titles { TitleLine }

pub data Layout {
  notation: Notation,
  title_line: TitleLine,
  columns: List<Column>,
  description: Size,  // the column that has the most text
  date_column: Size?,
  overhang: Overhang,  // the description's
  heading: Heading,
  footer: Footer,
}

// Whether each column has one of the titles that an option gives. It fails on an unknown one.
pub fn Layout.named_columns(self, names: [Text]) -> List<Bool> {
  selection = columns.select(@columns.map(column => column.title), names)
  if selection.unknown is some(unknown) { fail unknown }
  selection.is_named
}
