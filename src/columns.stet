// What's known about each of a table's columns, on whichever page.

import ./titles { Title }

pub data Column {
  title: Title,
  holds_amounts: Bool,
  is_unsummed: Bool,          // --unsummed names it
  holds_codes: Bool = false,  // its amounts are only invoice numbers or the like
}

// No column has this title.
pub data UnknownTitle { title: Text }

// Whether an option names each column, and the first of its titles that none has.
pub data Selection { is_named: List<Bool>, unknown: UnknownTitle? }

pub fn select(titles: [Title], names: [Text]) -> Selection {
  claim result.is_named.size == titles.size and every column, title in titles {
    result.is_named[column] == names.any(name => title.name.equals_no_case_ascii(name))
  }

  unknown =
    names.first_where(name => not titles.any(title => title.name.equals_no_case_ascii(name)))
  Selection {
    is_named: titles.map(title => names.any(name => title.name.equals_no_case_ascii(name))),
    unknown: unknown.map(title => UnknownTitle { title }),
  }
}
