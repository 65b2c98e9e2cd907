// The sections that are open at some point in a report, from the outermost to the innermost.

import ./scope { Scope }
import ./wording

const path_separator = " > "

pub data Section {
  name: Text,
  indent: Int,
  scope: Scope,
  is_totaled: Bool = false,  // a total that didn't name it has covered all of its entries
}

// Returns the "Station" of "Station: Lower Falls", or nothing.
fn kind_of(name: Str) -> Str {
  (kind, rest) = name.cut(':')
  if rest is none { "" } else { kind }
}

// Whether a line only repeats the name of an open section, as it may at the top of a page.
pub fn is_open(sections: [Section], line: Str, indent: Int) -> Bool {
  name = wording.section_name(line)
  sections.any(open => {
    open.name == name and (open.indent == indent or wording.is_continuation(line))
  })
}

// Returns how many sections stay open around a new one. It's inside those that are indented less,
// and those of another kind that are indented the same.
pub fn depth_of_new(sections: [Section], name: Str, indent: Int) -> Size {
  first_closed = sections.find_where(open => {
    open.is_totaled
      or open.indent > indent
      or (open.indent == indent and kind_of(open.name) == kind_of(name))
  })

  first_closed else sections.size
}

// Finds the section that has all of a label's names. It prefers one with no other names, then one
// whose kind they are, and then the innermost.
pub fn find_named(sections: [Section], names: [Text]) -> Size? {
  if names.is_empty() { return none }
  List
    .filled_by(sections.size, depth => depth)
    .filter(depth => {
      own = wording.names(sections[depth].name)
      names.all(name => own.has(name))
    })
    .max_by(depth => {
      name = sections[depth].name
      (wording.names(name) == names, wording.names(kind_of(name)) == names, depth)
    })
}

pub fn path(sections: [Section]) -> Text {
  sections.map(section => section.name[..]).join(path_separator)
}
