// The sections that are open at some point in a report, from the outermost to the innermost.

import unicode
import ./repeats
import ./scope { Scope }
import ./wording

const path_separator = " > "

pub data Section {
  name: Text,
  indent: Int,
  scope: Scope,
  has_own_entries: Bool = false,  // or an opening line, directly under it
  is_totaled: Bool = false,       // a total that didn't name it has covered all of its entries
}

// Returns the "Station" of "Station: Lower Falls", or nothing.
fn kind_by_colon(name: Str) -> Str {
  (kind, rest) = name.cut(':')
  if rest is none { "" } else { kind }
}

// Returns the "DEPT" of "DEPT 100", or nothing.
fn kind_by_number(name: Str) -> Str {
  (first, some(rest)) = name.cut(' ') else return ""
  if rest.bytes is ['0'..='9', ..] and first.chars.all(unicode.is_letter) { first } else { "" }
}

// Takes kinds that are the same but for their numbers, and says if they're two different levels.
fn are_levels(a: Str, b: Str) -> Bool {
  letters = a.bytes.map(byte => if byte.is_letter() or byte >= 0x80 { byte } else { ' ' })
  letters.words().any(word => word.equals_no_case_ascii("level"))
    and a.replace(" ", "") != b.replace(" ", "")
}

// Whether a new name at the same indent takes an open section's place, rather than going inside it.
fn is_replaced_by(open: Section, name: Str) -> Bool {
  if open.name.has(':') and name.has(':') {
    // "4200: Gates" follows "4100: Turbines", but may be inside "10: Upper Dam".
    (open_kind, kind) = (kind_by_colon(open.name), kind_by_colon(name))
    return repeats.same_ignoring_digits(open_kind, kind)
      and (open.has_own_entries
        or (open_kind.size == kind.size and not are_levels(open_kind, kind)))
  }

  if open.name.has(':') or name.has(':') { return kind_by_colon(open.name) == kind_by_colon(name) }
  open.has_own_entries
    or unicode.lower(kind_by_number(open.name)) == unicode.lower(kind_by_number(name))
}

// Whether a line only repeats the name of an open section, as it may at the top of a page, or
// says that its total is carried.
pub fn is_open(sections: [Section], line: Str, name: Str, indent: Int) -> Bool {
  sections.any(open => {
    open.name == name and (open.indent == indent or wording.is_continuation(line))
  })
    or (wording.of_line(line) is :carried and find_named(sections, wording.names(line)) is not none)
}

// Returns how many sections stay open around a new one. It's inside those that are indented less,
// and those that are indented the same, unless it takes their place.
pub fn depth_of_new(sections: [Section], name: Str, indent: Int) -> Size {
  first_closed = sections.find_where(open => {
    open.is_totaled
      or open.indent > indent
      or (open.indent == indent and is_replaced_by(open, name))
  })

  first_closed else sections.size
}

// Finds the section that has all of a label's names. It prefers one with no other names, then one
// whose kind they are, and then the innermost.
pub fn find_named(sections: [Section], names: [Text]) -> Size? {
  if names.is_empty() { return none }
  first = try sections.find_where(section => has_names(section, names))
  if not sections[first + 1..].any(section => has_names(section, names)) { return first }

  List
    .filled_by(sections.size, depth => depth)
    .filter(depth => has_names(sections[depth], names))
    .max_by(depth => {
      name = sections[depth].name
      (wording.names(name) == names, wording.names(kind_at(sections, depth)) == names, depth)
    })
}

fn has_names(section: Section, names: [Text]) -> Bool {
  names.all(name => wording.has_name(section.name, name))
}

// A name without a colon only has a kind beside another such name at its indent.
fn kind_at(sections: [Section], depth: Size) -> Str {
  own = sections[depth]
  if own.name.has(':') { return kind_by_colon(own.name) }
  is_nested_by_kind = sections.get(depth + 1) is some(inner)
    and inner.indent == own.indent
    and not inner.name.has(':')
  if is_nested_by_kind { kind_by_number(own.name) } else { "" }
}

// Whether a path is that of a section, or of one inside it.
pub fn is_within(inner: Str, section: Str) -> Bool {
  inner.strip_prefix(section) is some(rest) and (rest == "" or rest.starts_with(path_separator))
}

pub fn path(sections: [Section]) -> Text {
  var text = ""
  text.reserve(sections.sum(section => section.name.size + path_separator.size))
  for depth, section in sections {
    if depth > 0 { text.add(path_separator) }
    text.add(section.name)
  }

  text
}
