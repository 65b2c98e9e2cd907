// Where a report's pages begin.

import parallel
import ./wording

const form_feed: u8 = 12

// A page begins at a form feed, and wherever the first line of the report's heading is repeated.
pub fn split(report: [u8]) -> List<[u8]> {
  text = report.strip_prefix("\u{feff}") else report
  parts = text.split(form_feed).list()
  first_part = parts.first_where(has_letter) else return parts
  heading = first_part.split('\n').first_where(has_letter) else panic("the part has a letter")
  parallel.map(parts, part => split_at_headings(part, heading)).join([])
}

fn has_letter(text: [u8]) -> Bool { text.any(byte => byte.is_letter()) }

// What's above the first heading stays with it, unless it has words.
fn split_at_headings(part: [u8], heading: [u8]) -> List<[u8]> {
  from part

  var pages = List<[u8]>(), page_start = 0, at = 0
  for line in part.split('\n') {
    if wording.same_but_for_numbers(line, heading) and has_letter(part[page_start..at]) {
      pages.push(part[page_start..at])
      page_start = at
    }

    at += line.size + 1
  }

  pages.push(part[page_start..])
  pages
}
