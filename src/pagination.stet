// Where a report's pages begin.

import ./wording

const form_feed: u8 = 12

// Splits a report at its form feeds. If they don't divide it, a page begins wherever the first line
// of the heading is repeated.
pub fn split(report: [u8]) -> List<[u8]> {
  text = report.strip_prefix("\u{feff}") else report
  pages = text.split(form_feed).list()
  if pages.count(has_ink) > 1 { pages } else { pages.flat_map(split_at_headings) }
}

fn has_ink(page: [u8]) -> Bool { page.any(byte => byte > ' ') }

fn split_at_headings(text: [u8]) -> List<[u8]> {
  var pages = List<[u8]>(), heading: [u8]? = none, page_start = 0, at = 0
  for line in text.split('\n') {
    if heading is some(first) {
      if wording.same_but_for_numbers(line, first) {
        pages.push(text[page_start..at])
        page_start = at
      }
    } else if line.any(byte => byte.is_letter()) {
      heading = line
    }

    at += line.size + 1
  }

  pages.push(text[page_start..])
  pages
}
