// Learns from a report's first pages what holds for all of them. In order, that's:
// 1. how many pages come before the table (cover.stet);
// 2. from the table's first pages, its titles, what each column holds (census.stet), its heading
//    and its footer;
// 3. from the roles that the lines then get, which columns hold codes (codes.stet);
// 4. if totals are to be checked, which columns the subtotals print.

import cores
import ./amount { Notation }
import ./census { Census }
import ./codes
import ./columns { Column, UnknownTitle }
import ./cover
import ./footer { Footer }
import ./heading { Heading }
import ./journal { Desk, Handover }
import ./layout { Layout }
import ./page { Page, is_blank }
import ./report { Batches, Pages }
import ./titles { TitleLine }
import ./wording

const pages_to_survey = 100

// The report has no titles with amounts under them.
pub data NoTable {}

// unknown_unsummed is a title that --unsummed gives and no column has.
pub data Findings { layout: Layout, unknown_unsummed: UnknownTitle? }

// Whether only columns with these titles are unsummed.
pub spec fn obeys(layout: Layout, unsummed: [Text]) -> Bool {
  every column in layout.columns {
    if column.is_unsummed {
      unsummed.any(name => column.title.name.equals_no_case_ascii(name))
    }
  }
}

pub fn find_layout(pages: Pages, notation: Notation, unsummed: [Text]) -> Findings {
  claim if succeeds { obeys(result.layout, unsummed) }

  cover_count = with_first_pages(pages, first => cover.page_count(first, notation))
  found = survey_table(pages, cover_count, notation, unsummed)

  // Codes are told by reading the pages, which takes a layout that has none.
  holds_codes = with_first_pages(pages, first => codes.find_columns(first, found.layout))
  coded = List.filled_by(found.layout.columns.size, at => {
    Column { ..found.layout.columns[at], holds_codes: holds_codes[at] }
  })

  Findings { ..found, layout: Layout { ..found.layout, columns: coded } }
}

// Calls use with the first pages that aren't blank.
fn with_first_pages<T: Owned>(pages: Pages, use: fn([[u8]]) -> T) -> T {
  (first, _) = pages.gather(pages_to_survey, page => not is_blank(page))
  use(first.first_items(pages_to_survey).map(page => page[..]))
}

// Returns the table's pages from its first titles on, and the batches after those.
fn gather_table(pages: Pages, cover_count: Size, notation: Notation) -> (List<List<u8>>, Batches) {
  var covers_left = cover_count, has_begun = false
  pages.gather(pages_to_survey, page => {
    if covers_left > 0 {
      covers_left -= Int(not is_blank(page))
    } else if not has_begun {
      has_begun = titles.find(Page.scan(page), notation) is not none
    }

    has_begun
  })
}

fn survey_table(pages: Pages, cover_count: Size, notation: Notation, unsummed: [Text]) -> Findings {
  claim if succeeds { obeys(result.layout, unsummed) }

  (gathered, rest) = gather_table(pages, cover_count, notation)
  table = gathered.map(page => page[..])
  first = Page.scan(table.first() else fail NoTable {})
  index = titles.find(first, notation) else panic("the table begins with its titles")
  (title_line, found) = (TitleLine.of(first, index), titles.read(first, index))

  census = Census.new(table.first_items(pages_to_survey), title_line, notation)
  selection = columns.select(found, unsummed)
  all = List.filled_by(found.size, at => Column {
    title: found[at],
    holds_amounts: census.holds_amounts(at),
    is_unsummed: selection.is_named[at],
  })

  if not all.any(column => column.holds_amounts) { fail NoTable {} }

  var heading = Heading.find(first, title_line, census.description, notation)
  heading.keep_doubtful(heading.doubtful_on_all(table[1..], title_line))
  heading.keep_doubtful(never_missing(pages, rest, heading, title_line))
  layout = Layout {
    notation,
    title_line,
    columns: all,
    description: census.description,
    date_column: census.date_column(found),
    overhang: census.overhang,
    heading,
    footer: Footer.find(first, table[1..], title_line, notation),
  }

  Findings { layout, unknown_unsummed: selection.unknown }
}

// No line of the heading is in doubt any longer.
data Settled {}

// A line above the titles names a section if even one page lacks it. So the rest of the report is
// read too, until each such line has been missed. Returns those that never are.
fn never_missing(
  pages: Pages,
  rest: Batches,
  heading: Heading,
  title_line: TitleLine,
) -> List<Text> {
  if heading.doubtful.is_empty() { return [] }
  cores.fold_stream(
    rest,
    (edit batches) => pages.next_batch(edit batches),
    :any_order,
    copy heading.doubtful,
    batch => pages.read(batch, (_, own) => heading.doubtful_on_all(own, title_line)),
    (edit kept, take found) => {
      kept.retain(text => found.has(text))
      if kept.is_empty() { fail Settled {} }
    },
  ).0 catch Settled(_) {
    []
  }
}

// Whether any subtotal on the first pages has an amount in each column. A grand total may have one
// that the subtotals don't, so it doesn't count.
pub fn totaled_columns(pages: Pages, layout: Layout) -> List<Bool> {
  with_first_pages(pages, first => totaled_on(first, layout))
}

fn totaled_on(pages: [[u8]], layout: Layout) -> List<Bool> {
  holds_amounts = layout.columns.map(column => column.holds_amounts)
  var desk = Desk.new(layout), handover = Handover.first()
  var is_totaled = layout.columns.map(_ => false)
  for page in pages {
    if is_totaled == holds_amounts { break }
    for event in desk.read([page], layout, edit handover).events {
      :total(printed) = event else continue
      if printed.role is not :total or wording.of_line(printed.label) is :grand_total { continue }
      for column, figure in printed.figures {
        if figure is not :absent { is_totaled[column] = true }
      }
    }
  }

  is_totaled
}
