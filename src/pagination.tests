import ./plain_text

fn pagination_of(report: [u8]) -> Pagination {
  Pagination { heading: find_heading(report).map(line => copy line) }
}

fn pages_of(report: Str) -> List<Text> {
  pagination_of(report).split(report).map(page => page.utf8_lossy())
}

test "form feeds divide pages, and needn't divide them all" {
  expect pages_of("A\nx\n\u{c}\nA\ny\nA\n\u{c}B\n") == ["A\nx\n", "\nA\ny\n", "A\n", "B\n"]
}

test "without form feeds, a repeated heading begins a page" {
  expect pages_of("\n---\nLEDGER  PAGE 9\nx\nLEDGER PAGE 10\ny\n\u{c}")
    == ["\n---\nLEDGER  PAGE 9\nx\n", "LEDGER PAGE 10\ny\n"]
}

table Piece | text: Str {
  heading   | "PAGE 1"
  other     | "x"
  margin    | "  7                          "
  line_feed | "\n"
  form_feed | "\u{c}"
}

test "nothing but the form feeds is lost" (pieces: List<Piece>) {
  report = pieces.map(piece => piece.text).join("")
  expect pages_of(report).join("") == report.replace("\u{c}", "")
}

test "the pages are the plain version's" (pieces: List<Piece>) {
  report = pieces.map(piece => piece.text).join("") + "x"
  expect pages_of(report).map(page => page.lines().map(line => copy line.trim_end()))
    == plain_text.pages(report).map(page => page.map(line => line.text))
}

test "a page that's found from the middle is one of the pages" (pieces: List<Piece>, skipped: u16) {
  report = pieces.map(piece => piece.text).join("")
  at = Int(skipped) % (report.size + 1)
  start = at + (pagination_of(report).some_page(report[at..]) else return)
  pages =
    pagination_of(report).split(report[..start]) + pagination_of(report).split(report[start..])
  expect pages == pagination_of(report).split(report)
}
