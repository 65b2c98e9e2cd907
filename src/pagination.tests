fn pages_of(report: Str) -> List<Text> { split(report).map(page => page.utf8_lossy()) }

test "form feeds divide pages, and needn't divide them all" {
  expect pages_of("A\nx\n\u{c}\nA\ny\nA\n\u{c}B\n") == ["A\nx\n", "\nA\ny\n", "A\n", "B\n"]
}

test "without form feeds, a repeated heading begins a page" {
  expect pages_of("\n---\nLEDGER  PAGE 9\nx\nLEDGER PAGE 10\ny\n\u{c}")
    == ["\n---\nLEDGER  PAGE 9\nx\n", "LEDGER PAGE 10\ny\n", ""]
}

test "a byte-order mark doesn't hide the heading" {
  expect pages_of("\u{feff}A\nA\n") == ["A\n", "A\n"]
}

table Piece | text: Str {
  heading   | "PAGE 1"
  other     | "x"
  line_feed | "\n"
  form_feed | "\u{c}"
}

test "nothing but the form feeds is lost" (pieces: List<Piece>) {
  report = pieces.map(piece => piece.text).join("")
  expect pages_of(report).join("") == report.replace("\u{c}", "")
}
