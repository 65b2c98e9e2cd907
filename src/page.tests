fn texts(page: Page) -> List<Text> { page.lines.map(line => page.text(line.span())) }

test "lines end at LF or CR LF, and the last needs neither" {
  expect texts(Page.scan("a  b \r\n\n  c")) == ["a b", "", "c"]
  expect texts(Page.scan("a\n")) == ["a"]
  expect Page.scan("").lines.is_empty()
  expect Page.scan("a\nb").line_feeds == 1
}

test "byte-order marks after the last line aren't another" {
  page = Page.scan("a\n\u{feff}\u{feff}")
  expect texts(page) == ["a"] and page.line_feeds == 1
  expect texts(Page.scan("a\n\u{feff}\n \u{feff}")) == ["a", "", ""]
}

test "a character takes one position in UTF-8 and in Latin-1" {
  source = each(concat(["\u{feff}Blåsjø\u{a0} 5"]), concat(["Bl", [0xe5], "sj", [0xf8], "  5"]))
  page = Page.scan(source)
  expect page.phrases_of(page.lines[0].span())
    == [Span { start: 0, end: 6 }, Span { start: 8, end: 9 }]
  expect texts(page) == ["Blåsjø 5"]
}

test "a tab moves to the next multiple of eight on its own line" {
  page = Page.scan("abc\né\tx\ty")
  line = page.lines[1]
  expect page.words_of(line.span()).map(word => word.start - line.origin) == [0, 8, 16]
}

test "a rule has nothing but ruling characters" {
  page = Page.scan("  ----  ====\n___\n--\n--- x\n*** END ***\n\n")
  expect page.lines.map(line => page.is_rule(line)) == [true, true, false, false, false, false]
}

test "a character comes out as it went in" (character: Char) {
  if Int(character) <= 0x20 or character is '\u{a0}' | '\u{feff}' { return }
  expect texts(Page.scan("a{character}b")) == ["a{character}b"]
}

test "a point is seen across the edge of a block" {
  for at in 0..200 {
    page = Page.scan("{"x".repeat(at)}1.2{"x".repeat(200 - at)}")
    expect page.has_point(Span { start: 0, end: 203 })
    expect not page.has_point(Span { start: at + 1, end: 203 })
    expect not page.has_point(Span { start: 0, end: at + 2 })
  }
}

test "the masks agree with a test of each byte" (pattern: List<Ascii>, repeats: u8) {
  var source = List<u8>()
  for _ in 0..=repeats % 16 {
    source.extend(pattern.filter(byte => byte != '\t').map(byte => u8(byte)))
  }

  source.extend("1,2.3 a b  -=_*/0:9{each("", "\n", "\r\n").repeat(200)}.")

  // Nothing is left over from the page before.
  var page = Page.scan("1.1-".repeat(500))
  page.load(source)
  expect page.lines.size == source.split('\n').count()
  for index, text in source.split('\n').list() {
    line = page.lines[index]
    expect page.at(line.span()) == text.map(byte => max(byte, ' ')).trim()
    for column, byte in text {
      at = line.origin + column
      expect page.ink.has(at) == (byte > ' ')
      if not line.start <= at < line.end { continue }

      (before, after) = (text.get(column - 1) else ' ', text.get(column + 1) else ' ')
      around = Span { start: max(at - 1, line.start), end: min(at + 2, line.end) }
      expect page.has_digit(Span { start: at, end: at + 1 }) == byte.is_digit()
      expect page.has_point(around) == (".,".has(byte) and before.is_digit() and after.is_digit())
      expect page.mask_at(at, is_ruling) & 1 == u64(Int("-=_*".bytes.has(byte)))
    }
  }
}
