fn texts(page: Page) -> List<Text> { page.lines.map(line => page.text(line.span())) }

test "lines end at LF or CR LF, and the last needs neither" {
  expect texts(Page.scan("a  b \r\n\n  c")) == ["a b", "", "c"]
  expect texts(Page.scan("a\n")) == ["a"]
  expect Page.scan("").lines.is_empty()
  expect Page.scan("a\nb").line_feeds == 1
}

test "a character takes one position in UTF-8 and in Latin-1" {
  source = each(concat(["\u{feff}Blåsjø\u{a0} 5"]), concat(["Bl", [0xe5], "sj", [0xf8], "  5"]))
  page = Page.scan(source)
  expect page.phrases_of(page.lines[0].span())
    == [Span { start: 0, end: 6 }, Span { start: 8, end: 9 }]
  expect texts(page) == ["Blåsjø 5"]
}

test "a tab moves to the next multiple of eight on its own line" {
  page = Page.scan("abc\né\tx\ty")
  line = page.lines[1]
  expect page.words_of(line.span()).map(word => word.start - line.origin) == [0, 8, 16]
}

test "a rule has nothing but ruling characters" {
  page = Page.scan("  ----  ====\n___\n--\n--- x\n*** END ***\n\n")
  expect page.lines.map(line => page.is_rule(line)) == [true, true, false, false, false, false]
}

test "the masks agree with a test of each byte" (pattern: List<Ascii>, repeats: u8) {
  var source = List<u8>()
  for _ in 0..=repeats % 16 {
    source.extend(pattern.filter(byte => byte != '\t').map(byte => u8(byte)))
  }

  source.extend("1,2.3 a b  -=_*/0:9")

  page = Page.scan(source)
  for at, byte in source {
    before = source.get(at - 1) else ' '
    after = source.get(at + 1) else ' '
    expect page.bytes[at] == if byte < ' ' { ' ' } else { byte }
    expect page.ink.has(at) == (byte > ' ')
    expect page.phrases.has(at) == (byte > ' ' or (before > ' ' and after > ' '))
    expect page.digits.has(at) == byte.is_digit()
    expect page.points.has(at) == (".,".has(byte) and before.is_digit() and after.is_digit())
    expect page.ruling.has(at) == "-=_*".bytes.has(byte)
  }

  expect page.lines.size == source.split('\n').count()
}
