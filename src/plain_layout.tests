// The plain version's titles and columns, found a character at a time.

import ./plain_text {
  Line, Run, figures, has_digit, has_point, indent, is_amount, is_ink, is_point,
}
import ./plain_text as plain

pub data Table {
  point: u8,
  title_words: List<Text>,
  word_counts: List<Int>,
  first_titles: List<Run>,
  description: Int = 0,
  overhangs: List<Int> = [],  // how far left of its title each column is known to begin
  holds_amounts: List<Bool> = [],
  date_column: Int? = none,
  is_unsummed: List<Bool> = [],
}

// The table, and the page that it starts on.
pub data Found { page: Int, table: Table }

pub fn find_table(pages: [List<Line>], point: u8) -> Found? {
  printed = List
    .filled_by(pages.size, number => number)
    .filter(number => pages[number].any(line => line.text != ""))
  end = printed.get(100) else pages.size

  var all = List<Found>()
  for number, page in pages {
    if number >= end and all.size > 0 { break }
    line = find_titles(page, point) else continue
    if all.any(each => each.table.is_titles(page[line])) { continue }
    if all.last() is some(last) and not last.table.gives_way(pages[last.page], page, line) {
      continue
    }

    counts = word_counts(page, line)
    table = Table {
      point,
      title_words: plain.words(page[line].text).map(word => word.text),
      word_counts: counts,
      first_titles: titles_on(page, line, counts),
    }

    all.push(Found { page: number, table })
  }

  var owners = List<Int?>(), owner: Int? = none  // the first page of each line of figures' table
  for line in pages[..end].join([]) {
    owner = all.first_where(each => each.table.is_titles(line))?.page else owner
    if figures(line.text, point) != [] { owners.push(owner) }
  }

  var found = copy try all.max_by(each => (owners.count(page => page == each.page), -each.page))
  surveyed = pages[found.page..].first_items(100)
  found.table.learn_overhang(surveyed)
  found.table.classify(surveyed)
  if found.table.holds_amounts.has(true) { found } else { none }
}

// Whether what looks most like titles on a later page begins another table.
fn Table.gives_way(self, first_page: [Line], page: [Line], at: Int) -> Bool {
  count = word_counts(page, at).size
  heading = first_page[..first_page.find_where(line => @is_titles(line)) else 0]
  is_own = page[..at].any(line => @is_titles(line))
    or heading
      .map(line => plain.without_numbers(line.text))
      .has(plain.without_numbers(page[at].text))
  is_underlined = plain.is_rule(page.get(at + 1)?.text else "")
  has_enough = count >= @word_counts.size or page[at..].all(line => {
    figures(line.text, @point) == [] or plain.phrases(line.text).size <= count
  })

  (has_more, is_worded) = (count > @word_counts.size, not has_digit(page[at].text))
  if is_own {
    has_more and is_worded
  } else {
    has_more or is_underlined or (is_worded and has_enough)
  }
}

fn find_titles(page: [Line], point: u8) -> Int? {
  var after_figures = 0, found = List<Int?>()  // for each line with figures
  for index, line in page {
    figure = figures(line.text, point).last() else continue
    fields = plain.phrases(line.text).size
    best = List
      .filled_by(index - after_figures, at => after_figures + at)
      .filter(at => {
        text = page[at].text
        plain.letters(text) > 0
          and not text.has(':')
          and plain.says(text) is not :page_number
          and word_counts(page, at).size >= 2
          and text.size + 8 >= figure.start
      })
      .max_by(at => {
        matched = min(word_counts(page, at).size, fields)
        (matched, stroke_counts(page, at) is not none, not has_digit(page[at].text), at)
      })

    if best is not none or found.size > 0 { found.push(best) }
    after_figures = index + 1
  }

  if found is [some(first), some(second), ..]
      and word_counts(page, second).size > word_counts(page, first).size
      and not has_digit(page[second].text) {
    return second
  }

  try found.first()
}

fn stroke_counts(page: [Line], at: Int) -> List<Int>? {
  below = (try page.get(at + 1)).text
  strokes = plain.words(below)
  if not plain.is_rule(below) or strokes.size < 2 { return none }

  var counts = List.filled(strokes.size, 0)
  for word in plain.words(page[at].text) {
    counts[
      try strokes.find_where(stroke => stroke.start < word.end and word.start < stroke.end)
    ] += 1
  }

  if counts.has(0) { none } else { counts }
}

fn word_counts(page: [Line], at: Int) -> List<Int> {
  stroke_counts(page, at)
    else plain.phrases(page[at].text).map(phrase => phrase.text.words().count())
}

fn titles_on(page: [Line], at: Int, counts: [Int]) -> List<Run> {
  words = plain.words(page[at].text)
  List.filled_by(counts.size, column => {
    start = words[counts[..column].sum()].start
    end = words[counts[..column + 1].sum() - 1].end
    if stroke_counts(page, at) != counts { return Run { start, end, text: "" } }
    stroke = plain.words(page[at + 1].text)[column]
    Run { start: min(start, stroke.start), end: max(end, stroke.end), text: "" }
  })
}

pub fn Table.is_titles(self, line: Line) -> Bool {
  plain.words(line.text).map(word => word.text) == @title_words
}

pub fn Table.title_says(self, column: Int, part: Str) -> Bool {
  own = @title_words[@word_counts[..column].sum()..].first_items(@word_counts[column])
  own.any(word => word.lower_ascii().contains(part))
}

pub data Columns { titles: List<Run>, edges: List<Int>, entries: List<Text>, point: u8 }

pub fn Table.columns(self, page: [Line]) -> Columns {
  at = page.find_where(line => @is_titles(line))
  titles = if at is some(index) { titles_on(page, index, @word_counts) } else { @first_titles }
  entries = page[(at else -1) + 1..].map(line => line.text).filter(text => {
    (any position in titles[0].end..text.size { is_point(text, position) })
      and (has_digit(plain.words(text)[0].text)
        or plain.says(text) is :nothing and not plain.says_only_carried(text, plain.says))
  })

  var edges: List<Int> = [0]
  for column in 1..titles.size {
    var gap = ""
    start = titles[column - 1].end
    for position in start..titles[column].start {
      is_clear = not entries.any(text => is_ink(text, position))
      gap.add(if is_clear { "_" } else { " " })
    }

    gutters = plain.words(gap)
    allowed = gutters.filter(gutter => {
      every position in gutter.end..gutters[gutters.size - 1].start {
        not entries.any(text => is_point(text, start + position))
      }
    })

    widest = allowed.max_by(gutter => (gutter.end - gutter.start, gutter.end))
    edges.push(if widest is some(gutter) { start + gutter.end } else { titles[column].start })
  }

  for column, overhang in @overhangs {
    known = titles[column].start - overhang
    if column > 0
        and overhang > 0
        and titles[column - 1].end < known < edges[column]
        and not entries.any(text => is_ink(text, known - 1)) {
      edges[column] = known
    }
  }

  Columns { titles, edges, entries, point: @point }
}

// Gives each word to a column. Each cell keeps its place on the line.
pub fn Columns.cells(self, text: Str, holds_amounts: [Bool]) -> List<Run> {
  var cells = List<Run>(), start = indent(text)
  for column in 0..@edges.size {
    var end = (@edges.get(column + 1) else text.size).clamp(start, text.size)
    is_amount_next = holds_amounts.get(column + 1) == true
    while end > start and is_ink(text, end - 1) and is_ink(text, end) {
      end += if is_amount_next { -1 } else { 1 }
    }

    if (is_amount_next or not holds_amounts.has(true))
        and plain.first_group(text, end, @titles[column].end, @point) is some(first)
        and first >= start {
      before = plain.phrases(text[start..first]).last()?.text else ""
      is_words = before == "" or (plain.letters(before) > 0 and not is_amount(before, @point))
      if not (is_words and is_ink(text, first - 2)) { end = first }
    }

    if is_amount_next
        and not holds_amounts[column]
        and plain.phrases(text[..end]).last() is some(last) {
      is_sign = last.text.bytes.all(byte => "-($".has(byte))
      if is_sign and last.start - 2 >= max(start, @titles[column].end) { end = last.start }
    }

    cells.push(Run { start: start + indent(text[start..end]), end, text: text[start..end].trim() })
    start = end
  }

  cells
}

// Returns the column of text right of the description that a word ends in.
pub fn Table.text_column(self, word: Run, columns: Columns) -> Int? {
  var found = 0
  for column, edge in columns.edges {
    if word.end > edge { found = column }
  }

  if found <= @description or @holds_amounts[found] { none } else { found }
}

// Returns a total's figures in such columns, unless they're unsummed. Takes the line's amounts.
pub fn Table.text_figures(self, text: Str, columns: Columns, amounts: [Run]) -> List<(Int, Run)> {
  plain.words(text).filter_map(word => {
    column = try @text_column(word, columns)
    start = (try plain.phrases(text[..word.end]).last()).start
    before = text[start..word.start]
    is_label = before.lower_ascii() != before.upper_ascii()
      and not amounts.any(each => each.start < word.start and each.end > start)
      and (start < columns.titles[@description].end
        or plain.says(before) is not :nothing
        or plain.says_only_carried(before, plain.says))
    is_figure = has_point(word.text)
      and not (word.text.has('%') or text[word.end..].starts_with(" %"))
      and not plain.ends_in_date(text[start..word.end])
      and not amounts.any(each => each.start < word.end and each.end > word.start)
    if is_figure and not is_label and @is_unsummed.get(column) != true {
      (column, word)
    } else {
      none
    }
  })
}

pub fn is_nothing(cell: Str) -> Bool { cell.size <= 3 and cell.bytes.all(byte => "-*$".has(byte)) }

// Only the column that would be the description of the fullest page has one.
fn Table.learn_overhang(edit self, pages: [List<Line>]) {
  titled = pages.filter(page => page.any(line => @is_titles(line)))
  sizes = titled.map(page => @columns(page).entries.size)
  fullest = titled[sizes.find(sizes.max() else 0) else panic("a page has the titles")]
  columns = @columns(fullest)
  @classify([fullest])
  @overhangs = List.filled(columns.edges.size, 0)
  @overhangs[@description] = columns.titles[@description].start - columns.edges[@description]
}

fn Table.classify(edit self, pages: [List<Line>]) {
  count = @word_counts.size
  var seen = List.filled(count, List<Text>())
  for page in pages {
    if not page.any(line => @is_titles(line)) { continue }
    columns = @columns(page)
    for text in columns.entries {
      for column, cell in columns.cells(text, List.filled(count, false)) {
        if not is_nothing(cell.text) { seen[column].push(cell.text) }
      }
    }
  }

  letters = seen.map(
    cells => cells.filter(cell => not is_amount(cell, @point)).sum(cell => plain.letters(cell))
  )
  @description = letters.find(letters.max() else 0) else 0
  @holds_amounts = List.filled_by(count, column => {
    numbers = seen[column].filter(cell => is_amount(cell, @point))
    column > @description and 2 * numbers.size >= seen[column].size
      or 0 < column < @description
        and 2 * numbers.count(cell => has_point(cell)) > seen[column].size
  })

  var titled = List<Int>(), dated = List<Int>()
  for column, cells in seen {
    if column == @description or @holds_amounts[column] { continue }
    if column < @description and @title_says(column, "date") { titled.push(column) }
    if 2 * cells.count(cell => plain.is_date_cell(cell) and not is_amount(cell, @point))
        > cells.size {
      dated.push(column)
    }
  }

  @date_column = (titled + dated).first()
}
