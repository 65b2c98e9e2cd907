// The plain version of the roles. It looks back over the earlier lines, and keeps no other state.

import ./plain_layout { Columns, Table, find_table, is_nothing }
import ./plain_text { Line, Run, figures, has_digit, has_point, indent, is_amount, is_rule, says }
import ./plain_text as plain

// A line's role if it's in the table and isn't wrapped, and what the lines after it need to know.
data Seen {
  role: Text,
  page: Int = 0,
  offset: Int = 0,              // of its description, from that column's title
  undated_offset: Int? = none,  // the same, if it could be an entry without its date
  has_figures: Bool = false,
  can_wrap: Bool = false,
  can_complete: Bool = false,  // it could hold the amounts of an entry above it
  is_remark: Bool = false,
  is_page_foot: Bool = false,
  is_continuation: Bool = false,
  is_stray_total: Bool = false,
  is_stray_in_table: Bool = false,
  says_carried: Bool = false,
  is_dated_and_numbered: Bool = false,
  is_in_table_after: Bool? = none,
}

data Reader {
  table: Table,
  headings: List<Text> = [],
  footer: List<List<u8>> = [],
  code_columns: List<Int> = [],
}

pub fn roles(report: [u8], point: u8) -> List<Text>? {
  (try fine_roles(report, point, [])).map(role => role.replace("stray_total", "unknown"))
}

// These tell a stray total in the table from the other unknown lines.
pub fn fine_roles(report: [u8], point: u8, is_unsummed: [Bool]) -> List<Text>? {
  pages = plain.pages(report)
  found = try find_table(pages, point)
  var reader = Reader { table: Table { ..found.table, is_unsummed } }
  reader.learn_heading(pages[found.page..])
  var all = read_all(reader, pages)
  if all.any(seen => seen.role == "unknown" and seen.can_complete) {
    reader.code_columns = reader.find_code_columns(pages, all)
    all = read_all(reader, pages)
  }

  all.map(seen => if seen.is_stray_in_table { "stray_total" } else { seen.role })
}

// Takes the roles that the lines have if there are no such columns.
fn Reader.find_code_columns(self, pages: [List<Line>], all: [Seen]) -> List<Int> {
  var entries = List<List<Content>>(), totals = List<List<Content>>(), number = 0, done = 0
  for page in pages {
    if page.any(line => line.text != "") { number += 1 }
    if number > 100 { break }
    columns = @table.columns(page)
    for at, line in page {
      cells =
        columns.cells(line.text, @table.holds_amounts).map(cell => content(cell.text, @table.point))
      if all[done + at].role is "detail" | "wrapped" { entries.push(cells) }
      if all[done + at].role is "total" | "page_total" | "carried" { totals.push(cells) }
    }

    done += page.size
  }

  List.filled_by(@table.holds_amounts.size, column => column).filter(column => {
    is_totaled = totals.any(cells => cells[column].has_amount or cells[column].is_garbled)
    @table.holds_amounts[column]
      and entries.all(cells => cells[column].is_code or not cells[column].has_amount)
      and (@table.is_unsummed.get(column) == true or (totals.size > 0 and not is_totaled))
  })
}

fn read_all(reader: Reader, pages: [List<Line>]) -> List<Seen> {
  var done = List<Seen>()
  for number, page in pages {
    for at, line in reader.read_page(page) {
      is_under_total_rule = at >= 2
        and done[done.size - 1].role == "rule"
        and done[done.size - 2].role is "total" | "page_total" | "carried"
      var seen = copy line
      if is_under_total_rule and reader.has_two_texts(page, at) {
        var spaced = copy page
        spaced[at - 1].text = ""
        seen = reader.read_page(spaced)[at]
      }

      seen.page = number
      is_in_table = seen.is_in_table_after == true
        or done.last_where(each => each.is_in_table_after is not none)?.is_in_table_after == true
      if is_in_table and is_wrapped(seen, done) {
        done.push(Seen { ..seen, role: "wrapped", is_in_table_after: none })
      } else if is_in_table
          and seen.undated_offset is some(offset)
          and done.last_where(each => each.role == "detail")?.offset == offset
          and is_wrapped(Seen { ..seen, offset }, done) {
        done.push(Seen { ..seen, role: "detail", offset })
      } else if not is_in_table
          and seen.role != "heading"
          and figures(page[at].text, reader.table.point) != [] {
        done.push(Seen { ..seen, role: "unknown" })
      } else if is_in_table and seen.is_stray_total {
        done.push(Seen { ..seen, is_stray_in_table: true })
      } else if is_in_table or ["blank", "rule", "heading", "note", "unknown"].has(seen.role) {
        done.push(seen)
      } else {
        done.push(Seen { ..seen, role: if seen.has_figures { "unknown" } else { "note" } })
      }
    }
  }

  done
}

fn is_wrapped(line: Seen, done: [Seen]) -> Bool {
  at = done.find_last_where(each => each.role == "detail") else return false
  ends_entry = any index in at + 1..done.size {
    ["total", "unknown"].has(done[index].role)
      or done[index].role == "section" and not is_at_top(done[index].page, done[..index])
  }

  last = done.last_where(each => not each.is_page_foot) else panic("there is a detail")
  is_adjacent = last.page == line.page and ["detail", "wrapped"].has(last.role)
  hang = line.offset - done[at].offset
  if ends_entry or hang < 0 or not (is_adjacent or is_at_top(line.page, done)) { return false }
  if line.is_continuation { return is_adjacent }
  if line.is_remark { return is_adjacent or hang <= 4 }
  has_amounts = done[at..].any(each => ["detail", "wrapped"].has(each.role) and each.has_figures)
  line.can_wrap or (line.can_complete and not has_amounts)
}

fn is_at_top(page: Int, done: [Seen]) -> Bool {
  not done.any(
    each => each.page == page and ["detail", "wrapped", "total", "unknown"].has(each.role)
  )
}

fn Reader.learn_heading(edit self, pages: [List<Line>]) {
  table = copy @table
  titles_at = pages[0].find_where(line => table.is_titles(line)) else panic("it has the titles")
  var above = pages[0][..titles_at].filter(line => {
    line.text != ""
      and not is_rule(line.text)
      and (says(line.text) is not :carried
        or (plain.names_account(line.text)
          and not is_amount(plain.phrases(line.text).last()?.text else "", table.point)))
      and not plain.is_carried_total(line.text, table.point)
  })

  if pages[0].count(line => table.is_titles(line)) > 1
      and above.last() is some(last)
      and @is_short(last.text, table.first_titles) {
    _ = above.pop()
  }

  for line in above {
    is_everywhere = pages.all(page => {
      at = page.find_where(each => table.is_titles(each)) else return true
      page[..at].any(each => {
        each.text != "" and plain.without_stamps(each.real) == plain.without_stamps(line.real)
      })
    })

    is_doubtful =
      above.any(each => each.real == line.real and @is_short(each.text, table.first_titles))
    if is_everywhere or not is_doubtful { @headings.push(line.text) }
  }

  [first, second, ..] = pages else return
  (own, others) = (foot(first, table.point), foot(second, table.point))
  var shared = List<List<u8>>()
  for count, at in own.first_items(min(others.size, 8)) {
    bare = plain.without_numbers(first[at].text)
    is_in_table = first[titles_at + 1..max(at, titles_at + 1)].any(line => {
      line.text != ""
        and plain.without_numbers(line.text) == bare
        and indent(line.text) == indent(first[at].text)
    })

    if is_in_table or bare != plain.without_numbers(second[others[count]].text) { return }
    is_past_blank =
      (first[at..own[0]] + second[others[count]..others[0]]).any(line => line.text == "")
    is_same = plain.without_page_number(first[at].text)
      == plain.without_page_number(second[others[count]].text)
    if is_past_blank and not is_same { return }
    shared.push(bare)
    if is_apart(first, at) and is_apart(second, others[count]) { @footer = shared }
  }
}

// Returns the lines after a page's last figure or total, from the bottom up.
fn foot(page: [Line], point: u8) -> List<Int> {
  printed = List
    .filled_by(page.size, at => at)
    .filter(at => page[at].text != "" and not is_rule(page[at].text))
  last_in_table = printed.find_last_where(at => {
    text = page[at].text
    is_footer = match says(text) {
      :nothing => not plain.is_carried_total(text, point)
      :carried => not has_digit(text)
      else => says(text) is :page_number
    }

    not is_footer
      or plain.phrases(text).any(each => has_point(each.text) and is_amount(each.text, point))
  })

  printed[(last_in_table else -1) + 1..].reversed()
}

fn is_apart(page: [Line], at: Int) -> Bool {
  at > 0
    and (page[at - 1].text == ""
      or (is_rule(page[at - 1].text) and plain.letters(page[at].text) > 0))
}

fn Reader.footer_lines(self, page: [Line]) -> List<Int> {
  var lines = List<Int>(), left = copy @footer
  for at in foot(page, @table.point) {
    left.remove_range(0, (left.find(plain.without_numbers(page[at].text)) else break) + 1)
    lines.push(at)
  }

  lines
}

fn Reader.is_short(self, text: Str, titles: [Run]) -> Bool {
  indent(text) <= titles[@table.description].start
    and text.size <= titles[titles.size - 1].start
    and says(text) is not :page_number
}

fn Reader.is_heading(self, line: Line) -> Bool {
  @headings.any(heading => {
    plain.without_numbers(heading) == plain.without_numbers(line.text)
      or plain.without_stamps(heading) == plain.without_stamps(line.text)
  })
}

fn Reader.read_page(self, page: [Line]) -> List<Seen> {
  columns = @table.columns(page)
  var seen = List.filled_by(page.size, at => @read_line(page, at, columns))
  for at in 0..page.size {
    goes_on = seen[at].role == "detail"
      and seen[at].is_dated_and_numbered
      and seen.get(at + 1) is some(next)
      and next.role == "section"
      and next.can_wrap
      and next.offset >= seen[at].offset
    if seen[at].says_carried and not goes_on {
      seen[at] = Seen { role: "carried", has_figures: true }
    }
  }

  top = page.find_where(line => @table.is_titles(line)) else 0
  is_all_heading = every at in 0..top {
    not seen[at].has_figures
      or seen[at].role == "carried"
      or @is_heading(page[at])
      or (seen[at].role == "unknown" and not seen[at].can_complete)
      or says(page[at].text) is :page_number
  }

  if is_all_heading and top > 0 {
    for at in 0..top {
      if ["blank", "rule", "carried"].has(seen[at].role) or seen[at].is_page_foot { continue }
      if seen[at].is_stray_total and not @is_heading(page[at]) { continue }
      is_name = ["section", "total"].has(seen[at].role)
        and not seen[at].has_figures
        and not @is_heading(page[at])
        and @is_short(page[at].text, columns.titles)
      seen[at] = Seen { role: if is_name { "section" } else { "heading" } }
    }

    seen[0].is_in_table_after = true
  }

  footer = @footer_lines(page)
  for at, line in page {
    if ["blank", "rule", "heading"].has(seen[at].role) or seen[at].is_page_foot { continue }
    is_first = seen[..at].all(
      each => ["blank", "rule", "heading"].has(each.role) or each.is_page_foot
    ) and not page[..at].any(each => @table.is_titles(each))
    is_before_titles = page.get(at + 1) is some(next) and @table.is_titles(next)
    if (is_first or is_before_titles) and @is_heading(line) {
      seen[at] = Seen {
        role: "heading",
        is_in_table_after: if is_all_heading and at < top { true } else { none },
      }
    } else if footer.has(at) {
      seen[at] = Seen { role: "note" }
    }
  }

  seen
}

// What's in a column of amounts.
data Content {
  has_text: Bool,
  text_size: Int = 0,
  has_amount: Bool = false,
  is_garbled: Bool = false,
  is_code: Bool = false,
}

fn is_code(figure: Str) -> Bool { figure != "" and figure.bytes.all(byte => byte.is_digit()) }

fn content(cell: Str, point: u8) -> Content {
  if is_nothing(cell) or is_amount(cell, point) {
    return Content { has_text: false, has_amount: is_amount(cell, point), is_code: is_code(cell) }
  }

  last_word = plain.words(cell).last_where(word => {
    plain.letters(word.text) > 0
      and not has_digit(word.text)
      and not ["CR", "DR"].has(word.text.upper_ascii())
  })

  (text, rest) = (cell[..last_word?.end else 0], cell[last_word?.end else 0..])
  if text == "" or has_point(text) {
    return Content { has_text: false, is_garbled: true, is_code: is_code(cell) }
  }

  if is_nothing(rest.trim()) or (indent(rest) == 1 and not has_point(rest)) {
    return Content { has_text: true, text_size: cell.size }
  }

  Content {
    has_text: true,
    text_size: text.size,
    has_amount: is_amount(rest, point),
    is_garbled: not is_amount(rest, point),
    is_code: is_code(rest.trim()),
  }
}

fn Reader.has_two_texts(self, page: [Line], at: Int) -> Bool {
  var last_end: Int? = none
  for column, cell in @table.columns(page).cells(page[at].text, @table.holds_amounts) {
    text = if @table.holds_amounts[column] {
      cell.text[..content(cell.text, @table.point).text_size]
    } else {
      cell.text[..]
    }

    if not has_digit(text) and plain.letters(text) == 0 { continue }
    if last_end is some(end) and cell.start > end + 1 { return true }
    last_end = cell.start + text.size
  }

  false
}

// before is what the line has before its figure.
fn is_stray_total(text: Str, before: Str, is_dated: Bool, description_at: Int, point: u8) -> Bool {
  label = plain.phrases(before)[0].text
  (plain.is_total_label(label) and figures(text, point) != [])
    or plain.description_says(label) is :carried
    or plain.says_only_carried(label, plain.description_says)
    or (plain.is_date(plain.words(text)[0].text) and says_only_total(before))
    or (is_dated and says_only_total(before[min(description_at, before.size)..]))
}

fn says_only_total(label: Str) -> Bool {
  plain.description_says(label) is not :nothing
    or plain.says_only_carried(label, plain.description_says)
}

fn Reader.read_line(self, page: [Line], at: Int, columns: Columns) -> Seen {
  text = page[at].text
  if text == "" { return Seen { role: "blank" } }
  if is_rule(text) { return Seen { role: "rule" } }
  if @table.is_titles(page[at]) { return Seen { role: "heading", is_in_table_after: true } }
  if plain.is_page_foot(page, at) { return Seen { role: "note", is_page_foot: true } }

  parts = @parts_of(text, columns)
  has_figures = parts.under_amounts.any(each => each.has_amount or each.is_garbled)
  line = Seen {
    role: "",
    offset: indent(text) - parts.title.start,
    has_figures,
    says_carried: has_figures and @says_carried(parts),
    is_dated_and_numbered: parts.keys().count(word => has_digit(word.text)) >= 2,
  }

  if not has_figures {
    return @total_out_of_place(parts, line, columns) else @read_words(parts, line)
  }

  is_under_rule =
    at > 0 and is_rule(page[at - 1].text) and not (at > 1 and @table.is_titles(page[at - 2]))
  @read_figures(parts, line, if is_under_rule { indent(page[at - 1].text) } else { none })
}

// What a line in the table's body is made of.
data Parts {
  text: Text,
  cells: List<Run>,
  under_amounts: List<Content>,
  description: Run,
  title: Run,  // the description's
  starts_in_keys: Bool,
  is_keyed: Bool,
  is_dated: Bool,
}

fn Reader.parts_of(self, text: Str, columns: Columns) -> Parts {
  cells = columns.cells(text, @table.holds_amounts)
  under_amounts = List
    .filled_by(cells.size, column => column)
    .filter(column => @table.holds_amounts[column])
    .map(column => content(cells[column].text, @table.point))
  description = cells[@table.description]
  key = plain.words(text)[0].text
  starts_in_keys = indent(text) < columns.edges[@table.description]
  has_date_cell = any column in 0..@table.description {
    @table.title_says(column, "date") and plain.is_date_cell(cells[column].text)
  }

  is_keyed = starts_in_keys
    and description.text != ""
    and has_digit(key)
    and (plain.is_date(key)
      or has_date_cell
      or not plain.phrases(text).any(each => each.start < description.start < each.end))
  is_dated = (is_keyed and plain.is_date(key)) or (has_date_cell and description.text != "")
  title = columns.titles[@table.description]
  Parts { text, cells, under_amounts, description, title, starts_in_keys, is_keyed, is_dated }
}

fn Parts.keys(self) -> List<Run> {
  plain.words(@text).filter(word => word.start < @description.start)
}

fn Parts.keyed_says(self) -> plain.Says {
  if plain.description_says(@text) is :carried {
    :carried
  } else {
    plain.description_says(@description.text)
  }
}

fn Parts.as_entry(self, line: Seen) -> Seen {
  offset = if @description.text == "" { 0 } else { @description.start - @title.start }
  Seen { ..line, role: "detail", offset }
}

// Whether the whole line, or its whole description, is worded as a carried total.
fn Reader.says_carried(self, parts: Parts) -> Bool {
  Parts { text, cells, description, .. } = parts
  var text_end = description.start + description.text.size
  for column in @table.description + 1..cells.size {
    size = content(cells[column].text, @table.point).text_size
    if @table.holds_amounts[column] and size > 0 { text_end = cells[column].start + size }
  }

  own_words = plain.words(text).filter(word => description.start <= word.start < text_end)
  is_run_on = not parts.is_keyed
    and own_words.first() is some(first)
    and parts.keys().last() is some(last)
    and last.end + 1 == first.start
    and not has_digit(last.text)
  plain.says_only_carried(text, says)
    or not is_run_on
      and plain.says_only_carried(
        own_words.map(word => word.text).join(" "),
        plain.description_says,
      )
}

// Takes a line with nothing under the amounts.
fn Reader.total_out_of_place(self, parts: Parts, line: Seen, columns: Columns) -> Seen? {
  Parts { text, description, is_keyed, .. } = parts
  if plain.before_figure(text, @table.point) is some(before)
      and is_stray_total(text, before, parts.is_dated, description.start, @table.point) {
    return Seen { ..line, role: "unknown", is_stray_total: true }
  }

  (_, figure) = try @table.text_figures(text, columns, []).first()
  own = if is_keyed { description } else { plain.phrases(text)[0] }
  words = own.text.first_bytes(max(figure.start - own.start, 0))
  said = if plain.says_only_carried(words, plain.description_says) {
    plain.Says.carried
  } else if not is_keyed and plain.is_total_label(words) {
    says(words)
  } else {
    plain.description_says(words)
  }

  if said is :nothing { none } else { Seen { ..line, role: said.name, has_figures: true } }
}

// Takes any other line with nothing under the amounts.
fn Reader.read_words(self, parts: Parts, line: Seen) -> Seen {
  text = parts.text
  if parts.is_dated {
    is_carried = parts.keyed_says() is :carried
      or (plain.says_only_carried(parts.description.text, plain.description_says)
        and not line.is_dated_and_numbered)
    return if is_carried { Seen { role: "note" } } else { parts.as_entry(line) }
  }

  says_total = plain.before_figure(text, @table.point) is some(words)
    and (says(words) is :carried | :total | :page_total or plain.says_only_carried(words, says))
  undated_offset: Int? = if not says_total and @is_like_undated_entry(parts) {
    parts.as_entry(line).offset
  } else {
    none
  }

  loose = Seen { ..line, can_wrap: true, undated_offset }
  is_total_label = plain.is_total_label(plain.phrases(text)[0].text)
  if figures(text, @table.point).last()?.end == text.size or (says_total and not is_total_label) {
    return Seen { ..loose, role: "unknown" }
  }

  if (says(text) is :carried and not plain.names_account(text))
      or says(text) is :page_number | :the_end
      or plain.says_only_carried(text, says)
      or not has_digit(text) and plain.letters(text) == 0 {
    return Seen { ..line, role: "note", is_remark: true, undated_offset }
  }

  if plain.is_continuation(text) {
    return Seen { ..loose, role: "section", is_continuation: true }
  }

  if is_total_label { return Seen { ..loose, role: "total", undated_offset: none } }
  if parts.under_amounts.any(each => each.has_text)
      and not has_digit(text)
      and plain.phrases(text) is [first, _, ..]
      and not first.text.has(':') {
    return Seen { ..loose, role: "note", is_in_table_after: false }
  }

  Seen { ..loose, role: "section" }
}

fn Reader.is_like_undated_entry(self, parts: Parts) -> Bool {
  Parts { text, cells, description, .. } = parts
  is_like_total = parts.keyed_says() is :carried
    or plain.says_only_carried(text, says)
    or (plain.before_figure(text, @table.point) is some(words)
      and says_only_total(words[min(description.start, words.size)..]))
  has_reference = description.text != "" and any column in 0..@table.description {
    is_apart = text[..description.start].ends_with("  ") or cells[column].text.words().count() == 1
    is_apart and has_digit(cells[column].text) and not @table.holds_amounts[column]
  }

  lacks_date = @table.date_column is some(column) and cells[column].text == ""
  lacks_date and has_reference and not is_like_total
}

// Takes the indent of any rule above the line, unless that underlines the titles.
fn Reader.read_figures(self, parts: Parts, line: Seen, rule_indent: Int?) -> Seen {
  Parts { text, cells, under_amounts, is_keyed, .. } = parts
  label = if is_keyed { parts.keyed_says() } else { says(text) }
  if label is :carried | :total | :page_total { return Seen { ..line, role: label.name } }
  if label is :page_number and figures(text, @table.point) == [] {
    return Seen { role: "note", says_carried: line.says_carried }
  }

  is_under_sum_rule = rule_indent is some(start) and start >= parts.title.end
  (total, entry) = (Seen { ..line, role: "total" }, parts.as_entry(line))
  if is_keyed {
    return if is_under_sum_rule and says(text) is :total | :page_total { total } else { entry }
  }

  has_text = under_amounts.any(each => each.has_text) or any column in 0..cells.size {
    not @table.holds_amounts[column] and cells[column].text != ""
  }

  if is_under_sum_rule or (rule_indent is not none and not has_text) { return total }
  if not under_amounts.any(each => each.has_amount) { return Seen { ..line, role: "unknown" } }
  if has_text and parts.starts_in_keys { return entry }
  codes = @code_columns.filter(column => is_code(cells[column].text))
  is_coded = codes.size > 0 and any column in 0..cells.size {
    not codes.has(column) and is_amount(cells[column].text, @table.point)
  }

  Seen { ..line, role: if has_text or is_coded { "detail" } else { "unknown" }, can_complete: true }
}
