// The plain version's lines, words and amounts. It uses no masks, and none of the program's code.

// Stands for a character that isn't ASCII, so that an index of a line is a print position.
const foreign = '\u{1}'

// real has the line's own words, and characters has what's at each of its positions.
pub data Line { number: Int, text: Text, real: Text, characters: List<Char> }
pub data Run { start: Int, end: Int, text: Text }

pub fn pages(report: [u8]) -> List<List<Line>> {
  text = report.strip_prefix("\u{feff}") else report
  fed = text.split(12).map(page => page.split_inclusive('\n'))
  first = fed.join([]).first_where(line => line.any(byte => byte.is_letter()))
  var pages = List<List<Line>>(), number = 1
  for lines in fed {
    var page = List<Line>(), has_words = false
    for line in lines {
      if line.utf8_lossy().chars.all(c => c == '\u{feff}') { continue }
      if has_words
          and first is some(heading)
          and without_numbers(line) == without_numbers(heading) {
        pages.push(replace(edit page, []))
      }

      if line.any(byte => byte.is_letter()) { has_words = true }
      page.push(line_of(line, number))
      if line.ends_with("\n") { number += 1 }
    }

    pages.push(page)
  }

  pages
}

pub fn without_numbers(line: [u8]) -> List<u8> {
  line.filter(byte => not byte.is_digit() and byte != ' ' and byte != '\n')
}

fn line_of(bytes: [u8], number: Int) -> Line {
  var text = "", real = "", at = 0
  while at < bytes.size {
    (c, size) = bytes.decode_char(at) else (Char(bytes[at]), 1)
    at += size
    if c == '\u{feff}' { continue }
    is_space = c < ' ' or c == '\u{a0}'
    real.push_char(if is_space { ' ' } else { c })
    text.push_char(if is_space { ' ' } else if Int(c) > 127 { foreign } else { c })
    while c == '\t' and text.size % 8 != 0 {
      text.add(" ")
      real.add(" ")
    }
  }

  Line { number, text: text.trim_end(), real: single_spaced(real), characters: real.char_list() }
}

pub fn single_spaced(text: Str) -> Text { text.words().list().join(" ") }

// Returns a run's own characters, in place of the stand-ins.
pub fn Line.real_text(self, run: Run) -> Text {
  @characters[run.start..run.start + run.text.size].map(c => "{c}").join("")
}

// Splits text wherever it has at least gap spaces.
fn runs(text: Str, gap: Int) -> List<Run> {
  var found = List<Run>()
  for at, byte in text.bytes {
    if byte == ' ' { continue }
    if edit found.last() is some(last) and at - last.end < gap {
      last.text.add(text[last.end..at + 1])
      last.end = at + 1
    } else {
      found.push(Run { start: at, end: at + 1, text: text[at..at + 1] })
    }
  }

  found
}

pub fn words(text: Str) -> List<Run> { runs(text, 1) }
pub fn phrases(text: Str) -> List<Run> { runs(text, 2) }
pub fn indent(text: Str) -> Int { text.size - text.trim_start().size }
pub fn has_digit(text: Str) -> Bool { text.bytes.any(byte => byte.is_digit()) }
pub fn letters(text: Str) -> Int { text.bytes.count(byte => byte.is_letter() or byte == 1) }
pub fn is_ink(text: Str, at: Int) -> Bool { (text.get(at) else ' ') != ' ' }

pub fn is_point(text: Str, at: Int) -> Bool {
  0 < at < text.size - 1
    and ".,".has(text[at])
    and text[at - 1].is_digit()
    and text[at + 1].is_digit()
}

pub fn has_point(text: Str) -> Bool {
  any at in 0..text.size { is_point(text, at) }
}

pub fn is_rule(text: Str) -> Bool {
  ink = text.replace(" ", "")
  ink.size >= 3 and ink.trim_chars(ruling) == ""
}

const ruling = ascii_set("-=_*")
const before_number = ascii_set(" *$")
const after_number = ascii_set(" *")
const punctuation = ascii_set("*=-_:.,()$+")

// point is what the report has before an amount's places: a full stop or a comma.
pub fn is_amount(cell: Str, point: u8) -> Bool {
  usual = if point == '.' {
    copy cell
  } else {
    cell.split(',').map(part => part.replace(".", ",")).join(".")
  }

  text = usual.trim_start_chars(before_number).trim_end_chars(after_number).upper_ascii()
  signs = [("", ""), ("-", ""), ("+", ""), ("(", ")"), ("", "-"), ("", "+"), ("", "CR"), ("", "DR")]
  signs.any(((before, after)) => {
    inner = text.strip_prefix(before)?.strip_suffix(after) else return false
    is_number((if before == "" { inner.trim_end() } else { inner }).trim_start_chars(before_number))
  })
}

fn is_number(text: Str) -> Bool {
  (whole, fraction) = text.cut('.')
  groups = whole.split(if fraction is not none and whole.has(' ') { ' ' } else { ',' }).list()
  digits = groups.join("") + (fraction else "")
  is_grouped_well = groups.size == 1
    or (groups[0].size <= 3
      and groups[0].trim_chars("0") != ""
      and groups[1..].all(g => g.size == 3))
  digits != ""
    and digits.bytes.all(byte => byte.is_digit())
    and is_grouped_well
    and digits.trim_start_chars("0").size <= 18
    and (fraction is not some(places) or 1 <= places.size <= 9)
}

const before_digits = ascii_set("-+($*")

// Returns where an amount with spaced groups begins, if a later group of it is at a position. Its
// digits can't be left of limit.
pub fn first_group(text: Str, later: Int, limit: Int, point: u8) -> Int? {
  last = try words(text).first_where(word => word.start >= later and word.text.bytes.has(point))
  end = last.start + try last.text.bytes.find(point)
  if not is_point(text, end) { return none }
  words(text[..later])
    .first_where(word => {
      whole = text[word.start..end].trim_start_chars(before_digits)
      groups = whole.split(' ').list()
      end - whole.size >= limit
        and groups.join("").bytes.all(byte => byte.is_digit())
        and groups[0].size <= 3
        and groups[0].trim_chars("0") != ""
        and groups[1..].all(group => group.size == 3)
    })?.start
}

pub fn figures(text: Str, point: u8) -> List<Run> {
  phrases(text).filter(phrase => {
    phrase.start > indent(text) and has_point(phrase.text) and is_amount(phrase.text, point)
  })
}

// Returns what comes before the first word that begins a figure, however it's spaced.
pub fn before_figure(text: Str, point: u8) -> Str? {
  figure = try words(text)[1..].first_where(word => {
    starts = [word.start, first_group(text, word.start, 0, point) else word.start]
    has_point(word.text) and starts.any(start => is_amount(phrases(text[start..])[0].text, point))
  })

  text[..figure.start]
}

pub fn is_date(word: Str) -> Bool {
  digits = word.bytes.map(byte => if byte.is_digit() { "9" } else { " " }).join("")
  groups = digits.words().map(group => "{group.size}").join("")
  has_month = word.has('/') or letters(word) > 0
  years = words(digits).filter(group => group.text.size == 4)
  digits.starts_with("9")
    and years.all(year => "1900" <= word[year.start..year.end] <= "2099")
    and (is_in(groups, "112 114 122 124 212 214 222 224 422") and digits.words().count() == 3
      or is_in(groups, "12 14 22 24") and digits.words().count() == 2 and has_month)
}

pub fn is_date_cell(cell: Str) -> Bool {
  all = cell.lower_ascii().words().map(word => copy word)
  has_month = all.size == 3 and is_in(all[1], "jan feb mar apr may jun jul aug sep oct nov dec")
  is_date(cell) and (all.size == 1 or has_month)
}

fn is_in(word: Str, list: Str) -> Bool { list.words().has(word) }

pub fn bare_words(text: Str) -> List<Text> {
  text.words().map(w => w.trim_chars(punctuation).lower_ascii())
}

const totals = "total totals subtotal subtotals sub-total sub-totals"
const carry_marks = "b/f c/f b/fwd c/fwd b/d c/d"
const carrying = "carried brought carry"
const forward = "forward fwd"
const continued = "continued cont cont'd contd"
const fillers = "for of on to from this next previous no sub amount cr dr"
const others = "grand report final page end over down balance bal opening closing"

pub fn is_name(word: Str) -> Bool {
  word != ""
    and not word[0].is_digit()
    and not [totals, carry_marks, carrying, forward, continued, fillers, others].any(
      l => is_in(word, l)
    )
}

fn has_carry_phrase(words: [Text]) -> Bool {
  words.any(word => is_in(word, carry_marks)) or any at in 1..words.size {
    is_in(words[at - 1], carrying) and is_in(words[at], "forward fwd over down")
      or is_in(words[at - 1], "balance bal") and is_in(words[at], forward)
      or is_in(words[at - 1], "opening closing") and is_in(words[at], "balance bal")
  }
}

pub type Says = nothing | carried | total | page_total | page_number | the_end

pub fn says(text: Str) -> Says {
  all = bare_words(text)
  is_nameless = not all.any(is_name)
  is_continued = is_nameless and all.any(word => is_in(word, continued))
  if has_carry_phrase(all) { return :carried }
  if is_nameless and all.any(word => is_in(word, carrying) or is_in(word, forward)) {
    return :carried
  }

  if all.any(word => is_in(word, totals)) and not is_continued {
    is_grand = all.has("report")
      or all.has("final")
      or any at in 1..all.size { all[at - 1] == "grand" and is_in(all[at], totals) }
    return if is_nameless and all.has("page") and not is_grand { :page_total } else { :total }
  }

  if all.find_last_where(word => word == "page") is some(at) {
    printed = words(text)
    numbers = printed[at + 1..].count(word => word.text.parse_digits(10) is not none)
    fill = all[at + 1..].count(word => word == "" or is_in(word, fillers))
    stands_alone = is_nameless or (at > 0 and printed[at].start - printed[at - 1].end >= 2)
    if numbers > 0 and numbers + fill == all.size - at - 1 and stands_alone { return :page_number }
  }

  if is_continued { :carried } else if is_nameless and all.has("end") { :the_end } else { :nothing }
}

pub fn names_account(text: Str) -> Bool {
  all = bare_words(text)
  end = all.find_where(word => is_in(word, "{carrying} {carry_marks} balance bal opening closing"))
  all[..end else 0].any(word => word != "" and word[0].is_digit()) and all.any(is_name)
}

// A label has its own characters, and not stand-ins.
pub fn label_says(label: Str) -> Says { says(line_of(label, 0).text) }

pub fn is_grand_total(label: Str) -> Bool {
  all = bare_words(label)
  label_says(label) is :total
    and (not all.any(is_name) and (all.has("report") or all.has("final"))
      or any at in 1..all.size { all[at - 1] == "grand" and is_in(all[at], totals) })
}

pub fn is_bare_total(label: Str) -> Bool {
  is_in(label.trim_chars(punctuation).trim().lower_ascii(), "total totals")
}

pub fn description_says(text: Str) -> Says {
  all = bare_words(text)
  if all.find_where(is_name) is some(at) {
    return if has_carry_phrase(all[..at]) { :carried } else { :nothing }
  }

  is_contract = not has_carry_phrase(all) and all.first() is some(first) and is_in(first, forward)
  if says(text) is :page_number | :the_end or is_contract { :nothing } else { says(text) }
}

const balance_times = "beginning beg starting ending end previous prior"

// Returns a text's words without its dates and numbers, and whether any had to be respelled.
pub fn without_dates(text: Str) -> (List<Text>, Bool) {
  printed = with_dates_as_numbers(bare_words(text))
  var parts = List<Text>(), is_respelled = false
  for at, word in printed {
    is_sign = is_in(word, "cr dr") and at > 0 and is_digits(printed[at - 1])
    if is_digits(word) or is_sign { continue }
    pieces = pieces_of(word)
    if pieces.size > 1 or pieces.has("forwarded") { is_respelled = true }
    parts.append(pieces.filter(piece => piece != "" and not is_digits(piece)))
  }

  (parts, is_respelled)
}

// Whether text is a carried total's wording and no more, apart from dates and numbers. reading is
// how it would be read if it were spelled in the usual way.
pub fn says_only_carried(text: Str, reading: fn(Str) -> Says) -> Bool {
  (parts, is_respelled) = without_dates(text)
  said = parts.map(part => if part == "forwarded" { "forward" } else { part }).join(" ")
  is_balance = parts.size == 2 and is_in(parts[0], balance_times) and is_in(parts[1], "balance bal")
  is_page_carry = ["from previous page", "to next page"].any(ending => {
    before = said.strip_suffix(ending) else return false
    ["", "total ", "totals ", "subtotal ", "subtotals ", "sub total ", "sub totals "].has(before)
  })

  says_more = said.words().any(word => {
    word[0].is_digit() or is_name(word) and not is_in(word, balance_times)
  })

  is_balance or is_page_carry or (is_respelled and not says_more and reading(said) is :carried)
}

const months =
  "january february march april may june july august september october november december"

fn is_month(word: Str) -> Bool {
  months.words().any(name => word == name or word == name[..3])
}

// D is a day, Y a year or a day and a year, and M a month.
fn date_part(word: Str) -> Text {
  form = word.bytes.map(byte => if byte.is_digit() { '9' } else { byte }).utf8_lossy()
  days = "9 99 9st 9nd 9rd 9th 99st 99nd 99rd 99th"
  before_year = form.strip_suffix("9999") else "?"
  has_year = (before_year == "" or days.words().any(day => before_year == "{day},"))
    and "1900" <= word.last_bytes(4) <= "2099"
  if is_in(form, days) { "D" } else if has_year { "Y" } else if is_month(word) { "M" } else { "?" }
}

// Takes text whose last word has a point or a comma.
pub fn ends_in_date(text: Str) -> Bool {
  all = bare_words(text)
  all.last_items(2).map(word => date_part(word)) == ["M", "Y"]
    or all[all.size - 1].split('-').all(part => is_date(part) and part.count(".") == 2)
}

// J is a month that's joined to its numbers, and N any other date of one word.
fn date_form(word: Str) -> Text {
  parts = word.replace("/", "-").replace(".", "-").split('-').map(part => date_part(part))
  if is_in(word, "as of at on") { return word }
  if parts.size > 1 and parts.count(part => part == "M") == 1 and not parts.has("?") { return "J" }
  if is_date(word) { "N" } else { date_part(word) }
}

// Takes bare words.
fn with_dates_as_numbers(all: [Text]) -> List<Text> {
  forms = ["as of ", "as at ", "at ", "on ", ""].flat_map(lead => {
    ["D of M", "D M", "Y M", "M D", "M Y", "J", "N"].map(date => "{lead}{date} ")
  })

  var done = List<Text>()
  while done.size < all.size {
    next = all[done.size..].first_items(5).map(word => "{date_form(word)} ").join("")
    if forms.first_where(form => form != "N " and next.starts_with(form)) is some(found) {
      done.grow_by(found.count(" "), "0")
    } else {
      done.push(all[done.size])
    }
  }

  done
}

pub fn pieces_of(word: Str) -> List<Text> {
  bare_words(word.replace("-", " ").replace(".", " ").replace(":", " ").replace("*", " "))
}

// Whether a bare word has a piece that no carried total has.
pub fn has_other_words(word: Str) -> Bool {
  pieces_of(word).any(piece => {
    is_known = piece == "" or piece == "forwarded" or is_in(piece, balance_times)
    not is_known and not is_digits(piece) and (piece[0].is_digit() or is_name(piece))
  })
}

// Takes a bare word. A date may have a month's name inside it, and an amount a sign after it.
pub fn is_digits(word: Str) -> Bool {
  number = word.strip_suffix("cr") else word.strip_suffix("dr") else word
  number != "" and number[0].is_digit() and number[number.size - 1].is_digit()
}

pub fn is_carried_total(line: Str, point: u8) -> Bool {
  says_only_carried(line, says) and is_amount(phrases(line).last()?.text else "", point)
}

const decoration = ascii_set(" *=-")

pub fn is_continuation(text: Str) -> Bool {
  all = bare_words(text.trim_chars(decoration))
  all.size > 1 and is_in(all[all.size - 1], continued)
}

pub fn is_total_label(phrase: Str) -> Bool {
  all = bare_words(phrase.trim_chars(decoration))
  says(phrase.trim_chars(decoration)) is :total | :page_total
    and (is_in(all[0], totals) or is_in(all[all.size - 1], totals))
}

// Whether a line is a note that the lines around it take no notice of.
pub fn is_page_foot(page: [Line], at: Int) -> Bool {
  said = page[at].real.lower_ascii()
  if said.cut_text("continued on next page") is (before, some(after)) {
    return "{before}{after}".replace(" ", "").trim_chars(punctuation) == ""
  }

  said.trim_chars(decoration).words().list() is ["page", number]
    and number.bytes.all(byte => byte.is_digit())
    and page[at + 1..].all(line => line.text == "" or is_rule(line.text))
}

const label_end = ascii_set(" .:#")

pub fn without_page_number(text: Str) -> Text {
  alone = text.trim_chars(decoration)
  if alone.size <= 2 and alone.parse_digits(10) is not none { return "" }

  var kept = "", done = 0
  for number in words(text.bytes.map(byte => if byte.is_digit() { "9" } else { " " }).join("")) {
    before = text[done..number.start]
    label = bare_words(before.lower_ascii().trim_chars(label_end).trim_suffix(" no"))
    kept.add(
      if is_in(label.last() else "", "page sheet") { before } else { text[done..number.end] }
    )
    done = number.end
  }

  single_spaced("{kept}{text[done..]}")
}

// Leaves out each time of day, and each sheet's number.
pub fn without_stamps(text: Str) -> Text {
  form =
    text.bytes.map(byte => if byte.is_digit() { '9' } else if byte == ':' { byte } else { ' ' })
  var kept = "", done = 0
  for run in words(form.utf8_lossy()) {
    start = run.start + (run.text.find('9') else continue)
    shape = run.text.trim_chars(":")
    var end = start + shape.size
    parts = text[start..end].split(':').map(part => part.to_int() else 99)
    word = text[start..].cut(' ').0
    label = bare_words(text[..start].lower_ascii().trim_chars(label_end).trim_suffix(" no"))
    if is_in(shape, "9:99 99:99 9:99:99 99:99:99") and parts[0] < 24 and parts.all(n => n < 60) {
      rest = text[end..].trim_start().lower_ascii()
      for half in ["am", "pm", "a.m", "p.m"] {
        after = rest.strip_prefix(half) else continue
        if letters(line_of(after, 0).text.first_bytes(1)) == 0 { end = text.size - after.size }
      }
    } else if label.last() == "sheet" and not (is_date(word) and word.size >= 6) {
      end = start + shape.cut(':').0.size
    } else {
      continue
    }

    kept.add("{text[done..start]} ")
    done = end
  }

  single_spaced("{kept}{text[done..]}")
}
