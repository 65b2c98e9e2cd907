import ./labels
import ./outputs { recovered }
import ./scope { Posting }
import ./scripts

// Each entry's path, each disagreement, and the lines of the entries that no total covers.
data Outcome { paths: List<Text> = [], wrong: List<Text> = [], unchecked: List<Int> = [] }

// Gives a script's lines straight to the books. Each entry or total has one whole number.
fn follow(script: Str) -> Outcome {
  var books = Books.new(1), outcome = Outcome {}
  for number, line in scripts.parse(script) {
    match line {
      :page_break => books.start_page()
      :name(text) => _ = books.start_section(text.trim(), text.size - text.trim_start().size)
      :entry(_, figures) => {
        var entry = Scope.new(1)
        entry.count_entries(number, 1)
        entry.add(Posting { column: 0, amount: whole_amount(figures[0]) })
        books.add_entries(entry, 0)
        outcome.paths.push(books.section_path())
      }
      :labeled(label, figures) => {
        amounts: List<Amount?> = [whole_amount(figures[0])]
        total = Total { label, amounts }
        check = match labels.of_line(label) {
          :carried => books.check_carried(total)
          :page_total => books.check_page_total(total)
          else => books.check_total(total)
        }

        for each in check.disagreements {
          outcome.wrong.push("{label}: {each.recovered / 1_000_000_000}")
        }
      }
    }
  }

  Outcome { ..outcome, unchecked: books.unchecked.map(run => run.first_line) }
}

fn whole_amount(figure: Str) -> Amount {
  Amount { units: figure.to_int() else panic("it's a whole number"), places: 0 }
}

fn wrong_in(script: Str) -> List<Text> { follow(script).wrong }
fn paths_in(script: Str) -> List<Text> { follow(script).paths }

test "sections nest by indentation, or by kind" {
  expect paths_in("A; B;Oil=1; C;Oil=1;D;Oil=1") == ["A > B", "A > C", "D"]
  expect paths_in("Dam: A;Job: B;Oil=1;Job: C;Oil=1;Dam: D;Oil=1")
    == ["Dam: A > Job: B", "Dam: A > Job: C", "Dam: D"]
  expect paths_in("A; B;Oil=1;Total B=1;Oil=1") == ["A > B", "A"]
}

test paths_in {
  "Dam;Job 1;Oil=1;Job 2;Oil=1;Weir;Job 1;Oil=1"  => ["Dam > Job 1", "Dam > Job 2", "Weir > Job 1"]
  "Dam 1;Road;Oil=1;Gate;Oil=1;Dam 2;Oil=1"       => ["Dam 1 > Road", "Dam 1 > Gate", "Dam 2"]
  "Område 1;Road;Oil=1"                           => ["Område 1 > Road"]
  "Job 1;JOB 2;Oil=1"                             => ["JOB 2"]
  "Dam;Job no 1;Job. 2;§ 3;Job A4;Oil=1"          => ["Job A4"]
  "Dam;Oil=1;Job 1;Oil=1"                         => ["Dam", "Job 1"]
  "Dam;Job 1;Oil=1;Total Job=1;Oil=1;Job 2;Oil=1" => ["Dam > Job 1", "Dam", "Job 2"]
  "Dam;b/f=0;Job 1;Oil=1"                         => ["Dam > Job 1"]
  "Dam;Total=0;Job 1;Oil=1"                       => ["Job 1"]
  "Dam;Oil=1;Job: 1;Oil=1"                        => ["Dam", "Dam > Job: 1"]
  "Job 1;Job: 2;Oil=1"                            => ["Job 1 > Job: 2"]
}

test "a number before the colon doesn't make another kind of section" {
  expect paths_in("Account 4100: Dam;Oil=1;Account 4200: Weir;Oil=1")
    == ["Account 4100: Dam", "Account 4200: Weir"]
  expect paths_in("Job 9: Dam;Oil=1;Job 10: Weir;Job 11: Road;Oil=1")
    == ["Job 9: Dam", "Job 11: Road"]
}

test "a section goes on over a page break" {
  script = "A; B;Oil=1;/;{each("A", "A; B", "B (continued)")};Oil=2;Total B=3;Total A=3"
  expect paths_in(script) == ["A > B", "A > B"] and wrong_in(script) == []
}

test "right totals agree, however they're labeled" {
  script = each(
    "A; B;Oil=1;Total B=1; C;Oil=2;Total C=2;Total A=3;D;Oil=4;Total D=4;Grand total=7",
    "A; B;Oil=1;Total=1; C;Oil=2;Total=2;Total=3;D; E;Oil=4;Total=4;Total=4;Total=7",
    "A; B;Oil=1; C;Oil=2;Total A=3",
    "A;Oil=1;B;Oil=2;Total=3",
    "A;Oil=1;B;Oil=2;Oil=4;Account total=6;Grand total=7",
    "A;Oil=1;Total January=1;Oil=2;Total February=2;Total A=3",
    "A;Oil=1;Subtotal=1;Oil=2;Subtotal=2;Total=3",
    "A;Total=0;B;Oil=1;Total=1",
    "Oil=1;Job total=1;Oil=2;Job total=2;Dam total=3;Oil=4;Job total=4;Dam total=4;Total=7",
    "Repairs; Gate repairs;Oil=1; Road repairs;Oil=2;Total repairs=3",
    "Dam: A; Dam safety;Oil=1; Dam road;Oil=2;Dam total=3",
    "Dam 1;Dam safety;Oil=1;Dam road;Oil=2;Dam total=3",
    "Dam 1; Dam safety;Oil=1;Dam total=1; Road;Oil=2;Total Dam 1=3",
    "Oil=1;Page total=1;/;Oil=2;Page total=2;Total=3",
    "Oil=1;Grand total=1;Oil=2;Grand total=2",
  )

  outcome = follow(script)
  expect outcome.wrong == [] and outcome.unchecked == []
}

test "a wrong subtotal is reported once, even if it equals another sum" {
  expect wrong_in("A; B;Oil=1;Total=1; C;Oil=2;Total=3;Total=3;Grand total=3") == ["Total: 2"]
}

test "a carried total is checked, and never added" {
  expect wrong_in("A;Oil=1;Total=1;B;Oil=2;c/f=2;c/f=3;/;b/f=3;Oil=4;Total=6;Grand total=7") == []
  expect wrong_in("A;Oil=1;Total=1;B;Oil=2;c/f=2;/;b/f=3;Oil=4;Total=6;Grand total=7") == ["b/f: 2"]
  expect wrong_in("A;Oil=1;Total=1;B;Oil=2;B c/f=3;/;b/f=5;Total=2") == ["B c/f: 2", "b/f: 3"]
}

test "a carried total's own words don't name a section" {
  expect wrong_in("A;Oil=1;Prior year;Oil=2;Prior balance=3") == []
  expect wrong_in("A;Oil=1;Prior year;Oil=2;Prior year c/f=3") == ["Prior year c/f: 2"]
  expect wrong_in("A;Oil=1;4100 Gates;Oil=2;{each("Ending balance", "BAL.FWD")} 4100=3").size == 1
}

test "entries that no total covers are remembered" {
  expect follow("A;Oil=1;B;Oil=2;Total B=2;Oil=4;c/f=7").unchecked == [1, 5]
}

test "an entry is in the latest section of each numbered level" (steps: List<u8>) {
  kind = each("Level #", "LEVEL#", "Org level #", "Sub-level 0#")
  var script = List<Text>(), open = List<Text>(), expected = List<Text>()
  for at, step in steps {
    open.truncate(Int(step) % 3)
    for depth in open.size..3 {
      open.push("{kind.replace("#", "{depth + 1}")}: Site {at}")
      script.push(open[depth])
    }

    script.push("Oil=1")
    expected.push(open.join(" > "))
  }

  expect paths_in(script.join(";")) == expected
}

test "a level takes the place of one with its own number, or with entries" {
  expect paths_in("Level 1: A;Level 1: B;Oil=1;Level 2: C;Oil=1") == ["Level 1: B", "Level 2: C"]
  expect paths_in("Leveller 1: A;Leveller 2: B;Oil=1") == ["Leveller 2: B"]
}

// Takes lines that follow a start whose running totals are 0, 4, 6 and 7. Returns the labels of
// those that are reported.
fn reported_after_totals(script: Str) -> List<Text> {
  opening = "Weir;Oil=1;Subtotal=1;Dam; Roads;Oil=2;Subtotal=2; Gates;Oil=4;Subtotal=4"
  text = scripts.ledger("{opening};{script}")
  outputs.expect_same_as_plain(text, :decimal_point, 1)
  recovered(text).problems.map(problem => outputs.label_of(problem))
}

test "a page has to begin with one of the totals that the last one carried" {
  (first, second) = (each(0, 4, 6, 7), each(0, 4, 6, 7))
  between = each("/", "Page total=7;/", "\u{c};/", "/;Dam; Gates (continued)")
  for brought in 0..=8 {
    expect reported_after_totals("c/f={first};c/f={second};{between};b/f={brought}")
      == if brought == first or brought == second { [] } else { ["b/f"] }
  }
}

test reported_after_totals {
  "Dam c/f=6;/;b/f=7"                    => ["b/f"]
  "c/f=7;/;b/f=7;/;b/f=6"                => ["b/f"]
  "c/f=9;Oil=0;Subtotal=0;c/f=7;/;b/f=6" => ["c/f", "b/f"]
  "c/f=6;Oil=0;Subtotal=0;c/f=7;/;b/f=6" => ["b/f"]
  "c/f=7;/;Dam b/f=7"                    => ["Dam b/f"]
  "c/f=7;/;Dam b/f=6;b/f=4"              => []
  "c/f=7;/;b/f=7;b/f=6"                  => []
  "c/f=7;/; Pumps;b/f=0"                 => []
  "c/f=7; Pumps;/;b/f=0"                 => []
  "c/f=6;/;Total Dam=6;b/f=7"            => []
  "c/f=7;/;Oil=1;c/f=1;Subtotal=1"       => []
  "c/f=7;/;/;b/f=6"                      => []
  "c/f=9;c/f=7;/;b/f=6"                  => ["c/f"]
}
