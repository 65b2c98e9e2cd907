import random { Rng }
import ./amount { Notation }
import ./outputs
import ./printer { pick }
import ./scripts { form, ledger }

data Followed { rows: List<Text>, problems: List<Text> }

// The plain version has to agree.
fn follow(script: Str) -> Followed {
  text = ledger(script)
  outputs.expect_same_balances_as_plain(text, :decimal_point, 1)
  (_, summary) = outputs.csv(outputs.open(text), BalanceColumns { debit: 3, credit: 4, balance: 5 })
  rows = csv(summary.accounts).utf8_lossy().lines()[1..].map(line => line.replace(".00", ""))
  Followed { rows, problems: summary.problems }
}

fn rows_of(script: Str) -> List<Text> { follow(script).rows }

test rows_of {
  "A;Oil=5;Gas=,2;B;Oil=-1"          => ["A,0,5,2,3", "B,0,-1,0,-1"]
  "A; B;Oil=1; C; D;Oil=2"           => ["A > B,0,1,0,1", "A > D,0,2,0,2"]
  "A;Oil=1;/;A;Oil=2"                => ["A,0,3,0,3"]
  "A;Oil=1;B;Oil=2;A;Oil=4"          => ["A,0,1,0,1", "B,0,2,0,2", "A,0,4,0,4"]
  "Oil=1;A;Oil=2;Total A=2;Oil=4"    => [",0,5,0,5", "A,0,2,0,2"]
  "A;Oil=1; B;Oil=2;Total B=2;Oil=4" => ["A,0,5,0,5", "A > B,0,2,0,2"]
  "Dam, upper;Oil=0.125;Gas=,0.5"    => ["\"Dam, upper\",0,0.125,0.50,-0.375"]
}

test "an entry's late amounts count for its own account" {
  expect rows_of("A;Oil=1;Gas;/;B;seals=2;Oil=4") == ["A,0,3,0,3", "B,0,4,0,4"]
}

fn problems_of(script: Str) -> List<Text> { follow(script).problems }

test "an opening line is known by its words" {
  label = each(
    "Opening balance",
    "BEGINNING BALANCE",
    "Beg.bal. as at March 1, 1994",
    "Starting balance",
    "Previous balance:",
    "Prior balance",
    "Bank brought forward",
    "Balance b/f",
    "B/FWD",
    "Balance forward",
    "** BAL.FWD 01/03/94 **",
    "Balance forwarded on 1 March 1994",
  )

  expect follow("A;{label}=,,5;Oil=1;Total=1") == Followed { rows: ["A,5,1,0,6"], problems: [] }
}

test "a carried total in other words isn't an opening line" {
  label = each("Balance carried forward", "c/f", "Total balance forward", "Closing balance")
  found = follow("A;{label}=5;Oil=1;Total=1")
  expect found.rows == ["A,0,1,0,1"] and found.problems.size == 1
}

test "a reference may come before \"Balance forward\", but not the start of a longer label" {
  (keys, expected) = each(
    ("01/03/94  GJ   ", "A,5,1,0,6"),
    ("          OB-1 ", "A,5,1,0,6"),
    ("         Total ", "A,0,1,0,1"),
  )

  expect rows_of("A;{form.line([keys, "Balance forward"], ["5.00"]).trim_end()};Oil=1")
    == [expected]
}

test "an account has one opening line, which comes before its entries" {
  (script, expected) = each(
    ("A;b/f=7,2;Oil=1", "A,5,1,0,6"),
    ("A;b/f=,2;Oil=1", "A,-2,1,0,-1"),
    ("A;b/f=7,2,9;Oil=1", "A,9,1,0,10"),
    ("A;b/f=7,2,9.O0;Oil=1", "A,0,1,0,1"),
    ("A;b/f=5;b/f=6;Oil=1", "A,5,1,0,6"),
    ("A;Oil=1;b/f=5", "A,0,1,0,1"),
    ("b/f=5;Oil=1", ",5,1,0,6"),
  )

  expect rows_of(script) == [expected]
}

test "a total that's brought over a page break isn't an opening line" {
  (between, expected) = each(
    ("B;c/f=1;/;b/f=1", "B,0,2,0,2"),
    ("B;c/f=1;Page total=1;/;B;b/f=1", "B,0,2,0,2"),
    ("B;c/f=1;/;b/f=1;c/f=1;/;b/f=1", "B,0,2,0,2"),
    ("B;c/f=1;/;b/f=1;b/f=5", "B,5,2,0,7"),
    ("c/f=1;/;b/f=1;B;b/f=5", "B,5,2,0,7"),
    ("c/f=1;/;B;b/f=5", "B,5,2,0,7"),
    ("B;/;b/f=5", "B,5,2,0,7"),
    ("B;b/f=5;/;b/f=5", "B,5,2,0,7"),
  )

  expect rows_of("A;Oil=1;Total A=1;{between};Oil=2")[1..] == [copy expected]
}

test "an opening line counts in each total that would cover an entry in its place" {
  expect problems_of(
    each(
      "A;b/f=5;Oil=1;Page total=6;c/f=6;/;b/f=6;Total A=6;B;b/f=,2;Total B=,2;Grand total=6,2",
      "A; B;Oil=1;Subtotal=1; C;b/f=5;Subtotal=5;Total=6",
      "A;b/f=5;B;Oil=1;Subtotal=1;Grand total=6",
      "A;b/f=5;Subtotal=5;Oil=1;Subtotal=1;Total=6",
      "A;b/f=,,5;Oil=1;Total A=1",
    )
  ) == []
}

test "a wrong total's problem says that it covers opening lines" {
  expect problems_of("A;b/f=5;Oil=1;Total A=1;B;b/f=2;Total B=0") == [
    "page 1, line 5: Total A: DEBIT is printed as 1.00, but the sum of 1 opening line and the entry on line 4 is 6.00 (difference -5.00)",
    "page 1, line 8: Total B: DEBIT is printed as 0.00, but the sum of 1 opening line is 2.00 (difference -2.00)",
  ]
}

test "sections nest as if an opening line were an entry" {
  expect rows_of("Bank;b/f=5;Unit 1;Oil=1") == ["Bank,5,0,0,5", "Unit 1,0,1,0,1"]
}

// Returns the label of each line that's reported, and any difference.
fn wrong_in(script: Str) -> List<Text> {
  problems_of(script).map(problem => {
    label = outputs.label_of(problem)
    (_, some(difference)) = problem.cut_text("(difference") else return copy label
    "{label}{difference.trim_suffix(")").trim_suffix(".00")}"
  })
}

test "a subtotal's balance is that of the accounts that it covers" {
  (script, balance) = each(
    ("A;b/f=,,5;Oil=3;Gas=,1;Total A=3,1,#", 7),
    ("A;b/f=,,5;Oil=1;Subtotal=1,,6;Oil=2;Subtotal=2,,#", 8),
    ("A;b/f=,,5;Oil=1;B;b/f=,,2;Oil=1;Subtotal=1,,#;Grand total=2", 3),
    ("A; B;b/f=,,5; C;Oil=,1;Total A=,1,#", 4),
    ("A;Oil=1; B;Oil=2;Total B=2,,2;Oil=4;Total A=7,,#", 7),
    ("A;Oil=1; B;Oil=2;Total B=2,,2;Oil=4;Subtotal=4,,#;Grand total=7", 5),
    ("A;b/f=,,5;B;Total B=0,,#", 0),
    ("b/f=,,5;A;Oil=1;Grand total=1,,6;B;Oil=2;Grand total=2,,#", 2),
  )

  expect wrong_in(script.replace("#", "{balance}")) == []
  expect wrong_in(script.replace("#", "{balance + 1}")).map(each => each.last_bytes(2)) == [" 1"]
}

test "a blank balance in a subtotal isn't checked, and nor is a page total's" {
  expect problems_of("A;Oil=1;Total A=1,,1;B;Oil=2;Total B=2;Page total=3,,9") == []
}

test "a wrong balance's problem has both figures" {
  expect problems_of("A;b/f=,,5;Oil=0.125;Total A=0.125,,5") == [
    "page 1, line 5: Total A: the balance is printed as 5.00, but comes to 5.125 (difference -0.125)",
  ]
}

test "a wrong running balance is reported, unless the one before was off by as much" {
  (script, expected) = each(
    ("A;b/f=,,5;Oil=1,,6;Gas=,2,4;Oil=1;Oil=1,,6", ""),
    ("A;Oil=1,,1;Oil=1,,4;Oil=1;Oil=1,,6", "entry 2"),
    ("A;Oil=1,,3;Oil=1,,2;Oil=1,,5", "entry 2;entry 2"),
    ("A;Oil=1,,3;Oil=1,,5;Oil=1,,6", "entry 2;entry 3"),
    ("A;Oil=1,,3;/;Oil=1,,4;Subtotal=2;Oil=1,,5", "entry 2"),
    ("A;Oil=1,,3;B;Oil=1,,3", "entry 2;entry 2"),
    ("A;Oil=1,,3; B;Oil=1,,1;Total B=1;Oil=1,,4", "entry 2"),
    ("A;Oil=1,,1;Gas;/;seals=2,,3;Oil=1,,5", "entry 1"),
  )

  expect wrong_in("{script};Grand total=0").filter(each => each.starts_with("entry")).join(";")
    == expected
}

test "a running balance may be printed left of the debits" {
  text = """
    DATE      ITEM        BALANCE     DEBIT
    01/03/94  Oil            1.00      1.00
              Gas            3.00      2.00
    02/03/94  Oil            8.00      4.00
              Total                    7.00
    """

  expect outputs.csv(outputs.open(text), BalanceColumns { debit: 3, balance: 2 }).1.problems == [
    "page 1, line 4: entry: the balance is printed as 8.00, but comes to 7.00 (difference 1.00)",
  ]
}

// They follow a start whose balance is 6. Its account has 3 and 2, and the report has 7 and 2.
fn wrong_after_start(script: Str) -> List<Text> {
  wrong_in("A;Oil=4;Total A=4;B;b/f=,,5;Oil=3,,,1;Gas=,2;{script};Grand total=7,2,,1")
}

test wrong_after_start {
  "c/f=3,2,6;c/f=7,2,6;c/f=,,6" => []
  "c/f=3,2,7"                   => ["c/f 1"]
  "c/f=4,2,6"                   => ["c/f 1"]
  "c/f=6,,6"                    => ["c/f -1"]
  "c/f=6;c/f=8,2;c/f=6,,,1"     => []
  "c/f=5.50"                    => ["c/f -0.50"]
  "c/f=,6"                      => ["c/f 4"]
  "c/f=6,,,2"                   => ["c/f 1"]
  "B c/f=6"                     => []
  "Total B=3,2,,1;c/f=6,,,1"    => []
}

test "the balance is one more running total to carry over a page" {
  (script, expected) = each(
    ("c/f=6;/;b/f=6", ""),
    ("c/f=,,6;/;b/f=6", ""),
    ("c/f=3,2,6;/;b/f=6", ""),
    ("c/f=6;/;b/f=7,2,6", ""),
    ("c/f=6;c/f=7,2;/;b/f=7,2", ""),
    ("c/f=6;/;B b/f=3,2", ""),
    ("c/f=7,2;/;B b/f=6", ""),
    ("c/f=6;/;b/f=3,2", "b/f -5"),
    ("c/f=,,6;/;b/f=3,2", "b/f -5"),
    ("c/f=7,2;/;b/f=6", "b/f -1"),
    ("c/f=3,2,6;/;b/f=7,2,6", "b/f 4"),
    ("c/f=,,9;/;b/f=7,2", "c/f 3"),
  )

  expect wrong_after_start(script).join(";") == expected
}

test "a closing line has the latest account's balance, or that of the subtotal before it" {
  label = each("Closing balance", "END BAL.", "Ending balance as of 31 March 1994")
  (between, balance) = each(
    ("", 2),
    ("Page total=3;/;", 2),
    ("Total C=2;", 2),
    ("Total A=3;", 8),
    ("Grand total=3;", 8),
    ("Total A=3;c/f=3;/;b/f=3;Closing balance=8;", 8),
    ("Total A=3;D;", 2),
    ("Total A=3;D;b/f=4;", 4),
    ("Total A=3;Oil=4;", 4),
  )

  for figures in ["#", ",-#", ",,#", "#,,#"] {
    script = "A; B;b/f=,,5;Oil=1;Total B=1; C;Oil=2;{between}{label}={figures}"
    expect wrong_in(script.replace("#", "{balance}")) == []
    expect wrong_in(script.replace("#", "{balance + 1}")) == ["{label} 1"]
  }
}

test "a closing line's other figures are checked as a carried total's" {
  (script, expected) = each(
    ("End bal=3,2,6,1", ""),
    ("Total B=3,2,,1;End bal=3,2,6,1", ""),
    ("End bal=3,4,6", "End bal 2"),
    ("End bal=6,,,5", "End bal 4"),
    ("End bal=6;c/f=7,2;/;b/f=3,2", "b/f -4"),
  )

  expect wrong_after_start(script).join(";") == expected
}

test "a closing line that can't be read is reported once" {
  expect problems_of("A;Oil=1;End bal={each("1.O0", "1.O0,2", ",,1.O0")}").size == 1
}

test "the entries of an account that a closing line checks need no subtotal" {
  (script, uncovered) = each(
    ("A;Oil=1;/;Oil=1;End bal=2;B;Oil=1;End bal=1", ""),
    ("A;Oil=1;B;Oil=1;End bal=1", "the entry on line 3"),
    ("A;Oil=1;End bal=1;Oil=1", "the entry on line 5"),
    ("A;Oil=1; B;Oil=2;Total B=2;End bal=2", "the entry on line 3"),
    ("A;Oil=1; B;Oil=2;Total B=2;Oil=4;Subtotal=4;End bal=5", ""),
    ("A;Oil=1;Gas;/;seals=2;End bal=3", ""),
    ("A;Oil=1;Gas;End bal=1;/;seals=2", "the amounts on line 7"),
    ("A;b/f=5;B;Oil=1;End bal=1", ""),
  )

  expect problems_of(script) == if uncovered == "" { [] } else { ["no total covers {uncovered}"] }
}

test "a name that's repeated after its total doesn't open its account again" {
  rest = each(
    "c/f=,,6;/;A; B;b/f=,,6;End bal=,,6;Total A=1",
    "/;A (continued); B (continued);b/f=,,6;End bal=,,6",
    "Total A=1;c/f=,,6;/;A;b/f=,,6;End bal=,,10",
    "Total A=1;/;A (continued);End bal=,,10",
    "/; B (cont.);Oil=0,,6;End bal=,,6",
  )

  expect follow("A; C;b/f=,,4; B;b/f=,,5;Oil=1;Total B=1;{rest};Grand total=1,,10")
    == Followed { rows: ["A > C,4,0,0,4", "A > B,5,1,0,6"], problems: [] }
}

test "a name that comes again after its closing line starts another account" {
  expect follow("A;b/f=,,5;Oil=1;Total A=1;End bal=,,6;/;A;b/f=,,6;Oil=1;End bal=,,7")
    == Followed { rows: ["A,5,1,0,6", "A,6,1,0,7"], problems: [] }
}

test "a random report has the plain version's balances" (
  seed: u32,
  notation: Notation,
  choice: u8,
) {
  text = printer.print(seed, notation).text
  for each in [copy text.bytes, printer.damaged(text, seed)] {
    outputs.expect_same_balances_as_plain(each, notation, outputs.batch_size_for(seed), choice)
  }
}

const script_lines: List<Text> = [
  "/", "/", "A", " B", " C", "A (cont.)", " B (cont.)", "Oil=#", "Oil=#", "Gas", "seals=#", "b/f=#",
  "Opening balance=#", "c/f=#", "c/f=#;/;b/f=#", "B c/f=#", "End bal=#", "Subtotal=#", "Total=#",
  "Total A=#", "Total B=#", "Page total=#", "Grand total=#",
]

test "any lines have the plain version's balances" (seed: u32, choice: u8) {
  var rng = random.new(seed)
  for _ in 0..10 {
    var script = List.filled_by(rng.between(1, 14), _ => pick(edit rng, script_lines)).join(";")
    while script.has('#') {
      cells = List.filled_by(4, _ => copy pick(edit rng, ["", "", "", "0", "1", "1", "2", "-1"]))
      script = script.replace_first("#", if rng.chance(0.03) { "1.O0" } else { cells.join(",") })
    }

    trace(script)
    text = ledger("{script};Oil=1,0,1;Oil=1,0,2")
    outputs.expect_same_balances_as_plain(text, :decimal_point, 1, choice)
  }
}

// A line of a right ledger's script, and the latest account's balance after it.
data Step { line: Text, balance: Int }

// A ledger in some style, with the rows that --accounts has to give for it.
data Ledger {
  has_balance_column: Bool,
  has_subtotals: Bool,
  steps: List<Step> = [],
  rows: List<Text> = [],
}

fn Ledger.figures(self, balance: Int) -> Text {
  if @has_balance_column {
    ",,{balance}"
  } else if balance < 0 {
    ",{-balance}"
  } else {
    "{balance}"
  }
}

fn Ledger.add(edit self, line: Str, balance: Int? = none) {
  @steps.push(Step { line, balance: balance else @steps.last()?.balance else 0 })
}

// Takes a debit, a credit and a balance.
fn Ledger.add_total(edit self, label: Str, sums: [Int; 3]) {
  @add("{label}={sums[0]},{sums[1]}{if @has_balance_column { ",{sums[2]}" } else { "" }}")
}

// Returns the figures of its total.
fn Ledger.add_account(edit self, station: Str, code: Int, edit rng: Rng) -> [Int; 3] {
  @add(" {code} Bank")
  has_opening = rng.chance(0.7)
  opening = if has_opening { rng.between(-50, 50) } else { 0 }
  if has_opening {
    label = pick(edit rng, ["Opening balance", "Balance brought forward", "BAL.FWD 1 March 1994"])
    @add("{label}={@figures(opening)}", opening)
  }

  var debit = 0, credit = 0, balance = opening
  for _ in 0..rng.between(Int(not has_opening), 3) {
    (size, is_debit) = (rng.between(1, 60), rng.chance(0.5))
    if is_debit { debit += size } else { credit += size }
    balance = opening + debit - credit
    running = if @has_balance_column and rng.chance(0.7) { "{balance}" } else { "" }
    @add(if is_debit { "Oil={size},,{running}" } else { "Gas=,{size},{running}" }, balance)
  }

  @rows.push("{station} > {code} Bank,{opening},{debit},{credit},{balance}")
  counted = if @has_balance_column { 0 } else { opening }
  sums = [debit + max(counted, 0), credit + max(-counted, 0), balance]
  if @has_subtotals { @add_total("Total {code}", sums) }
  if not @has_subtotals or rng.chance(0.5) { @add("Closing balance={@figures(balance)}") }
  sums
}

fn random_ledger(edit rng: Rng) -> Ledger {
  var made = Ledger { has_balance_column: rng.chance(0.5), has_subtotals: rng.chance(0.6) }
  var all = [0; 3]
  for station in ["Dam", "Weir"].first_items(rng.between(1, 2)) {
    made.add(station)
    var sums = [0; 3]
    for code in 4100..4100 + rng.between(1, 3) {
      for at, sum in made.add_account(station, code, edit rng) {
        sums[at] += sum
        all[at] += sum
      }
    }

    made.add_total("Total {station}", sums)
    if rng.chance(0.5) { made.add("Ending balance={made.figures(sums[2])}") }
  }

  made.add_total("Grand total", all)
  made
}

// Returns its script's lines, with page breaks anywhere after the first entry.
fn Ledger.paginated(self, edit rng: Rng) -> List<Text> {
  (chance, carries) = (pick(edit rng, [0.1, 0.5, 1.0]), rng.chance(0.7))
  var lines = List<Text>(), has_entries = false
  for step in @steps {
    lines.push(step.line)
    has_entries = has_entries or step.line.cut('=').0 is "Oil" | "Gas"
    if not has_entries or not rng.chance(chance) { continue }
    figures = @figures(step.balance)
    lines.append(
      if carries {
        ["Carried forward={figures}", "/", "Brought forward={figures}"]
      } else {
        ["/"]
      }
    )
  }

  lines
}

test "a right ledger gives back its accounts, wherever its pages break" (seed: u32) {
  var rng = random.new(seed)
  right = random_ledger(edit rng)
  script = (right.paginated(edit rng) + [copy last_entry]).join(";")
  trace(script)
  expect follow(script) == Followed { rows: right.rows + [",0,1,0,1"], problems: [] }
}

// A table needs an entry.
const last_entry = "Oil=1;Total=1"

test "a wrong figure anywhere in a ledger is noticed" (seed: u32) {
  var rng = random.new(seed)
  var lines = random_ledger(edit rng).paginated(edit rng)
  at = pick(
    edit rng,
    List.filled_by(lines.size, index => index).filter(index => lines[index].has('=')),
  )
  (label, figures) = lines[at].cut('=')
  var cells = (try figures).split(',').map(cell => copy cell)
  column =
    pick(edit rng, List.filled_by(cells.size, index => index).filter(index => cells[index] != ""))
  cells[column].add(".01")
  lines[at] = "{label}={cells.join(",")}"
  trace(lines.join(";"))
  expect problems_of("{lines.join(";")};{last_entry}") != []
}
