import server/scenarios
import ./main { finished, unprint }
import ./outputs { recovered }

test "an amount that comes after the next section's name is reported, and stays with its entry"
    with scenarios {
  input = """
    DATE      DESCRIPTION          AMOUNT
    4100 Turbines
    01/03/94  Oil                    1.00
    02/03/94  Seals and
    \u{c}DATE      DESCRIPTION          AMOUNT
    4200 Gates
              bearings               5.00
    03/03/94  Divers                10.00
              Grand total           16.00

    """

  stdout = """
    page,line,section,DATE,DESCRIPTION,AMOUNT
    1,3,4100 Turbines,01/03/94,Oil,1.00
    1,4,4100 Turbines,02/03/94,Seals and bearings,5.00
    2,8,4200 Gates,03/03/94,Divers,10.00

    """

  expect unprint("", input) == finished(stdout, "3 records, 1 total checked, 1 problem", [
    "page 2, line 7: these amounts were added to the last entry, which is in another section",
  ])
}

// Its first page ends before the amount of its last entry.
const cut_entry = """
  DATE      ITEM                AMOUNT
  Dam
  01/03/94  Oil                   1.00
  02/03/94  Seals and

  """

const next_page = "\u{c}DATE      ITEM                AMOUNT\n"

const late_amount = "          bearings              5.00\n"

test "a section's total can't agree by taking in an amount of the section before" {
  total = "          Total                 {each("5.00", "6.00")}"
  found = recovered("{cut_entry}{next_page}Weir\n{late_amount}{total}")
  expect found.records[1] == "1,4,Dam,02/03/94,Seals and bearings,5.00"
  expect found.problems[0]
    == "page 2, line 7: these amounts were added to the last entry, which is in another section"
}

test "text that joins an entry of the section before is reported" {
  entry = "01/03/94  Oil                   1.00\n"
  rest = "Weir\n          Gates\n{entry}          Grand total           2.00"
  expect recovered("{cut_entry}{next_page}{rest}").problems
    == ["page 2, line 7: this text was added to the last entry, which is in another section"]
}

test "an entry's amount may come after its section's name is repeated" {
  name = each("Dam", "Dam (continued)")
  found =
    recovered("{cut_entry}{next_page}{name}\n{late_amount}          Total Dam             6.00")
  expect found.problems == []
}

test "an amount after the last total is reported, though its entry began before that" {
  text = "{cut_entry}          Page total            1.00\n{next_page}{late_amount}"
  expect recovered(text).problems == ["no total covers the amounts on line 7"]
  expect recovered("{text}          Carried forward       6.00").problems.size == 1
  expect recovered("{text}          Page total            5.00").problems == []
}

const break_lines: List<Text> = [
  "01/03/94  Oil                   1.00\n",
  "02/03/94  Seals and\n",
  late_amount,
  "          gate\n",
  next_page,
  "Dam\n",
  "Weir\n",
  "          Page total            1.00\n",
  "          Total                 5.00\n",
  "          Carried forward       6.00\n",
]

test "any few lines after an unfinished entry have the plain version's records and problems" {
  set_time_limit(120s)
  (first, second) = (each(break_lines), each(break_lines))
  for third in break_lines {
    for rest in ["", "{late_amount}          Total                 5.00\n", late_amount] {
      outputs.expect_same_as_plain(cut_entry + first + second + third + rest, :decimal_point, 1)
    }
  }
}

test "no line joins an entry after a new section's name, unless that's reported" {
  set_time_limit(120s)
  (first, second) = (each(break_lines), each(break_lines))
  for third in break_lines {
    text = "{cut_entry}{next_page}{first}{second}{third}"
    report = outputs.open(text)
    problems = outputs.csv(report).1.problems
    var own = "Dam", latest = "Dam", is_noticed = false
    for at, role in outputs.roles(report) {
      if role == "section" { latest = text.lines()[at].trim() }
      if role == "detail" { (own, is_noticed) = (latest, false) }
      if role == "wrapped" and latest != own and not is_noticed {
        is_noticed = problems.any(problem => problem.contains(", line {at + 1}: "))
        expect (text, is_noticed) == (text, true)
      }
    }
  }
}
