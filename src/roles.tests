import server/scenarios
import ./forms { grand_total, wide_entry, wide_titles }
import ./main { finished, unprint }
import ./outputs { Recovered, recovered }
import ./plain_roles

type Step = page | line(Shape) | outdented(Shape) | centered(Shape)

fn roles_of(steps: [Step]) -> List<Role> {
  var context = Context.new(), roles = List<Role>()
  for step in steps {
    match step {
      :page => context.start_page(true)
      :line(shape) => roles.push(context.next_role(Row { shape }))
      :outdented(shape) => roles.push(context.next_role(Row { shape, text_offset: -2 }))
      :centered(shape) => roles.push(context.next_role(Row { shape, text_offset: 20 }))
    }
  }

  roles
}

test "text is wrapped only straight under an entry's description" {
  expect roles_of([:page, :line(:entry), :line(:text), :line(:total_label), :outdented(:text)])
    == [:detail, :wrapped, :wrapped, :section]
  expect roles_of([:page, :line(:entry), :line(:blank), :line(:text)]).last() == :section
  expect roles_of([:page, :line(:entry), :line(:total), :page, :line(:text)]).last() == :section
}

test "a description goes on after a page break" {
  expect roles_of([
    :page,
    :line(:entry),
    :line(:page_total),
    :line(:carried),
    :page,
    :line(:titles),
    :line(:section),
    :line(:carried),
    :line(:blank),
    :line(:text),
  ]).last() == :wrapped
}

test "an entry's amounts may be on its last line, but only once" {
  expect roles_of([:page, :line(:dated_text), :line(:unkeyed_entry), :line(:unkeyed_entry)])
    == [:detail, :wrapped, :detail]
  expect roles_of([:page, :line(:entry), :line(:bare_amounts)]).last() == :unknown
}

test "figures outside the table aren't entries" {
  expect roles_of([
    :line(:entry),
    :line(:titles),
    :line(:other_titles),
    :line(:entry),
    :page,
    :line(:entry),
  ]) == [:unknown, :heading, :note, :unknown, :detail]
}

test "a description's last line may be worded like a remark" {
  expect roles_of([:page, :line(:entry), :page, :centered(:remark), :line(:remark)])
    == [:detail, :note, :wrapped]
}

test "an entry needn't repeat the day's date, even if its amount comes later" with scenarios {
  input = """
    FJELLVANN KRAFT         OPERATING LEDGER                  PAGE   1

    DATE      VOUCHER  DESCRIPTION                           AMOUNT
    --------  -------  ------------------------------  ------------
    4100 Turbines
    01/03/94  V-1      Seals                                 100.00
    02/03/94  V-2      Oil                                    50.00
              V-3      Bearings for
                       unit 2                                 25.00
    \u{c}FJELLVANN KRAFT         OPERATING LEDGER                  PAGE   2

    DATE      VOUCHER  DESCRIPTION                           AMOUNT
    --------  -------  ------------------------------  ------------
              V-4      Void
              V-5      Crane                                   5.00
                       Total 4100                            180.00

    """

  stdout = """
    page,line,section,DATE,VOUCHER,DESCRIPTION,AMOUNT
    1,6,4100 Turbines,01/03/94,V-1,Seals,100.00
    1,7,4100 Turbines,02/03/94,V-2,Oil,50.00
    1,8,4100 Turbines,,V-3,Bearings for unit 2,25.00
    2,14,4100 Turbines,,V-4,Void,
    2,15,4100 Turbines,,V-5,Crane,5.00

    """

  expect unprint("", input) == finished(stdout, "5 records, 1 total checked, 0 problems")
}

// Returns the role of a report's last line, which the plain version has to agree with.
fn last_role(text: Str) -> Text? {
  roles = outputs.roles(outputs.open(text, batch_size: 1))
  expect plain_roles.roles(text, '.') == roles
  copy roles.last()
}

test "a reference and a description are an entry just where wrapped text could be" {
  between = each("", "\n", "Dam\n", grand_total("1.00"), "{" ".repeat(15)}and seals\n")
  top = each("", "\u{c}{wide_titles}", "\u{c}{wide_titles}Dam\n\n")
  before = "{wide_titles}{wide_entry}{between}{top}".replace("DATE", each("DATE", "DAY "))
  could_wrap = last_role("{before}{" ".repeat(15)}gate") == "wrapped"
  for words in ["Void", "Total station hire", "Leave carried forward", "Oil at  9.00"] {
    expect (words, last_role("{before}          V-2  {words}") == "detail") == (words, could_wrap)
  }
}

test "a line that's only nearly laid out like the entry above it isn't one" {
  (line, role) = each(
    ("          4200  Dam", "section"),
    ("          42  Dam", "section"),
    ("4200           Dam", "section"),
    ("ACCOUNT   420  Dam", "section"),
    ("          No 2 Dam", "section"),
    ("          The  Dam", "section"),
    ("          4200 Total", "total"),
    ("          420  Carried forward", "note"),
    ("          420  Ending balance", "note"),
    ("          420  Dam total  9.00", "unknown"),
  )

  expect last_role("{wide_titles}{wide_entry}{line}") == role
}

test "in a table without dates, a code and a name are a section" {
  expect last_role("""
    CODE  NAME          YEAR TO DATE
    4110  Seals                 1.00
    4200  Dam
    """)
    == "section"
}

test "a wrapped line that ends in cont. doesn't name a section" {
  more = each("service cont.", "work continued")
  found =
    recovered("{wide_titles}{wide_entry}{" ".repeat(15)}{more}\n{wide_entry}{grand_total("2.00")}")
  expect found.records == [
    "1,2,,01/03/94,V-1,Oil and bearings for the intake {more},1.00",
    "1,4,,01/03/94,V-1,Oil and bearings for the intake,1.00",
  ]
}

const telling_words: List<Text> = [
  "gate", "12", "total", "grand", "report", "page", "end", "carried", "forward", "b/f", "balance",
  "opening", "prior", "continued", "(cont'd)", "contd.", "for", "01/03/94", "-",
]

test "any words that are straight under a description are more of it" {
  first = each(telling_words)
  for second in telling_words {
    more = "{first} {second}"
    text = "{wide_titles}{wide_entry}{" ".repeat(15)}{more}\n{wide_entry}{grand_total("2.00")}"
    expect recovered(text) == Recovered {
      records: [
        "1,2,,01/03/94,V-1,Oil and bearings for the intake {more},1.00",
        "1,4,,01/03/94,V-1,Oil and bearings for the intake,1.00",
      ],
      problems: [],
    }

    expect plain_roles.roles(text, '.') == ["heading", "detail", "wrapped", "detail", "total"]
  }
}
