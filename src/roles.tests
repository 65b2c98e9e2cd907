import server/scenarios
import ./main { finished, unprint }

type Step = page | line(Shape) | outdented(Shape) | centered(Shape)

fn roles_of(steps: [Step]) -> List<Role> {
  var context = Context.new(), roles = List<Role>()
  for step in steps {
    match step {
      :page => context.start_page(true)
      :line(shape) => roles.push(context.next_role(Row { shape }))
      :outdented(shape) => roles.push(context.next_role(Row { shape, text_offset: -2 }))
      :centered(shape) => roles.push(context.next_role(Row { shape, text_offset: 20 }))
    }
  }

  roles
}

test "text is wrapped only straight under an entry's description" {
  expect roles_of([:page, :line(:entry), :line(:text), :line(:total_label), :outdented(:text)])
    == [:detail, :wrapped, :wrapped, :section]
  expect roles_of([:page, :line(:entry), :line(:blank), :line(:text)]).last() == :section
  expect roles_of([:page, :line(:entry), :line(:total), :page, :line(:text)]).last() == :section
}

test "a description goes on after a page break" {
  expect roles_of([
    :page,
    :line(:entry),
    :line(:page_total),
    :line(:carried),
    :page,
    :line(:titles),
    :line(:section),
    :line(:carried),
    :line(:blank),
    :line(:text),
  ]).last() == :wrapped
}

test "an entry's amounts may be on its last line, but only once" {
  expect roles_of([:page, :line(:dated_text), :line(:unkeyed_entry), :line(:unkeyed_entry)])
    == [:detail, :wrapped, :detail]
  expect roles_of([:page, :line(:entry), :line(:bare_amounts)]).last() == :unknown
}

test "figures outside the table aren't entries" {
  expect roles_of([
    :line(:entry),
    :line(:titles),
    :line(:other_titles),
    :line(:entry),
    :page,
    :line(:entry),
  ]) == [:unknown, :heading, :note, :unknown, :detail]
}

test "a description's last line may be worded like a remark" {
  expect roles_of([:page, :line(:entry), :page, :centered(:remark), :line(:remark)])
    == [:detail, :note, :wrapped]
}

test "an entry needn't repeat the day's date, even if its amount comes later" with scenarios {
  input = """
    FJELLVANN KRAFT         OPERATING LEDGER                  PAGE   1

    DATE      VOUCHER  DESCRIPTION                           AMOUNT
    --------  -------  ------------------------------  ------------
    4100 Turbines
    01/03/94  V-1      Seals                                 100.00
    02/03/94  V-2      Oil                                    50.00
              V-3      Bearings for
                       unit 2                                 25.00
    \u{c}FJELLVANN KRAFT         OPERATING LEDGER                  PAGE   2

    DATE      VOUCHER  DESCRIPTION                           AMOUNT
    --------  -------  ------------------------------  ------------
              V-4      Void
              V-5      Crane                                   5.00
                       Total 4100                            180.00

    """

  stdout = """
    page,line,section,DATE,VOUCHER,DESCRIPTION,AMOUNT
    1,6,4100 Turbines,01/03/94,V-1,Seals,100.00
    1,7,4100 Turbines,02/03/94,V-2,Oil,50.00
    1,8,4100 Turbines,,V-3,Bearings for unit 2,25.00
    2,14,4100 Turbines,,V-4,Void,
    2,15,4100 Turbines,,V-5,Crane,5.00

    """

  expect unprint("", input) == finished(stdout, "5 records, 1 total checked, 0 problems")
}
