type Step = page | line(Shape) | outdented(Shape) | centered(Shape)

fn roles_of(steps: [Step]) -> List<Role> {
  var context = Context.new(), roles = List<Role>()
  for step in steps {
    match step {
      :page => context.start_page(true)
      :line(shape) => roles.push(context.next_role(Row { shape }))
      :outdented(shape) => roles.push(context.next_role(Row { shape, text_offset: -2 }))
      :centered(shape) => roles.push(context.next_role(Row { shape, text_offset: 20 }))
    }
  }

  roles
}

test "text is wrapped only straight under an entry's description" {
  expect roles_of([:page, :line(:entry), :line(:text), :line(:total_label), :outdented(:text)])
    == [:detail, :wrapped, :wrapped, :section]
  expect roles_of([:page, :line(:entry), :line(:blank), :line(:text)]).last() == :section
  expect roles_of([:page, :line(:entry), :line(:total), :page, :line(:text)]).last() == :section
}

test "a description goes on after a page break" {
  expect roles_of([
    :page,
    :line(:entry),
    :line(:page_total),
    :line(:carried),
    :page,
    :line(:titles),
    :line(:section),
    :line(:carried),
    :line(:blank),
    :line(:text),
  ]).last() == :wrapped
}

test "an entry's amounts may be on its last line, but only once" {
  expect roles_of([:page, :line(:dated_text), :line(:unkeyed_entry), :line(:unkeyed_entry)])
    == [:detail, :wrapped, :detail]
  expect roles_of([:page, :line(:entry), :line(:bare_amounts)]).last() == :unknown
}

test "figures outside the table aren't entries" {
  expect roles_of([
    :line(:entry),
    :line(:titles),
    :line(:other_titles),
    :line(:entry),
    :page,
    :line(:entry),
  ]) == [:unknown, :heading, :note, :unknown, :detail]
}

test "a description's last line may be worded like a remark" {
  expect roles_of([:page, :line(:entry), :page, :centered(:remark), :line(:remark)])
    == [:detail, :note, :wrapped]
}
