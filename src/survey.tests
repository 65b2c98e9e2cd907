import ./outputs { layout_of }

test "a report without titles over amounts is refused" {
  expect layout_of([each("", "Dear Sir,\n", "Oil      12.00\nGas      13.00\n")]) fails NoTable {}
}
