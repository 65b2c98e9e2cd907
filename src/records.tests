import csv

test "a CSV reader gets back each field" (text: Text) {
  field = text.replace("\n", "\"").replace("\r", ",")
  var row = concat(["x,"])
  write_field(field, edit row)
  expect csv.rows(try row.utf8(), ',') == [["x", field]]
}
