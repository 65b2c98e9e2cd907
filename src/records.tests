import csv

test "a CSV reader gets back each field" (text: Text) {
  field = text.replace("\n", "\"").replace("\r", ",")
  var row = concat(["x,"])
  write_field(field, edit row)
  expect csv.rows(try row.utf8(), ',') == [["x", field]]
}

test "a record is read back as it was written" (texts: List<Text>) {
  record = texts.map(text => copy text.replace("\n", "\"").replace("\r", ",").bytes)
  var text = List<u8>()
  write_record(record, edit text)
  expect read_record(text) == record
}
