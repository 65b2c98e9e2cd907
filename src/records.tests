import csv

test "a CSV reader gets back each field" (text: Text) {
  field = text.replace("\n", "\"").replace("\r", ",")
  var row = concat(["x,"])
  write_field(field, edit row)
  expect csv.rows(try row.utf8(), ',') == [["x", field]]
}

test "a record is read back as it was written" (texts: List<Text>) {
  record = texts.map(text => copy text.replace("\n", "\"").replace("\r", ",").bytes)
  var text = List<u8>()
  write_record(record, edit text)
  expect read_record(text) == record
}

test "a record's fields are found as they were written" (first: Text, rest: List<Text>) {
  record = ([first] + rest).map(text => copy text.replace("\n", "\"").replace("\r", ",").bytes)
  var text = List<u8>(), fields = List<[u8]>()
  write_record(record, edit text)
  split_record(text, edit fields)
  expect fields.size == record.size
  for column, field in record {
    var written = List<u8>()
    write_field(field, edit written)
    expect fields[column] == written
  }
}
