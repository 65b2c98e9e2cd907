import ./forms { grand_total, wide_entry, wide_titles }
import ./outputs { recovered }
import ./plain_roles

test "an account's code isn't taken for a date" {
  found =
    recovered("{wide_titles}01-10-4100  Turbine maintenance\n{wide_entry}{grand_total("1.00")}")
  expect found.records
    == ["1,3,01-10-4100 Turbine maintenance,01/03/94,V-1,Oil and bearings for the intake,1.00"]
}

test "a line without amounts is an entry only if its four digits could be a year" (number: u16) {
  form = each("01-10-#", "#-10-01", "1.3.#", "10/#")
  for (digits, role) in [
    (1900 + Int(number) % 200, "detail"),
    ((2100 + Int(number) % 9800) % 10_000, "section"),
  ] {
    line = "{form.replace("#", digits.zero_pad(4)).pad_end(15)}Turbine maintenance"
    text = "{wide_titles}{line}\n{wide_entry}"
    expect (line, outputs.roles(outputs.open(text))[1]) == (line, role)
    expect plain_roles.roles(text, '.') == ["heading", role, "detail"]
  }
}

test "an entry's date needn't be the first word on its line" {
  (titles, keys, fields) = each(
    ("REF  DATE      ", "V-1  02/03/94  ", "V-1,02/03/94"),
    ("JRNL  DATE     ", "GJ    2/3/94   ", "GJ,2/3/94"),
    ("DATE      REF  ", "2 MAR 94  V-1  ", "2 MAR 94,V-1"),
  )

  found = recovered("""
    {titles}ITEM                   AMOUNT
    {keys}Guide vane bearings
                   for unit two             5.00
    {keys}Void

                   Total                    5.00
    """)

  expect found.records
    == ["1,2,,{fields},Guide vane bearings for unit two,5.00", "1,4,,{fields},Void,"]
}
