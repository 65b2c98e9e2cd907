import ./columns { UnknownTitle }
import ./outputs { layout_of }

test "a name picks every column with that title, in capitals or not" {
  layout = layout_of(["REF  ITEM       REF   AMOUNT\nA1   Turbines   B2     12.00\n"])
  expect layout.named_columns(["ref", "Ref"]) == [true, false, true, false]
  expect layout.named_columns(["ITEM", "ITE"]) fails UnknownTitle { .. }
}
