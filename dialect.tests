fn day(spelling: Spelling) -> Code { Code(spelling, :day, :unpadded) }

test "a table can't have a code twice" {
  expect Dialect(:percent_code, [day("%d"), day("%e"), day("%d")]) fails :repeated("%d")
}

test "a percent code begins with one percent sign" {
  spelling = each("d", "%", "%%", "%%d")
  expect Dialect(:percent_code, [day(spelling)]) fails TableError.wrong_notation(_)
}
