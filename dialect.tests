fn day(spelling: Spelling) -> Code { Code(spelling, :day, :unpadded) }

test "a table can't have a code twice" {
  expect Dialect(:percent_code, [day("%d"), day("%e"), day("%d")]) fails :repeated("%d")
}

test "a percent code begins with one percent sign" {
  spelling = each("d", "%", "%%", "%%d")
  expect Dialect(:percent_code, [day(spelling)]) fails TableError.wrong_notation(_)
}

test "a letter code can't have its dialect's quote in it" {
  expect Dialect(:repeated_letter(:apostrophes), [day("d'")]) fails :wrong_notation("d'")
  expect Dialect(:repeated_letter(:brackets), [day("d'")]).codes.size == 1
}

test "a table's errors name the code" {
  expect TableError.repeated("%d").text() == `the table has "%d" twice`
  expect TableError.wrong_notation("d").text() == `"d" can't be a code in the table's notation`
}
