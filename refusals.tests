import ./datepattern { PatternError, translate, translate_in_parts }
import ./dialects { glibc, gnu_date, go, java, posix, python, unicode }

test "a pattern that its own dialect refuses isn't translated" {
  expect translate("%d %Q", posix, go) fails PatternError { at: 3, .. }
}

test "a refusal says what's wrong and where, whole or in parts" {
  (pattern, from, to, message) = each(
    ("%-m/%-d/%-y", python, python, `"%-y" at character 9 isn't in the dialect's table`),
    ("HH 'h", java, go, "the quoting at character 4 isn't finished"),
  )

  whole = (translate(pattern, from, to).warnings()) catch error { ["refused: {error}"] }
  in_parts = (translate_in_parts(pattern, from, to).warnings()) catch error { ["refused: {error}"] }
  expect whole == ["refused: {message}"] and in_parts == whole
}

test "a pattern that the source refuses is refused, even if the target accepts it" {
  error = PatternError { at: 3, fault: :unknown_code("%N") }
  expect translate("%F %N", python, gnu_date) fails PatternError {
    at: 3,
    fault: :unknown_code("%N"),
  }

  expect error.text() == `"%N" at character 4 isn't in the dialect's table`
}

test "no letter that a table lacks gets through as text" {
  dialect = each(posix, glibc, python, gnu_date, unicode, java)
  prefix = if dialect.notation is :percent_code { "%" } else { "" }
  for letter in "abcdefghijklmnopqrstuvwxyzABCDEFGHIJKLMNOPQRSTUVWXYZ".chars {
    spelling = "{prefix}{letter}"
    if dialect.codes.any(code => code.spelling == spelling) { continue }
    expect translate("- {spelling} -", dialect, java) fails PatternError { at: 2, .. }
  }
}
