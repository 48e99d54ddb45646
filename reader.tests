import ./fields { field, literals }
import ./tables/strftime { glibc, gnu_date, posix, python }

fn unknown(at: Size, code: Str) -> PatternError { :unknown_code(UnknownCode { at, code }) }

fn refusal(pattern: Str, dialect: Dialect) -> PatternError? {
  _ = read_pattern(pattern, dialect) catch e { return e }
  none
}

test "percent codes are fields, and all else is text" {
  expect read_pattern("%d de %b", posix)
    == [field(:day, :zero_padded(2))] + literals(" de ") + [field(:month, :name(:short))]

  expect read_pattern("100%%d%n", posix) == literals("100%d\n")
  expect read_pattern("", posix) == []
}

test "a flag changes the padding" {
  expect read_pattern("%-d%_m%0e", glibc)
    == [field(:day, :unpadded), field(:month, :space_padded(2)), field(:day, :zero_padded(2))]

  expect read_pattern("%3N%f", gnu_date) fails PatternError.unknown_code(_)
  expect read_pattern("%f", python) == read_pattern("%6N", gnu_date)
}

test "a shorthand is read as what it stands for" {
  expect read_pattern("%F %T", posix) == read_pattern("%Y-%m-%d %H:%M:%S", posix)
}

test "an unknown percent code is refused, with its place in characters" {
  expect refusal("é %-d.", posix) == unknown(2, "%-d")
  expect refusal("%Ey", glibc) == unknown(0, "%Ey")
  expect refusal("%d%", glibc) == unknown(2, "%")
  expect unknown(2, "%Q").text() == `"%Q" at character 3 isn't a code in this dialect's table`
}
