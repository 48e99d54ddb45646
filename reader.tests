import ./dialect { Code }
import ./fields { field, literals }
import ./tables/example_date { go }
import ./tables/letters { java, unicode }
import ./tables/strftime { glibc, gnu_date, posix, python }

fn unknown(at: Size, code: Str) -> PatternError { PatternError { at, fault: :unknown_code(code) } }

fn refusal(pattern: Str, dialect: Dialect) -> PatternError? {
  _ = read_pattern(pattern, dialect) catch e { return e }
  none
}

test "percent codes are fields, and all else is text" {
  expect read_pattern("%d de %b", posix)
    == [field(:day, :zero_padded(2))] + literals(" de ") + [field(:month, :name(:short))]

  expect read_pattern("100%%d%n", posix) == literals("100%d\n")
  expect read_pattern("", posix) == []
}

test "a flag changes the padding" {
  expect read_pattern("%-d%_m%0e", glibc)
    == [field(:day, :unpadded), field(:month, :space_padded(2)), field(:day, :zero_padded(2))]

  expect read_pattern("%3N%f", gnu_date) fails PatternError { at: 3, .. }
  expect read_pattern("%f", python) == read_pattern("%6N", gnu_date)
}

test "Python's table leaves out the codes that ignore a datetime's zone" {
  expect read_pattern(each("%s", "%^Z"), python) fails PatternError { at: 0, .. }
}

test "a shorthand is read as what it stands for" {
  expect read_pattern("%F %T", posix) == read_pattern("%Y-%m-%d %H:%M:%S", posix)
}

test "an unknown percent code is refused, with its place in characters" {
  expect refusal("é %-d.", posix) == unknown(2, "%-d")
  expect refusal("%Ey", glibc) == unknown(0, "%Ey")
  expect refusal("%d%", glibc) == unknown(2, "%")
  expect unknown(2, "%Q").text() == `"%Q" at character 3 isn't in the dialect's table`
}

test "a whole run of a letter is one code" {
  dialect = each(java, unicode)
  expect read_pattern("dd MMM yyyy", dialect) == read_pattern("%d %b %Y", posix)
  expect read_pattern("yyyyMMdd", dialect) == read_pattern("%Y%m%d", posix)
  expect refusal("MM dddd", dialect) == unknown(3, "dddd")
  expect refusal("ddTHH", dialect) == unknown(2, "T")
}

test "apostrophes quote text" {
  dialect = each(java, unicode)
  expect read_pattern("'o''clock' '' '''d'''", dialect) == literals("o'clock ' 'd'")
  expect refusal("d 'at''", dialect) == PatternError { at: 2, fault: :unclosed_quote }
  expect refusal("d 'at", dialect)?.text() == "the quoting at character 3 isn't finished"
}

test "Java and Unicode differ over a run of apostrophes" {
  expect read_pattern("''''", java) == literals("'")
  expect read_pattern("''''", unicode) == literals("''")
}

test "Java's optional sections are refused" {
  expect refusal("HH[:mm]", java) == unknown(2, "[")
  expect read_pattern("'['", java) == read_pattern("[", unicode)
}

test "brackets and backslashes quote text" {
  day = Code("D", :day, :unpadded)
  bracketed = Dialect(:repeated_letter(:brackets), [day])
  expect read_pattern("[D'[]]D", bracketed) == literals("D'[]") + day.pieces
  expect refusal(each("[D", "[]"), bracketed) == PatternError { at: 0, fault: :unclosed_quote }

  escaped = Dialect(:repeated_letter(:backslash), [day])
  expect read_pattern(`\DD\\`, escaped) == literals("D") + day.pieces + literals(`\`)
  expect refusal(`D\`, escaped) == PatternError { at: 1, fault: :unclosed_quote }
}

test "Java's padded number can't come straight before another number" {
  expect read_pattern("ppd HH", java) == read_pattern("%e %H", posix)
  expect refusal("ppdHH", java) == unknown(0, "pp")
}

test "an example date is read by its longest codes" {
  expect read_pattern("Mon Jan _2 15:04:05 MST 2006", go)
    == read_pattern("%a %b %e %T %Z %Y", posix)
  expect read_pattern("2006-01-02T15:04:05.000Z07:00", go)
    == read_pattern("yyyy-MM-dd'T'HH:mm:ss.SSSXXX", java)
}

test "what follows decides whether Go sees a code" {
  expect read_pattern("Janet's Month", go) == literals("Janet's Month")
  expect read_pattern("_2006", go) == read_pattern("_%Y", posix)
  expect read_pattern("02.01", go) == read_pattern("%d.%m", posix)
  expect refusal("05.0000000000", go) == unknown(2, ".0000000000")
}

test "a reserved spelling is refused even if it begins with a code" {
  month = Code("Jan", :month, :name(:short))
  dialect = Dialect(:example_date, [month], ["J", "Jan", "January"])
  expect refusal("in January", dialect) == unknown(3, "January")
  expect refusal("Jul", dialect) == unknown(0, "J")
  expect read_pattern("Janu", dialect) == month.pieces + literals("u")
}
