import ./datepattern { Code, Dialect, translate }
import ./dialects { glibc, gnu_date, go, java, posix, python, unicode }
import ./helpers { inexact_pattern, inexact_report, pattern_and_losses }

test "the nearest field stands in for one that the target lacks" {
  expect pattern_and_losses("%e", posix, unicode) == [
    "d",
    "replaced the day of the month (space-padded to 2) with the day of the month (unpadded), since the target has no code for it",
  ]

  expect inexact_pattern("M/d/y H:mm", java, posix) == "%m/%d/%Y %H:%M"
  expect inexact_pattern("LLLL, MMMMM, EEEEE", unicode, go) == "January, Jan, Mon"
  expect inexact_pattern("%^B %P", glibc, java) == "MMMM a"
  expect inexact_pattern("QQQ", java, gnu_date) == "%q"
}

test "padding a year that was unpadded is reported" {
  expect inexact_report("MMM d, y", java, go) == [
    "Jan 2, 2006",
    "replaced the year (unpadded) with the year (zero-padded to 4), since the target has no code for it",
  ]
}

test "a fraction and an offset keep as much as they can" {
  expect inexact_pattern("ss.SSS", java, python) == "%S.%f"
  expect inexact_pattern("05.999999Z07:00", go, gnu_date) == "%S.%6N%:z"
  expect inexact_pattern("X", java, go) == "Z0700"
  expect inexact_pattern("-07 -07:00:00", go, java) == "x xxx"
}

test "another convention for the same thing may stand in, but another thing may not" {
  expect inexact_pattern("%G-W%V-%u", posix, java) == "YYYY-'W'ww-e"
  expect inexact_pattern("kk KK VV", java, posix) == "%H %I %Z"
  expect inexact_pattern("%G|%C|%s", glibc, go) == "||"
}

test "a week number changes its padding, and not how it's counted" {
  (pattern, padded) = each(("%-U", "%U"), ("%_W", "%W"))
  translation = translate(pattern, glibc, posix)
  expect translation.pattern == padded
  expect translation.losses is [:replaced_field(wanted, written, :unsupported)]
    and written == Field { ..wanted, style: :zero_padded(2) }
}

test "another style of the same field is nearer than any other field" (wanted: Style, own: Style) {
  meaning = each(Meaning.all)
  from = Dialect(:percent_code, [Code("%x", meaning, wanted)])

  // Every other field is offered in just the style that's wanted.
  others = Meaning.all.filter(other => other != meaning)
  codes = others.map(other => Code("%{other.name};", other, wanted)) + [Code("%own", meaning, own)]
  to = Dialect(:percent_code, each(codes, codes.reversed()))
  expect translate("%x, %x", from, to).pattern == "%own, %own"
}

test "a field that would merge with the next gives way to a stand-in" {
  expect inexact_pattern("%-m%-S", glibc, go) == "015"
  expect inexact_pattern("%bth", glibc, go) == "Januaryth"
  expect translate("%bth", glibc, go).losses is [:replaced_field(_, _, :neighbors)]
}
