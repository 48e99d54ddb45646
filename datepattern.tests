import ./dialects { glibc, gnu_date, go, java, posix, python, unicode }
import ./helpers { exact_pattern, forced_rewrite }

test "a layout translates exactly among the three notations" {
  layouts: List<List<Text>> = [
    ["%d %b %Y", "dd MMM yyyy", "02 Jan 2006"],
    ["%Y-%m-%dT%H:%M:%S.%3N%:z", "yyyy-MM-dd'T'HH:mm:ss.SSSxxx", "2006-01-02T15:04:05.000-07:00"],
    ["%A, %B %-d at %-I:%M %p", "EEEE, MMMM d 'at' h:mm a", "Monday, January 2 at 3:04 PM"],
    ["%y%j, 99%% %Z", "yyDDD, 99% z", "06002, 99% MST"],
  ]

  dialects = [gnu_date, java, go]
  layout = layouts[each(0..4)]
  from = each(0..3)
  to = each(0..3)
  expect exact_pattern(layout[from], dialects[from], dialects[to]) == layout[to]
}

test "every code of an included table translates exactly to its own dialect" {
  dialect = each(posix, glibc, python, gnu_date, unicode, java, go)
  for code in dialect.codes {
    expect parse(code.spelling, dialect) == code.pieces
    expect exact_pattern(code.spelling, dialect, dialect) is not none
    expect forced_rewrite(code.spelling, dialect, dialect)[1..] == []
  }
}

test "a formatter's own limits and its words for a zone don't count as losses" {
  expect translate_strict("%T.%f %Z", python, unicode) == "HH:mm:ss.SSSSSS z"
  expect translate_strict("uuuu XXXXX #", unicode, java) == "yyyy XXX '#'"
}

test "warnings are the losses and then the mix-ups" {
  expect translate("%d %b %Y", posix, java).warnings() == []
  expect translate("hh 'o1'", java, go).warnings() == [
    `left out the text "1", which the target would misread`,
    "a 12-hour clock has no AM/PM marker, so morning and evening look the same",
  ]
}

test "a strict translation fails on any warning" {
  expect translate_strict("%d %b %Y", posix, java) == "dd MMM yyyy"
  expect translate_strict("%e", posix, unicode) fails HasWarnings { .. }
  expect translate_strict("YYYY-MM", java, unicode) fails HasWarnings { .. }
  expect translate_strict("%Q", posix, java) fails PatternError { .. }
}

test "a strict translation's failure lists its warnings" {
  translation = translate("hh 'o1'", java, go)
  expect HasWarnings { translation }.text()
    == `left out the text "1", which the target would misread; `
      + "a 12-hour clock has no AM/PM marker, so morning and evening look the same"
}

test "a long pattern takes time in proportion to its size" {
  unit = each("%d at ", "a", " ", "'", "%d", "a%s")
  translation = translate(unit.repeat(20_000), glibc, each(java, go))
  expect translation.pattern.size >= 20_000
}

test "a long phrase joins the quotes after it in one step" {
  target = Dialect(:repeated_letter(:apostrophes), [], ["--"])
  translation = translate("a--".repeat(20_000), glibc, target)
  expect translation.is_exact() and translation.pattern.size == 60_002
}
