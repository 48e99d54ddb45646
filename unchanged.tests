// When a pattern comes back as it was written, and when it's rewritten.

import ./datepattern { Code, Dialect, MixUp, Quoting, translate, translate_strict }
import ./dialects { glibc, gnu_date, go, java, posix, python, unicode }
import ./helpers { codes_of, inexact_pattern, table_of, warnings_of_unchanged }
import ./wordings { no_am_pm }

test "a pattern that suits a table of the same kind comes back unchanged" {
  expect warnings_of_unchanged("%F %T", posix, glibc) == []
  expect warnings_of_unchanged("%h %e%t%T%n", glibc, python) == []
  expect warnings_of_unchanged(each("uuuu-MM-dd'T'HH:mm:ssXXXXX", "LLLLML"), java, java) == []
  expect warnings_of_unchanged("E, d MMM yyyy 'at' HH:mm", java, unicode) == []
  expect warnings_of_unchanged("yyyy'年'M'月'd'日'", java, unicode) == []
  expect warnings_of_unchanged("yyyy-MM-dd'T'HH:mm:ssZZZZZ", unicode, java) == []
  expect warnings_of_unchanged("", go, go) == []
}

test "so does one that suits a table written by hand" {
  trimmed = Code("%L", :fraction, :trimmed_places(3))
  percent = Dialect(:percent_code, python.codes + [trimmed], python.reserved)
  expect warnings_of_unchanged("%T.%L", percent, percent) == []

  letters = Dialect(:repeated_letter(each(Quoting.all)), java.codes)
  expect warnings_of_unchanged("E, LL/uuuu", java, letters) == []

  example = Dialect(:example_date, [Code("1999", :year, :zero_padded(4))] + go.codes)
  expect warnings_of_unchanged("Jan 2006", go, example) == []
}

test "a hand-written table's shorthands come back unchanged too" {
  letters = table_of("LT=%-I:%M %p|mm=%M|A=%p", :repeated_letter(:brackets))
  expect warnings_of_unchanged("LT", letters, letters) == []

  ruby = Dialect(:percent_code, posix.codes + codes_of("%v=%e-%^b-%Y"))
  expect warnings_of_unchanged("%v %R", ruby, ruby) == []
}

test "a pattern that comes back unchanged is still warned of its mix-ups" {
  expect warnings_of_unchanged("%G-%m-%d %R", posix, glibc) == [MixUp.week_year_with_month.text()]
  expect warnings_of_unchanged("100%%%n", posix, glibc) == [MixUp.no_fields.text()]
  expect warnings_of_unchanged("uuuu-mm-dd hh:mm", java, unicode)
    == [MixUp.minute_in_date.text(), no_am_pm]
}

test "all of a pattern is rewritten if the target refuses any of it" {
  expect translate_strict("%F %T.%f", python, gnu_date) == "%Y-%m-%d %H:%M:%S.%6N"
  expect translate_strict("E #d", unicode, java) == "EEE '#'d"
}

test "a pattern is rewritten for another kind of table, even one that reads it alike" {
  expect translate_strict("%F %T", posix, go) == "2006-01-02 15:04:05"

  other_kind = Dialect(each(:example_date, :repeated_letter(:brackets)), posix.codes)
  expect translate_strict("%F", posix, other_kind) == "%Y-%m-%d"
  expect translate_strict("%F", other_kind, posix) == "%Y-%m-%d"
}

test "a pattern is rewritten if the target would take it for other fields or text" {
  expect translate_strict("uu-MM", java, unicode) == "yy-MM"
  expect inexact_pattern("uu-MM", unicode, java) == "yyy-MM"
  expect translate_strict("d''''", java, unicode) == "d''"

  day_js = table_of("DD=%d|MM=%m", :repeated_letter(:brackets))
  expect translate_strict("DD/MM", day_js, java) == "dd/MM"
  expect translate_strict("MM[DD]", day_js, unicode) == "MM'DD'"
  expect translate_strict("MM'-'", java, day_js) == "MM-"

  // Go would take this text for an hour.
  only_year = table_of("2006=%Y", :example_date)
  expect translate("2006 v3", only_year, go).losses == [:dropped_text("3")]
}
