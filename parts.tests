import ./datepattern { Code, Dialect, PatternError, parse, translate, translate_in_parts }
import ./dialects { glibc, gnu_date, go, java, posix, python }
import ./helpers { shown, table_of }

// The parts of a translation that has to be exact, with no warning.
fn cleanly(pattern: Str, from: Dialect, to: Dialect) -> Text {
  translation = translate_in_parts(pattern, from, to)
  expect translation.is_exact() and translation.warnings() == []
  shown(translation.parts)
}

// The parts of a translation that can't be exact, and then its warnings.
fn roughly(pattern: Str, from: Dialect, to: Dialect) -> List<Text> {
  translation = translate_in_parts(pattern, from, to)
  expect not translation.is_exact()
  [shown(translation.parts)] + translation.warnings()
}

test "text that the target would misread becomes a part of its own" {
  expect cleanly("backup_v2_%Y%m%d.tar.bz2", python, go) == "<backup_v2_>[20060102]<.tar.bz2>"
  expect cleanly("%Y-%m-01", python, go) == "[2006-01]<-01>"
  expect cleanly("logs/%Y/ec2/%m-%d.log", python, go) == "[logs/2006]</ec2/>[01-02.log]"
  expect cleanly("yyyy\u{0}MM", java, posix) == "[%Y]<\u{0}>[%m]"
}

test "a pattern that loses nothing that parts would save is one part" {
  expect cleanly("Month: %B_%Y", python, go) == "[Month: January_2006]"
  expect cleanly("backup_v2_%Y%m%d", python, java) == "['backup_v'2_yyyyMMdd]"
  expect roughly("%U at %k", python, go)
    == ["[ at 15]"] + translate("%U at %k", python, go).warnings()
}

test "a cut keeps a field as it is" {
  expect cleanly("%b_%-d", python, go) == "[Jan]<_>[2]"
  expect cleanly("%b %e%H:%M", python, java) == "[MMM ppd][HH:mm]"
}

test "a fraction without its separator begins a clipped pattern" {
  expect cleanly("%H%M%S_%f.jpg", python, go) == "[150405_]1[.000000.jpg]"
  expect cleanly("%S%f7", python, go) == "[05]1[.000000]<7>"
  expect cleanly("img_%f", python, go) == "<img_>1[.000000]"
  expect cleanly("v2,%f", python, go) == "<v2>[,000000]"
  expect cleanly("%f%f%S", python, go) == "1[.000000]1[.000000][05]"
}

test "a stand-in is clipped too, if none has a code of its own" {
  from = Dialect(:percent_code, [Code("%f", :fraction, :places(12))])
  expect roughly("_%f", from, go)[0] == "<_>1[.000000000]"
  expect roughly("_%f", from, table_of("F=.%N|S=%3N"))[0] == "[_S]"
  expect cleanly("_%N", gnu_date, table_of("S=%3N|F=.%N")) == "<_>1[F]"
}

test "nothing follows a clipped fraction that may print nothing" {
  from = Dialect(:percent_code, posix.codes + [Code("%f", :fraction, :trimmed_places(3))])
  expect cleanly("%S%f.jpg", from, go) == "[05]1[.999]<.jpg>"
  expect cleanly("%S%f%z", from, go) == "[05]1[.999][-0700]"
  expect cleanly("v2 %S.%f.jpg", from, go) == "<v2 >[05.999.jpg]"

  to = Dialect(:percent_code, [Code { spelling: "%f", pieces: parse(".%fZ", from) }])
  expect roughly("%fZ", from, to)[0] == "<Z>"
}

const no_week = "left out the week number counted from the first Sunday (zero-padded to 2), "
  + "since the target has no code for it"

test "a field that the target lacks is reported as usual" {
  expect roughly("cam1_%U_%k.mp4", python, go) == [
    "<cam1__>[15]<.mp4>",
    no_week,
    "replaced the hour from 0 to 23 (space-padded to 2) with the hour from 0 to 23 (zero-padded to 2), since the target has no code for it",
  ]
}

test "a cut keeps the stand-in that a field would get alone, unless one pattern has a nearer one" {
  expect roughly("%^bth", python, go) == ["[Jan]<th>"] + translate("%^b", python, go).warnings()
  expect roughly(".%N", gnu_date, table_of("F=.%6N|S=%3N"))[0] == "[F]"
}

test "mix-ups are judged on all the parts together" {
  expect cleanly("%I:%M v2 %p", python, go) == "[03:04]< v2 >[PM]"
  expect roughly("%-m%U%-S", python, go) == [
    "[1][5]",
    no_week,
    "in the new pattern, a month stands in a time, where the minute was probably meant",
  ]
}

test "the old pattern's mix-ups are reported" {
  expect roughly("%G_v2_%m", python, go) == [
    "<_v2_>[01]",
    "left out the ISO week-based year (zero-padded to 4), since the target has no code for it",
    "a week-based year is used with a calendar month, so dates near New Year will show the wrong year",
  ]

  pattern = each("%G-%U", "%g-%W")
  weekly = translate_in_parts(pattern, posix, glibc)
  expect weekly.is_exact() and weekly.parts == [:pattern(pattern)]
  expect weekly.mix_ups == [:week_year_with_calendar_week]
  expect weekly.warnings() == translate(pattern, posix, glibc).warnings()
  expect cleanly("%G-%V %Y-%U", posix, glibc) == "[%G-%V %Y-%U]"
}

test "without a field to write, there's no pattern" {
  expect cleanly("", python, go) == ""
  expect roughly("%c", python, go)
    == ["", "left out the locale's own date and time layout, since the target has no code for it"]

  text = translate_in_parts("Q1", python, each(go, java))
  expect text.is_exact() and text.parts == [:text("Q1")]
  expect text.warnings() == ["the pattern is only text, so it may be in another dialect"]
}

test "a pattern that its own dialect refuses has no parts" {
  error = PatternError { at: 2, fault: :unknown_code("%Q") }
  expect translate_in_parts("%Y%Q", python, go) fails PatternError {
    at: 2,
    fault: :unknown_code("%Q"),
  }

  expect error.text() == `"%Q" at character 3 isn't in the dialect's table`
}
