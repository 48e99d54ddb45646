import ./dialects { glibc, gnu_date, go, java, posix, python, unicode }
import ./helpers {
  codes_of, exact_pattern, exact_report, forced_rewrite, inexact_pattern, inexact_report,
  pattern_and_losses, table_of, warnings_of_unchanged,
}

test "a layout translates exactly among the three notations" {
  layouts: List<List<Text>> = [
    ["%d %b %Y", "dd MMM yyyy", "02 Jan 2006"],
    ["%Y-%m-%dT%H:%M:%S.%3N%:z", "yyyy-MM-dd'T'HH:mm:ss.SSSxxx", "2006-01-02T15:04:05.000-07:00"],
    ["%A, %B %-d at %-I:%M %p", "EEEE, MMMM d 'at' h:mm a", "Monday, January 2 at 3:04 PM"],
    ["%y%j, 99%% %Z", "yyDDD, 99% z", "06002, 99% MST"],
  ]

  dialects = [gnu_date, java, go]
  layout = layouts[each(0..4)]
  from = each(0..3)
  to = each(0..3)
  expect exact_pattern(layout[from], dialects[from], dialects[to]) == layout[to]
}

test "every code of an included table translates exactly to its own dialect" {
  dialect = each(posix, glibc, python, gnu_date, unicode, java, go)
  for code in dialect.codes {
    expect parse(code.spelling, dialect) == code.pieces
    expect exact_pattern(code.spelling, dialect, dialect) is not none
    expect forced_rewrite(code.spelling, dialect, dialect)[1..] == []
  }
}

test "a formatter's own limits and its words for a zone don't count as losses" {
  expect translate_strict("%T.%f %Z", python, unicode) == "HH:mm:ss.SSSSSS z"
  expect translate_strict("uuuu XXXXX #", unicode, java) == "yyyy XXX '#'"
}

test "a pattern that its own dialect refuses isn't translated" {
  expect translate("%d %Q", posix, go) fails PatternError { at: 3, .. }
}

test "a refusal says what's wrong and where, whole or in parts" {
  (pattern, from, to, message) = each(
    ("%-m/%-d/%-y", python, python, `"%-y" at character 9 isn't in the dialect's table`),
    ("HH 'h", java, go, "the quoting at character 4 isn't finished"),
  )

  whole = (translate(pattern, from, to).warnings()) catch error { ["refused: {error}"] }
  in_parts = (translate_in_parts(pattern, from, to).warnings()) catch error { ["refused: {error}"] }
  expect whole == ["refused: {message}"] and in_parts == whole
}

test "a pattern that suits a table of the same kind comes back unchanged" {
  expect warnings_of_unchanged("%F %T", posix, glibc) == []
  expect warnings_of_unchanged("%h %e%t%T%n", glibc, python) == []
  expect warnings_of_unchanged(each("uuuu-MM-dd'T'HH:mm:ssXXXXX", "LLLLML"), java, java) == []
  expect warnings_of_unchanged("E, d MMM yyyy 'at' HH:mm", java, unicode) == []
  expect warnings_of_unchanged("yyyy'年'M'月'd'日'", java, unicode) == []
  expect warnings_of_unchanged("yyyy-MM-dd'T'HH:mm:ssZZZZZ", unicode, java) == []
  expect warnings_of_unchanged("", go, go) == []
}

test "so does one that suits a table written by hand" {
  trimmed = Code("%L", :fraction, :trimmed_places(3))
  percent = Dialect(:percent_code, python.codes + [trimmed], python.reserved)
  expect warnings_of_unchanged("%T.%L", percent, percent) == []

  letters = Dialect(:repeated_letter(each(Quoting.all)), java.codes)
  expect warnings_of_unchanged("E, LL/uuuu", java, letters) == []

  example = Dialect(:example_date, [Code("1999", :year, :zero_padded(4))] + go.codes)
  expect warnings_of_unchanged("Jan 2006", go, example) == []
}

test "a hand-written table's shorthands come back unchanged too" {
  letters = table_of("LT=%-I:%M %p|mm=%M|A=%p", :repeated_letter(:brackets))
  expect warnings_of_unchanged("LT", letters, letters) == []

  ruby = Dialect(:percent_code, posix.codes + codes_of("%v=%e-%^b-%Y"))
  expect warnings_of_unchanged("%v %R", ruby, ruby) == []
}

test "a pattern that comes back unchanged is still warned of its mix-ups" {
  expect warnings_of_unchanged("%G-%m-%d %R", posix, glibc) == [MixUp.week_year_with_month.text()]
  expect warnings_of_unchanged("100%%%n", posix, glibc) == [MixUp.no_fields.text()]
  expect warnings_of_unchanged("uuuu-mm-dd hh:mm", java, unicode)
    == [MixUp.minute_in_date.text(), no_am_pm]
}

test "all of a pattern is rewritten if the target refuses any of it" {
  expect translate_strict("%F %T.%f", python, gnu_date) == "%Y-%m-%d %H:%M:%S.%6N"
  expect translate_strict("E #d", unicode, java) == "EEE '#'d"
}

test "a pattern is rewritten for another kind of table, even one that reads it alike" {
  expect translate_strict("%F %T", posix, go) == "2006-01-02 15:04:05"

  other_kind = Dialect(each(:example_date, :repeated_letter(:brackets)), posix.codes)
  expect translate_strict("%F", posix, other_kind) == "%Y-%m-%d"
  expect translate_strict("%F", other_kind, posix) == "%Y-%m-%d"
}

test "a pattern is rewritten if the target would take it for other fields or text" {
  expect translate_strict("uu-MM", java, unicode) == "yy-MM"
  expect inexact_pattern("uu-MM", unicode, java) == "yyy-MM"
  expect translate_strict("d''''", java, unicode) == "d''"

  day_js = table_of("DD=%d|MM=%m", :repeated_letter(:brackets))
  expect translate_strict("DD/MM", day_js, java) == "dd/MM"
  expect translate_strict("MM[DD]", day_js, unicode) == "MM'DD'"
  expect translate_strict("MM'-'", java, day_js) == "MM-"

  // Go would take this text for an hour.
  only_year = table_of("2006=%Y", :example_date)
  expect translate("2006 v3", only_year, go).losses == [:dropped_text("3")]
}

test "a pattern that the source refuses is refused, even if the target accepts it" {
  error = PatternError { at: 3, fault: :unknown_code("%N") }
  expect translate("%F %N", python, gnu_date) fails PatternError {
    at: 3,
    fault: :unknown_code("%N"),
  }

  expect error.text() == `"%N" at character 4 isn't in the dialect's table`
}

test "no letter that a table lacks gets through as text" {
  dialect = each(posix, glibc, python, gnu_date, unicode, java)
  prefix = if dialect.notation is :percent_code { "%" } else { "" }
  for letter in "abcdefghijklmnopqrstuvwxyzABCDEFGHIJKLMNOPQRSTUVWXYZ".chars {
    spelling = "{prefix}{letter}"
    if dialect.codes.any(code => code.spelling == spelling) { continue }
    expect translate("- {spelling} -", dialect, java) fails PatternError { at: 2, .. }
  }
}

test "a field that the target lacks is reported" {
  expect pattern_and_losses("G yyyy", java, go)
    == [" 2006", "left out the era (short name), since the target has no code for it"]
}

test "a field that can't stand where it is is reported" {
  expect pattern_and_losses("ssSSS", java, go) == [
    "05",
    "left out the fraction of a second (3 places), since the target can't write it beside its neighbors",
  ]
}

test "dropped text is reported a run at a time" {
  expect translate("%Y, room 123 or 5", posix, go).losses
    == [:dropped_text("123"), :dropped_text("5")]
  expect pattern_and_losses("Q1", posix, go)
    == ["Q", `left out the text "1", which the target would misread`]
}

test "a dot that Go would take for a fraction's is left out, unless the pattern is in parts" {
  whole = translate("%-d.0", python, go)
  expect whole.pattern == "20" and not whole.is_exact()
  expect whole.warnings() == [`left out the text ".", which the target would misread`]

  in_parts = translate_in_parts("%-d.0", python, go)
  expect in_parts.parts == [:pattern("2"), :text(".0")]
  expect in_parts.is_exact() and in_parts.warnings() == []
}

test "a NUL, which would end a strftime pattern, is neither written nor read" {
  dialect = each(posix, glibc, python, gnu_date)
  translation = translate("dd\u{0}MM", java, dialect)
  expect translation.pattern == "%d%m" and translation.losses == [:dropped_text("\u{0}")]
  expect parse("%d\u{0}%m", dialect) fails PatternError { at: 2, .. }
}

test "the nearest field stands in for one that the target lacks" {
  expect pattern_and_losses("%e", posix, unicode) == [
    "d",
    "replaced the day of the month (space-padded to 2) with the day of the month (unpadded), since the target has no code for it",
  ]

  expect inexact_pattern("M/d/y H:mm", java, posix) == "%m/%d/%Y %H:%M"
  expect inexact_pattern("LLLL, MMMMM, EEEEE", unicode, go) == "January, Jan, Mon"
  expect inexact_pattern("%^B %P", glibc, java) == "MMMM a"
  expect inexact_pattern("QQQ", java, gnu_date) == "%q"
}

test "padding a year that was unpadded is reported" {
  expect inexact_report("MMM d, y", java, go) == [
    "Jan 2, 2006",
    "replaced the year (unpadded) with the year (zero-padded to 4), since the target has no code for it",
  ]
}

test "a fraction and an offset keep as much as they can" {
  expect inexact_pattern("ss.SSS", java, python) == "%S.%f"
  expect inexact_pattern("05.999999Z07:00", go, gnu_date) == "%S.%6N%:z"
  expect inexact_pattern("X", java, go) == "Z0700"
  expect inexact_pattern("-07 -07:00:00", go, java) == "x xxx"
}

test "another convention for the same thing may stand in, but another thing may not" {
  expect inexact_pattern("%G-W%V-%u", posix, java) == "YYYY-'W'ww-e"
  expect inexact_pattern("kk KK VV", java, posix) == "%H %I %Z"
  expect inexact_pattern("%G|%C|%s", glibc, go) == "||"
}

test "a week number changes its padding, and not how it's counted" {
  (pattern, padded) = each(("%-U", "%U"), ("%_W", "%W"))
  translation = translate(pattern, glibc, posix)
  expect translation.pattern == padded
  expect translation.losses is [:replaced_field(wanted, written, :unsupported)]
    and written == Field { ..wanted, style: :zero_padded(2) }
}

test "another style of the same field is nearer than any other field" (wanted: Style, own: Style) {
  meaning = each(Meaning.all)
  from = Dialect(:percent_code, [Code("%x", meaning, wanted)])

  // Every other field is offered in just the style that's wanted.
  others = Meaning.all.filter(other => other != meaning)
  codes = others.map(other => Code("%{other.name};", other, wanted)) + [Code("%own", meaning, own)]
  to = Dialect(:percent_code, each(codes, codes.reversed()))
  expect translate("%x, %x", from, to).pattern == "%own, %own"
}

test "a field that would merge with the next gives way to a stand-in" {
  expect inexact_pattern("%-m%-S", glibc, go) == "015"
  expect inexact_pattern("%bth", glibc, go) == "Januaryth"
  expect translate("%bth", glibc, go).losses is [:replaced_field(_, _, :neighbors)]
}

test "a month's name doesn't become a number to keep the padding before it" {
  (pattern, written) = each(("%e%^b", "dMMM"), ("%e%^B", "dMMMM"), ("%k%^b", "HMMM"))
  translation = translate(pattern, glibc, java)
  expect translation.pattern == written
  expect translation.mix_ups == [] and translation.new_mix_ups == []
  expect translation.losses is [:replaced_field(padded, bare, _), :replaced_field(upper, plain, _)]
    and (padded.style, bare.style) is (:space_padded(2), :unpadded)
    and (upper.style, plain.style) is (:upper_case_name(_), :name(_))

  in_parts = translate_in_parts("%e%^b", glibc, java)
  expect in_parts.parts == [:pattern("ppd"), :pattern("MMM")] and in_parts.losses.size == 1
}

fn count_names(pieces: [Piece]) -> Size {
  pieces.count(piece => piece is :field(found) and found.style.is_name())
}

test "no padding on either side costs a name in an included table" {
  name = each("%b", "%^b", "%^B", "%Ob", "%^a")
  pattern = each("", "%d", "%e", "%_m", "%_j", "%k%l") + name + each("", "%m", "%-m", "%e", "%OB")
  to = each(posix, unicode, java, go)
  written = parse(translate(pattern, glibc, to).pattern, to)
  expect count_names(written) == count_names(parse(pattern, glibc))
}

test "a shorthand is written where it's the only code for one of its fields" {
  target = table_of("LT=%-I:%M %p|mm=%M|A=%p", :repeated_letter(:brackets))
  expect forced_rewrite("LT", target, target) == ["LT"]
  expect pattern_and_losses("%-I:%M %p", glibc, target) == ["LT"]
  expect inexact_pattern("%-I:%M %P", glibc, target) == "LT"

  ruby = Dialect(:percent_code, posix.codes + codes_of("%v=%e-%^b-%Y"))
  expect forced_rewrite("%v %R", ruby, ruby) == ["%v %H:%M"]
  expect pattern_and_losses("%e-%^b-%Y %R", glibc, ruby) == ["%v %H:%M"]
}

test "a mix-up is reported whether or not the translation is exact" {
  exact = translate("YYYY-MM-dd", java, unicode)
  expect exact.is_exact() and exact.pattern == "YYYY-MM-dd"
  expect exact.mix_ups == [:week_year_with_month]
  expect translate("YYYY-MM-dd", java, each(posix, go)).mix_ups == [:week_year_with_month]
}

test "a year beside a field that's counted by the other kind of year draws a warning" {
  expect warnings_of_unchanged(each("yyyy-ww", "w/yy"), java, unicode)
    == [MixUp.calendar_year_with_week.text()]
  expect warnings_of_unchanged(each("YYYY 'Q'Q", "YYYY dd", "YYYY-DDD"), java, unicode)
    == [MixUp.week_year_with_day.text()]
  expect warnings_of_unchanged(each("YYYY-ww", "ww", "yyyy 'Q'Q", "YYYY-ww (yyyy)"), java, unicode)
    == []
}

test "any 12-hour clock needs an AM/PM marker, and no 24-hour clock does" {
  hour_12 = each("h", "hh", "K", "KK")
  hour_24 = each("H", "HH", "k", "kk")
  expect warnings_of_unchanged("{hour_12}:mm", java, unicode)
    == [MixUp.hour_12_without_am_pm.text()]
  expect warnings_of_unchanged("{hour_24}:mm a", java, unicode) == [MixUp.hour_24_with_am_pm.text()]
  expect warnings_of_unchanged("{hour_12}:mm a", java, unicode) == []
  expect warnings_of_unchanged("{hour_24}:mm", java, unicode) == []
  expect warnings_of_unchanged("{hour_12}:mm a ({hour_24}:mm)", java, unicode) == []
}

test "a week-based year beside %c draws its warning, even where %c is dropped" {
  expect translate("%G %c", posix, each(posix, java, go)).mix_ups == [:week_year_with_month]
  expect translate_strict("%G %c", posix, posix) fails HasWarnings { .. }
}

test "warnings are the losses and then the mix-ups" {
  expect translate("%d %b %Y", posix, java).warnings() == []
  expect translate("hh 'o1'", java, go).warnings() == [
    `left out the text "1", which the target would misread`,
    "a 12-hour clock has no AM/PM marker, so morning and evening look the same",
  ]
}

const calendar_year_with_week =
  "a calendar year is used with a week number that belongs to a week-based year, "
    + "so dates near New Year will show the wrong year"

test "the warning of a calendar year with a week number says what goes wrong" {
  translation = translate("yyyy-ww", java, unicode)
  expect translation.is_exact() and translation.pattern == "yyyy-ww"
  expect translation.mix_ups == [:calendar_year_with_week]
  expect translation.warnings() == [calendar_year_with_week]
}

const week_year_with_calendar_week =
  "a week-based year is used with a week number that belongs to the calendar "
    + "year, so dates near New Year will show the wrong year"

test "a week-based year with %U or %W draws a warning, unless there's a calendar year too" {
  pattern = each("%G-%U", "%g-%W")
  translation = translate(pattern, posix, glibc)
  expect translation.is_exact() and translation.pattern == pattern
  expect translation.mix_ups == [:week_year_with_calendar_week]
  expect translation.warnings() == [week_year_with_calendar_week]
  expect translate_strict(pattern, posix, glibc) fails HasWarnings { .. }
  expect translate_strict("%G-%V %Y-%U", posix, glibc) == "%G-%V %Y-%U"
}

test "a stand-in can put %U beside a week-based year" {
  no_iso_week = Dialect(:percent_code, posix.codes.filter(code => code.spelling != "%V"))
  translation = translate("%G-%V", posix, no_iso_week)
  expect translation.pattern == "%G-%U"
  expect translation.warnings()[1..] == ["in the new pattern, {week_year_with_calendar_week}"]
}

const no_am_pm = "a 12-hour clock has no AM/PM marker, so morning and evening look the same"

const replaced_week = "replaced the week number counted from the first Sunday (zero-padded to 2) "
  + "with the locale's week number (zero-padded to 2), since the target has no code for it"

test "a mix-up that a stand-in brings in is reported" {
  weekly = translate("%Y-%U", python, java)
  expect weekly.pattern == "yyyy-ww" and not weekly.is_exact() and weekly.mix_ups == []
  expect weekly.new_mix_ups == [:calendar_year_with_week]
  expect weekly.warnings() == [replaced_week, "in the new pattern, {calendar_year_with_week}"]

  from_monday = translate("%Y-W%W", python, unicode)
  expect from_monday.pattern == "yyyy-'W'ww"
  expect from_monday.warnings()[1..] == ["in the new pattern, {calendar_year_with_week}"]
}

test "a mix-up that a dropped field brings in is reported" {
  clock = Dialect(:repeated_letter(:brackets), [
    Code("hh", :hour_1_to_12, :zero_padded(2)),
    Code("mm", :minute, :zero_padded(2)),
  ])

  translation = translate("%I:%M %p", posix, clock)
  expect translation.pattern == "hh:mm "
  expect translation.warnings() == [
    "left out the AM/PM marker (short name), since the target has no code for it",
    "in the new pattern, {no_am_pm}",
  ]
}

test "the new pattern's mix-ups come after the old pattern's" {
  translation = translate("%Y-%U %I:%M", python, java)
  expect translation.pattern == "yyyy-ww hh:mm"
  expect translation.warnings()
    == [replaced_week, no_am_pm, "in the new pattern, {calendar_year_with_week}"]
}

test "a mix-up that both patterns have is reported once, as the old pattern's" {
  mixed = translate("%Y-W%V", posix, java)
  expect mixed.pattern == "yyyy-'W'ww" and mixed.losses.size == 1
  expect mixed.mix_ups == [:calendar_year_with_week] and mixed.new_mix_ups == []
  expect mixed.warnings()[1..] == [calendar_year_with_week]

  sound = translate("%G-W%V", posix, java)
  expect sound.pattern == "YYYY-'W'ww" and sound.losses.size == 2
  expect sound.mix_ups == [] and sound.new_mix_ups == []
}

test "a new pattern that's only text draws no mix-up" {
  translation = translate("Week %U", posix, go)
  expect translation.pattern == "Week " and translation.losses.size == 1
  expect translation.mix_ups == [] and translation.new_mix_ups == []
}

test "several mix-ups that are brought in come in the usual order" {
  no_seconds = Dialect(java.notation, java.codes.filter(code => code.spelling is not "s" | "ss"))
  expect translate("%M:%S.%f %Y-%U", python, no_seconds).new_mix_ups
    == [:calendar_year_with_week, :fraction_without_second]
}

const name_for_hour = "a month's name stands in a time, where the hour was probably meant"

const epoch_for_second =
  "the seconds since 1970 follow the minute, where the second was probably meant"

const date_for_day = "a whole date stands in a date, where the day was probably meant"

test "%h for %H draws a warning" {
  expect exact_report("%F %h:%M", glibc, java) == ["yyyy-MM-dd MMM:mm", name_for_hour]
  expect exact_report("%F %h:%m", glibc, java) == ["yyyy-MM-dd MMM:MM", name_for_hour]
  expect exact_report(each("%d/%b/%Y:%H:%M:%S", "%d/%b:%H:%M"), glibc, java)[1..] == []
}

test "%s for %S draws a warning" {
  pattern = each("%F %H:%M:%s", "%Y%m%d%H%M%s")
  expect exact_report(pattern, glibc, gnu_date) == [pattern, epoch_for_second]
  expect exact_report("%h:%M:%s", glibc, gnu_date) == ["%h:%M:%s", name_for_hour, epoch_for_second]
  expect exact_report(each("%Y%m%d-%H%M-%s", "%F %T:%s"), glibc, gnu_date)[1..] == []
}

test "%D for %d draws a warning" {
  expect exact_report("%Y-%m-%D", posix, java) == ["yyyy-MM-MM/dd/yy", date_for_day]
  expect exact_report(each("%b %D, %Y", "%D/%m/%Y"), posix, java)[1..] == [date_for_day]
  expect exact_report("yyyy-MM-MM/dd/yy", java, posix)[1..] == [date_for_day]
  expect exact_report(each("%D %T", "%F (%D)", "%D (%B)"), posix, java)[1..] == []
}

test "%c or %x with a week number draws the same warning as a calendar year" {
  pattern = each("%x W%V", "%c W%V")
  expect exact_report(pattern, posix, glibc) == [pattern, calendar_year_with_week]
  expect exact_report(each("%x W%U", "%X W%V"), posix, glibc)[1..] == []

  with_month = MixUp.week_year_with_month.text()
  expect exact_report("%x %G-W%V", posix, glibc)[1..] == [with_month]
  expect exact_report("%x %G-%U", posix, glibc)[1..] == [with_month, week_year_with_calendar_week]
}

test "an hour after it doesn't hide a minute that stands for the month" {
  in_date = MixUp.minute_in_date.text()
  expect exact_report("dd/mm ha", java, glibc) == ["%d/%M %-I%p", in_date]
  expect exact_report(each("dd/mm HH'h'", "yyyymm HH"), java, glibc)[1..] == [in_date]

  sound = each("HH:mm-dd/MM", "dd-mm:ss", "s m H d M", "d MMM yyyy, m 'past' h a")
  expect exact_report(sound, java, glibc)[1..] == []
}

test "a slip that could be meant is missed, and a sound pattern that looks like one is warned of" {
  expect exact_report("HH mm/dd", java, glibc) == ["%H %M/%d"]
  expect exact_report("%Y/%m/%d/%H/%m-%d.log", python, java) == [
    "yyyy/MM/dd/HH/MM-dd.'log'",
    "a month stands in a time, where the minute was probably meant",
  ]
}

test "a dropped field can leave the two beside it looking like a slip" {
  no_week = "left out the week number counted from the first Sunday (zero-padded to 2), "
    + "since the target has no code for it"

  expect inexact_report("%d-%U%M %H", python, go) == [
    "02-04 15",
    no_week,
    "in the new pattern, a minute stands in a date, where the month was probably meant",
  ]

  expect inexact_report("%b%U:%M", python, go)
    == ["Jan:04", no_week, "in the new pattern, {name_for_hour}"]
}

test "a century doesn't excuse %U beside a week-based year, though a two-digit year does" {
  expect exact_report("%C %G-%U", posix, glibc) == ["%C %G-%U", week_year_with_calendar_week]
  expect exact_report("%y %G-%U", posix, glibc) == ["%y %G-%U"]
}

const week_codes: List<Code> = [
  Code("GGGG", :iso_week_year, :zero_padded(4)),
  Code("gggg", :local_week_year, :zero_padded(4)),
  Code("WW", :iso_week, :zero_padded(2)),
  Code("ww", :local_week, :zero_padded(2)),
]

const week_year_with_other_week = "a week-based year is used with a week number of another kind, "
  + "so dates near New Year will show the wrong year"

test "a week number with only the other kind of week-based year draws a warning" {
  weeks = Dialect(:repeated_letter(:brackets), week_codes)
  mixed = each("GGGG-[W]ww", "gggg-[W]WW", "GGGG-WW ww")
  expect exact_report(mixed, weeks, weeks) == [mixed, week_year_with_other_week]

  sound = each("GGGG-[W]WW", "gggg-[W]ww", "GGGG-WW gggg-ww", "GGGG gggg-ww")
  expect exact_report(sound, weeks, weeks) == [sound]
}

test "a stand-in can put a week number beside the other kind of week-based year" {
  codes = week_codes.filter(code => code.spelling is "GGGG" | "ww")
  to = Dialect(:repeated_letter(:brackets), codes)
  translation = translate("%G-%V", posix, to)
  expect translation.pattern == "GGGG-ww" and not translation.is_exact()
  expect translation.warnings() == [
    "replaced the ISO week number (zero-padded to 2) with the locale's week number (zero-padded to 2), since the target has no code for it",
    "in the new pattern, {week_year_with_other_week}",
  ]

  in_parts = translate_in_parts("%G-%V", posix, to)
  expect in_parts.parts == [:pattern("GGGG-ww")] and in_parts.warnings() == translation.warnings()
  expect translate_strict("%G-%V", posix, to) fails HasWarnings { .. }
}

test "a strict translation fails on any warning" {
  expect translate_strict("%d %b %Y", posix, java) == "dd MMM yyyy"
  expect translate_strict("%e", posix, unicode) fails HasWarnings { .. }
  expect translate_strict("YYYY-MM", java, unicode) fails HasWarnings { .. }
  expect translate_strict("%Q", posix, java) fails PatternError { .. }
}

test "a strict translation's failure lists its warnings" {
  translation = translate("hh 'o1'", java, go)
  expect HasWarnings { translation }.text()
    == `left out the text "1", which the target would misread; `
      + "a 12-hour clock has no AM/PM marker, so morning and evening look the same"
}

test "a long pattern takes time in proportion to its size" {
  unit = each("%d at ", "a", " ", "'", "%d", "a%s")
  translation = translate(unit.repeat(20_000), glibc, each(java, go))
  expect translation.pattern.size >= 20_000
}

test "a long phrase joins the quotes after it in one step" {
  target = Dialect(:repeated_letter(:apostrophes), [], ["--"])
  translation = translate("a--".repeat(20_000), glibc, target)
  expect translation.is_exact() and translation.pattern.size == 60_002
}

test "the text that's reported as dropped is just what's missing" (picks: List<u8>) {
  alphabet = "0123569_.-JanuMoSTPZ ".char_list()
  text = Text.from_chars(picks.map(n => alphabet[Int(n) % alphabet.size]))
  translation = translate(text, posix, go)
  dropped = translation.losses.flat_map(loss => if loss is :dropped_text(lost) {
    lost.char_list()
  } else {
    []
  })

  expect (translation.pattern.char_list() + dropped).sorted() == text.char_list().sorted()
}

// These are the parts that mix-ups are made of, so a few of them often make one, or nearly do.
const mixable: List<Text> =
  "%Y %G %m %d %j %q %U %V %x %H %I %p %M %S %3N :".words().map(w => "{w}")

test "a translation warns once of each mix-up that its pattern would draw if it were passed in" (
  picks: List<(u8, Bool)>,
) {
  // The target is an included table, less the meanings of some of the pattern's fields.
  var pattern = "", lacking = List<Meaning>()
  for (n, is_lacking) in picks.first_items(6) {
    part = mixable[Int(n) % mixable.size]
    pattern.add(part)
    if is_lacking and parse(part, gnu_date) is [:field(found)] { lacking.push(found.meaning) }
  }

  whole = each(gnu_date, java, go)
  codes = whole.codes.filter(code => not code.pieces.any(piece => {
    piece is :field(found) and lacking.has(found.meaning)
  }))

  to = Dialect(whole.notation, codes, whole.reserved)
  translation = translate(pattern, gnu_date, to)
  mine = translate(pattern, gnu_date, gnu_date).mix_ups
  drawn = translate(translation.pattern, to, to).mix_ups
  brought_in = drawn.filter(mix_up => mix_up is not :no_fields and not mine.has(mix_up))
  expect translation.warnings()[translation.losses.size..]
    == mine.map(mix_up => "{mix_up}") + brought_in.map(mix_up => "in the new pattern, {mix_up}")
}

// With so few letters, the codes of a random table often overlap.
table Letter | spelling: Str {
  a          | "a"
  b          | "b"
  one        | "1"
  dot        | "."
  quote      | "'"
  percent    | "%"
}

data Row { first: Letter, more: List<Letter>, field: Field, not_before: Letter? }

fn by_hand(notation: Notation, rows: [Row], reserved: [(Letter, Letter)]) -> Dialect {
  var codes = List<Code>()
  for row in rows {
    prefix = if notation is :percent_code { "%" } else { "" }
    spelling = prefix
      + row.first.spelling
      + row.more.first_items(2).map(letter => "{letter.spelling}").join("")
    code = Code(spelling, row.field.meaning, row.field.style)
      .unless_before(row.not_before?.spelling else "")
    _ = Dialect(notation, codes + [code]) catch _ { continue }
    codes.push(code)
  }

  Dialect(notation, codes, reserved.map(pair => "{pair.0.spelling}{pair.1.spelling}"))
}

test "a table written by hand keeps the same promises" (
  notation: Notation,
  rows: List<Row>,
  reserved: List<(Letter, Letter)>,
  picks: List<(u8, Letter)>,
) {
  // The source has a code for each row's field.
  var codes = List<Code>(), pattern = ""
  for i, row in rows {
    codes.push(Code("%{i};", row.field.meaning, row.field.style))
  }

  for (n, letter) in picks {
    pattern.add(codes.get(Int(n) % 8)?.spelling else letter.spelling.replace("%", "%%"))
  }

  from = Dialect(:percent_code, codes)
  to = by_hand(notation, rows, reserved)
  translation = translate(pattern, from, to)
  before = parse(pattern, from)
  after = parse(translation.pattern, to)
  expect translation.is_exact() == (after == before)

  dropped_fields = translation.losses.count(loss => loss is :dropped_field(_, _))
  expect after.count(piece => piece is :field(_))
    == before.count(piece => piece is :field(_)) - dropped_fields

  if notation is :repeated_letter(_) {
    expect after.filter(piece => piece is :literal(_))
      == before.filter(piece => piece is :literal(_))
  }
}

test "a pattern is unchanged in its own table, and only exact in another if it means the same" (
  notation: Notation,
  rows: List<Row>,
  changed_rows: List<Row>,
  picks: List<(u8, Letter)>,
) {
  from = by_hand(notation, rows, [])
  words = picks.first_items(6)
    .map(((n, letter)) => "{from.codes.get(Int(n) % 8)?.spelling else letter.spelling}")
  pattern = words.join("")
  before = parse(pattern, from) catch _ { return }
  _ = warnings_of_unchanged(pattern, from, from)

  // The earlier of two rows that are spelled alike is the one that's kept.
  to = by_hand(each(notation, :repeated_letter(:java_apostrophes)), changed_rows + rows, [])
  translation = translate(pattern, from, to)
  expect translation.is_exact() == (parse(translation.pattern, to) == before)
}

// With so few parts, the shorthands of a random table often share fields, and hold one another.
table Fragment | layout: Str {
  hour         | "%H"
  minute       | "%M"
  day          | "%d"
  bare_day     | "%-d"
  colon        | ":"
  letter       | "T"
}

test "codes with text between them translate exactly into their own table" (
  notation: Notation,
  layouts: List<(Fragment, List<Fragment>)>,
) {
  var codes = List<Code>()
  for i, (first, more) in layouts {
    parts = [first] + more.first_items(4)
    codes.append(codes_of("%{i};=" + parts.map(part => "{part.layout}").join("")))
  }

  pattern = codes.map(code => "{code.spelling}").join(each(" ", "at"))
  from = Dialect(:percent_code, codes)
  to = Dialect(notation, codes)
  expect translate(pattern, from, to).losses == []
  expect forced_rewrite(pattern, from, to)[1..] == []
}

table Day | layout: Str {
  bare    | "%-d"
  zeroed  | "%d"
  spaced  | "%e"
}

table Month | layout: Str {
  number    | "%m"
  short     | "%b"
  long      | "%B"
}

// A code for a day, a month or both. These are spelled with "a" and "b", so they often collide.
type DayOrMonth = day(Day) | month(Month) | both(Day, Month)

test "a name only becomes a number if no padding of the day beside it would let it stay a name" (
  rows: [(DayOrMonth, Bool, Bool); 6],
  day: Day,
  is_day_first: Bool,
) {
  order = if is_day_first { "<>" } else { "><" }
  var codes = List<Code>()
  for i, (meaning, begins_with_a, ends_with_a) in rows {
    spelling = "{if begins_with_a { "a" } else { "b" }}{i}{if ends_with_a { "a" } else { "b" }}"
    codes.append(
      codes_of(
        "{spelling}=" + match meaning {
          :day(d) => "{d.layout}"
          :month(m) => "{m.layout}"
          :both(d, m) => order.replace("<", d.layout).replace(">", m.layout)
        }
      )
    )
  }

  to = Dialect(:repeated_letter(:brackets), codes)
  pattern = order.replace("<", day.layout).replace(">", "%b")
  wanted = parse(pattern, glibc)
  singles = codes.filter(code => code.pieces.size == 1)

  // A shorthand can only be used if its first field matches.
  has_shorthand = codes.any(code => {
    code.pieces is [first, _] and first == wanted[0] and count_names(code.pieces) == 1
  })

  translation = translate(pattern, glibc, to)
  if translation.losses.any(is_month_as_number) {
    expect not has_shorthand
    written_day = parse(translation.pattern, to).filter(is_day)
    for left in singles {
      for right in singles {
        pieces = parse(left.spelling + right.spelling, to) catch _ { continue }
        if pieces.filter(is_day) == written_day { continue }
        expect count_names(pieces) == 0 or pieces.map(is_day) != wanted.map(is_day)
      }
    }
  }

  // A number may save a day that has no other code, and parts have to keep one that has its own.
  if translate_in_parts(pattern, glibc, to).losses.any(is_month_as_number) {
    expect singles.all(code => count_names(code.pieces) == 0)
      or not singles.any(code => is_day(code.pieces[0]))
    day_alone = parse(day.layout, glibc)
    expect not has_shorthand or singles.any(code => code.pieces == day_alone)
  }
}

fn is_day(piece: Piece) -> Bool { piece is :field(found) and found.meaning is :day }

fn is_month_as_number(loss: Loss) -> Bool {
  loss is :replaced_field(_, written, _) and written.meaning is :month and written.style.is_number()
}
