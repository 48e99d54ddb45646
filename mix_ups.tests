import ./datepattern {
  Code, Dialect, HasWarnings, parse, translate, translate_in_parts, translate_strict,
}
import ./dialects { glibc, gnu_date, go, java, posix, python, unicode }
import ./fields { Style, field }
import ./helpers { exact_report, inexact_report, warnings_of_unchanged }
import ./reader { read_pattern }
import ./wordings {
  calendar_year_with_week, date_for_day, epoch_for_second, name_for_hour, no_am_pm, no_week,
  replaced_week, week_year_with_calendar_week, week_year_with_other_week,
}

// ---- Which patterns have each mix-up

fn in_java(pattern: Str) -> List<MixUp> { find_mix_ups(read_pattern(pattern, java)) }
fn in_glibc(pattern: Str) -> List<MixUp> { find_mix_ups(read_pattern(pattern, glibc)) }
fn in_posix(pattern: Str) -> List<MixUp> { find_mix_ups(read_pattern(pattern, posix)) }

test "a week-based year with a month is a mix-up, even beside a calendar year" {
  expect in_java(each("YYYY-MM-dd", "MMMM 'of' YY", "LLL Y")) == [:week_year_with_month]
  expect in_posix(each("%G-%m", "%g %D", "%G-W%V (%F)", "%G %x")) == [:week_year_with_month]
}

test "a locale's date layout counts as a month, and its time layout doesn't" {
  expect in_posix(each("%G %c", "%c %g", "%G %x", "%x %g")) == [:week_year_with_month]
  expect in_posix(each("%G %X", "%G %r", "%Y %c")) == []
}

test "they mix in any style, whatever surrounds them" (around: List<Piece>, a: Style, b: Style) {
  year = field(each(:iso_week_year, :local_week_year), a)
  month = field(each(:month, :local_date, :local_date_time), b)
  expect find_mix_ups([year] + around + [month]).has(:week_year_with_month)
  expect find_mix_ups(around + [month, year]).has(:week_year_with_month)
}

test "either week-based year mixes with either week of the calendar year" (a: Style, b: Style) {
  year = field(each(:iso_week_year, :local_week_year), a)
  week = field(each(:week_from_sunday, :week_from_monday), b)
  expect find_mix_ups([week, year]) == [:week_year_with_calendar_week]
  expect find_mix_ups([year, week, field(:year, a)]) == []
  expect find_mix_ups([year, field(:week_of_month, b)]) == []
}

test "one week-based year can draw two warnings" {
  expect in_posix("%G-%U %m %j")
    == [:week_year_with_month, :week_year_with_calendar_week, :day_of_year_with_month]
}

test "each other slip is named" {
  expect in_java("YYYY-DDD") == [:week_year_with_day]
  expect in_posix("%Y-W%V") == [:calendar_year_with_week]
  expect in_java("yyyy-MM-DD") == [:day_of_year_with_month]
  expect in_java(each("yyyy-mm-dd HH:mm", "mm/dd", "HH:mm dd.mm")) == [:minute_in_date]
  expect in_java(each("yyyy-MM-dd HH:MM", "MM:ss")) == [:month_in_time]
  expect in_java("HH:mm:SS") == [:fraction_without_second]
  expect in_java("hh:mm") == [:hour_12_without_am_pm]
  expect in_java("HH:mm a") == [:hour_24_with_am_pm]
  expect in_posix("dd MMM yyyy") == [:no_fields]
}

test "a minute in a date is named, even straight beside a time" {
  expect in_java(each("dd/mm HH:mm", "yyyy-mm HH:mm", "HH:mm:ss mm/dd/yyyy")) == [:minute_in_date]
}

test "a month in a time is named, even without a colon" {
  expect in_posix(each("%Y%m%d_%H%m%S", "%Y%m%d%H%m", "%F %H-%m-%S", "%Hh%m")) == [:month_in_time]
}

test "every kind of hour makes a time, and every kind of year makes a date" {
  expect in_java(each("HHMM", "kkMM", "hhMM a", "KKMM a")) == [:month_in_time]
  expect in_java(each("yyyy-mm", "YYYY-mm")) == [:minute_in_date]
  expect in_posix("%G-%M") == [:minute_in_date]
}

test "a field that could be a slip isn't named where the others explain it" {
  expect in_java(each("ss mm dd", "yyyy-MM-dd (DDD)", "SSS")) == []
}

test "ordinary patterns draw no warning" {
  expect in_java(
    each("", "yyyy-MM-dd'T'HH:mm:ss.SSSXXX", "YYYY-'W'ww-e", "h:mm a, d MMM", "yyyy-DDD")
  ) == []
  expect in_java(each("HH:mm dd.MM.yyyy", "dd mm:ss", "'YYYY'-MM", "mm", "dd/MMM/yyyy:HH:mm:ss"))
    == []
  expect in_java(each("HH'h' MM/dd", "s m H d M", "d MMM yyyy, m 'past' h a", "yyyy:MM:dd HH:mm"))
    == []
  expect in_posix(each("%G-W%V-%u", "%Y week %U", "%c", "%I:%M %p (%H:%M)")) == []
}

test "a minute or a month is named just when it's in the other's place" {
  date =
    each("yyyy-?-dd", "dd-?-yyyy", "?-dd-yyyy", "yyyy-dd-?", "dd-?", "?-dd", "yyyy-?", "?-yyyy")
  time = each("HH-?-ss", "HH-?", "hh-? a", "?-ss")
  separator = each(":", ".", "-", "")
  (in_date, in_time) = each(("MM", "mm"), ("mm", "mm"), ("MM", "MM"))

  halves: List<Text> = [date.replace("?", in_date), time.replace("?", in_time)]
  pattern = each(halves, halves.reversed()).join(" ").replace("-", separator)
  found = in_java(pattern)
  expect found.has(:minute_in_date) == (in_date == "mm")
  expect found.has(:month_in_time) == (in_time == "MM")
}

test "nothing hides a minute that's joined to a date, but an hour before it or a second after it" {
  date = each("%Y", "%y", "%G", "%d", "%e")
  joint = each("/", "-", ".", "")
  ends_in_minute = read_pattern("{date}{joint}%M ", posix)
  begins_with_minute = read_pattern(" %M{joint}{date}", posix)

  for meaning in Meaning.all {
    other = field(meaning, :unpadded)
    expect find_mix_ups([other] + ends_in_minute + [other]).has(:minute_in_date)
      == (meaning is not :second)
    expect find_mix_ups([other] + begins_with_minute + [other]).has(:minute_in_date)
      == not meaning.name.starts_with("hour")
  }
}

test "a minute is joined to any kind of year, and by no other text" {
  expect in_java("YYYY-mm HH") == [:minute_in_date]
  expect in_java("dd{each(" ", ":", "_", "--", ". ")}mm HH") == []
  expect in_posix(each("%j-%M %H", "%C-%M %H")) == []
}

test "a timestamp draws a warning if any code from its month to its second is in the wrong case" {
  halves: List<Text> = [
    each("%Y-%m-%d", "%Y%m%d", "%d.%m.%Y", "%m/%d/%y", "%a, %d %B %Y", "%b %d, %Y"),
    each("%H:%M:%S", "%H:%M", "%H:%M:%S %z"),
  ]

  sound = each(halves, halves.reversed()).join(each(" ", "T", "_"))
  expect in_glibc(sound) == []

  (meant, typed) = each(("%m", "%M"), ("%d", "%D"), ("%H", "%h"), ("%M", "%m"), ("%S", "%s"))
  if sound.contains(meant) { expect in_glibc(sound.replace(meant, typed)) != [] }
}

test "any name of a month is a slip before a colon and a minute or a month's number" {
  name = each("%b", "%B", "%^b", "%OB")
  expect in_glibc("{name}:{each("%M", "%-M", "%m", "%_m")}") == [:month_name_in_time]
  expect in_glibc(name + each("%M", " %M", "::%M", ":%b", ":%d")) == []
  expect in_glibc(each("%a:%M", "%m:%M", "%M:%b")) == []
}

test "the seconds since 1970 are only a slip straight after a minute, or its colon" {
  expect in_glibc(each("%M%s", "%-M:%s", "%R:%s")) == [:unix_seconds_after_minute]
  expect in_glibc(each("%M %s", "%M.%s", "%M::%s", "%s:%M", "%H:%s")) == []
}

test "a whole date is only a slip as %D writes it, where just the day is missing" {
  expect in_glibc(each("%y %B %D", "%m/%0d/%y of %-m, %Y", "%Y-%m-%D %x")) == [:whole_date_in_date]
  expect in_glibc("%Y-%m " + each("%m/%d/%Y", "%-m/%d/%y", "%m/%e/%y", "%m-%d-%y", "%d/%m/%y"))
    == []
  expect in_glibc("%D " + each("%Y", "%m", "%C %m", "%Y %x", "%m %c", "%D", "%Y %m %e")) == []
}

test "a slip of case is found whatever surrounds it" (before: List<Piece>, after: List<Piece>) {
  found = find_mix_ups(before + read_pattern("%Y-%m-%D %h:%M:%s", glibc) + after)
  expect found.has(:month_name_in_time) and found.has(:unix_seconds_after_minute)
  expect found.has(:whole_date_in_date) == not has(before + after, [:day])
}

test "slips of case come after the other mix-ups, and a week of another kind comes last" {
  week = field(:local_week, :unpadded)
  expect find_mix_ups([week] + read_pattern("%G %Y-%m-%D %H:%M:%s %p %h:%M", glibc)) == [
    :week_year_with_month,
    :hour_24_with_am_pm,
    :month_name_in_time,
    :unix_seconds_after_minute,
    :whole_date_in_date,
    :week_year_with_other_week,
  ]
}

// ---- How a translation reports those of the old pattern

test "a mix-up is reported whether or not the translation is exact" {
  exact = translate("YYYY-MM-dd", java, unicode)
  expect exact.is_exact() and exact.pattern == "YYYY-MM-dd"
  expect exact.mix_ups == [:week_year_with_month]
  expect translate("YYYY-MM-dd", java, each(posix, go)).mix_ups == [:week_year_with_month]
}

test "a year beside a field that's counted by the other kind of year draws a warning" {
  expect warnings_of_unchanged(each("yyyy-ww", "w/yy"), java, unicode)
    == [MixUp.calendar_year_with_week.text()]
  expect warnings_of_unchanged(each("YYYY 'Q'Q", "YYYY dd", "YYYY-DDD"), java, unicode)
    == [MixUp.week_year_with_day.text()]
  expect warnings_of_unchanged(each("YYYY-ww", "ww", "yyyy 'Q'Q", "YYYY-ww (yyyy)"), java, unicode)
    == []
}

test "any 12-hour clock needs an AM/PM marker, and no 24-hour clock does" {
  hour_12 = each("h", "hh", "K", "KK")
  hour_24 = each("H", "HH", "k", "kk")
  expect warnings_of_unchanged("{hour_12}:mm", java, unicode)
    == [MixUp.hour_12_without_am_pm.text()]
  expect warnings_of_unchanged("{hour_24}:mm a", java, unicode) == [MixUp.hour_24_with_am_pm.text()]
  expect warnings_of_unchanged("{hour_12}:mm a", java, unicode) == []
  expect warnings_of_unchanged("{hour_24}:mm", java, unicode) == []
  expect warnings_of_unchanged("{hour_12}:mm a ({hour_24}:mm)", java, unicode) == []
}

test "a week-based year beside %c draws its warning, even where %c is dropped" {
  expect translate("%G %c", posix, each(posix, java, go)).mix_ups == [:week_year_with_month]
  expect translate_strict("%G %c", posix, posix) fails HasWarnings { .. }
}

test "the warning of a calendar year with a week number says what goes wrong" {
  translation = translate("yyyy-ww", java, unicode)
  expect translation.is_exact() and translation.pattern == "yyyy-ww"
  expect translation.mix_ups == [:calendar_year_with_week]
  expect translation.warnings() == [calendar_year_with_week]
}

test "a week-based year with %U or %W draws a warning, unless there's a calendar year too" {
  pattern = each("%G-%U", "%g-%W")
  translation = translate(pattern, posix, glibc)
  expect translation.is_exact() and translation.pattern == pattern
  expect translation.mix_ups == [:week_year_with_calendar_week]
  expect translation.warnings() == [week_year_with_calendar_week]
  expect translate_strict(pattern, posix, glibc) fails HasWarnings { .. }
  expect translate_strict("%G-%V %Y-%U", posix, glibc) == "%G-%V %Y-%U"
}

test "a century doesn't excuse %U beside a week-based year, though a two-digit year does" {
  expect exact_report("%C %G-%U", posix, glibc) == ["%C %G-%U", week_year_with_calendar_week]
  expect exact_report("%y %G-%U", posix, glibc) == ["%y %G-%U"]
}

test "%c or %x with a week number draws the same warning as a calendar year" {
  pattern = each("%x W%V", "%c W%V")
  expect exact_report(pattern, posix, glibc) == [pattern, calendar_year_with_week]
  expect exact_report(each("%x W%U", "%X W%V"), posix, glibc)[1..] == []

  with_month = MixUp.week_year_with_month.text()
  expect exact_report("%x %G-W%V", posix, glibc)[1..] == [with_month]
  expect exact_report("%x %G-%U", posix, glibc)[1..] == [with_month, week_year_with_calendar_week]
}

const week_codes: List<Code> = [
  Code("GGGG", :iso_week_year, :zero_padded(4)),
  Code("gggg", :local_week_year, :zero_padded(4)),
  Code("WW", :iso_week, :zero_padded(2)),
  Code("ww", :local_week, :zero_padded(2)),
]

test "a week number with only the other kind of week-based year draws a warning" {
  weeks = Dialect(:repeated_letter(:brackets), week_codes)
  mixed = each("GGGG-[W]ww", "gggg-[W]WW", "GGGG-WW ww")
  expect exact_report(mixed, weeks, weeks) == [mixed, week_year_with_other_week]

  sound = each("GGGG-[W]WW", "gggg-[W]ww", "GGGG-WW gggg-ww", "GGGG gggg-ww")
  expect exact_report(sound, weeks, weeks) == [sound]
}

test "%h for %H draws a warning" {
  expect exact_report("%F %h:%M", glibc, java) == ["yyyy-MM-dd MMM:mm", name_for_hour]
  expect exact_report("%F %h:%m", glibc, java) == ["yyyy-MM-dd MMM:MM", name_for_hour]
  expect exact_report(each("%d/%b/%Y:%H:%M:%S", "%d/%b:%H:%M"), glibc, java)[1..] == []
}

test "%s for %S draws a warning" {
  pattern = each("%F %H:%M:%s", "%Y%m%d%H%M%s")
  expect exact_report(pattern, glibc, gnu_date) == [pattern, epoch_for_second]
  expect exact_report("%h:%M:%s", glibc, gnu_date) == ["%h:%M:%s", name_for_hour, epoch_for_second]
  expect exact_report(each("%Y%m%d-%H%M-%s", "%F %T:%s"), glibc, gnu_date)[1..] == []
}

test "%D for %d draws a warning" {
  expect exact_report("%Y-%m-%D", posix, java) == ["yyyy-MM-MM/dd/yy", date_for_day]
  expect exact_report(each("%b %D, %Y", "%D/%m/%Y"), posix, java)[1..] == [date_for_day]
  expect exact_report("yyyy-MM-MM/dd/yy", java, posix)[1..] == [date_for_day]
  expect exact_report(each("%D %T", "%F (%D)", "%D (%B)"), posix, java)[1..] == []
}

test "an hour after it doesn't hide a minute that stands for the month" {
  in_date = MixUp.minute_in_date.text()
  expect exact_report("dd/mm ha", java, glibc) == ["%d/%M %-I%p", in_date]
  expect exact_report(each("dd/mm HH'h'", "yyyymm HH"), java, glibc)[1..] == [in_date]

  sound = each("HH:mm-dd/MM", "dd-mm:ss", "s m H d M", "d MMM yyyy, m 'past' h a")
  expect exact_report(sound, java, glibc)[1..] == []
}

test "a slip that could be meant is missed, and a sound pattern that looks like one is warned of" {
  expect exact_report("HH mm/dd", java, glibc) == ["%H %M/%d"]
  expect exact_report("%Y/%m/%d/%H/%m-%d.log", python, java) == [
    "yyyy/MM/dd/HH/MM-dd.'log'",
    "a month stands in a time, where the minute was probably meant",
  ]
}

// ---- Those that a translation brings in

test "a mix-up that a stand-in brings in is reported" {
  weekly = translate("%Y-%U", python, java)
  expect weekly.pattern == "yyyy-ww" and not weekly.is_exact() and weekly.mix_ups == []
  expect weekly.new_mix_ups == [:calendar_year_with_week]
  expect weekly.warnings() == [replaced_week, "in the new pattern, {calendar_year_with_week}"]

  from_monday = translate("%Y-W%W", python, unicode)
  expect from_monday.pattern == "yyyy-'W'ww"
  expect from_monday.warnings()[1..] == ["in the new pattern, {calendar_year_with_week}"]
}

test "a stand-in can put %U beside a week-based year" {
  no_iso_week = Dialect(:percent_code, posix.codes.filter(code => code.spelling != "%V"))
  translation = translate("%G-%V", posix, no_iso_week)
  expect translation.pattern == "%G-%U"
  expect translation.warnings()[1..] == ["in the new pattern, {week_year_with_calendar_week}"]
}

test "a stand-in can put a week number beside the other kind of week-based year" {
  codes = week_codes.filter(code => code.spelling is "GGGG" | "ww")
  to = Dialect(:repeated_letter(:brackets), codes)
  translation = translate("%G-%V", posix, to)
  expect translation.pattern == "GGGG-ww" and not translation.is_exact()
  expect translation.warnings() == [
    "replaced the ISO week number (zero-padded to 2) with the locale's week number (zero-padded to 2), since the target has no code for it",
    "in the new pattern, {week_year_with_other_week}",
  ]

  in_parts = translate_in_parts("%G-%V", posix, to)
  expect in_parts.parts == [:pattern("GGGG-ww")] and in_parts.warnings() == translation.warnings()
  expect translate_strict("%G-%V", posix, to) fails HasWarnings { .. }
}

test "a mix-up that a dropped field brings in is reported" {
  clock = Dialect(:repeated_letter(:brackets), [
    Code("hh", :hour_1_to_12, :zero_padded(2)),
    Code("mm", :minute, :zero_padded(2)),
  ])

  translation = translate("%I:%M %p", posix, clock)
  expect translation.pattern == "hh:mm "
  expect translation.warnings() == [
    "left out the AM/PM marker (short name), since the target has no code for it",
    "in the new pattern, {no_am_pm}",
  ]
}

test "a dropped field can leave the two beside it looking like a slip" {
  expect inexact_report("%d-%U%M %H", python, go) == [
    "02-04 15",
    no_week,
    "in the new pattern, a minute stands in a date, where the month was probably meant",
  ]

  expect inexact_report("%b%U:%M", python, go)
    == ["Jan:04", no_week, "in the new pattern, {name_for_hour}"]
}

test "the new pattern's mix-ups come after the old pattern's" {
  translation = translate("%Y-%U %I:%M", python, java)
  expect translation.pattern == "yyyy-ww hh:mm"
  expect translation.warnings()
    == [replaced_week, no_am_pm, "in the new pattern, {calendar_year_with_week}"]
}

test "a mix-up that both patterns have is reported once, as the old pattern's" {
  mixed = translate("%Y-W%V", posix, java)
  expect mixed.pattern == "yyyy-'W'ww" and mixed.losses.size == 1
  expect mixed.mix_ups == [:calendar_year_with_week] and mixed.new_mix_ups == []
  expect mixed.warnings()[1..] == [calendar_year_with_week]

  sound = translate("%G-W%V", posix, java)
  expect sound.pattern == "YYYY-'W'ww" and sound.losses.size == 2
  expect sound.mix_ups == [] and sound.new_mix_ups == []
}

test "a new pattern that's only text draws no mix-up" {
  translation = translate("Week %U", posix, go)
  expect translation.pattern == "Week " and translation.losses.size == 1
  expect translation.mix_ups == [] and translation.new_mix_ups == []
}

test "several mix-ups that are brought in come in the usual order" {
  no_seconds = Dialect(java.notation, java.codes.filter(code => code.spelling is not "s" | "ss"))
  expect translate("%M:%S.%f %Y-%U", python, no_seconds).new_mix_ups
    == [:calendar_year_with_week, :fraction_without_second]
}

// These are the parts that mix-ups are made of, so a few of them often make one, or nearly do.
const mixable: List<Text> =
  "%Y %G %m %d %j %q %U %V %x %H %I %p %M %S %3N :".words().map(w => "{w}")

test "a translation warns once of each mix-up that its pattern would draw if it were passed in" (
  picks: List<(u8, Bool)>,
) {
  // The target is an included table, less the meanings of some of the pattern's fields.
  var pattern = "", lacking = List<Meaning>()
  for (n, is_lacking) in picks.first_items(6) {
    part = mixable[Int(n) % mixable.size]
    pattern.add(part)
    if is_lacking and parse(part, gnu_date) is [:field(found)] { lacking.push(found.meaning) }
  }

  whole = each(gnu_date, java, go)
  codes = whole.codes.filter(code => not code.pieces.any(piece => {
    piece is :field(found) and lacking.has(found.meaning)
  }))

  to = Dialect(whole.notation, codes, whole.reserved)
  translation = translate(pattern, gnu_date, to)
  mine = translate(pattern, gnu_date, gnu_date).mix_ups
  drawn = translate(translation.pattern, to, to).mix_ups
  brought_in = drawn.filter(mix_up => mix_up is not :no_fields and not mine.has(mix_up))
  expect translation.warnings()[translation.losses.size..]
    == mine.map(mix_up => "{mix_up}") + brought_in.map(mix_up => "in the new pattern, {mix_up}")
}
