import ./fields { Style, field }
import ./reader { read_pattern }
import ./tables/letters { java }
import ./tables/strftime { glibc, posix }

fn in_java(pattern: Str) -> List<MixUp> { find_mix_ups(read_pattern(pattern, java)) }
fn in_glibc(pattern: Str) -> List<MixUp> { find_mix_ups(read_pattern(pattern, glibc)) }
fn in_posix(pattern: Str) -> List<MixUp> { find_mix_ups(read_pattern(pattern, posix)) }

test "a week-based year with a month is a mix-up, even beside a calendar year" {
  expect in_java(each("YYYY-MM-dd", "MMMM 'of' YY", "LLL Y")) == [:week_year_with_month]
  expect in_posix(each("%G-%m", "%g %D", "%G-W%V (%F)", "%G %x")) == [:week_year_with_month]
}

test "a locale's date layout counts as a month, and its time layout doesn't" {
  expect in_posix(each("%G %c", "%c %g", "%G %x", "%x %g")) == [:week_year_with_month]
  expect in_posix(each("%G %X", "%G %r", "%Y %c")) == []
}

test "they mix in any style, whatever surrounds them" (around: List<Piece>, a: Style, b: Style) {
  year = field(each(:iso_week_year, :local_week_year), a)
  month = field(each(:month, :local_date, :local_date_time), b)
  expect find_mix_ups([year] + around + [month]).has(:week_year_with_month)
  expect find_mix_ups(around + [month, year]).has(:week_year_with_month)
}

test "either week-based year mixes with either week of the calendar year" (a: Style, b: Style) {
  year = field(each(:iso_week_year, :local_week_year), a)
  week = field(each(:week_from_sunday, :week_from_monday), b)
  expect find_mix_ups([week, year]) == [:week_year_with_calendar_week]
  expect find_mix_ups([year, week, field(:year, a)]) == []
  expect find_mix_ups([year, field(:week_of_month, b)]) == []
}

test "one week-based year can draw two warnings" {
  expect in_posix("%G-%U %m %j")
    == [:week_year_with_month, :week_year_with_calendar_week, :day_of_year_with_month]
}

test "each other slip is named" {
  expect in_java("YYYY-DDD") == [:week_year_with_day]
  expect in_posix("%Y-W%V") == [:calendar_year_with_week]
  expect in_java("yyyy-MM-DD") == [:day_of_year_with_month]
  expect in_java(each("yyyy-mm-dd HH:mm", "mm/dd", "HH:mm dd.mm")) == [:minute_in_date]
  expect in_java(each("yyyy-MM-dd HH:MM", "MM:ss")) == [:month_in_time]
  expect in_java("HH:mm:SS") == [:fraction_without_second]
  expect in_java("hh:mm") == [:hour_12_without_am_pm]
  expect in_java("HH:mm a") == [:hour_24_with_am_pm]
  expect in_posix("dd MMM yyyy") == [:no_fields]
}

test "a minute in a date is named, even straight beside a time" {
  expect in_java(each("dd/mm HH:mm", "yyyy-mm HH:mm", "HH:mm:ss mm/dd/yyyy")) == [:minute_in_date]
}

test "a month in a time is named, even without a colon" {
  expect in_posix(each("%Y%m%d_%H%m%S", "%Y%m%d%H%m", "%F %H-%m-%S", "%Hh%m")) == [:month_in_time]
}

test "every kind of hour makes a time, and every kind of year makes a date" {
  expect in_java(each("HHMM", "kkMM", "hhMM a", "KKMM a")) == [:month_in_time]
  expect in_java(each("yyyy-mm", "YYYY-mm")) == [:minute_in_date]
  expect in_posix("%G-%M") == [:minute_in_date]
}

test "a field that could be a slip isn't named where the others explain it" {
  expect in_java(each("ss mm dd", "yyyy-MM-dd (DDD)", "SSS")) == []
}

test "ordinary patterns draw no warning" {
  expect in_java(
    each("", "yyyy-MM-dd'T'HH:mm:ss.SSSXXX", "YYYY-'W'ww-e", "h:mm a, d MMM", "yyyy-DDD")
  ) == []
  expect in_java(each("HH:mm dd.MM.yyyy", "dd mm:ss", "'YYYY'-MM", "mm", "dd/MMM/yyyy:HH:mm:ss"))
    == []
  expect in_java(each("HH'h' MM/dd", "s m H d M", "d MMM yyyy, m 'past' h a", "yyyy:MM:dd HH:mm"))
    == []
  expect in_posix(each("%G-W%V-%u", "%Y week %U", "%c", "%I:%M %p (%H:%M)")) == []
}

test "a minute or a month is named just when it's in the other's place" {
  date =
    each("yyyy-?-dd", "dd-?-yyyy", "?-dd-yyyy", "yyyy-dd-?", "dd-?", "?-dd", "yyyy-?", "?-yyyy")
  time = each("HH-?-ss", "HH-?", "hh-? a", "?-ss")
  separator = each(":", ".", "-", "")
  (in_date, in_time) = each(("MM", "mm"), ("mm", "mm"), ("MM", "MM"))

  halves: List<Text> = [date.replace("?", in_date), time.replace("?", in_time)]
  pattern = each(halves, halves.reversed()).join(" ").replace("-", separator)
  found = in_java(pattern)
  expect found.has(:minute_in_date) == (in_date == "mm")
  expect found.has(:month_in_time) == (in_time == "MM")
}

test "nothing hides a minute that's joined to a date, but an hour before it or a second after it" {
  date = each("%Y", "%y", "%G", "%d", "%e")
  joint = each("/", "-", ".", "")
  ends_in_minute = read_pattern("{date}{joint}%M ", posix)
  begins_with_minute = read_pattern(" %M{joint}{date}", posix)

  for meaning in Meaning.all {
    other = field(meaning, :unpadded)
    expect find_mix_ups([other] + ends_in_minute + [other]).has(:minute_in_date)
      == (meaning is not :second)
    expect find_mix_ups([other] + begins_with_minute + [other]).has(:minute_in_date)
      == not meaning.name.starts_with("hour")
  }
}

test "a minute is joined to any kind of year, and by no other text" {
  expect in_java("YYYY-mm HH") == [:minute_in_date]
  expect in_java("dd{each(" ", ":", "_", "--", ". ")}mm HH") == []
  expect in_posix(each("%j-%M %H", "%C-%M %H")) == []
}

test "a timestamp draws a warning if any code from its month to its second is in the wrong case" {
  halves: List<Text> = [
    each("%Y-%m-%d", "%Y%m%d", "%d.%m.%Y", "%m/%d/%y", "%a, %d %B %Y", "%b %d, %Y"),
    each("%H:%M:%S", "%H:%M", "%H:%M:%S %z"),
  ]

  sound = each(halves, halves.reversed()).join(each(" ", "T", "_"))
  expect in_glibc(sound) == []

  (meant, typed) = each(("%m", "%M"), ("%d", "%D"), ("%H", "%h"), ("%M", "%m"), ("%S", "%s"))
  if sound.contains(meant) { expect in_glibc(sound.replace(meant, typed)) != [] }
}

test "any name of a month is a slip before a colon and a minute or a month's number" {
  name = each("%b", "%B", "%^b", "%OB")
  expect in_glibc("{name}:{each("%M", "%-M", "%m", "%_m")}") == [:month_name_in_time]
  expect in_glibc(name + each("%M", " %M", "::%M", ":%b", ":%d")) == []
  expect in_glibc(each("%a:%M", "%m:%M", "%M:%b")) == []
}

test "the seconds since 1970 are only a slip straight after a minute, or its colon" {
  expect in_glibc(each("%M%s", "%-M:%s", "%R:%s")) == [:unix_seconds_after_minute]
  expect in_glibc(each("%M %s", "%M.%s", "%M::%s", "%s:%M", "%H:%s")) == []
}

test "a whole date is only a slip as %D writes it, where just the day is missing" {
  expect in_glibc(each("%y %B %D", "%m/%0d/%y of %-m, %Y", "%Y-%m-%D %x")) == [:whole_date_in_date]
  expect in_glibc("%Y-%m " + each("%m/%d/%Y", "%-m/%d/%y", "%m/%e/%y", "%m-%d-%y", "%d/%m/%y"))
    == []
  expect in_glibc("%D " + each("%Y", "%m", "%C %m", "%Y %x", "%m %c", "%D", "%Y %m %e")) == []
}

test "a slip of case is found whatever surrounds it" (before: List<Piece>, after: List<Piece>) {
  found = find_mix_ups(before + read_pattern("%Y-%m-%D %h:%M:%s", glibc) + after)
  expect found.has(:month_name_in_time) and found.has(:unix_seconds_after_minute)
  expect found.has(:whole_date_in_date) == not has(before + after, [:day])
}

test "slips of case come after the other mix-ups, and a week of another kind comes last" {
  week = field(:local_week, :unpadded)
  expect find_mix_ups([week] + read_pattern("%G %Y-%m-%D %H:%M:%s %p %h:%M", glibc)) == [
    :week_year_with_month,
    :hour_24_with_am_pm,
    :month_name_in_time,
    :unix_seconds_after_minute,
    :whole_date_in_date,
    :week_year_with_other_week,
  ]
}
