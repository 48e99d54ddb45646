import ./dialects { glibc, gnu_date, go, java, posix, python, unicode }
import ./helpers {
  codes_of, exact_pattern, exact_report, forced_rewrite, inexact_pattern, inexact_report,
  pattern_and_losses, table_of, warnings_of_unchanged,
}
import ./wordings { no_am_pm }

test "a layout translates exactly among the three notations" {
  layouts: List<List<Text>> = [
    ["%d %b %Y", "dd MMM yyyy", "02 Jan 2006"],
    ["%Y-%m-%dT%H:%M:%S.%3N%:z", "yyyy-MM-dd'T'HH:mm:ss.SSSxxx", "2006-01-02T15:04:05.000-07:00"],
    ["%A, %B %-d at %-I:%M %p", "EEEE, MMMM d 'at' h:mm a", "Monday, January 2 at 3:04 PM"],
    ["%y%j, 99%% %Z", "yyDDD, 99% z", "06002, 99% MST"],
  ]

  dialects = [gnu_date, java, go]
  layout = layouts[each(0..4)]
  from = each(0..3)
  to = each(0..3)
  expect exact_pattern(layout[from], dialects[from], dialects[to]) == layout[to]
}

test "every code of an included table translates exactly to its own dialect" {
  dialect = each(posix, glibc, python, gnu_date, unicode, java, go)
  for code in dialect.codes {
    expect parse(code.spelling, dialect) == code.pieces
    expect exact_pattern(code.spelling, dialect, dialect) is not none
    expect forced_rewrite(code.spelling, dialect, dialect)[1..] == []
  }
}

test "a formatter's own limits and its words for a zone don't count as losses" {
  expect translate_strict("%T.%f %Z", python, unicode) == "HH:mm:ss.SSSSSS z"
  expect translate_strict("uuuu XXXXX #", unicode, java) == "yyyy XXX '#'"
}

test "a pattern that its own dialect refuses isn't translated" {
  expect translate("%d %Q", posix, go) fails PatternError { at: 3, .. }
}

test "a refusal says what's wrong and where, whole or in parts" {
  (pattern, from, to, message) = each(
    ("%-m/%-d/%-y", python, python, `"%-y" at character 9 isn't in the dialect's table`),
    ("HH 'h", java, go, "the quoting at character 4 isn't finished"),
  )

  whole = (translate(pattern, from, to).warnings()) catch error { ["refused: {error}"] }
  in_parts = (translate_in_parts(pattern, from, to).warnings()) catch error { ["refused: {error}"] }
  expect whole == ["refused: {message}"] and in_parts == whole
}

test "a pattern that suits a table of the same kind comes back unchanged" {
  expect warnings_of_unchanged("%F %T", posix, glibc) == []
  expect warnings_of_unchanged("%h %e%t%T%n", glibc, python) == []
  expect warnings_of_unchanged(each("uuuu-MM-dd'T'HH:mm:ssXXXXX", "LLLLML"), java, java) == []
  expect warnings_of_unchanged("E, d MMM yyyy 'at' HH:mm", java, unicode) == []
  expect warnings_of_unchanged("yyyy'年'M'月'd'日'", java, unicode) == []
  expect warnings_of_unchanged("yyyy-MM-dd'T'HH:mm:ssZZZZZ", unicode, java) == []
  expect warnings_of_unchanged("", go, go) == []
}

test "so does one that suits a table written by hand" {
  trimmed = Code("%L", :fraction, :trimmed_places(3))
  percent = Dialect(:percent_code, python.codes + [trimmed], python.reserved)
  expect warnings_of_unchanged("%T.%L", percent, percent) == []

  letters = Dialect(:repeated_letter(each(Quoting.all)), java.codes)
  expect warnings_of_unchanged("E, LL/uuuu", java, letters) == []

  example = Dialect(:example_date, [Code("1999", :year, :zero_padded(4))] + go.codes)
  expect warnings_of_unchanged("Jan 2006", go, example) == []
}

test "a hand-written table's shorthands come back unchanged too" {
  letters = table_of("LT=%-I:%M %p|mm=%M|A=%p", :repeated_letter(:brackets))
  expect warnings_of_unchanged("LT", letters, letters) == []

  ruby = Dialect(:percent_code, posix.codes + codes_of("%v=%e-%^b-%Y"))
  expect warnings_of_unchanged("%v %R", ruby, ruby) == []
}

test "a pattern that comes back unchanged is still warned of its mix-ups" {
  expect warnings_of_unchanged("%G-%m-%d %R", posix, glibc) == [MixUp.week_year_with_month.text()]
  expect warnings_of_unchanged("100%%%n", posix, glibc) == [MixUp.no_fields.text()]
  expect warnings_of_unchanged("uuuu-mm-dd hh:mm", java, unicode)
    == [MixUp.minute_in_date.text(), no_am_pm]
}

test "all of a pattern is rewritten if the target refuses any of it" {
  expect translate_strict("%F %T.%f", python, gnu_date) == "%Y-%m-%d %H:%M:%S.%6N"
  expect translate_strict("E #d", unicode, java) == "EEE '#'d"
}

test "a pattern is rewritten for another kind of table, even one that reads it alike" {
  expect translate_strict("%F %T", posix, go) == "2006-01-02 15:04:05"

  other_kind = Dialect(each(:example_date, :repeated_letter(:brackets)), posix.codes)
  expect translate_strict("%F", posix, other_kind) == "%Y-%m-%d"
  expect translate_strict("%F", other_kind, posix) == "%Y-%m-%d"
}

test "a pattern is rewritten if the target would take it for other fields or text" {
  expect translate_strict("uu-MM", java, unicode) == "yy-MM"
  expect inexact_pattern("uu-MM", unicode, java) == "yyy-MM"
  expect translate_strict("d''''", java, unicode) == "d''"

  day_js = table_of("DD=%d|MM=%m", :repeated_letter(:brackets))
  expect translate_strict("DD/MM", day_js, java) == "dd/MM"
  expect translate_strict("MM[DD]", day_js, unicode) == "MM'DD'"
  expect translate_strict("MM'-'", java, day_js) == "MM-"

  // Go would take this text for an hour.
  only_year = table_of("2006=%Y", :example_date)
  expect translate("2006 v3", only_year, go).losses == [:dropped_text("3")]
}

test "a pattern that the source refuses is refused, even if the target accepts it" {
  error = PatternError { at: 3, fault: :unknown_code("%N") }
  expect translate("%F %N", python, gnu_date) fails PatternError {
    at: 3,
    fault: :unknown_code("%N"),
  }

  expect error.text() == `"%N" at character 4 isn't in the dialect's table`
}

test "no letter that a table lacks gets through as text" {
  dialect = each(posix, glibc, python, gnu_date, unicode, java)
  prefix = if dialect.notation is :percent_code { "%" } else { "" }
  for letter in "abcdefghijklmnopqrstuvwxyzABCDEFGHIJKLMNOPQRSTUVWXYZ".chars {
    spelling = "{prefix}{letter}"
    if dialect.codes.any(code => code.spelling == spelling) { continue }
    expect translate("- {spelling} -", dialect, java) fails PatternError { at: 2, .. }
  }
}

test "a field that the target lacks is reported" {
  expect pattern_and_losses("G yyyy", java, go)
    == [" 2006", "left out the era (short name), since the target has no code for it"]
}

test "a field that can't stand where it is is reported" {
  expect pattern_and_losses("ssSSS", java, go) == [
    "05",
    "left out the fraction of a second (3 places), since the target can't write it beside its neighbors",
  ]
}

test "dropped text is reported a run at a time" {
  expect translate("%Y, room 123 or 5", posix, go).losses
    == [:dropped_text("123"), :dropped_text("5")]
  expect pattern_and_losses("Q1", posix, go)
    == ["Q", `left out the text "1", which the target would misread`]
}

test "a dot that Go would take for a fraction's is left out, unless the pattern is in parts" {
  whole = translate("%-d.0", python, go)
  expect whole.pattern == "20" and not whole.is_exact()
  expect whole.warnings() == [`left out the text ".", which the target would misread`]

  in_parts = translate_in_parts("%-d.0", python, go)
  expect in_parts.parts == [:pattern("2"), :text(".0")]
  expect in_parts.is_exact() and in_parts.warnings() == []
}

test "a NUL, which would end a strftime pattern, is neither written nor read" {
  dialect = each(posix, glibc, python, gnu_date)
  translation = translate("dd\u{0}MM", java, dialect)
  expect translation.pattern == "%d%m" and translation.losses == [:dropped_text("\u{0}")]
  expect parse("%d\u{0}%m", dialect) fails PatternError { at: 2, .. }
}

test "the nearest field stands in for one that the target lacks" {
  expect pattern_and_losses("%e", posix, unicode) == [
    "d",
    "replaced the day of the month (space-padded to 2) with the day of the month (unpadded), since the target has no code for it",
  ]

  expect inexact_pattern("M/d/y H:mm", java, posix) == "%m/%d/%Y %H:%M"
  expect inexact_pattern("LLLL, MMMMM, EEEEE", unicode, go) == "January, Jan, Mon"
  expect inexact_pattern("%^B %P", glibc, java) == "MMMM a"
  expect inexact_pattern("QQQ", java, gnu_date) == "%q"
}

test "padding a year that was unpadded is reported" {
  expect inexact_report("MMM d, y", java, go) == [
    "Jan 2, 2006",
    "replaced the year (unpadded) with the year (zero-padded to 4), since the target has no code for it",
  ]
}

test "a fraction and an offset keep as much as they can" {
  expect inexact_pattern("ss.SSS", java, python) == "%S.%f"
  expect inexact_pattern("05.999999Z07:00", go, gnu_date) == "%S.%6N%:z"
  expect inexact_pattern("X", java, go) == "Z0700"
  expect inexact_pattern("-07 -07:00:00", go, java) == "x xxx"
}

test "another convention for the same thing may stand in, but another thing may not" {
  expect inexact_pattern("%G-W%V-%u", posix, java) == "YYYY-'W'ww-e"
  expect inexact_pattern("kk KK VV", java, posix) == "%H %I %Z"
  expect inexact_pattern("%G|%C|%s", glibc, go) == "||"
}

test "a week number changes its padding, and not how it's counted" {
  (pattern, padded) = each(("%-U", "%U"), ("%_W", "%W"))
  translation = translate(pattern, glibc, posix)
  expect translation.pattern == padded
  expect translation.losses is [:replaced_field(wanted, written, :unsupported)]
    and written == Field { ..wanted, style: :zero_padded(2) }
}

test "another style of the same field is nearer than any other field" (wanted: Style, own: Style) {
  meaning = each(Meaning.all)
  from = Dialect(:percent_code, [Code("%x", meaning, wanted)])

  // Every other field is offered in just the style that's wanted.
  others = Meaning.all.filter(other => other != meaning)
  codes = others.map(other => Code("%{other.name};", other, wanted)) + [Code("%own", meaning, own)]
  to = Dialect(:percent_code, each(codes, codes.reversed()))
  expect translate("%x, %x", from, to).pattern == "%own, %own"
}

test "a field that would merge with the next gives way to a stand-in" {
  expect inexact_pattern("%-m%-S", glibc, go) == "015"
  expect inexact_pattern("%bth", glibc, go) == "Januaryth"
  expect translate("%bth", glibc, go).losses is [:replaced_field(_, _, :neighbors)]
}

test "a shorthand is written where it's the only code for one of its fields" {
  target = table_of("LT=%-I:%M %p|mm=%M|A=%p", :repeated_letter(:brackets))
  expect forced_rewrite("LT", target, target) == ["LT"]
  expect pattern_and_losses("%-I:%M %p", glibc, target) == ["LT"]
  expect inexact_pattern("%-I:%M %P", glibc, target) == "LT"

  ruby = Dialect(:percent_code, posix.codes + codes_of("%v=%e-%^b-%Y"))
  expect forced_rewrite("%v %R", ruby, ruby) == ["%v %H:%M"]
  expect pattern_and_losses("%e-%^b-%Y %R", glibc, ruby) == ["%v %H:%M"]
}

test "warnings are the losses and then the mix-ups" {
  expect translate("%d %b %Y", posix, java).warnings() == []
  expect translate("hh 'o1'", java, go).warnings() == [
    `left out the text "1", which the target would misread`,
    "a 12-hour clock has no AM/PM marker, so morning and evening look the same",
  ]
}

test "a strict translation fails on any warning" {
  expect translate_strict("%d %b %Y", posix, java) == "dd MMM yyyy"
  expect translate_strict("%e", posix, unicode) fails HasWarnings { .. }
  expect translate_strict("YYYY-MM", java, unicode) fails HasWarnings { .. }
  expect translate_strict("%Q", posix, java) fails PatternError { .. }
}

test "a strict translation's failure lists its warnings" {
  translation = translate("hh 'o1'", java, go)
  expect HasWarnings { translation }.text()
    == `left out the text "1", which the target would misread; `
      + "a 12-hour clock has no AM/PM marker, so morning and evening look the same"
}

test "a long pattern takes time in proportion to its size" {
  unit = each("%d at ", "a", " ", "'", "%d", "a%s")
  translation = translate(unit.repeat(20_000), glibc, each(java, go))
  expect translation.pattern.size >= 20_000
}

test "a long phrase joins the quotes after it in one step" {
  target = Dialect(:repeated_letter(:apostrophes), [], ["--"])
  translation = translate("a--".repeat(20_000), glibc, target)
  expect translation.is_exact() and translation.pattern.size == 60_002
}

test "the text that's reported as dropped is just what's missing" (picks: List<u8>) {
  alphabet = "0123569_.-JanuMoSTPZ ".char_list()
  text = Text.from_chars(picks.map(n => alphabet[Int(n) % alphabet.size]))
  translation = translate(text, posix, go)
  dropped = translation.losses.flat_map(loss => if loss is :dropped_text(lost) {
    lost.char_list()
  } else {
    []
  })

  expect (translation.pattern.char_list() + dropped).sorted() == text.char_list().sorted()
}

// With so few letters, the codes of a random table often overlap.
table Letter | spelling: Str {
  a          | "a"
  b          | "b"
  one        | "1"
  dot        | "."
  quote      | "'"
  percent    | "%"
}

data Row { first: Letter, more: List<Letter>, field: Field, not_before: Letter? }

fn by_hand(notation: Notation, rows: [Row], reserved: [(Letter, Letter)]) -> Dialect {
  var codes = List<Code>()
  for row in rows {
    prefix = if notation is :percent_code { "%" } else { "" }
    spelling = prefix
      + row.first.spelling
      + row.more.first_items(2).map(letter => "{letter.spelling}").join("")
    code = Code(spelling, row.field.meaning, row.field.style)
      .unless_before(row.not_before?.spelling else "")
    _ = Dialect(notation, codes + [code]) catch _ { continue }
    codes.push(code)
  }

  Dialect(notation, codes, reserved.map(pair => "{pair.0.spelling}{pair.1.spelling}"))
}

test "a table written by hand keeps the same promises" (
  notation: Notation,
  rows: List<Row>,
  reserved: List<(Letter, Letter)>,
  picks: List<(u8, Letter)>,
) {
  // The source has a code for each row's field.
  var codes = List<Code>(), pattern = ""
  for i, row in rows {
    codes.push(Code("%{i};", row.field.meaning, row.field.style))
  }

  for (n, letter) in picks {
    pattern.add(codes.get(Int(n) % 8)?.spelling else letter.spelling.replace("%", "%%"))
  }

  from = Dialect(:percent_code, codes)
  to = by_hand(notation, rows, reserved)
  translation = translate(pattern, from, to)
  before = parse(pattern, from)
  after = parse(translation.pattern, to)
  expect translation.is_exact() == (after == before)

  dropped_fields = translation.losses.count(loss => loss is :dropped_field(_, _))
  expect after.count(piece => piece is :field(_))
    == before.count(piece => piece is :field(_)) - dropped_fields

  if notation is :repeated_letter(_) {
    expect after.filter(piece => piece is :literal(_))
      == before.filter(piece => piece is :literal(_))
  }
}

test "a pattern is unchanged in its own table, and only exact in another if it means the same" (
  notation: Notation,
  rows: List<Row>,
  changed_rows: List<Row>,
  picks: List<(u8, Letter)>,
) {
  from = by_hand(notation, rows, [])
  words = picks.first_items(6)
    .map(((n, letter)) => "{from.codes.get(Int(n) % 8)?.spelling else letter.spelling}")
  pattern = words.join("")
  before = parse(pattern, from) catch _ { return }
  _ = warnings_of_unchanged(pattern, from, from)

  // The earlier of two rows that are spelled alike is the one that's kept.
  to = by_hand(each(notation, :repeated_letter(:java_apostrophes)), changed_rows + rows, [])
  translation = translate(pattern, from, to)
  expect translation.is_exact() == (parse(translation.pattern, to) == before)
}

// With so few parts, the shorthands of a random table often share fields, and hold one another.
table Fragment | layout: Str {
  hour         | "%H"
  minute       | "%M"
  day          | "%d"
  bare_day     | "%-d"
  colon        | ":"
  letter       | "T"
}

test "codes with text between them translate exactly into their own table" (
  notation: Notation,
  layouts: List<(Fragment, List<Fragment>)>,
) {
  var codes = List<Code>()
  for i, (first, more) in layouts {
    parts = [first] + more.first_items(4)
    codes.append(codes_of("%{i};=" + parts.map(part => "{part.layout}").join("")))
  }

  pattern = codes.map(code => "{code.spelling}").join(each(" ", "at"))
  from = Dialect(:percent_code, codes)
  to = Dialect(notation, codes)
  expect translate(pattern, from, to).losses == []
  expect forced_rewrite(pattern, from, to)[1..] == []
}
