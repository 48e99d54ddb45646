import ./datepattern {
  Code, Dialect, Notation, PatternError, Piece, parse, translate, translate_in_parts,
}
import ./dialects { glibc, gnu_date, go, java, posix, python, unicode }
import ./helpers { shown, table_of }
import ./fields { literals }
import ./wordings { no_week }
import ./writer { write_pattern }

// The parts of a translation that has to be exact, with no warning.
fn exact_parts(pattern: Str, from: Dialect, to: Dialect) -> Text {
  translation = translate_in_parts(pattern, from, to)
  expect translation.is_exact() and translation.warnings() == []
  shown(translation.parts)
}

// The parts of a translation that can't be exact, and then its warnings.
fn inexact_parts(pattern: Str, from: Dialect, to: Dialect) -> List<Text> {
  translation = translate_in_parts(pattern, from, to)
  expect not translation.is_exact()
  [shown(translation.parts)] + translation.warnings()
}

test "text that the target would misread becomes a part of its own" {
  expect exact_parts("backup_v2_%Y%m%d.tar.bz2", python, go) == "<backup_v2_>[20060102]<.tar.bz2>"
  expect exact_parts("%Y-%m-01", python, go) == "[2006-01]<-01>"
  expect exact_parts("logs/%Y/ec2/%m-%d.log", python, go) == "[logs/2006]</ec2/>[01-02.log]"
  expect exact_parts("yyyy\u{0}MM", java, posix) == "[%Y]<\u{0}>[%m]"
}

test "a pattern that loses nothing that parts would save is one part" {
  expect exact_parts("Month: %B_%Y", python, go) == "[Month: January_2006]"
  expect exact_parts("backup_v2_%Y%m%d", python, java) == "['backup_v'2_yyyyMMdd]"
  expect inexact_parts("%U at %k", python, go)
    == ["[ at 15]"] + translate("%U at %k", python, go).warnings()
}

test "a pattern that comes back unchanged is the only part" {
  expect exact_parts("%F %T", posix, glibc) == "[%F %T]"
  expect exact_parts("LLLLML", java, java) == "[LLLLML]"

  mixed = translate_in_parts("%G-%m-%d %R", posix, glibc)
  expect mixed.is_exact() and mixed.parts == [:pattern("%G-%m-%d %R")]
  expect mixed.mix_ups == [:week_year_with_month] and mixed.new_mix_ups == []
}

test "one that has no field is still text" {
  text = translate_in_parts("100%%%n", posix, glibc)
  expect text.is_exact() and text.parts == [:text("100%\n")]
  expect text.warnings() == ["the pattern is only text, so it may be in another dialect"]
  expect exact_parts("", java, java) == ""
}

test "parts are rewritten if the target would refuse the pattern, or misread it" {
  expect exact_parts("%F %T.%f", python, gnu_date) == "[%Y-%m-%d %H:%M:%S.%6N]"
  expect exact_parts("uu-MM", java, unicode) == "[yy-MM]"
  expect exact_parts("2006 v3", table_of("2006=%Y", :example_date), go) == "[2006]< v3>"
}

test "a pattern isn't cut just to trade one lost field for another" {
  to = table_of("a=%H%d|.a=%d-%H")
  expect translate("%H%d-%H%H%d", posix, to).pattern == "a-a"
  expect inexact_parts("%H%d-%H%H%d", posix, to)[0] == "[a-a]"
}

test "a cut keeps a field as it is" {
  expect exact_parts("%b_%-d", python, go) == "[Jan]<_>[2]"
  expect exact_parts("%b %e%H:%M", python, java) == "[MMM ppd][HH:mm]"
}

test "a fraction without its separator begins a clipped pattern" {
  expect exact_parts("%H%M%S_%f.jpg", python, go) == "[150405_]1[.000000.jpg]"
  expect exact_parts("%S%f7", python, go) == "[05]1[.000000]<7>"
  expect exact_parts("img_%f", python, go) == "<img_>1[.000000]"
  expect exact_parts("v2,%f", python, go) == "<v2>[,000000]"
  expect exact_parts("%f%f%S", python, go) == "1[.000000]1[.000000][05]"
}

test "a stand-in is clipped too, if none has a code of its own" {
  from = Dialect(:percent_code, [Code("%f", :fraction, :places(12))])
  expect inexact_parts("_%f", from, go)[0] == "<_>1[.000000000]"
  expect inexact_parts("_%f", from, table_of("F=.%N|S=%3N"))[0] == "[_S]"
  expect exact_parts("_%N", gnu_date, table_of("S=%3N|F=.%N")) == "<_>1[F]"
}

test "nothing follows a clipped fraction that may print nothing" {
  from = Dialect(:percent_code, posix.codes + [Code("%f", :fraction, :trimmed_places(3))])
  expect exact_parts("%S%f.jpg", from, go) == "[05]1[.999]<.jpg>"
  expect exact_parts("%S%f%z", from, go) == "[05]1[.999][-0700]"
  expect exact_parts("v2 %S.%f.jpg", from, go) == "<v2 >[05.999.jpg]"

  to = Dialect(:percent_code, [Code { spelling: "%f", pieces: parse(".%fZ", from) }])
  expect inexact_parts("%fZ", from, to)[0] == "<Z>"

  trimmed = Code("%L", :fraction, :trimmed_places(3))
  with_trimmed = Dialect(:percent_code, python.codes + [trimmed], python.reserved)
  expect exact_parts("%S_%L.jpg", with_trimmed, go) == "[05_]1[.999]<.jpg>"
}

test "a field that the target lacks is reported as usual" {
  expect inexact_parts("cam1_%U_%k.mp4", python, go) == [
    "<cam1__>[15]<.mp4>",
    no_week,
    "replaced the hour from 0 to 23 (space-padded to 2) with the hour from 0 to 23 (zero-padded to 2), since the target has no code for it",
  ]
}

test "a cut keeps the stand-in that a field would get alone, unless one pattern has a nearer one" {
  expect inexact_parts("%^bth", python, go)
    == ["[Jan]<th>"] + translate("%^b", python, go).warnings()
  expect inexact_parts(".%N", gnu_date, table_of("F=.%6N|S=%3N"))[0] == "[F]"
}

test "mix-ups are judged on all the parts together" {
  expect exact_parts("%I:%M v2 %p", python, go) == "[03:04]< v2 >[PM]"
  expect inexact_parts("%-m%U%-S", python, go) == [
    "[1][5]",
    no_week,
    "in the new pattern, a month stands in a time, where the minute was probably meant",
  ]
}

test "the old pattern's mix-ups are reported" {
  expect inexact_parts("%G_v2_%m", python, go) == [
    "<_v2_>[01]",
    "left out the ISO week-based year (zero-padded to 4), since the target has no code for it",
    "a week-based year is used with a calendar month, so dates near New Year will show the wrong year",
  ]

  pattern = each("%G-%U", "%g-%W")
  weekly = translate_in_parts(pattern, posix, glibc)
  expect weekly.is_exact() and weekly.parts == [:pattern(pattern)]
  expect weekly.mix_ups == [:week_year_with_calendar_week]
  expect weekly.warnings() == translate(pattern, posix, glibc).warnings()
  expect exact_parts("%G-%V %Y-%U", posix, glibc) == "[%G-%V %Y-%U]"
}

test "without a field to write, there's no pattern" {
  expect exact_parts("", python, go) == ""
  expect inexact_parts("%c", python, go)
    == ["", "left out the locale's own date and time layout, since the target has no code for it"]

  text = translate_in_parts("Q1", python, each(go, java))
  expect text.is_exact() and text.parts == [:text("Q1")]
  expect text.warnings() == ["the pattern is only text, so it may be in another dialect"]
}

test "a pattern that its own dialect refuses has no parts" {
  error = PatternError { at: 2, fault: :unknown_code("%Q") }
  expect translate_in_parts("%Y%Q", python, go) fails PatternError {
    at: 2,
    fault: :unknown_code("%Q"),
  }

  expect error.text() == `"%Q" at character 3 isn't in the dialect's table`
}

test "a long pattern takes time in proportion to its size" {
  (unit, count) = each(("%d1", 10_001), ("a1", 1), ("%d at ", 2), ("%f", 5_001), ("a%U", 1))
  expect translate_in_parts("1" + unit.repeat(5_000), python, go).parts.size == count
}

fn read_back(part: Part, dialect: Dialect) -> List<Piece> {
  match part {
    :text(text) => literals(text)
    :pattern(pattern) => parse(pattern, dialect)
    :clipped(pattern, count) => {
      pieces = parse(pattern, dialect)
      expect count > 0 and pieces.find_where(piece => piece is :field(_)) == count
      pieces[count..]
    }
  }
}

// Checks what holds for any two tables.
fn expect_promises(pattern: Str, from: Dialect, to: Dialect) {
  translation = translate_in_parts(pattern, from, to)
  for at, part in translation.parts {
    if part is :text(text) {
      expect text != "" and translation.parts.get(at + 1) is not some(:text(_))
    } else {
      expect read_back(part, to).any(piece => piece is :field(_))
    }
  }

  before = parse(pattern, from)
  after = translation.parts.flat_map(part => read_back(part, to))
  expect translation.is_exact() == (after == before)
  expect after.filter(piece => piece is :literal(_)) == before.filter(piece => piece is :literal(_))
  for loss in translation.losses {
    expect loss is :dropped_field(lost, _) | :replaced_field(lost, _, _)
      and not to.codes.any(code => code.pieces == [:field(lost)])
  }

  ordinary = translate(pattern, from, to)
  expect translation.is_exact() or not ordinary.is_exact()
  if ordinary.losses == translation.losses and after.any(piece => piece is :field(_)) {
    expect translation.parts == [:pattern(ordinary.pattern)]
  }
}

// These often run into one another in Go or Java, or are missing there.
const colliding: List<Text> =
  "%Y %m %-m %b %^b %-d %e %k %H %-S %3N %z %U %p . , _ - 0 1 7 a J ' \u{0}".split(' ')
    .map(w => "{w}")

test "in the included tables, each field fares as it would alone, and each cut is needed" (
  picks: List<u8>,
) {
  to = each(go, java, unicode, posix)
  from = Dialect(:percent_code, gnu_date.codes)
  words = picks.map(n => colliding[Int(n) % colliding.size])
  expect_promises(words.join(""), from, to)

  translation = translate_in_parts(words.join(""), from, to)
  expect translation.losses == words.flat_map(word => translate_in_parts(word, from, to).losses)

  // No one pattern says as much as two that touch, or as some text and the patterns around it.
  all = translation.parts
  for at, part in all {
    end = if all.get(at + 1) is some(:pattern(_)) { at + 2 } else { at + 1 }
    start = if part is :text(_) and at > 0 { at - 1 } else { at }
    if end - start == 1 { continue }
    joined = all[start..end].flat_map(each_part => match each_part {
      :text(text) => literals(text)
      :pattern(pattern) | :clipped(pattern, _) => parse(pattern, to)
    })

    expect parse(write_pattern(joined, to).pattern, to) != joined
  }
}

// With so few of each, a random table's spellings and shorthands often overlap.
table Atom | spelling: Str | layout: Str {
  hour     | "a"           | "%H"
  bare_day | "b"           | "%-d"
  day      | "1"           | "%d"
  dot      | "."           | "."
  letter   | "a"           | "a"
  quote    | "b"           | "'"
}

data Word { first: Atom, second: Atom?, third: Atom? }

fn Word.atoms(self) -> List<Atom> { [@first] + [@second, @third].filter_map(atom => atom) }
fn Word.spelling(self) -> Text { @atoms().map(atom => "{atom.spelling}").join("") }
fn Word.layout(self) -> Text { @atoms().map(atom => "{atom.layout}").join("") }

data Row { spelling: Word, meaning: Word, not_before: Atom? }

test "parts keep their promises in a table written by hand" (
  notation: Notation,
  rows: List<Row>,
  reserved: Word?,
  picks: List<(u8, Word)>,
) {
  prefix = if notation is :percent_code { "%" } else { "" }
  var codes = List<Code>()
  for row in rows {
    spelling = prefix + row.spelling.spelling()
    if codes.any(code => code.spelling == spelling) { continue }
    code = Code { spelling, pieces: parse(row.meaning.layout(), gnu_date) }
    codes.push(code.unless_before(row.not_before?.layout else ""))
  }

  to = Dialect(notation, codes, if reserved is some(word) { [word.spelling()] } else { [] })
  words = picks.map(((n, other)) => (rows.get(Int(n) % 8)?.meaning else other).layout())
  expect_promises(words.join(""), gnu_date, to)
}
