// Translations with tables that are written by hand, most of them drawn at random.

import ./datepattern { Code, Dialect, Field, Notation, parse, translate }
import ./dialects { glibc, posix }
import ./helpers {
  codes_of, forced_rewrite, inexact_pattern, pattern_and_losses, table_of, warnings_of_unchanged,
}

test "a shorthand is written where it's the only code for one of its fields" {
  target = table_of("LT=%-I:%M %p|mm=%M|A=%p", :repeated_letter(:brackets))
  expect forced_rewrite("LT", target, target) == ["LT"]
  expect pattern_and_losses("%-I:%M %p", glibc, target) == ["LT"]
  expect inexact_pattern("%-I:%M %P", glibc, target) == "LT"

  ruby = Dialect(:percent_code, posix.codes + codes_of("%v=%e-%^b-%Y"))
  expect forced_rewrite("%v %R", ruby, ruby) == ["%v %H:%M"]
  expect pattern_and_losses("%e-%^b-%Y %R", glibc, ruby) == ["%v %H:%M"]
}

// With so few letters, the codes of a random table often overlap.
table Letter | spelling: Str {
  a          | "a"
  b          | "b"
  one        | "1"
  dot        | "."
  quote      | "'"
  percent    | "%"
}

data Row { first: Letter, more: List<Letter>, field: Field, not_before: Letter? }

fn by_hand(notation: Notation, rows: [Row], reserved: [(Letter, Letter)]) -> Dialect {
  var codes = List<Code>()
  for row in rows {
    prefix = if notation is :percent_code { "%" } else { "" }
    spelling = prefix
      + row.first.spelling
      + row.more.first_items(2).map(letter => "{letter.spelling}").join("")
    code = Code(spelling, row.field.meaning, row.field.style)
      .unless_before(row.not_before?.spelling else "")
    _ = Dialect(notation, codes + [code]) catch _ { continue }
    codes.push(code)
  }

  Dialect(notation, codes, reserved.map(pair => "{pair.0.spelling}{pair.1.spelling}"))
}

test "a table written by hand keeps the same promises" (
  notation: Notation,
  rows: List<Row>,
  reserved: List<(Letter, Letter)>,
  picks: List<(u8, Letter)>,
) {
  // The source has a code for each row's field.
  var codes = List<Code>(), pattern = ""
  for i, row in rows {
    codes.push(Code("%{i};", row.field.meaning, row.field.style))
  }

  for (n, letter) in picks {
    pattern.add(codes.get(Int(n) % 8)?.spelling else letter.spelling.replace("%", "%%"))
  }

  from = Dialect(:percent_code, codes)
  to = by_hand(notation, rows, reserved)
  translation = translate(pattern, from, to)
  before = parse(pattern, from)
  after = parse(translation.pattern, to)
  expect translation.is_exact() == (after == before)

  dropped_fields = translation.losses.count(loss => loss is :dropped_field(_, _))
  expect after.count(piece => piece is :field(_))
    == before.count(piece => piece is :field(_)) - dropped_fields

  if notation is :repeated_letter(_) {
    expect after.filter(piece => piece is :literal(_))
      == before.filter(piece => piece is :literal(_))
  }
}

test "a pattern is unchanged in its own table, and only exact in another if it means the same" (
  notation: Notation,
  rows: List<Row>,
  changed_rows: List<Row>,
  picks: List<(u8, Letter)>,
) {
  from = by_hand(notation, rows, [])
  words = picks.first_items(6)
    .map(((n, letter)) => "{from.codes.get(Int(n) % 8)?.spelling else letter.spelling}")
  pattern = words.join("")
  before = parse(pattern, from) catch _ { return }
  _ = warnings_of_unchanged(pattern, from, from)

  // The earlier of two rows that are spelled alike is the one that's kept.
  to = by_hand(each(notation, :repeated_letter(:java_apostrophes)), changed_rows + rows, [])
  translation = translate(pattern, from, to)
  expect translation.is_exact() == (parse(translation.pattern, to) == before)
}

// With so few parts, the shorthands of a random table often share fields, and hold one another.
table Fragment | layout: Str {
  hour         | "%H"
  minute       | "%M"
  day          | "%d"
  bare_day     | "%-d"
  colon        | ":"
  letter       | "T"
}

test "codes with text between them translate exactly into their own table" (
  notation: Notation,
  layouts: List<(Fragment, List<Fragment>)>,
) {
  set_time_limit(120s)  // A table of hundreds of rows can take half a minute.

  var codes = List<Code>()
  for i, (first, more) in layouts {
    parts = [first] + more.first_items(4)
    codes.append(codes_of("%{i};=" + parts.map(part => "{part.layout}").join("")))
  }

  pattern = codes.map(code => "{code.spelling}").join(each(" ", "at"))
  from = Dialect(:percent_code, codes)
  to = Dialect(notation, codes)
  expect translate(pattern, from, to).losses == []
  expect forced_rewrite(pattern, from, to)[1..] == []
}
