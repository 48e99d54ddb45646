import ./dialects { glibc, gnu_date, go, java, posix, python, unicode }

fn exactly(pattern: Str, from: Dialect, to: Dialect) -> Text? {
  translation = translate(pattern, from, to)
  if translation.is_exact() { translation.pattern } else { none }
}

// The new pattern, and then each loss in words.
fn report(pattern: Str, from: Dialect, to: Dialect) -> List<Text> {
  translation = translate(pattern, from, to)
  [translation.pattern] + translation.losses.map(loss => loss.text())
}

test "a layout translates exactly among the three notations" {
  layouts: List<List<Text>> = [
    ["%d %b %Y", "dd MMM yyyy", "02 Jan 2006"],
    ["%Y-%m-%dT%H:%M:%S.%3N%:z", "yyyy-MM-dd'T'HH:mm:ss.SSSxxx", "2006-01-02T15:04:05.000-07:00"],
    ["%A, %B %-d at %-I:%M %p", "EEEE, MMMM d 'at' h:mm a", "Monday, January 2 at 3:04 PM"],
    ["%y%j, 99%% %Z", "yyDDD, 99% z", "06002, 99% MST"],
  ]

  dialects = [gnu_date, java, go]
  layout = layouts[each(0..4)]
  from = each(0..3)
  to = each(0..3)
  expect exactly(layout[from], dialects[from], dialects[to]) == layout[to]
}

test "every code of an included table translates exactly to its own dialect" {
  dialect = each(posix, glibc, python, gnu_date, unicode, java, go)
  for code in dialect.codes {
    expect parse(code.spelling, dialect) == code.pieces
    expect exactly(code.spelling, dialect, dialect) is not none
  }
}

test "a pattern that its own dialect refuses isn't translated" {
  expect translate("%d %Q", posix, go) fails PatternError { at: 3, .. }
}

test "a field that the target lacks is reported" {
  expect report("G yyyy", java, go)
    == [" 2006", "left out the era (short name), since the target has no code for it"]
}

test "a field that can't stand where it is is reported" {
  expect report("ssSSS", java, go) == [
    "05",
    "left out the fraction of a second (3 places), since the target can't write it beside its neighbors",
  ]
}

test "dropped text is reported a run at a time" {
  expect translate("%Y, room 123 or 5", posix, go).losses
    == [:dropped_text("123"), :dropped_text("5")]
  expect report("Q1", posix, go) == ["Q", `left out the text "1", which the target would misread`]
}
