import ./datepattern { PatternError, parse, translate, translate_in_parts }
import ./dialects { glibc, gnu_date, go, java, posix, python }
import ./helpers { pattern_and_losses }

test "a field that the target lacks is reported" {
  expect pattern_and_losses("G yyyy", java, go)
    == [" 2006", "left out the era (short name), since the target has no code for it"]
}

test "a field that can't stand where it is is reported" {
  expect pattern_and_losses("ssSSS", java, go) == [
    "05",
    "left out the fraction of a second (3 places), since the target can't write it beside its neighbors",
  ]
}

test "dropped text is reported a run at a time" {
  expect translate("%Y, room 123 or 5", posix, go).losses
    == [:dropped_text("123"), :dropped_text("5")]
  expect pattern_and_losses("Q1", posix, go)
    == ["Q", `left out the text "1", which the target would misread`]
}

test "a dot that Go would take for a fraction's is left out, unless the pattern is in parts" {
  whole = translate("%-d.0", python, go)
  expect whole.pattern == "20" and not whole.is_exact()
  expect whole.warnings() == [`left out the text ".", which the target would misread`]

  in_parts = translate_in_parts("%-d.0", python, go)
  expect in_parts.parts == [:pattern("2"), :text(".0")]
  expect in_parts.is_exact() and in_parts.warnings() == []
}

test "a NUL, which would end a strftime pattern, is neither written nor read" {
  dialect = each(posix, glibc, python, gnu_date)
  translation = translate("dd\u{0}MM", java, dialect)
  expect translation.pattern == "%d%m" and translation.losses == [:dropped_text("\u{0}")]
  expect parse("%d\u{0}%m", dialect) fails PatternError { at: 2, .. }
}

test "the text that's reported as dropped is just what's missing" (picks: List<u8>) {
  alphabet = "0123569_.-JanuMoSTPZ ".char_list()
  text = Text.from_chars(picks.map(n => alphabet[Int(n) % alphabet.size]))
  translation = translate(text, posix, go)
  dropped = translation.losses.flat_map(loss => if loss is :dropped_text(lost) {
    lost.char_list()
  } else {
    []
  })

  expect (translation.pattern.char_list() + dropped).sorted() == text.char_list().sorted()
}
