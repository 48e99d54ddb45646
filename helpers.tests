import ./datepattern { HasWarnings, parse, translate, translate_in_parts, translate_strict }
import ./dialect { Code, Dialect, Notation }
import ./dialects { gnu_date }
import ./fields { has_field }
import ./losses { find_losses }
import ./parts { Part }
import ./writer { write_pattern }

// Makes codes from rows such as "mm=%M|LT=%-I:%M", which say in GNU date's codes what each means.
pub fn codes_of(rows: Str) -> List<Code> {
  var codes = List<Code>()
  for row in rows.split('|') {
    (spelling, layout) = row.cut('=')
    codes.push(Code { spelling, pieces: parse(layout else panic("no = in {row}"), gnu_date) })
  }

  codes
}

pub fn table_of(rows: Str, notation: Notation = :repeated_letter(:apostrophes)) -> Dialect {
  Dialect(notation, codes_of(rows))
}

// Shows parts as <text> and [pattern], with a clipped pattern's count before it.
pub fn shown(parts: [Part]) -> Text {
  parts
    .map(part => match part {
      :text(text) => "<{text}>"
      :pattern(pattern) => "[{pattern}]"
      :clipped(pattern, count) => "{count}[{pattern}]"
    })
    .join("")
}

// The new pattern, or none if the translation isn't exact.
pub fn exact_pattern(pattern: Str, from: Dialect, to: Dialect) -> Text? {
  translation = translate(pattern, from, to)
  if translation.is_exact() { translation.pattern } else { none }
}

// The new pattern, or none if the translation is exact.
pub fn inexact_pattern(pattern: Str, from: Dialect, to: Dialect) -> Text? {
  translation = translate(pattern, from, to)
  if translation.is_exact() { none } else { translation.pattern }
}

// The new pattern, and then each loss in words.
pub fn pattern_and_losses(pattern: Str, from: Dialect, to: Dialect) -> List<Text> {
  translation = translate(pattern, from, to)
  [translation.pattern] + translation.losses.map(loss => loss.text())
}

// The same from the writer itself, even for a pattern that `translate` would return unchanged.
pub fn forced_rewrite(pattern: Str, from: Dialect, to: Dialect) -> List<Text> {
  written = write_pattern(parse(pattern, from), to)
  [written.pattern] + find_losses(written.outcomes, to).map(loss => loss.text())
}

// The new pattern and then all the warnings. Parts and the strict translation have to agree.
fn agreed_report(pattern: Str, from: Dialect, to: Dialect) -> List<Text> {
  translation = translate(pattern, from, to)
  in_parts = translate_in_parts(pattern, from, to)
  expect in_parts.is_exact() == translation.is_exact()
  expect in_parts.warnings() == translation.warnings()
  if has_field(parse(pattern, from)) { expect in_parts.parts == [:pattern(translation.pattern)] }

  if translation.warnings().is_empty() {
    expect translate_strict(pattern, from, to) == translation.pattern
  } else {
    expect translate_strict(pattern, from, to) fails HasWarnings { .. }
  }

  [translation.pattern] + translation.warnings()
}

// That report, of a translation that has to be exact. Its warnings are the old pattern's mix-ups.
pub fn exact_report(pattern: Str, from: Dialect, to: Dialect) -> List<Text> {
  translation = translate(pattern, from, to)
  expect translation.is_exact() and translation.new_mix_ups == []
  expect translation.warnings() == translation.mix_ups.map(mix_up => "{mix_up}")
  agreed_report(pattern, from, to)
}

// That report, of a translation that can't be exact.
pub fn inexact_report(pattern: Str, from: Dialect, to: Dialect) -> List<Text> {
  expect not translate(pattern, from, to).is_exact()
  agreed_report(pattern, from, to)
}

// The warnings of a pattern that has to come back unchanged and exact.
pub fn warnings_of_unchanged(pattern: Str, from: Dialect, to: Dialect) -> List<Text> {
  report = exact_report(pattern, from, to)
  expect report[0] == pattern
  report[1..]
}
