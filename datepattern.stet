// Translates date format patterns among percent-code, repeated-letter and example-date notations.

pub module

must only panic explicitly

import ./cutter
import ./dialect
import ./fields
import ./grammar { reading }
import ./keeping
import ./losses
import ./mix_up_specs { mixes_week_year_and_month }
import ./mix_ups
import ./outcome { Outcome, accounts_for, all_kept, output_of }
import ./parts
import ./reader
import ./reports { Report, are_warnings_of }
import ./writer

pub type Piece = fields.Piece
pub type Field = fields.Field
pub type Meaning = fields.Meaning
pub type Style = fields.Style
pub type Width = fields.Width
pub type Places = fields.Places
pub type Length = fields.Length
pub type OffsetLayout = fields.OffsetLayout

pub type Dialect = dialect.Dialect
pub type Notation = dialect.Notation
pub type Quoting = dialect.Quoting
pub type Code = dialect.Code
pub type Spelling = dialect.Spelling
pub type TableError = dialect.TableError

pub type PatternError = reader.PatternError
pub type Fault = reader.Fault

pub type Loss = losses.Loss
pub type Cause = losses.Cause
pub type MixUp = mix_ups.MixUp

pub type Part = parts.Part

pub type Translation {
  pub readonly pattern: Text,
  // What the target couldn't express.
  pub readonly losses: List<Loss>,
  // What looks like a mistake in the old pattern. It's translated as it stands, and not corrected.
  pub readonly mix_ups: List<MixUp>,
  // What looks like a mistake in the new pattern alone, so a stand-in or a dropped piece caused it.
  pub readonly new_mix_ups: List<MixUp>,
}

// Says whether the new pattern reads back as the same fields and literals as the old one.
pub fn Translation.is_exact(self) -> Bool { reports.is_exact(@losses) }

// Every loss, then the old pattern's mix-ups and then the new one's, in words.
pub fn Translation.warnings(self) -> List<Text> {
  claim are_warnings_of(result, @losses, @mix_ups, @new_mix_ups)

  reports.warnings(@losses, @mix_ups, @new_mix_ups)
}

// Rewrites a pattern in another dialect, unless it already suits that one. It only fails if the
// pattern isn't valid in its own.
pub fn translate(pattern: Str, from: Dialect, to: Dialect) -> Translation fails PatternError {
  claim terminates
  claim never panics
  claim if fails error { reader.is_fair(error, pattern.char_list(), from) }
  claim fails == (reading(pattern.char_list(), from) is none)
  claim if succeeds {
    reading(pattern.char_list(), from) is some(before)
      and reading(result.pattern.char_list(), to) is some(after)
      and is_faithful(result, before, after, to)
  }

  claim if keeping.already_suits(pattern.char_list(), from, to) {
    succeeds and result.pattern == pattern and result.is_exact() and result.new_mix_ups.is_empty()
  }

  pieces = parse(pattern, from)
  written = if can_stay(pattern, pieces, from, to) {
    writer.Written { pattern, outcomes: all_kept(pieces) }
  } else {
    writer.write_pattern(pieces, to)
  }

  Report { losses, mix_ups, new_mix_ups } = Report(pieces, written.outcomes, to)
  Translation { pattern: written.pattern, losses, mix_ups, new_mix_ups }
}

// It isn't enough that the target accepts the pattern. Java accepts Unicode's "uu", but cuts the
// year to two digits.
fn can_stay(pattern: Str, pieces: [Piece], from: Dialect, to: Dialect) -> Bool {
  proved require reading(pattern.char_list(), from) is some(meant) and meant == pieces
  claim result == keeping.already_suits(pattern.char_list(), from, to)

  if not from.notation.is_same_kind(to.notation) { return false }
  in_target = parse(pattern, to) catch _ { return false }
  in_target == pieces
}

// What a translation promises, given what the old pattern and the new one mean.
spec fn is_faithful(
  translation: Translation,
  before: [Piece],
  after: [Piece],
  to: Dialect,
) -> Bool {
  if translation.is_exact() and after != before { return false }
  if mixes_week_year_and_month(before) and not translation.mix_ups.has(:week_year_with_month) {
    return false
  }

  // Each piece is kept, dropped or replaced in its own place, so none is made up or merged.
  any outcomes: List<Outcome> {
    accounts_for(outcomes, before)
      and after == output_of(outcomes)
      and losses.reports_exactly(translation.losses, outcomes)
      and translation.is_exact() == (every outcome in outcomes { outcome is :kept(_) })
      and keeping.keeps_text(outcomes, to)
      and keeping.keeps_fields(outcomes, before, 0, to)
  }
}

// Holds the translation that `translate_strict` wouldn't return.
pub data HasWarnings { translation: Translation }

pub HasWarnings is Shown {
  fn text(self) -> Text { @translation.warnings().join("; ") }
}

// Returns just the new pattern, and fails if there's any warning. Use it where nobody reads them.
pub fn translate_strict(pattern: Str, from: Dialect, to: Dialect) -> Text
    fails PatternError | HasWarnings {
  claim if translate(pattern, from, to) returns translation {
    succeeds
      == (translation.losses.size + translation.mix_ups.size + translation.new_mix_ups.size == 0)
  }

  claim if succeeds {
    reading(result.char_list(), to) == reading(pattern.char_list(), from)
  }

  claim if succeeds { not mixes_week_year_and_month(parse(pattern, from)) }

  translation = translate(pattern, from, to)
  if not (translation.is_exact() and translation.mix_ups.is_empty()) {
    fail HasWarnings { translation }
  }

  translation.pattern
}

// The three lists are as in a `Translation`, with all the parts taken as one new pattern.
pub type TranslationInParts {
  pub readonly parts: List<Part>,
  pub readonly losses: List<Loss>,
  pub readonly mix_ups: List<MixUp>,
  pub readonly new_mix_ups: List<MixUp>,
}

// Says whether the parts together read back as the same fields and literals as the old pattern.
pub fn TranslationInParts.is_exact(self) -> Bool { reports.is_exact(@losses) }

// Every loss, then the old pattern's mix-ups and then the parts', in words.
pub fn TranslationInParts.warnings(self) -> List<Text> {
  claim are_warnings_of(result, @losses, @mix_ups, @new_mix_ups)

  reports.warnings(@losses, @mix_ups, @new_mix_ups)
}

// Rewrites a pattern as parts, to keep the text and the fields that no one pattern could. It fails
// just as `translate` does.
pub fn translate_in_parts(pattern: Str, from: Dialect, to: Dialect) -> TranslationInParts
    fails PatternError {
  claim terminates
  claim never panics
  claim if fails error { reader.is_fair(error, pattern.char_list(), from) }
  claim fails == (reading(pattern.char_list(), from) is none)
  claim if succeeds { parts.are_well_formed(result.parts, to) }
  claim if succeeds {
    reading(pattern.char_list(), from) is some(before)
      and is_faithful_in_parts(result, before, parts.joined(result.parts, to), to)
  }

  claim if keeping.already_suits(pattern.char_list(), from, to)
      and reading(pattern.char_list(), from) is some(before)
      and not fields.is_only_text(before) {
    succeeds
      and result.parts is [:pattern(only)]
      and only == pattern
      and result.is_exact()
      and result.new_mix_ups.is_empty()
  }

  pieces = parse(pattern, from)
  written = if fields.has_field(pieces) and can_stay(pattern, pieces, from, to) {
    cutter.WrittenParts { parts: [:pattern(pattern)], outcomes: all_kept(pieces) }
  } else {
    cutter.write_parts(pieces, to)
  }

  Report { losses, mix_ups, new_mix_ups } = Report(pieces, written.outcomes, to)
  TranslationInParts { parts: written.parts, losses, mix_ups, new_mix_ups }
}

// What parts promise, given what the old pattern means and what they mean together.
spec fn is_faithful_in_parts(
  translation: TranslationInParts,
  before: [Piece],
  after: [Piece],
  to: Dialect,
) -> Bool {
  if translation.is_exact() and after != before { return false }

  any outcomes: List<Outcome> {
    accounts_for(outcomes, before)
      and after == output_of(outcomes)
      and losses.reports_exactly(translation.losses, outcomes)
      and translation.is_exact() == (every outcome in outcomes { outcome is :kept(_) })
      and keeping.keeps_all_it_can(outcomes, to)
  }
}

// Returns the fields and the literal characters that a pattern stands for.
pub fn parse(pattern: Str, from: Dialect) -> List<Piece> fails PatternError {
  spec whole = reading(pattern.char_list(), from)
  claim if succeeds { whole is some(meant) and result == meant } else { whole is none }
  claim if fails error { reader.is_fair(error, pattern.char_list(), from) }

  reader.read_pattern(pattern, from)
}
