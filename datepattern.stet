// Translates date format patterns among percent-code, repeated-letter and example-date notations.

pub module

import ./dialect
import ./fields
import ./losses
import ./mix_ups
import ./reader
import ./writer

pub type Piece = fields.Piece
pub type Field = fields.Field
pub type Meaning = fields.Meaning
pub type Style = fields.Style
pub type Width = fields.Width
pub type Places = fields.Places
pub type Length = fields.Length
pub type OffsetLayout = fields.OffsetLayout

pub type Dialect = dialect.Dialect
pub type Notation = dialect.Notation
pub type Quoting = dialect.Quoting
pub type Code = dialect.Code
pub type Spelling = dialect.Spelling
pub type TableError = dialect.TableError

pub type PatternError = reader.PatternError
pub type Fault = reader.Fault

pub type Loss = losses.Loss
pub type Cause = losses.Cause
pub type MixUp = mix_ups.MixUp

pub type Translation {
  pub readonly pattern: Text,
  // What the target couldn't express.
  pub readonly losses: List<Loss>,
  // What looks like a mistake in the old pattern. It's translated as it stands, and not corrected.
  pub readonly mix_ups: List<MixUp>,
}

// Says whether the new pattern reads back as the same fields and literals as the old one.
pub fn Translation.is_exact(self) -> Bool { @losses.is_empty() }

// Every loss and then every mix-up, in words.
pub fn Translation.warnings(self) -> List<Text> {
  @losses.map(loss => loss.text()) + @mix_ups.map(mix_up => mix_up.text())
}

// Rewrites a pattern in another dialect. It only fails if the pattern isn't valid in its own.
pub fn translate(pattern: Str, from: Dialect, to: Dialect) -> Translation fails PatternError {
  pieces = parse(pattern, from)
  written = writer.write_pattern(pieces, to)

  Translation {
    pattern: written.pattern,
    losses: losses.find_losses(written.outcomes, to),
    mix_ups: mix_ups.find_mix_ups(pieces),
  }
}

// Holds the translation that `translate_strict` wouldn't return.
pub data HasWarnings { translation: Translation }

pub HasWarnings is Shown {
  fn text(self) -> Text { @translation.warnings().join("; ") }
}

// Returns just the new pattern, and fails if there's any warning. Use it where nobody reads them.
pub fn translate_strict(pattern: Str, from: Dialect, to: Dialect) -> Text
    fails PatternError | HasWarnings {
  translation = translate(pattern, from, to)
  if not (translation.is_exact() and translation.mix_ups.is_empty()) {
    fail HasWarnings { translation }
  }

  translation.pattern
}

// Returns the fields and the literal characters that a pattern stands for.
pub fn parse(pattern: Str, from: Dialect) -> List<Piece> fails PatternError {
  reader.read_pattern(pattern, from)
}
