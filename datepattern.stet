// Translates date format patterns among percent-code, repeated-letter and example-date notations.

pub module

import ./dialect
import ./fields
import ./reader

pub type Piece = fields.Piece
pub type Field = fields.Field
pub type Meaning = fields.Meaning
pub type Style = fields.Style
pub type Width = fields.Width
pub type Places = fields.Places
pub type Length = fields.Length
pub type OffsetLayout = fields.OffsetLayout

pub type Dialect = dialect.Dialect
pub type Notation = dialect.Notation
pub type Quoting = dialect.Quoting
pub type Code = dialect.Code
pub type Spelling = dialect.Spelling
pub type TableError = dialect.TableError

pub type PatternError = reader.PatternError
pub type Fault = reader.Fault

// Returns the fields and the literal characters that a pattern stands for.
pub fn parse(pattern: Str, from: Dialect) -> List<Piece> fails PatternError {
  reader.read_pattern(pattern, from)
}
