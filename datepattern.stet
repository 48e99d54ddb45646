// Translates date format patterns among percent-code, repeated-letter and example-date notations.

pub module

import ./fields

pub type Piece = fields.Piece
pub type Field = fields.Field
pub type Meaning = fields.Meaning
pub type Style = fields.Style
pub type Width = fields.Width
pub type Places = fields.Places
pub type Length = fields.Length
pub type OffsetLayout = fields.OffsetLayout
