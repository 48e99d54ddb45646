// A dialect is a notation, and a table of the codes that it has.

import ./fields { Meaning, Piece, Style, field }

pub type Notation = percent_code  // Each code begins with "%", and "%%" is a percent sign.

pub type Spelling = Text where it.size > 0

// One row of a table. Most codes stand for one field, but some stand for several pieces, as "%F"
// does.
pub data Code { spelling: Spelling, pieces: List<Piece> } where pieces.size > 0

pub fn Code.new(take spelling: Spelling, meaning: Meaning, style: Style) -> Code {
  Code { spelling, pieces: [field(meaning, style)] }
}

pub type Dialect { pub readonly notation: Notation, pub readonly codes: List<Code> }

pub type TableError = repeated(Text) | wrong_notation(Text)

pub TableError is Shown {
  fn text(self) -> Text {
    match self {
      :repeated(spelling) => "the table has \"{spelling}\" twice"
      :wrong_notation(spelling) => "\"{spelling}\" can't be a code in the table's notation"
    }
  }
}

// Where several codes stand for the same field, the earliest one is written.
pub fn Dialect.new(notation: Notation, take codes: List<Code>) -> Dialect fails TableError {
  var seen = Set<Text>()
  for code in codes {
    if not notation.allows(code.spelling) { fail :wrong_notation(code.spelling) }
    if seen.has(code.spelling) { fail :repeated(code.spelling) }
    seen.add(code.spelling)
  }

  Dialect { notation, codes }
}

// A code that looked like the notation's quoting would leave some text with no way to be written.
fn Notation.allows(self, spelling: Str) -> Bool {
  match self {
    :percent_code =>
      spelling.starts_with("%") and spelling != "%" and not spelling.starts_with("%%")
  }
}

// Says whether a character has to be quoted or escaped to be taken as text.
pub fn Notation.reserves(self, c: Char) -> Bool {
  match self {
    :percent_code => c == '%'
  }
}
