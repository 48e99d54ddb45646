// A dialect is a notation, and a table of the codes that it has.

import ./fields { Field, Meaning, Piece, Style, field }
import ./grammar { spelled }

pub type Notation =
  | percent_code              // Each code begins with "%", and "%%" is a percent sign.
  | repeated_letter(Quoting)  // A whole run of one letter is a code, so ASCII letters are quoted.
  | example_date              // The codes are parts of one date, and there is no way to quote text.

// How a repeated-letter dialect protects text.
pub table Quoting  | opener: Char {
  // 'at', with '' for an apostrophe, inside the quotes or out.
  apostrophes      | '\''
  // The same, except that '''' is one apostrophe in quotes, and not two outside them.
  java_apostrophes | '\''
  // [at], which ends at the first ] and can't be empty.
  brackets         | '['
  // \a\t
  backslash        | '\\'
}

pub type Spelling = Text where it.size > 0

// One row of a table. Most codes stand for one field, but some stand for several pieces, as "%F"
// does.
pub data Code {
  spelling: Spelling,
  pieces: List<Piece>,
  not_before: List<Spelling> = [],  // It isn't a code where one of these follows it.
} where pieces.size > 0

pub fn Code.new(take spelling: Spelling, meaning: Meaning, style: Style) -> Code {
  Code { spelling, pieces: [field(meaning, style)] }
}

// Returns this code, limited to where none of these characters follows it.
pub fn Code.unless_before(self, chars: Str) -> Code {
  Code { ..self, not_before: @not_before + chars.char_list().map(c => "{c}") }
}

pub type Dialect {
  pub readonly notation: Notation,
  pub readonly codes: List<Code>,
  // What the formatter gives a meaning that no row has. It can't stand as bare text.
  pub readonly reserved: List<Spelling>,
}
  claim is_valid_table(@codes, @notation)

// No two codes are spelled alike, and none can be taken for quoting.
spec fn is_valid_table(codes: [Code], notation: Notation) -> Bool {
  every i, code in codes {
    suits(spelled(code.spelling), notation)
      and every j in 0..i { spelled(codes[j].spelling) != spelled(code.spelling) }
  }
}

spec fn suits(spelling: [Char], notation: Notation) -> Bool {
  match notation {
    :percent_code => spelling.size >= 2 and spelling[0] == '%' and spelling[1] != '%'
    :repeated_letter(quoting) => spelling.size >= 1 and not spelling.has(quoting.opener)
    :example_date => spelling.size >= 1
  }
}

pub type TableError = repeated(Text) | wrong_notation(Text)

pub TableError is Shown {
  fn text(self) -> Text {
    match self {
      :repeated(spelling) => "the table has \"{spelling}\" twice"
      :wrong_notation(spelling) => "\"{spelling}\" can't be a code in the table's notation"
    }
  }
}

// Where several codes stand for the same field, the earliest one is written.
pub fn Dialect.new(
  notation: Notation,
  take codes: List<Code>,
  take reserved: List<Spelling> = [],
) -> Dialect fails TableError {
  claim succeeds == is_valid_table(old codes, notation)
  claim if succeeds {
    result.notation == notation and result.codes == old codes and result.reserved == old reserved
  }

  var seen = Set<Text>()
  for at, code in codes {
    invariant every earlier in codes[..at] { seen.has(earlier.spelling) }
    invariant every spelling in seen {
      any earlier in codes[..at] { earlier.spelling == spelling }
    }

    if not notation.allows(code.spelling) { fail :wrong_notation(code.spelling) }
    if seen.has(code.spelling) { fail :repeated(code.spelling) }
    prove every earlier in codes[..at] { spelled(earlier.spelling) != spelled(code.spelling) } by {
      chars_decide_text(earlier.spelling, code.spelling)
    }

    seen.add(code.spelling)
  }

  Dialect { notation, codes, reserved }
}

proof fn chars_decide_text(a: Str, b: Str) {
  // A caller's `stet release` needs these limits spelled out, though `stet prove` here doesn't.
  require a.size <= Size.max_items(), b.size <= Size.max_items()
  claim if spelled(a) == spelled(b) { a == b }

  prove a.char_list() == spelled(a)
  prove b.char_list() == spelled(b)

  utf8_back(a, b)
}

// Says whether some code stands for just this field, and not for it among other pieces.
internal fn Dialect.has_own_code(self, wanted: Field) -> Bool {
  @codes.any(code => code.pieces == [:field(wanted)])
}

// A code that looked like the notation's quoting would leave some text with no way to be written.
fn Notation.allows(self, spelling: Spelling) -> Bool {
  claim result == suits(spelled(spelling), self)

  match self {
    :percent_code => spelling.char_list() is ['%', second, ..] and second != '%'
    :repeated_letter(quoting) => not spelling.char_list().has(quoting.opener)
    :example_date => true
  }
}

// Says whether a character has to be quoted or escaped to be taken as text.
internal fn Notation.reserves(self, c: Char) -> Bool {
  match self {
    :percent_code => c == '%'
    :repeated_letter(quoting) => is_ascii_letter(c) or c == quoting.opener
    :example_date => false
  }
}

// Repeated letters are one kind, whatever their quoting.
internal fn Notation.is_same_kind(self, other: Notation) -> Bool {
  self == other or (self is :repeated_letter(_) and other is :repeated_letter(_))
}

// Returns the notation's quoting, if that's by apostrophes.
internal fn Notation.apostrophes(self) -> Quoting? {
  if self is :repeated_letter(quoting) and quoting.opener == '\'' { quoting } else { none }
}

internal fn is_ascii_letter(c: Char) -> Bool { c is 'a'..='z' | 'A'..='Z' }
