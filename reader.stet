// Reads a pattern as its dialect's own formatter would.
//
// How a token is read depends only on the characters from its start onward. The writer relies on
// that, so nothing here may look behind.

import ./dialect { Code, Dialect, Notation }
import ./fields { Piece }

// A code, a quoted section or a bare character, which takes up `size` characters.
pub data Token { size: Size, pieces: List<Piece> }

// `at` counts the characters before the fault.
pub type PatternError = unknown_code(UnknownCode)

pub data UnknownCode { at: Size, code: Text }

pub PatternError is Shown {
  fn text(self) -> Text {
    match self {
      :unknown_code(unknown) =>
        "\"{unknown.code}\" at character {unknown.at + 1} isn't a code in this dialect's table"
    }
  }
}

pub fn read_pattern(pattern: Str, dialect: Dialect) -> List<Piece> fails PatternError {
  chars = pattern.char_list()
  var pieces = List<Piece>(), at = 0
  while at < chars.size {
    token = first_token(chars[at..], dialect) else fail fault(chars[at..], at, dialect.notation)
    pieces.extend(token.pieces)
    at += token.size
  }

  pieces
}

// Returns none if the characters don't begin with anything that the dialect knows.
pub fn first_token(chars: [Char], dialect: Dialect) -> Token? {
  first = try chars.first()
  if quoted_token(chars, dialect.notation) is some(token) { return token }
  if code_token(chars, dialect) is some(token) { return token }
  if dialect.notation.reserves(first) { return none }
  Token { size: 1, pieces: [:literal(first)] }
}

fn quoted_token(chars: [Char], notation: Notation) -> Token? {
  match notation {
    :percent_code => if chars is ['%', '%', ..] {
      Token { size: 2, pieces: [:literal('%')] }
    } else {
      none
    }
  }
}

// The longest code wins.
fn code_token(chars: [Char], dialect: Dialect) -> Token? {
  var longest: Token? = none
  for code in dialect.codes {
    size = prefix_size(chars, code.spelling) else continue
    if size > (longest?.size else 0) { longest = Token { size, pieces: code.pieces } }
  }

  longest
}

// Returns how many characters the prefix has, if `chars` begins with it.
fn prefix_size(chars: [Char], prefix: Str) -> Size? {
  var size = 0
  for c in prefix.chars {
    if chars.get(size) != c { return none }
    size += 1
  }

  size
}

fn fault(rest: [Char], at: Size, notation: Notation) -> PatternError {
  size = match notation {
    // Flags and a width may come before a code's letter.
    :percent_code => 2 + (rest[1..].find_where(c => not is_flag(c)) else rest.size)
  }

  :unknown_code(UnknownCode { at, code: Text.from_chars(rest.first_items(size)) })
}

fn is_flag(c: Char) -> Bool {
  c is '0'..='9' | '-' | '_' | '^' | '#' | '+' | ':' | 'E' | 'O'
}
