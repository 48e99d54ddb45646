// Defines what a pattern means. The claims are stated in these terms, and the reader is proved to
// follow them.
//
// Nothing here may call the reader or its helpers, however alike they look, since one slip would
// then change the claims along with the program.

import ./dialect { Code, Dialect, Notation, Quoting }
import ./fields { Piece }

// What a pattern means: the pieces of each token in turn, or none if some part isn't a token.
pub spec fn reading(chars: [Char], dialect: Dialect) -> [Piece]? {
  if chars.size == 0 { return [] }
  token = try token_at(chars, dialect)
  token.pieces + try reading(chars[token.size..], dialect)
}

// The first `size` characters of a pattern, and what they stand for.
pub spec data Lexeme { size: Int, pieces: List<Piece> }

// A pattern begins with quoted text, or else with a code, or else with one character of text.
pub spec fn token_at(chars: [Char], dialect: Dialect) -> Lexeme? {
  claim if result is some(token) { 1 <= token.size <= chars.size and token.pieces.size > 0 }

  if chars.size == 0 { return none }
  if opens_quote(chars, dialect.notation) { return quoted_at(chars, dialect.notation) }
  if dialect.codes.first_where(code => is_read_at(code, chars, dialect)) is some(code) {
    return Lexeme { size: spelled(code.spelling).size, pieces: code.pieces }
  }

  if looks_like_code(chars, dialect) { return none }
  Lexeme { size: 1, pieces: [:literal(chars[0])] }
}

// Says whether a spelling, in front of some other characters, is one token of just these pieces.
pub spec fn reads_as(spelling: [Char], rest: [Char], pieces: [Piece], dialect: Dialect) -> Bool {
  token_at(spelling + rest, dialect) is some(token)
    and token.size == spelling.size
    and token.pieces == pieces
}

// Says whether the first `at` characters are whole tokens, so that `at` isn't in a code or a quote.
pub spec fn is_between_tokens(chars: [Char], at: Int, dialect: Dialect) -> Bool {
  claim if result { 0 <= at <= chars.size }

  if at == 0 { return true }
  token = token_at(chars, dialect) else return false
  token.size <= at and is_between_tokens(chars[token.size..], at - token.size, dialect)
}

// Says whether the formatter would take the first characters for a code, if they weren't quoted.
pub spec fn looks_like_code(chars: [Char], dialect: Dialect) -> Bool {
  chars.size > 0
    and (begins_codes(chars[0], dialect.notation)
      or any spelling in dialect.reserved { begins_with(chars, spelling) })
}

// Says whether a notation takes a character for the start of a code, whatever the table has.
pub spec fn begins_codes(c: Char, notation: Notation) -> Bool {
  match notation {
    :percent_code => c == '%'
    :repeated_letter(_) => is_letter(c)
    :example_date => false
  }
}

// A code is read where it matches, unless a longer code or a longer reserved spelling does too.
pub spec fn is_read_at(code: Code, chars: [Char], dialect: Dialect) -> Bool {
  size = spelled(code.spelling).size
  matches(code, chars, dialect.notation)
    and (every other in dialect.codes {
      if matches(other, chars, dialect.notation) { spelled(other.spelling).size <= size }
    })
    and every spelling in dialect.reserved {
      if begins_with(chars, spelling) { spelled(spelling).size <= size }
    }
}

// The pattern begins with the code's spelling, and what follows doesn't rule the code out.
pub spec fn matches(code: Code, chars: [Char], notation: Notation) -> Bool {
  if not begins_with(chars, code.spelling) { return false }
  size = spelled(code.spelling).size
  is_mid_run = 0 < size < chars.size and is_letter(chars[size]) and chars[size] == chars[size - 1]
  if notation is :repeated_letter(_) and is_mid_run { return false }
  every spelling in code.not_before { not begins_with(chars[size..], spelling) }
}

pub spec fn opens_quote(chars: [Char], notation: Notation) -> Bool {
  match notation {
    :percent_code => chars is ['%', '%', ..]
    :repeated_letter(:apostrophes | :java_apostrophes) => chars is ['\'', ..]
    :repeated_letter(:brackets) => chars is ['[', ..]
    :repeated_letter(:backslash) => chars is ['\\', ..]
    :example_date => false
  }
}

// The text that a quote protects, or none if the quote isn't finished.
pub spec fn quoted_at(chars: [Char], notation: Notation) -> Lexeme? {
  if chars.size < 2 { return none }

  match notation {
    :percent_code | :repeated_letter(:backslash) => Lexeme { size: 2, pieces: [:literal(chars[1])] }
    :repeated_letter(:brackets) => {
      close = try chars.find_where(c => c == ']')
      if close < 2 { return none }
      Lexeme { size: close + 1, pieces: as_literals(chars[1..close]) }
    }
    :repeated_letter(quoting) => {
      inside = try up_to_closing(chars[1..])
      outer: List<Piece> = if is_bare_run(inside.pieces, quoting) { [:literal('\'')] } else { [] }
      Lexeme { size: 1 + inside.size, pieces: inside.pieces + outer }
    }
    :example_date => none
  }
}

// What follows an opening apostrophe. Two together are text, and one alone closes the quote.
pub spec fn up_to_closing(chars: [Char]) -> Lexeme? {
  claim if result is some(inside) { 1 <= inside.size <= chars.size }

  if chars.size == 0 { return none }
  is_doubled = chars is ['\'', '\'', ..]
  if chars[0] == '\'' and not is_doubled { return Lexeme { size: 1, pieces: [] } }
  step = if is_doubled { 2 } else { 1 }
  rest = try up_to_closing(chars[step..])
  Lexeme { size: step + rest.size, pieces: [Piece.literal(chars[0])] + rest.pieces }
}

// Says whether the apostrophes around these pieces are a doubled one, and not quotes. In Java only
// '' is, and in Unicode so is any longer run.
pub spec fn is_bare_run(inside: [Piece], quoting: Quoting) -> Bool {
  inside.size == 0
    or (quoting is :apostrophes and every piece in inside { piece is :literal('\'') })
}

pub spec fn as_literals(text: [Char]) -> [Piece] { text.map(c => Piece.literal(c)) }
pub spec fn spelled(text: Str) -> [Char] { text.chars.remaining() }
pub spec fn begins_with(chars: [Char], text: Str) -> Bool { spelled(text).is_prefix_of(chars) }
pub spec fn is_letter(c: Char) -> Bool { 'a' <= c <= 'z' or 'A' <= c <= 'Z' }
