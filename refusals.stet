// Says when a pattern has to be refused, and when it may be.

import ./dialect { Dialect }
import ./fields { Piece }
import ./grammar {
  begins_codes, begins_with, is_between_tokens, matches, opens_quote, quoted_at, reading, spelled,
  token_at,
}

// The characters begin with a percent sign, a letter or a reserved spelling that no row covers.
pub spec fn begins_unknown_code(chars: [Char], dialect: Dialect) -> Bool {
  if chars.size == 0 or opens_quote(chars, dialect.notation) { return false }
  if begins_codes(chars[0], dialect.notation) and not has_row(chars, 1, dialect) { return true }
  any spelling in dialect.reserved {
    begins_with(chars, spelling) and not has_row(chars, spelled(spelling).size, dialect)
  }
}

// Says whether some row of the table matches at least the first `size` characters.
spec fn has_row(chars: [Char], size: Int, dialect: Dialect) -> Bool {
  any code in dialect.codes {
    matches(code, chars, dialect.notation) and spelled(code.spelling).size >= size
  }
}

pub spec fn begins_unclosed_quote(chars: [Char], dialect: Dialect) -> Bool {
  opens_quote(chars, dialect.notation) and quoted_at(chars, dialect.notation) is none
}

pub proof fn unknown_code_has_no_reading(chars: [Char], at: Int, dialect: Dialect) {
  require is_between_tokens(chars, at, dialect), begins_unknown_code(chars[at..], dialect)
  claim reading(chars, dialect) is none

  if at > 0 and token_at(chars, dialect) is some(token) {
    unknown_code_has_no_reading(chars[token.size..], at - token.size, dialect)
  }
}

pub proof fn next_token_start(chars: [Char], at: Int, dialect: Dialect) {
  require is_between_tokens(chars, at, dialect)
  claim if token_at(chars[at..], dialect) is some(token) {
    is_between_tokens(chars, at + token.size, dialect)
  }

  if at > 0 and token_at(chars, dialect) is some(token) {
    next_token_start(chars[token.size..], at - token.size, dialect)
  }
}

pub spec fn has_no_quotes(chars: [Char], dialect: Dialect) -> Bool {
  every at in 0..chars.size { not opens_quote(chars[at..], dialect.notation) }
}

// No percent sign or letter that would begin a code is among the text, unless a row stands for it.
pub spec fn has_no_code_as_text(pieces: [Piece], dialect: Dialect) -> Bool {
  every piece in pieces {
    if piece is :literal(c) and begins_codes(c, dialect.notation) {
      any code in dialect.codes { code.pieces.has(piece) }
    }
  }
}

pub proof fn unquoted_code_is_never_text(chars: [Char], dialect: Dialect) {
  require has_no_quotes(chars, dialect)
  claim if reading(chars, dialect) is some(pieces) { has_no_code_as_text(pieces, dialect) }

  if token_at(chars, dialect) is some(token) {
    unquoted_code_is_never_text(chars[token.size..], dialect)
  }
}
