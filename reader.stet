// Reads a pattern as its dialect's own formatter would.
//
// How a token is read depends only on the characters from its start onward. The writer relies on
// that, so nothing here may look behind.

import ./dialect { Code, Dialect, Notation, Quoting, Spelling, is_ascii_letter }
import ./fields { Piece }
import ./grammar { Lexeme, begins_with, matches, reading, spelled }
import ./refusals

// A code, a quoted section or a bare character, which takes up `size` characters.
pub data Token { size: Size, pieces: List<Piece> }

// `at` counts the characters before the fault.
pub data PatternError { at: Size, fault: Fault }

pub type Fault = unknown_code(Text) | unclosed_quote

pub PatternError is Shown {
  fn text(self) -> Text {
    match @fault {
      :unknown_code(code) => "\"{code}\" at character {@at + 1} isn't in the dialect's table"
      :unclosed_quote => "the quoting at character {@at + 1} isn't finished"
    }
  }
}

// The error points at an unknown code or an unfinished quote, and all that's before it is valid.
pub spec fn is_fair(error: PatternError, chars: [Char], dialect: Dialect) -> Bool {
  if not grammar.is_between_tokens(chars, error.at, dialect) { return false }
  rest = chars[error.at..]
  refusals.begins_unclosed_quote(rest, dialect)
    or (refusals.begins_unknown_code(rest, dialect) and error.fault is :unknown_code(_))
}

pub fn read_pattern(pattern: Str, dialect: Dialect) -> List<Piece> fails PatternError {
  spec whole = reading(pattern.char_list(), dialect)
  claim if succeeds { whole is some(meant) and result == meant } else { whole is none }
  claim if fails error { is_fair(error, pattern.char_list(), dialect) }

  chars = pattern.char_list()
  var pieces = List<Piece>(), at = 0
  while at < chars.size {
    invariant grammar.is_between_tokens(chars, at, dialect)
    invariant if reading(chars[at..], dialect) is some(left) {
      whole is some(meant) and meant == pieces + left
    } else {
      whole is none
    }

    rest = chars[at..]
    token = first_token(rest, dialect) else fail PatternError { at, fault: fault(rest, dialect) }
    proof refusals.next_token_start(chars, at, dialect)
    pieces.extend(token.pieces)
    at += token.size
  }

  pieces
}

spec fn agrees(found: Token?, meant: Lexeme?) -> Bool {
  lexeme = meant else return found is none
  found is some(token) and token.size == lexeme.size and token.pieces == lexeme.pieces
}

// Returns none if the characters don't begin with anything that the dialect knows.
pub fn first_token(chars: [Char], dialect: Dialect) -> Token? {
  claim if result is some(token) { 1 <= token.size <= chars.size }
  claim agrees(result, grammar.token_at(chars, dialect))

  first = try chars.first()
  if quoted_token(chars, dialect.notation) is some(token) { return token }

  // The formatter would see a reserved "January", and not the code "Jan" and some text.
  reserved_size = longest_prefix_size(chars, dialect.reserved)
  if code_token(chars, dialect) is some(token) and token.size >= reserved_size { return token }
  if reserved_size > 0 or dialect.notation.reserves(first) { return none }
  one_literal(1, first)
}

fn one_literal(size: Size, c: Char) -> Token { Token { size, pieces: [:literal(c)] } }

fn quoted_token(chars: [Char], notation: Notation) -> Token? {
  require chars.size > 0
  claim if grammar.opens_quote(chars, notation) {
    agrees(result, grammar.quoted_at(chars, notation))
  } else {
    result is none
  }

  match notation {
    :percent_code => if chars is ['%', '%', ..] { one_literal(2, '%') } else { none }
    :repeated_letter(quoting) if chars[0] != quoting.opener => none
    :repeated_letter(:backslash) => one_literal(2, try chars.get(1))
    :repeated_letter(:brackets) => bracketed_token(chars)
    :repeated_letter(quoting) => apostrophe_token(chars, quoting)
    :example_date => none
  }
}

fn bracketed_token(chars: [Char]) -> Token? {
  close = try chars.find(']')
  if close <= 1 { return none }
  Token { size: close + 1, pieces: chars[1..close].map(c => :literal(c)) }
}

fn apostrophe_token(chars: [Char], quoting: Quoting) -> Token? {
  require chars.size > 0, quoting is :apostrophes | :java_apostrophes
  claim agrees(result, grammar.quoted_at(chars, :repeated_letter(quoting)))

  var pieces = List<Piece>(), at = 1
  loop {
    invariant if grammar.up_to_closing(chars[at..]) is some(rest) {
      grammar.up_to_closing(chars[1..]) is some(inside)
        and inside.size == at - 1 + rest.size
        and inside.pieces == pieces + rest.pieces
    } else {
      grammar.up_to_closing(chars[1..]) is none
    }

    c = try chars.get(at)
    at += 1
    if c == '\'' {
      if chars.get(at) != '\'' { break }
      at += 1
    }

    pieces.push(:literal(c))
  }

  // With nothing else between them, the outer two are an apostrophe themselves, and not quotes.
  outer_pair_counts = if quoting is :java_apostrophes {
    pieces.is_empty()
  } else {
    pieces.all(piece => piece == :literal('\''))
  }

  if outer_pair_counts { pieces.push(:literal('\'')) }
  Token { size: at, pieces }
}

// The longest code wins.
fn code_token(chars: [Char], dialect: Dialect) -> Token? {
  claim is_longest_match(result, dialect.codes, chars, dialect.notation)

  var longest: Token? = none
  for code in dialect.codes {
    size = prefix_size(chars, code.spelling) else continue
    if dialect.notation is :repeated_letter(_) and splits_a_run(chars, size) { continue }
    if starts_with_any(chars[size..], code.not_before) { continue }
    if size > (longest?.size else 0) { longest = Token { size, pieces: code.pieces } }
  }

  longest
}

spec fn is_longest_match(found: Token?, codes: [Code], chars: [Char], notation: Notation) -> Bool {
  token = found else return every code in codes { not matches(code, chars, notation) }
  (any code in codes {
    matches(code, chars, notation)
      and token.size == spelled(code.spelling).size
      and token.pieces == code.pieces
  })
    and every code in codes {
      if matches(code, chars, notation) { spelled(code.spelling).size <= token.size }
    }
}

fn splits_a_run(chars: [Char], at: Size) -> Bool {
  chars.get(at) is some(next) and is_ascii_letter(next) and chars.get(at - 1) == next
}

fn starts_with_any(chars: [Char], prefixes: [Spelling]) -> Bool {
  claim result == any prefix in prefixes { begins_with(chars, prefix) }

  prefixes.any(prefix => prefix_size(chars, prefix) is not none)
}

// Returns 0 if `chars` begins with none of them.
fn longest_prefix_size(chars: [Char], prefixes: [Spelling]) -> Size {
  claim every prefix in prefixes {
    if begins_with(chars, prefix) { spelled(prefix).size <= result }
  }

  claim result == 0 or any prefix in prefixes {
    begins_with(chars, prefix) and spelled(prefix).size == result
  }

  var longest: Size = 0
  for prefix in prefixes {
    if prefix_size(chars, prefix) is some(size) { longest = max(longest, size) }
  }

  longest
}

// Returns how many characters the prefix has, if `chars` begins with it.
fn prefix_size(chars: [Char], prefix: Str) -> Size? {
  claim if begins_with(chars, prefix) { result == spelled(prefix).size } else { result is none }

  var size = 0
  for c in prefix.chars {
    invariant 0 <= size <= chars.size and spelled(prefix) == chars[..size] + _rest.chars.remaining()

    if chars.get(size) != c { return none }
    size += 1
  }

  size
}

// Says why no token begins here.
fn fault(rest: [Char], dialect: Dialect) -> Fault {
  require rest.size > 0

  reserved_size = longest_prefix_size(rest, dialect.reserved)
  if reserved_size > 0 { return :unknown_code(Text.from_chars(rest[..reserved_size])) }

  size = match dialect.notation {
    // Flags and a width may come before a code's letter.
    :percent_code => 2 + (rest[1..].find_where(c => not is_flag(c)) else rest.size)
    :repeated_letter(quoting) if rest[0] == quoting.opener => return :unclosed_quote
    :repeated_letter(_) => rest.find_where(c => c != rest[0]) else rest.size
    :example_date => panic("an example date is only refused for a reserved spelling")
  }

  :unknown_code(Text.from_chars(rest.first_items(size)))
}

fn is_flag(c: Char) -> Bool {
  c is '0'..='9' | '-' | '_' | '^' | '#' | '+' | ':' | 'E' | 'O'
}
