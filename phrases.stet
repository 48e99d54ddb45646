// Finds the ways to write text, bare or in quotes, and how much of it goes in one pair of quotes.

import ./dialect { Dialect, Quoting }
import ./fields { Piece }
import ./grammar { as_literals }
import ./keeping { can_protect, has_code, is_plain }
import ./matching { code_proposals }
import ./outcome { accounts_for, drops_just_fields, fields_dropped, output_of }
import ./proposal { Proposal, always_fits, fits, is_clear, is_sound }
import ./quotes { quote, text_in }
import ./reader { first_token }

pub fn literal_proposals(c: Char, pieces: [Piece], dialect: Dialect) -> List<Proposal> {
  require pieces.last() == :literal(c)
  claim every proposal in result { is_sound(proposal, pieces, dialect) }
  claim offers_text(result, pieces, dialect)

  bare = Proposal { spelling: [c], outcomes: [:kept(:literal(c))] }
  prove if is_plain(c, dialect) { always_fits(bare, dialect) }

  match dialect.notation {
    :percent_code if c == '%' => [Proposal { ..bare, spelling: ['%', '%'] }]
    :percent_code | :example_date => [bare]
    :repeated_letter(quoting) if needs_quoting(c, dialect) => [
      quoted(last_phrase(pieces, quoting, dialect), quoting),
    ]
    :repeated_letter(quoting) => [bare, quoted([:literal(c)], quoting)]
  }
}

// If the last piece is text that the dialect can protect, one of these is sure to read back.
pub spec fn offers_text(ways: [Proposal], pieces: [Piece], dialect: Dialect) -> Bool {
  if pieces.last() is some(:literal(c)) and can_protect(c, dialect) {
    any way in ways { always_fits(way, dialect) }
  }
}

fn needs_quoting(c: Char, dialect: Dialect) -> Bool {
  claim if is_plain(c, dialect) { not result }

  dialect.notation.reserves(c) or first_token([c], dialect)?.pieces != [:literal(c)]
}

// Returns the last pieces that go in one pair of quotes, as in 'de la'. Two pairs can't touch,
// since 'a''b' has an apostrophe in it, so a phrase reaches across any field that will be dropped.
// It stops short of text that a shorthand needs.
pub fn last_phrase(pieces: [Piece], quoting: Quoting, dialect: Dialect) -> [Piece] {
  require pieces.size > 0
  claim 1 <= result.size <= pieces.size and result == pieces[pieces.size - result.size..]
  claim every piece in result[..result.size - 1] {
    if piece is :field(_) { not has_code(piece, dialect) }
  }

  claim if quoting is :backslash { result.size == 1 }
  claim if quoting is :brackets { not result[..result.size - 1].has(:literal(']')) }

  var start = pieces.size - 1
  if quoting is :backslash { return pieces[start..] }

  for at in reverse 0..pieces.size - 1 {
    match pieces[at] {
      :literal(']') if quoting is :brackets => break
      :literal(_) if needs_shorthand(pieces[..at + 1], dialect) => break
      :literal(c) => if needs_quoting(c, dialect) { start = at }
      :field(_) => if not code_proposals(pieces[..at + 1], dialect).is_empty() { break }
    }
  }

  pieces[start..]
}

fn needs_shorthand(pieces: [Piece], dialect: Dialect) -> Bool {
  require pieces.size > 0

  code_proposals(pieces, dialect).any(way => way.fields_saved(dialect) > 0)
}

fn quoted(phrase: [Piece], quoting: Quoting) -> Proposal {
  claim accounts_for(result.outcomes, phrase)
  claim drops_just_fields(result.outcomes)
  claim every dialect: Dialect {
    if dialect.notation == :repeated_letter(quoting) and can_quote_phrase(phrase, quoting) {
      always_fits(result, dialect)
    }
  }

  text = text_in(phrase)
  proposal = Proposal { spelling: quote(text, quoting), outcomes: fields_dropped(phrase) }
  prove every dialect: Dialect {
    if dialect.notation == :repeated_letter(quoting) and quotes.can_quote(text, quoting) {
      always_fits(proposal, dialect)
    }
  } by {
    quotes_always_fit(proposal, text, quoting, dialect)
  }

  proposal
}

spec fn can_quote_phrase(phrase: [Piece], quoting: Quoting) -> Bool {
  phrase.last() is some(:literal(_))
    and (if quoting is :backslash { phrase.size == 1 })
    and if quoting is :brackets { not phrase.has(:literal(']')) }
}

proof fn quotes_always_fit(way: Proposal, text: [Char], quoting: Quoting, dialect: Dialect) {
  require dialect.notation == :repeated_letter(quoting), quotes.can_quote(text, quoting)
  require way.spelling == quotes.in_quotes(text, quoting),
    output_of(way.outcomes) == as_literals(text)
  claim always_fits(way, dialect)

  prove every rest: List<Char> {
    if is_clear(rest, dialect) { fits(way, rest, dialect) }
  } by {
    quotes.quoted_text_reads_back(text, rest, quoting)
  }
}
