// Says what a translation has to keep. Without this, dropping everything and reporting it would do.

import ./dialect { Code, Dialect }
import ./fields { Piece }
import ./grammar { begins_codes, is_letter, opens_quote, reading, reads_as, spelled }
import ./outcome { Outcome }

// The tables are of one kind, and the pattern is valid and means the same in both. Its very
// spelling then has to be kept.
pub spec fn already_suits(chars: [Char], from: Dialect, to: Dialect) -> Bool {
  (from.notation, to.notation) is (:percent_code, :percent_code)
      | (:repeated_letter(_), :repeated_letter(_))
      | (:example_date, :example_date)
    and reading(chars, from) is some(before)
    and reading(chars, to) is some(after)
    and after == before
}

pub spec fn keeps_text(outcomes: [Outcome], target: Dialect) -> Bool {
  every outcome in outcomes {
    if outcome is :dropped(:literal(c)) { not can_protect(c, target) }
  }
}

// Says whether a dialect has a way to write a character as text, whatever follows it.
pub spec fn can_protect(c: Char, dialect: Dialect) -> Bool {
  is_plain(c, dialect) or match dialect.notation {
    :percent_code => c == '%'
    :repeated_letter(:brackets) => c != ']'
    :repeated_letter(_) => true
    :example_date => false
  }
}

// No code, quote or reserved spelling begins with this character.
pub spec fn is_plain(c: Char, dialect: Dialect) -> Bool {
  not begins_codes(c, dialect.notation)
    and not opens_quote([c], dialect.notation)
    and (every code in dialect.codes { spelled(code.spelling).first() != c })
    and every spelling in dialect.reserved { spelled(spelling).first() != c }
}

// The outcomes are those of the pieces from `start` on.
pub spec fn keeps_fields(
  outcomes: [Outcome],
  pieces: [Piece],
  start: Int,
  target: Dialect,
) -> Bool {
  every i, outcome in outcomes {
    if stands_apart(pieces, start + i, target) { outcome is :kept(_) }
  }
}

// The piece is a field that the target has a code for, and on each side of it is either the
// pattern's end or text that can't run into that code.
pub spec fn stands_apart(pieces: [Piece], at: Int, target: Dialect) -> Bool {
  0 <= at < pieces.size
    and pieces[at] is :field(_)
    and leaves_room(pieces[..at], target)
    and any code in target.codes {
      code.pieces == [pieces[at]] and is_set_off(code, pieces[at + 1..], target)
    }
}

pub spec fn has_code(piece: Piece, dialect: Dialect) -> Bool {
  any code in dialect.codes { code.pieces == [piece] }
}

// Parts have to keep all text, and each field that has a code of its own.
pub spec fn keeps_all_it_can(outcomes: [Outcome], target: Dialect) -> Bool {
  every outcome in outcomes {
    match outcome {
      :kept(_) => true
      :dropped(:literal(_)) => false
      :dropped(:field(wanted)) | :replaced(wanted, _) => not has_code(:field(wanted), target)
    }
  }
}

// Says whether these pieces can end as they do, whichever code comes next.
pub spec fn leaves_room(before: [Piece], dialect: Dialect) -> Bool {
  before.size == 0 or (before[before.size - 1] is :literal(c) and can_protect(c, dialect))
}

// Says whether these pieces leave the code before them as it is, however they're written.
pub spec fn is_set_off(code: Code, after: [Piece], dialect: Dialect) -> Bool {
  if after.size == 0 { return true }
  :literal(c) = after[0] else return false
  can_protect(c, dialect)
    and every first in first_chars(c, dialect) { not runs_into(code, first, dialect) }
}

// What a pattern may begin with if its first piece is this text, which can be bare, in quotes, or
// written by a code such as "%n".
spec fn first_chars(text: Char, dialect: Dialect) -> [Char] {
  bare: List<Char> = if begins_codes(text, dialect.notation) { [] } else { [text] }
  opener: List<Char> = match dialect.notation {
    :percent_code => ['%']
    :repeated_letter(quoting) => [quoting.opener]
    :example_date => []
  }

  codes = dialect.codes.filter(code => code.pieces.first() == :literal(text))
  bare + opener + codes.flat_map(code => spelled(code.spelling).first_items(1))
}

// Says whether a character after a code could make it part of something longer, or rule it out.
pub spec fn runs_into(code: Code, next: Char, dialect: Dialect) -> Bool {
  longer = spelled(code.spelling) + [next]
  (dialect.notation is :repeated_letter(_)
      and is_letter(next)
      and spelled(code.spelling).last() == next)
    or (any spelling in code.not_before { spelled(spelling).first() == next })
    or (any other in dialect.codes { longer.is_prefix_of(spelled(other.spelling)) })
    or any spelling in dialect.reserved { longer.is_prefix_of(spelled(spelling)) }
}

// A code that's set off reads back, in front of any pattern whose first piece is that text.
pub proof fn set_off_code_reads_back(code: Code, rest: [Char], after: [Piece], dialect: Dialect) {
  require dialect.codes.has(code), is_set_off(code, after, dialect)
  require reading(rest, dialect) is some(pieces) and pieces.first() == after.first()
  claim reads_as(spelled(code.spelling), rest, code.pieces, dialect)

  prove if rest.size > 0 {
    after.first() is some(:literal(c)) and first_chars(c, dialect).has(rest[0])
  }

  code_reads_back(code, rest, dialect)
}

pub proof fn code_reads_back(code: Code, rest: [Char], dialect: Dialect) {
  require dialect.codes.has(code), rest.size == 0 or not runs_into(code, rest[0], dialect)
  claim reads_as(spelled(code.spelling), rest, code.pieces, dialect)

  spec chars = spelled(code.spelling) + rest
  prove grammar.matches(code, chars, dialect.notation)
}
