// Writes pieces in a dialect, and says what became of each.

import ./dialect { Dialect }
import ./draft { Draft }
import ./fields { Piece }
import ./grammar { reading }
import ./keeping { keeps_text }
import ./outcome { Outcome, accounts_for, accounts_for_end, output_of, written_pieces }
import ./proposals { fits, last_phrase, proposals, text_only }
import ./quotes { text_in }

pub data Written { pattern: Text, outcomes: List<Outcome> }

pub fn write_pattern(pieces: [Piece], dialect: Dialect) -> Written {
  claim accounts_for(result.outcomes, pieces)
  claim keeps_text(result.outcomes, dialect)
  claim reading(result.pattern.char_list(), dialect) is some(read_back)
    and read_back == output_of(result.outcomes)

  var draft = Draft.new(), backward = List<Outcome>()
  while backward.size < pieces.size {
    invariant backward.size <= pieces.size
      and accounts_for(backward.reversed(), pieces[pieces.size - backward.size..])
    invariant keeps_text(backward, dialect)
    invariant reading(draft.chars(), dialect) is some(so_far)
      and so_far == output_of(backward.reversed())

    outcomes = write_last(pieces[..pieces.size - backward.size], dialect, edit draft)
    spec later = backward.reversed()
    backward.append(outcomes.reversed())

    // The new outcomes go in front of the others, just as their token did.
    prove backward.reversed() == outcomes + later
  }

  Written { pattern: Text.from_chars(draft.chars()), outcomes: backward.reversed() }
}

// Deals with at least the last piece, which is dropped if no way to write it reads back.
fn write_last(pieces: [Piece], dialect: Dialect, edit draft: Draft) -> List<Outcome> {
  require pieces.size > 0
  claim accounts_for_end(result, pieces)
  claim keeps_text(result, dialect)
  claim if reading((old draft).chars(), dialect) is some(rest) {
    reading(draft.chars(), dialect) is some(all) and all == output_of(result) + rest
  }

  spec after = draft.chars()
  ways = proposals(pieces, dialect)
  for at, proposal in ways {
    invariant draft.chars() == after
    invariant every way in ways[..at] { not fits(way, after, dialect) }

    written = written_pieces(proposal.outcomes)
    if draft.try_prepend(proposal.spelling, written, dialect) { return proposal.outcomes }
  }

  // In a table written by hand, text can come straight before quotes that it wasn't planned with.
  last = pieces[pieces.size - 1]
  if last is :literal(_) and dialect.notation.apostrophes() is some(quoting) {
    phrase = last_phrase(pieces, quoting, dialect)
    draft.prepend_in_apostrophes(text_in(phrase), dialect)
    return text_only(phrase)
  }

  [:dropped(last)]
}
