// Writes pieces in a dialect, and says what became of each.

import ./dialect { Dialect }
import ./draft { Draft }
import ./fields { Piece }
import ./outcome { Outcome, written_pieces }
import ./proposals { proposals }

pub data Written { pattern: Text, outcomes: List<Outcome> }

pub fn write_pattern(pieces: [Piece], dialect: Dialect) -> Written {
  var draft = Draft.new(), backward = List<Outcome>()
  while backward.size < pieces.size {
    outcomes = write_last(pieces[..pieces.size - backward.size], dialect, edit draft)
    backward.append(outcomes.reversed())
  }

  Written { pattern: Text.from_chars(draft.chars()), outcomes: backward.reversed() }
}

// Deals with at least the last piece, which is dropped if no way to write it reads back.
fn write_last(pieces: [Piece], dialect: Dialect, edit draft: Draft) -> List<Outcome> {
  for proposal in proposals(pieces, dialect) {
    written = written_pieces(proposal.outcomes)
    if draft.try_prepend(proposal.spelling, written, dialect) { return proposal.outcomes }
  }

  [:dropped(pieces[pieces.size - 1])]
}
