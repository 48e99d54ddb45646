// What became of each piece of a pattern when it was written in another dialect.

import ./fields { Field, Piece }
import ./stand_ins { can_stand_in }

// Only a field can be replaced, and only by a field. The one that was wanted comes first.
pub type Outcome = kept(Piece) | replaced(Field, Field) | dropped(Piece)

pub fn Outcome.wanted(self) -> Piece {
  match self {
    :kept(piece) | :dropped(piece) => piece
    :replaced(wanted, _) => :field(wanted)
  }
}

pub fn Outcome.written(self) -> Piece? {
  match self {
    :kept(piece) => piece
    :replaced(_, written) => :field(written)
    :dropped(_) => none
  }
}

// Harm ranks the ways to write a pattern. Dropping a piece is as bad as replacing two.
pub const harm_of_dropping = 2

pub fn harm_of(outcome: Outcome) -> Int {
  match outcome {
    :kept(_) => 0
    :replaced(_, _) => 1
    :dropped(_) => harm_of_dropping
  }
}

pub fn all_kept(pieces: [Piece]) -> List<Outcome> {
  claim accounts_for(result, pieces) and output_of(result) == pieces
  claim every outcome in result { outcome is :kept(_) }

  pieces.map(piece => :kept(piece))
}

// Keeps the text, and drops the fields.
pub fn fields_dropped(pieces: [Piece]) -> List<Outcome> {
  claim accounts_for(result, pieces)
  claim drops_just_fields(result)
  claim output_of(result) == pieces.filter(piece => piece is :literal(_))

  pieces.map(piece => if piece is :literal(_) { :kept(piece) } else { :dropped(piece) })
}

pub spec fn drops_just_fields(outcomes: [Outcome]) -> Bool {
  every outcome in outcomes { outcome is :kept(:literal(_)) | :dropped(:field(_)) }
}

pub fn written_pieces(outcomes: [Outcome]) -> List<Piece> {
  claim result == output_of(outcomes)

  outcomes.filter_map(outcome => outcome.written())
}

pub spec fn output_of(outcomes: [Outcome]) -> [Piece] {
  outcomes.flat_map(outcome => match outcome {
    :kept(piece) => [piece]
    :replaced(_, written) => [:field(written)]
    :dropped(_) => []
  })
}

// Says that there's one outcome for each piece, in order, and that no stand-in is a stranger.
pub spec fn accounts_for(outcomes: [Outcome], pieces: [Piece]) -> Bool {
  outcomes.size == pieces.size and every i, outcome in outcomes {
    outcome.wanted() == pieces[i]
      and if outcome is :replaced(wanted, written) { can_stand_in(wanted, written) } else { true }
  }
}

// The same for the last pieces, of which there's at least one.
pub spec fn accounts_for_end(outcomes: [Outcome], pieces: [Piece]) -> Bool {
  1 <= outcomes.size <= pieces.size
    and accounts_for(outcomes, pieces[pieces.size - outcomes.size..])
}
