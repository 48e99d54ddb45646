// What became of each piece of a pattern when it was written in another dialect.

import ./fields { Field, Piece }

// Only a field can be replaced, and only by a field. The one that was wanted comes first.
pub type Outcome = kept(Piece) | replaced(Field, Field) | dropped(Piece)

pub fn Outcome.wanted(self) -> Piece {
  match self {
    :kept(piece) | :dropped(piece) => piece
    :replaced(wanted, _) => :field(wanted)
  }
}

pub fn Outcome.written(self) -> Piece? {
  match self {
    :kept(piece) => piece
    :replaced(_, written) => :field(written)
    :dropped(_) => none
  }
}

pub fn written_pieces(outcomes: [Outcome]) -> List<Piece> {
  outcomes.filter_map(outcome => outcome.written())
}
