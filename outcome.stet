// What became of each piece of a pattern when it was written in another dialect.

import ./fields { Piece }

pub type Outcome = kept(Piece) | dropped(Piece)

pub fn Outcome.wanted(self) -> Piece {
  match self {
    :kept(piece) | :dropped(piece) => piece
  }
}

pub fn Outcome.written(self) -> Piece? {
  match self {
    :kept(piece) => piece
    :dropped(_) => none
  }
}
