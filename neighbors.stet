// Shows a field together with the nearest field on each side, and the text that parts them.

import ./fields { Field, Meaning, Piece }

// A side has no neighbor if there's only text between the field and that end of the pattern.
pub data Place { field: Field, left: Neighbor?, right: Neighbor? }

pub data Neighbor { field: Field, gap: Gap }

// The text between a field and its neighbor.
pub type Gap = nothing | one(Char) | longer

// Says whether any field with this meaning is in a place that passes the test.
pub fn any_place_of(meaning: Meaning, pieces: [Piece], passes: pure fn(Place) -> Bool) -> Bool {
  for at, piece in pieces {
    :field(field) = piece else continue
    if field.meaning != meaning { continue }

    place = Place { field, left: last_field(pieces[..at]), right: first_field(pieces[at + 1..]) }
    if passes(place) { return true }
  }

  false
}

pub fn Place.follows(self, meanings: [Meaning]) -> Bool {
  @left is some(left) and meanings.has(left.field.meaning)
}

pub fn Place.precedes(self, meanings: [Meaning]) -> Bool {
  @right is some(right) and meanings.has(right.field.meaning)
}

pub fn Place.is_beside(self, meanings: [Meaning]) -> Bool {
  @follows(meanings) or @precedes(meanings)
}

fn last_field(before: [Piece]) -> Neighbor? {
  for at, piece in reverse before {
    if piece is :field(field) { return Neighbor { field, gap: gap_of(before[at + 1..]) } }
  }

  none
}

fn first_field(after: [Piece]) -> Neighbor? {
  for at, piece in after {
    if piece is :field(field) { return Neighbor { field, gap: gap_of(after[..at]) } }
  }

  none
}

fn gap_of(text: [Piece]) -> Gap {
  match text {
    [] => :nothing
    [:literal(c)] => :one(c)
    else => :longer
  }
}
