// The parts that a pattern is cut into, where no one pattern can say it all.

import ./dialect { Dialect }
import ./fields { Piece, is_only_text }
import ./grammar { as_literals, reading, spelled }

// Format each with the same moment, and join the results.
pub type Part =
  | text(Text)     // Print it as it is. It's never empty, or next to other text.
  | pattern(Text)  // A pattern for the target, which has at least one field.
  // The same, but remove up to this many characters from the front of what it prints.
  | clipped(Text, Size)

// What parts mean, if each is read back alone and they're joined without what's clipped.
pub spec fn joined(parts: [Part], dialect: Dialect) -> [Piece] {
  parts.flat_map(part => meaning_of(part, dialect))
}

// `is_well_formed` rules out the parts that this finds no meaning for.
pub spec fn meaning_of(part: Part, dialect: Dialect) -> [Piece] {
  match part {
    :text(text) => as_literals(spelled(text))
    :pattern(pattern) => reading(spelled(pattern), dialect) else []
    :clipped(pattern, count) => {
      pieces = reading(spelled(pattern), dialect) else return []
      if count <= pieces.size { pieces[count..] } else { [] }
    }
  }
}

// Text isn't empty, a pattern has a field, and a clip takes just the text before the first one.
pub spec fn is_well_formed(part: Part, dialect: Dialect) -> Bool {
  match part {
    :text(text) => spelled(text).size > 0
    :pattern(pattern) =>
      reading(spelled(pattern), dialect) is some(pieces) and not is_only_text(pieces)
    :clipped(pattern, count) =>
      reading(spelled(pattern), dialect) is some(pieces) and is_clip(count, pieces)
  }
}

pub spec fn is_clip(count: Int, pieces: [Piece]) -> Bool {
  0 < count < pieces.size and is_only_text(pieces[..count]) and pieces[count] is :field(_)
}

pub spec fn are_well_formed(parts: [Part], dialect: Dialect) -> Bool {
  (every part in parts { is_well_formed(part, dialect) })
    and every at in 1..parts.size { not (parts[at - 1] is :text(_) and parts[at] is :text(_)) }
}
