// Finds where the writer's favorite way may cost a name. Only there is it worth trying the others.

import ./dialect { Code, Dialect }
import ./fields { Field, Piece }
import ./names { loses_name }
import ./proposal { Proposal }
import ./reader { first_token }
import ./stand_ins { can_stand_in }

// Finds where a name may become a number, either in `favorite` or just before it.
pub fn name_at_risk(
  favorite: Proposal,
  ways: [Proposal],
  pieces: [Piece],
  dialect: Dialect,
) -> Size? {
  proved require ways.has(favorite), every way in ways { way.outcomes.size <= pieces.size }
  claim if result is some(at) { at <= pieces.size }

  end = pieces.size - favorite.outcomes.size
  if favorite.outcomes.any(loses_name) { return end }
  if not favorite.outcomes.any(outcome => outcome.written() is some(:field(_))) { return none }

  // Its neighbors are the last piece that can be written, and any that a shorthand would take in.
  previous = try pieces[..end].find_last_where(piece => may_be_written(piece, dialect))
  longest = try ways.max_by(way => way.outcomes.size)
  start = min(previous, pieces.size - longest.outcomes.size)
  start + try pieces[start..end].find_where(piece => is_shut_out(piece, favorite, dialect))
}

fn may_be_written(piece: Piece, dialect: Dialect) -> Bool {
  :field(wanted) = piece else return true
  dialect.codes.any(code => holds(code, other => other == wanted or can_stand_in(wanted, other)))
}

// The piece is a name, and the dialect has one for it, but none that can stand alone before `next`.
fn is_shut_out(piece: Piece, next: Proposal, dialect: Dialect) -> Bool {
  :field(wanted) = piece else return false
  if not wanted.style.is_name() { return false }

  var has_name = false
  for code in dialect.codes {
    if not holds(code, other => other.meaning == wanted.meaning and other.style.is_name()) {
      continue
    }

    token = first_token(code.spelling.char_list() + copy next.spelling, dialect)
    if code.pieces.size == 1 and token?.size == code.spelling.char_count() { return false }
    has_name = true
  }

  has_name
}

fn holds(code: Code, is_sought: pure fn(Field) -> Bool) -> Bool {
  code.pieces.any(piece => piece is :field(found) and is_sought(found))
}
