// Finds the codes of a table that can write the last pieces of a list.

import ./dialect { Code, Dialect }
import ./fields { Piece }
import ./grammar { spelled }
import ./outcome { Outcome, accounts_for_end, output_of }
import ./proposal { Proposal, is_sound }
import ./stand_ins { can_stand_in }

// Exact codes come first, and then stand-ins from the nearest. Among equals, a code for one piece
// comes before a shorthand, so "%Y-%m-%d" isn't written as "%F".
pub fn code_proposals(pieces: [Piece], dialect: Dialect) -> List<Proposal> {
  require pieces.size > 0
  claim every proposal in result { is_sound(proposal, pieces, dialect) }
  claim offers_codes(result, pieces, dialect)

  found = dialect.codes.filter_map(code => propose_code(code, pieces))
  found.sorted_by(proposal => (proposal.distance(), proposal.outcomes.size))
}

pub spec fn offers_codes(ways: [Proposal], pieces: [Piece], dialect: Dialect) -> Bool {
  every code in dialect.codes {
    if code.pieces.size == 1 and code.pieces.last() == pieces.last() {
      any way in ways { spells(way, code) }
    }
  }
}

// The proposal is to write this code, for just the piece that it stands for.
pub spec fn spells(way: Proposal, code: Code) -> Bool {
  way.spelling == spelled(code.spelling)
    and way.outcomes is [:kept(piece)]
    and code.pieces == [piece]
}

// A code's last piece may be a stand-in, but any before it have to match. This and `outcome_of` run
// for each row of the table at each piece, so a translation is a third quicker with them inline.
pub inline fn propose_code(code: Code, pieces: [Piece]) -> Proposal? {
  require pieces.size > 0
  claim if result is some(proposal) {
    accounts_for_end(proposal.outcomes, pieces)
      and proposal.outcomes.last() is not some(:dropped(_))
      and every outcome in proposal.outcomes[..proposal.outcomes.size - 1] { outcome is :kept(_) }
  }

  claim if result is some(proposal) { output_of(proposal.outcomes) == code.pieces }
  claim if code.pieces == [pieces[pieces.size - 1]] {
    result is some(proposal) and spells(proposal, code)
  }

  leading = code.pieces[..code.pieces.size - 1]
  last = try outcome_of(pieces[pieces.size - 1], code.pieces[leading.size])
  if not pieces[..pieces.size - 1].ends_with(leading) { return none }
  Proposal {
    spelling: code.spelling.char_list(),
    outcomes: leading.map(piece => Outcome.kept(piece)) + [last],
  }
}

inline fn outcome_of(wanted: Piece, offered: Piece) -> Outcome? {
  match (wanted, offered) {
    _ if offered == wanted => :kept(wanted)
    (:field(a), :field(b)) if can_stand_in(a, b) => :replaced(a, b)
    else => none
  }
}
