// Ranks the ways to write the last piece of a list, best first.

import ./dialect { Code, Dialect }
import ./fields { Piece }
import ./keeping { has_code, leaves_room }
import ./matching { code_proposals, offers_codes, spells }
import ./outcome { accounts_for_end, harm_of_dropping, written_pieces }
import ./phrases { literal_proposals, offers_text }
import ./proposal { Proposal, is_clear, is_sound }
import ./reader { first_token }

// A shorthand that saves fields comes first. Otherwise each proposal is judged together with what
// it leaves for the piece before it. In Go, "_" and an unpadded day can't both be kept, and it's
// better to pad the day than to drop the "_".
pub fn ranked_proposals(pieces: [Piece], dialect: Dialect) -> List<Proposal> {
  require pieces.size > 0
  claim every proposal in result { is_sound(proposal, pieces, dialect) }
  claim offers_text(result, pieces, dialect)
  claim if leaves_room(pieces[..pieces.size - 1], dialect) {
    every code in dialect.codes {
      if code.pieces == [pieces[pieces.size - 1]] { comes_before_stand_ins(code, result) }
    }
  }

  ways = ways_to_write(pieces, dialect)
  ranks = ways.map(way => rank(way, pieces, dialect))
  order = ranks.sorted_indexes((a, b) => a < b)
  ranked = order.map(index => ways[index])

  // The piece's own code does no harm, and a stand-in does some, so the code is sorted before it.
  prove every code in dialect.codes {
    if leaves_room(pieces[..pieces.size - 1], dialect)
        and code.pieces == [pieces[pieces.size - 1]] {
      comes_before_stand_ins(code, ranked)
    }
  } by {
    spec harmless = Rank { minus_fields_saved: 0, harm: 0 }
    prove any at, way in ways { spells(way, code) and ranks[at] == harmless }
    prove any at, way in ranked { spells(way, code) and ranks[order[at]] == harmless }
    prove every at, way in ranked {
      if way.outcomes.last() is some(:replaced(_, _)) { harmless < ranks[order[at]] }
    }
  }

  ranked
}

pub spec fn comes_before_stand_ins(code: Code, ways: [Proposal]) -> Bool {
  any at, way in ways {
    spells(way, code)
      and every earlier in ways[..at] { earlier.outcomes.last() is not some(:replaced(_, _)) }
  }
}

// Lower is better, and the harm only breaks a tie.
data Rank {
  minus_fields_saved: Int,
  harm: Int,  // This counts the piece before the proposal too.
}

Rank is Ordered

fn rank(way: Proposal, pieces: [Piece], dialect: Dialect) -> Rank {
  require way.outcomes.size <= pieces.size

  spec has_exact_code =
    accounts_for_end(way.outcomes, pieces) and has_code(pieces[pieces.size - 1], dialect)
  claim if has_exact_code
      and way.outcomes is [:kept(_)]
      and leaves_room(pieces[..pieces.size - 1], dialect)
      and is_clear(way.spelling, dialect) {
    result.minus_fields_saved == 0 and result.harm == 0
  }

  claim if has_exact_code and way.outcomes.last() is some(:replaced(_, _)) {
    result.minus_fields_saved == 0 and result.harm > 0
  }

  Rank {
    minus_fields_saved: -way.fields_saved(dialect),
    harm: way.harm() + harm_to_previous(way, pieces, dialect),
  }
}

fn harm_to_previous(next: Proposal, pieces: [Piece], dialect: Dialect) -> Int {
  require next.outcomes.size <= pieces.size
  claim 0 <= result <= harm_of_dropping
  claim if leaves_room(pieces[..pieces.size - next.outcomes.size], dialect)
      and is_clear(next.spelling, dialect) {
    result == 0
  }

  before = pieces[..pieces.size - next.outcomes.size]
  if before.is_empty() { return 0 }

  for way in ways_to_write(before, dialect) {
    token = first_token(way.spelling + copy next.spelling, dialect)
    if token?.size == way.spelling.size and token?.pieces == written_pieces(way.outcomes) {
      return way.harm()
    }
  }

  harm_of_dropping
}

fn ways_to_write(pieces: [Piece], dialect: Dialect) -> List<Proposal> {
  require pieces.size > 0
  claim every proposal in result { is_sound(proposal, pieces, dialect) }
  claim offers_text(result, pieces, dialect)
  claim offers_codes(result, pieces, dialect)

  :literal(c) = pieces[pieces.size - 1] else return code_proposals(pieces, dialect)
  literal_proposals(c, pieces, dialect) + code_proposals(pieces, dialect)
}
