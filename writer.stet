// Writes pieces in a dialect, and says what became of each.

import ./dialect { Dialect }
import ./draft { Draft }
import ./fields { Piece }
import ./grammar { reading, reads_as, spelled }
import ./keeping { has_code, keeps_fields, keeps_text, leaves_room }
import ./names { way_to_spare_name }
import ./outcome { Outcome, accounts_for, accounts_for_end, output_of, written_pieces }
import ./proposals { fits, last_phrase, proposals, text_only }
import ./quotes { text_in }

pub data Written { pattern: Text, outcomes: List<Outcome> }

pub fn write_pattern(pieces: [Piece], dialect: Dialect) -> Written {
  claim accounts_for(result.outcomes, pieces)
  claim keeps_text(result.outcomes, dialect)
  claim keeps_fields(result.outcomes, pieces, 0, dialect)
  claim reading(result.pattern.char_list(), dialect) is some(read_back)
    and read_back == output_of(result.outcomes)

  var draft = Draft.new(), backward = List<Outcome>()
  while backward.size < pieces.size {
    // What's promised of the whole pattern already holds for the end that's been written.
    invariant backward.size <= pieces.size
      and accounts_for(backward.reversed(), pieces[pieces.size - backward.size..])

    // That end has kept all the text and fields that it had to.
    invariant keeps_text(backward, dialect)
    invariant keeps_fields(backward.reversed(), pieces, pieces.size - backward.size, dialect)
    invariant reading(draft.chars(), dialect) is some(so_far)
      and so_far == output_of(backward.reversed())

    end = pieces.size - backward.size
    spec later = backward.reversed()
    proof apart_field_fits(pieces, end, later, draft.chars(), dialect)
    outcomes = write_last(pieces[..end], touches_no_field(pieces, end - 1), dialect, edit draft)
    backward.append(outcomes.reversed())

    // The new outcomes go in front of the others, just as their token did.
    prove backward.reversed() == outcomes + later
  }

  Written { pattern: Text.from_chars(draft.chars()), outcomes: backward.reversed() }
}

fn touches_no_field(pieces: [Piece], at: Size) -> Bool {
  pieces.get(at - 1) is not some(:field(_)) and pieces.get(at + 1) is not some(:field(_))
}

// Deals with at least the last piece, which is dropped if no way to write it reads back.
fn write_last(
  pieces: [Piece],
  is_apart: Bool,
  dialect: Dialect,
  edit draft: Draft,
) -> List<Outcome> {
  require pieces.size > 0
  claim accounts_for_end(result, pieces)
  claim keeps_text(result, dialect)
  claim every outcome in result[..result.size - 1] {
    outcome is :kept(_) or not has_code(outcome.wanted(), dialect)
  }

  claim if is_apart and has_fitting_code(pieces, (old draft).chars(), dialect) {
    result.last() is some(:kept(_))
  }

  claim if reading((old draft).chars(), dialect) is some(rest) {
    reading(draft.chars(), dialect) is some(all) and all == output_of(result) + rest
  }

  spec after = draft.chars()
  ways = proposals(pieces, dialect)
  for at, proposal in ways {
    invariant draft.chars() == after
    invariant every way in ways[..at] { not fits(way, after, dialect) }

    chosen = way_to_spare_name(proposal, ways, pieces, is_apart, dialect, edit draft) else proposal
    written = written_pieces(chosen.outcomes)
    if draft.try_prepend(chosen.spelling, written, dialect) { return chosen.outcomes }
  }

  // In a table written by hand, text can come straight before quotes that it wasn't planned with.
  last = pieces[pieces.size - 1]
  if last is :literal(_) and dialect.notation.apostrophes() is some(quoting) {
    phrase = last_phrase(pieces, quoting, dialect)
    draft.prepend_in_apostrophes(text_in(phrase), dialect)
    return text_only(phrase)
  }

  [:dropped(last)]
}

// The last piece has a code that reads back in front of `rest`, and no need to make room.
spec fn has_fitting_code(pieces: [Piece], rest: [Char], dialect: Dialect) -> Bool {
  pieces.size > 0
    and leaves_room(pieces[..pieces.size - 1], dialect)
    and any code in dialect.codes {
      code.pieces == [pieces[pieces.size - 1]]
        and reads_as(spelled(code.spelling), rest, code.pieces, dialect)
    }
}

proof fn apart_field_fits(
  pieces: [Piece],
  end: Int,
  later: [Outcome],
  rest: [Char],
  dialect: Dialect,
) {
  require 1 <= end <= pieces.size, accounts_for(later, pieces[end..]), keeps_text(later, dialect)
  require reading(rest, dialect) is some(so_far) and so_far == output_of(later)
  claim if keeping.stands_apart(pieces, end - 1, dialect) {
    has_fitting_code(pieces[..end], rest, dialect)
  }

  prove every code in dialect.codes {
    if keeping.is_set_off(code, pieces[end..], dialect) {
      reads_as(spelled(code.spelling), rest, code.pieces, dialect)
    }
  } by {
    // The text after the field was kept, so it's the first piece of what's been written.
    if later.size > 0 { prove output_of(later[..1]) == [pieces[end]] }

    keeping.set_off_code_reads_back(code, rest, pieces[end..], dialect)
  }
}
