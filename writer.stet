// Writes pieces in a dialect, and says what became of each.

import ./dialect { Dialect }
import ./draft { Draft }
import ./fields { Piece }
import ./grammar { reading, reads_as, spelled }
import ./keeping { has_code, keeps_fields, keeps_text, leaves_room }
import ./name_risk { name_at_risk }
import ./names { find_winning_rival, is_name, loses_name }
import ./outcome {
  Outcome, accounts_for, accounts_for_end, fields_dropped, output_of, written_pieces,
}
import ./phrases { last_phrase }
import ./proposal { Proposal, fits }
import ./quotes { text_in }
import ./ranking { ranked_proposals }

pub data Written { pattern: Text, outcomes: List<Outcome> }

pub fn write_pattern(pieces: [Piece], dialect: Dialect) -> Written {
  claim accounts_for(result.outcomes, pieces)
  claim keeps_text(result.outcomes, dialect)
  claim keeps_fields(result.outcomes, pieces, 0, dialect)
  claim reading(result.pattern.char_list(), dialect) is some(read_back)
    and read_back == output_of(result.outcomes)

  var draft = Draft.new(), backward = List<Outcome>()
  while backward.size < pieces.size {
    // What's promised of the whole pattern already holds for the end that's been written.
    invariant backward.size <= pieces.size
      and accounts_for(backward.reversed(), pieces[pieces.size - backward.size..])

    // That end has kept all the text and fields that it had to.
    invariant keeps_text(backward, dialect)
    invariant keeps_fields(backward.reversed(), pieces, pieces.size - backward.size, dialect)
    invariant reading(draft.chars(), dialect) is some(so_far)
      and so_far == output_of(backward.reversed())

    end = pieces.size - backward.size
    spec later = backward.reversed()
    proof apart_field_fits(pieces, end, later, draft.chars(), dialect)
    outcomes = write_last(pieces[..end], has_field_beside(pieces, end - 1), dialect, edit draft)
    backward.append(outcomes.reversed())

    // The new outcomes go in front of the others, just as their token did.
    prove backward.reversed() == outcomes + later
  }

  Written { pattern: Text.from_chars(draft.chars()), outcomes: backward.reversed() }
}

fn has_field_beside(pieces: [Piece], at: Size) -> Bool {
  pieces.get(at - 1) is some(:field(_)) or pieces.get(at + 1) is some(:field(_))
}

// Deals with at least the last piece, which is dropped if no way to write it reads back.
fn write_last(
  pieces: [Piece],
  touches_field: Bool,
  dialect: Dialect,
  edit draft: Draft,
) -> List<Outcome> {
  require pieces.size > 0
  claim accounts_for_end(result, pieces)
  claim keeps_text(result, dialect)
  claim every outcome in result[..result.size - 1] {
    outcome is :kept(_) or not has_code(outcome.wanted(), dialect)
  }

  claim if not touches_field and has_fitting_code(pieces, (old draft).chars(), dialect) {
    result.last() is some(:kept(_))
  }

  claim if reading((old draft).chars(), dialect) is some(rest) {
    reading(draft.chars(), dialect) is some(all) and all == output_of(result) + rest
  }

  // The favorite is the first way that fits. It nearly always wins, so it's written at once.
  ways = ranked_proposals(pieces, dialect)
  size = draft.chars().size
  if write_first_fit(ways, dialect, edit draft) is some(at) {
    favorite = ways[at]
    name_at = name_at_risk(favorite, ways, pieces, dialect) else return favorite.outcomes
    rivals = rivals_of(favorite, ways[at + 1..], pieces, touches_field, dialect)
    if rivals.is_empty() { return favorite.outcomes }

    draft.keep_last(size)
    winner = choose_winner(favorite, rivals, pieces, name_at, dialect, edit draft)
    if not try_write(winner, dialect, edit draft) { never }
    return winner.outcomes
  }

  // In a table written by hand, text can come straight before quotes that it wasn't planned with.
  last = pieces[pieces.size - 1]
  if last is :literal(_) and dialect.notation.apostrophes() is some(quoting) {
    phrase = last_phrase(pieces, quoting, dialect)
    draft.prepend_in_apostrophes(text_in(phrase), dialect)
    return fields_dropped(phrase)
  }

  [:dropped(last)]
}

// Writes the first of the ways that reads back in front of the draft, and returns its position.
fn write_first_fit(ways: [Proposal], dialect: Dialect, edit draft: Draft) -> Size? {
  spec after = (old draft).chars()
  claim if result is some(at) {
    at < ways.size and fits(ways[at], after, dialect) and draft.chars() == ways[at].spelling + after
  } else {
    draft.chars() == after
  }

  claim every way in ways[..result else ways.size] { not fits(way, after, dialect) }

  for at, way in ways {
    invariant draft.chars() == after

    if try_write(way, dialect, edit draft) { return at }
  }

  none
}

fn try_write(way: Proposal, dialect: Dialect, edit draft: Draft) -> Bool {
  draft.try_prepend(way.spelling, written_pieces(way.outcomes), dialect)
}

// Returns those of the later ways that may be written in the favorite's place, to spare a name.
fn rivals_of(
  favorite: Proposal,
  later: [Proposal],
  pieces: [Piece],
  touches_field: Bool,
  dialect: Dialect,
) -> List<Proposal> {
  // Keeping a field that `keeping.stands_apart` outranks sparing a name. This test is simpler and
  // wider than that one, since it doesn't ask what the text beside the field is.
  outranks_name =
    not touches_field and dialect.codes.any(code => code.pieces == pieces.last_items(1))
  later.filter(way => {
    not way.outcomes.any(loses_name) and not (outranks_name and way.harm() > favorite.harm())
  })
}

// Returns the favorite, or the rival that beats it, where the name at `name_at` is at risk.
fn choose_winner(
  favorite: Proposal,
  rivals: [Proposal],
  pieces: [Piece],
  name_at: Size,
  dialect: Dialect,
  edit draft: Draft,
) -> Proposal {
  require name_at <= pieces.size
  claim draft.chars() == (old draft).chars()
  claim result == favorite or (rivals.has(result) and fits(result, draft.chars(), dialect))

  // Losing one padding can cost the next, and at last a field, as in Java's "ddppdppM". Looking no
  // further than the name before keeps the writer's time linear.
  count = pieces.size - (pieces[..name_at].find_last_where(is_name) else 0)
  expected = foresee(favorite, pieces, count, dialect, edit draft) else return favorite
  winner = find_winning_rival(expected, rivals, rival => {
    foresee(rival, pieces, count, dialect, edit draft)
  })

  if winner is some(at) { rivals[at] } else { favorite }
}

// Returns what would become of the last `count` pieces, if `first` were written and then each name
// that could stay one did. It's none if `first` doesn't fit. This can't call `write_last`, which
// would look ahead in turn, and may join quotes in a way that can't be taken back.
fn foresee(
  first: Proposal,
  pieces: [Piece],
  count: Size,
  dialect: Dialect,
  edit draft: Draft,
) -> List<Outcome>? {
  require count <= pieces.size
  claim draft.chars() == (old draft).chars()
  claim if result is some(outcomes) {
    outcomes.size == count and fits(first, draft.chars(), dialect)
  }

  size = draft.chars().size
  if not try_write(first, dialect, edit draft) { return none }

  var backward = first.outcomes.reversed()
  while backward.size < count {
    decreases count - backward.size
    invariant draft.chars().ends_with((old draft).chars())

    end = pieces.size - backward.size
    names_first =
      ranked_proposals(pieces[..end], dialect).sorted_by(way => way.outcomes.any(loses_name))
    match write_first_fit(names_first, dialect, edit draft) {
      some(at) => backward.append(names_first[at].outcomes.reversed())
      none => backward.push(:dropped(pieces[end - 1]))
    }
  }

  draft.keep_last(size)
  backward[..count].reversed()
}

// The last piece has a code that reads back in front of `rest`, and no need to make room.
spec fn has_fitting_code(pieces: [Piece], rest: [Char], dialect: Dialect) -> Bool {
  pieces.size > 0
    and leaves_room(pieces[..pieces.size - 1], dialect)
    and any code in dialect.codes {
      code.pieces == [pieces[pieces.size - 1]]
        and reads_as(spelled(code.spelling), rest, code.pieces, dialect)
    }
}

proof fn apart_field_fits(
  pieces: [Piece],
  end: Int,
  later: [Outcome],
  rest: [Char],
  dialect: Dialect,
) {
  require 1 <= end <= pieces.size, accounts_for(later, pieces[end..]), keeps_text(later, dialect)
  require reading(rest, dialect) is some(so_far) and so_far == output_of(later)
  claim if keeping.stands_apart(pieces, end - 1, dialect) {
    has_fitting_code(pieces[..end], rest, dialect)
  }

  prove every code in dialect.codes {
    if keeping.is_set_off(code, pieces[end..], dialect) {
      reads_as(spelled(code.spelling), rest, code.pieces, dialect)
    }
  } by {
    // The text after the field was kept, so it's the first piece of what's been written.
    if later.size > 0 { prove output_of(later[..1]) == [pieces[end]] }

    keeping.set_off_code_reads_back(code, rest, pieces[end..], dialect)
  }
}
