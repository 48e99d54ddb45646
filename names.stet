// Keeps a name from becoming a number just to keep a neighbor's padding.
//
// Each stand-in counts as one loss, so the usual choice can lose a name to save a padding. Where it
// may, the other choices are compared with it a piece at a time.

import ./dialect { Code, Dialect }
import ./draft { Draft }
import ./fields { Field, Piece }
import ./keeping { has_code }
import ./outcome { Outcome, accounts_for_end, written_pieces }
import ./proposals { Proposal, fits, proposals }
import ./reader { first_token }
import ./stand_ins { can_stand_in, distance }

pub fn is_name(piece: Piece) -> Bool { piece is :field(found) and found.style.is_name() }

fn loses_name(outcome: Outcome) -> Bool {
  outcome is :replaced(wanted, written) and wanted.style.is_name() and written.style.is_number()
}

// What one choice loses that another doesn't.
pub type Price = nothing | padding | more

// Returns none unless `other` has a name where `usual` has made it a number.
pub fn price_of_name(other: [Outcome], usual: [Outcome]) -> Price? {
  require other.size == usual.size

  var spares_name = false, highest = Price.nothing
  for at, outcome in other {
    if loses_name(usual[at]) and outcome.written().map(is_name) == true { spares_name = true }
    price = price_of(outcome, usual[at])
    if Int(price) > Int(highest) { highest = price }
  }

  if spares_name { highest } else { none }
}

fn price_of(other: Outcome, usual: Outcome) -> Price {
  if other == usual or other is :kept(_) or usual is :dropped(_) { return :nothing }
  (:replaced(wanted, written), some(:field(expected))) = (other, usual.written()) else return :more
  is_repadded = written.meaning == expected.meaning and is_digits(written) and is_digits(expected)
  if is_repadded { return :padding }
  if distance(wanted, written) <= distance(wanted, expected) { :nothing } else { :more }
}

fn is_digits(field: Field) -> Bool {
  field.style is :unpadded | :zero_padded(_) | :space_padded(_)
}

// If `usual` fits in front of the draft, but keeps a padding at the cost of a name, this returns
// the first of the ways that fits and spares the name.
pub fn way_to_spare_name(
  usual: Proposal,
  ways: [Proposal],
  pieces: [Piece],
  is_apart: Bool,
  dialect: Dialect,
  edit draft: Draft,
) -> Proposal? {
  proved require ways.has(usual), every way in ways { accounts_for_end(way.outcomes, pieces) }
  claim draft.chars() == (old draft).chars()
  claim if result is some(way) {
    ways.has(way)
      and fits(usual, draft.chars(), dialect)
      and fits(way, draft.chars(), dialect)
      and if is_apart and has_code(pieces[pieces.size - 1], dialect) { way.harm() <= usual.harm() }
  }

  start = try name_at_risk(usual, ways, pieces, dialect)

  // A field that has a code of its own and stands apart is kept, whatever that costs.
  must_keep = is_apart and dialect.codes.any(code => code.pieces == pieces.last_items(1))
  others = ways.filter(way => {
    not way.outcomes.any(loses_name) and not (must_keep and way.harm() > usual.harm())
  })

  if others.is_empty() { return none }

  // Losing one padding can cost the next, and at last a field, as in Java's "ddppdppM". Looking no
  // further than the name before keeps the writer's time linear.
  count = pieces.size - (pieces[..start].find_last_where(is_name) else 0)
  expected = try foresee(usual, pieces, count, dialect, edit draft)

  var first: Proposal? = none
  for way in others {
    invariant draft.chars() == (old draft).chars()
    invariant if first is some(found) { others.has(found) and fits(found, draft.chars(), dialect) }

    outcomes = foresee(way, pieces, count, dialect, edit draft) else continue
    match price_of_name(outcomes, expected) {
      some(:padding) => return first else way
      some(:nothing) => first = first else way
      some(:more) | none => {}
    }
  }

  none
}

// Finds where a name may become a number, either in `usual` or just before it.
fn name_at_risk(usual: Proposal, ways: [Proposal], pieces: [Piece], dialect: Dialect) -> Size? {
  proved require ways.has(usual), every way in ways { way.outcomes.size <= pieces.size }
  claim if result is some(at) { at <= pieces.size }

  end = pieces.size - usual.outcomes.size
  if usual.outcomes.any(loses_name) { return end }
  if not usual.outcomes.any(outcome => outcome.written() is some(:field(_))) { return none }

  // Its neighbors are the last piece that can be written, and any that a shorthand would take in.
  previous = try pieces[..end].find_last_where(piece => may_be_written(piece, dialect))
  longest = try ways.max_by(way => way.outcomes.size)
  start = min(previous, pieces.size - longest.outcomes.size)
  start + try pieces[start..end].find_where(piece => is_shut_out(piece, usual, dialect))
}

fn may_be_written(piece: Piece, dialect: Dialect) -> Bool {
  :field(wanted) = piece else return true
  dialect.codes.any(code => holds(code, other => other == wanted or can_stand_in(wanted, other)))
}

// The piece is a name, and the dialect has one for it, but none that can stand alone before `next`.
fn is_shut_out(piece: Piece, next: Proposal, dialect: Dialect) -> Bool {
  :field(wanted) = piece else return false
  if not wanted.style.is_name() { return false }

  var has_name = false
  for code in dialect.codes {
    if not holds(code, other => other.meaning == wanted.meaning and other.style.is_name()) {
      continue
    }

    token = first_token(code.spelling.char_list() + copy next.spelling, dialect)
    if code.pieces.size == 1 and token?.size == code.spelling.char_count() { return false }
    has_name = true
  }

  has_name
}

fn holds(code: Code, is_sought: pure fn(Field) -> Bool) -> Bool {
  code.pieces.any(piece => piece is :field(found) and is_sought(found))
}

// Returns what would become of the last `count` pieces, if `first` were written and then each name
// that could stay one did. It's none if `first` doesn't fit.
fn foresee(
  first: Proposal,
  pieces: [Piece],
  count: Size,
  dialect: Dialect,
  edit draft: Draft,
) -> List<Outcome>? {
  require count <= pieces.size
  claim draft.chars() == (old draft).chars()
  claim if result is some(outcomes) {
    outcomes.size == count and fits(first, draft.chars(), dialect)
  }

  size = draft.chars().size
  if not try_write(first, dialect, edit draft) { return none }

  var backward = first.outcomes.reversed()
  while backward.size < count {
    decreases count - backward.size

    outcomes = write_names_first(pieces[..pieces.size - backward.size], dialect, edit draft)
    backward.append(outcomes.reversed())
  }

  draft.keep_last(size)
  backward[..count].reversed()
}

fn write_names_first(pieces: [Piece], dialect: Dialect, edit draft: Draft) -> List<Outcome> {
  require pieces.size > 0
  claim result.size > 0 and draft.chars().ends_with((old draft).chars())

  for way in proposals(pieces, dialect).sorted_by(way => way.outcomes.any(loses_name)) {
    if try_write(way, dialect, edit draft) { return way.outcomes }
  }

  [:dropped(pieces[pieces.size - 1])]
}

fn try_write(way: Proposal, dialect: Dialect, edit draft: Draft) -> Bool {
  draft.try_prepend(way.spelling, written_pieces(way.outcomes), dialect)
}
