// One way to write the last pieces of a list. Its spelling may be wrong for its place, since the
// writer reads each one back before it uses it.

import ./dialect { Dialect }
import ./fields { Piece }
import ./grammar { reads_as }
import ./keeping { has_code }
import ./outcome { Outcome, accounts_for_end, harm_of, output_of }
import ./quotes
import ./stand_ins { Distance, distance, exact }

// One token, which accounts for as many of the last pieces as it has outcomes.
pub data Proposal { spelling: List<Char>, outcomes: List<Outcome> }

// Counts the fields that a shorthand keeps, and that have no code of their own. None is saved at
// the price of replacing a field that has one.
pub fn Proposal.fields_saved(self, dialect: Dialect) -> Size {
  if @outcomes.last() is some(:replaced(wanted, _)) and dialect.has_own_code(wanted) { return 0 }
  @outcomes.count(outcome => outcome is :kept(:field(kept)) and not dialect.has_own_code(kept))
}

pub fn Proposal.harm(self) -> Int { @outcomes.last().map(harm_of) else 0 }

pub fn Proposal.distance(self) -> Distance {
  if @outcomes.last() is some(:replaced(wanted, written)) {
    distance(wanted, written)
  } else {
    exact
  }
}

pub spec fn is_sound(proposal: Proposal, pieces: [Piece], dialect: Dialect) -> Bool {
  accounts_for_end(proposal.outcomes, pieces) and loses_little(proposal.outcomes, dialect)
}

// Only the last piece may be replaced, and only a field that has no code may be dropped.
spec fn loses_little(outcomes: [Outcome], dialect: Dialect) -> Bool {
  every i, outcome in outcomes {
    match outcome {
      :kept(_) => true
      :replaced(_, _) => i == outcomes.size - 1
      :dropped(piece) => piece is :field(_) and not has_code(piece, dialect)
    }
  }
}

pub spec fn fits(way: Proposal, rest: [Char], dialect: Dialect) -> Bool {
  reads_as(way.spelling, rest, output_of(way.outcomes), dialect)
}

pub spec fn always_fits(way: Proposal, dialect: Dialect) -> Bool {
  every rest: List<Char> {
    if is_clear(rest, dialect) { fits(way, rest, dialect) }
  }
}

// Says whether quoted text can go in front of these characters.
pub spec fn is_clear(rest: [Char], dialect: Dialect) -> Bool {
  if dialect.notation is :repeated_letter(quoting) { quotes.can_follow_quote(rest, quoting) }
}
