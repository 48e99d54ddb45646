// Decides what becomes of each piece of a pattern that may be cut into parts.
//
// A cut can keep any two codes apart, so nothing here depends on how they're spelled.

import ./dialect { Dialect }
import ./fields { Piece }
import ./forms { Form, forms_of }
import ./outcome { Outcome }
import ./proposals { Proposal, has_own_code, propose_code, text_only }
import ./stand_ins { Distance }

// The pieces that one code writes. With no form, it's a character of text or a dropped field.
pub data Step { outcomes: List<Outcome>, form: Frozen<Form>? }

// Returns the steps that lose the least. They only have a shorthand or a clip if a field needs it.
pub fn plan_steps(pieces: [Piece], dialect: Dialect) -> List<Step> {
  var choices = choose_steps(pieces, dialect), backward = List<Step>()
  while choices.pop() is some(choice) {
    choices.truncate(choices.size + 1 - choice.step.outcomes.size)
    backward.push(choice.step)
  }

  backward.reverse()
  backward
}

// Parts keep all text, and each field that has a code of its own.
pub fn must_keep(piece: Piece, dialect: Dialect) -> Bool {
  :field(wanted) = piece else return true
  has_own_code(wanted, dialect)
}

// The last step of a plan for the pattern's first pieces.
data Choice { step: Step, rank: Rank }

// Lower is better, and each field only breaks a tie in those above it. The table's order is last.
data Rank {
  harm: Int,  // This counts the whole plan.
  // These two choose the stand-in that a field would get alone.
  stands_in_by_shorthand: Bool,
  distance: Distance,
  clips: Int,  // This counts the whole plan.
  // These two choose between shorthands as the ordinary translation does.
  minus_fields_saved: Int,
  size: Size,
}

Rank is Ordered

// Makes a choice for the first piece, the first two, and so on. Shorthands can overlap, so taking
// whichever saves the most at one place could lose more at another.
fn choose_steps(pieces: [Piece], dialect: Dialect) -> List<Choice> {
  offered = forms_of(dialect)
  var choices = List<Choice>()
  for at in 0..pieces.size {
    choices.push(choose_last(pieces[..at + 1], choices, offered, dialect))
  }

  choices
}

fn choose_last(
  pieces: [Piece],
  earlier: [Choice],
  offered: [Frozen<Form>],
  dialect: Dialect,
) -> Choice {
  require pieces.size == earlier.size + 1

  is_required = must_keep(pieces[earlier.size], dialect)
  var choices = List<Choice>()
  without_code = Proposal { spelling: [], outcomes: text_only(pieces[earlier.size..]) }
  if not is_required or without_code.harm() == 0 {
    choices.push(ranked(without_code, none, earlier, dialect))
  }

  for form in offered {
    way = propose_code(form.code, pieces) else continue
    if not is_required or way.harm() == 0 { choices.push(ranked(way, form, earlier, dialect)) }
  }

  choices.min_by(choice => choice.rank) else never
}

fn ranked(
  take way: Proposal,
  take form: Frozen<Form>?,
  earlier: [Choice],
  dialect: Dialect,
) -> Choice {
  size = way.outcomes.size
  before = earlier.get(earlier.size - size)?.rank  // This is none for the pattern's first step.
  is_clipped = form is some(used) and used.is_clipped()
  rank = Rank {
    harm: (before?.harm else 0) + way.harm(),
    stands_in_by_shorthand: (size > 1 or is_clipped) and way.harm() > 0,
    distance: way.distance(),
    clips: (before?.clips else 0) + if is_clipped { 1 } else { 0 },
    minus_fields_saved: if is_clipped { 0 } else { -way.fields_saved(dialect) },
    size,
  }

  Choice { step: Step { outcomes: way.outcomes, form }, rank }
}
