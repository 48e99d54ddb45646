// Decides what becomes of each piece of a pattern that may be cut into parts.
//
// A cut can keep any two codes apart, so nothing here depends on how they're spelled.

import ./dialect { Dialect }
import ./fields { Piece }
import ./forms { Form, are_forms_of, forms_of, is_form_of }
import ./keeping { keeps_all_it_can }
import ./matching { propose_code }
import ./names { find_winning_rival, is_name }
import ./outcome { Outcome, accounts_for, accounts_for_end, fields_dropped, harm_of, output_of }
import ./proposal { Proposal }
import ./stand_ins { Distance }

// The pieces that one code writes. With no form, it's a character of text or a dropped field.
pub data Step { outcomes: List<Outcome>, form: Frozen<Form>? }

// The step's code stands for just what its outcomes say is written.
pub spec fn can_write(step: Step, dialect: Dialect) -> Bool {
  form = step.form else return step.outcomes is [:kept(:literal(_)) | :dropped(_)]
  is_form_of(form.value, dialect) and form.code.pieces == output_of(step.outcomes)
}

pub spec fn outcomes_of(steps: [Step]) -> [Outcome] { steps.flat_map(step => step.outcomes) }

// Returns the steps that lose the least. They only have a shorthand or a clip if a field needs it.
pub fn plan_steps(pieces: [Piece], dialect: Dialect) -> List<Step> {
  claim accounts_for(outcomes_of(result), pieces)
  claim keeps_all_it_can(outcomes_of(result), dialect)
  claim every step in result { can_write(step, dialect) }

  var choices = choose_steps(pieces, dialect), backward = List<Step>()
  while choices.pop() is some(choice) {
    decreases choices.size

    // Each choice that's left is still the last step for the pieces up to its own.
    invariant are_choices_for(choices, pieces, dialect)
    invariant accounts_for(outcomes_of(backward.reversed()), pieces[choices.size..])

    choices.truncate(choices.size + 1 - choice.step.outcomes.size)
    backward.push(choice.step)
  }

  backward.reverse()
  backward
}

// Parts keep all text, and each field that has a code of its own.
pub fn parts_must_keep(piece: Piece, dialect: Dialect) -> Bool {
  :field(wanted) = piece else return true
  dialect.has_own_code(wanted)
}

// The last step of a plan for the pattern's first pieces.
data Choice { step: Step, rank: Rank }

// Lower is better, and each field only breaks a tie in those above it. The table's order is last.
data Rank {
  harm: Int,  // This counts the whole plan.
  // These two choose the stand-in that a field would get alone.
  stands_in_by_shorthand: Bool,
  distance: Distance,
  clips: Int,  // This counts the whole plan.
  // These two choose between shorthands as the ordinary translation does.
  minus_fields_saved: Int,
  size: Size,
}

Rank is Ordered

spec fn are_choices_for(choices: [Choice], pieces: [Piece], dialect: Dialect) -> Bool {
  choices.size <= pieces.size
    and every at, choice in choices { is_last_step(choice.step, pieces[..at + 1], dialect) }
}

spec fn is_last_step(step: Step, pieces: [Piece], dialect: Dialect) -> Bool {
  accounts_for_end(step.outcomes, pieces)
    and keeps_all_it_can(step.outcomes, dialect)
    and can_write(step, dialect)
}

// The totals grow with the count of pieces, so they can't overflow.
spec fn is_in_range(choice: Choice, count: Int) -> Bool {
  0 <= choice.rank.harm <= 2 * count
    and 0 <= choice.rank.clips <= count
    and 1 <= choice.step.outcomes.size <= count
}

spec fn are_in_range(choices: [Choice]) -> Bool {
  every at, choice in choices { is_in_range(choice, at + 1) }
}

// Makes a choice for the first piece, the first two, and so on. Shorthands can overlap, so taking
// whichever saves the most at one place could lose more at another.
fn choose_steps(pieces: [Piece], dialect: Dialect) -> List<Choice> {
  claim result.size == pieces.size and are_choices_for(result, pieces, dialect)

  offered = forms_of(dialect)
  var choices = List<Choice>()
  for at in 0..pieces.size {
    choices.push(choose_last(pieces[..at + 1], choices, offered, dialect))
  }

  choices
}

fn choose_last(
  pieces: [Piece],
  earlier: [Choice],
  offered: [Frozen<Form>],
  dialect: Dialect,
) -> Choice {
  require pieces.size == earlier.size + 1
  proved require are_forms_of(offered, dialect), are_in_range(earlier)
  claim is_last_step(result.step, pieces, dialect) and is_in_range(result, pieces.size)

  is_required = parts_must_keep(pieces[earlier.size], dialect)
  var choices = List<Choice>()
  without_code = Proposal { spelling: [], outcomes: fields_dropped(pieces[earlier.size..]) }
  if not is_required or without_code.harm() == 0 {
    choices.push(ranked(without_code, none, earlier, dialect))
  }

  for at, form in offered {
    invariant every choice in choices {
      is_last_step(choice.step, pieces, dialect) and is_in_range(choice, pieces.size)
    }

    invariant choices.size > 0
      or every passed in offered[..at] { passed.code.pieces != [pieces[earlier.size]] }

    way = propose_code(form.code, pieces) else continue
    if not is_required or way.harm() == 0 { choices.push(ranked(way, form, earlier, dialect)) }
  }

  choose_winner(choices, pieces, earlier)
}

// The favorite is the choice with the lowest rank. Only where a shorthand could take in a name is
// there a rival that might beat it.
fn choose_winner(choices: [Choice], pieces: [Piece], earlier: [Choice]) -> Choice {
  require choices.size > 0
  proved require are_in_range(earlier),
    every choice in choices { is_in_range(choice, earlier.size + 1) }
  claim any choice in choices { identical(choice, result) }

  favorite = choices.min_by(choice => choice.rank) else never
  count = choices.map(choice => choice.step.outcomes.size).max() else never
  if count == 1 or not pieces.last_items(count).any(is_name) { return favorite }

  expected = last_outcomes(favorite, earlier, count)
  by_rank = choices.sorted_by(choice => choice.rank)
  rivals = by_rank[1..]
  winner = find_winning_rival(expected, rivals, rival => {
    // Its plan mustn't lose more before these pieces, either.
    outcomes = last_outcomes(rival, earlier, count)
    if harm_before(outcomes, rival) <= harm_before(expected, favorite) { outcomes } else { none }
  })

  if winner is some(at) { rivals[at] } else { favorite }
}

fn harm_before(last: [Outcome], choice: Choice) -> Int {
  proved require choice.rank.harm >= 0

  choice.rank.harm - last.sum(harm_of)
}

// Returns the last `count` outcomes of the plan that ends with this choice.
fn last_outcomes(last: Choice, earlier: [Choice], count: Size) -> List<Outcome> {
  proved require are_in_range(earlier), last.step.outcomes.size > 0, count <= earlier.size + 1
  claim result.size == count

  var outcomes = copy last.step.outcomes
  while outcomes.size < count {
    decreases count - outcomes.size

    outcomes = earlier[earlier.size - outcomes.size].step.outcomes + outcomes
  }

  outcomes.last_items(count)
}

fn ranked(
  take way: Proposal,
  take form: Frozen<Form>?,
  earlier: [Choice],
  dialect: Dialect,
) -> Choice {
  proved require are_in_range(earlier), 1 <= way.outcomes.size <= earlier.size + 1
  claim result.step.outcomes == (old way).outcomes and identical(result.step.form, old form)
  claim is_in_range(result, earlier.size + 1)

  size = way.outcomes.size
  before = earlier.get(earlier.size - size)?.rank  // This is none for the pattern's first step.
  is_clipped = form is some(used) and used.is_clipped()
  rank = Rank {
    harm: (before?.harm else 0) + way.harm(),
    stands_in_by_shorthand: (size > 1 or is_clipped) and way.harm() > 0,
    distance: way.distance(),
    clips: (before?.clips else 0) + if is_clipped { 1 } else { 0 },
    minus_fields_saved: if is_clipped { 0 } else { -way.fields_saved(dialect) },
    size,
  }

  Choice { step: Step { outcomes: way.outcomes, form }, rank }
}
