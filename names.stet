// Keeps a name from becoming a number just to keep a neighbor's padding.
//
// A ranking counts each stand-in as one loss, so its favorite can lose a name to save a padding.
// The writer, the plan and the cutter each rank their own choices, but only `find_winning_rival`
// says when another beats the favorite.

import ./fields { Field, Piece, Style }
import ./outcome { Outcome }
import ./stand_ins { distance }

// Returns the position of the rival that beats the favorite, or none if the favorite wins. It wins
// unless a rival spares a name at the price of a padding. Then the winner is the best-ranked rival
// that spares one for no more than that.
//
// The rivals come best first. `outcomes_of` says what one would make of the same pieces as the
// favorite, or none if it can't be used. That can be slow, so it's only asked until there's a
// winner.
pub fn find_winning_rival<Choice>(
  favorite: [Outcome],
  rivals: [Choice],
  outcomes_of: fn(Choice) -> List<Outcome>?,
) -> Size? {
  claim if result is some(winner) { winner < rivals.size }

  var first_to_spare: Size? = none
  for at, rival in rivals {
    outcomes = outcomes_of(rival) else continue
    match price_of_sparing_name(outcomes, favorite) {
      some(:padding) => return first_to_spare else at
      some(:nothing) => first_to_spare = first_to_spare else at
      some(:more) | none => {}
    }
  }

  none
}

pub fn is_name(piece: Piece) -> Bool { piece is :field(found) and found.style.is_name() }

pub fn loses_name(outcome: Outcome) -> Bool {
  outcome is :replaced(wanted, written) and wanted.style.is_name() and written.style.is_number()
}

// What a rival loses that the favorite doesn't.
type Price = nothing | padding | more

// Returns none unless the rival has a name where the favorite has made it a number.
fn price_of_sparing_name(rival: [Outcome], favorite: [Outcome]) -> Price? {
  proved require rival.size == favorite.size

  var spares_name = false, highest = Price.nothing
  for at, outcome in rival {
    if loses_name(favorite[at]) and outcome.written().map(is_name) == true { spares_name = true }
    price = price_of(outcome, favorite[at])
    if Int(price) > Int(highest) { highest = price }
  }

  if spares_name { highest } else { none }
}

fn price_of(rival: Outcome, favorite: Outcome) -> Price {
  if rival == favorite or rival is :kept(_) or favorite is :dropped(_) { return :nothing }
  (:replaced(wanted, written), some(:field(usual))) = (rival, favorite.written()) else return :more
  if differ_only_in_padding(written, usual) { return :padding }
  if distance(wanted, written) <= distance(wanted, usual) { :nothing } else { :more }
}

fn differ_only_in_padding(a: Field, b: Field) -> Bool {
  a.meaning == b.meaning and is_cardinal(a.style) and is_cardinal(b.style)
}

// An ordinal is a number too, so a name that becomes one is lost. But "1st" differs from "01" by
// more than padding.
fn is_cardinal(style: Style) -> Bool { style.is_number() and style is not :ordinal }
