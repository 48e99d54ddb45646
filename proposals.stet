// Suggests ways to write the last piece of a list, best first. A suggestion's spelling may be wrong
// for its place, since the writer reads each one back before it uses it.

import ./dialect { Code, Dialect, Quoting }
import ./fields { Piece }
import ./outcome { Outcome, accounts_for, accounts_for_end, output_of, written_pieces }
import ./quotes { quote, text_in }
import ./reader { first_token }
import ./stand_ins { Distance, can_stand_in, distance, exact }

// One token, which accounts for as many of the last pieces as it has outcomes.
pub data Proposal { spelling: List<Char>, outcomes: List<Outcome> }

// Each proposal is judged together with what it leaves for the piece before it. In Go, "_" and an
// unpadded day can't both be kept, and it's better to pad the day than to drop the "_".
pub fn proposals(pieces: [Piece], dialect: Dialect) -> List<Proposal> {
  require pieces.size > 0
  claim every proposal in result { accounts_for_end(proposal.outcomes, pieces) }

  ways = ways_to_write(pieces, dialect)
  harms = ways.map(way => way.harm() + harm_to_previous(way, pieces, dialect))
  harms.sorted_indexes((a, b) => a < b).map(index => ways[index])
}

const harm_of_dropping = 2

fn Proposal.harm(self) -> Int {
  if @outcomes.last() is some(:replaced(_, _)) { 1 } else { 0 }
}

fn harm_to_previous(next: Proposal, pieces: [Piece], dialect: Dialect) -> Int {
  require next.outcomes.size <= pieces.size

  before = pieces[..pieces.size - next.outcomes.size]
  if before.is_empty() { return 0 }

  for way in ways_to_write(before, dialect) {
    token = first_token(way.spelling + copy next.spelling, dialect)
    if token?.size == way.spelling.size and token?.pieces == written_pieces(way.outcomes) {
      return way.harm()
    }
  }

  harm_of_dropping
}

fn ways_to_write(pieces: [Piece], dialect: Dialect) -> List<Proposal> {
  require pieces.size > 0
  claim every proposal in result { accounts_for_end(proposal.outcomes, pieces) }

  :literal(c) = pieces[pieces.size - 1] else return code_proposals(pieces, dialect)
  literal_proposals(c, pieces, dialect) + code_proposals(pieces, dialect)
}

// Exact codes come first, and then stand-ins from the nearest. Among equals, a code for one piece
// comes before a shorthand, so "%Y-%m-%d" isn't written as "%F".
fn code_proposals(pieces: [Piece], dialect: Dialect) -> List<Proposal> {
  require pieces.size > 0
  claim every proposal in result { accounts_for_end(proposal.outcomes, pieces) }

  found = dialect.codes.filter_map(code => propose_code(code, pieces))
  found.sorted_by(proposal => (proposal.distance(), proposal.outcomes.size))
}

fn Proposal.distance(self) -> Distance {
  if @outcomes.last() is some(:replaced(wanted, written)) {
    distance(wanted, written)
  } else {
    exact
  }
}

// A code's last piece may be a stand-in, but any before it have to match.
fn propose_code(code: Code, pieces: [Piece]) -> Proposal? {
  require pieces.size > 0
  claim if result is some(proposal) { accounts_for_end(proposal.outcomes, pieces) }

  leading = code.pieces[..code.pieces.size - 1]
  last = try outcome_of(pieces[pieces.size - 1], code.pieces[leading.size])
  if not pieces[..pieces.size - 1].ends_with(leading) { return none }
  Proposal {
    spelling: code.spelling.char_list(),
    outcomes: leading.map(piece => Outcome.kept(piece)) + [last],
  }
}

fn outcome_of(wanted: Piece, offered: Piece) -> Outcome? {
  match (wanted, offered) {
    _ if offered == wanted => :kept(wanted)
    (:field(a), :field(b)) if can_stand_in(a, b) => :replaced(a, b)
    else => none
  }
}

fn literal_proposals(c: Char, pieces: [Piece], dialect: Dialect) -> List<Proposal> {
  require pieces.last() == :literal(c)
  claim every proposal in result { accounts_for_end(proposal.outcomes, pieces) }

  bare = Proposal { spelling: [c], outcomes: [:kept(:literal(c))] }

  match dialect.notation {
    :percent_code if c == '%' => [Proposal { ..bare, spelling: ['%', '%'] }]
    :percent_code | :example_date => [bare]
    :repeated_letter(quoting) if needs_quoting(c, dialect) => [
      quoted(last_phrase(pieces, quoting, dialect), quoting),
    ]
    :repeated_letter(quoting) => [bare, quoted([:literal(c)], quoting)]
  }
}

fn needs_quoting(c: Char, dialect: Dialect) -> Bool {
  dialect.notation.reserves(c) or first_token([c], dialect)?.pieces != [:literal(c)]
}

// Returns the last pieces that go in one pair of quotes, as in 'de la'. Two pairs can't touch,
// since 'a''b' has an apostrophe in it, so a phrase reaches across any field that will be dropped.
pub fn last_phrase(pieces: [Piece], quoting: Quoting, dialect: Dialect) -> [Piece] {
  require pieces.size > 0
  claim 1 <= result.size <= pieces.size and result == pieces[pieces.size - result.size..]

  var start = pieces.size - 1
  if quoting is :backslash { return pieces[start..] }

  for at in reverse 0..pieces.size - 1 {
    match pieces[at] {
      :literal(']') if quoting is :brackets => break
      :literal(c) => if needs_quoting(c, dialect) { start = at }
      :field(_) => if not code_proposals(pieces[..at + 1], dialect).is_empty() { break }
    }
  }

  pieces[start..]
}

fn quoted(phrase: [Piece], quoting: Quoting) -> Proposal {
  claim accounts_for(result.outcomes, phrase)

  Proposal { spelling: quote(text_in(phrase), quoting), outcomes: text_only(phrase) }
}

// Keeps a phrase's text, and drops its fields.
pub fn text_only(phrase: [Piece]) -> List<Outcome> {
  claim accounts_for(result, phrase)
  claim output_of(result) == phrase.filter(piece => piece is :literal(_))

  phrase.map(piece => if piece is :literal(_) { :kept(piece) } else { :dropped(piece) })
}
