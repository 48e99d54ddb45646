// Suggests ways to write the last piece of a list, best first. A suggestion's spelling may be wrong
// for its place, since the writer reads each one back before it uses it.

import ./dialect { Code, Dialect, Quoting }
import ./fields { Piece }
import ./grammar { as_literals, reads_as, spelled }
import ./keeping { can_protect, has_code, is_plain, leaves_room }
import ./outcome {
  Outcome, accounts_for, accounts_for_end, drops_just_fields, fields_dropped, harm_of,
  harm_of_dropping, output_of, written_pieces,
}
import ./quotes { quote, text_in }
import ./reader { first_token }
import ./stand_ins { Distance, can_stand_in, distance, exact }

// One token, which accounts for as many of the last pieces as it has outcomes.
pub data Proposal { spelling: List<Char>, outcomes: List<Outcome> }

// A shorthand that saves fields comes first. Otherwise each proposal is judged together with what
// it leaves for the piece before it. In Go, "_" and an unpadded day can't both be kept, and it's
// better to pad the day than to drop the "_".
pub fn proposals(pieces: [Piece], dialect: Dialect) -> List<Proposal> {
  require pieces.size > 0
  claim every proposal in result { is_sound(proposal, pieces, dialect) }
  claim offers_text(result, pieces, dialect)
  claim if leaves_room(pieces[..pieces.size - 1], dialect) {
    every code in dialect.codes {
      if code.pieces == [pieces[pieces.size - 1]] { comes_before_stand_ins(code, result) }
    }
  }

  ways = ways_to_write(pieces, dialect)
  ranks = ways.map(way => rank(way, pieces, dialect))
  ranks.sorted_indexes((a, b) => a < b).map(index => ways[index])
}

spec fn is_sound(proposal: Proposal, pieces: [Piece], dialect: Dialect) -> Bool {
  accounts_for_end(proposal.outcomes, pieces) and loses_little(proposal.outcomes, dialect)
}

// Only the last piece may be replaced, and only a field that has no code may be dropped.
pub spec fn loses_little(outcomes: [Outcome], dialect: Dialect) -> Bool {
  every i, outcome in outcomes {
    match outcome {
      :kept(_) => true
      :replaced(_, _) => i == outcomes.size - 1
      :dropped(piece) => piece is :field(_) and not has_code(piece, dialect)
    }
  }
}

pub spec fn comes_before_stand_ins(code: Code, ways: [Proposal]) -> Bool {
  any at, way in ways {
    spells(way, code)
      and every earlier in ways[..at] { earlier.outcomes.last() is not some(:replaced(_, _)) }
  }
}

// The proposal is to write this code, for just the piece that it stands for.
pub spec fn spells(way: Proposal, code: Code) -> Bool {
  way.spelling == spelled(code.spelling)
    and way.outcomes is [:kept(piece)]
    and code.pieces == [piece]
}

spec fn offers_codes(ways: [Proposal], pieces: [Piece], dialect: Dialect) -> Bool {
  every code in dialect.codes {
    if code.pieces.size == 1 and code.pieces.last() == pieces.last() {
      any way in ways { spells(way, code) }
    }
  }
}

// If the last piece is text that the dialect can protect, one of these is sure to read back.
pub spec fn offers_text(ways: [Proposal], pieces: [Piece], dialect: Dialect) -> Bool {
  if pieces.last() is some(:literal(c)) and can_protect(c, dialect) {
    any way in ways { always_fits(way, dialect) }
  }
}

pub spec fn always_fits(way: Proposal, dialect: Dialect) -> Bool {
  every rest: List<Char> {
    if is_clear(rest, dialect) { fits(way, rest, dialect) }
  }
}

pub spec fn fits(way: Proposal, rest: [Char], dialect: Dialect) -> Bool {
  reads_as(way.spelling, rest, output_of(way.outcomes), dialect)
}

// Says whether quoted text can go in front of these characters.
pub spec fn is_clear(rest: [Char], dialect: Dialect) -> Bool {
  if dialect.notation is :repeated_letter(quoting) { quotes.can_follow_quote(rest, quoting) }
}

// Lower is better, and the harm only breaks a tie.
data Rank {
  minus_fields_saved: Int,
  harm: Int,  // This counts the piece before the proposal too.
}

Rank is Ordered

fn rank(way: Proposal, pieces: [Piece], dialect: Dialect) -> Rank {
  require way.outcomes.size <= pieces.size

  spec has_exact_code =
    accounts_for_end(way.outcomes, pieces) and has_code(pieces[pieces.size - 1], dialect)
  claim if has_exact_code
      and way.outcomes is [:kept(_)]
      and leaves_room(pieces[..pieces.size - 1], dialect)
      and is_clear(way.spelling, dialect) {
    result.minus_fields_saved == 0 and result.harm == 0
  }

  claim if has_exact_code and way.outcomes.last() is some(:replaced(_, _)) {
    result.minus_fields_saved == 0 and result.harm > 0
  }

  Rank {
    minus_fields_saved: -way.fields_saved(dialect),
    harm: way.harm() + harm_to_previous(way, pieces, dialect),
  }
}

// Counts the fields that a shorthand keeps, and that have no code of their own. None is saved at
// the price of replacing a field that has one.
pub fn Proposal.fields_saved(self, dialect: Dialect) -> Size {
  if @outcomes.last() is some(:replaced(wanted, _)) and dialect.has_own_code(wanted) { return 0 }
  @outcomes.count(outcome => outcome is :kept(:field(kept)) and not dialect.has_own_code(kept))
}

pub fn Proposal.harm(self) -> Int { @outcomes.last().map(harm_of) else 0 }

fn harm_to_previous(next: Proposal, pieces: [Piece], dialect: Dialect) -> Int {
  require next.outcomes.size <= pieces.size
  claim 0 <= result <= harm_of_dropping
  claim if leaves_room(pieces[..pieces.size - next.outcomes.size], dialect)
      and is_clear(next.spelling, dialect) {
    result == 0
  }

  before = pieces[..pieces.size - next.outcomes.size]
  if before.is_empty() { return 0 }

  for way in ways_to_write(before, dialect) {
    token = first_token(way.spelling + copy next.spelling, dialect)
    if token?.size == way.spelling.size and token?.pieces == written_pieces(way.outcomes) {
      return way.harm()
    }
  }

  harm_of_dropping
}

fn ways_to_write(pieces: [Piece], dialect: Dialect) -> List<Proposal> {
  require pieces.size > 0
  claim every proposal in result { is_sound(proposal, pieces, dialect) }
  claim offers_text(result, pieces, dialect)
  claim offers_codes(result, pieces, dialect)

  :literal(c) = pieces[pieces.size - 1] else return code_proposals(pieces, dialect)
  literal_proposals(c, pieces, dialect) + code_proposals(pieces, dialect)
}

// Exact codes come first, and then stand-ins from the nearest. Among equals, a code for one piece
// comes before a shorthand, so "%Y-%m-%d" isn't written as "%F".
fn code_proposals(pieces: [Piece], dialect: Dialect) -> List<Proposal> {
  require pieces.size > 0
  claim every proposal in result { is_sound(proposal, pieces, dialect) }
  claim offers_codes(result, pieces, dialect)

  found = dialect.codes.filter_map(code => propose_code(code, pieces))
  found.sorted_by(proposal => (proposal.distance(), proposal.outcomes.size))
}

pub fn Proposal.distance(self) -> Distance {
  if @outcomes.last() is some(:replaced(wanted, written)) {
    distance(wanted, written)
  } else {
    exact
  }
}

// A code's last piece may be a stand-in, but any before it have to match. This and `outcome_of` run
// for each row of the table at each piece, so a translation is a third quicker with them inline.
pub inline fn propose_code(code: Code, pieces: [Piece]) -> Proposal? {
  require pieces.size > 0
  claim if result is some(proposal) {
    accounts_for_end(proposal.outcomes, pieces)
      and proposal.outcomes.last() is not some(:dropped(_))
      and every outcome in proposal.outcomes[..proposal.outcomes.size - 1] { outcome is :kept(_) }
  }

  claim if result is some(proposal) { output_of(proposal.outcomes) == code.pieces }
  claim if code.pieces == [pieces[pieces.size - 1]] {
    result is some(proposal) and spells(proposal, code)
  }

  leading = code.pieces[..code.pieces.size - 1]
  last = try outcome_of(pieces[pieces.size - 1], code.pieces[leading.size])
  if not pieces[..pieces.size - 1].ends_with(leading) { return none }
  Proposal {
    spelling: code.spelling.char_list(),
    outcomes: leading.map(piece => Outcome.kept(piece)) + [last],
  }
}

inline fn outcome_of(wanted: Piece, offered: Piece) -> Outcome? {
  match (wanted, offered) {
    _ if offered == wanted => :kept(wanted)
    (:field(a), :field(b)) if can_stand_in(a, b) => :replaced(a, b)
    else => none
  }
}

fn literal_proposals(c: Char, pieces: [Piece], dialect: Dialect) -> List<Proposal> {
  require pieces.last() == :literal(c)
  claim every proposal in result { is_sound(proposal, pieces, dialect) }
  claim offers_text(result, pieces, dialect)

  bare = Proposal { spelling: [c], outcomes: [:kept(:literal(c))] }
  prove if is_plain(c, dialect) { always_fits(bare, dialect) }

  match dialect.notation {
    :percent_code if c == '%' => [Proposal { ..bare, spelling: ['%', '%'] }]
    :percent_code | :example_date => [bare]
    :repeated_letter(quoting) if needs_quoting(c, dialect) => [
      quoted(last_phrase(pieces, quoting, dialect), quoting),
    ]
    :repeated_letter(quoting) => [bare, quoted([:literal(c)], quoting)]
  }
}

fn needs_quoting(c: Char, dialect: Dialect) -> Bool {
  claim if is_plain(c, dialect) { not result }

  dialect.notation.reserves(c) or first_token([c], dialect)?.pieces != [:literal(c)]
}

// Returns the last pieces that go in one pair of quotes, as in 'de la'. Two pairs can't touch,
// since 'a''b' has an apostrophe in it, so a phrase reaches across any field that will be dropped.
// It stops short of text that a shorthand needs.
pub fn last_phrase(pieces: [Piece], quoting: Quoting, dialect: Dialect) -> [Piece] {
  require pieces.size > 0
  claim 1 <= result.size <= pieces.size and result == pieces[pieces.size - result.size..]
  claim every piece in result[..result.size - 1] {
    if piece is :field(_) { not has_code(piece, dialect) }
  }

  claim if quoting is :backslash { result.size == 1 }
  claim if quoting is :brackets { not result[..result.size - 1].has(:literal(']')) }

  var start = pieces.size - 1
  if quoting is :backslash { return pieces[start..] }

  for at in reverse 0..pieces.size - 1 {
    match pieces[at] {
      :literal(']') if quoting is :brackets => break
      :literal(_) if needs_shorthand(pieces[..at + 1], dialect) => break
      :literal(c) => if needs_quoting(c, dialect) { start = at }
      :field(_) => if not code_proposals(pieces[..at + 1], dialect).is_empty() { break }
    }
  }

  pieces[start..]
}

fn needs_shorthand(pieces: [Piece], dialect: Dialect) -> Bool {
  require pieces.size > 0

  code_proposals(pieces, dialect).any(way => way.fields_saved(dialect) > 0)
}

fn quoted(phrase: [Piece], quoting: Quoting) -> Proposal {
  claim accounts_for(result.outcomes, phrase)
  claim drops_just_fields(result.outcomes)
  claim every dialect: Dialect {
    if dialect.notation == :repeated_letter(quoting) and can_quote_phrase(phrase, quoting) {
      always_fits(result, dialect)
    }
  }

  text = text_in(phrase)
  proposal = Proposal { spelling: quote(text, quoting), outcomes: fields_dropped(phrase) }
  prove every dialect: Dialect {
    if dialect.notation == :repeated_letter(quoting) and quotes.can_quote(text, quoting) {
      always_fits(proposal, dialect)
    }
  } by {
    quotes_always_fit(proposal, text, quoting, dialect)
  }

  proposal
}

spec fn can_quote_phrase(phrase: [Piece], quoting: Quoting) -> Bool {
  phrase.last() is some(:literal(_))
    and (if quoting is :backslash { phrase.size == 1 })
    and if quoting is :brackets { not phrase.has(:literal(']')) }
}

proof fn quotes_always_fit(way: Proposal, text: [Char], quoting: Quoting, dialect: Dialect) {
  require dialect.notation == :repeated_letter(quoting), quotes.can_quote(text, quoting)
  require way.spelling == quotes.in_quotes(text, quoting),
    output_of(way.outcomes) == as_literals(text)
  claim always_fits(way, dialect)

  prove every rest: List<Char> {
    if is_clear(rest, dialect) { fits(way, rest, dialect) }
  } by {
    quotes.quoted_text_reads_back(text, rest, quoting)
  }
}
