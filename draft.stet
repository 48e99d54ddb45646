// A pattern that's being written, from its end to its start.
//
// How a token is read depends on what follows it, and never on what comes before. So a token that
// reads correctly when it's put at the front stays correct, whatever is added later.

import ./dialect { Dialect }
import ./fields { Piece }
import ./grammar { as_literals, reading, reads_as }
import ./quotes { can_follow_quote, quote, text_in }
import ./reader { first_token }

// The pattern is `buffer[start..]`, and the rest is room to grow.
pub type Draft { buffer: List<Char>, start: Size } where start <= buffer.size

pub fn Draft.new() -> Draft { Draft { buffer: [], start: 0 } }

pub fn Draft.chars(self) -> [Char] { @buffer[@start..] }

// Puts a spelling at the front, but only if the dialect reads it there as one token of just these
// pieces. Returns whether it did.
pub fn Draft.try_prepend(edit self, spelling: [Char], pieces: [Piece], dialect: Dialect) -> Bool {
  claim result == reads_as(spelling, (old self).chars(), pieces, dialect)
  claim if not result { @chars() == (old self).chars() }
  claim if result { @chars() == spelling + (old self).chars() }
  claim if result and reading((old self).chars(), dialect) is some(rest) {
    reading(@chars(), dialect) is some(all) and all == pieces + rest
  }

  front = @place_in_front(spelling)
  token = first_token(@buffer[front..], dialect) else return false
  if token.size != spelling.size or token.pieces != pieces { return false }
  @start = front
  true
}

// Takes back what `try_prepend` has added since the pattern had this size.
pub fn Draft.keep_last(edit self, size: Size) {
  require size <= @chars().size
  claim @chars() == (old self).chars()[(old self).chars().size - size..]

  @start = @buffer.size - size
}

// Puts text at the front, in apostrophes. Two pairs can't touch, since 'a''b' has an apostrophe in
// it, so any quoted text that was at the front goes in the same pair.
pub fn Draft.prepend_in_apostrophes(edit self, text: [Char], dialect: Dialect) {
  require text.size > 0, dialect.notation.apostrophes() is not none
  claim if reading((old self).chars(), dialect) is some(rest) {
    reading(@chars(), dialect) is some(all) and all == as_literals(text) + rest
  }

  quoting = dialect.notation.apostrophes() else never
  joined = text + @remove_quoted_text(dialect)
  spec after = @chars()
  @start = @place_in_front(quote(joined, quoting))
  proof if can_follow_quote(after, quoting) {
    quotes.quoted_text_reads_back(joined, after, quoting)
  }
}

fn Draft.remove_quoted_text(edit self, dialect: Dialect) -> List<Char> {
  require dialect.notation.apostrophes() is not none
  claim if reading((old self).chars(), dialect) is some(all) {
    @chars() is not ['\'', ..]
      and reading(@chars(), dialect) is some(rest)
      and all == as_literals(result) + rest
  }

  if @chars().first() != '\'' { return [] }
  token = first_token(@chars(), dialect) else return []
  proof quotes.closing_is_alone(@chars()[1..])
  @start += token.size
  text_in(token.pieces)
}

// Copies a spelling to just before the pattern, and returns where it starts.
fn Draft.place_in_front(edit self, spelling: [Char]) -> Size {
  claim @chars() == (old self).chars()
  claim result <= @start and @buffer[result..] == spelling + @chars()

  @make_room(spelling.size)
  front = @start - spelling.size
  @buffer[front..@start].copy_from(spelling)
  front
}

fn Draft.make_room(edit self, size: Size) {
  if @start >= size { return }
  room = size + @buffer.size
  self = Draft { buffer: List.filled(room, ' ') + @chars(), start: room }
}
