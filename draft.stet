// A pattern that's being written, from its end to its start.
//
// How a token is read depends on what follows it, and never on what comes before. So a token that
// reads correctly when it's put at the front stays correct, whatever is added later.

import ./dialect { Dialect }
import ./fields { Piece }
import ./grammar { reading }
import ./reader { first_token }

// The pattern is `buffer[start..]`, and the rest is room to grow.
pub type Draft { buffer: List<Char>, start: Size } where start <= buffer.size

pub fn Draft.new() -> Draft { Draft { buffer: [], start: 0 } }

pub fn Draft.chars(self) -> [Char] { @buffer[@start..] }

// Puts a spelling at the front, but only if the dialect reads it there as one token of just these
// pieces. Returns whether it did.
pub fn Draft.try_prepend(edit self, spelling: [Char], pieces: [Piece], dialect: Dialect) -> Bool {
  claim if not result { @chars() == (old self).chars() }
  claim if result and reading((old self).chars(), dialect) is some(rest) {
    reading(@chars(), dialect) is some(all) and all == pieces + rest
  }

  @make_room(spelling.size)
  front = @start - spelling.size
  @buffer[front..@start].copy_from(spelling)

  token = first_token(@buffer[front..], dialect) else return false
  if token.size != spelling.size or token.pieces != pieces { return false }
  @start = front
  true
}

fn Draft.make_room(edit self, size: Size) {
  if @start >= size { return }
  room = size + @buffer.size
  self = Draft { buffer: List.filled(room, ' ') + @chars(), start: room }
}
