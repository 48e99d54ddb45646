// Puts text in a repeated-letter dialect's quotes.

import ./dialect { Quoting }
import ./fields { Piece }
import ./grammar { as_literals, opens_quote, quoted_at, up_to_closing }

pub fn quote(text: [Char], quoting: Quoting) -> List<Char> {
  claim result == in_quotes(text, quoting)

  match quoting {
    :backslash => ['\\'] + text
    :brackets => ['['] + text + [']']
    :apostrophes | :java_apostrophes => {
      doubled = text.flat_map(c => if c == '\'' { [c, c] } else { [c] })
      stands_alone = text.all(c => c == '\'') and (quoting is :apostrophes or text.size == 1)
      if stands_alone { doubled } else { ['\''] + doubled + ['\''] }
    }
  }
}

// The literal characters among some pieces.
pub fn text_in(pieces: [Piece]) -> List<Char> {
  claim as_literals(result) == pieces.filter(piece => piece is :literal(_))

  pieces.filter_map(piece => if piece is :literal(c) { c } else { none })
}

// What `quote` returns, for lemmas to use. It's `quoted_text_reads_back` that shows it to be right.
pub spec fn in_quotes(text: [Char], quoting: Quoting) -> [Char] {
  match quoting {
    :backslash => ['\\'] + text
    :brackets => ['['] + text + [']']
    _ if (every c in text { c == '\'' }) and (quoting is :apostrophes or text.size == 1) =>
      doubled(text)
    _ => ['\''] + doubled(text) + ['\'']
  }
}

spec fn doubled(text: [Char]) -> [Char] {
  text.flat_map(c => if c == '\'' { [c, c] } else { [c] })
}

// Says whether one pair of quotes, or one backslash, can protect this text.
pub spec fn can_quote(text: [Char], quoting: Quoting) -> Bool {
  match quoting {
    :backslash => text.size == 1
    :brackets => text.size > 0 and not text.has(']')
    :apostrophes | :java_apostrophes => text.size > 0
  }
}

// An apostrophe straight after a closing one would be taken for a doubled one.
pub spec fn can_follow_quote(rest: [Char], quoting: Quoting) -> Bool {
  not (quoting is :apostrophes | :java_apostrophes and rest is ['\'', ..])
}

pub proof fn quoted_text_reads_back(text: [Char], rest: [Char], quoting: Quoting) {
  require can_quote(text, quoting), can_follow_quote(rest, quoting)

  spec chars = in_quotes(text, quoting) + rest
  claim opens_quote(chars, :repeated_letter(quoting))
  claim quoted_at(chars, :repeated_letter(quoting)) is some(token)
    and token.size == in_quotes(text, quoting).size
    and token.pieces == as_literals(text)

  if quoting is :apostrophes | :java_apostrophes {
    if (every c in text { c == '\'' }) and (quoting is :apostrophes or text.size == 1) {
      // The outer two of the run stand for one of the apostrophes.
      run_is_doubled(text)
      run_is_doubled(text[1..])
      doubled_text_reads_back(text[1..], rest)
    } else {
      doubled_text_reads_back(text, rest)
    }
  }
}

proof fn run_is_doubled(text: [Char]) {
  require every c in text { c == '\'' }
  claim doubled(text).size == 2 * text.size and every c in doubled(text) { c == '\'' }
}

proof fn doubled_text_reads_back(text: [Char], rest: [Char]) {
  require rest is not ['\'', ..]
  claim up_to_closing(doubled(text) + ['\''] + rest) is some(inside)
    and inside.size == doubled(text).size + 1
    and inside.pieces == as_literals(text)

  if text.size > 0 {
    prove (doubled(text) + ['\''] + rest)[doubled(text[..1]).size..]
      == doubled(text[1..]) + ['\''] + rest
    doubled_text_reads_back(text[1..], rest)
  }
}

// Apostrophes hold only text, and the closing one is never followed by another.
pub proof fn closing_is_alone(chars: [Char]) {
  claim if up_to_closing(chars) is some(inside) {
    chars[inside.size..] is not ['\'', ..] and every piece in inside.pieces { piece is :literal(_) }
  }
}
