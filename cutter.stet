// Writes pieces as parts, from the end to the start. Each pattern grows until the next stretch of
// text, or the code before that, won't read back in front of it.

import ./dialect { Dialect }
import ./draft { Draft }
import ./fields { Piece, has_field, is_only_text }
import ./grammar { as_literals, reading, spelled }
import ./keeping { keeps_all_it_can }
import ./layout { Layout, holds_field, is_between_codes }
import ./names { find_winning_rival }
import ./outcome { Outcome, accounts_for, harm_of, output_of, written_pieces }
import ./parts { Part, are_well_formed, is_clip, is_well_formed, joined, meaning_of }
import ./plan { parts_must_keep, plan_steps }
import ./proposal { Proposal }
import ./quotes { quote, text_in }
import ./ranking { ranked_proposals }
import ./stand_ins { distance }
import ./writer { write_pattern }

pub data WrittenParts { parts: List<Part>, outcomes: List<Outcome> }

// The ordinary translation is the only part, unless cutting would save something.
pub fn write_parts(pieces: [Piece], dialect: Dialect) -> WrittenParts {
  claim accounts_for(result.outcomes, pieces)
  claim keeps_all_it_can(result.outcomes, dialect)
  claim are_well_formed(result.parts, dialect)
  claim joined(result.parts, dialect) == output_of(result.outcomes)

  steps = plan_steps(pieces, dialect)
  planned = steps.flat_map(step => step.outcomes)
  whole = write_pattern(pieces, dialect)
  if one_pattern_wins(whole.outcomes, planned, dialect) {
    return WrittenParts { parts: [:pattern(whole.pattern)], outcomes: whole.outcomes }
  }

  WrittenParts { parts: cut(Layout(steps, proof_only(dialect)), dialect), outcomes: planned }
}

// One pattern is the favorite if it has a field and loses no more than the plan, which is its
// rival.
fn one_pattern_wins(whole: [Outcome], planned: [Outcome], dialect: Dialect) -> Bool {
  require whole.size == planned.size

  has_field(written_pieces(whole))
    and loses_no_more(whole, planned, dialect)
    and find_winning_rival(whole, [planned], outcomes => copy outcomes) is none
}

// Where shorthands overlap, the plan may only trade one lost field for another, which saves
// nothing.
fn loses_no_more(outcomes: [Outcome], planned: [Outcome], dialect: Dialect) -> Bool {
  require outcomes.size == planned.size
  claim if result { keeps_all_it_can(outcomes, dialect) }

  for at, outcome in outcomes {
    if outcome is not :kept(_) and parts_must_keep(outcome.wanted(), dialect) { return false }
    if has_worse_stand_in(outcome, planned[at]) { return false }
  }

  outcomes.sum(harm_of) <= planned.sum(harm_of)
}

// Only a nearer stand-in is as good as the one that was planned.
fn has_worse_stand_in(outcome: Outcome, planned: Outcome) -> Bool {
  (:replaced(wanted, written), :replaced(_, stand_in)) = (outcome, planned) else return false
  written != stand_in and distance(wanted, written) >= distance(wanted, stand_in)
}

fn cut(layout: Layout, dialect: Dialect) -> List<Part> {
  proved require layout.suits(dialect)
  claim are_well_formed(result, dialect)
  claim joined(result, dialect) == layout.pieces

  var backward = List<Part>(), end = layout.pieces.size
  while end > 0 {
    decreases end
    invariant joined(backward.reversed(), dialect) == layout.pieces[end..]

    // No cut goes through a shorthand that a field needs.
    invariant is_between_codes(layout.roles, end)

    // Text takes its whole stretch, so a pattern comes next.
    invariant if end > 0 and backward.last() is some(:text(_)) { layout.roles[end - 1] is :ends(_) }

    (start, part) = last_part(layout, end, backward.last() is some(:pattern(_)), dialect)
    spec in_order = [part] + backward.reversed()
    prove joined(in_order, dialect) == layout.pieces[start..end] + layout.pieces[end..]
    backward.push(part)
    end = start
  }

  backward.reverse()
  backward
}

// Returns the part that ends at `end`, and where it starts.
fn last_part(layout: Layout, end: Size, is_before_pattern: Bool, dialect: Dialect) -> (Size, Part) {
  proved require layout.suits(dialect), is_between_codes(layout.roles, end), end > 0
  claim is_part_for(result.1, result.0, end, layout, dialect)
  claim if result.1 is :text(_) {
    layout.roles[end - 1] is :in_stretch
      and (result.0 == 0 or layout.roles[result.0 - 1] is :ends(_))
  }

  // A plain pattern only stops at a stretch that has to be cut out. The stretch before a clipped
  // one may yet fit in the pattern before that.
  start = layout.stretch_start(end)
  is_cut_out = is_before_pattern and start < end
  if not is_cut_out and last_pattern(layout, end, dialect) is some(found) { return found }
  (start, text_part(layout.pieces[start..end]))
}

spec fn is_part_for(part: Part, start: Int, end: Int, layout: Layout, dialect: Dialect) -> Bool {
  0 <= start < end <= layout.pieces.size
    and is_between_codes(layout.roles, start)
    and is_well_formed(part, dialect)
    and meaning_of(part, dialect) == layout.pieces[start..end]
}

fn text_part(stretch: [Piece]) -> Part {
  proved require is_only_text(stretch)
  claim result is :text(text) and as_literals(spelled(text)) == stretch

  :text(Text.from_chars(text_in(stretch)))
}

fn pattern_part(chars: [Char], clip: Size) -> Part {
  claim match result {
    :text(_) => false
    :pattern(pattern) => clip == 0 and spelled(pattern) == chars
    :clipped(pattern, count) => count == clip and clip > 0 and spelled(pattern) == chars
  }

  if clip == 0 { :pattern(Text.from_chars(chars)) } else { :clipped(Text.from_chars(chars), clip) }
}

// Returns the longest pattern that ends at `end` and has a field, and where it starts.
fn last_pattern(layout: Layout, end: Size, dialect: Dialect) -> (Size, Part)? {
  proved require layout.suits(dialect), is_between_codes(layout.roles, end)
  claim if layout.form_before(end) is not none { result is not none }
  claim if result is some((start, part)) {
    part is not :text(_) and is_part_for(part, start, end, layout, dialect)
  }

  code_end = layout.stretch_start(end)
  if code_end == 0 { return none }

  var draft = Draft.new()
  var front = try extend(layout, end, dialect, edit draft)
  while front.at > 0 and front.clip == 0 {
    decreases front.at
    invariant front.at < code_end and is_between_codes(layout.roles, front.at)
    invariant stands_for(draft.chars(), front.clip, layout.pieces[front.at..end], dialect)

    front = extend(layout, front.at, dialect, edit draft) else break
  }

  proof holds_field(layout, front.at, code_end - 1, end, dialect)
  (front.at, pattern_part(draft.chars(), front.clip))
}

// Where a draft starts in the layout, and how much text was added before that.
data Front { at: Size, clip: Size = 0 }

// Without what's clipped, the characters read back as these pieces.
spec fn stands_for(chars: [Char], clip: Int, pieces: [Piece], dialect: Dialect) -> Bool {
  all = reading(chars, dialect) else return false
  if clip == 0 { all == pieces } else { is_clip(clip, all) and all[clip..] == pieces }
}

// The draft has gained the pieces from `front` to `end`, and no code was cut through.
spec fn has_grown(
  before: Draft,
  after: Draft,
  front: Front,
  end: Int,
  layout: Layout,
  dialect: Dialect,
) -> Bool {
  front.at <= end <= layout.pieces.size
    and is_between_codes(layout.roles, front.at)
    and if reading(before.chars(), dialect) is some(rest) {
      stands_for(after.chars(), front.clip, layout.pieces[front.at..end] + rest, dialect)
    }
}

// The front is at the layout's start, or has passed more than a stretch.
spec fn has_passed_stretch(front: Front, end: Int, layout: Layout) -> Bool {
  front.at == 0 or any at, role in layout.roles { front.at <= at < end and role is not :in_stretch }
}

// Writes the stretch before `end` and the code before that. If they don't both fit, it leaves the
// draft as it was.
fn extend(layout: Layout, end: Size, dialect: Dialect, edit draft: Draft) -> Front? {
  proved require layout.suits(dialect), is_between_codes(layout.roles, end)
  claim if result is some(front) {
    has_grown(old draft, draft, front, end, layout, dialect)
      and has_passed_stretch(front, end, layout)
  }

  claim if result is none { draft.chars() == (old draft).chars() }
  claim if (old draft).chars().is_empty() and layout.form_before(end) is not none {
    result is not none
  }

  size = draft.chars().size
  if write_to_field(layout, end, dialect, edit draft) is some(front) { return front }
  draft.keep_last(size)

  // In a table written by hand, text may only fit if all of it is in one pair of quotes.
  :repeated_letter(quoting) = dialect.notation else return none
  code_end = layout.stretch_start(end)
  stretch = layout.pieces[code_end..end]
  if draft.try_prepend(quote(text_in(stretch), quoting), stretch, dialect) {
    if write_to_field(layout, code_end, dialect, edit draft) is some(front) { return front }
    draft.keep_last(size)
  }

  none
}

// Writes tokens until one has a field, or the layout's start is reached.
fn write_to_field(layout: Layout, end: Size, dialect: Dialect, edit draft: Draft) -> Front? {
  proved require layout.suits(dialect), is_between_codes(layout.roles, end)
  claim if result is some(front) {
    has_grown(old draft, draft, front, end, layout, dialect)
      and has_passed_stretch(front, end, layout)
  }

  claim if result is none { draft.chars().ends_with((old draft).chars()) }
  claim if (old draft).chars().is_empty() and layout.form_before(end) is not none {
    result is not none
  }

  code_end = layout.stretch_start(end)

  // Quotes would reach across a field that has to be clipped, taking it for one that's dropped.
  first = if layout.form_before(code_end)?.is_clipped() == true { code_end } else { 0 }
  var at = end
  while at > code_end {
    invariant has_grown(old draft, draft, Front { at }, end, layout, dialect)
    invariant draft.chars().ends_with((old draft).chars())

    at = try write_token(layout, first, at, dialect, edit draft)
  }

  if at == 0 or at < code_end { return Front { at } }

  if write_token(layout, 0, at, dialect, edit draft) is some(start) { return Front { at: start } }
  write_planned(layout, at, dialect, edit draft)
}

// Writes one token for the last of the pieces in `first..end`, and returns where it starts.
fn write_token(
  layout: Layout,
  first: Size,
  end: Size,
  dialect: Dialect,
  edit draft: Draft,
) -> Size? {
  require first < end <= layout.pieces.size
  claim if result is some(start) {
    start < end and has_grown(old draft, draft, Front { at: start }, end, layout, dialect)
  }

  claim if result is none { draft.chars() == (old draft).chars() }
  claim draft.chars().ends_with((old draft).chars())

  for way in ranked_proposals(layout.pieces[first..end], dialect) {
    invariant draft.chars() == (old draft).chars()

    start = end - way.outcomes.size
    if not layout.can_cut(start) or splits_stretch(way, layout, end, dialect) { continue }
    if draft.try_prepend(way.spelling, layout.pieces[start..end], dialect) { return start }
  }

  none
}

// Writes the plan's own code, which may be clipped. It's sure to fit in an empty draft.
fn write_planned(layout: Layout, end: Size, dialect: Dialect, edit draft: Draft) -> Front? {
  proved require layout.suits(dialect), is_between_codes(layout.roles, end)
  claim if result is some(front) {
    has_grown(old draft, draft, front, end, layout, dialect)
      and has_passed_stretch(front, end, layout)
  }

  claim if result is none { draft.chars() == (old draft).chars() }
  claim if (old draft).chars().is_empty() and layout.form_before(end) is not none {
    result is not none
  }

  form = try layout.form_before(end)
  if form.must_end_part() and not draft.chars().is_empty() { return none }

  code = form.code
  if not draft.try_prepend(code.spelling.char_list(), form.added + code.pieces, dialect) {
    return none
  }

  Front { at: end - code.pieces.size, clip: form.added.size }
}

// Says whether a shorthand that no field needs would take the end of a stretch that has to be cut.
fn splits_stretch(way: Proposal, layout: Layout, end: Size, dialect: Dialect) -> Bool {
  require 0 < way.outcomes.size <= end <= layout.pieces.size

  start = end - way.outcomes.size
  takes_text = layout.roles[start] is :in_stretch and has_field(layout.pieces[start..end])
  if not takes_text or way.fields_saved(dialect) > 0 { return false }

  with_stretch = layout.pieces[layout.stretch_start(start)..end]
  written_pieces(write_pattern(with_stretch, dialect).outcomes) != with_stretch
}
