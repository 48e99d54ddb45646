// Writes pieces as parts, from the end to the start. Each pattern grows until the next stretch of
// text, or the code before that, won't read back in front of it.

import ./dialect { Dialect }
import ./draft { Draft }
import ./fields { Piece, has_field }
import ./layout { Layout }
import ./outcome { Outcome, written_pieces }
import ./parts { Part }
import ./plan { must_keep, plan_steps }
import ./proposals { Proposal, harm_of, proposals }
import ./quotes { quote, text_in }
import ./stand_ins { distance }
import ./writer { write_pattern }

pub data WrittenParts { parts: List<Part>, outcomes: List<Outcome> }

// The ordinary translation is the only part, unless cutting would save something.
pub fn write_parts(pieces: [Piece], dialect: Dialect) -> WrittenParts {
  steps = plan_steps(pieces, dialect)
  planned = steps.flat_map(step => step.outcomes)
  whole = write_pattern(pieces, dialect)
  if has_field(written_pieces(whole.outcomes)) and is_as_good(whole.outcomes, planned, dialect) {
    return WrittenParts { parts: [:pattern(whole.pattern)], outcomes: whole.outcomes }
  }

  WrittenParts { parts: cut(Layout(steps), dialect), outcomes: planned }
}

// Where shorthands overlap, the plan may only trade one lost field for another, which saves
// nothing.
fn is_as_good(outcomes: [Outcome], planned: [Outcome], dialect: Dialect) -> Bool {
  require outcomes.size == planned.size

  for at, outcome in outcomes {
    if outcome is not :kept(_) and must_keep(outcome.wanted(), dialect) { return false }
    if has_worse_stand_in(outcome, planned[at]) { return false }
  }

  outcomes.sum(harm_of) <= planned.sum(harm_of)
}

// Only a nearer stand-in is as good as the one that was planned.
fn has_worse_stand_in(outcome: Outcome, planned: Outcome) -> Bool {
  (:replaced(wanted, written), :replaced(_, stand_in)) = (outcome, planned) else return false
  written != stand_in and distance(wanted, written) >= distance(wanted, stand_in)
}

fn cut(layout: Layout, dialect: Dialect) -> List<Part> {
  var backward = List<Part>(), end = layout.pieces.size
  while end > 0 {
    if last_pattern(layout, end, dialect) is some((start, part)) {
      backward.push(part)
      end = start

      // The clip made this cut, so the text before it may yet fit in the pattern before that.
      if part is :clipped(_, _) { continue }
    }

    start = layout.stretch_start(end)
    if start < end {
      backward.push(:text(Text.from_chars(text_in(layout.pieces[start..end]))))
    }

    end = start
  }

  backward.reverse()
  backward
}

// Returns the longest pattern that ends at `end` and has a field, and where it starts.
fn last_pattern(layout: Layout, end: Size, dialect: Dialect) -> (Size, Part)? {
  if layout.stretch_start(end) == 0 { return none }

  var draft = Draft.new()
  var front = try extend(layout, end, dialect, edit draft)
  while front.at > 0 and front.clip == 0 {
    front = extend(layout, front.at, dialect, edit draft) else break
  }

  pattern = Text.from_chars(draft.chars())
  (front.at, if front.clip == 0 { :pattern(pattern) } else { :clipped(pattern, front.clip) })
}

// Where a draft starts in the layout, and how much text was added before that.
data Front { at: Size, clip: Size = 0 }

// Writes the stretch before `end` and the code before that. If they don't both fit, it leaves the
// draft as it was.
fn extend(layout: Layout, end: Size, dialect: Dialect, edit draft: Draft) -> Front? {
  size = draft.chars().size
  if write_to_field(layout, end, dialect, edit draft) is some(front) { return front }
  draft.keep_last(size)

  // In a table written by hand, text may only fit if all of it is in one pair of quotes.
  :repeated_letter(quoting) = dialect.notation else return none
  code_end = layout.stretch_start(end)
  stretch = layout.pieces[code_end..end]
  if draft.try_prepend(quote(text_in(stretch), quoting), stretch, dialect) {
    if write_to_field(layout, code_end, dialect, edit draft) is some(front) { return front }
    draft.keep_last(size)
  }

  none
}

// Writes tokens until one has a field, or the layout's start is reached.
fn write_to_field(layout: Layout, end: Size, dialect: Dialect, edit draft: Draft) -> Front? {
  code_end = layout.stretch_start(end)

  // Quotes would reach across a field that has to be clipped, taking it for one that's dropped.
  first = if layout.clipped_before(code_end) is none { 0 } else { code_end }
  var at = end
  while at > code_end { at = try write_token(layout, first, at, dialect, edit draft) }
  if at == 0 or at < code_end { return Front { at } }

  if write_token(layout, 0, at, dialect, edit draft) is some(start) { return Front { at: start } }
  write_clipped(layout, at, dialect, edit draft)
}

// Writes one token for the last of the pieces in `first..end`, and returns where it starts.
fn write_token(
  layout: Layout,
  first: Size,
  end: Size,
  dialect: Dialect,
  edit draft: Draft,
) -> Size? {
  for way in proposals(layout.pieces[first..end], dialect) {
    start = end - way.outcomes.size
    if not layout.can_cut(start) or splits_stretch(way, layout, end, dialect) { continue }
    if draft.try_prepend(way.spelling, layout.pieces[start..end], dialect) { return start }
  }

  none
}

fn write_clipped(layout: Layout, end: Size, dialect: Dialect, edit draft: Draft) -> Front? {
  form = try layout.clipped_before(end)
  if form.must_end_part() and not draft.chars().is_empty() { return none }

  code = form.code
  if not draft.try_prepend(code.spelling.char_list(), form.added + code.pieces, dialect) {
    return none
  }

  Front { at: end - code.pieces.size, clip: form.added.size }
}

// Says whether a shorthand that no field needs would take the end of a stretch that has to be cut.
fn splits_stretch(way: Proposal, layout: Layout, end: Size, dialect: Dialect) -> Bool {
  start = end - way.outcomes.size
  takes_text = layout.roles[start] is :in_stretch and has_field(layout.pieces[start..end])
  if not takes_text or way.fields_saved(dialect) > 0 { return false }

  with_stretch = layout.pieces[layout.stretch_start(start)..end]
  written_pieces(write_pattern(with_stretch, dialect).outcomes) != with_stretch
}
