// The pieces that a plan writes, and where they may be cut.

import ./dialect { Dialect }
import ./fields { Piece, is_only_text }
import ./forms { Form, is_form_of }
import ./outcome { output_of, written_pieces }
import ./plan { Step, can_write, outcomes_of }

// Dropped fields are already gone from it, and stand-ins are in their places.
pub data Layout { pieces: List<Piece>, roles: List<Role> } where roles.size == pieces.size

pub type Role =
  | in_stretch          // It's text that no field needs.
  | in_shorthand        // It shares a code with the next piece.
  | ends(Frozen<Form>)  // It's the last piece of the code that the plan found for it.

// Each piece's role is true of it, so every field has a code that can write it in a part of its
// own.
pub spec fn Layout.suits(self, dialect: Dialect) -> Bool { are_roles_of(@roles, @pieces, dialect) }

spec fn are_roles_of(roles: [Role], pieces: [Piece], dialect: Dialect) -> Bool {
  roles.size == pieces.size and is_between_codes(roles, roles.size) and every at, role in roles {
    match role {
      :in_stretch => pieces[at] is :literal(_) and is_between_codes(roles, at)
      :in_shorthand => true
      :ends(form) =>
        is_form_of(form.value, dialect) and spans(form.code.pieces, at + 1, roles, pieces)
    }
  }
}

// A code's pieces are those just before `end`, and can only be cut at their start.
spec fn spans(code: [Piece], end: Int, roles: [Role], pieces: [Piece]) -> Bool {
  start = end - code.size
  0 <= start < end <= pieces.size
    and end <= roles.size
    and pieces[start..end] == code
    and is_between_codes(roles, start)
    and every at in start..end - 1 { roles[at] is :in_shorthand }
}

pub spec fn is_between_codes(roles: [Role], at: Int) -> Bool {
  at == 0 or (0 < at <= roles.size and roles[at - 1] is not :in_shorthand)
}

pub fn Layout.new(steps: [Step], dialect: ProofOnly<Dialect>) -> Layout {
  proved require every step in steps { can_write(step, dialect) }
  claim result.suits(dialect)
  claim result.pieces == output_of(outcomes_of(steps))

  var layout = Layout { pieces: [], roles: [] }
  for step in steps { layout = layout.with_step(step, dialect) }
  layout
}

fn Layout.with_step(take self, step: Step, dialect: ProofOnly<Dialect>) -> Layout {
  proved require @suits(dialect), can_write(step, dialect)
  claim result.suits(dialect)
  claim result.pieces == (old self).pieces + output_of(step.outcomes)

  written = written_pieces(step.outcomes)
  if written.is_empty() { return self }

  var pieces = take @pieces, roles = take @roles
  roles.grow_by(written.size - 1, :in_shorthand)
  roles.push(if step.form is some(form) { :ends(form) } else { :in_stretch })
  pieces.append(written)
  Layout { pieces, roles }
}

pub fn Layout.can_cut(self, at: Size) -> Bool { @roles.get(at - 1) is not some(:in_shorthand) }

// Returns the planned code that ends at `end`.
pub fn Layout.form_before(self, end: Size) -> Frozen<Form>? {
  if @roles.get(end - 1) is some(:ends(form)) { form } else { none }
}

// Returns where the text that comes just before `end` begins, which is `end` if there's none.
pub fn Layout.stretch_start(self, end: Size) -> Size {
  require end <= @pieces.size
  claim result <= end and every at in result..end { @roles[at] is :in_stretch }
  claim result == 0 or @roles[result - 1] is not :in_stretch

  var start = end
  while start > 0 and @roles[start - 1] is :in_stretch { start -= 1 }
  start
}

// Pieces that start between codes, and take in the end of one, take in its field too.
pub proof fn holds_field(layout: Layout, start: Int, at: Int, end: Int, dialect: Dialect) {
  require layout.suits(dialect), is_between_codes(layout.roles, start)
  require start <= at < end <= layout.pieces.size, layout.roles[at] is :ends(_)
  claim not is_only_text(layout.pieces[start..end])
}
