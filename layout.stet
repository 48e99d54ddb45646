// The pieces that a plan writes, and where they may be cut.

import ./fields { Piece }
import ./forms { Form }
import ./outcome { written_pieces }
import ./plan { Step }

// Dropped fields are already gone from it, and stand-ins are in their places.
pub data Layout { pieces: List<Piece>, roles: List<Role> } where roles.size == pieces.size

pub type Role =
  | in_stretch          // It's text that no field needs.
  | in_shorthand        // It shares a code with the next piece.
  | ends(Frozen<Form>)  // It's the last piece of the code that the plan found for it.

pub fn Layout.new(steps: [Step]) -> Layout {
  var pieces = List<Piece>(), roles = List<Role>()
  for step in steps {
    written = written_pieces(step.outcomes)
    if written.is_empty() { continue }
    roles.grow_by(written.size - 1, :in_shorthand)
    roles.push(if step.form is some(form) { :ends(form) } else { :in_stretch })
    pieces.append(written)
  }

  Layout { pieces, roles }
}

pub fn Layout.can_cut(self, at: Size) -> Bool { @roles.get(at - 1) is not some(:in_shorthand) }

// Returns the code that ends at `end`, if it has to be clipped.
pub fn Layout.clipped_before(self, end: Size) -> Frozen<Form>? {
  if @roles.get(end - 1) is some(:ends(form)) and form.is_clipped() { form } else { none }
}

// Returns where the text that comes just before `end` begins, which is `end` if there's none.
pub fn Layout.stretch_start(self, end: Size) -> Size {
  require end <= @pieces.size

  var start = end
  while start > 0 and @roles[start - 1] is :in_stretch { start -= 1 }
  start
}
