// The ways that parts can use a table's codes.

import ./dialect { Code, Dialect }
import ./fields { Piece, has_field }

// A code whose pieces leave out any `added` text at its front, since the caller will clip that off.
pub data Form { code: Code, added: List<Piece> }

pub fn Form.is_clipped(self) -> Bool { not @added.is_empty() }

// A trimmed fraction can print nothing, not even the text before it. The clip would then take the
// characters that follow it, so there can't be any.
pub fn Form.must_end_part(self) -> Bool {
  @is_clipped() and @code.pieces[0] is :field(first) and first.style is :trimmed_places(_)
}

// Lists the forms that write a field, in the table's order.
pub fn forms_of(dialect: Dialect) -> List<Frozen<Form>> {
  var forms = List<Frozen<Form>>()
  for code in dialect.codes {
    if has_field(code.pieces) { forms.push(Frozen.of(Form { code, added: [] })) }
    if clipped(code) is some(form) { forms.push(Frozen.of(form)) }
  }

  forms
}

fn clipped(code: Code) -> Form? {
  count = try code.pieces.find_where(piece => piece is :field(_))
  if count == 0 { return none }

  form = Form { code: Code { ..code, pieces: code.pieces[count..] }, added: code.pieces[..count] }
  if form.must_end_part() and form.code.pieces.size > 1 { return none }
  form
}
