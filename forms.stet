// The ways that parts can use a table's codes.

import ./dialect { Code, Dialect }
import ./fields { Piece, has_field, is_only_text }
import ./grammar { reads_as, spelled }
import ./keeping

// A code whose pieces leave out any `added` text at its front, since the caller will clip that off.
pub data Form { code: Code, added: List<Piece> }

pub fn Form.is_clipped(self) -> Bool { not @added.is_empty() }

// A trimmed fraction can print nothing, not even the text before it. The clip would then take the
// characters that follow it, so there can't be any.
pub fn Form.must_end_part(self) -> Bool {
  @is_clipped() and @code.pieces[0] is :field(first) and first.style is :trimmed_places(_)
}

// The form has a field, and reads back when it's alone. What's added is all the text before that.
pub spec fn is_form_of(form: Form, dialect: Dialect) -> Bool {
  reads_as(spelled(form.code.spelling), [], form.added + form.code.pieces, dialect)
    and not is_only_text(form.code.pieces)
    and is_only_text(form.added)
    and (form.added.size == 0 or form.code.pieces[0] is :field(_))
}

// They're all the dialect's, and none of its codes for one field is missing.
pub spec fn are_forms_of(forms: [Frozen<Form>], dialect: Dialect) -> Bool {
  (every form in forms { is_form_of(form.value, dialect) }) and covers(forms, dialect.codes)
}

spec fn covers(forms: [Frozen<Form>], codes: [Code]) -> Bool {
  every code in codes {
    if code.pieces is [:field(_)] {
      any form in forms { form.code.pieces == code.pieces }
    }
  }
}

// Lists the forms that write a field, in the table's order.
pub fn forms_of(dialect: Dialect) -> List<Frozen<Form>> {
  claim are_forms_of(result, dialect)

  var forms = List<Frozen<Form>>()
  for at, code in dialect.codes {
    invariant every form in forms { is_form_of(form.value, dialect) }
    invariant covers(forms, dialect.codes[..at])

    proof keeping.code_reads_back(code, [], dialect)
    if has_field(code.pieces) { forms.push(Frozen.of(Form { code, added: [] })) }
    if clipped(code) is some(form) { forms.push(Frozen.of(form)) }
  }

  forms
}

fn clipped(code: Code) -> Form? {
  count = try code.pieces.find_where(piece => piece is :field(_))
  if count == 0 { return none }

  form = Form { code: Code { ..code, pieces: code.pieces[count..] }, added: code.pieces[..count] }
  if form.must_end_part() and form.code.pieces.size > 1 { return none }
  form
}
