// Reports what a translation couldn't carry over.

import ./dialect { Dialect }
import ./fields { Field }
import ./outcome { Outcome }

pub type Loss =
  | dropped_text(Text)  // The target would have taken it for a code, and couldn't quote it.
  | dropped_field(Field, Cause)
  | replaced_field(Field, Field, Cause)  // The one that was wanted, and the one that was written.

pub table Cause | explanation: Str {
  unsupported   | "the target has no code for it"
  neighbors     | "the target can't write it beside its neighbors"
}

pub Loss is Shown {
  fn text(self) -> Text {
    match self {
      :dropped_text(text) => "left out the text \"{text}\", which the target would misread"
      :dropped_field(wanted, cause) => "left out {wanted}, since {cause.explanation}"
      :replaced_field(wanted, written, cause) =>
        "replaced {wanted} with {written}, since {cause.explanation}"
    }
  }
}

// Lists the losses in the pattern's order. Characters that were dropped together make one loss.
pub fn find_losses(outcomes: [Outcome], target: Dialect) -> List<Loss> {
  claim result.is_empty() == every outcome in outcomes { outcome is :kept(_) }
  claim reports_exactly(result, outcomes)

  var losses = List<Loss>()
  for at, outcome in outcomes {
    match outcome {
      :kept(_) => {}
      :replaced(wanted, written) =>
        losses.push(:replaced_field(wanted, written, cause(wanted, target)))
      :dropped(:field(wanted)) => losses.push(:dropped_field(wanted, cause(wanted, target)))
      :dropped(:literal(c)) => {
        continues = outcomes.get(at - 1) is some(:dropped(:literal(_)))
        add_dropped_char(edit losses, c, continues)
      }
    }
  }

  losses
}

fn add_dropped_char(edit losses: List<Loss>, c: Char, continues: Bool) {
  claim all_named_by(losses) == all_named_by(old losses) + [Outcome.dropped(:literal(c))]

  spec before = losses
  if continues and edit losses.last() is some(:dropped_text(text)) {
    text.push_char(c)
    spec n = before.size - 1
    prove before == before[..n] + [before[n]]
    prove losses == before[..n] + [losses[n]]
  } else {
    losses.push(:dropped_text("{c}"))
  }
}

// The losses name each field and each character that wasn't kept, once and in order, and no others.
pub spec fn reports_exactly(losses: [Loss], outcomes: [Outcome]) -> Bool {
  all_named_by(losses) == outcomes.filter(outcome => outcome is not :kept(_))
}

spec fn all_named_by(losses: [Loss]) -> [Outcome] { losses.flat_map(loss => named_by(loss)) }

spec fn named_by(loss: Loss) -> [Outcome] {
  match loss {
    :dropped_text(text) => text.chars.remaining().map(c => Outcome.dropped(:literal(c)))
    :dropped_field(wanted, _) => [:dropped(:field(wanted))]
    :replaced_field(wanted, written, _) => [:replaced(wanted, written)]
  }
}

fn cause(wanted: Field, target: Dialect) -> Cause {
  if target.codes.any(code => code.pieces.has(:field(wanted))) { :neighbors } else { :unsupported }
}
