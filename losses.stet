// Reports what a translation couldn't carry over.

import ./dialect { Dialect }
import ./fields { Field }
import ./outcome { Outcome }

pub type Loss =
  | dropped_text(Text)  // The target would have taken it for a code, and couldn't quote it.
  | dropped_field(Field, Cause)
  | replaced_field(Field, Field, Cause)  // The one that was wanted, and the one that was written.

pub table Cause | explanation: Str {
  unsupported   | "the target has no code for it"
  neighbors     | "the target can't write it beside its neighbors"
}

pub Loss is Shown {
  fn text(self) -> Text {
    match self {
      :dropped_text(text) => "left out the text \"{text}\", which the target would misread"
      :dropped_field(wanted, cause) => "left out {wanted}, since {cause.explanation}"
      :replaced_field(wanted, written, cause) =>
        "replaced {wanted} with {written}, since {cause.explanation}"
    }
  }
}

// Lists the losses in the pattern's order. Characters that were dropped together make one loss.
pub fn find_losses(outcomes: [Outcome], target: Dialect) -> List<Loss> {
  claim result.is_empty() == every outcome in outcomes { outcome is :kept(_) }
  claim every outcome in outcomes { is_reported(outcome, result) }

  var losses = List<Loss>()
  for at, outcome in outcomes {
    match outcome {
      :kept(_) => {}
      :replaced(wanted, written) =>
        losses.push(:replaced_field(wanted, written, cause(wanted, target)))
      :dropped(:field(wanted)) => losses.push(:dropped_field(wanted, cause(wanted, target)))
      :dropped(:literal(c)) => {
        continues = outcomes.get(at - 1) is some(:dropped(:literal(_)))
        if continues and edit losses.last() is some(:dropped_text(text)) {
          text.push_char(c)
        } else {
          losses.push(:dropped_text("{c}"))
        }
      }
    }
  }

  losses
}

pub spec fn is_reported(outcome: Outcome, losses: [Loss]) -> Bool {
  match outcome {
    :kept(_) => true
    :replaced(wanted, written) => any loss in losses {
      loss is :replaced_field(a, b, _) and a == wanted and b == written
    }
    :dropped(:field(wanted)) => any loss in losses { loss is :dropped_field(a, _) and a == wanted }
    :dropped(:literal(_)) => any loss in losses { loss is :dropped_text(_) }
  }
}

fn cause(wanted: Field, target: Dialect) -> Cause {
  if target.codes.any(code => code.pieces.has(:field(wanted))) { :neighbors } else { :unsupported }
}
