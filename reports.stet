// What a translation reports, whether it's whole or in parts.

import ./dialect { Dialect }
import ./fields { Piece }
import ./losses { Loss, find_losses }
import ./mix_ups { MixUp, find_mix_ups, find_new_mix_ups }
import ./outcome { Outcome, written_pieces }

// Callers read these lists as fields of a `Translation` or a `TranslationInParts`, so neither can
// hold a `Report`. That's why the functions below take the lists one by one.
pub data Report { losses: List<Loss>, mix_ups: List<MixUp>, new_mix_ups: List<MixUp> }

// Reports on the old pattern's pieces, and on what became of them in the target.
pub fn Report.new(pieces: [Piece], outcomes: [Outcome], target: Dialect) -> Report {
  claim result.losses == find_losses(outcomes, target)
  claim result.mix_ups == find_mix_ups(pieces)
  claim result.new_mix_ups == find_new_mix_ups(written_pieces(outcomes), result.mix_ups)

  mix_ups = find_mix_ups(pieces)
  new_mix_ups = find_new_mix_ups(written_pieces(outcomes), mix_ups)
  Report { losses: find_losses(outcomes, target), mix_ups, new_mix_ups }
}

// A mix-up is translated as it stands, so it doesn't count.
pub fn is_exact(losses: [Loss]) -> Bool { losses.is_empty() }

pub fn warnings(losses: [Loss], mix_ups: [MixUp], new_mix_ups: [MixUp]) -> List<Text> {
  losses.map(loss => loss.text())
    + mix_ups.map(mix_up => mix_up.text())
    + new_mix_ups.map(mix_up => "in the new pattern, {mix_up.explanation}")
}

// There's one line for each item of each list, in order, and no other.
pub spec fn are_warnings_of(
  lines: [Text],
  losses: [Loss],
  mix_ups: [MixUp],
  new_mix_ups: [MixUp],
) -> Bool {
  lines.size == losses.size + mix_ups.size + new_mix_ups.size
    and (every i, loss in losses { lines[i] == loss.text() })
    and (every i, mix_up in mix_ups { lines[losses.size + i] == mix_up.explanation })
    and every i, mix_up in new_mix_ups {
      lines[losses.size + mix_ups.size + i] == "in the new pattern, {mix_up.explanation}"
    }
}
