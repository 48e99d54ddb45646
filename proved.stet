// Rules that follow from the claims on the package's calls, in a caller's terms. The numbers are
// those in NOTES.md.
//
// Rules 1 to 4 and 13 are claimed by the calls themselves, in datepattern.stet's `is_faithful` and
// `is_faithful_in_parts`, as are rules 8 and 12 for each single field. Rule 16 is only tested, in
// names.tests.

import ./datepattern {
  Dialect, Meaning, MixUp, Piece, parse, translate, translate_in_parts, translate_strict,
}
import ./grammar { reading }
import ./keeping { already_suits, can_protect }
import ./mix_up_specs { has_no_repeats, mixes_week_year_and_month, shows }
import ./mix_ups
import ./outcome { Outcome, accounts_for, output_of }
import ./parts { joined }
import ./refusals

// ---- Unknown codes are refused (rule 6)

// A code that the source's table doesn't know is refused, wherever it stands outside quotes.
pub proof fn unknown_code_is_refused(pattern: Str, at: Size, from: Dialect, to: Dialect) {
  spec chars = pattern.char_list()

  require grammar.is_between_tokens(chars, at, from)
  require refusals.begins_unknown_code(chars[at..], from)

  claim parse(pattern, from) fails _ and translate(pattern, from, to) fails _

  refusals.unknown_code_has_no_reading(chars, at, from)
}

// Only quoting, or a row of the table, makes text of a percent sign among percent codes, or of a
// letter among letter codes.
pub proof fn code_is_never_passed_on_as_text(pattern: Str, from: Dialect) {
  require refusals.has_no_quotes(pattern.char_list(), from)
  claim if parse(pattern, from) returns pieces { refusals.has_no_code_as_text(pieces, from) }

  refusals.unquoted_code_is_never_text(pattern.char_list(), from)
}

pub proof fn parts_fail_alike(pattern: Str, from: Dialect, to: Dialect) {
  claim if translate(pattern, from, to) fails error {
    translate_in_parts(pattern, from, to) fails same and same == error
  }
}

// ---- Text and fields are kept (rules 7 and 8)

// If the target can protect each character of the text, the new pattern has just the same text.
pub proof fn text_is_kept(pattern: Str, from: Dialect, to: Dialect) {
  claim if translate(pattern, from, to) returns translation
      and reading(pattern.char_list(), from) is some(before)
      and reading(translation.pattern.char_list(), to) is some(after)
      and can_protect_text(before, to) {
    text_of(after) == text_of(before)
  }

  if reading(pattern.char_list(), from) is some(before) and can_protect_text(before, to) {
    prove every outcomes: List<Outcome> {
      if accounts_for(outcomes, before) and keeping.keeps_text(outcomes, to) {
        text_of(output_of(outcomes)) == text_of(before)
      }
    } by {
      same_text(outcomes, before)
    }
  }
}

// Apostrophes and backslashes protect any character, and percent codes any that isn't reserved.
pub proof fn quoting_protects_everything(c: Char, to: Dialect) {
  require to.notation is :repeated_letter(:apostrophes | :java_apostrophes | :backslash)
    or (to.notation is :repeated_letter(:brackets) and c != ']')
    or (to.notation is :percent_code
      and every spelling in to.reserved { grammar.spelled(spelling).first() != c })
  claim can_protect(c, to)
}

// A pattern of text that the target can protect, and of fields that stand apart, loses nothing.
pub proof fn well_spaced_pattern_is_exact(pattern: Str, from: Dialect, to: Dialect) {
  claim if translate(pattern, from, to) returns translation
      and reading(pattern.char_list(), from) is some(before)
      and can_protect_text(before, to)
      and every at, piece in before {
        piece is :literal(_) or keeping.stands_apart(before, at, to)
      } {
    translation.is_exact()
  }
}

spec fn text_of(pieces: [Piece]) -> [Piece] { pieces.filter(piece => piece is :literal(_)) }

spec fn can_protect_text(pieces: [Piece], to: Dialect) -> Bool {
  every piece in pieces {
    if piece is :literal(c) { can_protect(c, to) }
  }
}

proof fn same_text(outcomes: [Outcome], before: [Piece]) {
  claim if accounts_for(outcomes, before)
      and every outcome in outcomes { outcome is not :dropped(:literal(_)) } {
    text_of(output_of(outcomes)) == text_of(before)
  }

  if outcomes.size > 0 and before.size > 0 {
    same_text(outcomes[..outcomes.size - 1], before[..before.size - 1])
  }
}

// ---- Parts keep all text, and each field that has a code (rules 11 and 12)

// Parts have just the old pattern's text, whatever the tables.
pub proof fn parts_keep_all_text(pattern: Str, from: Dialect, to: Dialect) {
  claim if translate_in_parts(pattern, from, to) returns translation
      and reading(pattern.char_list(), from) is some(before) {
    text_of(joined(translation.parts, to)) == text_of(before)
  }

  if reading(pattern.char_list(), from) is some(before) {
    prove every outcomes: List<Outcome> {
      if accounts_for(outcomes, before) and keeping.keeps_all_it_can(outcomes, to) {
        text_of(output_of(outcomes)) == text_of(before)
      }
    } by {
      same_text(outcomes, before)
    }
  }
}

// If the target has a code for each field, it doesn't matter what stands beside them.
pub proof fn parts_are_exact_given_codes(pattern: Str, from: Dialect, to: Dialect) {
  claim if translate_in_parts(pattern, from, to) returns translation
      and reading(pattern.char_list(), from) is some(before)
      and every piece in before { piece is :literal(_) or keeping.has_code(piece, to) } {
    translation.is_exact()
  }
}

// ---- A pattern that suits the target comes back unchanged (rules 14 and 15)

pub proof fn own_table_changes_nothing(pattern: Str, dialect: Dialect) {
  claim if parse(pattern, dialect) returns _ {
    translate(pattern, dialect, dialect) returns translation
      and translation.pattern == pattern
      and translation.is_exact()
  }
}

// A pattern that's left alone draws just the mix-ups that it has in the target.
pub proof fn unchanged_pattern_is_warned_of(pattern: Str, from: Dialect, to: Dialect) {
  require already_suits(pattern.char_list(), from, to)
  claim if translate(pattern, from, to) returns translation and parse(pattern, to) returns pieces {
    translation.mix_ups == mix_ups.find_mix_ups(pieces)
  }
}

// Only a mix-up keeps the strict translation from returning a pattern that's left alone.
pub proof fn unchanged_pattern_passes_strictly(pattern: Str, from: Dialect, to: Dialect) {
  require already_suits(pattern.char_list(), from, to)
  claim if translate(pattern, from, to) returns translation and translation.mix_ups.is_empty() {
    translate_strict(pattern, from, to) returns same and same == pattern
  }
}

// ---- Weeks and years that don't belong together draw a warning (rule 5)

// If the new pattern has a week-based year and a month, the old one is warned of for them.
// `translate` itself claims that warning whenever the old pattern has them.
pub proof fn new_week_year_with_month_is_warned_of(pattern: Str, from: Dialect, to: Dialect) {
  claim if translate(pattern, from, to) returns translation
      and reading(translation.pattern.char_list(), to) is some(after)
      and mixes_week_year_and_month(after) {
    translation.mix_ups.has(:week_year_with_month)
  }
}

// `%c` and `%x` show the calendar year, which these weeks don't belong to. Nothing excuses that,
// in the old pattern or the new one.
pub proof fn local_date_with_week_is_warned_of(pattern: Str, from: Dialect, to: Dialect) {
  claim if translate(pattern, from, to) returns translation
      and reading(pattern.char_list(), from) is some(before)
      and reading(translation.pattern.char_list(), to) is some(after)
      and (has_local_date_and_week(before) or has_local_date_and_week(after)) {
    translation.mix_ups.size + translation.new_mix_ups.size > 0
  }

  // A week-based year only trades the one mix-up for the other.
  prove every pieces: List<Piece> {
    if has_local_date_and_week(pieces) and mix_ups.find_mix_ups(pieces) returns found {
      found.has(:calendar_year_with_week) or found.has(:week_year_with_month)
    }
  }
}

spec fn has_local_date_and_week(pieces: [Piece]) -> Bool {
  (shows(pieces, :local_date) or shows(pieces, :local_date_time))
    and (shows(pieces, :iso_week) or shows(pieces, :local_week))
}

// A week that's labeled by another kind's year shares its label with a week that's a year away.
pub proof fn mislabeled_week_is_warned_of(pattern: Str, from: Dialect, to: Dialect) {
  claim if translate(pattern, from, to) returns translation
      and reading(pattern.char_list(), from) is some(before)
      and reading(translation.pattern.char_list(), to) is some(after)
      and (has_mislabeled_week(before) or has_mislabeled_week(after)) {
    translation.mix_ups.size + translation.new_mix_ups.size > 0
  }

  // These are the two mix-ups that cover it.
  prove every pieces: List<Piece> {
    if has_mislabeled_week(pieces) and mix_ups.find_mix_ups(pieces) returns found {
      found.has(:week_year_with_other_week) or found.has(:week_year_with_calendar_week)
    }
  }
}

// There's a week-based year, and a week number that lacks the year that it's counted by.
spec fn has_mislabeled_week(pieces: [Piece]) -> Bool {
  (shows(pieces, :iso_week_year) or shows(pieces, :local_week_year))
    and (shows_without(pieces, :iso_week, :iso_week_year)
      or shows_without(pieces, :local_week, :local_week_year)
      or shows_without(pieces, :week_from_sunday, :year)
      or shows_without(pieces, :week_from_monday, :year))
}

spec fn shows_without(pieces: [Piece], week: Meaning, year: Meaning) -> Bool {
  shows(pieces, week) and not shows(pieces, year)
}

// ---- Each mix-up is reported once, as the old pattern's or the new one's (rules 9 and 10)

// Passing the new pattern back in draws no mix-up that its translation didn't report, apart from
// its being only text. Nor is one blamed on the translation unless it would be drawn.
pub proof fn new_pattern_holds_no_surprise(
  pattern: Str,
  from: Dialect,
  to: Dialect,
  next: Dialect,
) {
  claim if translate(pattern, from, to) returns first
      and translate(first.pattern, to, next) returns second {
    every mix_up: MixUp {
      first.new_mix_ups.has(mix_up)
        == (second.mix_ups.has(mix_up)
          and mix_up is not :no_fields
          and not first.mix_ups.has(mix_up))
    }
  }
}

// The old pattern's mix-ups are its own, whatever the target, and none is reported twice.
pub proof fn mix_ups_are_told_apart(pattern: Str, from: Dialect, to: Dialect) {
  claim if translate(pattern, from, to) returns translation
      and parse(pattern, from) returns pieces {
    translation.mix_ups == mix_ups.find_mix_ups(pieces)
  }

  claim if translate(pattern, from, to) returns translation {
    has_no_repeats(translation.mix_ups + translation.new_mix_ups)
  }
}

// The old pattern draws the same mix-ups as ever, and the parts are judged as one new pattern.
pub proof fn parts_are_judged_together(pattern: Str, from: Dialect, to: Dialect, after: [Piece]) {
  claim if translate_in_parts(pattern, from, to) returns translation
      and parse(pattern, from) returns pieces {
    translation.mix_ups == mix_ups.find_mix_ups(pieces)
  }

  claim if translate_in_parts(pattern, from, to) returns translation
      and after == joined(translation.parts, to) {
    translation.new_mix_ups == mix_ups.find_new_mix_ups(after, translation.mix_ups)
  }
}
