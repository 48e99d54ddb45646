// The terms in which the claims on mix-ups are stated.
//
// These name their meanings apart from the lists and the rules in mix_ups.stet, however alike they
// look, so that a slip in one of those is caught.

import ./fields { Meaning, Piece }
import ./mix_ups { MixUp }

pub spec fn has_no_repeats(mix_ups: [MixUp]) -> Bool {
  every j in 0..mix_ups.size {
    every i in 0..j { mix_ups[i] != mix_ups[j] }
  }
}

// The locale's own date layouts, `%x` and `%c`, show a month too.
pub spec fn mixes_week_year_and_month(pieces: [Piece]) -> Bool {
  (any piece in pieces {
    piece is :field(year) and year.meaning is :iso_week_year | :local_week_year
  })
    and any piece in pieces {
      piece is :field(month) and month.meaning is :month | :local_date | :local_date_time
    }
}

pub spec fn mixes_week_year_and_day(pieces: [Piece]) -> Bool {
  (shows(pieces, :iso_week_year) or shows(pieces, :local_week_year))
    and (shows(pieces, :day) or shows(pieces, :day_of_year) or shows(pieces, :quarter))
}

// `%U` and `%W` are counted by the calendar year, so they belong beside it.
pub spec fn has_week_without_its_year(pieces: [Piece]) -> Bool {
  (shows(pieces, :iso_week) or shows(pieces, :local_week))
    and (shows(pieces, :year) or shows(pieces, :local_date) or shows(pieces, :local_date_time))
    and not (shows(pieces, :iso_week_year) or shows(pieces, :local_week_year))
}

pub spec fn has_calendar_week_without_its_year(pieces: [Piece]) -> Bool {
  (shows(pieces, :week_from_sunday) or shows(pieces, :week_from_monday))
    and (shows(pieces, :iso_week_year) or shows(pieces, :local_week_year))
    and not shows(pieces, :year)
}

pub spec fn has_week_with_other_week_year(pieces: [Piece]) -> Bool {
  match (shows(pieces, :iso_week_year), shows(pieces, :local_week_year)) {
    (true, false) => shows(pieces, :local_week)
    (false, true) => shows(pieces, :iso_week)
    else => false
  }
}

pub spec fn has_12_hour_clock(pieces: [Piece]) -> Bool {
  shows(pieces, :hour_1_to_12) or shows(pieces, :hour_0_to_11)
}

pub spec fn has_24_hour_clock(pieces: [Piece]) -> Bool {
  shows(pieces, :hour_0_to_23) or shows(pieces, :hour_1_to_24)
}

pub spec fn shows(pieces: [Piece], meaning: Meaning) -> Bool {
  any piece in pieces { piece is :field(found) and found.meaning == meaning }
}
