// Finds fields that are valid, but probably aren't what the pattern's author meant.

import ./fields { Field, Meaning, Piece, has_field }
import ./mix_up_specs {
  has_12_hour_clock, has_24_hour_clock, has_calendar_week_without_its_year, has_no_repeats,
  has_week_with_other_week_year, has_week_without_its_year, mixes_week_year_and_day,
  mixes_week_year_and_month, shows,
}
import ./neighbors { Neighbor, Place, any_place_of }

pub table MixUp                | explanation: Str {
  week_year_with_month         | "a week-based year is used with a calendar month, so dates near New Year will show the wrong year"
  week_year_with_day           | "a week-based year is used with a calendar day or quarter, so dates near New Year will show the wrong year"
  calendar_year_with_week      | "a calendar year is used with a week number that belongs to a week-based year, so dates near New Year will show the wrong year"
  week_year_with_calendar_week | "a week-based year is used with a week number that belongs to the calendar year, so dates near New Year will show the wrong year"
  day_of_year_with_month       | "the day of the year is used with a month, where the day of the month was probably meant"
  minute_in_date               | "a minute stands in a date, where the month was probably meant"
  month_in_time                | "a month stands in a time, where the minute was probably meant"
  fraction_without_second      | "a fraction follows the minute, where the second was probably meant"
  hour_12_without_am_pm        | "a 12-hour clock has no AM/PM marker, so morning and evening look the same"
  hour_24_with_am_pm           | "a 24-hour clock has an AM/PM marker"
  no_fields                    | "the pattern is only text, so it may be in another dialect"
  month_name_in_time           | "a month's name stands in a time, where the hour was probably meant"
  unix_seconds_after_minute    | "the seconds since 1970 follow the minute, where the second was probably meant"
  whole_date_in_date           | "a whole date stands in a date, where the day was probably meant"
  week_year_with_other_week    | "a week-based year is used with a week number of another kind, so dates near New Year will show the wrong year"
}

pub MixUp is Shown {
  fn text(self) -> Text { @explanation }
}

pub fn find_mix_ups(pieces: [Piece]) -> List<MixUp> {
  claim result.has(:week_year_with_month) == mixes_week_year_and_month(pieces)
  claim result.has(:week_year_with_day)
    == (mixes_week_year_and_day(pieces) and not mixes_week_year_and_month(pieces))
  claim result.has(:calendar_year_with_week) == has_week_without_its_year(pieces)
  claim result.has(:week_year_with_calendar_week) == has_calendar_week_without_its_year(pieces)
  claim result.has(:week_year_with_other_week) == has_week_with_other_week_year(pieces)
  claim result.has(:hour_12_without_am_pm)
    == (has_12_hour_clock(pieces) and not shows(pieces, :am_pm))
  claim result.has(:hour_24_with_am_pm)
    == (has_24_hour_clock(pieces) and shows(pieces, :am_pm) and not has_12_hour_clock(pieces))
  claim has_no_repeats(result)

  MixUp.all.filter(mix_up => applies(mix_up, pieces))
}

// Finds those that a translation brought in. If it left only text, the losses already say why, and
// it isn't because the pattern is in another dialect.
pub fn find_new_mix_ups(written: [Piece], old_mix_ups: [MixUp]) -> List<MixUp> {
  claim has_no_repeats(result)
  claim if old_mix_ups == find_mix_ups(written) { result.is_empty() }

  find_mix_ups(written).filter(mix_up => mix_up is not :no_fields and not old_mix_ups.has(mix_up))
}

const week_years: List<Meaning> = [:iso_week_year, :local_week_year]

// A locale's own date layout has a calendar year and a month in it.
const calendar_years: List<Meaning> = [:year, :local_date, :local_date_time]
const months: List<Meaning> = [:month, :local_date, :local_date_time]
const hours_12: List<Meaning> = [:hour_1_to_12, :hour_0_to_11]
const hours_24: List<Meaning> = [:hour_0_to_23, :hour_1_to_24]
const hours = hours_12 + hours_24

// A minute or a month that's beside one of these seems to be in a time, or in a date.
const signs_of_time = hours + [Meaning.second]
const signs_of_date = week_years + [Meaning.year, Meaning.day]

fn applies(mix_up: MixUp, pieces: [Piece]) -> Bool {
  match mix_up {
    :week_year_with_month => has_week_year_with_month(pieces)
    :week_year_with_day => has_week_year_with_day(pieces)
    :calendar_year_with_week => has_calendar_year_with_week(pieces)
    :week_year_with_calendar_week => has_week_year_with_calendar_week(pieces)
    :day_of_year_with_month => has_day_of_year_with_month(pieces)
    :minute_in_date => has_minute_in_date(pieces)
    :month_in_time => has_month_in_time(pieces)
    :fraction_without_second => has_fraction_without_second(pieces)
    :hour_12_without_am_pm => has_hour_12_without_am_pm(pieces)
    :hour_24_with_am_pm => has_hour_24_with_am_pm(pieces)
    :no_fields => has_text_but_no_fields(pieces)
    :month_name_in_time => has_month_name_in_time(pieces)
    :unix_seconds_after_minute => has_unix_seconds_after_minute(pieces)
    :whole_date_in_date => has_whole_date_in_date(pieces)
    :week_year_with_other_week => has_week_year_with_other_week(pieces)
  }
}

// ---- Rules on which fields a pattern has, wherever they are

fn has_week_year_with_month(pieces: [Piece]) -> Bool {
  has(pieces, week_years) and has(pieces, months)
}

// With a month too, the rule above has already said it.
fn has_week_year_with_day(pieces: [Piece]) -> Bool {
  has(pieces, week_years)
    and has(pieces, [:day, :day_of_year, :quarter])
    and not has(pieces, months)
}

fn has_calendar_year_with_week(pieces: [Piece]) -> Bool {
  has(pieces, calendar_years)
    and has(pieces, [:iso_week, :local_week])
    and not has(pieces, week_years)
}

fn has_week_year_with_calendar_week(pieces: [Piece]) -> Bool {
  has(pieces, week_years)
    and has(pieces, [:week_from_sunday, :week_from_monday])
    and not has(pieces, [:year])
}

fn has_week_year_with_other_week(pieces: [Piece]) -> Bool {
  has(pieces, week_years)
    and ((has(pieces, [:iso_week]) and not has(pieces, [:iso_week_year]))
      or (has(pieces, [:local_week]) and not has(pieces, [:local_week_year])))
}

fn has_day_of_year_with_month(pieces: [Piece]) -> Bool {
  has(pieces, [:day_of_year]) and has(pieces, [:month]) and not has(pieces, [:day])
}

fn has_fraction_without_second(pieces: [Piece]) -> Bool {
  has(pieces, [:fraction]) and has(pieces, [:minute]) and not has(pieces, [:second])
}

fn has_hour_12_without_am_pm(pieces: [Piece]) -> Bool {
  has(pieces, hours_12) and not has(pieces, [:am_pm])
}

fn has_hour_24_with_am_pm(pieces: [Piece]) -> Bool {
  has(pieces, hours_24) and has(pieces, [:am_pm]) and not has(pieces, hours_12)
}

fn has_text_but_no_fields(pieces: [Piece]) -> Bool {
  not pieces.is_empty() and not has_field(pieces)
}

fn has(pieces: [Piece], meanings: [Meaning]) -> Bool {
  pieces.any(piece => piece is :field(found) and meanings.has(found.meaning))
}

fn count_of(pieces: [Piece], meaning: Meaning) -> Size {
  pieces.count(piece => piece is :field(found) and found.meaning == meaning)
}

// ---- Rules on where a field stands

// As in "yyyy-mm-dd". One that's beside a time too could be right, so it only counts if there's
// another minute, as in "dd mm HH:mm", or if it's joined to the date, as in "dd/mm ha".
fn has_minute_in_date(pieces: [Piece]) -> Bool {
  is_repeated = count_of(pieces, :minute) > 1
  any_place_of(:minute, pieces, minute => {
    minute.is_beside(signs_of_date)
      and not is_minutes_place(minute)
      and (not minute.is_beside(signs_of_time)
        or is_repeated
        or is_joined_date(minute.left)
        or is_joined_date(minute.right))
  })
}

fn is_joined_date(side: Neighbor?) -> Bool {
  side is some(neighbor)
    and signs_of_date.has(neighbor.field.meaning)
    and neighbor.gap is :nothing | :one('/' | '-' | '.')
}

// As in "HHMMss". One that's beside a date too could be right, so it only counts if there's another
// month, as in "HHMM dd/MM", or if a colon joins it to the time, as in "HH:MM dd".
fn has_month_in_time(pieces: [Piece]) -> Bool {
  is_repeated = count_of(pieces, :month) > 1
  any_place_of(:month, pieces, month => {
    month.field.style.is_number()
      and is_minutes_place(month)
      and (not month.is_beside(signs_of_date)
        or is_repeated
        or (month.follows(hours) and is_across_colon(month.left))
        or (month.precedes([:second]) and is_across_colon(month.right)))
  })
}

// A minute belongs after an hour, or before a second.
fn is_minutes_place(place: Place) -> Bool { place.follows(hours) or place.precedes([:second]) }

fn is_across_colon(side: Neighbor?) -> Bool { side?.gap is some(:one(':')) }

// As in "%h:%M" and "%h:%m".
fn has_month_name_in_time(pieces: [Piece]) -> Bool {
  any_place_of(:month, pieces, month => {
    month.field.style.is_name()
      and month.right is some(Neighbor { field: next, gap: :one(':') })
      and (next.meaning is :minute or (next.meaning is :month and next.style.is_number()))
  })
}

// As in "%M:%s" and "%M%s".
fn has_unix_seconds_after_minute(pieces: [Piece]) -> Bool {
  any_place_of(:unix_seconds, pieces, seconds => {
    seconds.follows([:minute]) and seconds.left?.gap is some(:nothing | :one(':'))
  })
}

// As in "%Y-%m-%D", where the rest of the pattern lacks only a day.
fn has_whole_date_in_date(pieces: [Piece]) -> Bool {
  any_place_of(:day, pieces, is_day_of_whole_date)
    and count_of(pieces, :month) > 1
    and count_of(pieces, :year) > 1
    and count_of(pieces, :day) == 1
}

// The day and its neighbors are just as "%D" writes them.
fn is_day_of_whole_date(day: Place) -> Bool {
  month = Field { meaning: :month, style: :zero_padded(2) }
  year = Field { meaning: :year, style: :last_two_digits }
  day.field.style == :zero_padded(2)
    and day.left == Neighbor { field: month, gap: :one('/') }
    and day.right == Neighbor { field: year, gap: :one('/') }
}
