// Finds fields that are valid, but probably aren't what the pattern's author meant.

import ./fields { Field, Meaning, Piece }

pub table MixUp                | explanation: Str {
  week_year_with_month         | "a week-based year is used with a calendar month, so dates near New Year will show the wrong year"
  week_year_with_day           | "a week-based year is used with a calendar day or quarter, so dates near New Year will show the wrong year"
  calendar_year_with_week      | "a calendar year is used with a week number that belongs to a week-based year, so dates near New Year will show the wrong year"
  week_year_with_calendar_week | "a week-based year is used with a week number that belongs to the calendar year, so dates near New Year will show the wrong year"
  day_of_year_with_month       | "the day of the year is used with a month, where the day of the month was probably meant"
  minute_in_date               | "a minute stands in a date, where the month was probably meant"
  month_in_time                | "a month stands in a time, where the minute was probably meant"
  fraction_without_second      | "a fraction follows the minute, where the second was probably meant"
  hour_12_without_am_pm        | "a 12-hour clock has no AM/PM marker, so morning and evening look the same"
  hour_24_with_am_pm           | "a 24-hour clock has an AM/PM marker"
  no_fields                    | "the pattern is only text, so it may be in another dialect"
  month_name_in_time           | "a month's name stands in a time, where the hour was probably meant"
  unix_seconds_after_minute    | "the seconds since 1970 follow the minute, where the second was probably meant"
  whole_date_in_date           | "a whole date stands in a date, where the day was probably meant"
  week_year_with_other_week    | "a week-based year is used with a week number of another kind, so dates near New Year will show the wrong year"
}

pub MixUp is Shown {
  fn text(self) -> Text { @explanation }
}

pub fn find_mix_ups(pieces: [Piece]) -> List<MixUp> {
  claim result.has(:week_year_with_month) == mixes_week_year_and_month(pieces)
  claim result.has(:week_year_with_day)
    == (mixes_week_year_and_day(pieces) and not mixes_week_year_and_month(pieces))
  claim result.has(:calendar_year_with_week) == has_week_without_its_year(pieces)
  claim result.has(:week_year_with_calendar_week) == has_calendar_week_without_its_year(pieces)
  claim result.has(:week_year_with_other_week) == has_week_with_other_week_year(pieces)
  claim result.has(:hour_12_without_am_pm)
    == (has_12_hour_clock(pieces) and not shows(pieces, :am_pm))
  claim result.has(:hour_24_with_am_pm)
    == (has_24_hour_clock(pieces) and shows(pieces, :am_pm) and not has_12_hour_clock(pieces))
  claim has_no_repeats(result)

  MixUp.all.filter(mix_up => applies(mix_up, pieces))
}

// Finds those that a translation brought in. If it left only text, the losses already say why, and
// it isn't because the pattern is in another dialect.
pub fn find_new_mix_ups(written: [Piece], old_mix_ups: [MixUp]) -> List<MixUp> {
  claim has_no_repeats(result)
  claim if old_mix_ups == find_mix_ups(written) { result.is_empty() }

  find_mix_ups(written).filter(mix_up => mix_up is not :no_fields and not old_mix_ups.has(mix_up))
}

pub spec fn has_no_repeats(mix_ups: [MixUp]) -> Bool {
  every j in 0..mix_ups.size {
    every i in 0..j { mix_ups[i] != mix_ups[j] }
  }
}

// The locale's own date layouts, `%x` and `%c`, show a month too.
pub spec fn mixes_week_year_and_month(pieces: [Piece]) -> Bool {
  (any piece in pieces {
    piece is :field(year) and year.meaning is :iso_week_year | :local_week_year
  })
    and any piece in pieces {
      piece is :field(month) and month.meaning is :month | :local_date | :local_date_time
    }
}

// These name their meanings apart from the lists below, so that a slip in one of those is caught.
spec fn mixes_week_year_and_day(pieces: [Piece]) -> Bool {
  (shows(pieces, :iso_week_year) or shows(pieces, :local_week_year))
    and (shows(pieces, :day) or shows(pieces, :day_of_year) or shows(pieces, :quarter))
}

// `%U` and `%W` are counted by the calendar year, so they belong beside it.
spec fn has_week_without_its_year(pieces: [Piece]) -> Bool {
  (shows(pieces, :iso_week) or shows(pieces, :local_week))
    and (shows(pieces, :year) or shows(pieces, :local_date) or shows(pieces, :local_date_time))
    and not (shows(pieces, :iso_week_year) or shows(pieces, :local_week_year))
}

spec fn has_calendar_week_without_its_year(pieces: [Piece]) -> Bool {
  (shows(pieces, :week_from_sunday) or shows(pieces, :week_from_monday))
    and (shows(pieces, :iso_week_year) or shows(pieces, :local_week_year))
    and not shows(pieces, :year)
}

spec fn has_week_with_other_week_year(pieces: [Piece]) -> Bool {
  match (shows(pieces, :iso_week_year), shows(pieces, :local_week_year)) {
    (true, false) => shows(pieces, :local_week)
    (false, true) => shows(pieces, :iso_week)
    else => false
  }
}

spec fn has_12_hour_clock(pieces: [Piece]) -> Bool {
  shows(pieces, :hour_1_to_12) or shows(pieces, :hour_0_to_11)
}

spec fn has_24_hour_clock(pieces: [Piece]) -> Bool {
  shows(pieces, :hour_0_to_23) or shows(pieces, :hour_1_to_24)
}

pub spec fn shows(pieces: [Piece], meaning: Meaning) -> Bool {
  any piece in pieces { piece is :field(found) and found.meaning == meaning }
}

const week_years: List<Meaning> = [:iso_week_year, :local_week_year]

// A locale's own date layout has a calendar year and a month in it.
const calendar_years: List<Meaning> = [:year, :local_date, :local_date_time]
const months: List<Meaning> = [:month, :local_date, :local_date_time]
const hours_12: List<Meaning> = [:hour_1_to_12, :hour_0_to_11]
const hours_24: List<Meaning> = [:hour_0_to_23, :hour_1_to_24]
const hours = hours_12 + hours_24
const time_parts = hours + [Meaning.second]
const date_parts = week_years + [Meaning.year, Meaning.day]

fn applies(mix_up: MixUp, pieces: [Piece]) -> Bool {
  match mix_up {
    :week_year_with_month => has(pieces, week_years) and has(pieces, months)
    :week_year_with_day => has(pieces, week_years)
      and has(pieces, [:day, :day_of_year, :quarter])
      and not has(pieces, months)
    :calendar_year_with_week => has(pieces, calendar_years)
      and has(pieces, [:iso_week, :local_week])
      and not has(pieces, week_years)
    :week_year_with_calendar_week => has(pieces, week_years)
      and has(pieces, [:week_from_sunday, :week_from_monday])
      and not has(pieces, [:year])
    :day_of_year_with_month =>
      has(pieces, [:day_of_year]) and has(pieces, [:month]) and not has(pieces, [:day])
    :minute_in_date => has_minute_in_date(fields_in(pieces)) or has_minute_joined_to_date(pieces)
    :month_in_time => has_month_in_time(fields_in(pieces)) or occurs(pieces, begins_month_by_colon)
    :fraction_without_second =>
      has(pieces, [:fraction]) and has(pieces, [:minute]) and not has(pieces, [:second])
    :hour_12_without_am_pm => has(pieces, hours_12) and not has(pieces, [:am_pm])
    :hour_24_with_am_pm =>
      has(pieces, hours_24) and has(pieces, [:am_pm]) and not has(pieces, hours_12)
    :no_fields => not pieces.is_empty() and pieces.all(piece => piece is :literal(_))
    :month_name_in_time => occurs(pieces, begins_month_name_in_time)
    :unix_seconds_after_minute => occurs(pieces, begins_minute_and_unix_seconds)
    :whole_date_in_date => occurs(pieces, begins_whole_date)
      and count_of(pieces, :month) > 1
      and count_of(pieces, :year) > 1
      and count_of(pieces, :day) == 1
    :week_year_with_other_week => has(pieces, week_years)
      and ((has(pieces, [:iso_week]) and not has(pieces, [:iso_week_year]))
        or (has(pieces, [:local_week]) and not has(pieces, [:local_week_year])))
  }
}

fn has(pieces: [Piece], meanings: [Meaning]) -> Bool {
  pieces.any(piece => piece is :field(found) and meanings.has(found.meaning))
}

fn count_of(pieces: [Piece], meaning: Meaning) -> Size {
  pieces.count(piece => piece is :field(found) and found.meaning == meaning)
}

// Says whether the pieces from some place onward pass the test.
fn occurs(pieces: [Piece], begins: pure fn([Piece]) -> Bool) -> Bool {
  for at in 0..pieces.size {
    if begins(pieces[at..]) { return true }
  }

  false
}

fn fields_in(pieces: [Piece]) -> List<Field> {
  pieces.filter_map(piece => if piece is :field(found) { found } else { none })
}

// As in "yyyy-mm-dd". One that's beside a time too, as in "dd/mm HH:mm", counts if there's another.
fn has_minute_in_date(fields: [Field]) -> Bool {
  is_repeated = fields.count(field => field.meaning is :minute) > 1
  for at, field in fields {
    if field.meaning is :minute
        and is_beside(fields, at, date_parts)
        and not is_minutes_place(fields, at)
        and (is_repeated or not is_beside(fields, at, time_parts)) {
      return true
    }
  }

  false
}

// As in "dd/mm ha", where the separator shows that it's in the date, though an hour comes next.
fn has_minute_joined_to_date(pieces: [Piece]) -> Bool {
  fields = fields_in(pieces)
  var fields_passed = 0
  for at, piece in pieces {
    minute_at: Size? = match joined_pair(pieces[at..], ['/', '-', '.']) {
      some((:minute, other)) if date_parts.has(other) => fields_passed
      some((other, :minute)) if date_parts.has(other) => fields_passed + 1
      else => none
    }

    if minute_at is some(found) and not is_minutes_place(fields, found) { return true }
    if piece is :field(_) { fields_passed += 1 }
  }

  false
}

// As in "HHMMss". One that's beside a date too, as in "HHMM dd/MM", counts if there's another.
fn has_month_in_time(fields: [Field]) -> Bool {
  is_repeated = fields.count(field => field.meaning is :month) > 1
  for at, field in fields {
    if is_month_number(field)
        and is_minutes_place(fields, at)
        and (is_repeated or not is_beside(fields, at, date_parts)) {
      return true
    }
  }

  false
}

// A minute belongs after an hour, or before a second.
fn is_minutes_place(fields: [Field], at: Size) -> Bool {
  is_one_of(fields, at - 1, hours) or is_one_of(fields, at + 1, [:second])
}

fn is_beside(fields: [Field], at: Size, meanings: [Meaning]) -> Bool {
  is_one_of(fields, at - 1, meanings) or is_one_of(fields, at + 1, meanings)
}

fn is_one_of(fields: [Field], at: Int, meanings: [Meaning]) -> Bool {
  fields.get(at) is some(field) and meanings.has(field.meaning)
}

// As in "HH:MM" and "MM:ss", where the colon shows that it's a time, whatever is around it.
fn begins_month_by_colon(pieces: [Piece]) -> Bool {
  [:field(left), :literal(':'), :field(right), ..] = pieces else return false
  (hours.has(left.meaning) and is_month_number(right))
    or (is_month_number(left) and right.meaning is :second)
}

// As in "%h:%M" and "%h:%m".
fn begins_month_name_in_time(pieces: [Piece]) -> Bool {
  [:field(left), :literal(':'), :field(right), ..] = pieces else return false
  left.meaning is :month
    and left.style.is_name()
    and (right.meaning is :minute or is_month_number(right))
}

// As in "%M:%s" and "%M%s".
fn begins_minute_and_unix_seconds(pieces: [Piece]) -> Bool {
  joined_pair(pieces, [':']) is some((:minute, :unix_seconds))
}

// Returns what the two fields at the front mean, if one separator or nothing is between them.
fn joined_pair(pieces: [Piece], separators: [Char]) -> (Meaning, Meaning)? {
  match pieces {
    [:field(left), :field(right), ..] => (left.meaning, right.meaning)
    [:field(left), :literal(c), :field(right), ..] if separators.has(c) =>
      (left.meaning, right.meaning)
    else => none
  }
}

// The date is just as "%D" writes it.
fn begins_whole_date(pieces: [Piece]) -> Bool {
  pieces is [:field(month), :literal('/'), :field(day), :literal('/'), :field(year), ..]
    and month == Field { meaning: :month, style: :zero_padded(2) }
    and day == Field { meaning: :day, style: :zero_padded(2) }
    and year == Field { meaning: :year, style: :last_two_digits }
}

fn is_month_number(field: Field) -> Bool { field.meaning is :month and field.style.is_number() }
