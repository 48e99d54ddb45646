// Warnings that tests expect, written out apart from the tables that they come from.

pub const calendar_year_with_week =
  "a calendar year is used with a week number that belongs to a week-based year, "
    + "so dates near New Year will show the wrong year"

pub const week_year_with_calendar_week =
  "a week-based year is used with a week number that belongs to the calendar "
    + "year, so dates near New Year will show the wrong year"

pub const week_year_with_other_week =
  "a week-based year is used with a week number of another kind, "
    + "so dates near New Year will show the wrong year"

pub const no_am_pm = "a 12-hour clock has no AM/PM marker, so morning and evening look the same"

pub const name_for_hour = "a month's name stands in a time, where the hour was probably meant"

pub const epoch_for_second =
  "the seconds since 1970 follow the minute, where the second was probably meant"

pub const date_for_day = "a whole date stands in a date, where the day was probably meant"

pub const replaced_week =
  "replaced the week number counted from the first Sunday (zero-padded to 2) "
    + "with the locale's week number (zero-padded to 2), since the target has no code for it"

pub const no_week = "left out the week number counted from the first Sunday (zero-padded to 2), "
  + "since the target has no code for it"
