// What a pattern says, apart from how any dialect spells it.

// What a field tells about a moment.
pub table Meaning     | description: Str {
  era                 | "era"
  century             | "century"
  year                | "year"
  iso_week_year       | "ISO week-based year"
  local_week_year     | "locale's week-based year"
  quarter             | "quarter"
  month               | "month"
  iso_week            | "ISO week number"
  local_week          | "locale's week number"
  week_from_sunday    | "week number counted from the first Sunday"
  week_from_monday    | "week number counted from the first Monday"
  week_of_month       | "week of the month"
  day                 | "day of the month"
  day_of_year         | "day of the year"
  weekday             | "weekday"
  iso_weekday         | "weekday number with Monday as 1"
  weekday_from_sunday | "weekday number with Sunday as 0"
  local_weekday       | "locale's weekday number"
  am_pm               | "AM/PM marker"
  hour_0_to_23        | "hour from 0 to 23"
  hour_1_to_24        | "hour from 1 to 24"
  hour_1_to_12        | "hour from 1 to 12"
  hour_0_to_11        | "hour from 0 to 11"
  minute              | "minute"
  second              | "second"
  fraction            | "fraction of a second"
  unix_seconds        | "seconds since 1970"
  utc_offset          | "UTC offset"
  zone                | "time zone"
  zone_id             | "time zone identifier"
  local_date          | "locale's own date layout"
  local_time          | "locale's own time layout"
  local_time_12       | "locale's own 12-hour time layout"
  local_date_time     | "locale's own date and time layout"
}

// A number that's padded to a width of 1 is `unpadded`, so that each style has one spelling.
pub type Width = Int where it >= 2
pub type Places = Int where it >= 1

// As in "J", "Jan" and "January".
pub type Length = narrow | short | long

pub table OffsetLayout | sample: Str {
  hours                | "+05"
  optional_minutes     | "+05 or +0530"
  minutes              | "+0530"
  colon_minutes        | "+05:30"
  seconds              | "+053000"
  colon_seconds        | "+05:30:00"
}

// How a field is shown.
pub type Style =
  | unpadded
  | zero_padded(Width)
  | space_padded(Width)
  | last_two_digits
  | ordinal  // As in "1st".
  | name(Length)
  | standalone_name(Length)  // Some languages inflect a name that stands in a date.
  | upper_case_name(Length)
  | lower_case_name(Length)
  | places(Places)          // The leading digits of a fraction.
  | trimmed_places(Places)  // Trailing zeros go, and so does the separator if no digit is left.
  | offset(OffsetLayout)
  | offset_or_z(OffsetLayout)  // UTC is shown as "Z".
  | standard                   // For a meaning that's only ever shown one way.

internal fn Style.is_number(self) -> Bool {
  self is :unpadded | :zero_padded(_) | :space_padded(_) | :ordinal
}

internal fn Style.is_name(self) -> Bool {
  self is :name(_) | :standalone_name(_) | :upper_case_name(_) | :lower_case_name(_)
}

pub data Field { meaning: Meaning, style: Style }

// A pattern is a list of these. Text is kept a character at a time, so that two patterns which say
// the same thing have equal lists, however each was quoted.
pub type Piece = field(Field) | literal(Char)

pub fn field(meaning: Meaning, style: Style) -> Piece { :field(Field { meaning, style }) }

pub fn literals(text: Str) -> List<Piece> { text.char_list().map(c => :literal(c)) }

pub fn has_field(pieces: [Piece]) -> Bool { pieces.any(piece => piece is :field(_)) }

pub spec fn is_only_text(pieces: [Piece]) -> Bool {
  every piece in pieces { piece is :literal(_) }
}

pub Field is Shown {
  fn text(self) -> Text {
    detail = describe(@style) else return "the {@meaning.description}"
    "the {@meaning.description} ({detail})"
  }
}

fn describe(style: Style) -> Text? {
  match style {
    :unpadded => "unpadded"
    :zero_padded(width) => "zero-padded to {width}"
    :space_padded(width) => "space-padded to {width}"
    :last_two_digits => "last two digits"
    :ordinal => "ordinal"
    :name(length) => "{length.name} name"
    :standalone_name(length) => "{length.name} stand-alone name"
    :upper_case_name(length) => "{length.name} name in upper case"
    :lower_case_name(length) => "{length.name} name in lower case"
    :places(count) => count.with_noun("place", "places")
    :trimmed_places(count) => "up to {count.with_noun("place", "places")}"
    :offset(layout) => "like {layout.sample}"
    :offset_or_z(layout) => "like {layout.sample}, or Z"
    :standard => none
  }
}
