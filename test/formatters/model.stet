// Says what pieces should print, in English, from facts that were worked out by hand.
import datepattern { Field, Length, Meaning, OffsetLayout, Piece }

pub data Sample {
  zone_id: Text,
  zone_names: (Text, Text),
  offset_minutes: Int,
  nanoseconds: Int,
  month_name: Text,
  weekday_name: Text,
  numbers: Map<Meaning, Int>,
}

// Between them, these tell every meaning from the others. Local weeks are those of the US.
pub const samples: List<Sample> = [
  Sample {
    zone_id: "America/New_York",
    zone_names: ("EST", "Eastern Standard Time"),
    offset_minutes: -300,
    nanoseconds: 12_000_000,
    month_name: "January",
    weekday_name: "Saturday",
    numbers: Map.of_pairs([
      (:unix_seconds, 1798866245),
      (:century, 20),
      (:year, 2027),
      (:quarter, 1),
      (:month, 1),
      (:day, 2),
      (:day_of_year, 2),
      (:iso_week_year, 2026),
      (:local_week_year, 2027),
      (:iso_week, 53),
      (:local_week, 1),
      (:week_from_sunday, 0),
      (:week_from_monday, 0),
      (:week_of_month, 1),
      (:iso_weekday, 6),
      (:weekday_from_sunday, 6),
      (:local_weekday, 7),
      (:hour_0_to_23, 0),
      (:hour_1_to_24, 24),
      (:hour_1_to_12, 12),
      (:hour_0_to_11, 0),
      (:minute, 4),
      (:second, 5),
    ]),
  },
  Sample {
    zone_id: "UTC",
    zone_names: ("UTC", "Coordinated Universal Time"),
    offset_minutes: 0,
    nanoseconds: 987_000_000,
    month_name: "December",
    weekday_name: "Sunday",
    numbers: Map.of_pairs([
      (:unix_seconds, 1735487258),
      (:century, 20),
      (:year, 2024),
      (:quarter, 4),
      (:month, 12),
      (:day, 29),
      (:day_of_year, 364),
      (:iso_week_year, 2024),
      (:local_week_year, 2025),
      (:iso_week, 52),
      (:local_week, 1),
      (:week_from_sunday, 52),
      (:week_from_monday, 52),
      (:week_of_month, 5),
      (:iso_weekday, 7),
      (:weekday_from_sunday, 0),
      (:local_weekday, 1),
      (:hour_0_to_23, 15),
      (:hour_1_to_24, 15),
      (:hour_1_to_12, 3),
      (:hour_0_to_11, 3),
      (:minute, 47),
      (:second, 38),
    ]),
  },
  Sample {
    zone_id: "Asia/Kolkata",
    zone_names: ("IST", "India Standard Time"),
    offset_minutes: 330,
    nanoseconds: 0,
    month_name: "August",
    weekday_name: "Sunday",
    numbers: Map.of_pairs([
      (:unix_seconds, 1628404740),
      (:century, 20),
      (:year, 2021),
      (:quarter, 3),
      (:month, 8),
      (:day, 8),
      (:day_of_year, 220),
      (:iso_week_year, 2021),
      (:local_week_year, 2021),
      (:iso_week, 31),
      (:local_week, 33),
      (:week_from_sunday, 32),
      (:week_from_monday, 31),
      (:week_of_month, 2),
      (:iso_weekday, 7),
      (:weekday_from_sunday, 0),
      (:local_weekday, 1),
      (:hour_0_to_23, 12),
      (:hour_1_to_24, 12),
      (:hour_1_to_12, 12),
      (:hour_0_to_11, 0),
      (:minute, 9),
      (:second, 0),
    ]),
  },
]

// ICU's US English has no abbreviation for India's zone, so it gives the offset.
pub fn Sample.as_icu_names_it(self) -> Sample {
  if @zone_id != "Asia/Kolkata" { return self }
  Sample { ..self, zone_names: ("GMT+5:30", @zone_names.1) }
}

pub fn Sample.number(self, meaning: Meaning) -> Int {
  @numbers.get(meaning) else panic("{meaning.name} isn't a number")
}

pub fn Sample.print(self, pieces: [Piece]) -> Text {
  var out = ""
  for piece in pieces {
    match piece {
      :literal(c) => out.push_char(c)
      :field(field) if field.style is :trimmed_places(_) and @show(field) == "" => _ = out.pop()
      :field(field) => out.add(@show(field))
    }
  }

  out
}

fn Sample.show(self, field: Field) -> Text {
  meaning = field.meaning
  match field.style {
    :unpadded => "{@number(meaning)}"
    :zero_padded(width) => @number(meaning).zero_pad(width)
    :space_padded(width) => "{@number(meaning)}".pad_start(width)
    :last_two_digits => (@number(meaning) % 100).zero_pad(2)
    :ordinal => panic("no included table has an ordinal")
    :name(length) | :standalone_name(length) => @name(meaning, length)
    :upper_case_name(length) => @name(meaning, length).upper_ascii()
    :lower_case_name(length) => @name(meaning, length).lower_ascii()
    :places(count) => @nanoseconds.zero_pad(9)[..count]
    :trimmed_places(count) => @nanoseconds.zero_pad(9)[..count].trim_end_chars("0")
    :offset_or_z(_) if @offset_minutes == 0 => "Z"
    :offset(layout) | :offset_or_z(layout) => @offset(layout)
    :standard => @standard(meaning)
  }
}

fn by_length(length: Length, narrow: Str, short: Str, long: Str) -> Text {
  match length {
    :narrow => narrow
    :short => short
    :long => long
  }
}

fn Sample.name(self, meaning: Meaning, length: Length) -> Text {
  quarter = @number(:quarter)
  marker = if @number(:hour_0_to_23) < 12 { "AM" } else { "PM" }
  colon = @offset(:colon_minutes)

  match meaning {
    :era => by_length(length, "A", "AD", "Anno Domini")
    :quarter => by_length(
      length,
      "{quarter}",
      "Q{quarter}",
      "{["1st", "2nd", "3rd", "4th"][quarter - 1]} quarter",
    )
    :month => by_length(length, @month_name[..1], @month_name[..3], @month_name)
    :weekday => by_length(length, @weekday_name[..1], @weekday_name[..3], @weekday_name)
    :am_pm => by_length(length, marker[..1].lower_ascii(), marker, marker)
    :zone => if length is :long { @zone_names.1 } else { @zone_names.0 }
    :utc_offset if @offset_minutes == 0 => "GMT"
    :utc_offset if length is :long => "GMT{colon}"
    :utc_offset => "GMT{colon[..1]}{colon[2..].trim_suffix(":00")}"
    else => panic("{meaning.name} has no name")
  }
}

fn Sample.offset(self, layout: OffsetLayout) -> Text {
  hours = "{if @offset_minutes < 0 { "-" } else { "+" }}{(@offset_minutes.abs() / 60).zero_pad(2)}"
  minutes = (@offset_minutes.abs() % 60).zero_pad(2)

  match layout {
    :hours => hours
    :optional_minutes => if minutes == "00" { hours } else { hours + minutes }
    :minutes => hours + minutes
    :colon_minutes => "{hours}:{minutes}"
    :seconds => "{hours}{minutes}00"
    :colon_seconds => "{hours}:{minutes}:00"
  }
}

fn Sample.two(self, meaning: Meaning) -> Text { (@number(meaning) % 100).zero_pad(2) }

// The layouts are those of the C locale.
fn Sample.standard(self, meaning: Meaning) -> Text {
  after_hour = ":{@two(:minute)}:{@two(:second)}"
  day = "{@number(:day)}".pad_start(2)

  match meaning {
    :zone_id => @zone_id
    :local_date => "{@two(:month)}/{@two(:day)}/{@two(:year)}"
    :local_time => @two(:hour_0_to_23) + after_hour
    :local_time_12 => "{@two(:hour_1_to_12)}{after_hour} {@name(:am_pm, :short)}"
    :local_date_time => "{@weekday_name[..3]} {@month_name[..3]} {day} {@two(:hour_0_to_23)}{after_hour} {@number(:year)}"
    else => panic("{meaning.name} has no standard style")
  }
}
