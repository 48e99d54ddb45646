// The repeated-letter dialects: Unicode's (UTS #35), and Java's DateTimeFormatter.

import ../dialect { Code, Dialect, Quoting, Spelling }
import ../fields { Length, Meaning, OffsetLayout, Style }

pub const unicode = letter_dialect(:apostrophes, shared_codes() + unicode_codes(), [])

// Java has brackets for optional sections, and keeps the other three for future use.
pub const java =
  letter_dialect(:java_apostrophes, shared_codes() + java_codes(), ["[", "]", "\{", "}", "#"])

fn letter_dialect(
  quoting: Quoting,
  take codes: List<Code>,
  take reserved: List<Spelling>,
) -> Dialect {
  Dialect(:repeated_letter(quoting), codes, reserved) catch e { panic("{e}") }
}

// A letter's styles when it's written once, twice and so on.
fn runs(letter: Str, meaning: Meaning, styles: [Style], first_count: Int = 1) -> List<Code> {
  var codes = List<Code>()
  for i, style in styles {
    codes.push(Code(letter.repeat(first_count + i), meaning, style))
  }

  codes
}

const numbers: List<Style> = [:unpadded, :zero_padded(2)]
const years: List<Style> = [:unpadded, :last_two_digits, :zero_padded(3), :zero_padded(4)]
const lengths: List<Length> = [:short, :long, :narrow]
const names: List<Style> = lengths.map(length => :name(length))
const standalone_names: List<Style> = lengths.map(length => :standalone_name(length))

// The last two add seconds to an offset that has some, which no zone has had since 1972.
const offsets: List<OffsetLayout> = [
  :optional_minutes,
  :minutes,
  :colon_minutes,
  :minutes,
  :colon_minutes,
]

fn shared_codes() -> List<Code> {
  short: Style = :name(:short)
  var places = List<Style>()
  for count in 1..=9 { places.push(:places(count)) }

  [
    runs("G", :era, [short, short] + names),
    runs("y", :year, years),
    runs("Y", :local_week_year, years),
    runs("Q", :quarter, numbers + names),
    runs("q", :quarter, numbers + standalone_names),
    runs("M", :month, numbers + names),
    runs("L", :month, numbers + standalone_names),
    runs("w", :local_week, numbers),
    runs("W", :week_of_month, [:unpadded]),
    runs("d", :day, numbers),
    runs("D", :day_of_year, numbers + [:zero_padded(3)]),
    // People expect "EEE", so it comes before "E" and "EE", which mean the same.
    runs("E", :weekday, names, first_count: 3),
    runs("E", :weekday, [short, short]),
    runs("e", :local_weekday, numbers),
    runs("e", :weekday, names, first_count: 3),
    runs("c", :local_weekday, [:unpadded]),
    runs("c", :weekday, standalone_names, first_count: 3),
    runs("a", :am_pm, [short]),
    runs("H", :hour_0_to_23, numbers),
    runs("k", :hour_1_to_24, numbers),
    runs("h", :hour_1_to_12, numbers),
    runs("K", :hour_0_to_11, numbers),
    runs("m", :minute, numbers),
    runs("s", :second, numbers),
    runs("S", :fraction, places),
    runs("z", :zone, [short, short, short, :name(:long)]),
    runs("V", :zone_id, [:standard], first_count: 2),
    runs("Z", :utc_offset, [:offset(:minutes), :offset(:minutes), :offset(:minutes)]),
    runs("X", :utc_offset, offsets.map(layout => :offset_or_z(layout))),
    runs("x", :utc_offset, offsets.map(layout => :offset(layout))),
    // These names are like "GMT+5" and "GMT+05:00".
    runs("O", :utc_offset, [short]),
    runs("O", :utc_offset, [:name(:long)], first_count: 4),
    runs("Z", :utc_offset, [:name(:long), :offset_or_z(:colon_minutes)], first_count: 4),
  ].flatten()
}

fn unicode_codes() -> List<Code> {
  // Unlike Java's, this "uu" isn't cut to two digits.
  runs("u", :year, numbers + [:zero_padded(3), :zero_padded(4)])
    + runs("a", :am_pm, [:name(:short)] + names, first_count: 2)
}

fn java_codes() -> List<Code> {
  // Each "p" is a column that the next field is padded to with spaces.
  padded = [
    Code("ppM", :month, :space_padded(2)),
    Code("ppd", :day, :space_padded(2)),
    Code("pppD", :day_of_year, :space_padded(3)),
    Code("ppH", :hour_0_to_23, :space_padded(2)),
    Code("pph", :hour_1_to_12, :space_padded(2)),
  ]

  // Java 17 throws a ClassCastException if a number comes straight after a padded one.
  runs("u", :year, years) + padded.map(code => code.unless_before("yuYQqMLwWdDecHkhKmsS"))
}
