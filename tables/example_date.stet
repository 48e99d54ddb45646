// Go's time package, whose patterns show how "Mon Jan 2 15:04:05 MST 2006" would look.

import ../dialect { Code, Dialect }
import ../fields { OffsetLayout, Style, field }

// Go takes any longer run of these as a fraction too, though it has no more than nine digits.
pub const go = Dialect(:example_date, plain_codes() + offset_codes() + fraction_codes(), [
  ".0000000000", ",0000000000", ".9999999999", ",9999999999",
]) catch e {
  panic("{e}")
}

const lower_case = "abcdefghijklmnopqrstuvwxyz"

fn plain_codes() -> List<Code> {
  [
    Code("2006", :year, :zero_padded(4)),
    Code("06", :year, :last_two_digits),
    Code("01", :month, :zero_padded(2)),
    Code("1", :month, :unpadded),
    // "Janet" and "Month" are text.
    Code("Jan", :month, :name(:short)).unless_before(lower_case),
    Code("January", :month, :name(:long)),
    Code("Mon", :weekday, :name(:short)).unless_before(lower_case),
    Code("Monday", :weekday, :name(:long)),
    Code("02", :day, :zero_padded(2)),
    Code("2", :day, :unpadded),
    // "_2006" is an underscore and the year.
    Code { ..Code("_2", :day, :space_padded(2)), not_before: ["006"] },
    Code("002", :day_of_year, :zero_padded(3)),
    Code("__2", :day_of_year, :space_padded(3)),
    Code("PM", :am_pm, :name(:short)),
    Code("pm", :am_pm, :lower_case_name(:short)),
    Code("15", :hour_0_to_23, :zero_padded(2)),
    Code("03", :hour_1_to_12, :zero_padded(2)),
    Code("3", :hour_1_to_12, :unpadded),
    Code("04", :minute, :zero_padded(2)),
    Code("4", :minute, :unpadded),
    Code("05", :second, :zero_padded(2)),
    Code("5", :second, :unpadded),
    Code("MST", :zone, :name(:short)),
  ]
}

fn offset_codes() -> List<Code> {
  layouts: List<(Text, OffsetLayout)> = [
    ("0700", :minutes),
    ("07:00", :colon_minutes),
    ("07", :hours),
    ("070000", :seconds),
    ("07:00:00", :colon_seconds),
  ]

  layouts.flat_map(((digits, layout)) => [
    Code("-{digits}", :utc_offset, :offset(layout)),
    Code("Z{digits}", :utc_offset, :offset_or_z(layout)),
  ])
}

// A fraction can only be written together with its separator.
fn fraction_codes() -> List<Code> {
  var codes = List<Code>()
  for separator in ".,".chars {
    for count in 1..=9 {
      codes.push(fraction(separator, "0".repeat(count), :places(count)))
      codes.push(fraction(separator, "9".repeat(count), :trimmed_places(count)))
    }
  }

  codes
}

fn fraction(separator: Char, digits: Str, style: Style) -> Code {
  code = Code {
    spelling: "{separator}{digits}",
    pieces: [:literal(separator), field(:fraction, style)],
  }

  code.unless_before("0123456789")
}
