// The percent-code dialects, each of which adds to the one before.

import ../dialect { Code, Dialect }
import ../fields { Meaning, Piece, Style, Width, field }

pub const posix = percent_dialect(posix_codes())
pub const glibc = percent_dialect(glibc_codes())
pub const python = percent_dialect(python_codes())
pub const gnu_date = percent_dialect(glibc_codes() + gnu_date_codes())

// A pattern reaches strftime as a C string, so a NUL would cut off all that follows it.
fn percent_dialect(take codes: List<Code>) -> Dialect {
  Dialect(:percent_code, codes, ["\u{0}"]) catch e { panic("{e}") }
}

fn posix_codes() -> List<Code> {
  year = field(:year, :zero_padded(4))
  month = field(:month, :zero_padded(2))
  day = field(:day, :zero_padded(2))
  hour = field(:hour_0_to_23, :zero_padded(2))
  minute = field(:minute, :zero_padded(2))
  second = field(:second, :zero_padded(2))
  short_year = field(:year, :last_two_digits)

  [
    Code("%C", :century, :zero_padded(2)),
    Code("%Y", :year, :zero_padded(4)),
    Code("%y", :year, :last_two_digits),
    Code("%G", :iso_week_year, :zero_padded(4)),
    Code("%g", :iso_week_year, :last_two_digits),
    Code("%m", :month, :zero_padded(2)),
    Code("%b", :month, :name(:short)),
    Code("%h", :month, :name(:short)),
    Code("%B", :month, :name(:long)),
    Code("%V", :iso_week, :zero_padded(2)),
    Code("%U", :week_from_sunday, :zero_padded(2)),
    Code("%W", :week_from_monday, :zero_padded(2)),
    Code("%d", :day, :zero_padded(2)),
    Code("%e", :day, :space_padded(2)),
    Code("%j", :day_of_year, :zero_padded(3)),
    Code("%a", :weekday, :name(:short)),
    Code("%A", :weekday, :name(:long)),
    Code("%u", :iso_weekday, :unpadded),
    Code("%w", :weekday_from_sunday, :unpadded),
    Code("%p", :am_pm, :name(:short)),
    Code("%H", :hour_0_to_23, :zero_padded(2)),
    Code("%I", :hour_1_to_12, :zero_padded(2)),
    Code("%M", :minute, :zero_padded(2)),
    Code("%S", :second, :zero_padded(2)),
    Code("%z", :utc_offset, :offset(:minutes)),
    Code("%Z", :zone, :name(:short)),
    Code("%x", :local_date, :standard),
    Code("%X", :local_time, :standard),
    Code("%r", :local_time_12, :standard),
    Code("%c", :local_date_time, :standard),
    Code { spelling: "%F", pieces: [year, :literal('-'), month, :literal('-'), day] },
    Code { spelling: "%D", pieces: [month, :literal('/'), day, :literal('/'), short_year] },
    Code { spelling: "%R", pieces: [hour, :literal(':'), minute] },
    Code { spelling: "%T", pieces: [hour, :literal(':'), minute, :literal(':'), second] },
    Code { spelling: "%n", pieces: [:literal('\n')] },
    Code { spelling: "%t", pieces: [:literal('\t')] },
  ]
}

fn glibc_codes() -> List<Code> {
  plain = posix_codes() + [
    Code("%k", :hour_0_to_23, :space_padded(2)),
    Code("%l", :hour_1_to_12, :space_padded(2)),
    Code("%P", :am_pm, :lower_case_name(:short)),
    Code("%s", :unix_seconds, :unpadded),
    Code("%Ob", :month, :standalone_name(:short)),
    Code("%OB", :month, :standalone_name(:long)),
  ]

  plain + plain.flat_map(with_flags)
}

// The codes that glibc's flags make of a plain one, such as "%-d" of "%d".
fn with_flags(code: Code) -> List<Code> {
  [:field(plain)] = code.pieces else return []
  letter = code.spelling[1..]

  match plain.style {
    :zero_padded(width) | :space_padded(width) => [
      Code("%-{letter}", plain.meaning, :unpadded),
      Code("%0{letter}", plain.meaning, :zero_padded(width)),
      Code("%_{letter}", plain.meaning, :space_padded(width)),
    ]
    :name(length) => [Code("%^{letter}", plain.meaning, :upper_case_name(length))]
    else => []
  }
}

fn python_codes() -> List<Code> {
  // Python hands these two to the C library, which uses the machine's zone and not the datetime's.
  from_glibc = glibc_codes().filter(code => code.spelling != "%s" and code.spelling != "%^Z")
  from_glibc + [Code("%f", :fraction, :places(6))]
}

fn gnu_date_codes() -> List<Code> {
  var codes: List<Code> = [
    Code("%q", :quarter, :unpadded),
    Code("%:z", :utc_offset, :offset(:colon_minutes)),
    Code("%::z", :utc_offset, :offset(:colon_seconds)),
    Code("%N", :fraction, :places(9)),
  ]

  for count in 1..=9 { codes.push(Code("%{count}N", :fraction, :places(count))) }
  codes
}
