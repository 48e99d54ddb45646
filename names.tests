import ./datepattern { Code, Dialect, Loss, parse, translate, translate_in_parts }
import ./dialects { glibc, go, java, posix, unicode }
import ./helpers { codes_of, shown, table_of }

fn whole(pattern: Str, to: Dialect) -> Text { translate(pattern, glibc, to).pattern }

fn in_parts(pattern: Str, to: Dialect) -> Text {
  shown(translate_in_parts(pattern, glibc, to).parts)
}

// The table's first code can't come before an "M".
fn fussy_table(rows: Str) -> Dialect {
  plain = table_of(rows)
  Dialect(plain.notation, [plain.codes[0].unless_before("M")] + plain.codes[1..])
}

// What becomes of "%d%b" if its two fields are written as these.
fn written_as(layout: Str) -> List<Outcome> {
  var outcomes = List<Outcome>()
  for at, piece in parse("%d%b", glibc) {
    (:field(wanted), :field(written)) = (piece, parse(layout, glibc)[at]) else panic("not a field")
    outcomes.push(if written == wanted { :kept(piece) } else { :replaced(wanted, written) })
  }

  outcomes
}

fn winner_over(favorite: Str, rivals: [Str]) -> Size? {
  find_winning_rival(written_as(favorite), rivals.map(written_as), outcomes => outcomes)
}

test "the first rival to spare a name cheaply wins, but only if a padding is at stake" {
  expect winner_over("%d%m", ["%-d%m", "%-d%b", "%e%b"]) == 1
  expect winner_over("%d%m", ["%d%B", "%-d%b"]) == 0
  expect winner_over("%d%m", ["%d%B"]) is none
  expect winner_over("%d%B", ["%-d%b"]) is none
}

test "an ordinal is more than another padding" {
  plain = fussy_table("dd=%d|MMM=%b|n=%-m")
  to = Dialect(plain.notation, plain.codes + [Code("o", :day, :ordinal)])
  expect whole("%d%^b", to) == "ddn"
}

test "a month's name doesn't become a number to keep the padding before it" {
  (pattern, written) = each(("%e%^b", "dMMM"), ("%e%^B", "dMMMM"), ("%k%^b", "HMMM"))
  translation = translate(pattern, glibc, java)
  expect translation.pattern == written
  expect translation.mix_ups == [] and translation.new_mix_ups == []
  expect translation.losses is [:replaced_field(padded, bare, _), :replaced_field(upper, plain, _)]
    and (padded.style, bare.style) is (:space_padded(2), :unpadded)
    and (upper.style, plain.style) is (:upper_case_name(_), :name(_))

  in_parts = translate_in_parts("%e%^b", glibc, java)
  expect in_parts.parts == [:pattern("ppd"), :pattern("MMM")] and in_parts.losses.size == 1
}

fn count_names(pieces: [Piece]) -> Size {
  pieces.count(piece => piece is :field(found) and found.style.is_name())
}

test "no padding on either side costs a name in an included table" {
  name = each("%b", "%^b", "%^B", "%Ob", "%^a")
  pattern = each("", "%d", "%e", "%_m", "%_j", "%k%l") + name + each("", "%m", "%-m", "%e", "%OB")
  to = each(posix, unicode, java, go)
  written = parse(translate(pattern, glibc, to).pattern, to)
  expect count_names(written) == count_names(parse(pattern, glibc))
}

test "a name is spared at the price of each padding that's in its way" {
  expect whole("%k%e%^b%Y", java) == "HdMMMyyyy"
  expect whole("%_m%^b", java) == "LMMM"
  expect whole("%e%Ob%OB", java) == "dMMMLLLL"
  expect whole("%e%^b%m", fussy_table("ppd=%e|d=%-d|MMM=%b|MM=%m|n=%-m|o=%_m")) == "dMMMn"
}

test "the field after a name gives up its padding too, even across a field that's dropped" {
  to = table_of("MMM=%b|MM=%m|n=%-m")
  expect whole(each("%b%m", "%b%s%m"), to) == "MMMn"
  expect in_parts("%b%m", to) == "[MMM][MM]"
}

test "a shorthand isn't worth a name if it only saves a padding" {
  to = table_of("L=%d/%m|D=%-d|MMM=%b")
  expect whole("%d/%B", to) == "D/MMM"
  expect in_parts("%d/%B", to) == "[D/MMM]"

  overlapping = table_of("X=%b %-d|Y= %d|MM=%m")
  expect whole("%b %d", overlapping) == "X"
  expect in_parts("%b %d", overlapping) == "[X]"
  expect in_parts("%b %d%m", fussy_table("X=%b %-d|Y= %d|MM=%m")) == "[X][MM]"
}

test "a name still becomes a number to save more than padding" {
  expect whole("%d%e%^b", java) == "ddppdppM"
  expect whole("%Y%^b", fussy_table("yyyy=%Y|yy=%y|MMM=%b|n=%-m")) == "yyyyn"

  no_day = table_of("L=%d/%m|MMM=%b")
  expect whole("%d/%B", no_day) == "L" and in_parts("%d/%B", no_day) == "[L]"

  plain = table_of("Jan=%b|01=%m", :example_date)
  expect whole("_%^b", Dialect(:example_date, plain.codes, ["_J"])) == "_01"
}

test "a name isn't spared by giving up a shorthand that saves an earlier field" {
  expect whole("%Y%B%b", table_of("L=%Y%B%m|B=%B", :example_date)) == "L"
  expect in_parts("%Y%b%e", table_of("L=%Y%m|X=%b%d|D=%-d")) == "[LD]"
}

test "no padding is lost for a name if another spelling spares both" {
  expect whole("%^b%m", table_of("MMM=%b|MM=%m|LL=%m|L=%-m")) == "MMMLL"
}

test "a neighbor's stand-in gives way to one that's padded another way" {
  expect whole("%b%m", table_of("MMM=%b|M=%-m|n=%_m")) == "MMMn"
}

test "a field that's sure to be kept doesn't give way to a name in a shorthand" {
  to = table_of("X=%b %-d|MM=%m|dd=%d|HH=%H")
  expect whole("%b %d", to) == "MM dd"
  expect whole("%b %d%H", to) == "XHH"
  expect in_parts("%b %d%H", to) == "[MM ddHH]"
}

test "sparing names takes time in proportion to the pattern's size" {
  expect whole("%e%^b".repeat(1_000), java) == "dMMM".repeat(1_000)
  expect whole("%k%e".repeat(1_000) + "%^b", java) == "Hd".repeat(1_000) + "MMM"
}

table Day | layout: Str {
  bare    | "%-d"
  zeroed  | "%d"
  spaced  | "%e"
}

table Month | layout: Str {
  number    | "%m"
  short     | "%b"
  long      | "%B"
}

// A code for a day, a month or both. These are spelled with "a" and "b", so they often collide.
type DayOrMonth = day(Day) | month(Month) | both(Day, Month)

test "a name only becomes a number if no padding of the day beside it would let it stay a name" (
  rows: [(DayOrMonth, Bool, Bool); 6],
  day: Day,
  is_day_first: Bool,
) {
  order = if is_day_first { "<>" } else { "><" }
  var codes = List<Code>()
  for i, (meaning, begins_with_a, ends_with_a) in rows {
    spelling = "{if begins_with_a { "a" } else { "b" }}{i}{if ends_with_a { "a" } else { "b" }}"
    codes.append(
      codes_of(
        "{spelling}=" + match meaning {
          :day(d) => "{d.layout}"
          :month(m) => "{m.layout}"
          :both(d, m) => order.replace("<", d.layout).replace(">", m.layout)
        }
      )
    )
  }

  to = Dialect(:repeated_letter(:brackets), codes)
  pattern = order.replace("<", day.layout).replace(">", "%b")
  wanted = parse(pattern, glibc)
  singles = codes.filter(code => code.pieces.size == 1)

  // A shorthand can only be used if its first field matches.
  has_shorthand = codes.any(code => {
    code.pieces is [first, _] and first == wanted[0] and count_names(code.pieces) == 1
  })

  translation = translate(pattern, glibc, to)
  if translation.losses.any(is_month_as_number) {
    expect not has_shorthand
    written_day = parse(translation.pattern, to).filter(is_day)
    for left in singles {
      for right in singles {
        pieces = parse(left.spelling + right.spelling, to) catch _ { continue }
        if pieces.filter(is_day) == written_day { continue }
        expect count_names(pieces) == 0 or pieces.map(is_day) != wanted.map(is_day)
      }
    }
  }

  // A number may save a day that has no other code, and parts have to keep one that has its own.
  if translate_in_parts(pattern, glibc, to).losses.any(is_month_as_number) {
    expect singles.all(code => count_names(code.pieces) == 0)
      or not singles.any(code => is_day(code.pieces[0]))
    day_alone = parse(day.layout, glibc)
    expect not has_shorthand or singles.any(code => code.pieces == day_alone)
  }
}

fn is_day(piece: Piece) -> Bool { piece is :field(found) and found.meaning is :day }

fn is_month_as_number(loss: Loss) -> Bool {
  loss is :replaced_field(_, written, _) and written.meaning is :month and written.style.is_number()
}
