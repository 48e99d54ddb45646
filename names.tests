import ./datepattern { Code, Dialect, parse, translate, translate_in_parts }
import ./dialects { glibc, java }
import ./helpers { shown, table_of }

fn whole(pattern: Str, to: Dialect) -> Text { translate(pattern, glibc, to).pattern }

fn in_parts(pattern: Str, to: Dialect) -> Text {
  shown(translate_in_parts(pattern, glibc, to).parts)
}

// The table's first code can't come before an "M".
fn fussy_table(rows: Str) -> Dialect {
  plain = table_of(rows)
  Dialect(plain.notation, [plain.codes[0].unless_before("M")] + plain.codes[1..])
}

// What becomes of "%d%b" if its two fields are written as these.
fn written_as(layout: Str) -> List<Outcome> {
  var outcomes = List<Outcome>()
  for at, piece in parse("%d%b", glibc) {
    (:field(wanted), :field(written)) = (piece, parse(layout, glibc)[at]) else panic("not a field")
    outcomes.push(if written == wanted { :kept(piece) } else { :replaced(wanted, written) })
  }

  outcomes
}

fn winner_over(favorite: Str, rivals: [Str]) -> Size? {
  find_winning_rival(written_as(favorite), rivals.map(written_as), outcomes => outcomes)
}

test "the first rival to spare a name cheaply wins, but only if a padding is at stake" {
  expect winner_over("%d%m", ["%-d%m", "%-d%b", "%e%b"]) == 1
  expect winner_over("%d%m", ["%d%B", "%-d%b"]) == 0
  expect winner_over("%d%m", ["%d%B"]) is none
  expect winner_over("%d%B", ["%-d%b"]) is none
}

test "an ordinal is more than another padding" {
  plain = fussy_table("dd=%d|MMM=%b|n=%-m")
  to = Dialect(plain.notation, plain.codes + [Code("o", :day, :ordinal)])
  expect whole("%d%^b", to) == "ddn"
}

test "a name is spared at the price of each padding that's in its way" {
  expect whole("%k%e%^b%Y", java) == "HdMMMyyyy"
  expect whole("%_m%^b", java) == "LMMM"
  expect whole("%e%Ob%OB", java) == "dMMMLLLL"
  expect whole("%e%^b%m", fussy_table("ppd=%e|d=%-d|MMM=%b|MM=%m|n=%-m|o=%_m")) == "dMMMn"
}

test "the field after a name gives up its padding too, even across a field that's dropped" {
  to = table_of("MMM=%b|MM=%m|n=%-m")
  expect whole(each("%b%m", "%b%s%m"), to) == "MMMn"
  expect in_parts("%b%m", to) == "[MMM][MM]"
}

test "a shorthand isn't worth a name if it only saves a padding" {
  to = table_of("L=%d/%m|D=%-d|MMM=%b")
  expect whole("%d/%B", to) == "D/MMM"
  expect in_parts("%d/%B", to) == "[D/MMM]"

  overlapping = table_of("X=%b %-d|Y= %d|MM=%m")
  expect whole("%b %d", overlapping) == "X"
  expect in_parts("%b %d", overlapping) == "[X]"
  expect in_parts("%b %d%m", fussy_table("X=%b %-d|Y= %d|MM=%m")) == "[X][MM]"
}

test "a name still becomes a number to save more than padding" {
  expect whole("%d%e%^b", java) == "ddppdppM"
  expect whole("%Y%^b", fussy_table("yyyy=%Y|yy=%y|MMM=%b|n=%-m")) == "yyyyn"

  no_day = table_of("L=%d/%m|MMM=%b")
  expect whole("%d/%B", no_day) == "L" and in_parts("%d/%B", no_day) == "[L]"

  plain = table_of("Jan=%b|01=%m", :example_date)
  expect whole("_%^b", Dialect(:example_date, plain.codes, ["_J"])) == "_01"
}

test "a name isn't spared by giving up a shorthand that saves an earlier field" {
  expect whole("%Y%B%b", table_of("L=%Y%B%m|B=%B", :example_date)) == "L"
  expect in_parts("%Y%b%e", table_of("L=%Y%m|X=%b%d|D=%-d")) == "[LD]"
}

test "no padding is lost for a name if another spelling spares both" {
  expect whole("%^b%m", table_of("MMM=%b|MM=%m|LL=%m|L=%-m")) == "MMMLL"
}

test "a neighbor's stand-in gives way to one that's padded another way" {
  expect whole("%b%m", table_of("MMM=%b|M=%-m|n=%_m")) == "MMMn"
}

test "a field that's sure to be kept doesn't give way to a name in a shorthand" {
  to = table_of("X=%b %-d|MM=%m|dd=%d|HH=%H")
  expect whole("%b %d", to) == "MM dd"
  expect whole("%b %d%H", to) == "XHH"
  expect in_parts("%b %d%H", to) == "[MM ddHH]"
}

test "sparing names takes time in proportion to the pattern's size" {
  expect whole("%e%^b".repeat(1_000), java) == "dMMM".repeat(1_000)
  expect whole("%k%e".repeat(1_000) + "%^b", java) == "Hd".repeat(1_000) + "MMM"
}
