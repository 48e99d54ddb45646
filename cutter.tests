import ./dialect { Code }
import ./helpers { shown, table_of }
import ./plan { plan_steps }
import ./reader { read_pattern }
import ./tables/example_date { go }
import ./tables/letters { java }
import ./tables/strftime { gnu_date }

fn cut_up(pattern: Str, dialect: Dialect) -> Text {
  shown(
    cut(Layout(plan_steps(read_pattern(pattern, gnu_date), dialect), proof_only(dialect)), dialect)
  )
}

test "a stretch is cut out whole, if any of it can't be written" {
  expect cut_up("s3://logs/%Y.mp4", go) == "<s3://logs/>[2006]<.mp4>"
  expect cut_up("a/%Y/b1/%m/c", go) == "[a/2006]</b1/>[01/c]"
}

test "a stretch is cut out if it would harm the field on either side" {
  expect cut_up("%bth", go) == "[Jan]<th>"
  expect cut_up("day_%-d", go) == "<day_>[2]"
}

test "text with no field beside it isn't a pattern" {
  expect cut_up("at", each(go, java)) == "<at>"
  expect cut_up(each("", "%c"), go) == ""
}

test "a dropped field doesn't end a stretch" {
  expect cut_up("%YJ%Uan", go) == "[2006]<Jan>"
  expect cut_up("%Ya%sb", java) == "[yyyy'ab']"
}

test "fields that touch are only parted if no spelling keeps both" {
  expect cut_up("%-m%-S%Y", go) == "[1][52006]"
  expect cut_up(each("%b%m", "%^b%m", "%b%s%m"), java) == "[MMMLL]"
}

test "a shorthand that a field needs keeps its text" {
  expect cut_up("v2.%3N", go) == "<v2>[.000]"
  target = table_of("Z=(%Z)|1=%m", :example_date)
  expect cut_up("1(%Z)1", target) == "<1>[Z]<1>"
}

test "a shorthand that no field needs can keep a stretch, but not a part of one" {
  target = table_of("2=%d|.2=.%d|2º=%dº", :example_date)
  expect cut_up("a.%d", target) == "[a.2]"
  expect cut_up("2.%d", target) == "<2.>[2]"
  expect cut_up("%dº!", target) == "[2º!]"
  expect cut_up("%dº2", target) == "[2]<º2>"
}

test "a stretch stays if it only fits in one pair of quotes" {
  day = Code { ..Code("d", :day, :zero_padded(2)), not_before: ["--"] }
  expect cut_up("%d--", Dialect(:repeated_letter(:brackets), [day])) == "[d[--]]"
  expect cut_up("%da++", Dialect(:repeated_letter(:apostrophes), [day], ["++"])) == "[d'a++']"
}

test "a clip uses the table's first code, and counts characters" {
  target = table_of("Z=年é%z|O=+%z|S=%S")
  expect cut_up("%S%z-%S", target) == "[S]2[Z-S]"
  expect cut_up("%Sé%z", target) == "[Sé]2[Z]"
  expect cut_up("%S+%z", target) == "[SO]"
}

test "text is quoted as usual on each side of a clip" {
  expect cut_up("%S at %3N.jpg", table_of("S=%S|F=.%3N")) == "[S 'at' ]1[F.'jpg']"
}

test "a shorthand is clipped if only the text at its front is missing" {
  target = table_of("Z=(%Z)|T=T%H:%M")
  expect cut_up("%Z) %H:%M", target) == "1[Z ]1[T]"
  expect cut_up("(%Z", target) == "<(>"
  expect cut_up("%Z)", table_of("A=(%Z|B=%Z)")) == "[B]"
}

test "where two shorthands need the same text, the second is clipped" {
  expect cut_up("%S.%3N", table_of("S=%S.|F=.%3N")) == "[S]1[F]"
}

test "a dropped field doesn't part a fraction from its separator" {
  expect cut_up("%S,%U%3N", go) == "[05,000]"
  expect cut_up("v2,%U%3N", go) == "<v2>[,000]"
}
