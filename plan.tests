import ./helpers { table_of }
import ./reader { read_pattern }
import ./tables/example_date { go }
import ./tables/strftime { gnu_date, posix }

// Each step's code or character, or "?" for a dropped field.
fn planned(pattern: Str, dialect: Dialect) -> Text {
  steps = plan_steps(read_pattern(pattern, gnu_date), dialect)
  steps
    .map(step => match (step.form, step.outcomes[0]) {
      (some(form), _) => "{form.code.spelling}"
      (none, :kept(:literal(c))) => "{c}"
      else => "?"
    })
    .join(" ")
}

test "text and fields are kept, whatever stands beside them" {
  expect planned("Q1%-m%-S%bth", go) == "Q 1 1 5 Jan t h"
  expect planned("", go) == ""
}

test "a field without a code gets the stand-in that it would get alone, or is dropped" {
  expect planned("%^bth%U%k", go) == "Jan t h ? 15"
  expect planned(".%N", table_of("F=.%6N|S=%3N")) == ". S"
}

test "a shorthand is only used where a field needs it" {
  expect planned("%R", posix) == "%H : %M"
  expect planned("%S,%3N", go) == "05 ,000"
  expect planned("%Y年%m月", table_of("Y=%Y年|N=%m月|M=%m")) == "Y M 月"
}

test "no field is saved at the price of one that has a code of its own" {
  expect planned("%-I%P", table_of("LT=%-I%p|a=%P")) == "? a"
  expect planned("%-I%P", table_of("LT=%-I%p")) == "LT"
}

test "of shorthands that overlap, those that save the most are used, and then the last" {
  expect planned("%Y%m%d%H", table_of("A=%Y%m%d|B=%d%H")) == "A ?"
  expect planned("%m%d%H.", table_of("A=%m%d|B=%d%H.")) == "? B"
}
