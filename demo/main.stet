// A program that uses the package. It keeps its date layouts as strftime patterns, and needs them
// for a Java service, a Go service and a page that uses Day.js. Give it patterns to try your own.
import datepattern { Code, Dialect, Part, translate, translate_in_parts }
import datepattern/dialects

// A table that's written by hand needs only the codes that you use.
fn day_js() -> Dialect {
  Dialect(:repeated_letter(:brackets), [
    Code("YYYY", :year, :zero_padded(4)),
    Code("MM", :month, :zero_padded(2)),
    Code("MMM", :month, :name(:short)),
    Code("D", :day, :unpadded),
    Code("DD", :day, :zero_padded(2)),
    Code("h", :hour_1_to_12, :unpadded),
    Code("HH", :hour_0_to_23, :zero_padded(2)),
    Code("mm", :minute, :zero_padded(2)),
    Code("A", :am_pm, :name(:short)),
  ])
}

fn main() {
  given = Env.args().map(arg => "{arg}")
  samples: List<Text> = ["%d %b %Y", "%-I o'clock %p", "Q1, %e %b", "%G-%m-%d"]
  targets = [("Java", dialects.java), ("Go", dialects.go), ("Day.js", day_js())]

  for pattern in if given.is_empty() { samples } else { given } {
    Console.print(pattern)
    for (name, target) in targets {
      translation = translate(pattern, dialects.glibc, target)
      show(name, translation.is_exact(), translation.pattern, translation.warnings())
      if translation.is_exact() { continue }

      cut = translate_in_parts(pattern, dialects.glibc, target)
      if cut.losses != translation.losses {
        show(name, cut.is_exact(), "in parts: {cut.parts.map(describe).join(", ")}", cut.warnings())
      }
    }
  }
}

fn show(name: Str, is_exact: Bool, translated: Str, warnings: [Text]) {
  mark = if is_exact { "exact" } else { "lossy" }
  Console.print("  {name.pad_end(6)}  {mark}  {translated}")
  for warning in warnings { Console.print("    warning: {warning}") }
}

fn describe(part: Part) -> Text {
  match part {
    :text(text) => "text \"{text}\""
    :pattern(pattern) => "pattern \"{pattern}\""
    :clipped(pattern, count) => "pattern \"{pattern}\" clipped by {count}"
  }
}
