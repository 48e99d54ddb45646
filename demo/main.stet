// A program that uses the package. It keeps its date layouts as strftime patterns, and needs them
// for a Java service, a Go service and a page that uses Day.js. Give it patterns to try your own.
import datepattern { Code, Dialect, translate }
import datepattern/dialects

// A table that's written by hand needs only the codes that you use.
fn day_js() -> Dialect {
  Dialect(:repeated_letter(:brackets), [
    Code("YYYY", :year, :zero_padded(4)),
    Code("MM", :month, :zero_padded(2)),
    Code("MMM", :month, :name(:short)),
    Code("D", :day, :unpadded),
    Code("DD", :day, :zero_padded(2)),
    Code("h", :hour_1_to_12, :unpadded),
    Code("HH", :hour_0_to_23, :zero_padded(2)),
    Code("mm", :minute, :zero_padded(2)),
    Code("A", :am_pm, :name(:short)),
  ])
}

fn main() {
  given = Env.args().map(arg => "{arg}")
  samples: List<Text> = ["%d %b %Y", "%-I o'clock %p", "Q1, %e %b", "%G-%m-%d"]
  targets = [("Java", dialects.java), ("Go", dialects.go), ("Day.js", day_js())]

  for pattern in if given.is_empty() { samples } else { given } {
    Console.print(pattern)
    for (name, target) in targets {
      translation = translate(pattern, dialects.glibc, target)
      mark = if translation.is_exact() { "exact" } else { "lossy" }
      Console.print("  {name.pad_end(6)}  {mark}  {translation.pattern}")
      for warning in translation.warnings() { Console.print("    warning: {warning}") }
    }
  }
}
