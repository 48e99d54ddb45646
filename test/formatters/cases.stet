// Prints, as lines of JSON, patterns and what each dialect's real formatter should make of them.
import datepattern { Code, Dialect, Part, Piece, Quoting, parse, translate, translate_in_parts }
import json { Json }
import random
import datepattern/dialects
import ./model { Sample, samples }

data Batch {
  dialect: Text,
  zone_id: Text,
  seconds: Int,
  nanoseconds: Int,
  code_count: Int,  // The first patterns are the table's codes, each by itself.
  patterns: List<Text>,
  expected: List<Text>,
  in_parts: List<(List<Part>, Text)>,  // Each list of parts has what it should print when joined.
}

Batch is Json

const included: List<(Text, Dialect)> = [
  ("posix", dialects.posix),
  ("glibc", dialects.glibc),
  ("python", dialects.python),
  ("gnu_date", dialects.gnu_date),
  ("unicode", dialects.unicode),
  ("java", dialects.java),
  ("go", dialects.go),
]

// No included table quotes with brackets or backslashes, so these two stand for those that do.
fn by_hand() -> List<(Text, Dialect)> {
  day_js = table_of(:brackets, "YYYY YY M MM MMM MMMM D DD HH mm A")
  php = table_of(:backslash, "Y y n m M F j d H i A")
  [("day_js", day_js), ("php", php)]
}

// The spellings are for the same fields as these percent codes.
fn table_of(quoting: Quoting, spellings: Str) -> Dialect {
  fields = parse("%Y%y%-m%m%b%B%-d%d%H%M%p", dialects.glibc)
  var codes = List<Code>()
  for i, spelling in spellings.words().list() { codes.push(Code { spelling, pieces: [fields[i]] }) }
  Dialect(:repeated_letter(quoting), codes)
}

// Text that some dialect treats specially, or that's close to one of its codes.
const marks = `'|''|'at'|'o''clock'|%%|%|[|]|#|{|\| |_|.|,|-|:`
const quotes = `[at]|[D]|[[]|[]|\d|\\`
const fragments = "é|T|Z|d|f|uary|day|Jan|Mon|MST|P|M|0|00000|1|2|5|6|7|9|99999"
const awkward: List<Text> = "{marks}|{quotes}|{fragments}".split('|').map(part => "{part}")

// Returns each of the dialect's codes, and the random jumbles of codes and text that it accepts.
fn valid_patterns(dialect: Dialect, edit rng: random.Rng, tries: Int) -> List<Text> {
  var patterns = dialect.codes.map(code => "{code.spelling}")
  for _ in 0..tries {
    var pattern = ""
    for _ in 0..=rng.below(7) {
      if rng.below(2) == 0 {
        pattern.add(dialect.codes[rng.below(dialect.codes.size)].spelling)
      } else {
        pattern.add(awkward[rng.below(awkward.size)])
      }
    }

    _ = parse(pattern, dialect) catch _ { continue }
    patterns.push(pattern)
  }

  patterns
}

// Puts each ASCII character between two codes, if the dialect accepts it there. U+001E is left out,
// since it separates the patterns on their way to a formatter.
fn each_character(dialect: Dialect) -> List<Text> {
  code = dialect.codes[0].spelling
  var patterns = List<Text>()
  for n in 0..128 {
    if n == 0x1e { continue }
    pattern = "{code}{Char(u8(n))}{code}"
    _ = parse(pattern, dialect) catch _ { continue }
    patterns.push(pattern)
  }

  patterns
}

// No target has this code, so a pattern that begins with it has to be rewritten.
const private_space = Code { spelling: "%~", pieces: [:literal(' ')] }

// Adds a copy that has to be rewritten of each pattern that the target might take as it is.
fn with_forced_rewrites(patterns: [Text], source: Dialect, target: Dialect) -> List<Text> {
  unchanged = patterns.filter(pattern => translate(pattern, source, target).pattern == pattern)
  patterns + unchanged.map(pattern => "{private_space.spelling}{pattern}")
}

fn samples_for(dialect_name: Str) -> List<Sample> {
  samples.map(usual => if dialect_name == "unicode" { usual.as_icu_names_it() } else { usual })
}

fn main() {
  var rng = random.new(1)
  tables = included + by_hand()
  for (name, target) in tables {
    // Each pattern is paired with the pieces that it should print. For an exact translation, those
    // are the source's.
    var cases =
      valid_patterns(target, edit rng, 10_000).map(pattern => (pattern, parse(pattern, target)))
    var in_parts = List<(List<Part>, List<Piece>)>()
    for (_, plain) in tables {
      patterns = valid_patterns(plain, edit rng, 2_000) + each_character(plain)
      source = Dialect(plain.notation, plain.codes + [copy private_space], plain.reserved)
      for pattern in with_forced_rewrites(patterns, source, target) {
        translation = translate(pattern, source, target)
        pieces = if translation.is_exact() {
          parse(pattern, source)
        } else {
          parse(translation.pattern, target)
        }

        cases.push((translation.pattern, pieces))
        if translation.is_exact() { continue }

        cut = translate_in_parts(pattern, source, target)
        if cut.is_exact() { in_parts.push((cut.parts, parse(pattern, source))) }
      }
    }

    for sample in samples_for(name) {
      Console.print(json.encode(Batch {
        dialect: name,
        zone_id: sample.zone_id,
        seconds: sample.number(:unix_seconds),
        nanoseconds: sample.nanoseconds,
        code_count: target.codes.size,
        patterns: cases.map(((pattern, _)) => pattern),
        expected: cases.map(((_, pieces)) => sample.print(pieces)),
        in_parts: in_parts.map(((parts, pieces)) => (parts, sample.print(pieces))),
      }))
    }
  }
}
