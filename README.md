# datepattern
Translates date format patterns among percent codes (`%d %b %Y`), repeated letters (`dd MMM yyyy`) and example dates (`02 Jan 2006`). It quotes literal text as the target needs, and reports whatever the target can't express.

Add it to a Stet program with `stet add PATH/TO/THIS/FOLDER local/datepattern`, and then:

```stet
import local/datepattern { translate, translate_strict }
import local/datepattern/dialects { go, java, posix }

fn main() {
  // This fails if there's any warning.
  Console.print(translate_strict("%d %b %Y at %H:%M", posix, java))

  // This returns the nearest pattern that it can, with the warnings.
  translation = translate("Q1, %e %b", posix, go)
  Console.print("{translation.pattern} (exact: {translation.is_exact()})")
  for warning in translation.warnings() { Console.print(warning) }
}
```
```text
dd MMM yyyy 'at' HH:mm
Q, _2 Jan (exact: false)
left out the text "1", which the target would misread
```
demo/main.stet is a longer example, which takes your own strftime patterns as arguments. Build it with `stet build demo/main.stet -o tmp/demo`.

| Call | What it does |
|-|-|
| `translate(pattern, from, to)` | Returns a `Translation`. It fails with a `PatternError` if the pattern has a code that `from` doesn't list, or an unfinished quote. |
| `translate_strict(pattern, from, to)` | Returns just the new pattern, and also fails with `HasWarnings`. |
| `translate_in_parts(pattern, from, to)` | Returns a `TranslationInParts`, which loses no text. It fails just as `translate` does. |
| `parse(pattern, from)` | Lists the pattern's literal characters and its fields, each with a meaning and a style, such as its padding. |

A `Translation` has the new `pattern`, and three lists that `warnings()` puts into words, in this order:
- `losses` are the fields and text that were left out, and the fields that were replaced by the nearest that the target has. It `is_exact()` if there are none.
- `mix_ups` are likely mistakes in the pattern that you gave, such as `YYYY-MM-dd`, `yyyy-mm-dd`, `HH:MM` or `hh:mm` with no AM/PM. They're translated as they stand, so an exact translation can have some.
- `new_mix_ups` are those that the new pattern has and yours doesn't, since a stand-in or a dropped piece brought them in. `%Y-%U` is sound, but in Java it becomes `yyyy-ww`, which shows the wrong year near New Year. Each one's warning begins "in the new pattern, ". Being only text doesn't count as one, and an exact translation has none.

A pattern can't always show what its author meant. So these checks can miss a slip, as in `HH mm/dd`, or warn of a sound pattern, such as `%Y/%m/%d/%H/%m-%d.log`.

An exact translation has the same fields, but two formatters can still print them differently. It assumes that:
- both use the same language and the Gregorian calendar, which ICU doesn't in Thailand or before 1582
- both have the same words for a name, which they often don't for zones. In Kolkata, `%Z` prints `IST` and ICU's `z` prints `GMT+5:30`.
- the year is from 1000 to 9999
- the UTC offset is whole minutes, as every zone's has been since 1972
- both keep enough of a fraction. ICU only keeps milliseconds, so its `SSSSSS` prints `123000` where `%f` prints `123456`.

NOTES.md has the finer rules.

## When a pattern comes back unchanged
You get your pattern back character for character if all of these hold:
- Both tables are of the same kind: percent codes, repeated letters (with any quoting) or example dates. Tables written by hand count too.
- Both accept it, so it wouldn't be refused with either as the source.
- Both read it as the same fields and literals. Java's `uu` is a two-digit year and Unicode's isn't, so from `java` to `unicode` it becomes `yy`.

So `%F %T` is unchanged from `posix` to `glibc`, and so is any valid pattern in its own table. It's exact and has no `new_mix_ups`, but its own `mix_ups` are still reported, and `translate_strict` fails if it has one. In parts it's the only part if it has a field, and otherwise it's just text.

Any other pattern is rewritten as a whole, with its shorthands written out. From `python` to `gnu_date`, `%F %T.%f` becomes `%Y-%m-%d %H:%M:%S.%6N`.

## Translating into parts
No Go pattern can say `s3://logs/%Y`, since Go takes the `3` for an hour. `translate_in_parts` cuts such a pattern into parts. Format each with the same moment, and join the results.

```stet
import local/datepattern { translate_in_parts }
import local/datepattern/dialects { go, python }

// Call your formatter here. This one stands in for Go's at 15:04:05 on 2 January 2006, when each
// of the patterns below prints as itself.
fn format(pattern: Str) -> Text { pattern }

fn main() {
  translation = translate_in_parts("s3://logs/%Y/%H%M%S_%f.mp4", python, go)
  for warning in translation.warnings() { Console.print(warning) }

  // The parts are text "s3://logs/", pattern "2006/150405_", clipped ".000000" and text ".mp4".
  var name = ""
  for part in translation.parts {
    name.add(match part {
      :text(text) => text
      :pattern(pattern) => format(pattern)
      :clipped(pattern, count) => {
        printed = format(pattern).char_list()
        Text.from_chars(printed[min(count, printed.size)..])
      }
    })
  }

  Console.print(name)
}
```
```text
s3://logs/2006/150405_000000.mp4
```
- `:text` is printed as it is. It's never empty, or next to other text.
- `:pattern` is a pattern for the target, with at least one field.
- `:clipped` is one that had text added at its front, as Go only has a fraction after `.` or `,`. Remove up to `count` characters (not bytes) from the front of what it prints, which may be fewer.

If `translate` writes a field and loses nothing that parts would save, its pattern is the only part. Otherwise the text between two written fields, or between one and an end, stays in the pattern if all of it can at no cost to a field, and else all of it becomes a text part. Text that belongs to a shorthand that a field needs, as the `.` of Go's `.000` does, stays with that field. Fields that touch are only parted to keep them as they are.

A `TranslationInParts` has the same three lists as a `Translation`, and the same `warnings()` and `is_exact()`. A cut or a clip isn't a loss, but a field that the target lacks is still replaced or left out. Mix-ups are judged on all the parts together.

## Dialects
| In `dialects` | Notation | For |
|-|-|-|
| `posix` | percent codes | strftime in any C library |
| `glibc` | percent codes | strftime on Linux, with flags such as `%-d` |
| `python` | percent codes | `datetime.strftime` on Linux, with `%f` |
| `gnu_date` | percent codes | GNU `date`, with `%3N` and `%:z` |
| `unicode` | repeated letters | ICU, and others that follow UTS #35 |
| `java` | repeated letters | `DateTimeFormatter` |
| `go` | example date | `time.Format` |

To write your own, give a notation and a row for each code. fields.stet lists the meanings and the styles.

```stet
import local/datepattern { Code, Dialect, translate_strict }
import local/datepattern/dialects { glibc, java }

fn main() {
  day_js = Dialect(:repeated_letter(:brackets), [
    Code("D", :day, :unpadded),
    Code("MMMM", :month, :name(:long)),
  ])

  Console.print(translate_strict("%-d de %B", glibc, day_js))  // D [de] MMMM

  // A table can also add to another.
  ruby = Dialect(:percent_code, glibc.codes + [Code("%L", :fraction, :places(3))], glibc.reserved)
  Console.print(translate_strict("ss.SSS", java, ruby))  // %S.%L
}
```
- The notation is `:percent_code`, `:example_date`, or `:repeated_letter` with `:apostrophes`, `:java_apostrophes`, `:brackets` or `:backslash`.
- The longest code that matches is read, and the first code for a field is the one that's written, if it fits.
- `Code { spelling, pieces }` stands for several pieces, as `%F` does. `code.unless_before("abc")` isn't a code where one of those characters follows it.
- A third argument to `Dialect` lists spellings that mean something to the formatter and have no row, so that they're never left as bare text. One is refused wherever it's longer than the code that matches there. **An example-date table has to list all of its formatter's codes,** as rows or there, since anything else is taken for text. When you add to an included table, pass on its `reserved` there.

## What's proved
These hold for every pattern and every pair of tables, including your own. "Reads back" means by the tables and the rules in grammar.stet, which shares no code with the reader. The proofs can't show that those describe your formatter, and say nothing of what it prints.

**Reading a pattern**
- `parse` reads a pattern just as those rules say, in each notation and each kind of quoting.
- Outside quotes, a percent code, a run of letters or a reserved spelling that no row covers is refused, and never passed on as text.
- `parse` and `translate` fail only for that or for an unfinished quote, and the error points at the first one.
- `Dialect(…)` keeps your rows as you gave them. It refuses a table just if a code is repeated or doesn't suit the notation.

**Translating it**
- A translation marked exact reads back as the same fields and literals.
- Every translation, exact or not, reads back as the old pattern's pieces in order, each of them kept, dropped, or (for a field) replaced by one field. So literal text never turns into a field, and adjacent fields never merge.
- The losses name each field and each character that was dropped or replaced, once and in order, and nothing else.
- A field is only replaced by another style of itself, or by one that NOTES.md lists as counting the same thing. A calendar year, a month, or a day of the month or year can be dropped or change its style, but never becomes another field.
- Another style of the same field is ranked as a nearer stand-in than any other field. That the nearest is then picked is only tested.
- A pattern that meets the three conditions above comes back unchanged and exact, with no new mix-ups. Any pattern that a table accepts meets them when it's translated into that table. Its own mix-ups are still reported, and `translate_strict` returns it if there are none.
- `translate_strict` succeeds just when there's no warning.
- `translate` and `translate_in_parts` always finish, and never panic.

**What's sure to be kept**
- A target that quotes with apostrophes or backslashes keeps all text. One with brackets keeps all but perhaps `]`, and one with percent codes keeps each character that begins no reserved spelling. Any target keeps a character that begins none of its codes, quotes or reserved spellings.
- A field is kept if the target has a code for just that field, and it stands apart. That means that on each side is the pattern's end or text that's sure to be kept, and the text after it can't run into that code. keeping.stet has the conditions.
- A pattern of only such fields and text translates exactly. That doesn't cover `%Y-%m-%d` into Go, where `-` can begin a code, so that's only tested.

**Warnings**

Each of these always draws a warning, wherever its fields are in the old pattern or the new one. `%c` and `%x` count as a month here, but not as any other field.
- A week-based year with a month, a calendar quarter, a day of the month or a day of the year.
- A calendar year with an ISO or locale's week number, unless the pattern has a week-based year too.
- `%c` or `%x` with an ISO or locale's week number, whatever else the pattern has.
- A week-based year with `%U`'s or `%W`'s week number, unless the pattern has a calendar year too.
- An ISO week number with the locale's week-based year, or the reverse, unless the pattern has the week's own kind of year too.
- A 12-hour clock without AM/PM.
- A 24-hour clock with AM/PM, unless the pattern has a 12-hour clock too.

`mix_ups` depends on the old pattern alone. `new_mix_ups` has just those that the new pattern would draw if you passed it in, less those in `mix_ups` and "the pattern is only text". No mix-up is reported twice.

**Parts**

Parts are read back one at a time, and joined without what's clipped. Then:
- They have just your pattern's text, in order. None is lost or turned into a field. A trimmed fraction, such as Go's `.999`, still prints no separator at a whole second.
- A field that has a code of its own in the target is kept, whatever stands beside it. The losses name each field that isn't kept, once and in order, and nothing else.
- If they're marked exact, they're the same fields and literals as your pattern.
- A pattern that meets the three conditions for coming back unchanged is the only part, if it has a field.
- A text part is never empty or next to another, and a pattern always has a field. A clip's count is just the length of the text before its pattern's first field.
- `mix_ups` is the same as `translate`'s, and `new_mix_ups` is worked out as above, with all the parts taken as one new pattern.
- `translate_in_parts` fails just when `translate` does, with the same error.

## What's only tested
- That the included tables, and the rules in grammar.stet, agree with the real formatters. test/real_formatters.py compares about 250,000 patterns, at three moments each, with glibc, Python, GNU date, ICU, Java and Go, in English. `posix` is only compared with glibc. Brackets and backslashes are compared with small imitations of Day.js and PHP, and not with those programs. If the tools for ICU, Java or Go are missing, it checks the rest, and then reports itself as skipped. Each of their codes is also tested against a recording of what they printed, which needs no tools.
- How a rewritten pattern is spelled, and that its shorthands are written out.
- That a translation keeps what it can in the other cases, and picks the nearest stand-in. Those cases include fields that touch, fields that the target only has in a shorthand, Go's fractions, and text that could begin one of Go's codes (as `-`, `.` and `,` can) with the fields beside it. Except to spare a name, the writer looks one piece ahead, so where several codes collide (as in a rewritten `LLLLML`) or two shorthands overlap, it may report a loss that a full search would avoid.
- That a name doesn't become a number just to keep a neighbor's padding, whole or in parts. So `%e%^b` is Java's `dMMM`. It can still become one to save more than that, for a neighbor that's sure to be kept, or where a hand-written table's codes collide and no padding is at stake.
- Where parts are cut, which code is clipped, and what becomes of a field that has no code of its own, such as a fraction in Go. Looking one piece ahead can cost a needless cut. It's also only tested that a clip takes none of your text from what's printed when a fraction prints nothing. test/real_formatters.py formats and joins about 1,700 lists of parts.
- That some ordinary layouts, and any code before a space, meet the conditions for standing apart in the included tables.
- How dropped characters are grouped into losses, the cause that a loss gives, the code or quote that an error names, the wording of warnings, the order within each list of mix-ups, and which patterns draw the mix-ups that aren't named above.
- That the time it takes is proportional to the pattern's size. A megabyte takes from a second or two to half a minute, depending on its fields, and two or three times as long in parts. One that comes back unchanged takes under a second. It can be quadratic for a hand-written table that quotes with apostrophes and also has one in `unless_before` or a reserved spelling, where 60 KB took a second.
- That the examples here print what's shown below them. slow/readme.py runs them, and isn't in the gate, since adding the package proves it again.
