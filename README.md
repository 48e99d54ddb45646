# datepattern
One application may need the same date layout as `%d %b %Y` in Python, `dd MMM yyyy` in Java and `02 Jan 2006` in Go. This Stet package translates such a pattern from one formatter's notation to another's. It quotes your text as the new formatter needs, and warns you of anything that was lost or that looks like a mistake. It doesn't format dates itself.

## Translating a pattern
Add the package to a Stet program with `stet add PATH/TO/THIS/FOLDER local/datepattern`. Put this in the program's src/main.stet, and run it with `stet run src/main.stet`.

```stet
import local/datepattern { translate, translate_strict }
import local/datepattern/dialects { go, java, posix }

fn main() {
  // This fails if there's any warning.
  Console.print(translate_strict("%d %b %Y at %H:%M", posix, java))

  // This returns the nearest pattern that it can, with the warnings.
  translation = translate("Q1, %e %b", posix, go)
  Console.print("{translation.pattern} (exact: {translation.is_exact()})")
  for warning in translation.warnings() { Console.print(warning) }
}
```
```text
dd MMM yyyy 'at' HH:mm
Q, _2 Jan (exact: false)
left out the text "1", which the target would misread
```

A pattern is made of text and of *fields*, such as the day of the month padded to two digits. A *code*, such as `%d`, is how a formatter spells a field, and a *dialect* is the table of one formatter's codes. The dialect that you translate from is the *source*, and the other is the *target*.

| Call | What it does |
|-|-|
| `translate(pattern, from, to)` | Returns a `Translation`, which has the new `pattern` and its warnings. It fails with a `PatternError` if the pattern has a code that the source doesn't list, or an unfinished quote. |
| `translate_strict(pattern, from, to)` | Returns just the new pattern, and also fails with `HasWarnings` if there's any warning. |
| `translate_in_parts(pattern, from, to)` | Returns a `TranslationInParts`, which loses no text. It fails just as `translate` does. |
| `parse(pattern, from)` | Lists the pattern's characters of text and its fields, each with a meaning and a style, such as its padding. |

These dialects are included, and you can write your own, as shown further down.

| In `dialects` | Notation | For |
|-|-|-|
| `posix` | percent codes | strftime in any C library |
| `glibc` | percent codes | strftime on Linux, with flags such as `%-d` |
| `python` | percent codes | `datetime.strftime` on Linux, with `%f` |
| `gnu_date` | percent codes | GNU `date`, with `%3N` and `%:z` |
| `unicode` | repeated letters | ICU, and others that follow UTS #35 |
| `java` | repeated letters | `DateTimeFormatter` |
| `go` | example date | `time.Format` |

demo/main.stet is a longer example, which takes your own strftime patterns as arguments. Build it with `stet build demo/main.stet -o tmp/demo`.

## Warnings
A `Translation` has three lists, which `warnings()` puts into words in this order.
- `losses` are the fields and text that were left out, and the fields that were replaced by the nearest that the target can write. The translation `is_exact()` if there are none.
- `mix_ups` are likely mistakes in the pattern that you gave. They're translated as they stand, so an exact translation can have some.
- `new_mix_ups` are those that only the new pattern has, because something was replaced or left out. `%Y-%U` is sound, but in Java it becomes `yyyy-ww`, which shows the wrong year near New Year. Each one's warning begins "in the new pattern, ". Being left with only text doesn't count as one, and an exact translation has none.

Many mix-ups involve a *week-based year*, such as `%G` or Java's `YYYY`. That's the year that the week belongs to, which can differ from the calendar year near New Year. These combinations draw a warning wherever their fields stand:
- A week-based year is used with a month, a quarter, or a day of the month or year. `%c` and `%x` count as a month.
- A calendar year, `%c` or `%x` is used with an ISO or locale's week number, and there's no week-based year.
- A week-based year is used with the week number of `%U` or `%W`, and there's no field for the calendar year.
- An ISO week number is used with the locale's week-based year, or the reverse, and the week's own kind of year is missing.
- A 12-hour clock has no AM/PM marker, or a 24-hour clock has one and there's no 12-hour clock.

Other checks look for slips such as `yyyy-mm-dd` and `HH:MM`. A pattern can't always show what its author meant, so they can miss a slip, as in `HH mm/dd`, or warn of a sound pattern, such as `%Y/%m/%d/%H/%m-%d.log`.

## The limits of "exact"
An exact translation has the same fields and text, but two formatters can still print them differently.
- They may not use the same language or calendar. ICU doesn't use the Gregorian calendar in Thailand, or before 1582.
- They may have other words for a name, as they often do for zones. In Kolkata, `%Z` prints `IST` and ICU's `z` prints `GMT+5:30`.
- ICU prints other digits in some locales. In `ar_EG` it prints `٢٠٢٧` where Python and Java print `2027`.
- glibc's AM/PM marker is empty in some locales. In `de_DE` it prints nothing where Java prints `PM`.
- Python's `%c` can name the machine's zone. In `en_US`, on a machine set to UTC, 16:30 in Kolkata prints as `04:30:00 PM UTC`.
- ICU only keeps milliseconds, so its `SSSSSS` prints `123000` where `%f` prints `123456`.
- They may differ on a year before 1000 or after 9999, or on a UTC offset that isn't whole minutes, which no zone has had since 1972.

## Translating into parts
No Go pattern can say `s3://logs/%Y`, since Go takes the `3` for an hour. `translate_in_parts` cuts such a pattern into parts. Format each with the same moment, and join the results.

```stet
import local/datepattern { translate_in_parts }
import local/datepattern/dialects { go, python }

// Call your formatter here. This one stands in for Go's at 15:04:05 on 2 January 2006, when each
// of the patterns below prints as itself.
fn format(pattern: Str) -> Text { pattern }

fn main() {
  translation = translate_in_parts("s3://logs/%Y/%H%M%S_%f.mp4", python, go)
  for warning in translation.warnings() { Console.print(warning) }

  // The parts are text "s3://logs/", pattern "2006/150405_", clipped ".000000" and text ".mp4".
  var name = ""
  for part in translation.parts {
    name.add(match part {
      :text(text) => text
      :pattern(pattern) => format(pattern)
      :clipped(pattern, count) => {
        printed = format(pattern).char_list()
        Text.from_chars(printed[min(count, printed.size)..])
      }
    })
  }

  Console.print(name)
}
```
```text
s3://logs/2006/150405_000000.mp4
```
- `:text` is printed as it is. It's never empty, or next to other text.
- `:pattern` is a pattern for the target, with at least one field.
- `:clipped` is one that had text added at its front, as Go only has a fraction after `.` or `,`. Remove up to `count` characters (not bytes) from the front of what it prints, which may be fewer.

If `translate` writes a field and loses nothing that parts would save, its pattern is the only part. Otherwise the text between two written fields, or between one and an end, stays in the pattern if all of it can at no cost to a field, and else all of it becomes a text part. Text that a field's code needs, as Go's `.000` needs its `.`, stays with that field. Fields that touch are only parted to keep them as they are.

A `TranslationInParts` has the same three lists as a `Translation`, and the same `warnings()` and `is_exact()`. A cut or a clip isn't a loss, but a field that the target lacks is still replaced or left out. Mix-ups are judged on all the parts together.

## When a pattern comes back unchanged
You get your pattern back character for character if all of these hold:
- Both dialects use the same notation, whatever their quoting. Those written by hand count too.
- Both accept it, so it wouldn't be refused with either as the source.
- Both read it as the same fields and text. Java's `uu` is a two-digit year and Unicode's isn't, so from `java` to `unicode` it becomes `yy`.

So `%F %T` is unchanged from `posix` to `glibc`, and so is any valid pattern in its own dialect. It's exact and has no `new_mix_ups`, but its own `mix_ups` are still reported, and `translate_strict` fails if it has one. In parts it's the only part if it has a field, and otherwise it's just text.

Any other pattern is rewritten as a whole, and a code for several fields is written out. From `python` to `gnu_date`, `%F %T.%f` becomes `%Y-%m-%d %H:%M:%S.%6N`.

## Writing your own dialect
Give a notation, and a row for each code. fields.stet lists the meanings and the styles.

```stet
import local/datepattern { Code, Dialect, translate_strict }
import local/datepattern/dialects { glibc, java }

fn main() {
  day_js = Dialect(:repeated_letter(:brackets), [
    Code("D", :day, :unpadded),
    Code("MMMM", :month, :name(:long)),
  ])

  Console.print(translate_strict("%-d de %B", glibc, day_js))

  // A table can also add to another.
  ruby = Dialect(:percent_code, glibc.codes + [Code("%L", :fraction, :places(3))], glibc.reserved)
  Console.print(translate_strict("ss.SSS", java, ruby))
}
```
```text
D [de] MMMM
%S.%L
```
- The notation is `:percent_code`, `:example_date`, or `:repeated_letter` with `:apostrophes`, `:java_apostrophes`, `:brackets` or `:backslash`. A table is refused if a code is repeated or doesn't suit its notation.
- The longest code that matches is read, and the first code for a field is the one that's written, if it fits.
- `Code { spelling, pieces }` stands for several fields and characters, as `%F` does. `code.unless_before("abc")` isn't a code where one of those characters follows it.
- A third argument to `Dialect` lists *reserved* spellings, which mean something to the formatter and have no row, so that they're never left as bare text. One is refused unless a code that's at least as long matches there. **An example-date table has to list all of its formatter's codes,** as rows or there, since anything else is taken for text. When you add to an included table, pass on its `reserved` there.

## What's proved
These hold for every pattern and every pair of dialects, including your own. What a pattern "means" here is defined by its dialect's table and by grammar.stet. The proofs can't show that those describe your formatter, and they say nothing of what it prints.

- **An exact translation means the same** fields and text as your pattern, whole or in parts.
- **Nothing changes unannounced.** Each field and character is kept in order or left out, or else one field is replaced by one other. So text never turns into a field, and fields never merge. The losses name each change once, and nothing else.
- **A replacement counts the same thing,** as NOTES.md lists. A calendar year, a month, or a day of the month or year can only change its style.
- **Text is kept if the target can quote it.** Apostrophes and backslashes keep all text, brackets all but perhaps `]`, and percent codes all that begins no reserved spelling. Any target keeps a character that begins none of its codes, quotes or reserved spellings.
- **A field is kept if the target has a code for just that field, and it stands apart.** That means that each side has the pattern's end or text that's sure to be kept, and the text after it can't run into the code.
- **Parts keep all your text,** and each field that has a code of its own in the target. A text part is never empty or next to another, every other part has a field, and a clip's count is the length of the text before that part's first field.
- **The five combinations listed under Warnings always draw one,** in your pattern or the new one. The new pattern has no mix-up that you weren't told of, other than being only text, and none is reported twice. `translate_strict` succeeds just when there's no warning.
- **A pattern that meets the three conditions above comes back unchanged** and exact, with its own mix-ups still reported.
- **An unknown code or an unfinished quote is always refused,** and no other pattern is. The error points at the first one. `parse` otherwise returns just what the pattern means, and `Dialect(…)` keeps a valid table as you gave it.
- **`translate` and `translate_in_parts` always finish,** and never panic.

## What's only tested
- **The included dialects agree with the real formatters.** test/real_formatters.py compares about 250,000 patterns and 1,700 lists of parts with glibc, Python, GNU date, ICU, Java and Go, in English and at three moments. `posix` is only compared with glibc, and brackets and backslashes with small imitations of Day.js and PHP. Without the tools for ICU, Java or Go it checks the rest and reports itself as skipped, but their codes are still tested against a recording.
- **A translation keeps what it can in the other cases,** such as fields that touch, or `%Y-%m-%d` into Go, where `-` can begin a code. It doesn't try every spelling, so where several codes collide it may report a loss that could have been avoided.
- **The nearest replacement is picked,** so another style of the same field comes before any other field.
- **A name doesn't become a number just to keep a neighbor's padding,** so `%e%^b` is Java's `dMMM`. It can still become one to save more than that, for a neighbor that's sure to be kept, or where your own table's codes collide and no padding is at stake.
- **Parts are cut and clipped as described above,** though a cut can be needless. A clip takes none of your text when a fraction prints nothing, but Go's `.999` still leaves out its own `.` at a whole second.
- **The other mix-ups are found,** such as `yyyy-mm-dd`.
- **The details are right:** how a new pattern is spelled, the order of mix-ups, how lost characters are grouped, and what a warning or an error says.
- **The time taken grows in step with the pattern's size.** A megabyte takes from a second or two to half a minute, and two or three times as long in parts. One that comes back unchanged takes under a second. The time can be quadratic if your own table quotes with apostrophes and also has one in `unless_before` or a reserved spelling, where 60 KB took a second.
- **The examples on this page print what's shown below them.**

## Working on the package
Every translation starts in datepattern.stet. reader.stet turns the pattern into a list of fields and characters, which the code calls *pieces*. Unless the pattern can come back unchanged, they take one of two paths.
- **Whole:** writer.stet writes the pieces from last to first. matching.stet and phrases.stet propose ways to write each, ranking.stet puts those in order, and draft.stet accepts only one that reads back correctly.
- **In parts:** plan.stet decides what becomes of each piece. cutter.stet returns the whole translation if that's as good, and otherwise cuts where layout.stet allows.

On both paths, names.stet decides when the best-ranked choice gives way so that a name can stay a name. Then reports.stet gathers the warnings from losses.stet and mix_ups.stet.

NOTES.md has the rules that must always hold and the finer ones, and proved.stet matches them with their proofs. To check a change, run `stet prove --thorough` and `stet test --thorough --scripts`. Run `python3 slow/readme.py` to check this page's examples. It's kept apart because adding the package proves it again.
