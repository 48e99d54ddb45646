# Notes

## Rules that must always hold
1. A translation marked exact reads back as the same fields and literals.
2. My literal text never turns into a field, even when the translation isn't exact.
3. Fields that stand side by side never merge into a different one.
4. Nothing is left out or changed without a warning.
5. These mix-ups of weeks and years always draw a warning: a week-based year beside a calendar month,
   `%c` or `%x` beside an ISO or locale's week number, and a week number beside a week-based year of
   another kind, with no year of its own kind.
6. A code that the source's table doesn't know is refused, and never passed on as text.
7. A target that can quote keeps all text.
8. A field that the target has a code for is kept, if it stands apart from its neighbors.
9. If the package would warn me of a mix-up in the pattern that it wrote, other than its being only
   text, then the translation has already warned me of it.
10. I can tell a mistake of mine from one that the translation brought in, and no mix-up is reported
    twice.
11. In parts, none of my text is ever lost or turned into a field, whatever the two tables.
12. In parts, a field that has a code of its own in the target is always kept, whatever stands beside
    it.
13. Parts marked exact, each read back alone and then joined without what's clipped, are the same
    fields and literals as my pattern.
14. A valid pattern that's translated into its own table comes back just as I wrote it, and is exact.
15. A pattern that comes back unchanged is still warned of each mix-up that it has.
16. A name never becomes a number just to keep a neighbor's padding, unless rule 8 or 12 keeps that
    neighbor.

## Other rules
A *shorthand* is a code that stands for several fields or characters, as `%F` does. A *stand-in* is a
field that's written in place of one that can't be.

### The included tables
- Patterns are for formatting. Nothing is promised about how a library parses dates with them.
- Unicode's `Z` is the same field as `%z`. In a pattern that's rewritten, `XXXXX` becomes `XXX` and
  `uuuu` becomes `yyyy`, and both count as exact.
- Java's `YYYY` is only the same as `%G` in a locale that uses ISO weeks, and a pattern doesn't name
  its locale. So one stands in for the other, with a warning.
- `y` is an unpadded year, so writing it as `%Y` or `2006` is reported as a change of padding.
- `%c`, `%x`, `%X` and `%r` depend on the locale, so a target without them drops them.
- Rare codes aren't in the tables, and so are refused. Among them are Java's optional sections, day
  periods (`B`), most `%E` and `%O` forms, and widths such as `%10Y`.
- A NUL would end a strftime pattern, so the included percent-code tables refuse one in a source, and
  leave it out of a translation, with a warning.
- Python's table has no `%s` or `%^Z`, since they use the machine's zone and not the datetime's.
- Java's `ppd` and the like are neither read nor written straight before a letter that can be a
  number, since Java 17 throws an exception there.

### Reading and writing
- A `PatternError`'s `at` counts characters from 0, and its message counts them from 1.
- A stand-in has the same meaning in another style, or else counts the same thing another way: week
  numbers, week-based years, weekday numbers, hours on the same clock, and zones by name or
  identifier.
- A name can become a number to save more than padding, such as text or a whole field. So `%d%e%^b`
  is Java's `ddppdppM`, since `dMMM` would leave out the first day. An offset or a zone's identifier
  doesn't count as a number.
- The target's shorthand is only used where it holds a field that has no code of its own. Only its
  last field can be a stand-in.
- Of text that Go would misread, only the characters that begin a code are dropped, so `Mon` becomes
  `on`.
- Brackets can't protect `]`, and percent codes protect only `%`. So `]` in the one, and other text in
  the other, is left out and reported where it would begin a code or a reserved spelling.

### Mix-ups
- A week number belongs to one kind of year: the ISO week to the ISO week-based year, the locale's week
  to the locale's, and `%U` and `%W` to the calendar year. It draws a warning if the pattern has a year
  of another kind and none of its own, and one year can draw two different warnings. `%c` and `%x`
  count as a calendar year to draw that warning, but not to excuse it. A century isn't a year here,
  and the week of the month isn't a week number.
- A minute's place is after an hour or before a second, whatever text is between them. A month number
  there draws a warning, and so does a minute that's elsewhere and beside any kind of year or a day of
  the month. One that's beside both a date and a time, as in `HH MM/dd`, could be right, so it only
  draws the warning if the pattern has that field twice, or if it's a minute that's joined to the year
  or the day by one `/`, `-` or `.` or by nothing.
- A month's name, a colon and then a minute or a month's number draw a warning, as in `%h:%M`.
- So do a minute, a colon or nothing, and then the seconds since 1970, as in `%M:%s`.
- So does a date just as `%D` writes it, if the pattern has another month and another calendar year
  but no other day of the month. `%c`, `%x` and a century count for nothing there.
- A pattern of only text draws a warning, since it's probably in another dialect. An empty one doesn't.
- Each list of mix-ups is in the order of the table in mix_ups.stet.

### Parts
- A field gets the stand-in that it would get alone, even if that takes a cut. One that has a code of
  its own comes before one that needs a clip. A field only gets another stand-in from a shorthand that
  saves a field, or where the ordinary translation finds a nearer one and needs no cut. Rule 16 comes
  before all of that.
- A shorthand that begins with text can be clipped too, if the rest of it matches. So can a code whose
  text is in my pattern, but belongs to the shorthand before it. Nothing is clipped from a part's end.
- A trimmed fraction only takes its separator away with it if they're in the same part, and a clipped
  pattern that begins with one ends at that fraction. Go's `.999` prints nothing at a whole second, so
  clipping `.999.jpg` would take the `.` of `.jpg`.
- A dropped field doesn't part a field from the text that it needs before it, so `.%U%f` is Go's
  `.000000`. Anywhere else in a shorthand, it keeps the shorthand from saving a field.
