# Notes

## Open questions
- Should rule 18 outrank rules 8 and 12? They clash if a hand-written table only has a name in a
  shorthand, such as one for `%b %-d`, and also has codes for `%m` and `%d`. Keeping the name of
  `%b %d` would change a field that's sure to be kept, so for now the name becomes a number.

## Rules that must always hold
1. A translation marked exact reads back as the same fields and literals.
2. My literal text never turns into a field, even when the translation isn't exact.
3. Fields that stand side by side never merge into a different one.
4. Nothing is left out or changed without a warning.
5. A week-based year beside a calendar month always draws a warning.
6. A code that the source's table doesn't know is refused, and never passed on as text.
7. A target that can quote keeps all text.
8. A field that the target has a code for is kept, if it stands apart from its neighbors.
9. If the package would warn me of a mix-up in the pattern that it wrote, other than its being only
   text, then the translation has already warned me of it.
10. I can tell a mistake of mine from one that the translation brought in, and no mix-up is reported
    twice.
11. In parts, none of my text is ever lost or turned into a field, whatever the two tables.
12. In parts, a field that has a code of its own in the target is always kept, whatever stands beside
    it.
13. Parts marked exact, each read back alone and then joined without what's clipped, are the same
    fields and literals as my pattern.
14. A valid pattern that's translated into its own table comes back just as I wrote it, and is exact.
15. A pattern that comes back unchanged is still warned of each mix-up that it has.
16. `%c` or `%x` beside an ISO or locale's week number always draws a warning.
17. A week number beside a week-based year of another kind, with no year of its own kind, always
    draws a warning.
18. A name never becomes a number just to keep a neighbor's padding, unless rule 8 or 12 keeps it.

## Other rules
- Patterns are for formatting. Nothing is promised about how a library parses dates with them.
- A name is the same field in every dialect, though libraries' own words can differ, as their
  abbreviations of zones do.
- `%Y` and `yyyy` are the same field, though they can differ before the year 1000 and after 9999.
- Offsets are taken to be whole minutes, so Unicode's `Z` is the same field as `%z`. An offset's
  seconds don't count against "exact", so `XXXXX` becomes `XXX` in a pattern that's rewritten.
- ICU's own limits don't count against "exact". `%f` becomes `SSSSSS`, though ICU only keeps
  milliseconds, and a rewritten `uuuu` becomes `yyyy`, though they differ in a Thai locale.
- Java's `YYYY` is only the same as `%G` in a locale that uses ISO weeks, and a pattern doesn't name
  its locale. So one stands in for the other, with a warning.
- `y` is an unpadded year, so writing it as `%Y` or `2006` is reported as a change of padding.
- A stand-in has the same meaning in another style, or else counts the same thing another way: week
  numbers, week-based years, weekday numbers, hours on the same clock, and zones by name or
  identifier. Another style of the same field is nearer than any of those. A calendar year never
  stands in for a week-based one.
- A name can still become a number to save more than padding, such as text or a whole field. So
  `%d%e%^b` is Java's `ddppdppM`, since `dMMM` would leave out the first day. An offset or a zone's
  identifier doesn't count as a number.
- `%c`, `%x`, `%X` and `%r` depend on the locale, so a target without them drops them. `%c` and `%x`
  count as having a month when they're beside a week-based year, and a calendar year when they're
  beside an ISO or locale's week number.
- A calendar year beside an ISO or locale's week number draws no warning if the pattern has a
  week-based year too. Nor does a week-based year beside the week of the month.
- A week-based year beside `%U` or `%W` draws a warning, unless the pattern has a calendar year too.
  `%c`, `%x` and a century don't count as one. One year can draw two different warnings.
- An ISO or locale's week number draws a warning if the pattern has the other kind of week-based
  year, and not its own. A calendar year doesn't excuse it.
- A pattern that the target accepts, but reads as something else, is translated like any other. So
  Java's `uu` becomes Unicode's `yy`, and its `''''` becomes `''`.
- In a pattern that's rewritten, shorthands are written out, so `%F` becomes `%Y-%m-%d`. The target's
  shorthand is only used where it holds a field that has no code of its own. Only its last field can
  be a stand-in.
- A literal that the target can't protect, such as the `1` of `Q1` in an example date, is left out and
  reported. `translate` doesn't fail for it.
- Of text that Go would misread, only the characters that begin a code are dropped, so `Mon` becomes
  `on`.
- Where a code and a reserved spelling both match, the longer wins, and the code wins a tie. So a
  row can be added for a spelling that's reserved.
- Brackets can't protect `]`, and percent codes protect only `%`. So `]` in the one, and other text in
  the other, is left out and reported where it would begin a code or a reserved spelling.
- A minute belongs after an hour or before a second. A month number there draws a warning, and so does
  a minute that's elsewhere and beside a year or a day. One that could be right, as in `HH MM/dd`,
  only draws it if the pattern has that field twice.
- A minute that's joined to any kind of year or a day of the month, by one `/`, `-` or `.` or by
  nothing, always draws that warning, unless the field before it is an hour or the one after it is a
  second. Text between the minute and those two doesn't matter.
- A month's name, a colon and then a minute or a month's number draw a warning, as in `%h:%M`.
- So do a minute, a colon or nothing, and then the seconds since 1970, as in `%M:%s`.
- So does a date just as `%D` writes it, if the pattern has another month and another calendar year
  but no other day of the month. `%c`, `%x` and a century count for nothing there.
- A 24-hour clock beside an AM/PM marker draws no warning if the pattern has a 12-hour clock too.
- A pattern of only text draws a warning, since it's probably in another dialect. An empty one
  doesn't, and nor does a new pattern that the translation left with only text.
- Each list of mix-ups is in the order of the table in mix_ups.stet.
- Rare codes aren't in the tables, and so are refused. Among them are Java's optional sections, day
  periods (`B`), most `%E` and `%O` forms, and widths such as `%10Y`.
- A NUL would end a strftime pattern, so the included percent-code tables refuse one in a source, and
  leave it out of a translation, with a warning.
- Python's table has no `%s` or `%^Z`, since they use the machine's zone and not the datetime's.
- Java's `ppd` and the like are neither read nor written straight before a letter that can be a
  number, since Java 17 throws an exception there.
- A `PatternError`'s `at` counts characters from 0, and its message counts them from 1.
- In parts, a field gets the stand-in that it would get alone, even if that takes a cut. One that has
  a code of its own comes before one that needs a clip. A field only gets another stand-in from a
  shorthand that saves a field, or where the ordinary translation finds a nearer one and needs no cut.
  Rule 18 comes before all of that.
- A shorthand that begins with text can be clipped too, if the rest of it matches. So can a code whose
  text is in my pattern, but belongs to the shorthand before it. Nothing is clipped from a part's end.
- A clipped pattern that begins with a trimmed fraction ends at that fraction. Go's `.999` prints
  nothing at a whole second, so clipping `.999.jpg` would take the `.` of `.jpg`.
- A dropped field doesn't part a field from the text that it needs before it, so in parts `.%U%f` is
  Go's `.000000`. Anywhere else in a shorthand, it keeps the shorthand from saving a field.
- A trimmed fraction only takes its separator away with it if they're in the same part.
