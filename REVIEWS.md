# Reviews

## 2027-01-08, at 064216a
**No bug found.**

### What was tried
All of it went through a caller that isn't committed.
- About 237,000 random patterns among the seven included tables, with touching fields, quotes, non-ASCII text and text that resembles codes. Each was formatted before and after by glibc, Python, GNU date, ICU, Java 17 and Go, at four moments. Three were near New Year, one was a whole second, and all were whole milliseconds. Every exact translation and every exact list of parts printed what its source did, leaving aside patterns with a zone name (1 below). Java threw on none, and the strict call succeeded just when there was no warning.
- 100,000 patterns into 2,500 random hand-written tables, in every notation. Nothing panicked, parts lost no text, an exact translation with a field was the only part, and no clip could reach past a trimmed fraction.
- By hand: tables like those of Day.js, PHP, .NET, Postgres and MySQL, patterns given in the wrong dialect, common mix-ups, unfinished quotes, NULs, and one or more patterns from seven of the ticket's eight cases.
- 4,800 repetitive patterns at two sizes, none of which looked quadratic. The slowest megabyte tried (`%f` over and over, into `unicode`) took 28 s, and 64 s in parts, as README.md says.
- slow/readme.py passes.

### For the owner to decide
README.md or NOTES.md allows each of these, but each could hurt a user.
1. **A zone's name can change with no warning.** `%H:%M %Z` from `python` to `unicode` or `java` is `HH:mm z`, which is exact and passes the strict call. In Kolkata Python prints `IST` and ICU prints `GMT+5:30`. In São Paulo Python prints `-03` and Java prints `BRT`. Should it draw a warning?
2. **So can microseconds.** `%S.%f` from `python` to `unicode` is `ss.SSSSSS`, which passes the strict call. ICU prints `123000` for `123456`, so file names that differed can come out the same.
3. **`%x W%V` draws no warning, and `%D W%V` does.** In the C locale both print `01/01/27 W53` on 1 January 2027, which is in week 53 of 2026. `%c` and `%x` count as a month, but not as a calendar year. Should they?
4. **Some patterns that their formatters accept are refused,** even into their own table. `%-m/%-d/%-y` is refused from `python`, which prints `1/3/27` for it. `ppdMMMyyyy` is refused from `java`, though Java 17 prints ` 3Jan2027`. For the same reason `%e%b%Y` loses its padding in Java, with a warning.
5. **Dropping text for Go can leave a number that looks right.** `%-d.0` becomes `20`, which prints `30` on the 3rd. The warning only says that `.` was left out. Parts get it right.
6. **In parts, a trimmed fraction can take text that wasn't its separator.** With the ticket's `%L` row, `%S.%U%L` becomes Go's `05.999`, which prints no `.` at a whole second. Only `%U` is reported, and rule 11 says that no text is lost. It takes a hand-written table.
7. **The open question in NOTES.md still needs an answer.** The ticket asks for any accepted pattern of the same kind to come back unchanged, but `uu` from `java` to `unicode` becomes `yy`. That's the safer choice, since Unicode's `uu` is the whole year.

## 2027-01-08, at 078f6f5
**No bug found.** This review looked where the one above didn't, and its seven gaps still stand.

### What was tried
All of it went through a separate program that added the package, and isn't committed.
- **Stand-ins.** Each field of the included tables, alone, into each of the seven. The choices were read by hand, and all were sensible.
- **Needless losses.** About 135,000 patterns of two or three fields into Go and Java, each lossy result checked against the other ways to spell it. Eight had an exact spelling that was missed, as `%e%A%a` does in Java. All eight have three fields that touch, which README.md allows for.
- **Needless cuts.** 120,000 patterns like file names, in parts, into Go and Java. At none of 60,000 cuts could `translate` write the neighboring parts as one exact pattern, and no field got another stand-in than it gets alone.
- **Round trips.** 25,000 exact translations all went back to their source's table exactly.
- **Other moments and zones.** 1,769 exact translations of one code, other than zone names, through the real formatters at 183 moments from 1601 to 9999, most in a random zone. They printed alike except for `%c` (4 below), two zones where ICU alone has another offset, GNU date's `-0000` in a zone that was uninhabited, and Java's `+10000` for the last week of 9999.
- **Other languages.** The same translations in eight locales, without Go (2 and 3 below).
- **Time.** 3,000 patterns made of several different long runs, at two sizes, into three included tables and ten hand-written ones with shorthands and reserved spellings. None looked quadratic.
- By hand: about 50 slips, wrong dialects and error messages, a translation in a `const`, and README.md's example of writing a table, which slow/readme.py doesn't run.

### For the owner to decide
None of these plainly breaks a rule, but each could hurt a user. The first six pass the strict call.
1. **An hour after it hides a minute that stands for the month.** From `java`, `dd/mm` is warned of, but `dd/mm ha` and `dd/mm HH'h'` aren't. NOTES.md excuses a minute that "could be right", yet also says that one belongs after an hour, and this one is before it. Should it draw the warning?
2. **ICU can print other digits.** `%F` from `python` to `unicode` is `yyyy-MM-dd`. In `ar_EG` Python and Java print `2027-01-01`, and ICU prints `٢٠٢٧-٠١-٠١`. Bengali and Marathi are alike. README.md's list of what "exact" assumes doesn't mention digits.
3. **AM/PM can vanish.** `h:mm a` from `java` to `glibc` is `%-I:%M %p`. In `de_DE` Java prints `4:04 PM` and glibc prints `4:04 `, since its German, French and Russian markers are empty. README.md only says that names can differ.
4. **Python's `%c` can name the wrong zone.** In `en_US`, on a machine set to UTC, 16:30 in Kolkata prints as `04:30:00 PM UTC`. Python's table leaves out `%s` and `%^Z` for using the machine's zone, but `%c` from `glibc` to `python` is exact.
5. **A week and a week-based year of different kinds draw no warning.** With a table like Moment's, `GGGG-[W]ww` has the ISO year and the locale's week. With US weeks, it labels both 1 January 2026 and 1 January 2027 `2026-W01`, which is the harm that `%G-%U` is warned of. It takes a hand-written table.
6. **Some slips of case in percent codes draw no warning.** `%F %H:%M:%s` has the seconds since 1970 for the second, `%F %h:%M` has a month's name for the hour, and `%Y-%m-%D` has a whole date for the day.
7. **A sound timestamp can be warned of.** `%Y%m%d-%H%M-%s%3N` ends with the milliseconds since 1970. From `gnu_date` to itself it draws "a fraction follows the minute", so the strict call refuses it. The same check does catch the slip in `%F %H:%M:%s.%N`.
8. **A caller can't save a table or a loss as JSON directly.** The compiler refuses `is Json` on a record that holds losses and pieces, because of `Field`, and refuses it on `Field` from outside. So tables that are kept in a settings file need types of the caller's own. Nothing promises otherwise.
