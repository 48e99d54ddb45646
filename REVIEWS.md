# Reviews

## 2027-01-08, at 064216a
**No bug found.**

### What was tried
All of it went through a caller that isn't committed.
- About 237,000 random patterns among the seven included tables, with touching fields, quotes, non-ASCII text and text that resembles codes. Each was formatted before and after by glibc, Python, GNU date, ICU, Java 17 and Go, at four moments. Three were near New Year, one was a whole second, and all were whole milliseconds. Every exact translation and every exact list of parts printed what its source did, leaving aside patterns with a zone name (1 below). Java threw on none, and the strict call succeeded just when there was no warning.
- 100,000 patterns into 2,500 random hand-written tables, in every notation. Nothing panicked, parts lost no text, an exact translation with a field was the only part, and no clip could reach past a trimmed fraction.
- By hand: tables like those of Day.js, PHP, .NET, Postgres and MySQL, patterns given in the wrong dialect, common mix-ups, unfinished quotes, NULs, and one or more patterns from seven of the ticket's eight cases.
- 4,800 repetitive patterns at two sizes, none of which looked quadratic. The slowest megabyte tried (`%f` over and over, into `unicode`) took 28 s, and 64 s in parts, as README.md says.
- slow/readme.py passes.

### For the owner to decide
README.md or NOTES.md allows each of these, but each could hurt a user.
1. **A zone's name can change with no warning.** `%H:%M %Z` from `python` to `unicode` or `java` is `HH:mm z`, which is exact and passes the strict call. In Kolkata Python prints `IST` and ICU prints `GMT+5:30`. In São Paulo Python prints `-03` and Java prints `BRT`. Should it draw a warning?
2. **So can microseconds.** `%S.%f` from `python` to `unicode` is `ss.SSSSSS`, which passes the strict call. ICU prints `123000` for `123456`, so file names that differed can come out the same.
3. **`%x W%V` draws no warning, and `%D W%V` does.** In the C locale both print `01/01/27 W53` on 1 January 2027, which is in week 53 of 2026. `%c` and `%x` count as a month, but not as a calendar year. Should they?
4. **Some patterns that their formatters accept are refused,** even into their own table. `%-m/%-d/%-y` is refused from `python`, which prints `1/3/27` for it. `ppdMMMyyyy` is refused from `java`, though Java 17 prints ` 3Jan2027`. For the same reason `%e%b%Y` loses its padding in Java, with a warning.
5. **Dropping text for Go can leave a number that looks right.** `%-d.0` becomes `20`, which prints `30` on the 3rd. The warning only says that `.` was left out. Parts get it right.
6. **In parts, a trimmed fraction can take text that wasn't its separator.** With the ticket's `%L` row, `%S.%U%L` becomes Go's `05.999`, which prints no `.` at a whole second. Only `%U` is reported, and rule 11 says that no text is lost. It takes a hand-written table.
7. **The open question in NOTES.md still needs an answer.** The ticket asks for any accepted pattern of the same kind to come back unchanged, but `uu` from `java` to `unicode` becomes `yy`. That's the safer choice, since Unicode's `uu` is the whole year.
