import ./dialect { Code, Quoting }
import ./fields { field }
import ./reader { read_pattern }
import ./tables/example_date { go }
import ./tables/letters { java, unicode }
import ./tables/strftime { glibc }

fn rewrite(pattern: Str, dialect: Dialect) -> Text {
  write_pattern(read_pattern(pattern, glibc), dialect).pattern
}

fn lettered(quoting: Quoting) -> Dialect {
  Dialect(:repeated_letter(quoting), [
    Code("D", :day, :zero_padded(2)),
    Code("#", :month, :zero_padded(2)),
  ])
}

test "fields are written by the target's first code for them" {
  expect rewrite("%a, %d %b %Y", java) == "EEE, dd MMM yyyy"
  expect rewrite("%F %T", go) == "2006-01-02 15:04:05"
  expect rewrite("%F %h", glibc) == "%Y-%m-%d %b"
  expect rewrite("", go) == ""
}

test "a phrase is quoted once, and punctuation is left bare" {
  dialect = each(java, unicode)
  expect rewrite("%-I o'clock, %d de la %Y年", dialect) == "h 'o''clock', dd 'de la' yyyy年"
  expect rewrite("%b '%y", dialect) == "MMM ''yy"
}

test "each dialect's special characters are protected" {
  expect rewrite("100%%d", glibc) == "100%%d"
  expect rewrite("[%H]", java) == "'['HH']'"
  expect rewrite("[%H]", unicode) == "[HH]"
  expect rewrite("''", java) == "''''''"
  expect rewrite("''", unicode) == "''''"
  expect rewrite("[at] D %d", lettered(:brackets)) == "[[at]] [D] D"
  expect rewrite(`at\%d`, lettered(:backslash)) == `\a\t\\D`
  expect rewrite("##%m", lettered(:apostrophes)) == "'##'#"
}

test "dropping a field doesn't put an apostrophe between the words around it" {
  expect rewrite("a%sb", java) == "'ab'"
}

test "text joins the quotes after it, where two pairs would touch" {
  day = Code("d", :day, :zero_padded(2)).unless_before("'")
  dialect = Dialect(:repeated_letter(each(:apostrophes, :java_apostrophes)), [day], ["--"])
  expect rewrite("a--", dialect) == "'a-'-"
  expect rewrite("it's--", dialect) == "'it''s-'-"
  expect rewrite("a%db", dialect) == "'ab'"
  expect rewrite("a%d'", dialect) == "'a'''"
}

test "a field that would merge with the next is spelled another way" {
  expect rewrite("%m%b", java) == "LLMMM"
  expect rewrite("%Y%y", java) == "uuuuyy"
}

test "a field leaves room for the piece before it" {
  expect rewrite("%b%m", java) == "MMMLL"
  expect rewrite("%Y_%-m_%-d", go) == "2006_1_02"
  expect rewrite("%d%d", java) == "ddppd"
}

test "text that Go would take for a field is dropped" {
  expect rewrite("Q1 %Y", go) == "Q 2006"
  expect rewrite("Month %m, week_%Y", go) == "Month 01, week_2006"
}

test "a field and the text after it never spell what's reserved" {
  dialect = Dialect(:example_date, [Code("2", :day, :unpadded)], ["2nd"])
  expect rewrite("%-dth", dialect) == "2th"
  expect rewrite("%-dnd", dialect) == "nd"
}

// These are the characters that some dialect treats specially, or that complete one of Go's codes.
const awkward = "'[]\\%#dDMonJauyPST0123569_.,-:Z é".char_list()

type Pick = code(u16) | text(u8)

// Picks pieces from the dialect's own table, so that most can be written and many collide.
fn picked(picks: [Pick], dialect: Dialect) -> List<Piece> {
  picks.flat_map(pick => match pick {
    :code(n) => dialect.codes[Int(n) % dialect.codes.size].pieces
    :text(n) => [:literal(awkward[Int(n) % awkward.size])]
  })
}

test "what's written reads back as its outcomes say" (picks: List<Pick>) {
  dialect = each(glibc, java, unicode, go, lettered(:brackets), lettered(:backslash))
  pieces = picked(picks, dialect)
  written = write_pattern(pieces, dialect)
  expect written.outcomes.map(outcome => outcome.wanted()) == pieces
  expect read_pattern(written.pattern, dialect)
    == written.outcomes.filter_map(outcome => outcome.written())
}

test "a dialect that can quote never loses text" (picks: List<Pick>) {
  dialect = each(glibc, java, unicode, lettered(each(Quoting.all)))
  written = write_pattern(picked(picks, glibc), dialect)
  expect not written.outcomes.any(outcome => outcome is :dropped(:literal(_)))
}
