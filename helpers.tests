import ./dialect { Code, Dialect, Notation }
import ./parts { Part }
import ./reader { read_pattern }
import ./tables/strftime { gnu_date }

// Makes a table from rows such as "mm=%M|LT=%-I:%M", which say in GNU date's codes what each means.
pub fn table_of(rows: Str, notation: Notation = :repeated_letter(:apostrophes)) -> Dialect {
  var codes = List<Code>()
  for row in rows.split('|') {
    (spelling, layout) = row.cut('=')
    codes.push(Code {
      spelling,
      pieces: read_pattern(layout else panic("no = in {row}"), gnu_date),
    })
  }

  Dialect(notation, codes)
}

// Shows parts as <text> and [pattern], with a clipped pattern's count before it.
pub fn shown(parts: [Part]) -> Text {
  parts
    .map(part => match part {
      :text(text) => "<{text}>"
      :pattern(pattern) => "[{pattern}]"
      :clipped(pattern, count) => "{count}[{pattern}]"
    })
    .join("")
}
