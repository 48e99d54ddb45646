// What the real formatters printed, so that their tables are checked on a machine that lacks them.
// After a change to those tables, run `python3 test/real_formatters.py --record`.
const recorded: [u8] = embed "recorded.txt"

test "each code means what ICU, Java or Go printed for it" {
  name = each("unicode", "java", "go")
  (_, dialect) = included.first_where(entry => entry.0 == name) else panic("{name} isn't included")
  text = recorded.utf8_lossy()
  lines = text.lines().filter(line => line.starts_with("{name}|"))
  expect lines.size == dialect.codes.size

  moments = samples_for(name)
  for i, code in dialect.codes {
    printed = moments.map(sample => sample.print(parse(code.spelling, dialect)))
    expect lines[i] == "{name}|{code.spelling}|{printed.join("|")}"
  }
}
