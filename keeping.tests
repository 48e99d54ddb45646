// These show that ordinary patterns meet the conditions, since the claims would be empty otherwise.

import ./reader { read_pattern }
import ./tables/example_date { go }
import ./tables/letters { java, unicode }
import ./tables/strftime { glibc, gnu_date, posix, python }

test "the fields of ordinary layouts stand apart in each included dialect" {
  target = each(posix, glibc, python, gnu_date, unicode, java, go)
  pieces = read_pattern(each("%a %d %b %Y", "%m/%d/%y %H:%M:%S", "%I o'clock (%p)"), posix)
  claim every at, piece in pieces {
    if piece is :literal(c) { can_protect(c, target) } else { stands_apart(pieces, at, target) }
  }
}

test "a space sets off every code of each included dialect" {
  target = each(posix, glibc, python, gnu_date, unicode, java, go)
  space = read_pattern(" ", posix)
  claim every code in target.codes { is_set_off(code, space, target) }
}

test "a field doesn't stand apart from what it could run into" {
  pieces = read_pattern(each("%bth", "%m%d", "%d1"), posix)
  claim not stands_apart(pieces, 0, go)
}
