// The tables that come with the package.

pub module

import ./datepattern { Dialect }
import ./tables/example_date
import ./tables/letters
import ./tables/strftime

// strftime, with only the codes that POSIX gives every C library.
pub const posix: Dialect = strftime.posix

// strftime on Linux, which adds %k, %l, %P, %s, and flags such as the one in %-d.
pub const glibc: Dialect = strftime.glibc

// Python's datetime.strftime on Linux, which adds %f to glibc's codes, and has no %s.
pub const python: Dialect = strftime.python

// The GNU date command, which adds %N, %q and %:z to glibc's codes.
pub const gnu_date: Dialect = strftime.gnu_date

// Unicode's date patterns (UTS #35), as ICU reads them.
pub const unicode: Dialect = letters.unicode

// Java's DateTimeFormatter.
pub const java: Dialect = letters.java

// Go's time.Format.
pub const go: Dialect = example_date.go
