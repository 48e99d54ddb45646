// Says what a translation has to keep. Without this, dropping everything and reporting it would do.

import ./dialect { Dialect }
import ./grammar { begins_codes, opens_quote, spelled }
import ./outcome { Outcome }

pub spec fn keeps_text(outcomes: [Outcome], target: Dialect) -> Bool {
  every outcome in outcomes {
    if outcome is :dropped(:literal(c)) { not can_protect(c, target) }
  }
}

// Says whether a dialect has a way to write a character as text, whatever follows it.
pub spec fn can_protect(c: Char, dialect: Dialect) -> Bool {
  is_plain(c, dialect) or match dialect.notation {
    :percent_code => c == '%'
    :repeated_letter(:brackets) => c != ']'
    :repeated_letter(_) => true
    :example_date => false
  }
}

// No code, quote or reserved spelling begins with this character.
pub spec fn is_plain(c: Char, dialect: Dialect) -> Bool {
  not begins_codes(c, dialect.notation)
    and not opens_quote([c], dialect.notation)
    and (every code in dialect.codes { spelled(code.spelling).first() != c })
    and every spelling in dialect.reserved { spelled(spelling).first() != c }
}
