// The parts that a pattern is cut into, where no one pattern can say it all.

// Format each with the same moment, and join the results.
pub type Part =
  | text(Text)     // Print it as it is. It's never empty, or next to other text.
  | pattern(Text)  // A pattern for the target, which has at least one field.
  // The same, but remove up to this many characters from the front of what it prints.
  | clipped(Text, Size)
