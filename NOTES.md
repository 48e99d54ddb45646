# Notes

## Open questions
- **Are `%Y` and `yyyy` the same field?** SPEC.md's example says so, yet they can differ before the
  year 1000 and after 9999. So "exact" is meant for the years 1000 to 9999.
- **What should happen to a literal that the target can't protect,** such as the `1` of `Q1` in an
  example date? SPEC.md asks for a pattern with warnings, so it's left out and reported, and the
  translation doesn't fail.
- **Is Java's `YYYY` the same as `%G`?** Only in a locale that uses ISO weeks, and a pattern doesn't
  name its locale. So one stands in for the other, with a warning.

## Rules that must always hold
1. A translation marked exact reads back as the same fields and literals.
2. My literal text never turns into a field, even when the translation isn't exact.
3. Fields that stand side by side never merge into a different one.
4. Nothing is left out or changed without a warning.
5. A week-based year beside a calendar month always draws a warning.
6. A code that the source's table doesn't know is refused, and never passed on as text.
